const save = Control { id: "save", x: -5, y: 2, width: 30, height: 10 }
const undo = Control { id: "undo", x: 40, y: 2, width: 60, height: 10, disabled: true }
const open = Control { id: "open", x: 90, y: 2, width: 60, height: 10 }

// Reads the JSON of a good layout, with one piece of it replaced.
fn parse_edited(piece: Str, replacement: Str) -> Layout {
  source = json.encode(LayoutFile { controls: [save, undo, open] })
  expect source.count(piece) == 1
  Layout.parse(source.replace(piece, replacement))
}

fn parse_pins(pins: Str) -> Layout { parse_edited("[]", pins) }

test "disabled controls are kept apart from the enabled ones" {
  layout = Layout.parse(json.encode(LayoutFile { controls: [undo, save] }))
  expect layout.rects() == [Rect { x: -5, y: 2, width: 30, height: 10 }]
  expect layout.disabled.map(control => control.id) == ["undo"]
}

test "ids may differ only in case or in inner spaces, and are kept as they were written" {
  id = each("Save", "sa ve", "none", "undo ", "保存")
  layout = Layout.parse(json.encode(LayoutFile { controls: [save, Control { ..save, id }] }))
  expect layout.enabled.map(control => control.id) == ["save", id]
}

test "a misspelled field is refused" {
  expect parse_edited(`"disabled":true`, `"disable":true`) fails json.Error { .. }
}

test "a bad value is refused, with its place" {
  width = each("0", "-1", "1.5", "2147483648", "null")
  expect parse_edited("30", width) fails json.Error { path: "controls[0].width", .. }

  blank = each(" ", "\u{a0}")
  expect parse_edited("save", blank) fails json.Error { path: "controls[0].id", .. }
}

test "a pin has just its three fields, and one of the four arrows" {
  expect parse_pins(`[{"from": "save", "arrow": "right", "to": "open"}]`) succeeds
  expect parse_pins(
    each(
      `[{"arrow": "right", "to": "open"}]`,
      `[{"from": "save", "to": "open"}]`,
      `[{"from": "save", "arrow": "right"}]`,
      `[{"from": "save", "arrow": "right", "to": null}]`,
      `[{"from": "save", "arrow": "right", "to": "open", "why": ""}]`,
      `[{"from": "save", "arrow": "Right", "to": "open"}]`,
      `[{"from": "save", "arrow": 3, "to": "open"}]`,
      `[{"from": "save", "arrow": {"right": null}, "to": "open"}]`,
      `[{"from": "save", "arrow": {"right": []}, "to": "open"}]`,
      `[["save", "right", "open"]]`,
      "null",
    )
  ) fails json.Error { .. }
}
