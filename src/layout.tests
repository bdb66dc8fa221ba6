const save = `{"id": "save", "x": -5, "y": 2, "width": 30, "height": 10}`
const undo = `{"id": "undo", "x": 40, "y": 2, "width": 30, "height": 10, "disabled": true}`

fn parse_controls(controls: Str) -> Layout { Layout.parse(`{"controls": [` + controls + `]}`) }

test "disabled controls are set aside" {
  layout = parse_controls("{undo}, {save}")
  expect layout.rects() == [Rect { x: -5, y: 2, width: 30, height: 10 }]
  expect layout.disabled.map(control => control.id) == ["undo"]
}

test "an id can't be used twice, even by a disabled control" {
  expect parse_controls("{save}, {undo.replace("undo", "save")}") fails DuplicateId { id: "save" }
}

test "an id that would print like another is refused" {
  (first, second) =
    each(("save", "save "), ("save", " save"), ("save", "sa\u{200e}ve"), (`a\n`, `a\t`))
  expect parse_controls(
    "{save.replace("save", first)}, {undo.replace("undo", second)}"
  ) fails UnclearId { .. }
}

test "an id that would print like no link, or like nothing, is refused" {
  id = each("(none)", "(none) ", "\u{200e}", "\u{200e}\u{a0}")
  expect parse_controls(undo.replace("undo", id)) fails UnclearId { .. }
}

test "ids may differ only in case or in inner spaces, and are kept as they were written" {
  id = each("Save", "sa ve", "none", "undo ", "保存")
  layout = parse_controls("{save}, {save.replace("save", id)}")
  expect layout.enabled.map(control => control.id) == ["save", id]
}

test "a misspelled field is refused" {
  expect parse_controls(undo.replace("disabled", "disable")) fails json.Error { .. }
}

test "a bad value is refused, with its place" {
  width = each("0", "-1", "1.5", "2147483648", "null")
  expect parse_controls(save.replace("30", width)) fails json.Error {
    path: "controls[0].width",
    ..,
  }

  blank = each(" ", "\u{a0}")
  expect parse_controls(save.replace("save", blank)) fails json.Error { path: "controls[0].id", .. }
}
