import unicode
import ./controls { Control, Id }
import ./ids { DuplicateId, UnclearId }
import ./screens { pin }
import ./written_pins { BadPin, Pin }

const save = `{"id": "save", "x": -5, "y": 2, "width": 30, "height": 10}`
const undo = `{"id": "undo", "x": 40, "y": 2, "width": 30, "height": 10, "disabled": true}`

fn parse_controls(controls: Str) -> Layout { Layout.parse(`{"controls": [` + controls + `]}`) }

test "disabled controls are kept apart from the enabled ones" {
  layout = parse_controls("{undo}, {save}")
  expect layout.rects() == [Rect { x: -5, y: 2, width: 30, height: 10 }]
  expect layout.disabled.map(control => control.id) == ["undo"]
}

test "an id can't be used twice, even by a disabled control" {
  expect parse_controls("{save}, {undo.replace("undo", "save")}") fails DuplicateId { id: "save" }
}

test "an id that would print like another is refused" {
  (first, second) =
    each(("save", "save "), ("save", " save"), ("save", "sa\u{200e}ve"), (`a\n`, `a\t`))
  expect parse_controls(
    "{save.replace("save", first)}, {undo.replace("undo", second)}"
  ) fails UnclearId { .. }
}

test "an id that would print like no link, or like nothing, is refused" {
  id = each("(none)", "(none) ", "\u{200e}", "\u{200e}\u{a0}")
  expect parse_controls(undo.replace("undo", id)) fails UnclearId { .. }
}

// A layout with an enabled control and a disabled one.
fn with_ids(enabled: Id, disabled: Id) -> Layout {
  control = Control { id: enabled, x: 0, y: 0, width: 1, height: 1 }
  Layout.of([control, Control { ..control, id: disabled, disabled: true }], [])
}

// All the characters that have this Unicode property.
fn chars_with(property: Str) -> List<Char> {
  ranges = unicode.property_ranges(property) else panic("it's a property")
  var chars = List<Char>()
  for range in ranges.chunks(2) {
    for code in range[0]..=range[1] { chars.push(Char.of(u32(code)) else panic("it's a Char")) }
  }

  chars
}

// A table shows some characters as U+FFFD, so those can be seen.
fn is_replaced(char: Char) -> Bool { unicode.format_table([["{char}"]], []).contains("\u{fffd}") }

test "no invisible character tells an id from another, from no link or from nothing" {
  for char in chars_with("Default_Ignorable_Code_Point").filter(char => not is_replaced(char)) {
    for id in ["{char}café", "café{char}", "cafe{char}\u{301}", "(no{char}ne)", "\u{ad} {char}"] {
      expect with_ids(id, "café") fails UnclearId { .. }
    }
  }
}

test "nor does the kind of space" {
  for char in chars_with("Zs").filter(char => char != ' ') {
    for id in ["save{char}as", "{char}save as", "save as{char}\u{200b}"] {
      expect with_ids(id, "save as") fails UnclearId { .. }
    }
  }
}

test "nor does the way that an accented letter is encoded" {
  for letter in chars_with("Cased_Letter") {
    in_parts = unicode.nfd("{letter}")
    if in_parts != "{letter}" { expect with_ids(in_parts, "{letter}") fails UnclearId { .. } }
  }
}

test "an id is refused just if it prints with spaces in a row, of any kind, between other characters" {
  // Each of these is a piece of an id, and then what a reader sees of it.
  pieces = [
    ("a", "a"),
    (" ", " "),
    ("\u{a0}", " "),
    ("\u{200b}", ""),
    ("\u{200e}", ""),
    ("\t", "?"),
  ]
  for number in 0..pieces.size.pow(5) {
    chosen = List.filled_by(5, at => pieces[number / pieces.size.pow(at) % pieces.size])
    (id, seen) = (chosen.map(piece => piece.0).join(""), chosen.map(piece => piece.1).join(""))
    if id.is_blank() or seen.is_blank() { continue }  // Other tests show that these are refused.

    columns = seen.split_text("  ").filter(column => not column.is_blank())
    if columns.size > 1 {
      expect with_ids(id, "b") fails UnclearId { .. }
      expect with_ids("b", id) fails UnclearId { .. }
    } else {
      expect with_ids(id, "b") succeeds
    }
  }

  for space in chars_with("Zs") {
    expect with_ids("a{space}b", "b") succeeds
    expect with_ids("a{space}\u{ad}{space}b", "b") fails UnclearId { .. }
  }
}

test "a visible character always tells two ids apart" {
  for char in chars_with(each("Latin", "Arabic", "Mn", "P", "Emoji")) {
    if not unicode.is_default_ignorable(char) { expect with_ids("save{char}", "save") succeeds }
  }
}

test "ids may differ only in case or in inner spaces, and are kept as they were written" {
  id = each("Save", "sa ve", "none", "undo ", "保存")
  layout = parse_controls("{save}, {save.replace("save", id)}")
  expect layout.enabled.map(control => control.id) == ["save", id]
}

test "a misspelled field is refused" {
  expect parse_controls(undo.replace("disabled", "disable")) fails json.Error { .. }
}

test "a bad value is refused, with its place" {
  width = each("0", "-1", "1.5", "2147483648", "null")
  expect parse_controls(save.replace("30", width)) fails json.Error {
    path: "controls[0].width",
    ..,
  }

  blank = each(" ", "\u{a0}")
  expect parse_controls(save.replace("save", blank)) fails json.Error { path: "controls[0].id", .. }
}

// `open` is to the right of `save`, and so is `undo`, which is disabled.
fn parse_pins(pins: Str) -> Layout {
  open = save.replace("save", "open").replace("-5", "90")
  Layout.parse("\{\"controls\": [{undo}, {save}, {open}], \"pins\": {pins}}")
}

fn pinning(pins: [Pin]) -> Layout { parse_pins(json.encode(copy pins)) }

test "pins in force name enabled controls by position, and keep their order" {
  layout =
    pinning([pin("open", :left, "save"), pin("save", :up, "(none)"), pin("save", :right, "open")])
  expect layout.pins.into_list() == [((1, :left), 0), ((0, :up), none), ((0, :right), 1)]
  expect layout.set_aside().is_empty()
}

test "a pin from or to a disabled control is set aside, whichever way it leads" {
  pins = [pin("undo", :up, "(none)"), pin("save", :left, "undo"), pin("undo", :down, "open")]
  layout = pinning(pins)
  expect layout.pins.is_empty() and layout.set_aside() == pins
}

test "a pin with an id that no control has is refused, even if it would be set aside" {
  (id, known) = (each("nope", "", "save ", "Save"), each("open", "undo"))
  bad = each(pin(id, :left, known), pin(known, :left, id), pin(id, :left, "(none)"))
  expect pinning([bad]) fails BadPin { pin: bad, fault: :unknown_id(id) }
}

test "a pin can't be from no link" {
  expect pinning([pin("(none)", :up, "(none)")]) fails BadPin { fault: :unknown_id("(none)"), .. }
}

test "an arrow can't be pinned twice, even alike or by pins that are set aside" {
  from = each("save", "undo")
  second = pin(from, :right, each("open", "undo", "(none)"))
  expect pinning([pin(from, :right, each("open", "undo", "(none)")), second]) fails BadPin {
    pin: second,
    fault: :pinned_twice,
  }
}

test "a pin in force has to lead in its arrow's direction" {
  bad = each(pin("save", :left, "open"), pin("save", :up, "open"), pin("save", :right, "save"))
  expect pinning([bad, pin("nope", :up, "save")]) fails BadPin { pin: bad, fault: :wrong_way }
}

test "a pin has just its three fields, and one of the four arrows" {
  expect parse_pins(`[{"from": "save", "arrow": "right", "to": "open"}]`) succeeds
  expect parse_pins(
    each(
      `[{"arrow": "right", "to": "open"}]`,
      `[{"from": "save", "to": "open"}]`,
      `[{"from": "save", "arrow": "right"}]`,
      `[{"from": "save", "arrow": "right", "to": null}]`,
      `[{"from": "save", "arrow": "right", "to": "open", "why": ""}]`,
      `[{"from": "save", "arrow": "Right", "to": "open"}]`,
      `[{"from": "save", "arrow": 3, "to": "open"}]`,
      `[{"from": "save", "arrow": {"right": null}, "to": "open"}]`,
      `[{"from": "save", "arrow": {"right": []}, "to": "open"}]`,
      `[["save", "right", "open"]]`,
      "null",
    )
  ) fails json.Error { .. }
}
