import ./controls { Id }
import ./layout { Layout }

// A layout with an enabled control and a disabled one.
fn with_ids(enabled: Id, disabled: Id) -> Layout {
  control = Control { id: enabled, x: 0, y: 0, width: 1, height: 1 }
  Layout.of([control, Control { ..control, id: disabled, disabled: true }], [])
}

test "an id can't be used twice, even by a disabled control" {
  expect with_ids("save", "save") fails DuplicateId { id: "save" }
}

test "an id that would print like another is refused" {
  (first, second) =
    each(("save", "save "), ("save", " save"), ("save", "sa\u{200e}ve"), ("a\n", "a\t"))
  expect with_ids(first, second) fails UnclearId { .. }
}

test "an id that would print like no link, or like nothing, is refused" {
  id = each("(none)", "(none) ", "\u{200e}", "\u{200e}\u{a0}")
  expect with_ids("save", id) fails UnclearId { .. }
}

// All the characters that have this Unicode property.
fn chars_with(property: Str) -> List<Char> {
  ranges = unicode.property_ranges(property) else panic("it's a property")
  var chars = List<Char>()
  for range in ranges.chunks(2) {
    for code in range[0]..=range[1] { chars.push(Char.of(u32(code)) else panic("it's a Char")) }
  }

  chars
}

// A table shows some characters as U+FFFD, so those can be seen.
fn is_replaced(char: Char) -> Bool { unicode.format_table([["{char}"]], []).contains("\u{fffd}") }

test "no invisible character tells an id from another, from no link or from nothing" {
  for char in chars_with("Default_Ignorable_Code_Point").filter(char => not is_replaced(char)) {
    for id in ["{char}café", "café{char}", "cafe{char}\u{301}", "(no{char}ne)", "\u{ad} {char}"] {
      expect with_ids(id, "café") fails UnclearId { .. }
    }
  }
}

test "the kind of space doesn't tell two ids apart" {
  for char in chars_with("Zs").filter(char => char != ' ') {
    for id in ["save{char}as", "{char}save as", "save as{char}\u{200b}"] {
      expect with_ids(id, "save as") fails UnclearId { .. }
    }
  }
}

test "the way that an accented letter is encoded doesn't tell two ids apart" {
  for letter in chars_with("Cased_Letter") {
    in_parts = unicode.nfd("{letter}")
    if in_parts != "{letter}" { expect with_ids(in_parts, "{letter}") fails UnclearId { .. } }
  }
}

test "an id is refused just if it prints with spaces in a row, of any kind, between other characters" {
  // Each of these is a piece of an id, and then what a reader sees of it.
  pieces = [
    ("a", "a"),
    (" ", " "),
    ("\u{a0}", " "),
    ("\u{200b}", ""),
    ("\u{200e}", ""),
    ("\t", "?"),
  ]
  for number in 0..pieces.size.pow(5) {
    chosen = List.filled_by(5, at => pieces[number / pieces.size.pow(at) % pieces.size])
    (id, seen) = (chosen.map(piece => piece.0).join(""), chosen.map(piece => piece.1).join(""))
    if id.is_blank() or seen.is_blank() { continue }  // Other tests show that these are refused.

    columns = seen.split_text("  ").filter(column => not column.is_blank())
    if columns.size > 1 {
      expect with_ids(id, "b") fails UnclearId { .. }
      expect with_ids("b", id) fails UnclearId { .. }
    } else {
      expect with_ids(id, "b") succeeds
    }
  }

  for space in chars_with("Zs") {
    expect with_ids("a{space}b", "b") succeeds
    expect with_ids("a{space}\u{ad}{space}b", "b") fails UnclearId { .. }
  }
}

test "a visible character always tells two ids apart" {
  for char in chars_with(each("Latin", "Arabic", "Mn", "P", "Emoji")) {
    if not unicode.is_default_ignorable(char) { expect with_ids("save{char}", "save") succeeds }
  }
}
