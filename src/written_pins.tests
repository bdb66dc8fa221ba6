import ./layout { Layout }
import ./screens { pin }

// `open` is to the right of `save`, and so is `undo`, which is disabled.
fn pinning(pins: [Pin]) -> Layout {
  save = Control { id: "save", x: -5, y: 2, width: 30, height: 10 }
  undo = Control { ..save, id: "undo", x: 40, disabled: true }
  Layout.of([undo, save, Control { ..save, id: "open", x: 90 }], pins)
}

test "pins in force name enabled controls by position, and keep their order" {
  layout =
    pinning([pin("open", :left, "save"), pin("save", :up, "(none)"), pin("save", :right, "open")])
  expect layout.pins.into_list() == [((1, :left), 0), ((0, :up), none), ((0, :right), 1)]
  expect layout.set_aside().is_empty()
}

test "a pin from or to a disabled control is set aside, whichever way it leads" {
  pins = [pin("undo", :up, "(none)"), pin("save", :left, "undo"), pin("undo", :down, "open")]
  layout = pinning(pins)
  expect layout.pins.is_empty() and layout.set_aside() == pins
}

test "a pin with an id that no control has is refused, even if it would be set aside" {
  (id, known) = (each("nope", "", "save ", "Save"), each("open", "undo"))
  bad = each(pin(id, :left, known), pin(known, :left, id), pin(id, :left, "(none)"))
  expect pinning([bad]) fails BadPin { pin: bad, fault: :unknown_id(id) }
}

test "a pin can't be from no link" {
  expect pinning([pin("(none)", :up, "(none)")]) fails BadPin { fault: :unknown_id("(none)"), .. }
}

test "an arrow can't be pinned twice, even alike or by pins that are set aside" {
  from = each("save", "undo")
  second = pin(from, :right, each("open", "undo", "(none)"))
  expect pinning([pin(from, :right, each("open", "undo", "(none)")), second]) fails BadPin {
    pin: second,
    fault: :pinned_twice,
  }
}

test "a pin in force has to lead in its arrow's direction" {
  bad = each(pin("save", :left, "open"), pin("save", :up, "open"), pin("save", :right, "save"))
  expect pinning([bad, pin("nope", :up, "save")]) fails BadPin { pin: bad, fault: :wrong_way }
}
