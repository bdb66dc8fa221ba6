// The arrows that the user has set, which the rewiring has to leave as they are.
import ./geometry { Direction, Rect, lies_toward }
import ./links { Links }

// Where each pinned arrow of a control leads, in the file's order. With none, it does nothing.
pub type Pins = Map<(Size, Direction), Size?>

// Each pin is on one of `rects`, and any target that it has is one that lies in its direction.
pub spec fn pins_point_true(pins: Pins, rects: [Rect]) -> Bool {
  every (from, direction), target in pins {
    from < rects.size
      and if target is some(to) {
        to < rects.size and lies_toward(rects[from], direction, rects[to])
      }
  }
}

// Each pinned arrow leads exactly where it's pinned.
pub spec fn obeys_pins(links: Links, pins: Pins) -> Bool {
  every (from, direction), to in pins {
    from < links.count() and links.target(from, direction) == to
  }
}

// The two only differ in pinned arrows.
pub spec fn same_but_for_pins(before: Links, after: Links, pins: Pins) -> Bool {
  after.count() == before.count() and every from in 0..before.count() {
    every key: Direction {
      pins.has((from, key)) or after.target(from, key) == before.target(from, key)
    }
  }
}

pub fn with_pins(before: Links, pins: Pins) -> Links {
  claim obeys_pins(result, pins) and same_but_for_pins(before, result, pins)

  var links = before
  for (from, direction), to in pins { links = links.changed(from, direction, to) }
  links
}
