// Return links, which let the opposite arrow go back along a changed link.
//
// `start` has the old links with the pins in, and `one_way` has what the search made of them.
import ./geometry { Direction }
import ./links { Links }
import ./obstacles { loses_a_trip }
import ./pins { Pins, with_pins }
import ./routes { reached_from }

// A return link replaces an old link, which may be the only way to some control. So not all of them
// can always be made.
pub fn with_return_links(pins: Pins, start: Links, one_way: Links) -> Links {
  wanted = return_links(pins, start, one_way)

  // Two that would each lose a trip alone can make up for each other.
  with_all = with_pins(one_way, wanted)
  if not loses_a_trip(one_way, with_all) { return with_all }

  // One that's made can give a detour to another that was passed over.
  var links = one_way
  loop {
    var has_added = false
    for (from, direction), to in wanted {
      links = with_harmless_link(links, from, direction, to) else continue
      has_added = true
    }

    if not has_added { return links }
  }
}

// The links with this arrow leading to `to`, or none if it does already or that would lose a trip.
fn with_harmless_link(links: Links, from: Size, direction: Direction, to: Size?) -> Links? {
  former = links.target(from, direction)
  if former == to { return none }

  trial = (copy links).changed(from, direction, to)
  if reached_from(trial, from)[former else from] { trial } else { none }
}

// Where each return link would lead, in the order of the changes that ask for them.
fn return_links(pins: Pins, start: Links, one_way: Links) -> Pins {
  var wanted = Pins()
  for (from, direction) in one_way.differences_from(start) {
    to = one_way.target(from, direction) else continue
    back = direction.opposite
    is_changed = one_way.target(to, back) != start.target(to, back)
    if not (pins.has((to, back)) or is_changed or wanted.has((to, back))) {
      wanted[(to, back)] = from
    }
  }

  wanted
}
