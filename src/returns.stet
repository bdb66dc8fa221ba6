// Return links, which let the opposite arrow go back along a changed link.
//
// `start` has the old links with the pins in, and `one_way` has what the search made of them.
import ./links { Links }
import ./pins { Pins }

// Where each return link would lead, in the order of the changes that ask for them.
fn return_links(pins: Pins, start: Links, one_way: Links) -> Pins {
  var wanted = Pins()
  for (from, direction) in one_way.differences_from(start) {
    to = one_way.target(from, direction) else continue
    back = direction.opposite
    is_changed = one_way.target(to, back) != start.target(to, back)
    if not (pins.has((to, back)) or is_changed or wanted.has((to, back))) {
      wanted[(to, back)] = from
    }
  }

  wanted
}
