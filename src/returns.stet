// Return links, which let the opposite arrow go back along a changed link.
//
// `pinned` has the old links with the pins in. `one_way` has every change as well, both the
// search's and those that end detours.
import ./bypasses { loses_a_trip, with_safe_change }
import ./geometry { Direction, Rect, lies_toward }
import ./links { Links }
import ./pins { Pins }
import ./trips { keeps_trips }

// For some arrows, the control that each should lead back to, in the order of the changes that ask
// for them.
type ReturnLinks = Map<(Size, Direction), Size>

// This arrow was changed, and it now leads to `to`.
spec fn is_changed_to(pinned: Links, one_way: Links, from: Size, key: Direction, to: Size) -> Bool {
  from < one_way.count()
    and from < pinned.count()
    and one_way.target(from, key) == to
    and pinned.target(from, key) != to
}

// This arrow is neither pinned nor changed, and `to` is the first control whose opposite arrow was
// changed to lead here.
spec fn is_return_link(
  pins: Pins,
  pinned: Links,
  one_way: Links,
  from: Size,
  key: Direction,
  to: Size,
) -> Bool {
  from < one_way.count()
    and from < pinned.count()
    and not pins.has((from, key))
    and one_way.target(from, key) == pinned.target(from, key)
    and is_changed_to(pinned, one_way, to, key.opposite, from)
    and every earlier in 0..to {
      not is_changed_to(pinned, one_way, earlier, key.opposite, from)
    }
}

// Any arrow that differs from `one_way` is a return link, so every pin and every change stays.
pub spec fn only_adds_return_links(
  pins: Pins,
  pinned: Links,
  one_way: Links,
  links: Links,
) -> Bool {
  links.count() == one_way.count() and every from in 0..links.count() {
    every key: Direction {
      links.target(from, key) == one_way.target(from, key)
        or (links.target(from, key) is some(to)
          and is_return_link(pins, pinned, one_way, from, key, to))
    }
  }
}

// Each return link is made, unless adding it would lose a trip.
pub spec fn lacks_no_harmless_link(
  pins: Pins,
  pinned: Links,
  one_way: Links,
  links: Links,
) -> Bool {
  every from in 0..links.count() {
    every key: Direction {
      every to in 0..links.count() {
        if is_return_link(pins, pinned, one_way, from, key, to) {
          is_made_or_harmful(links, from, key, to)
        }
      }
    }
  }
}

spec fn is_made_or_harmful(links: Links, from: Size, key: Direction, to: Size) -> Bool {
  from < links.count()
    and to < links.count()
    and (links.target(from, key) == to or not keeps_trips(links, links.changed(from, key, to)))
}

// If B lies to the right of A, then A lies to the left of B, so a return link points true.
pub proof fn return_links_point_true(
  rects: [Rect],
  pins: Pins,
  pinned: Links,
  one_way: Links,
  links: Links,
) {
  require one_way.point_true(rects), only_adds_return_links(pins, pinned, one_way, links)
  claim links.point_true(rects)

  prove every from in rects {
    every key: Direction {
      every to in rects {
        lies_toward(from, key, to) == lies_toward(to, key.opposite, from)
      }
    }
  }
}

// A return link replaces an old link, which may be the only way to some control. So not all of them
// can always be made.
pub fn with_return_links(pins: Pins, pinned: Links, one_way: Links) -> Links {
  require pinned.count() == one_way.count()
  claim keeps_trips(one_way, result)
  claim if one_way == pinned { result == pinned }
  claim only_adds_return_links(pins, pinned, one_way, result)
  claim lacks_no_harmless_link(pins, pinned, one_way, result)

  // None is left out unless making them all would lose a trip.
  claim last return_links returned all_wanted
    and (has_all(result, all_wanted) or not keeps_trips(one_way, with_all(one_way, all_wanted)))

  wanted = return_links(pins, pinned, one_way)

  // Two that would each lose a trip alone can make up for each other.
  all_made = with_all(one_way, wanted)
  if not loses_a_trip(one_way, all_made) { return all_made }

  // One that's made can give a bypass to another that was passed over.
  var links = one_way
  loop {
    var has_added = false
    for (from, direction), to in wanted {
      invariant keeps_trips(one_way, links) and only_adds_return_links(pins, pinned, one_way, links)
      invariant has_added or every (at, key), back in wanted {
        _rest.has((at, key)) or is_made_or_harmful(links, at, key, back)
      }

      links = with_safe_change(links, from, direction, to) else continue
      has_added = true
    }

    if not has_added { return links }
  }
}

spec fn has_all(links: Links, wanted: ReturnLinks) -> Bool {
  every (from, direction), to in wanted {
    from < links.count() and links.target(from, direction) == to
  }
}

fn with_all(one_way: Links, wanted: ReturnLinks) -> Links {
  claim result.count() == one_way.count() and has_all(result, wanted)
  claim every from in 0..one_way.count() {
    every key: Direction {
      wanted.has((from, key)) or result.target(from, key) == one_way.target(from, key)
    }
  }

  var links = one_way
  for (from, direction), to in wanted { links = links.changed(from, direction, to) }
  links
}

fn return_links(pins: Pins, pinned: Links, one_way: Links) -> ReturnLinks {
  require pinned.count() == one_way.count()
  claim every (from, key), to in result { is_return_link(pins, pinned, one_way, from, key, to) }

  claim every from in 0..one_way.count() {
    every key: Direction {
      every to in 0..one_way.count() {
        if is_return_link(pins, pinned, one_way, from, key, to) {
          result.has((from, key)) and result[(from, key)] == to
        }
      }
    }
  }

  var wanted = ReturnLinks()
  changes = one_way.differences_from(pinned)
  for done, (from, direction) in changes {
    invariant every (at, key), control in wanted {
      is_return_link(pins, pinned, one_way, at, key, control)
    }

    invariant every (control, key) in changes[..done] {
      if one_way.target(control, key) is some(at) {
        pins.has((at, key.opposite))
          or one_way.target(at, key.opposite) != pinned.target(at, key.opposite)
          or wanted.has((at, key.opposite))
      }
    }

    to = one_way.target(from, direction) else continue
    back = direction.opposite
    is_changed = one_way.target(to, back) != pinned.target(to, back)
    if not (pins.has((to, back)) or is_changed or wanted.has((to, back))) {
      wanted[(to, back)] = from
    }
  }

  wanted
}
