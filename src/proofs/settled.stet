// Why safe changes are enough when nothing is pinned and no two controls share a center: while any
// trip is impossible, some control has a change that's useful and safe.
//
// The idea is to look at the control that's farthest from some origin, since no shortest trip from
// that origin needs its arrows. If it can't get back to the origin, its arrow toward the origin is
// free. If it can, that takes only one of its arrows, and it has two that face any other group.
import ../changes { is_safe, is_settled, is_useful }
import ../geometry { Direction, Rect, are_apart, lead, lies_toward }
import ../links { Links }
import ../pins { Pins }
import ../trips { Trip, is_connected, is_within, press, press_all, reaches }

// Of the first `count` controls, all that `hub` reaches are this near to the origin.
spec fn all_within(links: Links, origin: Size, hub: Size, count: Size, presses: Int) -> Bool {
  every to in 0..count {
    if reaches(links, hub, to) { is_within(links, origin, to, presses) }
  }
}

proof fn some_trip_is_longest(links: Links, origin: Size, hub: Size, count: Size) {
  require reaches(links, origin, hub)
  claim any trip: Trip { all_within(links, origin, hub, count, trip.keys.size) }

  if count > 0 {
    last = count - 1
    some_trip_is_longest(links, origin, hub, last)
    trips.trips_join(links, origin, hub, last)
  }
}

// A trip that's too short to go beyond `far` uses none of its arrows.
proof fn short_trip_avoids(
  links: Links,
  origin: Size,
  far: Size,
  arrow: Direction,
  keys: [Direction],
) {
  require far < links.count(), not is_within(links, origin, far, keys.size - 1)
  claim press_all(links.changed(far, arrow, none), origin, keys) == press_all(links, origin, keys)

  if keys.size > 0 {
    earlier = Trip { keys: keys[..keys.size - 1] }
    short_trip_avoids(links, origin, far, arrow, earlier.keys)
  }
}

// `hub` reaches `far`, and the origin can get to all that `hub` reaches without any one of its
// arrows.
spec fn is_farthest(links: Links, origin: Size, hub: Size, far: Size) -> Bool {
  far < links.count() and reaches(links, hub, far) and every to in 0..links.count() {
    every arrow: Direction {
      if reaches(links, hub, to) { reaches(links.changed(far, arrow, none), origin, to) }
    }
  }
}

proof fn farthest_within(links: Links, origin: Size, hub: Size, presses: Int) {
  require hub < links.count(), presses >= 0, all_within(links, origin, hub, links.count(), presses)
  claim any far in 0..links.count() { is_farthest(links, origin, hub, far) }
  decreases presses

  if all_within(links, origin, hub, links.count(), presses - 1) {
    farthest_within(links, origin, hub, presses - 1)
  } else {
    prove every far in 0..links.count() {
      if reaches(links, hub, far) and not is_within(links, origin, far, presses - 1) {
        is_farthest(links, origin, hub, far)
      }
    } by {
      prove every arrow: Direction {
        every trip: Trip {
          if trip.keys.size <= presses {
            reaches(links.changed(far, arrow, none), origin, press_all(links, origin, trip.keys))
          }
        }
      } by {
        // The same keys still work without that arrow.
        short_trip_avoids(links, origin, far, arrow, trip.keys)
      }
    }
  }
}

proof fn some_control_is_farthest(links: Links, origin: Size, hub: Size) {
  require hub < links.count(), reaches(links, origin, hub)
  claim any far in 0..links.count() { is_farthest(links, origin, hub, far) }

  some_trip_is_longest(links, origin, hub, links.count())
  prove every trip: Trip {
    if all_within(links, origin, hub, links.count(), trip.keys.size) {
      any far in 0..links.count() { is_farthest(links, origin, hub, far) }
    }
  } by {
    farthest_within(links, origin, hub, trip.keys.size)
  }
}

// A trip needn't leave its start twice, so it can do without one of any two arrows there.
proof fn one_arrow_is_spare(
  links: Links,
  from: Size,
  first: Direction,
  second: Direction,
  keys: [Direction],
) {
  require from < links.count(), first != second
  claim reaches(links.changed(from, first, none), from, press_all(links, from, keys))
    or reaches(links.changed(from, second, none), from, press_all(links, from, keys))

  without_first = links.changed(from, first, none)
  without_second = links.changed(from, second, none)
  trips.reaches_itself(without_first, from)
  trips.reaches_itself(without_second, from)
  if keys.last() is some(last) {
    earlier = keys[..keys.size - 1]
    one_arrow_is_spare(links, from, first, second, earlier)
    trips.reaches_onward(without_first, from, press_all(links, from, earlier), last)
    trips.reaches_onward(without_second, from, press_all(links, from, earlier), last)
  }
}

spec fn is_at_rest(rects: [Rect], links: Links) -> Bool {
  are_apart(rects)
    and links.point_true(rects)
    and every from in 0..rects.size { is_settled(rects, Pins(), links, from) }
}

// An arrow with no link is safe to point anywhere, so it's only left that way if it's of no use.
proof fn unlinked_arrow_is_needless(
  rects: [Rect],
  links: Links,
  from: Size,
  direction: Direction,
  to: Size,
) {
  require is_at_rest(rects, links), from < rects.size, to < rects.size
  require lies_toward(rects[from], direction, rects[to])
  claim if links.target(from, direction) is none { reaches(links, from, to) }
}

// Something that `other` reaches lies in a second direction from `from`.
spec fn is_seen_another_way(
  rects: [Rect],
  links: Links,
  from: Size,
  direction: Direction,
  other: Size,
) -> Bool {
  from < rects.size and any to in 0..rects.size {
    any second: Direction {
      second != direction
        and reaches(links, other, to)
        and lies_toward(rects[from], second, rects[to])
    }
  }
}

// Walk from `other` back toward `from`. The walk can't land on `from`, so it ends beside or behind
// it.
proof fn walk_back(
  rects: [Rect],
  links: Links,
  from: Size,
  direction: Direction,
  other: Size,
  at: Size,
) {
  require is_at_rest(rects, links), from < rects.size, at < rects.size
  require not reaches(links, other, from), reaches(links, other, at)
  require lies_toward(rects[from], direction, rects[at])
  claim is_seen_another_way(rects, links, from, direction, other)
  decreases lead(rects[from], direction, rects[at])

  // The arrow back has a link, or else there'd be a trip to `from`.
  unlinked_arrow_is_needless(rects, links, at, direction.opposite, from)
  trips.trips_join(links, other, at, from)

  next = press(links, at, direction.opposite)
  trips.reaches_onward(links, other, at, direction.opposite)
  if lies_toward(rects[from], direction, rects[next]) {
    walk_back(rects, links, from, direction, other, next)
  }
}

proof fn every_trip_has_a_return(rects: [Rect], links: Links, origin: Size, hub: Size) {
  require is_at_rest(rects, links), origin < rects.size, hub < rects.size
  claim if reaches(links, origin, hub) { reaches(links, hub, origin) }

  if reaches(links, origin, hub) {
    some_control_is_farthest(links, origin, hub)
    prove every far in 0..rects.size {
      if is_farthest(links, origin, hub, far) { reaches(links, hub, origin) }
    } by {
      prove every arrow: Direction { is_safe(links, far, arrow, origin) } by {
        trips.reaches_onward(links, hub, far, arrow)
      }

      prove every arrow: Direction { not is_useful(rects, links, far, arrow, origin) }
      trips.trips_join(links, hub, far, origin)
    }
  }
}

// Of any two of the farthest control's arrows, one could safely be pointed anywhere.
proof fn one_arrow_is_free(
  links: Links,
  hub: Size,
  far: Size,
  first: Direction,
  second: Direction,
) {
  require is_farthest(links, hub, hub, far), reaches(links, far, hub), first != second
  claim is_safe(links, far, first, far) or is_safe(links, far, second, far)

  without_first = links.changed(far, first, none)
  without_second = links.changed(far, second, none)
  prove every trip: Trip {
    if press_all(links, far, trip.keys) == hub {
      reaches(without_first, far, hub) or reaches(without_second, far, hub)
    }
  } by {
    one_arrow_is_spare(links, far, first, second, trip.keys)
  }

  trips.reaches_onward(links, hub, far, first)
  trips.trips_join(without_first, far, hub, press(links, far, first))

  // Likewise, the bypass for the second arrow goes by way of the hub.
  trips.reaches_onward(links, hub, far, second)
  trips.trips_join(without_second, far, hub, press(links, far, second))  // That's the bypass.
}

proof fn farthest_reaches(
  rects: [Rect],
  links: Links,
  hub: Size,
  far: Size,
  direction: Direction,
  other: Size,
) {
  require is_at_rest(rects, links), hub < rects.size, other < rects.size
  require is_farthest(links, hub, hub, far), lies_toward(rects[far], direction, rects[other])
  claim reaches(links, far, other)

  if not reaches(links, far, other) {
    // `far` can get back to the hub, and `other` is in a group that's cut off from it both ways.
    every_trip_has_a_return(rects, links, hub, far)
    every_trip_has_a_return(rects, links, other, far)  // So `other` can't reach `far` either.

    trips.reaches_itself(links, other)
    walk_back(rects, links, far, direction, other, other)
    prove every to in 0..rects.size {
      every second: Direction {
        if second != direction and reaches(links, other, to) {
          not lies_toward(rects[far], second, rects[to])
        }
      }
    } by {
      every_trip_has_a_return(rects, links, other, to)
      trips.trips_join(links, far, to, other)
      one_arrow_is_free(links, hub, far, direction, second)
      prove is_safe(links, far, second, to)  // So it would have been pointed there.
    }
  }
}

pub proof fn settled_links_connect(rects: [Rect], pins: Pins, links: Links) {
  require links.point_true(rects)
  require every from in 0..rects.size { is_settled(rects, pins, links, from) }
  claim if pins.is_empty() and are_apart(rects) { is_connected(links) }

  if pins.is_empty() and are_apart(rects) {
    prove every hub in 0..rects.size {
      every other in 0..rects.size { reaches(links, hub, other) }
    } by {
      some_control_is_farthest(links, hub, hub)
      prove every far in 0..rects.size {
        every direction: Direction {
          if is_farthest(links, hub, hub, far)
              and lies_toward(rects[far], direction, rects[other]) {
            reaches(links, hub, other)
          }
        }
      } by {
        farthest_reaches(rects, links, hub, far, direction, other)
        trips.trips_join(links, hub, far, other)
      }
    }
  }
}
