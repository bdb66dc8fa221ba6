// Why a trial can tell what a change does to the trips without searching the whole screen.
import ../changes { has_no_safe_change, is_safe, safe_change_keeps_trips }
import ../dead_ends { DeadEnd }
import ../geometry { Direction, Rect }
import ../links { Links, arrows_to }
import ../trips { Trip, keeps_trips, press, press_all, reaches }

// After a change, a trip is either an old one, or ends with an old one from the new target.
proof fn keys_may_take_change(
  links: Links,
  control: Size,
  arrow: Direction,
  target: Size,
  from: Size,
  keys: [Direction],
) {
  require control < links.count(), target < links.count(), from < links.count()
  claim reaches(links, from, press_all(links.changed(control, arrow, target), from, keys))
    or (reaches(links, from, control)
      and reaches(links, target, press_all(links.changed(control, arrow, target), from, keys)))

  trips.reaches_itself(links, target)
  if keys.last() is some(last) {
    earlier = keys[..keys.size - 1]
    via = press_all(links.changed(control, arrow, target), from, earlier)
    keys_may_take_change(links, control, arrow, target, from, earlier)
    trips.reaches_onward(links, from, via, last)
    trips.reaches_onward(links, target, via, last)
  }
}

// A safe change adds just the trips that go by way of it.
pub proof fn safe_change_adds_trips(links: Links, control: Size, arrow: Direction, target: Size) {
  require target < links.count(), is_safe(links, control, arrow, target)
  claim every from in 0..links.count() {
    every to in 0..links.count() {
      reaches(links.changed(control, arrow, target), from, to)
        == (reaches(links, from, to)
          or (reaches(links, from, control) and reaches(links, target, to)))
    }
  }

  after = links.changed(control, arrow, target)
  safe_change_keeps_trips(links, control, arrow, target)
  prove every from in 0..links.count() {
    every trip: Trip {
      to = press_all(after, from, trip.keys)
      reaches(links, from, to) or (reaches(links, from, control) and reaches(links, target, to))
    }
  } by {
    keys_may_take_change(links, control, arrow, target, from, trip.keys)
  }

  prove every from in 0..links.count() {
    every to in 0..links.count() {
      if reaches(links, from, control) and reaches(links, target, to) { reaches(after, from, to) }
    }
  } by {
    trips.reaches_onward(after, from, control, arrow)
    trips.trips_join(after, from, target, to)
  }
}

// A trip from where a control can't be reached uses none of that control's arrows.
pub proof fn trip_avoids(links: Links, control: Size, arrow: Direction, from: Size, to: Size) {
  require control < links.count()
  claim if reaches(links, from, to) and not reaches(links, from, control) {
    reaches(links.changed(control, arrow, none), from, to)
  }
}

// No useful change to the only link to a control is safe.
pub proof fn only_link_stays(rects: [Rect], links: Links, from: Size, arrow: Direction) {
  require links.point_true(rects), from < links.count()
  claim if links.target(from, arrow) is some(former) and arrows_to(links.rows, former) == 1 {
    has_no_safe_change(rects, links, from, arrow)
  }

  if links.target(from, arrow) is some(former) and arrows_to(links.rows, former) == 1 {
    without_arrow = links.changed(from, arrow, none)
    prove every row in without_arrow.rows { row.count_to(former) == 0 }
    is_other = range_list(0, links.count()).map(at => at != former)
    prove every to in 0..links.count() {
      if to != former { not reaches(without_arrow, to, former) }
    } by {
      trips.trips_stay_inside(without_arrow, is_other, to)
    }

    trips.reaches_onward(links, from, from, arrow)
    trips.reaches_itself(links, from)
  }
}

// No change that leads into a dead end is safe, if the arrow's target is outside it.
pub proof fn dead_end_is_unsafe(dead_end: DeadEnd, links: Links) {
  require dead_end.holds_under(links), dead_end.from < links.count()
  require not dead_end.inside.has(press(links, dead_end.from, dead_end.direction))
  claim every to in 0..links.count() {
    if dead_end.inside.has(to) { not is_safe(links, dead_end.from, dead_end.direction, to) }
  }

  without_arrow = links.changed(dead_end.from, dead_end.direction, none)
  prove every to in 0..links.count() {
    if dead_end.inside.has(to) {
      not reaches(without_arrow, to, press(links, dead_end.from, dead_end.direction))
    }
  } by {
    trips.trips_stay_in_set(without_arrow, dead_end.inside, to)
  }
}

// A risky change loses no trip after all, if later changes lose none and make a bypass for it.
pub proof fn risk_is_won_back(before: Links, from: Size, arrow: Direction, to: Size, after: Links) {
  require from < before.count(), to < before.count()
  require keeps_trips(before.changed(from, arrow, to), after)
  require reaches(after, from, press(before, from, arrow))
  claim keeps_trips(before, after)

  trips.each_press_is_a_trip(before.changed(from, arrow, to))
  trips.bypasses_keep_trips(before, after)
}
