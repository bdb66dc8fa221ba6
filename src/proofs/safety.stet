// Why a trial can tell what a change does to the trips without searching the whole screen.
import ../changes { is_safe, safe_change_keeps_trips }
import ../geometry { Direction }
import ../links { Links }
import ../trips { Trip, press, press_all, reaches }

// After a change, a trip is either an old one, or ends with an old one from the new target.
proof fn keys_may_take_change(
  links: Links,
  control: Size,
  arrow: Direction,
  target: Size,
  from: Size,
  keys: [Direction],
) {
  require control < links.count(), target < links.count(), from < links.count()
  claim reaches(links, from, press_all(links.changed(control, arrow, target), from, keys))
    or (reaches(links, from, control)
      and reaches(links, target, press_all(links.changed(control, arrow, target), from, keys)))

  trips.reaches_itself(links, from)
  trips.reaches_itself(links, target)
  if keys.last() is some(last) {
    earlier = keys[..keys.size - 1]
    via = press_all(links.changed(control, arrow, target), from, earlier)
    keys_may_take_change(links, control, arrow, target, from, earlier)
    trips.reaches_onward(links, from, via, last)
    trips.reaches_onward(links, target, via, last)
  }
}

// A safe change adds just the trips that go by way of it.
pub proof fn safe_change_adds_trips(links: Links, control: Size, arrow: Direction, target: Size) {
  require target < links.count(), is_safe(links, control, arrow, target)
  claim every from in 0..links.count() {
    every to in 0..links.count() {
      reaches(links.changed(control, arrow, target), from, to)
        == (reaches(links, from, to)
          or (reaches(links, from, control) and reaches(links, target, to)))
    }
  }

  after = links.changed(control, arrow, target)
  safe_change_keeps_trips(links, control, arrow, target)
  prove every from in 0..links.count() {
    every trip: Trip {
      to = press_all(after, from, trip.keys)
      reaches(links, from, to) or (reaches(links, from, control) and reaches(links, target, to))
    }
  } by {
    keys_may_take_change(links, control, arrow, target, from, trip.keys)
  }

  prove every from in 0..links.count() {
    every to in 0..links.count() {
      if reaches(links, from, control) and reaches(links, target, to) { reaches(after, from, to) }
    }
  } by {
    trips.reaches_onward(after, from, control, arrow)
    trips.trips_join(after, from, target, to)
  }
}
