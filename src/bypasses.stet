// Tells whether changing some arrows loses a trip. It loses none if each of them has a *bypass*:
// some other way from its control to the target that it had.
import ./geometry { Direction }
import ./links { Links }
import ./routes { reached_from }
import ./trips { keeps_trips, press, reaches }

// An arrow that had no link, or still has the same one, needs no other way.
fn has_bypass(before: Links, after: Links, from: Size, direction: Direction) -> Bool {
  require before.count() == after.count()
  claim result == reaches(after, from, press(before, from, direction))

  proof trips.reaches_itself(after, from)
  proof trips.each_press_is_a_trip(after)
  former = before.target(from, direction) else return true
  after.target(from, direction) == former or reached_from(after, from)[former]
}

pub fn loses_a_trip(before: Links, after: Links) -> Bool {
  require before.count() == after.count()
  claim result == not keeps_trips(before, after)

  proof trips.each_press_is_a_trip(before)
  for from in 0..before.count() {
    for direction in Direction.all {
      if not has_bypass(before, after, from, direction) { return true }
    }
  }

  proof trips.bypasses_keep_trips(before, after)
  false
}

// The links with this arrow leading to `to`, or none if it does already or that would lose a trip.
pub fn with_safe_change(links: Links, from: Size, direction: Direction, to: Size?) -> Links? {
  require from < links.count()
  require if to is some(control) { control < links.count() }
  claim match result {
    some(changed) => changed == links.changed(from, direction, to) and keeps_trips(links, changed)
    none => links.target(from, direction) == to
      or not keeps_trips(links, links.changed(from, direction, to))
  }

  if links.target(from, direction) == to { return none }

  changed = (copy links).changed(from, direction, to)
  proof trips.each_press_is_a_trip(links)
  proof trips.bypass_keeps_trips(links, changed, from, direction)
  if has_bypass(links, changed, from, direction) { changed } else { none }
}
