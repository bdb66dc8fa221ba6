// Chooses all of a screen's links together, starting from the old ones.
import ./changes { Change, best_change, is_cheaper, is_useful, useful_changes }
import ./geometry { Direction, Rect, are_apart }
import ./links { Links }
import ./old_focus { old_scores }
import ./pins { Pins, obeys_pins }
import ./proofs/settled
import ./prospects { Prospects }
import ./routes { reached_from }
import ./trips { is_connected, keeps_trips }
import ./twins { Twins }

// `before` has the old links, with the pins already in.
pub fn rewire(rects: [Rect], pins: Pins, before: Links) -> Links {
  proved require before.point_true(rects), obeys_pins(before, pins)

  // A pinned arrow stays as it is.
  claim if succeeds { obeys_pins(result, pins) }

  // An arrow leads to a control that lies in that direction.
  claim if succeeds { result.point_true(rects) }

  // Any pair that was reachable stays reachable.
  claim if succeeds { keeps_trips(before, result) }

  // Links that already connect everything come back unchanged.
  claim if succeeds and is_connected(before) { result == before }

  // If nothing is pinned and no two controls share a center, none is stranded, whatever the old
  // links and scores are.
  claim if succeeds and pins.is_empty() and are_apart(rects) { is_connected(result) }

  // It only gives up if the old module's scores can't be used.
  claim if fails { old_scores failed _ }

  var links = before
  make_safe_changes(rects, pins, edit links)
  proof settled.settled_links_connect(rects, pins, links)
  while after_risky_change(rects, pins, links) is some(better) { links = better }
  undo_needless_changes(before, edit links)
  links
}

// What every stage of the rewiring keeps to.
spec fn does_no_harm(rects: [Rect], pins: Pins, before: Links, after: Links) -> Bool {
  after.point_true(rects)
    and (if obeys_pins(before, pins) { obeys_pins(after, pins) })
    and keeps_trips(before, after)
    and (if is_connected(before) { after == before })
}

// Makes useful, safe changes until there are none. Each adds a trip and loses none, so this ends.
fn make_safe_changes(rects: [Rect], pins: Pins, edit links: Links) {
  proved require links.point_true(rects)
  claim does_no_harm(rects, pins, old links, links)
  claim if succeeds {
    every from in 0..rects.size { changes.is_settled(rects, pins, links, from) }
  }

  loop {
    var offers = List<Change>()
    for from in 0..links.count() {
      if best_change(rects, pins, links, from) is some(change) { offers.push(change) }
    }

    if offers.is_empty() { return }
    take_offers(rects, pins, edit links, offers)
  }
}

// Takes the cheapest offers first. One change can spoil another, so each control is asked again
// when its turn comes, and waits if its price has gone up.
fn take_offers(rects: [Rect], pins: Pins, edit links: Links, take offers: List<Change>) {
  proved require links.point_true(rects)
  claim does_no_harm(rects, pins, old links, links)

  var queue = Heap.of(offers, is_cheaper), twins = Twins.new()
  while queue.pop(is_cheaper) is some(offer) {
    invariant does_no_harm(rects, pins, old links, links)

    // A twin's word is enough to drop an offer or put it off, but not to make a change.
    match twins.offer(rects, pins, links, offer.from) {
      :same_as_twin(none) => continue
      :same_as_twin(some(change)) if is_cheaper(offer, change) => {
        queue.push(change, is_cheaper)
        continue
      }
      else => {}
    }

    change = best_change(rects, pins, links, offer.from) else continue
    if not is_cheaper(offer, change) {
      proof changes.safe_change_keeps_trips(links, change.from, change.direction, change.to)
      links = links.changed(change.from, change.direction, change.to)
      twins = Twins.new()
    }

    // Even if that change was made, the control may have another to offer.
    queue.push(change, is_cheaper)
  }
}

// Where controls share a center or arrows are pinned, safe changes can run out too soon. So this
// tries each unpinned arrow's cheapest useful change anyway, and returns the first outcome in which
// safe changes win back what it cut off.
fn after_risky_change(rects: [Rect], pins: Pins, links: Links) -> Links? {
  proved require links.point_true(rects)
  claim if succeeds and result is some(better) { does_no_harm(rects, pins, links, better) }

  risks = risky_changes(rects, pins, links)
  if risks.is_empty() { return none }

  prospects = Prospects.of(rects, pins, links)
  for change in risks {
    former = links.target(change.from, change.direction) else panic("a risky arrow has a link")
    var trial = links.changed(change.from, change.direction, change.to)
    follow_up(rects, pins, prospects, edit trial)
    if reached_from(trial, change.from)[former] {
      proof trips.each_press_is_a_trip(links.changed(change.from, change.direction, change.to))
      proof trips.detours_keep_trips(links, trial)
      return trial
    }
  }

  none
}

// Each linked, unpinned arrow's cheapest useful change, whether or not it's safe.
fn risky_changes(rects: [Rect], pins: Pins, links: Links) -> List<Change> {
  proved require links.point_true(rects)
  claim if succeeds {
    every change in result {
      is_useful(rects, links, change.from, change.direction, change.to)
        and not pins.has((change.from, change.direction))
    }
  }

  var risks = List<Change>()
  for from in 0..links.count() {
    is_reached = reached_from(links, from)
    for direction in Direction.all {
      if links.target(from, direction) is none or pins.has((from, direction)) { continue }
      useful = useful_changes(rects, links, from, direction, is_reached)
      if useful.first() is some(change) { risks.push(change) }
    }
  }

  risks
}

// Does what `make_safe_changes` would, but only asks the controls that might have an offer.
fn follow_up(rects: [Rect], pins: Pins, prospects: Prospects, edit trial: Links) {
  proved require trial.point_true(rects)
  claim does_no_harm(rects, pins, old trial, trial)

  loop {
    var twins = Twins.new()
    offers = prospects.under(trial).filter_map(from => match twins.offer(rects, pins, trial, from) {
      :same_as_twin(change) => change
      :unknown => best_change(rects, pins, trial, from)
    })

    if offers.is_empty() { return }
    take_offers(rects, pins, edit trial, offers)
  }
}

// A later change can make an earlier one needless. This puts back old links for as long as one can
// go back without losing a trip.
fn undo_needless_changes(before: Links, edit links: Links) {
  require before.count() == links.count()
  claim keeps_trips(old links, links)
  claim every from in 0..links.count() {
    every key: Direction {
      links.target(from, key) == (old links).target(from, key)
        or links.target(from, key) == before.target(from, key)
    }
  }

  loop {
    var has_undone = false
    for from in 0..before.count() {
      for direction in Direction.all {
        links = with_old_link(before, links, from, direction) else continue
        has_undone = true
      }
    }

    if not has_undone { return }
  }
}

// The links with this arrow put back, or none if it hasn't changed or its change is needed.
fn with_old_link(before: Links, links: Links, from: Size, direction: Direction) -> Links? {
  claim if result is some(undone) { keeps_trips(links, undone) }

  present = try links.target(from, direction)
  original = before.target(from, direction)
  if original == present { return none }

  undone = (copy links).changed(from, direction, original)
  proof trips.detour_keeps_trips(links, undone, from, direction)
  if reached_from(undone, from)[present] { undone } else { none }
}
