// Chooses all of a screen's links together, starting from the old ones.
import ./bypasses { with_safe_change }
import ./changes { Change, best_change, is_cheaper }
import ./geometry { Direction, Rect, are_apart }
import ./links { Links }
import ./old_focus { old_scores }
import ./pins { Pins, obeys_pins }
import ./proofs/settled
import ./survey
import ./trials { Trial }
import ./trips { is_connected, keeps_trips }
import ./twins { Twins }

// `pinned` has the old links with the pins in.
pub fn rewire(rects: [Rect], pins: Pins, pinned: Links) -> Links {
  proved require pinned.point_true(rects), obeys_pins(pinned, pins)

  // A pinned arrow stays as it is.
  claim if succeeds { obeys_pins(result, pins) }

  // An arrow leads to a control that lies in that direction.
  claim if succeeds { result.point_true(rects) }

  // Any pair that was reachable stays reachable.
  claim if succeeds { keeps_trips(pinned, result) }

  // Links that already connect everything come back unchanged.
  claim if succeeds and is_connected(pinned) { result == pinned }

  // If nothing is pinned and no two controls share a center, none is stranded, whatever the old
  // links and scores are.
  claim if succeeds and pins.is_empty() and are_apart(rects) { is_connected(result) }

  // It only gives up if the old module's scores can't be used.
  claim if fails { old_scores failed _ }

  var links = pinned
  make_safe_changes(rects, pins, edit links)
  proof settled.settled_links_connect(rects, pins, links)
  make_risky_changes(rects, pins, edit links)
  undo_needless_changes(pinned, edit links)
  links
}

// What every stage of the rewiring keeps to.
spec fn does_no_harm(rects: [Rect], pins: Pins, before: Links, after: Links) -> Bool {
  after.point_true(rects)
    and (if obeys_pins(before, pins) { obeys_pins(after, pins) })
    and keeps_trips(before, after)
    and (if is_connected(before) { after == before })
}

// Makes useful, safe changes until there are none. Each adds a trip and loses none, so this ends.
fn make_safe_changes(rects: [Rect], pins: Pins, edit links: Links) {
  proved require links.point_true(rects)
  claim does_no_harm(rects, pins, old links, links)
  claim if succeeds {
    every from in 0..rects.size { changes.is_settled(rects, pins, links, from) }
  }

  loop {
    var offers = List<Change>()
    for from in 0..links.count() {
      if best_change(rects, pins, links, from) is some(change) { offers.push(change) }
    }

    if offers.is_empty() { return }
    take_offers(rects, pins, edit links, offers)
  }
}

// Takes the cheapest offers first. One change can spoil another, so each control is asked again
// when its turn comes, and waits if its price has gone up.
fn take_offers(rects: [Rect], pins: Pins, edit links: Links, take offers: List<Change>) {
  proved require links.point_true(rects)
  claim does_no_harm(rects, pins, old links, links)

  var queue = Heap.of(offers, is_cheaper), twins = Twins.new()
  while queue.pop(is_cheaper) is some(offer) {
    invariant does_no_harm(rects, pins, old links, links)

    // A twin's word is enough to drop an offer or put it off, but not to make a change.
    match twins.offer(rects, pins, links, offer.from) {
      :same_as_twin(none) => continue
      :same_as_twin(some(change)) if is_cheaper(offer, change) => {
        queue.push(change, is_cheaper)
        continue
      }
      else => {}
    }

    change = best_change(rects, pins, links, offer.from) else continue
    if not is_cheaper(offer, change) {
      proof changes.safe_change_keeps_trips(links, change.from, change.direction, change.to)
      links = links.changed(change.from, change.direction, change.to)
      twins = Twins.new()
    }

    // Even if that change was made, the control may have another to offer.
    queue.push(change, is_cheaper)
  }
}

// Where controls share a center or arrows are pinned, safe changes can run out too soon.
fn make_risky_changes(rects: [Rect], pins: Pins, edit links: Links) {
  proved require links.point_true(rects)
  claim does_no_harm(rects, pins, old links, links)

  if survey.stranded(links).is_empty() { return }

  var trial = Trial.new(rects, pins, links)
  while after_risky_change(edit trial) is some(better) { links = better }
}

// Tries each linked, unpinned arrow's cheapest useful change, though it isn't safe, and returns the
// first outcome in which safe changes win back what it cut off.
fn after_risky_change(edit trial: Trial) -> Links? {
  untried = copy trial.reach
  for from in 0..untried.links.count() {
    for at in 0..trial.arrows.free[from].size {
      direction = trial.arrows.free[from][at].direction
      former = untried.links.target(from, direction) else continue
      to = trial.closest_unreached(from, at, untried.reached_from(from)) else continue
      trial.restart(untried.changed(from, direction, to))
      trial.follow_up()
      if trial.reach.reached_from(from).has(former) {
        trial.keep()
        return trial.reach.links
      }
    }
  }

  none
}

// A later change can make an earlier one needless. This puts back old links for as long as one can
// go back without losing a trip.
fn undo_needless_changes(pinned: Links, edit links: Links) {
  require pinned.count() == links.count()
  claim keeps_trips(old links, links)
  claim every from in 0..links.count() {
    every key: Direction {
      links.target(from, key) == (old links).target(from, key)
        or links.target(from, key) == pinned.target(from, key)
    }
  }

  loop {
    var has_undone = false
    for from in 0..pinned.count() {
      for direction in Direction.all {
        old_target = pinned.target(from, direction)
        links = with_safe_change(links, from, direction, old_target) else continue
        has_undone = true
      }
    }

    if not has_undone { return }
  }
}
