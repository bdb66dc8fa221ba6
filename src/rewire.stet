// Chooses all of a screen's links together, starting from the old ones.
import ./bypasses { with_safe_change }
import ./changes { Change, best_change }
import ./geometry { Direction, Rect, are_apart }
import ./links { Links }
import ./offers { Wiring, does_no_harm, make_safe_changes }
import ./old_focus { old_scores }
import ./pins { Pins, obeys_pins }
import ./proofs/settled
import ./survey
import ./trials { Trial }
import ./trips { is_connected, keeps_trips }
import ./twins { Offer, Twins }

// `pinned` has the old links with the pins in.
pub fn rewire(rects: [Rect], pins: Pins, pinned: Links) -> Links {
  proved require pinned.point_true(rects), obeys_pins(pinned, pins)

  // A pinned arrow stays as it is.
  claim if succeeds { obeys_pins(result, pins) }

  // An arrow leads to a control that lies in that direction.
  claim if succeeds { result.point_true(rects) }

  // Any pair that was reachable stays reachable.
  claim if succeeds { keeps_trips(pinned, result) }

  // Links that already connect everything come back unchanged.
  claim if succeeds and is_connected(pinned) { result == pinned }

  // If nothing is pinned and no two controls share a center, none is stranded, whatever the old
  // links and scores are.
  claim if succeeds and pins.is_empty() and are_apart(rects) { is_connected(result) }

  // It only gives up if the old module's scores can't be used.
  claim if fails { old_scores failed _ }

  var links = with_safe_changes(rects, pins, pinned)
  proof settled.settled_links_connect(rects, pins, links)
  make_risky_changes(rects, pins, edit links)
  undo_needless_changes(pinned, edit links)
  links
}

// Finds each best change by searching the screen, so it takes nothing to set up.
type PlainWiring { rects: [Rect], pins: read Pins, links: Links, twins: Twins }

PlainWiring is Wiring {
  spec fn rects(self) -> [Rect] { @rects }
  spec fn pins(self) -> Pins { @pins }
  fn links(self) -> read Links { @links }
  fn best_change(edit self, from: Size) -> Change? { best_change(@rects, @pins, @links, from) }
  fn twin_offer(edit self, from: Size) -> Offer { @twins.offer(@rects, @pins, @links, from) }

  fn make(edit self, change: Change) {
    @links = @links.changed(change.from, change.direction, change.to)
    @twins = Twins.new()
  }
}

fn with_safe_changes(rects: [Rect], pins: Pins, links: Links) -> Links {
  proved require links.point_true(rects)
  claim if succeeds {
    does_no_harm(rects, pins, links, result)
      and every from in 0..rects.size { changes.is_settled(rects, pins, result, from) }
  }

  var wiring = PlainWiring { rects, pins, links, twins: Twins.new() }
  make_safe_changes(edit wiring)
  wiring.links
}

// Where controls share a center or arrows are pinned, safe changes can run out too soon.
fn make_risky_changes(rects: [Rect], pins: Pins, edit links: Links) {
  proved require links.point_true(rects)
  claim does_no_harm(rects, pins, old links, links)

  if survey.stranded(links).is_empty() { return }

  var trial = Trial.new(rects, pins, links)
  while trial.try_risky_changes() is some(better) { links = better }
}

// A later change can make an earlier one needless. This puts back old links for as long as one can
// go back without losing a trip.
fn undo_needless_changes(pinned: Links, edit links: Links) {
  require pinned.count() == links.count()
  claim keeps_trips(old links, links)
  claim every from in 0..links.count() {
    every key: Direction {
      links.target(from, key) == (old links).target(from, key)
        or links.target(from, key) == pinned.target(from, key)
    }
  }

  loop {
    var has_undone = false
    for from in 0..pinned.count() {
      for direction in Direction.all {
        old_target = pinned.target(from, direction)
        links = with_safe_change(links, from, direction, old_target) else continue
        has_undone = true
      }
    }

    if not has_undone { return }
  }
}
