// The safe search: each control offers its best change, and the cheapest offers are taken first.
import ./changes { Change, is_cheaper, is_settled, is_worth_making }
import ./geometry { Rect }
import ./links { Links }
import ./old_focus { BadAnswer, old_scores }
import ./pins { Pins, obeys_pins }
import ./trips { is_connected, keeps_trips }
import ./twins { Offer }

// Links that are being changed, with some way to find each control's best change under them.
pub trait Wiring {
  spec rects(self) -> [Rect]
  spec pins(self) -> Pins
  links(self) -> read Links

  // The cheapest change to any of this control's unpinned arrows that's both useful and safe.
  best_change(edit self, from: Size) -> Change? fails BadAnswer
    claim if fails { old_scores failed _ }
    claim has_same_screen(old self, self) and @links() == (old self).links()
    claim if succeeds {
      match result {
        some(change) => is_worth_making(@rects(), @pins(), @links(), change)
        none => is_settled(@rects(), @pins(), @links(), from)
      }
    }

  // What `best_change` would give, if there's a quicker way to tell that isn't proved.
  twin_offer(edit self, from: Size) -> Offer fails BadAnswer
    claim if fails { old_scores failed _ }
    claim has_same_screen(old self, self) and @links() == (old self).links()

  make(edit self, change: Change)
    proved require is_worth_making(@rects(), @pins(), @links(), change)
    claim has_same_screen(old self, self)
    claim @links() == (old self).links().changed(change.from, change.direction, change.to)
}

pub spec fn has_same_screen<W: Wiring>(before: W, after: W) -> Bool {
  after.rects() == before.rects() and identical(after.pins(), before.pins())
}

// What every stage of the rewiring keeps to.
pub spec fn does_no_harm(rects: [Rect], pins: Pins, before: Links, after: Links) -> Bool {
  after.point_true(rects)
    and (if obeys_pins(before, pins) { obeys_pins(after, pins) })
    and keeps_trips(before, after)
    and (if is_connected(before) { after == before })
}

// Makes useful, safe changes until there are none. Each adds a trip and loses none, so this ends.
pub fn make_safe_changes<W: Wiring>(edit wiring: W) {
  proved require wiring.links().point_true(wiring.rects())
  claim if fails { old_scores failed _ }
  claim has_same_screen(old wiring, wiring)
  claim does_no_harm(wiring.rects(), wiring.pins(), (old wiring).links(), wiring.links())
  claim if succeeds {
    every from in 0..wiring.rects().size {
      is_settled(wiring.rects(), wiring.pins(), wiring.links(), from)
    }
  }

  loop {
    var offers = List<Change>()
    for from in 0..wiring.links().count() {
      if wiring.best_change(from) is some(change) { offers.push(change) }
    }

    if offers.is_empty() { return }
    take_offers(edit wiring, offers)
  }
}

// Takes the cheapest offers first. One change can spoil another, so each control is asked again
// when its turn comes, and waits if its price has gone up.
fn take_offers<W: Wiring>(edit wiring: W, take offers: List<Change>) {
  proved require wiring.links().point_true(wiring.rects())
  claim if fails { old_scores failed _ }
  claim has_same_screen(old wiring, wiring)
  claim does_no_harm(wiring.rects(), wiring.pins(), (old wiring).links(), wiring.links())

  var queue = Heap.of(offers, is_cheaper)
  while queue.pop(is_cheaper) is some(offer) {
    invariant has_same_screen(old wiring, wiring)
    invariant does_no_harm(wiring.rects(), wiring.pins(), (old wiring).links(), wiring.links())

    // A twin's word is enough to drop an offer or put it off, but not to make a change.
    match wiring.twin_offer(offer.from) {
      :same_as_twin(none) => continue
      :same_as_twin(some(change)) if is_cheaper(offer, change) => {
        queue.push(change, is_cheaper)
        continue
      }
      else => {}
    }

    change = wiring.best_change(offer.from) else continue
    if not is_cheaper(offer, change) {
      proof changes.safe_change_keeps_trips(
        wiring.links(),
        change.from,
        change.direction,
        change.to,
      )
      wiring.make(change)
    }

    // Even if that change was made, the control may have another to offer.
    queue.push(change, is_cheaper)
  }
}
