// Chooses all of a screen's links together, starting from the old ones.
import ./changes { Change, best_change }
import ./geometry { Rect }
import ./links { Links }

pub fn rewire(rects: [Rect], before: Links) -> Links {
  var links = before
  make_safe_changes(rects, edit links)
  links
}

fn is_cheaper(a: Change, b: Change) -> Bool { (a.cost, a.from) < (b.cost, b.from) }

// Makes useful, safe changes until there are none. Each adds a trip and loses none, so this ends.
fn make_safe_changes(rects: [Rect], edit links: Links) {
  loop {
    var offers = List<Change>()
    for from in 0..links.count() {
      if best_change(rects, links, from) is some(change) { offers.push(change) }
    }

    if offers.is_empty() { return }
    take_offers(rects, edit links, offers)
  }
}

// Takes the cheapest offers first. One change can spoil another, so each control is asked again
// when its turn comes, and waits if its price has gone up.
fn take_offers(rects: [Rect], edit links: Links, take offers: List<Change>) {
  var queue = Heap.of(offers, is_cheaper)
  while queue.pop(is_cheaper) is some(offer) {
    change = best_change(rects, links, offer.from) else continue
    if change.cost <= offer.cost {
      links = links.changed(change.from, change.direction, change.to)
    }

    // Even if that change was made, the control may have another to offer.
    queue.push(change, is_cheaper)
  }
}
