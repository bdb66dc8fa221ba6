import random
import ./changes { best_change }
import ./model
import ./screens { piled_rects, random_pins, stacked_rects, thinned, with_random_change }

fn with_offers(rects: [Rect], pins: Pins, links: Links) -> List<Size> {
  List
    .filled_by(rects.size, from => best_change(rects, pins, links, from)?.from)
    .filter_map(from => from)
}

test "the links that were searched give just the controls that have an offer" {
  for seed in 0..300 {
    for rects in [piled_rects(u64(seed), 3 + seed % 10), stacked_rects(u64(seed), 3 + seed % 10)] {
      for links in [model.old_links(rects), thinned(model.old_links(rects), u64(seed))] {
        for pins in [Pins(), random_pins(rects, links, u64(seed))] {
          expect Prospects.of(rects, pins, links).under(links) == with_offers(rects, pins, links)
        }
      }
    }
  }
}

test "no offer is missed, whatever has changed since" (seed: u64) {
  set_time_limit(120s)
  var rng = random.new(seed)
  for size in 3..16 {
    rects = piled_rects(seed, size)
    var links = model.old_links(rects)
    if size % 3 == 0 { links = thinned(links, seed) }

    prospects = Prospects.of(rects, Pins(), links)
    for _ in 0..8 {
      links = with_random_change(rects, links, edit rng)
      named = prospects.under(links)
      expect named.is_sorted() and with_offers(rects, Pins(), links).all(from => named.has(from))
    }
  }
}
