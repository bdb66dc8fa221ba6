import random
import ./changes { best_change }
import ./model
import ./old_focus { old_links }
import ./pins { Pins }
import ./screens { piled_rects, thinned }

fn check(reach: Reach) {
  for from, row in model.all_presses(reach.links) {
    for to, presses in row {
      expect reach.reached_from(from).has(to) == (presses is not none)
    }

    ways_in = reach.links.rows.sum(other => Direction.all.count(key => other.toward(key) == from))
    expect reach.has_one_way_in(from) == (ways_in == 1)
  }
}

test "what each control reaches is the model's, at first and after each change" {
  var made = 0
  for seed in 0..200 {
    rects = piled_rects(u64(seed), 1 + seed % 12)
    var reach = Reach.of(thinned(old_links(rects), u64(seed))), rng = random.new(u64(seed))
    check(reach)
    for _ in rects {
      reach.make_safe(best_change(rects, Pins(), reach.links, rng.below(rects.size)) else continue)
      check(reach)
      made += 1
    }

    check(reach.changed(rng.below(rects.size), :left, rng.below(rects.size)))
  }

  expect made >= 500  // Otherwise these screens would test very little.
}
