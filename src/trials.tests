import random
import ./changes { best_change }
import ./model
import ./screens {
  card_rects, piled_rects, random_pins, stacked_rects, thinned, with_random_change,
}

// Starts several trials from the same links, as the rewiring does, and makes safe changes in each.
// Returns how many it made.
fn check_trials(rects: [Rect], pins: Pins, links: Links, seed: u64) -> Int {
  var trial = Trial.new(rects, pins, links), rng = random.new(seed), made = 0
  for _ in 0..12 {
    trial.restart(Reach.of(with_random_change(rects, links, edit rng)))
    loop {
      var offers = List<Change>()
      for from in 0..rects.size {
        offer = trial.best_change(from)
        expect offer == best_change(rects, pins, trial.reach.links, from)
        if offer is some(change) { offers.push(change) }
      }

      trial.make(rng.choice(offers) else break)
      made += 1
    }
  }

  made
}

test "each control's offer in a trial is its best change, whatever has changed since the start" {
  set_time_limit(120s)
  var made = 0
  for seed in 0..130 {
    count = 3 + seed % 13
    for rects in [
      piled_rects(u64(seed), count),
      stacked_rects(u64(seed), count),
      card_rects(u64(seed), count / 3),
    ] {
      links = if seed % 3 == 0 {
        thinned(model.old_links(rects), u64(seed))
      } else {
        model.old_links(rects)
      }

      pins = if seed % 2 == 0 { random_pins(rects, links, u64(seed)) } else { Pins() }
      made += check_trials(rects, pins, links, u64(seed))
    }
  }

  expect made >= 2000  // Otherwise these screens would test very little.
}
