import random
import ./model
import ./old_focus { old_links }
import ./pins { with_pins }
import ./screens { piled_rects, random_pins, stacked_rects, thinned, with_random_change }

test "links lose a trip just when the model says so" {
  var lost = 0, kept = 0
  for seed in 0..400 {
    for rects in [piled_rects(u64(seed), seed % 9), stacked_rects(u64(seed), seed % 9)] {
      before = old_links(rects)
      after = with_pins(before, random_pins(rects, before, u64(seed)))
      expect loses_a_trip(before, after) == model.loses_a_trip(before, after)
      if loses_a_trip(before, after) { lost += 1 } else if after != before { kept += 1 }
    }
  }

  expect lost >= 50 and kept >= 50  // Otherwise these screens would test very little.
}

test "one arrow is linked, changed or unlinked just when that loses no trip" {
  var made = 0, refused = 0
  for seed in 0..1000 {
    rects = piled_rects(u64(seed), 2 + seed % 8)
    links = thinned(old_links(rects), u64(seed))
    var rng = random.new(u64(seed))
    changed = with_random_change(rects, links, edit rng)
    [(from, direction)] = changed.differences_from(links) else continue
    expect with_safe_change(links, from, direction, links.target(from, direction)) is none

    outcome = with_safe_change(links, from, direction, changed.target(from, direction))
    expect outcome == if model.loses_a_trip(links, changed) { none } else { changed }
    if outcome is none { refused += 1 } else { made += 1 }
  }

  expect made >= 50 and refused >= 50  // Otherwise these screens would test very little.
}
