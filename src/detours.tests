import ./model
import ./old_focus { old_links }
import ./pins { with_pins }
import ./rewire { rewire }
import ./screens { card_rects, piled_rects, random_pins, stacked_rects, thinned }

test "with any limit, detours are ended by the model's changes, or left as it leaves them" {
  set_time_limit(120s)
  var ended = 0, left = 0
  for seed in 0..600 {
    count = 4 + seed % 9
    for rects in [
      piled_rects(u64(seed), count),
      stacked_rects(u64(seed), count),
      card_rects(u64(seed), count / 3),
    ] {
      before = if seed % 5 == 0 { thinned(old_links(rects), u64(seed)) } else { old_links(rects) }
      pins = if seed % 4 == 0 { random_pins(rects, before, u64(seed)) } else { Pins() }
      pinned = with_pins(before, pins)
      chosen = rewire(rects, pins, pinned)
      for limit in 1..=4 {
        links = with_detours_ended(rects, pins, pinned, chosen, limit)
        expect links == model.with_detours_ended(rects, pins, before, chosen, limit)
        if links != chosen { ended += 1 }
        if not model.detours(pins, before, links, limit).is_empty() { left += 1 }
      }
    }
  }

  expect ended >= 400 and left >= 400  // Otherwise these screens would test very little.
}
