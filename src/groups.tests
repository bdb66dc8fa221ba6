import ./model
import ./old_focus { old_links }
import ./screens { piled_rects, thinned }

// Splitting a group would give the right answers, but slowly, so no claim would notice.
test "controls that reach each other are put in one group" {
  for seed in 0..300 {
    links = thinned(old_links(piled_rects(u64(seed), seed % 20)), u64(seed))
    (groups, presses) = (Groups.of(links), model.all_presses(links))
    for from, group in groups.group_of {
      for to, other in groups.group_of {
        expect (group == other) == (presses[from][to] is not none and presses[to][from] is not none)
      }
    }
  }
}
