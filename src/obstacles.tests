import ./model
import ./old_focus { old_links }
import ./pins { with_pins }
import ./rewire { rewire }
import ./screens { piled_rects, random_pins, rect, sign_in, stacked_rects, with_own_centers }

test "only a pin that faces an unreached control is in the way" {
  pins = Pins.of_pairs([((2, :up), 0), ((0, :left), none), ((1, :up), 0), ((0, :down), 2)])
  expect obstacles(sign_in(), pins, old_links(sign_in())) == [
    Obstacle { from: 2, direction: :up, target: 0, unreached: 1 },
    Obstacle { from: 0, direction: :down, target: 2, unreached: 1 },
  ]
}

test "the unreached control is the lowest-scoring one, or the earliest on a tie" {
  rects = [rect(20, 0, 10, 10), rect(20, 90, 10, 10), rect(40, 20, 10, 10), rect(0, 20, 10, 10)]
  pins = Pins.of_pairs([((0, :down), none), ((0, :left), none), ((0, :right), none)])
  expect obstacles(rects, pins, with_pins(old_links(rects), pins))[0].unreached == 2
}

test "the pins in the way are the model's" {
  for seed in 0..400 {
    for rects in [piled_rects(u64(seed), seed % 9), stacked_rects(u64(seed), seed % 9)] {
      before = old_links(rects)
      pins = random_pins(rects, before, u64(seed))
      after = with_pins(before, pins)
      expect obstacles(rects, pins, after) == model.obstacles(rects, pins, after)
    }
  }
}

test "if controls with their own centers are left stranded, some pin is in the way" {
  var stranded = 0
  for seed in 0..3000 {
    rects = with_own_centers(piled_rects(u64(seed), 2 + seed % 10))
    before = old_links(rects)
    pins = random_pins(rects, before, u64(seed))
    after = rewire(rects, pins, with_pins(before, pins))
    expect obstacles(rects, pins, after).is_empty() == model.connects_all(after)
    if not model.connects_all(after) { stranded += 1 }
  }

  expect stranded >= 300  // Otherwise these screens would test very little.
}
