import random
import ./model
import ./screens { random_pins, rect, repeated_rects, with_random_change }

test "a twin that the bypass goes through has to answer for itself" {
  // The third control could lead to the fifth, since the second would still lead to the fourth.
  rects = List.filled(3, rect(0, 0, 10, 10)) + List.filled(2, rect(20, 0, 10, 10))
  rows = List.filled(3, Neighbors { right: 3 }) + [Neighbors {}, Neighbors { left: 1 }]
  links = Links.checked(rows, rects)
  var twins = Twins.new()
  expect twins.offer(rects, Pins(), links, 0) is :unknown
  expect twins.offer(rects, Pins(), links, 1) is :unknown
    and best_change(rects, Pins(), links, 1) is none
  expect twins.offer(rects, Pins(), links, 2)
    == :same_as_twin(Change { from: 2, direction: :right, to: 4, score: 10, cost: 0 })
}

test "controls with the same links aren't twins if different arrows are pinned" {
  var offered = 0
  for seed in 0..300 {
    rects = repeated_rects(u64(seed), 10 + seed % 10)
    links = model.old_links(rects)
    pins = random_pins(rects, links, u64(seed))
    var twins = Twins.new()
    for from in 0..rects.size {
      :same_as_twin(change) = twins.offer(rects, pins, links, from) else continue
      expect change == best_change(rects, pins, links, from)
      if change is not none { offered += 1 }
    }
  }

  expect offered >= 100  // Otherwise these screens would test very little.
}

test "a twin's answer is the one that the control would give, as the links change" {
  var offered = 0, declined = 0
  for seed in 0..300 {
    rects = repeated_rects(u64(seed), 6 + seed % 10)
    var links = model.old_links(rects), rng = random.new(u64(seed))
    for _ in 0..10 {
      var twins = Twins.new()
      for from in 0..rects.size {
        :same_as_twin(change) = twins.offer(rects, Pins(), links, from) else continue
        expect change == best_change(rects, Pins(), links, from)
        if change is none { declined += 1 } else { offered += 1 }
      }

      links = with_random_change(rects, links, edit rng)
    }
  }

  expect offered >= 500 and declined >= 500  // Otherwise these screens would test very little.
}
