import ./links { Neighbors }
import ./model
import ./old_focus { old_links }
import ./screens { piled_rects, rect, sign_in, thinned }

fn row_of_four() -> List<Rect> { List.filled_by(4, at => rect(i32(at * 20), 0, 10, 10)) }

test "a change costs what it adds to the arrow's score" {
  rects = sign_in()
  links = old_links(rects)
  expect best_change(rects, Pins(), links, 0)
    == Change { from: 0, direction: :down, to: 1, score: 210, cost: 160 }
  expect best_change(rects, Pins(), links, 2)
    == Change { from: 2, direction: :up, to: 1, score: 220, cost: 170 }
}

test "a control that reaches everything has no change to offer" {
  expect best_change(sign_in(), Pins(), old_links(sign_in()), 1) is none
}

test "a cheap change that would cut off the former target gives way to a safe one" {
  rects = row_of_four()
  rows = [Neighbors { right: 1 }, Neighbors {}, Neighbors {}, Neighbors { left: 1 }]
  expect best_change(rects, Pins(), Links.checked(rows, rects), 0)?.to == 3
}

test "if every change would cut off the former target, the control has no offer" {
  rects = row_of_four()
  rows = [Neighbors { right: 1 }, Neighbors {}, Neighbors {}, Neighbors {}]
  expect best_change(rects, Pins(), Links.checked(rows, rects), 0) is none
}

test "of a control's equal changes, the earlier arrow's is best, and then the earlier target's" {
  // The two diagonal neighbors get the same score, whichever arrow leads to them.
  rects = [rect(0, 0, 10, 10), rect(20, 20, 10, 10), rect(-20, 20, 10, 10)]
  links = Links.checked(List.filled(3, Neighbors {}), rects)
  expect best_change(rects, Pins(), links, 0)
    == Change { from: 0, direction: :down, to: 1, score: 50, cost: 50 }
}

test "each control's best change is the one that the model finds by trying them all" {
  var found = 0
  for seed in 0..300 {
    rects = piled_rects(u64(seed), 3 + seed % 6)
    for links in [old_links(rects), thinned(old_links(rects), u64(seed))] {
      for from in 0..rects.size {
        change = best_change(rects, Pins(), links, from)
        expect change == model.best_change(rects, Pins(), links, from)
        if change is not none { found += 1 }
      }
    }
  }

  expect found >= 500  // Otherwise these screens would test very little.
}
