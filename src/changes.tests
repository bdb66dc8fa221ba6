import ./links { Neighbors }
import ./old_focus { old_links }
import ./screens { rect, sign_in }

fn row_of_four() -> List<Rect> { List.filled_by(4, at => rect(i32(at * 20), 0, 10, 10)) }

test "a change costs what it adds to the arrow's score" {
  rects = sign_in()
  links = old_links(rects)
  expect best_change(rects, links, 0)
    == Change { from: 0, direction: :down, to: 1, score: 210, cost: 160 }
  expect best_change(rects, links, 2)
    == Change { from: 2, direction: :up, to: 1, score: 220, cost: 170 }
}

test "a control that reaches everything has no change to offer" {
  expect best_change(sign_in(), old_links(sign_in()), 1) is none
}

test "a cheap change that would cut off the former target gives way to a safe one" {
  rects = row_of_four()
  rows = [Neighbors { right: 1 }, Neighbors {}, Neighbors {}, Neighbors { left: 1 }]
  expect best_change(rects, Links.checked(rows, rects), 0)?.to == 3
}

test "if every change would cut off the former target, there's none" {
  rects = row_of_four()
  rows = [Neighbors { right: 1 }, Neighbors {}, Neighbors {}, Neighbors {}]
  expect best_change(rects, Links.checked(rows, rects), 0) is none
}
