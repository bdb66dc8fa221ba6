// These tests call the real Rust code, unless they set its answer.
import ./links { WrongLink }
import ./model
import ./screens { Tile, rect, rects_of, sign_in }

test "the old links pass over a small link" {
  expect old_links(sign_in()).rows
    == [Neighbors { down: 2 }, Neighbors { up: 0, down: 2 }, Neighbors { up: 0 }]
}

test "a score is the gap, plus twice the sideways distance" {
  rects = sign_in()
  expect OldFocus.scores(rects[0], :down, rects[1..]) == [10 + 2 * 100, 50]
}

test "a tie goes to the earlier control" {
  rects = [rect(10, 0, 10, 10), rect(20, 20, 10, 10), rect(0, 20, 10, 10)]
  expect old_links(rects).target(0, :down) == 1
}

fn expect_lowest_scores(rects: [Rect]) {
  old_choice = old_links(rects)
  for from, here in rects {
    for direction in Direction.all {
      candidates = rects.filter(other => model.is_clear(here, direction, other))
      chosen = old_choice.target(from, direction)
      expect chosen.map(to => OldFocus.scores(here, direction, [rects[to]])[0])
        == OldFocus.scores(here, direction, candidates).min()
    }
  }
}

test "an arrow gets the lowest score of all that's clear that way" (tiles: List<Tile>) {
  expect_lowest_scores(rects_of(tiles))
}

test "Rust and Stet agree on directions at any coordinates" (rects: [Rect; 3]) {
  expect_lowest_scores(rects)
}

test "the old module doesn't link a control to one inside it, but it scores that one" {
  rects = [rect(0, 0, 200, 150), rect(170, 6, 24, 24)]
  expect old_links(rects).rows == [Neighbors {}, Neighbors {}]
  expect old_scores(rects[0], :right, rects[1..]) == [2 * 57]
}

test "another module's link to a control inside is refused only if it leads the wrong way" {
  rects = [rect(0, 0, 200, 150), rect(170, 6, 24, 24)]
  OldFocus.nearest.answer_next([Neighbors { right: 1 }, Neighbors { left: 0 }])
  expect old_links(rects).rows == [Neighbors { right: 1 }, Neighbors { left: 0 }]

  OldFocus.nearest.answer_next([Neighbors { up: 1 }, Neighbors {}])
  expect old_links(rects) fails WrongLink { from: 0, direction: :up }
}

test "a link that goes the wrong way, to itself or to no control is refused" {
  OldFocus.nearest.answer_next([Neighbors {}, Neighbors { down: each(0, 1, 3) }, Neighbors {}])
  expect old_links(sign_in()) fails WrongLink { from: 1, direction: :down }
}
