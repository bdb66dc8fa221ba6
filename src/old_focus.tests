// These tests call the real Rust code, unless they set its answer.
import ./geometry { lies_toward }
import ./links { WrongLink }
import ./screens { Tile, rect, rects_of, sign_in }

test "the old links pass over a small link" {
  expect old_links(sign_in()).rows
    == [Neighbors { down: 2 }, Neighbors { up: 0, down: 2 }, Neighbors { up: 0 }]
}

test "a score is the gap, plus twice the sideways distance" {
  rects = sign_in()
  expect OldFocus.scores(rects[0], :down, rects[1..]) == [10 + 2 * 100, 50]
}

test "a tie goes to the earlier control" {
  rects = [rect(10, 0, 10, 10), rect(20, 20, 10, 10), rect(0, 20, 10, 10)]
  expect old_links(rects).target(0, :down) == 1
}

fn expect_lowest_scores(rects: [Rect]) {
  old_choice = old_links(rects)
  for from, here in rects {
    for direction in Direction.all {
      candidates = rects.filter(other => lies_toward(here, direction, other))
      chosen = old_choice.target(from, direction)
      expect chosen.map(to => OldFocus.scores(here, direction, [rects[to]])[0])
        == OldFocus.scores(here, direction, candidates).min()
    }
  }
}

test "an arrow gets the lowest score of all that lies its way" (tiles: List<Tile>) {
  expect_lowest_scores(rects_of(tiles))
}

test "Rust and Stet agree on directions at any coordinates" (rects: [Rect; 3]) {
  expect_lowest_scores(rects)
}

test "a link that goes the wrong way, to itself or to no control is refused" {
  OldFocus.nearest.answer_next([Neighbors {}, Neighbors { down: each(0, 1, 3) }, Neighbors {}])
  expect old_links(sign_in()) fails WrongLink { from: 1, direction: :down }
}
