import ./geometry { Direction, lies_toward }
import ./links { Neighbors }
import ./model { connects_all, loses_a_trip }
import ./old_focus { OldFocus, Score, old_links }
import ./pins { with_pins }
import ./screens {
  Tile, piled_rects, random_pins, rect, rects_of, repeated_rects, scattered_tiles,
  separate_rects_of, sign_in, stacked_rects, thinned, with_own_centers,
}

// Rewires a screen, and tests the rules that hold for all screens.
fn checked_rewire(rects: [Rect]) -> Links {
  before = old_links(rects)
  after = rewire(rects, Pins(), before)
  for from, here in rects {
    for direction in Direction.all {
      if after.target(from, direction) is some(to) {
        expect lies_toward(here, direction, rects[to])
      }
    }
  }

  expect not loses_a_trip(before, after)
  if connects_all(before) { expect after.rows == before.rows }
  after
}

test "the cheaper of two ways to a stranded link is chosen" {
  // From the field, the link scores 210 against 50. From the button, it scores 220 against 50.
  expect checked_rewire(sign_in()).rows
    == [Neighbors { down: 1 }, Neighbors { up: 0, down: 2 }, Neighbors { up: 0 }]

  var lowered = sign_in()
  lowered[1].y = 50
  expect checked_rewire(lowered).rows
    == [Neighbors { down: 2 }, Neighbors { up: 0, down: 2 }, Neighbors { up: 1 }]
}

test "of two changes with the same cost and score, the earlier control's is made" {
  // The link is now midway, so it scores 215 against 50 from either side.
  var rects = sign_in()
  rects[1].y = 45
  expect checked_rewire(rects).rows
    == [Neighbors { down: 1 }, Neighbors { up: 0, down: 2 }, Neighbors { up: 0 }]
  expect checked_rewire(rects.reversed()).rows
    == [Neighbors { up: 1 }, Neighbors { up: 2, down: 0 }, Neighbors { down: 0 }]
}

test "if the cheapest safe change connects everything, it's the only one that's made" {
  var mended = 0
  for seed in 0..1000 {
    rects = rects_of(scattered_tiles(u64(seed), 4 + seed % 7))
    before = old_links(rects)
    if connects_all(before) { continue }

    offers = model.offers(rects, Pins(), before)
    after = model.applied(before, offers.first() else continue)
    if connects_all(after) {
      expect rewire(rects, Pins(), before).rows == after.rows
      mended += 1
    }
  }

  expect mended >= 100  // Otherwise these screens would test very little.
}

test "the whole search makes the same changes as the model" (tiles: [Tile; 8]) {
  rects = rects_of(tiles)
  expect checked_rewire(rects).rows == model.rewired(rects, Pins(), model.old_links(rects)).rows
}

fn has_risky_change(rects: [Rect], pins: Pins, links: Links) -> Bool {
  var trial = Trial.new(rects, pins, links)
  trial.try_risky_changes() is not none
}

test "the search makes the model's changes on piles, which take some risky ones" {
  var risky = 0
  for seed in 0..400 {
    for rects in [piled_rects(u64(seed), 4 + seed % 5), stacked_rects(u64(seed), 4 + seed % 5)] {
      before = if seed % 4 == 0 { thinned(old_links(rects), u64(seed)) } else { old_links(rects) }
      expect rewire(rects, Pins(), before).rows == model.rewired(rects, Pins(), before).rows

      cautious = with_safe_changes(rects, Pins(), before)
      if has_risky_change(rects, Pins(), cautious) { risky += 1 }
    }
  }

  expect risky >= 10  // Otherwise these screens would test very little.
}

test "the search makes the model's changes on stacks of twins, which answer for each other" {
  set_time_limit(120s)
  for seed in 0..150 {
    rects = repeated_rects(u64(seed), 6 + seed % 6)
    expect checked_rewire(rects).rows == model.rewired(rects, Pins(), model.old_links(rects)).rows
  }
}

test "a screen with no controls, or one, has no links" {
  expect checked_rewire([]).rows.is_empty()
  expect checked_rewire([rect(0, 0, 5, 5)]).rows == [Neighbors {}]
}

test "a backdrop is connected with all that it holds" {
  expect connects_all(checked_rewire(sign_in() + [rect(-10, -10, 400, 400)]))
}

test "layers that can't all be linked don't hold up the rest" {
  // Few arrows face the layers, which are straight below the rest.
  rects = sign_in() + List.filled(5, rect(0, 200, 300, 30))
  expect model.stranded(checked_rewire(rects)).all(found => found.control >= 3)
}

test "any screen keeps the rules" (tiles: List<Tile>) {
  _ = checked_rewire(rects_of(tiles))
  expect connects_all(checked_rewire(separate_rects_of(tiles)))
}

test "scattered controls that don't overlap are all connected" {
  var mended = 0
  for seed in 0..1000 {
    rects = separate_rects_of(scattered_tiles(u64(seed), 25))
    expect connects_all(checked_rewire(rects))
    if not connects_all(old_links(rects)) { mended += 1 }
  }

  expect mended >= 20  // Otherwise these screens would test very little.
}

test "controls with their own centers are all connected, however they overlap" (tiles: List<Tile>) {
  expect connects_all(checked_rewire(with_own_centers(rects_of(tiles))))
}

test "piles with their own centers are connected, whatever the old module links or scores" {
  for seed in 0..1000 {
    rects = with_own_centers(piled_rects(u64(seed), 2 + seed % 12))
    expect connects_all(checked_rewire(rects))
    expect connects_all(rewire(rects, Pins(), thinned(old_links(rects), u64(seed))))
    with OldFocus = OddScores { seed } { expect connects_all(checked_rewire(rects)) }
  }
}

test "every change that's left is needed" {
  var tidied = 0
  for seed in 0..300 {
    rects = rects_of(scattered_tiles(u64(seed), 12))
    before = old_links(rects)
    after = checked_rewire(rects)
    for from in 0..rects.size {
      for direction in Direction.all {
        undone = after.changed(from, direction, before.target(from, direction))
        expect undone.rows == after.rows or loses_a_trip(after, undone)
      }
    }

    untidy = with_safe_changes(rects, Pins(), before)
    expect not loses_a_trip(untidy, after)
    if connects_all(untidy) and untidy.rows != after.rows { tidied += 1 }
  }

  expect tidied > 0
}

test "two fields that each hold a button are connected" {
  rects = [rect(0, 0, 200, 30), rect(170, 5, 20, 20), rect(220, 0, 200, 30), rect(390, 5, 20, 20)]
  expect connects_all(checked_rewire(rects))
}

test "a toolbar whose field holds a button is connected" {
  rects = [rect(0, 0, 200, 30), rect(170, 5, 20, 20), rect(220, 0, 40, 30), rect(270, 0, 40, 30)]
  expect connects_all(checked_rewire(rects))
}

test "a button in a text area's corner is connected" {
  // The text area, its button, a scroll bar and a send button.
  rects = [rect(0, 0, 200, 100), rect(5, 75, 20, 20), rect(205, 0, 15, 100), rect(230, 70, 60, 30)]
  expect connects_all(checked_rewire(rects))
}

test "controls with one center are connected by way of others, though no change is safe" {
  rects = [rect(0, 0, 5, 4), rect(0, 4, 8, 4), rect(-1, -1, 7, 6), rect(0, 1, 7, 3)]
  cautious = with_safe_changes(rects, Pins(), old_links(rects))
  expect not connects_all(cautious)
  expect connects_all(checked_rewire(rects))
}

test "one stranded control isn't traded for another" {
  // The last control's one left arrow is the only way to either of the others, which share a
  // center.
  rects = [rect(0, 0, 200, 30), rect(90, 5, 20, 20), rect(220, 0, 40, 30)]
  expect checked_rewire(rects).rows == old_links(rects).rows
}

// An old module whose scores have nothing to do with distance.
type OddScores { seed: Int }

fn OddScores.score(self, from: Rect, to: Rect) -> Score {
  ((@seed + 31 * from.x + 7 * from.y) * (17 * to.x + 5 * to.y + 1)).floor_mod(53)
}

fn OddScores.closest(self, from: Rect, direction: Direction, rects: [Rect]) -> Size? {
  candidates = rects.filter(to => lies_toward(from, direction, to))
  rects.find(try candidates.min_by(to => @score(from, to)))
}

OddScores is OldFocus {
  fn nearest(self, rects: [Rect]) -> List<Neighbors> {
    rects.map(from => Neighbors {
      up: @closest(from, :up, rects),
      down: @closest(from, :down, rects),
      left: @closest(from, :left, rects),
      right: @closest(from, :right, rects),
    })
  }

  fn scores(self, from: Rect, _direction: Direction, candidates: [Rect]) -> List<Int> {
    candidates.map(to => Int(@score(from, to)))
  }
}

test "the rules hold under another module's scores" {
  for seed in 0..300 {
    tiles = scattered_tiles(u64(seed), 12)
    with OldFocus = OddScores { seed } {
      _ = checked_rewire(rects_of(tiles))
      expect connects_all(checked_rewire(separate_rects_of(tiles)))
    }
  }
}

test "controls are connected even if the old module links no arrow" {
  OldFocus.nearest.answer_next(List.filled(3, Neighbors {}))
  expect checked_rewire(sign_in()).rows
    == [Neighbors { down: 2 }, Neighbors { up: 0 }, Neighbors { up: 1 }]
}

test "the rules hold whichever arrows the old module leaves unlinked" {
  for seed in 0..300 {
    rects = separate_rects_of(scattered_tiles(u64(seed), 15))
    OldFocus.nearest.answer_next(thinned(old_links(rects), u64(seed)).rows)
    expect connects_all(checked_rewire(rects))
  }
}

test "an arrow that the old module leaves unlinked stays so, if all is connected without it" {
  rects = [rect(0, 0, 10, 10), rect(20, 20, 10, 10)]
  rows = [Neighbors { down: 1 }, Neighbors { left: 0 }]
  OldFocus.nearest.answer_next(copy rows)
  expect checked_rewire(rects).rows == rows
}

test "pinning the cheaper way to a stranded link leaves the other" {
  pins = Pins.of_pairs([((0, :down), 2)])
  expect rewire(sign_in(), pins, old_links(sign_in())).rows
    == [Neighbors { down: 2 }, Neighbors { up: 0, down: 2 }, Neighbors { up: 1 }]
}

test "with pins, the search makes the model's changes, and none to a pinned arrow" {
  set_time_limit(120s)
  var mended = 0, risky = 0
  for seed in 0..250 {
    for rects in [
      rects_of(scattered_tiles(u64(seed), 3 + seed % 6)),
      stacked_rects(u64(seed), 4 + seed % 5),
      repeated_rects(u64(seed), 6 + seed % 4),
    ] {
      before = old_links(rects)
      pins = random_pins(rects, before, u64(seed))
      pinned = with_pins(before, pins)
      after = rewire(rects, pins, pinned)
      expect after.rows == model.rewired(rects, pins, before).rows
      for (from, direction), to in pins { expect after.target(from, direction) == to }

      cautious = with_safe_changes(rects, pins, pinned)
      if has_risky_change(rects, pins, cautious) { risky += 1 }
      if after.rows != pinned.rows { mended += 1 }
    }
  }

  expect mended >= 200 and risky >= 10  // Otherwise these screens would test very little.
}
