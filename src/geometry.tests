import ./model
import ./screens { Tile, rects_of, separate_rects_of }

const button = Rect { x: 0, y: 0, width: 40, height: 20 }

fn directions_to(other: Rect) -> List<Direction> {
  Direction.all.filter(direction => lies_toward(button, direction, other))
}

test "a neighbor in line lies in one direction, and a diagonal one in two" {
  expect directions_to(Rect { ..button, x: 40 }) == [:right]
  expect directions_to(Rect { ..button, y: -20 }) == [:up]
  expect directions_to(Rect { ..button, x: -50, y: 30 }) == [:down, :left]
}

test "a neighbor that's clear on one axis gains no direction, though it's further on the other" {
  expect directions_to(Rect { x: 0, y: 20, width: 400, height: 20 }) == [:down]
  expect directions_to(Rect { ..button, x: 20, y: 11 }) == [:down]
}

test "once one reaches the other's center, it lies where its center is furthest" {
  expect directions_to(Rect { ..button, x: 21 }) == [:right]
  expect directions_to(Rect { ..button, x: 20 }) == [:right]
  expect directions_to(Rect { ..button, x: 20, y: 10 }) == [:right]
  expect directions_to(Rect { ..button, x: 3, y: -4 }) == [:up]
  expect directions_to(Rect { x: 30, y: 5, width: 10, height: 10 }) == [:right]
}

test "centers are compared exactly, and a tie gives both directions" {
  expect directions_to(Rect { ..button, width: 41 }) == [:right]
  expect directions_to(Rect { ..button, width: 39, height: 21 }) == [:down, :left]
  expect directions_to(Rect { ..button, width: 39, height: 22 }) == [:down]
}

test "a control lies in no direction from itself, or from one with the same center" {
  expect directions_to(button).is_empty()
  expect directions_to(Rect { x: 15, y: 5, width: 10, height: 10 }).is_empty()
}

test "directions are the model's" (tiles: [Tile; 2], anywhere: [Rect; 2], direction: Direction) {
  for rects in [rects_of(tiles), copy anywhere[..]] {
    expect lies_toward(rects[0], direction, rects[1])
      == model.lies_toward(rects[0], direction, rects[1])
  }
}

test "controls that don't overlap lie just where the old module looks" (tiles: List<Tile>) {
  rects = separate_rects_of(tiles)
  for from in rects {
    for to in rects {
      expect Direction.all.all(key => lies_toward(from, key, to) == model.is_clear(from, key, to))
    }
  }
}

test "the opposite arrow leads back" (from: Rect, direction: Direction, to: Rect) {
  expect lies_toward(from, direction, to) == lies_toward(to, direction.opposite, from)
}
