const button = Rect { x: 0, y: 0, width: 40, height: 20 }

fn directions_to(other: Rect) -> List<Direction> {
  Direction.all.filter(direction => lies_toward(button, direction, other))
}

test "a neighbor in line lies in one direction, and a diagonal one in two" {
  expect directions_to(Rect { ..button, x: 40 }) == [:right]
  expect directions_to(Rect { ..button, y: -20 }) == [:up]
  expect directions_to(Rect { ..button, x: -50, y: 30 }) == [:down, :left]
}

test "neighbors may overlap, until one reaches the other's center" {
  expect directions_to(Rect { ..button, x: 21 }) == [:right]
  expect directions_to(Rect { ..button, x: 20 }).is_empty()
}

test "a control lies in no direction from itself, or from one that holds it" {
  expect directions_to(button).is_empty()
  expect directions_to(Rect { x: 30, y: 5, width: 10, height: 10 }).is_empty()
}

test "the opposite arrow leads back" (from: Rect, direction: Direction, to: Rect) {
  expect lies_toward(from, direction, to) == lies_toward(to, direction.opposite, from)
}
