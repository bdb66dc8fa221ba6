// Rectangles on a screen, and what it means for one to lie in a direction from another.

pub table Direction | opposite: Direction {
  up                | :down
  down              | :up
  left              | :right
  right             | :left
}

pub type Length = i32 where it > 0, "must be at least 1"

// In pixels. x and y give the top left corner, and y grows downward.
pub data Rect { x: i32, y: i32, width: Length, height: Length }

// On one axis, whether each span's center is clear of the other span, with the first one first.
// Everything is doubled, so that a center is a whole number.
fn precedes(start: i32, length: Length, next_start: i32, next_length: Length) -> Bool {
  2 * Int(start) + length < 2 * Int(next_start)
    and 2 * (Int(start) + length) < 2 * Int(next_start) + next_length
}

// Whether `to` lies in this direction from `from`. A diagonal neighbor lies in two directions.
pub fn lies_toward(from: Rect, direction: Direction, to: Rect) -> Bool {
  // Whatever lies in a direction has both of its edges further that way.
  claim if result {
    match direction {
      :up => to.y < from.y and to.y + to.height < from.y + from.height
      :down => to.y > from.y and to.y + to.height > from.y + from.height
      :left => to.x < from.x and to.x + to.width < from.x + from.width
      :right => to.x > from.x and to.x + to.width > from.x + from.width
    }
  }

  // Whatever is wholly beyond an edge lies in that direction.
  claim if is_wholly_beyond(from, direction, to) { result }

  match direction {
    :up => precedes(to.y, to.height, from.y, from.height)
    :down => precedes(from.y, from.height, to.y, to.height)
    :left => precedes(to.x, to.width, from.x, from.width)
    :right => precedes(from.x, from.width, to.x, to.width)
  }
}

spec fn is_wholly_beyond(from: Rect, direction: Direction, to: Rect) -> Bool {
  match direction {
    :up => to.y + to.height <= from.y
    :down => to.y >= from.y + from.height
    :left => to.x + to.width <= from.x
    :right => to.x >= from.x + from.width
  }
}

// Each one lies in some direction from each other one, so they overlap little or not at all.
pub spec fn are_apart(rects: [Rect]) -> Bool {
  every from in 0..rects.size {
    every to in 0..rects.size {
      from == to or any direction: Direction { lies_toward(rects[from], direction, rects[to]) }
    }
  }
}
