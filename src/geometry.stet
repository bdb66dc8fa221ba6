// Rectangles on a screen, and what it means for one to lie in a direction from another.

pub table Direction | opposite: Direction {
  up                | :down
  down              | :up
  left              | :right
  right             | :left
}

pub type Length = i32 where it > 0, "must be at least 1"

// In pixels. x and y give the top left corner, and y grows downward.
pub data Rect { x: i32, y: i32, width: Length, height: Length }

// How far the center of `to` is ahead of the center of `from`. It's doubled, to be a whole number.
pub fn lead(from: Rect, direction: Direction, to: Rect) -> Int {
  rightward = 2 * (Int(to.x) - from.x) + to.width - from.width
  downward = 2 * (Int(to.y) - from.y) + to.height - from.height
  match direction {
    :up => -downward
    :down => downward
    :left => -rightward
    :right => rightward
  }
}

// Whether `to` lies in this direction from `from`. A diagonal neighbor lies in two directions.
pub fn lies_toward(from: Rect, direction: Direction, to: Rect) -> Bool {
  // Whatever lies in a direction has its center further that way.
  claim if result { lead(from, direction, to) > 0 }

  // If the two don't overlap, both of its edges are further that way too.
  claim if result and any side: Direction { is_wholly_beyond(from, side, to) } {
    match direction {
      :up => to.y < from.y and to.y + to.height < from.y + from.height
      :down => to.y > from.y and to.y + to.height > from.y + from.height
      :left => to.x < from.x and to.x + to.width < from.x + from.width
      :right => to.x > from.x and to.x + to.width > from.x + from.width
    }
  }

  // Whatever is wholly beyond an edge lies in that direction.
  claim if is_wholly_beyond(from, direction, to) { result }

  // On an axis where each center is outside the other's span, the two are clear of each other.
  (apart_x, apart_y) = (lead(from, :right, to).abs(), lead(from, :down, to).abs())
  is_clear_x = apart_x > max(from.width, to.width)
  is_clear_y = apart_y > max(from.height, to.height)

  // If they're clear on neither axis, the one on which their centers are further apart counts.
  lead(from, direction, to) > 0 and match direction {
    :up | :down => is_clear_y or (not is_clear_x and apart_y >= apart_x)
    :left | :right => is_clear_x or (not is_clear_y and apart_x >= apart_y)
  }
}

spec fn is_wholly_beyond(from: Rect, direction: Direction, to: Rect) -> Bool {
  match direction {
    :up => to.y + to.height <= from.y
    :down => to.y >= from.y + from.height
    :left => to.x + to.width <= from.x
    :right => to.x >= from.x + from.width
  }
}

// Each one lies in some direction from each other one, so no two have the same center.
pub spec fn are_apart(rects: [Rect]) -> Bool {
  every from in 0..rects.size {
    every to in 0..rects.size {
      from == to or any direction: Direction { lies_toward(rects[from], direction, rects[to]) }
    }
  }
}
