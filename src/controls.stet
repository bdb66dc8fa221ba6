// A control as it's written, and the directions between controls as the claims define them.
import json { Json }
import ./geometry { Direction, Length, Rect }

pub type Id = Text where not it.is_blank(), "can't be blank"

pub data Control is Json {
  id: Id,
  x: i32,
  y: i32,
  width: Length,
  height: Length,
  disabled: Bool = false,
}

pub fn Control.rect(self) -> Rect { Rect { x: @x, y: @y, width: @width, height: @height } }

// Doubled, so that it's in whole numbers.
pub spec fn Control.center(self) -> (Int, Int) { (2 * @x + @width, 2 * @y + @height) }

// Each one's center is past the other's nearer edge.
spec fn Control.is_clear_of(self, direction: Direction, origin: Control) -> Bool {
  (x, y) = @center()
  (origin_x, origin_y) = origin.center()
  match direction {
    :up => y < 2 * origin.y and origin_y > 2 * (@y + @height)
    :down => y > 2 * (origin.y + origin.height) and origin_y < 2 * @y
    :left => x < 2 * origin.x and origin_x > 2 * (@x + @width)
    :right => x > 2 * (origin.x + origin.width) and origin_x < 2 * @x
  }
}

// "Lies in that direction", as NOTES.md words it. This is kept apart from geometry.stet, which it
// checks.
pub spec fn Control.lies_from(self, direction: Direction, origin: Control) -> Bool {
  if any side: Direction { @is_clear_of(side, origin) } { return @is_clear_of(direction, origin) }

  (x, y) = @center()
  (origin_x, origin_y) = origin.center()
  furthest = max((x - origin_x).abs(), (y - origin_y).abs())
  furthest > 0
    and furthest == match direction {
      :up => origin_y - y
      :down => y - origin_y
      :left => origin_x - x
      :right => x - origin_x
    }
}

// No two have the same center. That's so of any controls that don't overlap.
pub spec fn centers_differ(controls: [Control]) -> Bool {
  every first, control in controls {
    every second, other in controls { first == second or control.center() != other.center() }
  }
}
