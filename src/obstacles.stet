// Tells which pins are to blame when the links that were chosen around them are refused.
import ./changes { is_useful, useful_changes }
import ./geometry { Direction, Rect }
import ./links { Links }
import ./pins { Pins }
import ./routes { reached_from }

// A pin that faces controls that can't be reached from its own. `unreached` has the lowest score of
// those, and is the earliest on a tie.
pub data Obstacle { from: Size, direction: Direction, target: Size?, unreached: Size }

// In the order of the pins.
pub fn obstacles(rects: [Rect], pins: Pins, links: Links) -> List<Obstacle> {
  require links.count() == rects.size
  claim if succeeds {
    every obstacle in result {
      pins.has((obstacle.from, obstacle.direction))
        and is_useful(rects, links, obstacle.from, obstacle.direction, obstacle.unreached)
    }
  }

  claim if succeeds {
    every (from, direction), _ in pins {
      every to in 0..rects.size {
        if is_useful(rects, links, from, direction, to) {
          any obstacle in result { obstacle.from == from and obstacle.direction == direction }
        }
      }
    }
  }

  var found = List<Obstacle>()
  for (from, direction), target in pins {
    useful = useful_changes(rects, links, from, direction, reached_from(links, from))
    if useful.first() is some(change) {
      found.push(Obstacle { from, direction, target, unreached: change.to })
    }
  }

  found
}
