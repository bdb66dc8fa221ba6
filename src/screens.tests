// Screens for the other tests.
import ./geometry { Length, Rect }

pub fn rect(x: i32, y: i32, width: Length, height: Length) -> Rect { Rect { x, y, width, height } }

pub type Position = i32 where 0 <= it < 24
pub type Side = i32 where 1 <= it <= 12

// A control on a small screen, where ties and overlaps are common.
pub data Tile { x: Position, y: Position, width: Side, height: Side }

pub fn rects_of(tiles: [Tile]) -> List<Rect> {
  tiles.map(tile => rect(tile.x, tile.y, tile.width, tile.height))
}

// A password field, a small link below its right end, and a wide button. The field and the button
// are closer to each other than to the link, so no old arrow leads there.
pub fn sign_in() -> List<Rect> {
  [rect(0, 0, 300, 30), rect(200, 40, 100, 20), rect(0, 80, 300, 30)]
}
