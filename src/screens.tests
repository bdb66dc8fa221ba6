// Screens for the other tests.
import random
import ./geometry { Direction, Length, Rect, lies_toward }
import ./links { Links }
import ./pins { Pins }
import ./written_pins { Pin }

pub fn rect(x: i32, y: i32, width: Length, height: Length) -> Rect { Rect { x, y, width, height } }

pub fn pin(from: Str, arrow: Direction, to: Str) -> Pin { Pin { from, arrow, to } }

pub type Position = i32 where 0 <= it < 24
pub type Side = i32 where 1 <= it <= 12

// A control on a small screen, where ties and overlaps are common.
pub data Tile { x: Position, y: Position, width: Side, height: Side }

pub fn rects_of(tiles: [Tile]) -> List<Rect> {
  tiles.map(tile => rect(tile.x, tile.y, tile.width, tile.height))
}

// A password field, a small link below its right end, and a wide button. The field and the button
// are closer to each other than to the link, so no old arrow leads there.
pub fn sign_in() -> List<Rect> {
  [rect(0, 0, 300, 30), rect(200, 40, 100, 20), rect(0, 80, 300, 30)]
}

// Leaves out each tile that overlaps an earlier one.
pub fn separate_rects_of(tiles: [Tile]) -> List<Rect> {
  var kept = List<Rect>()
  for a in rects_of(tiles) {
    overlaps = kept.any(
      b => a.x < b.x + b.width
        and b.x < a.x + a.width
        and a.y < b.y + b.height
        and b.y < a.y + a.height
    )

    if not overlaps { kept.push(a) }
  }

  kept
}

// Leaves out each rectangle that has the same center as an earlier one.
pub fn with_own_centers(rects: [Rect]) -> List<Rect> {
  var centers = Set<(Int, Int)>(), kept = List<Rect>()
  for a in rects {
    center = (2 * Int(a.x) + a.width, 2 * Int(a.y) + a.height)
    if not centers.has(center) { kept.push(a) }
    centers.add(center)
  }

  kept
}

// The same tiles for the same seed. Unlike a test's generated values, they're spread evenly.
pub fn scattered_tiles(seed: u64, count: Size) -> List<Tile> {
  var rng = random.new(seed)
  List.filled_by(count, _ => Tile {
    x: i32(rng.below(24)),
    y: i32(rng.below(24)),
    width: i32(1 + rng.below(12)),
    height: i32(1 + rng.below(6)),
  })
}

// Scattered over a smaller screen, so that most overlap.
pub fn piled_rects(seed: u64, count: Size) -> List<Rect> {
  rects_of(scattered_tiles(seed, count).map(tile => Tile { ..tile, x: tile.x / 2, y: tile.y / 4 }))
}

// Piled, with most of them then centered on one of the first few.
pub fn stacked_rects(seed: u64, count: Size) -> List<Rect> {
  var rng = random.new(~seed), rects = piled_rects(seed, count)
  for at in 1..count {
    if rng.below(4) == 0 { continue }
    base = rects[rng.below(min(at, 1 + Int(seed % 3)))]
    margin = i32(rng.below(3))
    rects[at] =
      rect(base.x - margin, base.y - margin, base.width + 2 * margin, base.height + 2 * margin)
  }

  rng.shuffle(edit rects)
  rects
}

// Copies of a few piled rectangles, in any order, with more of the first than of the rest.
pub fn repeated_rects(seed: u64, count: Size) -> List<Rect> {
  var rng = random.new(~seed)
  kinds = piled_rects(seed, 2 + Int(seed % 3))
  List.filled_by(count, _ => kinds[min(rng.below(kinds.size), rng.below(kinds.size))])
}

// A row or a column of like cards, each of which holds a picture and a small button.
pub fn card_rects(seed: u64, count: Size) -> List<Rect> {
  var rng = random.new(seed), parts: List<Rect> = [rect(0, 0, 200, 150)]
  for (width, height) in [(180, 100), (20, 20)] {
    (x, y) = (rng.below(201 - width), rng.below(151 - height))
    parts.push(rect(i32(x), i32(y), i32(width), i32(height)))
  }

  (across, down) = if rng.below(2) == 0 { (220, 0) } else { (0, 170) }
  List.filled_by(count, at => at).flat_map(at => parts.map(part => {
    Rect { ..part, x: part.x + i32(across * at), y: part.y + i32(down * at) }
  }))
}

// The same links, with about half of them taken away.
pub fn thinned(links: Links, seed: u64) -> Links {
  var rng = random.new(seed), kept = copy links
  for from in 0..links.count() {
    for direction in Direction.all {
      if rng.below(2) == 0 { kept = kept.changed(from, direction, none) }
    }
  }

  kept
}

// Points one arrow at any control that lies its way, or at none.
pub fn with_random_change(rects: [Rect], links: Links, edit rng: random.Rng) -> Links {
  from = rng.below(rects.size)
  direction = Direction.all[rng.below(4)]
  links.changed(from, direction, random_target(rects, from, direction, edit rng))
}

fn random_target(rects: [Rect], from: Size, direction: Direction, edit rng: random.Rng) -> Size? {
  ahead = List
    .filled_by(rects.size, to => Size(to))
    .filter(to => lies_toward(rects[from], direction, rects[to]))
  ahead.get(rng.below(ahead.size + 1))
}

// Pins anything from one arrow to most of them, in any order. Half or more keep their link.
pub fn random_pins(rects: [Rect], links: Links, seed: u64) -> Pins {
  var rng = random.new(seed), pins = Pins()
  if rects.is_empty() { return pins }
  for _ in 0..=rng.below(6 * rects.size) {
    (from, direction) = (Size(rng.below(rects.size)), Direction.all[rng.below(4)])
    pins[(from, direction)] = if rng.below(2) == 0 {
      links.target(from, direction)
    } else {
      random_target(rects, from, direction, edit rng)
    }
  }

  pins
}
