// A slow, plain account of NOTES.md, which shares no search with the program.
import ./changes { Change }
import ./geometry { Direction, Rect }
import ./links { Links, Neighbors }
import ./survey { Stranded, Trouble }

fn center(rect: Rect) -> (F64, F64) {
  (F64(rect.x) + F64(rect.width) / 2.0, F64(rect.y) + F64(rect.height) / 2.0)
}

// The old module's score for `to`, or none if it doesn't lie in that direction.
pub fn score(from: Rect, direction: Direction, to: Rect) -> Int? {
  (a, b) = if direction is :down | :right { (from, to) } else { (to, from) }
  ((a_x, a_y), (b_x, b_y)) = (center(a), center(b))
  (a_center, a_end, b_start, b_center, sideways) = match direction {
    :up | :down => (a_y, Int(a.y) + a.height, Int(b.y), b_y, b_x - a_x)
    :left | :right => (a_x, Int(a.x) + a.width, Int(b.x), b_x, b_y - a_y)
  }

  if b_center <= F64(a_end) or a_center >= F64(b_start) { return none }
  max(b_start - a_end, 0) + try (2.0 * sideways.abs()).to_int()
}

fn closest(from: Rect, direction: Direction, rects: [Rect]) -> Size? {
  scores = rects.map(to => score(from, direction, to))
  scores.find(try scores.filter_map(known => known).min())
}

pub fn old_links(rects: [Rect]) -> Links {
  rows = rects.map(from => Neighbors {
    up: closest(from, :up, rects),
    down: closest(from, :down, rects),
    left: closest(from, :left, rects),
    right: closest(from, :right, rects),
  })

  Links.checked(rows, rects)
}

// The fewest presses from each control to each other, by the Floyd-Warshall algorithm.
pub fn all_presses(links: Links) -> List<List<Int?>> {
  count = links.rows.size
  var presses = List.filled(count, List<Int?>.filled(count, none))
  for from, row in links.rows {
    for target in [row.up, row.down, row.left, row.right] {
      if target is some(to) { presses[from][to] = 1 }
    }

    presses[from][from] = 0
  }

  for via in 0..count {
    for from in 0..count {
      first = presses[from][via] else continue
      for to in 0..count {
        second = presses[via][to] else continue
        if presses[from][to] is some(known) and known <= first + second { continue }
        presses[from][to] = first + second
      }
    }
  }

  presses
}

pub fn connects_all(links: Links) -> Bool { all_presses(links).all(row => not row.has(none)) }

pub fn loses_a_trip(before: Links, after: Links) -> Bool {
  presses_after = all_presses(after)
  for from, row in all_presses(before) {
    for to, presses in row {
      if presses is not none and presses_after[from][to] is none { return true }
    }
  }

  false
}

// The controls outside the largest group. Of equal groups, the one with the earliest control wins.
pub fn stranded(links: Links) -> List<Stranded> {
  is_trip = all_presses(links).map(row => row.map(presses => presses is not none))
  var hub = 0, largest = 0
  for control in 0..is_trip.size {
    var size = 0
    for other in 0..is_trip.size {
      if is_trip[control][other] and is_trip[other][control] { size += 1 }
    }

    if size > largest {
      hub = control
      largest = size
    }
  }

  var list = List<Stranded>()
  for control in 0..is_trip.size {
    trouble: Trouble = match (is_trip[hub][control], is_trip[control][hub]) {
      (true, true) => continue
      (true, false) => :no_way_back
      (false, true) => :no_way_in
      (false, false) => :isolated
    }

    list.push(Stranded { control, trouble })
  }

  list
}

// Where a change comes in the order that NOTES.md gives.
fn rank(change: Change) -> (Int, Int, Int, Int, Int) {
  (change.cost, change.score, change.from, Int(change.direction), change.to)
}

// The first of all the changes to this control's arrows that add a trip and lose none.
pub fn best_change(rects: [Rect], links: Links, from: Size) -> Change? {
  presses = all_presses(links)[from]
  var changes = List<Change>()
  for direction in Direction.all {
    former = links.target(from, direction)
    present = if former is some(at) { try score(rects[from], direction, rects[at]) } else { 0 }
    for to, rect in rects {
      new = score(rects[from], direction, rect) else continue
      if presses[to] is none and not loses_a_trip(links, links.changed(from, direction, to)) {
        changes.push(Change { from, direction, to, score: new, cost: new - present })
      }
    }
  }

  changes.min_by(rank)
}
