// A slow, plain account of README.md and NOTES.md, which shares no search with the program.
import ./changes { Change }
import ./geometry { Direction, Rect }
import ./links { Links, Neighbors }
import ./obstacles { Obstacle }
import ./pins { Pins }
import ./survey { Stranded, Trouble }

fn center(rect: Rect) -> (F64, F64) {
  (F64(rect.x) + F64(rect.width) / 2.0, F64(rect.y) + F64(rect.height) / 2.0)
}

// The two in the order that the direction's axis has them: where the first ends and its center,
// where the second starts and its center, and the distance between their centers on the other axis.
data Pair {
  first_end: Int,
  first_center: F64,
  second_start: Int,
  second_center: F64,
  sideways: F64,
}

fn pair(from: Rect, direction: Direction, to: Rect) -> Pair {
  (a, b) = if direction is :down | :right { (from, to) } else { (to, from) }
  ((a_x, a_y), (b_x, b_y)) = (center(a), center(b))
  (first_center, first_end, second_start, second_center, sideways) = match direction {
    :up | :down => (a_y, Int(a.y) + a.height, Int(b.y), b_y, b_x - a_x)
    :left | :right => (a_x, Int(a.x) + a.width, Int(b.x), b_x, b_y - a_y)
  }

  Pair { first_end, first_center, second_start, second_center, sideways: sideways.abs() }
}

// Whether each one's center is past the other's nearer edge. The old module links only these.
pub fn is_clear(from: Rect, direction: Direction, to: Rect) -> Bool {
  both = pair(from, direction, to)
  both.second_center > F64(both.first_end) and both.first_center < F64(both.second_start)
}

pub fn lies_toward(from: Rect, direction: Direction, to: Rect) -> Bool {
  clear = Direction.all.filter(side => is_clear(from, side, to))
  if not clear.is_empty() { return clear.has(direction) }

  both = pair(from, direction, to)
  center(from) != center(to) and both.second_center - both.first_center >= both.sideways
}

// The old module's score for `to`, or none if it doesn't lie in that direction.
pub fn score(from: Rect, direction: Direction, to: Rect) -> Int? {
  if not lies_toward(from, direction, to) { return none }

  both = pair(from, direction, to)
  max(both.second_start - both.first_end, 0) + try (2.0 * both.sideways).to_int()
}

fn closest(from: Rect, direction: Direction, rects: [Rect]) -> Size? {
  scores =
    rects.map(to => if is_clear(from, direction, to) { score(from, direction, to) } else { none })
  scores.find(try scores.filter_map(known => known).min())
}

pub fn old_links(rects: [Rect]) -> Links {
  rows = rects.map(from => Neighbors {
    up: closest(from, :up, rects),
    down: closest(from, :down, rects),
    left: closest(from, :left, rects),
    right: closest(from, :right, rects),
  })

  Links.checked(rows, rects)
}

// The fewest presses from each control to each other, by the Floyd-Warshall algorithm.
pub fn all_presses(links: Links) -> List<List<Int?>> {
  count = links.rows.size
  var presses = List.filled(count, List<Int?>.filled(count, none))
  for from, row in links.rows {
    for target in [row.up, row.down, row.left, row.right] {
      if target is some(to) { presses[from][to] = 1 }
    }

    presses[from][from] = 0
  }

  for via in 0..count {
    for from in 0..count {
      first = presses[from][via] else continue
      for to in 0..count {
        second = presses[via][to] else continue
        if presses[from][to] is some(known) and known <= first + second { continue }
        presses[from][to] = first + second
      }
    }
  }

  presses
}

pub fn connects_all(links: Links) -> Bool { all_presses(links).all(row => not row.has(none)) }

pub fn loses_a_trip(before: Links, after: Links) -> Bool {
  presses_after = all_presses(after)
  for from, row in all_presses(before) {
    for to, presses in row {
      if presses is not none and presses_after[from][to] is none { return true }
    }
  }

  false
}

// The controls outside the largest group. Of equal groups, the one with the earliest control wins.
pub fn stranded(links: Links) -> List<Stranded> {
  is_trip = all_presses(links).map(row => row.map(presses => presses is not none))
  var hub = 0, largest = 0
  for control in 0..is_trip.size {
    var size = 0
    for other in 0..is_trip.size {
      if is_trip[control][other] and is_trip[other][control] { size += 1 }
    }

    if size > largest {
      hub = control
      largest = size
    }
  }

  var list = List<Stranded>()
  for control in 0..is_trip.size {
    trouble: Trouble = match (is_trip[hub][control], is_trip[control][hub]) {
      (true, true) => continue
      (true, false) => :no_way_back
      (false, true) => :no_way_in
      (false, false) => :isolated
    }

    list.push(Stranded { control, trouble })
  }

  list
}

// Where a change comes in the order that NOTES.md gives.
fn rank(change: Change) -> (Int, Int, Int, Int, Int) {
  (change.cost, change.score, change.from, Int(change.direction), change.to)
}

// The changes that point one arrow at each control that lies its way.
fn all_changes(rects: [Rect], links: Links, from: Size, direction: Direction) -> List<Change> {
  scores = rects.map(to => score(rects[from], direction, to))
  former = links.target(from, direction)
  present = if former is some(at) { scores[at] else panic("links point true") } else { 0 }

  var changes = List<Change>()
  for to, known in scores {
    if known is some(new) {
      changes.push(Change { from, direction, to, score: new, cost: new - present })
    }
  }

  changes
}

// The changes to one arrow that lead to a control that it couldn't reach.
fn useful_changes(rects: [Rect], links: Links, from: Size, direction: Direction) -> List<Change> {
  presses = all_presses(links)[from]
  all_changes(rects, links, from, direction).filter(change => presses[change.to] is none)
}

fn unpinned(pins: Pins, from: Size) -> List<Direction> {
  Direction.all.filter(direction => not pins.has((from, direction)))
}

pub fn with_pins(before: Links, pins: Pins) -> Links {
  var links = before
  for (from, direction), to in pins { links = links.changed(from, direction, to) }
  links
}

pub fn applied(links: Links, change: Change) -> Links {
  links.changed(change.from, change.direction, change.to)
}

// The first of all the changes to this control's unpinned arrows that add a trip and lose none.
pub fn best_change(rects: [Rect], pins: Pins, links: Links, from: Size) -> Change? {
  useful = unpinned(pins, from).flat_map(direction => useful_changes(rects, links, from, direction))
  useful.filter(change => not loses_a_trip(links, applied(links, change))).min_by(rank)
}

// Each control's best change, in order.
pub fn offers(rects: [Rect], pins: Pins, links: Links) -> List<Change> {
  changes = List.filled_by(rects.size, from => best_change(rects, pins, links, from))
  changes.filter_map(change => change).sorted_by(rank)
}

fn after_safe_changes(rects: [Rect], pins: Pins, take initial: Links) -> Links {
  var links = initial, waiting = offers(rects, pins, links)
  while not waiting.is_empty() {
    offer = waiting.remove(0)
    if best_change(rects, pins, links, offer.from) is some(change) {
      if (change.cost, change.score) <= (offer.cost, offer.score) { links = applied(links, change) }
      waiting.push(change)
      waiting.sort_by(rank)
    }

    if waiting.is_empty() { waiting = offers(rects, pins, links) }
  }

  links
}

fn after_risky_change(rects: [Rect], pins: Pins, links: Links) -> Links? {
  for from in 0..rects.size {
    for direction in unpinned(pins, from) {
      useful = useful_changes(rects, links, from, direction)
      change = useful.min_by(rank) else continue
      trial = after_safe_changes(rects, pins, applied(links, change))
      if not loses_a_trip(links, trial) { return trial }
    }
  }

  none
}

// The search as README.md describes it. `before` has the old links, without the pins.
pub fn rewired(rects: [Rect], pins: Pins, before: Links) -> Links {
  var links = after_safe_changes(rects, pins, with_pins(before, pins))
  while after_risky_change(rects, pins, links) is some(better) { links = better }

  loop {
    untidy = copy links
    for from in 0..rects.size {
      for direction in unpinned(pins, from) {
        undone = links.changed(from, direction, before.target(from, direction))
        if not loses_a_trip(links, undone) { links = undone }
      }
    }

    if links.rows == untidy.rows { return links }
  }
}

// The rows of "Changed links".
fn changed_links(pins: Pins, before: Links, links: Links) -> List<(Size, Direction)> {
  var rows = List<(Size, Direction)>()
  for from in 0..before.count() {
    for key in unpinned(pins, from) {
      if links.target(from, key) != before.target(from, key) { rows.push((from, key)) }
    }
  }

  rows
}

// The changed links whose old target is more than `limit` presses from their control.
pub fn detours(pins: Pins, before: Links, links: Links, limit: Int) -> List<(Size, Direction)> {
  presses = all_presses(links)
  changed_links(pins, before, links).filter(((from, key)) => {
    old_target = before.target(from, key) else return false
    not (presses[from][old_target] is some(count) and count <= limit)
  })
}

// The links once each detour has had its turn, where `chosen` has the search's.
pub fn with_detours_ended(
  rects: [Rect],
  pins: Pins,
  before: Links,
  chosen: Links,
  limit: Int,
) -> Links {
  var links = chosen
  for detour in detours(pins, before, chosen, limit) {
    present = detours(pins, before, links, limit)
    if not present.has(detour) { continue }

    var changes = List<Change>()
    for from in 0..rects.size {
      for key in unpinned(pins, from) { changes.extend(all_changes(rects, links, from, key)) }
    }

    changes.sort_by(rank)
    cheapest = changes.first_where(change => {
      trial = applied(links, change)
      left = detours(pins, before, trial, limit)
      not left.has(detour)
        and left.all(other => present.has(other))
        and not loses_a_trip(links, trial)
    })

    if cheapest is some(change) { links = applied(links, change) }
  }

  links
}

// The return links that `--two-way` asks for, in order, where `one_way` has the links without it.
pub fn return_links(pins: Pins, before: Links, one_way: Links) -> List<(Size, Direction, Size)> {
  rows = changed_links(pins, before, one_way)
  var wanted = List<(Size, Direction, Size)>()
  for (control, arrow) in rows {
    target = one_way.target(control, arrow) else panic("a change has a new target")
    back: Direction = match arrow {
      :up => :down
      :down => :up
      :left => :right
      :right => :left
    }

    is_taken = wanted.any(((from, key, _)) => from == target and key == back)
    if not (pins.has((target, back)) or rows.has((target, back)) or is_taken) {
      wanted.push((target, back, control))
    }
  }

  wanted
}

// The links with `--two-way`. A return link is only left out if it would lose an old trip.
pub fn two_way(pins: Pins, before: Links, one_way: Links) -> Links {
  wanted = return_links(pins, before, one_way)
  var links = one_way
  for (from, key, to) in wanted { links = links.changed(from, key, to) }
  if not loses_a_trip(before, links) { return links }

  links = one_way
  for _ in wanted {
    for (from, key, to) in wanted {
      trial = links.changed(from, key, to)
      if not loses_a_trip(before, trial) { links = trial }
    }
  }

  links
}

// The rows of "Pins in the way".
pub fn obstacles(rects: [Rect], pins: Pins, links: Links) -> List<Obstacle> {
  presses = all_presses(links)
  var found = List<Obstacle>()
  for (from, direction), target in pins {
    scores = List.filled_by(rects.size, to => {
      if presses[from][to] is none { score(rects[from], direction, rects[to]) } else { none }
    })

    lowest = scores.filter_map(known => known).min() else continue
    unreached = scores.find(lowest) else panic("it's one of them")
    found.push(Obstacle { from, direction, target, unreached })
  }

  found
}
