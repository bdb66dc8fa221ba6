// Finds the best change to make to one control's arrows.
//
// A change is *useful* if it leads to a control that couldn't be reached from there before. It's
// *safe* if it leaves a *bypass*, which is some other way to the arrow's former target, for then
// every trip that used that arrow can still be made. A useful change that isn't safe is *risky*.
import ./geometry { Direction, Rect, lies_toward }
import ./links { Links }
import ./old_focus { Score, old_scores }
import ./pins { Pins }
import ./routes { mark_reached, reached_from }
import ./trips { keeps_trips, press, reaches }

// `cost` is how much worse the old module scores `to` than the target that it replaces.
pub data Change { from: Size, direction: Direction, to: Size, score: Score, cost: Int }

// The arrow isn't pinned, and `to` lies that way.
pub spec fn is_allowed(
  rects: [Rect],
  pins: Pins,
  from: Size,
  direction: Direction,
  to: Size,
) -> Bool {
  from < rects.size
    and to < rects.size
    and lies_toward(rects[from], direction, rects[to])
    and not pins.has((from, direction))
}

pub spec fn is_useful(
  rects: [Rect],
  links: Links,
  from: Size,
  direction: Direction,
  to: Size,
) -> Bool {
  from < rects.size
    and to < rects.size
    and lies_toward(rects[from], direction, rects[to])
    and not reaches(links, from, to)
}

pub spec fn is_safe(links: Links, from: Size, direction: Direction, to: Size) -> Bool {
  if from >= links.count() { return false }
  former = press(links, from, direction)
  without_arrow = links.changed(from, direction, none)
  reaches(without_arrow, from, former) or reaches(without_arrow, to, former)
}

// The change is to an unpinned arrow, and is both useful and safe.
pub spec fn is_worth_making(rects: [Rect], pins: Pins, links: Links, change: Change) -> Bool {
  not pins.has((change.from, change.direction))
    and is_useful(rects, links, change.from, change.direction, change.to)
    and is_safe(links, change.from, change.direction, change.to)
}

// No change to this arrow is both useful and safe.
pub spec fn has_no_safe_change(
  rects: [Rect],
  links: Links,
  from: Size,
  direction: Direction,
) -> Bool {
  every to in 0..rects.size {
    not (is_useful(rects, links, from, direction, to) and is_safe(links, from, direction, to))
  }
}

// That's so of each of this control's unpinned arrows.
pub spec fn is_settled(rects: [Rect], pins: Pins, links: Links, from: Size) -> Bool {
  every direction: Direction {
    pins.has((from, direction)) or has_no_safe_change(rects, links, from, direction)
  }
}

pub proof fn safe_change_keeps_trips(links: Links, from: Size, direction: Direction, to: Size) {
  require to < links.count(), is_safe(links, from, direction, to)
  claim keeps_trips(links, links.changed(from, direction, to))

  without_arrow = links.changed(from, direction, none)
  after = links.changed(from, direction, to)
  trips.reaches_itself(after, from)
  trips.bypass_keeps_trips(without_arrow, after, from, direction)
  trips.reaches_onward(after, from, from, direction)
  trips.trips_join(after, from, to, press(links, from, direction))
  trips.bypass_keeps_trips(links, after, from, direction)
}

// Of two changes that cost the same, the shorter jump is better, and then the earlier control's.
pub fn is_cheaper(a: Change, b: Change) -> Bool {
  claim if a.cost != b.cost { result == (a.cost < b.cost) }
  claim if a.cost == b.cost and a.score != b.score { result == (a.score < b.score) }
  claim if a.cost == b.cost and a.score == b.score { result == (a.from < b.from) }

  (a.cost, a.score, a.from) < (b.cost, b.score, b.from)
}

spec fn is_cheapest_first(changes: [Change]) -> Bool {
  every later in 0..changes.size {
    every earlier in 0..later { not is_cheaper(changes[later], changes[earlier]) }
  }
}

// No safe one of these changes is cheaper than `best`.
spec fn is_unbeaten(best: Change?, links: Links, changes: [Change]) -> Bool {
  every other in changes {
    if is_safe(links, other.from, other.direction, other.to) {
      best is some(change) and not is_cheaper(other, change)
    }
  }
}

// The useful changes to one arrow, cheapest first. `is_reached` is what `from` reaches already.
pub fn useful_changes(
  rects: [Rect],
  links: Links,
  from: Size,
  direction: Direction,
  is_reached: [Bool],
) -> List<Change> {
  proved require is_reached.size == rects.size,
    every to, mark in is_reached { mark == reaches(links, from, to) }
  claim if succeeds {
    every change in result {
      change.from == from
        and change.direction == direction
        and is_useful(rects, links, from, direction, change.to)
    }
  }

  claim if succeeds {
    every to in 0..rects.size {
      if is_useful(rects, links, from, direction, to) {
        any change in result { change.to == to }
      }
    }
  }

  claim if succeeds { is_cheapest_first(result) }

  var targets = List<Size>()
  for to, rect in rects {
    invariant every target in targets { is_useful(rects, links, from, direction, target) }
    invariant every target in 0..to {
      if is_useful(rects, links, from, direction, target) { targets.has(target) }
    }

    if not is_reached[to] and lies_toward(rects[from], direction, rect) { targets.push(to) }
  }

  priced(rects, links, from, direction, targets)
}

// The changes that point one arrow at each of these targets, cheapest first.
pub fn priced(
  rects: [Rect],
  links: Links,
  from: Size,
  direction: Direction,
  targets: [Size],
) -> List<Change> {
  claim if succeeds {
    every change in result {
      change.from == from and change.direction == direction and targets.has(change.to)
    }
  }

  claim if succeeds {
    every to in targets {
      any change in result { change.to == to }
    }
  }

  claim if succeeds { is_cheapest_first(result) }

  if targets.is_empty() { return [] }

  present = present_score(rects, links, from, direction)
  scores = old_scores(rects[from], direction, targets.map(to => rects[to]))
  changes = List.filled_by(targets.size, at => Change {
    from,
    direction,
    to: targets[at],
    score: scores[at],
    cost: scores[at] - present,
  })

  changes.sorted_by(change => change.cost)
}

fn present_score(rects: [Rect], links: Links, from: Size, direction: Direction) -> Score {
  to = links.target(from, direction) else return 0
  old_scores(rects[from], direction, [rects[to]])[0]
}

// The first of these changes to one arrow that's safe.
fn first_safe(links: Links, from: Size, direction: Direction, changes: [Change]) -> Change? {
  claim if result is some(change) {
    changes.has(change) and is_safe(links, from, direction, change.to)
  }

  claim if result is none {
    every change in changes { not is_safe(links, from, direction, change.to) }
  }

  claim if result is some(change) and is_cheapest_first(changes) {
    every other in changes {
      if is_safe(links, from, direction, other.to) { not is_cheaper(other, change) }
    }
  }

  if changes.is_empty() { return none }
  former = links.target(from, direction) else from  // An arrow with no link stays put.
  without_arrow = links.changed(from, direction, none)

  // What an unsafe change marks doesn't lead to the former target, so later searches can skip it.
  var is_marked = reached_from(without_arrow, from)
  for change in changes {
    invariant is_marked[former] == reaches(without_arrow, from, former)

    mark_reached(without_arrow, change.to, edit is_marked)
    if is_marked[former] { return change }
  }

  none
}

// The cheapest change to any of this control's unpinned arrows that's both useful and safe.
pub fn best_change(rects: [Rect], pins: Pins, links: Links, from: Size) -> Change? {
  require links.count() == rects.size
  claim if succeeds and result is some(change) {
    change.from == from and is_worth_making(rects, pins, links, change)
  }

  claim if succeeds and result is none { is_settled(rects, pins, links, from) }

  // It looks at every unpinned arrow, and passes over no cheaper change that's safe.
  claim if succeeds {
    every key: Direction {
      pins.has((from, key)) or useful_changes(from: from, direction: key) called
    }
  }

  claim if succeeds {
    every useful_changes returned useful { is_unbeaten(result, links, useful) }
  }

  is_reached = reached_from(links, from)
  var best: Change? = none
  for direction in Direction.all {
    if pins.has((from, direction)) { continue }
    useful = useful_changes(rects, links, from, direction, is_reached)
    change = first_safe(links, from, direction, useful) else continue
    if best is some(earlier) and not is_cheaper(change, earlier) { continue }
    best = change
  }

  best
}
