// Tries out risky changes. changes.stet says what makes a change useful and safe.
//
// The rewiring may try thousands of risky changes to the same links, and each may lead to thousands
// of safe ones. `changes.best_change` takes several searches of the screen for each of those. A
// trial gives the same answers, but keeps track of what each control reaches, so that most take no
// search or a short one.
import bitset { BitSet }
import ./arrows { Arrow, Candidate }
import ./changes { Change, is_allowed, is_cheaper }
import ./geometry { Direction, Rect }
import ./links { Links }
import ./pins { Pins, obeys_pins }

pub type Trial {
  pub readonly links: Links,
  groups: List<u32>,      // Each control's group, whose members reached each other at the start.
  reached: List<BitSet>,  // For each group, all that it reaches.
  ways_in: List<Int>,     // For each control, how many arrows lead to it.
  touched: BitSet,        // The controls whose arrows this trial has changed.
}

// `touched` has the controls whose arrows differ from the links that all these trials start from.
pub fn Trial.of(take links: Links, touched: [Size]) -> Trial {
  claim result.links == links

  arrows = links.graph()
  groups = arrows.strongly_connected_components()

  // A group comes after all the others that it reaches.
  var by_group = List<BitSet>(), ways_in = List.filled(links.count(), 0)
  for group in 0..groups.count {
    var reached = BitSet()
    for member in groups.members(group) {
      reached.add(member)
      for to in arrows.successors(member) {
        ways_in[to] += 1
        if groups.labels[to] != group { reached.add_all(by_group[groups.labels[to]]) }
      }
    }

    by_group.push(reached)
  }

  Trial { links, groups: groups.labels, reached: by_group, ways_in, touched: BitSet.of(touched) }
}

pub fn Trial.reaches(self, from: Size, to: Size) -> Bool { @reached[@groups[from]].has(to) }

// The target of this arrow's cheapest useful change, whether or not that's safe.
pub fn Trial.closest_unreached(self, rects: [Rect], edit arrow: Arrow) -> Size? {
  reached = @reached[@groups[arrow.from]]
  if reached.has_all(arrow.ahead) { return none }

  arrow.rank(rects, none, reached)
  arrow.ranked.first_where(candidate => not reached.has(candidate.to))?.to
}

// Makes the same changes as `rewire.make_safe_changes` would, in the same order.
pub fn Trial.follow_up(
  edit self,
  rects: [Rect],
  pins: Pins,
  edit arrows: List<List<Arrow>>,
  edit dead_ends: DeadEnds,
) {
  proved require @links.point_true(rects)
  claim @links.point_true(rects) and if obeys_pins(old @links, pins) { obeys_pins(@links, pins) }

  loop {
    var queue = Heap<Change>()
    for edit own in arrows {
      if @best_change(rects, edit own, edit dead_ends) is some(offer) {
        queue.push(offer, is_cheaper)
      }
    }

    if queue.is_empty() { return }
    while queue.pop(is_cheaper) is some(offer) {
      change = @best_change(rects, edit arrows[offer.from], edit dead_ends) else continue
      if not is_cheaper(offer, change) { @make(rects, pins, change) }
      queue.push(change, is_cheaper)
    }
  }
}

// The change has to be safe, so that each control goes on reaching what it did.
fn Trial.make(edit self, rects: [Rect], pins: Pins, change: Change) {
  require is_allowed(rects, pins, change.from, change.direction, change.to)
  claim @links == (old @links).changed(change.from, change.direction, change.to)

  gained = copy @reached[@groups[change.to]]
  for edit reached in @reached {
    if reached.has(change.from) and not reached.has(change.to) { reached.add_all(gained) }
  }

  if @links.target(change.from, change.direction) is some(former) { @ways_in[former] -= 1 }
  @ways_in[change.to] += 1
  @touched.add(change.from)
  @links = @links.changed(change.from, change.direction, change.to)
}

// The cheapest change to any of one control's arrows that's both useful and safe.
fn Trial.best_change(
  self,
  rects: [Rect],
  edit own: List<Arrow>,
  edit dead_ends: DeadEnds,
) -> Change? {
  var best: Change? = none
  for edit arrow in own {
    change = @first_safe(rects, edit arrow, edit dead_ends) else continue
    if best is some(earlier) and not is_cheaper(change, earlier) { continue }
    best = change
  }

  best
}

fn Trial.first_safe(self, rects: [Rect], edit arrow: Arrow, edit dead_ends: DeadEnds) -> Change? {
  (from, direction) = (arrow.from, arrow.direction)
  reached = @reached[@groups[from]]
  if reached.has_all(arrow.ahead) { return none }

  // The only link to a control has to stay.
  present = @links.target(from, direction)
  if present is some(to) and @ways_in[to] == 1 { return none }

  if dead_ends.get((from, direction)) is some(known) and @is_stuck_in(known, arrow) { return none }

  // What an unsafe change finds doesn't lead to the former target, so later ones can skip it.
  arrow.rank(rects, present, reached)
  var seen = BitSet.of([from]), pending: List<Size> = [from]
  for Candidate { to, score } in arrow.ranked {
    if reached.has(to) { continue }
    if seen.add(to) { pending.push(to) }
    if @finds_former_target(arrow, edit seen, edit pending) {
      cost = if present is some(former) { score - arrow.score(former) } else { score }
      return Change { from, direction, to, score, cost }
    }
  }

  dead_ends[(from, direction)] = DeadEnd { inside: seen, touched: @touched }
  none
}

// Searches outward from `pending` without this arrow, until it's sure to get to the arrow's target.
fn Trial.finds_former_target(
  self,
  arrow: Arrow,
  edit seen: BitSet,
  edit pending: List<Size>,
) -> Bool {
  former = @links.target(arrow.from, arrow.direction) else return true

  var next = 0
  while pending.get(next) is some(at) {
    next += 1

    // No trip can use the arrow if it can't get to the arrow's control.
    if at == former or (@reaches(at, former) and not @reaches(at, arrow.from)) { return true }

    for key in Direction.all {
      if at == arrow.from and key == arrow.direction { continue }
      if @links.target(at, key) is some(to) and seen.add(to) { pending.push(to) }
    }
  }

  pending.clear()
  false
}

// What a failed search found: some controls, including an arrow's own, that no other arrow led out
// of. `touched` is what its trial had touched by then.
pub data DeadEnd { inside: BitSet, touched: BitSet }

// The latest for each arrow. Only trials that start from the same links can share them.
pub type DeadEnds = Map<(Size, Direction), DeadEnd>

// Whether it's still a dead end, and has all this arrow's useful targets but not its present one.
fn Trial.is_stuck_in(self, dead_end: DeadEnd, arrow: Arrow) -> Bool {
  var useful = copy arrow.ahead
  useful.remove_all(@reached[@groups[arrow.from]])
  former = @links.target(arrow.from, arrow.direction) else arrow.from
  if dead_end.inside.has(former) or not dead_end.inside.has_all(useful) { return false }

  // Any other control has the links that it had then.
  var touched = copy @touched
  touched.add_all(dead_end.touched)
  touched.retain_all(dead_end.inside)
  touched.iter().all(at => Direction.all.all(key => {
    (at == arrow.from and key == arrow.direction)
      or dead_end.inside.has(@links.target(at, key) else at)
  }))
}
