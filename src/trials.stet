// Tries out risky changes. changes.stet says what makes a change useful and safe.
//
// The rewiring may try thousands of risky changes to the same links, and each may lead to thousands
// of safe ones. `changes.best_change` takes several searches of the screen for each of those. A
// trial gives the same answers, but keeps track of what each control reaches, so that most take no
// search or a short one.
import bitset { BitSet }
import ./arrows { Arrow, Candidate }
import ./changes { Change, is_allowed, is_cheaper }
import ./geometry { Direction, Rect }
import ./links { Links }
import ./pins { Pins, obeys_pins }
import ./reach { Reach }

pub type Trial {
  pub readonly reach: Reach,
  touched: BitSet,  // The controls whose arrows this trial has changed.
}

// `touched` has the controls whose arrows differ from the links that all these trials start from.
pub fn Trial.of(take links: Links, touched: [Size]) -> Trial {
  claim result.reach.links == links

  Trial { reach: Reach.of(links), touched: BitSet.of(touched) }
}

pub fn Trial.reaches(self, from: Size, to: Size) -> Bool { @reach.reached_from(from).has(to) }

// The target of this arrow's cheapest useful change, whether or not that's safe.
pub fn Trial.closest_unreached(self, rects: [Rect], edit arrow: Arrow) -> Size? {
  reached = @reach.reached_from(arrow.from)
  if reached.has_all(arrow.ahead) { return none }

  arrow.rank(rects, none, reached)
  arrow.ranked.first_where(candidate => not reached.has(candidate.to))?.to
}

// Makes the same changes as `rewire.make_safe_changes` would, in the same order.
pub fn Trial.follow_up(
  edit self,
  rects: [Rect],
  pins: Pins,
  edit arrows: List<List<Arrow>>,
  edit dead_ends: DeadEnds,
) {
  proved require @reach.links.point_true(rects)
  claim @reach.links.point_true(rects)
    and if obeys_pins(old @reach.links, pins) { obeys_pins(@reach.links, pins) }

  loop {
    var queue = Heap<Change>()
    for edit own in arrows {
      if @best_change(rects, edit own, edit dead_ends) is some(offer) {
        queue.push(offer, is_cheaper)
      }
    }

    if queue.is_empty() { return }
    while queue.pop(is_cheaper) is some(offer) {
      change = @best_change(rects, edit arrows[offer.from], edit dead_ends) else continue
      if not is_cheaper(offer, change) { @make(rects, pins, change) }
      queue.push(change, is_cheaper)
    }
  }
}

// The change has to be safe, so that each control goes on reaching what it did.
fn Trial.make(edit self, rects: [Rect], pins: Pins, change: Change) {
  require is_allowed(rects, pins, change.from, change.direction, change.to)
  claim @reach.links == (old @reach.links).changed(change.from, change.direction, change.to)

  @reach.make(change)
  @touched.add(change.from)
}

// The cheapest change to any of one control's arrows that's both useful and safe.
fn Trial.best_change(
  self,
  rects: [Rect],
  edit own: List<Arrow>,
  edit dead_ends: DeadEnds,
) -> Change? {
  var best: Change? = none
  for edit arrow in own {
    change = @first_safe(rects, edit arrow, edit dead_ends) else continue
    if best is some(earlier) and not is_cheaper(change, earlier) { continue }
    best = change
  }

  best
}

fn Trial.first_safe(self, rects: [Rect], edit arrow: Arrow, edit dead_ends: DeadEnds) -> Change? {
  (from, direction) = (arrow.from, arrow.direction)
  reached = @reach.reached_from(from)
  if reached.has_all(arrow.ahead) { return none }

  // The only link to a control has to stay.
  present = @reach.links.target(from, direction)
  if present is some(to) and @reach.has_one_way_in(to) { return none }

  if dead_ends.get((from, direction)) is some(known) and @is_stuck_in(known, arrow) { return none }

  // What an unsafe change finds doesn't lead to the former target, so later ones can skip it.
  arrow.rank(rects, present, reached)
  var seen = BitSet.of([from]), pending: List<Size> = [from]
  for Candidate { to, score } in arrow.ranked {
    if reached.has(to) { continue }
    if seen.add(to) { pending.push(to) }
    if @finds_former_target(arrow, edit seen, edit pending) {
      cost = if present is some(former) { score - arrow.score(former) } else { score }
      return Change { from, direction, to, score, cost }
    }
  }

  dead_ends[(from, direction)] = DeadEnd { inside: seen, touched: @touched }
  none
}

// Searches outward from `pending` without this arrow, until it's sure to get to the arrow's target.
fn Trial.finds_former_target(
  self,
  arrow: Arrow,
  edit seen: BitSet,
  edit pending: List<Size>,
) -> Bool {
  former = @reach.links.target(arrow.from, arrow.direction) else return true

  var next = 0
  while pending.get(next) is some(at) {
    next += 1

    // No trip can use the arrow if it can't get to the arrow's control.
    if at == former or (@reaches(at, former) and not @reaches(at, arrow.from)) { return true }

    for key in Direction.all {
      if at == arrow.from and key == arrow.direction { continue }
      if @reach.links.target(at, key) is some(to) and seen.add(to) { pending.push(to) }
    }
  }

  pending.clear()
  false
}

// What a failed search found: some controls, including an arrow's own, that no other arrow led out
// of. `touched` is what its trial had touched by then.
pub data DeadEnd { inside: BitSet, touched: BitSet }

// The latest for each arrow. Only trials that start from the same links can share them.
pub type DeadEnds = Map<(Size, Direction), DeadEnd>

// Whether it's still a dead end, and has all this arrow's useful targets but not its present one.
fn Trial.is_stuck_in(self, dead_end: DeadEnd, arrow: Arrow) -> Bool {
  var useful = copy arrow.ahead
  useful.remove_all(@reach.reached_from(arrow.from))
  former = @reach.links.target(arrow.from, arrow.direction) else arrow.from
  if dead_end.inside.has(former) or not dead_end.inside.has_all(useful) { return false }

  // Any other control has the links that it had then.
  var touched = copy @touched
  touched.add_all(dead_end.touched)
  touched.retain_all(dead_end.inside)
  touched.iter().all(at => Direction.all.all(key => {
    (at == arrow.from and key == arrow.direction)
      or dead_end.inside.has(@reach.links.target(at, key) else at)
  }))
}
