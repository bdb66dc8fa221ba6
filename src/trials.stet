// Tries out risky changes. changes.stet says what makes a change useful, safe or risky.
//
// The rewiring may try thousands of risky changes to the same links, and each may lead to thousands
// of safe ones. `changes.best_change` takes several searches of the screen for each of those. A
// trial gives the same answers from what it has kept, so that most take no search or a short one.
import bitset { BitSet }
import ./arrows { Arrow, Arrows, Candidate }
import ./changes { Change, is_cheaper }
import ./dead_ends { DeadEnd, DeadEnds }
import ./geometry { Direction, Rect }
import ./links { Links }
import ./offers { Wiring, make_safe_changes }
import ./pins { Pins }
import ./reach { Reach }
import ./twins { Offer }

pub type Trial { pub readonly arrows: Arrows, pub readonly reach: Reach, dead_ends: DeadEnds }
  claim @reach.links.point_true(@arrows.rects) and @dead_ends.follows(@reach.links)

pub fn Trial.new(rects: [Rect], pins: Pins, links: Links) -> Trial {
  from rects, pins
  proved require links.point_true(rects)

  Trial { arrows: Arrows.of(rects, pins), reach: Reach.of(links), dead_ends: DeadEnds.new(links) }
}

// Tries each linked, unpinned arrow's cheapest useful change, though it isn't safe, and returns the
// first outcome in which safe changes win back what it cut off. The next call goes on from there.
pub fn Trial.try_risky_changes(edit self) -> Links? {
  untried = copy @reach
  for from in 0..untried.links.count() {
    for at in 0..@arrows.free[from].size {
      direction = @arrows.free[from][at].direction
      former = untried.links.target(from, direction) else continue
      to = @closest_unreached(from, at, untried.reached_from(from)) else continue

      @restart(untried.changed(from, direction, to))
      make_safe_changes(edit self)
      if @reach.reached_from(from).has(former) {
        // Dead ends are quickest to check near the links that they start from.
        @dead_ends = DeadEnds.new(@reach.links)
        return @reach.links
      }
    }
  }

  none
}

// The best-scoring control that a free arrow could lead to, of those that aren't in `reached`.
fn Trial.closest_unreached(edit self, from: Size, at: Size, reached: BitSet) -> Size? {
  if reached.has_all(@arrows.free[from][at].ahead) { return none }

  @arrows.rank(from, at, none, reached)
  @arrows.free[from][at].ranked.first_where(candidate => not reached.has(candidate.to))?.to
}

// Begins again from other links, with the scores and the dead ends that were found so far.
fn Trial.restart(edit self, take reach: Reach) {
  proved require reach.links.point_true(@arrows.rects)

  @dead_ends.follow(reach.links)
  @reach = reach
}

Trial is Wiring {
  spec fn rects(self) -> [Rect] { @arrows.rects }
  spec fn pins(self) -> Pins { @arrows.pins }
  fn links(self) -> read Links { @reach.links }
  fn best_change(edit self, from: Size) -> Change? { @cheapest_safe(from) }
  fn twin_offer(edit self, _from: Size) -> Offer { :unknown }

  fn make(edit self, change: Change) {
    @reach.make_safe(change)
    @dead_ends.touch(change.from)
  }
}

// The cheapest change to any of one control's arrows that's both useful and safe.
fn Trial.cheapest_safe(edit self, from: Size) -> Change? {
  var best: Change? = none
  for at in 0..@arrows.free[from].size {
    if @must_stay(@arrows.free[from][at]) { continue }
    change = @first_safe(from, at) else continue
    if best is some(earlier) and not is_cheaper(change, earlier) { continue }
    best = change
  }

  best
}

// Whether it's plain without a search that no change to this arrow is both useful and safe.
inline fn Trial.must_stay(self, arrow: Arrow) -> Bool {
  reached = @reach.reached_from(arrow.from)
  former = @reach.links.target(arrow.from, arrow.direction) else return reached.has_all(arrow.ahead)
  @reach.has_one_way_in(former) or reached.has_all(arrow.ahead) or @is_stuck(arrow, former)
}

// Whether the arrow has a dead end that holds all its useful targets, but not `former`.
fn Trial.is_stuck(self, arrow: Arrow, former: Size) -> Bool {
  dead_end = @dead_ends.get(@reach.links, arrow.from, arrow.direction) else return false
  if dead_end.inside.has(former) { return false }

  var useful = copy arrow.ahead
  useful.remove_all(@reach.reached_from(arrow.from))
  dead_end.inside.has_all(useful)
}

// The cheapest change to one free arrow that's both useful and safe.
fn Trial.first_safe(edit self, from: Size, at: Size) -> Change? {
  direction = @arrows.free[from][at].direction
  present = @reach.links.target(from, direction)
  reached = @reach.reached_from(from)
  @arrows.rank(from, at, present, reached)
  arrow = @arrows.free[from][at]

  // What an unsafe change finds doesn't lead to the former target, so later ones can skip it.
  var seen = BitSet.of([from]), pending: List<Size> = [from]
  for Candidate { to, score } in arrow.ranked {
    if reached.has(to) { continue }

    // An arrow with no link has no trip to lose.
    former = present else return Change { from, direction, to, score, cost: score }
    if seen.add(to) { pending.push(to) }
    if finds_bypass(@reach, from, direction, former, edit seen, edit pending) {
      return Change { from, direction, to, score, cost: score - arrow.score(former) }
    }
  }

  @dead_ends.add(@reach.links, DeadEnd { from, direction, inside: seen })
  none
}

// Searches outward from `pending` without this arrow, until it's sure to get to `former`.
fn finds_bypass(
  reach: Reach,
  from: Size,
  direction: Direction,
  former: Size,
  edit seen: BitSet,
  edit pending: List<Size>,
) -> Bool {
  var next = 0
  while pending.get(next) is some(at) {
    next += 1

    // No trip can use the arrow if it can't get to the arrow's control.
    reached = reach.reached_from(at)
    if at == former or (reached.has(former) and not reached.has(from)) { return true }

    for key in Direction.all {
      if at == from and key == direction { continue }
      if reach.links.target(at, key) is some(to) and seen.add(to) { pending.push(to) }
    }
  }

  pending.clear()
  false
}
