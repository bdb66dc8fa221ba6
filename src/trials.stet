// Tries out risky changes. changes.stet says what makes a change useful, safe or risky.
//
// The rewiring may try thousands of risky changes to the same links, and each may lead to thousands
// of safe ones. `changes.best_change` takes several searches of the screen for each of those. A
// trial gives the same answers from what it has kept, so that most take no search or a short one.
import ./arrows { Arrow, Arrows }
import ./changes { Change, has_no_safe_change, is_cheaper, is_settled, is_useful, is_worth_making }
import ./dead_ends { DeadEnds }
import ./geometry { Direction, Rect }
import ./links { Links }
import ./offers { Wiring, does_no_harm, has_same_screen, make_safe_changes }
import ./pins { Pins }
import ./probes { is_cheapest_of, is_wanted, probe }
import ./proofs/safety
import ./reach { Reach }
import ./twins { Offer }

pub type Trial { pub readonly arrows: Arrows, pub readonly reach: Reach, dead_ends: DeadEnds }
  claim @reach.links.point_true(@arrows.rects) and @dead_ends.follows(@reach.links)

pub fn Trial.new(rects: [Rect], pins: Pins, links: Links) -> Trial {
  from rects, pins
  proved require links.point_true(rects)
  claim result.arrows.rects == rects and identical(result.arrows.pins, pins)
  claim result.reach.links == links

  Trial { arrows: Arrows.of(rects, pins), reach: Reach.of(links), dead_ends: DeadEnds.new(links) }
}

// Tries each linked, unpinned arrow's cheapest useful change, though it isn't safe, and returns the
// first outcome in which safe changes win back what it cut off. The next call goes on from there.
pub fn Trial.try_risky_changes(edit self) -> Links? {
  claim has_same_screen(old self, self)
  claim if succeeds and result is some(better) {
    @reach.links == better and does_no_harm(@arrows.rects, @arrows.pins, old @reach.links, better)
  }

  untried = copy @reach
  for from in 0..untried.links.count() {
    invariant has_same_screen(old self, self)

    for at in 0..@arrows.free[from].size {
      invariant has_same_screen(old self, self)

      if @wins_back(untried, from, at) {
        // Dead ends are quickest to check near the links that they start from.
        @dead_ends = DeadEnds.new(@reach.links)
        return @reach.links
      }
    }
  }

  none
}

// Starts from `untried` with one free arrow's risky change, if it has one, and then makes safe
// changes. Returns whether those make a bypass for it.
fn Trial.wins_back(edit self, untried: Reach, from: Size, at: Size) -> Bool {
  proved require untried.links.point_true(@arrows.rects)
  claim has_same_screen(old self, self)
  claim if succeeds and result {
    does_no_harm(@arrows.rects, @arrows.pins, untried.links, @reach.links)
  }

  direction = @arrows.free[from][at].direction
  former = untried.links.target(from, direction) else return false
  to = @closest_useful(untried, from, at) else return false

  @restart(untried.changed(from, direction, to))
  make_safe_changes(edit self)
  if not @reach.reached_from(from).has(former) { return false }

  proof safety.risk_is_won_back(untried.links, from, direction, to, @reach.links)
  true
}

// The target of one free arrow's cheapest useful change, whether or not that's safe.
fn Trial.closest_useful(edit self, untried: Reach, from: Size, at: Size) -> Size? {
  proved require untried.links.count() == @arrows.rects.size
  claim has_same_screen(old self, self)
  claim if succeeds and result is some(to) {
    direction = (old @arrows).free[from][at].direction
    is_useful(@arrows.rects, untried.links, from, direction, to)
      and not @arrows.pins.has((from, direction))
  }

  reached = untried.reached_from(from)
  if reached.has_all(@arrows.free[from][at].ahead) { return none }

  @arrows.rank(from, at, none, reached)
  @arrows.free[from][at].ranked.first_where(candidate => not reached.has(candidate.to))?.to
}

// Begins again from other links, with the scores and the dead ends that were found so far.
fn Trial.restart(edit self, take reach: Reach) {
  proved require reach.links.point_true(@arrows.rects)
  claim has_same_screen(old self, self) and @reach.links == (old reach).links

  @dead_ends.follow(reach.links)
  @reach = reach
}

Trial is Wiring {
  spec fn rects(self) -> [Rect] { @arrows.rects }
  spec fn pins(self) -> Pins { @arrows.pins }
  fn links(self) -> read Links { @reach.links }
  inline fn best_change(edit self, from: Size) -> Change? { @cheapest_safe(from) }
  fn twin_offer(edit self, _from: Size) -> Offer { :unknown }

  fn make(edit self, change: Change) {
    @reach.make_safe(change)
    @dead_ends.touch(change.from)
  }
}

// All that differs is what's been ranked, and which dead ends are known.
spec fn Trial.has_only_learned(self, before: Trial) -> Bool {
  @arrows.has_same_arrows_as(before.arrows) and identical(@reach, before.reach)
}

// The cheapest change to any of one control's arrows that's both useful and safe. It's asked
// millions of times, and mostly finds none at once, so a call would be much of its cost.
inline fn Trial.cheapest_safe(edit self, from: Size) -> Change? {
  claim @has_only_learned(old self)
  claim if succeeds and result is some(change) {
    change.from == from and is_worth_making(@arrows.rects, @arrows.pins, @reach.links, change)
  }

  claim if succeeds and result is none {
    is_settled(@arrows.rects, @arrows.pins, @reach.links, from)
  }

  // It looks at every arrow that has such a change, and passes over no cheaper one.
  claim if succeeds {
    every index, arrow in @arrows.free[from] {
      has_no_safe_change(@arrows.rects, @reach.links, from, arrow.direction)
        or Trial.first_safe(from: from, at: index) called
    }
  }

  claim if succeeds {
    every Trial.first_safe returned found {
      if found is some(other) { result is some(change) and not is_cheaper(other, change) }
    }
  }

  var best: Change? = none
  for at in 0..@arrows.free[from].size {
    invariant @has_only_learned(old self)
    invariant if best is some(change) {
      change.from == from and is_worth_making(@arrows.rects, @arrows.pins, @reach.links, change)
    }

    invariant every index in 0..at {
      has_no_safe_change(@arrows.rects, @reach.links, from, @arrows.free[from][index].direction)
        or (best is not none and Trial.first_safe(from: from, at: index) called)
    }

    if @must_stay(@arrows.free[from][at]) { continue }
    change = @first_safe(from, at) else continue
    if best is some(earlier) and not is_cheaper(change, earlier) { continue }
    best = change
  }

  prove if best is none {
    every arrow in @arrows.free[from] {
      has_no_safe_change(@arrows.rects, @reach.links, from, arrow.direction)
    }
  }

  prove every key: Direction {
    @arrows.pins.has((from, key))
      or has_no_safe_change(@arrows.rects, @reach.links, from, key)
      or any arrow in @arrows.free[from] { arrow.direction == key }
  }

  best
}

// Whether it's plain without a search that no change to this arrow is both useful and safe.
inline fn Trial.must_stay(self, arrow: Arrow) -> Bool {
  proved require arrow.fits(@arrows.rects, @arrows.pins)
  claim if result {
    has_no_safe_change(@arrows.rects, @reach.links, arrow.from, arrow.direction)
  } else {
    any to in 0..@reach.links.count() { is_wanted(arrow, @reach.links, to) }
  }

  reached = @reach.reached_from(arrow.from)
  former = @reach.links.target(arrow.from, arrow.direction) else return reached.has_all(arrow.ahead)
  proof safety.only_link_stays(@arrows.rects, @reach.links, arrow.from, arrow.direction)
  @reach.has_one_way_in(former) or reached.has_all(arrow.ahead) or @is_stuck(arrow, former)
}

// Whether the arrow has a dead end that holds all its useful targets, but not `former`.
fn Trial.is_stuck(self, arrow: Arrow, former: Size) -> Bool {
  proved require arrow.fits(@arrows.rects, @arrows.pins)
  proved require @reach.links.target(arrow.from, arrow.direction) == former
  claim if result {
    has_no_safe_change(@arrows.rects, @reach.links, arrow.from, arrow.direction)
  }

  dead_end = @dead_ends.get(@reach.links, arrow.from, arrow.direction) else return false
  if dead_end.inside.has(former) { return false }

  proof safety.dead_end_is_unsafe(dead_end, @reach.links)
  var useful = copy arrow.ahead
  useful.remove_all(@reach.reached_from(arrow.from))
  dead_end.inside.has_all(useful)
}

// The cheapest change to one free arrow that's both useful and safe.
fn Trial.first_safe(edit self, from: Size, at: Size) -> Change? {
  require from < @arrows.free.size, at < @arrows.free[from].size
  proved require any to in 0..@reach.links.count() {
    is_wanted(@arrows.free[from][at], @reach.links, to)
  }

  claim @has_only_learned(old self)
  claim if succeeds {
    arrow = @arrows.free[from][at]
    match result {
      some(change) => is_cheapest_of(arrow, @reach.links, change)
      none => has_no_safe_change(@arrows.rects, @reach.links, from, arrow.direction)
    }
  }

  present = @reach.links.target(from, @arrows.free[from][at].direction)
  @arrows.rank(from, at, present, @reach.reached_from(from))
  match probe(@arrows.free[from][at], @reach) {
    :cheapest(change) => change
    :stuck_in(dead_end) => {
      proof safety.dead_end_is_unsafe(dead_end, @reach.links)
      @dead_ends.add(@reach.links, dead_end)
      none
    }
  }
}
