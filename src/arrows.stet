// The arrows that the search may change, each with the controls that it could lead to.
//
// Scores don't depend on the links, so those that one trial asks for hold for all the others.
import bitset { BitSet }
import ./changes { is_allowed }
import ./geometry { Direction, Rect, lies_toward }
import ./old_focus { Score, old_scores }
import ./pins { Pins }

pub data Candidate { to: Size, score: Score }

pub type Arrow {
  pub readonly from: Size,
  pub readonly direction: Direction,
  pub readonly ahead: BitSet,            // The controls that lie this way.
  pub readonly ranked: List<Candidate>,  // Some of them, by score and then in the file's order.
  unranked: BitSet,                      // The rest.
}
  claim every candidate in @ranked { @ahead.has(candidate.to) }
  claim every to: Size {
    if @ahead.has(to) { @unranked.has(to) or @has_ranked(to) }
  }

  claim every later in 0..@ranked.size {
    every earlier in 0..later { @ranked[earlier].score <= @ranked[later].score }
  }

pub spec fn Arrow.has_ranked(self, to: Size) -> Bool {
  any candidate in @ranked { candidate.to == to }
}

pub spec fn Arrow.ranks_all_but(self, reached: BitSet) -> Bool {
  every to: Size {
    if @ahead.has(to) and not reached.has(to) { @has_ranked(to) }
  }
}

// The score of a control that's ranked.
pub fn Arrow.score(self, to: Size) -> Score {
  claim @ranked.has(Candidate { to, score: result })

  @ranked.first_where(candidate => candidate.to == to)?.score else panic("it has been ranked")
}

// It's unpinned, and just the controls that lie in its direction are ahead.
pub spec fn Arrow.fits(self, rects: [Rect], pins: Pins) -> Bool {
  @from < rects.size and not pins.has((@from, @direction)) and every to: Size {
    @ahead.has(to) == (to < rects.size and lies_toward(rects[@from], @direction, rects[to]))
  }
}

pub type Arrows {
  pub readonly rects: [Rect],
  pub readonly pins: read Pins,
  // For each control, its unpinned arrows that face something.
  pub readonly free: List<List<Arrow>>,
}
  claim @free.size == @rects.size
    and every from, own in @free { are_free(own, @rects, @pins, from) }

pub spec fn are_free(own: [Arrow], rects: [Rect], pins: Pins, from: Size) -> Bool {
  (every arrow in own { arrow.from == from and arrow.fits(rects, pins) }) and every key: Direction {
    every to in 0..rects.size {
      if is_allowed(rects, pins, from, key, to) {
        any arrow in own { arrow.direction == key }
      }
    }
  }
}

// The two only differ in what's ranked.
pub spec fn Arrows.has_same_arrows_as(self, other: Arrows) -> Bool {
  @rects == other.rects and identical(@pins, other.pins) and every from, own in @free {
    own.size == other.free[from].size
      and every at, arrow in own { arrow.direction == other.free[from][at].direction }
  }
}

pub fn Arrows.of(rects: [Rect], pins: Pins) -> Arrows {
  claim result.rects == rects and identical(result.pins, pins)

  Arrows { rects, pins, free: List.filled_by(rects.size, from => free_arrows(rects, pins, from)) }
}

fn free_arrows(rects: [Rect], pins: Pins, from: Size) -> List<Arrow> {
  require from < rects.size
  claim are_free(result, rects, pins, from)

  var own = List<Arrow>()
  for direction in Direction.all {
    if pins.has((from, direction)) { continue }

    ahead = controls_toward(rects, from, direction)
    if not ahead.is_empty() {
      own.push(Arrow { from, direction, ahead, ranked: [], unranked: ahead })
    }
  }

  own
}

fn controls_toward(rects: [Rect], from: Size, direction: Direction) -> BitSet {
  require from < rects.size
  claim every to: Size {
    result.has(to) == (to < rects.size and lies_toward(rects[from], direction, rects[to]))
  }

  var ahead = BitSet()
  for to, rect in rects {
    if lies_toward(rects[from], direction, rect) { ahead.add(to) }
  }

  ahead
}

// Sees that `free[from][at]` has ranked its present target, and all that's ahead and not reached.
pub fn Arrows.rank(edit self, from: Size, at: Size, present: Size?, reached: BitSet) {
  require from < @free.size, at < @free[from].size
  claim @has_same_arrows_as(old self)
  claim if succeeds { @free[from][at].ranks_all_but(reached) }

  @free[from][at].rank(@rects, present, reached)
}

fn Arrow.rank(edit self, rects: [Rect], present: Size?, reached: BitSet) {
  claim @from == old @from and @direction == old @direction and identical(@ahead, old @ahead)
  claim if succeeds { @ranks_all_but(reached) }

  if reached.has_all(@unranked) and not (present is some(to) and @unranked.has(to)) { return }

  // Ranking all of a large screen would take too much memory, and ranking one more for each trial
  // would take too long. So this adds what's needed, and as many again as it had.
  var targets = List<Size>(), unranked = copy @unranked, spare = @ranked.size
  ahead = @ahead.list()
  for done, to in ahead {
    invariant every at in targets { @ahead.has(at) }
    invariant every at in ahead[..done] {
      targets.has(at) or (unranked.has(at) and reached.has(at))
    }

    if unranked.has(to) and reached.has(to) and to != present {
      if spare == 0 { continue }
      spare -= 1
    }

    unranked.remove(to)
    targets.push(to)
  }

  scores = old_scores(rects[@from], @direction, targets.map(to => rects[to]))
  @ranked = List.filled_by(targets.size, at => Candidate { to: targets[at], score: scores[at] })
  @ranked.sort_by_int(candidate => candidate.score)
  @unranked = unranked
}
