// The arrows that the search may change, each with the controls that it could lead to.
//
// Scores don't depend on the links, so those that one trial asks for are kept for all the others.
import bitset { BitSet }
import ./geometry { Direction, Rect, lies_toward }
import ./old_focus { Score, old_scores }
import ./pins { Pins }

pub data Candidate { to: Size, score: Score }

pub type Arrow {
  pub readonly from: Size,
  pub readonly direction: Direction,
  pub readonly ahead: BitSet,            // The controls that lie this way.
  pub readonly ranked: List<Candidate>,  // Some of them, by score and then in the file's order.
  unranked: BitSet,                      // The rest.
}

// For each control, its unpinned arrows that face something.
pub fn free_arrows(rects: [Rect], pins: Pins) -> List<List<Arrow>> {
  List.filled_by(rects.size, from => Direction.all.filter_map(direction => {
    if pins.has((from, direction)) { return none }

    var ahead = BitSet()
    for to, rect in rects {
      if lies_toward(rects[from], direction, rect) { ahead.add(to) }
    }

    if ahead.is_empty() { return none }
    Arrow { from, direction, ahead, ranked: [], unranked: ahead }
  }))
}

// Sees that the arrow's present target is ranked, and so is all that's ahead and not yet reached.
pub fn Arrow.rank(edit self, rects: [Rect], present: Size?, reached: BitSet) {
  if reached.has_all(@unranked) and not (present is some(to) and @unranked.has(to)) { return }

  // Ranking all of a large screen would take too much memory, and ranking one more for each trial
  // would take too long. So this adds what's needed, and as many again as it had.
  var targets = List<Size>(), spare = @ranked.size
  for to in @ahead.iter() {
    if @unranked.has(to) and reached.has(to) and to != present {
      if spare == 0 { continue }
      spare -= 1
    }

    @unranked.remove(to)
    targets.push(to)
  }

  scores = old_scores(rects[@from], @direction, targets.map(to => rects[to]))
  @ranked = List.filled_by(targets.size, at => Candidate { to: targets[at], score: scores[at] })
  @ranked.sort_by_int(candidate => candidate.score)
}

// The score of a control that's ranked.
pub fn Arrow.score(self, to: Size) -> Score {
  @ranked.first_where(candidate => candidate.to == to)?.score else panic("it has been ranked")
}
