// Finds one arrow's cheapest useful change that's safe, by a search for a bypass that stops as soon
// as it's sure of one.
import bitset { BitSet }
import ./arrows { Arrow, Candidate }
import ./changes { Change, is_safe }
import ./dead_ends { DeadEnd }
import ./geometry { Direction }
import ./links { Links }
import ./proofs/safety
import ./reach { Reach }
import ./trips { press, reaches }

// The arrow could lead to this control, and that would make a new trip possible.
pub spec fn is_wanted(arrow: Arrow, links: Links, to: Size) -> Bool {
  to < links.count() and arrow.ahead.has(to) and not reaches(links, arrow.from, to)
}

// The change is wanted and safe, and its score and cost are the arrow's. No other such change to
// that arrow has a lower score, so none costs less.
pub spec fn is_cheapest_of(arrow: Arrow, links: Links, change: Change) -> Bool {
  change.from == arrow.from
    and change.direction == arrow.direction
    and is_wanted(arrow, links, change.to)
    and is_safe(links, arrow.from, arrow.direction, change.to)
    and is_priced_by(arrow, links, change)
    and (every to in 0..links.count() {
      if is_wanted(arrow, links, to) { arrow.has_ranked(to) }
    })
    and every other in arrow.ranked {
      if is_wanted(arrow, links, other.to)
          and is_safe(links, arrow.from, arrow.direction, other.to) {
        change.score <= other.score
      }
    }
}

spec fn is_priced_by(arrow: Arrow, links: Links, change: Change) -> Bool {
  arrow.from < links.count()
    and arrow.ranked.has(Candidate { to: change.to, score: change.score })
    and match links.target(arrow.from, arrow.direction) {
      some(former) => any present in arrow.ranked {
        present.to == former and change.cost == change.score - present.score
      }
      none => change.cost == change.score
    }
}

// The dead end is this arrow's, and holds all that it's wanted for, but not its target.
pub spec fn is_stuck_in(arrow: Arrow, links: Links, dead_end: DeadEnd) -> Bool {
  dead_end.from == arrow.from
    and dead_end.direction == arrow.direction
    and dead_end.holds_under(links)
    and not dead_end.inside.has(press(links, arrow.from, arrow.direction))
    and every to in 0..links.count() {
      if is_wanted(arrow, links, to) { dead_end.inside.has(to) }
    }
}

pub type Finding = cheapest(Change) | stuck_in(DeadEnd)

pub fn probe(arrow: Arrow, reach: Reach) -> Finding {
  proved require arrow.from < reach.links.count()
  proved require every candidate in arrow.ranked { candidate.to < reach.links.count() }
  proved require any to in 0..reach.links.count() { is_wanted(arrow, reach.links, to) }
  proved require every to in 0..reach.links.count() {
    if is_wanted(arrow, reach.links, to) { arrow.has_ranked(to) }
  }

  claim match result {
    :cheapest(change) => is_cheapest_of(arrow, reach.links, change)
    :stuck_in(dead_end) => is_stuck_in(arrow, reach.links, dead_end)
  }

  (from, direction) = (arrow.from, arrow.direction)
  reached = reach.reached_from(from)
  former = reach.links.target(from, direction) else {
    // An arrow with no link has no trip to lose.
    closest = arrow.ranked.first_where(candidate => not reached.has(candidate.to))
    Candidate { to, score } = closest else panic("one is wanted")
    proof trips.reaches_itself(reach.links.changed(from, direction, none), from)
    return :cheapest(Change { from, direction, to, score, cost: score })
  }

  // What an unsafe change finds doesn't lead to the former target, so later ones can skip it.
  var seen = DeadEnd { from, direction, inside: BitSet.of([from]) }, pending: List<Size> = [from]
  for done, Candidate { to, score } in arrow.ranked {
    invariant seen.from == from and seen.direction == direction and seen.inside.has(from)
    invariant is_searched_but_for(pending, seen, reach.links, former)
    invariant pending.is_empty() or pending == [from]
    invariant every earlier in 0..done {
      other = arrow.ranked[earlier].to
      if is_wanted(arrow, reach.links, other) {
        pending.is_empty()
          and seen.inside.has(other)
          and not is_safe(reach.links, from, direction, other)
      }
    }

    if reached.has(to) { continue }
    if seen.inside.add(to) { pending.push(to) }
    if finds_bypass(reach, former, proof_only(to), edit seen, edit pending) {
      return :cheapest(Change { from, direction, to, score, cost: score - arrow.score(former) })
    }

    proof safety.dead_end_is_unsafe(seen, reach.links)
  }

  :stuck_in(seen)
}

// Each control that's been seen is pending, or else isn't `former` and leads only to those seen.
spec fn is_searched_but_for(pending: [Size], seen: DeadEnd, links: Links, former: Size) -> Bool {
  every at in 0..links.count() {
    if seen.inside.has(at) and not pending.has(at) { at != former and not seen.leaks_at(at, links) }
  }
}

// Searches outward from `pending` without the arrow, until it's sure to get to the arrow's target.
// If it doesn't, what it has seen is a dead end. `to` is the new target that's being tried.
fn finds_bypass(
  reach: Reach,
  former: Size,
  to: ProofOnly<Size>,
  edit seen: DeadEnd,
  edit pending: List<Size>,
) -> Bool {
  proved require seen.from < reach.links.count(), to < reach.links.count()
  proved require reach.links.target(seen.from, seen.direction) == former
  proved require is_searched_but_for(pending, seen, reach.links, former)
  proved require every at in pending { at == seen.from or at == to }
  claim seen.from == old seen.from and seen.direction == old seen.direction
  claim every at in 0..reach.links.count() {
    if (old seen).inside.has(at) { seen.inside.has(at) }
  }

  claim if result {
    is_safe(reach.links, seen.from, seen.direction, to)
  } else {
    pending.is_empty() and is_searched_but_for(pending, seen, reach.links, former)
  }

  (from, direction) = (seen.from, seen.direction)
  spec without_arrow = reach.links.changed(from, direction, none)
  proof trips.reaches_itself(without_arrow, from)
  proof trips.reaches_itself(without_arrow, to)
  var next = 0
  while pending.get(next) is some(at) {
    invariant is_searched_but_for(pending, seen, reach.links, former)
    invariant every earlier in 0..next {
      pending[earlier] != former and not seen.leaks_at(pending[earlier], reach.links)
    }

    invariant every control in pending {
      control < reach.links.count()
        and (reaches(without_arrow, from, control) or reaches(without_arrow, to, control))
    }

    next += 1

    // No trip can use the arrow if it can't get to the arrow's control.
    reached = reach.reached_from(at)
    if at == former or (reached.has(former) and not reached.has(from)) {
      proof safety.trip_avoids(reach.links, from, direction, at, former)
      proof trips.trips_join(without_arrow, from, at, former)
      proof trips.trips_join(without_arrow, to, at, former)  // Or it goes by the new link.
      return true
    }

    prove every key: Direction {
      reaches(without_arrow, from, press(without_arrow, at, key))
        or reaches(without_arrow, to, press(without_arrow, at, key))
    } by {
      trips.reaches_onward(without_arrow, from, at, key)
      trips.reaches_onward(without_arrow, to, at, key)  // Whichever of the two led to `at`.
    }

    see_targets(reach.links, at, edit seen, edit pending)
  }

  pending.clear()
  false
}

// Sees where this control's arrows lead, other than the one that's being changed.
fn see_targets(links: Links, control: Size, edit seen: DeadEnd, edit pending: List<Size>) {
  require control < links.count()
  claim seen.from == old seen.from and seen.direction == old seen.direction
  claim not seen.leaks_at(control, links)
  claim pending.size >= (old pending).size
    and every place, at in old pending { pending[place] == at }
  claim every at in 0..links.count() {
    if (old seen).inside.has(at) {
      seen.inside.has(at)
    } else if seen.inside.has(at) {
      pending.has(at)
    }
  }

  claim every place in (old pending).size..pending.size {
    any key: Direction {
      links.target(control, key) == pending[place]
        and not (control == seen.from and key == seen.direction)
    }
  }

  for key in Direction.all {
    if control == seen.from and key == seen.direction { continue }
    if links.target(control, key) is some(to) and seen.inside.add(to) { pending.push(to) }
  }
}
