// Works out all that each control reaches, in little more than one search of the screen.
//
// Controls that reach each other form a *group*, and reach the same controls. The graph library's
// groups aren't proved, so they only set the order of the work. A bad order would only cost time.
import bitset { BitSet }
import ./geometry { Direction }
import ./links { Links }
import ./trips { press, reaches }

// The set has just the controls that `from` reaches.
pub spec fn is_reach_of(set: BitSet, links: Links, from: Size) -> Bool {
  every to in 0..links.count() { set.has(to) == reaches(links, from, to) }
}

// Each control's group, and for each group, all that its members reach.
pub data Groups { group_of: List<u32>, sets: List<BitSet> }

pub spec fn Groups.are_of(self, links: Links) -> Bool {
  @group_of.size == links.count() and every from, group in @group_of {
    group < @sets.size and is_reach_of(@sets[group], links, from)
  }
}

// The same, while some controls have no group yet.
spec fn are_partly_of(group_of: [u32?], sets: [BitSet], links: Links) -> Bool {
  group_of.size == links.count() and every from, known in group_of {
    if known is some(group) { group < sets.size and is_reach_of(sets[group], links, from) }
  }
}

pub fn Groups.of(links: Links) -> Groups {
  claim result.are_of(links)

  // A group comes after all the others that it reaches, so a search can stop at the edge of its
  // own.
  hints = links.graph().strongly_connected_components()
  leads_back_to = furthest_in(hints.order, links)
  var group_of = List<u32?>.filled(links.count(), none), sets = List<BitSet>()
  var reached = BitSet(), pending = List<Size>()  // Shared by the searches, for speed.
  for hinted in 0..hints.count {
    invariant are_partly_of(group_of, sets, links)

    for control in reverse hints.members(hinted) {
      invariant are_partly_of(group_of, sets, links)

      // This control reaches the other, so they're in one group if the other reaches it too.
      other = leads_back_to[control]
      if group_of[other] is some(group) and sets[group].has(control) {
        proof trips.both_reach_the_same(links, control, other)
        group_of[control] = group
        continue
      }

      search(links, control, group_of, sets, edit reached, edit pending)
      group_of[control] = u32(sets.size)
      sets.push(reached)
    }
  }

  Groups { group_of: group_of.map(group => group else panic("the hints have every control")), sets }
}

// For each control, one that it reaches and that's as late in `order` as one pass can find.
//
// The library lists a group backward from how a depth-first search enters it. So, as in Tarjan's
// algorithm, each member but the last finds a later member.
fn furthest_in(order: [u32], links: Links) -> List<u32> {
  claim is_reached_by_each(result, links)

  var places = List.filled(links.count(), u32(0))
  for place, control in order { places[control] = u32(place) }

  var furthest = List.filled_by(links.count(), control => u32(control))
  prove every from in 0..links.count() { reaches(links, from, from) } by {
    trips.reaches_itself(links, from)
  }

  for from in order {
    invariant is_reached_by_each(furthest, links)

    for direction in Direction.all {
      invariant is_reached_by_each(furthest, links)

      to = links.target(from, direction) else continue
      proof trips.each_press_is_a_trip(links)
      prove reaches(links, from, press(links, from, direction))
      proof trips.trips_join(links, from, to, furthest[to])
      if places[furthest[to]] > places[furthest[from]] { furthest[from] = furthest[to] }
    }
  }

  furthest
}

spec fn is_reached_by_each(targets: [u32], links: Links) -> Bool {
  targets.size == links.count()
    and every from, to in targets { to < links.count() and reaches(links, from, to) }
}

// Sets `reached` to all that `start` reaches. It needn't go beyond a control that has a group.
fn search(
  links: Links,
  start: Size,
  group_of: [u32?],
  sets: [BitSet],
  edit reached: BitSet,
  edit pending: List<Size>,
) {
  proved require are_partly_of(group_of, sets, links), start < links.count()
  claim is_reach_of(reached, links, start)

  proof trips.reaches_itself(links, start)
  reached.clear()
  reached.add(start)
  pending.clear()
  pending.push(start)
  while pending.pop() is some(from) {
    invariant reached.has(start)
    invariant every at in pending { at < links.count() and reaches(links, start, at) }
    invariant every at in 0..links.count() {
      if reached.has(at) { reaches(links, start, at) }
    }

    invariant every at in 0..links.count() {
      every key: Direction {
        if reached.has(at) and not pending.has(at) { reached.has(press(links, at, key)) }
      }
    }

    prove every key: Direction { reaches(links, start, press(links, from, key)) } by {
      trips.reaches_onward(links, start, from, key)
    }

    if group_of[from] is some(group) {
      prove every at in 0..links.count() {
        every key: Direction {
          if reaches(links, from, at) {
            reaches(links, start, at) and reaches(links, from, press(links, at, key))
          }
        }
      } by {
        trips.trips_join(links, start, from, at)
        trips.reaches_onward(links, from, at, key)
      }

      proof trips.reaches_itself(links, from)
      reached.add_all(sets[group])
      continue
    }

    for direction in Direction.all {
      if links.target(from, direction) is some(to) and reached.add(to) { pending.push(to) }
    }
  }

  proof trips.trips_stay_in_set(links, reached, start)
}
