// Works out all that each control reaches, in little more than one search of the screen.
//
// Controls that reach each other form a *group*, and reach the same controls. The graph library's
// groups aren't proved, so they only set the order of the work. A bad order would only cost time.
import bitset { BitSet }
import graph { Components }
import ./geometry { Direction }
import ./links { Links }
import ./trips { press, reaches }

// The set has just the controls that `from` reaches.
pub spec fn is_reach_of(set: BitSet, links: Links, from: Size) -> Bool {
  every to in 0..links.count() { set.has(to) == reaches(links, from, to) }
}

// Each control's group, and for each group, all that its members reach.
pub data Groups { group_of: List<u32>, sets: List<BitSet> }

pub spec fn Groups.are_of(self, links: Links) -> Bool {
  @group_of.size == links.count() and every from, group in @group_of {
    group < @sets.size and is_reach_of(@sets[group], links, from)
  }
}

// The same, while some controls have no group yet.
spec fn are_partly_of(group_of: [u32?], sets: [BitSet], links: Links) -> Bool {
  group_of.size == links.count() and every from, known in group_of {
    if known is some(group) { group < sets.size and is_reach_of(sets[group], links, from) }
  }
}

pub fn Groups.of(links: Links) -> Groups {
  claim result.are_of(links)

  // A group comes after all the others that it reaches, so no search has to go beyond its own.
  hints = links.graph().strongly_connected_components()
  leads_back_to = furthest_in(hints, links)
  var group_of = List<u32?>.filled(links.count(), none), sets = List<BitSet>()
  var pending = List<Size>()  // Shared by the searches, for speed.
  for hinted in 0..hints.count {
    invariant are_partly_of(group_of, sets, links)

    for control in reverse hints.members(hinted) {
      // This control reaches the other, so they're in one group if the other reaches it too.
      other = leads_back_to[control]
      if group_of[other] is some(group) and sets[group].has(control) {
        proof trips.both_reach_the_same(links, control, other)
        group_of[control] = group
        continue
      }

      reached = search(links, control, group_of, sets, edit pending)
      group_of[control] = u32(sets.size)
      sets.push(reached)
    }
  }

  Groups { group_of: group_of.map(group => group else panic("the hints have every control")), sets }
}

// For each control, one that it reaches and that's as late in the order as one pass can find.
//
// The library lists a group backward from how a depth-first search enters it. So, as in Tarjan's
// algorithm, each member but the last finds a later member.
fn furthest_in(hints: Components, links: Links) -> List<u32> {
  claim is_reached_by_each(result, links)

  var places = List.filled(links.count(), u32(0))
  for place, control in hints.order { places[control] = u32(place) }

  var furthest = List.filled_by(links.count(), control => u32(control))
  for from in hints.order {
    invariant is_reached_by_each(furthest, links)

    if hints.members(hints.labels[from]).size == 1 { continue }
    for direction in Direction.all {
      to = links.target(from, direction) else continue
      proof trips.each_press_is_a_trip(links)
      proof trips.trips_join(links, from, to, furthest[to])
      if places[furthest[to]] > places[furthest[from]] { furthest[from] = furthest[to] }
    }
  }

  furthest
}

spec fn is_reached_by_each(targets: [u32], links: Links) -> Bool {
  targets.size == links.count()
    and every from, to in targets { to < links.count() and reaches(links, from, to) }
}

// All that `start` reaches. It needn't go beyond a control that has a group.
fn search(
  links: Links,
  start: Size,
  group_of: [u32?],
  sets: [BitSet],
  edit pending: List<Size>,
) -> BitSet {
  proved require are_partly_of(group_of, sets, links), start < links.count()
  claim is_reach_of(result, links, start)

  var reached = BitSet.of([start])
  pending.clear()
  pending.push(start)
  while pending.pop() is some(from) {
    invariant every at in pending { at < links.count() and reached.has(at) }
    invariant every at in 0..links.count() {
      if reached.has(at) {
        reaches(links, start, at) and (pending.has(at) or stays_in(reached, links, at))
      }
    }

    // What a target reaches is reached from the start too, and nothing leads out of it.
    prove every key: Direction { leads_on(links, start, press(links, from, key)) } by {
      trips.reaches_onward(links, start, from, key)
      reached_controls_lead_on(links, start, press(links, from, key))
    }

    for done, direction in Direction.all {
      invariant every key in Direction.all[..done] { reached.has(press(links, from, key)) }
      invariant reached.has(start) and reached.has(from)
      invariant every at in pending { at < links.count() and reached.has(at) }
      invariant every at in 0..links.count() {
        if reached.has(at) {
          reaches(links, start, at)
            and (at == from or pending.has(at) or stays_in(reached, links, at))
        }
      }

      to = links.target(from, direction) else continue
      if reached.has(to) { continue }

      if group_of[to] is some(group) {
        reached.add_all(sets[group])
      } else {
        reached.add(to)
        pending.push(to)
      }
    }
  }

  proof trips.trips_stay_in_set(links, reached, start)
  reached
}

spec fn stays_in(set: BitSet, links: Links, control: Size) -> Bool {
  every key: Direction { set.has(press(links, control, key)) }
}

spec fn leads_on(links: Links, start: Size, via: Size) -> Bool {
  reaches(links, via, via) and every at in 0..links.count() {
    if reaches(links, via, at) {
      reaches(links, start, at)
        and every key: Direction { reaches(links, via, press(links, at, key)) }
    }
  }
}

proof fn reached_controls_lead_on(links: Links, start: Size, via: Size) {
  require reaches(links, start, via)
  claim leads_on(links, start, via)

  trips.reaches_itself(links, via)
  prove every at in 0..links.count() {
    every key: Direction {
      if reaches(links, via, at) {
        reaches(links, start, at) and reaches(links, via, press(links, at, key))
      }
    }
  } by {
    trips.trips_join(links, start, via, at)
    trips.reaches_onward(links, via, at, key)
  }
}
