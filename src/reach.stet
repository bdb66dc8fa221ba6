// Keeps track of all that each control reaches while safe changes are made, so that asking takes no
// search. changes.stet says what makes a change safe.
import bitset { BitSet }
import ./changes { Change, is_safe }
import ./geometry { Direction }
import ./links { Links, Neighbors, arrows_to }
import ./proofs/safety
import ./routes { Sources }
import ./trips { press, reaches }

pub type Reach {
  pub readonly links: Links,
  groups: List<Size>,  // Each control's group, whose members all reach the same controls.
  sets: List<BitSet>,  // For each group, those controls.
  ways_in: List<Int>,  // For each control, how many arrows lead to it.
}
  claim are_ways_in(@ways_in, @links.rows)
  claim @groups.size == @links.count() and every from, group in @groups {
    group < @sets.size and is_reach_of(@sets[group], @links, from)
  }

// The set has just the controls that `from` reaches.
pub spec fn is_reach_of(set: BitSet, links: Links, from: Size) -> Bool {
  every to in 0..links.count() { set.has(to) == reaches(links, from, to) }
}

pub fn Reach.reached_from(self, from: Size) -> read BitSet {
  require from < @links.count()
  claim is_reach_of(result, @links, from)

  @sets[@groups[from]]
}

// Whether just one arrow leads to this control.
pub fn Reach.has_one_way_in(self, control: Size) -> Bool {
  require control < @links.count()
  claim result == (arrows_to(@links.rows, control) == 1)

  @ways_in[control] == 1
}

spec fn are_ways_in(ways_in: [Int], rows: [Neighbors]) -> Bool {
  ways_in.size == rows.size and every to, count in ways_in { count == arrows_to(rows, to) }
}

fn count_ways_in(links: Links) -> List<Int> {
  claim are_ways_in(result, links.rows)

  var ways_in = List.filled(links.count(), 0)
  for from, row in links.rows {
    invariant ways_in.size == links.count()
    invariant every to, count in ways_in { count == arrows_to(links.rows[..from], to) }

    for direction in Direction.all {
      if row.toward(direction) is some(to) { ways_in[to] += 1 }
    }
  }

  ways_in
}

// The controls that have been put in groups so far.
spec fn are_grouped(links: Links, groups: [Size?], sets: [BitSet]) -> Bool {
  groups.size == links.count() and every from, known in groups {
    if known is some(group) { group < sets.size and is_reach_of(sets[group], links, from) }
  }
}

pub fn Reach.of(take links: Links) -> Reach {
  claim result.links == links

  // Any order would give the right answer. In this one, a group comes after all the others that it
  // reaches, so no search has to go beyond its own group.
  order = links.graph().strongly_connected_components().order
  sources = Sources.of(links)
  var groups = List<Size?>.filled(links.count(), none), sets = List<BitSet>()
  for control in order {
    invariant are_grouped(links, groups, sets)

    if groups[control] is not none { continue }
    sets.push(search_from(links, control, groups, sets))
    add_last_group(links, sources, control, edit groups, sets)
  }

  Reach {
    ways_in: count_ways_in(links),
    links,
    groups: groups.map(group => group else panic("the order has every control")),
    sets,
  }
}

// All that `start` reaches. There's no need to search beyond a control that has a group.
fn search_from(links: Links, start: Size, groups: [Size?], sets: [BitSet]) -> BitSet {
  proved require are_grouped(links, groups, sets), start < links.count()
  claim is_reach_of(result, links, start)

  proof trips.reaches_itself(links, start)
  var reached = BitSet.of([start]), pending: List<Size> = [start]
  while pending.pop() is some(from) {
    invariant reached.has(start)
    invariant every at in pending { at < links.count() and reaches(links, start, at) }
    invariant every at in 0..links.count() {
      if reached.has(at) { reaches(links, start, at) }
    }

    invariant every at in 0..links.count() {
      every key: Direction {
        if reached.has(at) and not pending.has(at) { reached.has(press(links, at, key)) }
      }
    }

    prove every key: Direction { reaches(links, start, press(links, from, key)) } by {
      trips.reaches_onward(links, start, from, key)
    }

    if groups[from] is some(group) {
      prove every at in 0..links.count() {
        every key: Direction {
          if reaches(links, from, at) {
            reaches(links, start, at) and reaches(links, from, press(links, at, key))
          }
        }
      } by {
        trips.trips_join(links, start, from, at)
        trips.reaches_onward(links, from, at, key)
      }

      proof trips.reaches_itself(links, from)
      reached.add_all(sets[group])
      continue
    }

    for direction in Direction.all {
      if links.target(from, direction) is some(to) and reached.add(to) { pending.push(to) }
    }
  }

  proof trips.trips_stay_in_set(links, reached, start)
  reached
}

// The last set is what `first` reaches. Its group is the controls in that set that lead back to it.
fn add_last_group(
  links: Links,
  sources: Sources,
  first: Size,
  edit groups: List<Size?>,
  sets: [BitSet],
) {
  proved require sources.are_of(links), are_grouped(links, groups, sets), first < links.count()
  proved require sets.size > 0 and is_reach_of(sets[sets.size - 1], links, first)
  claim are_grouped(links, groups, sets)

  group = sets.size - 1
  groups[first] = group
  proof trips.reaches_itself(links, first)
  var pending: List<Size> = [first]
  while pending.pop() is some(to) {
    invariant are_grouped(links, groups, sets)
    invariant every at in pending { at < links.count() and reaches(links, at, first) }

    for from in sources.of_control(to) {
      invariant are_grouped(links, groups, sets)
      invariant every at in pending { at < links.count() and reaches(links, at, first) }

      if groups[from] is not none or not sets[group].has(from) { continue }
      prove reaches(links, from, to) by { trips.each_press_is_a_trip(links) }
      prove reaches(links, from, first) by { trips.trips_join(links, from, to, first) }
      prove every other in 0..links.count() {
        reaches(links, from, other) == reaches(links, first, other)
      } by {
        trips.trips_join(links, from, first, other)
        trips.trips_join(links, first, from, other)
      }

      groups[from] = group
      pending.push(from)
    }
  }
}

// A safe change loses no trip, and whoever reaches its control gains all that its target reaches.
pub fn Reach.make(edit self, change: Change) {
  proved require change.to < @links.count()
  proved require is_safe(@links, change.from, change.direction, change.to)
  claim @links == (old @links).changed(change.from, change.direction, change.to)

  proof safety.safe_change_adds_trips(@links, change.from, change.direction, change.to)
  prove every from in 0..@links.count() {
    every to in 0..@links.count() {
      if reaches(@links, from, change.to) and reaches(@links, change.to, to) {
        reaches(@links, from, to)
      }
    }
  } by {
    trips.trips_join(@links, from, change.to, to)
  }

  gained = copy @reached_from(change.to)
  for at, edit set in @sets {
    invariant @sets.size == (old @sets).size
    invariant every group, now in @sets {
      was = (old @sets)[group]
      every to in 0..@links.count() {
        now.has(to)
          == (was.has(to)
            or (group < at and was.has(change.from) and not was.has(change.to) and gained.has(to)))
      }
    }

    if set.has(change.from) and not set.has(change.to) { set.add_all(gained) }
  }

  if @links.target(change.from, change.direction) is some(former) { @ways_in[former] -= 1 }
  @ways_in[change.to] += 1
  @links = @links.changed(change.from, change.direction, change.to)
}
