// Keeps track of all that each control reaches as the links change, so that asking takes no search.
import bitset { BitSet }
import ./changes { Change, is_safe }
import ./geometry { Direction }
import ./groups { Groups, is_reach_of }
import ./links { Links, Neighbors, arrows_to }
import ./proofs/safety
import ./trips { reaches }

pub type Reach {
  pub readonly links: Links,
  groups: Groups,
  ways_in: List<Int>,  // For each control, how many arrows lead to it.
}
  claim @groups.are_of(@links)
  claim are_ways_in(@ways_in, @links.rows)

spec fn are_ways_in(ways_in: [Int], rows: [Neighbors]) -> Bool {
  ways_in.size == rows.size and every to, count in ways_in { count == arrows_to(rows, to) }
}

pub fn Reach.of(links: Links) -> Reach {
  claim result.links == links

  var ways_in = List.filled(links.count(), 0)
  for from, row in links.rows {
    invariant every to, count in ways_in { count == arrows_to(links.rows[..from], to) }

    for direction in Direction.all {
      if row.toward(direction) is some(to) { ways_in[to] += 1 }
    }
  }

  Reach { links, groups: Groups.of(links), ways_in }
}

pub fn Reach.reached_from(self, from: Size) -> read BitSet {
  require from < @links.count()
  claim is_reach_of(result, @links, from)

  @groups.sets[@groups.group_of[from]]
}

// Whether just one arrow leads to this control.
pub fn Reach.has_one_way_in(self, control: Size) -> Bool {
  require control < @links.count()
  claim result == (arrows_to(@links.rows, control) == 1)

  @ways_in[control] == 1
}

// Any change may lose trips, so this works the groups out again.
pub fn Reach.changed(self, from: Size, direction: Direction, to: Size) -> Reach {
  require from < @links.count(), to < @links.count()
  claim result.links == @links.changed(from, direction, to)

  var ways_in = @ways_in
  move_way_in(edit ways_in, @links, from, direction, to)
  links = (copy @links).changed(from, direction, to)
  Reach { groups: Groups.of(links), links, ways_in }
}

// A safe change loses none, and whoever reaches its control gains all that its target reaches.
pub fn Reach.make_safe(edit self, change: Change) {
  proved require change.to < @links.count()
  proved require is_safe(@links, change.from, change.direction, change.to)
  claim @links == (old @links).changed(change.from, change.direction, change.to)

  proof safety.safe_change_adds_trips(@links, change.from, change.direction, change.to)
  proof trips.all_trips_join(@links)
  gained = only_in(@reached_from(change.to), @reached_from(change.from))
  add_to_sets(edit @groups.sets, change.from, change.to, gained)
  move_way_in(edit @ways_in, @links, change.from, change.direction, change.to)
  @links = @links.changed(change.from, change.direction, change.to)
}

// The set is built anew, since it's then no longer than it has to be, and so is quick to add.
fn only_in(set: BitSet, other: BitSet) -> BitSet {
  claim every at: Size { result.has(at) == (set.has(at) and not other.has(at)) }

  var rest = copy set
  rest.remove_all(other)
  BitSet.of(rest.list())
}

// Adds `gained` to each set that has `from` and lacks `to`.
fn add_to_sets(edit sets: [BitSet], from: Size, to: Size, gained: BitSet) {
  claim sets.size == (old sets).size and every group, was in old sets {
    every at: Size {
      sets[group].has(at) == (was.has(at) or (was.has(from) and not was.has(to) and gained.has(at)))
    }
  }

  for edit set in sets {
    if set.has(from) and not set.has(to) { set.add_all(gained) }
  }
}

// Counts this arrow as leading to `to`, in place of its target under `links`.
fn move_way_in(edit ways_in: List<Int>, links: Links, from: Size, direction: Direction, to: Size) {
  proved require are_ways_in(ways_in, links.rows), from < links.count(), to < links.count()
  claim are_ways_in(ways_in, links.changed(from, direction, to).rows)

  if links.target(from, direction) is some(former) { ways_in[former] -= 1 }
  ways_in[to] += 1
}
