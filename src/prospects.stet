// Tells which controls might have a change to offer, without asking each one.
//
// Asking a control takes several searches of the screen, and the rewiring may try thousands of
// risky changes to the same links. So this does the searches once, and allows for what a trial has
// changed. changes.stet says what makes a change useful and safe.
import bitset { BitSet }
import graph { Graph }
import ./geometry { Direction, Rect, lies_toward }
import ./links { Links }
import ./pins { Pins }

data Arrow {
  from: Size,
  direction: Direction,
  ahead: BitSet,    // The controls that lie this way.
  detours: BitSet,  // The controls from which its target can be reached without it.
}

pub type Prospects { links: Links, arrows: List<Arrow> }

pub fn Prospects.of(rects: [Rect], pins: Pins, links: Links) -> Prospects {
  backward = links.graph().reversed()
  var arrows = List<Arrow>()
  for from, here in rects {
    for direction in Direction.all {
      if pins.has((from, direction)) { continue }
      ahead = set_where(rects.size, to => lies_toward(here, direction, rects[to]))
      if ahead.is_empty() { continue }
      detours = detours_around(links, backward, from, direction)
      arrows.push(Arrow { from, direction, ahead, detours })
    }
  }

  Prospects { links, arrows }
}

fn set_where(count: Size, is_member: fn(Size) -> Bool) -> BitSet {
  var members = BitSet()
  for control in 0..count {
    if is_member(control) { members.add(control) }
  }

  members
}

fn detours_around(links: Links, backward: Graph, from: Size, direction: Direction) -> BitSet {
  target = links.target(from, direction) else from  // An arrow with no link stays put.

  // The graph can't tell apart two arrows with the same ends, but each is a detour for the other.
  has_twin = Direction.all.count(key => links.target(from, key) == target) > 1

  // allow(slow-guard): the list of starts has one item.
  is_detour =
    backward.reached_along([target], (to, source) => has_twin or to != target or source != from)

  set_where(links.count(), control => is_detour[control])
}

// In order, every control that has a useful, safe change under these links, and perhaps some that
// don't. The closer `trial` is to the links that were searched, the fewer of those there are.
pub fn Prospects.under(self, trial: Links) -> List<Size> {
  require trial.count() == @links.count()

  var new_targets = List<Size>()
  for arrow in @arrows {
    if @is_changed(arrow, trial) and trial.target(arrow.from, arrow.direction) is some(to) {
      new_targets.push(to)
    }
  }

  reached = reached_from_each(trial)
  var controls = List<Size>()
  for arrow in @arrows {
    if reached[arrow.from].has_all(arrow.ahead) { continue }
    var useful = copy arrow.ahead
    useful.remove_all(reached[arrow.from])

    // A detour starts at the arrow's own control or at its next target. Either it was there
    // already, or it takes some new links, and the part after the last of them was there already.
    might_be_safe = @is_changed(arrow, trial)
      or arrow.detours.has(arrow.from)
      or arrow.detours.has_any(useful)
      or new_targets.any(to => arrow.detours.has(to))

    if might_be_safe { controls.push(arrow.from) }
  }

  controls.dedup()
  controls
}

fn Prospects.is_changed(self, arrow: Arrow, trial: Links) -> Bool {
  trial.target(arrow.from, arrow.direction) != @links.target(arrow.from, arrow.direction)
}

// For each control, all that can be reached from it.
fn reached_from_each(links: Links) -> List<Frozen<BitSet>> {
  arrows = links.graph()
  groups = arrows.strongly_connected_components()

  // A group comes after all the others that it reaches.
  var by_group = List<Frozen<BitSet>>()
  for group in 0..groups.count {
    var reached = BitSet()
    for member in groups.members(group) {
      reached.add(member)
      for to in arrows.successors(member) {
        if groups.labels[to] != group { reached.add_all(by_group[groups.labels[to]]) }
      }
    }

    by_group.push(Frozen.of(reached))
  }

  groups.labels.map(group => by_group[group])
}
