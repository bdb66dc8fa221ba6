// Measures how well links serve someone who has only the arrow keys.
import graph { Graph }
import ./geometry { Direction }
import ./links { Links }
import ./routes { presses_from }

// The keypress counts of some trips. A trip goes from one control to a different one.
pub data Tally { trips: Int = 0, presses: Int = 0, longest: Int = 0 }

fn Tally.add(edit self, presses: Int) {
  @trips += 1
  @presses += presses
  @longest = max(@longest, presses)
}

pub data Comparison {
  before: Tally = Tally {},
  after: Tally = Tally {},
  // Of the trips that were possible before, how many now take fewer presses, and how many more.
  shorter: Int = 0,
  longer: Int = 0,
}

pub fn compare(before: Links, after: Links) -> Comparison {
  var comparison = Comparison {}
  for from in 0..before.count() {
    presses_before = presses_from(before, from)
    presses_after = presses_from(after, from)
    for to in 0..before.count() {
      if to != from { comparison.add(presses_before[to], presses_after[to]) }
    }
  }

  comparison
}

fn Comparison.add(edit self, before: Int?, after: Int?) {
  if before is some(presses) { @before.add(presses) }
  if after is some(presses) { @after.add(presses) }
  if before is some(was) and after is some(now) {
    if now < was { @shorter += 1 }
    if now > was { @longer += 1 }
  }
}

// How a control is cut off from the main group: no trip leads to it, none leads back, or both.
pub type Trouble = no_way_in | no_way_back | isolated

pub data Stranded { control: Size, trouble: Trouble }

// The controls outside the main group, which is the largest whose members all reach each other. A
// tie goes to the group with the earliest control.
pub fn stranded(links: Links) -> List<Stranded> {
  arrows = Graph.of(links.rows, (edges, row) => {
    for direction in Direction.all {
      if row.toward(direction) is some(to) { edges.add(to) }
    }
  })

  groups = arrows.strongly_connected_components()
  hub = groups.labels.find_max_by(group => groups.members(group).size) else return []
  has_way_in = arrows.reached([hub])
  has_way_back = arrows.reversed().reached([hub])

  var found = List<Stranded>()
  for control in 0..links.count() {
    trouble = trouble_with(has_way_in[control], has_way_back[control]) else continue
    found.push(Stranded { control, trouble })
  }

  found
}

table trouble_with(has_way_in: Bool, has_way_back: Bool) -> Trouble? {
  true  | true  => none
  false | true  => :no_way_in
  true  | false => :no_way_back
  false | false => :isolated
}
