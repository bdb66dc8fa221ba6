// Measures how well links serve someone who has only the arrow keys.
import ./links { Links }
import ./routes { Sources, presses_from, reached_from }
import ./trips { is_connected, reaches }

// The keypress counts of some trips. A trip goes from one control to a different one.
pub data Tally { trips: Int = 0, presses: Int = 0, longest: Int = 0 }

fn Tally.add(edit self, presses: Int) {
  @trips += 1
  @presses += presses
  @longest = max(@longest, presses)
}

pub data Comparison {
  before: Tally = Tally {},
  after: Tally = Tally {},
  // Of the trips that were possible before, how many now take fewer presses, and how many more.
  shorter: Int = 0,
  longer: Int = 0,
}

pub fn compare(before: Links, after: Links) -> Comparison {
  var comparison = Comparison {}
  for from in 0..before.count() {
    presses_before = presses_from(before, from)
    presses_after = presses_from(after, from)
    for to in 0..before.count() {
      if to != from { comparison.add(presses_before[to], presses_after[to]) }
    }
  }

  comparison
}

fn Comparison.add(edit self, before: Int?, after: Int?) {
  if before is some(presses) { @before.add(presses) }
  if after is some(presses) { @after.add(presses) }
  if before is some(was) and after is some(now) {
    if now < was { @shorter += 1 }
    if now > was { @longer += 1 }
  }
}

// How a control is cut off from the main group: no trip leads to it, none leads back, or both.
pub type Trouble = no_way_in | no_way_back | isolated

pub data Stranded { control: Size, trouble: Trouble }

// The controls outside the main group.
pub fn stranded(links: Links) -> List<Stranded> {
  claim result.is_empty() == is_connected(links)
  claim links.count() == 0 or any hub in 0..links.count() { are_cut_off_from(links, hub, result) }

  if links.count() == 0 { return [] }
  hub = first_of_main_group(links)
  proof trips.one_hub_connects_all(links, hub)
  cut_off_from(links, hub)
}

// The main group is the largest whose members all reach each other. A tie goes to the group with
// the earliest control.
fn first_of_main_group(links: Links) -> Size {
  require links.count() > 0

  groups = links.graph().strongly_connected_components()
  groups.labels.find_max_by(group => groups.members(group).size) else panic("there's a control")
}

// The list has just the controls that lack a trip from `hub` or back to it, and says which they
// lack.
pub spec fn are_cut_off_from(links: Links, hub: Size, list: [Stranded]) -> Bool {
  (every found in list { is_true_of(links, hub, found) }) and every control in 0..links.count() {
    (reaches(links, hub, control) and reaches(links, control, hub))
      or any found in list { found.control == control }
  }
}

spec fn is_true_of(links: Links, hub: Size, found: Stranded) -> Bool {
  has_way_in = reaches(links, hub, found.control)
  has_way_back = reaches(links, found.control, hub)
  found.control < links.count() and match found.trouble {
    :no_way_in => has_way_back and not has_way_in
    :no_way_back => has_way_in and not has_way_back
    :isolated => not has_way_in and not has_way_back
  }
}

fn cut_off_from(links: Links, hub: Size) -> List<Stranded> {
  require hub < links.count()
  claim are_cut_off_from(links, hub, result)

  has_way_in = reached_from(links, hub)
  presses_back = Sources.of(links).presses_to(links, hub)

  var list = List<Stranded>()
  for control in 0..links.count() {
    trouble = trouble_with(has_way_in[control], presses_back[control] is not none) else continue
    list.push(Stranded { control, trouble })
  }

  list
}

table trouble_with(has_way_in: Bool, has_way_back: Bool) -> Trouble? {
  true  | true  => none
  false | true  => :no_way_in
  true  | false => :no_way_back
  false | false => :isolated
}
