// Saves asking each of a stack of controls for its best change.
//
// *Twins* have the same rectangle, the same links and the same arrows pinned. None lies in a
// direction from another, so the same changes are useful to each, at the same cost. They only
// differ in that a change isn't safe for a twin whose own arrow is needed for the bypass. No bypass
// needs a twin that has no way in, so that one's best change is the best for all that aren't on its
// bypass.
import ./changes { Change, best_change }
import ./geometry { Rect }
import ./links { Links, Neighbors }
import ./pins { Pins }

data Answer { change: Change?, bypass: List<Int> }

// The first twin to be asked may be the only one, so an answer is sought when a second is.
type Knowledge = asked_once | answer(Answer) | all_have_a_way_in

// What's known under one set of links. Make a new one when they change.
pub type Twins { known: Map<(Rect, Neighbors, [Bool; 4]), Knowledge> }

pub fn Twins.new() -> Twins { Twins { known: Map() } }

pub type Offer = same_as_twin(Change?) | unknown

// What `best_change` would give for this control, if a twin can tell.
pub fn Twins.offer(edit self, rects: [Rect], pins: Pins, links: Links, from: Size) -> Offer {
  key = (rects[from], links.rows[from], pinned_arrows(pins, from))
  edit known = @known.get(key) else {
    @known[key] = :asked_once
    return :unknown
  }

  if known is :asked_once { known = ask_twin(rects, pins, links, from) }
  :answer(answer) = known else return :unknown
  if answer.bypass.has(from) { return :unknown }
  :same_as_twin(answer.change.map(change => Change { ..change, from }))
}

fn pinned_arrows(pins: Pins, control: Size) -> [Bool; 4] {
  [
    pins.has((control, :up)),
    pins.has((control, :down)),
    pins.has((control, :left)),
    pins.has((control, :right)),
  ]
}

fn twin_with_no_way_in(rects: [Rect], pins: Pins, links: Links, control: Size) -> Size? {
  sources = links.graph().reversed()
  for other, row in links.rows {
    is_twin = rects[other] == rects[control]
      and row == links.rows[control]
      and pinned_arrows(pins, other) == pinned_arrows(pins, control)
    if is_twin and sources.successors(other).is_empty() { return other }
  }

  none
}

fn ask_twin(rects: [Rect], pins: Pins, links: Links, from: Size) -> Knowledge {
  twin = twin_with_no_way_in(rects, pins, links, from) else return :all_have_a_way_in
  change = best_change(rects, pins, links, twin)
  :answer(Answer { change, bypass: change.map(best => bypass_after(links, best)) else [] })
}

// The controls on a trip to the arrow's former target, once this safe change is made.
fn bypass_after(links: Links, change: Change) -> List<Int> {
  former = links.target(change.from, change.direction) else return []
  after = links.changed(change.from, change.direction, change.to).graph()
  after.shortest_path(change.from, at => at == former) else panic("a safe change has a bypass")
}
