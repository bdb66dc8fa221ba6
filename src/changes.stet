// Finds the best change to make to one control's arrows.
//
// A change is *useful* if it leads to a control that couldn't be reached from there before. It's
// *safe* if the arrow's former target can still be reached afterward, for then every trip that used
// that arrow has a detour.
import ./geometry { Direction, Rect, lies_toward }
import ./links { Links }
import ./old_focus { OldFocus, Score }
import ./routes { mark_reached, reached_from }

// `cost` is how much worse the old module scores `to` than the target that it replaces.
pub data Change { from: Size, direction: Direction, to: Size, score: Score, cost: Int }

// Of two changes that cost the same, the shorter jump is better.
pub fn is_cheaper(a: Change, b: Change) -> Bool {
  (a.cost, a.score, a.from) < (b.cost, b.score, b.from)
}

// The useful changes to one arrow, cheapest first. `is_reached` is what `from` reaches already.
pub fn useful_changes(
  rects: [Rect],
  links: Links,
  from: Size,
  direction: Direction,
  is_reached: [Bool],
) -> List<Change> {
  var targets = List<Size>()
  for to, rect in rects {
    if not is_reached[to] and lies_toward(rects[from], direction, rect) { targets.push(to) }
  }

  if targets.is_empty() { return [] }

  present = present_score(rects, links, from, direction)
  scores = OldFocus.scores(rects[from], direction, targets.map(to => rects[to]))
  changes = List.filled_by(targets.size, at => Change {
    from,
    direction,
    to: targets[at],
    score: scores[at],
    cost: scores[at] - present,
  })

  changes.sorted_by(change => change.cost)
}

fn present_score(rects: [Rect], links: Links, from: Size, direction: Direction) -> Score {
  to = links.target(from, direction) else return 0
  OldFocus.scores(rects[from], direction, [rects[to]])[0]
}

// The first of these changes to one arrow that's safe.
fn first_safe(links: Links, from: Size, direction: Direction, changes: [Change]) -> Change? {
  if changes.is_empty() { return none }
  former = links.target(from, direction) else return changes[0]
  without_arrow = links.changed(from, direction, none)

  // What an unsafe change marks doesn't lead to the former target, so later searches can skip it.
  var is_marked = reached_from(without_arrow, from)
  for change in changes {
    mark_reached(without_arrow, change.to, edit is_marked)
    if is_marked[former] { return change }
  }

  none
}

// The cheapest change to any of this control's arrows that's both useful and safe.
pub fn best_change(rects: [Rect], links: Links, from: Size) -> Change? {
  is_reached = reached_from(links, from)
  var best: Change? = none
  for direction in Direction.all {
    useful = useful_changes(rects, links, from, direction, is_reached)
    change = first_safe(links, from, direction, useful) else continue
    if best is some(earlier) and not is_cheaper(change, earlier) { continue }
    best = change
  }

  best
}
