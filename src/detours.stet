// Ends detours. A changed link is a *detour* if its old target is now more than `limit` presses
// from its control.
//
// `start` has the old links with the pins in, so a pinned arrow never counts as changed.
import ./changes { Change, is_cheaper, priced }
import ./geometry { Direction, Rect, lies_toward }
import ./links { Links }
import ./pins { Pins, obeys_pins }
import ./routes { Sources, presses_from, reached_from }
import ./trips { is_within, keeps_trips }

// The limit, which comes from NOTES.md. Tests pass lower ones, so that small screens have detours.
pub const most_presses = 10

pub type Limit = Int where it >= 1

pub fn with_detours_ended(
  rects: [Rect],
  pins: Pins,
  start: Links,
  chosen: Links,
  limit: Limit,
) -> Links {
  require start.count() == chosen.count()

  var links = chosen
  for (from, direction) in chosen.differences_from(start) {
    if not is_detour(start, links, from, direction, limit) { continue }
    goal = start.target(from, direction) else panic("a detour has an old target")

    sources = Sources.of(links)
    for change in shortcuts(rects, pins, links, sources, from, goal, limit) {
      links = with_harmless_change(start, links, sources, change, limit) else continue
      break
    }
  }

  links
}

fn is_detour(start: Links, links: Links, from: Size, direction: Direction, limit: Limit) -> Bool {
  goal = start.target(from, direction) else return false
  links.target(from, direction) != goal and presses_from(links, from, limit)[goal] is none
}

// The changes that would bring `goal` within `limit` presses of `origin`, cheapest first. Some that
// would lose a trip are left out.
//
// Such a trip has to use the new link. The part after it can't come back to that arrow, or `goal`
// would be near enough already. So the present links give the length of both parts.
fn shortcuts(
  rects: [Rect],
  pins: Pins,
  links: Links,
  sources: Sources,
  origin: Size,
  goal: Size,
  limit: Limit,
) -> List<Change> {
  var near_goal = List<(Size, Int)>()
  for to, presses in sources.presses_to(goal, limit - 1) {
    if presses is some(after) { near_goal.push((to, after)) }
  }

  var changes = List<Change>()
  for from, presses in presses_from(links, origin, limit - 1) {
    before = presses else continue
    for direction in Direction.all {
      if pins.has((from, direction)) { continue }

      // Changing the only link to a control would lose a trip. On a pile, most arrows are like
      // that.
      if links.target(from, direction) is some(former) and sources.count(former) == 1 { continue }

      var targets = List<Size>()
      for (to, after) in near_goal {
        if before + 1 + after <= limit and lies_toward(rects[from], direction, rects[to]) {
          targets.push(to)
        }
      }

      changes.extend(priced(rects, links, from, direction, targets))
    }
  }

  changes.sort_with(is_cheaper)
  changes
}

// The links with this change made, or none if it would lose a trip or make a new detour.
fn with_harmless_change(
  start: Links,
  links: Links,
  sources: Sources,
  change: Change,
  limit: Limit,
) -> Links? {
  // With no link, it stays put.
  former = links.target(change.from, change.direction) else change.from
  trial = (copy links).changed(change.from, change.direction, change.to)

  // A new detour can only come of a trip that was within the limit by way of this arrow.
  onward = presses_from(links, former, limit - 1)
  for from, presses in sources.presses_to(change.from, limit - 1) {
    before = presses else continue
    for direction in Direction.all {
      goal = start.target(from, direction) else continue
      after = onward[goal] else continue
      if before + 1 + after <= limit and is_detour(start, trial, from, direction, limit) {
        return none
      }
    }
  }

  if reached_from(trial, change.from)[former] { trial } else { none }
}
