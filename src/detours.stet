// Ends detours. A changed link is a *detour* if its old target is now more than `limit` presses
// from its control.
//
// `pinned` has the old links with the pins in, so a pinned arrow never counts as changed.
import ./bypasses { with_safe_change }
import ./changes { Change, is_allowed, is_cheaper, priced }
import ./geometry { Direction, Rect, lies_toward }
import ./links { Links }
import ./pins { Pins, obeys_pins }
import ./routes { Sources, presses_from }
import ./trips { Trip, is_within, keeps_trips, press, press_all, same_but_for }

// The limit, which comes from README.md. Tests pass lower ones, so that small screens have detours.
pub const most_presses = 10

pub type Limit = Size where it >= 1

spec fn is_too_far(pinned: Links, links: Links, from: Size, key: Direction, limit: Int) -> Bool {
  from < pinned.count()
    and pinned.target(from, key) is some(goal)
    and not is_within(links, from, goal, limit)
}

spec fn is_new_detour(
  pinned: Links,
  before: Links,
  after: Links,
  from: Size,
  key: Direction,
  limit: Int,
) -> Bool {
  is_too_far(pinned, after, from, key, limit) and not is_too_far(pinned, before, from, key, limit)
}

pub spec fn has_no_detour(pinned: Links, links: Links, limit: Int) -> Bool {
  opaque
  every from in 0..pinned.count() {
    every key: Direction { not is_too_far(pinned, links, from, key, limit) }
  }
}

pub spec fn makes_no_detour(pinned: Links, before: Links, after: Links, limit: Int) -> Bool {
  opaque
  every from in 0..pinned.count() {
    every key: Direction { not is_new_detour(pinned, before, after, from, key, limit) }
  }
}

pub fn with_detours_ended(
  rects: [Rect],
  pins: Pins,
  pinned: Links,
  chosen: Links,
  limit: Limit,
) -> Links {
  proved require pinned.count() == rects.size, chosen.point_true(rects), obeys_pins(chosen, pins)
  claim if succeeds { result.point_true(rects) and obeys_pins(result, pins) }
  claim if succeeds {
    keeps_trips(chosen, result) and makes_no_detour(pinned, chosen, result, limit)
  }

  claim if succeeds and has_no_detour(pinned, chosen, limit) { result == chosen }
  claim if succeeds and chosen == pinned { result == chosen }

  var links = chosen
  for (from, direction) in chosen.differences_from(pinned) {
    invariant links.point_true(rects) and obeys_pins(links, pins)
    invariant keeps_trips(chosen, links) and makes_no_detour(pinned, chosen, links, limit)

    if not is_detour(pinned, links, from, direction, limit) { continue }
    goal = pinned.target(from, direction) else panic("a detour has an old target")

    sources = Sources.of(links)
    for change in shortcuts(rects, pins, links, sources, from, goal, limit) {
      changed = with_safe_change(links, change.from, change.direction, change.to) else continue
      if makes_a_detour(pinned, links, sources, changed, change.from, change.direction, limit) {
        continue
      }

      links = changed
      break
    }
  }

  links
}

fn is_detour(pinned: Links, links: Links, from: Size, direction: Direction, limit: Limit) -> Bool {
  require pinned.count() == links.count()
  claim result == is_too_far(pinned, links, from, direction, limit)

  goal = pinned.target(from, direction) else return false
  prove press_all(links, from, Trip { keys: [direction] }.keys) == press(links, from, direction)
  links.target(from, direction) != goal and presses_from(links, from, limit)[goal] is none
}

// The changes that would bring `goal` within `limit` presses of `origin`, cheapest first. Some that
// would lose a trip are left out.
//
// Such a trip has to use the new link. The part after it can't come back to that arrow, or `goal`
// would be near enough already. So the present links give the length of both parts.
fn shortcuts(
  rects: [Rect],
  pins: Pins,
  links: Links,
  sources: Sources,
  origin: Size,
  goal: Size,
  limit: Limit,
) -> List<Change> {
  proved require links.count() == rects.size, sources.are_of(links)
  claim if succeeds {
    every change in result {
      is_allowed(rects, pins, change.from, change.direction, change.to)
    }
  }

  var near_goal = List<(Size, Int)>()
  for to, presses in sources.presses_to(links, goal, limit - 1) {
    if presses is some(rest) { near_goal.push((to, rest)) }
  }

  var changes = List<Change>()
  for from, presses in presses_from(links, origin, limit - 1) {
    invariant every change in changes {
      is_allowed(rects, pins, change.from, change.direction, change.to)
    }

    so_far = presses else continue
    for direction in Direction.all {
      if pins.has((from, direction)) { continue }

      // Changing the only link to a control would lose a trip. That rules out most of a pile.
      if links.target(from, direction) is some(former) and sources.count(former) == 1 { continue }

      var targets = List<Size>()
      for (to, rest) in near_goal {
        invariant every target in targets {
          target < rects.size and lies_toward(rects[from], direction, rects[target])
        }

        if so_far + 1 + rest <= limit and lies_toward(rects[from], direction, rects[to]) {
          targets.push(to)
        }
      }

      changes.extend(priced(rects, links, from, direction, targets))
    }
  }

  changes.sort_with(is_cheaper)
  changes
}

// `changed` differs from `links` in just this arrow of `control`. So a new detour can only come of
// a trip that was within the limit by way of that arrow.
fn makes_a_detour(
  pinned: Links,
  links: Links,
  sources: Sources,
  changed: Links,
  control: Size,
  arrow: Direction,
  limit: Limit,
) -> Bool {
  proved require pinned.count() == links.count(), sources.are_of(links)
  proved require same_but_for(links, changed, control, arrow)
  claim result or makes_no_detour(pinned, links, changed, limit)

  former = links.target(control, arrow) else control  // An arrow with no link stays put.
  onward = presses_from(links, former, limit - 1)
  for from, presses in sources.presses_to(links, control, limit - 1) {
    prove every key: Direction {
      if is_new_detour(pinned, links, changed, from, key, limit) {
        presses is some(so_far)
          and pinned.target(from, key) is some(goal)
          and onward[goal] is some(rest)
          and so_far + 1 + rest <= limit
      }
    } by {
      trips.change_spares_trips(links, changed, control, arrow, from, presses else limit, limit)
    }

    so_far = presses else continue
    for direction in Direction.all {
      goal = pinned.target(from, direction) else continue
      rest = onward[goal] else continue
      if so_far + 1 + rest <= limit and is_detour(pinned, changed, from, direction, limit) {
        return true
      }
    }
  }

  false
}
