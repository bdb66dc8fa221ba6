// Where the arrow keys can take you, and in how many presses.
import ./geometry { Direction }
import ./links { Links }
import ./trips { is_closed, press, reaches }

// Marks all that can be reached from `start`. It doesn't search beyond a control that's marked
// already, so several calls with the same marks cost no more than one search of the screen.
pub fn mark_reached(links: Links, start: Size, edit is_marked: List<Bool>) {
  proved require is_closed(links, is_marked)
  claim is_closed(links, is_marked)
  claim every to in 0..links.count() {
    is_marked[to] == ((old is_marked)[to] or reaches(links, start, to))
  }

  proof trips.reaches_itself(links, start)
  is_marked[start] = true
  var pending: List<Size> = [start]
  while pending.pop() is some(from) {
    invariant is_marked.size == links.count() and is_marked[start]
    invariant every at in pending { at < links.count() and reaches(links, start, at) }
    invariant every at in 0..links.count() {
      if (old is_marked)[at] { is_marked[at] } else if is_marked[at] { reaches(links, start, at) }
    }

    invariant every at in 0..links.count() {
      every key: Direction {
        if is_marked[at] and not pending.has(at) { is_marked[press(links, at, key)] }
      }
    }

    prove every key: Direction { reaches(links, start, press(links, from, key)) } by {
      trips.reaches_onward(links, start, from, key)
    }

    for direction in Direction.all {
      if links.target(from, direction) is some(to) and not is_marked[to] {
        is_marked[to] = true
        pending.push(to)
      }
    }
  }

  proof trips.trips_stay_inside(links, is_marked, start)
}

// For each control, whether it can be reached from `start`.
pub fn reached_from(links: Links, start: Size) -> List<Bool> {
  claim is_closed(links, result)
  claim every to in 0..links.count() { result[to] == reaches(links, start, to) }

  var is_reached = List.filled(links.count(), false)
  mark_reached(links, start, edit is_reached)
  is_reached
}

// For each control, the fewest presses that get there from `start`, or none if no presses do.
pub fn presses_from(links: Links, start: Size) -> List<Int?> {
  var presses = List<Int?>.filled(links.count(), none)
  presses[start] = 0
  var frontier: List<Size> = [start], count = 0
  while not frontier.is_empty() {
    count += 1
    frontier = press_once_more(links, frontier, count, edit presses)
  }

  presses
}

// Gives `count` to the controls that are first reached from the frontier, and returns them.
fn press_once_more(
  links: Links,
  frontier: [Size],
  count: Int,
  edit presses: List<Int?>,
) -> List<Size> {
  var found = List<Size>()
  for from in frontier {
    for direction in Direction.all {
      if links.target(from, direction) is some(to) and presses[to] is none {
        presses[to] = count
        found.push(to)
      }
    }
  }

  found
}
