// Where the arrow keys can take you, and in how many presses.
import ./geometry { Direction }
import ./links { Links }
import ./trips { Trip, has_no_shortcut, is_closed, is_within, press, press_all, reaches }

// Marks all that can be reached from `start`. It doesn't search beyond a control that's marked
// already, so several calls with the same marks cost no more than one search of the screen.
pub fn mark_reached(links: Links, start: Size, edit is_marked: List<Bool>) {
  proved require is_closed(links, is_marked)
  claim is_closed(links, is_marked)
  claim every to in 0..links.count() {
    is_marked[to] == ((old is_marked)[to] or reaches(links, start, to))
  }

  is_marked[start] = true
  var pending: List<Size> = [start]
  while pending.pop() is some(from) {
    invariant every at in pending { at < links.count() and reaches(links, start, at) }
    invariant every at in 0..links.count() {
      if (old is_marked)[at] { is_marked[at] } else if is_marked[at] { reaches(links, start, at) }
    }

    invariant every at in 0..links.count() {
      every key: Direction {
        if is_marked[at] and not pending.has(at) { is_marked[press(links, at, key)] }
      }
    }

    prove every key: Direction { reaches(links, start, press(links, from, key)) } by {
      trips.reaches_onward(links, start, from, key)
    }

    for direction in Direction.all {
      if links.target(from, direction) is some(to) and not is_marked[to] {
        is_marked[to] = true
        pending.push(to)
      }
    }
  }

  proof trips.trips_stay_inside(links, is_marked, start)
}

// For each control, whether it can be reached from `start`.
pub fn reached_from(links: Links, start: Size) -> List<Bool> {
  claim is_closed(links, result)
  claim every to in 0..links.count() { result[to] == reaches(links, start, to) }

  var is_reached = List.filled(links.count(), false)
  mark_reached(links, start, edit is_reached)
  is_reached
}

// `answer` is the fewest presses that make this trip, or none if none do within the limit.
pub spec fn is_fewest(links: Links, from: Size, to: Size, limit: Size?, answer: Int?) -> Bool {
  match answer {
    some(fewest) => is_within(links, from, to, fewest)
      and not is_within(links, from, to, fewest - 1)
      and if limit is some(most) { fewest <= most }
    none => if limit is some(most) {
      not is_within(links, from, to, most)
    } else {
      not reaches(links, from, to)
    }
  }
}

// For each control, those that have an arrow to it.
pub type Sources { lists: List<List<Size>> }

pub spec fn Sources.are_of(self, links: Links) -> Bool { are_sources(links, @lists, links.count()) }

pub fn Sources.of(links: Links) -> Sources {
  claim result.are_of(links)

  var sources = List.filled(links.count(), List<Size>())
  for from in 0..links.count() {
    invariant are_sources(links, sources, from)

    for direction in Direction.all {
      if links.target(from, direction) is some(to) { sources[to].push(from) }
    }
  }

  Sources { lists: sources }
}

// How many arrows lead to this control.
pub fn Sources.count(self, control: Size) -> Size { @lists[control].size }

// Each source is real, and the arrows of the first `count` controls are all there.
spec fn are_sources(links: Links, sources: [List<Size>], count: Int) -> Bool {
  sources.size == links.count()
    and count <= links.count()
    and (every to, list in sources {
      every from in list {
        from < links.count() and any key: Direction { press(links, from, key) == to }
      }
    })
    and every from in 0..count {
      every key: Direction {
        if links.target(from, key) is some(to) { sources[to].has(from) }
      }
    }
}

// For each control, the fewest presses that get from there to `goal`, or none if no presses do.
// With a limit, it's also none if that takes more.
pub fn Sources.presses_to(self, links: Links, goal: Size, limit: Size? = none) -> List<Int?> {
  proved require @are_of(links)
  claim result.size == links.count()
  claim every from, answer in result { is_fewest(links, from, goal, limit, answer) }

  var presses = List<Int?>.filled(links.count(), none)
  presses[goal] = 0
  var frontier: List<Size> = [goal], count = 0
  while not frontier.is_empty() and count != limit {
    invariant presses.size == @lists.size and presses[goal] == 0
    invariant count >= 0 and if limit is some(most) { count <= most }
    invariant every at in frontier { at < presses.size and presses[at] == count }
    invariant every at, known in presses {
      if known is some(n) { 0 <= n <= count and is_within(links, at, goal, n) }
    }

    invariant every to, known in presses {
      if known is some(there) {
        frontier.has(to) or every from in @lists[to] {
          from < presses.size and presses[from] is some(here) and here <= there + 1
        }
      }
    }

    count += 1
    prove every to in frontier {
      every from in @lists[to] { is_within(links, from, goal, count) }
    } by {
      prove every key: Direction {
        if press(links, from, key) == to { is_within(links, from, goal, count) }
      } by {
        trips.within_one_earlier(links, from, key, goal, count)
      }
    }

    frontier = @press_once_earlier(frontier, count, edit presses)
  }

  prove every from in 0..links.count() {
    every trip: Trip {
      if press_all(links, from, trip.keys) == goal
          and (frontier.is_empty() or trip.keys.size <= count) {
        presses[from] is some(n) and n <= trip.keys.size
      }
    }
  } by {
    trips.no_keys_are_fewer_back(links, presses, trip.keys.size, from, trip.keys)
  }

  presses
}

// Gives `count` to the controls that have none yet and lead to the frontier, and returns them.
fn Sources.press_once_earlier(
  self,
  frontier: [Size],
  count: Int,
  edit presses: List<Int?>,
) -> List<Size> {
  claim presses.size == (old presses).size
  claim every at in result {
    at < presses.size and any to in frontier { to < @lists.size and @lists[to].has(at) }
  }

  claim every at, known in presses {
    if result.has(at) {
      (old presses)[at] is none and known == count
    } else {
      known == (old presses)[at]
    }
  }

  claim every to in frontier {
    to < @lists.size
      and every from in @lists[to] { from < presses.size and presses[from] is not none }
  }

  var found = List<Size>()
  for to in frontier {
    for from in @lists[to] {
      if presses[from] is none {
        presses[from] = count
        found.push(from)
      }
    }
  }

  found
}

// For each control, the fewest presses that get there from `start`, or none if no presses do. With
// a limit, it's also none if that takes more.
pub fn presses_from(links: Links, start: Size, limit: Size? = none) -> List<Int?> {
  claim result.size == links.count()
  claim every to, answer in result { is_fewest(links, start, to, limit, answer) }

  var presses = List<Int?>.filled(links.count(), none)
  presses[start] = 0
  var frontier: List<Size> = [start], count = 0
  while not frontier.is_empty() and count != limit {
    invariant if limit is some(most) { count <= most }
    invariant every at in frontier { at < presses.size and presses[at] == count }
    invariant every at, known in presses {
      if known is some(n) { n <= count and is_within(links, start, at, n) }
    }

    invariant every at in 0..presses.size {
      frontier.has(at) or has_no_shortcut(links, presses, at)
    }

    count += 1
    prove every at in frontier {
      every key: Direction { is_within(links, start, press(links, at, key), count) }
    } by {
      trips.within_one_more(links, start, at, key, count)
    }

    frontier = press_once_more(links, frontier, count, edit presses)
  }

  prove every trip: Trip {
    if frontier.is_empty() or trip.keys.size <= count {
      presses[press_all(links, start, trip.keys)] is some(n) and n <= trip.keys.size
    }
  } by {
    trips.no_keys_are_fewer(links, presses, start, trip.keys)
  }

  presses
}

// Gives `count` to the controls that are first reached from the frontier, and returns them.
fn press_once_more(
  links: Links,
  frontier: [Size],
  count: Int,
  edit presses: List<Int?>,
) -> List<Size> {
  require presses.size == links.count()
  claim presses.size == links.count()
  claim every at, known in presses {
    if result.has(at) {
      (old presses)[at] is none and known == count
    } else {
      known == (old presses)[at]
    }
  }

  claim every to in result {
    to < presses.size and any from in frontier {
      any key: Direction { press(links, from, key) == to }
    }
  }

  claim every from in frontier {
    from < presses.size and every key: Direction {
      presses[press(links, from, key)] is not none or press(links, from, key) == from
    }
  }

  var found = List<Size>()
  for from in frontier {
    for direction in Direction.all {
      if links.target(from, direction) is some(to) and presses[to] is none {
        presses[to] = count
        found.push(to)
      }
    }
  }

  found
}
