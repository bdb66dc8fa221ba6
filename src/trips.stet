// What it means to get from one control to another. Only claims and proofs use this module.
import bitset { BitSet }
import ./geometry { Direction }
import ./links { Links }

// Where the focus is after one key is pressed.
pub spec fn press(links: Links, from: Size, key: Direction) -> Size {
  if from < links.count() { links.target(from, key) else from } else { from }
}

// Where the focus is after these keys are pressed in turn.
pub spec fn press_all(links: Links, from: Size, keys: [Direction]) -> Size {
  claim if from < links.count() { result < links.count() }

  last = keys.last() else return from
  press(links, press_all(links, from, keys[..keys.size - 1]), last)
}

pub spec data Trip { keys: List<Direction> }

// Some keys take the focus from one control to the other.
pub spec fn reaches(links: Links, from: Size, to: Size) -> Bool {
  opaque
  any trip: Trip { press_all(links, from, trip.keys) == to }
}

// The trip can be made in this many presses, or fewer.
pub spec fn is_within(links: Links, from: Size, to: Size, presses: Int) -> Bool {
  any trip: Trip {
    trip.keys.size <= presses and press_all(links, from, trip.keys) == to
  }
}

pub proof fn reaches_by(links: Links, from: Size, trip: Trip) {
  claim reaches(links, from, press_all(links, from, trip.keys))
}

pub proof fn reaches_itself(links: Links, control: Size) { claim reaches(links, control, control) }

pub proof fn reaches_onward(links: Links, from: Size, via: Size, key: Direction) {
  claim if reaches(links, from, via) { reaches(links, from, press(links, via, key)) }

  prove every trip: Trip {
    if press_all(links, from, trip.keys) == via { reaches(links, from, press(links, via, key)) }
  } by {
    reaches_by(links, from, Trip { keys: trip.keys + [key] })
  }
}

// No key leads from a marked control to an unmarked one.
pub spec fn is_closed(links: Links, is_marked: [Bool]) -> Bool {
  is_marked.size == links.count() and every from in 0..links.count() {
    every key: Direction {
      if is_marked[from] { is_marked[press(links, from, key)] }
    }
  }
}

pub proof fn trips_stay_inside(links: Links, is_marked: [Bool], from: Size) {
  require is_closed(links, is_marked), from < links.count(), is_marked[from]
  claim every to in 0..links.count() {
    if reaches(links, from, to) { is_marked[to] }
  }

  prove every trip: Trip { is_marked[press_all(links, from, trip.keys)] }
}

// The same, for a set of controls.
pub spec fn is_closed_set(links: Links, inside: BitSet) -> Bool {
  every from in 0..links.count() {
    every key: Direction {
      if inside.has(from) { inside.has(press(links, from, key)) }
    }
  }
}

pub proof fn trips_stay_in_set(links: Links, inside: BitSet, from: Size) {
  require is_closed_set(links, inside), from < links.count(), inside.has(from)
  claim every to in 0..links.count() {
    if reaches(links, from, to) { inside.has(to) }
  }

  prove every trip: Trip { inside.has(press_all(links, from, trip.keys)) }
}

// Whoever could get from one control to another still can.
pub spec fn keeps_trips(before: Links, after: Links) -> Bool {
  after.count() == before.count() and every from in 0..before.count() {
    every to in 0..before.count() {
      if reaches(before, from, to) { reaches(after, from, to) }
    }
  }
}

// Every control can be reached from every other.
pub spec fn is_connected(links: Links) -> Bool {
  every from in 0..links.count() {
    every to in 0..links.count() { reaches(links, from, to) }
  }
}

proof fn reaches_onward_by(links: Links, from: Size, via: Size, keys: [Direction]) {
  require reaches(links, from, via)
  claim reaches(links, from, press_all(links, via, keys))

  if keys.last() is some(last) {
    earlier = keys[..keys.size - 1]
    reaches_onward_by(links, from, via, earlier)
    reaches_onward(links, from, press_all(links, via, earlier), last)
  }
}

pub proof fn trips_join(links: Links, from: Size, via: Size, to: Size) {
  claim if reaches(links, from, via) and reaches(links, via, to) { reaches(links, from, to) }

  if reaches(links, from, via) {
    prove every trip: Trip { reaches(links, from, press_all(links, via, trip.keys)) } by {
      reaches_onward_by(links, from, via, trip.keys)
    }
  }
}

pub proof fn all_trips_join(links: Links) {
  claim every from in 0..links.count() {
    every via in 0..links.count() {
      every to in 0..links.count() {
        if reaches(links, from, via) and reaches(links, via, to) { reaches(links, from, to) }
      }
    }
  } by {
    trips_join(links, from, via, to)
  }
}

pub proof fn both_reach_the_same(links: Links, first: Size, second: Size) {
  require reaches(links, first, second), reaches(links, second, first)
  claim every to in 0..links.count() {
    reaches(links, first, to) == reaches(links, second, to)
  } by {
    trips_join(links, first, second, to)
    trips_join(links, second, first, to)  // And the other way round.
  }
}

pub proof fn one_hub_connects_all(links: Links, hub: Size) {
  claim if every at in 0..links.count() { reaches(links, hub, at) and reaches(links, at, hub) } {
    is_connected(links)
  }

  prove every from in 0..links.count() {
    every to in 0..links.count() {
      if reaches(links, from, hub) and reaches(links, hub, to) { reaches(links, from, to) }
    }
  } by {
    trips_join(links, from, hub, to)
  }
}

// The two have the same links, except perhaps for this arrow.
pub spec fn same_but_for(before: Links, after: Links, control: Size, arrow: Direction) -> Bool {
  after.count() == before.count() and every from in 0..before.count() {
    every key: Direction {
      if from != control or key != arrow { after.target(from, key) == before.target(from, key) }
    }
  }
}

// Each single press in `before` has a *bypass*: some trip in `after` that ends at the same control.
pub spec fn has_bypasses(before: Links, after: Links) -> Bool {
  after.count() == before.count() and every from in 0..before.count() {
    every key: Direction { reaches(after, from, press(before, from, key)) }
  }
}

proof fn keys_take_bypasses(before: Links, after: Links, from: Size, keys: [Direction]) {
  require has_bypasses(before, after), from < before.count()
  claim reaches(after, from, press_all(before, from, keys))

  reaches_itself(after, from)
  if keys.last() is some(last) {
    earlier = keys[..keys.size - 1]
    via = press_all(before, from, earlier)
    keys_take_bypasses(before, after, from, earlier)
    trips_join(after, from, via, press(before, via, last))
  }
}

pub proof fn bypasses_keep_trips(before: Links, after: Links) {
  require has_bypasses(before, after)
  claim keeps_trips(before, after)

  prove every from in 0..before.count() {
    every trip: Trip { reaches(after, from, press_all(before, from, trip.keys)) }
  } by {
    keys_take_bypasses(before, after, from, trip.keys)
  }
}

pub proof fn each_press_is_a_trip(links: Links) {
  claim has_bypasses(links, links)

  prove every from in 0..links.count() {
    every key: Direction { reaches(links, from, press(links, from, key)) }
  } by {
    reaches_onward(links, from, from, key)
  }
}

// A change to one arrow loses no trip if there's a bypass to that arrow's former target.
pub proof fn bypass_keeps_trips(before: Links, after: Links, control: Size, arrow: Direction) {
  require same_but_for(before, after, control, arrow)
  claim if reaches(after, control, press(before, control, arrow)) { keeps_trips(before, after) }

  each_press_is_a_trip(after)
  if reaches(after, control, press(before, control, arrow)) { bypasses_keep_trips(before, after) }
}

pub proof fn within_one_more(links: Links, from: Size, via: Size, key: Direction, presses: Int) {
  claim if is_within(links, from, via, presses - 1) {
    is_within(links, from, press(links, via, key), presses)
  }

  prove every trip: Trip {
    press_all(links, from, Trip { keys: trip.keys + [key] }.keys)
      == press(links, press_all(links, from, trip.keys), key)
  }
}

proof fn first_key_comes_first(links: Links, from: Size, key: Direction, keys: [Direction]) {
  claim press_all(links, from, [key] + keys) == press_all(links, press(links, from, key), keys)

  if keys.size > 0 {
    first_key_comes_first(links, from, key, keys[..keys.size - 1])
  }
}

pub proof fn within_one_earlier(links: Links, from: Size, key: Direction, to: Size, presses: Int) {
  claim if is_within(links, press(links, from, key), to, presses - 1) {
    is_within(links, from, to, presses)
  }

  prove every trip: Trip {
    press_all(links, from, Trip { keys: [key] + trip.keys }.keys)
      == press_all(links, press(links, from, key), trip.keys)
  } by {
    first_key_comes_first(links, from, key, trip.keys)
  }
}

// If this control has a count, so has each of its targets, and that's at most one more.
pub spec fn has_no_shortcut(links: Links, presses: [Int?], from: Size) -> Bool {
  presses.size == links.count() and from < links.count() and every key: Direction {
    if presses[from] is some(here) {
      presses[press(links, from, key)] is some(there) and there <= here + 1
    }
  }
}

pub proof fn no_keys_are_fewer(links: Links, presses: [Int?], start: Size, keys: [Direction]) {
  require start < links.count(), presses.size == links.count(), presses[start] == 0
  require every from in 0..links.count() {
    has_no_shortcut(links, presses, from) or (presses[from] is some(count) and count >= keys.size)
  }

  claim presses[press_all(links, start, keys)] is some(count) and count <= keys.size

  if keys.size > 0 {
    no_keys_are_fewer(links, presses, start, keys[..keys.size - 1])
  }
}

// `presses` counts the way to some goal. A control that leads to one that's fewer than `limit`
// presses from it has a count too, and that's at most one more.
spec fn counts_back(links: Links, presses: [Int?], limit: Int) -> Bool {
  presses.size == links.count() and every from in 0..links.count() {
    every key: Direction {
      if presses[press(links, from, key)] is some(there) and there < limit {
        presses[from] is some(here) and here <= there + 1
      }
    }
  }
}

pub proof fn no_keys_are_fewer_back(
  links: Links,
  presses: [Int?],
  limit: Int,
  from: Size,
  keys: [Direction],
) {
  require counts_back(links, presses, limit), from < links.count()
  claim if presses[press_all(links, from, keys)] is some(rest) and keys.size + rest <= limit {
    presses[from] is some(count) and count <= keys.size + rest
  }

  if keys.size > 0 {
    no_keys_are_fewer_back(links, presses, limit, from, keys[..keys.size - 1])
  }
}

// If a change to one arrow sends these keys elsewhere, they used to go by way of it. It takes at
// least `nearest` of them to get to that arrow, which leaves the rest to go on from its target.
proof fn keys_pass_by(
  before: Links,
  after: Links,
  control: Size,
  arrow: Direction,
  from: Size,
  keys: [Direction],
  nearest: Int,
) {
  require same_but_for(before, after, control, arrow), from < before.count()
  require not is_within(before, from, control, nearest - 1)
  claim press_all(after, from, keys) == press_all(before, from, keys)
    or is_within(
      before,
      press(before, control, arrow),
      press_all(before, from, keys),
      keys.size - nearest - 1,
    )

  if keys.last() is some(last) {
    earlier = Trip { keys: keys[..keys.size - 1] }
    former = press(before, control, arrow)
    keys_pass_by(before, after, control, arrow, from, earlier.keys, nearest)
    prove press_all(before, former, Trip { keys: [] }.keys) == former
    within_one_more(
      before,
      former,
      press_all(before, from, earlier.keys),
      last,
      keys.size - nearest - 1,
    )
  }
}

// So a trip that's within the limit stays so, unless there was time to make it by way of that
// arrow.
pub proof fn change_spares_trips(
  before: Links,
  after: Links,
  control: Size,
  arrow: Direction,
  from: Size,
  nearest: Int,
  limit: Int,
) {
  require same_but_for(before, after, control, arrow), from < before.count()
  require not is_within(before, from, control, nearest - 1)
  claim every to in 0..before.count() {
    if is_within(before, from, to, limit) {
      is_within(after, from, to, limit)
        or is_within(before, press(before, control, arrow), to, limit - nearest - 1)
    }
  }

  prove every trip: Trip {
    to = press_all(before, from, trip.keys)
    press_all(after, from, trip.keys) == to
      or is_within(before, press(before, control, arrow), to, trip.keys.size - nearest - 1)
  } by {
    keys_pass_by(before, after, control, arrow, from, trip.keys, nearest)
  }
}
