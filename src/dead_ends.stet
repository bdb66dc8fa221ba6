// Remembers the searches for a bypass that failed, so that later trials needn't repeat them.
//
// A *dead end* of an arrow is a set of controls, including the arrow's own, that no other arrow
// leads out of. If the arrow's target is outside it, no change that leads inside it is safe.
import bitset { BitSet }
import ./geometry { Direction }
import ./links { Links }

pub data DeadEnd { from: Size, direction: Direction, inside: BitSet }

pub spec fn DeadEnd.holds_under(self, links: Links) -> Bool {
  @inside.has(@from) and every at in 0..links.count() {
    if @inside.has(at) { not @leaks_at(at, links) }
  }
}

// An arrow of this control leads out, and it isn't the one whose dead end this is.
pub spec fn DeadEnd.leaks_at(self, control: Size, links: Links) -> Bool {
  control < links.count() and any key: Direction {
    links.target(control, key) is some(to)
      and not @inside.has(to)
      and not (control == @from and key == @direction)
  }
}

fn DeadEnd.has_leak(self, control: Size, links: Links) -> Bool {
  require control < links.count()
  claim result == @leaks_at(control, links)

  for key in Direction.all {
    if control == @from and key == @direction { continue }
    if links.target(control, key) is some(to) and not @inside.has(to) { return true }
  }

  false
}

// `leaks` has the controls at which the dead end doesn't hold under the base links.
data Known { dead_end: DeadEnd, leaks: List<Size> }

spec fn Known.is_true_of(self, base: Links, from: Size, direction: Direction) -> Bool {
  @dead_end.from == from
    and @dead_end.direction == direction
    and @dead_end.inside.has(from)
    and every at in 0..base.count() {
      if @dead_end.inside.has(at) and @dead_end.leaks_at(at, base) { @leaks.has(at) }
    }
}

// A trial's links are mostly the same as `base`, so a dead end only has to be checked again at its
// leaks, and where the two differ.
pub type DeadEnds {
  base: Links,
  touched: BitSet,  // The controls whose arrows may differ from `base` in the present trial.
  latest: List<[Known?; 4]>,  // By control, and then by direction.
}
  claim @latest.size == @base.count() and every from, row in @latest {
    every key: Direction {
      if row[Int(key)] is some(known) { known.is_true_of(@base, from, key) }
    }
  }

// Each control that isn't touched has the same arrows under these links as under the base.
pub spec fn DeadEnds.follows(self, links: Links) -> Bool {
  links.count() == @base.count()
    and every at, row in links.rows { @touched.has(at) or row == @base.rows[at] }
}

pub fn DeadEnds.new(take base: Links) -> DeadEnds {
  claim result.follows(base)

  latest = List<[Known?; 4]>.filled(base.count(), [none, none, none, none])
  DeadEnds { base, touched: BitSet(), latest }
}

// Turns to another trial's links.
pub fn DeadEnds.follow(edit self, links: Links) {
  require links.count() == @base.count()
  claim @follows(links)

  @touched.clear()
  for at, row in links.rows {
    if row != @base.rows[at] { @touched.add(at) }
  }
}

// Notes that an arrow of this control has changed.
pub fn DeadEnds.touch(edit self, control: Size) { @touched.add(control) }

fn DeadEnds.touched_in(self, dead_end: DeadEnd) -> List<Size> {
  claim every at: Size {
    result.has(at) == (@touched.has(at) and dead_end.inside.has(at))
  }

  if not @touched.has_any(dead_end.inside) { return [] }

  var both = copy @touched
  both.retain_all(dead_end.inside)
  both.list()
}

pub fn DeadEnds.add(edit self, links: Links, take dead_end: DeadEnd) {
  proved require @follows(links), dead_end.holds_under(links)
  claim @follows(links)

  (from, direction) = (dead_end.from, dead_end.direction)
  leaks = @touched_in(dead_end).filter(at => dead_end.has_leak(at, @base))
  @latest[from][Int(direction)] = Known { dead_end, leaks }
}

// The dead end that was last found for this arrow, if it holds under these links too.
pub fn DeadEnds.get(self, links: Links, from: Size, direction: Direction) -> read DeadEnd? {
  from self
  proved require @follows(links)
  claim if result is some(dead_end) {
    dead_end.from == from and dead_end.direction == direction and dead_end.holds_under(links)
  }

  Known { dead_end, leaks } = try @latest[from][Int(direction)]
  if leaks.any(at => dead_end.has_leak(at, links)) { return none }
  if @touched_in(dead_end).any(at => dead_end.has_leak(at, links)) { return none }
  dead_end
}
