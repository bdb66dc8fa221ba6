// Where each arrow key leads from each control. Controls are numbered from 0.
import graph { Graph }
import ./geometry { Direction, Rect, lies_toward }

// The control that each key moves to. With none, the focus stays where it is.
pub data Neighbors { up: Size? = none, down: Size? = none, left: Size? = none, right: Size? = none }

pub fn Neighbors.toward(self, direction: Direction) -> Size? {
  match direction {
    :up => @up
    :down => @down
    :left => @left
    :right => @right
  }
}

fn Neighbors.set(edit self, direction: Direction, to: Size?) {
  match direction {
    :up => @up = to
    :down => @down = to
    :left => @left = to
    :right => @right = to
  }
}

// How many of these controls' arrows lead to `to`.
pub spec fn arrows_to(rows: [Neighbors], to: Size) -> Int { rows.sum(row => row.count_to(to)) }

pub spec fn Neighbors.count_to(self, to: Size) -> Int {
  (if @up == to { 1 } else { 0 })
    + (if @down == to { 1 } else { 0 })
    + (if @left == to { 1 } else { 0 })
    + (if @right == to { 1 } else { 0 })
}

pub type Links { pub readonly rows: List<Neighbors> }
  // Every link leads to a control that exists.
  claim every row in @rows {
    every direction: Direction {
      if row.toward(direction) is some(to) { to < @rows.size }
    }
  }

// The number of controls.
pub fn Links.count(self) -> Size { @rows.size }

pub fn Links.target(self, from: Size, direction: Direction) -> Size? {
  require from < @rows.size
  claim never panics

  @rows[from].toward(direction)
}

// An edge for each arrow that has a link.
pub fn Links.graph(self) -> Graph {
  Graph.of(@rows, (edges, row) => {
    for direction in Direction.all {
      if row.toward(direction) is some(to) { edges.add(to) }
    }
  })
}

// The same links, but for one arrow.
pub fn Links.changed(take self, from: Size, direction: Direction, to: Size?) -> Links {
  require from < @rows.size
  require if to is some(control) { control < @rows.size }
  claim never panics

  var rows = @rows
  rows[from].set(direction, to)
  Links { rows }
}

// The arrows that lead elsewhere in `other`, by control and then up, down, left, right.
pub fn Links.differences_from(self, other: Links) -> List<(Size, Direction)> {
  require other.count() == @count()
  claim every (from, _) in result { from < @count() }
  claim every from in 0..@count() {
    every key: Direction {
      result.has((from, key)) == (@target(from, key) != other.target(from, key))
    }
  }

  claim every later in 0..result.size {
    every earlier in 0..later { result[earlier].0 <= result[later].0 }
  }

  var arrows = List<(Size, Direction)>()
  for from in 0..@count() {
    invariant every (at, key) in arrows { at < from and @target(at, key) != other.target(at, key) }

    for direction in Direction.all {
      if @target(from, direction) != other.target(from, direction) {
        arrows.push((from, direction))
      }
    }
  }

  arrows
}

// Every arrow leads to one of `rects`, which lies in that arrow's direction.
pub spec fn Links.point_true(self, rects: [Rect]) -> Bool {
  @count() == rects.size and every from in 0..@count() {
    every direction: Direction {
      if @target(from, direction) is some(to) { lies_toward(rects[from], direction, rects[to]) }
    }
  }
}

pub data WrongLink { from: Size, direction: Direction }

// Checks links that come from outside.
pub fn Links.checked(rows: [Neighbors], rects: [Rect]) -> Links {
  require rows.size == rects.size
  claim if succeeds { result.point_true(rects) and result.rows == rows }
  claim if fails {
    any from in 0..rows.size {
      any direction: Direction {
        rows[from].toward(direction) is some(to)
          and not (to < rects.size and lies_toward(rects[from], direction, rects[to]))
      }
    }
  }

  for from, row in rows {
    for direction in Direction.all {
      to = row.toward(direction) else continue
      if to >= rects.size or not lies_toward(rects[from], direction, rects[to]) {
        fail WrongLink { from, direction }
      }
    }
  }

  Links { rows }
}
