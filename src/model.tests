// A slow, plain account of trips, which shares no search with the program.
import ./links { Links }
import ./survey { Stranded, Trouble }

// The fewest presses from each control to each other, by the Floyd-Warshall algorithm.
pub fn all_presses(links: Links) -> List<List<Int?>> {
  count = links.rows.size
  var presses = List.filled(count, List<Int?>.filled(count, none))
  for from, row in links.rows {
    for target in [row.up, row.down, row.left, row.right] {
      if target is some(to) { presses[from][to] = 1 }
    }

    presses[from][from] = 0
  }

  for via in 0..count {
    for from in 0..count {
      first = presses[from][via] else continue
      for to in 0..count {
        second = presses[via][to] else continue
        if presses[from][to] is some(known) and known <= first + second { continue }
        presses[from][to] = first + second
      }
    }
  }

  presses
}

// The controls outside the largest group. Of equal groups, the one with the earliest control wins.
pub fn stranded(links: Links) -> List<Stranded> {
  is_trip = all_presses(links).map(row => row.map(presses => presses is not none))
  var hub = 0, largest = 0
  for control in 0..is_trip.size {
    var size = 0
    for other in 0..is_trip.size {
      if is_trip[control][other] and is_trip[other][control] { size += 1 }
    }

    if size > largest {
      hub = control
      largest = size
    }
  }

  var list = List<Stranded>()
  for control in 0..is_trip.size {
    trouble: Trouble = match (is_trip[hub][control], is_trip[control][hub]) {
      (true, true) => continue
      (true, false) => :no_way_back
      (false, true) => :no_way_in
      (false, false) => :isolated
    }

    list.push(Stranded { control, trouble })
  }

  list
}
