// A slow, plain account of trips, which shares no search with the program.
import ./links { Links }

// The fewest presses from each control to each other, by the Floyd-Warshall algorithm.
pub fn all_presses(links: Links) -> List<List<Int?>> {
  count = links.rows.size
  var presses = List.filled(count, List<Int?>.filled(count, none))
  for from, row in links.rows {
    for target in [row.up, row.down, row.left, row.right] {
      if target is some(to) { presses[from][to] = 1 }
    }

    presses[from][from] = 0
  }

  for via in 0..count {
    for from in 0..count {
      first = presses[from][via] else continue
      for to in 0..count {
        second = presses[via][to] else continue
        if presses[from][to] is some(known) and known <= first + second { continue }
        presses[from][to] = first + second
      }
    }
  }

  presses
}
