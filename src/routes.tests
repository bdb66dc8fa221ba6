import ./model
import ./old_focus { old_links }
import ./screens { Tile, rects_of, sign_in }

test "a stranded control has no count" {
  links = old_links(sign_in())
  expect presses_from(links, 0) == [0, none, 1]
  expect presses_from(links, 1) == [1, 0, 1]
}

test "the searches agree with the model" (tiles: List<Tile>) {
  links = old_links(rects_of(tiles))
  all_presses = model.all_presses(links)
  for start, expected in all_presses {
    expect presses_from(links, start) == expected
    expect reached_from(links, start) == expected.map(count => count is not none)
    expect Sources.of(links).presses_to(links, start) == all_presses.map(row => row[start])
  }
}

test "a search with a limit finds just the trips that are within it" (tiles: List<Tile>) {
  links = old_links(rects_of(tiles))
  limit = each(0..4)
  within = model.all_presses(links).map(row => row.map(presses => {
    if presses is some(count) and count <= limit { presses } else { none }
  }))

  for control, expected in within {
    expect presses_from(links, control, limit) == expected
    expect Sources.of(links).presses_to(links, control, limit) == within.map(row => row[control])
  }
}

test "marks add up over several searches" (tiles: [Tile; 6]) {
  links = old_links(rects_of(tiles))
  expected = model.all_presses(links)
  var is_marked = reached_from(links, 0)
  mark_reached(links, 1, edit is_marked)
  for to, mark in is_marked {
    expect mark == (expected[0][to] is not none or expected[1][to] is not none)
  }
}
