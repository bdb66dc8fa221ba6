import ./links { Neighbors }
import ./model
import ./old_focus { old_links }
import ./screens { Tile, rect, rects_of, scattered_tiles, sign_in, thinned }

// Links among controls that stand in a row.
fn in_a_row(rows: [Neighbors]) -> Links {
  Links.checked(rows, List.filled_by(rows.size, at => rect(i32(at * 20), 0, 10, 10)))
}

test "a comparison counts the trips that are gained, and those that change length" {
  before = old_links(sign_in())
  after = before.changed(0, :down, 1)
  partial = Tally { trips: 4, presses: 4, longest: 1 }
  whole = Tally { trips: 6, presses: 8, longest: 2 }
  expect compare(before, after) == Comparison { before: partial, after: whole, longer: 1 }
  expect compare(after, before) == Comparison { before: whole, after: partial, shorter: 1 }
}

test "each kind of trouble is judged from the largest group" {
  links = in_a_row([
    Neighbors {},
    Neighbors { right: 2 },
    Neighbors { right: 3 },
    Neighbors { left: 2, right: 4 },
    Neighbors {},
  ])

  expect stranded(links) == [
    Stranded { control: 0, trouble: :isolated },
    Stranded { control: 1, trouble: :no_way_in },
    Stranded { control: 4, trouble: :no_way_back },
  ]
}

test "of two equal groups, the earlier is the main one" {
  expect stranded(in_a_row([Neighbors { right: 1 }, Neighbors {}]))
    == [Stranded { control: 1, trouble: :no_way_back }]
}

test "none is stranded exactly when every trip is possible" (tiles: List<Tile>) {
  links = old_links(rects_of(tiles))
  expect stranded(links).is_empty() == model.all_presses(links).all(row => not row.has(none))
}

test "the stranded controls are the model's, on screens that fall into many groups" {
  for seed in 0..500 {
    links = thinned(old_links(rects_of(scattered_tiles(u64(seed), seed % 12))), u64(seed))
    expect stranded(links) == model.stranded(links)
  }
}
