import ./model
import ./old_focus { old_links }
import ./pins { with_pins }
import ./rewire { rewire }
import ./screens { piled_rects, random_pins, rect, stacked_rects }

type Link = (Size, Direction, Size)

fn Links.plus(self, added: [Link]) -> Links {
  var links = self
  for (from, direction, to) in added { links = links.changed(from, direction, to) }
  links
}

// Eight controls with just these links. Return links don't depend on where the controls are.
fn linked(links: [Link]) -> Links { old_links(List.filled(8, rect(0, 0, 1, 1))).plus(links) }

fn listed(wanted: ReturnLinks) -> List<Link> {
  wanted.map(((from, direction), to) => (from, direction, to))
}

fn wanted_for(pinned: Links, changes: [Link], pins: Pins = Pins()) -> List<Link> {
  listed(return_links(pins, pinned, pinned.plus(changes)))
}

test "each change asks for the opposite arrow of its new target, and no other link does" {
  changes: List<Link> = [(0, :up, 4), (0, :down, 3), (0, :left, 2), (1, :right, 5)]
  expect wanted_for(linked([(6, :right, 7), (5, :left, 6)]), changes)
    == [(4, :down, 0), (3, :up, 0), (2, :right, 0), (5, :left, 1)]
}

test "an arrow that's pinned or changed doesn't become a return link" {
  expect wanted_for(linked([]), [(0, :right, 1)], Pins.of_pairs([((1, :left), none)])).is_empty()
  expect wanted_for(linked([]), [(0, :right, 1), (1, :left, 2)]) == [(2, :right, 1)]
}

test "the first change to want an arrow gets it, even if it leads back to that control already" {
  pinned = linked([(2, :left, each(0, 1, 3))])
  expect wanted_for(pinned, [(0, :right, 2), (1, :right, 2)]) == [(2, :left, 0)]
}

// Of the return links that these changes ask for, just those in `made` are made.
fn expect_made(pinned: [Link], changes: [Link], made: [Link]) {
  one_way = linked(pinned).plus(changes)
  expect with_return_links(Pins(), linked(pinned), one_way) == one_way.plus(made)
}

test "a return link replaces an old link only if that has a bypass" {
  expect_made([(1, :left, 2), (0, :left, 2)], [(0, :right, 1)], [(1, :left, 0)])
  expect_made([(1, :left, 2)], [(0, :right, 1)], [])
}

test "a return link that's left out doesn't hold up the rest, or pass its arrow on" {
  expect_made([(1, :left, 2)], [(0, :right, 1), (3, :down, 4)], [(4, :up, 3)])
  expect_made([(1, :left, 2), (3, :up, 2)], [(0, :right, 1), (3, :right, 1)], [])
}

test "of two return links that can't both be made, the earlier change's is" {
  // 1 and 2 lead to each other, and theirs are the only ways to 4.
  pinned: List<Link> = [(1, :down, 2), (2, :up, 1), (1, :left, 4), (2, :left, 4)]
  expect_made(pinned, [(0, :right, 2), (3, :right, 1)], [(2, :left, 0)])
}

test "a return link that was passed over is made once a later one gives it a bypass" {
  // The bypass from 1 to 2 goes by 4 and 3. Nothing makes up for 6's link to 7.
  pinned: List<Link> = [(1, :left, 2), (1, :down, 4), (3, :up, 2), (6, :left, 7)]
  changes: List<Link> = [(0, :right, 1), (3, :right, 4), (5, :right, 6)]
  expect_made(pinned, changes, [(1, :left, 0), (4, :left, 3)])
}

test "two return links that each need the other are both made" {
  // 1 and 2 lead to each other. Their return links swap the ways to 4 and 5.
  pinned: List<Link> = [
    (1, :down, 2),
    (2, :up, 1),
    (1, :left, 4),
    (2, :left, 5),
    (0, :up, 5),
    (3, :up, 4),
  ]
  expect_made(pinned, [(0, :right, 1)], [])
  expect_made(pinned, [(3, :right, 2)], [])
  expect_made(pinned, [(0, :right, 1), (3, :right, 2)], [(1, :left, 0), (2, :left, 3)])
}

test "return links are the model's, and so are those that are made" {
  var found = 0, left_out = 0
  for seed in 0..800 {
    for rects in [piled_rects(u64(seed), seed % 11), stacked_rects(u64(seed), seed % 11)] {
      before = old_links(rects)
      pins = if seed % 3 == 0 { random_pins(rects, before, u64(seed)) } else { Pins() }
      pinned = with_pins(before, pins)
      one_way = rewire(rects, pins, pinned)
      wanted = model.return_links(pins, before, one_way)
      expect listed(return_links(pins, pinned, one_way)) == wanted
      if wanted.size > 1 { found += 1 }

      links = with_return_links(pins, pinned, one_way)
      expect not model.loses_a_trip(one_way, links)
      if model.loses_a_trip(before, one_way) { continue }  // These pins would be refused.
      expect links == model.two_way(pins, before, one_way)
      if links != one_way.plus(wanted) { left_out += 1 }
    }
  }

  expect found >= 200 and left_out >= 50  // Otherwise these screens would test very little.
}
