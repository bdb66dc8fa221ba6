import ./geometry { Direction }
import ./model
import ./old_focus { old_links }
import ./pins { with_pins }
import ./rewire { rewire }
import ./screens { piled_rects, random_pins, rect, stacked_rects }

type Link = (Size, Direction, Size)

fn Links.plus(self, added: [Link]) -> Links {
  var links = self
  for (from, direction, to) in added { links = links.changed(from, direction, to) }
  links
}

// Eight controls with just these links. Return links don't depend on where the controls are.
fn linked(links: [Link]) -> Links { old_links(List.filled(8, rect(0, 0, 1, 1))).plus(links) }

fn listed(wanted: Pins) -> List<Link> {
  wanted.map(((from, direction), to) => (from, direction, to else panic("it leads back")))
}

fn wanted_for(start: Links, changes: [Link], pins: Pins = Pins()) -> List<Link> {
  listed(return_links(pins, start, start.plus(changes)))
}

test "each change asks for the opposite arrow of its new target, and no other link does" {
  changes: List<Link> = [(0, :up, 4), (0, :down, 3), (0, :left, 2), (1, :right, 5)]
  expect wanted_for(linked([(6, :right, 7), (5, :left, 6)]), changes)
    == [(4, :down, 0), (3, :up, 0), (2, :right, 0), (5, :left, 1)]
}

test "an arrow that's pinned or changed is left alone" {
  expect wanted_for(linked([]), [(0, :right, 1)], Pins.of_pairs([((1, :left), none)])).is_empty()
  expect wanted_for(linked([]), [(0, :right, 1), (1, :left, 2)]) == [(2, :right, 1)]
}

test "the first change gets an arrow, even if that leads back to it already" {
  start = linked([(2, :left, each(0, 1, 3))])
  expect wanted_for(start, [(0, :right, 2), (1, :right, 2)]) == [(2, :left, 0)]
}

test "return links are the model's" {
  var found = 0
  for seed in 0..800 {
    for rects in [piled_rects(u64(seed), seed % 11), stacked_rects(u64(seed), seed % 11)] {
      before = old_links(rects)
      pins = if seed % 3 == 0 { random_pins(rects, before, u64(seed)) } else { Pins() }
      start = with_pins(before, pins)
      one_way = rewire(rects, pins, start)
      wanted = model.return_links(pins, before, one_way)
      expect listed(return_links(pins, start, one_way)) == wanted
      if wanted.size > 1 { found += 1 }
    }
  }

  expect found >= 200  // Otherwise these screens would test very little.
}
