// Runs the stages on a layout: the search, judging the pins, ending detours and the return links.
import ./bypasses { loses_a_trip }
import ./controls { centers_differ }
import ./detours { has_no_detour, makes_no_detour, most_presses, with_detours_ended }
import ./geometry { Direction }
import ./layout { Layout }
import ./links { Links }
import ./obstacles { Obstacle, obstacles }
import ./old_focus { OldFocus, old_links }
import ./pins { obeys_pins, same_but_for_pins, with_pins }
import ./returns { lacks_no_harmless_link, only_adds_return_links, with_return_links }
import ./rewire { rewire }
import ./survey
import ./trips { is_connected, keeps_trips }

// A screen's old and new links. Its claims are the rules in NOTES.md, so no report can break them.
pub type Report {
  pub readonly layout: Layout,
  pub readonly before: Links,
  pub readonly pinned: Links,  // The old links with the pins in, where the search starts.
  pub readonly after: Links,
}
  // An arrow leads to an enabled control that lies in that direction.
  claim @after.count() == @layout.enabled.size and every from, origin in @layout.enabled {
    every direction: Direction {
      if @after.target(from, direction) is some(to) {
        @layout.enabled[to].lies_from(direction, origin)
      }
    }
  }

  claim keeps_trips(@before, @after)
  claim if centers_differ(@layout.enabled) { is_connected(@after) }
  claim obeys_pins(@after, @layout.pins)

  // Links that connect everything once the pins are in are left alone.
  claim obeys_pins(@pinned, @layout.pins) and same_but_for_pins(@before, @pinned, @layout.pins)
  claim if is_connected(@pinned) { @after == @pinned }
  claim if @layout.pins.is_empty() and is_connected(@before) { @after == @before }

// No links were found that keep both the pins and the rules.
pub data Refusal { obstacles: List<Obstacle> }

pub fn Report.of(layout: Layout, two_way: Bool) -> Report {
  claim if succeeds { result.layout == layout }
  claim if succeeds {
    last OldFocus.nearest returned rows and result.before.rows == rows
  }

  // Pins that connect everything aren't refused.
  claim if fails Refusal(_) { last with_pins returned pinned and not is_connected(pinned) }

  // A refusal takes a pin in force, and an outcome that breaks a rule.
  claim if fails Refusal(_) {
    not layout.pins.is_empty()
      and last old_links returned before
      and last rewire returned after
      and (not keeps_trips(before, after)
        or (centers_differ(layout.enabled) and not is_connected(after)))
  }

  // Ending detours loses no trip and makes no new detour. With none, the search's links are kept.
  // The owner's limit of 10 is written out, so that a slip in `most_presses` would break the proof.
  claim if succeeds {
    last rewire returned chosen
      and last with_detours_ended returned one_way
      and keeps_trips(chosen, one_way)
      and makes_no_detour(result.pinned, chosen, one_way, 10)
      and if has_no_detour(result.pinned, chosen, 10) { one_way == chosen }
  }

  // Only `two_way` adds to those links. It adds just return links, and they lose no trip, so it
  // never turns exit code 0 into 1.
  claim if succeeds {
    last with_detours_ended returned one_way
      and if two_way {
        only_adds_return_links(layout.pins, result.pinned, one_way, result.after)
          and lacks_no_harmless_link(layout.pins, result.pinned, one_way, result.after)
          and keeps_trips(one_way, result.after)
      } else {
        result.after == one_way
      }
  }

  rects = layout.rects()
  before = old_links(rects)
  pinned = with_pins(before, layout.pins)
  prove if layout.pins.is_empty() { pinned == before }

  chosen = rewire(rects, layout.pins, pinned)
  strands_needlessly = not survey.stranded(chosen).is_empty() and not layout.has_shared_center()
  if strands_needlessly or loses_a_trip(before, chosen) {
    fail Refusal { obstacles: obstacles(rects, layout.pins, chosen) }
  }

  one_way = with_detours_ended(rects, layout.pins, pinned, chosen, most_presses)
  if not two_way { return Report { layout, before, pinned, after: one_way } }

  after = with_return_links(layout.pins, pinned, one_way)
  proof returns.return_links_point_true(rects, layout.pins, pinned, one_way, after)
  Report { layout, before, pinned, after }
}

// The arrows that were changed by the search, to end a detour or for a return link. None is pinned.
pub fn Report.changed_arrows(self) -> List<(Size, Direction)> {
  claim every (from, key) in result { from < @after.count() and not @layout.pins.has((from, key)) }
  claim every from in 0..@after.count() {
    every key: Direction {
      result.has((from, key)) == (@after.target(from, key) != @pinned.target(from, key))
    }
  }

  @after.differences_from(@pinned)
}
