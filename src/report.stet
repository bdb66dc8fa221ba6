// Rewires a layout, and writes the report that the command prints.
import json { Json }
import unicode { Align }
import ./bypasses { loses_a_trip }
import ./controls { centers_differ }
import ./detours { has_no_detour, makes_no_detour, most_presses, with_detours_ended }
import ./geometry { Direction }
import ./ids { no_link }
import ./layout { Layout }
import ./links { Links }
import ./obstacles { Obstacle, obstacles }
import ./old_focus { OldFocus, old_links }
import ./pins { obeys_pins, same_but_for_pins, with_pins }
import ./returns { lacks_no_harmless_link, only_adds_return_links, with_return_links }
import ./rewire { rewire }
import ./routes { presses_from }
import ./survey { Tally, Trouble }
import ./trips { is_connected, keeps_trips }
import ./written_pins { Pin }

// A screen's old and new links. Its claims are the rules in NOTES.md, so no report can break them.
pub type Report {
  pub readonly layout: Layout,
  pub readonly before: Links,
  pub readonly pinned: Links,  // The old links with the pins in, where the search starts.
  pub readonly after: Links,
}
  // An arrow leads to an enabled control that lies in that direction.
  claim @after.count() == @layout.enabled.size and every from, origin in @layout.enabled {
    every direction: Direction {
      if @after.target(from, direction) is some(to) {
        @layout.enabled[to].lies_from(direction, origin)
      }
    }
  }

  claim keeps_trips(@before, @after)
  claim if centers_differ(@layout.enabled) { is_connected(@after) }
  claim obeys_pins(@after, @layout.pins)

  // Links that connect everything once the pins are in are left alone.
  claim obeys_pins(@pinned, @layout.pins) and same_but_for_pins(@before, @pinned, @layout.pins)
  claim if is_connected(@pinned) { @after == @pinned }
  claim if @layout.pins.is_empty() and is_connected(@before) { @after == @before }

// No links were found that keep both the pins and the rules.
pub data Refusal { obstacles: List<Obstacle> }

pub fn Report.of(layout: Layout, two_way: Bool) -> Report {
  claim if succeeds { result.layout == layout }
  claim if succeeds {
    last OldFocus.nearest returned rows and result.before.rows == rows
  }

  // Pins that connect everything aren't refused.
  claim if fails Refusal(_) { last with_pins returned pinned and not is_connected(pinned) }

  // A refusal takes a pin in force, and an outcome that breaks a rule.
  claim if fails Refusal(_) {
    not layout.pins.is_empty()
      and last old_links returned before
      and last rewire returned after
      and (not keeps_trips(before, after)
        or (centers_differ(layout.enabled) and not is_connected(after)))
  }

  // Ending detours loses no trip and makes no new detour. With none, the search's links are kept.
  claim if succeeds {
    last rewire returned chosen
      and last with_detours_ended returned one_way
      and keeps_trips(chosen, one_way)
      and makes_no_detour(result.pinned, chosen, one_way, 10)
      and if has_no_detour(result.pinned, chosen, 10) { one_way == chosen }
  }

  // Only `two_way` adds to those links. It adds just return links, and they lose no trip.
  claim if succeeds {
    last with_detours_ended returned one_way
      and if two_way {
        only_adds_return_links(layout.pins, result.pinned, one_way, result.after)
          and lacks_no_harmless_link(layout.pins, result.pinned, one_way, result.after)
          and keeps_trips(one_way, result.after)
      } else {
        result.after == one_way
      }
  }

  // So `two_way` never turns exit code 0 into 1, though it may turn 1 into 0.
  claim if succeeds {
    last with_detours_ended returned one_way
      and if is_connected(one_way) { is_connected(result.after) }
  }

  rects = layout.rects()
  before = old_links(rects)
  pinned = with_pins(before, layout.pins)
  prove if layout.pins.is_empty() { pinned == before }

  chosen = rewire(rects, layout.pins, pinned)
  strands_needlessly = not survey.stranded(chosen).is_empty() and not layout.has_shared_center()
  if strands_needlessly or loses_a_trip(before, chosen) {
    fail Refusal { obstacles: obstacles(rects, layout.pins, chosen) }
  }

  one_way = with_detours_ended(rects, layout.pins, pinned, chosen, most_presses)
  if not two_way { return Report { layout, before, pinned, after: one_way } }

  after = with_return_links(layout.pins, pinned, one_way)
  proof returns.return_links_point_true(rects, layout.pins, pinned, one_way, after)
  Report { layout, before, pinned, after }
}

pub fn Refusal.render(self, layout: Layout) -> Text {
  rows: List<List<Text>> = @obstacles.map(obstacle => [
    layout.name(obstacle.from),
    obstacle.direction.name,
    layout.name(obstacle.target),
    layout.name(obstacle.unreached),
  ])

  header: List<Text> = ["control", "arrow", "pinned", "unreached"]
  Section { title: "Pins in the way", header, rows }.text()
}

// `start` is the control that the table of keypresses counts from. With none, that table is left
// out.
pub fn Report.render(self, start: Size?) -> Text {
  var sections: List<Section> = [@links_section()]
  if not @layout.written.is_empty() {
    sections.push(@arrows_section("Pinned links", @layout.pins.keys()))
    sections.push(@set_aside_section())
  }

  sections.push(@changes_section())
  if start is some(control) { sections.push(@presses_section(control)) }
  sections.push(@trips_section())
  sections.push(@stranded_section("Stranded by the old links", @before))
  sections.push(@stranded_section("Stranded by the new links", @after))
  sections.push(Section { title: "Disabled", rows: @layout.disabled.map(control => [control.id]) })
  sections.map(section => section.text()).join("\n")
}

data PinList is Json { pins: List<Pin> }

// One line of JSON. With those as its pins, the layout gets the same links with nothing changed.
pub fn Report.render_as_pins(self) -> Text { "{json.encode(PinList { pins: @as_pins() })}\n" }

// The layout's pins, and then the changed links.
fn Report.as_pins(self) -> List<Pin> {
  claim @is_saved_by(result)
  claim every pin in @layout.written { result.has(pin) or @is_replaced(pin) }

  changed = @changed_arrows()
    .map(((from, arrow)) => Pin { from: @name(from), arrow, to: @name(@after.target(from, arrow)) })

  @split_pins().0 + changed
}

// An arrow can't be pinned twice, so a pin that's set aside can't be saved if its arrow has
// changed.
pub spec fn Report.is_replaced(self, pin: Pin) -> Bool {
  opaque
  any from, control in @layout.enabled {
    control.id == pin.from and @after.target(from, pin.arrow) != @pinned.target(from, pin.arrow)
  }
}

// The layout's pins that can be saved, and those that can't, each in the file's order.
pub fn Report.split_pins(self) -> (List<Pin>, List<Pin>) {
  claim every pin in result.0 { @layout.written.has(pin) }
  claim every pin in @layout.written {
    if @is_replaced(pin) { result.1.has(pin) } else { result.0.has(pin) }
  }

  changed = Set.of(@changed_arrows().map(((from, arrow)) => (@name(from), arrow)))
  prove every pin in @layout.written { changed.has((pin.from, pin.arrow)) == @is_replaced(pin) }

  (
    @layout.written.filter(pin => not changed.has((pin.from, pin.arrow))),
    @layout.written.filter(pin => changed.has((pin.from, pin.arrow))),
  )
}

// Each of these pins is set aside or gives a new link, and there's one for each arrow that's pinned
// or has changed.
spec fn Report.is_saved_by(self, saved: [Pin]) -> Bool {
  (every pin in saved {
    not pin.is_in_force(@layout.disabled)
      or any from in 0..@after.count() { @is_link(pin, from, pin.arrow) }
  })
    and every from in 0..@after.count() {
      every key: Direction {
        if @layout.pins.has((from, key)) or @after.target(from, key) != @before.target(from, key) {
          any pin in saved { @is_link(pin, from, key) }
        }
      }
    }
}

spec fn Report.is_link(self, pin: Pin, from: Size, key: Direction) -> Bool {
  from < @after.count() and pin.means(@layout.enabled, from, key, @after.target(from, key))
}

// With the same controls and old links, pins that were saved with exit code 0 give the same links
// again, and the search changes none.
pub proof fn saved_pins_give_the_same_links(first: Report, saved: [Pin], again: Report) {
  require first.is_saved_by(saved), is_connected(first.after)
  require again.layout.enabled == first.layout.enabled, again.before == first.before
  require again.layout.written == saved
  claim again.after == first.after
  claim if again.changes_section() returns section { section.rows.is_empty() }

  prove every from in 0..first.after.count() {
    every key: Direction {
      again.pinned.target(from, key) == first.after.target(from, key)
    }
  }

  prove again.pinned == first.after
}

// A title above an indented table, whose header may be empty.
data Section {
  title: Text,
  header: List<Text> = [],
  rows: List<List<Text>> = [],
  alignments: List<Align> = [],
}

const counts_right: List<Align> = [:left, :right, :right]

fn Section.text(self) -> Text {
  if @rows.is_empty() { return "{@title}: none\n" }

  var all_rows = List<List<Text>>()
  if not @header.is_empty() { all_rows.push(@header) }
  all_rows.extend(@rows)

  var text = "{@title}\n"
  for line in unicode.format_table(all_rows, @alignments).lines() { text.add("  {line}\n") }
  text
}

fn Report.name(self, control: Size?) -> Text { @layout.name(control) }

// What a reader makes of a cell in the table of links, by looking its id up in the layout.
spec fn Report.reads_true(self, from: Size, direction: Direction, cell: Text) -> Bool {
  target = @after.target(from, direction)
  (cell == no_link) == (target is none)
    and (every control in @layout.disabled { control.id != cell })
    and (if target is some(to) { cell == @layout.enabled[to].id })
    and every control in @layout.enabled {
      if control.id == cell { control.lies_from(direction, @layout.enabled[from]) }
    }
}

fn Report.links_section(self) -> Section {
  claim result.header == ["control", "up", "down", "left", "right"]
  claim result.rows.size == @layout.enabled.size
  claim every from, row in result.rows {
    row is [id, up, down, left, right]
      and id == @layout.enabled[from].id
      and @reads_true(from, :up, up)
      and @reads_true(from, :down, down)
      and @reads_true(from, :left, left)
      and @reads_true(from, :right, right)
  }

  rows: List<List<Text>> = List.filled_by(@after.count(), from => {
    row = @after.rows[from]
    [@name(from), @name(row.up), @name(row.down), @name(row.left), @name(row.right)]
  })

  Section { title: "Links", header: ["control", "up", "down", "left", "right"], rows }
}

fn Report.changes_section(self) -> Section {
  claim if is_connected(@pinned) { result.rows.is_empty() }
  claim if @layout.pins.is_empty() and is_connected(@before) { result.rows.is_empty() }

  @arrows_section("Changed links", @changed_arrows())
}

// The arrows that were changed by the search, to end a detour or for a return link. None is pinned.
fn Report.changed_arrows(self) -> List<(Size, Direction)> {
  claim every (from, key) in result { from < @after.count() and not @layout.pins.has((from, key)) }
  claim every from in 0..@after.count() {
    every key: Direction {
      result.has((from, key)) == (@after.target(from, key) != @pinned.target(from, key))
    }
  }

  @after.differences_from(@pinned)
}

fn Report.arrows_section(self, title: Str, arrows: [(Size, Direction)]) -> Section {
  claim result.rows.size == arrows.size
  claim every at, row in result.rows {
    (from, direction) = arrows[at]
    row is [id, _, _, new] and id == @layout.enabled[from].id and @reads_true(from, direction, new)
  }

  rows: List<List<Text>> = arrows.map(((from, direction)) => [
    @name(from),
    direction.name,
    @name(@before.target(from, direction)),
    @name(@after.target(from, direction)),
  ])

  Section { title, header: ["control", "arrow", "old", "new"], rows }
}

fn Report.set_aside_section(self) -> Section {
  Section {
    title: "Pins set aside",
    header: ["control", "arrow", "pinned"],
    rows: @layout.set_aside().map(pin => [pin.from, pin.arrow.name, pin.to]),
  }
}

fn Report.presses_section(self, start: Size) -> Section {
  before = presses_from(@before, start)
  after = presses_from(@after, start)
  Section {
    title: "Keypresses",
    header: ["from {@name(start)} to", "old", "new"],
    rows: List.filled_by(after.size, to => [
      @name(to),
      presses_text(before[to]),
      presses_text(after[to]),
    ]),
    alignments: counts_right,
  }
}

fn presses_text(presses: Int?) -> Text { presses?.with_commas() else "never" }

fn Report.trips_section(self) -> Section {
  title = "Trips between any two controls"
  pairs = @after.count() * (@after.count() - 1)
  if pairs == 0 { return Section { title } }

  survey.Comparison { before, after, shorter, longer } = survey.compare(@before, @after)
  rows: List<List<Text>> = [
    ["possible, of {pairs.with_commas()}", before.trips.with_commas(), after.trips.with_commas()],
    ["mean keypresses", mean_text(before), mean_text(after)],
    ["most keypresses", before.longest.with_commas(), after.longest.with_commas()],
    ["made shorter", "", shorter.with_commas()],
    ["made longer", "", longer.with_commas()],
  ]

  Section { title, header: ["", "old", "new"], rows, alignments: counts_right }
}

fn mean_text(tally: Tally) -> Text {
  if tally.trips == 0 { "n/a" } else { (F64(tally.presses) / F64(tally.trips)).to_fixed(2) }
}

fn Report.stranded_section(self, title: Str, links: Links) -> Section {
  claim result.rows.is_empty() == is_connected(links)

  Section {
    title,
    rows: survey.stranded(links).map(found => [@name(found.control), trouble_text(found.trouble)]),
  }
}

table trouble_text(trouble: Trouble) -> Str {
  :no_way_in   => "no way in"
  :no_way_back => "no way back"
  :isolated    => "no way in or back"
}
