// Rewires a layout, and writes the report that the command prints.
import unicode { Align }
import ./geometry { Direction }
import ./layout { Layout, centers_differ, no_link }
import ./links { Links }
import ./old_focus { OldFocus, old_links }
import ./pins { Pins }
import ./rewire { rewire }
import ./routes { presses_from }
import ./survey { Tally, Trouble }
import ./trips { is_connected, keeps_trips }

// A screen's old and new links. Its claims are the rules in NOTES.md, so no report can break them.
pub type Report {
  pub readonly layout: Layout,
  pub readonly before: Links,
  pub readonly after: Links,
}
  // An arrow leads to an enabled control that lies in that direction.
  claim @after.count() == @layout.enabled.size and every from, origin in @layout.enabled {
    every direction: Direction {
      if @after.target(from, direction) is some(to) {
        @layout.enabled[to].lies_from(direction, origin)
      }
    }
  }

  claim keeps_trips(@before, @after)
  claim if is_connected(@before) { @after == @before }
  claim if centers_differ(@layout.enabled) { is_connected(@after) }

pub fn Report.of(layout: Layout) -> Report {
  claim if succeeds { result.layout == layout }
  claim if succeeds {
    last OldFocus.nearest returned rows and result.before.rows == rows
  }

  rects = layout.rects()
  before = old_links(rects)
  Report { layout, before, after: rewire(rects, Pins(), before) }
}

// `start` is the control that the table of keypresses counts from. With none, that table is left
// out.
pub fn Report.render(self, start: Size?) -> Text {
  var sections: List<Section> = [@links_section(), @changes_section()]
  if start is some(control) { sections.push(@presses_section(control)) }
  sections.push(@trips_section())
  sections.push(@stranded_section("Stranded by the old links", @before))
  sections.push(@stranded_section("Stranded by the new links", @after))
  sections.push(Section { title: "Disabled", rows: @layout.disabled.map(control => [control.id]) })
  sections.map(section => section.text()).join("\n")
}

// A title above an indented table, whose header may be empty.
data Section {
  title: Text,
  header: List<Text> = [],
  rows: List<List<Text>> = [],
  alignments: List<Align> = [],
}

const counts_right: List<Align> = [:left, :right, :right]

fn Section.text(self) -> Text {
  if @rows.is_empty() { return "{@title}: none\n" }

  var all_rows = List<List<Text>>()
  if not @header.is_empty() { all_rows.push(@header) }
  all_rows.extend(@rows)

  var text = "{@title}\n"
  for line in unicode.format_table(all_rows, @alignments).lines() { text.add("  {line}\n") }
  text
}

fn Report.name(self, control: Size?) -> Text {
  if control is some(at) { @layout.enabled[at].id } else { no_link }
}

// What a reader makes of a cell in the table of links, by looking its id up in the layout.
spec fn Report.reads_true(self, from: Size, direction: Direction, cell: Text) -> Bool {
  target = @after.target(from, direction)
  (cell == no_link) == (target is none)
    and (every control in @layout.disabled { control.id != cell })
    and (if target is some(to) { cell == @layout.enabled[to].id })
    and every control in @layout.enabled {
      if control.id == cell { control.lies_from(direction, @layout.enabled[from]) }
    }
}

fn Report.links_section(self) -> Section {
  claim result.header == ["control", "up", "down", "left", "right"]
  claim result.rows.size == @layout.enabled.size
  claim every from, row in result.rows {
    row is [id, up, down, left, right]
      and id == @layout.enabled[from].id
      and @reads_true(from, :up, up)
      and @reads_true(from, :down, down)
      and @reads_true(from, :left, left)
      and @reads_true(from, :right, right)
  }

  rows: List<List<Text>> = List.filled_by(@after.count(), from => {
    row = @after.rows[from]
    [@name(from), @name(row.up), @name(row.down), @name(row.left), @name(row.right)]
  })

  Section { title: "Links", header: ["control", "up", "down", "left", "right"], rows }
}

fn Report.changes_section(self) -> Section {
  claim if is_connected(@before) { result.rows.is_empty() }

  var rows = List<List<Text>>()
  for from in 0..@after.count() {
    for direction in Direction.all {
      was = @before.target(from, direction)
      now = @after.target(from, direction)
      if was != now {
        rows.push([@name(from), direction.name, @name(was), @name(now)])
      }
    }
  }

  Section { title: "Changed links", header: ["control", "arrow", "old", "new"], rows }
}

fn Report.presses_section(self, start: Size) -> Section {
  before = presses_from(@before, start)
  after = presses_from(@after, start)
  Section {
    title: "Keypresses",
    header: ["from {@name(start)} to", "old", "new"],
    rows: List.filled_by(after.size, to => [
      @name(to),
      presses_text(before[to]),
      presses_text(after[to]),
    ]),
    alignments: counts_right,
  }
}

fn presses_text(presses: Int?) -> Text { presses?.with_commas() else "never" }

fn Report.trips_section(self) -> Section {
  title = "Trips between any two controls"
  pairs = @after.count() * (@after.count() - 1)
  if pairs == 0 { return Section { title } }

  survey.Comparison { before, after, shorter, longer } = survey.compare(@before, @after)
  rows: List<List<Text>> = [
    ["possible, of {pairs.with_commas()}", before.trips.with_commas(), after.trips.with_commas()],
    ["mean keypresses", mean_text(before), mean_text(after)],
    ["most keypresses", before.longest.with_commas(), after.longest.with_commas()],
    ["made shorter", "", shorter.with_commas()],
    ["made longer", "", longer.with_commas()],
  ]

  Section { title, header: ["", "old", "new"], rows, alignments: counts_right }
}

fn mean_text(tally: Tally) -> Text {
  if tally.trips == 0 { "n/a" } else { (F64(tally.presses) / F64(tally.trips)).to_fixed(2) }
}

fn Report.stranded_section(self, title: Str, links: Links) -> Section {
  claim result.rows.is_empty() == is_connected(links)

  Section {
    title,
    rows: survey.stranded(links).map(found => [@name(found.control), trouble_text(found.trouble)]),
  }
}

table trouble_text(trouble: Trouble) -> Str {
  :no_way_in   => "no way in"
  :no_way_back => "no way back"
  :isolated    => "no way in or back"
}
