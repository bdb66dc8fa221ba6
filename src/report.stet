// Rewires a layout, and writes the report that the command prints.
import unicode { Align }
import ./geometry { Direction }
import ./layout { Layout, no_link, none_overlap }
import ./links { Links }
import ./old_focus { OldFocus, old_links }
import ./rewire { rewire }
import ./routes { presses_from }
import ./survey { Tally, Trouble }
import ./trips { is_connected, keeps_trips }

// A screen's old and new links. Its claims are the rules in NOTES.md, so no report can break them.
pub type Report {
  pub readonly layout: Layout,
  pub readonly before: Links,
  pub readonly after: Links,
}
  // An arrow leads to an enabled control that lies in that direction.
  claim @after.count() == @layout.enabled.size and every from, origin in @layout.enabled {
    every direction: Direction {
      if @after.target(from, direction) is some(to) {
        @layout.enabled[to].lies_from(direction, origin)
      }
    }
  }

  claim keeps_trips(@before, @after)
  claim if is_connected(@before) { @after == @before }
  claim if none_overlap(@layout.enabled) { is_connected(@after) }

pub fn Report.of(layout: Layout) -> Report {
  claim if succeeds { result.layout == layout }
  claim if succeeds {
    last OldFocus.nearest returned rows and result.before.rows == rows
  }

  rects = layout.rects()
  before = old_links(rects)
  Report { layout, before, after: rewire(rects, before) }
}

// `start` is the control that the table of keypresses counts from. With none, that table is left
// out.
pub fn Report.render(self, start: Size?) -> Text {
  var sections: List<Text> = [@links_section(), @changes_section()]
  if start is some(control) { sections.push(@presses_section(control)) }
  sections.push(@trips_section())
  sections.push(@stranded_section("Stranded by the old links", @before))
  sections.push(@stranded_section("Stranded by the new links", @after))
  sections.push(section("Disabled", [], @layout.disabled.map(control => row_of([control.id]))))
  sections.join("\n")
}

fn row_of(cells: [Str]) -> List<Text> { cells.map(cell => "{cell}") }

const counts_right: List<Align> = [:left, :right, :right]

// A title above an indented table, whose header may be empty.
fn section(title: Str, header: [Str], rows: [List<Text>], alignments: [Align] = []) -> Text {
  if rows.is_empty() { return "{title}: none\n" }

  var all_rows = List<List<Text>>()
  if not header.is_empty() { all_rows.push(row_of(header)) }
  all_rows.extend(rows)

  var text = "{title}\n"
  for line in unicode.format_table(all_rows, alignments).lines() { text.add("  {line}\n") }
  text
}

fn Report.name(self, control: Size?) -> Str {
  if control is some(at) { @layout.enabled[at].id } else { no_link }
}

fn Report.links_section(self) -> Text {
  rows = List.filled_by(@after.count(), from => {
    row = @after.rows[from]
    row_of([@name(from), @name(row.up), @name(row.down), @name(row.left), @name(row.right)])
  })

  section("Links", ["control", "up", "down", "left", "right"], rows)
}

fn Report.changes_section(self) -> Text {
  var rows = List<List<Text>>()
  for from in 0..@after.count() {
    for direction in Direction.all {
      was = @before.target(from, direction)
      now = @after.target(from, direction)
      if was != now {
        rows.push([@name(from), direction.name, @name(was), @name(now)])
      }
    }
  }

  section("Changed links", ["control", "arrow", "old", "new"], rows)
}

fn Report.presses_section(self, start: Size) -> Text {
  before = presses_from(@before, start)
  after = presses_from(@after, start)
  rows = List.filled_by(after.size, to => row_of([
    @name(to),
    presses_text(before[to]),
    presses_text(after[to]),
  ]))
  section("Keypresses", ["from {@name(start)} to", "old", "new"], rows, counts_right)
}

fn presses_text(presses: Int?) -> Text { presses?.with_commas() else "never" }

fn Report.trips_section(self) -> Text {
  title = "Trips between any two controls"
  pairs = @after.count() * (@after.count() - 1)
  if pairs == 0 { return section(title, [], []) }

  survey.Comparison { before, after, shorter, longer } = survey.compare(@before, @after)
  rows: List<List<Text>> = [
    ["possible, of {pairs.with_commas()}", before.trips.with_commas(), after.trips.with_commas()],
    ["mean keypresses", mean_text(before), mean_text(after)],
    ["most keypresses", before.longest.with_commas(), after.longest.with_commas()],
    ["made shorter", "", shorter.with_commas()],
    ["made longer", "", longer.with_commas()],
  ]

  section(title, ["", "old", "new"], rows, counts_right)
}

fn mean_text(tally: Tally) -> Text {
  if tally.trips == 0 { "n/a" } else { (F64(tally.presses) / F64(tally.trips)).to_fixed(2) }
}

fn Report.stranded_section(self, title: Str, links: Links) -> Text {
  rows =
    survey.stranded(links).map(found => row_of([@name(found.control), trouble_text(found.trouble)]))
  section(title, [], rows)
}

table trouble_text(trouble: Trouble) -> Str {
  :no_way_in   => "no way in"
  :no_way_back => "no way back"
  :isolated    => "no way in or back"
}
