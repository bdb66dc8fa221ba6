// Writes a report, or a refusal, as the tables that the command prints.
import unicode { Align }
import ./geometry { Direction }
import ./ids { no_link }
import ./layout { Layout }
import ./links { Links }
import ./report { Refusal, Report }
import ./routes { presses_from }
import ./survey { Tally, Trouble }
import ./trips { is_connected }

pub fn render_refusal(refusal: Refusal, layout: Layout) -> Text {
  rows: List<List<Text>> = refusal.obstacles.map(obstacle => [
    layout.name(obstacle.from),
    obstacle.direction.name,
    layout.name(obstacle.target),
    layout.name(obstacle.unreached),
  ])

  header: List<Text> = ["control", "arrow", "pinned", "unreached"]
  Section { title: "Pins in the way", header, rows }.text()
}

// `start` is the control that the table of keypresses counts from. With none, that table is left
// out.
pub fn render_report(report: Report, start: Size?) -> Text {
  layout = report.layout
  var sections: List<Section> = [links_section(report)]
  if not layout.written.is_empty() {
    sections.push(arrows_section(report, "Pinned links", layout.pins.keys()))
    sections.push(set_aside_section(layout))
  }

  sections.push(changes_section(report))
  if start is some(control) { sections.push(presses_section(report, control)) }
  sections.push(trips_section(report))
  sections.push(stranded_section(layout, "Stranded by the old links", report.before))
  sections.push(stranded_section(layout, "Stranded by the new links", report.after))
  sections.push(Section { title: "Disabled", rows: layout.disabled.map(control => [control.id]) })
  sections.map(section => section.text()).join("\n")
}

// A title above an indented table, whose header may be empty.
pub data Section {
  title: Text,
  header: List<Text> = [],
  rows: List<List<Text>> = [],
  alignments: List<Align> = [],
}

const counts_right: List<Align> = [:left, :right, :right]

fn Section.text(self) -> Text {
  if @rows.is_empty() { return "{@title}: none\n" }

  var all_rows = List<List<Text>>()
  if not @header.is_empty() { all_rows.push(@header) }
  all_rows.extend(@rows)

  var text = "{@title}\n"
  for line in unicode.format_table(all_rows, @alignments).lines() { text.add("  {line}\n") }
  text
}

// What a reader makes of a cell in the table of links, by looking its id up in the layout.
spec fn reads_true(report: Report, from: Size, direction: Direction, cell: Text) -> Bool {
  target = report.after.target(from, direction)
  (cell == no_link) == (target is none)
    and (every control in report.layout.disabled { control.id != cell })
    and (if target is some(to) { cell == report.layout.enabled[to].id })
    and every control in report.layout.enabled {
      if control.id == cell { control.lies_from(direction, report.layout.enabled[from]) }
    }
}

fn links_section(report: Report) -> Section {
  claim result.header == ["control", "up", "down", "left", "right"]
  claim result.rows.size == report.layout.enabled.size
  claim every from, row in result.rows {
    row is [id, up, down, left, right]
      and id == report.layout.enabled[from].id
      and reads_true(report, from, :up, up)
      and reads_true(report, from, :down, down)
      and reads_true(report, from, :left, left)
      and reads_true(report, from, :right, right)
  }

  layout = report.layout
  rows: List<List<Text>> = List.filled_by(report.after.count(), from => {
    row = report.after.rows[from]
    (up, down) = (layout.name(row.up), layout.name(row.down))
    [layout.name(from), up, down, layout.name(row.left), layout.name(row.right)]
  })

  Section { title: "Links", header: ["control", "up", "down", "left", "right"], rows }
}

pub fn changes_section(report: Report) -> Section {
  claim if is_connected(report.pinned) { result.rows.is_empty() }
  claim if report.layout.pins.is_empty() and is_connected(report.before) { result.rows.is_empty() }

  arrows_section(report, "Changed links", report.changed_arrows())
}

fn arrows_section(report: Report, title: Str, arrows: [(Size, Direction)]) -> Section {
  claim result.rows.size == arrows.size
  claim every at, row in result.rows {
    (from, direction) = arrows[at]
    row is [id, _, _, new]
      and id == report.layout.enabled[from].id
      and reads_true(report, from, direction, new)
  }

  rows: List<List<Text>> = arrows.map(((from, direction)) => [
    report.layout.name(from),
    direction.name,
    report.layout.name(report.before.target(from, direction)),
    report.layout.name(report.after.target(from, direction)),
  ])

  Section { title, header: ["control", "arrow", "old", "new"], rows }
}

fn set_aside_section(layout: Layout) -> Section {
  Section {
    title: "Pins set aside",
    header: ["control", "arrow", "pinned"],
    rows: layout.set_aside().map(pin => [pin.from, pin.arrow.name, pin.to]),
  }
}

fn presses_section(report: Report, start: Size) -> Section {
  before = presses_from(report.before, start)
  after = presses_from(report.after, start)
  Section {
    title: "Keypresses",
    header: ["from {report.layout.name(start)} to", "old", "new"],
    rows: List.filled_by(after.size, to => [
      report.layout.name(to),
      presses_text(before[to]),
      presses_text(after[to]),
    ]),
    alignments: counts_right,
  }
}

fn presses_text(presses: Int?) -> Text { presses?.with_commas() else "never" }

fn trips_section(report: Report) -> Section {
  title = "Trips between any two controls"
  pairs = report.after.count() * (report.after.count() - 1)
  if pairs == 0 { return Section { title } }

  survey.Comparison { before, after, shorter, longer } = survey.compare(report.before, report.after)
  rows: List<List<Text>> = [
    ["possible, of {pairs.with_commas()}", before.trips.with_commas(), after.trips.with_commas()],
    ["mean keypresses", mean_text(before), mean_text(after)],
    ["most keypresses", before.longest.with_commas(), after.longest.with_commas()],
    ["made shorter", "", shorter.with_commas()],
    ["made longer", "", longer.with_commas()],
  ]

  Section { title, header: ["", "old", "new"], rows, alignments: counts_right }
}

fn mean_text(tally: Tally) -> Text {
  if tally.trips == 0 { "n/a" } else { (F64(tally.presses) / F64(tally.trips)).to_fixed(2) }
}

fn stranded_section(layout: Layout, title: Str, links: Links) -> Section {
  claim result.rows.is_empty() == is_connected(links)

  Section {
    title,
    rows: survey.stranded(links)
      .map(found => [layout.name(found.control), trouble_text(found.trouble)]),
  }
}

table trouble_text(trouble: Trouble) -> Str {
  :no_way_in   => "no way in"
  :no_way_back => "no way back"
  :isolated    => "no way in or back"
}
