// Reads a printed report as a user would, by its ids, and holds all of it against the model.
import ./controls { Control }
import ./geometry { Direction, Rect }
import ./links { Links, Neighbors }
import ./model
import ./pins { Pins }
import ./written_pins { Pin }

// A section's title, and then its lines, with one space between their words.
type Lines = List<Text>

fn sections_of(report: Str) -> List<Lines> {
  report.split_text("\n\n")
    .map(section => { section.lines().map(line => line.words().list().join(" ")) })
}

fn section(title: Str, header: Str?, rows: [Text]) -> Lines {
  if rows.is_empty() { return ["{title}: none"] }

  var lines: Lines = [title]
  if header is some(line) { lines.push(line) }
  lines + rows
}

fn target_named(ids: [Text], id: Str) -> Size? {
  if id == "(none)" { return none }
  ids.find_where(enabled => enabled == id) else panic("a link names no enabled control")
}

fn read_links(lines: Lines, ids: [Text], rects: [Rect]) -> Links {
  var rows = List<Neighbors>()
  for line in lines[min(2, lines.size)..] {
    [_, up, down, left, right] = line.words().list() else panic("a row has five cells")
    rows.push(Neighbors {
      up: target_named(ids, up),
      down: target_named(ids, down),
      left: target_named(ids, left),
      right: target_named(ids, right),
    })
  }

  Links.checked(rows, rects)
}

fn name(ids: [Text], control: Size?) -> Text {
  if control is some(at) { ids[at] } else { "(none)" }
}

fn links_section(ids: [Text], links: Links) -> Lines {
  rows = List.filled_by(ids.size, from => {
    targets = Direction.all.map(direction => name(ids, links.target(from, direction)))
    "{ids[from]} {targets.join(" ")}"
  })

  section("Links", "control up down left right", rows)
}

fn changes_section(ids: [Text], pins: Pins, before: Links, after: Links) -> Lines {
  var rows = List<Text>()
  for from, id in ids {
    for direction in Direction.all {
      (was, now) = (before.target(from, direction), after.target(from, direction))
      if was != now and not pins.has((from, direction)) {
        rows.push("{id} {direction.name} {name(ids, was)} {name(ids, now)}")
      }
    }
  }

  section("Changed links", "control arrow old new", rows)
}

pub fn is_in_force(ids: [Text], pin: Pin) -> Bool {
  ids.has(pin.from) and (ids.has(pin.to) or pin.to == "(none)")
}

// The pins in force, where `ids` are those of the enabled controls.
pub fn pins_in_force(ids: [Text], written: [Pin]) -> Pins {
  Map.of(written.filter(pin => is_in_force(ids, pin)), pin => {
    from = target_named(ids, pin.from) else panic("a pin is from a control")
    ((from, pin.arrow), target_named(ids, pin.to))
  })
}

fn pin_sections(ids: [Text], written: [Pin], before: Links) -> List<Lines> {
  if written.is_empty() { return [] }

  pinned = pins_in_force(ids, written).map(((from, arrow), to) => {
    "{ids[from]} {arrow.name} {name(ids, before.target(from, arrow))} {name(ids, to)}"
  })

  set_aside = written
    .filter(pin => not is_in_force(ids, pin))
    .map(pin => "{pin.from} {pin.arrow.name} {pin.to}")

  [
    section("Pinned links", "control arrow old new", pinned),
    section("Pins set aside", "control arrow pinned", set_aside),
  ]
}

// Tests all that's printed when pins are refused, where `outcome` has the links that were found.
pub fn check_refusal(printed: Str, ids: [Text], rects: [Rect], pins: Pins, outcome: Links) {
  rows = model.obstacles(rects, pins, outcome).map(found => {
    "{ids[found.from]} {found.direction.name} {name(ids, found.target)} {ids[found.unreached]}"
  })

  expect not rows.is_empty()
  expect sections_of(printed)
    == [section("Pins in the way", "control arrow pinned unreached", rows)]
}

// The rows of the report's "Changed links", as pins.
pub fn changed_links(report: Str) -> List<Pin> {
  tables = sections_of(report).filter(lines => lines[0] == "Changed links")
  tables.flat_map(lines => lines[2..].map(line => {
    [from, arrow, _, to] = line.words().list() else panic("a row has four cells")
    Pin { from, arrow: Direction.from_name(arrow) else panic("it's an arrow"), to }
  }))
}

fn presses_section(ids: [Text], before: Links, after: Links, start: Size) -> Lines {
  counts = [before, after].map(links => {
    model.all_presses(links)[start].map(presses => presses?.with_commas() else "never")
  })

  rows = List.filled_by(ids.size, to => "{ids[to]} {counts[0][to]} {counts[1][to]}")
  section("Keypresses", "from {ids[start]} to old new", rows)
}

fn mean(counts: [Int]) -> Text {
  if counts.is_empty() { "n/a" } else { (F64(counts.sum()) / F64(counts.size)).to_fixed(2) }
}

fn trips_section(before: Links, after: Links) -> Lines {
  title = "Trips between any two controls"
  if before.count() < 2 { return section(title, none, []) }

  presses_before = model.all_presses(before)
  presses_after = model.all_presses(after)
  var was = List<Int>(), now = List<Int>(), differences = List<Int>(), pairs = 0
  for from in 0..before.count() {
    for to in 0..before.count() {
      if from == to { continue }
      pairs += 1
      if presses_before[from][to] is some(presses) { was.push(presses) }
      if presses_after[from][to] is some(presses) {
        now.push(presses)
        differences.push(presses - (presses_before[from][to] else presses))
      }
    }
  }

  section(title, "old new", [
    "possible, of {pairs.with_commas()} {was.size.with_commas()} {now.size.with_commas()}",
    "mean keypresses {mean(was)} {mean(now)}",
    "most keypresses {was.max() else 0} {now.max() else 0}",
    "made shorter {differences.count(difference => difference < 0).with_commas()}",
    "made longer {differences.count(difference => difference > 0).with_commas()}",
  ])
}

fn stranded_section(title: Str, ids: [Text], links: Links) -> Lines {
  section(title, none, model.stranded(links).map(found => match found.trouble {
    :no_way_in => "{ids[found.control]} no way in"
    :no_way_back => "{ids[found.control]} no way back"
    :isolated => "{ids[found.control]} no way in or back"
  }))
}

// Tests each line of the report on these controls, whose ids have no spaces. `start` is the
// position among the enabled ones that it counts from. Returns the old links, and those that were
// printed.
pub fn checked_report(
  report: Str,
  controls: [Control],
  written: [Pin],
  start: Size,
) -> (Links, Links) {
  enabled = controls.filter(control => not control.disabled)
  ids = enabled.map(control => "{control.id}")
  rects = enabled.map(c => Rect { x: c.x, y: c.y, width: c.width, height: c.height })

  printed = sections_of(report)
  before = model.old_links(rects)
  after = read_links(printed[0], ids, rects)
  expect not model.loses_a_trip(before, after)

  pins = pins_in_force(ids, written)
  pinned = model.with_pins(before, pins)
  for (from, direction), to in pins { expect after.target(from, direction) == to }
  if model.connects_all(pinned) { expect after.rows == pinned.rows }

  var expected: List<Lines> = [links_section(ids, after)]
  expected.extend(pin_sections(ids, written, before))
  expected.push(changes_section(ids, pins, before, after))
  if not ids.is_empty() { expected.push(presses_section(ids, before, after, start)) }
  expected.push(trips_section(before, after))
  expected.push(stranded_section("Stranded by the old links", ids, before))
  expected.push(stranded_section("Stranded by the new links", ids, after))
  disabled = controls.filter(control => control.disabled).map(control => "{control.id}")
  expected.push(section("Disabled", none, disabled))
  expect printed == expected
  (before, after)
}
