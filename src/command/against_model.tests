// Holds whole runs of the command against the model, on generated layouts.
import server/scenarios { CommandResult }
import ../controls { Control }
import ../geometry { Rect }
import ../layout { LayoutFile }
import ../links { Links }
import ../model
import ../pins { Pins }
import ../reader
import ../rewire { rewire }
import ../screens {
  Tile, card_rects, piled_rects, pin, random_pins, rects_of, scattered_tiles, separate_rects_of,
  stacked_rects, with_own_centers,
}
import ./harness {
  not_saved, pin_list, pins_refusal, run_layout, saved_pins, still_stranded, with_tool,
}

// These rectangles as controls, of which every `nth` is disabled.
fn layout_of(rects: [Rect], nth: Int) -> LayoutFile {
  controls = List.filled_by(rects.size, at => {
    Rect { x, y, width, height } = rects[at]
    Control { id: "c{rects.size - at}", x, y, width, height, disabled: (at + 1) % nth == 0 }
  })

  LayoutFile { controls }
}

fn pinned_layout_of(rects: [Rect], nth: Int, seed: u64) -> LayoutFile {
  controls = layout_of(rects, nth).controls
  pins = random_pins(rects, model.old_links(rects), seed).map(((from, arrow), to) => {
    pin(controls[from].id, arrow, if to is some(at) { controls[at].id } else { "(none)" })
  })

  LayoutFile { controls, pins }
}

// A run whose report is true of the links that it prints.
data Run { outcome: CommandResult, before: Links, after: Links }

// Runs the command on a layout that it accepts, and tests all that it prints and its exit code.
// `start` is the position among the enabled controls that it's asked to count keypresses from.
fn checked_run(layout: LayoutFile, option: Str = "", start: Size = 0) -> Run {
  enabled = layout.controls.filter(control => not control.disabled)
  from = if start == 0 { "" } else { "--from {enabled[start].id}" }
  outcome = run_layout("{option} {from}", layout)
  (before, after) = reader.checked_report(outcome.stdout, layout.controls, layout.pins, start)
  expect outcome
    == if model.connects_all(after) {
      CommandResult { stdout: outcome.stdout }
    } else {
      still_stranded(outcome.stdout)
    }

  Run { outcome, before, after }
}

// Tests that the command chooses the model's links and can save them, or refuses the pins as the
// model does. Returns the exit code.
pub fn check_against_model(layout: LayoutFile, two_way: Bool = false) -> Int {
  enabled = layout.controls.filter(control => not control.disabled)
  (ids, rects) = (enabled.map(control => "{control.id}"), enabled.map(control => control.rect()))
  pins = reader.pins_in_force(ids, layout.pins)
  before = model.old_links(rects)
  chosen = model.rewired(rects, pins, before)
  has_own_centers = with_own_centers(rects).size == rects.size

  option = if two_way { "--two-way" } else { "" }
  if model.loses_a_trip(before, chosen) or (has_own_centers and not model.connects_all(chosen)) {
    outcome = run_layout(option, layout)
    reader.check_refusal(outcome.stdout, ids, rects, pins, chosen)
    expect outcome == pins_refusal(outcome.stdout)
    expect run_layout("--as-pins {option}", layout) == outcome
    return outcome.exit_code
  }

  one_way = model.with_detours_ended(rects, pins, before, chosen, 10)
  run = checked_run(layout, option)
  expect run.after == if two_way { model.two_way(pins, before, one_way) } else { one_way }
  expect not model.loses_a_trip(one_way, run.after)
  check_saving(layout, option, ids, run)
  run.outcome.exit_code
}

// Saves the links of this run, and runs again with what was saved. `ids` are the enabled controls'.
fn check_saving(layout: LayoutFile, option: Str, ids: [Text], run: Run) {
  // Each pin is saved, or else is named in a warning.
  rows = reader.changed_links(run.outcome.stdout)
  left_out = layout.pins.filter(pin => {
    not reader.is_in_force(ids, pin)
      and rows.any(row => row.from == pin.from and row.arrow == pin.arrow)
  })

  to_save = layout.pins.filter(pin => not left_out.has(pin)) + rows
  stderr = left_out.map(pin => not_saved(pin)).join("") + run.outcome.stderr
  saved = run_layout("--as-pins {option}", layout)
  expect saved == CommandResult { ..run.outcome, stdout: pin_list(to_save), stderr }
  if saved.exit_code != 0 { return }

  resaved = LayoutFile { ..layout, pins: saved_pins(saved.stdout) }
  again = checked_run(resaved)
  expect again.after == run.after
  expect again.outcome.exit_code == 0 and again.outcome.stdout.contains("\nChanged links: none\n")
  if not option.is_empty() { expect checked_run(resaved, option).outcome == again.outcome }
}

// Every `nth` is disabled, and keypresses are counted from a third of the way through the rest.
fn checked_run_on(rects: [Rect], nth: Int) -> Run {
  checked_run(layout_of(rects, nth), start: (rects.size - rects.size / nth) / 3)
}

type Nth = Int where 1 <= it <= 5

test "the report is true of any layout" (tiles: List<Tile>, nth: Nth) with scenarios {
  with_tool(() => {
    _ = checked_run_on(rects_of(tiles), nth)
    expect model.connects_all(checked_run_on(separate_rects_of(tiles), nth).after)
    expect model.connects_all(checked_run_on(with_own_centers(rects_of(tiles)), nth).after)
  })
}

test "the report is true at any coordinates" (rects: [Rect; 5]) with scenarios {
  with_tool(() => { _ = checked_run_on(rects, 4) })
}

test "the report is true of scattered, piled and stacked controls, mended or not" with scenarios {
  with_tool(() => {
    var mended = 0, stranded = 0
    for seed in 0..300 {
      var tiles = scattered_tiles(u64(seed), 3 + seed % 11)
      if seed % 3 == 0 {
        tiles = tiles.map(tile => Tile { ..tile, x: tile.x / 4, y: tile.y / 8 })
      }

      for rects in [rects_of(tiles), stacked_rects(u64(seed), tiles.size)] {
        Run { before, after, .. } = checked_run_on(rects, 2 + seed % 4)
        if after.rows != before.rows { mended += 1 }
        if not model.connects_all(after) { stranded += 1 }
      }
    }

    expect mended >= 20 and stranded >= 20  // Otherwise these screens would test very little.
  })
}

test "any pins are obeyed and can be saved, or else are refused" (tiles: [Tile; 6], seed: u64)
    with scenarios {
  with_tool(() => {
    _ = check_against_model(pinned_layout_of(rects_of(tiles), 5, seed))
  })
}

test "pins on scattered and stacked controls are obeyed and saved, or else refused" with scenarios {
  set_time_limit(120s)
  with_tool(() => {
    var codes = List<Int>()
    for seed in 0..400 {
      count = seed % 9
      for rects in [rects_of(scattered_tiles(u64(seed), count)), stacked_rects(u64(seed), count)] {
        codes.push(check_against_model(pinned_layout_of(rects, 2 + seed % 7, u64(seed))))
      }
    }

    // Otherwise these screens would test very little.
    for code in [0, 1, 5] { expect codes.count(seen => seen == code) >= 50 }
  })
}

test "with --two-way, any layout gets the model's links" (tiles: [Tile; 6], seed: u64)
    with scenarios {
  with_tool(() => {
    _ = check_against_model(layout_of(rects_of(tiles), 5), two_way: true)
    _ = check_against_model(pinned_layout_of(rects_of(tiles), 5, seed), two_way: true)
  })
}

test "with --two-way, piled and stacked controls get the model's links, pinned or not"
    with scenarios {
  set_time_limit(120s)
  with_tool(() => {
    var codes = List<Int>()
    for seed in 0..250 {
      (count, nth) = (seed % 9, 4 + seed % 7)
      for rects in [piled_rects(u64(seed), count), stacked_rects(u64(seed), count)] {
        codes.push(check_against_model(layout_of(rects, nth), two_way: true))
        codes.push(check_against_model(pinned_layout_of(rects, nth, u64(seed)), two_way: true))
      }
    }

    // Otherwise these screens would test very little.
    for code in [0, 1, 5] { expect codes.count(seen => seen == code) >= 50 }
  })
}

test "on drawn cards, detours are ended as the model ends them" with scenarios {
  set_time_limit(120s)
  with_tool(() => {
    var with_detours = 0
    for seed in 0..2000 {
      // Few designs have a detour, and the model is too slow to look for them.
      rects = card_rects(u64(seed), 7)
      before = model.old_links(rects)
      if model.detours(Pins(), before, rewire(rects, Pins(), before), 10).is_empty() { continue }

      with_detours += 1
      _ = check_against_model(layout_of(rects, 99), two_way: seed % 2 == 0)
    }

    expect with_detours >= 10  // Otherwise these screens would test very little.
  })
}
