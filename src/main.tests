// These tests run the real main, with the real Rust module, on a simulated machine.
import server/scenarios { CommandResult, run_command, start_command, write_file }
import ./controls { Control }
import ./geometry { Rect }
import ./layout { LayoutFile }
import ./links { Links, Neighbors }
import ./model
import ./old_focus { OldFocus }
import ./pins { Pins }
import ./reader
import ./rewire { rewire }
import ./screens {
  Tile, card_rects, piled_rects, pin, random_pins, rects_of, scattered_tiles, separate_rects_of,
  stacked_rects, with_own_centers,
}

const examples = embed "../examples/"

fn example(file: Str) -> Text {
  for (name, contents) in examples {
    if name == file { return contents.utf8_lossy() }
  }

  panic("there's no such example")
}

fn example_layout(name: Str) -> LayoutFile {
  json.decode_strict<LayoutFile>(example("{name}.json"))
}

// An example's controls, with these pins in place of its own.
fn example_with(name: Str, pins: [Pin]) -> LayoutFile {
  LayoutFile { ..example_layout(name), pins }
}

// The sign-in example, with one control renamed.
fn sign_in_renamed(old_id: Str, new_id: Str) -> LayoutFile {
  var layout = example_layout("sign-in")
  for edit control in layout.controls {
    if control.id == old_id { control.id = new_id }
  }

  layout
}

// The machine has the file sign-in.json.
fn with_tool(scene: fn()) {
  sign_in = example("sign-in.json")
  scenarios.run(main, autostart: false, files: [("sign-in.json", sign_in.bytes)], scene)
}

fn run_example(arguments: Str, name: Str) -> CommandResult {
  run_command(arguments, input: example("{name}.json"))
}

fn run_layout(arguments: Str, layout: LayoutFile) -> CommandResult {
  run_command(arguments, input: json.encode(layout))
}

// examples/NAME.json gives exit code 0, and the report in examples/NAME.txt.
fn expect_example(name: Str, arguments: Str = "") {
  with_tool(() => {
    expect run_example(arguments, name) == CommandResult { stdout: example("{name}.txt") }
  })
}

// What `--as-pins` prints for these pins, and the pins in what it printed.
fn pin_list(pins: [Pin]) -> Text { "\{\"pins\":{json.encode(copy pins)}}\n" }
fn saved_pins(printed: Str) -> List<Pin> { json.decode_strict<PinList>(printed).pins }

fn bad_input(message: Str) -> CommandResult {
  CommandResult { exit_code: 2, stderr: "arrows: {message}\n" }
}

fn still_stranded(printed: Str) -> CommandResult {
  stderr = "arrows: some controls are still stranded\n"
  CommandResult { exit_code: 1, stdout: printed, stderr }
}

fn pins_refusal(in_the_way: Str) -> CommandResult {
  stderr = "arrows: pins refused: a trip is lost or a control is stranded\n"
  CommandResult { exit_code: 5, stdout: in_the_way, stderr }
}

fn not_saved(pin: Pin) -> Text {
  "arrows: warning: the {pin.arrow.name} pin from {pin.from} to {pin.to} isn't saved,"
    + " since it's set aside and that arrow has changed\n"
}

test "the example is read from a file or from standard input" with scenarios {
  with_tool(() => {
    expect run_command("sign-in.json") == CommandResult { stdout: example("sign-in.txt") }
    expect run_command("", input: example("sign-in.json"))
      == CommandResult { stdout: example("sign-in.txt") }
    expect run_command("-", input: example("sign-in.json"))
      == CommandResult { stdout: example("sign-in.txt") }
  })
}

test "Right from a search field leads to the clear button inside it" with scenarios {
  expect_example("search")
}

test "five controls in a pile are all connected" with scenarios { expect_example("pile") }

test "a button on a card is linked in the direction in which its center is furthest"
    with scenarios {
  expect_example(each("card-corner", "card-bottom", "tile"))
}

test "a change that a later one makes needless is undone" with scenarios {
  expect_example("needless-change")
}

test "a risky change is kept once other changes win back what it cut off" with scenarios {
  expect_example("risky-change")
}

test "a clear button that's disabled, or connected already, gets no new link" with scenarios {
  expect_example(each("search-disabled", "search-connected"))
}

test "keypresses can be counted from any enabled control" with scenarios {
  with_tool(() => {
    expect run_command("--from register sign-in.json")
      == CommandResult { stdout: example("sign-in-from-register.txt") }
    expect run_command("--from passkey sign-in.json")
      == bad_input("--from: no enabled control has the id passkey")
  })
}

test "a button in the exact middle of a video is named, and the exit code is 1" with scenarios {
  with_tool(() => {
    expect run_example("", "video") == still_stranded(example("video.txt"))
  })
}

test "a control that can be left but not reached also gives exit code 1" with scenarios {
  controls: List<Control> = [
    Control { id: "field", x: 0, y: 0, width: 200, height: 30 },
    Control { id: "clear", x: 90, y: 5, width: 20, height: 20 },
    Control { id: "go", x: 220, y: 0, width: 40, height: 30 },
  ]

  with_tool(() => {
    outcome = run_layout("", LayoutFile { controls })
    expect outcome == still_stranded(outcome.stdout)
    expect outcome.stdout.contains("Stranded by the new links\n  clear  no way in\n\n")
  })
}

test "a screen with nothing enabled has nothing stranded" with scenarios {
  disabled = Control { id: "a", x: 0, y: 0, width: 1, height: 1, disabled: true }
  with_tool(() => {
    outcome = run_layout("", LayoutFile { controls: [disabled] })
    expect outcome.exit_code == 0 and outcome.stdout.starts_with("Links: none\n")
    expect outcome.stdout.ends_with("Disabled\n  a\n")
  })
}

test "with nothing enabled, the report still lists the pins that are set aside" with scenarios {
  expect_example("nothing-enabled")
}

test "an id can't send control characters to the terminal" with scenarios {
  with_tool(() => {
    outcome = run_layout("", sign_in_renamed("email", "e\n\u{1b}il"))
    expect outcome.stdout == example("sign-in.txt").replace("email", "e\u{fffd}\u{fffd}il")
  })
}

test "bad input is refused with a reason" with scenarios {
  with_tool(() => {
    expect run_command("missing") == bad_input(`"missing": no such file or folder`)
    expect run_command("", input: "") == bad_input("must be JSON, but is empty")
    expect run_layout("", sign_in_renamed("forgot", "email"))
      == bad_input("two controls have the id email")
    expect run_layout("", sign_in_renamed("forgot", "passkey "))
      == bad_input(`the ids "passkey " and passkey would print alike`)
    expect run_layout("", sign_in_renamed("forgot", "(none) "))
      == bad_input(`the id "(none) " would be mistaken for another, or for no link`)
    expect run_command("", input: example("sign-in.json").replace("100", "0"))
      == bad_input(`"controls[2].width": must be at least 1`)
  })
}

test "an id that hides a zero-width space can't pass for a disabled control's" with scenarios {
  with_tool(() => {
    expect run_layout("", sign_in_renamed("forgot", "passkey\u{200b}"))
      == bad_input("the ids \"passkey\u{200b}\" and passkey would print alike")
  })
}

fn run_with_ids(ids: [Str]) -> CommandResult {
  controls = List.filled_by(ids.size, at => {
    Control { id: ids[at], x: 0, y: i32(40 * at), width: 100, height: 30 }
  })

  run_layout("", LayoutFile { controls })
}

test "an id with two spaces in a row can't pass for two columns" with scenarios {
  with_tool(() => {
    expect run_with_ids(["x", "a  b", "b"])
      == bad_input(`the id "a  b" has spaces in a row, so it would read as two columns`)
  })
}

test "an id with a space after it is named, and not just the one that it's like" with scenarios {
  with_tool(() => {
    expect run_with_ids(["save ", "save"])
      == bad_input(`the ids "save " and save would print alike`)
  })
}

test "of any two ids that would print alike, both are named" with scenarios {
  alike = ["é b", " é b", "é b ", "é\u{a0}b", "é b\u{200b}", "e\u{301} b"]
  with_tool(() => {
    for first in alike {
      for second in alike {
        if first == second { continue }
        expect run_with_ids([first, "x", second])
          == bad_input("the ids \"{first}\" and \"{second}\" would print alike")
      }
    }
  })
}

test "a bad pin is refused, with its control" with scenarios {
  with_tool(() => {
    expect run_layout("", example_with("sign-in", [pin("password", :up, "register")]))
      == bad_input("the up pin from password: its target register doesn't lie in that direction")
    expect run_layout("", example_with("sign-in", [pin("password", :up, "mail")]))
      == bad_input("the up pin from password: no control has the id mail")
    expect run_layout("", example_with("sign-in", List.filled(2, pin("passkey", :left, "(none)"))))
      == bad_input("the left pin from passkey: that arrow is pinned already")
  })
}

test "an empty list of pins changes nothing" with scenarios {
  layout = example_with("sign-in", [])
  expect json.encode(layout).contains(`"pins":[]`)
  with_tool(() => {
    expect run_layout("", layout) == CommandResult { stdout: example("sign-in.txt") }
  })
}

test "pins that leave everything connected change nothing else" with scenarios {
  expect_example("inbox", "--from mail2")
}

test "a pin that agrees with the old link vetoes a change" with scenarios {
  expect_example("sign-in-veto")
}

test "connected links are mended around pins that break them" with scenarios {
  expect_example("toolbar")
}

test "the arrow of a pin that's set aside counts as unpinned" with scenarios {
  expect_example("sign-in-set-aside")
}

test "with a shared center, pins that lose no trip still give exit code 1" with scenarios {
  with_tool(() => {
    expect run_example("", "video-pinned") == still_stranded(example("video-pinned.txt"))
  })
}

test "pins that strand a control are refused, with those in the way" with scenarios {
  with_tool(() => {
    expect run_example("", "sign-in-refused") == pins_refusal(example("sign-in-refused.txt"))
  })
}

test "pins that lose an old trip are refused, even with a shared center" with scenarios {
  layout = example_with("video-pinned", [pin("share", :up, "play")])
  with_tool(() => {
    expect run_layout("", layout) == pins_refusal("""
      Pins in the way
        control  arrow  pinned  unreached
        share    up     play    video

      """)
  })
}

test "all pins are saved, in force or set aside, and then the changed links" with scenarios {
  layout = example_with("sign-in", [
    pin("register", :down, "(none)"),
    pin("sign-in", :down, "passkey"),
    pin("password", :down, "sign-in"),
  ])

  saved = `{"pins":[{"from":"register","arrow":"down","to":"(none)"},`
    + `{"from":"sign-in","arrow":"down","to":"passkey"},`
    + `{"from":"password","arrow":"down","to":"sign-in"},`
    + `{"from":"sign-in","arrow":"up","to":"forgot"}]}`

  with_tool(() => {
    expect run_layout("--as-pins", layout) == CommandResult { stdout: "{saved}\n" }
  })
}

test "a pin that's set aside gives way to a change of its arrow, with a warning" with scenarios {
  (overtaken, kept) = (pin("password", :down, "passkey"), pin("passkey", :down, "email"))
  with_tool(() => {
    expect run_layout("--as-pins", example_with("sign-in", [overtaken, kept])) == CommandResult {
      stdout: pin_list([kept, pin("password", :down, "forgot")]),
      stderr: not_saved(overtaken),
    }
  })
}

test "a pin that's set aside gives way to a return link, with a warning" with scenarios {
  with_tool(() => {
    expect run_example("--two-way --as-pins", "search-set-aside") == CommandResult {
      stdout: pin_list([pin("search", :right, "clear"), pin("clear", :left, "search")]),
      stderr: not_saved(pin("clear", :left, "back")),
    }
  })
}

test "saving gives the same exit codes and refusals as the report" with scenarios {
  with_tool(() => {
    expect run_example("--as-pins", "video") == still_stranded(`{"pins":[]}` + "\n")

    expect run_example("--as-pins", "sign-in-refused")
      == pins_refusal(example("sign-in-refused.txt"))
    expect run_command("--as-pins --from passkey sign-in.json")
      == bad_input("--from: no enabled control has the id passkey")
  })
}

test "a saved id is the one that was given, however a table would show it" with scenarios {
  id = each(
    "  a b  ",
    "a\"\\/b",
    "a\n\t\u{1b}\u{0}\u{7f}\u{9b}",
    "e\u{301}\u{200b}\u{202e}\u{2028}",
    "保存🙂",
  )
  with_tool(() => {
    outcome = run_layout("--as-pins", sign_in_renamed("forgot", id))
    expect outcome.exit_code == 0 and outcome.stdout.lines().size == 1
    expect saved_pins(outcome.stdout) == [pin("password", :down, id)]
  })
}

test "with --two-way, Left from the clear button goes back, and that's saved too" with scenarios {
  saved = `{"pins":[{"from":"search","arrow":"right","to":"clear"},`
    + `{"from":"clear","arrow":"left","to":"search"}]}`

  with_tool(() => {
    expect run_command("--help").stdout.contains("  --two-way  let the opposite arrow go back")
    expect run_example("--two-way", "search")
      == CommandResult { stdout: example("two-way-search.txt") }
    expect run_example("--two-way --as-pins", "search") == CommandResult { stdout: "{saved}\n" }
  })
}

test "a return link replaces an old link, and keypresses count it" with scenarios {
  expect_example("two-way-cards", "--two-way --from star2")
}

test "a pin in force blocks a return link and gets none, and one that's set aside doesn't block"
    with scenarios {
  expect_example(each("two-way-veto", "two-way-pinned", "two-way-set-aside"), "--two-way")
}

test "a changed arrow is left alone, and the first row gets one that several want" with scenarios {
  expect_example(each("two-way-form", "two-way-pile"), "--two-way")
}

test "a return link that would strand a control is left out, and the other is made" with scenarios {
  // Down from the title is the only way to the note, so it can't lead back to the photo.
  expect_example("two-way-left-out", "--two-way")
}

test "pinning both arrows insists on it, where pinning one would undo the other" with scenarios {
  (there, back) = (pin("photo", :up, "title"), pin("title", :down, "photo"))
  with_tool(() => {
    both = run_layout("--two-way --as-pins", example_with("two-way-left-out", [there, back]))
    expect both.exit_code == 0 and saved_pins(both.stdout)[..2] == [there, back]

    one = run_layout("--two-way --as-pins", example_with("two-way-left-out", [back]))
    expect one.exit_code == 0 and not saved_pins(one.stdout).has(there)
  })
}

test "a return link is made if another makes up for the link that it replaces" with scenarios {
  // Right from the tag was the only way to the clear button, until Right from the field led there.
  expect_example("two-way-tag", "--two-way")
}

test "a return link can connect the last stranded control, and the exit code is then 0"
    with scenarios {
  saved = pin_list([
    pin("c", :down, "(none)"),
    pin("d", :down, "a"),
    pin("e", :up, "(none)"),
    pin("a", :right, "e"),
    pin("b", :up, "d"),
    pin("e", :left, "a"),
    pin("f", :down, "b"),
  ])

  layout = example_layout("two-way-connects")
  with_tool(() => {
    expect run_example("--two-way --as-pins", "two-way-connects") == CommandResult { stdout: saved }
    expect check_against_model(layout, two_way: false) == 1
    expect check_against_model(layout, two_way: true) == 0
  })
}

test "pins are refused with the same table under --two-way" with scenarios {
  with_tool(() => {
    expect run_example(each("--two-way", "--two-way --as-pins"), "sign-in-refused")
      == pins_refusal(example("sign-in-refused.txt"))
  })
}

// A row of cards like the one in examples/card-row.json.
fn card_row(count: Size) -> LayoutFile {
  var controls = List<Control>()
  for at in 0..count {
    x = i32(220 * at)
    controls.push(Control { id: "card{at}", x, y: 0, width: 200, height: 150 })
    controls.push(Control { id: "photo{at}", x: x + 10, y: 10, width: 180, height: 100 })
    controls.push(Control { id: "more{at}", x: x + 174, y: 65, width: 20, height: 20 })
  }

  LayoutFile { controls }
}

test "in a row of cards, the next photo is 4 presses away, however long the row is" with scenarios {
  with_tool(() => {
    expect run_example("--from photo0", "card-row")
      == CommandResult { stdout: example("card-row.txt") }

    report = run_layout("--from photo0", card_row(60)).stdout
    expect report.lines().any(line => line.words().list() == ["photo1", "1", "4"])
  })
}

test "a trip of just 10 presses isn't a detour" with scenarios {
  saved = pin_list([
    pin("photo0", :right, "more0"),
    pin("card1", :right, "more1"),
    pin("card2", :right, "more2"),
    pin("card3", :right, "more3"),
    pin("more3", :left, "photo3"),
    pin("card4", :right, "more4"),
  ])

  with_tool(() => {
    expect run_layout("--as-pins", card_row(5)) == CommandResult { stdout: saved }
  })
}

test "a detour is ended around a pin, and that change gets a return link" with scenarios {
  veto = pin("more1", :left, "card0")
  saved = pin_list([
    veto,
    pin("photo0", :right, "more0"),
    pin("more0", :left, "photo0"),
    pin("card1", :right, "more1"),
    pin("card2", :right, "more2"),
    pin("photo2", :right, "more2"),
    pin("more2", :left, "photo2"),
    pin("card3", :right, "more3"),
    pin("more3", :left, "card3"),
    pin("card4", :right, "more4"),
    pin("more4", :left, "photo4"),
    pin("card5", :right, "more5"),
    pin("more5", :left, "card5"),
  ])

  with_tool(() => {
    expect run_layout("--two-way --as-pins", LayoutFile { ..card_row(6), pins: [veto] })
      == CommandResult { stdout: saved }
  })
}

test "a detour is left if no single change ends it" with scenarios {
  controls = List
    .filled_by(16, at => i32(at))
    .flat_map(
      at => [
        Control { id: "card{at}", x: 220 * at, y: 0, width: 200, height: 150 },
        Control { id: "check{at}", x: 220 * at + 6, y: 6, width: 20, height: 20 },
      ].list()
    )

  pins = [pin("check9", :right, "card10"), pin("card6", :down, "(none)")]
  var saved = pins.list()
  for at in 1..=11 {
    if at == 9 { saved.push(pin("card9", :left, "card1")) }
    if at == 11 { saved.push(pin("card11", :left, "check11")) }
    saved.push(pin("check{at}", :left, "check{at - 1}"))
  }

  with_tool(() => {
    expect run_layout("--as-pins", LayoutFile { controls, pins: pins.list() })
      == CommandResult { stdout: pin_list(saved) }
  })
}

test "a refusal that can't be written gives exit code 3" with scenarios {
  with_tool(() => {
    write_file("refused.json", example("sign-in-refused.json"))
    process = start_command("refused.json")
    process.close_output()
    expect process.wait_for_exit(1m) == 3
  })
}

test "lost output gives exit code 3" with scenarios {
  with_tool(() => {
    process = start_command("sign-in.json")
    process.close_output()
    expect process.wait_for_exit(1m) == 3
  })
}

fn expect_module_refused(message: Str) {
  with_tool(() => {
    expect run_command("sign-in.json")
      == CommandResult { exit_code: 4, stderr: "arrows: the old module{message}\n" }
  })
}

test "a wrong link from the old module gives exit code 4, and no report" with scenarios {
  OldFocus.nearest.answer_next(List.filled(5, Neighbors { up: 1 }))
  expect_module_refused("'s up link from email doesn't lead that way")
}

test "so do links for too few controls, or too many" with scenarios {
  size = each(0, 4, 6)
  OldFocus.nearest.answer_next(List.filled(size, Neighbors {}))
  expect_module_refused("'s list of links has size {size}, not 5")
}

// The search first asks for the score of a link that it might replace, and then for those of the
// candidates. In the example, each of those lists has one control.
fn spoil_scores(call: Size, scores: [Int]) {
  for _ in 0..call { OldFocus.scores.answer_next([10]) }
  OldFocus.scores.answer_next(copy scores)
}

test "so do too few scores, or too many" with scenarios {
  size = each(0, 2)
  spoil_scores(each(0, 1), List.filled(size, 10))
  expect_module_refused("'s list of scores has size {size}, not 1")
}

test "so does a negative score" with scenarios {
  score = each(-1, Int.min_value())
  spoil_scores(each(0, 1), [score])
  expect_module_refused(" gave the negative score {score}")
}

test "the lowest and the highest score are both accepted" with scenarios {
  OldFocus.scores.answer_next([each(0, Int.max_value())])
  OldFocus.scores.answer_next([each(0, Int.max_value())])
  with_tool(() => {
    outcome = run_command("sign-in.json")
    expect outcome.exit_code == 0 and outcome.stdout.contains("Stranded by the new links: none\n")
  })
}

// These rectangles as controls, of which every `nth` is disabled.
fn layout_of(rects: [Rect], nth: Int) -> LayoutFile {
  controls = List.filled_by(rects.size, at => {
    Rect { x, y, width, height } = rects[at]
    Control { id: "c{rects.size - at}", x, y, width, height, disabled: (at + 1) % nth == 0 }
  })

  LayoutFile { controls }
}

fn pinned_layout_of(rects: [Rect], nth: Int, seed: u64) -> LayoutFile {
  controls = layout_of(rects, nth).controls
  pins = random_pins(rects, model.old_links(rects), seed).map(((from, arrow), to) => {
    pin(controls[from].id, arrow, if to is some(at) { controls[at].id } else { "(none)" })
  })

  LayoutFile { controls, pins }
}

// A run whose report is true of the links that it prints.
data Run { outcome: CommandResult, before: Links, after: Links }

// Runs the command on a layout that it accepts, and tests all that it prints and its exit code.
// `start` is the position among the enabled controls that it's asked to count keypresses from.
fn checked_run(layout: LayoutFile, option: Str = "", start: Size = 0) -> Run {
  enabled = layout.controls.filter(control => not control.disabled)
  from = if start == 0 { "" } else { "--from {enabled[start].id}" }
  outcome = run_layout("{option} {from}", layout)
  (before, after) = reader.checked_report(outcome.stdout, layout.controls, layout.pins, start)
  expect outcome
    == if model.connects_all(after) {
      CommandResult { stdout: outcome.stdout }
    } else {
      still_stranded(outcome.stdout)
    }

  Run { outcome, before, after }
}

// Tests that the command chooses the model's links and can save them, or refuses the pins as the
// model does. Returns the exit code.
fn check_against_model(layout: LayoutFile, two_way: Bool = false) -> Int {
  enabled = layout.controls.filter(control => not control.disabled)
  (ids, rects) = (enabled.map(control => "{control.id}"), enabled.map(control => control.rect()))
  pins = reader.pins_in_force(ids, layout.pins)
  before = model.old_links(rects)
  chosen = model.rewired(rects, pins, before)
  has_own_centers = with_own_centers(rects).size == rects.size

  option = if two_way { "--two-way" } else { "" }
  if model.loses_a_trip(before, chosen) or (has_own_centers and not model.connects_all(chosen)) {
    outcome = run_layout(option, layout)
    reader.check_refusal(outcome.stdout, ids, rects, pins, chosen)
    expect outcome == pins_refusal(outcome.stdout)
    expect run_layout("--as-pins {option}", layout) == outcome
    return outcome.exit_code
  }

  one_way = model.with_detours_ended(rects, pins, before, chosen, 10)
  run = checked_run(layout, option)
  expect run.after == if two_way { model.two_way(pins, before, one_way) } else { one_way }
  expect not model.loses_a_trip(one_way, run.after)
  check_saving(layout, option, ids, run)
  run.outcome.exit_code
}

// Saves the links of this run, and runs again with what was saved. `ids` are the enabled controls'.
fn check_saving(layout: LayoutFile, option: Str, ids: [Text], run: Run) {
  // Each pin is saved, or else is named in a warning.
  rows = reader.changed_links(run.outcome.stdout)
  left_out = layout.pins.filter(pin => {
    not reader.is_in_force(ids, pin)
      and rows.any(row => row.from == pin.from and row.arrow == pin.arrow)
  })

  to_save = layout.pins.filter(pin => not left_out.has(pin)) + rows
  stderr = left_out.map(pin => not_saved(pin)).join("") + run.outcome.stderr
  saved = run_layout("--as-pins {option}", layout)
  expect saved == CommandResult { ..run.outcome, stdout: pin_list(to_save), stderr }
  if saved.exit_code != 0 { return }

  resaved = LayoutFile { ..layout, pins: saved_pins(saved.stdout) }
  again = checked_run(resaved)
  expect again.after == run.after
  expect again.outcome.exit_code == 0 and again.outcome.stdout.contains("\nChanged links: none\n")
  if not option.is_empty() { expect checked_run(resaved, option).outcome == again.outcome }
}

// Every `nth` is disabled, and keypresses are counted from a third of the way through the rest.
fn checked_run_on(rects: [Rect], nth: Int) -> Run {
  checked_run(layout_of(rects, nth), start: (rects.size - rects.size / nth) / 3)
}

type Nth = Int where 1 <= it <= 5

test "the report is true of any layout" (tiles: List<Tile>, nth: Nth) with scenarios {
  with_tool(() => {
    _ = checked_run_on(rects_of(tiles), nth)
    expect model.connects_all(checked_run_on(separate_rects_of(tiles), nth).after)
    expect model.connects_all(checked_run_on(with_own_centers(rects_of(tiles)), nth).after)
  })
}

test "the report is true at any coordinates" (rects: [Rect; 5]) with scenarios {
  with_tool(() => { _ = checked_run_on(rects, 4) })
}

test "the report is true of scattered, piled and stacked controls, mended or not" with scenarios {
  with_tool(() => {
    var mended = 0, stranded = 0
    for seed in 0..300 {
      var tiles = scattered_tiles(u64(seed), 3 + seed % 11)
      if seed % 3 == 0 {
        tiles = tiles.map(tile => Tile { ..tile, x: tile.x / 4, y: tile.y / 8 })
      }

      for rects in [rects_of(tiles), stacked_rects(u64(seed), tiles.size)] {
        Run { before, after, .. } = checked_run_on(rects, 2 + seed % 4)
        if after.rows != before.rows { mended += 1 }
        if not model.connects_all(after) { stranded += 1 }
      }
    }

    expect mended >= 20 and stranded >= 20  // Otherwise these screens would test very little.
  })
}

test "any pins are obeyed and can be saved, or else are refused" (tiles: [Tile; 6], seed: u64)
    with scenarios {
  with_tool(() => {
    _ = check_against_model(pinned_layout_of(rects_of(tiles), 5, seed))
  })
}

test "so are pins on scattered and stacked controls, with each exit code" with scenarios {
  set_time_limit(120s)
  with_tool(() => {
    var codes = List<Int>()
    for seed in 0..400 {
      count = seed % 9
      for rects in [rects_of(scattered_tiles(u64(seed), count)), stacked_rects(u64(seed), count)] {
        codes.push(check_against_model(pinned_layout_of(rects, 2 + seed % 7, u64(seed))))
      }
    }

    // Otherwise these screens would test very little.
    for code in [0, 1, 5] { expect codes.count(seen => seen == code) >= 50 }
  })
}

test "with --two-way, any layout gets the model's links" (tiles: [Tile; 6], seed: u64)
    with scenarios {
  with_tool(() => {
    _ = check_against_model(layout_of(rects_of(tiles), 5), two_way: true)
    _ = check_against_model(pinned_layout_of(rects_of(tiles), 5, seed), two_way: true)
  })
}

test "so do piled and stacked controls, pinned or not, with each exit code" with scenarios {
  set_time_limit(120s)
  with_tool(() => {
    var codes = List<Int>()
    for seed in 0..250 {
      (count, nth) = (seed % 9, 4 + seed % 7)
      for rects in [piled_rects(u64(seed), count), stacked_rects(u64(seed), count)] {
        codes.push(check_against_model(layout_of(rects, nth), two_way: true))
        codes.push(check_against_model(pinned_layout_of(rects, nth, u64(seed)), two_way: true))
      }
    }

    // Otherwise these screens would test very little.
    for code in [0, 1, 5] { expect codes.count(seen => seen == code) >= 50 }
  })
}

test "on drawn cards, detours are ended as the model ends them" with scenarios {
  set_time_limit(120s)
  with_tool(() => {
    var with_detours = 0
    for seed in 0..2000 {
      // Few designs have a detour, and the model is too slow to look for them.
      rects = card_rects(u64(seed), 7)
      before = model.old_links(rects)
      if model.detours(Pins(), before, rewire(rects, Pins(), before), 10).is_empty() { continue }

      with_detours += 1
      _ = check_against_model(layout_of(rects, 99), two_way: seed % 2 == 0)
    }

    expect with_detours >= 10  // Otherwise these screens would test very little.
  })
}
