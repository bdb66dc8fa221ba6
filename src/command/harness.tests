// Runs the real main, with the real Rust module, on a simulated machine. The other files in this
// folder use it.
import json
import server/scenarios { CommandResult, run_command }
import ../layout { LayoutFile }
import ../main
import ../saving { PinList }
import ../written_pins { Pin }

const examples = embed "../../examples/"

pub fn example(file: Str) -> Text {
  for (name, contents) in examples {
    if name == file { return contents.utf8_lossy() }
  }

  panic("there's no such example")
}

pub fn example_layout(name: Str) -> LayoutFile {
  json.decode_strict<LayoutFile>(example("{name}.json"))
}

// An example's controls, with these pins in place of its own.
pub fn example_with(name: Str, pins: [Pin]) -> LayoutFile {
  LayoutFile { ..example_layout(name), pins }
}

// The sign-in example, with one control renamed.
pub fn sign_in_renamed(old_id: Str, new_id: Str) -> LayoutFile {
  var layout = example_layout("sign-in")
  for edit control in layout.controls {
    if control.id == old_id { control.id = new_id }
  }

  layout
}

// The machine has the file sign-in.json.
pub fn with_tool(scene: fn()) {
  sign_in = example("sign-in.json")
  scenarios.run(main.main, autostart: false, files: [("sign-in.json", sign_in.bytes)], scene)
}

pub fn run_example(arguments: Str, name: Str) -> CommandResult {
  run_command(arguments, input: example("{name}.json"))
}

pub fn run_layout(arguments: Str, layout: LayoutFile) -> CommandResult {
  run_command(arguments, input: json.encode(layout))
}

// examples/NAME.json gives exit code 0, and the report in examples/NAME.txt.
pub fn expect_example(name: Str, arguments: Str = "") {
  with_tool(() => {
    expect run_example(arguments, name) == CommandResult { stdout: example("{name}.txt") }
  })
}

// What `--as-pins` prints for these pins, and the pins in what it printed.
pub fn pin_list(pins: [Pin]) -> Text { "\{\"pins\":{json.encode(copy pins)}}\n" }
pub fn saved_pins(printed: Str) -> List<Pin> { json.decode_strict<PinList>(printed).pins }

pub fn bad_input(message: Str) -> CommandResult {
  CommandResult { exit_code: 2, stderr: "arrows: {message}\n" }
}

pub fn still_stranded(printed: Str) -> CommandResult {
  stderr = "arrows: some controls are still stranded\n"
  CommandResult { exit_code: 1, stdout: printed, stderr }
}

pub fn pins_refusal(in_the_way: Str) -> CommandResult {
  stderr = "arrows: pins refused: a trip is lost or a control is stranded\n"
  CommandResult { exit_code: 5, stdout: in_the_way, stderr }
}

pub fn not_saved(pin: Pin) -> Text {
  "arrows: warning: the {pin.arrow.name} pin from {pin.from} to {pin.to} isn't saved,"
    + " since it's set aside and that arrow has changed\n"
}
