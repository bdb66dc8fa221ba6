// arrows [--from ID] [--two-way] [--as-pins] [LAYOUT]
//
// Reads a layout, rewires its arrow keys and prints a report. README.md lists the exit codes.
import cli
import io
import json
import ./controls { centers_differ }
import ./ids { DuplicateId, UnclearId }
import ./layout { Layout }
import ./links { WrongLink }
import ./old_focus { BadAnswer }
import ./report { Refusal, Report }
import ./saving { PinList, Saved, is_replaced }
import ./survey
import ./tables { render_refusal, render_report }
import ./trips { is_connected }
import ./written_pins { BadPin, Pin }

// Rewires a screen's arrow keys so that every control can be reached and left.
data Options {
  file: cli.FileOrDash?,  // the controls and pins, in JSON (default: standard input)
  from: Text?,            // count keypresses from this control (default: the first enabled one)
  two_way: Bool,          // let the opposite arrow go back along a changed link, if no trip is lost
  as_pins: Bool,          // print the pinned and changed links as JSON pins, in place of the report
}

Options is cli.Cli { file as "LAYOUT", from as "--from ID" }

type Failure = bad_input(LogLine) | output_lost(LogLine) | bad_old_module(LogLine) | pins_refused

fn unclear_id_text(unclear: UnclearId) -> LogLine {
  match unclear.likeness {
    :earlier_id(other) => "the ids {other} and {unclear.id} would print alike"
    :no_link_or_nothing => "the id {unclear.id} would be mistaken for another, or for no link"
    :two_columns => "the id {unclear.id} has spaces in a row, so it would read as two columns"
  }
}

fn pin_fault_text(bad: BadPin) -> LogLine {
  match bad.fault {
    :unknown_id(id) => "no control has the id {id}"
    :pinned_twice => "that arrow is pinned already"
    :wrong_way => "its target {bad.pin.to} doesn't lie in that direction"
  }
}

fn read_layout(file: cli.FileOrDash?) -> Layout {
  Layout.parse(io.reader_or_stdin(file?.path()).read_all()) catch e {
    fail Failure.bad_input(match e {
      io.Error(reason) => "{reason}"
      json.Error(reason) => "{reason}"
      DuplicateId(duplicate) => "two controls have the id {duplicate.id}"
      UnclearId(unclear) => unclear_id_text(unclear)
      BadPin(bad) => "the {bad.pin.arrow} pin from {bad.pin.from}: {pin_fault_text(bad)}"
    })
  }
}

fn find_start(layout: Layout, from: Text?) -> Size? {
  id = from else return if layout.enabled.is_empty() { none } else { 0 }
  start = layout.enabled.find_where(control => control.id == id)
  if start is none {
    fail Failure.bad_input("--from: no enabled control has the id {id}")
  }

  start
}

fn bad_answer_text(answer: BadAnswer) -> LogLine {
  match answer {
    :row_count(given, wanted) => "the old module's list of links has size {given}, not {wanted}"
    :score_count(given, wanted) => "the old module's list of scores has size {given}, not {wanted}"
    :negative_score(score) => "the old module gave the negative score {score}"
  }
}

fn print(text: Str) {
  io.write_stdout(text) catch e { fail Failure.output_lost("the output is incomplete: {e}") }
}

fn make_report(layout: Layout, two_way: Bool) -> Report {
  Report.of(layout, two_way) catch e {
    match e {
      BadAnswer(answer) => fail Failure.bad_old_module(bad_answer_text(answer))
      WrongLink(wrong) => {
        id = layout.enabled[wrong.from].id
        fail Failure.bad_old_module(
          "the old module's {wrong.direction} link from {id} doesn't lead that way"
        )
      }
      Refusal(refusal) => {
        print(render_refusal(refusal, layout))
        fail Failure.pins_refused
      }
    }
  }
}

fn warn_not_saved(pin: Pin) {
  var line: LogLine =
    "arrows: warning: the {pin.arrow} pin from {pin.from} to {pin.to} isn't saved,"
  line.add(" since it's set aside and that arrow has changed")
  Log.line(line)
}

// What to print, and the pins to warn of first.
data Output { text: Text, not_saved: List<Pin> = [] }

fn output_of(report: Report, start: Size?, as_pins: Bool) -> Output {
  claim as_pins
    or any render_report(rendered, _) returned text { rendered == report and result.text == text }

  claim not as_pins
    or any Saved.of(source) returned saved {
      source == report
        and any PinList.text(list) returned text { list == saved.list and result.text == text }
    }

  claim not as_pins or every pin in report.layout.written {
    if is_replaced(report, pin) { result.not_saved.has(pin) }
  }

  if not as_pins { return Output { text: render_report(report, start) } }

  saved = Saved.of(report)
  Output { text: saved.list.text(), not_saved: saved.replaced }
}

fn warn_of_all(not_saved: [Pin]) {
  claim every unsaved in not_saved { warn_not_saved(pin: unsaved) called }

  for pin in not_saved { warn_not_saved(pin) }
}

// Returns whether the new links connect everything.
fn run(options: Options) -> Bool {
  // `Saved.of` saves every pin that isn't replaced, so none is lost without a warning.
  claim after output_of(report, _, as_pins) returned _ {
    not as_pins or every written in report.layout.written {
      if is_replaced(report, written) { warn_not_saved(pin: written) called }
    }
  }

  layout = read_layout(options.file)
  start = find_start(layout, options.from)
  report = make_report(layout, options.two_way)
  output = output_of(report, start, options.as_pins)
  warn_of_all(output.not_saved)
  print(output.text)
  survey.stranded(report.after).is_empty()
}

fn main() -> u8 {
  // Exit code 0 promises that the printed links connect everything, unless it follows `--help`.
  claim if result == 0 {
    cli.read<Options> failed _ or any output_of(report, _, _) returned output {
      io.printed() == output.text.bytes and is_connected(report.after)
    }
  }

  // Exit code 1 says that they don't, and that two enabled controls share a center.
  claim if result == 1 {
    any output_of(report, _, _) returned output {
      io.printed() == output.text.bytes
        and not is_connected(report.after)
        and not centers_differ(report.layout.enabled)
    }
  }

  // Exit code 5 comes with the table of pins in the way, and no links.
  claim if result == 5 {
    any render_refusal returned text { io.printed() == text.bytes }
  }

  // What's printed is the report on the layout that was read.
  claim before output_of(report, _, _) {
    last Layout.parse returned layout and report.layout == layout
  }

  options = cli.read<Options>("arrows") catch e { return cli.report(e) }
  connects_all = run(options) catch failure {
    return match failure {
      :bad_input(message) => io.report(2, "arrows: {message}")
      :output_lost(message) => io.report(3, "arrows: {message}")
      :bad_old_module(message) => io.report(4, "arrows: {message}")
      :pins_refused => io.report(5, "arrows: pins refused: a trip is lost or a control is stranded")
    }
  }

  if connects_all { 0 } else { io.report(1, "arrows: some controls are still stranded") }
}
