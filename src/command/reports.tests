// Reports on layouts with no pins.
import server/scenarios { CommandResult, run_command }
import ../controls { Control }
import ../layout { LayoutFile }
import ./harness {
  bad_input, example, expect_example, run_example, run_layout, sign_in_renamed, still_stranded,
  with_tool,
}

test "the example is read from a file or from standard input" with scenarios {
  with_tool(() => {
    expect run_command("sign-in.json") == CommandResult { stdout: example("sign-in.txt") }
    expect run_command("", input: example("sign-in.json"))
      == CommandResult { stdout: example("sign-in.txt") }
    expect run_command("-", input: example("sign-in.json"))
      == CommandResult { stdout: example("sign-in.txt") }
  })
}

test "Right from a search field leads to the clear button inside it" with scenarios {
  expect_example("search")
}

test "five controls in a pile are all connected" with scenarios { expect_example("pile") }

test "a button on a card is linked in the direction in which its center is furthest"
    with scenarios {
  expect_example(each("card-corner", "card-bottom", "tile"))
}

test "a change that a later one makes needless is undone" with scenarios {
  expect_example("needless-change")
}

test "a risky change is kept once other changes win back what it cut off" with scenarios {
  expect_example("risky-change")
}

test "a clear button that's disabled, or connected already, gets no new link" with scenarios {
  expect_example(each("search-disabled", "search-connected"))
}

test "keypresses can be counted from any enabled control" with scenarios {
  with_tool(() => {
    expect run_command("--from register sign-in.json")
      == CommandResult { stdout: example("sign-in-from-register.txt") }
    expect run_command("--from passkey sign-in.json")
      == bad_input("--from: no enabled control has the id passkey")
  })
}

test "a button in the exact middle of a video is named, and the exit code is 1" with scenarios {
  with_tool(() => {
    expect run_example("", "video") == still_stranded(example("video.txt"))
  })
}

test "a control that can be left but not reached also gives exit code 1" with scenarios {
  controls: List<Control> = [
    Control { id: "field", x: 0, y: 0, width: 200, height: 30 },
    Control { id: "clear", x: 90, y: 5, width: 20, height: 20 },
    Control { id: "go", x: 220, y: 0, width: 40, height: 30 },
  ]

  with_tool(() => {
    outcome = run_layout("", LayoutFile { controls })
    expect outcome == still_stranded(outcome.stdout)
    expect outcome.stdout.contains("Stranded by the new links\n  clear  no way in\n\n")
  })
}

test "a screen with nothing enabled has nothing stranded" with scenarios {
  disabled = Control { id: "a", x: 0, y: 0, width: 1, height: 1, disabled: true }
  with_tool(() => {
    outcome = run_layout("", LayoutFile { controls: [disabled] })
    expect outcome.exit_code == 0 and outcome.stdout.starts_with("Links: none\n")
    expect outcome.stdout.ends_with("Disabled\n  a\n")
  })
}

test "with nothing enabled, the report still lists the pins that are set aside" with scenarios {
  expect_example("nothing-enabled")
}

test "an id can't send control characters to the terminal" with scenarios {
  with_tool(() => {
    outcome = run_layout("", sign_in_renamed("email", "e\n\u{1b}il"))
    expect outcome.stdout == example("sign-in.txt").replace("email", "e\u{fffd}\u{fffd}il")
  })
}
