// These tests run the real main, with the real Rust module, on a simulated machine.
import server/scenarios { CommandResult, run_command, start_command }
import ./links { Neighbors }
import ./old_focus { OldFocus }

const sign_in: Str = embed "../examples/sign-in.json"
const sign_in_report: Str = embed "../examples/sign-in.txt"

fn with_tool(scene: fn()) {
  scenarios.run(main, autostart: false, files: [("sign-in.json", sign_in)], scene)
}

fn refusal(message: Str) -> CommandResult {
  CommandResult { exit_code: 2, stderr: "arrows: {message}\n" }
}

test "the example is read from a file or from standard input" with scenarios {
  with_tool(() => {
    expect run_command("sign-in.json") == CommandResult { stdout: sign_in_report }
    expect run_command("", input: sign_in) == CommandResult { stdout: sign_in_report }
    expect run_command("-", input: sign_in) == CommandResult { stdout: sign_in_report }
  })
}

test "keypresses can be counted from any enabled control" with scenarios {
  with_tool(() => {
    expect run_command("--from register sign-in.json").stdout.contains("""
      Keypresses
        from register to    old  new
        email                 3    3
        password              2    2
        forgot            never    3
        sign-in               1    1
        register              0    0
      """)

    expect run_command("--from passkey sign-in.json")
      == refusal("--from: no enabled control has the id passkey")
  })
}

test "a control that can't be linked is named, and the exit code is 1" with scenarios {
  input = `{"controls": [{"id": "card", "x": 0, "y": 0, "width": 90, "height": 90},`
    + `{"id": "close", "x": 70, "y": 0, "width": 20, "height": 20}]}`

  with_tool(() => {
    outcome = run_command("", input: input)
    expect outcome.exit_code == 1 and outcome.stderr == "arrows: some controls are still stranded\n"
    expect outcome.stdout.contains("Stranded by the new links\n  close  no way in or back\n")
    expect outcome.stdout.contains("mean keypresses  n/a  n/a\n")
  })
}

test "a control that can be left but not reached also gives exit code 1" with scenarios {
  input = `{"controls": [{"id": "field", "x": 0, "y": 0, "width": 200, "height": 30},`
    + `{"id": "clear", "x": 170, "y": 5, "width": 20, "height": 20},`
    + `{"id": "go", "x": 220, "y": 0, "width": 40, "height": 30}]}`

  with_tool(() => {
    outcome = run_command("", input: input)
    expect outcome.exit_code == 1 and outcome.stderr == "arrows: some controls are still stranded\n"
    expect outcome.stdout.contains("Stranded by the new links\n  clear  no way in\n\n")
  })
}

test "a screen with nothing enabled has nothing stranded" with scenarios {
  input = `{"controls": [{"id": "a", "x": 0, "y": 0, "width": 1, "height": 1, "disabled": true}]}`
  with_tool(() => {
    outcome = run_command("", input: input)
    expect outcome.exit_code == 0 and outcome.stdout.starts_with("Links: none\n")
    expect outcome.stdout.ends_with("Disabled\n  a\n")
  })
}

test "an id can't send control characters to the terminal" with scenarios {
  with_tool(() => {
    outcome = run_command("", input: sign_in.replace("email", `e\n\u001bil`))
    expect outcome.stdout == sign_in_report.replace("email", "e\u{fffd}\u{fffd}il")
  })
}

test "bad input is refused with a reason" with scenarios {
  with_tool(() => {
    expect run_command("missing") == refusal(`"missing": no such file or folder`)
    expect run_command("", input: "") == refusal("must be JSON, but is empty")
    expect run_command("", input: sign_in.replace("forgot", "email"))
      == refusal("two controls have the id email")
    expect run_command("", input: sign_in.replace("forgot", "passkey "))
      == refusal("the id passkey would be mistaken for another, or for no link")
    expect run_command("", input: sign_in.replace("100", "0"))
      == refusal(`"controls[2].width": must be at least 1`)
  })
}

test "lost output gives exit code 3" with scenarios {
  with_tool(() => {
    process = start_command("sign-in.json")
    process.close_output()
    expect process.wait_for_exit(1m) == 3
  })
}

fn expect_module_refused(message: Str) {
  with_tool(() => {
    expect run_command("sign-in.json")
      == CommandResult { exit_code: 4, stderr: "arrows: the old module{message}\n" }
  })
}

test "a wrong link from the old module gives exit code 4, and no report" with scenarios {
  OldFocus.nearest.answer_next(List.filled(5, Neighbors { up: 1 }))
  expect_module_refused("'s up link from email doesn't lead that way")
}

test "so do links for too few controls, or too many" with scenarios {
  size = each(0, 4, 6)
  OldFocus.nearest.answer_next(List.filled(size, Neighbors {}))
  expect_module_refused("'s list of links has size {size}, not 5")
}

// The search first asks for the score of a link that it might replace, and then for those of the
// candidates. In the example, each of those lists has one control.
fn spoil_scores(call: Size, scores: [Int]) {
  for _ in 0..call { OldFocus.scores.answer_next([10]) }
  OldFocus.scores.answer_next(copy scores)
}

test "so do too few scores, or too many" with scenarios {
  size = each(0, 2)
  spoil_scores(each(0, 1), List.filled(size, 10))
  expect_module_refused("'s list of scores has size {size}, not 1")
}

test "so does a negative score" with scenarios {
  score = each(-1, Int.min_value())
  spoil_scores(each(0, 1), [score])
  expect_module_refused(" gave the negative score {score}")
}

test "the lowest and the highest score are both accepted" with scenarios {
  OldFocus.scores.answer_next([each(0, Int.max_value())])
  OldFocus.scores.answer_next([each(0, Int.max_value())])
  with_tool(() => {
    outcome = run_command("sign-in.json")
    expect outcome.exit_code == 0 and outcome.stdout.contains("Stranded by the new links: none\n")
  })
}
