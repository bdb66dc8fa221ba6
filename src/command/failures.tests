// Output that can't be written, and answers of the old module that can't be used.
import server/scenarios { CommandResult, run_command, start_command, write_file }
import ../links { Neighbors }
import ../old_focus { OldFocus }
import ./harness { example, with_tool }

test "a refusal that can't be written gives exit code 3" with scenarios {
  with_tool(() => {
    write_file("refused.json", example("sign-in-refused.json"))
    process = start_command("refused.json")
    process.close_output()
    expect process.wait_for_exit(1m) == 3
  })
}

test "lost output gives exit code 3" with scenarios {
  with_tool(() => {
    process = start_command("sign-in.json")
    process.close_output()
    expect process.wait_for_exit(1m) == 3
  })
}

fn expect_module_refused(message: Str) {
  with_tool(() => {
    expect run_command("sign-in.json")
      == CommandResult { exit_code: 4, stderr: "arrows: the old module{message}\n" }
  })
}

test "a wrong link from the old module gives exit code 4, and no report" with scenarios {
  OldFocus.nearest.answer_next(List.filled(5, Neighbors { up: 1 }))
  expect_module_refused("'s up link from email doesn't lead that way")
}

test "links for too few controls, or too many, give exit code 4" with scenarios {
  size = each(0, 4, 6)
  OldFocus.nearest.answer_next(List.filled(size, Neighbors {}))
  expect_module_refused("'s list of links has size {size}, not 5")
}

// The search first asks for the score of a link that it might replace, and then for those of the
// candidates. In the example, each of those lists has one control.
fn spoil_scores(call: Size, scores: [Int]) {
  for _ in 0..call { OldFocus.scores.answer_next([10]) }
  OldFocus.scores.answer_next(copy scores)
}

test "too few scores, or too many, give exit code 4" with scenarios {
  size = each(0, 2)
  spoil_scores(each(0, 1), List.filled(size, 10))
  expect_module_refused("'s list of scores has size {size}, not 1")
}

test "a negative score gives exit code 4" with scenarios {
  score = each(-1, Int.min_value())
  spoil_scores(each(0, 1), [score])
  expect_module_refused(" gave the negative score {score}")
}

test "the lowest and the highest score are both accepted" with scenarios {
  OldFocus.scores.answer_next([each(0, Int.max_value())])
  OldFocus.scores.answer_next([each(0, Int.max_value())])
  with_tool(() => {
    outcome = run_command("sign-in.json")
    expect outcome.exit_code == 0 and outcome.stdout.contains("Stranded by the new links: none\n")
  })
}
