// Saving with `--as-pins`.
import server/scenarios { CommandResult, run_command }
import ../screens { pin }
import ./harness {
  bad_input, example, example_with, not_saved, pin_list, pins_refusal, run_example, run_layout,
  saved_pins, sign_in_renamed, still_stranded, with_tool,
}

test "all pins are saved, in force or set aside, and then the changed links" with scenarios {
  layout = example_with("sign-in", [
    pin("register", :down, "(none)"),
    pin("sign-in", :down, "passkey"),
    pin("password", :down, "sign-in"),
  ])

  saved = `{"pins":[{"from":"register","arrow":"down","to":"(none)"},`
    + `{"from":"sign-in","arrow":"down","to":"passkey"},`
    + `{"from":"password","arrow":"down","to":"sign-in"},`
    + `{"from":"sign-in","arrow":"up","to":"forgot"}]}`

  with_tool(() => {
    expect run_layout("--as-pins", layout) == CommandResult { stdout: "{saved}\n" }
  })
}

test "a pin that's set aside gives way to a change of its arrow, with a warning" with scenarios {
  (overtaken, kept) = (pin("password", :down, "passkey"), pin("passkey", :down, "email"))
  with_tool(() => {
    expect run_layout("--as-pins", example_with("sign-in", [overtaken, kept])) == CommandResult {
      stdout: pin_list([kept, pin("password", :down, "forgot")]),
      stderr: not_saved(overtaken),
    }
  })
}

test "a pin that's set aside gives way to a return link, with a warning" with scenarios {
  with_tool(() => {
    expect run_example("--two-way --as-pins", "search-set-aside") == CommandResult {
      stdout: pin_list([pin("search", :right, "clear"), pin("clear", :left, "search")]),
      stderr: not_saved(pin("clear", :left, "back")),
    }
  })
}

test "saving gives the same exit codes and refusals as the report" with scenarios {
  with_tool(() => {
    expect run_example("--as-pins", "video") == still_stranded(`{"pins":[]}` + "\n")

    expect run_example("--as-pins", "sign-in-refused")
      == pins_refusal(example("sign-in-refused.txt"))
    expect run_command("--as-pins --from passkey sign-in.json")
      == bad_input("--from: no enabled control has the id passkey")
  })
}

test "a saved id is the one that was given, however a table would show it" with scenarios {
  id = each(
    "  a b  ",
    "a\"\\/b",
    "a\n\t\u{1b}\u{0}\u{7f}\u{9b}",
    "e\u{301}\u{200b}\u{202e}\u{2028}",
    "保存🙂",
  )
  with_tool(() => {
    outcome = run_layout("--as-pins", sign_in_renamed("forgot", id))
    expect outcome.exit_code == 0 and outcome.stdout.lines().size == 1
    expect saved_pins(outcome.stdout) == [pin("password", :down, id)]
  })
}
