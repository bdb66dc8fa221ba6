// The return links of `--two-way`.
import server/scenarios { CommandResult, run_command }
import ../screens { pin }
import ./against_model { check_against_model }
import ./harness {
  example, example_layout, example_with, expect_example, pin_list, pins_refusal, run_example,
  run_layout, saved_pins, with_tool,
}

test "with --two-way, Left from the clear button goes back, and that's saved too" with scenarios {
  saved = `{"pins":[{"from":"search","arrow":"right","to":"clear"},`
    + `{"from":"clear","arrow":"left","to":"search"}]}`

  with_tool(() => {
    expect run_command("--help").stdout.contains("  --two-way  let the opposite arrow go back")
    expect run_example("--two-way", "search")
      == CommandResult { stdout: example("two-way-search.txt") }
    expect run_example("--two-way --as-pins", "search") == CommandResult { stdout: "{saved}\n" }
  })
}

test "a return link replaces an old link, and keypresses count it" with scenarios {
  expect_example("two-way-cards", "--two-way --from star2")
}

test "a pin in force blocks a return link and gets none, and one that's set aside doesn't block"
    with scenarios {
  expect_example(each("two-way-veto", "two-way-pinned", "two-way-set-aside"), "--two-way")
}

test "a changed arrow is left alone, and the first row gets one that several want" with scenarios {
  expect_example(each("two-way-form", "two-way-pile"), "--two-way")
}

test "a return link that would strand a control is left out, and the other is made" with scenarios {
  // Down from the title is the only way to the note, so it can't lead back to the photo.
  expect_example("two-way-left-out", "--two-way")
}

test "pinning both arrows insists on a return link, where pinning one undoes the other"
    with scenarios {
  (there, back) = (pin("photo", :up, "title"), pin("title", :down, "photo"))
  with_tool(() => {
    both = run_layout("--two-way --as-pins", example_with("two-way-left-out", [there, back]))
    expect both.exit_code == 0 and saved_pins(both.stdout)[..2] == [there, back]

    one = run_layout("--two-way --as-pins", example_with("two-way-left-out", [back]))
    expect one.exit_code == 0 and not saved_pins(one.stdout).has(there)
  })
}

test "a return link is made if another makes up for the link that it replaces" with scenarios {
  // Right from the tag was the only way to the clear button, until Right from the field led there.
  expect_example("two-way-tag", "--two-way")
}

test "a return link can connect the last stranded control, and the exit code is then 0"
    with scenarios {
  saved = pin_list([
    pin("c", :down, "(none)"),
    pin("d", :down, "a"),
    pin("e", :up, "(none)"),
    pin("a", :right, "e"),
    pin("b", :up, "d"),
    pin("e", :left, "a"),
    pin("f", :down, "b"),
  ])

  layout = example_layout("two-way-connects")
  with_tool(() => {
    expect run_example("--two-way --as-pins", "two-way-connects") == CommandResult { stdout: saved }
    expect check_against_model(layout, two_way: false) == 1
    expect check_against_model(layout, two_way: true) == 0
  })
}

test "pins are refused with the same table under --two-way" with scenarios {
  with_tool(() => {
    expect run_example(each("--two-way", "--two-way --as-pins"), "sign-in-refused")
      == pins_refusal(example("sign-in-refused.txt"))
  })
}
