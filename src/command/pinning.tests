// Pins that are obeyed, set aside or refused.
import json
import server/scenarios { CommandResult }
import ../screens { pin }
import ./harness {
  example, example_with, expect_example, pins_refusal, run_example, run_layout, still_stranded,
  with_tool,
}

test "an empty list of pins changes nothing" with scenarios {
  layout = example_with("sign-in", [])
  expect json.encode(layout).contains(`"pins":[]`)
  with_tool(() => {
    expect run_layout("", layout) == CommandResult { stdout: example("sign-in.txt") }
  })
}

test "pins that leave everything connected change nothing else" with scenarios {
  expect_example("inbox", "--from mail2")
}

test "a pin that agrees with the old link vetoes a change" with scenarios {
  expect_example("sign-in-veto")
}

test "connected links are mended around pins that break them" with scenarios {
  expect_example("toolbar")
}

test "the arrow of a pin that's set aside counts as unpinned" with scenarios {
  expect_example("sign-in-set-aside")
}

test "with a shared center, pins that lose no trip still give exit code 1" with scenarios {
  with_tool(() => {
    expect run_example("", "video-pinned") == still_stranded(example("video-pinned.txt"))
  })
}

test "pins that strand a control are refused, with those in the way" with scenarios {
  with_tool(() => {
    expect run_example("", "sign-in-refused") == pins_refusal(example("sign-in-refused.txt"))
  })
}

test "pins that lose an old trip are refused, even with a shared center" with scenarios {
  layout = example_with("video-pinned", [pin("share", :up, "play")])
  with_tool(() => {
    expect run_layout("", layout) == pins_refusal("""
      Pins in the way
        control  arrow  pinned  unreached
        share    up     play    video

      """)
  })
}
