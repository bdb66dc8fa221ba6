// Layouts that are refused with exit code 2.
import server/scenarios { CommandResult, run_command }
import ../controls { Control }
import ../layout { LayoutFile }
import ../screens { pin }
import ./harness { bad_input, example, example_with, run_layout, sign_in_renamed, with_tool }

test "bad input is refused with a reason" with scenarios {
  with_tool(() => {
    expect run_command("missing") == bad_input(`"missing": no such file or folder`)
    expect run_command("", input: "") == bad_input("must be JSON, but is empty")
    expect run_layout("", sign_in_renamed("forgot", "email"))
      == bad_input("two controls have the id email")
    expect run_layout("", sign_in_renamed("forgot", "passkey "))
      == bad_input(`the ids "passkey " and passkey would print alike`)
    expect run_layout("", sign_in_renamed("forgot", "(none) "))
      == bad_input(`the id "(none) " would be mistaken for another, or for no link`)
    expect run_command("", input: example("sign-in.json").replace("100", "0"))
      == bad_input(`"controls[2].width": must be at least 1`)
  })
}

test "an id that hides a zero-width space can't pass for a disabled control's" with scenarios {
  with_tool(() => {
    expect run_layout("", sign_in_renamed("forgot", "passkey\u{200b}"))
      == bad_input("the ids \"passkey\u{200b}\" and passkey would print alike")
  })
}

fn run_with_ids(ids: [Str]) -> CommandResult {
  controls = List.filled_by(ids.size, at => {
    Control { id: ids[at], x: 0, y: i32(40 * at), width: 100, height: 30 }
  })

  run_layout("", LayoutFile { controls })
}

test "an id with two spaces in a row can't pass for two columns" with scenarios {
  with_tool(() => {
    expect run_with_ids(["x", "a  b", "b"])
      == bad_input(`the id "a  b" has spaces in a row, so it would read as two columns`)
  })
}

test "an id with a space after it is named, and not just the one that it's like" with scenarios {
  with_tool(() => {
    expect run_with_ids(["save ", "save"])
      == bad_input(`the ids "save " and save would print alike`)
  })
}

test "of any two ids that would print alike, both are named" with scenarios {
  alike = ["é b", " é b", "é b ", "é\u{a0}b", "é b\u{200b}", "e\u{301} b"]
  with_tool(() => {
    for first in alike {
      for second in alike {
        if first == second { continue }
        expect run_with_ids([first, "x", second])
          == bad_input("the ids \"{first}\" and \"{second}\" would print alike")
      }
    }
  })
}

test "a bad pin is refused, with its control" with scenarios {
  with_tool(() => {
    expect run_layout("", example_with("sign-in", [pin("password", :up, "register")]))
      == bad_input("the up pin from password: its target register doesn't lie in that direction")
    expect run_layout("", example_with("sign-in", [pin("password", :up, "mail")]))
      == bad_input("the up pin from password: no control has the id mail")
    expect run_layout("", example_with("sign-in", List.filled(2, pin("passkey", :left, "(none)"))))
      == bad_input("the left pin from passkey: that arrow is pinned already")
  })
}
