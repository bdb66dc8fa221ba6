// Changed links whose old target is too far away.
import server/scenarios { CommandResult }
import ../controls { Control }
import ../layout { LayoutFile }
import ../screens { pin }
import ./harness { example, pin_list, run_example, run_layout, with_tool }

// A row of cards like the one in examples/card-row.json.
fn card_row(count: Size) -> LayoutFile {
  var controls = List<Control>()
  for at in 0..count {
    x = i32(220 * at)
    controls.push(Control { id: "card{at}", x, y: 0, width: 200, height: 150 })
    controls.push(Control { id: "photo{at}", x: x + 10, y: 10, width: 180, height: 100 })
    controls.push(Control { id: "more{at}", x: x + 174, y: 65, width: 20, height: 20 })
  }

  LayoutFile { controls }
}

test "in a row of cards, the next photo is 4 presses away, however long the row is" with scenarios {
  with_tool(() => {
    expect run_example("--from photo0", "card-row")
      == CommandResult { stdout: example("card-row.txt") }

    report = run_layout("--from photo0", card_row(60)).stdout
    expect report.lines().any(line => line.words().list() == ["photo1", "1", "4"])
  })
}

test "a trip of just 10 presses isn't a detour" with scenarios {
  saved = pin_list([
    pin("photo0", :right, "more0"),
    pin("card1", :right, "more1"),
    pin("card2", :right, "more2"),
    pin("card3", :right, "more3"),
    pin("more3", :left, "photo3"),
    pin("card4", :right, "more4"),
  ])

  with_tool(() => {
    expect run_layout("--as-pins", card_row(5)) == CommandResult { stdout: saved }
  })
}

test "a detour is ended around a pin, and that change gets a return link" with scenarios {
  veto = pin("more1", :left, "card0")
  saved = pin_list([
    veto,
    pin("photo0", :right, "more0"),
    pin("more0", :left, "photo0"),
    pin("card1", :right, "more1"),
    pin("card2", :right, "more2"),
    pin("photo2", :right, "more2"),
    pin("more2", :left, "photo2"),
    pin("card3", :right, "more3"),
    pin("more3", :left, "card3"),
    pin("card4", :right, "more4"),
    pin("more4", :left, "photo4"),
    pin("card5", :right, "more5"),
    pin("more5", :left, "card5"),
  ])

  with_tool(() => {
    expect run_layout("--two-way --as-pins", LayoutFile { ..card_row(6), pins: [veto] })
      == CommandResult { stdout: saved }
  })
}

test "a detour is left if no single change ends it" with scenarios {
  controls = List
    .filled_by(16, at => i32(at))
    .flat_map(
      at => [
        Control { id: "card{at}", x: 220 * at, y: 0, width: 200, height: 150 },
        Control { id: "check{at}", x: 220 * at + 6, y: 6, width: 20, height: 20 },
      ].list()
    )

  pins = [pin("check9", :right, "card10"), pin("card6", :down, "(none)")]
  var saved = pins.list()
  for at in 1..=11 {
    if at == 9 { saved.push(pin("card9", :left, "card1")) }
    if at == 11 { saved.push(pin("card11", :left, "check11")) }
    saved.push(pin("check{at}", :left, "check{at - 1}"))
  }

  with_tool(() => {
    expect run_layout("--as-pins", LayoutFile { controls, pins: pins.list() })
      == CommandResult { stdout: pin_list(saved) }
  })
}
