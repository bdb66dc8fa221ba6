const save = `{"id": "save", "x": -5, "y": 2, "width": 30, "height": 10}`
const undo = `{"id": "undo", "x": 40, "y": 2, "width": 30, "height": 10, "disabled": true}`

fn parse_controls(controls: Str) -> Layout { Layout.parse(`{"controls": [` + controls + `]}`) }

test "disabled controls are set aside" {
  layout = parse_controls("{undo}, {save}")
  expect layout.rects() == [Rect { x: -5, y: 2, width: 30, height: 10 }]
  expect layout.disabled.map(control => control.id) == ["undo"]
}

test "an id can't be used twice, even by a disabled control" {
  expect parse_controls("{save}, {undo.replace("undo", "save")}") fails DuplicateId { id: "save" }
}

test "a misspelled field is refused" {
  expect parse_controls(undo.replace("disabled", "disable")) fails json.Error { .. }
}

test "a bad value is refused, with its place" {
  width = each("0", "-1", "1.5", "2147483648", "null")
  expect parse_controls(save.replace("30", width)) fails json.Error {
    path: "controls[0].width",
    ..,
  }

  expect parse_controls(save.replace("save", " ")) fails json.Error { path: "controls[0].id", .. }
}
