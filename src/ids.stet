// Refuses ids that a reader of the report couldn't tell apart.
import unicode
import ./controls { Control }

// What the report has in place of an id where an arrow leads nowhere.
pub const no_link = "(none)"

pub data DuplicateId { id: Text }

// What an id would look like in the report.
pub type Likeness = earlier_id(Text) | no_link_or_nothing | two_columns

pub data UnclearId { id: Text, likeness: Likeness }

// What a reader sees of an id. A table drops or replaces some characters, and its padding hides
// spaces at either end. A screen hides others, and draws an accent alike however it's encoded.
fn as_printed(id: Str) -> Text {
  var visible = ""
  for char in unicode.format_table([[id]], []).chars {
    if unicode.is_default_ignorable(char) { continue }
    visible.push_char(if char.is_space() { ' ' } else { char })
  }

  unicode.nfc(visible.trim())
}

pub fn check_unique(controls: [Control]) {
  claim succeeds == every at, control in controls {
    every earlier in 0..at { controls[earlier].id != control.id }
  }

  var ids = Set<Text>()
  for at, control in controls {
    invariant every earlier in 0..at { ids.has(controls[earlier].id) }
    invariant every id in ids {
      any earlier in 0..at { controls[earlier].id == id }
    }

    if ids.has(control.id) { fail DuplicateId { id: control.id } }
    ids.add(control.id)
  }
}

pub fn check_clear(controls: [Control]) {
  claim if succeeds {
    every control in controls { control.id != no_link }
  }

  var ids_by_name = Map<Text, Text>()
  for control in controls {
    (id, name) = (control.id, as_printed(control.id))
    if id == no_link or name == no_link or name.is_empty() {
      fail UnclearId { id, likeness: :no_link_or_nothing }
    }

    if name.contains("  ") { fail UnclearId { id, likeness: :two_columns } }
    if ids_by_name.get(name) is some(other) { fail UnclearId { id, likeness: :earlier_id(other) } }
    ids_by_name[name] = id
  }
}
