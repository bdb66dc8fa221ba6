// Reads a screen's controls from JSON.
import json { Json }
import unicode
import ./geometry { Length, Rect }

pub type Id = Text where not it.is_blank(), "can't be blank"

pub data Control is Json {
  id: Id,
  x: i32,
  y: i32,
  width: Length,
  height: Length,
  disabled: Bool = false,
}

pub fn Control.rect(self) -> Rect { Rect { x: @x, y: @y, width: @width, height: @height } }

// What the report has in place of an id where an arrow leads nowhere.
pub const no_link = "(none)"

// The rest of the program names a control by its position in `enabled`, so a link has no way to
// name a disabled one.
pub type Layout { pub readonly enabled: List<Control>, pub readonly disabled: List<Control> }
  claim every control in @enabled { not control.disabled }

  // Nor can the report, which names a control by its id.
  claim every control in @disabled {
    control.id != no_link and every other in @enabled { other.id != control.id }
  }

  claim every at, control in @enabled {
    control.id != no_link and every earlier in 0..at { @enabled[earlier].id != control.id }
  }

pub data DuplicateId { id: Text }

// In the report, this id would look like another, like `no_link` or like nothing.
pub data UnclearId { id: Text }

// A table drops or replaces some characters, and its padding hides spaces at either end.
fn as_printed(id: Str) -> Text { unicode.trim(unicode.format_table([[id]], [])) }

fn check_unique(controls: [Control]) {
  claim succeeds == every at, control in controls {
    every earlier in 0..at { controls[earlier].id != control.id }
  }

  var ids = Set<Text>()
  for at, control in controls {
    invariant every earlier in 0..at { ids.has(controls[earlier].id) }
    invariant every id in ids {
      any earlier in 0..at { controls[earlier].id == id }
    }

    if ids.has(control.id) { fail DuplicateId { id: control.id } }
    ids.add(control.id)
  }
}

fn check_clear(controls: [Control]) {
  claim if succeeds {
    every control in controls { control.id != no_link }
  }

  var printed = Set<Text>.of(["", no_link])
  for control in controls {
    name = as_printed(control.id)
    if control.id == no_link or printed.has(name) { fail UnclearId { id: control.id } }
    printed.add(name)
  }
}

pub fn Layout.of(controls: [Control]) -> Layout {
  claim if succeeds {
    result.enabled == controls.filter(control => not control.disabled)
      and result.disabled == controls.filter(control => control.disabled)
  }

  check_unique(controls)
  check_clear(controls)
  Layout {
    enabled: controls.filter(control => not control.disabled),
    disabled: controls.filter(control => control.disabled),
  }
}

data LayoutFile is Json { controls: List<Control> }

// Unknown fields are refused, since a misspelled "disabled" would leave its control enabled.
pub fn Layout.parse(source: [u8]) -> Layout {
  Layout.of(json.decode_strict<LayoutFile>(source).controls)
}

pub fn Layout.rects(self) -> List<Rect> { @enabled.map(control => control.rect()) }
