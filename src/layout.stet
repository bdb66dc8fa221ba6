// Reads a screen's controls from JSON.
import json { Json }
import ./geometry { Length, Rect }

pub type Id = Text where not it.is_blank(), "can't be blank"

pub data Control is Json {
  id: Id,
  x: i32,
  y: i32,
  width: Length,
  height: Length,
  disabled: Bool = false,
}

pub fn Control.rect(self) -> Rect { Rect { x: @x, y: @y, width: @width, height: @height } }

// The rest of the program names a control by its position in `enabled`, so a link has no way to
// name a disabled one.
pub type Layout { pub readonly enabled: List<Control>, pub readonly disabled: List<Control> }
  claim every control in @enabled { not control.disabled }

pub data DuplicateId { id: Text }

pub fn Layout.of(controls: [Control]) -> Layout {
  claim if succeeds {
    result.enabled == controls.filter(control => not control.disabled)
  }

  var ids = Set<Text>()
  for control in controls {
    if ids.has(control.id) { fail DuplicateId { id: control.id } }
    ids.add(control.id)
  }

  Layout {
    enabled: controls.filter(control => not control.disabled),
    disabled: controls.filter(control => control.disabled),
  }
}

data LayoutFile is Json { controls: List<Control> }

// Unknown fields are refused, since a misspelled "disabled" would leave its control enabled.
pub fn Layout.parse(source: [u8]) -> Layout {
  Layout.of(json.decode_strict<LayoutFile>(source).controls)
}

pub fn Layout.rects(self) -> List<Rect> { @enabled.map(control => control.rect()) }
