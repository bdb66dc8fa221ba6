// Reads a screen's controls and pins from JSON.
import json { Json }
import ./controls { Control, centers_differ }
import ./geometry { Direction, Rect, are_apart, lies_toward }
import ./ids { check_clear, check_unique, no_link }
import ./pins { Pins, pins_point_true }
import ./written_pins { Pin, are_as_written, lie_their_way, place_pins }

// The rest of the program names a control by its position in `enabled`, so a link has no way to
// name a disabled one.
pub type Layout {
  pub readonly enabled: List<Control>,
  pub readonly disabled: List<Control>,
  pub readonly written: List<Pin>,  // All the pins, in the file's order.
  pub readonly pins: Pins,          // Those that are in force, by position.
}
  claim every control in @enabled { not control.disabled }

  // Nor can the report, which names a control by its id.
  claim every control in @disabled {
    control.id != no_link and every other in @enabled { other.id != control.id }
  }

  claim every at, control in @enabled {
    control.id != no_link and every earlier in 0..at { @enabled[earlier].id != control.id }
  }

  claim lie_their_way(@pins, @enabled)
  claim are_as_written(@pins, @written, @enabled, @disabled)

pub fn Layout.of(controls: [Control], written: [Pin]) -> Layout {
  claim if succeeds {
    result.enabled == controls.filter(control => not control.disabled)
      and result.disabled == controls.filter(control => control.disabled)
  }

  claim if succeeds { result.written == written }

  check_unique(controls)
  check_clear(controls)
  enabled = controls.filter(control => not control.disabled)
  disabled = controls.filter(control => control.disabled)
  Layout { enabled, disabled, written, pins: place_pins(written, enabled, disabled) }
}

pub data LayoutFile is Json { controls: List<Control>, pins: List<Pin> = [] }

// Unknown fields are refused, since a misspelled "disabled" would leave its control enabled.
pub fn Layout.parse(source: [u8]) -> Layout {
  file = json.decode_strict<LayoutFile>(source)
  Layout.of(file.controls, file.pins)
}

// The pins from or to a disabled control, in the file's order.
pub fn Layout.set_aside(self) -> List<Pin> {
  disabled_ids = Set.of(@disabled.map(control => control.id))
  @written.filter(pin => disabled_ids.has(pin.from) or disabled_ids.has(pin.to))
}

// How a link to this enabled control, or to none, is written.
pub fn Layout.name(self, control: Size?) -> Text {
  if control is some(at) { @enabled[at].id } else { no_link }
}

pub fn Layout.has_shared_center(self) -> Bool {
  claim result == not centers_differ(@enabled)

  var centers = Set<(Int, Int)>()
  for at, control in @enabled {
    invariant every earlier in 0..at { centers.has(@enabled[earlier].center()) }
    invariant every center in centers {
      any earlier in 0..at { @enabled[earlier].center() == center }
    }

    center = (2 * Int(control.x) + control.width, 2 * Int(control.y) + control.height)
    if centers.has(center) { return true }
    centers.add(center)
  }

  false
}

pub fn Layout.rects(self) -> List<Rect> {
  claim result.size == @enabled.size
  claim every from, origin in @enabled {
    every direction: Direction {
      every to, control in @enabled {
        lies_toward(result[from], direction, result[to]) == control.lies_from(direction, origin)
      }
    }
  }

  claim if centers_differ(@enabled) { are_apart(result) }
  claim pins_point_true(@pins, result)

  @enabled.map(control => control.rect())
}
