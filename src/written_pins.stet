// Pins as they're written, by ids, and how they're checked and placed on the controls.
import json { Json }
import ./controls { Control }
import ./geometry { Direction, lies_toward }
import ./ids { no_link }
import ./pins { Pins }

// A pin as it's written, by ids. `to` may be `no_link`.
pub data Pin is Json { from: Text, arrow: Direction, to: Text }

// Whether this is how to write that the arrow leads to `target`.
pub spec fn Pin.means(
  self,
  enabled: [Control],
  from: Size,
  direction: Direction,
  target: Size?,
) -> Bool {
  from < enabled.size and enabled[from].id == @from and direction == @arrow and match target {
    some(to) => to < enabled.size and enabled[to].id == @to
    none => @to == no_link
  }
}

pub spec fn Pin.is_in_force(self, disabled: [Control]) -> Bool {
  every control in disabled { control.id != @from and control.id != @to }
}

// `pins` has each written pin that's in force, and none that wasn't written.
pub spec fn are_as_written(
  pins: Pins,
  written: [Pin],
  enabled: [Control],
  disabled: [Control],
) -> Bool {
  (every pin in written {
    if pin.is_in_force(disabled) {
      any (from, direction), to in pins { pin.means(enabled, from, direction, to) }
    }
  })
    and every (from, direction), to in pins {
      any pin in written { pin.means(enabled, from, direction, to) }
    }
}

pub spec fn lie_their_way(pins: Pins, enabled: [Control]) -> Bool {
  every (from, direction), target in pins {
    from < enabled.size
      and if target is some(to) {
        to < enabled.size and enabled[to].lies_from(direction, enabled[from])
      }
  }
}

pub type PinFault = unknown_id(Text) | pinned_twice | wrong_way

pub data BadPin { pin: Pin, fault: PinFault }

// Checks every pin, and returns those that are in force.
pub fn place_pins(written: [Pin], enabled: [Control], disabled: [Control]) -> Pins {
  claim if succeeds { lie_their_way(result, enabled) }
  claim if succeeds { are_as_written(result, written, enabled, disabled) }

  var positions = Map<Text, Size>(), disabled_ids = Set<Text>()
  for at, control in enabled {
    invariant every id, position in positions { position < at and enabled[position].id == id }

    positions[control.id] = at
  }

  for control in disabled {
    invariant every id in disabled_ids {
      any other in disabled { other.id == id }
    }

    disabled_ids.add(control.id)
  }

  var pins = Pins(), arrows = Set<(Text, Direction)>()
  for at, pin in written {
    invariant lie_their_way(pins, enabled)
    invariant are_as_written(pins, written[..at], enabled, disabled)
    invariant every (from, direction), _ in pins { arrows.has((enabled[from].id, direction)) }

    if not positions.has(pin.from) and not disabled_ids.has(pin.from) {
      fail BadPin { pin, fault: :unknown_id(pin.from) }
    }

    if not positions.has(pin.to) and not disabled_ids.has(pin.to) and pin.to != no_link {
      fail BadPin { pin, fault: :unknown_id(pin.to) }
    }

    if arrows.has((pin.from, pin.arrow)) { fail BadPin { pin, fault: :pinned_twice } }
    arrows.add((pin.from, pin.arrow))

    if disabled_ids.has(pin.from) or disabled_ids.has(pin.to) { continue }

    from = positions[pin.from]
    target: Size? = if pin.to == no_link { none } else { positions[pin.to] }
    if target is some(to) and not lies_toward(enabled[from].rect(), pin.arrow, enabled[to].rect()) {
      fail BadPin { pin, fault: :wrong_way }
    }

    pins[(from, pin.arrow)] = target
  }

  pins
}
