// Reads a screen's controls and pins from JSON.
import json { Json }
import unicode
import ./geometry { Direction, Length, Rect, are_apart, lies_toward }
import ./pins { Pins, pins_point_true }

pub type Id = Text where not it.is_blank(), "can't be blank"

pub data Control is Json {
  id: Id,
  x: i32,
  y: i32,
  width: Length,
  height: Length,
  disabled: Bool = false,
}

pub fn Control.rect(self) -> Rect { Rect { x: @x, y: @y, width: @width, height: @height } }

// Doubled, so that it's in whole numbers.
spec fn Control.center(self) -> (Int, Int) { (2 * @x + @width, 2 * @y + @height) }

// Each one's center is past the other's nearer edge.
spec fn Control.is_clear_of(self, direction: Direction, origin: Control) -> Bool {
  (x, y) = @center()
  (origin_x, origin_y) = origin.center()
  match direction {
    :up => y < 2 * origin.y and origin_y > 2 * (@y + @height)
    :down => y > 2 * (origin.y + origin.height) and origin_y < 2 * @y
    :left => x < 2 * origin.x and origin_x > 2 * (@x + @width)
    :right => x > 2 * (origin.x + origin.width) and origin_x < 2 * @x
  }
}

// "Lies in that direction", as NOTES.md words it. This is kept apart from geometry.stet, which it
// checks.
pub spec fn Control.lies_from(self, direction: Direction, origin: Control) -> Bool {
  if any side: Direction { @is_clear_of(side, origin) } { return @is_clear_of(direction, origin) }

  (x, y) = @center()
  (origin_x, origin_y) = origin.center()
  furthest = max((x - origin_x).abs(), (y - origin_y).abs())
  furthest > 0
    and furthest == match direction {
      :up => origin_y - y
      :down => y - origin_y
      :left => origin_x - x
      :right => x - origin_x
    }
}

// No two have the same center. That's so of any controls that don't overlap.
pub spec fn centers_differ(controls: [Control]) -> Bool {
  every first, control in controls {
    every second, other in controls { first == second or control.center() != other.center() }
  }
}

// What the report has in place of an id where an arrow leads nowhere.
pub const no_link = "(none)"

// A pin as it's written, by ids. `to` may be `no_link`.
pub data Pin is Json { from: Text, arrow: Direction, to: Text }

// Whether this is how to write that the arrow leads to `target`.
pub spec fn Pin.means(
  self,
  enabled: [Control],
  from: Size,
  direction: Direction,
  target: Size?,
) -> Bool {
  from < enabled.size and enabled[from].id == @from and direction == @arrow and match target {
    some(to) => to < enabled.size and enabled[to].id == @to
    none => @to == no_link
  }
}

pub spec fn Pin.is_in_force(self, disabled: [Control]) -> Bool {
  every control in disabled { control.id != @from and control.id != @to }
}

// `pins` has each written pin that's in force, and none that wasn't written.
pub spec fn are_as_written(
  pins: Pins,
  written: [Pin],
  enabled: [Control],
  disabled: [Control],
) -> Bool {
  (every pin in written {
    if pin.is_in_force(disabled) {
      any (from, direction), to in pins { pin.means(enabled, from, direction, to) }
    }
  })
    and every (from, direction), to in pins {
      any pin in written { pin.means(enabled, from, direction, to) }
    }
}

// The rest of the program names a control by its position in `enabled`, so a link has no way to
// name a disabled one.
pub type Layout {
  pub readonly enabled: List<Control>,
  pub readonly disabled: List<Control>,
  pub readonly written: List<Pin>,  // All the pins, in the file's order.
  pub readonly pins: Pins,          // Those that are in force.
  pub readonly set_aside: List<Pin>,
}
  claim every control in @enabled { not control.disabled }

  // Nor can the report, which names a control by its id.
  claim every control in @disabled {
    control.id != no_link and every other in @enabled { other.id != control.id }
  }

  claim every at, control in @enabled {
    control.id != no_link and every earlier in 0..at { @enabled[earlier].id != control.id }
  }

  claim lie_their_way(@pins, @enabled)
  claim are_as_written(@pins, @written, @enabled, @disabled)

spec fn lie_their_way(pins: Pins, enabled: [Control]) -> Bool {
  every (from, direction), target in pins {
    from < enabled.size
      and if target is some(to) {
        to < enabled.size and enabled[to].lies_from(direction, enabled[from])
      }
  }
}

pub data DuplicateId { id: Text }

// What an id would look like in the report.
pub type Likeness = earlier_id(Text) | no_link_or_nothing | two_columns

pub data UnclearId { id: Text, likeness: Likeness }

// What a reader sees of an id. A table drops or replaces some characters, and its padding hides
// spaces at either end. A screen hides others, and draws an accent alike however it's encoded.
fn as_printed(id: Str) -> Text {
  var visible = ""
  for char in unicode.format_table([[id]], []).chars {
    if unicode.is_default_ignorable(char) { continue }
    visible.push_char(if char.is_space() { ' ' } else { char })
  }

  unicode.nfc(visible.trim())
}

fn check_unique(controls: [Control]) {
  claim succeeds == every at, control in controls {
    every earlier in 0..at { controls[earlier].id != control.id }
  }

  var ids = Set<Text>()
  for at, control in controls {
    invariant every earlier in 0..at { ids.has(controls[earlier].id) }
    invariant every id in ids {
      any earlier in 0..at { controls[earlier].id == id }
    }

    if ids.has(control.id) { fail DuplicateId { id: control.id } }
    ids.add(control.id)
  }
}

fn check_clear(controls: [Control]) {
  claim if succeeds {
    every control in controls { control.id != no_link }
  }

  var ids_by_name = Map<Text, Text>()
  for control in controls {
    (id, name) = (control.id, as_printed(control.id))
    if id == no_link or name == no_link or name.is_empty() {
      fail UnclearId { id, likeness: :no_link_or_nothing }
    }

    if name.contains("  ") { fail UnclearId { id, likeness: :two_columns } }
    if ids_by_name.get(name) is some(other) { fail UnclearId { id, likeness: :earlier_id(other) } }
    ids_by_name[name] = id
  }
}

pub type PinFault = unknown_id(Text) | pinned_twice | wrong_way

pub data BadPin { pin: Pin, fault: PinFault }

// Returns the pins that are in force, and those that are set aside.
fn place_pins(written: [Pin], enabled: [Control], disabled: [Control]) -> (Pins, List<Pin>) {
  claim if succeeds { lie_their_way(result.0, enabled) }
  claim if succeeds { are_as_written(result.0, written, enabled, disabled) }

  var positions = Map<Text, Size>(), disabled_ids = Set<Text>()
  for at, control in enabled {
    invariant every id, position in positions { position < at and enabled[position].id == id }

    positions[control.id] = at
  }

  for control in disabled {
    invariant every id in disabled_ids {
      any other in disabled { other.id == id }
    }

    disabled_ids.add(control.id)
  }

  var pins = Pins(), set_aside = List<Pin>(), arrows = Set<(Text, Direction)>()
  for at, pin in written {
    invariant lie_their_way(pins, enabled)
    invariant are_as_written(pins, written[..at], enabled, disabled)
    invariant every (from, direction), _ in pins { arrows.has((enabled[from].id, direction)) }

    if not positions.has(pin.from) and not disabled_ids.has(pin.from) {
      fail BadPin { pin, fault: :unknown_id(pin.from) }
    }

    if not positions.has(pin.to) and not disabled_ids.has(pin.to) and pin.to != no_link {
      fail BadPin { pin, fault: :unknown_id(pin.to) }
    }

    if arrows.has((pin.from, pin.arrow)) { fail BadPin { pin, fault: :pinned_twice } }
    arrows.add((pin.from, pin.arrow))

    if disabled_ids.has(pin.from) or disabled_ids.has(pin.to) {
      set_aside.push(pin)
      continue
    }

    from = positions[pin.from]
    target: Size? = if pin.to == no_link { none } else { positions[pin.to] }
    if target is some(to) and not lies_toward(enabled[from].rect(), pin.arrow, enabled[to].rect()) {
      fail BadPin { pin, fault: :wrong_way }
    }

    pins[(from, pin.arrow)] = target
  }

  (pins, set_aside)
}

pub fn Layout.of(controls: [Control], written: [Pin]) -> Layout {
  claim if succeeds {
    result.enabled == controls.filter(control => not control.disabled)
      and result.disabled == controls.filter(control => control.disabled)
  }

  claim if succeeds { result.written == written }

  check_unique(controls)
  check_clear(controls)
  enabled = controls.filter(control => not control.disabled)
  disabled = controls.filter(control => control.disabled)
  (pins, set_aside) = place_pins(written, enabled, disabled)
  Layout { enabled, disabled, written, pins, set_aside }
}

data LayoutFile is Json { controls: List<Control>, pins: List<Pin> = [] }

// Unknown fields are refused, since a misspelled "disabled" would leave its control enabled.
pub fn Layout.parse(source: [u8]) -> Layout {
  file = json.decode_strict<LayoutFile>(source)
  Layout.of(file.controls, file.pins)
}

// How a link to this enabled control, or to none, is written.
pub fn Layout.name(self, control: Size?) -> Text {
  if control is some(at) { @enabled[at].id } else { no_link }
}

pub fn Layout.has_shared_center(self) -> Bool {
  claim result == not centers_differ(@enabled)

  var centers = Set<(Int, Int)>()
  for at, control in @enabled {
    invariant every earlier in 0..at { centers.has(@enabled[earlier].center()) }
    invariant every center in centers {
      any earlier in 0..at { @enabled[earlier].center() == center }
    }

    center = (2 * Int(control.x) + control.width, 2 * Int(control.y) + control.height)
    if centers.has(center) { return true }
    centers.add(center)
  }

  false
}

pub fn Layout.rects(self) -> List<Rect> {
  claim result.size == @enabled.size
  claim every from, origin in @enabled {
    every direction: Direction {
      every to, control in @enabled {
        lies_toward(result[from], direction, result[to]) == control.lies_from(direction, origin)
      }
    }
  }

  claim if centers_differ(@enabled) { are_apart(result) }
  claim pins_point_true(@pins, result)

  @enabled.map(control => control.rect())
}
