// Saves a report's links as pins, for `--as-pins`.
import json { Json }
import ./geometry { Direction }
import ./report { Report }
import ./tables { changes_section }
import ./trips { is_connected }
import ./written_pins { Pin }

pub data PinList is Json { pins: List<Pin> }

// One line of JSON.
pub fn PinList.text(self) -> Text { "{json.encode(self)}\n" }

// `list` has the layout's pins, and then the changed links. With those as its pins, the layout gets
// the same links with nothing changed. `replaced` has the pins that had to be left out.
pub data Saved { list: PinList, replaced: List<Pin> }

pub fn Saved.of(report: Report) -> Saved {
  claim saves(report, result.list.pins)
  claim every pin in report.layout.written {
    if is_replaced(report, pin) { result.replaced.has(pin) } else { result.list.pins.has(pin) }
  }

  layout = report.layout
  changed = report.changed_arrows().map(((from, arrow)) => {
    Pin { from: layout.name(from), arrow, to: layout.name(report.after.target(from, arrow)) }
  })

  taken = Set.of(changed.map(pin => (pin.from, pin.arrow)))
  prove every pin in layout.written { taken.has((pin.from, pin.arrow)) == is_replaced(report, pin) }

  kept = layout.written.filter(pin => not taken.has((pin.from, pin.arrow)))
  replaced = layout.written.filter(pin => taken.has((pin.from, pin.arrow)))
  Saved { list: PinList { pins: kept + changed }, replaced }
}

// An arrow can't be pinned twice, so a pin that's set aside can't be saved if its arrow has
// changed.
pub spec fn is_replaced(report: Report, pin: Pin) -> Bool {
  opaque
  any from, control in report.layout.enabled {
    control.id == pin.from
      and report.after.target(from, pin.arrow) != report.pinned.target(from, pin.arrow)
  }
}

// Each of these pins is set aside or gives a new link, and there's one for each arrow that's pinned
// or has changed.
spec fn saves(report: Report, saved: [Pin]) -> Bool {
  (every pin in saved {
    not pin.is_in_force(report.layout.disabled)
      or any from in 0..report.after.count() { is_link(report, pin, from, pin.arrow) }
  })
    and every from in 0..report.after.count() {
      every key: Direction {
        if report.layout.pins.has((from, key))
            or report.after.target(from, key) != report.before.target(from, key) {
          any pin in saved { is_link(report, pin, from, key) }
        }
      }
    }
}

spec fn is_link(report: Report, pin: Pin, from: Size, key: Direction) -> Bool {
  from < report.after.count()
    and pin.means(report.layout.enabled, from, key, report.after.target(from, key))
}

// With the same controls and old links, pins that were saved with exit code 0 give the same links
// again, and the search changes none.
pub proof fn saved_pins_give_the_same_links(first: Report, saved: [Pin], again: Report) {
  require saves(first, saved), is_connected(first.after)
  require again.layout.enabled == first.layout.enabled, again.before == first.before
  require again.layout.written == saved
  claim again.after == first.after
  claim if changes_section(again) returns section { section.rows.is_empty() }

  prove every from in 0..first.after.count() {
    every key: Direction {
      again.pinned.target(from, key) == first.after.target(from, key)
    }
  }

  prove again.pinned == first.after
}
