// The rack and its rules. Other modules can read it, but only these methods change it.
import server/store
import ./part { Part, Reading }
import ./refusal { Refusal }
import ./setup { Kind, Microns, Name, Setup }

pub type Rack {
  pub readonly setup: Setup = Setup.blank(),
  // By serial, with the one that has been here longest first.
  pub readonly parts: Map<Name, Part> = Map(),
}
  claim every serial, part in @parts { part.serial == serial }

  // Each part has a place that exists, and has it to itself.
  claim every _, part in @parts { 1 <= part.place <= @setup.bay(part.kind).places }
  // allow(slow-guard): the rack is small, and only this program writes it
  claim every serial, part in @parts {
    every other_serial, other in @parts {
      serial == other_serial or part.kind != other.kind or part.place != other.place
    }
  }

pub Rack is store.Row

pub fn Rack.new() -> Rack { Rack {} }

// Takes up the operator's setup, and returns false if it can't.
pub fn Rack.adopt(edit self, setup: Setup) -> Bool {
  if setup == @setup { return true }
  if not @parts.is_empty() { return false }
  @setup = setup
  true
}

fn Rack.empty_place(self, kind: Kind) -> Int? {
  claim if result is some(place) {
    1 <= place <= @setup.bay(kind).places
      and every _, part in @parts { part.kind != kind or part.place != place }
  }

  for place in 1..=@setup.bay(kind).places {
    if not @parts.any((_, part) => part.kind == kind and part.place == place) { return place }
  }

  none
}

// Gives a newly measured part a place. A gauge that missed the answer may send the same reading
// again, and that changes nothing.
pub fn Rack.admit(edit self, gauge_name: Name, serial: Name, size: Microns) -> Part {
  gauge = @setup.gauges.get(gauge_name) else fail Refusal.no_gauge
  reading = Reading { gauge: gauge_name, size, error: gauge.error }
  if @parts.get(serial) is some(known) {
    if known.reading != reading { fail Refusal.in_rack }
    return known
  }

  place = @empty_place(gauge.measures) else fail Refusal.full
  part = Part { serial, kind: gauge.measures, place, reading }
  @parts[serial] = part
  part
}
