// The line of assembly stations that are waiting for a set.
import server/store
import ./matching { Stock, is_possible }
import ./rack { Rack }
import ./refusal { Refusal }
import ./setup { Name }

const max_waiting = 1_000

// The station that has waited longest is first.
pub type Queue { pub readonly waiting: List<Name> = [] }

pub Queue is store.Row

pub fn Queue.new() -> Queue { Queue {} }

// A station that asks again keeps its turn, or the set that it already has.
pub fn Queue.join(edit self, rack: Rack, station: Name) {
  claim @waiting
    == if fails or rack.sets.has(station) or (old @waiting).has(station) {
      old @waiting
    } else {
      old @waiting + [station]
    }

  if rack.sets.has(station) or @waiting.has(station) { return }
  if @waiting.size >= max_waiting { fail Refusal.full }
  @waiting.push(station)
}

pub fn Queue.leave(edit self, rack: Rack, station: Name) {
  if rack.sets.has(station) { fail Refusal.in_set }
  @waiting.retain(other => other != station)
}

// Releases sets until the stations or the sets run out. No set is chosen before a station wants it,
// since a part that arrives later may be more awkward.
pub fn Queue.feed(edit self, edit rack: Rack) {
  claim rack.only_released_since(old rack)
  claim rack.released_no_held_part(old rack)
  claim @is_fed(rack)
  claim @was_served_in_turn(old self, rack, old rack)

  if @waiting.is_empty() { return }
  var stock = Stock.of(rack.free_parts())
  while not @waiting.is_empty() and stock.take_best(rack.setup.clearance) is some(trio) {
    invariant @was_served_in_turn(old self, rack, old rack)
    invariant every serial, part in rack.parts {
      if rack.has_free(part.kind, serial) { stock.has(part) }
    }

    station = @waiting.remove(0)
    if not rack.release(station, trio.housing.serial, trio.shaft.serial, trio.spacer.serial) {
      panic("the matcher only proposes free parts that fit, for a station with no set")
    }
  }
}

// ## What the claims mean

// No station is waiting while three free parts could be a set.
pub spec fn Queue.is_fed(self, rack: Rack) -> Bool {
  @waiting.is_empty() or every housing: Name, shaft: Name, spacer: Name {
    if rack.has_free(:housing, housing)
        and rack.has_free(:shaft, shaft)
        and rack.has_free(:spacer, spacer) {
      not is_possible(
        rack.setup.clearance,
        rack.parts[housing],
        rack.parts[shaft],
        rack.parts[spacer],
      )
    }
  }
}

// Just the stations at the front of the line have been given sets, and the rest keep their order.
spec fn Queue.was_served_in_turn(self, before: Queue, rack: Rack, rack_before: Rack) -> Bool {
  served = before.waiting.size - @waiting.size
  served >= 0 and @waiting == before.waiting[served..] and every station: Name {
    rack.sets.has(station)
      == (rack_before.sets.has(station) or before.waiting[..served].has(station))
  }
}
