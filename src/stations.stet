// The line of assembly stations that are waiting for a set.
import server/store
import ./matching { Stock }
import ./rack { Rack }
import ./refusal { Refusal }
import ./setup { Name }

const max_waiting = 1_000

// The station that has waited longest is first.
pub type Queue { pub readonly waiting: List<Name> = [] }

pub Queue is store.Row

pub fn Queue.new() -> Queue { Queue {} }

// A station that asks again keeps its turn, or the set that it already has.
pub fn Queue.join(edit self, rack: Rack, station: Name) {
  if rack.sets.has(station) or @waiting.has(station) { return }
  if @waiting.size >= max_waiting { fail Refusal.full }
  @waiting.push(station)
}

pub fn Queue.leave(edit self, rack: Rack, station: Name) {
  if rack.sets.has(station) { fail Refusal.in_set }
  @waiting.retain(other => other != station)
}

// Releases sets until the stations or the sets run out. No set is chosen before a station wants it,
// since a part that arrives later may be more awkward.
pub fn Queue.feed(edit self, edit rack: Rack) {
  claim rack.only_released_since(old rack)

  if @waiting.is_empty() { return }
  var stock = Stock.of(rack.free_parts())
  while not @waiting.is_empty() and stock.take_best(rack.setup.clearance) is some(trio) {
    invariant rack.only_released_since(old rack)

    station = @waiting.remove(0)
    if not rack.release(station, trio.housing.serial, trio.shaft.serial, trio.spacer.serial) {
      panic("the matcher only proposes free parts that fit, for a station with no set")
    }
  }
}
