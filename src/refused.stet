// The readings that were refused, as when a bay was full or a gauge had failed. A gauge may send
// one again much later, by either request, and it's then no better than the gauge has been
// meanwhile.
import server/store
import ./setup { Name }

// A gauge starts a new spell whenever it passes a check after not being good. A spell isn't one of
// the periods in periods.stet, which say how the next check after a reading went. No good check
// vouches for a refused reading, so none ends a spell, and all that matters is whether the gauge
// has been untrusted at any time since.
data Spell { number: Int }

pub type RefusedReadings {
  // By gauge, serial and size, the spell in which each was first sent. One that's never sent again
  // stays, so they're on disk.
  first_sent: store.Table<(Name, Name, Int), Spell, store.OnDisk> = store.Table(),
  spells: store.Table<Name, Spell> = store.Table(),
}

pub RefusedReadings is store.Tables

pub fn RefusedReadings.new() -> RefusedReadings { RefusedReadings {} }

fn RefusedReadings.spell(self, gauge: Name) -> Int {
  claim result == @spell_of(gauge)

  @spells.get(gauge)?.number else 0
}

// Returns false, and changes nothing, if this reading was refused before.
pub fn RefusedReadings.add(edit self, gauge: Name, serial: Name, size: Int) -> Bool {
  claim result == not (old self).has(gauge, serial, size)
  claim @has(gauge, serial, size) and @differs_only_at(old self, gauge, serial, size)
  claim @sent_in(gauge, serial, size)
    == ((old self).sent_in(gauge, serial, size) else @spell_of(gauge))

  if @first_sent.has((gauge, serial, size)) { return false }
  @first_sent.put((gauge, serial, size), Spell { number: @spell(gauge) })
  true
}

pub fn RefusedReadings.remove(edit self, gauge: Name, serial: Name, size: Int) {
  claim not @has(gauge, serial, size) and @differs_only_at(old self, gauge, serial, size)

  @first_sent.remove((gauge, serial, size))
}

pub fn RefusedReadings.start_spell(edit self, gauge: Name) {
  claim identical(@first_sent, old @first_sent)
  claim every other: Name {
    @spell_of(other) == (old self).spell_of(other) + (if other == gauge { 1 } else { 0 })
  }

  @spells.put(gauge, Spell { number: @spell(gauge) + 1 })
}

// Whether this reading was refused before its gauge's latest spell began.
pub fn RefusedReadings.is_stale(self, gauge: Name, serial: Name, size: Int) -> Bool {
  claim result == @is_from_earlier_spell(gauge, serial, size)

  @first_sent.get((gauge, serial, size)) is some(sent) and sent.number < @spell(gauge)
}

// ## What the claims mean

pub spec fn RefusedReadings.has(self, gauge: Name, serial: Name, size: Int) -> Bool {
  @sent_in(gauge, serial, size) is not none
}

pub spec fn RefusedReadings.is_from_earlier_spell(
  self,
  gauge: Name,
  serial: Name,
  size: Int,
) -> Bool {
  @sent_in(gauge, serial, size) is some(number) and number < @spell_of(gauge)
}

pub spec fn RefusedReadings.has_none_from_the_future(self) -> Bool {
  every gauge: Name, serial: Name, size: Int {
    if @sent_in(gauge, serial, size) is some(number) { number <= @spell_of(gauge) }
  }
}

spec fn RefusedReadings.sent_in(self, gauge: Name, serial: Name, size: Int) -> Int? {
  @first_sent.row((gauge, serial, size))?.number
}

spec fn RefusedReadings.spell_of(self, gauge: Name) -> Int { @spells.row(gauge)?.number else 0 }

spec fn RefusedReadings.differs_only_at(
  self,
  before: RefusedReadings,
  gauge: Name,
  serial: Name,
  size: Int,
) -> Bool {
  identical(@spells, before.spells)
    and every other_gauge: Name, other_serial: Name, other_size: Int {
      (other_gauge == gauge and other_serial == serial and other_size == size)
        or @sent_in(other_gauge, other_serial, other_size)
          == before.sent_in(other_gauge, other_serial, other_size)
    }
}
