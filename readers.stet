// Which snapshots of one table are open, and what each of them holds. Those of one moment hold the
// same value.

import idmap { Id, IdMap }
import ./moments { Moments }

// Copies of a Snapshot are the same snapshot, so closing one closes them all.
pub type Snapshot { table: u64, id: u64 }

Snapshot is Equal

internal spec fn Snapshot.seed(self) -> Int { Int.wrap(@table) }

// The snapshot has been closed, or came from another table.
pub data NotOpen {}

NotOpen is Shown {
  fn text(self) -> Text { "the snapshot is closed, or belongs to another table" }
}

// The moment isn't the table's latest, and no open snapshot has it.
pub data MomentUnavailable { moment: Int }

MomentUnavailable is Shown {
  fn text(self) -> Text {
    "moment {@moment} isn't the latest, and no open snapshot has it"
  }
}

// It has a copy of its moment's value, so that a read takes just one lookup.
data Reader<T: Plain> { moment: Int, value: T }

pub type Readers<T: Plain> { pub readonly table: u64, held: IdMap<Reader<T>>, moments: Moments<T> }
  claim every method { @table == old @table }

// What the open snapshots hold, once for each moment, and in no particular order.
pub spec fn Readers.values(self) -> [T] { @moments.values() }

pub fn Readers.new(table: u64) -> Readers<T> {
  claim result.table == table and result.values().is_empty()

  Readers { table, held: IdMap.new(), moments: Moments.new() }
}

pub fn Readers.size(self) -> Size { @held.size() }

pub fn Readers.get(self, snapshot: Snapshot) -> T? {
  claim if result is some(value) {
    any held in @values() { identical(held, value) }
  }

  claim if snapshot.table != @table { result is none }

  @reader(snapshot)?.value
}

pub fn Readers.moment_of(self, snapshot: Snapshot) -> Int? { @reader(snapshot)?.moment }

inline fn Readers.reader(self, snapshot: Snapshot) -> read Reader<T>? {
  if snapshot.table != @table { return none }
  @held.get(Id.from_number(snapshot.id))
}

// Opens a snapshot of the newest moment, which has none yet.
pub inline fn Readers.open(edit self, moment: Int, value: T) -> Snapshot {
  claim identical(@values(), (old self).values() + [value])
  claim (old self).get(result) is none and identical(@get(result), some(value))
  claim every other: Snapshot {
    other == result or identical(@get(other), (old self).get(other))
  }

  @moments.add(moment, value)
  Snapshot { table: @table, id: @held.add(Reader { moment, value }).number() }
}

// Opens another snapshot of a moment, or returns none if it has no open one.
pub inline fn Readers.join(edit self, moment: Int) -> Snapshot? {
  value = try @moments.retain(moment)
  Snapshot { table: @table, id: @held.add(Reader { moment, value }).number() }
}

pub fn Readers.edit_each(edit self, edited: pure fn(T) -> T) {
  // Each open snapshot's value is edited once, and no snapshot is opened or closed.
  claim every snapshot: Snapshot {
    if (old self).get(snapshot) is some(value) {
      identical(@get(snapshot), some(edited(value)))
    } else {
      @get(snapshot) is none
    }
  }

  claim @values().size == (old self).values().size
  claim every i, value in (old self).values() { identical(@values()[i], edited(value)) }

  @held.each((_, edit reader) => reader.value = edited(reader.value))
  @moments.edit_each(edited)
}

// Returns what the snapshot held, if it was the last of its moment.
pub inline fn Readers.close(edit self, snapshot: Snapshot) -> T? fails NotOpen {
  claim fails == ((old self).get(snapshot) is none)
  claim if succeeds and result is not none { identical(result, (old self).get(snapshot)) }
  claim @get(snapshot) is none
  claim if succeeds and result is some(value) {
    is_permutation(@values() + [value], (old self).values())
  } else {
    identical(@values(), (old self).values())
  }

  claim every other: Snapshot {
    other == snapshot or identical(@get(other), (old self).get(other))
  }

  if snapshot.table != @table { fail NotOpen {} }
  reader = @held.remove(Id.from_number(snapshot.id)) else fail NotOpen {}
  if @moments.release(reader.moment) { reader.value } else { none }
}
