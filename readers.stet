// Which snapshots of one table are open, and what each of them holds. Those of one moment hold the
// same value.

import idmap { Id, IdMap }
import ./moments { Moments, each_value_has_a_number }

// Copies of a Snapshot are the same snapshot, so closing one closes them all.
pub type Snapshot { table: u64, id: u64 }

Snapshot is Equal

internal spec fn Snapshot.seed(self) -> Int { Int.wrap(@table) }

// The snapshot has been closed, or came from another table.
pub data NotOpen {}

NotOpen is Shown {
  fn text(self) -> Text { "the snapshot is closed, or belongs to another table" }
}

// The moment isn't the table's latest, and no open snapshot has it.
pub data MomentUnavailable { moment: Int }

MomentUnavailable is Shown {
  fn text(self) -> Text {
    "moment {@moment} isn't the latest, and no open snapshot has it"
  }
}

// It has a copy of its moment's value, so that a read takes just one lookup.
data Reader<T: Plain> { moment: Int, value: T }

pub type Readers<T: Plain> { pub readonly table: u64, held: IdMap<Reader<T>>, moments: Moments<T> }
  claim every method { @table == old @table }
  claim every method except [open] { @highest_opened() == (old self).highest_opened() }
  // A moment counts just its open snapshots, and they all have its value.
  claim every moment: Int { @moments.snapshots_of(moment) == count_at(@held, moment) }
  claim every reader in @held.values { identical(@at(reader.moment), some(reader.value)) }

spec fn count_at<T: Plain>(held: IdMap<Reader<T>>, moment: Int) -> Int {
  held.values.count(reader => reader.moment == moment)
}

// The highest moment that has ever been opened. The table's latest moment may be higher still.
pub spec fn Readers.highest_opened(self) -> Int { @moments.highest_number }

// What a moment's snapshots hold, or none if it has no open one.
pub spec fn Readers.at(self, moment: Int) -> T? { @moments.get(moment) }

// Only this snapshot may have been opened or closed.
pub spec fn Readers.has_others_of(self, before: Readers<T>, changed: Snapshot) -> Bool {
  every other: Snapshot {
    other == changed
      or (identical(@get(other), before.get(other))
        and @moment_of(other) == before.moment_of(other))
  }
}

// What the open snapshots hold, once for each moment, and in no particular order.
pub spec fn Readers.values(self) -> [T] { @moments.values() }

pub fn Readers.new(table: u64) -> Readers<T> {
  claim result.table == table and result.values().is_empty() and result.highest_opened() == 0
  claim every moment: Int { result.at(moment) is none }

  Readers { table, held: IdMap.new(), moments: Moments.new() }
}

pub fn Readers.size(self) -> Size { @held.size() }

pub fn Readers.get(self, snapshot: Snapshot) -> T? {
  claim if result is some(value) {
    any held in @values() { identical(held, value) }
  }

  claim if snapshot.table != @table { result is none }

  @reader(snapshot)?.value
}

pub fn Readers.moment_of(self, snapshot: Snapshot) -> Int? {
  claim (result is none) == (@get(snapshot) is none)
  claim if result is some(moment) { identical(@get(snapshot), @at(moment)) }

  @reader(snapshot)?.moment
}

inline fn Readers.reader(self, snapshot: Snapshot) -> read Reader<T>? {
  if snapshot.table != @table { return none }
  @held.get(Id.from_number(snapshot.id))
}

// Opens a snapshot of the table's latest moment, which has none open.
pub inline fn Readers.open(edit self, moment: Int, value: T) -> Snapshot {
  proved require moment >= @highest_opened() and @at(moment) is none
  claim identical(@values(), (old self).values() + [value]) and @highest_opened() == moment
  claim (old self).get(result) is none and identical(@get(result), some(value))
  claim @moment_of(result) == moment and @has_others_of(old self, result)
  claim every other: Int {
    identical(@at(other), if other == moment { some(value) } else { (old self).at(other) })
  }

  @moments.add(moment, value)
  Snapshot { table: @table, id: @held.add(Reader { moment, value }).number() }
}

// Opens another snapshot of a moment, or returns none if it has no open one.
pub inline fn Readers.join(edit self, moment: Int) -> Snapshot? {
  claim (result is none) == (@at(moment) is none) and identical(@values(), (old self).values())
  claim every other: Int { identical(@at(other), (old self).at(other)) }
  claim if result is some(snapshot) {
    (old self).get(snapshot) is none
      and @moment_of(snapshot) == moment
      and @has_others_of(old self, snapshot)
  } else {
    identical(self, old self)
  }

  value = try @moments.retain(moment)
  Snapshot { table: @table, id: @held.add(Reader { moment, value }).number() }
}

pub fn Readers.edit_each(edit self, edited: pure fn(T) -> T) {
  // Each open snapshot's value is edited once, and no snapshot is opened or closed.
  claim every snapshot: Snapshot {
    if (old self).get(snapshot) is some(value) {
      identical(@get(snapshot), some(edited(value)))
    } else {
      @get(snapshot) is none
    }
  }

  claim every snapshot: Snapshot { @moment_of(snapshot) == (old self).moment_of(snapshot) }
  claim every moment: Int {
    if (old self).at(moment) is some(value) {
      identical(@at(moment), some(edited(value)))
    } else {
      @at(moment) is none
    }
  }

  claim @values().size == (old self).values().size
  claim every i, value in (old self).values() { identical(@values()[i], edited(value)) }

  @held.each((_, edit reader) => reader.value = edited(reader.value))
  @moments.edit_each(edited)
}

// Returns what the snapshot held, if it was the last of its moment.
pub inline fn Readers.close(edit self, snapshot: Snapshot) -> T? fails NotOpen {
  claim fails == ((old self).get(snapshot) is none)
  claim if succeeds and result is not none { identical(result, (old self).get(snapshot)) }
  claim @get(snapshot) is none
  claim if succeeds and result is some(value) {
    is_permutation(@values() + [value], (old self).values())
  } else {
    identical(@values(), (old self).values())
  }

  claim @has_others_of(old self, snapshot)
  claim every moment: Int {
    @at(moment) is none or identical(@at(moment), (old self).at(moment))
  }

  if snapshot.table != @table { fail NotOpen {} }
  reader = remove_reader(edit @held, snapshot.id) else fail NotOpen {}
  if @moments.release(reader.moment) { reader.value } else { none }
}

// This is apart from `close`, whose proof is otherwise too long for a program that imports it.
inline fn remove_reader<T: Plain>(edit held: IdMap<Reader<T>>, id: u64) -> Reader<T>? {
  claim identical(result, (old held).get(Id.from_number(id)))
  claim held.get(Id.from_number(id)) is none
  claim every other: u64 {
    other == id or identical(held.get(Id.from_number(other)), (old held).get(Id.from_number(other)))
  }

  claim every reader in held.values {
    any was in old held.values { identical(was, reader) }
  }

  claim every moment: Int {
    count_at(held, moment) == count_at(old held, moment) - Int(result?.moment == moment)
  }

  spec before = held
  removed = held.remove(Id.from_number(id))

  // The last one fills the gap. An importer can't prove the counts without this step.
  prove if removed is some(gone) {
    (at, last) = (before.position_of(Id.from_number(id)), held.values.size)
    identical(before.values[at], gone)
      and identical(held.values, before.values.with_item_at(at, before.values[last])[..last])
  }

  removed
}

pub proof fn open_moment_has_a_snapshot<T: Plain>(readers: Readers<T>, moment: Int) {
  claim (readers.at(moment) is not none)
    == any snapshot: Snapshot { readers.moment_of(snapshot) == moment }

  prove (readers.at(moment) is not none) == (readers.moments.snapshots_of(moment) > 0)
  prove readers.at(moment) is none or count_at(readers.held, moment) > 0

  if readers.held.values.find_where(reader => reader.moment == moment) is some(position) {
    snapshot = Snapshot { table: readers.table, id: readers.held.id_at(position).number() }
    prove readers.moment_of(snapshot) == moment
  }
}

// Nothing is held for a moment once its snapshots have closed.
pub proof fn each_value_has_a_snapshot<T: Plain>(readers: Readers<T>) {
  claim every value in readers.values() {
    any snapshot: Snapshot { identical(readers.get(snapshot), some(value)) }
  }

  each_value_has_a_number(readers.moments)
  prove every moment: Int {
    if readers.at(moment) is not none {
      any snapshot: Snapshot { identical(readers.get(snapshot), readers.at(moment)) }
    }
  } by {
    open_moment_has_a_snapshot(readers, moment)
  }
}
