// Which snapshots of one table are open, and what each of them holds.

import idmap { Id, IdMap }

// Copies of a Snapshot are the same snapshot, so closing one closes them all.
pub type Snapshot { table: u64, id: u64 }

Snapshot is Equal

// The snapshot has been closed, or came from another table.
pub data NotOpen {}

NotOpen is Shown {
  fn text(self) -> Text { "the snapshot is closed, or belongs to another table" }
}

pub type Readers<T: Plain> { table: u64, held: IdMap<T> }

pub fn Readers.new(table: u64) -> Readers<T> { Readers { table, held: IdMap.new() } }

pub fn Readers.size(self) -> Size { @held.size() }

pub fn Readers.get(self, snapshot: Snapshot) -> T? {
  claim if snapshot.table != @table { result is none }

  if snapshot.table != @table { return none }
  @held.get(Id.from_number(snapshot.id))
}

pub fn Readers.open(edit self, value: T) -> Snapshot {
  claim (old self).get(result) is none and identical(@get(result), some(value))
  claim every other: Snapshot {
    other == result or identical(@get(other), (old self).get(other))
  }

  Snapshot { table: @table, id: @held.add(value).number() }
}

pub fn Readers.edit_each(edit self, change: fn(edit T)) {
  @held.each((_, edit value) => change(edit value))
}

// Returns what the snapshot held.
pub fn Readers.close(edit self, snapshot: Snapshot) -> T fails NotOpen {
  claim fails == ((old self).get(snapshot) is none)
  claim if succeeds { identical(some(result), (old self).get(snapshot)) }
  claim @get(snapshot) is none
  claim every other: Snapshot {
    other == snapshot or identical(@get(other), (old self).get(other))
  }

  if snapshot.table != @table { fail NotOpen {} }
  @held.remove(Id.from_number(snapshot.id)) else fail NotOpen {}
}
