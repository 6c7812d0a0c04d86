// Which snapshots of one table are open, and what each of them holds.

import idmap { Id, IdMap }

// Copies of a Snapshot are the same snapshot, so closing one closes them all.
pub type Snapshot { table: u64, id: u64 }

Snapshot is Equal

internal spec fn Snapshot.seed(self) -> Int { Int.wrap(@table) }

// The snapshot has been closed, or came from another table.
pub data NotOpen {}

NotOpen is Shown {
  fn text(self) -> Text { "the snapshot is closed, or belongs to another table" }
}

pub type Readers<T: Plain> { pub readonly table: u64, held: IdMap<T> }
  claim every method { @table == old @table }

// What the open snapshots hold, in no particular order.
pub spec fn Readers.values(self) -> [T] { @held.values }

pub fn Readers.new(table: u64) -> Readers<T> {
  claim result.table == table and result.values().is_empty()

  Readers { table, held: IdMap.new() }
}

pub fn Readers.size(self) -> Size { @held.size() }

pub fn Readers.get(self, snapshot: Snapshot) -> T? {
  claim if result is some(value) {
    any held in @values() { identical(held, value) }
  }

  claim if snapshot.table != @table { result is none }

  if snapshot.table != @table { return none }
  @held.get(Id.from_number(snapshot.id))
}

pub fn Readers.open(edit self, value: T) -> Snapshot {
  claim identical(@values(), (old self).values() + [value])
  claim (old self).get(result) is none and identical(@get(result), some(value))
  claim every other: Snapshot {
    other == result or identical(@get(other), (old self).get(other))
  }

  Snapshot { table: @table, id: @held.add(value).number() }
}

pub fn Readers.edit_each(edit self, edited: pure fn(T) -> T) {
  // Each open snapshot's value is edited once, and no snapshot is opened or closed.
  claim every snapshot: Snapshot {
    if (old self).get(snapshot) is some(value) {
      identical(@get(snapshot), some(edited(value)))
    } else {
      @get(snapshot) is none
    }
  }

  claim @values().size == (old self).values().size
  claim every i, value in (old self).values() { identical(@values()[i], edited(value)) }

  @held.each((_, edit value) => value = edited(value))
}

// Returns what the snapshot held.
pub fn Readers.close(edit self, snapshot: Snapshot) -> T fails NotOpen {
  claim fails == ((old self).get(snapshot) is none)
  claim if succeeds { identical(some(result), (old self).get(snapshot)) }
  claim @get(snapshot) is none
  claim if succeeds {
    is_permutation(@values() + [result], (old self).values())
  } else {
    identical(@values(), (old self).values())
  }

  claim every other: Snapshot {
    other == snapshot or identical(@get(other), (old self).get(other))
  }

  if snapshot.table != @table { fail NotOpen {} }
  @held.remove(Id.from_number(snapshot.id)) else fail NotOpen {}
}
