// A map that can still be read as it was in any epoch that a reader has pinned.
//
// The newest value is in the hash slot. A write moves the old one to the side array only if a
// pinned epoch sees it, and the newest pin that does so then keeps it. When that pin goes, the
// version passes to the pin before if that one sees it too, and is discarded otherwise. No later
// pin can need it, since a new pin sees only the newest values.
//
// Having no value counts as a version, so every chain has one for every pin.

import ./flat_table { FlatTable, Row }
import ./side_array { Link, SideArray, Version, no_link }

// `born` is the first epoch that had this value. A slot with no value lasts only as long as it has
// older versions.
data Slot<V: Plain> { id: u64, born: Int = 0, value: V? = none, older: Link = no_link }

const vacant_mark = -1

Slot<V: Plain> is Row {
  fn key(self) -> u64 { @id }
  fn is_vacant(self) -> Bool { @born == vacant_mark }
}

type Pin { epoch: Int, readers: Int = 1, kept: List<Link> = [] }

pub type VersionedMap<V: Plain + Equal> {
  newest: FlatTable<Slot<V>>,
  history: SideArray<V>,
  pins: List<Pin> = [],       // Oldest first.
  pub readonly now: Int = 0,  // The epoch that writes belong to, which is later than every pin.
}

pub fn VersionedMap.new(seed: u64) -> VersionedMap<V> {
  VersionedMap {
    newest: FlatTable.new(Slot<V> { id: 0, born: vacant_mark }, seed),
    history: SideArray.new(),
  }
}

pub fn VersionedMap.old_version_count(self) -> Int { @history.size() }

// Returns a key's value in an epoch that's pinned, or in `now`.
pub inline fn VersionedMap.get(self, key: u64, epoch: Int) -> V? {
  @value_in(try @newest.get(key), epoch)
}

// Starts loading a key's slot into the cache.
pub fn VersionedMap.prefetch(self, key: u64) { @newest.prefetch(key) }

// In a large map, nearly every version and slot is a cache miss. A loop over `links` calls this as
// it reaches `at`, so that the misses overlap. A version has to arrive before its key is known.
fn VersionedMap.prefetch_ahead(self, links: [Link], at: Int) {
  if links.get(at + 32) is some(link) { @history.versions.prefetch(link) }
  if links.get(at + 16) is some(link) { @prefetch(@history.versions[link].key) }
}

fn VersionedMap.value_in(self, slot: Slot<V>, epoch: Int) -> V? {
  if slot.born <= epoch { slot.value } else { @history.value_in(slot.older, epoch) }
}

// Visits each key that has a value in an epoch that's pinned, in no particular order.
pub fn VersionedMap.each(self, epoch: Int, visit: fn(u64, V)) {
  for slot in @newest.slots {
    if not slot.is_vacant() and @value_in(slot, epoch) is some(value) { visit(slot.id, value) }
  }
}

// Visits each key whose value differs between two pinned epochs, with its value in `from` and in
// `to`, in no particular order. Either epoch may be the earlier.
//
// If a key was written between them, the version that the earlier one sees is kept by exactly one
// pin from that epoch up to the later one. So keys that weren't written cost nothing.
pub fn VersionedMap.each_change(self, from: Int, to: Int, visit: fn(u64, V?, V?)) {
  (earlier, later) = (min(from, to), max(from, to))
  for pin in @pins[@position_of_pin(earlier)..@position_of_pin(later)] {
    for i, link in pin.kept {
      @prefetch_ahead(pin.kept, i)
      Version { key, born, value, .. } = @history.versions[link]
      if born > earlier { continue }

      later_value = @get(key, later)
      if later_value == value { continue }
      if from < to { visit(key, value, later_value) } else { visit(key, later_value, value) }
    }
  }
}

// Sets a key's value, or removes it for none, and returns the one that it had.
pub inline fn VersionedMap.put(edit self, key: u64, value: V?) -> V? { @update(key, _ => value) }

// The same, for a value that depends on the old one.
pub inline fn VersionedMap.update(edit self, key: u64, change: fn(V?) -> V?) -> V? {
  edit slot = @newest.get_or_insert(Slot { id: key })
  before = slot.value
  after = change(before)
  if after != before {
    if edit @pins.last() is some(pin) and pin.epoch >= slot.born {
      slot.older = @history.add(Version { key, born: slot.born, value: before, older: slot.older })
      pin.kept.push(slot.older)
    }

    slot.born = @now
    slot.value = after
  }

  if slot.is_unused() { @newest.remove(key) }
  before
}

fn Slot.is_unused(self) -> Bool { @value is none and @older == no_link }

// Returns an epoch that has the present values, and keeps them until `unpin` is called with it.
pub fn VersionedMap.pin(edit self) -> Int {
  // Any write since the newest pin would have given it a version to keep.
  if edit @pins.last() is some(pin) and pin.kept.is_empty() {
    pin.readers += 1
    return pin.epoch
  }

  epoch = @now
  @now += 1
  @pins.push(Pin { epoch })
  epoch
}

// Ends one call of `pin`, and discards the versions that nobody can see any more.
pub fn VersionedMap.unpin(edit self, epoch: Int) {
  at = @position_of_pin(epoch)
  @pins[at].readers -= 1
  if @pins[at].readers > 0 { return }

  kept = @pins.remove(at).kept
  for i, link in kept {
    @prefetch_ahead(kept, i)
    if at > 0 and @history.versions[link].born <= @pins[at - 1].epoch {
      @pins[at - 1].kept.push(link)
    } else {
      @discard(link)
    }
  }
}

inline fn VersionedMap.discard(edit self, link: Link) {
  Version { key, older, newer, .. } = @history.versions[link]
  @history.remove(link)
  if newer == no_link {
    edit slot = @newest.get(key) else panic("a key that has versions has a slot")
    slot.older = older
    if slot.is_unused() { @newest.remove(key) }
  }
}

fn VersionedMap.position_of_pin(self, epoch: Int) -> Int {
  at = @pins.partition_point(pin => pin.epoch < epoch)
  if @pins.get(at)?.epoch != epoch { panic("the epoch isn't pinned") }
  at
}
