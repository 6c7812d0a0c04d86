// A hash table whose slots lie directly in one array, in groups of 16. A slot moves only when
// the table grows. Keys are never removed.
//
// Each slot has a tag, which is a few bits of its key's hash. The tags are small enough to stay in
// the cache, so a search usually loads only the slot that it wants, or none if the key is absent.

import masks { bitmask_x16 }
import ./history { Version }

const group_bits = 4
const group_size = 1 << group_bits

type Tag = u8

const vacant: Tag = 0

// A key takes the first vacant slot of its group from its home on, or goes to the next group if its
// own is full. While any key is absent, some slot is vacant, which ends the search for it.
pub type FlatTable<V: Plain> {
  pub slots: List<Version<V>>,  // Other modules may edit a slot, but not its key.
  tags: List<[Tag; group_size]>,
  size: Int = 0,
  blank: Version<V>,
  seed: u64,
}

pub fn FlatTable.new(blank: V, seed: u64) -> FlatTable<V> {
  slot = Version { owner: 0, born: 0, older: 0, value: blank }
  FlatTable {
    slots: List.filled(group_size, slot),
    tags: [[vacant; group_size]],
    blank: slot,
    seed,
  }
}

// Returns the position of a key's slot.
pub inline fn FlatTable.find(self, key: u32) -> Int? {
  (home, tag) = @home(key)
  var group = group_of(home)
  loop {
    var matches = @matches(group, tag)
    while matches != 0 {
      at = group * group_size + matches.trailing_zeros()
      if @slots[at].owner == key { return at }
      matches &= matches - 1
    }

    if @matches(group, vacant) != 0 { return none }
    group = @group_after(group)
  }
}

pub inline fn FlatTable.position_of(self, key: u32) -> Int {
  @find(key) else panic("the key has a slot")
}

// Starts loading a key's home slot, without waiting for the tags. Most keys are at home.
pub inline fn FlatTable.prefetch_home(self, key: u32) { @slots.prefetch(@home(key).0) }

// Returns where a key's slot nearly always is, or might go, without loading any slot.
pub inline fn FlatTable.guess(self, key: u32) -> Int {
  (home, tag) = @home(key)
  matches = @matches(group_of(home), tag)
  if matches == 0 { home } else { group_of(home) * group_size + matches.trailing_zeros() }
}

// The table has to grow before another key is added. There's no need once every key has a slot, so
// a position always fits in a u32.
pub fn FlatTable.is_full(self) -> Bool { @size == @slots.size / 8 * 7 and @slots.size < 1 << 32 }

// Returns the slot's position. Its key mustn't be in the table yet.
pub inline fn FlatTable.insert(edit self, slot: Version<V>) -> Int {
  require not @is_full()

  @size += 1
  @place(slot)
}

inline fn FlatTable.place(edit self, slot: Version<V>) -> Int {
  (home, tag) = @home(slot.owner)
  var group = group_of(home)
  while @matches(group, vacant) == 0 { group = @group_after(group) }

  steps = @matches(group, vacant).rotate_right(home % group_size).trailing_zeros()
  lane = (home + steps) % group_size
  @tags[group][lane] = tag
  at = group * group_size + lane
  @slots[at] = slot
  at
}

inline fn FlatTable.matches(self, group: Int, tag: Tag) -> u16 {
  tags = @tags[group]
  bitmask_x16(lane => tags[lane] == tag)
}

fn group_of(position: Int) -> Int { position >> group_bits }

fn FlatTable.group_after(self, group: Int) -> Int {
  if group + 1 == @tags.size { 0 } else { group + 1 }
}

// Returns a key's home slot and its tag. Ids are often two small numbers side by side, which one
// multiplication leaves in clusters. The top bits choose the slot, so that growing goes through
// both arrays nearly in order.
inline fn FlatTable.home(self, key: u32) -> (Int, Tag) {
  mixed = (u64(key) ^ @seed) *% 0x9e37_79b9_7f4a_7c15
  hash = (mixed ^ (mixed >> 32)) *% 0xd6e8_feb8_6659_fd93
  (Int(hash.mul_high(u64(@slots.size))), max(Tag.wrap(hash >> 16), 1))
}

pub simd fn FlatTable.grow(edit self) {
  old_tags = replace(edit @tags, List.filled(@tags.size * 2, [vacant; group_size]))
  old_slots = replace(edit @slots, List.filled(@slots.size * 2, @blank))
  for at, slot in old_slots {
    if old_tags[at / group_size][at % group_size] != vacant { _ = @place(slot) }
  }
}
