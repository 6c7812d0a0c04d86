// A hash table whose slots lie directly in one array, in groups of 16. A slot moves only when
// the table grows. Keys are never removed.
//
// Each slot has a tag, which is a few bits of its key's hash. The tags are small enough to stay in
// the cache, so a search usually loads only the slot that it wants, or none if the key is absent.

import masks { bitmask_x16 }
import ./history { Version }

const group_bits = 4
const group_size = 1 << group_bits

type Tag = u8

const vacant: Tag = 0

// A key takes the first vacant slot of its group from its home on, or goes to the next group if its
// own is full. While any key is absent, some slot is vacant, which ends the search for it.
pub type FlatTable<V: Plain> {
  pub slots: List<Version<V>>,  // Other modules may edit a slot, but not its key.
  tags: List<[Tag; group_size]>,
  size: Int = 0,
  blank: Version<V>,
  seed: u64,
  owners: ProofOnly<List<u32>>,  // What each slot's key has to be.
  pub readonly positions: ProofOnly<SpecMap<u32, Int>> = proof_only(SpecMap<u32, Int>()),
}
  claim @tags.size > 0 and @owners.size == @tags.size * group_size and @owners.size < 1 << 33
  // A key has only one slot, and no two keys share one.
  claim every at in 0..@owners.size {
    if tag_at(@tags, at) != vacant { @positions.get(@owners[at]) == at }
  }
  claim every key: u32 {
    if @positions.get(key) is some(at) {
      0 <= at < @owners.size
        and @owners[at] == key
        and tag_at(@tags, at) != vacant
        and tag_at(@tags, at) == home_of(key, @seed, @owners.size).1
    }
  }
  // A search can't stop before it reaches its key.
  claim every key: u32 {
    every group in 0..@tags.size {
      if @positions.get(key) is some(at)
          and is_on_the_way(
            group,
            home_of(key, @seed, @owners.size).0 / group_size,
            at / group_size,
          ) {
        is_packed(@tags[group])
      }
    }
  }
  // An eighth of the slots are vacant, and a table that has grown has at most 16 for every 7 keys.
  claim @size * 8 <= @owners.size * 7 or @owners.size >= 1 << 32
  claim @owners.size == group_size or @owners.size * 7 <= @size * 16

spec fn tag_at(tags: [[Tag; group_size]], at: Int) -> Tag {
  if 0 <= at < tags.size * group_size { tags[at / group_size][at % group_size] } else { vacant }
}

spec fn is_packed(tags: [Tag; group_size]) -> Bool {
  every lane in 0..group_size { tags[lane] != vacant }
}

// A search from the group `start` passes this one before it gets to `end`.
spec fn is_on_the_way(group: Int, start: Int, end: Int) -> Bool {
  if start <= end { start <= group < end } else { start <= group or group < end }
}

// No other module has changed a slot's key.
spec fn FlatTable.has_its_keys(self) -> Bool {
  @slots.size == @owners.size and every at in 0..@slots.size { @slots[at].owner == @owners[at] }
}

pub spec fn FlatTable.is_valid(self) -> Bool { @has_its_keys() and @size == @positions.size() }

pub spec fn FlatTable.slot_of(self, key: u32) -> Version<V>? {
  if @positions.get(key) is some(at) and 0 <= at < @slots.size { @slots[at] } else { none }
}

pub fn FlatTable.new(blank: V, seed: u64) -> FlatTable<V> {
  claim result.is_valid() and every key: u32 { result.positions.get(key) is none }

  slot = Version { owner: 0, born: 0, older: 0, value: blank }
  FlatTable {
    slots: List.filled(group_size, slot),
    tags: [[vacant; group_size]],
    blank: slot,
    seed,
    owners: proof_only(range_list(0, group_size).map(_ => u32(0))),
  }
}

// Returns the position of a key's slot.
pub inline fn FlatTable.find(self, key: u32) -> Int? {
  // It finds the key's own slot, and finds nothing only if the key was never added.
  claim if @is_valid() { result == @positions.get(key) }
  claim if result is some(at) { 0 <= at < @slots.size and @slots[at].owner == key }

  (home, tag) = @home(key)
  var group = group_of(home)
  loop {
    invariant if @is_valid() and @positions.get(key) is some(own) {
      group == own / group_size or is_on_the_way(group, home / group_size, own / group_size)
    }

    var matches = @matches(group, tag)
    while matches != 0 {
      invariant every lane in 0..group_size {
        if has_lane(matches, lane) { @tags[group][lane] == tag }
      }

      invariant if @is_valid() and @positions.get(key) is some(own) and own / group_size == group {
        has_lane(matches, own % group_size)
      }

      at = group * group_size + matches.trailing_zeros()
      if @slots[at].owner == key { return at }
      matches &= matches - 1
    }

    if @matches(group, vacant) != 0 { return none }
    group = @group_after(group)
  }
}

pub inline fn FlatTable.position_of(self, key: u32) -> Int {
  claim if @is_valid() { @positions.get(key) == result }
  claim 0 <= result < @slots.size and @slots[result].owner == key

  @find(key) else panic("the key has a slot")
}

// Starts loading a key's home slot, without waiting for the tags. Most keys are at home.
pub inline fn FlatTable.prefetch_home(self, key: u32) { @slots.prefetch(@home(key).0) }

// Returns where a key's slot nearly always is, or might go, without loading any slot.
pub inline fn FlatTable.guess(self, key: u32) -> Int {
  (home, tag) = @home(key)
  matches = @matches(group_of(home), tag)
  if matches == 0 { home } else { group_of(home) * group_size + matches.trailing_zeros() }
}

// The table has to grow before another key is added. There's no need once every key has a slot, so
// a position always fits in a u32.
pub fn FlatTable.is_full(self) -> Bool { @size == @slots.size / 8 * 7 and @slots.size < 1 << 32 }

// Returns the slot's position. Its key mustn't be in the table yet.
pub inline fn FlatTable.insert(edit self, slot: Version<V>) -> Int {
  require not @is_full()
  proved require @is_valid() and @positions.get(slot.owner) is none
  claim @is_valid() and @positions.get(slot.owner) == result
  claim every key: u32 {
    key == slot.owner or @positions.get(key) == (old @positions).get(key)
  }

  claim every key: u32 {
    identical(@slot_of(key), if key == slot.owner { some(slot) } else { (old self).slot_of(key) })
  }

  @size += 1
  @place(slot)
}

inline fn FlatTable.place(edit self, slot: Version<V>) -> Int {
  proved require @has_its_keys() and @positions.get(slot.owner) is none
  claim @has_its_keys() and identical(@positions, (old @positions).with_entry(slot.owner, result))
  claim @size == old @size and @owners.size == old @owners.size
  claim every key: u32 {
    identical(@slot_of(key), if key == slot.owner { some(slot) } else { (old self).slot_of(key) })
  }

  (home, tag) = @home(slot.owner)
  var group = group_of(home)
  while @matches(group, vacant) == 0 {
    invariant every passed in 0..@tags.size {
      if is_on_the_way(passed, home / group_size, group) { is_packed(@tags[passed]) }
    }

    group = @group_after(group)
  }

  proof first_lane_from(@matches(group, vacant), home % group_size)
  steps = @matches(group, vacant).rotate_right(home % group_size).trailing_zeros()
  lane = (home + steps) % group_size
  prove @tags[group][lane] == vacant
  @tags[group][lane] = tag
  at = group * group_size + lane
  @slots[at] = slot
  @owners = proof_only(@owners.with_item_at(at, slot.owner))
  @positions = proof_only(@positions.with_entry(slot.owner, at))
  at
}

inline fn FlatTable.matches(self, group: Int, tag: Tag) -> u16 {
  claim 0 <= group < @tags.size
  claim every lane in 0..group_size { has_lane(result, lane) == (@tags[group][lane] == tag) }
  claim (result == 0) == every lane in 0..group_size { @tags[group][lane] != tag }

  tags = @tags[group]
  bitmask_x16(lane => tags[lane] == tag)
}

spec fn has_lane(mask: u16, lane: Int) -> Bool {
  0 <= lane < group_size and (u64(mask) >> lane) & 1 == 1
}

proof fn first_lane_from(mask: u16, start: Int) {
  require mask != 0, 0 <= start < group_size
  claim has_lane(mask, (start + mask.rotate_right(start).trailing_zeros()) % group_size)
}

fn group_of(position: Int) -> Int { position >> group_bits }

fn FlatTable.group_after(self, group: Int) -> Int {
  if group + 1 == @tags.size { 0 } else { group + 1 }
}

inline fn FlatTable.home(self, key: u32) -> (Int, Tag) { home_of(key, @seed, @slots.size) }

// Returns a key's home slot and its tag. Ids are often two small numbers side by side, which one
// multiplication leaves in clusters. The top bits choose the slot, so that growing goes through
// both arrays nearly in order.
inline fn home_of(key: u32, seed: u64, slot_count: Size) -> (Int, Tag) {
  claim result.1 != vacant and result.0 >= 0
  claim if slot_count > 0 { result.0 < slot_count }

  mixed = (u64(key) ^ seed) *% 0x9e37_79b9_7f4a_7c15
  hash = (mixed ^ (mixed >> 32)) *% 0xd6e8_feb8_6659_fd93
  (Int(hash.mul_high(u64(slot_count))), max(Tag.wrap(hash >> 16), 1))
}

pub simd fn FlatTable.grow(edit self) {
  proved require @is_valid() and @is_full()
  claim @is_valid() and not @is_full()

  // Every key keeps what its slot held, and no key appears.
  claim every key: u32 { identical(@slot_of(key), (old self).slot_of(key)) }

  spec before = self
  old_tags = replace(edit @tags, List.filled(@tags.size * 2, [vacant; group_size]))
  old_slots = replace(edit @slots, List.filled(@slots.size * 2, @blank))
  @owners = proof_only(@slots.map(slot => slot.owner))
  @positions = proof_only(SpecMap<u32, Int>())
  spec var unmoved = before.positions
  for at, slot in old_slots {
    invariant @has_its_keys() and @size == before.size and @owners.size == 2 * before.owners.size
    invariant @positions.size() + unmoved.size() == @size
    invariant every key: u32 {
      if before.positions.get(key) is some(from) and from >= at {
        unmoved.get(key) == from and @positions.get(key) is none
      } else {
        unmoved.get(key) is none and identical(@slot_of(key), before.slot_of(key))
      }
    }

    if old_tags[at / group_size][at % group_size] != vacant {
      prove before.positions.get(slot.owner) == at
      _ = @place(slot)
      spec unmoved = unmoved.without(slot.owner)
    }
  }
}
