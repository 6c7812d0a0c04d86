// A hash table whose rows lie directly in one array, found by linear probing. A row moves when the
// table grows or a neighbor is removed, so refer to one by its key and never by its position.

const initial_bits = 3

// Keys that differ only in this many low bits, as a precinct's candidates often do, have adjacent
// home slots, so reading them all takes few cache misses.
const group_bits = 4

// A probe steps over a whole group, or it would have to compare each of that group's keys. The step
// is odd, so it reaches every slot.
const probe_step = (1 << group_bits) + 1
const probe_step_inverse: u64 = 0xf0f0_f0f0_f0f0_f0f1

expect probe_step_inverse *% probe_step == 1

// A row says for itself whether it's vacant, so that a slot needs no room for a tag.
pub trait Row {
  key(self) -> u64
  is_vacant(self) -> Bool
}

// There are 2^bits slots, and at least a quarter of them are vacant, which ends every probe.
pub type FlatTable<R: Row + Plain> {
  pub readonly slots: List<R>,
  pub readonly size: Size = 0,
  bits: Bits = initial_bits,
  vacant: R,
  seed: u64,
}

type Bits = Int where initial_bits <= it <= 56

pub fn FlatTable.new(vacant: R, seed: u64) -> FlatTable<R> {
  require vacant.is_vacant()

  FlatTable { slots: List.filled(1 << initial_bits, vacant), vacant, seed }
}

// The caller may edit the row, but mustn't change its key or make it vacant.
pub fn FlatTable.get(self, key: u64) -> edit R? {
  edit row = @slots[@probe(key)]
  if row.is_vacant() { none } else { row }
}

// Returns the row that has the same key as `new_row`, after adding that one if there's none.
pub inline fn FlatTable.get_or_insert(edit self, new_row: R) -> edit R {
  var at = @probe(new_row.key())
  if @slots[at].is_vacant() {
    if @size >= @slots.size / 4 * 3 {
      @grow()
      at = @probe(new_row.key())
    }

    @slots[at] = new_row
    @size += 1
  }

  @slots[at]
}

// Later rows move back to fill the gap, so removals leave nothing behind to slow a probe.
pub fn FlatTable.remove(edit self, key: u64) {
  var gap = @probe(key)
  if @slots[gap].is_vacant() { return }

  var at = @wrap(gap + probe_step)
  while not @slots[at].is_vacant() {
    // A row can move into the gap only if its probe passes through there.
    if @steps_between(@home(@slots[at].key()), at) >= @steps_between(gap, at) {
      @slots[gap] = @slots[at]
      gap = at
    }

    at = @wrap(at + probe_step)
  }

  @slots[gap] = @vacant
  @size -= 1
}

// Starts loading a key's slot into the cache.
pub fn FlatTable.prefetch(self, key: u64) { @slots.prefetch(@home(key)) }

// Returns the slot that holds a key, or else the vacant one where it would go.
inline fn FlatTable.probe(self, key: u64) -> Int {
  var at = @home(key)
  while not @slots[at].is_vacant() and @slots[at].key() != key { at = @wrap(at + probe_step) }
  at
}

// Keys are often two small numbers side by side, which one multiplication leaves in clusters. The
// top bits choose the slot, so that growing goes through both arrays nearly in order.
fn FlatTable.home(self, key: u64) -> Int {
  golden: u64 = 0x9e37_79b9_7f4a_7c15
  seeded = (key >> group_bits) ^ @seed
  mixed = (seeded *% golden) ^ seeded.mul_high(golden)
  group_start = (mixed *% 0xd6e8_feb8_6659_fd93) >> (64 - @bits)
  @wrap(Int(group_start + key % (1 << group_bits)))
}

// Returns how many steps a probe takes to get from one slot to another.
fn FlatTable.steps_between(self, from: Int, to: Int) -> Int {
  @wrap(Int.wrap(u64.wrap(to - from) *% probe_step_inverse))
}

fn FlatTable.wrap(self, position: Int) -> Int { position & (@slots.size - 1) }

fn FlatTable.grow(edit self) {
  @bits += 1
  old_slots = replace(edit @slots, List.filled(1 << @bits, @vacant))
  for row in old_slots {
    if not row.is_vacant() { @slots[@probe(row.key())] = row }
  }
}
