import random

// The least table that a History can serve. Its keys are positions, and are written in order.
type Table { slots: List<Version<Int>> = [], history: History<Int> = History.new() }

fn Table.put(edit self, key: Int, value: Int) {
  if key == @slots.size {
    @slots.push(@history.first_version(u32(key), value))
  } else {
    _ = @history.prepare_write(edit @slots[key])
    @slots[key].value = value
    @history.finish_write(@slots[key])
  }
}

fn Table.get(self, key: Int, epoch: Epoch) -> Int? {
  @history.seen(try @slots.get(key), epoch)?.value
}

fn Table.unpin(edit self, epoch: Epoch) {
  for kept in @history.unpin(epoch) { @history.discard(edit @slots[kept.key], kept) }
}

fn Table.stored(self) -> Int { @history.versions.size - @history.free.size }

test "with no pins, nothing old is kept" {
  var table = Table {}
  for value in 0..10 { table.put(0, value) }
  expect table.stored() == 0 and table.slots[0].older == no_link
}

test "a version between two pins goes without waiting for the older pin" {
  var table = Table {}
  table.put(0, 10)
  first = table.history.pin()
  table.put(0, 20)
  second = table.history.pin()
  table.put(0, 30)
  table.put(0, 40)
  expect table.stored() == 2
  table.unpin(second)
  expect table.stored() == 1 and table.get(0, first) == 10
}

test "moments with no write between them share a pin" {
  var history = History<Int>.new()
  first = history.pin()
  expect history.pin() == first and history.pins.list.size == 1
}

test "overlapping readers reuse the side array's room" {
  var table = Table {}
  var epoch = table.history.pin()
  for value in 0..200 {
    table.put(0, value)
    next = table.history.pin()
    table.put(1, value)
    table.unpin(replace(edit epoch, next))
  }

  expect table.history.versions.size <= 3
}

test "a value that owns memory is kept apart from its successor, until it's cleared" {
  var history = History<List<Int>>.new()
  var slot = history.first_version(0, [1, 2])
  epoch = history.pin()
  _ = history.prepare_write(edit slot)
  slot.value.push(3)
  history.finish_write(slot)
  expect history.seen(slot, epoch)?.value == [1, 2].list()

  for kept in history.unpin(epoch) {
    history.discard(edit slot, kept)
    history.clear(kept.link, [])
  }

  expect history.versions.map(version => version.value.size) == [0] and slot.value == [1, 2, 3]
}

// The model copies everything for each reader. No value is written twice, so each names a version.
data Reader { epoch: Epoch, seen: List<Int> }

fn expect_replaced(table: Table, earlier: Reader, later: Reader) {
  replaced = table.history.replaced_between(earlier.epoch, later.epoch)
  expect replaced.size == later.seen.count(value => not earlier.seen.has(value))
  expect Set.of(replaced.map(kept => kept.key)).size == replaced.size
  for kept in replaced {
    expect table.history.versions.get(kept.link)?.value == earlier.seen.get(kept.key)
    expect earlier.seen.get(kept.key) != later.seen.get(kept.key)
  }
}

test "each pin reads as a full copy would, and exactly what they need is kept" (seed: u64) {
  key_count = each(2, 14)
  var rng = random.new(seed), table = Table {}, readers = List<Reader>(), newest = List<Int>()
  for value in 1..=150 {
    match rng.below(11) {
      0 | 1 => readers.push(Reader { epoch: table.history.pin(), seen: newest })
      2 | 3 => if readers.size > 0 { table.unpin(readers.remove(rng.below(readers.size)).epoch) }
      4 => {
        for edit reader in readers { reader.epoch = table.history.renumbered(reader.epoch) }
        table.history.renumber(edit table.slots)
      }
      else => {
        key = min(rng.below(key_count), newest.size)
        table.put(key, value)
        if key == newest.size { newest.push(value) } else { newest[key] = value }
      }
    }

    for i, reader in readers {
      for key in 0..key_count { expect table.get(key, reader.epoch) == reader.seen.get(key) }
      expect_replaced(table, readers[rng.below(i + 1)], reader)
    }

    needed = Set.of(readers.flat_map(reader => reader.seen)).difference(Set.of(newest))
    expect table.stored() == needed.size
  }

  for reader in readers { table.unpin(reader.epoch) }
  expect table.stored() == 0 and not table.history.has_pins()
  expect table.slots.all(slot => slot.older == no_link)
}

fn Table.merge_repeats(edit self, key: Int) {
  var link = @slots[key].older
  while link < unwritten {
    Version { value, older, .. } = @history.versions[link]
    if value == @history.successor(@slots[key], link) { @history.merge(edit @slots[key], link) }
    link = older
  }
}

test "merging like versions changes nothing that a pin sees, and leaves one for each difference" (
  seed: u64,
) {
  var rng = random.new(seed), table = Table {}, readers = List<Reader>(), newest = List.filled(4, 0)
  for key, value in newest { table.put(key, value) }
  for _ in 0..100 {
    key = rng.below(newest.size)
    match rng.below(12) {
      0..=2 => readers.push(Reader { epoch: table.history.pin(), seen: newest })
      3 | 4 => if readers.size > 0 { table.unpin(readers.remove(rng.below(readers.size)).epoch) }
      5 => {
        for edit reader in readers { reader.epoch = table.history.renumbered(reader.epoch) }
        table.history.renumber(edit table.slots)
      }
      6 | 7 => {
        table.merge_repeats(key)
        var values = readers.map(reader => reader.seen[key]) + [newest[key]]
        values.dedup()
        expect table.chain(key).reversed() == values
      }
      else => {
        newest[key] = rng.below(2)
        table.put(key, newest[key])
      }
    }

    _ = audit_history(table.history, table.slots, readers.map(reader => reader.epoch))
    for reader in readers { expect table.get(key, reader.epoch) == reader.seen[key] }
  }
}

// A key's values, newest first.
fn Table.chain(self, key: Int) -> List<Int> {
  var values = [@slots[key].value].list(), link = @slots[key].older
  while @history.versions.get(link) is some(version) {
    values.push(version.value)
    link = version.older
  }

  values
}

test "a pin forgets thousands of versions in any order, and is then shared again" {
  var table = Table {}, keys = List.filled_by(2 * chunk_size + 1, key => key), rng = random.new(1)
  for key in keys { table.put(key, key) }
  epoch = table.history.pin()
  for key in keys { table.put(key, key) }
  rng.shuffle(edit keys)
  for key in keys { table.merge_repeats(key) }
  expect table.stored() == 0 and table.history.pin() == epoch
  expect keys.all(key => table.get(key, epoch) == key)
}
