import random

test "with no pins, nothing old is kept" {
  var map = VersionedMap<Int>.new(0)
  for value in 0..10 { _ = map.put(1, value) }
  expect map.put(1, none) == 9
  expect map.old_version_count() == 0 and map.newest.size == 0
}

test "a version between two pins goes without waiting for the older pin" {
  var map = VersionedMap<Int>.new(0)
  _ = map.put(1, 10)
  first = map.pin()
  _ = map.put(1, 20)
  second = map.pin()
  _ = map.put(1, 30)
  _ = map.put(1, 40)
  expect map.old_version_count() == 2
  map.unpin(second)
  expect map.old_version_count() == 1 and map.get(1, first) == 10
}

test "readers with no write between them share a pin" {
  var map = VersionedMap<Int>.new(0)
  first = map.pin()
  expect map.pin() == first and map.pins.size == 1
}

test "overlapping readers reuse the side array's room" {
  var map = VersionedMap<Int>.new(0)
  var epoch = map.pin()
  for value in 0..200 {
    _ = map.put(1, value)
    next = map.pin()
    _ = map.put(2, value)
    map.unpin(replace(edit epoch, next))
  }

  expect map.history.versions.size <= 3
}

// The model copies everything for each reader. It numbers the writes, so that it can tell which
// versions two readers share.
data Write { value: Int?, number: Int }
data Reader { epoch: Int, seen: List<Write> }

fn versions_needed(readers: [Reader], newest: [Write]) -> Set<(Int, Int)> {
  var needed = Set<(Int, Int)>()
  for reader in readers {
    for key, write in reader.seen {
      if write != newest[key] { needed.add((key, write.number)) }
    }
  }

  needed
}

test "each pin reads as a full copy would, and exactly what they need is kept" (seed: u64) {
  key_count = each(2, 14)
  var rng = random.new(seed), map = VersionedMap<Int>.new(seed), readers = List<Reader>()
  var newest = List.filled(key_count, Write { value: none, number: 0 })
  for number in 1..=150 {
    match rng.below(10) {
      0 | 1 => readers.push(Reader { epoch: map.pin(), seen: newest })
      2 | 3 => if readers.size > 0 { map.unpin(readers.remove(rng.below(readers.size)).epoch) }
      else => {
        key = rng.below(key_count)
        value: Int? = if rng.chance(0.3) { none } else { rng.below(3) }
        expect map.put(u64(key), value) == newest[key].value
        if value != newest[key].value { newest[key] = Write { value, number } }
      }
    }

    for reader in readers {
      for key, write in reader.seen { expect map.get(u64(key), reader.epoch) == write.value }
    }

    expect map.old_version_count() == versions_needed(readers, newest).size
  }

  for reader in readers { map.unpin(reader.epoch) }
  expect map.old_version_count() == 0 and map.pins.is_empty()
  expect map.newest.size == newest.count(write => write.value is not none)
}
