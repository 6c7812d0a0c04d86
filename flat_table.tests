import random

data Entry { id: u64, value: Int? }

Entry is Row {
  fn key(self) -> u64 { @id }
  fn is_vacant(self) -> Bool { @value is none }
}

fn empty_table(seed: u64) -> FlatTable<Entry> { FlatTable.new(Entry { id: 0, value: none }, seed) }

fn FlatTable.longest_probe(self) -> Int {
  var longest = 0
  for at, row in @slots {
    if not row.is_vacant() { longest = max(longest, @steps_between(@home(row.key()), at)) }
  }

  longest
}

// With few keys the table stays small and crowded, so probes often wrap around its end.
test "it agrees with a Map through inserts, removals and growth" (seed: u64) {
  key_count = each(6, 40)
  spacing: u64 = each(1, 7, 1 << 32)  // Keys that are close share a group, and may never collide.
  var rng = random.new(seed), flat = empty_table(seed), model = Map<u64, Int>()
  for value in 0..150 {
    id = u64(rng.below(key_count)) * spacing
    if rng.chance(0.7) {
      flat.get_or_insert(Entry { id, value }).value = value
      model[id] = value
    } else {
      flat.remove(id)
      _ = model.swap_remove(id)
    }

    expect flat.size == model.size
    for key in 0..u64(key_count) {
      expect flat.get(key * spacing)?.value == model.get(key * spacing)
    }
  }
}

test "inserting a key that's there keeps its row" {
  id = each(0, u64.max_value())
  var flat = empty_table(0)
  _ = flat.get_or_insert(Entry { id, value: 1 })
  expect flat.get_or_insert(Entry { id, value: 2 }).value == 1 and flat.size == 1
}

test "keys that come and go need no more slots" {
  var flat = empty_table(0)
  for id in 0..u64(1000) {
    _ = flat.get_or_insert(Entry { id, value: 1 })
    flat.remove(id)
  }

  expect flat.slots.size == 8
}

test "a grid of keys is spread out" {
  var flat = empty_table(each(0, 12_345))
  step: u64 = each(1, 10, 1 << 16)
  for high in 0..u64(1024) {
    for low in 0..u64(16) {
      _ = flat.get_or_insert(Entry { id: ((high * step) << 32) | low, value: 1 })
    }
  }

  // Random keys would give about 30 in a table that's half full.
  expect flat.longest_probe() < 64
}
