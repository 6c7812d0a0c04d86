import random

fn FlatTable.put(edit self, key: u32, value: V) {
  if @find(key) is some(at) {
    @slots[at].value = value
  } else {
    if @is_full() { @grow() }
    _ = @insert(Version { owner: key, born: 0, older: 0, value })
  }
}

fn FlatTable.get(self, key: u32) -> V? { @slots[try @find(key)].value }

// With few keys the table stays small and crowded.
test "it agrees with a Map through inserts and growth" (seed: u64) {
  key_count = each(6, 60)
  spacing: u32 = each(1, 7, 1 << 24)
  var rng = random.new(seed), flat = FlatTable.new(0, seed), model = Map<u32, Int>()
  for value in 0..150 {
    id = u32(rng.below(key_count)) * spacing
    flat.put(id, value)
    model[id] = value
    expect flat.size == model.size
    for key in 0..u32(key_count) { expect flat.get(key * spacing) == model.get(key * spacing) }
  }
}

test "the smallest and largest keys are ordinary, though a vacant slot has a key too" {
  id = each(0, u32.max_value())
  var flat = FlatTable.new(0, 0)
  expect flat.get(id) is none
  flat.put(id, 1)
  expect flat.get(id) == 1 and flat.size == 1
}

test "keys with the same tag and the last group for their home go on to the first" {
  var flat = FlatTable.new(0, 0)
  flat.grow()
  var keys = List<u32>(), key: u32 = 0
  while keys.size < 21 {
    if flat.home(key) == (group_size, 1) { keys.push(key) }
    key += 1
  }

  for value, id in keys[..20] { flat.put(id, value) }
  for value, id in keys[..20] { expect flat.get(id) == value }
  expect flat.find(keys[16]) == 0 and flat.find(keys[20]) is none
}

test "a grid of keys is spread out" {
  var flat = FlatTable.new(0, each(0, 12_345))
  step: u32 = each(16, 10_000, 1 << 22)
  keys = List.filled_by(1024 * 16, n => u32(n / 16) * step + u32(n % 16))
  for key in keys { flat.put(key, 1) }

  // Random keys would give about 13 in a table that's half full.
  expect keys.count(
    key => (flat.find(key) else -group_size) / group_size != group_of(flat.home(key).0)
  ) < 64
}
