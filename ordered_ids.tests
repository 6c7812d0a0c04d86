import random

test "it agrees with a Set, whether or not its edits have been merged" (seed: u64) {
  var rng = random.new(seed), ids = OrderedIds.new(), model = Set<u64>()
  range = each(3, 300)
  for _ in 0..200 {
    id = u64.max_value() / u64(range - 1) * u64(rng.below(range))
    ids.toggle(id)
    if model.has(id) { _ = model.swap_remove(id) } else { model.add(id) }
    if rng.chance(0.3) { ids.tidy(rng.below(3)) }
    expect ids.with_sorted(sorted => sorted.list()) == model.keys().sorted()
  }
}

test "an update reaches the edits that are still waiting" {
  var ids = OrderedIds.new()
  for id in [u64(10), 30] { ids.toggle(id) }
  ids.tidy(0)
  for id in [u64(30), 20] { ids.toggle(id) }
  for at in 0..ids.entry_count() { ids.replace_entry(at, ids.entry_at(at) + 1) }
  expect ids.with_sorted(sorted => sorted.list()) == [11, 21]
}

test "one edit to a large set waits until there's been work to pay for a merge" {
  var ids = OrderedIds.new()
  for id in 0..u64(1600) { ids.toggle(id) }
  ids.tidy(0)
  ids.toggle(7)
  ids.tidy(50)
  expect ids.toggled == [7]
  ids.tidy(50)
  expect ids.toggled.is_empty() and ids.merged.size == 1599
}
