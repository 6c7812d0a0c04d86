// A set of numbers in one sorted list, so that totals can be listed in order without a sort. Edits
// wait in a second list, and are merged in once there's been enough other work to pay for it.

import sorted/numbers { sort_u64s }

// Two numbers in one, which sorts by the first.
pub inline fn pair(high: u32, low: u32) -> u64 {
  claim high_half(result) == high and low_half(result) == low

  (u64(high) << 32) | u64(low)
}

pub inline fn high_half(entry: u64) -> u32 { u32(entry >> 32) }

pub inline fn low_half(entry: u64) -> u32 { u32.wrap(entry) }

// How many items a merge may move for each unit of other work.
const moves_per_work = 16

pub type OrderedIds { merged: List<u64> = [], toggled: List<u64> = [], work: Int = 0 }

pub fn OrderedIds.new() -> OrderedIds { OrderedIds {} }

// Adds a number that isn't in the set, or removes one that is.
pub fn OrderedIds.toggle(edit self, id: u64) { @toggled.push(id) }

// Merges the waiting edits, if the work that's been done since the last merge pays for it.
pub fn OrderedIds.tidy(edit self, work: Int) {
  if @toggled.is_empty() { return }

  @work += work
  if (@work + @toggled.size) * moves_per_work >= @merged.size {
    @merged = merge(@merged, @toggled.take())
    @work = 0
  }
}

// Replaces each number. That mustn't change their order.
pub inline fn OrderedIds.update_all(edit self, update: fn(u64) -> u64) {
  for edit id in @merged { id = update(id) }
  for edit id in @toggled { id = update(id) }
}

pub inline fn OrderedIds.with_sorted<T: Owned>(self, use: fn([u64]) -> T) -> T {
  if @toggled.is_empty() { use(@merged) } else { use(merge(@merged, @toggled)) }
}

fn merge(sorted: [u64], take toggled: List<u64>) -> List<u64> {
  sort_u64s(edit toggled)
  var merged = List<u64>(), at = 0
  merged.reserve_exact(sorted.size + toggled.size)
  for id in toggled {
    start = at
    while at < sorted.size and sorted[at] <= id { at += 1 }
    merged.extend(sorted[start..at])
    if merged.last() == id { merged.pop() } else { merged.push(id) }
  }

  merged.extend(sorted[at..])
  merged
}
