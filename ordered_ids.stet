// A set of numbers in one sorted list, so that totals can be listed in order without a sort. Edits
// wait in a second list, and are merged in once there's been enough other work to pay for it.

import sorted/numbers { sort_u64s }

// Two numbers in one, which sorts by the first.
pub inline fn pair(high: u32, low: u32) -> u64 {
  claim every entry: u64 {
    (entry == result) == (high_half(entry) == high and low_half(entry) == low)
  }

  claim high_half(result) == high and low_half(result) == low

  (u64(high) << 32) | u64(low)
}

pub inline fn high_half(entry: u64) -> u32 { u32(entry >> 32) }

pub inline fn low_half(entry: u64) -> u32 { u32.wrap(entry) }

// How many items a merge may move for each unit of other work.
const moves_per_work = 16

pub type OrderedIds { merged: List<u64> = [], toggled: List<u64> = [], work: Int = 0 }

// A number is in the set if it's here an odd number of times.
pub spec fn OrderedIds.entries(self) -> [u64] { @merged + @toggled }

pub spec fn OrderedIds.has(self, id: u64) -> Bool { @entries().count_of(id) % 2 == 1 }

pub spec fn OrderedIds.is_valid(self) -> Bool { is_ascending(@merged) }

pub spec fn OrderedIds.is_listed_by(self, ids: [u64]) -> Bool {
  is_ascending(ids) and every id: u64 { ids.count_of(id) == Int(@has(id)) }
}

pub spec fn is_ascending(ids: [u64]) -> Bool {
  every j in 0..ids.size {
    every i in 0..j { ids[i] < ids[j] }
  }
}

pub spec fn times_listed(entries: [u64], key: u32) -> Int {
  entries.count(entry => high_half(entry) == key)
}

pub spec fn has_no_key_twice(entries: [u64]) -> Bool {
  every key: u32 { times_listed(entries, key) <= 1 }
}

pub spec fn has_same_order(was: [u64], now: [u64]) -> Bool {
  now.size == was.size and every i in 0..was.size {
    every j in 0..was.size { was[i] >= was[j] or now[i] < now[j] }
  }
}

pub fn OrderedIds.new() -> OrderedIds {
  claim result.is_valid() and result.entries().is_empty()

  OrderedIds {}
}

// Adds a number that isn't in the set, or removes one that is.
pub fn OrderedIds.toggle(edit self, id: u64) {
  claim every key: u32 {
    times_listed(@entries(), key)
      == times_listed((old self).entries(), key) + Int(high_half(id) == key)
  }

  claim @entries() == (old self).entries() + [id] and @is_valid() == (old self).is_valid()
  claim every other: u64 { @has(other) == ((old self).has(other) != (other == id)) }

  @toggled.push(id)
}

// Merges the waiting edits, if the work that's been done since the last merge pays for it.
pub fn OrderedIds.tidy(edit self, work: Int) {
  spec before = old self

  claim if before.is_valid() {
    @is_valid() and every id: u64 { @has(id) == before.has(id) }
  }

  claim if before.is_valid() and has_no_key_twice(before.entries()) {
    is_permutation(@entries(), before.entries())
  } by {
    prove every id: u64 {
      before.entries().count_of(id) <= times_listed(before.entries(), high_half(id))
    }
  }

  if @toggled.is_empty() { return }

  @work += work
  if (@work + @toggled.size) * moves_per_work >= @merged.size {
    @merged = merge(@merged, @toggled.take())
    @work = 0
  }
}

// Entries include the edits that are still waiting.
pub inline fn OrderedIds.entry_count(self) -> Int { @merged.size + @toggled.size }

pub inline fn OrderedIds.entry_at(self, at: Int) -> u64 {
  claim @entries().get(at) == result

  if at < @merged.size { @merged[at] } else { @toggled[at - @merged.size] }
}

// This mustn't change the order of the numbers.
pub inline fn OrderedIds.replace_entry(edit self, at: Int, id: u64) {
  spec before = (old self).entries()

  claim 0 <= at < before.size and @entries() == before.with_item_at(at, id)
  claim if (old self).is_valid() and has_same_order(before, @entries()) { @is_valid() }

  if at < @merged.size { @merged[at] = id } else { @toggled[at - @merged.size] = id }
}

pub inline fn OrderedIds.with_sorted<T: Owned>(self, use: fn([u64]) -> T) -> T {
  if @toggled.is_empty() { use(@merged) } else { use(merge(@merged, @toggled)) }
}

fn merge(sorted: [u64], take toggled: List<u64>) -> List<u64> {
  claim if is_ascending(sorted) {
    is_ascending(result) and every id: u64 {
      result.count_of(id) == (sorted.count_of(id) + toggled.count_of(id)) % 2
    }
  }

  sort_u64s(edit toggled)
  var merged = List<u64>(), at = 0
  merged.reserve_exact(sorted.size + toggled.size)
  for i, id in toggled {
    invariant 0 <= at <= sorted.size
    invariant if is_ascending(sorted) { is_ascending(merged) }
    invariant every done in merged {
      if is_ascending(sorted) {
        (at == sorted.size or done < sorted[at]) and (i == toggled.size or done <= toggled[i])
      }
    }

    invariant every other: u64 {
      if is_ascending(sorted) {
        merged.count_of(other) % 2
          == (sorted[..at].count_of(other) + toggled[..i].count_of(other)) % 2
      }
    }

    start = at
    while at < sorted.size and sorted[at] <= id { at += 1 }
    merged.extend(sorted[start..at])
    if merged.last() == id { merged.pop() } else { merged.push(id) }
  }

  merged.extend(sorted[at..])
  proof if is_ascending(sorted) { none_is_repeated(merged) }
  merged
}

proof fn none_is_repeated(ids: [u64]) {
  require is_ascending(ids)
  claim every id: u64 { ids.count_of(id) <= 1 }
}

pub proof fn pairs_sort_by_halves() {
  claim every a: u64 {
    every b: u64 {
      (a < b)
        == (high_half(a) < high_half(b)
          or (high_half(a) == high_half(b) and low_half(a) < low_half(b)))
    }
  }
}

// If no key is listed twice, the low halves don't affect the order.
pub proof fn keys_decide_order(was: [u64], now: [u64]) {
  require has_no_key_twice(was),
    now.size == was.size,
    every i, entry in was { high_half(now[i]) == high_half(entry) }
  claim has_same_order(was, now)
  claim every key: u32 { times_listed(now, key) == times_listed(was, key) }

  prove every j in 0..was.size {
    every i in 0..j { high_half(was[i]) != high_half(was[j]) }
  } by {
    prove times_listed(was, high_half(was[j])) <= 1
  }
}

pub proof fn sorted_keys_ascend(entries: [u64]) {
  require has_no_key_twice(entries), entries.is_sorted()
  claim every i in 1..entries.size { high_half(entries[i - 1]) < high_half(entries[i]) } by {
    prove times_listed(entries, high_half(entries[i])) <= 1
  }
}
