// What a History remembers for its proofs, and how its chains and pins agree with that.

part of history

// What's in a key's slot, and the epoch in which the key was first written.
data Head<V: Owned + Copy> { born: Epoch, older: Link, first: Epoch, value: V }

// Whose version is at a link, and the epoch in which it was replaced.
data Span { key: u32, until: Epoch, is_live: Bool }

// A full copy of the table, from when an epoch was pinned.
spec data FullCopy<V: Owned + Copy> { moment_count: Int, heads: SpecMap<u32, Head<V>> }

spec fn with_slot<V: Owned + Copy>(
  heads: SpecMap<u32, Head<V>>,
  slot: Version<V>,
) -> SpecMap<u32, Head<V>> {
  first = heads.get(slot.owner)?.first else 0
  heads.with_entry(slot.owner, Head {
    born: slot.born,
    older: slot.older,
    first,
    value: slot.value,
  })
}

spec fn with_moment_count<V: Owned + Copy>(
  copies: SpecMap<Epoch, FullCopy<V>>,
  pin: Pin,
) -> SpecMap<Epoch, FullCopy<V>> {
  full = copies.get(pin.epoch) else return copies
  copies.with_entry(pin.epoch, FullCopy { ..full, moment_count: pin.moment_count })
}

// The copies from a version's birth up to `end` have another value for its key.
spec fn with_value<V: Owned + Copy>(
  copies: SpecMap<Epoch, FullCopy<V>>,
  kept: Kept,
  value: V,
  end: Epoch,
) -> SpecMap<Epoch, FullCopy<V>> {
  claim every epoch: Epoch {
    result.get(epoch)?.moment_count == copies.get(epoch)?.moment_count
  }

  claim every epoch: Epoch {
    every key: u32 {
      if result.get(epoch) is some(now) and copies.get(epoch) is some(was) {
        is_changed = key == kept.key and kept.born <= epoch < end
        identical(
          now.heads.get(key)?.value,
          if is_changed { some(value) } else { was.heads.get(key)?.value },
        )
      }
    }
  }

  if end <= kept.born { return copies }
  rest = with_value(copies, kept, value, end - 1)
  last = copies.get(end - 1) else return rest
  head = Head { born: kept.born, older: no_link, first: 0, value }
  rest.with_entry(end - 1, FullCopy { ..last, heads: last.heads.with_entry(kept.key, head) })
}

spec fn is_live(spans: [Span], link: Int) -> Bool { 0 <= link < spans.size and spans[link].is_live }

// The version at `newer` ends its chain, or has an older one of its key that links back to it.
spec fn is_linked<V: Owned + Copy>(
  versions: [Version<V>],
  spans: [Span],
  key: u32,
  newer: Int,
  older: Link,
) -> Bool {
  older >= unwritten
    or (is_live(spans, older)
      and older < versions.size
      and spans[older].key == key
      and versions[older].owner == newer)
}

// The epoch in which the version at a link was replaced.
spec fn end_of(spans: [Span], first: Epoch, link: Link) -> Epoch {
  if link == unwritten { first } else if link < spans.size { spans[link].until } else { 0 }
}

spec fn epoch_after(pins: [Pin], now: Epoch, at: Int) -> Epoch {
  if 0 <= at + 1 < pins.size { pins[at + 1].epoch } else { now }
}

spec fn renumbered_heads<V: Owned + Copy>(
  heads: SpecMap<u32, Head<V>>,
  pins: [Pin],
  key_count: Int,
) -> SpecMap<u32, Head<V>> {
  require key_count <= 1 << 32
  claim every key: u32 {
    if key < key_count and heads.get(key) is some(head) {
      identical(
        result.get(key),
        some(Head { ..head, born: rank(pins, head.born), first: rank(pins, head.first) }),
      )
    } else {
      result.get(key) is none
    }
  }

  if key_count <= 0 { return SpecMap<u32, Head<V>>() }
  last = u32(key_count - 1)
  rest = renumbered_heads(heads, pins, key_count - 1)
  was = heads.get(last) else return rest
  rest.with_entry(last, Head { ..was, born: rank(pins, was.born), first: rank(pins, was.first) })
}

spec fn renumbered_copies<V: Owned + Copy>(
  copies: SpecMap<Epoch, FullCopy<V>>,
  pins: [Pin],
  pin_count: Int,
) -> SpecMap<Epoch, FullCopy<V>> {
  require pin_count <= pins.size, pin_count <= 1 << 32
  claim every at: Epoch {
    if at < pin_count {
      identical(result.get(at), copies.get(pins[at].epoch))
    } else {
      result.get(at) is none
    }
  }

  if pin_count <= 0 { return SpecMap<Epoch, FullCopy<V>>() }
  rest = renumbered_copies(copies, pins, pin_count - 1)
  last = copies.get(pins[pin_count - 1].epoch) else return rest
  rest.with_entry(Epoch(pin_count - 1), last)
}

spec fn History.with_own_birth(self, kept: Kept) -> Kept {
  Kept { ..kept, born: @versions.get(kept.link)?.born else 0 }
}

proof fn one_chunk_changes(was: [List<Kept>], now: [List<Kept>], at: Int) {
  require 0 <= at < was.size, now.size == was.size, now == was.with_item_at(at, now[at])
  claim every kept: Kept {
    now.flat_map(chunk => chunk).count_of(kept) - was.flat_map(chunk => chunk).count_of(kept)
      == now[at].count_of(kept) - was[at].count_of(kept)
  }

  prove was == was[..at] + [was[at]] + was[at + 1..]
    and now == was[..at] + [now[at]] + was[at + 1..]
}

// No other version of a key is from between two that are next to each other in its chain.
proof fn nothing_is_between<V: Owned + Copy>(history: History<V>, older: Kept, newer: Kept) {
  require history.kept_at_link(newer.link) == newer, history.kept_at_link(older.link) == older
  require history.older_than(newer.link) == older.link, history.is_settled(older.key)
  require history.is_needed(older), history.is_needed(newer)
  claim every other: Kept {
    if other.key == older.key and other != older and other != newer {
      history.until(other) <= older.born or history.until(newer) <= other.born
    }
  }
}

// Renumbering can't make two of a pin's versions the same, since each has its own link.
proof fn count_renumbered(listed: [Kept], pins: [Pin], kept: Kept, born: Epoch) {
  require every other in listed { other.link != kept.link or other.born == born }
  claim listed.map(other => Kept { ..other, born: rank(pins, other.born) }).count_of(kept)
    == if rank(pins, born) == kept.born { listed.count_of(Kept { ..kept, born }) } else { 0 }
}

// If each open moment renumbers its own epoch, the pins still count just those moments.
pub proof fn renumbering_keeps_moments<V: Owned + Copy, R: Exact>(
  before: History<V>,
  after: History<V>,
  was: [R],
  now: [R],
  epoch_of: fn(R) -> Epoch,
) {
  require after.is_renumbering_of(before)
  require every epoch: Epoch {
    before.moment_count(epoch) == was.count(view => epoch_of(view) == epoch)
  }

  require now.size == was.size,
    every i, view in was { epoch_of(now[i]) == before.rank_of(epoch_of(view)) }
  claim every at: Epoch {
    after.moment_count(at) == now.count(view => epoch_of(view) == at)
  }

  prove every at: Epoch {
    after.moment_count(at) == now.count(view => epoch_of(view) == at)
  } by {
    prove every i, view in was {
      (epoch_of(now[i]) == at) == (before.epoch_of_rank(at) == epoch_of(view))
    }
  }
}

pub proof fn seen_value_is_held<V: Owned + Copy>(history: History<V>, epoch: Epoch, key: u32) {
  claim if history.value_in(epoch, key) is some(value) {
    identical(history.newest(key), some(value))
      or any link: Link { identical(history.stored_at(link), some((key, value))) }
  }
}

proof fn replaced_are_the_changes<V: Owned + Copy>(
  history: History<V>,
  earlier: Epoch,
  later: Epoch,
  replaced: [Kept],
) {
  require earlier <= later, history.is_pinned(earlier), history.is_pinned(later)
  require every kept: Kept {
    replaced.count_of(kept) == Int(kept.born <= earlier < history.until(kept) <= later)
  }

  claim every kept in replaced { history.is_seen_at(kept.link, earlier, kept.key) }
  claim every key: u32 {
    times = replaced.count(kept => kept.key == key)
    times == 1
      or (times == 0 and identical(history.value_in(earlier, key), history.value_in(later, key)))
  } by {
    if replaced.first_where(kept => kept.key == key) is some(found) {
      prove every kept in replaced { (kept.key == key) == (kept == found) }
    } else {
      prove every kept: Kept { kept.key != key or replaced.count_of(kept) == 0 }
    }
  }
}

pub proof fn held_value_is_seen<V: Owned + Copy>(history: History<V>) {
  require history.unseen.is_empty()
  claim every link: Link {
    if history.stored_at(link) is some((key, value)) {
      any epoch: Epoch { identical(history.value_in(epoch, key), some(value)) }
    }
  }
}

// If a key has no older versions, no pin sees any value but its newest.
pub proof fn pins_see_only_head<V: Owned + Copy>(history: History<V>, slot: Version<V>) {
  require history.is_head(slot), slot.older >= unwritten
  claim every epoch: Epoch {
    history.value_in(epoch, slot.owner) is none
      or identical(history.value_in(epoch, slot.owner), some(slot.value))
  }
}

pub proof fn unwritten_key_is_unseen<V: Owned + Copy>(history: History<V>, key: u32) {
  require history.newest(key) is none
  claim every epoch: Epoch { history.value_in(epoch, key) is none }
}
