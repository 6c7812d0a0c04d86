// The side array, which holds a table's replaced values for as long as a pinned epoch sees them.
//
// A key's newest version is in the table's own slot, and heads a chain that runs from newer to
// older. A write moves the old version here only if a pin sees it, and the newest such pin then
// keeps it. When that pin goes, the version passes to the pin before if that one sees it too, and
// is discarded otherwise. No later pin can need it, since a new pin sees only the newest values.
//
// This file has the type and its reads. Each other job has a part in history/.

part history/writing, history/pinning, history/merging, history/renumbering, history/prefetching
part history/pins, history/terms, proofs/history

// Both are u32s so that a precinct's version fits in one cache line. See `renumber`.
pub type Epoch = u32
pub type Link = u32

// A chain ends in one of these two. `unwritten` stands for the time before the key had a value,
// and is kept and discarded like any other version, though it takes no room.
pub const no_link: Link = 0xffff_ffff
pub const unwritten: Link = 0xffff_fffe

pub data Version<V: Owned + Copy> {
  // In a slot this is the key. In the side array it's the link to the next newer version, or
  // `no_link` if that one is in the slot.
  owner: u32,
  born: Epoch,  // The first epoch that had this value.
  older: Link,
  value: V,
}

pub type History<V: Owned + Copy> {
  pub readonly versions: List<Version<V>> = [],
  free: List<Link> = [],
  pins: Pins = Pins {},
  pub readonly now: Epoch = 0,  // The epoch that writes belong to, which is later than every pin.
  heads: ProofOnly<SpecMap<u32, Head<V>>> = proof_only(SpecMap<u32, Head<V>>()),
  pub readonly unseen: ProofOnly<List<Kept>> = proof_only([]),  // Those yet to be discarded.
  spans: ProofOnly<List<Span>> = proof_only([]),
  copies: ProofOnly<SpecMap<Epoch, FullCopy<V>>> = proof_only(SpecMap<Epoch, FullCopy<V>>()),
}
  // Each place in the side array is either in use, or listed once as free.
  claim @spans.size == @versions.size and @versions.size <= unwritten
  claim every link: Link {
    @free.count_of(link) == Int(link < @spans.size and not @spans[link].is_live)
  }
  // The chains are linked both ways.
  claim every key: u32 {
    if @heads.get(key) is some(head) {
      is_linked(@versions, @spans, key, no_link, head.older)
        and head.born <= @now
        and head.first <= @now
    }
  }
  claim every link, span in @spans {
    if span.is_live {
      is_linked(@versions, @spans, span.key, link, @versions[link].older)
        and @versions[link].born <= span.until <= @now
        and @heads.get(span.key) is not none
    }
  }
  claim every link, span in @spans {
    newer = @versions[link].owner
    if span.is_live and @heads.get(span.key) is some(head) {
      if newer == no_link {
        head.older == link
      } else {
        is_live(@spans, newer) and @versions[newer].older == link
      }
    }
  }
  // Each pin has a copy.
  claim are_in_order(@pins.list) and @pins.list.size <= @now
  claim every pin in @pins.list {
    pin.epoch < @now and pin.moment_count > 0 and @moment_count(pin.epoch) == pin.moment_count
  }
  claim every epoch: Epoch {
    if @is_pinned(epoch) {
      any pin in @pins.list { pin.epoch == epoch }
    }
  }
  // No pin is in a gap that a discarded version left.
  claim every epoch: Epoch {
    every key: u32 {
      if @is_pinned(epoch) and @heads.get(key) is some(head) and epoch < head.born {
        epoch < end_of(@spans, head.first, head.older)
      }
    }
  }
  claim every epoch: Epoch {
    every link, span in @spans {
      if @is_pinned(epoch)
          and span.is_live
          and epoch < @versions[link].born
          and @heads.get(span.key) is some(head) {
        epoch < end_of(@spans, head.first, @versions[link].older)
      }
    }
  }
  // Each version is what the copies from its time have.
  claim every epoch: Epoch {
    every key: u32 {
      if @is_pinned(epoch) and @heads.get(key) is some(head) and head.born <= epoch {
        identical(@value_in(epoch, key), some(head.value))
      }
    }
  }
  claim every epoch: Epoch {
    every key: u32 {
      if @value_in(epoch, key) is not none { @heads.get(key) is some(head) and head.first <= epoch }
    }
  }
  claim every epoch: Epoch {
    every link, span in @spans {
      if @is_pinned(epoch) and span.is_live and @versions[link].born <= epoch < span.until {
        identical(@value_in(epoch, span.key), some(@versions[link].value))
      }
    }
  }
  // Whatever an epoch saw that has since been replaced is still held.
  claim every epoch: Epoch {
    every key: u32 {
      if @is_pinned(epoch) and @heads.get(key) is some(head) and epoch < head.born {
        any kept: Kept { kept.key == key and kept.born <= epoch < @until(kept) }
      }
    }
  }
  // No two versions of a key are from the same time.
  claim every kept: Kept {
    if @heads.get(kept.key) is some(head) { @until(kept) <= head.born }
  }
  claim every a: Kept {
    every b: Kept {
      a == b or a.key != b.key or @until(a) <= b.born or @until(b) <= a.born
    }
  }
  // A pin keeps just the replaced versions that it's the newest to see, and each of those once.
  claim every at, pin in @pins.list {
    every kept: Kept {
      pin.kept.count_of(kept)
        == Int(kept.born <= pin.epoch < @until(kept) <= epoch_after(@pins.list, @now, at))
    }
  }
  // A version is held only if a pin needs it, or it's about to be discarded, and never both.
  claim every link: Link {
    if @kept_at_link(link) is some(kept) { @is_needed(kept) or @unseen.count_of(kept) > 0 }
  }
  claim every kept: Kept {
    @unseen.count_of(kept)
      <= Int((@until(kept) > 0 or @kept_at_link(kept.link) == kept) and not @is_needed(kept))
  }
  claim every method except [unpin, remove_pin, discard, hand_over] { @unseen == old @unseen }
  claim every method except [prepare_write, keep_copy, discard, merge] {
    @has_successors_of(old self)
  }
  // What a pinned epoch sees never changes, unless the caller merges versions that aren't
  // identical.
  claim every pub method except [pin, unpin, renumber, merge] { @has_identical_pins(old self) }

pub fn History.new() -> History<V> {
  claim result.unseen.is_empty() and result.versions.is_empty() and result.now == 0
  claim every key: u32 { result.newest(key) is none }
  claim every link: Link { result.stored_at(link) is none }
  claim every epoch: Epoch { not result.is_pinned(epoch) }

  History {}
}

pub fn History.has_pins(self) -> Bool { not @pins.list.is_empty() }

// Returns the version that a pinned epoch sees, or none if the key had no value yet.
pub inline fn History.seen(self, slot: Version<V>, epoch: Epoch) -> read Version<V>? {
  claim if @is_head(slot) and @is_pinned(epoch) {
    identical(result?.value, @value_in(epoch, slot.owner))
  }

  claim if @is_head(slot) and @is_pinned(epoch) and result is some(version) {
    identical(version, slot)
      or any at: Link { identical(@stored_at(at), some((slot.owner, version.value))) }
  }

  if slot.born <= epoch { return slot }

  var link = slot.older
  while link != unwritten {
    invariant if @is_head(slot) and @is_pinned(epoch) and @heads.get(slot.owner) is some(head) {
      epoch < end_of(@spans, head.first, link)
        and (link == unwritten or (@stored_at(link) is some((key, _)) and key == slot.owner))
    }

    if @versions[link].born <= epoch { return @versions[link] }
    link = @versions[link].older
  }

  none
}

// Returns what the earlier of two pinned epochs sees of each key that was written between them.
// Each such version is kept by exactly one pin from that epoch up to the later one.
pub fn History.replaced_between(self, earlier: Epoch, later: Epoch) -> List<Kept> {
  proved require earlier <= later
  claim every kept: Kept {
    result.count_of(kept) == Int(kept.born <= earlier < @until(kept) <= later)
  }

  claim every kept in result { @is_seen_at(kept.link, earlier, kept.key) }
  claim every key: u32 {
    times = result.count(kept => kept.key == key)
    times == 1 or (times == 0 and identical(@value_in(earlier, key), @value_in(later, key)))
  }

  var replaced = List<Kept>()
  (first, end) = (@position_of_pin(earlier), @position_of_pin(later))
  for at in first..end {
    invariant at < @pins.list.size and every kept: Kept {
      replaced.count_of(kept) == Int(kept.born <= earlier < @until(kept) <= @pins.list[at].epoch)
    }

    @pins.list[at].list_born_by(earlier, edit replaced)
  }

  proof replaced_are_the_changes(self, earlier, later, replaced)
  replaced
}
