// The side array, which holds a table's replaced values for as long as a pinned epoch sees them.
//
// A key's newest version is in the table's own slot, and heads a chain that runs from newer to
// older. A write moves the old version here only if a pin sees it, and the newest such pin then
// keeps it. When that pin goes, the version passes to the pin before if that one sees it too, and
// is discarded otherwise. No later pin can need it, since a new pin sees only the newest values.
//
// A value that changes and changes back leaves two like versions in a row, which `merge` makes one.

part pins, proofs/history

// Both are u32s so that a precinct's version fits in one cache line. See `renumber`.
pub type Epoch = u32
pub type Link = u32

// A chain ends in one of these two. `unwritten` stands for the time before the key had a value,
// and is kept and discarded like any other version, though it takes no room.
pub const no_link: Link = 0xffff_ffff
pub const unwritten: Link = 0xffff_fffe

pub data Version<V: Owned + Copy> {
  // In a slot this is the key. In the side array it's the link to the next newer version, or
  // `no_link` if that one is in the slot.
  owner: u32,
  born: Epoch,  // The first epoch that had this value.
  older: Link,
  value: V,
}

pub type History<V: Owned + Copy> {
  pub readonly versions: List<Version<V>> = [],
  free: List<Link> = [],
  pins: List<Pin> = [],         // Oldest first.
  positions: List<u32> = [],    // For `Pin.forget`.
  pub readonly now: Epoch = 0,  // The epoch that writes belong to, which is later than every pin.
  heads: ProofOnly<SpecMap<u32, Head<V>>> = proof_only(SpecMap<u32, Head<V>>()),
  pub readonly unseen: ProofOnly<List<Kept>> = proof_only([]),  // Those yet to be discarded.
  spans: ProofOnly<List<Span>> = proof_only([]),
  copies: ProofOnly<SpecMap<Epoch, FullCopy<V>>> = proof_only(SpecMap<Epoch, FullCopy<V>>()),
}
  // Each place in the side array is either in use, or listed once as free.
  claim @spans.size == @versions.size and @versions.size <= unwritten
  claim every link: Link {
    @free.count_of(link) == Int(link < @spans.size and not @spans[link].is_live)
  }
  // The chains are linked both ways.
  claim every key: u32 {
    if @heads.get(key) is some(head) {
      is_linked(@versions, @spans, key, no_link, head.older)
        and head.born <= @now
        and head.first <= @now
    }
  }
  claim every link, span in @spans {
    if span.is_live {
      is_linked(@versions, @spans, span.key, link, @versions[link].older)
        and @versions[link].born <= span.until <= @now
        and @heads.get(span.key) is not none
    }
  }
  claim every link, span in @spans {
    newer = @versions[link].owner
    if span.is_live and @heads.get(span.key) is some(head) {
      if newer == no_link {
        head.older == link
      } else {
        is_live(@spans, newer) and @versions[newer].older == link
      }
    }
  }
  // Each pin has a copy.
  claim are_in_order(@pins) and @pins.size <= @now
  claim every pin in @pins {
    pin.epoch < @now and pin.moment_count > 0 and @moment_count(pin.epoch) == pin.moment_count
  }
  claim every epoch: Epoch {
    if @is_pinned(epoch) {
      any pin in @pins { pin.epoch == epoch }
    }
  }
  // No pin is in a gap that a discarded version left.
  claim every epoch: Epoch {
    every key: u32 {
      if @is_pinned(epoch) and @heads.get(key) is some(head) and epoch < head.born {
        epoch < end_of(@spans, head.first, head.older)
      }
    }
  }
  claim every epoch: Epoch {
    every link, span in @spans {
      if @is_pinned(epoch)
          and span.is_live
          and epoch < @versions[link].born
          and @heads.get(span.key) is some(head) {
        epoch < end_of(@spans, head.first, @versions[link].older)
      }
    }
  }
  // Each version is what the copies from its time have.
  claim every epoch: Epoch {
    every key: u32 {
      if @is_pinned(epoch) and @heads.get(key) is some(head) and head.born <= epoch {
        identical(@value_in(epoch, key), some(head.value))
      }
    }
  }
  claim every epoch: Epoch {
    every key: u32 {
      if @value_in(epoch, key) is not none { @heads.get(key) is some(head) and head.first <= epoch }
    }
  }
  claim every epoch: Epoch {
    every link, span in @spans {
      if @is_pinned(epoch) and span.is_live and @versions[link].born <= epoch < span.until {
        identical(@value_in(epoch, span.key), some(@versions[link].value))
      }
    }
  }
  // Whatever an epoch saw that has since been replaced is still held.
  claim every epoch: Epoch {
    every key: u32 {
      if @is_pinned(epoch) and @heads.get(key) is some(head) and epoch < head.born {
        any kept: Kept { kept.key == key and kept.born <= epoch < @until(kept) }
      }
    }
  }
  // No two versions of a key are from the same time.
  claim every kept: Kept {
    if @heads.get(kept.key) is some(head) { @until(kept) <= head.born }
  }
  claim every a: Kept {
    every b: Kept {
      a == b or a.key != b.key or @until(a) <= b.born or @until(b) <= a.born
    }
  }
  // A pin keeps just the replaced versions that it's the newest to see, and each of those once.
  claim every at, pin in @pins {
    every kept: Kept {
      pin.kept.count_of(kept)
        == Int(kept.born <= pin.epoch < @until(kept) <= epoch_after(@pins, @now, at))
    }
  }
  // A version is held only if a pin needs it, or it's about to be discarded, and never both.
  claim every link: Link {
    if @kept_at_link(link) is some(kept) { @is_needed(kept) or @unseen.count_of(kept) > 0 }
  }
  claim every kept: Kept {
    @unseen.count_of(kept)
      <= Int((@until(kept) > 0 or @kept_at_link(kept.link) == kept) and not @is_needed(kept))
  }
  claim every method except [unpin, remove_pin, discard, hand_over] { @unseen == old @unseen }
  claim every method except [prepare_write, keep_copy, discard, merge] {
    @has_successors_of(old self)
  }
  // What a pinned epoch sees never changes, unless the caller merges versions that aren't
  // identical.
  claim every pub method except [pin, unpin, renumber, merge] { @has_identical_pins(old self) }

// The value that's in a key's slot.
pub spec fn History.newest(self, key: u32) -> V? { @heads.get(key)?.value }

// The value that was in a key's slot when an epoch was pinned.
pub spec fn History.value_in(self, epoch: Epoch, key: u32) -> V? {
  if @copies.get(epoch) is some(full) { full.heads.get(key)?.value } else { none }
}

pub spec fn History.is_pinned(self, epoch: Epoch) -> Bool { @copies.get(epoch) is not none }

// How many open moments see an epoch. Each pins it once, however many snapshots it has.
pub spec fn History.moment_count(self, epoch: Epoch) -> Int {
  if @copies.get(epoch) is some(full) { full.moment_count } else { 0 }
}

// The same epochs are pinned, by as many moments, and they see identical values.
pub spec fn History.has_identical_pins(self, other: History<V>) -> Bool {
  identical(@copies, other.copies) and @now == other.now
}

// The epoch has one more moment and sees the newest values, and all others are as they were.
pub spec fn History.adds_moment_to(self, before: History<V>, epoch: Epoch) -> Bool {
  @is_pinned(epoch)
    and @shows_same_as(before)
    and (every key: u32 { identical(@value_in(epoch, key), @newest(key)) })
    and every other: Epoch {
      @moment_count(other) == before.moment_count(other) + Int(other == epoch)
    }
}

pub spec fn History.removes_moment_from(self, before: History<V>, epoch: Epoch) -> Bool {
  @shows_same_as(before) and every other: Epoch {
    @moment_count(other) == before.moment_count(other) - Int(other == epoch)
  }
}

spec fn History.shows_same_as(self, other: History<V>) -> Bool {
  every epoch: Epoch {
    every key: u32 {
      if @is_pinned(epoch) and other.is_pinned(epoch) {
        identical(@value_in(epoch, key), other.value_in(epoch, key))
      }
    }
  }
}

// This is what the key's slot has to hold.
pub spec fn History.is_head(self, slot: Version<V>) -> Bool {
  @heads.get(slot.owner) is some(head)
    and head.born == slot.born
    and head.older == slot.older
    and identical(head.value, slot.value)
}

pub spec fn History.has_other_heads_of(self, other: History<V>, changed: u32) -> Bool {
  every key: u32 {
    key == changed or identical(@heads.get(key), other.heads.get(key))
  }
}

pub spec fn History.has_versions_of(self, other: History<V>) -> Bool {
  identical(@heads, other.heads) and @spans == other.spans and identical(@versions, other.versions)
}

// The value at a link, even if it has been discarded.
pub spec fn History.value_at(self, link: Link) -> V? { @versions.get(link)?.value }

// No free room has a value that wasn't there, and free, before.
pub spec fn History.adds_no_leftovers_to(self, before: History<V>) -> Bool {
  every at: Link {
    @stored_at(at) is not none
      or (before.stored_at(at) is none and identical(@value_at(at), before.value_at(at)))
  }
}

// The key and the value at a link, or none if that room is free.
pub spec fn History.stored_at(self, link: Link) -> (u32, V)? {
  if is_live(@spans, link) and link < @versions.size {
    (@spans[link].key, @versions[link].value)
  } else {
    none
  }
}

// The value that came after the old version at a link, unless that one is still in the slot.
pub spec fn History.old_successor(self, link: Link) -> V? {
  opaque

  claim result is none or @stored_at(link) is not none

  if is_live(@spans, link) and link < @versions.size {
    @value_at(@versions[link].owner)
  } else {
    none
  }
}

pub spec fn History.has_successors_of(self, other: History<V>) -> Bool {
  every at: Link { identical(@old_successor(at), other.old_successor(at)) }
}

// Only the slot's value can have become an old successor, and only of the version before it.
pub spec fn History.may_extend_chain(self, before: History<V>, slot: Version<V>) -> Bool {
  every at: Link {
    identical(@old_successor(at), before.old_successor(at))
      or (at == slot.older and identical(@old_successor(at), some(slot.value)))
  }
}

// The version at a link has left its chain, and its two neighbors now meet.
pub spec fn History.skips(self, before: History<V>, link: Link) -> Bool {
  every at: Link {
    @old_successor(at) is none
      or identical(
        @old_successor(at),
        before.old_successor(if at == before.older_than(link) { link } else { at }),
      )
  }
}

// The epoch in which a version was replaced, or 0 if there's no such version.
pub spec fn History.until(self, kept: Kept) -> Epoch {
  if kept.link == unwritten {
    if kept.born == 0 and @heads.get(kept.key) is some(head) { head.first } else { 0 }
  } else if is_live(@spans, kept.link)
      and kept.link < @versions.size
      and @spans[kept.link].key == kept.key
      and @versions[kept.link].born == kept.born {
    @spans[kept.link].until
  } else {
    0
  }
}

// Some pinned epoch sees this replaced version.
pub spec fn History.is_needed(self, kept: Kept) -> Bool {
  any epoch: Epoch { @is_pinned(epoch) and kept.born <= epoch < @until(kept) }
}

// The version at a link, or none if that room is free.
pub spec fn History.kept_at_link(self, link: Link) -> Kept? {
  if @stored_at(link) is some((key, _)) {
    Kept { key, born: @versions[link].born, link }
  } else {
    none
  }
}

pub fn History.new() -> History<V> {
  claim result.unseen.is_empty() and result.versions.is_empty() and result.now == 0
  claim every key: u32 { result.newest(key) is none }
  claim every link: Link { result.stored_at(link) is none }
  claim every epoch: Epoch { not result.is_pinned(epoch) }

  History {}
}

pub fn History.has_pins(self) -> Bool { not @pins.is_empty() }

// Returns the version that a pinned epoch sees, or none if the key had no value yet.
pub inline fn History.seen(self, slot: Version<V>, epoch: Epoch) -> read Version<V>? {
  claim if @is_head(slot) and @is_pinned(epoch) {
    identical(result?.value, @value_in(epoch, slot.owner))
  }

  claim if @is_head(slot) and @is_pinned(epoch) and result is some(version) {
    identical(version, slot)
      or any at: Link { identical(@stored_at(at), some((slot.owner, version.value))) }
  }

  if slot.born <= epoch { return slot }

  var link = slot.older
  while link != unwritten {
    invariant if @is_head(slot) and @is_pinned(epoch) and @heads.get(slot.owner) is some(head) {
      epoch < end_of(@spans, head.first, link)
        and (link == unwritten or (@stored_at(link) is some((key, _)) and key == slot.owner))
    }

    if @versions[link].born <= epoch { return @versions[link] }
    link = @versions[link].older
  }

  none
}

// Returns what goes in the slot of a key that's new.
pub inline fn History.first_version(edit self, key: u32, value: V) -> Version<V> {
  proved require @newest(key) is none
  claim @is_head(result) and result.owner == key and identical(result.value, value)
  claim @has_other_heads_of(old self, key) and identical(@versions, old @versions)
  claim every at: Link { identical(@stored_at(at), (old self).stored_at(at)) }

  older = if @has_pins() { unwritten } else { no_link }
  if edit @pins.last() is some(pin) { pin.keep(Kept { key, born: 0, link: unwritten }) }
  @heads = proof_only(@heads.with_entry(key, Head { born: @now, older, first: @now, value }))
  Version { owner: key, born: @now, older, value }
}

// Call this before changing a slot's value, and `finish_write` after. It returns whether a copy was
// kept for a pin.
pub inline fn History.prepare_write(edit self, edit slot: Version<V>) -> Bool {
  proved require @is_head(slot)
  claim @is_head(slot) and identical(slot, Version { ..old slot, born: @now, older: slot.older })
  claim @has_other_heads_of(old self, slot.owner)
  claim every at: Link {
    if result and at == slot.older {
      (old self).stored_at(at) is none and identical(@stored_at(at), some((slot.owner, slot.value)))
    } else {
      identical(@stored_at(at), (old self).stored_at(at))
    }
  }

  claim @adds_no_leftovers_to(old self) and @may_extend_chain(old self, old slot)

  is_seen = @pins.last() is some(pin) and pin.epoch >= slot.born
  if is_seen {
    @keep_copy(edit slot)
  } else {
    slot.born = @now
    @heads = proof_only(with_slot(@heads, slot))
  }

  is_seen
}

// This only tells the proofs what the slot's new value is.
pub inline fn History.finish_write(edit self, slot: Version<V>) {
  proved require slot.born == @now
  proved require @newest(slot.owner) is some(value) and @is_head(Version { ..slot, value })
  claim @is_head(slot) and @has_other_heads_of(old self, slot.owner)
  claim identical(@versions, old @versions)
  claim every at: Link { identical(@stored_at(at), (old self).stored_at(at)) }

  @heads = proof_only(with_slot(@heads, slot))
}

inline fn History.keep_copy(edit self, edit slot: Version<V>) {
  proved require @is_head(slot) and @pins.last() is some(pin) and pin.epoch >= slot.born
  claim @is_head(slot) and identical(slot, Version { ..old slot, born: @now, older: slot.older })
  claim @has_other_heads_of(old self, slot.owner) and @has_identical_pins(old self)
  claim (old self).stored_at(slot.older) is none
  claim identical(@stored_at(slot.older), some((slot.owner, slot.value)))
  claim every at: Link {
    at == slot.older or identical(@stored_at(at), (old self).stored_at(at))
  }

  claim @adds_no_leftovers_to(old self) and @may_extend_chain(old self, old slot)

  spec before = self
  link = store(edit @versions, edit @free, slot)
  prove not is_live(@spans, link)
  version = Kept { key: slot.owner, born: slot.born, link }
  @pins[@pins.size - 1].keep(version)
  (slot.born, slot.older) = (@now, link)

  spec span = Span { key: slot.owner, until: @now, is_live: true }
  @spans =
    proof_only(if link < @spans.size { @spans.with_item_at(link, span) } else { @spans + [span] })
  @heads = proof_only(with_slot(@heads, slot))
  prove before.until(version) == 0
  prove every kept: Kept {
    @until(kept) == if kept == version { @now } else { before.until(kept) }
  }

  prove @is_needed(version)
}

inline fn store<V: Owned + Copy>(
  edit versions: List<Version<V>>,
  edit free: List<Link>,
  slot: Version<V>,
) -> Link {
  claim if (old free).is_empty() {
    result == old versions.size
      and result < unwritten
      and versions.size == result + 1
      and free.is_empty()
  } else {
    old free == free + [result] and result < versions.size and versions.size == old versions.size
  }

  claim slot.older == result or identical(versions[result], Version { ..slot, owner: no_link })
  claim every at, was in old versions {
    at == result
      or identical(
        versions[at],
        if at == slot.older and at < unwritten { Version { ..was, owner: result } } else { was },
      )
  }

  link = if free.pop() is some(reused) {
    versions[reused] = slot
    reused
  } else {
    if versions.size >= unwritten { panic("the side array already has 2^32 - 2 versions") }
    versions.push(slot)
    Link(versions.size - 1)
  }

  // A store that misses the cache holds up all those after it, so a later call's room loads now.
  versions.prefetch(if free.get(free.size - 4) is some(next) { next } else { versions.size + 3 })
  versions[link].owner = no_link
  if slot.older < unwritten { versions[slot.older].owner = link }
  link
}

// Returns an epoch that has the present values, and keeps them until `unpin` is called with it.
pub fn History.pin(edit self) -> Epoch {
  claim @adds_moment_to(old self, result) and @has_versions_of(old self) and result <= old @now

  // If the newest pin didn't see some newest value, it would be keeping an older one.
  if edit @pins.last() is some(pin) and pin.latest.is_empty() {
    pin.moment_count += 1
    @copies = proof_only(with_moment_count(@copies, pin))
    return pin.epoch
  }

  epoch = @now
  @now += 1
  @pins.push(Pin { epoch })
  @copies = proof_only(@copies.with_entry(epoch, FullCopy { moment_count: 1, heads: @heads }))
  epoch
}

// Ends one call of `pin`. Returns the versions that nobody can see any more, which the caller has
// to `discard`.
pub fn History.unpin(edit self, epoch: Epoch) -> List<Kept> {
  proved require @unseen.is_empty()
  claim @unseen == result
  claim @has_versions_of(old self)
  claim @removes_moment_from(old self, epoch)

  // It lists, once each, exactly the versions that were needed and no longer are.
  claim every kept: Kept {
    result.count_of(kept) == Int((old self).is_needed(kept) and not @is_needed(kept))
  }

  claim every j in 0..result.size {
    every i in 0..j { result[i].key != result[j].key }
  }

  at = @position_of_pin(epoch)
  if @pins[at].moment_count == 1 { return @remove_pin(at) }

  @pins[at].moment_count -= 1
  @copies = proof_only(with_moment_count(@copies, @pins[at]))
  []
}

inline fn History.remove_pin(edit self, at: Int) -> List<Kept> {
  proved require 0 <= at < @pins.size and @unseen.is_empty()
  claim @unseen == result
  claim @has_versions_of(old self)
    and identical(@copies, (old @copies).without((old @pins)[at].epoch))
  claim every kept: Kept {
    result.count_of(kept) == Int((old self).is_needed(kept) and not @is_needed(kept))
  }

  spec before = self
  spec gone = @pins[at]
  unseen = remove_and_pass_on(edit @pins, at)
  @copies = proof_only(@copies.without(gone.epoch))
  @unseen = proof_only(unseen)

  // A version that this pin saw is still needed just if one of its two neighbors sees it.
  prove before.is_pinned(gone.epoch)
  prove at == 0 or @is_pinned(before.pins[at - 1].epoch)
  prove at == @pins.size or @is_pinned(before.pins[at + 1].epoch)
  prove every epoch: Epoch {
    if @is_pinned(epoch) {
      (at > 0 and epoch <= before.pins[at - 1].epoch)
        or (at < @pins.size and epoch >= before.pins[at + 1].epoch)
    }
  }

  prove every kept: Kept { @until(kept) == before.until(kept) and @until(kept) <= @now }
  unseen
}

// Takes a version out of its chain. It can still be read until the next write.
pub inline fn History.discard(edit self, edit slot: Version<V>, kept: Kept) {
  proved require @is_head(slot) and kept.key == slot.owner and @unseen.first() == kept

  // A version is discarded only when no pinned epoch sees it.
  claim not (old self).is_needed(kept) and @unseen == (old @unseen)[1..]
  claim @is_head(slot) and identical(slot, Version { ..old slot, older: slot.older })
  claim @has_other_heads_of(old self, slot.owner)
  claim @stored_at(kept.link) is none and @skips(old self, kept.link)
  claim if kept.link < unwritten and kept.link == old slot.older {
    slot.older == (old self).older_than(kept.link)
  }

  claim identical(@versions.get(kept.link)?.value, (old self).stored_at(kept.link)?.1)
  claim every at: Link {
    at == kept.link or identical(@stored_at(at), (old self).stored_at(at))
  }

  claim every at: Link { identical(@value_at(at), (old self).value_at(at)) }

  spec before = self
  link = kept.link
  prove @unseen == [kept] + @unseen[1..] and @unseen.count_of(kept) > 0
  var newer = no_link, older = no_link
  if link == unwritten {
    // This walk happens at most once for each key.
    var next = slot.older
    while next != unwritten {
      invariant if newer == no_link {
        next == slot.older
      } else {
        is_live(@spans, newer) and @spans[newer].key == kept.key and next == @versions[newer].older
      }

      (newer, next) = (next, @versions[next].older)
    }
  } else {
    (newer, older) = (@versions[link].owner, @versions[link].older)
    if older < unwritten { @versions[older].owner = newer }
    @free.push(link)
    @spans = proof_only(@spans.with_item_at(link, Span { ..@spans[link], is_live: false }))
  }

  if newer == no_link { slot.older = older } else { @versions[newer].older = older }
  @heads = proof_only(with_slot(@heads, slot))
  @unseen = proof_only(@unseen[1..])
  prove every other: Kept {
    @until(other) == if other == kept and link != unwritten { 0 } else { before.until(other) }
  }
}

// Returns the link that follows this one in its chain.
pub inline fn History.older_than(self, link: Link) -> Link {
  @versions.get(link)?.older else no_link
}

// Returns the value that came after the old version at a link, which has to be in the slot's chain.
pub inline fn History.successor(self, slot: Version<V>, link: Link) -> read V {
  claim if @stored_at(link) is not none { identical(result, @old_successor(link) else slot.value) }
  claim if @is_head(slot) and link == slot.older { identical(result, slot.value) }

  newer = @versions[link].owner
  if newer == no_link { slot.value } else { @versions[newer].value }
}

// Discards the old version at a link, and has those who saw it see its successor. So the two
// mustn't differ in any way that a reader could tell.
pub fn History.merge(edit self, edit slot: Version<V>, link: Link) {
  spec before = old self
  spec successor = before.old_successor(link) else old slot.value

  proved require @is_head(slot) and @is_settled(slot.owner)
  claim @is_head(slot) and slot.owner == old slot.owner and identical(slot.value, old slot.value)
  claim @has_other_heads_of(before, slot.owner)
  claim before.stored_at(link) is not none and @stored_at(link) is none
  claim every at: Link {
    at == link or identical(@stored_at(at), before.stored_at(at))
  }

  claim every at: Link { identical(@value_at(at), before.value_at(at)) }
  claim @shows_in_place_of(before, link, successor) and @skips(before, link)
  claim if link == old slot.older and slot.older < unwritten {
    slot.older != link and identical(before.old_successor(slot.older), before.value_at(link))
  }

  kept = Kept { key: slot.owner, born: @versions[link].born, link }
  @hand_over(edit slot, kept)
  @discard(edit slot, kept)
}

// None of the key's versions is waiting to be discarded.
pub spec fn History.is_settled(self, key: u32) -> Bool {
  every kept in @unseen { kept.key != key }
}

pub spec fn History.has_same_moment_counts(self, other: History<V>) -> Bool {
  every epoch: Epoch {
    @is_pinned(epoch) == other.is_pinned(epoch)
      and @moment_count(epoch) == other.moment_count(epoch)
  }
}

// The pins see what they did, except that any that saw the value at a link may see this one.
pub spec fn History.shows_in_place_of(self, before: History<V>, link: Link, value: V) -> Bool {
  @has_same_moment_counts(before)
    and (@has_identical_pins(before) or not identical(before.value_at(link), some(value)))
    and every epoch: Epoch {
      every key: u32 {
        identical(@value_in(epoch, key), before.value_in(epoch, key))
          or (identical(@value_in(epoch, key), some(value))
            and identical(before.value_in(epoch, key), before.value_at(link)))
      }
    }
}

// Dates a version's successor from that version's birth, which leaves it unseen.
fn History.hand_over(edit self, edit slot: Version<V>, kept: Kept) {
  spec before = old self
  spec successor = before.old_successor(kept.link) else old slot.value

  proved require @is_head(slot) and kept.key == slot.owner and @is_settled(kept.key)
  claim @is_head(slot) and identical(slot, Version { ..old slot, born: slot.born })
  claim @has_other_heads_of(before, slot.owner) and @unseen == [kept] + before.unseen
  claim every at: Link { identical(@stored_at(at), before.stored_at(at)) }
  claim every at: Link { identical(@value_at(at), before.value_at(at)) }
  claim @shows_in_place_of(before, kept.link, successor)
  claim @older_than(kept.link) == before.older_than(kept.link)

  link = @versions[kept.link].owner
  if link == no_link {
    @pins[keeper_of(@pins, slot.born)].forget(kept, edit @positions)
    slot.born = kept.born
  } else {
    Version { owner, born, .. } = @versions[link]
    @pins[keeper_of(@pins, born)].forget(kept, edit @positions)
    edit pin = @pins[keeper_of(@pins, @versions.get(owner)?.born else slot.born)]
    pin.forget(Kept { ..kept, born, link }, edit @positions)
    pin.keep(Kept { ..kept, link })
    @versions[link].born = kept.born
  }

  @heads = proof_only(with_slot(@heads, slot))
  @spans =
    proof_only(@spans.with_item_at(kept.link, Span { ..@spans[kept.link], until: kept.born }))
  @copies = proof_only(
    if identical(@versions[kept.link].value, successor) {
      @copies
    } else {
      with_value(@copies, kept, successor, before.until(kept))
    }
  )

  @unseen = proof_only([kept] + @unseen)
  spec heir = Kept { ..kept, link }
  spec was = before.with_own_birth(heir)
  prove before.kept_at_link(kept.link) == kept and before.is_needed(kept)
  prove every other: Kept {
    other == kept or other.link == link or @until(other) == before.until(other)
  }

  prove @until(heir) == before.until(was) and @until(kept) == kept.born
  prove link == no_link or before.until(kept) <= was.born < before.until(was)
  proof if link != no_link { nothing_is_between(before, kept, was) }
  prove every epoch: Epoch {
    every other: Kept {
      if other.born <= epoch < before.until(other) and (other != kept or link != no_link) {
        now = if other == kept or other == was { heir } else { other }
        now.key == other.key and now.born <= epoch < @until(now)
      }
    }
  }
}

// A value that owns memory has to be cleared once it's discarded, or it lasts until its room is
// used again.
pub fn History.clear(edit self, link: Link, take blank: V) {
  proved require @stored_at(link) is none
  claim identical(@heads, old @heads)
  claim @value_at(link) is none or identical(@value_at(link), some(old blank))
  claim every at: Link {
    at == link or identical(@value_at(at), (old self).value_at(at))
  }

  claim every at: Link { identical(@stored_at(at), (old self).stored_at(at)) }

  if link < unwritten { @versions[link].value = blank }
}

// Starts loading the versions that `discard` will change, once `link`'s own has arrived.
pub inline fn History.prefetch_neighbors(self, link: Link) {
  version = @versions.get(link) else return
  @prefetch(version.owner)
  @prefetch(version.older)
}

// Starts loading the version that's some steps down a chain, once those before it have arrived.
pub inline fn History.prefetch_down(self, head: Link, steps: Int) {
  var link = head
  for _ in 0..steps { link = @versions.get(link)?.older else return }
  @prefetch(link)
}

pub inline fn History.prefetch(self, link: Link) {
  // The end of a chain stands in for the first version, so that this needs no branch.
  @versions.prefetch(if link < unwritten { link } else { 0 })
}

// The epoch sees the value at this link, or no value if that's `unwritten`.
pub spec fn History.is_seen_at(self, link: Link, epoch: Epoch, key: u32) -> Bool {
  if @versions.get(link) is some(version) {
    identical(@value_in(epoch, key), some(version.value))
      and identical(@stored_at(link), some((key, version.value)))
  } else {
    @value_in(epoch, key) is none
  }
}

// Returns what the earlier of two pinned epochs sees of each key that was written between them.
// Each such version is kept by exactly one pin from that epoch up to the later one.
pub fn History.replaced_between(self, earlier: Epoch, later: Epoch) -> List<Kept> {
  proved require earlier <= later
  claim every kept: Kept {
    result.count_of(kept) == Int(kept.born <= earlier < @until(kept) <= later)
  }

  claim every kept in result { @is_seen_at(kept.link, earlier, kept.key) }
  claim every key: u32 {
    times = result.count(kept => kept.key == key)
    times == 1 or (times == 0 and identical(@value_in(earlier, key), @value_in(later, key)))
  }

  var replaced = List<Kept>()
  (first, end) = (@position_of_pin(earlier), @position_of_pin(later))
  for at in first..end {
    invariant at < @pins.size and every kept: Kept {
      replaced.count_of(kept) == Int(kept.born <= earlier < @until(kept) <= @pins[at].epoch)
    }

    @pins[at].list_born_by(earlier, edit replaced)
  }

  proof replaced_are_the_changes(self, earlier, later, replaced)
  replaced
}

pub spec fn History.rank_of(self, epoch: Epoch) -> Epoch { rank(@pins, epoch) }

// Returns what an epoch becomes in `renumber`.
pub fn History.renumbered(self, epoch: Epoch) -> Epoch {
  claim result == @rank_of(epoch)

  count_older(@pins, epoch)
}

// Numbers the pins from 0 again, which has to be done before `now` outgrows an Epoch.
pub fn History.renumber(edit self, edit slots: [Version<V>]) {
  spec before = old self

  proved require @unseen.is_empty()

  // Each pinned epoch gets a number of its own, with the same moments and the same values.
  claim @is_renumbering_of(before)
  claim every i, was in old slots {
    identical(slots[i], Version { ..was, born: slots[i].born })
      and (@is_head(slots[i]) or not before.is_head(was))
  }

  claim every key: u32 { identical(@newest(key), (old self).newest(key)) }
  claim every at: Link { identical(@stored_at(at), (old self).stored_at(at)) }
  claim every at: Link { identical(@value_at(at), (old self).value_at(at)) }

  renumber_versions(edit slots, @pins)
  renumber_versions(edit @versions, @pins)
  @heads = proof_only(renumbered_heads(@heads, @pins, 1 << 32))
  @spans = proof_only(@spans.map(span => Span { ..span, until: rank(@pins, span.until) }))
  @copies = proof_only(renumbered_copies(@copies, @pins, @pins.size))
  @pins = @pins.map(pin => pin.renumbered(@pins))
  @now = Epoch(@pins.size)
  prove every at, pin in before.pins { before.rank_of(pin.epoch) == at }
  prove every at, pin in @pins { pin.epoch == at and before.is_pinned(before.pins[at].epoch) }
  prove every a: Epoch {
    every b: Epoch {
      if a <= b { before.rank_of(a) <= before.rank_of(b) }
    }
  }

  prove every kept: Kept {
    was = before.with_own_birth(kept)
    @until(kept)
      == if before.rank_of(was.born) == kept.born { before.rank_of(before.until(was)) } else { 0 }
  }

  prove every kept: Kept {
    if before.until(kept) > 0 {
      @until(Kept { ..kept, born: before.rank_of(kept.born) }) == before.rank_of(before.until(kept))
    }
  }

  prove every at, pin in @pins {
    every kept: Kept {
      pin.kept.count_of(kept)
        == Int(kept.born <= pin.epoch < @until(kept) <= epoch_after(@pins, @now, at))
    }
  } by {
    was = before.with_own_birth(kept)
    listed = before.pins[at].kept
    prove every other in listed { listed.count_of(other) > 0 and before.until(other) > 0 }
    count_renumbered(listed, before.pins, kept, was.born)
    prove @until(kept)
      == if before.rank_of(was.born) == kept.born { before.rank_of(before.until(was)) } else { 0 }
  }
}

pub spec fn History.is_renumbering_of(self, before: History<V>) -> Bool {
  (every epoch: Epoch {
    at = before.rank_of(epoch)
    if before.is_pinned(epoch) {
      @is_pinned(at)
        and before.epoch_of_rank(at) == epoch
        and every key: u32 { identical(@value_in(at, key), before.value_in(epoch, key)) }
    }
  })
    and every at: Epoch {
      if before.epoch_of_rank(at) is some(epoch) {
        before.rank_of(epoch) == at and @moment_count(at) == before.moment_count(epoch)
      } else {
        @moment_count(at) == 0
      }
    }
}

pub spec fn History.epoch_of_rank(self, at: Epoch) -> Epoch? { @pins.get(at)?.epoch }

fn renumber_versions<V: Owned + Copy>(edit versions: [Version<V>], pins: [Pin]) {
  claim if are_in_order(pins) {
    every i, before in old versions {
      identical(versions[i], Version { ..before, born: rank(pins, before.born) })
    }
  }

  for edit version in versions { version.born = count_older(pins, version.born) }
}

fn History.position_of_pin(self, epoch: Epoch) -> Int {
  claim 0 <= result < @pins.size and @pins[result].epoch == epoch

  at = count_older(@pins, epoch)
  if @pins.get(at)?.epoch != epoch { panic("the epoch isn't pinned") }
  at
}
