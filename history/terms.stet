// The terms that claims about a History use. Those that describe one History come first, and then
// those that compare it with what it was.

part of history

// The value that's in a key's slot.
pub spec fn History.newest(self, key: u32) -> V? { @heads.get(key)?.value }

// The value that was in a key's slot when an epoch was pinned.
pub spec fn History.value_in(self, epoch: Epoch, key: u32) -> V? {
  if @copies.get(epoch) is some(full) { full.heads.get(key)?.value } else { none }
}

pub spec fn History.is_pinned(self, epoch: Epoch) -> Bool { @copies.get(epoch) is not none }

// How many open moments see an epoch. Each pins it once, however many snapshots it has.
pub spec fn History.moment_count(self, epoch: Epoch) -> Int {
  if @copies.get(epoch) is some(full) { full.moment_count } else { 0 }
}

// This is what the key's slot has to hold.
pub spec fn History.is_head(self, slot: Version<V>) -> Bool {
  @heads.get(slot.owner) is some(head)
    and head.born == slot.born
    and head.older == slot.older
    and identical(head.value, slot.value)
}

// The value at a link, even if it has been discarded.
pub spec fn History.value_at(self, link: Link) -> V? { @versions.get(link)?.value }

// The key and the value at a link, or none if that room is free.
pub spec fn History.stored_at(self, link: Link) -> (u32, V)? {
  if is_live(@spans, link) and link < @versions.size {
    (@spans[link].key, @versions[link].value)
  } else {
    none
  }
}

// The version at a link, or none if that room is free.
pub spec fn History.kept_at_link(self, link: Link) -> Kept? {
  if @stored_at(link) is some((key, _)) {
    Kept { key, born: @versions[link].born, link }
  } else {
    none
  }
}

// The epoch sees the value at this link, or no value if that's `unwritten`.
pub spec fn History.is_seen_at(self, link: Link, epoch: Epoch, key: u32) -> Bool {
  if @versions.get(link) is some(version) {
    identical(@value_in(epoch, key), some(version.value))
      and identical(@stored_at(link), some((key, version.value)))
  } else {
    @value_in(epoch, key) is none
  }
}

// The value that came after the old version at a link, unless that one is still in the slot.
pub spec fn History.old_successor(self, link: Link) -> V? {
  opaque

  claim result is none or @stored_at(link) is not none

  if is_live(@spans, link) and link < @versions.size {
    @value_at(@versions[link].owner)
  } else {
    none
  }
}

// The epoch in which a version was replaced, or 0 if there's no such version.
pub spec fn History.until(self, kept: Kept) -> Epoch {
  if kept.link == unwritten {
    if kept.born == 0 and @heads.get(kept.key) is some(head) { head.first } else { 0 }
  } else if is_live(@spans, kept.link)
      and kept.link < @versions.size
      and @spans[kept.link].key == kept.key
      and @versions[kept.link].born == kept.born {
    @spans[kept.link].until
  } else {
    0
  }
}

// Some pinned epoch sees this replaced version.
pub spec fn History.is_needed(self, kept: Kept) -> Bool {
  any epoch: Epoch { @is_pinned(epoch) and kept.born <= epoch < @until(kept) }
}

// None of the key's versions is waiting to be discarded.
pub spec fn History.is_settled(self, key: u32) -> Bool {
  every kept in @unseen { kept.key != key }
}

pub spec fn History.rank_of(self, epoch: Epoch) -> Epoch { rank(@pins.list, epoch) }

pub spec fn History.epoch_of_rank(self, at: Epoch) -> Epoch? { @pins.list.get(at)?.epoch }

// The same epochs are pinned, by as many moments, and they see identical values.
pub spec fn History.has_identical_pins(self, other: History<V>) -> Bool {
  identical(@copies, other.copies) and @now == other.now
}

pub spec fn History.has_same_moment_counts(self, other: History<V>) -> Bool {
  every epoch: Epoch {
    @is_pinned(epoch) == other.is_pinned(epoch)
      and @moment_count(epoch) == other.moment_count(epoch)
  }
}

spec fn History.shows_same_as(self, other: History<V>) -> Bool {
  every epoch: Epoch {
    every key: u32 {
      if @is_pinned(epoch) and other.is_pinned(epoch) {
        identical(@value_in(epoch, key), other.value_in(epoch, key))
      }
    }
  }
}

// The epoch has one more moment and sees the newest values, and all others are as they were.
pub spec fn History.adds_moment_to(self, before: History<V>, epoch: Epoch) -> Bool {
  @is_pinned(epoch)
    and @shows_same_as(before)
    and (every key: u32 { identical(@value_in(epoch, key), @newest(key)) })
    and every other: Epoch {
      @moment_count(other) == before.moment_count(other) + Int(other == epoch)
    }
}

pub spec fn History.removes_moment_from(self, before: History<V>, epoch: Epoch) -> Bool {
  @shows_same_as(before) and every other: Epoch {
    @moment_count(other) == before.moment_count(other) - Int(other == epoch)
  }
}

// The pins see what they did, except that any that saw the value at a link may see this one.
pub spec fn History.shows_in_place_of(self, before: History<V>, link: Link, value: V) -> Bool {
  @has_same_moment_counts(before)
    and (@has_identical_pins(before) or not identical(before.value_at(link), some(value)))
    and every epoch: Epoch {
      every key: u32 {
        identical(@value_in(epoch, key), before.value_in(epoch, key))
          or (identical(@value_in(epoch, key), some(value))
            and identical(before.value_in(epoch, key), before.value_at(link)))
      }
    }
}

pub spec fn History.is_renumbering_of(self, before: History<V>) -> Bool {
  (every epoch: Epoch {
    at = before.rank_of(epoch)
    if before.is_pinned(epoch) {
      @is_pinned(at)
        and before.epoch_of_rank(at) == epoch
        and every key: u32 { identical(@value_in(at, key), before.value_in(epoch, key)) }
    }
  })
    and every at: Epoch {
      if before.epoch_of_rank(at) is some(epoch) {
        before.rank_of(epoch) == at and @moment_count(at) == before.moment_count(epoch)
      } else {
        @moment_count(at) == 0
      }
    }
}

pub spec fn History.has_other_heads_of(self, other: History<V>, changed: u32) -> Bool {
  every key: u32 {
    key == changed or identical(@heads.get(key), other.heads.get(key))
  }
}

pub spec fn History.has_versions_of(self, other: History<V>) -> Bool {
  identical(@heads, other.heads) and @spans == other.spans and identical(@versions, other.versions)
}

// No free room has a value that wasn't there, and free, before.
pub spec fn History.adds_no_leftovers_to(self, before: History<V>) -> Bool {
  every at: Link {
    @stored_at(at) is not none
      or (before.stored_at(at) is none and identical(@value_at(at), before.value_at(at)))
  }
}

pub spec fn History.has_successors_of(self, other: History<V>) -> Bool {
  every at: Link { identical(@old_successor(at), other.old_successor(at)) }
}

// Only the slot's value can have become an old successor, and only of the version before it.
pub spec fn History.may_extend_chain(self, before: History<V>, slot: Version<V>) -> Bool {
  every at: Link {
    identical(@old_successor(at), before.old_successor(at))
      or (at == slot.older and identical(@old_successor(at), some(slot.value)))
  }
}

// The version at a link has left its chain, and its two neighbors now meet.
pub spec fn History.skips(self, before: History<V>, link: Link) -> Bool {
  every at: Link {
    @old_successor(at) is none
      or identical(
        @old_successor(at),
        before.old_successor(if at == before.older_than(link) { link } else { at }),
      )
  }
}
