// Writing a slot, which first moves its value to the side array if a pin sees it.

part of history

// Returns what goes in the slot of a key that's new.
pub inline fn History.first_version(edit self, key: u32, value: V) -> Version<V> {
  proved require @newest(key) is none
  claim @is_head(result) and result.owner == key and identical(result.value, value)
  claim @has_other_heads_of(old self, key) and identical(@versions, old @versions)
  claim every at: Link { identical(@stored_at(at), (old self).stored_at(at)) }

  older = if @has_pins() { unwritten } else { no_link }
  if edit @pins.list.last() is some(pin) { pin.keep(Kept { key, born: 0, link: unwritten }) }
  @heads = proof_only(@heads.with_entry(key, Head { born: @now, older, first: @now, value }))
  Version { owner: key, born: @now, older, value }
}

// Call this before changing a slot's value, and `finish_write` after. It returns whether a copy was
// kept for a pin.
pub inline fn History.prepare_write(edit self, edit slot: Version<V>) -> Bool {
  proved require @is_head(slot)
  claim @is_head(slot) and identical(slot, Version { ..old slot, born: @now, older: slot.older })
  claim @has_other_heads_of(old self, slot.owner)
  claim every at: Link {
    if result and at == slot.older {
      (old self).stored_at(at) is none and identical(@stored_at(at), some((slot.owner, slot.value)))
    } else {
      identical(@stored_at(at), (old self).stored_at(at))
    }
  }

  claim @adds_no_leftovers_to(old self) and @may_extend_chain(old self, old slot)

  is_seen = @pins.list.last() is some(pin) and pin.epoch >= slot.born
  if is_seen {
    @keep_copy(edit slot)
  } else {
    slot.born = @now
    @heads = proof_only(with_slot(@heads, slot))
  }

  is_seen
}

// This only tells the proofs what the slot's new value is.
pub inline fn History.finish_write(edit self, slot: Version<V>) {
  proved require slot.born == @now
  proved require @newest(slot.owner) is some(value) and @is_head(Version { ..slot, value })
  claim @is_head(slot) and @has_other_heads_of(old self, slot.owner)
  claim identical(@versions, old @versions)
  claim every at: Link { identical(@stored_at(at), (old self).stored_at(at)) }

  @heads = proof_only(with_slot(@heads, slot))
}

inline fn History.keep_copy(edit self, edit slot: Version<V>) {
  proved require @is_head(slot) and @pins.list.last() is some(pin) and pin.epoch >= slot.born
  claim @is_head(slot) and identical(slot, Version { ..old slot, born: @now, older: slot.older })
  claim @has_other_heads_of(old self, slot.owner) and @has_identical_pins(old self)
  claim (old self).stored_at(slot.older) is none
  claim identical(@stored_at(slot.older), some((slot.owner, slot.value)))
  claim every at: Link {
    at == slot.older or identical(@stored_at(at), (old self).stored_at(at))
  }

  claim @adds_no_leftovers_to(old self) and @may_extend_chain(old self, old slot)

  spec before = self
  link = store(edit @versions, edit @free, slot)
  prove not is_live(@spans, link)
  version = Kept { key: slot.owner, born: slot.born, link }
  @pins.list[@pins.list.size - 1].keep(version)
  (slot.born, slot.older) = (@now, link)

  spec span = Span { key: slot.owner, until: @now, is_live: true }
  @spans =
    proof_only(if link < @spans.size { @spans.with_item_at(link, span) } else { @spans + [span] })
  @heads = proof_only(with_slot(@heads, slot))
  prove before.until(version) == 0
  prove every kept: Kept {
    @until(kept) == if kept == version { @now } else { before.until(kept) }
  }

  prove @is_needed(version)
}

inline fn store<V: Owned + Copy>(
  edit versions: List<Version<V>>,
  edit free: List<Link>,
  slot: Version<V>,
) -> Link {
  claim if (old free).is_empty() {
    result == old versions.size
      and result < unwritten
      and versions.size == result + 1
      and free.is_empty()
  } else {
    old free == free + [result] and result < versions.size and versions.size == old versions.size
  }

  claim slot.older == result or identical(versions[result], Version { ..slot, owner: no_link })
  claim every at, was in old versions {
    at == result
      or identical(
        versions[at],
        if at == slot.older and at < unwritten { Version { ..was, owner: result } } else { was },
      )
  }

  link = if free.pop() is some(reused) {
    versions[reused] = slot
    reused
  } else {
    if versions.size >= unwritten { panic("the side array already has 2^32 - 2 versions") }
    versions.push(slot)
    Link(versions.size - 1)
  }

  // A store that misses the cache holds up all those after it, so a later call's room loads now.
  versions.prefetch(if free.get(free.size - 4) is some(next) { next } else { versions.size + 3 })
  versions[link].owner = no_link
  if slot.older < unwritten { versions[slot.older].owner = link }
  link
}
