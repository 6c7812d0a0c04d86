// A value that changes and changes back leaves two like versions in a row, which `merge` makes one.
// repeats.stet decides when to call it.

part of history

// Returns the link that follows this one in its chain.
pub inline fn History.older_than(self, link: Link) -> Link {
  @versions.get(link)?.older else no_link
}

// Returns the value that came after the old version at a link, which has to be in the slot's chain.
pub inline fn History.successor(self, slot: Version<V>, link: Link) -> read V {
  claim if @stored_at(link) is not none { identical(result, @old_successor(link) else slot.value) }
  claim if @is_head(slot) and link == slot.older { identical(result, slot.value) }

  newer = @versions[link].owner
  if newer == no_link { slot.value } else { @versions[newer].value }
}

// Discards the old version at a link, and has those who saw it see its successor. So the two
// mustn't differ in any way that a reader could tell.
pub fn History.merge(edit self, edit slot: Version<V>, link: Link) {
  spec before = old self
  spec successor = before.old_successor(link) else old slot.value

  proved require @is_head(slot) and @is_settled(slot.owner)
  claim @is_head(slot) and slot.owner == old slot.owner and identical(slot.value, old slot.value)
  claim @has_other_heads_of(before, slot.owner)
  claim before.stored_at(link) is not none and @stored_at(link) is none
  claim every at: Link {
    at == link or identical(@stored_at(at), before.stored_at(at))
  }

  claim every at: Link { identical(@value_at(at), before.value_at(at)) }
  claim @shows_in_place_of(before, link, successor) and @skips(before, link)
  claim if link == old slot.older and slot.older < unwritten {
    slot.older != link and identical(before.old_successor(slot.older), before.value_at(link))
  }

  kept = Kept { key: slot.owner, born: @versions[link].born, link }
  @hand_over(edit slot, kept)
  @discard(edit slot, kept)
}

// Dates a version's successor from that version's birth. The pins that saw the version then see the
// successor, which leaves the version unseen and ready to be discarded.
//
// Each old version still has to be kept by the newest pin that sees it, and by no other:
// - The pin that kept the version forgets it, or it would be discarded again when that pin went.
// - If the successor is in the slot, no pin keeps it, as before.
// - If the successor is old too, it stays with its own pin, since those that have come to see it
//   are all older. But that pin has to list it with its new birth. That's how it knows, when it
//   goes, to pass the successor on to them and not discard it.
fn History.hand_over(edit self, edit slot: Version<V>, kept: Kept) {
  spec before = old self
  spec successor = before.old_successor(kept.link) else old slot.value

  proved require @is_head(slot) and kept.key == slot.owner and @is_settled(kept.key)
  claim @is_head(slot) and identical(slot, Version { ..old slot, born: slot.born })
  claim @has_other_heads_of(before, slot.owner) and @unseen == [kept] + before.unseen
  claim every at: Link { identical(@stored_at(at), before.stored_at(at)) }
  claim every at: Link { identical(@value_at(at), before.value_at(at)) }
  claim @shows_in_place_of(before, kept.link, successor)
  claim @older_than(kept.link) == before.older_than(kept.link)

  link = @versions[kept.link].owner
  if link == no_link {
    @pins.forget(kept, replaced: slot.born)
    slot.born = kept.born
  } else {
    Version { owner, born, .. } = @versions[link]
    replaced = @versions.get(owner)?.born else slot.born
    @pins.forget(kept, replaced: born)
    @pins.redate(Kept { ..kept, born, link }, replaced, born: kept.born)
    @versions[link].born = kept.born
  }

  @heads = proof_only(with_slot(@heads, slot))
  @spans =
    proof_only(@spans.with_item_at(kept.link, Span { ..@spans[kept.link], until: kept.born }))
  @copies = proof_only(
    if identical(@versions[kept.link].value, successor) {
      @copies
    } else {
      with_value(@copies, kept, successor, before.until(kept))
    }
  )

  @unseen = proof_only([kept] + @unseen)
  spec heir = Kept { ..kept, link }
  spec was = before.with_own_birth(heir)
  prove before.kept_at_link(kept.link) == kept and before.is_needed(kept)
  prove every other: Kept {
    other == kept or other.link == link or @until(other) == before.until(other)
  }

  prove @until(heir) == before.until(was) and @until(kept) == kept.born
  prove link == no_link or before.until(kept) <= was.born < before.until(was)
  proof if link != no_link { nothing_is_between(before, kept, was) }
  prove every epoch: Epoch {
    every other: Kept {
      if other.born <= epoch < before.until(other) and (other != kept or link != no_link) {
        now = if other == kept or other == was { heir } else { other }
        now.key == other.key and now.born <= epoch < @until(now)
      }
    }
  }
}
