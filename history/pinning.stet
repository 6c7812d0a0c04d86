// Pinning an epoch, and discarding the versions that nobody sees once it's unpinned.

part of history

// Returns an epoch that has the present values, and keeps them until `unpin` is called with it.
pub fn History.pin(edit self) -> Epoch {
  claim @adds_moment_to(old self, result) and @has_versions_of(old self) and result <= old @now

  // If the newest pin didn't see some newest value, it would be keeping an older one.
  if edit @pins.list.last() is some(pin) and pin.latest.is_empty() {
    pin.moment_count += 1
    @copies = proof_only(with_moment_count(@copies, pin))
    return pin.epoch
  }

  epoch = @now
  @now += 1
  @pins.list.push(Pin { epoch })
  @copies = proof_only(@copies.with_entry(epoch, FullCopy { moment_count: 1, heads: @heads }))
  epoch
}

// Ends one call of `pin`. Returns the versions that nobody can see any more, which the caller has
// to `discard`.
pub fn History.unpin(edit self, epoch: Epoch) -> List<Kept> {
  proved require @unseen.is_empty()
  claim @unseen == result
  claim @has_versions_of(old self)
  claim @removes_moment_from(old self, epoch)

  // It lists, once each, exactly the versions that were needed and no longer are.
  claim every kept: Kept {
    result.count_of(kept) == Int((old self).is_needed(kept) and not @is_needed(kept))
  }

  claim every j in 0..result.size {
    every i in 0..j { result[i].key != result[j].key }
  }

  at = @position_of_pin(epoch)
  if @pins.list[at].moment_count == 1 { return @remove_pin(at) }

  @pins.list[at].moment_count -= 1
  @copies = proof_only(with_moment_count(@copies, @pins.list[at]))
  []
}

inline fn History.remove_pin(edit self, at: Int) -> List<Kept> {
  proved require 0 <= at < @pins.list.size and @unseen.is_empty()
  claim @unseen == result
  claim @has_versions_of(old self)
    and identical(@copies, (old @copies).without((old @pins.list)[at].epoch))
  claim every kept: Kept {
    result.count_of(kept) == Int((old self).is_needed(kept) and not @is_needed(kept))
  }

  spec before = self
  spec gone = @pins.list[at]
  unseen = remove_and_pass_on(edit @pins.list, at)
  @copies = proof_only(@copies.without(gone.epoch))
  @unseen = proof_only(unseen)

  // A version that this pin saw is still needed just if one of its two neighbors sees it.
  prove before.is_pinned(gone.epoch)
  prove at == 0 or @is_pinned(before.pins.list[at - 1].epoch)
  prove at == @pins.list.size or @is_pinned(before.pins.list[at + 1].epoch)
  prove every epoch: Epoch {
    if @is_pinned(epoch) {
      (at > 0 and epoch <= before.pins.list[at - 1].epoch)
        or (at < @pins.list.size and epoch >= before.pins.list[at + 1].epoch)
    }
  }

  prove every kept: Kept { @until(kept) == before.until(kept) and @until(kept) <= @now }
  unseen
}

fn History.position_of_pin(self, epoch: Epoch) -> Int {
  claim 0 <= result < @pins.list.size and @pins.list[result].epoch == epoch

  at = count_older(@pins.list, epoch)
  if @pins.list.get(at)?.epoch != epoch { panic("the epoch isn't pinned") }
  at
}

// Takes a version out of its chain. It can still be read until the next write.
pub inline fn History.discard(edit self, edit slot: Version<V>, kept: Kept) {
  proved require @is_head(slot) and kept.key == slot.owner and @unseen.first() == kept

  // A version is discarded only when no pinned epoch sees it.
  claim not (old self).is_needed(kept) and @unseen == (old @unseen)[1..]
  claim @is_head(slot) and identical(slot, Version { ..old slot, older: slot.older })
  claim @has_other_heads_of(old self, slot.owner)
  claim @stored_at(kept.link) is none and @skips(old self, kept.link)
  claim if kept.link < unwritten and kept.link == old slot.older {
    slot.older == (old self).older_than(kept.link)
  }

  claim identical(@versions.get(kept.link)?.value, (old self).stored_at(kept.link)?.1)
  claim every at: Link {
    at == kept.link or identical(@stored_at(at), (old self).stored_at(at))
  }

  claim every at: Link { identical(@value_at(at), (old self).value_at(at)) }

  spec before = self
  link = kept.link
  prove @unseen == [kept] + @unseen[1..] and @unseen.count_of(kept) > 0
  var newer = no_link, older = no_link
  if link == unwritten {
    // This walk happens at most once for each key.
    var next = slot.older
    while next != unwritten {
      invariant if newer == no_link {
        next == slot.older
      } else {
        is_live(@spans, newer) and @spans[newer].key == kept.key and next == @versions[newer].older
      }

      (newer, next) = (next, @versions[next].older)
    }
  } else {
    (newer, older) = (@versions[link].owner, @versions[link].older)
    if older < unwritten { @versions[older].owner = newer }
    @free.push(link)
    @spans = proof_only(@spans.with_item_at(link, Span { ..@spans[link], is_live: false }))
  }

  if newer == no_link { slot.older = older } else { @versions[newer].older = older }
  @heads = proof_only(with_slot(@heads, slot))
  @unseen = proof_only(@unseen[1..])
  prove every other: Kept {
    @until(other) == if other == kept and link != unwritten { 0 } else { before.until(other) }
  }
}

// A value that owns memory has to be cleared once it's discarded, or it lasts until its room is
// used again.
pub inline fn History.clear(edit self, link: Link, take blank: V) {
  proved require @stored_at(link) is none
  claim identical(@heads, old @heads)
  claim @value_at(link) is none or identical(@value_at(link), some(old blank))
  claim every at: Link {
    at == link or identical(@value_at(at), (old self).value_at(at))
  }

  claim every at: Link { identical(@stored_at(at), (old self).stored_at(at)) }

  if link < unwritten { @versions[link].value = blank }
}
