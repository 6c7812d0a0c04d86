// Starting the epochs again before they run out. Each becomes the number of pins that are older.

part of history

// Returns what an epoch becomes in `renumber`.
pub fn History.renumbered(self, epoch: Epoch) -> Epoch {
  claim result == @rank_of(epoch)

  count_older(@pins.list, epoch)
}

// Numbers the pins from 0 again, which has to be done before `now` outgrows an Epoch.
pub fn History.renumber(edit self, edit slots: [Version<V>]) {
  spec before = old self

  proved require @unseen.is_empty()

  // Each pinned epoch gets a number of its own, with the same moments and the same values.
  claim @is_renumbering_of(before)
  claim every i, was in old slots {
    identical(slots[i], Version { ..was, born: slots[i].born })
      and (@is_head(slots[i]) or not before.is_head(was))
  }

  claim every key: u32 { identical(@newest(key), (old self).newest(key)) }
  claim every at: Link { identical(@stored_at(at), (old self).stored_at(at)) }
  claim every at: Link { identical(@value_at(at), (old self).value_at(at)) }

  renumber_versions(edit slots, @pins.list)
  renumber_versions(edit @versions, @pins.list)
  @heads = proof_only(renumbered_heads(@heads, @pins.list, 1 << 32))
  @spans = proof_only(@spans.map(span => Span { ..span, until: rank(@pins.list, span.until) }))
  @copies = proof_only(renumbered_copies(@copies, @pins.list, @pins.list.size))
  @pins.list = @pins.list.map(pin => pin.renumbered(@pins.list))
  @now = Epoch(@pins.list.size)
  prove every at, pin in before.pins.list { before.rank_of(pin.epoch) == at }
  prove every at, pin in @pins.list {
    pin.epoch == at and before.is_pinned(before.pins.list[at].epoch)
  }

  prove every a: Epoch {
    every b: Epoch {
      if a <= b { before.rank_of(a) <= before.rank_of(b) }
    }
  }

  prove every kept: Kept {
    was = before.with_own_birth(kept)
    @until(kept)
      == if before.rank_of(was.born) == kept.born { before.rank_of(before.until(was)) } else { 0 }
  }

  prove every kept: Kept {
    if before.until(kept) > 0 {
      @until(Kept { ..kept, born: before.rank_of(kept.born) }) == before.rank_of(before.until(kept))
    }
  }

  prove every at, pin in @pins.list {
    every kept: Kept {
      pin.kept.count_of(kept)
        == Int(kept.born <= pin.epoch < @until(kept) <= epoch_after(@pins.list, @now, at))
    }
  } by {
    was = before.with_own_birth(kept)
    listed = before.pins.list[at].kept
    prove every other in listed { listed.count_of(other) > 0 and before.until(other) > 0 }
    count_renumbered(listed, before.pins.list, kept, was.born)
    prove @until(kept)
      == if before.rank_of(was.born) == kept.born { before.rank_of(before.until(was)) } else { 0 }
  }
}

fn renumber_versions<V: Owned + Copy>(edit versions: [Version<V>], pins: [Pin]) {
  claim if are_in_order(pins) {
    every i, before in old versions {
      identical(versions[i], Version { ..before, born: rank(pins, before.born) })
    }
  }

  for edit version in versions { version.born = count_older(pins, version.born) }
}
