// What merging needs of a History, and what it leaves as it was.

part of repeats

// Each discarded version has been cleared, if its type is one that's cleared.
spec fn has_no_leftovers<V: Mergeable>(history: History<V>) -> Bool {
  every link: Link {
    if V.blank() is some(blank) and history.value_at(link) is some(value) {
      history.stored_at(link) is not none or identical(value, blank)
    }
  }
}

spec fn can_merge<V: Mergeable>(history: History<V>, slot: Version<V>) -> Bool {
  history.is_head(slot) and history.is_settled(slot.owner) and has_no_leftovers(history)
}

// One slot's chain may have gained or lost versions, but nobody sees a difference. No repeats or
// leftovers remain.
spec fn is_only_rearranged<V: Mergeable>(
  before: History<V>,
  old_slot: Version<V>,
  history: History<V>,
  slot: Version<V>,
) -> Bool {
  history.is_head(slot)
    and slot.owner == old_slot.owner
    and identical(slot.value, old_slot.value)
    and history.has_other_heads_of(before, slot.owner)
    and have_like_pins(history, before)
    and has_no_repeats_but(history, no_link)
    and has_no_leftovers(history)
}

// The version that went was like its successor, so that differs from its new neighbor too.
proof fn merging_leaves_no_repeats<V: Mergeable>(was: History<V>, now: History<V>, link: Link) {
  require has_no_repeats_but(was, link), now.skips(was, link), now.old_successor(link) is none
  require was.old_successor(link) is none or was.old_successor(link).is_like(was.value_at(link))
  require every at: Link { at == link or identical(now.value_at(at), was.value_at(at)) }
  claim has_no_repeats_but(now, no_link)
}
