// Keeps a History from holding two like versions of a key in a row.
//
// A value that keeps going back to what it was would leave a version for each open moment. So a
// version is merged with a like one before it when it's about to be replaced, and when one between
// them is discarded. Areas and pages of totals both work this way, and `Mergeable` has the ways in
// which they differ. Reports don't, since each has a new revision.

part proofs/repeats

import type_parts { Optional }
import ./history { Epoch, History, Kept, Link, Version, no_link, unwritten }

pub trait Mergeable: Owned + Copy {
  // Whether like values are identical, so that even a proof can't tell that they were merged.
  const is_exact: Bool

  // No read can tell the two apart.
  spec is_like(self, other: Self) -> Bool

  // The code that tests for that.
  repeats(self, other: Self) -> Bool
    claim result == @is_like(other)

  // What a discarded version is overwritten with, to free its memory. By default it's left alone.
  blank() -> Self? { none }
}

// An area is optional in its slot. So unlike a page, which owns no memory, it's cleared.
pub Optional<T: Mergeable> is Mergeable {
  is_exact = T.is_exact

  spec fn is_like(self, other: T?) -> Bool {
    if self is some(a) { other is some(b) and a.is_like(b) } else { other is none }
  }

  inline fn repeats(self, other: T?) -> Bool {
    if self is some(a) { other is some(b) and a.repeats(b) } else { other is none }
  }

  fn blank() -> T?? { some(none) }
}

// An old version is followed by another only if they differ. `suspect` is one that's about to be
// checked, or else `no_link`.
pub spec fn has_no_repeats_but<V: Mergeable>(history: History<V>, suspect: Link) -> Bool {
  opaque

  every link: Link {
    if link != suspect
        and history.old_successor(link) is some(newer)
        and history.value_at(link) is some(older) {
      not newer.is_like(older)
    }
  }
}

// The same epochs are pinned, by as many moments, and they see like values.
pub spec fn have_like_pins<V: Mergeable>(a: History<V>, b: History<V>) -> Bool {
  if V.is_exact { return a.has_identical_pins(b) }

  a.has_same_moment_counts(b) and every epoch: Epoch {
    every key: u32 { a.value_in(epoch, key).is_like(b.value_in(epoch, key)) }
  }
}

// Call this in place of `History.prepare_write`, which could keep the same version twice.
pub inline fn start_write<V: Mergeable>(edit history: History<V>, edit slot: Version<V>) {
  proved require can_merge(history, slot) and has_no_repeats_but(history, no_link)
  claim is_only_rearranged(old history, old slot, history, slot) and slot.born == history.now
  claim history.unseen == old history.unseen

  if slot.born != history.now { merge_and_keep(edit history, edit slot) }
}

// Only a slot's first write in an epoch gets here, so this isn't inline.
fn merge_and_keep<V: Mergeable>(edit history: History<V>, edit slot: Version<V>) {
  proved require can_merge(history, slot) and has_no_repeats_but(history, no_link)
  claim is_only_rearranged(old history, old slot, history, slot) and slot.born == history.now
  claim history.unseen == old history.unseen

  merge_if_repeated(edit history, edit slot, slot.older)
  _ = history.prepare_write(edit slot)
}

// Call this in place of `History.discard`, which could bring two like versions together.
pub inline fn discard_and_merge<V: Mergeable>(
  edit history: History<V>,
  edit slot: Version<V>,
  kept: Kept,
) {
  proved require history.is_head(slot) and kept.key == slot.owner and history.unseen.first() == kept
  proved require every other in history.unseen[1..] { other.key != kept.key }
  proved require has_no_repeats_but(history, no_link) and has_no_leftovers(history)
  claim is_only_rearranged(old history, old slot, history, slot)
  claim history.unseen == (old history.unseen)[1..]

  older = history.older_than(kept.link)
  history.discard(edit slot, kept)
  clear(edit history, kept.link)
  merge_if_repeated(edit history, edit slot, older)
}

// Merges the old version at a link into its successor, if the two are alike.
pub inline fn merge_if_repeated<V: Mergeable>(
  edit history: History<V>,
  edit slot: Version<V>,
  link: Link,
) {
  proved require can_merge(history, slot) and has_no_repeats_but(history, link)
  claim is_only_rearranged(old history, old slot, history, slot)
  claim history.unseen == old history.unseen
  claim if link == old slot.older and history.value_at(slot.older) is some(older) {
    not slot.value.is_like(older)
  }

  if link < unwritten and history.successor(slot, link).repeats(history.versions[link].value) {
    history.merge(edit slot, link)
    clear(edit history, link)
    proof merging_leaves_no_repeats(old history, history, link)
  }
}

inline fn clear<V: Mergeable>(edit history: History<V>, link: Link) {
  proved require history.stored_at(link) is none

  if V.blank() is some(blank) { history.clear(link, blank) }
}
