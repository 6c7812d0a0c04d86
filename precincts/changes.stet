// The counts that differ between two pinned epochs, found from the versions that their pins keep.

part of precincts

pub spec fn is_change(change: Change, before: Report?, after: Report?) -> Bool {
  change.before != change.after
    and change.before == votes_in(before, change.candidate)
    and change.after == votes_in(after, change.candidate)
}

pub spec fn are_in_order(changes: [Change]) -> Bool {
  every i in 1..changes.size {
    comes_before(changes[i - 1], Int(changes[i].precinct), Int(changes[i].candidate))
  }
}

spec fn comes_before(change: Change, precinct: Int, candidate: Int) -> Bool {
  Int(change.precinct) < precinct
    or (Int(change.precinct) == precinct and Int(change.candidate) < candidate)
}

spec fn are_in_order_before(changes: [Change], precinct: Int, candidate: Int) -> Bool {
  are_in_order(changes)
    and (changes.is_empty() or comes_before(changes[changes.size - 1], precinct, candidate))
}

pub spec fn Precincts.has_change(self, change: Change, from: Epoch, to: Epoch) -> Bool {
  is_change(change, @report_in(from, change.precinct), @report_in(to, change.precinct))
}

pub simd fn Precincts.changes(self, from: Epoch, to: Epoch) -> List<Change> {
  proved require @history.is_pinned(from) and @history.is_pinned(to)
  claim are_in_order(result)
  claim every change: Change {
    result.count_of(change) == Int(@has_change(change, from, to))
  }

  var changes = @changes_forward(min(from, to), max(from, to))
  if to < from { flip_all(edit changes) }
  changes
}

inline fn Precincts.changes_forward(self, earlier: Epoch, later: Epoch) -> List<Change> {
  proved require @history.is_pinned(earlier) and @history.is_pinned(later) and earlier <= later
  claim are_in_order(result)
  claim every change: Change {
    result.count_of(change) == Int(@has_change(change, earlier, later))
  }

  entries = @written_between(earlier, later)
  var changes = List<Change>()
  for i, entry in entries {
    spec upcoming_id = if i < entries.size { Int(high_half(entries[i])) } else { past_all }

    invariant are_in_order_before(changes, upcoming_id, 0)
    invariant every change: Change {
      changes.count_of(change)
        == if @has_change(change, earlier, later) {
          times_listed(entries[..i], u32(change.precinct))
        } else {
          0
        }
    }

    if entries.get(i + 8) is some(upcoming) {
      @prefetch(high_half(upcoming))
      @history.prefetch(low_half(upcoming))
    }

    @list_changes_at(
      PrecinctId(high_half(entry)),
      low_half(entry),
      proof_only(earlier),
      later,
      edit changes,
    )
  }

  changes
}

// Returns each precinct that was written, in order, paired with the link to its earlier row.
inline fn Precincts.written_between(self, earlier: Epoch, later: Epoch) -> List<u64> {
  proved require earlier <= later
  claim every i in 1..result.size { high_half(result[i - 1]) < high_half(result[i]) }
  claim every entry in result {
    @history.is_seen_at(low_half(entry), earlier, high_half(entry))
  }

  claim every key: u32 {
    times = times_listed(result, key)
    times == 1
      or (times == 0 and identical(@history.value_in(earlier, key), @history.value_in(later, key)))
  }

  written = @history.replaced_between(earlier, later)
  var entries = written.map(kept => pair(kept.key, kept.link))
  prove every key: u32 {
    times_listed(entries, key) == written.count(kept => kept.key == key)
  }

  prove every entry in entries {
    @history.is_seen_at(low_half(entry), earlier, high_half(entry))
  }

  sort_u64s(edit entries)
  proof sorted_keys_ascend(entries)
  entries
}

inline fn Precincts.list_changes_at(
  self,
  precinct: PrecinctId,
  link: Link,
  earlier: ProofOnly<Epoch>,
  later: Epoch,
  edit changes: List<Change>,
) {
  proved require @history.is_seen_at(link, earlier, u32(precinct)) and @history.is_pinned(later)
  claim adds_changes(
    old changes,
    changes,
    precinct,
    @report_in(earlier, precinct),
    @report_in(later, precinct),
    past_all,
  )

  new_row = @row(precinct, later) else panic("a precinct that was written has a row")
  if @history.versions.get(link) is some(replaced) {
    if are_alike(replaced.value, new_row) {
      @list_lane_changes(precinct, replaced.value, new_row, edit changes)
    } else {
      @list_any_changes(precinct, replaced.value, new_row, edit changes)
    }
  } else {
    @list_first_counts(precinct, new_row, edit changes)
  }
}

const past_all = 1 << 32

spec fn id_at(candidates: [CandidateId], at: Int) -> Int {
  if candidates.get(at) is some(candidate) { Int(candidate) } else { past_all }
}

// The list has gained the precinct's changes for the candidates below `end`, in order, and nothing
// else.
spec fn adds_changes(
  was: [Change],
  now: [Change],
  precinct: PrecinctId,
  before: Report?,
  after: Report?,
  end: Int,
) -> Bool {
  keeps_order(was, now, precinct, end) and every change: Change {
    is_added = change.precinct == precinct
      and Int(change.candidate) < end
      and is_change(change, before, after)
    now.count_of(change) == was.count_of(change) + Int(is_added)
  }
}

spec fn keeps_order(was: [Change], now: [Change], precinct: PrecinctId, end: Int) -> Bool {
  are_in_order_before(now, Int(precinct), end) or not are_in_order_before(was, Int(precinct), 0)
}

inline fn Precincts.list_first_counts(
  self,
  precinct: PrecinctId,
  row: Row,
  edit changes: List<Change>,
) {
  proved require @owns(row)
  claim adds_changes(old changes, changes, precinct, none, some(row.report), past_all)

  prove @spill.holds(row)
  candidates = @candidates(row)
  for at, candidate in candidates {
    spec end = id_at(candidates, at)

    invariant adds_changes(old changes, changes, precinct, none, some(row.report), end)

    changes.push(Change { precinct, candidate, before: none, after: @spill.votes_at(row, at) })
  }
}

inline fn Precincts.list_lane_changes(
  self,
  precinct: PrecinctId,
  old_row: Row,
  new_row: Row,
  edit changes: List<Change>,
) {
  spec was = old changes

  proved require @owns(old_row) and @owns(new_row) and are_alike(old_row, new_row)
  claim adds_changes(was, changes, precinct, some(old_row.report), some(new_row.report), past_all)

  candidates = @candidates(new_row)
  changed = old_row.differences(new_row)
  prove candidates == old_row.report.candidates()
  prove every i, candidate in candidates {
    old_row.report.votes_for(candidate) == u32(old_row.lanes[i])
      and new_row.report.votes_for(candidate) == u32(new_row.lanes[i])
  }

  prove every i, candidate in candidates { candidates.find(candidate) == i }
  prove every change: Change {
    is_change(change, some(old_row.report), some(new_row.report))
      == (candidates.find(change.candidate) is some(at)
        and has_bit32(changed, at)
        and change.before == u32(old_row.lanes[at])
        and change.after == u32(new_row.lanes[at]))
  }

  var next: ProofOnly<Int> = proof_only(0)
  each_bit(changed, edit next, i => {
    invariant keeps_order(was, changes, precinct, id_at(candidates, next))
    invariant every change: Change {
      is_done =
        change.precinct == precinct and candidates.find(change.candidate) is some(at) and at < next
      changes.count_of(change)
        == was.count_of(change)
          + Int(is_done and is_change(change, some(old_row.report), some(new_row.report)))
    }

    changes.push(Change {
      precinct,
      candidate: candidates[i],
      before: old_row.lanes[i],
      after: new_row.lanes[i],
    })
  })
}

inline fn Precincts.list_any_changes(
  self,
  precinct: PrecinctId,
  old_row: Row,
  new_row: Row,
  edit changes: List<Change>,
) {
  spec was = old changes

  proved require @owns(old_row) and @owns(new_row)
  claim adds_changes(was, changes, precinct, some(old_row.report), some(new_row.report), past_all)

  var next: ProofOnly<Int> = proof_only(0)
  each_pair(@candidates(old_row), @candidates(new_row), edit next, (candidate, i, j) => {
    invariant adds_changes(was, changes, precinct, some(old_row.report), some(new_row.report), next)

    (before, after) = (@votes_at(old_row, i), @votes_at(new_row, j))
    prove before == old_row.report.votes_for(candidate)
    prove after == new_row.report.votes_for(candidate)
    prove every skipped: CandidateId {
      if next <= Int(skipped) < Int(candidate) {
        old_row.report.votes_for(skipped) is none and new_row.report.votes_for(skipped) is none
      }
    }

    if before != after { changes.push(Change { precinct, candidate, before, after }) }
  })
}

inline fn flip_all(edit changes: List<Change>) {
  claim if are_in_order(old changes) { are_in_order(changes) }
  claim every change: Change {
    changes.count_of(change) == (old changes).count_of(flipped(change))
  } by {
    count_flipped(old changes, changes, change)
  }

  for edit listed in changes { swap(edit listed.before, edit listed.after) }
}

spec fn flipped(change: Change) -> Change {
  Change { ..change, before: change.after, after: change.before }
}

proof fn count_flipped(was: [Change], now: [Change], change: Change) {
  require now.size == was.size, every i, listed in was { now[i] == flipped(listed) }
  claim now.count_of(change) == was.count_of(flipped(change))
}
