// Reading what one pinned epoch sees.

part of precincts

// A read spends most of its time waiting for the slot, so it should call this before all else.
pub inline fn Precincts.start_read(self, precinct: PrecinctId) {
  @newest.prefetch_home(u32(precinct))
}

inline fn Precincts.row(self, precinct: PrecinctId, epoch: Epoch) -> read Row? {
  proved require @history.is_pinned(epoch)
  claim identical(result, @history.value_in(epoch, u32(precinct)))
  claim if result is some(row) { @owns(row) and row.report.precinct == precinct }

  slot = @newest.slots[try @newest.find(u32(precinct))]
  @history.seen(slot, epoch)?.value
}

pub inline fn Precincts.votes(
  self,
  precinct: PrecinctId,
  candidate: CandidateId,
  epoch: Epoch,
) -> u32? {
  proved require @history.is_pinned(epoch)
  claim result == votes_in(@report_in(epoch, precinct), candidate)

  row = try @row(precinct, epoch)
  prove is_whole(row, @ballots, @spill) and @ballots.is_valid()
  if row.is_compact() {
    return row.lanes[try @ballots.lineup(row.ballot).position_of(candidate)]
  }

  candidates = @ballots.candidates(row.ballot)
  at = candidates.partition_point(other => other < candidate)
  if candidates.get(at) == candidate { @spill.votes_at(row, at) } else { none }
}

pub inline fn Precincts.report(self, precinct: PrecinctId, epoch: Epoch) -> Report? {
  proved require @history.is_pinned(epoch)
  claim result == @report_in(epoch, precinct)

  row = try @row(precinct, epoch)
  prove is_whole(row, @ballots, @spill) and @ballots.is_valid()
  if not row.is_compact() { return @spilled_report(precinct, row) }
  @ballots.lineup(row.ballot).report(precinct, row.revision(), row.lanes)
}

fn Precincts.spilled_report(self, precinct: PrecinctId, row: Row) -> Report {
  proved require is_whole(row, @ballots, @spill)
    and @ballots.is_valid()
    and row.report.precinct == precinct
  claim result == row.report

  Report.new(precinct, row.revision(), @counts(row)) catch _ {
    panic("a ballot's candidates differ")
  }
}

pub fn Precincts.status(self, precinct: PrecinctId, epoch: Epoch) -> PrecinctStatus {
  proved require @history.is_pinned(epoch)
  claim result.precinct == precinct
  claim result.is_reporting
    == (@report_in(epoch, precinct) is some(report) and report.counts.size > 0)

  is_reporting = @row(precinct, epoch) is some(row) and not @candidates(row).is_empty()
  PrecinctStatus { precinct, is_reporting }
}

pub simd fn Precincts.totals(self, epoch: Epoch) -> List<PrecinctTotal> {
  proved require @history.is_pinned(epoch)
  claim @are_totals_in(result, epoch)

  @order.with_sorted(entries => @list_totals(entries, epoch))
}

pub spec fn Precincts.are_totals_in(self, totals: [PrecinctTotal], epoch: Epoch) -> Bool {
  (every i in 1..totals.size { totals[i - 1].precinct < totals[i].precinct })
    and every total: PrecinctTotal {
      totals.has(total) == is_total_of(total, @report_in(epoch, total.precinct))
    }
}

inline fn Precincts.list_totals(self, entries: [u64], epoch: Epoch) -> List<PrecinctTotal> {
  proved require @history.is_pinned(epoch) and @order.is_listed_by(entries)
  claim @are_totals_in(result, epoch)

  proof order_lists_slots(@order, @newest.positions, entries)
  var totals = List<PrecinctTotal>()
  totals.reserve_exact(entries.size)
  for i, entry in entries {
    invariant every at in 1..totals.size { totals[at - 1].precinct < totals[at].precinct }
    invariant every total in totals {
      i == entries.size or u32(total.precinct) < high_half(entries[i])
    }

    invariant every total: PrecinctTotal {
      totals.has(total)
        == (is_total_of(total, @report_in(epoch, total.precinct))
          and times_listed(entries[..i], u32(total.precinct)) > 0)
    }

    if entries.get(i + 48) is some(upcoming) { @newest.slots.prefetch(low_half(upcoming)) }
    precinct = PrecinctId(high_half(entry))
    slot = @newest.slots[low_half(entry)]
    prove identical(@newest.slot_of(u32(precinct)), some(slot))
    row = @history.seen(slot, epoch)?.value else continue
    totals.push(PrecinctTotal { precinct, revision: row.revision(), votes: row.total() })
  }

  // Most of the precincts may have reported since, and the caller may keep this list.
  if totals.size < entries.size / 2 { totals.shrink_to_fit() }
  totals
}
