// Judging each report, and then bringing its areas, the totals and its slot up to date.

part of precincts

pub simd fn Precincts.apply(
  edit self,
  batch: [Report],
  edit tallies: Tallies,
  edit atlas: Atlas,
) -> List<Outcome> {
  proved require @agrees_with(tallies) and atlas.adds_up(@standings)
  proved require atlas.history.unseen.is_empty()
  claim @agrees_with(tallies) and tallies.history.has_identical_pins(old tallies.history)
  claim atlas.adds_up(@standings) and atlas.is_only_recounted(old atlas)
  claim result.size == batch.size
  claim result.has(:applied) or identical(@standings, old @standings)
  claim every i, report in batch {
    result[i] == outcome_of(report, (old @standings).report_after(batch[..i], report.precinct))
  }

  claim every precinct: PrecinctId {
    identical(@standings.report(precinct), (old @standings).report_after(batch, precinct))
  }

  var outcomes = List<Outcome>()
  outcomes.reserve_exact(batch.size)
  for i, report in batch {
    invariant @agrees_with(tallies) and outcomes.size == i

    invariant every precinct: PrecinctId {
      identical(@standings.report(precinct), (old @standings).report_after(batch[..i], precinct))
    }

    // Cache misses take most of the time, so a later report's slot loads while this one is applied.
    if batch.get(i + 8) is some(upcoming) { @prefetch(u32(upcoming.precinct)) }
    if batch.get(i + 4) is some(upcoming) {
      slot = @newest.slots[@newest.guess(u32(upcoming.precinct))]
      @history.prefetch(slot.older)
      @ballots.prefetch(slot.value.ballot)
    }

    outcomes.push(@apply_report(report, edit tallies, edit atlas))
  }

  @order.tidy(batch.size)
  tallies.tidy(batch.size)
  outcomes
}

inline fn Precincts.apply_report(
  edit self,
  report: Report,
  edit tallies: Tallies,
  edit atlas: Atlas,
) -> Outcome {
  proved require @agrees_with(tallies) and atlas.adds_up(@standings)
  proved require atlas.history.unseen.is_empty()
  claim @agrees_with(tallies) and tallies.history.has_identical_pins(old tallies.history)
  claim atlas.adds_up(@standings) and atlas.is_only_recounted(old atlas)
  claim result == outcome_of(report, (old @standings).report(report.precinct))
  claim if result is :applied {
    @has_applied(report, old self)
  } else {
    identical(self, old self) and identical(tallies, old tallies)
  }

  position = @newest.find(u32(report.precinct))
  outcome = @judge(report, position)
  if outcome is not :applied { return outcome }

  if not atlas.is_empty() {
    replaced = if position is some(at) { @counts(@newest.slots[at].value) } else { [] }
    atlas.recount(report.precinct, replaced, report.counts)
  }

  if position is some(at) {
    @correct(at, report, edit tallies)
  } else {
    @add_first(report, edit tallies)
  }

  proof areas_follow_report(old atlas, atlas, report.precinct, old @standings, @standings)
  outcome
}

// `position` is that of the precinct's slot, or none if this is its first report.
inline fn Precincts.judge(self, report: Report, position: Int?) -> Outcome {
  proved require @newest.positions.get(u32(report.precinct)) == position
  claim result == outcome_of(report, @standings.report(report.precinct))

  at = position else return :applied
  standing = @newest.slots[at].value
  if report.revision > standing.revision() { return :applied }
  if report.revision < standing.revision() { return :stale }
  if @has_candidates(standing, report) and @has_votes(standing, report.counts) {
    :repeat
  } else {
    :conflict
  }
}

inline fn Precincts.has_candidates(self, row: Row, report: Report) -> Bool {
  proved require @owns(row)
  claim result == (row.report.candidates() == report.candidates())

  proof ballot_is_in_use(@ballots, row.ballot, row.report)
  @ballots.fits(row.ballot, report.counts)
}

fn Precincts.has_votes(self, row: Row, counts: [Count]) -> Bool {
  proved require @spill.holds(row)
    and row.report.candidates() == counts.map(count => count.candidate)
  claim result == (row.report.counts == counts)

  for i, count in counts {
    if count.votes != @spill.votes_at(row, i) { return false }
  }

  true
}

inline fn Precincts.add_first(edit self, report: Report, edit tallies: Tallies) {
  proved require @standings.report(report.precinct) is none
  proved require @agrees_with(tallies)
  claim @agrees_with(tallies) and tallies.history.has_identical_pins(old tallies.history)
  claim @has_applied(report, old self)

  row = @make_row(report, edit tallies)
  @tally_first(row, report, edit tallies)
  proof totals_stay_right(@standings, row, old tallies, tallies)
  @summary.recount(blank_summary, @summary_of(row))
  @insert(u32(report.precinct), row)
  @old_version_count += Int(@history.has_pins())
}

inline fn Precincts.correct(edit self, at: Int, report: Report, edit tallies: Tallies) {
  proved require @newest.positions.get(u32(report.precinct)) == at
  proved require @standings.report(report.precinct) is some(standing)
    and standing.revision < report.revision
  proved require @agrees_with(tallies)
  claim @agrees_with(tallies) and tallies.history.has_identical_pins(old tallies.history)
  claim @has_applied(report, old self)

  replaced = @newest.slots[at]
  prove identical(@newest.slot_of(u32(report.precinct)), some(replaced)) and @owns(replaced.value)
  row = if @has_candidates(replaced.value, report) {
    @make_row_like(replaced.value, report)
  } else {
    @make_row(report, edit tallies)
  }

  @tally_changes(replaced.value, row, edit tallies)
  proof totals_stay_right(@standings, row, old tallies, tallies)
  @summary.recount(@summary_of(replaced.value), @summary_of(row))

  if @overwrite(at, row) {
    @old_version_count += 1
  } else {
    @drop_row(replaced.value, edit tallies)
  }
}
