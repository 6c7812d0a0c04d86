// What the table's answers mean, said plainly. Only claims use this, and none of it is built.

import ./reports { CandidateId, Outcome, PrecinctId, Report }
import ./rows { Row }
import ./tallies { CandidateTotal, Place, Tally }

// The report that stands for each precinct at one moment.
pub spec data Standings { rows: SpecMap<u32, Row> = SpecMap<u32, Row>() }

pub spec fn Standings.report(self, precinct: PrecinctId) -> Report? {
  if @rows.get(u32(precinct)) is some(row) { some(row.report) } else { none }
}

pub spec fn votes_in(report: Report?, candidate: CandidateId) -> u32? {
  (try report).votes_for(candidate)
}

pub spec fn Standings.lists(self, candidate: CandidateId) -> Bool {
  any precinct: PrecinctId { votes_in(@report(precinct), candidate) is not none }
}

pub spec fn Standings.total(self, candidate: CandidateId) -> Int {
  @rows.entry_list().sum(entry => Int(entry.value.report.votes_for(candidate) else 0))
}

pub spec fn Standings.precincts_listing(self, candidate: CandidateId) -> Int {
  @rows.entry_list().count(entry => entry.value.report.votes_for(candidate) is not none)
}

pub spec fn Standings.has_candidate_total(self, total: CandidateTotal) -> Bool {
  total.votes == @total(total.candidate)
    and total.precincts == @precincts_listing(total.candidate)
    and total.precincts > 0
}

pub spec fn Standings.all_votes(self) -> Int {
  @rows.entry_list().sum(entry => entry.value.report.total())
}

pub spec fn Standings.precincts_reporting(self) -> Int {
  @rows.entry_list().count(entry => entry.value.report.counts.size > 0)
}

// A place may pass from one candidate to another, but a row's share of it never changes. So the
// proofs follow each total by its place.
pub spec fn Standings.add_up_to(self, tally: Tally, place: Place) -> Bool {
  opaque

  tally.votes == @votes_at(place) and tally.precincts == @precincts_at(place)
}

spec fn tally_of(row: Row, place: Place) -> Tally {
  opaque

  if row.share_of(place) is some(votes) { Tally { votes, precincts: 1 } } else { Tally {} }
}

spec fn Standings.share_at(self, precinct: PrecinctId, place: Place) -> Tally {
  if @rows.get(u32(precinct)) is some(row) { tally_of(row, place) } else { Tally {} }
}

spec fn Standings.votes_at(self, place: Place) -> Int {
  @rows.entry_list().sum(entry => tally_of(entry.value, place).votes)
}

spec fn Standings.precincts_at(self, place: Place) -> Int {
  @rows.entry_list().sum(entry => tally_of(entry.value, place).precincts)
}

pub spec fn Standings.with_row(self, row: Row) -> Standings {
  spec replaced = @report(row.report.precinct) else Report.blank()

  claim result.all_votes() == @all_votes() + row.report.total() - replaced.total()
  claim result.precincts_reporting()
    == @precincts_reporting() + Int(row.report.counts.size > 0) - Int(replaced.counts.size > 0)

  claim every place: Place {
    result.votes_at(place)
      == @votes_at(place) + tally_of(row, place).votes - @share_at(row.report.precinct, place).votes
  }

  claim every place: Place {
    result.precincts_at(place)
      == @precincts_at(place)
        + tally_of(row, place).precincts
        - @share_at(row.report.precinct, place).precincts
  }

  Standings { rows: @rows.with_entry(u32(row.report.precinct), row) }
}

pub spec fn outcome_of(report: Report, standing: Report?) -> Outcome {
  current = standing else return :applied
  if report.revision > current.revision { return :applied }
  if report.revision < current.revision { return :stale }
  if report.counts == current.counts { :repeat } else { :conflict }
}

// The report that stands for a precinct once a batch has been judged, in order.
pub spec fn Standings.report_after(self, batch: [Report], precinct: PrecinctId) -> Report? {
  claim if @report(precinct) is some(was) {
    result is some(now) and (now == was or now.revision > was.revision)
  }

  claim every sent in batch {
    if sent.precinct == precinct { result is some(now) and now.revision >= sent.revision }
  }

  claim if result is some(now) {
    @report(precinct) == now or (batch.has(now) and now.precinct == precinct)
  }

  last = batch.last() else return @report(precinct)
  standing = @report_after(batch[..batch.size - 1], precinct)
  if last.precinct == precinct and outcome_of(last, standing) is :applied { last } else { standing }
}
