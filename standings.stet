// What the table's answers mean, said plainly. Only claims use this, and none of it is built.

import ./areas { AreaSummary }
import ./definitions { AreaDefinition, AreaId }
import ./reports { CandidateId, Count, Outcome, PrecinctId, Report }
import ./rows { Row }
import ./tallies { CandidateTotal, Place, Tally }

// The report that stands for each precinct at one moment.
pub spec data Standings { rows: SpecMap<u32, Row> = SpecMap<u32, Row>() }

pub spec fn Standings.report(self, precinct: PrecinctId) -> Report? {
  if @rows.get(u32(precinct)) is some(row) { some(row.report) } else { none }
}

pub spec fn votes_in(report: Report?, candidate: CandidateId) -> u32? {
  (try report).votes_for(candidate)
}

pub spec fn Standings.lists(self, candidate: CandidateId) -> Bool {
  any precinct: PrecinctId { votes_in(@report(precinct), candidate) is not none }
}

pub spec fn Standings.total(self, candidate: CandidateId) -> Int {
  @rows.entry_list().sum(entry => Int(entry.value.report.votes_for(candidate) else 0))
}

pub spec fn Standings.precincts_listing(self, candidate: CandidateId) -> Int {
  @rows.entry_list().count(entry => entry.value.report.votes_for(candidate) is not none)
}

pub spec fn Standings.has_candidate_total(self, total: CandidateTotal) -> Bool {
  total.votes == @total(total.candidate)
    and total.precincts == @precincts_listing(total.candidate)
    and total.precincts > 0
}

pub spec fn Standings.all_votes(self) -> Int {
  @rows.entry_list().sum(entry => entry.value.report.total())
}

pub spec fn Standings.precincts_reporting(self) -> Int {
  @rows.entry_list().count(entry => entry.value.report.counts.size > 0)
}

// A place may pass from one candidate to another, but a row's share of it never changes. So the
// proofs follow each total by its place.
pub spec fn Standings.add_up_to(self, tally: Tally, place: Place) -> Bool {
  opaque

  tally.votes == @votes_at(place) and tally.precincts == @precincts_at(place)
}

spec fn tally_of(row: Row, place: Place) -> Tally {
  opaque

  if row.share_of(place) is some(votes) { Tally { votes, precincts: 1 } } else { Tally {} }
}

spec fn Standings.share_at(self, precinct: PrecinctId, place: Place) -> Tally {
  if @rows.get(u32(precinct)) is some(row) { tally_of(row, place) } else { Tally {} }
}

spec fn Standings.votes_at(self, place: Place) -> Int {
  @rows.entry_list().sum(entry => tally_of(entry.value, place).votes)
}

spec fn Standings.precincts_at(self, place: Place) -> Int {
  @rows.entry_list().sum(entry => tally_of(entry.value, place).precincts)
}

pub spec fn Standings.with_row(self, row: Row) -> Standings {
  spec replaced = @report(row.report.precinct) else Report.blank()

  claim result.all_votes() == @all_votes() + row.report.total() - replaced.total()
  claim result.precincts_reporting()
    == @precincts_reporting() + Int(row.report.counts.size > 0) - Int(replaced.counts.size > 0)

  claim every place: Place {
    result.votes_at(place)
      == @votes_at(place) + tally_of(row, place).votes - @share_at(row.report.precinct, place).votes
  }

  claim every place: Place {
    result.precincts_at(place)
      == @precincts_at(place)
        + tally_of(row, place).precincts
        - @share_at(row.report.precinct, place).precincts
  }

  Standings { rows: @rows.with_entry(u32(row.report.precinct), row) }
}

pub spec fn outcome_of(report: Report, standing: Report?) -> Outcome {
  current = standing else return :applied
  if report.revision > current.revision { return :applied }
  if report.revision < current.revision { return :stale }
  if report.counts == current.counts { :repeat } else { :conflict }
}

// The report that stands for a precinct once a batch has been judged, in order.
pub spec fn Standings.report_after(self, batch: [Report], precinct: PrecinctId) -> Report? {
  claim if @report(precinct) is some(was) {
    result is some(now) and (now == was or now.revision > was.revision)
  }

  claim every sent in batch {
    if sent.precinct == precinct { result is some(now) and now.revision >= sent.revision }
  }

  claim if result is some(now) {
    @report(precinct) == now or (batch.has(now) and now.precinct == precinct)
  }

  last = batch.last() else return @report(precinct)
  standing = @report_after(batch[..batch.size - 1], precinct)
  if last.precinct == precinct and outcome_of(last, standing) is :applied { last } else { standing }
}

// The precincts that each area has at one moment, in order.
pub spec data Borders {
  lists: SpecMap<AreaId, List<PrecinctId>> = SpecMap<AreaId, List<PrecinctId>>(),
}

pub spec fn Borders.with_definition(self, definition: AreaDefinition) -> Borders {
  if definition.precincts.is_empty() { return Borders { lists: @lists.without(definition.area) } }
  Borders { lists: @lists.with_entry(definition.area, definition.precincts) }
}

// Each definition gives its area the precincts that it has, or removes one that isn't there.
pub spec fn Borders.already_has(self, batch: [AreaDefinition]) -> Bool {
  every definition in batch {
    (@lists.get(definition.area) else []) == definition.precincts
  }
}

// An area's precincts once a batch of definitions has been made, in order.
pub spec fn Borders.list_after(self, batch: [AreaDefinition], area: AreaId) -> List<PrecinctId>? {
  last = batch.last() else return @lists.get(area)
  if last.area != area { return @list_after(batch[..batch.size - 1], area) }
  if last.precincts.is_empty() { none } else { last.precincts }
}

pub spec fn Standings.counts(self, precinct: PrecinctId) -> [Count] {
  if @report(precinct) is some(report) { report.counts } else { [] }
}

pub spec fn Standings.total_in(self, precincts: [PrecinctId], candidate: CandidateId) -> Int {
  precincts.sum(precinct => Int(votes_in(@report(precinct), candidate) else 0))
}

pub spec fn Standings.listing_in(self, precincts: [PrecinctId], candidate: CandidateId) -> Int {
  precincts.count(precinct => votes_in(@report(precinct), candidate) is not none)
}

pub spec fn Standings.has_total_in(self, precincts: [PrecinctId], total: CandidateTotal) -> Bool {
  total.votes == @total_in(precincts, total.candidate)
    and total.precincts == @listing_in(precincts, total.candidate)
    and total.precincts > 0
}

pub spec fn Standings.all_votes_in(self, precincts: [PrecinctId]) -> Int {
  precincts.sum(precinct => @counts(precinct).sum(count => Int(count.votes)))
}

pub spec fn Standings.reporting_in(self, precincts: [PrecinctId]) -> Int {
  precincts.count(precinct => @counts(precinct).size > 0)
}

pub spec fn Standings.has_summary_in(self, precincts: [PrecinctId], summary: AreaSummary) -> Bool {
  summary.votes == @all_votes_in(precincts)
    and summary.precincts_reporting == @reporting_in(precincts)
    and summary.precincts == precincts.size
}

// An area has the same summary and candidate totals at two moments, with the list that it had at
// each.
pub spec fn Standings.has_same_sums(
  self,
  own: [PrecinctId],
  other: Standings,
  others: [PrecinctId],
) -> Bool {
  own.size == others.size
    and @all_votes_in(own) == other.all_votes_in(others)
    and @reporting_in(own) == other.reporting_in(others)
    and every candidate: CandidateId {
      @total_in(own, candidate) == other.total_in(others, candidate)
        and @listing_in(own, candidate) == other.listing_in(others, candidate)
    }
}

// The two may differ only in one precinct's report.
pub spec fn Standings.has_others_of(self, other: Standings, changed: PrecinctId) -> Bool {
  every precinct: PrecinctId {
    precinct == changed or identical(@report(precinct), other.report(precinct))
  }
}

// All that a snapshot's answers depend on.
pub spec data Contents { standings: Standings, borders: Borders }
