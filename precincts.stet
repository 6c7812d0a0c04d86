// Each precinct's report, with the newest one in its hash slot and older ones in a side array. A
// whole report is one version, so reading any of it takes one cache miss, and it can't be torn.
//
// Every change to a count is also made to the Tallies and the Atlas that are passed in.
//
// This file has the types and the helpers that several jobs share. Each job has a part in
// precincts/.

part precincts/applying, precincts/storing, precincts/tallying, precincts/reclaiming
part precincts/reading, precincts/changes, precincts/comparing, proofs/precincts

import sorted/numbers { sort_u64s }
import ./areas { Area, area_counts_one_more }
import ./atlas { Atlas, areas_follow_report }
import ./ballots { Ballots, ballot_has_places, ballot_is_in_use, place_has_user }
import ./definitions { AreaDefinition }
import ./flat_table { FlatTable }
import ./history { Epoch, History, Kept, Link, held_value_is_seen, seen_value_is_held, unwritten }
import ./ordered_ids {
  OrderedIds, has_no_key_twice, high_half, keys_decide_order, low_half, pair, pairs_sort_by_halves,
  sorted_keys_ascend, times_listed,
}
import ./reports { CandidateId, Count, Outcome, PrecinctId, Report, ReportId }
import ./rows { Row, Spill, each_bit }
import ./standings { Standings, outcome_of, votes_in }
import ./tallies { Place, Tallies, Tally }

pub data PrecinctTotal { precinct: PrecinctId, revision: Int, votes: Int }

pub spec fn is_total_of(total: PrecinctTotal, standing: Report?) -> Bool {
  standing is some(report) and total.revision == report.revision and total.votes == report.total()
}

// A precinct is reporting if its report has at least one count.
pub data Summary { votes: Int, precincts_reporting: Int }

const blank_summary = Summary { votes: 0, precincts_reporting: 0 }

pub spec fn is_summary_of(summary: Summary, standings: Standings) -> Bool {
  summary.votes == standings.all_votes()
    and summary.precincts_reporting == standings.precincts_reporting()
}

pub data PrecinctStatus { precinct: PrecinctId, is_reporting: Bool }

// A count is none on the side where the precinct's report doesn't list the candidate.
pub data Change { precinct: PrecinctId, candidate: CandidateId, before: u32?, after: u32? }

// A slot is never removed, since its revision is what keeps older reports out. Each row, in a slot
// or in the history, owns a use of its ballot and any spilled votes.
pub type Precincts {
  newest: FlatTable<Row>,
  pub readonly history: History<Row> = History.new(),
  ballots: Ballots,
  pub readonly spill: Spill = Spill.new(),
  order: OrderedIds = OrderedIds.new(),
  pub readonly old_version_count: Int = 0,
  pub readonly summary: Summary = blank_summary,
  pub readonly standings: ProofOnly<Standings> = proof_only(Standings {}),
  rows: ProofOnly<SpecMap<ReportId, Row>> = proof_only(SpecMap<ReportId, Row>()),
}
  claim @newest.is_valid()
  claim every key: u32 {
    if @newest.slot_of(key) is some(slot) {
      @history.is_head(slot)
    } else {
      @history.newest(key) is none
    }
  }
  claim every key: u32 { identical(@history.newest(key), @standings.rows.get(key)) }
  claim is_order_of(@order, @newest.positions)
  claim are_whole(@rows, @ballots, @spill)
  claim every key: u32 {
    if @history.newest(key) is some(row) { @owns(row) and u32(row.report.precinct) == key }
  }
  // A report in the side array is older than the one in its slot, and is there only once.
  claim every link: Link {
    if @history.stored_at(link) is some((key, row)) {
      @owns(row)
        and u32(row.report.precinct) == key
        and @history.newest(key) is some(newest)
        and row.report.revision < newest.report.revision
    }
  }
  claim every link: Link {
    every other: Link {
      if @history.stored_at(link) is some((_, a)) and @history.stored_at(other) is some((_, b)) {
        link == other or a.report.id() != b.report.id()
      }
    }
  }
  claim every method except [pin, unpin, renumber] { @history.has_identical_pins(old @history) }
  claim every method except [unpin, discard, unlink] { @history.unseen == old @history.unseen }

spec fn Precincts.is_backed_by(self, tallies: Tallies) -> Bool { are_backed(@ballots, tallies) }

// Every row that has left the table has been dropped.
spec fn Precincts.has_no_lost_rows(self) -> Bool {
  every id: ReportId {
    if @rows.get(id) is not none { is_held(@history, id) }
  }
}

// The epoch is pinned, and sees these reports.
pub spec fn Precincts.shows(self, epoch: Epoch, standings: Standings) -> Bool {
  @history.is_pinned(epoch) and every key: u32 {
    identical(@history.value_in(epoch, key), standings.rows.get(key))
  }
}

pub spec fn Precincts.report_in(self, epoch: Epoch, precinct: PrecinctId) -> Report? {
  if @history.value_in(epoch, u32(precinct)) is some(row) { some(row.report) } else { none }
}

// What holds between calls.
pub spec fn Precincts.agrees_with(self, tallies: Tallies) -> Bool {
  @is_backed_by(tallies)
    and @is_tidy()
    and are_totals_of(tallies, @standings)
    and is_summary_of(@summary, @standings)
}

// No row is left that's neither a precinct's newest nor needed by a pin.
pub spec fn Precincts.is_tidy(self) -> Bool { @history.unseen.is_empty() and @has_no_lost_rows() }

pub fn Precincts.new(seed: u64) -> Precincts {
  claim every tallies: Tallies {
    if tallies.is_new() { result.agrees_with(tallies) }
  }

  claim every epoch: Epoch { not result.history.is_pinned(epoch) }
  claim every precinct: PrecinctId { result.standings.report(precinct) is none }

  Precincts { newest: FlatTable.new(Row.blank(), seed), ballots: Ballots.new(seed) }
}

inline fn Precincts.prefetch(self, key: u32) { @newest.slots.prefetch(@newest.guess(key)) }

inline fn Precincts.candidates(self, row: Row) -> [CandidateId] {
  claim if @owns(row) { result == row.report.candidates() and are_ascending(result) }

  @ballots.candidates(row.ballot)
}

fn Precincts.counts(self, row: Row) -> List<Count> {
  proved require is_whole(row, @ballots, @spill) and @ballots.is_valid()
  claim result == row.report.counts

  candidates = @ballots.candidates(row.ballot)
  List.filled_by(candidates.size, i => {
    Count { candidate: candidates[i], votes: @spill.votes_at(row, i) }
  })
}
