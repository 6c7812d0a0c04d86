// What a precinct sends, and what can become of it.

pub type PrecinctId = distinct u32
pub type CandidateId = distinct u32

pub data Count { candidate: CandidateId, votes: u32 }

// All of one precinct's counts. A correction is a whole new report with a higher revision.
pub type Report {
  pub readonly precinct: PrecinctId,
  pub readonly revision: Int,
  pub readonly counts: List<Count>,
}
  // The counts are in order of candidate, and nobody is counted twice.
  claim every i in 1..@counts.size { @counts[i - 1].candidate < @counts[i].candidate }

Report is Equal

// No two reports that a table has applied have the same one.
pub data ReportId { precinct: PrecinctId, revision: Int }

internal spec fn Report.id(self) -> ReportId {
  ReportId { precinct: @precinct, revision: @revision }
}

pub spec fn Report.blank() -> Report { Report { precinct: 0, revision: 0, counts: [] } }

pub spec fn Report.candidates(self) -> [CandidateId] { @counts.map(count => count.candidate) }

pub spec fn Report.votes_for(self, candidate: CandidateId) -> u32? {
  opaque

  claim every count in @counts { count.candidate != candidate or result == count.votes }
  claim result is none or any count in @counts { count.candidate == candidate }

  @counts.first_where(count => count.candidate == candidate)?.votes
}

pub spec fn Report.total(self) -> Int { @counts.sum(count => Int(count.votes)) }

pub data RepeatedCandidate { precinct: PrecinctId, candidate: CandidateId }

RepeatedCandidate is Shown {
  fn text(self) -> Text {
    "precinct {@precinct} lists candidate {@candidate} more than once"
  }
}

// Takes the counts in any order. A repeated candidate is refused, since there's no telling whether
// the second count adds to the first or replaces it.
pub fn Report.new(precinct: PrecinctId, revision: Int, take counts: List<Count>) -> Report
    fails RepeatedCandidate {
  claim succeeds == has_no_repeats(old counts)
  claim if succeeds { result.precinct == precinct and result.revision == revision }
  claim if succeeds { is_permutation(result.counts, old counts) }
  claim if succeeds and is_ascending(old counts) { result.counts == old counts }

  if is_ascending(counts) { return Report { precinct, revision, counts } }

  counts.sort_by_int(count => Int(count.candidate))
  for i in 1..counts.size {
    candidate = counts[i].candidate
    if candidate == counts[i - 1].candidate { fail RepeatedCandidate { precinct, candidate } }
  }

  Report { precinct, revision, counts }
}

fn is_ascending(counts: [Count]) -> Bool {
  for i in 1..counts.size {
    if counts[i - 1].candidate >= counts[i].candidate { return false }
  }

  true
}

spec fn has_no_repeats(counts: [Count]) -> Bool {
  every i in 0..counts.size {
    every j in 0..i { counts[i].candidate != counts[j].candidate }
  }
}

// As many 16-bit counts as fit in a cache line, beside the rest of a precinct's slot.
pub const lineup_capacity = 20

pub type LineupSize = Int where 0 <= it <= lineup_capacity

// The candidates of a short report. It remembers that they're in order, so the report can be put
// together again without a check.
pub type Lineup {
  pub readonly size: LineupSize = 0,
  pub readonly candidates: [CandidateId; lineup_capacity] = [0; lineup_capacity],
}
  claim every i in 1..@size { @candidates[i - 1] < @candidates[i] }

pub spec fn Lineup.listed(self) -> [CandidateId] { @candidates[..@size] }

pub fn Lineup.empty() -> Lineup { Lineup {} }

// Returns none if the report is too long.
pub fn Lineup.of(report: Report) -> Lineup? {
  claim if result is some(lineup) { lineup.listed() == report.candidates() }

  size = try LineupSize.of(report.counts.size)
  var candidates = [CandidateId(0); lineup_capacity]
  for i in 0..size { candidates[i] = report.counts[i].candidate }
  Lineup { size, candidates }
}

pub inline fn Lineup.position_of(self, candidate: CandidateId) -> Int? {
  claim if result is some(at) {
    @listed().get(at) == candidate
  } else {
    not @listed().has(candidate)
  }

  var matches: u32 = 0
  for i in 0..lineup_capacity {
    matches |= if @candidates[i] == candidate { u32(1) << i } else { 0 }
  }

  first = matches.trailing_zeros()
  if first < @size { first } else { none }
}

pub inline fn Lineup.report(
  self,
  precinct: PrecinctId,
  revision: Int,
  votes: [u16; lineup_capacity],
) -> Report {
  claim result.precinct == precinct and result.revision == revision and result.counts.size == @size
  claim every i in 0..@size {
    result.counts[i] == Count { candidate: @candidates[i], votes: votes[i] }
  }

  // Filling the whole capacity takes no branch on the size, which is still on its way from memory.
  var counts = List.filled(lineup_capacity, Count { candidate: 0, votes: 0 })
  for i, edit count in counts { count = Count { candidate: @candidates[i], votes: votes[i] } }
  counts.truncate(@size)
  Report { precinct, revision, counts }
}

// What became of a report. Only one that's `applied` changes anything.
pub type Outcome =
  | applied
  | stale     // The precinct already has a higher revision.
  | repeat    // It already has this very report.
  | conflict  // It already has this revision, but with other counts.
