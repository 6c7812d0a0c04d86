// What a precinct sends, and what can become of it.

pub type PrecinctId = distinct u32
pub type CandidateId = distinct u32

pub data Count { candidate: CandidateId, votes: u32 }

// All of one precinct's counts. A correction is a whole new report with a higher revision.
pub type Report {
  pub readonly precinct: PrecinctId,
  pub readonly revision: Int,
  pub readonly counts: List<Count>,
}
  // The counts are in order of candidate, and nobody is counted twice.
  claim every i in 1..@counts.size { @counts[i - 1].candidate < @counts[i].candidate }

Report is Equal

pub data RepeatedCandidate { precinct: PrecinctId, candidate: CandidateId }

RepeatedCandidate is Shown {
  fn text(self) -> Text {
    "precinct {@precinct} lists candidate {@candidate} more than once"
  }
}

// Takes the counts in any order. A repeated candidate is refused, since there's no telling whether
// the second count adds to the first or replaces it.
pub fn Report.new(precinct: PrecinctId, revision: Int, take counts: List<Count>) -> Report
    fails RepeatedCandidate {
  claim succeeds == has_no_repeats(old counts)
  claim if succeeds { result.precinct == precinct and result.revision == revision }
  claim if succeeds { is_permutation(result.counts, old counts) }

  counts.sort_by_int(count => Int(count.candidate))
  for i in 1..counts.size {
    candidate = counts[i].candidate
    if candidate == counts[i - 1].candidate { fail RepeatedCandidate { precinct, candidate } }
  }

  Report { precinct, revision, counts }
}

spec fn has_no_repeats(counts: [Count]) -> Bool {
  every i in 0..counts.size {
    every j in 0..i { counts[i].candidate != counts[j].candidate }
  }
}

// What became of a report. Only one that's `applied` changes anything.
pub type Outcome =
  | applied
  | stale     // The precinct already has a higher revision.
  | repeat    // It already has this very report.
  | conflict  // It already has this revision, but with other counts.
