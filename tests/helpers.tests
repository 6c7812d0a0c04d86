import returns { CandidateId, Count, PrecinctId, Report }

// Each pair is a candidate and their votes.
pub fn report(precinct: PrecinctId, revision: Int, pairs: [(CandidateId, u32)]) -> Report {
  Report.new(precinct, revision, pairs.map(((candidate, votes)) => Count { candidate, votes }))
}
