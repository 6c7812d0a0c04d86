fn count(candidate: CandidateId, votes: u32) -> Count { Count { candidate, votes } }

test "a report lists its counts in order of candidate" {
  report = Report.new(7, 1, [count(30, 5), count(0xffff_ffff, 1), count(0, 9)])
  expect report.counts == [count(0, 9), count(30, 5), count(0xffff_ffff, 1)]
}

test "a report may have no counts" { expect Report.new(7, 1, []).counts.is_empty() }

test "a candidate can't be listed twice, even with the same votes" {
  repeat = RepeatedCandidate { precinct: 7, candidate: 2 }
  expect Report.new(7, 1, [count(2, 5), count(1, 9), count(2, each(5, 6))]) fails repeat
  expect "{repeat}" == "precinct 7 lists candidate 2 more than once"
}
