fn count(candidate: CandidateId, votes: u32) -> Count { Count { candidate, votes } }

test "a report lists its counts in order of candidate" {
  report = Report.new(7, 1, [count(30, 5), count(0xffff_ffff, 1), count(0, 9)])
  expect report.counts == [count(0, 9), count(30, 5), count(0xffff_ffff, 1)]
}

test "a report may have no counts" { expect Report.new(7, 1, []).counts.is_empty() }

test "a candidate can't be listed twice, even with the same votes" {
  repeat = RepeatedCandidate { precinct: 7, candidate: 2 }
  expect Report.new(7, 1, [count(2, 5), count(1, 9), count(2, each(5, 6))]) fails repeat
  expect "{repeat}" == "precinct 7 lists candidate 2 more than once"
}

test "a lineup finds its own candidates and no others, and makes its report again" {
  size = each(0, 1, lineup_capacity)
  first: u32 = each(0, 5)
  report = Report.new(7, 1, List.filled_by(size, i => count(CandidateId(first + u32(i)), 9)))
  lineup = Lineup.of(report) else panic("it's short enough")
  expect lineup.report(7, 1, [9; lineup_capacity]) == report
  for id in 0..u32(30) {
    expect lineup.position_of(CandidateId(id))
      == report.counts.find_where(count => count.candidate == CandidateId(id))
  }
}

test "a long report has no lineup" {
  counts = List.filled_by(lineup_capacity + 1, i => count(CandidateId(i), 9))
  expect Lineup.of(Report.new(7, 1, counts)) is none
}
