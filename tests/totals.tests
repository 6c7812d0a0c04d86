import returns { CandidateTotal, PrecinctTotal, Results, Summary }
import ./helpers { report }

test "totals follow a correction, but not in an earlier snapshot" {
  var results = Results.new(1)
  _ = results.apply([report(8, 1, [(1, 100), (2, 50)]), report(7, 1, [(1, 10), (3, 5)])])
  before = results.open()
  _ = results.apply([report(7, 2, [(1, 4), (2, 11)])])
  after = results.open()

  expect results.total(before, 1) == 110 and results.total(before, 3) == 5
  expect results.total(after, 1) == 104 and results.total(after, 3) == 0
  expect results.summary(before) == Summary { votes: 165, precincts_reporting: 2 }
  expect results.candidate_totals(before).size == 3

  expect results.candidate_totals(after) == [
    CandidateTotal { candidate: 1, votes: 104, precincts: 2 },
    CandidateTotal { candidate: 2, votes: 61, precincts: 2 },
  ]

  expect results.precinct_totals(after) == [
    PrecinctTotal { precinct: 7, revision: 2, votes: 15 },
    PrecinctTotal { precinct: 8, revision: 1, votes: 150 },
  ]
}

test "a precinct with no votes is reporting, and one that withdraws its counts isn't" {
  var results = Results.new(1)
  _ = results.apply([report(7, 1, [(1, 0)]), report(8, 1, [(2, 9)]), report(8, 2, [])])
  now = results.open()
  expect results.summary(now) == Summary { votes: 0, precincts_reporting: 1 }
  expect results.candidate_totals(now) == [CandidateTotal { candidate: 1, votes: 0, precincts: 1 }]
}

test "a total can be larger than any count" {
  var results = Results.new(1)
  most: u32 = 0xffff_ffff
  _ = results.apply([report(7, 1, [(1, most), (2, most)]), report(8, 1, [(1, most)])])
  now = results.open()
  expect results.total(now, 1) == 8_589_934_590 and results.summary(now).votes == 12_884_901_885
}

test "totals that change and change back are the same in two snapshots, whose reports differ" {
  var results = Results.new(1)
  _ = results.apply([report(7, 1, [(1, 10)])])
  a = results.open()
  _ = results.apply([report(7, 2, [(1, 10), (2, 5)])])
  _ = results.apply([report(7, 3, [(1, 10)])])
  b = results.open()
  _ = results.apply([report(7, 4, [(1, 11)])])

  only = CandidateTotal { candidate: 1, votes: 10, precincts: 1 }
  expect results.candidate_totals(a) == [only] and results.candidate_totals(b) == [only]
  expect results.precinct_totals(a) == [PrecinctTotal { precinct: 7, revision: 1, votes: 10 }]
  expect results.precinct_totals(b) == [PrecinctTotal { precinct: 7, revision: 3, votes: 10 }]
  expect results.old_version_count() == 2

  results.close(a)
  expect results.old_version_count() == 1 and results.candidate_totals(b) == [only]
}
