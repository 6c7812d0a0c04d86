fn counts(pairs: [(CandidateId, u32)]) -> List<Count> {
  pairs.map(((candidate, votes)) => Count { candidate, votes })
}

fn area_of_two_reports() -> Area {
  var area = Area.new(AreaDefinition.new(10, [1, 2, 3]))
  area.recount([], counts([(1, 100), (2, 50)]))
  area.recount([], counts([(1, 30), (2, 70), (3, 0)]))
  area
}

test "an area adds up its precincts' counts, even those of zero" {
  area = area_of_two_reports()
  expect area.summary == AreaSummary { area: 10, votes: 250, precincts_reporting: 2, precincts: 3 }
  expect area.total(1) == 130 and area.total(4) == 0
  expect area.candidate_totals() == [
    CandidateTotal { candidate: 1, votes: 130, precincts: 2 },
    CandidateTotal { candidate: 2, votes: 120, precincts: 2 },
    CandidateTotal { candidate: 3, votes: 0, precincts: 1 },
  ]
}

test "a correction can change, add, drop and shift candidates" {
  var area = area_of_two_reports()
  area.recount(counts([(1, 30), (2, 70), (3, 0)]), counts([(0, 5), (2, 71)]))
  area.recount(counts([(1, 100), (2, 50)]), counts([(2, 50)]))
  expect area.summary == AreaSummary { area: 10, votes: 126, precincts_reporting: 2, precincts: 3 }
  expect area.candidate_totals() == [
    CandidateTotal { candidate: 0, votes: 5, precincts: 1 },
    CandidateTotal { candidate: 2, votes: 121, precincts: 2 },
  ]
}

test "withdrawn counts leave nothing behind" {
  var area = area_of_two_reports()
  area.recount(counts([(1, 100), (2, 50)]), [])
  area.recount(counts([(1, 30), (2, 70), (3, 0)]), [])
  expect area.summary == AreaSummary { area: 10, votes: 0, precincts_reporting: 0, precincts: 3 }
  expect area.totals.is_empty()
}

fn area_of_one_report(precinct: PrecinctId, pairs: [(CandidateId, u32)]) -> Area {
  var area = Area.new(AreaDefinition.new(10, [precinct]))
  area.recount([], counts(pairs))
  area
}

test "areas can have the same figures without the same list" {
  area = area_of_one_report(1, [(1, 40)])
  precinct: PrecinctId = each(1, 2)
  other = area_of_one_report(precinct, [(1, 40)])
  expect area.has_same_figures(other)
  expect area.has_same_figures_and_list(other) == (precinct == 1)
}

test "a candidate with no votes is part of the figures, at either end of either area's totals" {
  area = area_of_one_report(1, [(1, 40)])
  other = area_of_one_report(1, [(1, 40), (each(0, 2), 0)])
  expect not area.has_same_figures(other) and not other.has_same_figures(area)
  expect not area.has_same_figures_and_list(other)
}
