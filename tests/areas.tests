import returns { AreaDefinition, AreaId, AreaSummary, CandidateId, CandidateTotal, NotOpen }
import returns { PrecinctId, PrecinctStatus, Results, Snapshot }
import ./helpers { report }

fn define(edit results: Results, lists: [(AreaId, List<PrecinctId>)]) {
  results.define_areas(lists.map(((area, precincts)) => AreaDefinition.new(area, precincts)))
}

fn summary(area: AreaId, votes: Int, precincts_reporting: Int, precincts: Int) -> AreaSummary {
  AreaSummary { area, votes, precincts_reporting, precincts }
}

// Each triple is a candidate, their votes and how many precincts list them.
fn totals(triples: [(CandidateId, Int, Int)]) -> List<CandidateTotal> {
  triples.map(((candidate, votes, precincts)) => CandidateTotal { candidate, votes, precincts })
}

fn statuses(pairs: [(PrecinctId, Bool)]) -> List<PrecinctStatus> {
  pairs.map(((precinct, is_reporting)) => PrecinctStatus { precinct, is_reporting })
}

// A short night, with a snapshot after each of its five steps.
type Night { results: Results, a: Snapshot, b: Snapshot, c: Snapshot, d: Snapshot, e: Snapshot }

fn short_night() -> Night {
  var results = Results.new(1)
  define(edit results, [(10, [1, 2, 3]), (20, [4]), (99, [1, 2, 3, 4])])
  first = report(1, 1, [(1, 100), (2, 50)])
  _ = results.apply([first, report(2, 1, [(1, 30), (2, 70), (3, 0)]), report(5, 1, [(1, 7)])])
  a = results.open()

  define(edit results, [(10, [1, 3]), (20, [4, 2])])
  b = results.open()
  expect results.changes(a, b).is_empty() and results.old_version_count() == 0

  corrections = [report(1, 2, [(1, 90), (2, 50)]), report(2, 2, [(1, 40), (2, 70), (3, 0)]), first]
  expect results.apply(corrections) == [:applied, :applied, :stale]
  c = results.open()

  _ = results.apply([report(2, 3, [])])
  d = results.open()

  define(edit results, [(20, []), (30, [1]), (30, [5]), (10, [3, 1])])
  e = results.open()
  Night { results, a, b, c, d, e }
}

fn expect_first_answers(results: Results, a: Snapshot) {
  expect results.area_summary(a, 10) == summary(10, 250, 2, 3)
  expect results.area_summary(a, 20) == summary(20, 0, 0, 1)
  expect results.area_summary(a, 99) == summary(99, 250, 2, 4)
  expect results.summary(a).votes == 257
  expect results.area_candidate_totals(a, 10) == totals([(1, 130, 2), (2, 120, 2), (3, 0, 1)])
  expect results.area_total(a, 10, 1) == 130 and results.area_total(a, 10, 3) == 0
  expect results.area_candidate_totals(a, 20) == totals([]) and results.area_total(a, 20, 1) == 0
  expect results.area_summary(a, 7) is none and results.area_total(a, 7, 1) is none
  expect results.area_candidate_totals(a, 7) is none and results.area_precincts(a, 7) is none
  expect results.area_precincts(a, 10) == statuses([(1, true), (2, true), (3, false)])
  expect results.area_summaries(a)
    == [summary(10, 250, 2, 3), summary(20, 0, 0, 1), summary(99, 250, 2, 4)]
}

test "overlapping areas each add up their own precincts, whatever happens later" {
  Night { results, a, .. } = short_night()
  expect_first_answers(results, a)
}

test "a precinct that moves takes its counts with it" {
  Night { results, b, .. } = short_night()
  expect results.area_summary(b, 10) == summary(10, 150, 1, 2)
  expect results.area_summary(b, 20) == summary(20, 100, 1, 2)
  expect results.area_precincts(b, 20) == statuses([(2, true), (4, false)])
}

test "areas follow corrections, and not a stale report" {
  Night { results, c, .. } = short_night()
  expect results.area_summary(c, 10)?.votes == 140 and results.area_summary(c, 20)?.votes == 110
  expect results.area_summary(c, 99)?.votes == 250
}

test "a precinct that withdraws its counts stops reporting in its areas" {
  Night { results, d, .. } = short_night()
  expect results.area_summary(d, 20) == summary(20, 0, 0, 2)
  expect results.area_candidate_totals(d, 20) == totals([])
  expect results.area_precincts(d, 20) == statuses([(2, false), (4, false)])
  expect results.area_summary(d, 99) == summary(99, 140, 1, 4)
  expect results.area_candidate_totals(d, 99) == totals([(1, 90, 1), (2, 50, 1)])
}

test "an empty definition removes its area, and the later of two stands" {
  Night { results, d, e, .. } = short_night()
  expect results.area_summary(e, 20) is none and results.area_summary(e, 30) == summary(30, 7, 1, 1)
  expect results.area_summaries(e).map(listed => listed.area) == [10, 30, 99]
  expect results.area_summary(d, 20) is not none and results.area_summary(d, 30) is none
}

test "the changed areas are just those that look different, in either order" {
  Night { results, a, b, c, d, e } = short_night()
  expect results.changed_areas(a, b) == [10, 20] and results.changed_areas(b, a) == [10, 20]
  expect results.changed_areas(b, c) == [10, 20]  // The corrections cancel out in area 99.
  expect results.changed_areas(c, d) == [20, 99]
  expect results.changed_areas(d, e) == [20, 30]  // Area 10 was given the list that it had.
  expect results.changed_areas(e, e).is_empty()
}

test "votes that move between candidates change an area, and a swap of silent precincts doesn't" {
  var results = Results.new(1)
  define(edit results, [(1, [1]), (2, [2])])
  _ = results.apply([report(1, 1, [(1, 9), (2, 1)])])
  before = results.open()
  _ = results.apply([report(1, 2, [(1, 1), (2, 9)])])
  define(edit results, [(2, [3]), (3, [1]), (3, []), (4, [])])
  after = results.open()
  expect results.changed_areas(before, after) == [1]
}

test "every read of areas fails with a closed snapshot, and the others stay as they were" {
  var night = short_night()
  night.results.close(night.b)
  Night { results, a, b, .. } = night
  area: AreaId = each(10, 7)
  expect results.area_summary(b, area) fails NotOpen {}
  expect results.area_total(b, area, 1) fails NotOpen {}
  expect results.area_candidate_totals(b, area) fails NotOpen {}
  expect results.area_precincts(b, area) fails NotOpen {}
  expect results.area_summaries(b) fails NotOpen {}
  expect results.changed_areas(a, b) fails NotOpen {}
  expect results.changed_areas(b, a) fails NotOpen {}
  expect_first_answers(results, a)
}

test "the largest ids and counts fit, and reports that already stand are counted" {
  var results = Results.new(1)
  most: u32 = 0xffff_ffff
  _ = results.apply([report(0, 1, [(0, most)]), report(0xffff_ffff, 1, [(0, most)])])
  f = results.open()
  define(edit results, [(0xffff_ffff, [0, 0xffff_ffff])])
  g = results.open()
  expect results.area_summary(g, 0xffff_ffff) == summary(0xffff_ffff, 8_589_934_590, 2, 2)
  expect results.area_summary(f, 0xffff_ffff) is none and results.area_summaries(f).is_empty()
  expect results.changed_areas(g, f) == [0xffff_ffff]
}

test "a definition that changes nothing still begins a moment, and its area follows later reports" {
  var results = Results.new(1)
  define(edit results, [(10, [1, 2, 3])])
  _ = results.apply([report(1, 1, [(1, 100)]), report(2, 1, [(1, 30)])])
  a = results.open()
  define(edit results, [(10, [1]), (10, [3, 2, 1])])
  b = results.open()
  define(edit results, [(10, [1, 2, 3])])
  _ = results.apply([report(3, 1, [(1, 8)])])
  c = results.open()
  define(edit results, [(10, [1, 2, 4])])
  d = results.open()

  expect [a, b, c, d].map(snapshot => results.moment(snapshot)) == [2, 3, 5, 6]
  expect results.changed_areas(a, b).is_empty()
  expect results.area_summary(c, 10) == summary(10, 138, 3, 3)
  for snapshot in [a, b, d] {
    expect results.area_summary(snapshot, 10) == summary(10, 130, 2, 3)
  }

  for snapshot in [a, b, c] {
    expect results.area_precincts(snapshot, 10)
      == statuses([(1, true), (2, true), (3, snapshot == c)])
  }

  expect results.area_precincts(d, 10) == statuses([(1, true), (2, true), (4, false)])
}
