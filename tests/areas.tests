import returns { AreaDefinition, AreaId, AreaSummary, CandidateId, CandidateTotal, Change }
import returns { MomentUnavailable, NotOpen, PrecinctId, PrecinctStatus, Results, Snapshot }
import ./helpers { report }

fn define(edit results: Results, lists: [(AreaId, List<PrecinctId>)]) {
  results.define_areas(lists.map(((area, precincts)) => AreaDefinition.new(area, precincts)))
}

fn summary(area: AreaId, votes: Int, precincts_reporting: Int, precincts: Int) -> AreaSummary {
  AreaSummary { area, votes, precincts_reporting, precincts }
}

// Each triple is a candidate, their votes and how many precincts list them.
fn totals(triples: [(CandidateId, Int, Int)]) -> List<CandidateTotal> {
  triples.map(((candidate, votes, precincts)) => CandidateTotal { candidate, votes, precincts })
}

fn statuses(pairs: [(PrecinctId, Bool)]) -> List<PrecinctStatus> {
  pairs.map(((precinct, is_reporting)) => PrecinctStatus { precinct, is_reporting })
}

// A short night, with a snapshot after each of its five steps.
type Night { results: Results, a: Snapshot, b: Snapshot, c: Snapshot, d: Snapshot, e: Snapshot }

fn short_night() -> Night {
  var results = Results.new(1)
  define(edit results, [(10, [1, 2, 3]), (20, [4]), (99, [1, 2, 3, 4])])
  first = report(1, 1, [(1, 100), (2, 50)])
  _ = results.apply([first, report(2, 1, [(1, 30), (2, 70), (3, 0)]), report(5, 1, [(1, 7)])])
  a = results.open()

  define(edit results, [(10, [1, 3]), (20, [4, 2])])
  b = results.open()
  expect results.changes(a, b).is_empty() and results.old_version_count() == 0

  corrections = [report(1, 2, [(1, 90), (2, 50)]), report(2, 2, [(1, 40), (2, 70), (3, 0)]), first]
  expect results.apply(corrections) == [:applied, :applied, :stale]
  c = results.open()

  _ = results.apply([report(2, 3, [])])
  d = results.open()

  define(edit results, [(20, []), (30, [1]), (30, [5]), (10, [3, 1])])
  e = results.open()
  Night { results, a, b, c, d, e }
}

fn expect_first_answers(results: Results, a: Snapshot) {
  expect results.area_summary(a, 10) == summary(10, 250, 2, 3)
  expect results.area_summary(a, 20) == summary(20, 0, 0, 1)
  expect results.area_summary(a, 99) == summary(99, 250, 2, 4)
  expect results.summary(a).votes == 257
  expect results.area_candidate_totals(a, 10) == totals([(1, 130, 2), (2, 120, 2), (3, 0, 1)])
  expect results.area_total(a, 10, 1) == 130 and results.area_total(a, 10, 3) == 0
  expect results.area_candidate_totals(a, 20) == totals([]) and results.area_total(a, 20, 1) == 0
  expect results.area_summary(a, 7) is none and results.area_total(a, 7, 1) is none
  expect results.area_candidate_totals(a, 7) is none and results.area_precincts(a, 7) is none
  expect results.area_precincts(a, 10) == statuses([(1, true), (2, true), (3, false)])
  expect results.area_summaries(a)
    == [summary(10, 250, 2, 3), summary(20, 0, 0, 1), summary(99, 250, 2, 4)]
}

test "overlapping areas each add up their own precincts, whatever happens later" {
  Night { results, a, .. } = short_night()
  expect_first_answers(results, a)
}

test "a precinct that moves takes its counts with it" {
  Night { results, b, .. } = short_night()
  expect results.area_summary(b, 10) == summary(10, 150, 1, 2)
  expect results.area_summary(b, 20) == summary(20, 100, 1, 2)
  expect results.area_precincts(b, 20) == statuses([(2, true), (4, false)])
}

test "areas follow corrections, and not a stale report" {
  Night { results, c, .. } = short_night()
  expect results.area_summary(c, 10)?.votes == 140 and results.area_summary(c, 20)?.votes == 110
  expect results.area_summary(c, 99)?.votes == 250
}

test "a precinct that withdraws its counts stops reporting in its areas" {
  Night { results, d, .. } = short_night()
  expect results.area_summary(d, 20) == summary(20, 0, 0, 2)
  expect results.area_candidate_totals(d, 20) == totals([])
  expect results.area_precincts(d, 20) == statuses([(2, false), (4, false)])
  expect results.area_summary(d, 99) == summary(99, 140, 1, 4)
  expect results.area_candidate_totals(d, 99) == totals([(1, 90, 1), (2, 50, 1)])
}

test "an empty definition removes its area, and the later of two stands" {
  Night { results, d, e, .. } = short_night()
  expect results.area_summary(e, 20) is none and results.area_summary(e, 30) == summary(30, 7, 1, 1)
  expect results.area_summaries(e).map(listed => listed.area) == [10, 30, 99]
  expect results.area_summary(d, 20) is not none and results.area_summary(d, 30) is none
}

test "the changed areas are just those that look different, in either order" {
  Night { results, a, b, c, d, e } = short_night()
  expect results.changed_areas(a, b) == [10, 20] and results.changed_areas(b, a) == [10, 20]
  expect results.changed_areas(b, c) == [10, 20]  // The corrections cancel out in area 99.
  expect results.changed_areas(c, d) == [20, 99]
  expect results.changed_areas(d, e) == [20, 30]  // Area 10 was given the list that it had.
  expect results.changed_areas(e, e).is_empty()
}

test "votes that move between candidates change an area, and a swap of silent precincts doesn't" {
  var results = Results.new(1)
  define(edit results, [(1, [1]), (2, [2])])
  _ = results.apply([report(1, 1, [(1, 9), (2, 1)])])
  before = results.open()
  _ = results.apply([report(1, 2, [(1, 1), (2, 9)])])
  define(edit results, [(2, [3]), (3, [1]), (3, []), (4, [])])
  after = results.open()
  expect results.changed_areas(before, after) == [1]
}

fn expect_refused(results: Results, area: AreaId, good: Snapshot, bad: Snapshot) {
  expect results.area_summary(bad, area) fails NotOpen {}
  expect results.area_total(bad, area, 1) fails NotOpen {}
  expect results.area_candidate_totals(bad, area) fails NotOpen {}
  expect results.area_precincts(bad, area) fails NotOpen {}
  expect results.area_summaries(bad) fails NotOpen {}
  expect results.changed_areas(good, bad) fails NotOpen {}
  expect results.changed_areas(bad, good) fails NotOpen {}
}

test "every read of areas fails with a closed snapshot, and the others stay as they were" {
  var night = short_night()
  night.results.close(night.b)
  Night { results, a, b, .. } = night
  expect_refused(results, each(10, 7), good: a, bad: b)
  expect_first_answers(results, a)
}

test "the largest ids and counts fit, and reports that already stand are counted" {
  var results = Results.new(1)
  most: u32 = 0xffff_ffff
  _ = results.apply([report(0, 1, [(0, most)]), report(0xffff_ffff, 1, [(0, most)])])
  f = results.open()
  define(edit results, [(0xffff_ffff, [0, 0xffff_ffff])])
  g = results.open()
  expect results.area_summary(g, 0xffff_ffff) == summary(0xffff_ffff, 8_589_934_590, 2, 2)
  expect results.area_summary(f, 0xffff_ffff) is none and results.area_summaries(f).is_empty()
  expect results.changed_areas(g, f) == [0xffff_ffff]
}

test "a definition that changes nothing still begins a moment, and its area follows later reports" {
  var results = Results.new(1)
  define(edit results, [(10, [1, 2, 3])])
  _ = results.apply([report(1, 1, [(1, 100)]), report(2, 1, [(1, 30)])])
  a = results.open()
  define(edit results, [(10, [1]), (10, [3, 2, 1])])
  b = results.open()
  define(edit results, [(10, [1, 2, 3])])
  _ = results.apply([report(3, 1, [(1, 8)])])
  c = results.open()
  define(edit results, [(10, [1, 2, 4])])
  d = results.open()

  expect [a, b, c, d].map(snapshot => results.moment(snapshot)) == [2, 3, 5, 6]
  expect results.changed_areas(a, b).is_empty()
  expect results.area_summary(c, 10) == summary(10, 138, 3, 3)
  for snapshot in [a, b, d] {
    expect results.area_summary(snapshot, 10) == summary(10, 130, 2, 3)
  }

  for snapshot in [a, b, c] {
    expect results.area_precincts(snapshot, 10)
      == statuses([(1, true), (2, true), (3, snapshot == c)])
  }

  expect results.area_precincts(d, 10) == statuses([(1, true), (2, true), (4, false)])
}

test "an area that's removed and defined again is unchanged, and follows later reports" {
  var results = Results.new(1)
  define(edit results, [(10, [1, 2])])
  _ = results.apply([report(1, 1, [(1, 100)])])
  a = results.open()
  define(edit results, [(10, [])])
  b = results.open()
  define(edit results, [(10, [1, 2])])
  c = results.open()
  _ = results.apply([report(2, 1, [(1, 30)])])
  d = results.open()
  expect [a, b, c, d].map(snapshot => results.moment(snapshot)) == [2, 3, 4, 5]
  expect results.area_summary(b, 10) is none and results.changed_areas(a, b) == [10]

  results.close(b)
  expect results.open_at(3) fails MomentUnavailable { moment: 3 }
  expect results.changed_areas(a, c).is_empty()
  for snapshot in [a, c] {
    expect results.area_summary(snapshot, 10) == summary(10, 100, 1, 2)
  }

  results.close(a)
  expect results.area_summary(c, 10) == summary(10, 100, 1, 2)
  expect results.area_summary(d, 10) == summary(10, 130, 2, 2)
}

test "an area follows a report that outgrows its slot, and then fits again" {
  var results = Results.new(1)
  define(edit results, [(10, [7])])
  full_slot = List.filled_by(20, i => (CandidateId(i + 1), u32(65_535)))
  _ = results.apply([report(7, 1, full_slot)])
  a = results.open()
  _ = results.apply([report(7, 2, full_slot + [(21, 65_536)])])
  b = results.open()
  _ = results.apply([report(7, 3, full_slot)])
  c = results.open()

  for snapshot in [a, c] {
    expect results.area_summary(snapshot, 10)?.votes == 1_310_700
  }

  expect results.area_summary(b, 10)?.votes == 1_376_236
  expect results.changes(a, b)
    == [Change { precinct: 7, candidate: 21, before: none, after: 65_536 }]
  expect results.changes(a, c).is_empty() and results.changed_areas(a, c).is_empty()
}

test "one more count of zero changes an area, though its summary is the same" {
  var results = Results.new(1)
  define(edit results, [(10, [1, 2])])
  _ = results.apply([report(1, 1, [(1, 5), (2, 0)]), report(2, 1, [(1, 5)])])
  a = results.open()
  _ = results.apply([report(2, 2, [(1, 5), (2, 0)])])
  b = results.open()

  for snapshot in [a, b] {
    expect results.area_summary(snapshot, 10) == summary(10, 10, 2, 2)
  }

  expect results.area_candidate_totals(a, 10) == totals([(1, 10, 2), (2, 0, 1)])
  expect results.area_candidate_totals(b, 10) == totals([(1, 10, 2), (2, 0, 2)])
  expect results.changed_areas(a, b) == [10]
}

test "an area that swaps a precinct for a like one is unchanged, but follows only the new one" {
  var results = Results.new(1)
  _ = results.apply([report(1, 1, [(1, 40)]), report(2, 1, [(1, 40)])])
  define(edit results, [(10, [1])])
  a = results.open()
  define(edit results, [(10, [2])])
  b = results.open()
  _ = results.apply([report(1, 2, [(1, 41)])])
  c = results.open()
  _ = results.apply([report(2, 2, [(1, 42)])])
  d = results.open()

  expect results.area_precincts(a, 10) == statuses([(1, true)])
  expect results.area_precincts(b, 10) == statuses([(2, true)])
  expect results.changed_areas(a, b).is_empty() and results.changed_areas(a, c).is_empty()
  expect results.area_summary(c, 10)?.votes == 40 and results.area_summary(d, 10)?.votes == 42
  expect results.changed_areas(c, d) == [10]
}

test "every read of areas refuses another table's snapshot, but its number opens this table's own" {
  var results = Results.new(1), other = Results.new(2)
  define(edit results, [(10, [1])])
  a = results.open()
  define(edit other, [(10, [1, 2])])
  b = other.open()

  expect_refused(results, 10, good: a, bad: b)
  expect other.moment(b) == 1
  own = results.open_at(1)
  expect results.area_summary(own, 10) == summary(10, 0, 0, 1)
}
