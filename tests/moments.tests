import returns { AreaDefinition, AreaSummary, Change, MomentUnavailable, NotOpen, Results }
import ./helpers { report }

fn latest_moment(edit results: Results) -> Int {
  snapshot = results.open()
  moment = results.moment(snapshot)
  results.close(snapshot)
  moment
}

test "a batch of reports adds 1 to the moment just if any of them is applied" {
  var results = Results.new(1)
  first = report(1, 1, [(1, 100)])
  expect latest_moment(edit results) == 0
  _ = results.apply([first, report(2, 1, [(1, 30)])])
  expect latest_moment(edit results) == 1

  _ = results.apply([])
  expect results.apply([first, report(1, 0, []), report(2, 1, [])]) == [:repeat, :stale, :conflict]
  expect latest_moment(edit results) == 1

  // The new revision changes no count.
  expect results.apply([first, report(1, 2, [(1, 100)]), first]) == [:repeat, :applied, :stale]
  expect latest_moment(edit results) == 2
}

test "a batch of definitions adds 1 to the moment unless it's empty, whatever it changes" {
  var results = Results.new(1)
  results.define_areas([])
  expect latest_moment(edit results) == 0
  results.define_areas([AreaDefinition.new(10, [])])
  expect latest_moment(edit results) == 1
  results.define_areas([AreaDefinition.new(10, [1]), AreaDefinition.new(20, [2])])
  expect latest_moment(edit results) == 2
}

test "a short night's moments can be opened by their numbers" {
  var results = Results.new(1)
  z = results.open_at(0)
  expect results.moment(z) == 0
  expect results.summary(z).votes == 0 and results.area_summaries(z).is_empty()
  results.close(z)
  expect results.moment(z) fails NotOpen {}

  results.define_areas([AreaDefinition.new(10, [1, 2, 3])])
  first = report(1, 1, [(1, 100), (2, 50)])
  _ = results.apply([first, report(2, 1, [(1, 30), (2, 70)])])
  a = results.open()
  expect results.moment(a) == 2

  _ = results.apply([])
  expect results.apply([first, report(1, 0, [(1, 5)]), report(2, 1, [(1, 31)])])
    == [:repeat, :stale, :conflict]
  results.define_areas([])
  b = results.open()
  expect results.moment(b) == 2
  results.close(b)

  _ = results.apply([report(1, 2, [(1, 90), (2, 50)])])
  results.define_areas([AreaDefinition.new(10, [1, 3])])
  c = results.open()
  d = results.open_at(2)
  expect results.open_snapshot_count() == 3
  expect results.moment(c) == 4 and results.total(c, 1) == 120
  expect results.area_summary(c, 10)
    == AreaSummary { area: 10, votes: 140, precincts_reporting: 1, precincts: 2 }
  expect results.moment(d) == 2 and results.total(d, 1) == 130
  expect results.area_summary(d, 10)
    == AreaSummary { area: 10, votes: 250, precincts_reporting: 2, precincts: 3 }
  expect results.changes(a, d).is_empty() and results.changed_areas(a, d).is_empty()
  expect results.changes(d, c) == [Change { precinct: 1, candidate: 1, before: 100, after: 90 }]
  expect results.changed_areas(d, c) == [10]

  expect results.open_at(5) fails MomentUnavailable { moment: 5 }
  expect results.open_at(-1) fails MomentUnavailable { moment: -1 }
  expect results.open_snapshot_count() == 3

  results.define_areas([AreaDefinition.new(10, [1, 3])])
  e = results.open_at(5)
  expect results.moment(e) == 5
  expect results.changes(c, e).is_empty() and results.changed_areas(c, e).is_empty()
  _ = results.apply([report(3, 1, [(1, 8)])])
  expect results.total(e, 1) == 120 and results.total(d, 1) == 130
  f = results.open()
  expect results.total(f, 1) == 128 and results.moment(f) == 6
}

test "a past moment can be opened until its last snapshot closes, however that was opened" {
  var results = Results.new(1)
  _ = results.apply([report(7, 1, [(1, 10)])])
  page = results.open()
  _ = results.apply([report(7, 2, [(1, 20)])])
  if each(false, true) { _ = results.open() }

  map = results.open_at(1)
  results.close(page)
  headline = results.open_at(1)
  results.close(map)
  expect results.close(map) fails NotOpen {}
  expect results.votes(headline, 7, 1) == 10 and results.old_version_count() == 1

  results.close(headline)
  expect results.open_at(1) fails MomentUnavailable { moment: 1 }
  expect results.old_version_count() == 0
}

test "any other number is refused, even between two open moments with the same answers" {
  var results = Results.new(1)
  _ = results.open()
  for _ in 0..2 { results.define_areas([AreaDefinition.new(10, [])]) }
  _ = results.open()

  moment = each(Int.min_value(), -1, 1, 3, 1 << 32, Int.max_value())
  _ = results.open_at(moment) catch e {
    expect e.moment == moment and results.open_snapshot_count() == 2
    expect "{e}" == "moment {moment} isn't the latest, and no open snapshot has it"
    return
  }

  panic("it was opened")
}
