import returns { NotOpen, PrecinctId, Results }
import ./helpers { report }

test "a snapshot's answers don't change when the table grows" {
  var results = Results.new(1)
  first = report(0, 1, [(1, 10), (2, 20)])
  _ = results.apply([first])
  early = results.open()
  for n in 1..2000 {
    _ = results.apply([report(0, n + 1, [(2, u32(n))]), report(PrecinctId(n), 1, [(1, 5)])])
    expect results.report(early, 0) == first and results.votes(early, PrecinctId(n), 1) is none
  }

  expect results.votes(results.open(), 0, 2) == 1999
}

test "a version stays until the last snapshot that sees it is closed" {
  var results = Results.new(1)
  _ = results.apply([report(7, 1, [(1, 10)])])
  var snapshots = [results.open(), results.open()]
  expect results.old_version_count() == 0 and results.open_snapshot_count() == 2
  _ = results.apply([report(7, 2, [(1, 20)])])
  if each(false, true) { snapshots.reverse() }

  results.close(snapshots[0])
  expect results.votes(snapshots[1], 7, 1) == 10
  results.close(snapshots[1])
  expect results.old_version_count() == 0 and results.open_snapshot_count() == 0
}

test "closing twice doesn't take versions from another reader of the same moment" {
  var results = Results.new(1)
  _ = results.apply([report(7, 1, [(1, 10)])])
  careless = results.open()
  careful = results.open()
  _ = results.apply([report(7, 2, [(1, 20)])])
  results.close(careless)
  expect results.close(careless) fails NotOpen {}
  expect results.votes(careful, 7, 1) == 10
}

test "every question refuses a snapshot that's closed or another table's" {
  var results = Results.new(1), other = Results.new(2)
  own = results.open()
  results.close(own)
  bad = each(own, other.open())
  expect results.moment(bad) fails NotOpen {}
  expect results.votes(bad, 7, 1) fails NotOpen {}
  expect results.report(bad, 7) fails NotOpen {}
  expect results.total(bad, 1) fails NotOpen {}
  expect results.candidate_totals(bad) fails NotOpen {}
  expect results.precinct_totals(bad) fails NotOpen {}
  expect results.summary(bad) fails NotOpen {}
  good = results.open()
  expect results.changes(bad, good) fails NotOpen {}
  expect results.changes(good, bad) fails NotOpen {}
  expect results.close(bad) fails NotOpen {}
}
