import returns { Change, Results }
import ./helpers { report }

test "changes list the counts that were added, corrected and dropped, in either direction" {
  var results = Results.new(1)
  _ = results.apply([report(7, 1, [(1, 10), (2, 20), (3, 30)]), report(8, 1, [(1, 1)])])
  early = results.open()
  _ = results.apply([report(7, 2, [(1, 10), (3, 31)]), report(6, 1, [(2, 0)])])
  late = results.open()
  _ = results.apply([report(8, 2, [(1, 2)])])

  forward: List<Change> = [
    Change { precinct: 6, candidate: 2, before: none, after: 0 },
    Change { precinct: 7, candidate: 2, before: 20, after: none },
    Change { precinct: 7, candidate: 3, before: 30, after: 31 },
  ]

  expect results.changes(early, late) == forward
  expect results.changes(late, early)
    == forward.map(c => Change { ..c, before: c.after, after: c.before })
  expect results.changes(early, early).is_empty()
}

test "a count that's changed and changed back isn't a change, whoever looked in between" {
  var results = Results.new(1)
  _ = results.apply([report(7, 1, [(1, 10)])])
  early = results.open()
  _ = results.apply([report(7, 2, [(1, 99), (2, 5)])])
  between = results.open()
  _ = results.apply([report(7, 3, [(1, 10)])])
  if each(false, true) { results.close(between) }
  expect results.changes(early, results.open()).is_empty()
}
