import returns { Results }
import ./helpers { report }

test "a count of zero isn't the same as no count" {
  var results = Results.new(1)
  expect results.apply([report(7, 1, [(1, 120), (2, 0)])]) == [:applied]
  now = results.open()
  expect results.votes(now, 7, 1) == 120 and results.votes(now, 7, 2) == 0
  expect results.votes(now, 7, 3) is none and results.votes(now, 8, 1) is none
  expect results.report(now, 8) is none
}

test "a correction replaces the whole report" {
  var results = Results.new(1)
  correction = report(7, 2, [(2, 21), (4, 40)])
  _ = results.apply([report(7, 1, [(1, 10), (2, 20), (3, 30), (5, 50)])])
  _ = results.apply([correction])
  now = results.open()
  expect results.report(now, 7) == correction
  expect results.votes(now, 7, each(1, 3, 5)) is none
}

test "a late, repeated or conflicting report changes nothing, and doesn't hold up its batch" {
  var results = Results.new(1)
  standing = report(7, 5, [(1, 10)])
  batch = [
    standing,
    report(7, 4, [(1, 99)]),
    standing,
    report(7, 5, [(1, 11)]),
    report(8, 1, [(1, 3)]),
  ]
  expect results.apply(batch) == [:applied, :stale, :repeat, :conflict, :applied]
  now = results.open()
  expect results.report(now, 7) == standing and results.votes(now, 8, 1) == 3
}

test "an empty report withdraws the counts, and older ones can't bring them back" {
  var results = Results.new(1)
  first = report(7, 1, [(1, 10)])
  expect results.apply([first, report(7, 2, [])]) == [:applied, :applied]
  results.close(results.open())
  expect results.apply([first]) == [:stale]
  expect results.votes(results.open(), 7, 1) is none
}

test "the smallest and largest numbers are ordinary" {
  var results = Results.new(-1)
  lowest = report(0, Int.min_value(), [(0, 0), (0xffff_ffff, 0xffff_ffff)])
  highest = report(0xffff_ffff, Int.max_value(), [(0, 1), (0xffff_ffff, 2)])
  expect results.apply([lowest, highest]) == [:applied, :applied]
  now = results.open()
  expect results.report(now, 0) == lowest and results.report(now, 0xffff_ffff) == highest
}
