import returns { AreaDefinition, Results }
import ./helpers { report }

fn latest_moment(edit results: Results) -> Int {
  snapshot = results.open()
  moment = results.moment(snapshot)
  results.close(snapshot)
  moment
}

test "a batch of reports adds 1 to the moment just if any of them is applied" {
  var results = Results.new(1)
  first = report(1, 1, [(1, 100)])
  expect latest_moment(edit results) == 0
  _ = results.apply([first, report(2, 1, [(1, 30)])])
  expect latest_moment(edit results) == 1

  _ = results.apply([])
  expect results.apply([first, report(1, 0, []), report(2, 1, [])]) == [:repeat, :stale, :conflict]
  expect latest_moment(edit results) == 1

  // The new revision changes no count.
  expect results.apply([first, report(1, 2, [(1, 100)]), first]) == [:repeat, :applied, :stale]
  expect latest_moment(edit results) == 2
}

test "a batch of definitions adds 1 to the moment unless it's empty, whatever it changes" {
  var results = Results.new(1)
  results.define_areas([])
  expect latest_moment(edit results) == 0
  results.define_areas([AreaDefinition.new(10, [])])
  expect latest_moment(edit results) == 1
  results.define_areas([AreaDefinition.new(10, [1]), AreaDefinition.new(20, [2])])
  expect latest_moment(edit results) == 2
}
