test "a definition lists its precincts in order" {
  expect AreaDefinition.new(7, [30, 0xffff_ffff, 0]).precincts == [0, 30, 0xffff_ffff]
}

test "a definition may have no precincts" { expect AreaDefinition.new(7, []).precincts.is_empty() }

test "a precinct can't be listed twice, and the failure names the lowest that is" {
  repeat = RepeatedPrecinct { area: 7, precinct: 3 }
  expect AreaDefinition.new(7, [8, 3, 8, 3]) fails repeat
  expect AreaDefinition.new(7, [8, 8, 3, 1, 3]) fails repeat
  expect "{repeat}" == "area 7 lists precinct 3 more than once"
}
