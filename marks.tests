test "a count that both versions marked is counted once, in whatever form" {
  var store = MarkStore.new(), tallies = Tallies.new()
  (a, b, c) = (tallies.acquire(1), tallies.acquire(2), tallies.acquire(3))
  ballots: List<List<Place>> = [[a, b, c], [b, c]]
  ballot: u32 = each(0, 1)
  older = if each(false, true) {
    store.of_places([c, b], edit tallies)
  } else {
    store.of_positions(0b110 >> ballot)
  }

  newer = Marked { marks: store.of_positions(0b011), ballot: 0, places: ballots[0] }
  expect store.size == 4
  joined = store.join(newer, Marked { marks: older, ballot, places: ballots[ballot] }, edit tallies)
  expect store.size == 3 and store.places(Marked { ..newer, marks: joined }) == [a, b, c]
  store.release(joined, edit tallies)
  expect store.size == 0 and store.free.size == store.lists.size
}

test "a marked candidate's place isn't given away" {
  var store = MarkStore.new(), tallies = Tallies.new()
  place = tallies.acquire(1)
  marks = store.of_places([place], edit tallies)
  tallies.release(place)
  expect tallies.acquire(2) != place
  store.release(marks, edit tallies)
  expect tallies.acquire(3) == place
}
