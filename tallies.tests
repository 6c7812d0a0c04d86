test "totals are listed in order of id, across pages, as each pin saw them" {
  var tallies = Tallies.new()
  empty = tallies.pin()
  places = List.filled_by(100, n => tallies.acquire(CandidateId(1000 - n)))
  for n, place in places { tallies.add(place, n, 1) }
  early = tallies.pin()
  tallies.add(places[99], 1, 1)
  tallies.add(places[0], 0, -1)
  late = tallies.pin()

  expect tallies.totals(empty).is_empty() and tallies.total(901, empty) == 0
  expect tallies.totals(early) == List.filled_by(100, n => {
    CandidateTotal { candidate: CandidateId(901 + n), votes: 99 - n, precincts: 1 }
  })

  expect tallies.totals(late).size == 99 and tallies.total(901, late) == 100
}

fn Tallies.old_page_count(self) -> Int { @history.versions.size - @history.free.size }

test "a page is kept once for each pin that sees it, however often it's written" {
  var tallies = Tallies.new()
  (a, b) = (tallies.acquire(1), tallies.acquire(2))
  tallies.add(a, 5, 1)
  first = tallies.pin()
  tallies.add(a, 1, 0)
  tallies.add(a, 1, 0)
  second = tallies.pin()
  tallies.add(a, 1, 0)
  tallies.add(b, 1, 1)
  expect tallies.old_page_count() == 2
  (leaving, staying) = each((first, second), (second, first))
  tallies.unpin(leaving)
  expect tallies.old_page_count() == 1
  tallies.unpin(staying)
  expect tallies.old_page_count() == 0
}

test "a place is reused once its last user has released it" {
  var tallies = Tallies.new()
  place = tallies.acquire(7)
  expect tallies.acquire(7) == place
  tallies.release(place)
  expect tallies.acquire(8) != place
  tallies.release(place)
  expect tallies.acquire(9) == place
  tallies.add(place, 3, 1)
  now = tallies.pin()
  expect tallies.totals(now) == [CandidateTotal { candidate: 9, votes: 3, precincts: 1 }]
  expect tallies.total(7, now) == 0
}
