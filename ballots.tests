// The candidates' ids count up from `first`.
fn report_listing_run(first: Int, size: Int) -> Report {
  Report.new(7, 1, List.filled_by(size, i => Count { candidate: CandidateId(first + i), votes: 1 }))
}

test "reports with the same candidates share a ballot until the last one goes" {
  size = each(0, 1, 20, 21, 100)
  var ballots = Ballots.new(1), tallies = Tallies.new()
  report = report_listing_run(0, size)
  id = ballots.acquire(report, edit tallies)
  expect ballots.acquire(report, edit tallies) == id
  ballots.release(id, proof_only(report), edit tallies)
  expect ballots.acquire(report_listing_run(0, size + 1), edit tallies) != id
  expect ballots.candidates(id) == report.counts.map(count => count.candidate)
  expect ballots.places(id) == report.counts.map(count => tallies.acquire(count.candidate))
}

test "ballots that come and go need no more room, nor do their candidates" {
  var ballots = Ballots.new(1), tallies = Tallies.new()
  for n in 0..100 {
    report = report_listing_run(n * 100, n % 30)
    id = ballots.acquire(report, edit tallies)
    expect ballots.fits(id, report.counts) and ballots.places(id).all(place => place < 30)
    ballots.release(id, proof_only(report), edit tallies)
  }

  expect ballots.ballots.size == 1 and ballots.by_hash.is_empty()
}

test "two ballots with the same hash are kept apart" {
  var ballots = Ballots.new(1), tallies = Tallies.new()
  (first, second) = (report_listing_run(0, 2), report_listing_run(1, 2))
  id = ballots.acquire(first, edit tallies)
  ballots.by_hash[hash_candidates(second.counts, ballots.seed, count => count.candidate)] = id
  other = ballots.acquire(second, edit tallies)
  expect ballots.candidates(id) == [0, 1] and ballots.candidates(other) == [1, 2]
}
