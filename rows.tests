import ./reports { CandidateId, Count }

fn report_ending_in(revision: Int, size: Int, last_votes: u32) -> Report {
  Report.new(7, revision, List.filled_by(size, i => {
    Count { candidate: CandidateId(i), votes: if i == size - 1 { last_votes } else { u32(i) } }
  }))
}

test "a row gives back its report, on both sides of each limit" {
  revision = each(Int.min_value(), -1, 0, 0xffff_fffe, 0xffff_ffff, Int.max_value())
  size = each(1, 20, 21)
  votes: u32 = each(0xffff, 0x1_0000, 0xffff_ffff)
  report = report_ending_in(revision, size, votes)
  var spill = Spill.new()
  row = spill.pack(report, 3)
  _ = spill.pack(report_ending_in(-1, 30, 0), 4)

  expect row.is_compact() == (0 <= revision <= 0xffff_fffe and size <= 20 and votes == 0xffff)
  expect row.revision() == revision and row.ballot == 3
  expect row.total() == report.counts.sum(count => Int(count.votes))
  for i, count in report.counts { expect spill.votes_at(row, i) == count.votes }
}

test "a report that grows by one count at a time leaves no room behind" {
  var spill = Spill.new()
  for size in 0..=512 { spill.release(spill.pack(report_ending_in(-1, size, 1), 0)) }
  expect spill.lists.map(votes => votes.size) == [0]
}
