// Compares the package with a plain version, which keeps every report that ever arrived and works
// each answer out from those that had arrived when the snapshot was opened.

import random { Rng }
import returns { CandidateId, CandidateTotal, Change, Count, NotOpen, Outcome, PrecinctId }
import returns { PrecinctTotal, Report, Results, Snapshot, Summary }

// The ids in use, in order. They include both ends of the range.
const precincts: [PrecinctId; 5] = [0, 1, 2, 70_000, 0xffff_ffff]
const candidates: [CandidateId; 4] = [0, 1, 9, 0xffff_ffff]

// The first to arrive of the precinct's reports with the highest revision.
fn standing_report(arrived: [Report], precinct: PrecinctId) -> Report? {
  own = arrived.filter(report => report.precinct == precinct)
  highest = try own.map(report => report.revision).max()
  own.first_where(report => report.revision == highest)
}

fn plain_outcome(arrived: [Report], report: Report) -> Outcome {
  standing = standing_report(arrived, report.precinct) else return :applied
  if report.revision > standing.revision { return :applied }
  if report.revision < standing.revision { return :stale }
  if report == standing { :repeat } else { :conflict }
}

type Reader { snapshot: Snapshot, reports: List<Report> }

fn Reader.votes(self, precinct: PrecinctId, candidate: CandidateId) -> u32? {
  report = try @reports.first_where(report => report.precinct == precinct)
  report.counts.first_where(count => count.candidate == candidate)?.votes
}

fn votes_in(report: Report) -> Int { report.counts.sum(count => Int(count.votes)) }

fn expect_lookups(results: Results, reader: Reader) {
  for precinct in precincts {
    expected: Report? = reader.reports.first_where(report => report.precinct == precinct)
    expect results.report(reader.snapshot, precinct) == expected
    for candidate in candidates {
      expect results.votes(reader.snapshot, precinct, candidate)
        == reader.votes(precinct, candidate)
    }
  }
}

fn expect_totals(results: Results, reader: Reader) {
  var by_candidate = List<CandidateTotal>()
  for candidate in candidates {
    counts = precincts.filter_map(precinct => reader.votes(precinct, candidate))
    votes = counts.sum(count => Int(count))
    expect results.total(reader.snapshot, candidate) == votes
    if counts.size > 0 {
      by_candidate.push(CandidateTotal { candidate, votes, precincts: counts.size })
    }
  }

  expect results.candidate_totals(reader.snapshot) == by_candidate
  expect results.precinct_totals(reader.snapshot) == reader.reports.map(report => {
    PrecinctTotal { precinct: report.precinct, revision: report.revision, votes: votes_in(report) }
  })

  expect results.summary(reader.snapshot) == Summary {
    votes: reader.reports.sum(votes_in),
    precincts_reporting: reader.reports.count(report => report.counts.size > 0),
  }
}

fn expect_changes(results: Results, from: Reader, to: Reader) {
  var expected = List<Change>()
  for precinct in precincts {
    for candidate in candidates {
      (before, after) = (from.votes(precinct, candidate), to.votes(precinct, candidate))
      if before != after { expected.push(Change { precinct, candidate, before, after }) }
    }
  }

  expect results.changes(from.snapshot, to.snapshot) == expected
}

// Revisions drift upward with `step`, but often tie or arrive late. Few different votes are used,
// so that counts often go back to what they were.
fn random_report(edit rng: Rng, arrived: [Report], step: Int) -> Report {
  if rng.chance(0.15) and rng.choice(arrived.last_items(5)) is some(resent) { return resent }

  var counts = List<Count>()
  for candidate in candidates {
    votes = [u32(0), 7, 0xffff_ffff][rng.below(3)]
    if rng.chance(0.6) { counts.push(Count { candidate, votes }) }
  }

  rng.shuffle(edit counts)
  Report.new(precincts[rng.below(precincts.size)], step / 3 + rng.below(4), counts)
}

test "every snapshot agrees with the plain version at every step" (seed: Int) {
  var rng = random.new(seed), results = Results.new(seed)
  var arrived = List<Report>(), readers = List<Reader>(), closed = List<Snapshot>()
  for step in 0..60 {
    match rng.below(10) {
      0..=2 => {
        reports = precincts.filter_map(precinct => standing_report(arrived, precinct))
        readers.push(Reader { snapshot: results.open(), reports })
      }
      3 | 4 => if readers.size > 0 {
        snapshot = readers.remove(rng.below(readers.size)).snapshot
        results.close(snapshot)
        closed.push(snapshot)
      }
      5 => if rng.choice(closed) is some(snapshot) {
        expect results.close(snapshot) fails NotOpen {}
      }
      else => {
        var batch = List<Report>(), expected = List<Outcome>()
        for _ in 0..rng.below(5) {
          report = random_report(edit rng, arrived, step)
          expected.push(plain_outcome(arrived, report))
          arrived.push(report)
          batch.push(report)
        }

        expect results.apply(batch) == expected
      }
    }

    expect results.open_snapshot_count() == readers.size
    for reader in readers {
      expect_lookups(results, reader)
      expect_totals(results, reader)
      expect_changes(results, reader, readers[rng.below(readers.size)])
    }
  }

  for reader in readers { results.close(reader.snapshot) }
  expect results.old_version_count() == 0
}
