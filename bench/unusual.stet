// Times tables that are nothing like bench/night.stet's, so that tuning for it doesn't ruin them.

import random
import returns { CandidateId, Count, PrecinctId, Report, Results }

fn report_filled_by(
  precinct: Int,
  revision: Int,
  size: Int,
  count: fn(Int) -> (Int, Int),
) -> Report {
  Report.new(PrecinctId(precinct), revision, List.filled_by(size, place => {
    (candidate, votes) = count(place)
    Count { candidate: CandidateId(candidate), votes: u32(votes) }
  }))
}

// Applies each batch and reads it back, with up to `reader_count` snapshots open. Returns a sum of
// the answers.
fn follow(reports: [Report], batch_size: Int, reader_count: Int) -> Int {
  var results = Results.new(1), rng = random.new(1), sum = 0
  var snapshots = [results.open()].list()
  for batch in reports.chunks(batch_size) {
    _ = results.apply(batch)
    now = results.open()
    sum += results.changes(snapshots[snapshots.size - 1], now).size + results.old_version_count()
    if snapshots.size == reader_count {
      results.close(snapshots.swap_remove(rng.below(reader_count)))
    }

    snapshots.push(now)
    for _ in batch {
      snapshot = snapshots[rng.below(snapshots.size)]
      wanted = reports[rng.below(reports.size)]
      candidate = wanted.counts[rng.below(wanted.counts.size)].candidate
      sum += results.report(snapshot, wanted.precinct)?.counts.size else 0
      sum += results.votes(snapshot, wanted.precinct, candidate) else 0
      sum += results.total(snapshot, candidate)
    }
  }

  sum + results.candidate_totals(snapshots[0]).size + results.precinct_totals(snapshots[0]).size
}

fn time<E>(label: LogLine, work: fn() -> Int fails E) fails E {
  start = Clock.monotonic()
  sum = work()
  Log.line("{(Clock.monotonic() - start).ms()} ms {label}")
  Console.print("checksum {sum}")
}

fn main() {
  tiny = List.filled_by(2, n => report_filled_by(7, n, 2, place => (place, n)))
  time("for 200,000 tables of one precinct", () => {
    var sum = 0
    for _ in 0..200_000 { sum += follow(tiny, 1, 2) }
    sum
  })

  long = List.filled_by(100_000, n => {
    report_filled_by(
      n % 20_000,
      1_800_000_000_000 + n,
      60,
      place => (place, 100_000 + n / (place + 1)),
    )
  })

  time("with 60 candidates, large counts and times for revisions", () => follow(long, 200, 50))

  restless = List.filled_by(300_000, n => {
    report_filled_by(n % 60_000, n, 6, place => (n * 2 + place * 60_000, n % 500))
  })

  time("when no two reports list the same candidates", () => follow(restless, 200, 50))

  trickle =
    List.filled_by(200_000, n => report_filled_by(n % 1000, n, 2, place => (n % 1000 + place, n)))
  time("for one report at a time, under 2,000 snapshots", () => follow(trickle, 1, 2000))

  huge = List.filled_by(50, n => report_filled_by(7, n, 100_000, place => (place, Int(place == n))))
  time("for small corrections to a report of 100,000 counts", () => follow(huge, 1, 10))
}
