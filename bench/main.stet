// Times a national election: 200,000 precincts with 10 candidates each. It checks its answers too.

import random { Rng }
import returns { CandidateId, Count, PrecinctId, Report, Results }
import /test/support { verify }

const precinct_count = 200_000
const candidate_count = 10
const count_total = precinct_count * candidate_count
const batch_size = 1000

// Every count differs from one revision to the next.
fn votes_for(precinct: Int, candidate: Int, revision: Int) -> u32 {
  u32((precinct * 7 + candidate * 13) % 500 + revision)
}

fn all_reports(edit rng: Rng, revision: Int) -> List<Report> {
  var precincts = List.filled_by(precinct_count, precinct => precinct)
  rng.shuffle(edit precincts)
  precincts.map(precinct => {
    counts = List.filled_by(candidate_count, candidate => {
      Count { candidate: CandidateId(candidate), votes: votes_for(precinct, candidate, revision) }
    })

    Report.new(PrecinctId(precinct), revision, counts)
  })
}

fn apply_all(edit results: Results, reports: [Report]) {
  for batch in reports.chunks(batch_size) {
    verify(results.apply(batch).all(outcome => outcome == :applied), "a report was refused")
  }
}

fn time<E>(label: Str, items: Int, work: fn() fails E) fails E {
  start = Clock.monotonic()
  work()
  micros = (Clock.monotonic() - start).micros()
  Console.print(
    "{label.pad_end(44)}{(F64(micros) / 1000.0).to_fixed(1).pad_start(8)} ms{(micros * 1000 / items).with_commas().pad_start(8)} ns each"
  )
}

fn main() {
  var rng = random.new(1), results = Results.new(Random.below(Int.max_value()))
  rounds = List.filled_by(4, revision => all_reports(edit rng, revision))
  keys = List.filled_by(count_total, _ => (rng.below(precinct_count), rng.below(candidate_count)))

  time("load 2,000,000 counts", count_total, () => apply_all(edit results, rounds[0]))
  time(
    "correct them all, with no snapshot open",
    count_total,
    () => apply_all(edit results, rounds[1]),
  )
  time("open and close 1,000,000 snapshots", 1_000_000, () => {
    for _ in 0..1_000_000 { results.close(results.open()) }
  })

  early = results.open()
  time("correct them all, with one open", count_total, () => apply_all(edit results, rounds[2]))
  late = results.open()
  for (label, snapshot, revision) in [("newest", late, 2), ("replaced", early, 1)] {
    time("look up {label} counts at random", count_total, () => {
      for (precinct, candidate) in keys {
        votes = results.votes(snapshot, PrecinctId(precinct), CandidateId(candidate))
        verify(votes == votes_for(precinct, candidate, revision), "a count is wrong")
      }
    })
  }

  time("read 200,000 whole reports", precinct_count, () => {
    for report in rounds[2] {
      verify(results.report(late, report.precinct) == report, "a report is wrong")
    }
  })

  time("list 200,000 precinct totals", precinct_count, () => {
    votes = results.precinct_totals(early).sum(total => total.votes)
    verify(votes == results.summary(early).votes, "the totals disagree")
  })

  time("list 2,000,000 changes", count_total, () => {
    verify(results.changes(early, late).size == count_total, "a change is missing")
  })

  time("close, and reclaim 2,000,000 counts", count_total, () => results.close(early))

  time("2,000 refreshes of 100 reports and changes", 2000, () => {
    var shown = late
    for batch in rounds[3].chunks(100) {
      apply_all(edit results, batch)
      next = results.open()
      verify(results.changes(shown, next).size == 100 * candidate_count, "a change is missing")
      results.close(shown)
      shown = next
    }
  })

  verify(results.old_version_count() == 0, "a version wasn't reclaimed")
}
