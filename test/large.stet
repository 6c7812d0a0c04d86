// Tries sizes that the generated tests never reach: a large table that grows under its readers, a
// crowd of readers who leave in any order, a very long report, and corrections without end.

import random
import returns { CandidateId, Count, PrecinctId, Report, Results }

// Each candidate gets as many votes as the report's revision.
fn report_of(precinct: Int, revision: Int, candidate_count: Int) -> Report {
  counts =
    List.filled_by(candidate_count, i => Count { candidate: CandidateId(i), votes: u32(revision) })
  Report.new(PrecinctId(precinct), revision, counts)
}

fn verify(is_right: Bool, problem: Str) {
  if not is_right { panic("{problem}") }
}

// 200,000 precincts of 10 candidates report in 20 waves, and each wave corrects the one before.
fn grow_under_readers() {
  wave_size = 10_000
  var results = Results.new(1)
  snapshots = List.filled_by(20, wave => {
    start = wave * wave_size
    _ = results.apply(List.filled_by(wave_size, i => report_of(start + i, 1, 10)))
    if wave > 0 {
      _ = results.apply(List.filled_by(wave_size, i => report_of(start - 1 - i, 2, 10)))
    }

    results.open()
  })

  for wave, snapshot in snapshots {
    start = wave * wave_size
    verify(results.total(snapshot, 9) == 2 * start + wave_size, "a total is wrong")
    for precinct in start..start + wave_size {
      verify(
        results.report(snapshot, PrecinctId(precinct)) == report_of(precinct, 1, 10),
        "a report changed",
      )
    }

    verify(results.votes(snapshot, PrecinctId(start + wave_size), 0) is none, "a later count shows")
  }

  verify(results.changes(snapshots[0], snapshots[19]).size == 2_000_000, "a change is missing")
  for snapshot in snapshots { results.close(snapshot) }
  verify(results.old_version_count() == 0, "a version wasn't reclaimed")
}

// Each of 5,000 readers sees its own revision of one precinct.
fn leave_in_any_order() {
  var results = Results.new(2), rng = random.new(2)
  var readers = List.filled_by(5000, revision => {
    _ = results.apply([report_of(7, revision, 2)])
    (results.open(), revision)
  })

  _ = results.apply([report_of(7, 5000, 2)])
  rng.shuffle(edit readers)
  while readers.pop() is some((snapshot, revision)) {
    verify(results.report(snapshot, 7) == report_of(7, revision, 2), "a report changed")
    results.close(snapshot)
    verify(results.old_version_count() == readers.size, "the wrong versions are kept")
  }
}

fn withdraw_long_report() {
  var results = Results.new(3)
  long = report_of(7, 1, 200_000)
  _ = results.apply([long])
  before = results.open()
  _ = results.apply([report_of(7, 2, 0)])
  after = results.open()
  verify(results.report(before, 7) == long, "a report changed")
  verify(results.changes(before, after).size == 200_000, "a change is missing")
  results.close(before)
  verify(results.candidate_totals(after).is_empty(), "a withdrawn count is in the totals")
  verify(results.old_version_count() == 0, "a version wasn't reclaimed")
}

// A correction's time mustn't depend on what came before it. These take a fraction of a second, and
// minutes if each one goes through the long report or the earlier corrections.
fn correct_behind_reader(first_size: Int, candidate_of: fn(Int) -> Int) {
  var results = Results.new(4)
  first = report_of(7, 0, first_size)
  _ = results.apply([first])
  early = results.open()
  start = Clock.monotonic()
  for revision in 1..400_000 {
    count = Count { candidate: CandidateId(candidate_of(revision)), votes: u32(revision) }
    _ = results.apply([Report.new(7, revision, [count])])
    verify(Clock.monotonic() - start < 15s, "corrections are slow while a snapshot is open")
  }

  verify(results.report(early, 7) == first, "a report changed")
}

fn main() {
  grow_under_readers()
  leave_in_any_order()
  withdraw_long_report()
  correct_behind_reader(200_000, _ => 0)
  correct_behind_reader(1, revision => revision)
}
