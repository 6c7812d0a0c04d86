// Tries sizes that the generated tests never reach: a large table that grows under its readers, a
// crowd of readers who leave in any order, a very long report, corrections without end, and the
// same for areas.

import random
import returns {
  AreaDefinition, AreaId, AreaSummary, CandidateId, Count, PrecinctId, PrecinctStatus,
}
import returns { Report, Results }
import ./support { area_of, verify }

// Each candidate gets as many votes as the report's revision.
fn tied_report(precinct: Int, revision: Int, candidate_count: Int) -> Report {
  counts =
    List.filled_by(candidate_count, i => Count { candidate: CandidateId(i), votes: u32(revision) })
  Report.new(PrecinctId(precinct), revision, counts)
}

// Each use of this takes about a second at most, and minutes if a step goes through what it
// shouldn't.
fn repeat_quickly<E>(times: Int, problem: Str, step: fn(Int) fails E) fails E {
  start = Clock.monotonic()
  for n in 0..times {
    step(n)
    verify(Clock.monotonic() - start < 15s, problem)
  }
}

// 200,000 precincts of 10 candidates report in 20 waves, and each wave corrects the one before.
fn grow_under_readers() {
  wave_size = 10_000
  var results = Results.new(1)
  snapshots = List.filled_by(20, wave => {
    start = wave * wave_size
    _ = results.apply(List.filled_by(wave_size, i => tied_report(start + i, 1, 10)))
    if wave > 0 {
      _ = results.apply(List.filled_by(wave_size, i => tied_report(start - 1 - i, 2, 10)))
    }

    results.open()
  })

  for wave, snapshot in snapshots {
    start = wave * wave_size
    verify(results.total(snapshot, 9) == 2 * start + wave_size, "a total is wrong")
    for precinct in start..start + wave_size {
      verify(
        results.report(snapshot, PrecinctId(precinct)) == tied_report(precinct, 1, 10),
        "a report changed",
      )
    }

    verify(results.votes(snapshot, PrecinctId(start + wave_size), 0) is none, "a later count shows")
  }

  verify(results.changes(snapshots[0], snapshots[19]).size == 2_000_000, "a change is missing")
  for snapshot in snapshots { results.close(snapshot) }
  verify(results.old_version_count() == 0, "a version wasn't reclaimed")
}

// Each of 5,000 readers sees its own revision of one precinct.
fn leave_in_any_order() {
  var results = Results.new(2), rng = random.new(2)
  var readers = List.filled_by(5000, revision => {
    _ = results.apply([tied_report(7, revision, 2)])
    (results.open(), revision)
  })

  _ = results.apply([tied_report(7, 5000, 2)])
  rng.shuffle(edit readers)
  while readers.pop() is some((snapshot, revision)) {
    verify(results.report(snapshot, 7) == tied_report(7, revision, 2), "a report changed")
    results.close(snapshot)
    verify(results.old_version_count() == readers.size, "the wrong versions are kept")
  }
}

fn withdraw_long_report() {
  var results = Results.new(3)
  long = tied_report(7, 1, 200_000)
  _ = results.apply([long])
  before = results.open()
  _ = results.apply([tied_report(7, 2, 0)])
  after = results.open()
  verify(results.report(before, 7) == long, "a report changed")
  verify(results.changes(before, after).size == 200_000, "a change is missing")
  results.close(before)
  verify(results.candidate_totals(after).is_empty(), "a withdrawn count is in the totals")
  verify(results.old_version_count() == 0, "a version wasn't reclaimed")
}

// A correction's time mustn't depend on what came before it. These take a fraction of a second, and
// minutes if each one goes through the long report or the earlier corrections.
fn correct_behind_reader(first_size: Int, candidate_of: fn(Int) -> Int) {
  var results = Results.new(4)
  first = tied_report(7, 0, first_size)
  _ = results.apply([first])
  early = results.open()
  repeat_quickly(400_000, "corrections are slow while a snapshot is open", n => {
    revision = n + 1
    count = Count { candidate: CandidateId(candidate_of(revision)), votes: u32(revision) }
    _ = results.apply([Report.new(7, revision, [count])])
  })

  verify(results.report(early, 7) == first, "a report changed")
}

fn redraw_behind_reader() {
  var results = Results.new(5)
  results.define_areas([area_of(1, 1, 1)])
  early = results.open()
  repeat_quickly(400_000, "definitions slow down", n => {
    results.define_areas([area_of(1, 2 + n * 6, 6)])
  })

  repeat_quickly(400_000, "areas that are gone slow the rest down", n => {
    results.define_areas([area_of(n + 3, n, 6), area_of(n + 2, 0, 0)])
    verify(results.area_summaries(early).size == 1, "a later area shows")
  })

  only = PrecinctStatus { precinct: 1, is_reporting: false }
  verify(results.area_precincts(early, 1) == [only].list(), "an area's list changed")
}

// Neither a read nor the version that's kept for it may go through an area's precincts.
fn correct_in_large_area() {
  size = 200_000
  var results = Results.new(6)
  _ = results.apply(List.filled_by(size, precinct => tied_report(precinct, 1, 10)))
  results.define_areas([area_of(1, 0, size)])
  repeat_quickly(size, "a large area is slow", n => {
    snapshot = results.open()
    _ = results.apply([tied_report(n, 2, 10)])
    expected = AreaSummary {
      area: 1,
      votes: (size + n) * 10,
      precincts_reporting: size,
      precincts: size,
    }

    verify(results.area_summary(snapshot, 1) == expected, "a summary is wrong")
    verify(results.area_total(snapshot, 1, 9) == size + n, "a total is wrong")
    verify(results.area_candidate_totals(snapshot, 1)?.size == 10, "a total is missing")
    results.close(snapshot)
  })
}

// Area n has precincts 0 and n. A reader keeps old versions of them all, which have to be skipped.
fn change_one_of_many_areas() {
  size = 200_000
  var results = Results.new(7)
  results.define_areas(List.filled_by(size, n => AreaDefinition.new(AreaId(n + 1), [
    0,
    PrecinctId(n + 1),
  ])))
  early = results.open()
  _ = results.apply([tied_report(0, 1, 2)])
  var before = results.open()
  repeat_quickly(size, "untouched areas take time", n => {
    results.define_areas([area_of(n + 1, n + 1, 1)])
    after = results.open()
    verify(results.changed_areas(before, after) == [AreaId(n + 1)], "the wrong areas changed")
    results.close(replace(edit before, after))
  })

  verify(results.changed_areas(early, before).size == size, "a changed area is missing")
}

// A stale report mustn't go through the long one that stands, and a correction's version of the
// area mustn't have room for the candidates who have gone.
fn correct_after_long_report() {
  var results = Results.new(8)
  results.define_areas([area_of(1, 7, 1)])
  _ = results.apply([tied_report(7, 1, 200_000)])
  repeat_quickly(400_000, "stale reports are slow", _ => {
    verify(results.apply([tied_report(7, 0, 1)]) == [:stale], "a stale report was applied")
  })

  early = results.open()
  repeat_quickly(400_000, "a long report slows its area for good", n => {
    snapshot = results.open()
    _ = results.apply([tied_report(7, n + 2, 1)])
    results.close(snapshot)
  })

  verify(results.area_candidate_totals(early, 1)?.size == 200_000, "a total is missing")
}

fn main() {
  grow_under_readers()
  leave_in_any_order()
  withdraw_long_report()
  correct_behind_reader(200_000, _ => 0)
  correct_behind_reader(1, revision => revision)
  redraw_behind_reader()
  correct_in_large_area()
  change_one_of_many_areas()
  correct_after_long_report()
}
