import random
import ./precincts { audit_precincts }
import ./tallies { audit_tallies }
import ./tests/full_copies { compare_run, pick, random_world }

fn report_of(precinct: Int, revision: Int) -> Report {
  count = Count { candidate: CandidateId(precinct * 40), votes: u32(revision) }
  Report.new(PrecinctId(precinct), revision, [count])
}

test "answers are the same in a table that keeps running out of epochs" (seed: Int) {
  var rng = random.new(seed), hasty = Results.new(1), steady = Results.new(1)
  hasty.last_epoch = 8
  var snapshots = List<(Snapshot, Snapshot)>()
  for revision in 0..60 {
    batch = [report_of(rng.below(6), revision)]
    expect hasty.apply(batch) == steady.apply(batch)
    snapshots.push((hasty.open(), steady.open()))
    if snapshots.size > 5 {
      (a, b) = snapshots.remove(rng.below(snapshots.size))
      hasty.close(a)
      steady.close(b)
    }

    expect hasty.precincts.now() <= 8 and hasty.tallies.now() <= 8
    expect hasty.old_version_count() == steady.old_version_count()
    for (a, b) in snapshots {
      expect hasty.precinct_totals(a) == steady.precinct_totals(b)
      expect hasty.candidate_totals(a) == steady.candidate_totals(b)
      expect hasty.changes(snapshots[0].0, a) == steady.changes(snapshots[0].1, b)
    }
  }
}

// Checks the room that's really held, which `old_version_count` doesn't look at.
fn audit(results: Results, snapshots: [Snapshot]) {
  views = snapshots.map(snapshot => results.readers.get(snapshot) else panic("it's open"))
  places = audit_precincts(results.precincts, views.map(view => view.precincts))
  audit_tallies(results.tallies, places, views.map(view => view.tallies))
}

test "room is held only for what an open snapshot or a new one can see" (seed: Int) {
  set_time_limit(120s)
  var rng = random.new(seed)
  world = random_world(edit rng, pick(edit rng, [2, 6, 21, 33, 70]))
  compare_run(Results.new(seed), edit rng, world, steps: 60, max_batch: 3, inspect: audit)
}
