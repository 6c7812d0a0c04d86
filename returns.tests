import random
import ./atlas { audit_atlas }
import ./precincts { audit_precincts }
import ./tallies { audit_tallies }
import ./tests/full_copy_model { compare_run, pick, random_world }

// No other precinct lists its one candidate, who gets as many votes as the revision.
fn report_with_own_candidate(precinct: Int, revision: Int) -> Report {
  count = Count { candidate: CandidateId(precinct * 40), votes: u32(revision) }
  Report.new(PrecinctId(precinct), revision, [count])
}

test "answers are the same in a table that keeps running out of epochs" (seed: Int) {
  var rng = random.new(seed), hasty = Results.new(1), steady = Results.new(1)
  hasty.last_epoch = 8
  var snapshots = List<(Snapshot, Snapshot)>()
  for revision in 0..60 {
    batch = [report_with_own_candidate(rng.below(6), revision)]
    expect hasty.apply(batch) == steady.apply(batch)
    snapshots.push((hasty.open(), steady.open()))
    if snapshots.size > 5 {
      (a, b) = snapshots.remove(rng.below(snapshots.size))
      hasty.close(a)
      steady.close(b)
    }

    expect hasty.precincts.now() <= 8 and hasty.tallies.now() <= 8
    expect hasty.old_version_count() == steady.old_version_count()
    for (a, b) in snapshots {
      expect hasty.precinct_totals(a) == steady.precinct_totals(b)
      expect hasty.candidate_totals(a) == steady.candidate_totals(b)
      expect hasty.changes(snapshots[0].0, a) == steady.changes(snapshots[0].1, b)
    }
  }
}

test "candidates who come and go behind an open snapshot leave nothing behind" {
  var results = Results.new(1)
  first = results.open()
  for revision in 0..100 {
    _ = results.apply([
      Report.new(7, revision, [Count { candidate: CandidateId(revision), votes: 1 }]),
    ])
  }

  expect results.tallies.holders.size == 2 and results.candidate_totals(first).is_empty()
}

test "areas that come and go behind an open snapshot leave nothing behind" {
  var results = Results.new(1)
  results.define_areas([AreaDefinition.new(0, [0])])
  first = results.open()
  for n in u32(0)..100 {
    results.define_areas([
      AreaDefinition.new(AreaId(n + 1), [PrecinctId(n + 1)]),
      AreaDefinition.new(AreaId(n), []),
    ])
  }

  audit(results, [first])
  expect results.atlas.slots.size == 3 and results.atlas.history.versions.size == 1
  expect results.area_summaries(first).map(summary => summary.area) == [0]
}

test "an area that keeps being redrawn holds just its newest list and the one that's seen" {
  var results = Results.new(1)
  results.define_areas([AreaDefinition.new(1, [1])])
  first = results.open()
  for n in 1..100 {
    results.define_areas([AreaDefinition.new(1, List.filled_by(6, i => PrecinctId(n * 6 + i)))])
  }

  audit(results, [first])
  expect results.atlas.history.versions.size == 1 and results.atlas.members.size == 6
  results.close(first)
  audit(results, [])
}

test "the areas' epochs start again too, in a table where only they run out" {
  var results = Results.new(1)
  results.last_epoch = 8
  var earlier = results.open()
  for n in u32(0)..60 {
    results.define_areas([AreaDefinition.new(AreaId(n), [7])])
    later = results.open()
    expect results.changed_areas(earlier, later) == [AreaId(n)] and results.atlas.now() <= 8
    results.close(replace(edit earlier, later))
  }
}

// Checks the room that's really held, which `old_version_count` doesn't look at.
fn audit(results: Results, snapshots: [Snapshot]) {
  // The snapshots of one moment share a view, which is pinned once.
  var by_moment = Map<Int, View>()
  for snapshot in snapshots {
    moment = results.readers.moment_of(snapshot) else panic("it's open")
    view = results.readers.get(snapshot) else panic("it's open")
    View { precincts, tallies, atlas, .. } = by_moment.get_or_insert(moment, view)
    expect (view.precincts, view.tallies, view.atlas) == (precincts, tallies, atlas)
  }

  views = by_moment.values()
  places = audit_precincts(results.precincts, views.map(view => view.precincts))
  audit_tallies(results.tallies, places, views.map(view => view.tallies))
  audit_atlas(results.atlas, views.map(view => view.atlas))
}

test "room is held only for what an open snapshot or a new one can see" (seed: Int) {
  set_time_limit(120s)
  var rng = random.new(seed)
  world = random_world(edit rng, pick(edit rng, [2, 6, 21, 33, 70]))
  compare_run(Results.new(seed), edit rng, world, steps: 60, max_batch: 3, inspect: audit)
}

test "every answer is a full copy's, and no room is lost, when epochs keep running out" (
  seed: Int,
) {
  set_time_limit(120s)
  var rng = random.new(seed), results = Results.new(seed)
  results.last_epoch = pick(edit rng, [Epoch(0), 3, 8])
  world = random_world(edit rng, pick(edit rng, [2, 6, 21, 33, 70]))
  compare_run(results, edit rng, world, steps: 60, max_batch: 3, inspect: audit)
}

// A pin holds its versions in chunks of 1,024, and renumbering makes each of them again.
test "renumbering reaches a reader's thousands of versions, in a table that has grown since" {
  set_time_limit(120s)
  var results = Results.new(1)
  results.last_epoch = 0
  batches = [1, 2, 3].map(revision => {
    List.filled_by(1200 * revision, precinct => report_with_own_candidate(precinct, revision))
  })

  var snapshots = batches.map(batch => {
    _ = results.apply(batch)
    results.open()
  })

  results.close(snapshots.remove(1))
  results.close(results.open())
  expect results.precincts.now() == 2
  audit(results, snapshots)
  for i, latest in batches[2] {
    (precinct, candidate) = (latest.precinct, latest.counts[0].candidate)
    expect results.report(snapshots[0], precinct) == batches[0].get(i)
    expect results.votes(snapshots[0], precinct, candidate) == if i < 1200 { 1 } else { none }
    expect results.total(snapshots[0], candidate) == Int(i < 1200)
    expect results.report(snapshots[1], precinct) == latest
  }

  expect results.changes(snapshots[0], snapshots[1]).size == 3600
}
