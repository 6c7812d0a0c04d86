// A plain version that copies everything for each snapshot, and random runs that compare the
// package with it. They reach the sizes and edges that report_log_model.tests doesn't, and check
// `old_version_count` exactly.

import random { Rng }
import returns { AreaDefinition, AreaId, AreaSummary, CandidateId, CandidateTotal, Change, Count }
import returns { Outcome, PrecinctId, PrecinctStatus, PrecinctTotal, Report, Results, Snapshot }

type Model {
  moment: Int = 0,
  reports: Map<PrecinctId, Report> = Map(),
  areas: Map<AreaId, List<PrecinctId>> = Map(),
}

fn Model.counts(self, precinct: PrecinctId) -> List<Count> {
  @reports.get(precinct)?.counts else []
}

fn votes_in(counts: [Count], candidate: CandidateId) -> u32? {
  counts.first_where(count => count.candidate == candidate)?.votes
}

fn candidates_in(a: [Count], b: [Count]) -> List<CandidateId> {
  Set.of(a.map(count => count.candidate) + b.map(count => count.candidate)).keys().sorted()
}

fn Model.apply(edit self, report: Report) -> Outcome {
  if @reports.get(report.precinct) is some(standing) and report.revision <= standing.revision {
    if report.revision < standing.revision { return :stale }
    return if report == standing { :repeat } else { :conflict }
  }

  @reports[report.precinct] = report
  :applied
}

fn Model.define(edit self, area: AreaId, precincts: [PrecinctId]) {
  if precincts.is_empty() {
    _ = @areas.swap_remove(area)
  } else {
    @areas[area] = precincts.sorted()
  }
}

fn Model.area_summary(self, area: AreaId) -> AreaSummary? {
  precincts = try @areas.get(area)
  AreaSummary {
    area,
    votes: precincts.sum(precinct => @counts(precinct).sum(count => Int(count.votes))),
    precincts_reporting: precincts.count(precinct => @counts(precinct).size > 0),
    precincts: precincts.size,
  }
}

fn Model.area_totals(self, area: AreaId) -> List<CandidateTotal>? {
  counts = (try @areas.get(area)).flat_map(precinct => @counts(precinct))
  candidates_in(counts, []).map(candidate => {
    own = counts.filter(count => count.candidate == candidate)
    CandidateTotal { candidate, votes: own.sum(count => Int(count.votes)), precincts: own.size }
  })
}

type Reader { snapshot: Snapshot, seen: Model }

// A revision names a precinct's version, and none stands for the time before its first.
fn versions_needed(readers: [Reader], newest: Model) -> Int {
  var needed = 0
  for precinct, report in newest.reports {
    seen = Set.of(readers.map(reader => reader.seen.reports.get(precinct)?.revision))
    needed += seen.count(revision => revision != report.revision)
  }

  needed
}

fn expect_answers(results: Results, reader: Reader, world: World) {
  var by_candidate = Map<CandidateId, CandidateTotal>(), by_precinct = List<PrecinctTotal>()
  for precinct in world.precincts {
    expect results.report(reader.snapshot, precinct) == reader.seen.reports.get(precinct)
    counts = reader.seen.counts(precinct)
    for candidate in world.candidates {
      expect results.votes(reader.snapshot, precinct, candidate) == votes_in(counts, candidate)
    }

    for Count { candidate, votes } in counts {
      edit total =
        by_candidate.get_or_insert(candidate, CandidateTotal { candidate, votes: 0, precincts: 0 })
      total.votes += votes
      total.precincts += 1
    }

    if reader.seen.reports.get(precinct) is some(report) {
      votes = counts.sum(count => Int(count.votes))
      by_precinct.push(PrecinctTotal { precinct, revision: report.revision, votes })
    }
  }

  expect results.moment(reader.snapshot) == reader.seen.moment
  expect results.precinct_totals(reader.snapshot) == by_precinct
  expect results.summary(reader.snapshot).votes == by_precinct.sum(total => total.votes)
  expect results.candidate_totals(reader.snapshot)
    == by_candidate.values().sorted_by(total => total.candidate)
  for candidate in world.candidates {
    expect results.total(reader.snapshot, candidate) == (by_candidate.get(candidate)?.votes else 0)
  }
}

fn expect_changes(results: Results, from: Reader, to: Reader, world: World) {
  var expected = List<Change>()
  for precinct in world.precincts {
    (earlier, later) = (from.seen.counts(precinct), to.seen.counts(precinct))
    for candidate in candidates_in(earlier, later) {
      (before, after) = (votes_in(earlier, candidate), votes_in(later, candidate))
      if before != after { expected.push(Change { precinct, candidate, before, after }) }
    }
  }

  expect results.changes(from.snapshot, to.snapshot) == expected
}

fn expect_areas(results: Results, reader: Reader, world: World) {
  Reader { snapshot, seen } = reader
  expect results.area_summaries(snapshot) == world.areas.filter_map(area => seen.area_summary(area))
  for area in world.areas {
    totals = seen.area_totals(area)
    expect results.area_summary(snapshot, area) == seen.area_summary(area)
    expect results.area_candidate_totals(snapshot, area) == totals
    expect results.area_precincts(snapshot, area) == seen.areas.get(area).map(precincts => {
      precincts.map(precinct => PrecinctStatus {
        precinct,
        is_reporting: seen.counts(precinct).size > 0,
      })
    })

    for candidate in world.candidates {
      expect results.area_total(snapshot, area, candidate) == totals.map(listed => {
        listed.first_where(total => total.candidate == candidate)?.votes else 0
      })
    }
  }
}

fn expect_changed_areas(results: Results, from: Reader, to: Reader, world: World) {
  expect results.changed_areas(from.snapshot, to.snapshot) == world.areas.filter(area => {
    from.seen.area_summary(area) != to.seen.area_summary(area)
      or from.seen.area_totals(area) != to.seen.area_totals(area)
  })
}

// What one run's reports and areas are made of. The ids are in order.
pub data World {
  precincts: List<PrecinctId>,
  candidates: List<CandidateId>,
  areas: List<AreaId>,
  votes: List<u32>,
  first_revision: Int,
}

pub fn pick<T: Copy>(edit rng: Rng, choices: [T]) -> T { choices[rng.below(choices.size)] }

// The ids include both ends of the range.
pub fn random_ids(edit rng: Rng, size: Int) -> List<u32> {
  var ids = Set.of([u32(0), 0xffff_ffff])
  while ids.size < size { ids.add(u32(rng.below(1 << 32))) }
  ids.keys().sorted()
}

pub fn random_world(edit rng: Rng, candidate_count: Int) -> World {
  largest = pick(edit rng, [u32(9), 0xfffe, 0xffff, 0x1_0000, 0xffff_ffff])
  World {
    precincts: random_ids(edit rng, pick(edit rng, [2, 4, 20])).map(id => PrecinctId(id)),
    candidates: random_ids(edit rng, candidate_count).map(id => CandidateId(id)),
    areas: if rng.chance(0.25) { [] } else { random_ids(edit rng, 5).map(id => AreaId(id)) },
    votes: [0, 0, 0, 1, 1, 1, 2, 2, largest],
    first_revision: pick(edit rng, [0, 0, -10, (1 << 31) - 10, (1 << 32) - 10, 1 << 62]),
  }
}

// Most reports are small corrections, and few different votes are used, so that counts and lists of
// candidates often go back to what they were.
fn random_report(edit rng: Rng, world: World, model: Model, step: Int) -> Report {
  precinct = pick(edit rng, world.precincts)
  var counts = model.counts(precinct)
  if counts.is_empty() or rng.chance(0.15) {
    share = pick(edit rng, [0.0, 0.3, 0.9, 1.0, 1.0])
    counts = world.candidates
      .filter(_ => rng.chance(share))
      .map(candidate => Count { candidate, votes: u32(rng.below(2)) })
  }

  for _ in 0..rng.below(3) {
    count = Count {
      candidate: pick(edit rng, world.candidates),
      votes: pick(edit rng, world.votes),
    }

    counts.retain(other => other.candidate != count.candidate)
    if rng.chance(0.75) { counts.push(count) }
  }

  Report.new(precinct, world.first_revision + step / 2 + rng.below(3), counts)
}

// A precinct sends a report by mistake, and then its earlier counts again.
fn report_and_undo(edit results: Results, edit model: Model, mistake: Report) {
  undoing = Report.new(mistake.precinct, mistake.revision + 1, model.counts(mistake.precinct))
  for report in [mistake, undoing] {
    outcome = model.apply(report)
    expect results.apply([report]) == [outcome]
    if outcome is :applied { model.moment += 1 }
  }
}

// Many definitions remove their area, or give it the list that it or another area has.
fn define_at_random(edit results: Results, edit model: Model, edit rng: Rng, world: World) {
  var batch = List<AreaDefinition>()
  for _ in 0..rng.below(4) {
    (area, share) = (pick(edit rng, world.areas), pick(edit rng, [0.0, 0.0, 0.2, 0.5, 1.0]))
    var precincts = world.precincts.filter(_ => rng.chance(share))
    if rng.chance(0.2) {
      precincts = model.areas.get(pick(edit rng, world.areas)) else []
    }

    rng.shuffle(edit precincts)
    model.define(area, precincts)
    batch.push(AreaDefinition.new(area, precincts))
  }

  results.define_areas(batch)
  if batch.size > 0 { model.moment += 1 }
}

// Tries an open snapshot's number, or one near the latest.
fn open_by_number(edit results: Results, edit readers: List<Reader>, edit rng: Rng, model: Model) {
  var moment = model.moment + 1 - rng.below(5)
  if readers.size > 0 and rng.chance(0.5) { moment = readers[rng.below(readers.size)].seen.moment }

  copies = readers.map(reader => reader.seen) + [model]
  expected = copies.first_where(seen => seen.moment == moment)
  snapshot = results.open_at(moment) catch e {
    expect expected is none and e.moment == moment
    return
  }

  readers.push(Reader { snapshot, seen: expected else panic("nobody has moment {moment}") })
}

// The table has to be empty. After each step, `inspect` is given it and its open snapshots.
pub fn compare_run(
  take results: Results,
  edit rng: Rng,
  world: World,
  steps: Int,
  max_batch: Int,
  inspect: fn(Results, [Snapshot]),
) {
  var model = Model {}, readers = List<Reader>()
  for step in 0..steps {
    if world.areas.size > 0 and rng.chance(0.3) {
      define_at_random(edit results, edit model, edit rng, world)
    }

    if rng.chance(0.15) {
      report_and_undo(edit results, edit model, random_report(edit rng, world, model, step))
    }

    match rng.below(13) {
      0..=2 => readers.push(Reader { snapshot: results.open(), seen: model })
      3 | 4 => open_by_number(edit results, edit readers, edit rng, model)
      5..=7 => if readers.size > 0 {
        results.close(readers.remove(rng.below(readers.size)).snapshot)
      }
      else => {
        var batch = List<Report>(), expected = List<Outcome>()
        for _ in 0..rng.below(max_batch + 1) {
          report = random_report(edit rng, world, model, step)
          expected.push(model.apply(report))
          batch.push(report)
        }

        expect results.apply(batch) == expected
        if expected.any(outcome => outcome is :applied) { model.moment += 1 }
      }
    }

    inspect(results, readers.map(reader => reader.snapshot))
    expect results.open_snapshot_count() == readers.size
    expect results.old_version_count() == versions_needed(readers, model)
    if readers.size > 0 {
      reader = readers[rng.below(readers.size)]
      expect_answers(results, reader, world)
      expect_changes(results, reader, readers[rng.below(readers.size)], world)
      expect_areas(results, reader, world)
      expect_changed_areas(results, reader, readers[rng.below(readers.size)], world)
    }
  }

  for reader in readers { results.close(reader.snapshot) }
  inspect(results, [])
  expect results.old_version_count() == 0
}

test "every answer is what a full copy would give, and just what's needed is kept" (seed: Int) {
  set_time_limit(120s)
  var rng = random.new(seed)
  world = random_world(edit rng, pick(edit rng, [2, 3, 6, 20, 21, 31, 33, 70]))
  results = Results.new(rng.below(1 << 62))
  compare_run(results, edit rng, world, steps: 60, max_batch: 3, inspect: (_, _) => {})
}

test "that holds for long batches too, and a table that grows under its readers" {
  set_time_limit(120s)
  var rng = random.new(each(1, 2))
  precincts = random_ids(edit rng, 2000).map(id => PrecinctId(id))
  world = World { ..random_world(edit rng, 5), precincts, first_revision: 0 }
  results = Results.new(rng.below(1 << 62))
  compare_run(results, edit rng, world, steps: 30, max_batch: 1000, inspect: (_, _) => {})
}
