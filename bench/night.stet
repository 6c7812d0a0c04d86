// Times a national election night, as the desk that runs it would call the package. The arguments
// are how many nights to run, and then `areas` for a table that has those. Times go to the log, and
// a checksum of every answer to standard output, so that two builds can be compared.

import random { Rng }
import returns { AreaDefinition, AreaId, CandidateId, Count, PrecinctId, Report, Results, Snapshot }

const precinct_count = 180_000
const district_size = 400
const county_size = 58
const national_count = 4
const revision_count = 5
const batch_size = 200
const reads_per_batch = 1000
const batches_per_map = 50
const passing_snapshots = 50
const lasting_snapshots = 10
const area_counts = [3000, 435, 50]  // Counties, districts and states.
const area_reads_per_batch = 100

fn precinct_id(precinct: Int) -> PrecinctId {
  county_code = 1001 + precinct / county_size * 17
  PrecinctId(county_code * 10_000 + 1 + precinct % county_size * 10)
}

// A district has up to 16 candidates of its own.
fn ballot_size(precinct: Int) -> Int { national_count + precinct / district_size * 7 % 17 }

fn candidate_id(precinct: Int, place: Int) -> CandidateId {
  if place < national_count { return CandidateId(1 + place) }
  CandidateId(1000 + precinct / district_size * 100 + place)
}

// The same arguments give the same number, so a report can be made again without being stored.
fn draw(precinct: Int, question: Int, limit: Int) -> Int {
  spread = u64(precinct * 1000 + question + 1) *% 0x9e37_79b9_7f4a_7c15
  Int(((spread ^ (spread >> 32)) *% 0xd6e8_feb8_6659_fd93).mul_high(u64(limit)))
}

// The first three revisions add to most counts, and the last two correct one or two.
fn votes_for(precinct: Int, place: Int, revision: Int) -> u32 {
  var votes = 0
  for step in 1..=revision {
    if step <= 3 {
      votes += max(0, draw(precinct, step * 100 + place, 700) - 70)
    } else if [0, 1].any(n => place == draw(precinct, step * 100 + n, ballot_size(precinct))) {
      votes += 1 + draw(precinct, step * 100 + 50, 20)
    }
  }

  u32(votes)
}

// One correction in twenty adds or drops a district's candidate.
fn is_listed(precinct: Int, place: Int, revision: Int) -> Bool {
  if place < national_count or place != draw(precinct, 0, ballot_size(precinct)) { return true }
  match draw(precinct, 1, 28) {
    0 => revision >= 4
    1 => revision >= 5
    2 => revision < 4
    3 => revision < 5
    else => true
  }
}

// Each kind of area divides the precincts into even runs. The ids count up from 0.
fn area_definitions() -> List<AreaDefinition> {
  var definitions = List<AreaDefinition>()
  for count in area_counts {
    for n in 0..count {
      (first, end) = (n * precinct_count / count, (n + 1) * precinct_count / count)
      precincts = List.filled_by(end - first, i => precinct_id(first + i))
      definitions.push(AreaDefinition.new(AreaId(definitions.size), precincts))
    }
  }

  definitions
}

data Delivery { precinct: u32, revision: u8 }

fn Delivery.counts(self) -> List<Count> {
  var counts = List<Count>()
  for place in 0..ballot_size(@precinct) {
    if is_listed(@precinct, place, @revision) {
      votes = votes_for(@precinct, place, @revision)
      counts.push(Count { candidate: candidate_id(@precinct, place), votes })
    }
  }

  counts
}

// Precincts take their turns in shuffled order. One report in ten is held up, and half of those
// were delivered on time as well.
fn schedule(edit rng: Rng) -> List<Delivery> {
  var turns = List.filled_by(precinct_count * revision_count, n => u32(n % precinct_count))
  rng.shuffle(edit turns)

  var sent = List.filled(precinct_count, u8(0))
  var deliveries = List<Delivery>(), held = List<Delivery>()
  for precinct in turns {
    sent[precinct] += 1
    delivery = Delivery { precinct, revision: sent[precinct] }
    luck = rng.below(20)
    if luck != 0 { deliveries.push(delivery) }
    if luck <= 1 { held.push(delivery) }
    if held.size > 5000 { deliveries.push(held.swap_remove(rng.below(held.size))) }
  }

  deliveries + held
}

type Job =
  | make_reports
  | apply
  | open_and_close
  | candidate_totals
  | changes
  | lookups
  | whole_reports
  | precinct_totals
  | define_areas
  | changed_areas
  | area_summaries
  | area_candidate_totals

// Only the calls are timed, and not making up their arguments.
type Meter { spent: List<Duration> = List.filled(Job.all.size, 0s), checksum: u64 = 0 }

fn Meter.time<T, E>(edit self, job: Job, work: fn() -> T fails E) -> T fails E {
  start = Clock.monotonic()
  answer = work()
  @spent[Int(job)] += Clock.monotonic() - start
  answer
}

fn Meter.note(edit self, numbers: [Int]) {
  var mixed: u64 = 0
  for number in numbers { mixed = mixed *% 1_000_003 +% u64.wrap(number) }
  @checksum = (@checksum ^ mixed).rotate_left(5) *% 0x9e37_79b9_7f4a_7c15
}

fn number_of(votes: u32?) -> Int {
  if votes is some(n) { n } else { -1 }
}

fn deliver(edit results: Results, deliveries: [Delivery], edit meter: Meter) {
  var counts = deliveries.map(delivery => delivery.counts())
  batch = meter.time(:make_reports, () => List.filled_by(deliveries.size, i => {
    Report.new(precinct_id(deliveries[i].precinct), deliveries[i].revision, counts[i].take())
  }))

  for outcome in meter.time(:apply, () => results.apply(batch)) { meter.note([Int(outcome)]) }
}

fn read_headline(results: Results, before: Snapshot, now: Snapshot, edit meter: Meter) {
  summary = results.summary(now)
  meter.note([summary.votes, summary.precincts_reporting])
  for total in meter.time(:candidate_totals, () => results.candidate_totals(now)) {
    meter.note([Int(total.candidate), total.votes, total.precincts])
  }

  for change in meter.time(:changes, () => results.changes(before, now)) {
    meter.note([Int(change.precinct), Int(change.candidate)])
    meter.note([number_of(change.before), number_of(change.after)])
  }
}

fn read_map(results: Results, now: Snapshot, edit meter: Meter) {
  for total in meter.time(:precinct_totals, () => results.precinct_totals(now)) {
    meter.note([Int(total.precinct), total.revision, total.votes])
  }
}

fn read_areas(results: Results, before: Snapshot, now: Snapshot, edit meter: Meter) {
  for area in meter.time(:changed_areas, () => results.changed_areas(before, now)) {
    meter.note([Int(area)])
  }

  for summary in meter.time(:area_summaries, () => results.area_summaries(now)) {
    meter.note([Int(summary.area), summary.votes, summary.precincts_reporting, summary.precincts])
  }
}

fn read_areas_at_random(results: Results, snapshots: [Snapshot], edit rng: Rng, edit meter: Meter) {
  wanted = List.filled_by(area_reads_per_batch, _ => {
    (snapshots[rng.below(snapshots.size)], AreaId(rng.below(area_counts.sum())))
  })

  votes = meter.time(:area_candidate_totals, () => wanted.sum(((snapshot, area)) => {
    totals = results.area_candidate_totals(snapshot, area) else panic("every snapshot has it")
    totals.sum(total => total.votes)
  }))

  meter.note([votes])
}

data Question { snapshot: Snapshot, precinct: PrecinctId, candidate: CandidateId }

fn questions(edit rng: Rng, snapshots: [Snapshot]) -> List<Question> {
  List.filled_by(reads_per_batch, _ => {
    precinct = rng.below(precinct_count)
    Question {
      snapshot: snapshots[rng.below(snapshots.size)],
      precinct: precinct_id(precinct),
      candidate: candidate_id(precinct, rng.below(ballot_size(precinct))),
    }
  })
}

fn read_at_random(results: Results, snapshots: [Snapshot], edit rng: Rng, edit meter: Meter) {
  lookups = questions(edit rng, snapshots)
  looked_up = meter.time(:lookups, () => lookups.sum(question => {
    number_of(results.votes(question.snapshot, question.precinct, question.candidate))
  }))

  wanted = questions(edit rng, snapshots)
  reported = meter.time(:whole_reports, () => wanted.sum(question => {
    report = results.report(question.snapshot, question.precinct) else return -1
    report.revision + report.counts.sum(count => Int(count.candidate) + Int(count.votes))
  }))

  meter.note([looked_up, reported])
}

fn run_night(deliveries: [Delivery], has_areas: Bool, edit rng: Rng, edit meter: Meter) {
  var results = Results.new(Random.below(Int.max_value()))
  if has_areas {
    meter.time(:define_areas, () => results.define_areas(area_definitions()))
  }

  var passing = [results.open()].list(), lasting = List<Snapshot>()
  batches_per_lasting = deliveries.size / batch_size / (lasting_snapshots + 1) + 1
  for index, batch in deliveries.chunks(batch_size) {
    deliver(edit results, batch, edit meter)
    now = meter.time(:open_and_close, () => results.open())
    read_headline(results, passing[passing.size - 1], now, edit meter)
    if has_areas {
      read_areas(results, passing[passing.size - 1], now, edit meter)
      read_areas_at_random(results, (copy passing) + (copy lasting), edit rng, edit meter)
    }

    if (index + 1) % batches_per_map == 0 { read_map(results, now, edit meter) }
    if (index + 1) % batches_per_lasting == 0 { lasting.push(results.open()) }
    if passing.size == passing_snapshots {
      leaving = passing.swap_remove(rng.below(passing.size))
      meter.time(:open_and_close, () => results.close(leaving))
    }

    passing.push(now)
    read_at_random(results, (copy passing) + (copy lasting), edit rng, edit meter)
    meter.note([results.old_version_count()])
  }

  for snapshot in passing + lasting { meter.time(:open_and_close, () => results.close(snapshot)) }
  meter.note([results.old_version_count()])
}

fn main() {
  nights = Env.args().first()?.to_int() else 5
  has_areas = Env.args().get(1) == "areas"
  var rng = random.new(1), meter = Meter {}
  deliveries = schedule(edit rng)
  for _ in 0..nights { run_night(deliveries, has_areas, edit rng, edit meter) }

  for job in Job.all {
    Log.line("{meter.spent[Int(job)].ms() / nights} ms {job.name}")
  }

  Log.line("{meter.spent.sum(spent => spent.ms()) / nights} ms a night")
  Console.print("checksum {meter.checksum}")
}
