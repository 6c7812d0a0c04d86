// Runs one feed that could make a table hold memory for nothing, and checks its answers, its time
// and the program's peak memory. The argument names the feed. With none, it lists their names.
// test/memory.sh runs them all.

import random
import returns { AreaDefinition, AreaId, AreaSummary, CandidateId, Count, PrecinctId, Report }
import returns { CandidateTotal, Results, Snapshot }
import unix { Process }
import /test/support { area_of, verify }

table Feed             | limit_mb: Int {
  resent_definitions   | 80
  passing_areas        | 20
  passing_new_areas    | 20
  resent_removals      | 20
  glimpsed_areas       | 20
  restored_areas       | 20
  restored_state       | 20
  one_area_stays       | 8
  passing_candidates   | 20
  once_seen_candidates | 20
  glimpsed_candidates  | 20
  misplaced_candidates | 20
  growing_reports      | 360
  shrinking_reports    | 360
  shuffled_reports     | 180
}

const precinct_count = 180_000
const area_count = 3000
const candidate_count = 24_000
const round_count = 1000

// A run of candidates, who each have the same votes.
fn counts_of(first: Int, size: Int, votes: Int) -> List<Count> {
  List.filled_by(size, i => Count { candidate: CandidateId(first + i), votes: u32(votes) })
}

fn send(edit results: Results, precinct: Int, revision: Int, take counts: List<Count>) {
  outcomes = results.apply([Report.new(PrecinctId(precinct), revision, counts)])
  verify(outcomes == [:applied], "a report was refused")
}

fn resend_definitions() {
  var results = Results.new(1), definitions = List<AreaDefinition>()
  for size in [60, 400, 3600] {
    for n in 0..precinct_count / size {
      definitions.push(area_of(definitions.size, n * size, size))
    }
  }

  results.define_areas(definitions)
  for precinct in 0..precinct_count { send(edit results, precinct, 1, counts_of(1, 4, 10)) }
  pages = List.filled_by(300, precinct => {
    results.define_areas(definitions)
    send(edit results, precinct, 2, counts_of(1, 4, 11))
    results.open()
  })

  (first, last) = (pages[0], pages[299])
  verify(results.moment(first) == 180_003 and results.moment(last) == 180_601, "a moment is wrong")
  verify(results.summary(first).votes == 7_200_004, "the first summary is wrong")
  verify(results.summary(last).votes == 7_201_200, "the last summary is wrong")
  verify(results.changed_areas(first, last) == [0, 1, 2, 3, 4, 3000, 3450], "a change is wrong")
}

fn define_areas(edit results: Results, first: Int, precincts: [PrecinctId]) {
  results.define_areas(List.filled_by(area_count, i => {
    AreaDefinition.new(AreaId(first + i), precincts)
  }))
}

fn verify_no_areas(results: Results, pages: [Snapshot]) {
  for page in pages {
    verify(results.area_summaries(page).is_empty(), "a removed area shows")
  }
}

fn verify_all_areas(results: Results, page: Snapshot) {
  expected = List.filled_by(area_count, i => {
    AreaSummary { area: AreaId(i), votes: 0, precincts_reporting: 0, precincts: 1 }
  })

  verify(results.area_summaries(page) == expected, "an area is wrong")
}

fn pass_areas(id_step: Int) {
  var results = Results.new(1)
  pages = List.filled_by(round_count, round => {
    define_areas(edit results, round * id_step, [7])
    define_areas(edit results, round * id_step, [])
    results.open()
  })

  verify_no_areas(results, pages)
  verify(results.moment(pages[round_count - 1]) == 2000, "a moment is wrong")
}

fn resend_removals() {
  var results = Results.new(1)
  define_areas(edit results, 0, [7])
  early = results.open()
  pages = List.filled_by(round_count, _ => {
    define_areas(edit results, 0, [])
    results.open()
  })

  verify_all_areas(results, early)
  verify_no_areas(results, pages)
}

// Each round's areas are seen by a snapshot that closes two rounds later.
fn glimpse_areas() {
  var results = Results.new(1), glimpses = List<Snapshot>()
  pages = List.filled_by(round_count, round => {
    define_areas(edit results, 0, [7])
    glimpses.push(results.open())
    define_areas(edit results, 0, [])
    if round >= 2 { results.close(glimpses[round - 2]) }
    results.open()
  })

  verify_no_areas(results, pages)
}

// A feed clears its areas before it sends them again.
fn restore_areas() {
  var results = Results.new(1)
  pages = List.filled_by(round_count, _ => {
    define_areas(edit results, 0, [])
    define_areas(edit results, 0, [7])
    results.open()
  })

  for page in pages { verify_all_areas(results, page) }
}

// Each page needs a version of the state, but they all have the same list.
fn restore_state() {
  var results = Results.new(1)
  pages = List.filled_by(150, round => {
    results.define_areas([area_of(1, 0, 0), area_of(1, 0, 50_000)])
    send(edit results, 7, round, counts_of(1, 1, round))
    results.open()
  })

  for round, page in pages {
    verify(results.area_total(page, 1, 1) == round, "a total is wrong")
  }
}

// Each page needs a version of one area, and nothing for the others that came and went.
fn keep_one_area() {
  var results = Results.new(1)
  pages = List.filled_by(round_count, round => {
    define_areas(edit results, 1, [7])
    results.define_areas([area_of(0, round, 1)])
    define_areas(edit results, 1, [])
    results.open()
  })

  for page in pages {
    verify(results.area_summaries(page).size == 1, "a removed area shows")
  }
}

fn verify_no_candidates(results: Results, pages: [Snapshot]) {
  lists = pages.map(page => results.candidate_totals(page))
  verify(lists.all(totals => totals.is_empty()), "a withdrawn count is in the totals")
}

fn one_vote_each() -> List<CandidateTotal> {
  List.filled_by(candidate_count, i => {
    CandidateTotal { candidate: CandidateId(i), votes: 1, precincts: 1 }
  })
}

fn pass_candidates(seen_rounds: Int) {
  var results = Results.new(1), witnesses = List<Snapshot>()
  pages = List.filled_by(round_count, round => {
    send(edit results, 7, 2 * round, counts_of(0, candidate_count, 1))
    if round < seen_rounds { witnesses.push(results.open()) }
    send(edit results, 7, 2 * round + 1, [])
    results.open()
  })

  verify_no_candidates(results, pages)
  for page in witnesses {
    verify(results.candidate_totals(page) == one_vote_each(), "a total changed")
  }

  verify(results.old_version_count() == 999 + seen_rounds, "the wrong versions are kept")
}

// Each round's candidates are seen by a snapshot that closes two rounds later.
fn glimpse_candidates() {
  var results = Results.new(1), glimpses = List<Snapshot>()
  pages = List.filled_by(round_count, round => {
    send(edit results, 7, 2 * round, counts_of(0, candidate_count, 1))
    glimpses.push(results.open())
    send(edit results, 7, 2 * round + 1, [])
    if round >= 2 { results.close(glimpses[round - 2]) }
    results.open()
  })

  verify_no_candidates(results, pages)
}

// The candidates stay in precinct 8, so the totals that come back aren't blank, in an area or out.
fn misplace_candidates() {
  var results = Results.new(1)
  results.define_areas([area_of(1, 7, 2)])
  send(edit results, 8, 0, counts_of(0, candidate_count, 1))
  pages = List.filled_by(round_count / 4, round => {
    send(edit results, 7, 2 * round, counts_of(0, candidate_count, 1))
    send(edit results, 7, 2 * round + 1, [])
    results.open()
  })

  for page in pages {
    verify(results.candidate_totals(page) == one_vote_each(), "a total is wrong")
    verify(results.area_candidate_totals(page, 1) == one_vote_each(), "an area's total is wrong")
  }
}

fn resize_reports(senders: Int, first_size: Int, step: Int, is_shuffled: Bool = false) {
  var results = Results.new(1), rng = random.new(1)
  var precincts = List.filled_by(senders, precinct => precinct)
  for revision in 1..=20 {
    if is_shuffled { rng.shuffle(edit precincts) }
    counts = counts_of(1, first_size + (revision - 1) * step, revision)
    for precinct in precincts { send(edit results, precinct, revision, counts) }
  }

  page = results.open()
  (last_size, votes) = (first_size + 19 * step, 20 * senders)
  expected = List.filled_by(last_size, i => {
    CandidateTotal { candidate: CandidateId(i + 1), votes, precincts: senders }
  })

  verify(results.summary(page).votes == last_size * votes, "the summary is wrong")
  verify(results.candidate_totals(page) == expected, "a total is wrong")
}

fn main() {
  [name] = Env.args() else {
    for feed in Feed.all { Console.print(feed.name) }
    return
  }

  feed = Feed.all.first_where(known => name == known.name) else panic("there's no such feed")
  match feed {
    :resent_definitions => resend_definitions()
    :passing_areas => pass_areas(id_step: 0)
    :passing_new_areas => pass_areas(id_step: area_count)
    :resent_removals => resend_removals()
    :glimpsed_areas => glimpse_areas()
    :restored_areas => restore_areas()
    :restored_state => restore_state()
    :one_area_stays => keep_one_area()
    :passing_candidates => pass_candidates(seen_rounds: 0)
    :once_seen_candidates => pass_candidates(seen_rounds: 1)
    :glimpsed_candidates => glimpse_candidates()
    :misplaced_candidates => misplace_candidates()
    :growing_reports => resize_reports(precinct_count, first_size: 10, step: 10)
    :shrinking_reports => resize_reports(precinct_count, first_size: 200, step: -10)
    :shuffled_reports => resize_reports(90_000, first_size: 10, step: 10, is_shuffled: true)
  }

  // This is CPU time, since other test scripts run beside this one.
  :ok(user, system, peak) = Process.resource_usage() else panic("the peak memory isn't known")
  spent_ms = (user + system) / 1000
  Console.print("{feed.name}: {peak / 1_000_000} MB and {spent_ms} ms")
  verify(peak < feed.limit_mb * 1_000_000, "it took too much memory")
  verify(spent_ms < 10_000, "it took too long")
}
