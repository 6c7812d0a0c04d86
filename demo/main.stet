// An invented election night. A correction arrives while the front page is being drawn, and the
// page's headline, map, counties and table still agree.

import returns { AreaDefinition, CandidateId, Count, PrecinctId, Report, Results, Snapshot }

const candidates: List<Text> = ["Alder", "Birch"]
const precincts: List<Text> = ["Docks", "Hilltop", "Market", "Orchard"]
const counties: List<Text> = ["Coast", "Upland"]

// `votes` has a count for each of the candidates.
fn report_for_all_candidates(precinct: PrecinctId, revision: Int, votes: [u32]) -> Report {
  counts = List.filled_by(votes.size, i => Count { candidate: CandidateId(i), votes: votes[i] })
  Report.new(precinct, revision, counts)
}

fn receive(edit results: Results, batch: [Report]) {
  for i, outcome in results.apply(batch) {
    Console.print(
      "wire: {precincts[Int(batch[i].precinct)]}, revision {batch[i].revision}: {outcome.name}"
    )
  }
}

// Returns the one candidate with the most votes, or none for a tie.
fn leader(votes: [Int]) -> Str? {
  most = try votes.max()
  if votes.count(n => n == most) > 1 { none } else { candidates[try votes.find(most)] }
}

fn print_headline(results: Results, snapshot: Snapshot) {
  votes = List.filled_by(candidates.size, i => results.total(snapshot, CandidateId(i)))
  reporting = results.summary(snapshot).precincts_reporting
  news = if leader(votes) is some(name) { "{name} leads" } else { "Dead heat" }
  Console.print("{news.upper_ascii()} with {reporting} of {precincts.size} precincts in")
}

fn print_map(results: Results, snapshot: Snapshot) {
  tiles = List.filled_by(precincts.size, i => {
    report = results.report(snapshot, PrecinctId(i)) else return "[{precincts[i]}: waiting]"
    "[{precincts[i]}: {leader(report.counts.map(count => Int(count.votes))) else "tied"}]"
  })

  Console.print("  {tiles.join(" ")}")
}

fn print_counties(results: Results, snapshot: Snapshot) {
  for county in results.area_summaries(snapshot) {
    totals = results.area_candidate_totals(snapshot, county.area) else panic("it was just listed")
    votes = totals.map(total => "{candidates[Int(total.candidate)]} {total.votes.with_commas()}")
    progress = "{county.precincts_reporting} of {county.precincts} precincts in"
    Console.print("  {counties[Int(county.area)]}, {progress}: {votes.join(", ")}")
  }
}

fn print_table(results: Results, snapshot: Snapshot) {
  for total in results.candidate_totals(snapshot) {
    Console.print("  {candidates[Int(total.candidate)]} {total.votes.with_commas().pad_start(6)}")
  }
}

fn print_changes(results: Results, from: Snapshot, to: Snapshot) {
  for change in results.changes(from, to) {
    place = "{precincts[Int(change.precinct)]}, {candidates[Int(change.candidate)]}"
    Console.print("  {place}: {count_text(change.before)} -> {count_text(change.after)}")
  }

  redrawn = results.changed_areas(from, to).map(area => counties[Int(area)])
  Console.print("  Counties to redraw: {redrawn.join(", ")}")
}

fn count_text(votes: u32?) -> Text {
  if votes is some(n) { "{n}" } else { "no count" }
}

fn main() {
  var results = Results.new(Random.below(Int.max_value()))
  results.define_areas([AreaDefinition.new(0, [0, 2]), AreaDefinition.new(1, [1, 3])])
  receive(edit results, [
    report_for_all_candidates(0, 1, [910, 190]),
    report_for_all_candidates(1, 1, [340, 520]),
  ])

  first = results.open()
  print_headline(results, first)

  // The Docks had its columns swapped. Its first report is then delivered again, late.
  receive(edit results, [
    report_for_all_candidates(0, 2, [190, 910]),
    report_for_all_candidates(2, 1, [405, 388]),
  ])
  receive(edit results, [report_for_all_candidates(0, 1, [910, 190])])

  print_map(results, first)
  print_counties(results, first)
  print_table(results, first)

  Console.print("")
  second = results.open()
  print_headline(results, second)
  print_map(results, second)
  print_counties(results, second)
  print_table(results, second)

  Console.print("\nSince the first page:")
  print_changes(results, first, second)

  kept = results.old_version_count()
  results.close(first)
  Console.print(
    "\nClosing its snapshot took old versions from {kept} to {results.old_version_count()}."
  )
  results.close(second)
}
