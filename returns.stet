// Election returns by precinct and candidate, with snapshots that never change.
//
// A writer calls `apply` with batches of reports. A reader calls `open`, asks its questions of that
// snapshot, and calls `close`.

pub module

import ./readers { Readers }
import ./reports
import ./versioned_map { VersionedMap }

pub type PrecinctId = reports.PrecinctId
pub type CandidateId = reports.CandidateId
pub type Count = reports.Count
pub type Report = reports.Report
pub type RepeatedCandidate = reports.RepeatedCandidate
pub type Outcome = reports.Outcome
pub type Snapshot = readers.Snapshot
pub type NotOpen = readers.NotOpen

// `precincts` is how many precincts' reports list the candidate.
pub data CandidateTotal { candidate: CandidateId, votes: Int, precincts: Int }
pub data PrecinctTotal { precinct: PrecinctId, revision: Int, votes: Int }

// A precinct is reporting if its report has at least one count.
pub data Summary { votes: Int, precincts_reporting: Int }

// A count is none on the side where the precinct's report doesn't list the candidate.
pub data Change { precinct: PrecinctId, candidate: CandidateId, before: u32?, after: u32? }

// It's unique because a copy would take the original's snapshots for its own. To share one between
// tasks or cores, make a port of it, as in `locked port Night = Results`.
pub unique port type Results {
  cells: VersionedMap<Cell>,      // By precinct and candidate.
  headers: VersionedMap<Header>,  // By precinct.
  tallies: VersionedMap<Tally>,   // By candidate.
  newest_summary: Summary = Summary { votes: 0, precincts_reporting: 0 },
  readers: Readers<View>,
}

// A report's cells are linked in order of candidate, starting from its header, so which candidates
// it has is versioned along with their votes. The last cell links to itself, which takes less room
// than an optional.
data Cell { votes: u32, next: CandidateId }

// A header is never removed, since its revision is what keeps older reports out.
data Header { revision: Int, votes: Int, first: CandidateId? }

// The sum of a candidate's cells, and their number. It's removed along with the last of them.
data Tally { votes: Int, precincts: Int }

// The epoch that a snapshot has pinned in each map, and the summary as it was then.
data View { cells: Int, headers: Int, tallies: Int, summary: Summary }

// Pass a random number for each table. It's how a table knows its own snapshots, and it keeps a
// feed from choosing ids that collide in the hash table.
pub fn Results.new(seed: Int) -> Results {
  bits = u64.wrap(seed)
  Results {
    cells: VersionedMap.new(bits),
    headers: VersionedMap.new(bits),
    tallies: VersionedMap.new(bits),
    readers: Readers.new(bits),
  }
}

// Applies the reports in order, and returns what became of each. A snapshot sees all that a batch
// changed or none of it.
pub fn Results.apply(edit self, batch: [Report]) -> List<Outcome> {
  var outcomes = List<Outcome>()
  for i, report in batch {
    // Cache misses take most of the time, so a later report's slots load while this one is applied.
    if batch.get(i + 2) is some(upcoming) { @prefetch(upcoming) }
    outcomes.push(@apply_report(report))
  }

  outcomes
}

fn Results.prefetch(self, report: Report) {
  @headers.prefetch(u64(report.precinct))
  for count in report.counts { @cells.prefetch(cell_key(report.precinct, count.candidate)) }
}

fn Results.apply_report(edit self, report: Report) -> Outcome {
  standing = @headers.get(u64(report.precinct), @headers.now)
  if standing is some(header) and report.revision <= header.revision {
    if report.revision < header.revision { return :stale }
    is_same = @counts_in(report.precinct, header, @cells.now) == report.counts
    return if is_same { :repeat } else { :conflict }
  }

  @replace_counts(report, standing?.first)
  header = Header {
    revision: report.revision,
    votes: report.counts.sum(count => Int(count.votes)),
    first: report.counts.first()?.candidate,
  }

  _ = @headers.put(u64(report.precinct), header)
  @newest_summary.votes += header.votes - (standing?.votes else 0)
  @newest_summary.precincts_reporting += Int(header.first is not none)
    - Int(standing?.first is not none)
  :applied
}

// Goes through the old and new counts together, and removes the old ones that the report leaves
// out.
fn Results.replace_counts(edit self, report: Report, old_first: CandidateId?) {
  var old_next = old_first
  for i, count in report.counts {
    while old_next is some(dropped) and dropped < count.candidate {
      old_next = @remove_count(report.precinct, dropped)
    }

    next = report.counts.get(i + 1)?.candidate else count.candidate
    before =
      @cells.put(cell_key(report.precinct, count.candidate), Cell { votes: count.votes, next })
    if before is some(cell) {
      @add_to_tally(count.candidate, Int(count.votes) - Int(cell.votes), precincts: 0)
      old_next = cell.candidate_after(count.candidate)
    } else {
      @add_to_tally(count.candidate, count.votes, precincts: 1)
    }
  }

  while old_next is some(dropped) { old_next = @remove_count(report.precinct, dropped) }
}

// Returns the candidate who came next in the old report.
fn Results.remove_count(edit self, precinct: PrecinctId, candidate: CandidateId) -> CandidateId? {
  cell = @cells.put(cell_key(precinct, candidate), none) else panic("a link leads to a cell")
  @add_to_tally(candidate, -Int(cell.votes), precincts: -1)
  cell.candidate_after(candidate)
}

fn Results.add_to_tally(edit self, candidate: CandidateId, votes: Int, precincts: Int) {
  _ = @tallies.update(u64(candidate), before => {
    tally = before else Tally { votes: 0, precincts: 0 }
    after = Tally { votes: tally.votes + votes, precincts: tally.precincts + precincts }
    if after.precincts == 0 { none } else { after }
  })
}

// Opens a snapshot of the results as they are now, in constant time. Until it's closed, the table
// keeps each value that it can see.
pub fn Results.open(edit self) -> Snapshot {
  @readers.open(View {
    cells: @cells.pin(),
    headers: @headers.pin(),
    tallies: @tallies.pin(),
    summary: @newest_summary,
  })
}

// Closes a snapshot, and reclaims the versions that only it could see.
pub fn Results.close(edit self, snapshot: Snapshot) fails NotOpen {
  view = @readers.close(snapshot)
  @cells.unpin(view.cells)
  @headers.unpin(view.headers)
  @tallies.unpin(view.tallies)
}

// Returns none if the precinct hasn't reported, or its report doesn't list the candidate.
pub fn Results.votes(self, snapshot: Snapshot, precinct: PrecinctId, candidate: CandidateId) -> u32?
    fails NotOpen {
  @cells.get(cell_key(precinct, candidate), @view(snapshot).cells)?.votes
}

// Returns the report that stands for a precinct, or none if it hasn't sent one.
pub fn Results.report(self, snapshot: Snapshot, precinct: PrecinctId) -> Report? fails NotOpen {
  view = @view(snapshot)
  header = try @headers.get(u64(precinct), view.headers)
  Report.new(precinct, header.revision, @counts_in(precinct, header, view.cells)) catch _ {
    panic("a report's cells are for different candidates")
  }
}

// Returns a candidate's votes in all precincts. Totals are kept up to date, so this is one lookup.
pub fn Results.total(self, snapshot: Snapshot, candidate: CandidateId) -> Int fails NotOpen {
  @tallies.get(u64(candidate), @view(snapshot).tallies)?.votes else 0
}

// Returns a total for each candidate that some report lists, in order of id.
pub fn Results.candidate_totals(self, snapshot: Snapshot) -> List<CandidateTotal> fails NotOpen {
  var totals = List<CandidateTotal>()
  @tallies.each(@view(snapshot).tallies, (key, tally) => {
    totals.push(CandidateTotal {
      candidate: CandidateId(key),
      votes: tally.votes,
      precincts: tally.precincts,
    })
  })

  totals.sort_by_int(total => Int(total.candidate))
  totals
}

// Returns a total for each precinct that has sent a report, in order of id.
pub fn Results.precinct_totals(self, snapshot: Snapshot) -> List<PrecinctTotal> fails NotOpen {
  var totals = List<PrecinctTotal>()
  @headers.each(@view(snapshot).headers, (key, header) => {
    totals.push(PrecinctTotal {
      precinct: PrecinctId(key),
      revision: header.revision,
      votes: header.votes,
    })
  })

  totals.sort_by_int(total => Int(total.precinct))
  totals
}

pub fn Results.summary(self, snapshot: Snapshot) -> Summary fails NotOpen {
  @view(snapshot).summary
}

// Returns the counts that differ between two snapshots, in order of precinct and then candidate.
// `before` is the count in `from`, which may be the later of the two. The time that this takes
// depends on what was written between them, and not on the size of the table.
pub fn Results.changes(self, from: Snapshot, to: Snapshot) -> List<Change> fails NotOpen {
  var changes = List<Change>()
  @cells.each_change(@view(from).cells, @view(to).cells, (key, before, after) => {
    // A cell also changes when only its link does.
    if before?.votes != after?.votes {
      (precinct, candidate) = split_cell_key(key)
      changes.push(Change { precinct, candidate, before: before?.votes, after: after?.votes })
    }
  })

  // Flipping the top bit keeps the keys' order as Ints, which can have a radix sort.
  changes.sort_by_int(change => Int.wrap(cell_key(change.precinct, change.candidate) ^ (1 << 63)))
  changes
}

pub fn Results.open_snapshot_count(self) -> Int { @readers.size() }

// Returns how many replaced values are being kept for open snapshots, counting those of totals.
pub fn Results.old_version_count(self) -> Int {
  @cells.old_version_count() + @headers.old_version_count() + @tallies.old_version_count()
}

fn Results.view(self, snapshot: Snapshot) -> View { @readers.get(snapshot) else fail NotOpen {} }

fn Results.counts_in(self, precinct: PrecinctId, header: Header, epoch: Int) -> List<Count> {
  var counts = List<Count>(), next = header.first
  while next is some(candidate) {
    cell = @cells.get(cell_key(precinct, candidate), epoch) else panic("a link leads to a cell")
    counts.push(Count { candidate, votes: cell.votes })
    next = cell.candidate_after(candidate)
  }

  counts
}

fn Cell.candidate_after(self, own: CandidateId) -> CandidateId? {
  if @next == own { none } else { @next }
}

fn cell_key(precinct: PrecinctId, candidate: CandidateId) -> u64 {
  // No two counts share a key, so one can't overwrite another.
  claim split_cell_key(result) == (precinct, candidate)

  (u64(precinct) << 32) | u64(candidate)
}

fn split_cell_key(key: u64) -> (PrecinctId, CandidateId) {
  (PrecinctId(key >> 32), CandidateId(key & 0xffff_ffff))
}
