// Election returns by precinct and candidate, with snapshots that never change.
//
// A writer calls `apply` with batches of reports. A reader calls `open`, asks its questions of that
// snapshot, and calls `close`.

pub module

import ./history { Epoch }
import ./precincts { Precincts }
import ./readers { Readers }
import ./reports
import ./tallies { Tallies }

pub type ReportId = reports.ReportId

pub type PrecinctId = reports.PrecinctId
pub type CandidateId = reports.CandidateId
pub type Count = reports.Count
pub type Report = reports.Report
pub type RepeatedCandidate = reports.RepeatedCandidate
pub type Outcome = reports.Outcome
pub type Snapshot = readers.Snapshot
pub type NotOpen = readers.NotOpen
pub type CandidateTotal = tallies.CandidateTotal
pub type PrecinctTotal = precincts.PrecinctTotal
pub type Summary = precincts.Summary
pub type Change = precincts.Change

// It's unique because a copy would take the original's snapshots for its own. To share one between
// tasks or cores, make a port of it, as in `locked port Night = Results`.
pub unique port type Results {
  precincts: Precincts,
  tallies: Tallies = Tallies.new(),
  readers: Readers<View>,
  last_epoch: Epoch = Epoch.max_value(),  // A test lowers this.
}
  claim @precincts.agrees_with(@tallies)

// The epochs that a snapshot has pinned, and the summary as it was then.
data View { precincts: Epoch, tallies: Epoch, summary: Summary }

// Pass a random number for each table. It's how a table knows its own snapshots, and it keeps a
// feed from choosing ids that collide in the hash table.
pub fn Results.new(seed: Int) -> Results {
  bits = u64.wrap(seed)
  Results { precincts: Precincts.new(bits), readers: Readers.new(bits) }
}

// Applies the reports in order, and returns what became of each. A snapshot sees all that a batch
// changed or none of it.
pub fn Results.apply(edit self, batch: [Report]) -> List<Outcome> {
  @precincts.apply(batch, edit @tallies)
}

// Opens a snapshot of the results as they are now, in constant time. Until it's closed, the table
// keeps each value that it can see.
pub fn Results.open(edit self) -> Snapshot {
  if max(@precincts.now(), @tallies.now()) >= @last_epoch { @renumber() }
  @readers.open(View {
    precincts: @precincts.pin(),
    tallies: @tallies.pin(),
    summary: @precincts.summary,
  })
}

// Epochs run out after some four billion snapshots, and this starts them again.
fn Results.renumber(edit self) {
  @readers.edit_each(view => View {
    ..view,
    precincts: @precincts.renumbered(view.precincts),
    tallies: @tallies.renumbered(view.tallies),
  })

  @precincts.renumber()
  @tallies.renumber()
}

// Closes a snapshot, and reclaims the versions that only it could see.
pub fn Results.close(edit self, snapshot: Snapshot) fails NotOpen {
  view = @readers.close(snapshot)
  @precincts.unpin(view.precincts, edit @tallies)
  @tallies.unpin(view.tallies)
}

// Returns none if the precinct hasn't reported, or its report doesn't list the candidate.
pub simd fn Results.votes(
  self,
  snapshot: Snapshot,
  precinct: PrecinctId,
  candidate: CandidateId,
) -> u32? fails NotOpen {
  @precincts.start_read(precinct)
  @precincts.votes(precinct, candidate, @view(snapshot).precincts)
}

// Returns the report that stands for a precinct, or none if it hasn't sent one.
pub simd fn Results.report(self, snapshot: Snapshot, precinct: PrecinctId) -> Report?
    fails NotOpen {
  @precincts.start_read(precinct)
  @precincts.report(precinct, @view(snapshot).precincts)
}

// Returns a candidate's votes in all precincts. Totals are kept up to date, so this is one lookup.
pub fn Results.total(self, snapshot: Snapshot, candidate: CandidateId) -> Int fails NotOpen {
  @tallies.total(candidate, @view(snapshot).tallies)
}

// Returns a total for each candidate that some report lists, in order of id.
pub fn Results.candidate_totals(self, snapshot: Snapshot) -> List<CandidateTotal> fails NotOpen {
  @tallies.totals(@view(snapshot).tallies)
}

// Returns a total for each precinct that has sent a report, in order of id.
pub fn Results.precinct_totals(self, snapshot: Snapshot) -> List<PrecinctTotal> fails NotOpen {
  @precincts.totals(@view(snapshot).precincts)
}

pub fn Results.summary(self, snapshot: Snapshot) -> Summary fails NotOpen {
  @view(snapshot).summary
}

// Returns the counts that differ between two snapshots, in order of precinct and then candidate.
// `before` is the count in `from`, which may be the later of the two. The time that this takes
// depends on what was written between them, and not on the size of the table.
pub fn Results.changes(self, from: Snapshot, to: Snapshot) -> List<Change> fails NotOpen {
  @precincts.changes(@view(from).precincts, @view(to).precincts)
}

pub fn Results.open_snapshot_count(self) -> Int { @readers.size() }

// Returns how many replaced values are being kept for open snapshots, counting those of totals.
pub fn Results.old_version_count(self) -> Int {
  @precincts.old_version_count() + @tallies.old_version_count
}

fn Results.view(self, snapshot: Snapshot) -> View { @readers.get(snapshot) else fail NotOpen {} }
