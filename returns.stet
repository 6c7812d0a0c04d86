// Election returns by precinct and candidate, with snapshots that never change.
//
// A writer calls `apply` with batches of reports, and `define_areas` to group precincts. A reader
// calls `open` or `open_at`, asks its questions of that snapshot, and calls `close`.

pub module

part proofs/returns

import ./areas { Area, area_has_the_totals, figures_match, list_of, sums_decide_figures }
import ./atlas { Atlas, blank_epoch, kept_area_is_seen, same_areas_show_the_same }
import ./definitions
import ./history { Epoch, Link, renumbering_keeps_moments }
import ./precincts {
  Precincts, are_in_order, is_change, is_summary_of, is_total_of, place_is_for_a_reader,
  total_is_at_place, votes_are_for_a_reader,
}
import ./readers { Readers, each_value_has_a_snapshot, open_moment_has_a_snapshot }
import ./reports
import ./standings { Borders, Contents, Standings, outcome_of, votes_in }
import ./tallies { Place, Tallies }

pub type PrecinctId = reports.PrecinctId
pub type CandidateId = reports.CandidateId
pub type Count = reports.Count
pub type Report = reports.Report
pub type RepeatedCandidate = reports.RepeatedCandidate
pub type Outcome = reports.Outcome
pub type Snapshot = readers.Snapshot
pub type NotOpen = readers.NotOpen
pub type MomentUnavailable = readers.MomentUnavailable
pub type CandidateTotal = tallies.CandidateTotal
pub type PrecinctTotal = precincts.PrecinctTotal
pub type Summary = precincts.Summary
pub type Change = precincts.Change
pub type AreaId = definitions.AreaId
pub type AreaDefinition = definitions.AreaDefinition
pub type RepeatedPrecinct = definitions.RepeatedPrecinct
pub type AreaSummary = areas.AreaSummary
pub type PrecinctStatus = precincts.PrecinctStatus

// It's unique because a copy would take the original's snapshots for its own. To share one between
// tasks or cores, make a port of it, as in `locked port Night = Results`.
pub unique port type Results {
  precincts: Precincts,
  tallies: Tallies = Tallies.new(),
  atlas: Atlas = Atlas.new(),
  readers: Readers<View>,
  latest_moment: Int = 0,  // The one that `open` gives, whether or not anyone has opened it.
  last_epoch: Epoch = Epoch.max_value(),  // A test lowers this.
  borders: ProofOnly<Borders> = proof_only(Borders {}),
  timeline: ProofOnly<List<Contents>>,  // By moment.
}
  // The totals are those of the newest reports, and no older one is held that no pin needs.
  claim @precincts.agrees_with(@tallies)
  // The newest areas are as they were last defined, and have the sums of the newest reports.
  claim @atlas.has_borders(@borders) and @atlas.adds_up(@latest())
  claim @atlas.history.unseen.is_empty()
  // An epoch is pinned once for each open moment that sees it, and so only while there is one.
  claim every epoch: Epoch {
    @precincts.history.moment_count(epoch) == precinct_moments(@readers.values(), epoch)
  }
  claim every epoch: Epoch {
    @tallies.history.moment_count(epoch) == tally_moments(@readers.values(), epoch)
  }
  claim every epoch: Epoch {
    epoch == blank_epoch
      or @atlas.history.moment_count(epoch) == atlas_moments(@readers.values(), epoch)
  }
  // Its pins show each open snapshot the reports that stood when it was opened, and their totals.
  claim every view in @readers.values() { @precincts.shows(view.precincts, view.standings) }
  claim every view in @readers.values() { is_summary_of(view.summary, view.standings) }
  claim every view in @readers.values() {
    every place: Place {
      view.standings.add_up_to(@tallies.tally_in(view.tallies, place), place)
    }
  }
  claim every view in @readers.values() { @tallies.history.is_pinned(view.tallies) }
  claim every view in @readers.values() { @atlas.shows(view.atlas, view.borders, view.standings) }
  // What a snapshot sees never changes, and only `close` can end it.
  claim every method except [close] {
    every snapshot: Snapshot {
      if (old self).seen_by(snapshot) is some(seen) { identical(@seen_by(snapshot), some(seen)) }
    }
  }
  claim every method except [close] {
    every snapshot: Snapshot {
      if (old self).borders_in(snapshot) is some(seen) {
        identical(@borders_in(snapshot), some(seen))
      }
    }
  }
  // A number stands for the same reports and areas for good, and each snapshot that has it sees
  // them.
  claim @timeline.size == @latest_moment + 1 and 0 <= @readers.highest_opened() <= @latest_moment
  claim @is_numbered(@latest_moment, Contents { standings: @latest(), borders: @borders })
  claim every method {
    every moment, was in old @timeline { identical(@timeline.get(moment), some(was)) }
  }
  claim every moment: Int {
    if @readers.at(moment) is some(view) {
      @is_numbered(moment, Contents { standings: view.standings, borders: view.borders })
    }
  }
  claim every method {
    every snapshot: Snapshot {
      if (old self).moment_of(snapshot) is some(was) and @moment_of(snapshot) is some(now) {
        now == was
      }
    }
  }
  claim every method except [apply, define_areas] { @latest_moment == old @latest_moment }
  // Only a snapshot with the table's own seed can be open in it.
  claim every snapshot: Snapshot { @seen_by(snapshot) is none or snapshot.seed() == @seed() }
  claim every method { @seed() == (old self).seed() }
  // Only `apply` changes which reports stand.
  claim every method except [apply] { identical(@latest(), (old self).latest()) }
  // Only `define_areas` changes which precincts an area has.
  claim every method except [define_areas] { identical(@borders, old @borders) }

spec fn Results.seed(self) -> Int { Int.wrap(@readers.table) }

// The reports that stand now.
spec fn Results.latest(self) -> Standings { @precincts.standings }

// The reports that stood when a snapshot was opened, or none if it isn't open.
spec fn Results.seen_by(self, snapshot: Snapshot) -> Standings? {
  if @readers.get(snapshot) is some(view) { some(view.standings) } else { none }
}

// The areas' lists when a snapshot was opened, or none if it isn't open.
spec fn Results.borders_in(self, snapshot: Snapshot) -> Borders? {
  if @readers.get(snapshot) is some(view) { some(view.borders) } else { none }
}

spec fn Results.moment_of(self, snapshot: Snapshot) -> Int? { @readers.moment_of(snapshot) }

spec fn Results.is_numbered(self, moment: Int, contents: Contents) -> Bool {
  identical(@timeline.get(moment), some(contents))
}

// The snapshot has this number, and sees the reports and areas that stood at that moment.
spec fn Results.is_open_at(self, snapshot: Snapshot, moment: Int) -> Bool {
  @moment_of(snapshot) == moment
    and @seen_by(snapshot) is some(standings)
    and @borders_in(snapshot) is some(borders)
    and @is_numbered(moment, Contents { standings, borders })
}

// The precincts that an area has in a snapshot.
spec fn Results.list_in(self, snapshot: Snapshot, area: AreaId) -> List<PrecinctId>? {
  (try @borders_in(snapshot)).lists.get(area)
}

// The epochs that a moment has pinned, and the summary, reports and borders as they were then.
data View {
  precincts: Epoch,
  tallies: Epoch,
  atlas: Epoch,
  summary: Summary,
  standings: ProofOnly<Standings>,
  borders: ProofOnly<Borders>,
}

// Pass a random number for each table. It's how a table knows its own snapshots, and it keeps a
// feed from choosing ids that collide in the hash table. Two tables with the same seed would read
// and close each other's snapshots.
pub fn Results.new(seed: Int) -> Results {
  claim result.seed() == seed and every snapshot: Snapshot { result.seen_by(snapshot) is none }
  claim every precinct: PrecinctId { result.latest().report(precinct) is none }
  claim every area: AreaId { result.borders.lists.get(area) is none }
  claim result.latest_moment == 0

  bits = u64.wrap(seed)
  empty = Precincts.new(bits)
  Results {
    timeline: proof_only([Contents { standings: empty.standings, borders: Borders {} }]),
    precincts: empty,
    readers: Readers.new(bits),
  }
}

// Applies the reports in order, and returns what became of each. A snapshot sees all that a batch
// changed or none of it. The batch begins a new moment if any of its reports is applied.
pub fn Results.apply(edit self, batch: [Report]) -> List<Outcome> {
  spec before = (old self).latest()

  claim result.size == batch.size
  claim every i, report in batch {
    result[i] == outcome_of(report, before.report_after(batch[..i], report.precinct))
  }

  claim every precinct: PrecinctId {
    @latest().report(precinct) == before.report_after(batch, precinct)
  }

  // An older report never replaces a newer one, and a newer one is never lost.
  claim every precinct: PrecinctId {
    if before.report(precinct) is some(was) {
      @latest().report(precinct) is some(now) and (now == was or now.revision > was.revision)
    }
  }

  claim every sent in batch {
    @latest().report(sent.precinct) is some(now) and now.revision >= sent.revision
  }

  // A precinct's report is one that it sent, whole, and never a mixture.
  claim every precinct: PrecinctId {
    if @latest().report(precinct) is some(now) {
      before.report(precinct) == now or (batch.has(now) and now.precinct == precinct)
    }
  }

  claim @latest_moment == old @latest_moment + Int(result.has(:applied))

  outcomes = @precincts.apply(batch, edit @tallies, edit @atlas)
  proof views_keep_their_areas(old @atlas, @atlas, @readers.values())
  if outcomes.has(:applied) {
    @latest_moment += 1
    @timeline =
      proof_only(@timeline + [Contents { standings: @precincts.standings, borders: @borders }])
  }

  outcomes
}

// Gives each area its new list of precincts, in order, and counts the reports that already stand.
// An empty list removes its area. A snapshot sees all that a batch changed or none of it. The batch
// begins a new moment unless it's empty, even if it changes nothing.
pub fn Results.define_areas(edit self, batch: [AreaDefinition]) {
  claim every area: AreaId {
    @borders.lists.get(area) == (old @borders).list_after(batch, area)
  }

  claim @latest_moment == old @latest_moment + Int(batch.size > 0)

  // Definitions that change nothing take no room, whichever snapshots are open.
  claim if (old @borders).already_has(batch) { identical(@atlas, old @atlas) }

  if batch.is_empty() { return }

  for i, definition in batch {
    invariant every area: AreaId {
      @borders.lists.get(area) == (old @borders).list_after(batch[..i], area)
    }

    invariant @atlas.has_borders(@borders) and @atlas.adds_up(@precincts.standings)
    invariant if (old @borders).already_has(batch) { identical(@atlas, old @atlas) }

    if not @atlas.already_has(definition) {
      @atlas.set(definition.area, @precincts.area_of(definition))
    }

    @borders = proof_only(@borders.with_definition(definition))
  }

  proof views_keep_their_areas(old @atlas, @atlas, @readers.values())
  @latest_moment += 1
  @timeline =
    proof_only(@timeline + [Contents { standings: @precincts.standings, borders: @borders }])
}

// Opens a snapshot of the results as they are now, in constant time. Until it's closed, the table
// keeps each value that it can see.
pub fn Results.open(edit self) -> Snapshot {
  claim (old self).seen_by(result) is none and identical(@seen_by(result), some(@latest()))
  claim @borders_in(result) is some(borders) and identical(borders, @borders)
  claim @is_open_at(result, @latest_moment)

  if max(max(@precincts.now(), @tallies.now()), @atlas.now()) >= @last_epoch { @renumber() }
  @readers.join(@latest_moment) else @open_first()
}

// Opens a snapshot by its moment's number, in constant time. That has to be the latest moment, or
// one that an open snapshot has, since the table keeps no other.
pub fn Results.open_at(edit self, moment: Int) -> Snapshot fails MomentUnavailable {
  claim succeeds
    == (moment == @latest_moment or any other: Snapshot { (old self).moment_of(other) == moment })
  claim if succeeds {
    (old self).seen_by(result) is none and @is_open_at(result, moment)
  } else {
    fails MomentUnavailable { moment: named } and named == moment and identical(self, old self)
  }

  proof open_moment_has_a_snapshot(@readers, moment)
  if moment == @latest_moment { return @open() }
  @readers.join(moment) else fail MomentUnavailable { moment }
}

// A moment's first snapshot takes the pins, and the last one to close gives them up.
inline fn Results.open_first(edit self) -> Snapshot {
  proved require @readers.at(@latest_moment) is none
  claim (old self).seen_by(result) is none and @is_open_at(result, @latest_moment)

  @readers.open(@latest_moment, View {
    precincts: @precincts.pin(),
    tallies: @tallies.pin(),
    atlas: @atlas.pin(),
    summary: @precincts.summary,
    standings: @precincts.standings,
    borders: @borders,
  })
}

// Epochs run out after some four billion snapshots, and this starts them again.
fn Results.renumber(edit self) {
  claim every snapshot: Snapshot { identical(@seen_by(snapshot), (old self).seen_by(snapshot)) }
  claim every snapshot: Snapshot {
    identical(@borders_in(snapshot), (old self).borders_in(snapshot))
  }

  spec before = self
  @readers.edit_each(view => View {
    ..view,
    precincts: @precincts.renumbered(view.precincts),
    tallies: @tallies.renumbered(view.tallies),
    atlas: @atlas.renumbered(view.atlas),
  })

  @precincts.renumber()
  @tallies.renumber()
  @atlas.renumber()
  proof {
    (was, now) = (before.readers.values(), @readers.values())
    renumbering_keeps_moments(
      before.precincts.history,
      @precincts.history,
      was,
      now,
      view => view.precincts,
    )
    renumbering_keeps_moments(
      before.tallies.history,
      @tallies.history,
      was,
      now,
      view => view.tallies,
    )
    renumbering_keeps_atlas_moments(before.atlas, @atlas, was, now)
  }
}

// Closes a snapshot, and reclaims the versions that only it could see.
pub fn Results.close(edit self, snapshot: Snapshot) fails NotOpen {
  claim fails == ((old self).seen_by(snapshot) is none)
  claim @seen_by(snapshot) is none
  claim every other: Snapshot {
    other == snapshot or identical(@seen_by(other), (old self).seen_by(other))
  }

  claim every other: Snapshot {
    other == snapshot or identical(@borders_in(other), (old self).borders_in(other))
  }

  spec before = self
  view = @readers.close(snapshot) else return
  proof one_moment_closes(before.readers.values(), @readers.values(), view)
  @precincts.unpin(view.precincts, edit @tallies)
  @tallies.unpin(view.tallies)
  @atlas.unpin(view.atlas)
  prove every other in @readers.values() {
    any held in before.readers.values() { identical(held, other) }
  }

  prove every other in @readers.values() {
    @precincts.history.moment_count(other.precincts) > 0
      and @tallies.history.moment_count(other.tallies) > 0
      and @atlas.history.is_pinned(other.atlas)
  }

  proof views_keep_their_areas(old @atlas, @atlas, @readers.values())
  prove every epoch: Epoch {
    every place: Place {
      if @tallies.history.is_pinned(epoch) {
        @tallies.tally_in(epoch, place) == before.tallies.tally_in(epoch, place)
      }
    }
  }
}

// Returns the number of a snapshot's moment, for `open_at`. A new table is at moment 0.
pub fn Results.moment(self, snapshot: Snapshot) -> Int fails NotOpen {
  claim fails == (@seen_by(snapshot) is none)
  claim if succeeds { @is_open_at(snapshot, result) }

  @readers.moment_of(snapshot) else fail NotOpen {}
}

// Returns none if the precinct hasn't reported, or its report doesn't list the candidate.
pub simd fn Results.votes(
  self,
  snapshot: Snapshot,
  precinct: PrecinctId,
  candidate: CandidateId,
) -> u32? fails NotOpen {
  claim if @seen_by(snapshot) is some(seen) {
    succeeds and result == votes_in(seen.report(precinct), candidate)
  } else {
    fails
  }

  @precincts.start_read(precinct)
  @precincts.votes(precinct, candidate, @view(snapshot).precincts)
}

// Returns the report that stands for a precinct, or none if it hasn't sent one.
pub simd fn Results.report(self, snapshot: Snapshot, precinct: PrecinctId) -> Report?
    fails NotOpen {
  claim if @seen_by(snapshot) is some(seen) {
    succeeds and result == seen.report(precinct)
  } else {
    fails
  }

  @precincts.start_read(precinct)
  @precincts.report(precinct, @view(snapshot).precincts)
}

// Returns a candidate's votes in all precincts. Totals are kept up to date, so this is one lookup.
pub fn Results.total(self, snapshot: Snapshot, candidate: CandidateId) -> Int fails NotOpen {
  claim if @seen_by(snapshot) is some(seen) {
    succeeds and result == seen.total(candidate)
  } else {
    fails
  }

  view = @view(snapshot)
  proof total_is_at_place(@precincts, @tallies, view.precincts, view.standings, candidate)
  @tallies.total(candidate, view.tallies)
}

// Returns a total for each candidate that some report lists, in order of id.
pub fn Results.candidate_totals(self, snapshot: Snapshot) -> List<CandidateTotal> fails NotOpen {
  claim if succeeds {
    every i in 1..result.size { result[i - 1].candidate < result[i].candidate }
  }

  claim if @seen_by(snapshot) is some(seen) {
    succeeds
      and every total: CandidateTotal { result.has(total) == seen.has_candidate_total(total) }
  } else {
    fails
  }

  view = @view(snapshot)
  prove every total: CandidateTotal {
    @tallies.is_total_in(total, view.tallies) == view.standings.has_candidate_total(total)
  } by {
    total_is_at_place(@precincts, @tallies, view.precincts, view.standings, total.candidate)
  }

  @tallies.totals(view.tallies)
}

// Returns a total for each precinct that has sent a report, in order of id.
pub fn Results.precinct_totals(self, snapshot: Snapshot) -> List<PrecinctTotal> fails NotOpen {
  claim if succeeds {
    every i in 1..result.size { result[i - 1].precinct < result[i].precinct }
  }

  claim if @seen_by(snapshot) is some(seen) {
    succeeds and every total: PrecinctTotal {
      result.has(total) == is_total_of(total, seen.report(total.precinct))
    }
  } else {
    fails
  }

  @precincts.totals(@view(snapshot).precincts)
}

pub fn Results.summary(self, snapshot: Snapshot) -> Summary fails NotOpen {
  claim if @seen_by(snapshot) is some(seen) {
    succeeds and is_summary_of(result, seen)
  } else {
    fails
  }

  @view(snapshot).summary
}

// Returns the counts that differ between two snapshots, in order of precinct and then candidate.
// `before` is the count in `from`, which may be the later of the two. The time that this takes
// depends on what was written between them, and on how many newer versions of that are kept, but
// not on the size of the table.
pub fn Results.changes(self, from: Snapshot, to: Snapshot) -> List<Change> fails NotOpen {
  claim if succeeds { are_in_order(result) }

  // Each count that differs is listed once, and nothing else is.
  claim if @seen_by(from) is some(before) and @seen_by(to) is some(after) {
    succeeds and every change: Change {
      result.count_of(change)
        == Int(is_change(change, before.report(change.precinct), after.report(change.precinct)))
    }
  } else {
    fails
  }

  @precincts.changes(@view(from).precincts, @view(to).precincts)
}

// An area's sums are kept up to date, so this and the next two don't visit its precincts. Each read
// of one area returns none if the snapshot doesn't have it.
pub fn Results.area_summary(self, snapshot: Snapshot, area: AreaId) -> AreaSummary? fails NotOpen {
  claim fails == (@seen_by(snapshot) is none)
  claim if succeeds { (result is none) == (@list_in(snapshot, area) is none) }
  claim if succeeds and result is some(summary) {
    summary.area == area and @has_area_summary(snapshot, summary)
  }

  @area(snapshot, area)?.summary
}

spec fn Results.has_area_summary(self, snapshot: Snapshot, summary: AreaSummary) -> Bool {
  @seen_by(snapshot) is some(seen)
    and @list_in(snapshot, summary.area) is some(precincts)
    and seen.has_summary_in(precincts, summary)
}

// Returns a candidate's votes in an area, which are 0 if no report there lists them.
pub fn Results.area_total(self, snapshot: Snapshot, area: AreaId, candidate: CandidateId) -> Int?
    fails NotOpen {
  claim fails == (@seen_by(snapshot) is none)
  claim if succeeds { (result is none) == (@list_in(snapshot, area) is none) }
  claim if @seen_by(snapshot) is some(seen) and @list_in(snapshot, area) is some(precincts) {
    succeeds and result is some(votes) and votes == seen.total_in(precincts, candidate)
  }

  found = try @area(snapshot, area)
  found.total(candidate)
}

// Returns a total for each candidate that some report in the area lists, in order of id.
pub fn Results.area_candidate_totals(
  self,
  snapshot: Snapshot,
  area: AreaId,
) -> List<CandidateTotal>? fails NotOpen {
  claim fails == (@seen_by(snapshot) is none)
  claim if succeeds { (result is none) == (@list_in(snapshot, area) is none) }
  claim if succeeds and result is some(totals) {
    every i in 1..totals.size { totals[i - 1].candidate < totals[i].candidate }
  }

  claim if succeeds and result is some(totals) {
    every total: CandidateTotal { totals.has(total) == @has_area_total(snapshot, area, total) }
  }

  found = try @area(snapshot, area)
  found.candidate_totals()
}

spec fn Results.has_area_total(
  self,
  snapshot: Snapshot,
  area: AreaId,
  total: CandidateTotal,
) -> Bool {
  @seen_by(snapshot) is some(seen)
    and @list_in(snapshot, area) is some(precincts)
    and seen.has_total_in(precincts, total)
}

// Returns an area's precincts in order of id, each with whether it's reporting.
pub fn Results.area_precincts(self, snapshot: Snapshot, area: AreaId) -> List<PrecinctStatus>?
    fails NotOpen {
  claim fails == (@seen_by(snapshot) is none)
  claim if succeeds { (result is none) == (@list_in(snapshot, area) is none) }
  claim if @seen_by(snapshot) is some(seen) and @list_in(snapshot, area) is some(precincts) {
    succeeds
      and result is some(statuses)
      and statuses.size == precincts.size
      and every i, precinct in precincts {
        statuses[i] == PrecinctStatus { precinct, is_reporting: seen.counts(precinct).size > 0 }
      }
  }

  claim if succeeds and result is some(statuses) {
    every i in 1..statuses.size { statuses[i - 1].precinct < statuses[i].precinct }
  }

  epoch = @view(snapshot).precincts
  found = try @area(snapshot, area)
  found.precincts.map(precinct => @precincts.status(precinct, epoch))
}

// Returns every area's summary, in order of id.
pub fn Results.area_summaries(self, snapshot: Snapshot) -> List<AreaSummary> fails NotOpen {
  claim fails == (@seen_by(snapshot) is none)
  claim if succeeds {
    every i in 1..result.size { result[i - 1].area < result[i].area }
  }

  claim if succeeds {
    every summary: AreaSummary { result.has(summary) == @has_area_summary(snapshot, summary) }
  }

  view = @view(snapshot)
  proof view_has_its_areas(self, snapshot)
  @atlas.summaries(view.atlas)
}

// Returns the areas whose summary or candidate totals differ between two snapshots, or that only
// one of them has, in order of id. Either may be the later. Areas that nothing touched in between
// take no time.
pub fn Results.changed_areas(self, from: Snapshot, to: Snapshot) -> List<AreaId> fails NotOpen {
  claim fails == (@seen_by(from) is none or @seen_by(to) is none)
  claim if succeeds { result.is_sorted() }
  claim if succeeds {
    every area: AreaId {
      result.count_of(area) == Int(@has_area_changed(area, from, to))
    }
  }

  (a, b) = (@view(from).atlas, @view(to).atlas)
  prove every area: AreaId {
    figures_match(@atlas.area_in(min(a, b), area), @atlas.area_in(max(a, b), area))
      != @has_area_changed(area, from, to)
  } by {
    changed_areas_have_other_figures(self, area, from, to)
  }

  @atlas.changed(min(a, b), max(a, b))
}

spec fn Results.has_area_changed(self, area: AreaId, from: Snapshot, to: Snapshot) -> Bool {
  if @seen_by(from) is some(before)
      and @list_in(from, area) is some(old_list)
      and @seen_by(to) is some(after)
      and @list_in(to, area) is some(new_list) {
    not before.has_same_sums(old_list, after, new_list)
  } else {
    @list_in(from, area) is not none or @list_in(to, area) is not none
  }
}

pub fn Results.open_snapshot_count(self) -> Int { @readers.size() }

// Returns how many replaced reports are being kept for open snapshots. "No report yet" counts as
// one, if a snapshot sees that for a precinct that has reported since.
pub fn Results.old_version_count(self) -> Int { @precincts.old_version_count }

fn Results.view(self, snapshot: Snapshot) -> View { @readers.get(snapshot) else fail NotOpen {} }

fn Results.area(self, snapshot: Snapshot, id: AreaId) -> read Area? fails NotOpen {
  claim fails == (@seen_by(snapshot) is none)
  claim if succeeds { list_of(result) == @list_in(snapshot, id) }
  claim if succeeds and result is some(area) and @seen_by(snapshot) is some(seen) {
    area.summary.area == id and area.is_sum_of(seen)
  }

  view = @view(snapshot)
  proof view_has_its_areas(self, snapshot)
  @atlas.area(id, view.atlas)
}

// Two snapshots with the same number see the same reports and areas, which decide every answer.
internal proof fn same_moment_looks_the_same(results: Results, a: Snapshot, b: Snapshot) {
  require results.moment_of(a) == results.moment_of(b)
  claim identical(results.seen_by(a), results.seen_by(b))
  claim identical(results.borders_in(a), results.borders_in(b))
}

// Every view is an open snapshot's. So where a claim about room says that some view sees a value,
// an open snapshot does.
internal proof fn closed_moments_have_no_view(results: Results) {
  claim every view in results.readers.values() {
    any snapshot: Snapshot { identical(results.readers.get(snapshot), some(view)) }
  }

  each_value_has_a_snapshot(results.readers)
}

// A candidate takes up room only while the newest reports, or an open snapshot's, list them.
internal proof fn unseen_candidates_take_no_room(results: Results, candidate: CandidateId) {
  claim results.tallies.place_of(candidate) is none
    or results.latest().lists(candidate)
    or any view in results.readers.values() { view.standings.lists(candidate) }

  place_is_for_a_reader(results.precincts, results.tallies, candidate)
  prove every epoch: Epoch {
    if results.precincts.history.is_pinned(epoch) {
      any view in results.readers.values() { view.precincts == epoch }
    }
  }

  // Without this step, the proof needs the longer search.
  prove every view in results.readers.values() {
    every precinct: PrecinctId {
      if votes_in(results.precincts.report_in(view.precincts, precinct), candidate) is not none {
        view.standings.lists(candidate)
      }
    }
  }
}

// An old version of an area, with its list and totals, is held only while an open snapshot sees it.
internal proof fn unseen_areas_take_no_room(results: Results, link: Link) {
  claim if results.atlas.history.value_at(link) is some(some(area)) {
    any view in results.readers.values() {
      identical(results.atlas.area_in(view.atlas, area.summary.area), some(area))
    }
  }

  kept_area_is_seen(results.atlas, link)
  prove every epoch: Epoch {
    if results.atlas.history.is_pinned(epoch) and epoch != blank_epoch {
      any view in results.readers.values() { view.atlas == epoch }
    }
  }
}

// The votes outside the slots are just those of the newest reports, and of open snapshots' reports.
internal proof fn unseen_votes_take_no_room(results: Results, number: Int) {
  spec spill = results.precincts.spill

  claim if spill.owner_of(number) is some(id) {
    spill.has_votes(number, results.latest().report(id.precinct))
      or any view in results.readers.values() {
        spill.has_votes(number, view.standings.report(id.precinct))
      }
  } else {
    spill.votes_in(number).is_empty()
  }

  votes_are_for_a_reader(results.precincts, number)
  prove every epoch: Epoch {
    if results.precincts.history.is_pinned(epoch) {
      any view in results.readers.values() { view.precincts == epoch }
    }
  }
}
