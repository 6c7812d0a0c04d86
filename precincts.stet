// Each precinct's report, with the newest one in its hash slot and older ones in a side array. A
// whole report is one version, so reading any of it takes one cache miss, and it can't be torn.
//
// Every change to a count is also made to the Tallies and the Atlas that are passed in.

part changes, proofs/precincts

import sorted/numbers { sort_u64s }
import ./areas { Area, area_counts_one_more }
import ./atlas { Atlas, areas_follow_report }
import ./ballots { Ballots, ballot_has_places, ballot_is_in_use, place_has_user }
import ./definitions { AreaDefinition }
import ./flat_table { FlatTable }
import ./history { Epoch, History, Kept, Link, held_value_is_seen, seen_value_is_held, unwritten }
import ./ordered_ids {
  OrderedIds, has_no_key_twice, high_half, keys_decide_order, low_half, pair, pairs_sort_by_halves,
  sorted_keys_ascend, times_listed,
}
import ./reports { CandidateId, Count, Outcome, PrecinctId, Report, ReportId }
import ./rows { Row, Spill, each_bit }
import ./standings { Standings, outcome_of, votes_in }
import ./tallies { Place, Tallies, Tally }

pub data PrecinctTotal { precinct: PrecinctId, revision: Int, votes: Int }

pub spec fn is_total_of(total: PrecinctTotal, standing: Report?) -> Bool {
  standing is some(report) and total.revision == report.revision and total.votes == report.total()
}

// A precinct is reporting if its report has at least one count.
pub data Summary { votes: Int, precincts_reporting: Int }

const blank_summary = Summary { votes: 0, precincts_reporting: 0 }

pub spec fn is_summary_of(summary: Summary, standings: Standings) -> Bool {
  summary.votes == standings.all_votes()
    and summary.precincts_reporting == standings.precincts_reporting()
}

pub data PrecinctStatus { precinct: PrecinctId, is_reporting: Bool }

// A count is none on the side where the precinct's report doesn't list the candidate.
pub data Change { precinct: PrecinctId, candidate: CandidateId, before: u32?, after: u32? }

// A slot is never removed, since its revision is what keeps older reports out. Each row, in a slot
// or in the history, owns a use of its ballot and any spilled votes.
pub type Precincts {
  newest: FlatTable<Row>,
  pub readonly history: History<Row> = History.new(),
  ballots: Ballots,
  pub readonly spill: Spill = Spill.new(),
  order: OrderedIds = OrderedIds.new(),
  pub readonly old_version_count: Int = 0,
  pub readonly summary: Summary = blank_summary,
  pub readonly standings: ProofOnly<Standings> = proof_only(Standings {}),
  rows: ProofOnly<SpecMap<ReportId, Row>> = proof_only(SpecMap<ReportId, Row>()),
}
  claim @newest.is_valid()
  claim every key: u32 {
    if @newest.slot_of(key) is some(slot) {
      @history.is_head(slot)
    } else {
      @history.newest(key) is none
    }
  }
  claim every key: u32 { identical(@history.newest(key), @standings.rows.get(key)) }
  claim is_order_of(@order, @newest.positions)
  claim are_whole(@rows, @ballots, @spill)
  claim every key: u32 {
    if @history.newest(key) is some(row) { @owns(row) and u32(row.report.precinct) == key }
  }
  // A report in the side array is older than the one in its slot, and is there only once.
  claim every link: Link {
    if @history.stored_at(link) is some((key, row)) {
      @owns(row)
        and u32(row.report.precinct) == key
        and @history.newest(key) is some(newest)
        and row.report.revision < newest.report.revision
    }
  }
  claim every link: Link {
    every other: Link {
      if @history.stored_at(link) is some((_, a)) and @history.stored_at(other) is some((_, b)) {
        link == other or a.report.id() != b.report.id()
      }
    }
  }
  claim every method except [pin, unpin, renumber] { @history.has_identical_pins(old @history) }
  claim every method except [unpin, discard, unlink] { @history.unseen == old @history.unseen }

spec fn Precincts.is_backed_by(self, tallies: Tallies) -> Bool { are_backed(@ballots, tallies) }

// Every row that has left the table has been dropped.
spec fn Precincts.has_no_lost_rows(self) -> Bool {
  every id: ReportId {
    if @rows.get(id) is not none { is_held(@history, id) }
  }
}

// The epoch is pinned, and sees these reports.
pub spec fn Precincts.shows(self, epoch: Epoch, standings: Standings) -> Bool {
  @history.is_pinned(epoch) and every key: u32 {
    identical(@history.value_in(epoch, key), standings.rows.get(key))
  }
}

pub spec fn Precincts.report_in(self, epoch: Epoch, precinct: PrecinctId) -> Report? {
  if @history.value_in(epoch, u32(precinct)) is some(row) { some(row.report) } else { none }
}

// What holds between calls.
pub spec fn Precincts.agrees_with(self, tallies: Tallies) -> Bool {
  @is_backed_by(tallies)
    and @is_tidy()
    and are_totals_of(tallies, @standings)
    and is_summary_of(@summary, @standings)
}

// No row is left that's neither a precinct's newest nor needed by a pin.
pub spec fn Precincts.is_tidy(self) -> Bool { @history.unseen.is_empty() and @has_no_lost_rows() }

pub fn Precincts.new(seed: u64) -> Precincts {
  claim every tallies: Tallies {
    if tallies.is_new() { result.agrees_with(tallies) }
  }

  claim every epoch: Epoch { not result.history.is_pinned(epoch) }
  claim every precinct: PrecinctId { result.standings.report(precinct) is none }

  Precincts { newest: FlatTable.new(Row.blank(), seed), ballots: Ballots.new(seed) }
}

pub simd fn Precincts.apply(
  edit self,
  batch: [Report],
  edit tallies: Tallies,
  edit atlas: Atlas,
) -> List<Outcome> {
  proved require @agrees_with(tallies) and atlas.adds_up(@standings)
  proved require atlas.history.unseen.is_empty()
  claim @agrees_with(tallies) and tallies.history.has_identical_pins(old tallies.history)
  claim atlas.adds_up(@standings) and atlas.is_only_recounted(old atlas)
  claim result.size == batch.size
  claim result.has(:applied) or identical(@standings, old @standings)
  claim every i, report in batch {
    result[i] == outcome_of(report, (old @standings).report_after(batch[..i], report.precinct))
  }

  claim every precinct: PrecinctId {
    identical(@standings.report(precinct), (old @standings).report_after(batch, precinct))
  }

  var outcomes = List<Outcome>()
  outcomes.reserve_exact(batch.size)
  for i, report in batch {
    invariant @agrees_with(tallies) and outcomes.size == i

    invariant every precinct: PrecinctId {
      identical(@standings.report(precinct), (old @standings).report_after(batch[..i], precinct))
    }

    // Cache misses take most of the time, so a later report's slot loads while this one is applied.
    if batch.get(i + 8) is some(upcoming) { @prefetch(u32(upcoming.precinct)) }
    if batch.get(i + 4) is some(upcoming) {
      slot = @newest.slots[@newest.guess(u32(upcoming.precinct))]
      @history.prefetch(slot.older)
      @ballots.prefetch(slot.value.ballot)
    }

    outcomes.push(@apply_report(report, edit tallies, edit atlas))
  }

  @order.tidy(batch.size)
  tallies.tidy(batch.size)
  outcomes
}

inline fn Precincts.prefetch(self, key: u32) { @newest.slots.prefetch(@newest.guess(key)) }

inline fn Precincts.apply_report(
  edit self,
  report: Report,
  edit tallies: Tallies,
  edit atlas: Atlas,
) -> Outcome {
  proved require @agrees_with(tallies) and atlas.adds_up(@standings)
  proved require atlas.history.unseen.is_empty()
  claim @agrees_with(tallies) and tallies.history.has_identical_pins(old tallies.history)
  claim atlas.adds_up(@standings) and atlas.is_only_recounted(old atlas)
  claim result == outcome_of(report, (old @standings).report(report.precinct))
  claim if result is :applied {
    @has_applied(report, old self)
  } else {
    identical(self, old self) and identical(tallies, old tallies)
  }

  position = @newest.find(u32(report.precinct))
  outcome = @judge(report, position)
  if outcome is not :applied { return outcome }

  if not atlas.is_empty() {
    atlas.recount(report.precinct, @newest_counts(report.precinct), report.counts)
  }

  if position is some(at) {
    @correct(at, report, edit tallies)
  } else {
    @add_first(report, edit tallies)
  }

  proof areas_follow_report(old atlas, atlas, report.precinct, old @standings, @standings)
  outcome
}

// `position` is that of the precinct's slot, or none if this is its first report.
inline fn Precincts.judge(self, report: Report, position: Int?) -> Outcome {
  proved require @newest.positions.get(u32(report.precinct)) == position
  claim result == outcome_of(report, @standings.report(report.precinct))

  at = position else return :applied
  standing = @newest.slots[at].value
  prove identical(@newest.slot_of(u32(report.precinct)), some(@newest.slots[at]))
    and @owns(standing)
  if report.revision > standing.revision() { return :applied }
  if report.revision < standing.revision() { return :stale }
  if @has_candidates(standing, report) and @has_votes(standing, report.counts) {
    :repeat
  } else {
    :conflict
  }
}

inline fn Precincts.has_candidates(self, row: Row, report: Report) -> Bool {
  proved require @owns(row)
  claim result == (row.report.candidates() == report.candidates())

  prove is_whole(row, @ballots, @spill) and @ballots.is_valid()
  proof ballot_is_in_use(@ballots, row.ballot, row.report)
  @ballots.fits(row.ballot, report.counts)
}

inline fn Precincts.correct(edit self, at: Int, report: Report, edit tallies: Tallies) {
  proved require @newest.positions.get(u32(report.precinct)) == at
  proved require @standings.report(report.precinct) is some(standing)
    and standing.revision < report.revision
  proved require @agrees_with(tallies)
  claim @agrees_with(tallies) and tallies.history.has_identical_pins(old tallies.history)
  claim @has_applied(report, old self)

  replaced = @newest.slots[at]
  prove identical(@newest.slot_of(u32(report.precinct)), some(replaced)) and @owns(replaced.value)
  row = if @has_candidates(replaced.value, report) {
    @make_row_like(replaced.value, report)
  } else {
    @make_row(report, edit tallies)
  }

  @tally_changes(replaced.value, row, edit tallies)
  proof totals_stay_right(@standings, row, old tallies, tallies)
  @summary.recount(@summary_of(replaced.value), @summary_of(row))

  if @overwrite(at, row) {
    @old_version_count += 1
  } else {
    @drop_row(replaced.value, edit tallies)
  }
}

// Returns whether the row that was in the slot has been kept for a pin.
inline fn Precincts.overwrite(edit self, at: Int, row: Row) -> Bool {
  spec replaced = (old @standings).report(row.report.precinct) else row.report

  proved require @newest.positions.get(u32(row.report.precinct)) == at and @owns(row)
  proved require replaced.revision < row.report.revision
  claim identical(@standings, (old @standings).with_row(row)) and @has_rows_of(old self)
  claim every id: ReportId {
    is_held(@history, id)
      == if id == replaced.id() {
        result
      } else {
        id == row.report.id() or is_held(old @history, id)
      }
  }

  prove @newest.slot_of(u32(row.report.precinct)) is not none
  edit slot = @newest.slots[at]
  is_kept = @history.prepare_write(edit slot)
  slot.value = row
  @history.finish_write(slot)
  prove if is_kept {
    @history.stored_at(slot.older) is some((_, kept)) and kept.report.id() == replaced.id()
  }

  @standings = proof_only(@standings.with_row(row))
  is_kept
}

inline fn Precincts.make_row(edit self, report: Report, edit tallies: Tallies) -> Row {
  proved require @is_backed_by(tallies) and @rows.get(report.id()) is none
  claim @has_made(result, report, old self)
  claim @is_backed_by(tallies) and tallies.shows_same_as(old tallies)

  var row = @spill.pack(report, @ballots.acquire(report, edit tallies))
  row.places = proof_only(@ballots.places_of(row.ballot))
  @rows = proof_only(@rows.with_entry(report.id(), row))
  row
}

// The two have the same candidates, so this needn't look for a ballot.
inline fn Precincts.make_row_like(edit self, model: Row, report: Report) -> Row {
  proved require @owns(model) and model.report.candidates() == report.candidates()
  proved require @rows.get(report.id()) is none
  claim @has_made(result, report, old self)
  claim every tallies: Tallies {
    if (old self).is_backed_by(tallies) { @is_backed_by(tallies) }
  }

  prove @ballots.is_valid() and @ballots.holds(model.ballot, model.report)
  prove not @ballots.is_used_by(report.id())
  proof ballot_is_in_use(@ballots, model.ballot, model.report)
  @ballots.retain(model.ballot, proof_only(report))
  var row = @spill.pack(report, model.ballot)
  row.places = proof_only(@ballots.places_of(row.ballot))
  @rows = proof_only(@rows.with_entry(report.id(), row))
  row
}

fn Precincts.has_votes(self, row: Row, counts: [Count]) -> Bool {
  proved require @spill.holds(row)
    and row.report.candidates() == counts.map(count => count.candidate)
  claim result == (row.report.counts == counts)

  for i, count in counts {
    if count.votes != @spill.votes_at(row, i) { return false }
  }

  true
}

inline fn Precincts.add_first(edit self, report: Report, edit tallies: Tallies) {
  proved require @standings.report(report.precinct) is none
  proved require @agrees_with(tallies)
  claim @agrees_with(tallies) and tallies.history.has_identical_pins(old tallies.history)
  claim @has_applied(report, old self)

  row = @make_row(report, edit tallies)
  @tally_first(row, report, edit tallies)
  proof totals_stay_right(@standings, row, old tallies, tallies)
  @summary.recount(blank_summary, @summary_of(row))
  @insert(u32(report.precinct), row)
  @old_version_count += Int(@history.has_pins())
}

// Adds a precinct's first report to the totals.
inline fn Precincts.tally_first(self, row: Row, report: Report, edit tallies: Tallies) {
  proved require @is_backed_by(tallies) and @owns(row) and identical(row.report, report)
  claim totals_follow(old tallies, tallies, none, row)
  claim tallies.has_places_of(old tallies)
    and tallies.history.has_identical_pins(old tallies.history)

  proof row_has_places(row, self, tallies)
  places = @ballots.places(row.ballot)
  for i, count in report.counts {
    invariant every place: Place {
      share = if row.position_of(place) is some(at) and at < i { row.share_of(place) } else { none }
      follows((old tallies).newest(place), tallies.newest(place), none, share)
    }

    tallies.add(places[i], count.votes, precincts: 1)
  }
}

// Returns what one row adds to the summary.
inline fn Precincts.summary_of(self, row: Row) -> Summary {
  proved require @owns(row)
  claim result.votes == row.report.total()
  claim result.precincts_reporting == Int(row.report.counts.size > 0)

  Summary { votes: row.total(), precincts_reporting: Int(not @candidates(row).is_empty()) }
}

// Brings the summary from what a precinct added to it before to what it adds now.
inline fn Summary.recount(edit self, before: Summary, after: Summary) {
  @votes += after.votes - before.votes
  @precincts_reporting += after.precincts_reporting - before.precincts_reporting
}

inline fn Precincts.insert(edit self, key: u32, row: Row) {
  proved require @standings.report(row.report.precinct) is none and @owns(row)
  proved require key == u32(row.report.precinct)
  claim identical(@standings, (old @standings).with_row(row)) and @has_rows_of(old self)
  claim every id: ReportId {
    is_held(@history, id) == (id == row.report.id() or is_held(old @history, id))
  }

  if @newest.is_full() { @grow() }
  prove @newest.slot_of(key) is none
  prove every other: u32 {
    times_listed(@order.entries(), other) == Int(@newest.positions.get(other) is not none)
  }

  at = @newest.insert(@history.first_version(key, row))
  @order.toggle(order_entry(key, at))
  @standings = proof_only(@standings.with_row(row))
}

simd fn Precincts.grow(edit self) {
  proved require @newest.is_full()
  claim not @newest.is_full()
  claim identical(self, Precincts { ..old self, newest: @newest, order: @order })
  claim every key: u32 { identical(@newest.slot_of(key), (old @newest).slot_of(key)) }

  @newest.grow()
  update_positions(edit @order, @newest)
}

inline fn update_positions(edit order: OrderedIds, table: FlatTable<Row>) {
  spec before = (old order).entries()

  proved require table.is_valid() and order.is_valid() and has_no_key_twice(before)
  claim order.is_valid() and every key: u32 {
    times_listed(order.entries(), key) == times_listed(before, key)
  }

  claim every entry in order.entries() {
    table.positions.get(high_half(entry)) == Int(low_half(entry))
  }

  for at in 0..order.entry_count() {
    invariant every i, entry in order.entries() {
      i >= at or table.positions.get(high_half(entry)) == Int(low_half(entry))
    }

    spec was = order.entries()
    key = high_half(order.entry_at(at))
    order.replace_entry(at, order_entry(key, table.position_of(key)))
    proof keys_decide_order(was, order.entries())
  }
}

fn order_entry(key: u32, position: Int) -> u64 {
  claim high_half(result) == key and low_half(result) == position

  pair(key, u32(position))
}

// Brings the totals from one of a precinct's rows to the next.
inline fn Precincts.tally_changes(self, before: Row, after: Row, edit tallies: Tallies) {
  proved require @is_backed_by(tallies) and @owns(before) and @owns(after)
  claim totals_follow(old tallies, tallies, before, after)
  claim tallies.has_places_of(old tallies)
    and tallies.history.has_identical_pins(old tallies.history)

  if not are_alike(before, after) {
    @tally_any_changes(before, after, edit tallies)
    return
  }

  places = @ballots.places(after.ballot)
  changed = before.differences(after)
  spec at_first = tallies
  proof {
    row_has_places(before, self, tallies)
    row_has_places(after, self, tallies)
  }

  var next: ProofOnly<Int> = proof_only(0)
  each_bit(changed, edit next, i => {
    invariant every place: Place {
      is_done = after.position_of(place) is some(at) and at < next
      follows(
        at_first.newest(place),
        tallies.newest(place),
        before.share_of(place),
        if is_done { after.share_of(place) } else { before.share_of(place) },
      )
    }

    invariant tallies.has_places_of(at_first)
      and tallies.history.has_identical_pins(at_first.history)

    tallies.add(places[i], Int(after.lanes[i]) - Int(before.lanes[i]), precincts: 0)
  })
}

// Says whether two rows can be compared lane by lane.
fn are_alike(a: Row, b: Row) -> Bool { a.ballot == b.ballot and a.is_compact() and b.is_compact() }

fn Precincts.tally_any_changes(self, before: Row, after: Row, edit tallies: Tallies) {
  proved require @is_backed_by(tallies) and @owns(before) and @owns(after)
  claim totals_follow(old tallies, tallies, before, after)
  claim tallies.has_places_of(old tallies)
    and tallies.history.has_identical_pins(old tallies.history)

  (old_places, new_places) = (@ballots.places(before.ballot), @ballots.places(after.ballot))
  var next: ProofOnly<Int> = proof_only(0)
  spec at_first = tallies
  proof {
    row_has_places(before, self, tallies)
    row_has_places(after, self, tallies)
  }

  each_pair(@candidates(before), @candidates(after), edit next, (_candidate, i, j) => {
    invariant every at: Place {
      is_done = at_first.holder_of(at) is some(holder) and Int(holder) < next
      share = if is_done { after.share_of(at) } else { before.share_of(at) }
      follows(at_first.newest(at), tallies.newest(at), before.share_of(at), share)
    }

    invariant tallies.has_places_of(at_first)
      and tallies.history.has_identical_pins(at_first.history)

    (old_votes, new_votes) = (@votes_at(before, i), @votes_at(after, j))
    place = if j is some(at) {
      new_places[at]
    } else {
      old_places[i else panic("one side lists them")]
    }

    prove old_votes == before.report.votes_for(_candidate)
    prove new_votes == after.report.votes_for(_candidate)
    prove every other: Place {
      (at_first.users_of(other) > 0 and at_first.holder_of(other) == _candidate) == (other == place)
    }

    prove old_votes == before.share_of(place) and new_votes == after.share_of(place)
    prove every other: Place {
      if other != place
          and at_first.holder_of(other) is some(holder)
          and next <= Int(holder) <= Int(_candidate) {
        before.share_of(other) is none and after.share_of(other) is none
      }
    }

    if old_votes != new_votes {
      precincts = Int(j is not none) - Int(i is not none)
      tallies.add(place, Int(new_votes else 0) - Int(old_votes else 0), precincts)
    }
  })
}

inline fn Precincts.candidates(self, row: Row) -> [CandidateId] {
  claim if @owns(row) { result == row.report.candidates() and are_ascending(result) }

  @ballots.candidates(row.ballot)
}

inline fn Precincts.votes_at(self, row: Row, position: Int?) -> u32? {
  claim (result is none) == (position is none)
  claim if @owns(row) and position is some(at) and row.report.counts.get(at) is some(count) {
    result == count.votes
  }

  @spill.votes_at(row, try position)
}

// Visits each candidate who is in either sorted list, in order, with their position in each. To the
// caller's invariant, those below `next` are done.
inline fn each_pair(
  left: [CandidateId],
  right: [CandidateId],
  edit next: ProofOnly<Int>,
  visit: fn(CandidateId, Int?, Int?),
) {
  spec are_sorted = are_ascending(left) and are_ascending(right)

  proved require next == 0
  claim if are_sorted {
    are_done_before(left, left.size, next) and are_done_before(right, right.size, next)
  }

  var i = 0, j = 0
  while i < left.size or j < right.size {
    invariant if are_sorted {
      are_done_before(left, i, next) and are_done_before(right, j, next)
    }

    if j == right.size or (i < left.size and left[i] < right[j]) {
      visit(left[i], i, none)
      next = proof_only(Int(left[i]) + 1)
      i += 1
    } else if i == left.size or right[j] < left[i] {
      visit(right[j], none, j)
      next = proof_only(Int(right[j]) + 1)
      j += 1
    } else {
      visit(left[i], i, j)
      next = proof_only(Int(left[i]) + 1)
      i += 1
      j += 1
    }
  }
}

// Releases a row that nobody can see.
inline fn Precincts.drop_row(edit self, row: Row, edit tallies: Tallies) {
  proved require @is_backed_by(tallies) and @owns(row) and not is_held(@history, row.report.id())
  claim @is_backed_by(tallies) and tallies.shows_same_as(old tallies)
  claim identical(@rows, (old @rows).without(row.report.id()))
  claim @has_versions_of(old self) and @summary == old @summary

  spec before = self
  prove is_whole(row, @ballots, @spill) and @ballots.is_backed_by(tallies)
  @spill.release(row)
  @ballots.release(row.ballot, row.report, edit tallies)
  prove every id: ReportId {
    if @rows.get(id) is some(other) and id != row.report.id() {
      other.report.id() == id
        and is_whole(other, before.ballots, before.spill)
        and is_whole(other, @ballots, @spill)
    }
  }

  @rows = proof_only(@rows.without(row.report.id()))
}

pub fn Precincts.pin(edit self) -> Epoch {
  claim every tallies: Tallies {
    if (old self).agrees_with(tallies) { @agrees_with(tallies) }
  }

  claim identical(@standings, old @standings) and @history.adds_moment_to(old @history, result)

  @history.pin()
}

pub simd fn Precincts.unpin(edit self, epoch: Epoch, edit tallies: Tallies) {
  proved require @agrees_with(tallies)
  claim @agrees_with(tallies) and tallies.shows_same_as(old tallies)
  claim identical(@standings, old @standings) and @history.removes_moment_from(old @history, epoch)

  unseen = @history.unpin(epoch)
  for i, kept in unseen {
    // These are discarded in order, so none is left at the end.
    invariant @history.unseen == unseen[i..]

    if unseen.get(i + 24) is some(upcoming) {
      @prefetch(upcoming.key)
      @history.prefetch(upcoming.link)
    }

    if unseen.get(i + 16) is some(upcoming) { @prefetch_for_discard(upcoming, 0) }
    if unseen.get(i + 10) is some(upcoming) and upcoming.link == unwritten {
      @prefetch_for_discard(upcoming, 1)
    }

    if unseen.get(i + 5) is some(upcoming) and upcoming.link == unwritten {
      @prefetch_for_discard(upcoming, 2)
    }

    @discard(kept, edit tallies)
  }

  @old_version_count -= unseen.size
}

inline fn Precincts.prefetch_for_discard(self, kept: Kept, steps: Int) {
  if kept.link == unwritten {
    @history.prefetch_down(@newest.slots[@newest.guess(kept.key)].older, steps)
  } else {
    @history.prefetch_neighbors(kept.link)
  }
}

inline fn Precincts.discard(edit self, kept: Kept, edit tallies: Tallies) {
  proved require @history.unseen.first() == kept and @is_backed_by(tallies) and @has_no_lost_rows()
  claim @history.unseen == (old @history.unseen)[1..]
  claim @is_backed_by(tallies) and @has_no_lost_rows() and tallies.shows_same_as(old tallies)
  claim identical(@standings, old @standings) and @summary == old @summary

  @unlink(@newest.position_of(kept.key), kept)
  if @history.versions.get(kept.link) is some(version) { @drop_row(version.value, edit tallies) }
}

inline fn Precincts.unlink(edit self, at: Int, kept: Kept) {
  proved require @history.unseen.first() == kept and @newest.positions.get(kept.key) == at
  claim @history.unseen == (old @history.unseen)[1..]
  claim identical(@standings, old @standings) and @has_rows_of(old self)
  claim if @history.versions.get(kept.link) is some(version) { @owns(version.value) }
  claim every id: ReportId {
    is_held(@history, id)
      == (is_held(old @history, id) and @history.versions.get(kept.link)?.value.report.id() != id)
  }

  @history.discard(edit @newest.slots[at], kept)
}

pub fn Precincts.now(self) -> Epoch { @history.now }

pub fn Precincts.renumbered(self, epoch: Epoch) -> Epoch {
  claim result == @history.rank_of(epoch)

  @history.renumbered(epoch)
}

pub fn Precincts.renumber(edit self) {
  proved require @is_tidy()
  claim every tallies: Tallies {
    if (old self).agrees_with(tallies) { @agrees_with(tallies) }
  }

  claim identical(@standings, old @standings) and @history.is_renumbering_of(old @history)

  @history.renumber(edit @newest.slots)
}

// A read spends most of its time waiting for the slot, so it should call this before all else.
pub inline fn Precincts.start_read(self, precinct: PrecinctId) {
  @newest.prefetch_home(u32(precinct))
}

inline fn Precincts.row(self, precinct: PrecinctId, epoch: Epoch) -> read Row? {
  proved require @history.is_pinned(epoch)
  claim identical(result, @history.value_in(epoch, u32(precinct)))
  claim if result is some(row) { @owns(row) and row.report.precinct == precinct }

  slot = @newest.slots[try @newest.find(u32(precinct))]
  @history.seen(slot, epoch)?.value
}

pub inline fn Precincts.votes(
  self,
  precinct: PrecinctId,
  candidate: CandidateId,
  epoch: Epoch,
) -> u32? {
  proved require @history.is_pinned(epoch)
  claim result == votes_in(@report_in(epoch, precinct), candidate)

  row = try @row(precinct, epoch)
  prove is_whole(row, @ballots, @spill) and @ballots.is_valid()
  if row.is_compact() {
    return row.lanes[try @ballots.lineup(row.ballot).position_of(candidate)]
  }

  candidates = @ballots.candidates(row.ballot)
  at = candidates.partition_point(other => other < candidate)
  if candidates.get(at) == candidate { @spill.votes_at(row, at) } else { none }
}

pub inline fn Precincts.report(self, precinct: PrecinctId, epoch: Epoch) -> Report? {
  proved require @history.is_pinned(epoch)
  claim result == @report_in(epoch, precinct)

  row = try @row(precinct, epoch)
  prove is_whole(row, @ballots, @spill) and @ballots.is_valid()
  if not row.is_compact() { return @spilled_report(precinct, row) }
  @ballots.lineup(row.ballot).report(precinct, row.revision(), row.lanes)
}

fn Precincts.spilled_report(self, precinct: PrecinctId, row: Row) -> Report {
  proved require is_whole(row, @ballots, @spill)
    and @ballots.is_valid()
    and row.report.precinct == precinct
  claim result == row.report

  Report.new(precinct, row.revision(), @counts(row)) catch _ {
    panic("a ballot's candidates differ")
  }
}

fn Precincts.counts(self, row: Row) -> List<Count> {
  proved require is_whole(row, @ballots, @spill) and @ballots.is_valid()
  claim result == row.report.counts

  candidates = @ballots.candidates(row.ballot)
  List.filled_by(candidates.size, i => {
    Count { candidate: candidates[i], votes: @spill.votes_at(row, i) }
  })
}

fn Precincts.newest_counts(self, precinct: PrecinctId) -> List<Count> {
  claim result == @standings.counts(precinct)

  at = @newest.find(u32(precinct)) else return []
  @counts(@newest.slots[at].value)
}

// Returns an area with the reports that stand now counted in it, or none if it has no precincts.
pub fn Precincts.area_of(self, definition: AreaDefinition) -> Area? {
  claim (result is none) == definition.precincts.is_empty()
  claim if result is some(area) {
    area.summary.area == definition.area
      and area.precincts.value == definition.precincts
      and area.adds_up(@standings)
  }

  if definition.precincts.is_empty() { return none }

  var area = Area.new(definition)
  for i, precinct in definition.precincts {
    // The sums are those of the precincts so far.
    invariant area.has_counted(definition.precincts[..i], @standings)

    spec was = area
    area.recount([], @newest_counts(precinct))
    proof area_counts_one_more(was, area, definition.precincts[..i], precinct, @standings)
  }

  area
}

pub fn Precincts.status(self, precinct: PrecinctId, epoch: Epoch) -> PrecinctStatus {
  proved require @history.is_pinned(epoch)
  claim result.precinct == precinct
  claim result.is_reporting
    == (@report_in(epoch, precinct) is some(report) and report.counts.size > 0)

  is_reporting = @row(precinct, epoch) is some(row) and not @candidates(row).is_empty()
  PrecinctStatus { precinct, is_reporting }
}

pub simd fn Precincts.totals(self, epoch: Epoch) -> List<PrecinctTotal> {
  proved require @history.is_pinned(epoch)
  claim @are_totals_in(result, epoch)

  @order.with_sorted(entries => @list_totals(entries, epoch))
}

pub spec fn Precincts.are_totals_in(self, totals: [PrecinctTotal], epoch: Epoch) -> Bool {
  (every i in 1..totals.size { totals[i - 1].precinct < totals[i].precinct })
    and every total: PrecinctTotal {
      totals.has(total) == is_total_of(total, @report_in(epoch, total.precinct))
    }
}

inline fn Precincts.list_totals(self, entries: [u64], epoch: Epoch) -> List<PrecinctTotal> {
  proved require @history.is_pinned(epoch) and @order.is_listed_by(entries)
  claim @are_totals_in(result, epoch)

  proof order_lists_slots(@order, @newest.positions, entries)
  var totals = List<PrecinctTotal>()
  totals.reserve_exact(entries.size)
  for i, entry in entries {
    invariant every at in 1..totals.size { totals[at - 1].precinct < totals[at].precinct }
    invariant every total in totals {
      i == entries.size or u32(total.precinct) < high_half(entries[i])
    }

    invariant every total: PrecinctTotal {
      totals.has(total)
        == (is_total_of(total, @report_in(epoch, total.precinct))
          and times_listed(entries[..i], u32(total.precinct)) > 0)
    }

    if entries.get(i + 48) is some(upcoming) { @newest.slots.prefetch(low_half(upcoming)) }
    precinct = PrecinctId(high_half(entry))
    slot = @newest.slots[low_half(entry)]
    prove identical(@newest.slot_of(u32(precinct)), some(slot))
    row = @history.seen(slot, epoch)?.value else continue
    totals.push(PrecinctTotal { precinct, revision: row.revision(), votes: row.total() })
  }

  // Most of the precincts may have reported since, and the caller may keep this list.
  if totals.size < entries.size / 2 { totals.shrink_to_fit() }
  totals
}
