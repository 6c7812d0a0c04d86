// Each precinct's report, with the newest one in its hash slot and older ones in a side array. A
// whole report is one version, so reading any of it takes one cache miss, and it can't be torn.
//
// Every change to a count is also made to the Tallies that's passed in.

import sorted/numbers { sort_u64s }
import ./ballots { BallotId, Ballots }
import ./flat_table { FlatTable }
import ./history { Epoch, History, Kept, Version, no_link, unwritten }
import ./marks { MarkStore, Marked, Marks, each_bit }
import ./ordered_ids { OrderedIds }
import ./reports { CandidateId, Count, Outcome, PrecinctId, Report }
import ./rows { Row, Spill }
import ./tallies { Place, Tallies }

pub data PrecinctTotal { precinct: PrecinctId, revision: Int, votes: Int }

// A precinct is reporting if its report has at least one count.
pub data Summary { votes: Int, precincts_reporting: Int }

// A count is none on the side where the precinct's report doesn't list the candidate.
pub data Change { precinct: PrecinctId, candidate: CandidateId, before: u32?, after: u32? }

// A slot is never removed, since its revision is what keeps older reports out. Each row, in a slot
// or in the history, owns a use of its ballot and any spilled votes. Its version's `written` is
// its Marks.
pub type Precincts {
  newest: FlatTable<Row>,
  history: History<Row> = History.new(),
  ballots: Ballots,
  spill: Spill = Spill.new(),
  marks: MarkStore = MarkStore.new(),
  order: OrderedIds = OrderedIds.new(),
  old_revision_count: Int = 0,
  pub readonly summary: Summary = Summary { votes: 0, precincts_reporting: 0 },
}
  claim @newest.is_valid()
  claim every key: u32 {
    if @newest.slot_of(key) is some(slot) {
      @history.is_head(slot)
    } else {
      @history.newest(key) is none
    }
  }
  claim every pub method {
    if (old self).is_tidy() { @is_tidy() }
  }

// No old row is left that no pin needs.
pub spec fn Precincts.is_tidy(self) -> Bool { @history.unseen.is_empty() }

pub fn Precincts.new(seed: u64) -> Precincts {
  Precincts { newest: FlatTable.new(Row.blank(), seed), ballots: Ballots.new(seed) }
}

pub fn Precincts.old_version_count(self) -> Int { @old_revision_count + @marks.size }

pub simd fn Precincts.apply(edit self, batch: [Report], edit tallies: Tallies) -> List<Outcome> {
  var outcomes = List<Outcome>()
  outcomes.reserve_exact(batch.size)
  for i, report in batch {
    // Cache misses take most of the time, so a later report's slot loads while this one is applied.
    if batch.get(i + 8) is some(upcoming) { @prefetch(u32(upcoming.precinct)) }
    if batch.get(i + 4) is some(upcoming) {
      slot = @newest.slots[@newest.guess(u32(upcoming.precinct))]
      @history.prefetch(slot.older)
      @ballots.prefetch(slot.value.ballot)
    }

    outcomes.push(@apply_report(report, edit tallies))
  }

  @order.tidy(batch.size)
  tallies.tidy(batch.size)
  outcomes
}

inline fn Precincts.prefetch(self, key: u32) { @newest.slots.prefetch(@newest.guess(key)) }

inline fn Precincts.apply_report(edit self, report: Report, edit tallies: Tallies) -> Outcome {
  at = @newest.find(u32(report.precinct)) else {
    @add_first(report, edit tallies)
    return :applied
  }

  standing = @newest.slots[at].value
  if report.revision < standing.revision() { return :stale }

  has_same_candidates = @ballots.fits(standing.ballot, report.counts)
  if report.revision == standing.revision() {
    return if has_same_candidates and @has_votes(standing, report.counts) {
      :repeat
    } else {
      :conflict
    }
  }

  if has_same_candidates { @ballots.retain(standing.ballot, proof_only(report)) }
  ballot = if has_same_candidates {
    standing.ballot
  } else {
    @ballots.acquire(report, edit tallies)
  }

  row = @spill.pack(report, ballot)
  var marks = @tally_changes(standing, row, edit tallies)
  @summary.votes += row.total() - standing.total()

  if @history.prepare_write(edit @newest.slots[at]) {
    @old_revision_count += 1
  } else {
    marks = @drop_row(@newest.slots[at], ballot, marks, @history.has_pins(), edit tallies)
  }

  @newest.slots[at].value = row
  @newest.slots[at].written = marks
  @history.finish_write(@newest.slots[at])
  :applied
}

fn Precincts.has_votes(self, row: Row, counts: [Count]) -> Bool {
  for i, count in counts {
    if count.votes != @spill.votes_at(row, i) { return false }
  }

  true
}

inline fn Precincts.add_first(edit self, report: Report, edit tallies: Tallies) {
  proved require @newest.positions.get(u32(report.precinct)) is none

  row = @spill.pack(report, @ballots.acquire(report, edit tallies))
  places = @ballots.places(row.ballot)
  for i, count in report.counts { tallies.add(places[i], count.votes, precincts: 1) }
  @summary.votes += row.total()
  @summary.precincts_reporting += Int(places.size > 0)

  var marks: Marks = 0
  if @history.has_pins() {
    @old_revision_count += 1
    marks = if row.is_compact() {
      @marks.of_positions((1 << places.size) - 1)
    } else {
      @marks.of_places(places, edit tallies)
    }
  }

  if @newest.is_full() { @grow() }
  at = @newest.insert(@history.first_version(u32(report.precinct), row, marks))
  @order.toggle(order_entry(u32(report.precinct), at))
}

simd fn Precincts.grow(edit self) {
  proved require @newest.is_full()
  claim not @newest.is_full()
  claim every key: u32 { identical(@newest.slot_of(key), (old @newest).slot_of(key)) }

  @newest.grow()
  @order.update_all(entry => order_entry(u32(entry >> 32), @newest.position_of(u32(entry >> 32))))
}

fn order_entry(key: u32, position: Int) -> u64 { (u64(key) << 32) | u64(u32(position)) }

// Brings the totals from one of a precinct's rows to the next, and marks the counts that changed.
inline fn Precincts.tally_changes(
  edit self,
  before: Row,
  after: Row,
  edit tallies: Tallies,
) -> Marks {
  if not are_alike(before, after) { return @tally_any_changes(before, after, edit tallies) }

  places = @ballots.places(after.ballot)
  changed = before.differences(after)
  each_bit(changed, i => {
    tallies.add(places[i], Int(after.lanes[i]) - Int(before.lanes[i]), precincts: 0)
  })

  @marks.of_positions(changed)
}

// Says whether two rows can be compared lane by lane.
fn are_alike(a: Row, b: Row) -> Bool { a.ballot == b.ballot and a.is_compact() and b.is_compact() }

fn Precincts.tally_any_changes(edit self, before: Row, after: Row, edit tallies: Tallies) -> Marks {
  (old_places, new_places) = (@ballots.places(before.ballot), @ballots.places(after.ballot))
  var written = List<Place>()
  each_pair(@ballots.candidates(before.ballot), @ballots.candidates(after.ballot), (_, i, j) => {
    (old_votes, new_votes) = (@votes_at(before, i), @votes_at(after, j))
    place = if j is some(at) {
      new_places[at]
    } else {
      old_places[i else panic("one side lists them")]
    }

    if old_votes != new_votes {
      precincts = Int(j is not none) - Int(i is not none)
      tallies.add(place, Int(new_votes else 0) - Int(old_votes else 0), precincts)
      written.push(place)
    } else if i is some(old_at)
        and j is some(new_at)
        and old_places.get(old_at + 1) != new_places.get(new_at + 1) {
      // `old_version_count` takes a count to be replaced when the candidate after it changes.
      written.push(place)
    }
  })

  @summary.precincts_reporting += Int(new_places.size > 0) - Int(old_places.size > 0)
  @marks.of_places(written, edit tallies)
}

inline fn Precincts.votes_at(self, row: Row, position: Int?) -> u32? {
  @spill.votes_at(row, try position)
}

// Visits each candidate who is in either sorted list, in order, with their position in each.
inline fn each_pair(left: [CandidateId], right: [CandidateId], visit: fn(CandidateId, Int?, Int?)) {
  var i = 0, j = 0
  while i < left.size or j < right.size {
    if j == right.size or (i < left.size and left[i] < right[j]) {
      visit(left[i], i, none)
      i += 1
    } else if i == left.size or right[j] < left[i] {
      visit(right[j], none, j)
      j += 1
    } else {
      visit(left[i], i, j)
      i += 1
      j += 1
    }
  }
}

// Releases a row that nobody can see, and returns the new marks of the row that came after it.
// `has_older` says whether a version from before both is still kept.
inline fn Precincts.drop_row(
  edit self,
  version: Version<Row>,
  heir_ballot: BallotId,
  heir_marks: Marks,
  has_older: Bool,
  edit tallies: Tallies,
) -> Marks {
  row = version.value
  var marks: Marks = 0
  if has_older {
    heir = marked(heir_marks, heir_ballot, @ballots)
    marks = @marks.join(heir, marked(version.written, row.ballot, @ballots), edit tallies)
  } else {
    @marks.release(heir_marks, edit tallies)
  }

  @spill.release(row)
  @ballots.release(row.ballot, row.report, edit tallies)
  marks
}

inline fn marked(marks: Marks, ballot: BallotId, ballots: Ballots) -> Marked {
  Marked { marks, ballot, places: ballots.places(ballot) }
}

pub fn Precincts.pin(edit self) -> Epoch { @history.pin() }

pub simd fn Precincts.unpin(edit self, epoch: Epoch, edit tallies: Tallies) {
  proved require @is_tidy()

  unseen = @history.unpin(epoch)
  for i, kept in unseen {
    invariant @history.unseen == unseen[i..]

    if unseen.get(i + 24) is some(upcoming) {
      @prefetch(upcoming.key)
      @history.prefetch(upcoming.link)
    }

    if unseen.get(i + 16) is some(upcoming) { @prefetch_for_discard(upcoming, 0) }
    if unseen.get(i + 10) is some(upcoming) and upcoming.link == unwritten {
      @prefetch_for_discard(upcoming, 1)
    }

    if unseen.get(i + 5) is some(upcoming) and upcoming.link == unwritten {
      @prefetch_for_discard(upcoming, 2)
    }

    @discard(kept, edit tallies)
  }

  @old_revision_count -= unseen.size
}

inline fn Precincts.prefetch_for_discard(self, kept: Kept, steps: Int) {
  if kept.link == unwritten {
    @history.prefetch_down(@newest.slots[@newest.guess(kept.key)].older, steps)
  } else {
    @history.prefetch_neighbors(kept.link)
  }
}

inline fn Precincts.discard(edit self, kept: Kept, edit tallies: Tallies) {
  proved require @history.unseen.first() == kept
  claim @history.unseen == (old @history.unseen)[1..]

  at = @newest.position_of(kept.key)
  newer = @history.discard(edit @newest.slots[at], kept)
  heir = if newer == no_link { @newest.slots[at] } else { @history.versions[newer] }
  var marks: Marks = 0
  if @history.versions.get(kept.link) is some(version) {
    marks = @drop_row(version, heir.value.ballot, heir.written, heir.older != no_link, edit tallies)
  } else {
    @marks.release(heir.written, edit tallies)
  }

  if newer == no_link {
    @newest.slots[at].written = marks
  } else {
    @history.set_written(newer, marks)
  }
}

pub fn Precincts.now(self) -> Epoch { @history.now }

pub fn Precincts.renumbered(self, epoch: Epoch) -> Epoch { @history.renumbered(epoch) }

pub fn Precincts.renumber(edit self) {
  proved require @is_tidy()

  @history.renumber(edit @newest.slots)
}

// A read spends most of its time waiting for the slot, so it should call this before all else.
pub inline fn Precincts.start_read(self, precinct: PrecinctId) {
  @newest.prefetch_home(u32(precinct))
}

inline fn Precincts.row(self, precinct: PrecinctId, epoch: Epoch) -> read Row? {
  @history.seen(@newest.slots[try @newest.find(u32(precinct))], epoch)?.value
}

pub inline fn Precincts.votes(
  self,
  precinct: PrecinctId,
  candidate: CandidateId,
  epoch: Epoch,
) -> u32? {
  row = try @row(precinct, epoch)
  if row.is_compact() {
    return row.lanes[try @ballots.lineups[row.ballot].position_of(candidate)]
  }

  candidates = @ballots.candidates(row.ballot)
  at = candidates.partition_point(other => other < candidate)
  if candidates.get(at) == candidate { @spill.votes_at(row, at) } else { none }
}

pub inline fn Precincts.report(self, precinct: PrecinctId, epoch: Epoch) -> Report? {
  row = try @row(precinct, epoch)
  if not row.is_compact() { return @spilled_report(precinct, row) }
  @ballots.lineups[row.ballot].report(precinct, row.revision(), row.lanes)
}

fn Precincts.spilled_report(self, precinct: PrecinctId, row: Row) -> Report {
  candidates = @ballots.candidates(row.ballot)
  counts = List.filled_by(candidates.size, i => {
    Count { candidate: candidates[i], votes: @spill.votes_at(row, i) }
  })

  Report.new(precinct, row.revision(), counts) catch _ { panic("a ballot's candidates differ") }
}

pub simd fn Precincts.totals(self, epoch: Epoch) -> List<PrecinctTotal> {
  @order.with_sorted(entries => {
    var totals = List<PrecinctTotal>()
    totals.reserve_exact(entries.size)
    for i, entry in entries {
      if entries.get(i + 48) is some(upcoming) { @newest.slots.prefetch(u32.wrap(upcoming)) }
      precinct = PrecinctId(entry >> 32)
      row = @history.seen(@newest.slots[u32.wrap(entry)], epoch)?.value else continue
      totals.push(PrecinctTotal { precinct, revision: row.revision(), votes: row.total() })
    }

    totals
  })
}

pub simd fn Precincts.changes(self, from: Epoch, to: Epoch) -> List<Change> {
  later = max(from, to)
  written = @history.replaced_between(min(from, to), later)
  var entries = written.map(kept => (u64(kept.key) << 32) | u64(kept.link))

  sort_u64s(edit entries)
  var changes = List<Change>()
  for i, entry in entries {
    if entries.get(i + 8) is some(upcoming) {
      @prefetch(u32(upcoming >> 32))
      @history.prefetch(u32.wrap(upcoming))
    }

    precinct = PrecinctId(entry >> 32)
    new_row = @row(precinct, later) else panic("a precinct that was written has a row")
    if @history.versions.get(u32.wrap(entry)) is some(replaced) {
      @list_changes(precinct, replaced.value, new_row, edit changes)
    } else {
      for at, candidate in @ballots.candidates(new_row.ballot) {
        changes.push(Change {
          precinct,
          candidate,
          before: none,
          after: @spill.votes_at(new_row, at),
        })
      }
    }
  }

  if to < from {
    for edit change in changes { swap(edit change.before, edit change.after) }
  }

  changes
}

inline fn Precincts.list_changes(
  self,
  precinct: PrecinctId,
  old_row: Row,
  new_row: Row,
  edit changes: List<Change>,
) {
  candidates = @ballots.candidates(new_row.ballot)
  if are_alike(old_row, new_row) {
    each_bit(old_row.differences(new_row), i => {
      changes.push(Change {
        precinct,
        candidate: candidates[i],
        before: old_row.lanes[i],
        after: new_row.lanes[i],
      })
    })
  } else {
    each_pair(@ballots.candidates(old_row.ballot), candidates, (candidate, i, j) => {
      (before, after) = (@votes_at(old_row, i), @votes_at(new_row, j))
      if before != after { changes.push(Change { precinct, candidate, before, after }) }
    })
  }
}
