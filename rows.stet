// A precinct's report, packed so that its whole slot is one cache line. A report that doesn't fit,
// because of its length, a count or its revision, spills its votes into a list outside the slot.

import masks { clear_first_set_bit, first_set_bit }
import ./ballots { BallotId }
import ./reports { Report, ReportId, lineup_capacity }
import ./tallies { Place }

pub type Lanes = [u16; lineup_capacity]

pub type Row {
  pub readonly ballot: BallotId,
  short_revision: u32,
  padding: u32 = 0,  // Without this a slot has 60 bytes, and most would span two cache lines.
  pub readonly lanes: Lanes,  // The votes in the ballot's order, and then zeros.
  pub readonly report: ProofOnly<Report>,  // What was packed.
  pub places: ProofOnly<List<Place>> = proof_only([]),  // Where its candidates' totals are.
}
  claim if @short_revision != spilled {
    @short_revision == @report.revision and are_lanes_of(@lanes, @report)
  } else {
    field_of(@lanes, :revision) == @report.revision
      and field_of(@lanes, :size) == @report.counts.size
      and field_of(@lanes, :total) == @report.total()
  }

spec fn are_lanes_of(lanes: Lanes, report: Report) -> Bool {
  report.counts.size <= lineup_capacity and every i in 0..lineup_capacity {
    lanes[i] == if i < report.counts.size { report.counts[i].votes } else { 0 }
  }
}

// A row with this for its revision has spilled, and each four of its lanes hold one Field.
const spilled: u32 = 0xffff_ffff

type Field = start | size | revision | total

pub spec fn Row.position_of(self, place: Place) -> Int? { @places.find(place) }

// What the row adds to the total at a place.
pub spec fn Row.share_of(self, place: Place) -> u32? {
  @report.counts.get(try @position_of(place))?.votes
}

pub fn Row.blank() -> Row {
  Row {
    ballot: 0,
    short_revision: 0,
    lanes: [0; lineup_capacity],
    report: proof_only(Report.blank()),
  }
}

pub fn Row.is_compact(self) -> Bool { @short_revision != spilled }

pub inline fn Row.revision(self) -> Int {
  claim result == @report.revision

  if @is_compact() { @short_revision } else { @field(:revision) }
}

pub inline fn Row.total(self) -> Int {
  claim result == @report.total()

  if not @is_compact() { return @field(:total) }

  prove every size in 0..lineup_capacity + 1 {
    @lanes[..size].sum()
      == @report.counts[..min(size, @report.counts.size)].sum(count => Int(count.votes))
  }

  var sums = [u32(0); 4]
  for start in 0..lineup_capacity by 4 {
    for i in 0..4 { sums[i] += u32(@lanes[start + i]) }
  }

  sums[0] + sums[1] + sums[2] + sums[3]
}

// Returns a bit for each count that differs. Both rows have to be compact, and have one ballot.
pub inline fn Row.differences(self, other: Row) -> u32 {
  claim every i in 0..32 {
    has_bit32(result, i) == (i < lineup_capacity and @lanes[i] != other.lanes[i])
  }

  var bits: u32 = 0
  for i in 0..lineup_capacity {
    bits |= if @lanes[i] != other.lanes[i] { u32(1) << i } else { 0 }
  }

  bits
}

// Visits the bits that are set, in order. To the caller's invariant, those below `next` are done.
pub inline fn each_bit(bits: u32, edit next: ProofOnly<Int>, visit: fn(Int)) {
  proved require next == 0
  claim every bit in 0..32 { bit < next or not has_bit32(bits, bit) }

  var rest = u64(bits)
  while rest != 0 {
    invariant every bit in 0..64 {
      has_bit(rest, bit) == (next <= bit < 32 and has_bit32(bits, bit))
    }

    visit(first_set_bit(rest))
    next = proof_only(first_set_bit(rest) + 1)
    rest = clear_first_set_bit(rest)
  }
}

inline fn Row.field(self, field: Field) -> Int { field_of(@lanes, field) }

inline fn field_of(lanes: Lanes, field: Field) -> Int {
  at = 4 * Int(field)
  join_lanes(lanes[at], lanes[at + 1], lanes[at + 2], lanes[at + 3])
}

inline fn join_lanes(a: u16, b: u16, c: u16, d: u16) -> Int {
  Int.wrap(u64(a) | (u64(b) << 16) | (u64(c) << 32) | (u64(d) << 48))
}

inline fn split_into_lanes(value: Int) -> [u16; 4] {
  claim join_lanes(result[0], result[1], result[2], result[3]) == value

  [u16.wrap(value), u16.wrap(value >> 16), u16.wrap(value >> 32), u16.wrap(value >> 48)]
}

fn set_field(edit lanes: Lanes, field: Field, value: Int) {
  claim every other: Field {
    field_of(lanes, other) == if other == field { value } else { field_of(old lanes, other) }
  }

  parts = split_into_lanes(value)
  for i in 0..4 { lanes[4 * Int(field) + i] = parts[i] }
}

// Each spilled vote belongs to one report, or to the block at one position in one free list.
type Use = held(ReportId) | unused(Int, Int)

spec fn with_block(uses: [Use], start: Int, size: Int, use: Use) -> [Use] {
  opaque

  claim result.size == max(uses.size, start + size)
  claim every at in 0..result.size {
    result[at] == if start <= at < start + size or at >= uses.size { use } else { uses[at] }
  }

  range_list(0, max(uses.size, start + size))
    .map(at => if start <= at < start + size { use } else { uses.get(at) else use })
}

spec fn is_block(uses: [Use], start: Int, size: Int, use: Use) -> Bool {
  0 <= start <= uses.size
    and start + size <= uses.size
    and every at in start..start + size { uses[at] == use }
}

pub type Spill {
  votes: List<u32> = [],
  free: Map<Int, List<Int>> = Map(),  // The starts of unused blocks, by their size.
  uses: ProofOnly<List<Use>> = proof_only([]),
}

// No two free blocks overlap.
pub spec fn Spill.is_valid(self) -> Bool {
  opaque

  @uses.size == @votes.size and every size: Int {
    if @free.get(size) is some(starts) {
      every i, start in starts { is_block(@uses, start, size, :unused(size, i)) }
    }
  }
}

// The row's votes are still here, if it spilled.
pub spec fn Spill.holds(self, row: Row) -> Bool {
  opaque

  row.is_compact() or @has_votes(row.field(:start), row.report)
}

spec fn Spill.has_votes(self, start: Int, report: Report) -> Bool {
  opaque

  is_block(@uses, start, block_size(report.counts.size), :held(report.id()))
    and start + report.counts.size <= @votes.size
    and every i, count in report.counts { @votes[start + i] == count.votes }
}

pub fn Spill.new() -> Spill {
  claim result.is_valid()

  Spill {}
}

// The row has to be given to `release` when it's no longer needed.
pub inline fn Spill.pack(edit self, report: Report, ballot: BallotId) -> Row {
  claim identical(result.report, report) and result.ballot == ballot
  claim if (old self).is_valid() { @is_valid() and @holds(result) }
  claim every other: Row {
    if (old self).is_valid() and (old self).holds(other) { @holds(other) }
  }

  if report.counts.size <= lineup_capacity and 0 <= report.revision < spilled {
    var lanes = [u16(0); lineup_capacity], all_bits: u32 = 0
    for i, count in report.counts {
      lanes[i] = u16.wrap(count.votes)
      all_bits |= count.votes
    }

    if all_bits <= u16.max_value() {
      return Row { ballot, short_revision: u32(report.revision), lanes, report: proof_only(report) }
    }
  }

  @spill(report, ballot)
}

fn Spill.spill(edit self, report: Report, ballot: BallotId) -> Row {
  claim identical(result.report, report) and result.ballot == ballot
  claim if (old self).is_valid() { @is_valid() and @holds(result) }
  claim every other: Row {
    if (old self).is_valid() and (old self).holds(other) { @holds(other) }
  }

  start = @store(report)
  var lanes = [u16(0); lineup_capacity]
  set_field(edit lanes, :start, start)
  set_field(edit lanes, :size, report.counts.size)
  set_field(edit lanes, :revision, report.revision)
  set_field(edit lanes, :total, report.counts.sum(count => Int(count.votes)))
  Row { ballot, short_revision: spilled, lanes, report: proof_only(report) }
}

// Copies the votes to a block of their own, and returns its start.
inline fn Spill.store(edit self, report: Report) -> Int {
  claim if (old self).is_valid() { @is_valid() and @has_votes(result, report) }
  claim every other: Report {
    every from: Int {
      if (old self).is_valid() and (old self).has_votes(from, other) { @has_votes(from, other) }
    }
  }

  spec before = self
  size = block_size(report.counts.size)
  start = @free.get_or_insert(size, []).pop() else @votes.size
  @votes.grow_to(start + size, 0)
  copy_votes(report, edit @votes[start..start + report.counts.size])
  @uses = proof_only(with_block(@uses, start, size, :held(report.id())))
  prove every at, use in before.uses {
    if before.is_valid() and use is :held(_) { @uses[at] == use and @votes[at] == before.votes[at] }
  }

  start
}

inline fn copy_votes(report: Report, edit votes: [u32]) {
  require votes.size == report.counts.size
  claim every i, count in report.counts { votes[i] == count.votes }

  for i, count in report.counts { votes[i] = count.votes }
}

pub inline fn Spill.release(edit self, row: Row) {
  claim if (old self).is_valid() and (old self).holds(row) { @is_valid() }
  claim every other: Row {
    if (old self).holds(row) and (old self).holds(other) and other.report.id() != row.report.id() {
      @holds(other)
    }
  }

  if row.is_compact() { return }

  (start, size) = (row.field(:start), block_size(row.field(:size)))
  edit starts = @free[size]
  @uses = proof_only(with_block(@uses, start, size, :unused(size, starts.size)))
  starts.push(start)
}

// Sizes are rounded up by at most a quarter, so that a block suits other reports when it's free.
fn block_size(size: Size) -> Int {
  claim result >= size

  size.round_up(1 << max(0, u64(size).bit_width() - 3))
}

// Returns the votes of the candidate at a position in the row's ballot.
pub inline fn Spill.votes_at(self, row: Row, position: Int) -> u32 {
  claim if @holds(row) and row.report.counts.get(position) is some(count) { result == count.votes }

  if row.is_compact() { row.lanes[position] } else { @votes[row.field(:start) + position] }
}
