// A precinct's report, packed so that its whole slot is one cache line. A report that doesn't fit,
// because of its length, a count or its revision, spills its votes into a list outside the slot.

import ./ballots { BallotId }
import ./reports { Report, lineup_capacity }

pub type Lanes = [u16; lineup_capacity]

pub type Row {
  pub readonly ballot: BallotId,
  short_revision: u32,
  pub readonly lanes: Lanes,  // The votes in the ballot's order, and then zeros.
}

// A row with this for its revision has spilled, and each four of its lanes hold one Field.
const spilled: u32 = 0xffff_ffff

type Field = start | size | revision | total

pub fn Row.blank() -> Row {
  Row { ballot: 0, short_revision: 0, lanes: [0; lineup_capacity] }
}

pub fn Row.is_compact(self) -> Bool { @short_revision != spilled }

pub inline fn Row.revision(self) -> Int {
  if @is_compact() { @short_revision } else { @field(:revision) }
}

pub inline fn Row.total(self) -> Int {
  if not @is_compact() { return @field(:total) }

  var sums = [u32(0); 4]
  for start in 0..lineup_capacity by 4 {
    for i in 0..4 { sums[i] += u32(@lanes[start + i]) }
  }

  sums[0] + sums[1] + sums[2] + sums[3]
}

// Returns a bit for each count that differs. Both rows have to be compact, and have one ballot.
pub inline fn Row.differences(self, other: Row) -> u32 {
  var bits: u32 = 0
  for i in 0..lineup_capacity {
    bits |= if @lanes[i] != other.lanes[i] { u32(1) << i } else { 0 }
  }

  bits
}

inline fn Row.field(self, field: Field) -> Int {
  var bits: u64 = 0
  for i in 0..4 { bits |= u64(@lanes[4 * Int(field) + i]) << (16 * i) }
  Int.wrap(bits)
}

fn Row.set_field(edit self, field: Field, value: Int) {
  for i in 0..4 { @lanes[4 * Int(field) + i] = u16.wrap(value >> (16 * i)) }
}

pub type Spill {
  votes: List<u32> = [],
  free: Map<Int, List<Int>> = Map(),  // The starts of unused blocks, by their size.
}

pub fn Spill.new() -> Spill { Spill {} }

// The row has to be given to `release` when it's no longer needed.
pub inline fn Spill.pack(edit self, report: Report, ballot: BallotId) -> Row {
  if report.counts.size <= lineup_capacity and 0 <= report.revision < spilled {
    var lanes = [u16(0); lineup_capacity], all_bits: u32 = 0
    for i, count in report.counts {
      lanes[i] = u16.wrap(count.votes)
      all_bits |= count.votes
    }

    if all_bits <= u16.max_value() {
      return Row { ballot, short_revision: u32(report.revision), lanes }
    }
  }

  @spill(report, ballot)
}

fn Spill.spill(edit self, report: Report, ballot: BallotId) -> Row {
  size = block_size(report.counts.size)
  start = @free.get_or_insert(size, []).pop() else @votes.size
  @votes.grow_to(start + size, 0)
  for i, count in report.counts { @votes[start + i] = count.votes }

  var row = Row { ballot, short_revision: spilled, lanes: [0; lineup_capacity] }
  row.set_field(:start, start)
  row.set_field(:size, report.counts.size)
  row.set_field(:revision, report.revision)
  row.set_field(:total, report.counts.sum(count => Int(count.votes)))
  row
}

pub inline fn Spill.release(edit self, row: Row) {
  if not row.is_compact() { @free[block_size(row.field(:size))].push(row.field(:start)) }
}

// Sizes are rounded up by at most a quarter, so that a block suits other reports when it's free.
fn block_size(size: Int) -> Int { size.round_up(1 << max(0, u64(size).bit_width() - 3)) }

// Returns the votes of the candidate at a position in the row's ballot.
pub inline fn Spill.votes_at(self, row: Row, position: Int) -> u32 {
  if row.is_compact() { row.lanes[position] } else { @votes[row.field(:start) + position] }
}
