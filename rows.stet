// A precinct's report, packed so that its whole slot is one cache line. A report that doesn't fit,
// because of its length, a count or its revision, spills its votes into a list outside the slot.

import masks { clear_first_set_bit, first_set_bit }
import ./ballots { BallotId }
import ./reports { Report, ReportId, lineup_capacity }
import ./tallies { Place }

pub type Lanes = [u16; lineup_capacity]

pub type Row {
  pub readonly ballot: BallotId,
  short_revision: u32,
  padding: u32 = 0,  // Without this a slot has 60 bytes, and most would span two cache lines.
  pub readonly lanes: Lanes,  // The votes in the ballot's order, and then zeros.
  pub readonly report: ProofOnly<Report>,  // What was packed.
  pub places: ProofOnly<List<Place>> = proof_only([]),  // Where its candidates' totals are.
}
  claim if @short_revision != spilled {
    @short_revision == @report.revision and are_lanes_of(@lanes, @report)
  } else {
    field_of(@lanes, :revision) == @report.revision and field_of(@lanes, :total) == @report.total()
  }

spec fn are_lanes_of(lanes: Lanes, report: Report) -> Bool {
  report.counts.size <= lineup_capacity and every i in 0..lineup_capacity {
    lanes[i] == if i < report.counts.size { report.counts[i].votes } else { 0 }
  }
}

// A row with this for its revision has spilled, and each four of its lanes hold one Field.
const spilled: u32 = 0xffff_ffff

type Field = list | revision | total

pub spec fn Row.position_of(self, place: Place) -> Int? { @places.find(place) }

// What the row adds to the total at a place.
pub spec fn Row.share_of(self, place: Place) -> u32? {
  @report.counts.get(try @position_of(place))?.votes
}

pub fn Row.blank() -> Row {
  Row {
    ballot: 0,
    short_revision: 0,
    lanes: [0; lineup_capacity],
    report: proof_only(Report.blank()),
  }
}

pub fn Row.is_compact(self) -> Bool { @short_revision != spilled }

pub inline fn Row.revision(self) -> Int {
  claim result == @report.revision

  if @is_compact() { @short_revision } else { @field(:revision) }
}

pub inline fn Row.total(self) -> Int {
  claim result == @report.total()

  if not @is_compact() { return @field(:total) }

  prove every size in 0..lineup_capacity + 1 {
    @lanes[..size].sum()
      == @report.counts[..min(size, @report.counts.size)].sum(count => Int(count.votes))
  }

  var sums = [u32(0); 4]
  for start in 0..lineup_capacity by 4 {
    for i in 0..4 { sums[i] += u32(@lanes[start + i]) }
  }

  sums[0] + sums[1] + sums[2] + sums[3]
}

// Returns a bit for each count that differs. Both rows have to be compact, and have one ballot.
pub inline fn Row.differences(self, other: Row) -> u32 {
  claim every i in 0..32 {
    has_bit32(result, i) == (i < lineup_capacity and @lanes[i] != other.lanes[i])
  }

  var bits: u32 = 0
  for i in 0..lineup_capacity {
    bits |= if @lanes[i] != other.lanes[i] { u32(1) << i } else { 0 }
  }

  bits
}

// Visits the bits that are set, in order. To the caller's invariant, those below `next` are done.
pub inline fn each_bit(bits: u32, edit next: ProofOnly<Int>, visit: fn(Int)) {
  proved require next == 0
  claim every bit in 0..32 { bit < next or not has_bit32(bits, bit) }

  var rest = u64(bits)
  while rest != 0 {
    invariant every bit in 0..64 {
      has_bit(rest, bit) == (next <= bit < 32 and has_bit32(bits, bit))
    }

    visit(first_set_bit(rest))
    next = proof_only(first_set_bit(rest) + 1)
    rest = clear_first_set_bit(rest)
  }
}

inline fn Row.field(self, field: Field) -> Int { field_of(@lanes, field) }

inline fn field_of(lanes: Lanes, field: Field) -> Int {
  at = 4 * Int(field)
  join_lanes(lanes[at], lanes[at + 1], lanes[at + 2], lanes[at + 3])
}

inline fn join_lanes(a: u16, b: u16, c: u16, d: u16) -> Int {
  Int.wrap(u64(a) | (u64(b) << 16) | (u64(c) << 32) | (u64(d) << 48))
}

inline fn split_into_lanes(value: Int) -> [u16; 4] {
  claim join_lanes(result[0], result[1], result[2], result[3]) == value

  [u16.wrap(value), u16.wrap(value >> 16), u16.wrap(value >> 32), u16.wrap(value >> 48)]
}

fn set_field(edit lanes: Lanes, field: Field, value: Int) {
  claim every other: Field {
    field_of(lanes, other) == if other == field { value } else { field_of(old lanes, other) }
  }

  parts = split_into_lanes(value)
  for i in 0..4 { lanes[4 * Int(field) + i] = parts[i] }
}

// Each spilled report has a list of its own. So once it's released, the heap can give that room to
// a report of any size.
pub type Spill {
  lists: List<List<u32>> = [],
  free: List<Int> = [],
  owners: ProofOnly<List<ReportId?>> = proof_only([]),
}
  claim @owners.size == @lists.size
  claim every number: Int {
    @free.count_of(number) == Int(0 <= number < @lists.size and @owner_of(number) is none)
  }
  // No votes are left from a report that has been released.
  claim every number: Int {
    @owner_of(number) is not none or @votes_in(number).is_empty()
  }

pub spec fn Spill.owner_of(self, number: Int) -> ReportId? {
  if 0 <= number < @owners.size { @owners[number] } else { none }
}

pub spec fn Spill.votes_in(self, number: Int) -> [u32] {
  if 0 <= number < @lists.size { @lists[number] } else { [] }
}

pub spec fn Row.has_spilled_into(self, number: Int) -> Bool {
  not @is_compact() and @field(:list) == number
}

// The row's votes are still here, if it spilled.
pub spec fn Spill.holds(self, row: Row) -> Bool {
  opaque

  row.is_compact() or @has_votes(row.field(:list), row.report)
}

// The list is the report's, and has its votes and nothing else.
pub spec fn Spill.has_votes(self, number: Int, sent: Report?) -> Bool {
  sent is some(report)
    and @owner_of(number) == report.id()
    and @votes_in(number) == report.counts.map(count => count.votes)
}

pub fn Spill.new() -> Spill {
  claim every number: Int { result.owner_of(number) is none }

  Spill {}
}

// The row has a list of its own if it spilled, and the other rows still have theirs.
pub spec fn Spill.adds_row_to(self, before: Spill, row: Row) -> Bool {
  @holds(row)
    and (every other: Row { @holds(other) or not before.holds(other) })
    and every number: Int {
      row.has_spilled_into(number) or @owner_of(number) == before.owner_of(number)
    }
}

// The row has to be given to `release` when it's no longer needed.
pub inline fn Spill.pack(edit self, report: Report, ballot: BallotId) -> Row {
  claim identical(result.report, report) and result.ballot == ballot
  claim @adds_row_to(old self, result)

  if report.counts.size <= lineup_capacity and 0 <= report.revision < spilled {
    var lanes = [u16(0); lineup_capacity], all_bits: u32 = 0
    for i, count in report.counts {
      lanes[i] = u16.wrap(count.votes)
      all_bits |= count.votes
    }

    if all_bits <= u16.max_value() {
      return Row { ballot, short_revision: u32(report.revision), lanes, report: proof_only(report) }
    }
  }

  @spill(report, ballot)
}

fn Spill.spill(edit self, report: Report, ballot: BallotId) -> Row {
  claim identical(result.report, report) and result.ballot == ballot
  claim @adds_row_to(old self, result)

  var lanes = [u16(0); lineup_capacity]
  set_field(edit lanes, :list, @store(report))
  set_field(edit lanes, :revision, report.revision)
  set_field(edit lanes, :total, report.counts.sum(count => Int(count.votes)))
  Row { ballot, short_revision: spilled, lanes, report: proof_only(report) }
}

// Copies the votes to a list of their own, and returns its number.
inline fn Spill.store(edit self, report: Report) -> Int {
  claim (old self).owner_of(result) is none and @has_votes(result, report)
  claim every other: Int {
    other == result
      or (@owner_of(other) == (old self).owner_of(other)
        and @votes_in(other) == (old self).votes_in(other))
  }

  number = @free.pop() else @lists.size
  if number == @lists.size {
    @lists.push([])
    @owners = proof_only(@owners + [none])
  }

  @lists[number] = report.counts.map(count => count.votes)
  @owners = proof_only(@owners.with_item_at(number, some(report.id())))
  number
}

pub inline fn Spill.release(edit self, row: Row) {
  proved require @holds(row)
  claim every other: Row {
    if (old self).holds(other) and other.report.id() != row.report.id() { @holds(other) }
  }

  claim every number: Int {
    @owner_of(number)
      == if row.has_spilled_into(number) { none } else { (old self).owner_of(number) }
  }

  if row.is_compact() { return }

  number = row.field(:list)
  @lists[number] = []
  @free.push(number)
  @owners = proof_only(@owners.with_item_at(number, none))
}

// Returns the votes of the candidate at a position in the row's ballot.
pub inline fn Spill.votes_at(self, row: Row, position: Int) -> u32 {
  claim if @holds(row) and row.report.counts.get(position) is some(count) { result == count.votes }

  if row.is_compact() { row.lanes[position] } else { @lists[row.field(:list)][position] }
}
