// Checks that each spilled vote is in exactly one block, which is either a row's or free, and that
// the room depends on these rows alone, and not on those that came before them.
pub fn audit_spill(spill: Spill, rows: [Row]) {
  var blocks = rows
    .filter(row => not row.is_compact())
    .map(row => (row.field(:start), block_size(row.field(:size))))
  for size, starts in spill.free {
    for start in starts { blocks.push((start, size)) }
  }

  var end = 0
  for (start, size) in blocks.filter(((_, size)) => size > 0).sorted() {
    expect start == end
    end += size
  }

  expect end == spill.votes.size
  expect end <= 2 * rows.filter(row => not row.is_compact()).sum(row => row.field(:size))
}
