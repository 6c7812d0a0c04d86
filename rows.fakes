// Checks that each list is exactly one row's or is free, and that only these rows' votes are held.
// `size_of` gives the number of counts in a row's report.
pub fn audit_spill(spill: Spill, rows: [Row], size_of: fn(Row) -> Int) {
  long = rows.filter(row => not row.is_compact())
  numbers = long.map(row => row.field(:list)) + spill.free
  expect numbers.sorted() == List.filled_by(spill.lists.size, number => number)
  expect spill.lists.sum(votes => votes.size) == long.sum(size_of)
}
