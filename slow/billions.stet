// Opens and closes more than 2^32 snapshots, so that epochs really run out, and a 32-bit id would
// come around again. It takes about ten minutes, once it's built with `stet build`.

import returns { Count, Report, Results }

fn one_count_report(revision: Int) -> Report {
  Report.new(7, revision, [Count { candidate: 1, votes: u32(revision % 1000) }])
}

fn main() {
  var results = Results.new(1)
  _ = results.apply([one_count_report(0)])
  early = results.open()
  closed = results.open()
  results.close(closed)
  for revision in 1..(1 << 32) + 1000 {
    snapshot = results.open()
    _ = results.apply([one_count_report(revision)])
    if snapshot == closed { panic("a closed snapshot is open again") }
    if results.total(snapshot, 1) != (revision - 1) % 1000 { panic("a total changed") }
    results.close(snapshot)
  }

  if results.report(early, 7) != one_count_report(0) {
    panic("the first snapshot's report changed")
  }

  if results.old_version_count() != 1 { panic("the wrong versions are kept") }
  Console.print("passed")
}
