// Times 5,000 moments that each get 200 more snapshots by number. It takes a fraction of a second,
// and minutes if finding a moment goes through the snapshots.

import returns { Count, PrecinctId, Report, Results }

const moment_count = 5000
const crowd_size = 200

fn main() {
  var results = Results.new(1)
  var snapshots = List.filled_by(moment_count, n => {
    _ = results.apply([Report.new(PrecinctId(n), 1, [Count { candidate: 1, votes: 1 }])])
    results.open()
  })

  start = Clock.monotonic()
  for moment in 1..=moment_count {
    for _ in 0..crowd_size {
      snapshot = results.open_at(moment)
      if results.summary(snapshot).votes != moment { panic("the wrong moment was opened") }
      snapshots.push(snapshot)
    }

    if Clock.monotonic() - start > 15s { panic("other snapshots slow down opening by number") }
  }

  opened = Clock.monotonic()
  for snapshot in snapshots { results.close(snapshot) }
  if results.old_version_count() != 0 { panic("a version wasn't reclaimed") }

  (opening, closing) = (opened - start, Clock.monotonic() - opened)
  if closing > 15s { panic("other snapshots slow down closing") }
  Console.print("{opening.ms()} ms to open 1,000,000 by number, and {closing.ms()} ms to close all")
}
