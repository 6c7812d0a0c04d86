# returns

A table of election returns, by precinct and candidate, whose readers each see one consistent
moment. A page can draw its headline, map and tables from one snapshot while corrections arrive.

It's a flat hash table. The newest count is in the hash slot, and an older one stays in a side array
only while an open snapshot can see it. Opening a snapshot copies no counts.

## Using it
Add it to your project with `stet add PATH/TO/THIS/FOLDER desk/returns`. It needs no grants.

```stet
import desk/returns { Count, Report, Results }

fn main() {
  // Give each table its own random seed, by which it knows its snapshots.
  var results = Results.new(Random.below(Int.max_value()))

  // This is revision 1 from precinct 7.
  first = Report.new(7, 1, [Count { candidate: 1, votes: 910 }, Count { candidate: 2, votes: 190 }])
  _ = results.apply([first])
  early = results.open()

  fixed = Report.new(7, 2, [Count { candidate: 1, votes: 190 }, Count { candidate: 2, votes: 910 }])
  Console.print("{results.apply([fixed, first])}")  // [applied, stale]
  late = results.open()

  Console.print("{results.total(early, 1)}, then {results.total(late, 1)}")  // 910, then 190
  Console.print("{results.changes(early, late).size} counts changed")  // 2 counts changed

  results.close(early)
  results.close(late)
}
```

demo/main.stet draws a front page while a correction arrives. Build it with
`stet build demo/main.stet -o tmp/demo`, and run tmp/demo.

| Call | What it does |
|-|-|
| `Report.new(precinct, revision, counts)` | Makes a precinct's whole report. It fails if a candidate is listed twice. Ids and counts have 32 bits. |
| `apply(batch)` | Applies reports as one moment, and says of each whether it was `applied`, or was left out as `stale`, a `repeat` or a `conflict` (the same revision with other counts). |
| `open()`, `close(snapshot)` | Begin and end a snapshot. Closing reclaims the versions that only it could see. |
| `votes(snapshot, precinct, candidate)` | One count, or none. |
| `report(snapshot, precinct)` | The report that stands for a precinct, or none. |
| `total(snapshot, candidate)` | A candidate's votes in all precincts, in one lookup. |
| `candidate_totals(snapshot)`, `precinct_totals(snapshot)` | Every total, in order of id. |
| `summary(snapshot)` | All votes, and the number of precincts reporting. |
| `changes(from, to)` | The counts that differ between two open snapshots, found without scanning the table. |
| `open_snapshot_count()`, `old_version_count()` | What's being held, so that you can spot a snapshot that was never closed. |

A report replaces its precinct's earlier one entirely, so a candidate whom it leaves out loses their
count there. A call with a snapshot that's closed, or is another table's, fails with `NotOpen`.

To share a table between tasks or cores, declare `locked port Night = Results`. Each call then takes
the lock, and a snapshot stays open between calls. tests/sharing.tests shows that, and a cleanup
that closes a snapshot even if its reader panics.

## Speed
These are from bench/main.stet, with 200,000 precincts of 10 candidates, on one core of a virtual
server. They vary by half from run to run.

| Job | Time |
|-|-|
| Load all 2,000,000 counts | 390 ms |
| Correct them all, with a snapshot open | 210 ms |
| Open and close a snapshot | 65 ns |
| Look up a count at random, if it's the newest or has been replaced | 155 ns or 240 ns |
| Read a precinct's report | 1.3 µs |
| Apply 100 reports, open a snapshot, list its changes and close the last one | 135 µs |

Reading a replaced count takes a step for each newer version of it that's kept, and closing takes
time for each version that the snapshot was the newest to see. Reclaimed room is reused, and isn't
given back to the system.

## What's proved
- A report can be made exactly when no candidate is listed twice, and it has just the counts that it
  was given, in order of candidate.
- No two pairs of a precinct and a candidate share a key.
- In the list of open snapshots, opening or closing one leaves every other as it was, and closing
  fails exactly when the snapshot isn't open. One from a table with another seed is never open. That
  the table then keeps the right versions is only tested.

## What's only tested
The hash table and its versions aren't proved, and their indexes and sums are checked at run time.

| Rule | Tested by |
|-|-|
| A snapshot's answers never change. A report appears whole or not at all, and an older one never replaces a newer one. Totals and changes agree with the counts. | Random runs against a plain log of reports (tests/model.tests), and 2,000,000 counts that grow under open snapshots (test/large.stet) |
| A batch appears whole, and readers don't disturb each other. | Readers and writers on several simulated cores (tests/sharing.tests) |
| The versions that are kept are exactly those that an open snapshot can see. | Random runs against a full copy for each reader (versioned_map.tests), and 5,000 readers who leave in any order (test/large.stet) |
