# Notes

## Open questions
- **May the package use `Random`, to tell tables apart?** It knows a table by its seed. If two get
  the same seed, each takes the other's snapshots for its own: a read gives the wrong table's
  answer, and a `close` ends someone else's snapshot, against rule 7. Drawing an id in `Results.new`
  would end that, but every program that imports the package would have to grant `may use Random`.
- **Will tens of thousands of different moments be open at once?** The table is built for up to a
  few thousand. Closing the oldest, or reading it, takes a step for each newer one, as README.md
  says. Doing better would take a tree of pins and an index on each chain of versions.
- **Should `old_version_count` count reports, or single counts?** Here it's reports, which are what
  the table keeps. Counting the counts that differ would mean comparing reports in `close`.
- **What makes one report newer than another?** SPEC.md doesn't say. Here each report carries a
  revision number from its precinct, and the higher one is newer, whenever it arrives. So if a
  precinct sends too high a revision by mistake, its corrections have to go higher still.
- **Is a correction a whole report, or only the counts that changed?** Here it's whole: a candidate
  whom it leaves out loses their count in that precinct. So a precinct with several races has to
  send them all in each report, or use a table for each race.
- **Which wins if two different reports have the same revision?** Here the first stays, and the
  caller is told of the conflict.
- **What is "the newest value in the hash slot"?** Here the key is a precinct, and the value is its
  whole report, which is also what the side array keeps. A report that's too large for a slot has its
  votes in a list that the slot points to.

## Rules that must always hold
1. My snapshot's answers never change, whatever is reported later and however the table grows.
2. I see a precinct's report whole or not at all, and the same goes for a batch of them.
3. An older report never replaces a newer one.
4. The map, the headline and the tables agree: in one snapshot, each total is the sum of its counts.
5. The changes between two snapshots are exactly the counts that differ between them.
6. A version is kept for as long as an open snapshot can see it, and no longer.
7. Nothing that another reader does, even closing a snapshot twice, can close mine.

## Other rules
- A report that's left out doesn't hold up the rest of its batch.
- A batch's reports are judged in order, so two revisions of one precinct can both be `applied`.
  Only the higher one is ever seen.
- A count of zero is a count: its precinct is reporting, and its arrival is a change.
- A report with no counts withdraws the precinct's counts. The precinct is no longer reporting, but
  it stays in `precinct_totals` with no votes, and its revision still keeps older reports out.
- A candidate whom no report lists has a `total` of 0, and isn't in `candidate_totals`.
- `changes` compares just the two snapshots, so a count that was changed and changed back isn't
  listed. It takes them in either order, and lists by precinct and then candidate.
- Copies of a snapshot are one snapshot. Two calls of `open` give two, even of the same moment.
- `old_version_count` counts replaced reports, however many counts each has. It includes the "no
  report yet" that a snapshot sees for a precinct that first reported after it, and leaves out old
  totals, which are only kept along with an old report.
- The side array holds 2^32 - 2 reports, which is over 250 GB. One more panics.
