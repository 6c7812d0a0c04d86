# Notes

## Open questions
None.

## Rules that must always hold
1. My snapshot's answers never change, whatever is reported later, however areas are redrawn or
   removed, and however the table grows or saves room.
2. Two snapshots of one table that have the same moment number give the same answers.
3. Nothing that another reader does, even closing a snapshot twice, can close mine, so long as each
   table has its own seed. Giving it one is the caller's duty.
4. I see a precinct's report whole or not at all, and the same goes for a batch of reports or of
   area definitions.
5. An older report never replaces a newer one.
6. The map, the headline and the tables agree: in one snapshot, each total is exactly the sum of its
   counts, and an area's are over the precincts that it had at that moment.
7. The changes between two snapshots are exactly the counts that differ between them.
8. An old version of a report, of a total, or of an area's list and totals is kept for as long as an
   open snapshot can see it, and no longer.
9. However many moments are open, a definition that changes nothing takes no room, and areas and
   candidates that come and go between one snapshot and the next don't pile up, in memory or in a
   read's time.

## Other rules
Reports:
- After too high a revision, a precinct's corrections have to go higher still.
- A batch's reports are judged in order, and one that's left out doesn't hold up the rest. So two
  revisions of one precinct can both be `applied`, though only the higher one is ever seen.
- A count of zero is a count: its precinct is reporting, and its arrival is a change.
- A report with no counts withdraws the precinct's counts. The precinct is no longer reporting, but
  it stays in `precinct_totals` with no votes, and its revision still keeps older reports out.
- A candidate whom no report lists has a `total` of 0, and isn't in `candidate_totals`.
- `old_version_count` includes the "no report yet" that a snapshot sees for a precinct that first
  reported after it. It leaves out old totals, and old versions of areas.
- The side array holds 2^32 - 2 reports, which is over 250 GB. One more panics.

Snapshots and moments:
- Copies of a snapshot are one snapshot. Two calls of `open` give two, even of the same moment.
- `changes` takes its two snapshots in either order, and compares just those, so a count that was
  changed and changed back isn't listed.
- A past moment can't be opened once its last snapshot is closed, even if its answers are the same
  as those of one that can.
- A snapshot that was opened by number is like any other, so it keeps its moment available too.
- A few thousand different moments open at once are enough. Closing the oldest, or reading it, may
  take a step for each later one. Opening by number may take a step for each of them too, but not
  for each snapshot.

Areas:
- A precinct may be in any number of areas, or in none. A table without areas pays nothing for them.
- Defining areas changes no answer about precincts or the whole table.
- A read with a snapshot that isn't open fails, whether or not the area exists.
- Corrections that cancel out don't make a changed area, and nor does swapping one of its precincts
  for another with the same counts, or one that has none for another.
- An area's summary and totals take no longer to read for having more precincts. But a large area
  may be slower to read in an old snapshot, because it has changed more often.
- The first change to an area after a snapshot may take time for each of its candidates.
- A definition that gives an area the precincts that it has, or removes one that isn't there, takes
  about the time to read its list, and its batch still begins a moment. Each is judged in its turn,
  so one that undoes an earlier one takes the full time.
