# Notes

## Open questions
None.

## Rules that must always hold
1. My snapshot's answers never change, whatever is reported later, however the table grows, and even
   when areas are redrawn or removed.
2. I see a precinct's report whole or not at all, and the same goes for a batch of reports or of
   area definitions.
3. An older report never replaces a newer one.
4. The map, the headline and the tables agree: in one snapshot, each total is the sum of its counts.
5. The changes between two snapshots are exactly the counts that differ between them.
6. A version is kept for as long as an open snapshot can see it, and no longer.
7. Nothing that another reader does, even closing a snapshot twice, can close mine, so long as each
   table has its own seed. Giving it one is the caller's duty.
8. In any snapshot, an area's figures are exactly the sums of that snapshot's counts over the
   precincts that the area had at that moment.
9. An area's old lists and totals are kept only while an open snapshot can see them.
10. Two snapshots of one table that have the same moment number give the same answers.
11. A definition that changes nothing takes no room, however many moments are open.
12. Areas and candidates that come and go between one snapshot and the next don't pile up, in memory
    or in a read's time, as more moments stay open.
13. Saving room never changes what an open snapshot answers.

## Other rules
The owner has settled these eleven:
- The package needs no grants, so it knows a table only by the seed that the caller gives it.
- A few thousand different moments open at once are enough. Closing the oldest, or reading it, may
  take a step for each newer one.
- A large area may be slower to read in an old snapshot, because it has changed more often.
- `old_version_count` counts replaced reports, and not single counts.
- Each report carries a revision number from its precinct, and the higher one is newer, whenever it
  arrives. So after too high a revision, a precinct's corrections have to go higher still.
- A correction is a whole report, and a candidate whom it leaves out loses their count there.
- If two different reports have the same revision, the first stays, and the caller is told of the
  conflict.
- "The newest value in the hash slot" is a precinct's whole report, which is also what the side array
  keeps. A report that's too large for a slot has its votes in a list that the slot points to.
- A link stops working once its moment is past and its last snapshot is closed.
- Every table counts its moments from 0, so a link that may outlive its table has to say which table
  it's for.
- The first change to an area after a snapshot may take time for each of its candidates.

Reports and snapshots:
- A report that's left out doesn't hold up the rest of its batch.
- A batch's reports are judged in order, so two revisions of one precinct can both be `applied`.
  Only the higher one is ever seen.
- A count of zero is a count: its precinct is reporting, and its arrival is a change.
- A report with no counts withdraws the precinct's counts. The precinct is no longer reporting, but
  it stays in `precinct_totals` with no votes, and its revision still keeps older reports out.
- A candidate whom no report lists has a `total` of 0, and isn't in `candidate_totals`.
- `changes` compares just the two snapshots, so a count that was changed and changed back isn't
  listed. It takes them in either order, and lists by precinct and then candidate.
- Copies of a snapshot are one snapshot. Two calls of `open` give two, even of the same moment.
- `old_version_count` includes the "no report yet" that a snapshot sees for a precinct that first
  reported after it. It leaves out old totals, and old versions of areas.
- The side array holds 2^32 - 2 reports, which is over 250 GB. One more panics.

Moments:
- A new table is at moment 0. A batch of reports adds 1 if any of them is applied, and a batch of
  definitions adds 1 unless it's empty, even if it changes nothing. Nothing else moves the number.
- A number can be opened just if it's the newest, or an open snapshot has it. That's so even for a
  past moment whose answers are the same as those of one that can be opened.
- Any other number fails, changes nothing, and is named in the failure.
- A snapshot that was opened by number is like any other, so it keeps its moment available too.
- Opening by number copies no counts. It may take a step for each different moment that's open, but
  not for each snapshot.

Areas:
- An area has a 32-bit id and a list of precincts, which needn't have reported. A precinct may be in
  any number of areas, or in none.
- A definition replaces its area's whole list, and an empty one removes the area, if there is one. If
  a batch defines an area twice, the later stands.
- A definition that lists a precinct twice can't be made, and the failure names the lowest such one.
- Reports that already stand count in an area as soon as it's defined. Defining areas changes no
  answer about precincts or the whole table.
- A read of one area gives none if the snapshot doesn't have it. A snapshot that isn't open fails
  first, whatever the area.
- The changed areas are just those whose summary or candidate totals differ, or that only one of the
  two snapshots has. So corrections that cancel out don't list an area, and nor does swapping one
  of its precincts for another with the same counts, or with none.
- An area's summary and totals take no longer to read for having more precincts, and finding the
  changed areas takes no time for those that nothing touched in between.
- A definition that gives an area the precincts that it has, or removes one that isn't there, takes
  about the time to read its list. Each is judged in its turn, so one that undoes an earlier one
  takes the full time.
- A table without areas pays nothing for them, and definitions that no open snapshot sees leave
  nothing behind but room to be used again.
