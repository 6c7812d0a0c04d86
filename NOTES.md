# Notes

## Open questions
- **What makes one report newer than another?** SPEC.md doesn't say. Here each report carries a
  revision number from its precinct, and the higher one is newer, whenever it arrives.
- **Is a correction a whole report, or only the counts that changed?** Here it's whole: a candidate
  whom it leaves out loses their count in that precinct. So a precinct with several races has to
  send them all in each report, or use a table for each race.
- **Which wins if two different reports have the same revision?** Here the first stays, and the
  caller is told of the conflict.

## Rules that must always hold
1. My snapshot's answers never change, whatever is reported later and however the table grows.
2. I see a precinct's report whole or not at all, and the same goes for a batch of them.
3. An older report never replaces a newer one.
4. The map, the headline and the tables agree: in one snapshot, each total is the sum of its counts.
5. The changes between two snapshots are exactly the counts that differ between them.
6. A version is kept for as long as an open snapshot can see it, and no longer.
7. Nothing that another reader does, even closing a snapshot twice, can close mine.
