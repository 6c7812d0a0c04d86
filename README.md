# returns

On election night, a newspaper's headline, map and tables have to agree, even while precincts are
sending corrections. This Stet package holds the counts, by precinct and candidate, and gives each
reader a *snapshot*: a view of one moment, whose answers never change. Opening one copies no counts,
and the table keeps an older value only while an open snapshot can see it.

You can group precincts into *areas*, such as counties, districts and states, which have totals too.
Each moment has a number, so a page's separate requests can all open the same one.

## A first program
Make a project, and add the package to it. It needs no grants.

```sh
stet new page tool empty
cd page
stet add PATH/TO/THIS/FOLDER desk/returns
```

Put this in src/main.stet. A precinct reports and then corrects itself, and a snapshot is opened
after each.

```stet
import desk/returns { AreaDefinition, Count, Report, Results }

fn main() {
  // Give each table its own random seed, by which it knows its snapshots.
  var results = Results.new(Random.below(Int.max_value()))

  // Area 100 is precincts 7 and 8.
  results.define_areas([AreaDefinition.new(100, [7, 8])])

  // This is revision 1 from precinct 7.
  first = Report.new(7, 1, [Count { candidate: 1, votes: 910 }, Count { candidate: 2, votes: 190 }])
  _ = results.apply([first])
  early = results.open()

  fixed = Report.new(7, 2, [Count { candidate: 1, votes: 190 }, Count { candidate: 2, votes: 910 }])
  Console.print("{results.apply([fixed, first])}")  // [applied, stale]
  late = results.open()

  Console.print("{results.total(early, 1)}, then {results.total(late, 1)}")  // 910, then 190
  Console.print("{results.changes(early, late).size} counts changed")  // 2 counts changed

  // This prints "100: 1 of 2 in".
  for area in results.changed_areas(early, late) {
    summary = results.area_summary(late, area) else continue  // It's none if the area was removed.
    Console.print("{area}: {summary.precincts_reporting} of {summary.precincts} in")
  }

  // A page puts this number in its links. They work while some snapshot of that moment is open.
  link = results.moment(early)
  again = results.open_at(link)
  Console.print("{results.total(again, 1)} at moment {link}")  // 910 at moment 2

  for snapshot in [early, late, again] { results.close(snapshot) }
}
```

Then `stet run src/main.stet` prints:

```text
[applied, stale]
910, then 190
2 counts changed
100: 1 of 2 in
910 at moment 2
```

For a longer example, run `stet run demo/main.stet` in this folder. It draws a front page while a
correction arrives.

## What to watch for
- **Give each table its own random seed.** A call with a snapshot that's closed, or is another
  table's, fails with `NotOpen`. But two tables with the same seed can't tell their snapshots apart,
  and would read and close each other's.
- **Keep a page's snapshot open for as long as its links should work.** A number alone doesn't keep
  its moment. Have a request that gets `MomentUnavailable` load the whole page again.
- **Say which table a link is for,** if it may outlive that table, as in a restart. Every table
  counts its moments from 0, so the same number could open other figures.
- **Don't define an area with every precinct.** The first report after each snapshot would copy all
  of its totals. For the whole nation, use `summary`, `total` and `candidate_totals`.

## What's proved
These hold after any sequence of calls, however the table grows and however many snapshots it has
had. Most of the claims are in returns.stet.

- **A snapshot's answers never change.** `votes` and `report` give exactly what stood when it was
  opened.
- **A report appears whole or not at all, and an older one never replaces a newer one.** A report is
  `applied` if it's the precinct's first or has a higher revision, and `stale` if it has a lower one.
  Otherwise it's a `repeat` if its counts are the same, and a `conflict` if they aren't. Only an
  applied one changes what stands, and only for its own precinct.
- **Totals agree with the counts.** `total`, `candidate_totals`, `precinct_totals` and `summary` give
  the sums of that snapshot's counts. Both lists are complete, and in order of id.
- **An area's figures are the sums of its snapshot's counts,** over the precincts that it had when
  the snapshot was opened. That covers all five reads of areas. Their lists are complete and in order
  of id, and a read gives none just if the snapshot doesn't have that area.
- **Only `define_areas` changes an area's list.** The area gets the last list that the batch gives
  it, and no report changes.
- **The changes between two snapshots are exact.** `changes` lists the counts that differ, by
  precinct and then candidate. `changed_areas` lists the areas whose figures differ, or that only one
  snapshot has, by id. Each is listed once, and nothing else is.
- **Two snapshots of a table with the same moment number give the same answers,** even if they're
  never open together. The number starts at 0, and goes up by 1 just for a batch with an applied
  report or with a definition.
- **`open_at` succeeds exactly when its moment is the latest, or an open snapshot has it.** It gives
  a new snapshot of the reports and areas that stood then. A failure names the number, and changes
  nothing.
- **Only its own `close` ends a snapshot, so long as each table has its own seed.** A call fails with
  `NotOpen` exactly when its snapshot isn't open, and always if it's from a table with another seed.
- **An old report, total or area is kept while an open snapshot sees it, and no longer.** The `close`
  that ends the need discards it, along with its lists of votes, precincts or totals. A candidate has
  a place among the totals only while the newest reports, or an open snapshot's, list them.
- **What comes and goes unseen doesn't leave a copy for each open moment.** No two old versions in a
  row are the same, of an area or of candidates' totals, and "no such area" counts as a version. A
  batch of definitions that each change nothing leaves the areas' storage exactly as it was.
- **A report or a definition can be made exactly when it lists no candidate or precinct twice.** It
  then has just what it was given, in order of id. A definition's failure names the lowest precinct
  that's repeated.
- **The hash table stays in proportion.** No two precincts share a slot. Once it has grown, it has at
  most 16 slots for every 7 precincts, and until it has 2^32 slots, at least an eighth are vacant.

The proofs are about one call at a time, which returns or fails, and they assume the claims of Stet's
own libraries. Those about memory say which values are held, and not how many bytes they take.
Indexes and sums are checked at run time.

`stet prove` in a program that imports this package proves many of these again, which takes about two
minutes on four cores the first time.

## What's only tested
- **Calls end without a panic.** Random runs compare the package with two plain models, one that logs
  every report (tests/report_log_model.tests) and one that copies everything for each snapshot
  (tests/full_copy_model.tests). test/large.stet tries 2,000,000 counts, and test/night.sh compares a
  checksum of a national night's answers.
- **A closed snapshot stays closed,** so closing it again can't end someone else's. The random runs
  check that, and slow/billions.stet tries over 2^32 snapshots of one table.
- **`open_snapshot_count` and `old_version_count` are right.** The random runs check both.
- **Readers on other cores see each batch whole, and get their link's moment.** tests/sharing.tests
  runs readers and writers on simulated cores.
- **No room is lost.** What a discarded report, candidate or area took can be used again.
  returns.tests audits that after each step of a random run.
- **Wasteful feeds don't fill memory,** and an area's versions share their list of precincts.
  test/memory.sh gives each of 15 feeds 10 s and a limit. That's 80 MB if it resends a nation's areas
  under 300 open moments, 20 MB if its areas or candidates come and go under 1,000, and 360 MB if
  180,000 reports grow to 200 counts or shrink from there.
- **Calls stay quick at large sizes.** A correction or a definition doesn't go through earlier ones,
  an area's totals don't go through its precincts, and `changed_areas` skips untouched areas
  (test/large.stet). Opening by number doesn't go through the open snapshots (test/crowd.sh).

## The calls
A report is all of a precinct's counts, with a revision number that's higher for each correction. It
replaces the earlier one entirely, so a candidate whom it leaves out loses their count there. Counts
and all ids have 32 bits. A read of one area gives none if the snapshot doesn't have that area.

| Call | What it does |
|-|-|
| `Results.new(seed)` | Makes an empty table. |
| `Report.new(precinct, revision, counts)` | Makes a precinct's whole report. It fails if a candidate is listed twice. |
| `apply(batch)` | Applies reports as one moment, and says of each whether it was `applied`, or was left out as `stale`, a `repeat` or a `conflict` (the same revision with other counts). |
| `open()`, `close(snapshot)` | Begin and end a snapshot. Closing reclaims the versions that only it could see. |
| `moment(snapshot)` | The number of its moment. A new table is at 0. A batch adds 1 if any of its reports is applied, or if it has any definition. |
| `open_at(moment)` | Begins a snapshot of the latest moment, or of one that an open snapshot has. Any other number fails with `MomentUnavailable`, which names it. |
| `votes(snapshot, precinct, candidate)` | One count, or none. |
| `report(snapshot, precinct)` | The report that stands for a precinct, or none. |
| `total(snapshot, candidate)` | A candidate's votes in all precincts, in one lookup. |
| `candidate_totals(snapshot)`, `precinct_totals(snapshot)` | Every total, in order of id. |
| `summary(snapshot)` | All votes, and the number of precincts reporting. |
| `changes(from, to)` | The counts that differ between two open snapshots, found without scanning the table. |
| `AreaDefinition.new(area, precincts)` | Makes an area's whole list, of precincts that needn't have reported. It fails if one is listed twice, and names the lowest. |
| `define_areas(batch)` | Replaces those areas' lists as one moment, and counts the reports that already stand. An empty list removes its area, and the later of two definitions stands. Areas may overlap. |
| `area_summary(snapshot, area)` | An area's votes, how many of its precincts are reporting, and how many it has. |
| `area_total(snapshot, area, candidate)`, `area_candidate_totals(snapshot, area)` | A candidate's votes in an area, or every candidate's in order of id. |
| `area_precincts(snapshot, area)` | An area's precincts in order of id, each with whether it's reporting. |
| `area_summaries(snapshot)` | Every area's summary, which has its id, in order of id. |
| `changed_areas(from, to)` | The ids of the areas whose summary or candidate totals differ, or that only one snapshot has, in order. Untouched areas take no time. |
| `open_snapshot_count()`, `old_version_count()` | How many snapshots are open, and how many replaced reports are kept for them, so that you can spot one that was never closed. |

To share a table between tasks or cores, declare `locked port Night = Results`. Each call then takes
the lock, and a snapshot stays open between calls. tests/sharing.tests shows that, and a cleanup
that closes a snapshot even if its reader panics.

## Speed and memory
bench/night.stet runs a national election night: 180,000 precincts send five revisions each, in
batches of 200, and readers ask their questions after every batch, with 50 to 60 snapshots open. With
areas, each precinct is also in one of 3,000 counties, one of 435 districts and one of 50 states.
Build it with `stet build bench/night.stet -o tmp/night`, and run `tmp/night 5` or
`tmp/night 5 areas`.

These times are for a whole night. They're the medians of five runs of each kind, taken in turns on
one core of a virtual server, where the slowest night took 1.7 times as long as the fastest.

| Job | Without areas | With areas |
|-|-|-|
| Make and apply 945,000 reports | 280 ms | 2,360 ms |
| Open and close 4,700 snapshots | 100 ms | 550 ms |
| List 3,600 candidates' totals, after each batch | 40 ms | 50 ms |
| List each batch's changes | 50 ms | 80 ms |
| List every precinct's total, after every 50 batches | 200 ms | 230 ms |
| Look up 4,700,000 counts, in any open snapshot | 360 ms | 430 ms |
| Read 4,700,000 whole reports, in any open snapshot | 660 ms | 780 ms |
| Make and define 3,485 areas | | 40 ms |
| List every area's summary, after each batch | | 80 ms |
| List each batch's changed areas | | 60 ms |
| List an area's candidate totals, 470,000 times | | 680 ms |
| All of it | 1.7 s | 5.4 s |
| The program's peak memory | 100 MB | 165 MB |

A precinct's newest report is in its slot in a flat hash table, and its old versions are in a side
array. If your night has another shape, these are the costs to know:

- A slot holds a report of up to 20 counts, if each is below 65,536 and the revision is from 0 to
  2^32 - 2. Any other report keeps its votes in a list outside the slot, which is slower to read.
- An old version is a whole report, a page of 32 candidates' totals, or all of an area's totals. So a
  snapshot that sees one replaced count keeps its whole report. A report with a higher revision is
  another version, even if its counts are the same.
- Open moments in a row that see the same area, or the same page, share one version of it. Each area
  or page may also have one spare copy of its newest version, until it next changes.
- A report takes time for each area that its precinct is in, and a definition for each precinct in
  the old list and each count in the new one.
- Reading a replaced value takes a step for each newer version of it that's kept. Closing takes time
  for each version that the snapshot was the newest to see, and a short step for each later moment
  that's open, so keep to a few thousand different moments. Opening by number takes one lookup.
- A long report's votes go back to the heap once nobody can see it. Other reclaimed room is reused by
  the table, and most of it isn't given back to the system.

## Changing the package
returns.stet has the public calls. They use precincts.stet for reports, tallies.stet for candidates'
totals, atlas.stet for areas and readers.stet for open snapshots. The first three keep their old
versions with history.stet, and repeats.stet merges like versions of totals and of areas.

Check a change with `stet prove --thorough` and `stet test --thorough --scripts`. The two checks in
slow/ are run by hand. Run slow/import.sh after changing a proof or the example above, since it runs
and proves that example in a project of its own. Besides the night, bench/ times each call alone
(main.stet) and tables of other shapes (unusual.stet).
