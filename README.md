# returns

A table of election returns, by precinct and candidate, whose readers each see one consistent
moment. A page can draw its headline, map and tables from one snapshot while corrections arrive.
Precincts can be grouped into areas, such as counties, districts and states, which have totals too.
Each moment has a number, so a page's separate requests can all open the same one.

It's a flat hash table. A precinct's newest counts are in its hash slot, and older ones stay in a
side array only while an open snapshot can see them. Opening a snapshot copies no counts.

## Using it
Add it to your project with `stet add PATH/TO/THIS/FOLDER desk/returns`. It needs no grants.

```stet
import desk/returns { AreaDefinition, Count, Report, Results }

fn main() {
  // Give each table its own random seed, by which it knows its snapshots.
  var results = Results.new(Random.below(Int.max_value()))

  // Area 100 is precincts 7 and 8.
  results.define_areas([AreaDefinition.new(100, [7, 8])])

  // This is revision 1 from precinct 7.
  first = Report.new(7, 1, [Count { candidate: 1, votes: 910 }, Count { candidate: 2, votes: 190 }])
  _ = results.apply([first])
  early = results.open()

  fixed = Report.new(7, 2, [Count { candidate: 1, votes: 190 }, Count { candidate: 2, votes: 910 }])
  Console.print("{results.apply([fixed, first])}")  // [applied, stale]
  late = results.open()

  Console.print("{results.total(early, 1)}, then {results.total(late, 1)}")  // 910, then 190
  Console.print("{results.changes(early, late).size} counts changed")  // 2 counts changed

  // This prints "100: 1 of 2 in".
  for area in results.changed_areas(early, late) {
    summary = results.area_summary(late, area) else continue  // It's none if the area was removed.
    Console.print("{area}: {summary.precincts_reporting} of {summary.precincts} in")
  }

  // A page puts this number in its links. They work while some snapshot of that moment is open.
  link = results.moment(early)
  again = results.open_at(link)
  Console.print("{results.total(again, 1)} at moment {link}")  // 910 at moment 2

  for snapshot in [early, late, again] { results.close(snapshot) }
}
```

demo/main.stet draws a front page while a correction arrives. Build it with
`stet build demo/main.stet -o tmp/demo`, and run tmp/demo.

| Call | What it does |
|-|-|
| `Report.new(precinct, revision, counts)` | Makes a precinct's whole report. It fails if a candidate is listed twice. Ids and counts have 32 bits. |
| `apply(batch)` | Applies reports as one moment, and says of each whether it was `applied`, or was left out as `stale`, a `repeat` or a `conflict` (the same revision with other counts). |
| `open()`, `close(snapshot)` | Begin and end a snapshot. Closing reclaims the versions that only it could see. |
| `moment(snapshot)` | The number of its moment. A new table is at 0. A batch adds 1 if any of its reports is applied, or if it has any definition. |
| `open_at(moment)` | Begins a snapshot of the latest moment, or of one that an open snapshot has. Any other number fails with `MomentUnavailable`, which names it. |
| `votes(snapshot, precinct, candidate)` | One count, or none. |
| `report(snapshot, precinct)` | The report that stands for a precinct, or none. |
| `total(snapshot, candidate)` | A candidate's votes in all precincts, in one lookup. |
| `candidate_totals(snapshot)`, `precinct_totals(snapshot)` | Every total, in order of id. |
| `summary(snapshot)` | All votes, and the number of precincts reporting. |
| `changes(from, to)` | The counts that differ between two open snapshots, found without scanning the table. |
| `AreaDefinition.new(area, precincts)` | Makes an area's whole list, of precincts that needn't have reported. It fails if one is listed twice, and names the lowest. |
| `define_areas(batch)` | Replaces those areas' lists as one moment, and counts the reports that already stand. An empty list removes its area, and the later of two definitions stands. Areas may overlap. |
| `area_summary(snapshot, area)` | An area's votes, how many of its precincts are reporting, and how many it has. |
| `area_total(snapshot, area, candidate)`, `area_candidate_totals(snapshot, area)` | A candidate's votes in an area, or every candidate's in order of id. |
| `area_precincts(snapshot, area)` | An area's precincts in order of id, each with whether it's reporting. |
| `area_summaries(snapshot)` | Every area's summary, which has its id, in order of id. |
| `changed_areas(from, to)` | The ids of the areas whose summary or candidate totals differ, or that only one snapshot has, in order. Untouched areas take no time. |
| `open_snapshot_count()`, `old_version_count()` | How many snapshots are open, and how many replaced reports are kept for them, so that you can spot one that was never closed. |

A report replaces its precinct's earlier one entirely, so a candidate whom it leaves out loses their
count there. A read of one area gives none if the snapshot doesn't have that area.

A call with a snapshot that's closed, or is another table's, fails with `NotOpen`. But two tables
with the same seed can't tell their snapshots apart, so never reuse one.

A number doesn't keep its moment. So keep a page's snapshot open for as long as its links should
work, and have a request that gets `MomentUnavailable` load the whole page again. Every table counts
from 0, so a link that may outlive its table, as in a restart, has to say which table it's for.

For the whole nation's figures, use `summary`, `total` and `candidate_totals` in place of an area
with every precinct. The first report after each snapshot would copy all of that area's totals.

To share a table between tasks or cores, declare `locked port Night = Results`. Each call then takes
the lock, and a snapshot stays open between calls. tests/sharing.tests shows that, and a cleanup
that closes a snapshot even if its reader panics.

## Speed
bench/night.stet runs a national election night: 180,000 precincts send five revisions each, and
readers ask their questions after every batch, with 50 to 60 snapshots open. Build it with
`stet build bench/night.stet -o tmp/night`. These times are from one core of a virtual server, and
vary by half with the machine's load. The program peaks at 86 MB, of which about 8 MB is the
benchmark's own data.

| Job | A night | Each |
|-|-|-|
| Make and apply 945,000 reports | 190 ms | 200 ns |
| Open and close 4,700 snapshots, and reclaim their versions | 65 ms | 14 µs |
| List 3,600 candidates' totals | 30 ms | 6 µs |
| List the changes from a batch of 200 reports | 35 ms | 7 µs |
| List up to 180,000 precincts' totals | 75 ms | 0.8 ms |
| Look up a count, in any open snapshot | 270 ms | 57 ns |
| Read a whole report, in any open snapshot | 490 ms | 105 ns |
| All of it | 1.15 s | |

`tmp/night 5 areas` runs the same night with each precinct in one of 3,000 counties, one of 435
districts and one of 50 states. It peaks at 145 MB. These times were taken when the night without
areas took 0.7 s, and that's what it took before the package had areas.

| Job | A night | Each |
|-|-|-|
| Make and define 3,485 areas | 27 ms | 50 ns for each precinct listed |
| Make and apply 945,000 reports | 1,290 ms | 1.4 µs |
| Open and close 4,700 snapshots, and reclaim their versions | 240 ms | 50 µs |
| List all 3,485 areas' summaries, after every batch | 25 ms | 5 µs |
| List the areas that a batch of 200 reports changed | 26 ms | 6 µs |
| List an area's candidate totals, in any open snapshot | 350 ms | 750 ns |
| The other reads, as above | 800 ms | |
| All of it | 2.8 s | |

bench/main.stet times each call alone, and bench/unusual.stet times tables of other shapes.

- A slot is one cache line. It holds a report of up to 20 counts, if each is below 65,536 and the
  revision is from 0 to 2^32 - 2. Any other report keeps its votes in a list outside the slot, which
  costs another cache miss.
- Precincts that list the same candidates share that list.
- A version is a precinct's whole report, or a page of 32 candidates' totals. So a snapshot that sees
  one replaced count keeps its whole report, which matters if reports have thousands of counts.
- A report takes time for each area that its precinct is in, and a definition for each precinct in
  the old list and each count in the new one. 400,000 definitions of six new precincts, behind an
  open snapshot, take 60 ms and 1.4 MB, and ten times as many take no more memory. A definition that
  changes nothing only has its list compared.
- An area's version is all of its totals, and shares its list of precincts with the one before. So
  the first change to an area after a snapshot is opened takes time for each of its candidates.
- Reading a replaced report, total or area takes a step for each newer version of it that's kept,
  and closing takes time for each version that the snapshot was the newest to see. An area's size
  doesn't matter to a read, but a large one changes more often: a total takes 9 ns in the newest
  snapshot, 110 ns behind 60 kept versions, and 6 µs behind 3,000.
- Opening by number takes one lookup, however many snapshots or moments are open. bench/crowd.stet
  opens 1,000,000 snapshots of 5,000 moments in 15 to 60 ms.
- Closing also takes a short step for each later moment that's open. Closing 10,000 snapshots of
  different moments, oldest first, takes 50 ms in all, and closing 100,000 takes 8 s.

## Memory
The table holds its newest values, and the older ones that open snapshots see.

- A definition that changes nothing takes no room, so a feed can resend them all.
- Open moments in a row that see the same area, or the same page of totals, share one version of it,
  even if it changed and changed back between them. So areas and candidates that come and go don't
  pile up or slow a read, and nor do those that only a closed snapshot saw. Each area or page may
  have one spare copy of its newest version, until it next changes.
- An open moment does keep each report, area and page that's different by the next one. A report
  with a higher revision is different, even if its counts aren't.
- A long report's votes go back to the heap once nobody can see it, for reports of any size to use.
- Other reclaimed room is reused by the table, and most of it isn't given back to the system.

test/memory.sh runs these feeds and others from tests/memory_feeds.stet. Memory is the whole program's
peak.

| Feed | Open moments | Memory | Time |
|-|-|-|-|
| A nation's 3,500 areas are resent before each correction | 300 | 41 MB | 0.3 s |
| 3,000 areas are defined and removed before each snapshot | 1,000 | 2 MB | 0.7 s |
| 24,000 candidates are listed and withdrawn before each snapshot | 1,000 | 5 MB | 1.5 s |
| 180,000 precincts' reports grow from 10 counts to 200, or shrink from 200 to 10 | 0 | 180 MB | 5 s |

## What's proved
These hold after any sequence of calls, however the table grows and however many snapshots it has
had. Most of the claims are in returns.stet, in terms that standings.stet defines, and those about
old versions are in history.stet.

- **A snapshot's answers never change.** `votes` and `report` give exactly what stood when it was
  opened.
- **Two snapshots of a table with the same moment number give the same answers,** areas included,
  even if they're never open together. The number starts at 0, and goes up by 1 just for a batch
  with an applied report or with a definition.
- **`open_at` succeeds exactly when its moment is the latest, or an open snapshot has it.** It gives
  a new snapshot of the reports and areas that stood then. A failure names the number, and changes
  nothing.
- **Totals agree with the counts.** `total`, `candidate_totals`, `precinct_totals` and `summary` give
  the sums of that snapshot's counts. Both lists are complete, and in order of id.
- **`changes` lists each count that differs, once, and nothing else,** in order of precinct and then
  candidate.
- **An area's figures are the sums of its snapshot's counts,** over the precincts that it had when
  the snapshot was opened, however it's redrawn or removed later. That covers `area_summary`,
  `area_total`, `area_candidate_totals`, `area_precincts` and `area_summaries`. Their lists are
  complete and in order of id, and a read gives none just if the snapshot doesn't have that area.
- **`changed_areas` lists each area whose sums differ, or that only one snapshot has, once, and
  nothing else,** in order.
- **Only `define_areas` changes an area's list.** The area gets the last list that the batch gives
  it, and no report changes.
- **An area's old list and totals are held only while an open snapshot sees them.** That its slot is
  freed once nobody sees the area, and that its versions share their list, is only tested.
- **A batch of definitions that each change nothing leaves the areas' storage exactly as it was.**
- **No two old versions in a row are the same,** of an area or of a page of totals, and an open
  snapshot sees each of them. "No such area" counts as a version. So what comes and goes unseen
  can't leave a version for each open moment. These claims are in atlas.stet and tallies.stet.
- **The only votes outside the slots are those of the newest reports, and of open snapshots'.**
- **A report appears whole or not at all, and an older one never replaces a newer one.** A report is
  `applied` if it's the precinct's first or has a higher revision, and `stale` if it has a lower one.
  Otherwise it's a `repeat` if its counts are the same, and a `conflict` if they aren't. Only an
  applied one changes what stands, and only for its own precinct.
- **A version is discarded only when no open snapshot needs it,** and the `close` that ends the need
  discards it. A candidate has a place in the pages of totals only while the newest reports, or an
  open snapshot's, list them. That the rest of a discarded report's room can be used again is only
  tested.
- **Only its own `close` ends a snapshot, so long as each table has its own seed.** A call fails with
  `NotOpen` exactly when its snapshot isn't open, and always if it's from a table with another seed.
  It's only tested that a closed snapshot stays closed as others are opened, so that closing it
  again can't end someone else's.
- A report can be made exactly when no candidate is listed twice, and it has just the counts that it
  was given, in order of candidate.
- A definition can be made exactly when no precinct is listed twice. It has just the precincts that
  it was given, and a failure names the lowest that's repeated.
- No two precincts share a slot. Once the hash table has grown, it has at most 16 slots for every 7
  precincts, and until it has 2^32 slots, at least an eighth of them are vacant.

The proofs are about one call at a time, which returns or fails. That every call ends without a panic
is only tested, as are its speed and the sharing of a table between cores. The proofs about memory
say which values are held, and how many bytes those take is only measured. Indexes and sums are
checked at run time. The proofs also assume the claims of Stet's own libraries.

`stet prove` in a program that imports this package proves many of these again, which takes about two
minutes on four cores the first time. slow/import.sh tries that, so run it after changing a proof.

## What's only tested
| Rule | Tested by |
|-|-|
| Calls end without a panic. | Random runs against a plain log of reports (tests/report_log_model.tests) and against full copies (tests/full_copy_model.tests), the same with epochs that keep running out (returns.tests), 2,000,000 counts that grow under open snapshots (test/large.stet), and a checksum of a whole night's answers (test/night.sh) |
| A closed snapshot stays closed, and `open_snapshot_count` is right. | tests/report_log_model.tests and tests/full_copy_model.tests, and for the first, over 2^32 snapshots of one table (slow/billions.stet, which is run by hand) |
| A batch of reports or of definitions appears whole to readers on other cores, and they don't disturb each other. | Readers and writers on several simulated cores (tests/sharing.tests) |
| Requests on several cores get their link's moment, and opening by number doesn't go through the open snapshots. | Simulated cores (tests/sharing.tests), and 1,000,000 open snapshots (test/crowd.sh) |
| No room is lost. Each list of votes outside a slot, list of candidates, place for a total and slot for an area is either in use or free to be used again. | An audit after each step of a random run (returns.tests, with each module's part in its .fakes file) |
| The feeds under Memory each take under 10 s, reads included, and under 80, 20, 20 and 360 MB. The last is twice what its largest reports take alone. | The peak memory and time of 15 feeds (test/memory.sh) |
| `old_version_count` is the number of replaced reports that open snapshots can see, whatever happens to areas. | Random runs against full copies (tests/full_copy_model.tests), and 5,000 readers who leave in any order (test/large.stet) |
| A correction's time doesn't depend on the reports that came before the one it replaces. | 400,000 corrections behind an open snapshot (test/large.stet) |
| An area's summary and totals don't go through its precincts, `changed_areas` skips untouched areas, and definitions don't slow down or pile up behind a single open snapshot. | An area of 200,000 precincts, 200,000 areas of which one changes at a time, and 400,000 definitions behind an open snapshot (test/large.stet), and the room that such definitions leave (returns.tests) |
