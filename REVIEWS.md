# Reviews

## 2027-01-08, at c5cd876
One bug, of memory and time. No wrong answer, lost count or panic was found. Times are from
`stet build`.

### Bug: definitions that no snapshot saw pile up, and slow `area_summaries`
**Input.** 3,000 areas are defined and removed again between one snapshot and the next, so no
snapshot ever has an area.

```stet
var results = Results.new(1), pages = List<Snapshot>()
for _ in 0..1000 {
  results.define_areas(List.filled_by(3000, i => AreaDefinition.new(AreaId(i), [7])))
  results.define_areas(List.filled_by(3000, i => AreaDefinition.new(AreaId(i), [])))
  pages.push(results.open())
}

for page in pages { _ = results.area_summaries(page) }
```

**Right answer.** A few megabytes, and 1,000 empty lists at once. NOTES.md says that "definitions
that no snapshot saw leave nothing behind", and allows a few thousand open moments. With the first
`define_areas` line left out, the snapshots see just the same, and the run takes 1.6 MB and 0.03 s.

**What it did.** The lists are empty, as they should be, but the run takes **300 MB and 146 s**. The
first page's empty list alone takes 0.3 to 0.4 s. 2,000 rounds take 600 MB, and 60 take 20 MB. Two
other inputs do much the same:
- With new ids in each round it takes 320 MB, and even the newest snapshot's empty list takes 17 ms.
- Define the 3,000 areas once, keep a snapshot of them open, and then run the loop with only the
  removals, as a feed that resends its definitions would. Every removal after the first changes
  nothing, but it takes 300 MB, and the first page's empty list takes 0.4 s.

### For the owner to decide
README.md or NOTES.md names each of these, so they aren't counted as bugs.
1. **After a restart, an old link can show other figures, with no warning.** One table had 100 votes
   at moment 1. A new one, with another seed, was loaded with the corrected report, and its
   `open_at(1)` gave 90. Is it enough that the site has to put the table's name in its links?
2. **A link fails at the next report, unless a snapshot of its moment is kept open.** Open, take the
   number, close, and apply a correction: `open_at` fails. This is NOTES.md's open question. Keeping
   links alive is costly: in a national night, 3,000 open moments took 1.1 GB with counties,
   districts and states, and 290 MB without. 60 moments with areas took 60 MB.
3. **An area for the whole nation is slow if there's a snapshot after every report.** Adding one took
   900,000 such reports from 2 s to 11 s with 3,600 candidates, and from 4 s to 72 s with 24,000. In
   batches of 200, with 3,600 candidates, it added no time.

The owner has already settled these, and they behave as described:
- A report with the highest revision can never be corrected or withdrawn.
- A table closes one of its own snapshots when it's given one from a table with the same seed.
- Opening 100,000 moments and closing them oldest first took 25 s, where README.md measured 8 s.

### What else was tried
- 10,000 random runs of 300 calls against a new model that keeps full copies, comparing every read,
  outcome, moment number and both counters. They had the lowest and highest ids, seeds, revisions
  and moment numbers, revisions around 0 and 2^32, counts of 0, 65,535, 65,536 and 2^32 - 1, reports
  of 0 to 70 counts, many ties, areas that are removed and come back, and snapshots closed twice.
- A writer and three readers on four real cores: 900,000 pages followed their links, while 300,000
  batches moved votes, redrew areas and grew the table.
- 1,000,000 precincts with dense and with evenly spaced ids, a report of 1,000,000 counts that's then
  withdrawn, and national nights with 3,000 moments closed from either end.
- README.md's example, run and proved in a project of its own (slow/import.sh).

## 2027-01-08, a second review, at e1f0d01
One more bug of memory and time, which needs no areas. No wrong answer, lost count or panic was
found. The code hasn't changed since the review above, so that bug stands too.

### Bug: candidates whom no snapshot saw take room, and slow `candidate_totals`
**Input.** A precinct lists all of the nation's 24,000 candidates, and withdraws that report before
the next snapshot, so no snapshot ever has a candidate.

```stet
var results = Results.new(1), pages = List<Snapshot>()
everyone = List.filled_by(24_000, i => Count { candidate: CandidateId(i), votes: 1 })
for round in 0..3000 {
  _ = results.apply([Report.new(7, 2 * round, everyone)])
  _ = results.apply([Report.new(7, 2 * round + 1, [])])
  pages.push(results.open())
}

for page in pages { _ = results.candidate_totals(page) }
```

**Right answer.** A few megabytes, and 3,000 empty lists at once. SPEC.md keeps older values "only
while a reader needs them", and README.md says that "a candidate's total is kept only while the
newest reports, or an open snapshot's, list them". If `everyone` is empty, the snapshots see just the
same, and the run takes 1.8 MB and under 0.01 s.

**What it did.** The lists are empty, as they should be, but the run takes **1.2 GB and 61 s**, of
which 58 s is the listing. `old_version_count` is 2,999 either way, so it gives no sign of this.
1,000 rounds take 410 MB and 7 s, and 3,000 rounds of 3,600 candidates take 185 MB and 6 s. It needs
a feed that keeps doing this while many moments are open: 60 rounds take only 29 MB.

### For the owner to decide
1. **Resending unchanged definitions costs a full copy of them for each open moment.** Case 6 of the
   ticket resends one. Here 180,000 precincts had reported, each in 3 of 3,500 areas, and the same
   definitions were sent before each of 300 one-report corrections and snapshots. That took 1.2 GB
   and 56 s, against 41 MB and 0.1 s if they're sent once. 60 moments took 260 MB. Each resend takes
   180 ms, which a shared table's readers would wait for. README.md says what a definition's time
   depends on, but of memory only that a version "shares its list of precincts with the one before".
   Should a definition that changes nothing be cheap?
2. **Reports that grow leave room that isn't used again.** With no snapshot open, 180,000 precincts
   each sent 10 counts, then 20, and so on up to 200, as more contests were counted. That took 870 MB,
   against 180 MB for the last reports alone. README.md says that "reclaimed room is reused", though
   also that most isn't given back. Is five times the live data acceptable?

### What else was tried
All of these were from a project that imports the package, and were fine.
- Over 2^32 moments in one table, with an area removed and defined again, and 96 snapshots kept from
  both sides of where the epochs run out. Each was opened by number, and its answers were right.
- Real stops on a shared table: 200 readers stopped by limits on CPU time or memory left no snapshot
  open, given the cleanup in tests/sharing.tests, and 20 stopped writers left no batch half applied.
- A writer against three cores that keep listing 180,000 precincts. It never waited over 14 ms.
- JavaScript and WebAssembly builds. 100 random runs of 300 steps, with extreme ids, counts, seeds
  and revisions, gave the same checksums of their answers as the native build.
- 2,000,000 rounds with new candidate and area ids in each, 60 snapshots that come and go, and two
  that are never closed. It stayed under 7 MB, and didn't slow down.
- 500,000 precincts, candidates and areas in eight orders of id, with every count at 2^32 - 1.
- One report of up to 1,000,000 counts, corrected at once. Later corrections in its areas are no
  slower. `candidate_totals` of two candidates then takes 35 µs, where it took about 10 ns.
