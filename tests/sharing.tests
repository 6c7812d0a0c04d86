import cores
import returns { AreaDefinition, PrecinctId, Results, Snapshot }
import sim
import tasks
import ./helpers { report }

locked port Night = Results

// Each batch moves votes from one precinct to another, so only a torn one could change the totals.
fn write(revisions: [u32]) {
  for n in revisions {
    _ = Night.apply([
      report(1, n, [(1, 100 - n), (2, 50 + n)]),
      report(2, n, [(1, n), (2, 50 - n)]),
      report(PrecinctId(10 + n), 1, [(3, 0)]),  // New precincts make the table grow.
    ])
  }
}

// Returns the revision that it saw.
fn read_page() -> Int {
  snapshot = Night.open()
  revision = Night.report(snapshot, 1)?.revision else panic("precinct 1 has reported")
  n = u32(revision)
  expect Night.votes(snapshot, 1, 1) == 100 - n and Night.votes(snapshot, 1, 2) == 50 + n
  expect Night.votes(snapshot, 2, 1) == n and Night.votes(snapshot, 2, 2) == 50 - n
  expect Night.total(snapshot, 1) == 100 and Night.summary(snapshot).votes == 200
  Night.close(snapshot)
  revision
}

test "readers on several cores each see one moment while two writers race" {
  simulate(only: [], () => {
    with Night = Results.new(1) {
      write([0])
      cores.each(4, core => match core {
        0 => write([1, 3, 5])
        1 => write([4, 6, 2])
        else => {
          first = read_page()
          expect read_page() >= first
        }
      })

      expect read_page() == 6
      expect Night.old_version_count() == 0 and Night.open_snapshot_count() == 0
    }
  })
}

// Precinct 2 is in area 1 or in area 2, and never in both or neither.
fn move_precinct(is_in_first: Bool) {
  Night.define_areas([
    AreaDefinition.new(1, if is_in_first { [1, 2] } else { [1] }),
    AreaDefinition.new(2, if is_in_first { [] } else { [2] }),
  ])
}

fn read_map() {
  snapshot = Night.open()
  summaries = Night.area_summaries(snapshot)
  expect summaries.sum(summary => summary.precincts) == 2
  expect summaries.sum(summary => summary.votes) == 200
  expect (Night.area_total(snapshot, 1, 1) else 0) + (Night.area_total(snapshot, 2, 1) else 0)
    == 100
  expect Night.area_summaries(snapshot) == summaries
  Night.close(snapshot)
}

test "nobody sees a precinct halfway between two areas, while reports arrive on another core" {
  simulate(only: [], () => {
    with Night = Results.new(1) {
      write([0])
      move_precinct(true)
      cores.each(4, core => match core {
        0 => write([1, 2, 3])
        1 => for is_in_first in [false, true, false] { move_precinct(is_in_first) }
        else => for _ in 0..2 { read_map() }
      })
    }
  })
}

// Returns whether the link still worked. Moment n + 1 is the one that revision n began.
fn follow_link(moment: Int) -> Bool {
  snapshot = Night.open_at(moment) catch _ { return false }
  expect Night.moment(snapshot) == moment
  expect Night.votes(snapshot, 2, 1) == u32(moment - 1) and Night.total(snapshot, 1) == 100
  Night.close(snapshot)
  true
}

test "requests on several cores get their link's moment, and are refused only once it's let go" {
  is_let_go = each(false, true)
  simulate(only: [], () => {
    with Night = Results.new(1) {
      write([0, 1])
      page = Night.open()
      link = Night.moment(page)
      cores.each(4, core => match core {
        0 => write([2, 3, 4])
        1 => if is_let_go { Night.close(page) } else { _ = read_page() }
        else => for _ in 0..2 { expect follow_link(link) or is_let_go }
      })

      if not is_let_go { Night.close(page) }
      expect not follow_link(link) and follow_link(5)
      expect Night.old_version_count() == 0 and Night.open_snapshot_count() == 0
    }
  })
}

unique type Lease { snapshot: Snapshot } cleanup release(snapshot)

fn release(snapshot: Snapshot) {
  Night.close(snapshot) catch _ {}
}

test "a cleanup closes the snapshot of a reader that panics" {
  sim.allow_panics(1)
  with Night = Results.new(1) {
    write([0])
    tasks.isolated(() => {
      lease = Lease { snapshot: Night.open() }
      write([1])
      if Night.total(lease.snapshot, 1) > 0 { panic("the chart is broken") }
    }) catch tasks.StopReport(_) {}

    expect Night.report(Night.open(), 1)?.revision == 1
    expect Night.old_version_count() == 0 and Night.open_snapshot_count() == 1
  }
}
