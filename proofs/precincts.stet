// How a Precincts' rows, and the things that they own, agree with each other.

part of precincts

// Each row has its ballot and its spilled votes, and no ballot is in use by anything else.
spec fn are_whole(rows: SpecMap<ReportId, Row>, ballots: Ballots, spill: Spill) -> Bool {
  opaque

  ballots.is_valid() and spill.is_valid() and every id: ReportId {
    if rows.get(id) is some(row) {
      row.report.id() == id and is_whole(row, ballots, spill)
    } else {
      not ballots.is_used_by(id)
    }
  }
}

spec fn is_whole(row: Row, ballots: Ballots, spill: Spill) -> Bool {
  spill.holds(row)
    and ballots.holds(row.ballot, row.report)
    and ballots.places_of(row.ballot) == row.places
}

spec fn are_backed(ballots: Ballots, marks: MarkStore, tallies: Tallies) -> Bool {
  opaque

  ballots.is_backed_by(tallies)
    and every place: Place { marks.uses_of(place) <= ballots.other_uses(tallies, place) }
}

// The row has been made, and hasn't been dropped.
spec fn Precincts.owns(self, row: Row) -> Bool { identical(@rows.get(row.report.id()), some(row)) }

// The report is in a slot or in the side array.
spec fn is_held(history: History<Row>, id: ReportId) -> Bool {
  (history.newest(u32(id.precinct)) is some(newest) and newest.report.id() == id)
    or any link: Link {
      history.stored_at(link) is some((_, row)) and row.report.id() == id
    }
}

spec fn Precincts.has_versions_of(self, other: Precincts) -> Bool {
  identical(@newest, other.newest)
    and identical(@history, other.history)
    and identical(@standings, other.standings)
}

spec fn Precincts.has_rows_of(self, other: Precincts) -> Bool {
  identical(@rows, other.rows)
    and identical(@ballots, other.ballots)
    and identical(@marks, other.marks)
    and @summary == other.summary
}

spec fn Precincts.has_made(self, row: Row, report: Report, before: Precincts) -> Bool {
  identical(row.report, report)
    and identical(@rows, before.rows.with_entry(report.id(), row))
    and @has_versions_of(before)
    and @summary == before.summary
}

spec fn Precincts.has_only_tallied(
  self,
  tallies: Tallies,
  before: Precincts,
  tallies_before: Tallies,
) -> Bool {
  @is_backed_by(tallies)
    and tallies.history.has_pins_of(tallies_before.history)
    and @has_versions_of(before)
    and identical(@rows, before.rows)
}

// This report is now its precinct's, and every other precinct has the one that it had.
spec fn Precincts.has_applied(self, report: Report, before: Precincts) -> Bool {
  every precinct: PrecinctId {
    identical(
      @standings.report(precinct),
      if precinct == report.precinct { some(report) } else { before.standings.report(precinct) },
    )
  }
}

proof fn row_has_places(row: Row, precincts: Precincts, tallies: Tallies) {
  require precincts.owns(row), precincts.is_backed_by(tallies)
  claim is_whole(row, precincts.ballots, precincts.spill) and precincts.ballots.is_valid()
  claim precincts.marks.is_backed_by(tallies)
  claim tallies.are_in_use(row.places) and row.places.size == row.report.counts.size
  claim every i, count in row.report.counts { tallies.holder_of(row.places[i]) == count.candidate }

  ballot_has_places(precincts.ballots, row.ballot, row.report, tallies)
}
