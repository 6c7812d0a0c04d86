// How a Precincts' rows, and the things that they own, agree with each other.

part of precincts

// Each row has its ballot and its spilled votes, and nothing else uses a ballot or a list of votes.
spec fn are_whole(rows: SpecMap<ReportId, Row>, ballots: Ballots, spill: Spill) -> Bool {
  opaque

  ballots.is_valid() and are_the_owners(rows, spill) and every id: ReportId {
    if rows.get(id) is some(row) {
      row.report.id() == id and is_whole(row, ballots, spill)
    } else {
      not ballots.is_used_by(id)
    }
  }
}

spec fn are_the_owners(rows: SpecMap<ReportId, Row>, spill: Spill) -> Bool {
  every number: Int {
    if spill.owner_of(number) is some(id) {
      rows.get(id) is some(row) and row.has_spilled_into(number)
    }
  }
}

// The order lists each precinct once, with its slot's position.
spec fn is_order_of(order: OrderedIds, positions: SpecMap<u32, Int>) -> Bool {
  opaque

  order.is_valid()
    and (every key: u32 {
      times_listed(order.entries(), key) == Int(positions.get(key) is not none)
    })
    and every entry in order.entries() { positions.get(high_half(entry)) == Int(low_half(entry)) }
}

spec fn are_slots_in_order(entries: [u64], positions: SpecMap<u32, Int>) -> Bool {
  (every j in 0..entries.size {
    every i in 0..j { high_half(entries[i]) < high_half(entries[j]) }
  })
    and (every entry in entries { positions.get(high_half(entry)) == Int(low_half(entry)) })
    and every key: u32 { positions.get(key) is none or times_listed(entries, key) > 0 }
}

proof fn order_lists_slots(order: OrderedIds, positions: SpecMap<u32, Int>, entries: [u64]) {
  require is_order_of(order, positions), order.is_listed_by(entries)
  claim are_slots_in_order(entries, positions)

  prove every key: u32 { positions.get(key) is none or times_listed(entries, key) > 0 } by {
    if order.entries().first_where(entry => high_half(entry) == key) is some(entry) {
      prove 0 < order.entries().count_of(entry) <= times_listed(order.entries(), key)
    }
  }
}

spec fn is_whole(row: Row, ballots: Ballots, spill: Spill) -> Bool {
  spill.holds(row)
    and ballots.holds(row.ballot, row.report)
    and ballots.places_of(row.ballot) == row.places
}

// The ballots are the only users of places.
spec fn are_backed(ballots: Ballots, tallies: Tallies) -> Bool {
  opaque

  ballots.is_backed_by(tallies) and every place: Place { ballots.other_uses(tallies, place) == 0 }
}

// The row has been made, and hasn't been dropped.
spec fn Precincts.owns(self, row: Row) -> Bool { identical(@rows.get(row.report.id()), some(row)) }

// The report is in a slot or in the side array.
spec fn is_held(history: History<Row>, id: ReportId) -> Bool {
  (history.newest(u32(id.precinct)) is some(newest) and newest.report.id() == id)
    or any link: Link {
      history.stored_at(link) is some((_, row)) and row.report.id() == id
    }
}

spec fn Precincts.has_versions_of(self, other: Precincts) -> Bool {
  identical(@newest, other.newest)
    and identical(@history, other.history)
    and identical(@standings, other.standings)
}

spec fn Precincts.has_rows_of(self, other: Precincts) -> Bool {
  identical(@rows, other.rows) and identical(@ballots, other.ballots) and @summary == other.summary
}

spec fn Precincts.has_made(self, row: Row, report: Report, before: Precincts) -> Bool {
  identical(row.report, report)
    and identical(@rows, before.rows.with_entry(report.id(), row))
    and @has_versions_of(before)
    and @summary == before.summary
}

// This report is now its precinct's, and every other precinct has the one that it had.
spec fn Precincts.has_applied(self, report: Report, before: Precincts) -> Bool {
  every precinct: PrecinctId {
    identical(
      @standings.report(precinct),
      if precinct == report.precinct { some(report) } else { before.standings.report(precinct) },
    )
  }
}

proof fn row_has_places(row: Row, precincts: Precincts, tallies: Tallies) {
  require precincts.owns(row), precincts.is_backed_by(tallies)
  claim is_whole(row, precincts.ballots, precincts.spill) and precincts.ballots.is_valid()
  claim tallies.are_in_use(row.places) and row.places.size == row.report.counts.size
  claim every i, count in row.report.counts { tallies.holder_of(row.places[i]) == count.candidate }
  claim every i, place in row.places { row.position_of(place) == i }
  claim every place: Place {
    row.share_of(place)
      == if tallies.users_of(place) > 0 and tallies.holder_of(place) is some(holder) {
        row.report.votes_for(holder)
      } else {
        none
      }
  }

  ballot_has_places(precincts.ballots, row.ballot, row.report, tallies)
}

// A total has changed as much as one of its counts has.
spec fn follows(was: Tally, now: Tally, before: u32?, after: u32?) -> Bool {
  now.votes - was.votes == Int(after else 0) - Int(before else 0)
    and now.precincts - was.precincts == Int(after is not none) - Int(before is not none)
}

spec fn totals_follow(was: Tallies, now: Tallies, before: Row?, after: Row) -> Bool {
  every place: Place {
    share = if before is some(row) { row.share_of(place) } else { none }
    follows(was.newest(place), now.newest(place), share, after.share_of(place))
  }
}

spec fn are_totals_of(tallies: Tallies, standings: Standings) -> Bool {
  every place: Place { standings.add_up_to(tallies.newest(place), place) }
}

proof fn totals_stay_right(standings: Standings, row: Row, was: Tallies, now: Tallies) {
  require are_totals_of(was, standings)
  require totals_follow(was, now, standings.rows.get(u32(row.report.precinct)), row)
  claim are_totals_of(now, standings.with_row(row))

  prove every place: Place { standings.with_row(row).add_up_to(now.newest(place), place) } by {
    prove standings.add_up_to(was.newest(place), place)
  }
}

// A candidate's counts are the shares of their place, and one who has no place has no counts.
pub proof fn total_is_at_place(
  precincts: Precincts,
  tallies: Tallies,
  epoch: Epoch,
  seen: Standings,
  candidate: CandidateId,
) {
  require precincts.agrees_with(tallies), precincts.shows(epoch, seen)
  claim if tallies.place_of(candidate) is some(place) {
    every tally: Tally {
      if seen.add_up_to(tally, place) {
        tally.votes == seen.total(candidate)
          and tally.precincts == seen.precincts_listing(candidate)
      }
    }
  } else {
    seen.total(candidate) == 0 and seen.precincts_listing(candidate) == 0
  }

  prove tallies.is_valid()
  prove every entry in seen.rows.entry_list() {
    entry.value.report.votes_for(candidate)
      == if tallies.place_of(candidate) is some(place) { entry.value.share_of(place) } else { none }
  } by {
    seen_value_is_held(precincts.history, epoch, entry.key)
    row_has_places(entry.value, precincts, tallies)
  }
}

// A candidate who has a place is in a precinct's newest report, or in one that a pin sees.
pub proof fn place_is_for_a_reader(precincts: Precincts, tallies: Tallies, candidate: CandidateId) {
  require precincts.agrees_with(tallies)
  claim tallies.place_of(candidate) is none
    or precincts.standings.lists(candidate)
    or any epoch: Epoch {
      any precinct: PrecinctId {
        votes_in(precincts.report_in(epoch, precinct), candidate) is not none
      }
    }

  if tallies.place_of(candidate) is some(place) {
    place_has_user(precincts.ballots, place)
    held_value_is_seen(precincts.history)
    if precincts.ballots.user_of(place) is some(id) and precincts.rows.get(id) is some(row) {
      row_has_places(row, precincts, tallies)
      prove row.places.has(place)
      prove row.report.votes_for(candidate) is not none
      prove is_held(precincts.history, id)
      prove precincts.standings.report(id.precinct) == row.report
        or any epoch: Epoch { precincts.report_in(epoch, id.precinct) == row.report }
    }
  }
}

// A list of votes is empty, or has those of a precinct's newest report, or of one that a pin sees.
pub proof fn votes_are_for_a_reader(precincts: Precincts, number: Int) {
  spec spill = precincts.spill

  require precincts.is_tidy()

  claim if spill.owner_of(number) is some(id) {
    spill.has_votes(number, precincts.standings.report(id.precinct)) or any epoch: Epoch {
      spill.has_votes(number, precincts.report_in(epoch, id.precinct))
    }
  }

  if spill.owner_of(number) is some(id) and precincts.rows.get(id) is some(row) {
    held_value_is_seen(precincts.history)
    prove spill.has_votes(number, row.report) and is_held(precincts.history, id)
    prove precincts.standings.report(id.precinct) == row.report
      or any epoch: Epoch { precincts.report_in(epoch, id.precinct) == row.report }
  }
}

spec fn are_ascending(candidates: [CandidateId]) -> Bool {
  every j in 0..candidates.size {
    every i in 0..j { candidates[i] < candidates[j] }
  }
}

spec fn are_done_before(candidates: [CandidateId], position: Int, next: Int) -> Bool {
  0 <= position <= candidates.size
    and every i, candidate in candidates { (Int(candidate) < next) == (i < position) }
}
