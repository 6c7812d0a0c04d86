// Adding rows' counts to the summary, to the candidates' totals and to a new area.

part of precincts

// Returns what one row adds to the summary.
inline fn Precincts.summary_of(self, row: Row) -> Summary {
  proved require @owns(row)
  claim result.votes == row.report.total()
  claim result.precincts_reporting == Int(row.report.counts.size > 0)

  Summary { votes: row.total(), precincts_reporting: Int(not @candidates(row).is_empty()) }
}

// Brings the summary from what a precinct added to it before to what it adds now.
inline fn Summary.recount(edit self, before: Summary, after: Summary) {
  @votes += after.votes - before.votes
  @precincts_reporting += after.precincts_reporting - before.precincts_reporting
}

// Adds a precinct's first report to the totals.
inline fn Precincts.tally_first(self, row: Row, report: Report, edit tallies: Tallies) {
  proved require @is_backed_by(tallies) and @owns(row) and identical(row.report, report)
  claim totals_follow(old tallies, tallies, none, row)
  claim tallies.has_places_of(old tallies)
    and tallies.history.has_identical_pins(old tallies.history)

  proof row_has_places(row, self, tallies)
  places = @ballots.places(row.ballot)
  for i, count in report.counts {
    invariant every place: Place {
      share = if row.position_of(place) is some(at) and at < i { row.share_of(place) } else { none }
      follows((old tallies).newest(place), tallies.newest(place), none, share)
    }

    tallies.add(places[i], count.votes, precincts: 1)
  }
}

// Brings the totals from one of a precinct's rows to the next.
inline fn Precincts.tally_changes(self, before: Row, after: Row, edit tallies: Tallies) {
  proved require @is_backed_by(tallies) and @owns(before) and @owns(after)
  claim totals_follow(old tallies, tallies, before, after)
  claim tallies.has_places_of(old tallies)
    and tallies.history.has_identical_pins(old tallies.history)

  if not are_alike(before, after) {
    @tally_any_changes(before, after, edit tallies)
    return
  }

  places = @ballots.places(after.ballot)
  changed = before.differences(after)
  spec at_first = tallies
  proof {
    row_has_places(before, self, tallies)
    row_has_places(after, self, tallies)
  }

  var next: ProofOnly<Int> = proof_only(0)
  each_bit(changed, edit next, i => {
    invariant every place: Place {
      is_done = after.position_of(place) is some(at) and at < next
      follows(
        at_first.newest(place),
        tallies.newest(place),
        before.share_of(place),
        if is_done { after.share_of(place) } else { before.share_of(place) },
      )
    }

    invariant tallies.has_places_of(at_first)
      and tallies.history.has_identical_pins(at_first.history)

    tallies.add(places[i], Int(after.lanes[i]) - Int(before.lanes[i]), precincts: 0)
  })
}

fn Precincts.tally_any_changes(self, before: Row, after: Row, edit tallies: Tallies) {
  proved require @is_backed_by(tallies) and @owns(before) and @owns(after)
  claim totals_follow(old tallies, tallies, before, after)
  claim tallies.has_places_of(old tallies)
    and tallies.history.has_identical_pins(old tallies.history)

  (old_places, new_places) = (@ballots.places(before.ballot), @ballots.places(after.ballot))
  var next: ProofOnly<Int> = proof_only(0)
  spec at_first = tallies
  proof {
    row_has_places(before, self, tallies)
    row_has_places(after, self, tallies)
  }

  each_pair(@candidates(before), @candidates(after), edit next, (_candidate, i, j) => {
    invariant every at: Place {
      is_done = at_first.holder_of(at) is some(holder) and Int(holder) < next
      share = if is_done { after.share_of(at) } else { before.share_of(at) }
      follows(at_first.newest(at), tallies.newest(at), before.share_of(at), share)
    }

    invariant tallies.has_places_of(at_first)
      and tallies.history.has_identical_pins(at_first.history)

    (old_votes, new_votes) = (@votes_at(before, i), @votes_at(after, j))
    place = if j is some(at) {
      new_places[at]
    } else {
      old_places[i else panic("one side lists them")]
    }

    prove old_votes == before.report.votes_for(_candidate)
    prove new_votes == after.report.votes_for(_candidate)
    prove every other: Place {
      (at_first.users_of(other) > 0 and at_first.holder_of(other) == _candidate) == (other == place)
    }

    prove old_votes == before.share_of(place) and new_votes == after.share_of(place)
    prove every other: Place {
      if other != place
          and at_first.holder_of(other) is some(holder)
          and next <= Int(holder) <= Int(_candidate) {
        before.share_of(other) is none and after.share_of(other) is none
      }
    }

    if old_votes != new_votes {
      precincts = Int(j is not none) - Int(i is not none)
      tallies.add(place, Int(new_votes else 0) - Int(old_votes else 0), precincts)
    }
  })
}

// Returns an area with the reports that stand now counted in it, or none if it has no precincts.
pub fn Precincts.area_of(self, definition: AreaDefinition) -> Area? {
  claim (result is none) == definition.precincts.is_empty()
  claim if result is some(area) {
    area.summary.area == definition.area
      and area.precincts.value == definition.precincts
      and area.adds_up(@standings)
  }

  if definition.precincts.is_empty() { return none }

  var area = Area.new(definition)
  for i, precinct in definition.precincts {
    // The sums are those of the precincts so far.
    invariant area.has_counted(definition.precincts[..i], @standings)

    spec was = area
    area.recount([], @newest_counts(precinct))
    proof area_counts_one_more(was, area, definition.precincts[..i], precinct, @standings)
  }

  area
}

fn Precincts.newest_counts(self, precinct: PrecinctId) -> List<Count> {
  claim result == @standings.counts(precinct)

  at = @newest.find(u32(precinct)) else return []
  @counts(@newest.slots[at].value)
}
