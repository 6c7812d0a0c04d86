// How an Area's sums follow its precincts' reports.

part of areas

spec fn votes_among(counts: [Count], candidate: CandidateId) -> Int {
  counts.sum(count => if count.candidate == candidate { Int(count.votes) } else { 0 })
}

spec fn times_among(counts: [Count], candidate: CandidateId) -> Int {
  counts.count(count => count.candidate == candidate)
}

pub spec fn Area.is_blank(self) -> Bool {
  @summary.votes == 0
    and @summary.precincts_reporting == 0
    and every candidate: CandidateId { @tally(candidate) == Tally {} }
}

spec fn Area.has_tallies_of(self, was: Area, removed: [Count], added: [Count]) -> Bool {
  every candidate: CandidateId {
    @tally(candidate).votes - was.tally(candidate).votes
        == votes_among(added, candidate) - votes_among(removed, candidate)
      and @tally(candidate).precincts - was.tally(candidate).precincts
        == times_among(added, candidate) - times_among(removed, candidate)
  }
}

pub spec fn Area.is_recount_of(self, was: Area, removed: [Count], added: [Count]) -> Bool {
  opaque

  @has_tallies_of(was, removed, added)
    and @summary.votes - was.summary.votes
      == added.sum(count => Int(count.votes)) - removed.sum(count => Int(count.votes))
    and @summary.precincts_reporting - was.summary.precincts_reporting
      == Int(added.size > 0) - Int(removed.size > 0)
}

// A report lists nobody twice.
proof fn counts_are_the_votes(standings: Standings, precinct: PrecinctId, candidate: CandidateId) {
  spec votes = votes_in(standings.report(precinct), candidate)

  claim votes_among(standings.counts(precinct), candidate) == Int(votes else 0)
  claim times_among(standings.counts(precinct), candidate) == Int(votes is not none)
}

pub proof fn area_counts_one_more(
  was: Area,
  now: Area,
  done: [PrecinctId],
  precinct: PrecinctId,
  standings: Standings,
) {
  require was.has_counted(done, standings), now.is_recount_of(was, [], standings.counts(precinct))
  claim now.has_counted(done + [precinct], standings)

  prove every candidate: CandidateId {
    now.tally(candidate).votes == standings.total_in(done + [precinct], candidate)
      and now.tally(candidate).precincts == standings.listing_in(done + [precinct], candidate)
  } by {
    counts_are_the_votes(standings, precinct, candidate)
  }
}

proof fn sums_follow_report(
  precincts: [PrecinctId],
  changed: PrecinctId,
  before: Standings,
  after: Standings,
) {
  spec own = precincts.filter(precinct => precinct == changed)

  require after.has_others_of(before, changed)

  claim after.all_votes_in(precincts) - before.all_votes_in(precincts)
    == after.all_votes_in(own) - before.all_votes_in(own)
  claim after.reporting_in(precincts) - before.reporting_in(precincts)
    == after.reporting_in(own) - before.reporting_in(own)
  claim every candidate: CandidateId {
    after.total_in(precincts, candidate) - before.total_in(precincts, candidate)
      == after.total_in(own, candidate) - before.total_in(own, candidate)
  }

  claim every candidate: CandidateId {
    after.listing_in(precincts, candidate) - before.listing_in(precincts, candidate)
      == after.listing_in(own, candidate) - before.listing_in(own, candidate)
  }
}

proof fn precinct_is_listed_once(precincts: [PrecinctId], wanted: PrecinctId) {
  require every i in 1..precincts.size { precincts[i - 1] < precincts[i] }
  claim precincts.filter(precinct => precinct == wanted)
    == if precincts.has(wanted) { [wanted] } else { [] }
}

// If an area is recounted just when it has the precinct that reported, its sums stay right.
pub proof fn area_follows_report(
  was: Area,
  now: Area,
  changed: PrecinctId,
  before: Standings,
  after: Standings,
) {
  spec precincts = was.precincts.value

  require was.adds_up(before), after.has_others_of(before, changed), now.has_precincts_of(was)
  require if precincts.has(changed) {
    now.is_recount_of(was, before.counts(changed), after.counts(changed))
  } else {
    identical(now, was)
  }

  claim now.adds_up(after)

  sums_follow_report(precincts, changed, before, after)
  precinct_is_listed_once(precincts, changed)
  prove every candidate: CandidateId {
    now.tally(candidate).votes == after.total_in(precincts, candidate)
      and now.tally(candidate).precincts == after.listing_in(precincts, candidate)
  } by {
    counts_are_the_votes(before, changed, candidate)
    counts_are_the_votes(after, changed, candidate)
  }
}

// What `adds_up` means to a reader.
pub spec fn Area.is_sum_of(self, standings: Standings) -> Bool {
  precincts = @precincts.value
  standings.has_summary_in(precincts, @summary)
    and (every candidate: CandidateId {
      @tally(candidate).votes == standings.total_in(precincts, candidate)
    })
    and every total: CandidateTotal {
      @has_total(total) == standings.has_total_in(precincts, total)
    }
}

pub proof fn area_has_the_totals(area: Area, standings: Standings) {
  spec precincts = area.precincts.value

  require area.adds_up(standings)

  claim area.is_sum_of(standings)

  prove every total: CandidateTotal {
    area.has_total(total) == standings.has_total_in(precincts, total)
  }
}

pub proof fn sums_decide_figures(a: Area, b: Area, before: Standings, after: Standings) {
  require a.adds_up(before), b.adds_up(after), a.summary.area == b.summary.area
  claim figures_match(a, b) == before.has_same_sums(a.precincts.value, after, b.precincts.value)
  claim figures_match(a, b) == figures_match(b, a)

  tallies_decide_totals(a, b)
}

// The totals are in order of candidate and have no blank ones, so there's one way to list them.
proof fn tallies_decide_totals(a: Area, b: Area) {
  claim (a.totals.entries() == b.totals.entries())
    == every candidate: CandidateId { a.tally(candidate) == b.tally(candidate) }

  if every candidate: CandidateId { a.tally(candidate) == b.tally(candidate) } {
    prove every entry in a.totals.entries() {
      a.tally(entry.key) == entry.value and b.totals.get(entry.key) == entry.value
    }

    prove every entry in b.totals.entries() {
      b.tally(entry.key) == entry.value and a.totals.get(entry.key) == entry.value
    }

    same_members_sorted(a.totals.entries(), b.totals.entries(), (x, y) => x.key < y.key)
  }
}

pub proof fn same_area_adds_up(was: Area, now: Area, standings: Standings) {
  require was.adds_up(standings), figures_and_lists_match(now, was)
  claim now.adds_up(standings)
}
