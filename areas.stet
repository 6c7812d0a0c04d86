// One area at one moment: its precincts, and the sums of their counts.

import sorted { SortedMap }
import ./definitions { AreaDefinition, AreaId }
import ./reports { CandidateId, Count, PrecinctId }
import ./tallies { CandidateTotal, Tally }

// `precincts` is how many the area has, whether or not they're reporting.
pub data AreaSummary { area: AreaId, votes: Int, precincts_reporting: Int, precincts: Int }

pub type Area {
  // A copy shares this list, so keeping a version takes no longer for a larger area.
  pub readonly precincts: Frozen<List<PrecinctId>>,
  pub readonly summary: AreaSummary,
  totals: SortedMap<CandidateId, Tally> = SortedMap.new(),
}

// Returns the area with none of its precincts counted yet.
pub fn Area.new(definition: AreaDefinition) -> Area {
  Area {
    precincts: Frozen.of(definition.precincts),
    summary: AreaSummary {
      area: definition.area,
      votes: 0,
      precincts_reporting: 0,
      precincts: definition.precincts.size,
    },
  }
}

// Brings the sums from one precinct's earlier counts to its new ones. A correction usually lists
// the same candidates in the same positions, and then each count takes at most one search.
pub fn Area.recount(edit self, before: [Count], after: [Count]) {
  for i, count in after {
    if before.get(i) is some(was) and was.candidate == count.candidate {
      if was.votes != count.votes { @add(count.candidate, Int(count.votes) - was.votes, 0) }
    } else {
      @add(count.candidate, count.votes, 1)
    }
  }

  for i, count in before {
    if after.get(i)?.candidate != count.candidate { @add(count.candidate, -Int(count.votes), -1) }
  }

  @summary.votes += after.sum(count => Int(count.votes)) - before.sum(count => Int(count.votes))
  @summary.precincts_reporting += Int(after.size > 0) - Int(before.size > 0)
}

inline fn Area.add(edit self, candidate: CandidateId, votes: Int, precincts: Int) {
  edit tally = @totals.get_or_insert(candidate, Tally {})
  tally.votes += votes
  tally.precincts += precincts
  if tally == Tally {} { _ = @totals.remove(candidate) }
}

pub fn Area.total(self, candidate: CandidateId) -> Int { @totals.get(candidate)?.votes else 0 }

// Returns a total for each candidate that some report here lists, in order of id.
pub fn Area.candidate_totals(self) -> List<CandidateTotal> {
  @totals.iter().map((candidate, tally) => {
    CandidateTotal { candidate, votes: tally.votes, precincts: tally.precincts }
  })
}

// Says whether a reader who has drawn one of these has to draw the other again.
pub fn Area.differs_from(self, other: Area) -> Bool {
  @summary != other.summary or @candidate_totals() != other.candidate_totals()
}
