// One area at one moment: its precincts, and the sums of their counts.

part proofs/areas

import sorted { SortedMap }
import ./definitions { AreaDefinition, AreaId }
import ./repeats { Mergeable }
import ./reports { CandidateId, Count, PrecinctId, Report }
import ./standings { Standings, votes_in }
import ./tallies { CandidateTotal, Tally }

// `precincts` is how many the area has, whether or not they're reporting.
pub data AreaSummary { area: AreaId, votes: Int, precincts_reporting: Int, precincts: Int }

pub type Area {
  // A copy shares this list, so keeping a version takes no longer for a larger area.
  pub readonly precincts: Frozen<List<PrecinctId>>,
  pub readonly summary: AreaSummary,
  totals: SortedMap<CandidateId, Tally> = SortedMap.new(),
}
  claim @precincts.size > 0 and @summary.precincts == @precincts.size
  claim every i in 1..@precincts.size { @precincts[i - 1] < @precincts[i] }
  claim @totals.is_valid()
  // A candidate who has left the area takes up no room.
  claim every candidate: CandidateId { @totals.get(candidate) != Tally {} }
  claim every method { @has_precincts_of(old self) }

pub spec fn Area.has_precincts_of(self, other: Area) -> Bool {
  identical(@precincts, other.precincts) and @summary.area == other.summary.area
}

spec fn Area.tally(self, candidate: CandidateId) -> Tally { @totals.get(candidate) else Tally {} }

// Its sums are those of these precincts' reports.
pub spec fn Area.has_counted(self, precincts: [PrecinctId], standings: Standings) -> Bool {
  opaque

  @summary.votes == standings.all_votes_in(precincts)
    and @summary.precincts_reporting == standings.reporting_in(precincts)
    and every candidate: CandidateId {
      @tally(candidate).votes == standings.total_in(precincts, candidate)
        and @tally(candidate).precincts == standings.listing_in(precincts, candidate)
    }
}

pub spec fn Area.adds_up(self, standings: Standings) -> Bool {
  @has_counted(@precincts.value, standings)
}

// Returns the area with none of its precincts counted yet.
pub fn Area.new(definition: AreaDefinition) -> Area {
  require not definition.precincts.is_empty()
  claim result.summary.area == definition.area and result.precincts.value == definition.precincts
  claim result.is_blank()

  Area {
    precincts: Frozen.of(definition.precincts),
    summary: AreaSummary {
      area: definition.area,
      votes: 0,
      precincts_reporting: 0,
      precincts: definition.precincts.size,
    },
  }
}

// An area that gets its old list back needn't hold another copy of it.
pub fn Area.share_list_with(edit self, earlier: Area) {
  claim identical(self, old self)

  if @precincts == earlier.precincts { @precincts = earlier.precincts }
}

// Brings the sums from one precinct's earlier counts to its new ones. A correction usually lists
// the same candidates in the same positions, and then each count takes at most one search.
pub fn Area.recount(edit self, before: [Count], after: [Count]) {
  claim @is_recount_of(old self, before, after)

  for i in 0..max(before.size, after.size) {
    invariant @has_tallies_of(old self, before[..min(i, before.size)], after[..min(i, after.size)])

    if before.get(i) is some(was) and after.get(i) is some(now) and was.candidate == now.candidate {
      if was.votes != now.votes { @add(now.candidate, Int(now.votes) - was.votes, 0) }
    } else {
      if after.get(i) is some(now) { @add(now.candidate, now.votes, 1) }
      if before.get(i) is some(was) { @add(was.candidate, -Int(was.votes), -1) }
    }
  }

  @summary.votes += after.sum(count => Int(count.votes)) - before.sum(count => Int(count.votes))
  @summary.precincts_reporting += Int(after.size > 0) - Int(before.size > 0)
}

inline fn Area.add(edit self, candidate: CandidateId, votes: Int, precincts: Int) {
  claim @tally(candidate).votes == (old self).tally(candidate).votes + votes
  claim @tally(candidate).precincts == (old self).tally(candidate).precincts + precincts
  claim every other: CandidateId {
    other == candidate or @tally(other) == (old self).tally(other)
  }

  claim @summary == old @summary

  edit tally = @totals.get_or_insert(candidate, Tally {})
  tally.votes += votes
  tally.precincts += precincts
  if tally == Tally {} { _ = @totals.remove(candidate) }
}

pub fn Area.total(self, candidate: CandidateId) -> Int {
  claim result == @tally(candidate).votes

  @totals.get(candidate)?.votes else 0
}

pub spec fn Area.has_total(self, total: CandidateTotal) -> Bool {
  @totals.get(total.candidate) == Tally { votes: total.votes, precincts: total.precincts }
}

// Returns a total for each candidate that some report here lists, in order of id.
pub fn Area.candidate_totals(self) -> List<CandidateTotal> {
  claim every i in 1..result.size { result[i - 1].candidate < result[i].candidate }
  claim every total: CandidateTotal { result.has(total) == @has_total(total) }

  @totals.iter().map((candidate, tally) => {
    CandidateTotal { candidate, votes: tally.votes, precincts: tally.precincts }
  })
}

pub spec fn list_of(area: Area?) -> List<PrecinctId>? {
  if area is some(found) { some(found.precincts.value) } else { none }
}

// There are two ways to compare areas. The first asks whether their figures match, which are the
// summary and the candidates' totals. If so, a reader who has drawn one needn't draw the other.
pub spec fn figures_match(a: Area?, b: Area?) -> Bool {
  if a is some(one) {
    b is some(other)
      and one.summary == other.summary
      and one.totals.entries() == other.totals.entries()
  } else {
    b is none
  }
}

// The second asks whether their lists of precincts match too. If so, no read can tell them apart.
pub spec fn figures_and_lists_match(a: Area?, b: Area?) -> Bool {
  figures_match(a, b) and list_of(a) == list_of(b)
}

pub inline fn Area.has_same_figures(self, other: Area) -> Bool {
  claim result == figures_match(self, other)

  @summary == other.summary and have_same_entries(@totals, other.totals)
}

pub inline fn Area.has_same_figures_and_list(self, other: Area) -> Bool {
  claim result == figures_and_lists_match(self, other)

  // A list that they share is known to be equal without being read.
  @has_same_figures(other) and @precincts == other.precincts
}

// This is apart from its caller, whose proof is otherwise too long for a program that imports it.
fn have_same_entries(a: SortedMap<CandidateId, Tally>, b: SortedMap<CandidateId, Tally>) -> Bool {
  proved require a.is_valid() and b.is_valid()
  claim result == (a.entries() == b.entries())

  var others = b.iter()
  for entry in a.iter() {
    invariant (_rest.entries() == others.entries()) == (a.entries() == b.entries())

    if others.next() != entry { return false }
  }

  others.next() is none
}

pub Area is Mergeable {
  is_exact = false  // Two sorted maps can lay out the same totals differently.

  spec fn is_like(self, other: Area) -> Bool { figures_and_lists_match(self, other) }

  inline fn repeats(self, other: Area) -> Bool { @has_same_figures_and_list(other) }
}
