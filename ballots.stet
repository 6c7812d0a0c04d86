// A ballot is the list of candidates in a report. A district's precincts list the same ones, so
// their reports share a ballot, which is small enough to stay in the cache, and store only votes.

import ./reports { CandidateId, Count, Lineup, Report }
import ./tallies { Place, Tallies }

pub type BallotId = u32

type Ballot {
  users: Int = 0,
  places: List<Place> = [],                 // Where each candidate's total is.
  long_candidates: List<CandidateId> = [],  // These are here only if they don't fit in a Lineup.
}

pub type Ballots {
  pub readonly lineups: List<Lineup> = [],  // By id, and apart from the rest, for readers' sake.
  ballots: List<Ballot> = [],
  free: List<BallotId> = [],
  by_hash: Map<u64, BallotId> = Map(),
  seed: u64,
}

pub fn Ballots.new(seed: u64) -> Ballots { Ballots { seed } }

pub inline fn Ballots.candidates(self, id: BallotId) -> [CandidateId] {
  lineup = @lineups[id]
  if lineup.size > 0 { lineup.candidates[..lineup.size] } else { @ballots[id].long_candidates }
}

pub fn Ballots.places(self, id: BallotId) -> [Place] { @ballots[id].places }

pub inline fn Ballots.prefetch(self, id: BallotId) {
  @lineups.prefetch(id)
  @ballots.prefetch(id)
}

pub inline fn Ballots.fits(self, id: BallotId, counts: [Count]) -> Bool {
  candidates = @candidates(id)
  if candidates.size != counts.size { return false }

  var differences: u32 = 0
  for i, count in counts { differences |= u32(count.candidate) ^ u32(candidates[i]) }
  differences == 0
}

// Returns a ballot that lists the report's candidates, which lasts until it's released.
pub fn Ballots.acquire(edit self, report: Report, edit tallies: Tallies) -> BallotId {
  hash = @hash(report.counts, count => count.candidate)
  if @by_hash.get(hash) is some(id) and @fits(id, report.counts) {
    @retain(id)
    return id
  }

  id = @free.pop() else @new_id()
  edit ballot = @ballots[id]
  ballot.users = 1
  ballot.places = report.counts.map(count => tallies.acquire(count.candidate))
  if Lineup.of(report) is some(lineup) {
    @lineups[id] = lineup
  } else {
    @lineups[id] = Lineup.empty()
    ballot.long_candidates = report.counts.map(count => count.candidate)
  }

  // If two ballots have one hash, the earlier one just isn't shared any further.
  @by_hash[hash] = id
  id
}

fn Ballots.new_id(edit self) -> BallotId {
  @ballots.push(Ballot {})
  @lineups.push(Lineup.empty())
  BallotId(@ballots.size - 1)
}

pub fn Ballots.retain(edit self, id: BallotId) { @ballots[id].users += 1 }

pub inline fn Ballots.release(edit self, id: BallotId, edit tallies: Tallies) {
  @ballots[id].users -= 1
  if @ballots[id].users == 0 { @remove(id, edit tallies) }
}

fn Ballots.remove(edit self, id: BallotId, edit tallies: Tallies) {
  hash = @hash(@candidates(id), candidate => candidate)
  if @by_hash.get(hash) == id { _ = @by_hash.swap_remove(hash) }
  for place in @ballots[id].places { tallies.release(place) }
  @ballots[id] = Ballot {}
  @free.push(id)
}

inline fn Ballots.hash<T: Plain>(self, items: [T], candidate_of: fn(T) -> CandidateId) -> u64 {
  var hash = @seed
  for item in items {
    hash = ((hash ^ u64(candidate_of(item))) *% 0x9e37_79b9_7f4a_7c15 +% 1).rotate_left(29)
  }

  hash
}
