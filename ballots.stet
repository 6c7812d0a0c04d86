// A ballot is the list of candidates in a report. A district's precincts list the same ones, so
// their reports share a ballot, which is small enough to stay in the cache, and store only votes.

import ./reports { CandidateId, Count, Lineup, Report, ReportId, lineup_capacity }
import ./tallies { Place, Tallies }

pub type BallotId = u32

type Ballot {
  users: Int = 0,
  places: List<Place> = [],                 // Where each candidate's total is.
  long_candidates: List<CandidateId> = [],  // These are here only if they don't fit in a Lineup.
  listed: ProofOnly<List<CandidateId>> = proof_only([]),
  reports: ProofOnly<SpecSet<ReportId>> = proof_only(SpecSet<ReportId>()),  // Who its users are.
}

pub type Ballots {
  lineups: List<Lineup> = [],  // By id, and apart from the rest, for readers' sake.
  ballots: List<Ballot> = [],
  free: List<BallotId> = [],
  by_hash: Map<u64, BallotId> = Map(),
  seed: u64,
}

// A ballot is free just when no report uses it, and only one that's in use can be found by its
// hash.
pub spec fn Ballots.is_valid(self) -> Bool {
  opaque

  @lineups.size == @ballots.size
    and @has_one_each()
    and (every id, ballot in @ballots {
      ballot.users == ballot.reports.size()
        and ballot.places.size == ballot.listed.size
        and if ballot.users == 0 {
          ballot.listed.is_empty() and ballot.long_candidates.is_empty()
        } else {
          if ballot.listed.size <= lineup_capacity {
            @lineups[id].listed() == ballot.listed and ballot.long_candidates.is_empty()
          } else {
            @lineups[id].size == 0 and ballot.long_candidates == ballot.listed
          }
        }
    })
    and (every id: BallotId {
      @free.count_of(id) == Int(id < @ballots.size and @ballots[id].users == 0)
    })
    and every hash: u64 {
      if @by_hash.get(hash) is some(id) {
        id < @ballots.size
          and @ballots[id].users > 0
          and hash == hash_of(@ballots[id].listed, @seed)
      }
    }
}

// The report is one of the ballot's users, and the ballot lists its candidates.
pub spec fn Ballots.holds(self, id: BallotId, report: Report) -> Bool {
  id < @ballots.size
    and @ballots[id].reports.has(report.id())
    and @listed(id) == report.candidates()
}

pub spec fn Ballots.is_used_by(self, report: ReportId) -> Bool {
  @ballots.count(ballot => ballot.reports.has(report)) > 0
}

spec fn Ballots.has_one_each(self) -> Bool {
  every report: ReportId { @ballots.count(ballot => ballot.reports.has(report)) <= 1 }
}

pub spec fn Ballots.is_in_use(self, id: BallotId) -> Bool {
  id < @ballots.size and @ballots[id].reports.size() > 0
}

pub spec fn Ballots.listed(self, id: BallotId) -> [CandidateId] {
  if id < @ballots.size { @ballots[id].listed } else { [] }
}

pub spec fn Ballots.places_of(self, id: BallotId) -> [Place] {
  if id < @ballots.size { @ballots[id].places } else { [] }
}

// Every report but one has the ballot that it had, with the same places.
pub spec fn Ballots.changes_only(self, before: Ballots, changed: ReportId) -> Bool {
  (every other: ReportId {
    other == changed or @is_used_by(other) == before.is_used_by(other)
  })
    and every id: BallotId {
      every other: Report {
        if other.id() != changed and before.holds(id, other) {
          @holds(id, other) and @places_of(id) == before.places_of(id)
        }
      }
    }
}

pub spec fn Ballots.uses_of(self, place: Place) -> Int {
  opaque

  claim result >= 0 and every ballot in @ballots { ballot.places.count_of(place) <= result }

  @ballots.sum(ballot => ballot.places.count_of(place))
}

// Each ballot has its own candidates' places.
pub spec fn Ballots.has_places_in(self, tallies: Tallies) -> Bool {
  every ballot in @ballots {
    every i, place in ballot.places { tallies.holder_of(place) == ballot.listed.get(i) }
  }
}

pub spec fn Ballots.is_backed_by(self, tallies: Tallies) -> Bool {
  @is_valid()
    and tallies.is_valid()
    and @has_places_in(tallies)
    and every place: Place { @uses_of(place) <= tallies.users_of(place) }
}

// The uses of a place that aren't the ballots'.
pub spec fn Ballots.other_uses(self, tallies: Tallies, place: Place) -> Int {
  tallies.users_of(place) - @uses_of(place)
}

pub proof fn ballot_is_in_use(ballots: Ballots, id: BallotId, report: Report) {
  require ballots.holds(id, report)
  claim ballots.is_in_use(id)
}

pub proof fn ballot_has_places(ballots: Ballots, id: BallotId, report: Report, tallies: Tallies) {
  spec places = ballots.places_of(id)

  require ballots.is_backed_by(tallies), ballots.holds(id, report)

  claim tallies.are_in_use(places) and places.size == report.counts.size
  claim every i, count in report.counts { tallies.holder_of(places[i]) == count.candidate }
}

// One of the reports whose ballot has a place.
pub spec fn Ballots.user_of(self, place: Place) -> ReportId? {
  (try @ballots.first_where(ballot => ballot.places.has(place))).reports.keys().first()
}

pub proof fn place_has_user(ballots: Ballots, place: Place) {
  require ballots.is_valid(), ballots.uses_of(place) > 0
  claim ballots.user_of(place) is some(user) and ballots.is_used_by(user)
  claim every id: BallotId {
    every report: Report {
      if ballots.user_of(place) == report.id() and ballots.holds(id, report) {
        ballots.places_of(id).has(place)
      }
    }
  }
}

pub fn Ballots.new(seed: u64) -> Ballots {
  claim every tallies: Tallies { result.has_places_in(tallies) }
  claim result.is_valid() and every report: ReportId { not result.is_used_by(report) }
  claim every place: Place { result.uses_of(place) == 0 }

  Ballots { seed }
}

pub inline fn Ballots.candidates(self, id: BallotId) -> [CandidateId] {
  claim every report: Report {
    if @is_valid() and @holds(id, report) { result == report.candidates() }
  }

  lineup = @lineups[id]
  if lineup.size > 0 { lineup.candidates[..lineup.size] } else { @ballots[id].long_candidates }
}

pub inline fn Ballots.lineup(self, id: BallotId) -> read Lineup {
  claim every report: Report {
    if @is_valid() and @holds(id, report) and report.counts.size <= lineup_capacity {
      result.listed() == report.candidates()
    }
  }

  @lineups[id]
}

pub fn Ballots.places(self, id: BallotId) -> [Place] { @ballots[id].places }

pub inline fn Ballots.prefetch(self, id: BallotId) {
  @lineups.prefetch(id)
  @ballots.prefetch(id)
}

pub inline fn Ballots.fits(self, id: BallotId, counts: [Count]) -> Bool {
  claim if @is_valid() and @is_in_use(id) {
    result == (@listed(id) == counts.map(count => count.candidate))
  }

  candidates = @candidates(id)
  if candidates.size != counts.size { return false }

  var differences: u32 = 0
  for i, count in counts {
    invariant (differences == 0)
      == every done in 0..i { counts[done].candidate == candidates[done] }

    differences |= u32(count.candidate) ^ u32(candidates[i])
  }

  differences == 0
}

// Returns a ballot that lists the report's candidates, which lasts until it's released.
pub fn Ballots.acquire(edit self, report: Report, edit tallies: Tallies) -> BallotId {
  spec was_sound = (old self).is_backed_by(old tallies) and not (old self).is_used_by(report.id())

  claim if was_sound {
    @is_backed_by(tallies) and @holds(result, report) and @changes_only(old self, report.id())
  }

  claim every place: Place {
    if was_sound {
      @other_uses(tallies, place) == (old self).other_uses(old tallies, place)
    }
  }

  claim tallies.shows_same_as(old tallies)

  hash = hash_candidates(report.counts, @seed, count => count.candidate)
  if @by_hash.get(hash) is some(id) and @fits(id, report.counts) {
    @retain(id, proof_only(report))
    return id
  }

  @add(report, hash, acquire_places(report, edit tallies))
}

inline fn acquire_places(report: Report, edit tallies: Tallies) -> List<Place> {
  claim result.size == report.counts.size and tallies.shows_same_as(old tallies)
  claim if (old tallies).is_valid() { are_acquired(result, report, old tallies, tallies) }

  var places = List<Place>()
  places.reserve_exact(report.counts.size)
  for i, count in report.counts {
    invariant places.size == i and tallies.shows_same_as(old tallies)

    places.push(tallies.acquire(count.candidate))
  }

  places
}

spec fn are_acquired(places: [Place], report: Report, before: Tallies, after: Tallies) -> Bool {
  after.is_valid()
    and (every i, place in places {
      after.users_of(place) > 0 and after.holder_of(place) == report.counts.get(i)?.candidate
    })
    and every place: Place {
      after.users_of(place) == before.users_of(place) + places.count_of(place)
        and (before.users_of(place) == 0 or after.holder_of(place) == before.holder_of(place))
    }
}

inline fn Ballots.add(edit self, report: Report, hash: u64, take places: List<Place>) -> BallotId {
  spec was_sound = (old self).is_valid() and not (old self).is_used_by(report.id())

  proved require hash == hash_of(report.candidates(), @seed) and places.size == report.counts.size
  claim if was_sound {
    @is_valid() and @holds(result, report) and @changes_only(old self, report.id())
  }

  claim @places_of(result) == places
  claim every id, ballot in @ballots {
    id == result or identical(some(ballot), (old @ballots).get(id))
  }

  claim every place: Place {
    if was_sound {
      @uses_of(place) == (old self).uses_of(place) + places.count_of(place)
    }
  }

  id = @free.pop() else @new_id()
  edit ballot = @ballots[id]
  ballot.users = 1
  ballot.places = places
  ballot.listed = proof_only(report.candidates())
  ballot.reports = proof_only(ballot.reports.with_key(report.id()))
  if Lineup.of(report) is some(lineup) {
    @lineups[id] = lineup
  } else {
    @lineups[id] = Lineup.empty()
    ballot.long_candidates = report.counts.map(count => count.candidate)
  }

  // If two ballots have one hash, the earlier one just isn't shared any further.
  @by_hash[hash] = id
  id
}

fn Ballots.new_id(edit self) -> BallotId {
  @ballots.push(Ballot {})
  @lineups.push(Lineup.empty())
  BallotId(@ballots.size - 1)
}

pub fn Ballots.retain(edit self, id: BallotId, report: ProofOnly<Report>) {
  spec was_sound =
    (old self).is_valid() and (old self).is_in_use(id) and not (old self).is_used_by(report.id())

  claim if was_sound { @is_valid() }
  claim @changes_only(old self, report.id())
    and @holds(id, report) == ((old self).listed(id) == report.candidates())
  claim every place: Place { @uses_of(place) == (old self).uses_of(place) }
  claim every tallies: Tallies {
    if (old self).has_places_in(tallies) { @has_places_in(tallies) }
  }

  edit ballot = @ballots[id]
  ballot.users += 1
  ballot.reports = proof_only(ballot.reports.with_key(report.id()))
}

pub inline fn Ballots.release(
  edit self,
  id: BallotId,
  report: ProofOnly<Report>,
  edit tallies: Tallies,
) {
  spec was_sound = (old self).is_backed_by(old tallies) and (old self).holds(id, report)

  claim if was_sound {
    @is_backed_by(tallies) and @changes_only(old self, report.id())
  }

  claim if was_sound { not @is_used_by(report.id()) }
  claim tallies.shows_same_as(old tallies)
  claim every place: Place {
    if was_sound {
      @other_uses(tallies, place) == (old self).other_uses(old tallies, place)
    }
  }

  if @ballots[id].users == 1 {
    prove every other: ReportId {
      if was_sound and @ballots[id].reports.has(other) { other == report.id() }
    }

    tallies.release_all(@remove(id))
  } else {
    edit ballot = @ballots[id]
    ballot.users -= 1
    ballot.reports = proof_only(ballot.reports.without(report.id()))
  }
}

// Returns the ballot's places.
fn Ballots.remove(edit self, id: BallotId) -> List<Place> {
  claim if (old self).is_valid() and (old self).is_in_use(id) { @is_valid() }
  claim id < old @ballots.size and identical(@ballots, (old @ballots).with_item_at(id, Ballot {}))
  claim result == (old self).places_of(id)
  claim every place: Place {
    @uses_of(place) == (old self).uses_of(place) - result.count_of(place)
  }

  hash = hash_candidates(@candidates(id), @seed, candidate => candidate)
  if @by_hash.get(hash) == id { _ = @by_hash.swap_remove(hash) }
  @free.push(id)
  replace(edit @ballots[id], Ballot {}).places
}

inline fn hash_candidates<T: Plain>(
  items: [T],
  seed: u64,
  candidate_of: fn(T) -> CandidateId,
) -> u64 {
  claim result == hash_of(items.map(candidate_of), seed)

  var hash = seed
  for item in items { hash = mix(hash, candidate_of(item)) }

  hash
}

inline fn mix(hash: u64, candidate: CandidateId) -> u64 {
  ((hash ^ u64(candidate)) *% 0x9e37_79b9_7f4a_7c15 +% 1).rotate_left(29)
}

spec fn hash_of(candidates: [CandidateId], seed: u64) -> u64 {
  last = candidates.last() else return seed
  mix(hash_of(candidates[..candidates.size - 1], seed), last)
}
