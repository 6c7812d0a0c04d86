// Checks that the ballots have just these uses, and that the rest are free. Returns the uses that
// they make of places.
pub fn audit_ballots(store: Ballots, uses: [BallotId]) -> List<Place> {
  for id, ballot in store.ballots {
    expect ballot.users == uses.count(used => used == id)
    expect store.free.count(free => free == id) == Int(ballot.users == 0)
  }

  expect store.by_hash.all((_, id) => store.ballots[id].users > 0)
  store.ballots.flat_map(ballot => ballot.places)
}
