// Returns the versions in the side array, after checking its room: each one is in a slot's chain
// and is seen by one of the open moments' epochs, and all the rest of the room is free.
pub fn audit_history<V: Owned + Copy>(
  history: History<V>,
  slots: [Version<V>],
  epochs: [Epoch],
) -> List<Version<V>> {
  var held = List<Link>()
  for slot in slots {
    var newer = slot
    while newer.older < unwritten {
      version = history.versions[newer.older]
      expect epochs.any(epoch => version.born <= epoch < newer.born)
      held.push(newer.older)
      newer = version
    }

    expect (newer.older == unwritten) == epochs.any(epoch => history.seen(slot, epoch) is none)
  }

  expect (held + history.free).sorted() == List.filled_by(history.versions.size, link => Link(link))
  expect history.pins.list.flat_map(pin => List.filled(pin.moment_count, pin.epoch))
    == epochs.sorted()
  expect history.pins.list.all(pin => pin.moment_count > 0)
  held.map(link => history.versions[link])
}

// Checks that a key has another old version only where its readers see a difference.
pub fn expect_no_repeats<V: Owned + Copy>(
  history: History<V>,
  held: [Version<V>],
  look_same: fn(V, V) -> Bool,
) {
  for version in held {
    if history.versions.get(version.older) is some(older) {
      expect not look_same(version.value, older.value)
    }
  }
}
