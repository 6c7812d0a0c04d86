import ./history { audit_history, expect_no_repeats }

// Checks that the places have just these uses, that the rest are free, and that old pages are kept
// only for readers with these epochs, and never twice running.
pub fn audit_tallies(tallies: Tallies, uses: [Place], epochs: [Epoch]) {
  var users = List.filled(tallies.holders.size, 0), entries = List<u64>()
  for place in uses { users[place] += 1 }
  for place, holder in tallies.holders {
    expect holder.users == users[place]
    expect tallies.free_places.count(free => free == place) == Int(holder.users == 0)
    if holder.users > 0 {
      expect tallies.places.get(holder.candidate) == Place(place)
      entries.push(order_entry(holder.candidate, Place(place)))
    }
  }

  expect tallies.places.size == entries.size
  expect tallies.order.with_sorted(sorted => sorted.list()) == entries.sorted()
  held = audit_history(tallies.history, tallies.pages, epochs)
  expect_no_repeats(tallies.history, held, (a, b) => a.tallies == b.tallies)
}
