import ./ballots { audit_ballots }
import ./history { audit_history }
import ./marks { audit_marks }
import ./rows { audit_spill }

// Checks that room is held only for the newest rows, and for those that readers with these epochs
// see. Returns the uses that all of those make of places.
pub fn audit_precincts(precincts: Precincts, epochs: [Epoch]) -> List<Place> {
  slots = precincts.order.with_sorted(
    entries => entries.map(entry => precincts.newest.slots[u32.wrap(entry)])
  )
  rows = (slots + audit_history(precincts.history, slots, epochs)).map(version => version.value)
  audit_spill(precincts.spill, rows)
  audit_ballots(precincts.ballots, rows.map(row => row.ballot))
    + audit_marks(precincts.marks, rows.map(row => row.marks))
}
