import ./ballots { audit_ballots }
import ./history { audit_history }
import ./rows { audit_spill }

// Checks that room is held only for the newest rows, and for those that readers with these epochs
// see. Returns the uses that all of those make of places.
pub fn audit_precincts(precincts: Precincts, epochs: [Epoch]) -> List<Place> {
  positions = precincts.order.with_sorted(entries => entries.map(entry => u32.wrap(entry)))
  slots = positions.map(at => precincts.newest.slots[at])
  versions = slots + audit_history(precincts.history, slots, epochs)
  audit_spill(
    precincts.spill,
    versions.map(version => version.value),
    row => precincts.candidates(row).size,
  )
  audit_ballots(precincts.ballots, versions.map(version => version.value.ballot))
}
