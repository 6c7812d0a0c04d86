import ./history { audit_history, expect_no_repeats }

// Checks that lists and totals are held only for the newest areas, and for those that readers with
// these epochs see, that no old one is held twice running, and that every other slot is free.
pub fn audit_atlas(atlas: Atlas, epochs: [Epoch]) {
  pinned = epochs.filter(epoch => epoch != blank_epoch) + [blank_epoch]
  held = audit_history(atlas.history, atlas.slots, pinned)
  expect atlas.history.versions.count(version => version.value is not none)
    == held.count(version => version.value is not none)
  expect_no_repeats(atlas.history, held, (a, b) => {
    a?.summary == b?.summary
      and a?.precincts == b?.precincts
      and a?.candidate_totals() == b?.candidate_totals()
  })

  var members = List<(PrecinctId, SlotNumber)>()
  for slot in atlas.slots {
    number = slot.owner
    is_used = slot.value is not none or pinned.any(epoch => atlas.seen(number, epoch) is not none)
    expect atlas.free.count(free => free == number) == Int(not is_used)
    expect (atlas.holders[number] is not none) == is_used
    if atlas.holders[number] is some(id) { expect atlas.numbers.get(id) == number }
    if slot.value is some(area) {
      members.append(area.precincts.map(precinct => (precinct, number)))
    }
  }

  expect atlas.numbers.size == atlas.slots.size - atlas.free.size
  expect atlas.members.keys() == members.sorted()
}
