// What an Atlas's slots hold, and how its areas follow the reports.

part of atlas

spec fn unwrapped(value: Area??) -> Area? {
  if value is some(area) { area } else { none }
}

spec fn Atlas.holder_of(self, number: SlotNumber) -> AreaId? {
  if number < @holders.size { @holders[number] } else { none }
}

spec fn Atlas.newest_at(self, number: SlotNumber) -> Area? { unwrapped(@history.newest(number)) }

spec fn Atlas.seen_at(self, epoch: Epoch, number: SlotNumber) -> Area? {
  unwrapped(@history.value_in(epoch, number))
}

spec fn has_precinct(area: Area?, precinct: PrecinctId) -> Bool {
  area is some(found) and found.precincts.value.has(precinct)
}

spec fn has_no_leftovers(history: History<Area?>) -> Bool {
  every link: Link {
    history.stored_at(link) is not none or unwrapped(history.value_at(link)) is none
  }
}

// They have the same open moments, which can't tell their slots apart.
spec fn have_like_pins(a: History<Area?>, b: History<Area?>) -> Bool {
  a.has_same_moment_counts(b) and every epoch: Epoch {
    every number: SlotNumber {
      (one, other) = (a.value_in(epoch, number), b.value_in(epoch, number))
      (one is none) == (other is none) and figures_and_lists_match(unwrapped(one), unwrapped(other))
    }
  }
}

spec fn can_merge(history: History<Area?>, slot: Version<Area?>) -> Bool {
  history.is_head(slot) and history.is_settled(slot.owner) and has_no_leftovers(history)
}

// One slot's chain may have gained or lost a version, but nobody sees a difference.
spec fn is_only_rearranged(
  before: History<Area?>,
  old_slot: Version<Area?>,
  history: History<Area?>,
  slot: Version<Area?>,
) -> Bool {
  history.is_head(slot)
    and slot.owner == old_slot.owner
    and identical(slot.value, old_slot.value)
    and history.has_other_heads_of(before, slot.owner)
    and have_like_pins(history, before)
    and history.unseen == before.unseen
    and has_no_leftovers(history)
}

spec fn Atlas.has_only_written(self, before: Atlas, number: SlotNumber) -> Bool {
  identical(@numbers, before.numbers)
    and have_like_pins(@history, before.history)
    and every other: SlotNumber {
      other == number or identical(@newest_at(other), before.newest_at(other))
    }
}

// These precincts have joined a slot's area, or left it, and nothing else has changed.
spec fn have_moved(
  was: Members,
  now: Members,
  precincts: [PrecinctId],
  number: SlotNumber,
  have_joined: Bool,
) -> Bool {
  now.is_valid() and every precinct: PrecinctId {
    every other: SlotNumber {
      now.has((precinct, other))
        == if other == number and precincts.has(precinct) {
          have_joined
        } else {
          was.has((precinct, other))
        }
    }
  }
}

spec fn is_recounted(was: Area?, now: Area?, before: [Count], after: [Count]) -> Bool {
  was is some(earlier)
    and now is some(later)
    and later.has_precincts_of(earlier)
    and later.is_recount_of(earlier, before, after)
}

// Each area that has the precinct has been recounted once, and the others are as they were.
pub spec fn Atlas.is_recount_of(
  self,
  was: Atlas,
  precinct: PrecinctId,
  before: [Count],
  after: [Count],
) -> Bool {
  every id: AreaId {
    if has_precinct(was.newest(id), precinct) {
      is_recounted(was.newest(id), @newest(id), before, after)
    } else {
      identical(@newest(id), was.newest(id))
    }
  }
}

pub proof fn areas_follow_report(
  was: Atlas,
  now: Atlas,
  precinct: PrecinctId,
  before: Standings,
  after: Standings,
) {
  require was.adds_up(before), after.has_others_of(before, precinct)
  require now.is_recount_of(was, precinct, before.counts(precinct), after.counts(precinct))
  claim every id: AreaId { list_of(now.newest(id)) == list_of(was.newest(id)) }
  claim every id: AreaId {
    if now.newest(id) is some(area) { area.adds_up(after) }
  } by {
    if was.newest(id) is some(earlier) and now.newest(id) is some(later) {
      area_follows_report(earlier, later, precinct, before, after)
    }
  }
}

// Any area in the side array, even in room that's free, is one that a pin sees.
pub proof fn kept_area_is_seen(atlas: Atlas, link: Link) {
  require atlas.history.unseen.is_empty()
  claim if atlas.history.value_at(link) is some(some(area)) {
    any epoch: Epoch {
      epoch != blank_epoch and identical(atlas.area_in(epoch, area.summary.area), some(area))
    }
  }

  held_value_is_seen(atlas.history)
}

// The version that went was like its successor, so that differs from its new neighbor too.
proof fn merging_leaves_no_repeats(was: History<Area?>, now: History<Area?>, link: Link) {
  require has_no_repeats_but(was, link), now.skips(was, link), now.old_successor(link) is none
  require if was.old_successor(link) is some(newer) {
    figures_and_lists_match(newer, unwrapped(was.value_at(link)))
  }

  require every at: Link { at == link or identical(now.value_at(at), was.value_at(at)) }
  claim has_no_repeats_but(now, no_link)
}

// Merging versions takes nothing from what an epoch shows.
pub proof fn same_areas_show_the_same(
  was: Atlas,
  now: Atlas,
  epoch: Epoch,
  borders: Borders,
  standings: Standings,
) {
  require now.shows_like_areas(was),
    now.history.is_pinned(epoch),
    was.shows(epoch, borders, standings)
  claim now.shows(epoch, borders, standings)

  prove every id: AreaId {
    if now.area_in(epoch, id) is some(area) { area.adds_up(standings) }
  } by {
    if was.area_in(epoch, id) is some(earlier) and now.area_in(epoch, id) is some(later) {
      same_area_adds_up(earlier, later, standings)
    }
  }
}
