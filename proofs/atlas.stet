// What an Atlas's slots hold, and how its areas follow the reports.

part of atlas

spec fn unwrapped(value: Area??) -> Area? {
  if value is some(area) { area } else { none }
}

spec fn Atlas.holder_of(self, number: SlotNumber) -> AreaId? {
  if number < @holders.size { @holders[number] } else { none }
}

spec fn Atlas.newest_at(self, number: SlotNumber) -> Area? { unwrapped(@history.newest(number)) }

spec fn Atlas.seen_at(self, epoch: Epoch, number: SlotNumber) -> Area? {
  unwrapped(@history.value_in(epoch, number))
}

spec fn has_precinct(area: Area?, precinct: PrecinctId) -> Bool {
  area is some(found) and found.precincts.value.has(precinct)
}

spec fn Atlas.has_only_written(self, before: Atlas, number: SlotNumber) -> Bool {
  identical(@numbers, before.numbers)
    and have_like_pins(@history, before.history)
    and every other: SlotNumber {
      other == number or identical(@newest_at(other), before.newest_at(other))
    }
}

// These precincts have joined a slot's area, or left it, and nothing else has changed.
spec fn have_moved(
  was: Members,
  now: Members,
  precincts: [PrecinctId],
  number: SlotNumber,
  have_joined: Bool,
) -> Bool {
  now.is_valid() and every precinct: PrecinctId {
    every other: SlotNumber {
      now.has((precinct, other))
        == if other == number and precincts.has(precinct) {
          have_joined
        } else {
          was.has((precinct, other))
        }
    }
  }
}

spec fn is_recounted(was: Area?, now: Area?, before: [Count], after: [Count]) -> Bool {
  was is some(earlier)
    and now is some(later)
    and later.has_precincts_of(earlier)
    and later.is_recount_of(earlier, before, after)
}

// Each area that has the precinct has been recounted once, and the others are as they were.
pub spec fn Atlas.is_recount_of(
  self,
  was: Atlas,
  precinct: PrecinctId,
  before: [Count],
  after: [Count],
) -> Bool {
  every id: AreaId {
    if has_precinct(was.newest(id), precinct) {
      is_recounted(was.newest(id), @newest(id), before, after)
    } else {
      identical(@newest(id), was.newest(id))
    }
  }
}

pub proof fn areas_follow_report(
  was: Atlas,
  now: Atlas,
  precinct: PrecinctId,
  before: Standings,
  after: Standings,
) {
  require was.adds_up(before), after.has_others_of(before, precinct)
  require now.is_recount_of(was, precinct, before.counts(precinct), after.counts(precinct))
  claim every id: AreaId { list_of(now.newest(id)) == list_of(was.newest(id)) }
  claim every id: AreaId {
    if now.newest(id) is some(area) { area.adds_up(after) }
  } by {
    if was.newest(id) is some(earlier) and now.newest(id) is some(later) {
      area_follows_report(earlier, later, precinct, before, after)
    }
  }
}

// Any area in the side array, even in room that's free, is one that a pin sees.
pub proof fn kept_area_is_seen(atlas: Atlas, link: Link) {
  require atlas.history.unseen.is_empty()
  claim if atlas.history.value_at(link) is some(some(area)) {
    any epoch: Epoch {
      epoch != blank_epoch and identical(atlas.area_in(epoch, area.summary.area), some(area))
    }
  }

  held_value_is_seen(atlas.history)
}

// Merging versions takes nothing from what an epoch shows.
pub proof fn same_areas_show_the_same(
  was: Atlas,
  now: Atlas,
  epoch: Epoch,
  borders: Borders,
  standings: Standings,
) {
  require now.shows_like_areas(was),
    now.history.is_pinned(epoch),
    was.shows(epoch, borders, standings)
  claim now.shows(epoch, borders, standings)

  prove every id: AreaId {
    if now.area_in(epoch, id) is some(area) { area.adds_up(standings) }
  } by {
    if was.area_in(epoch, id) is some(earlier) and now.area_in(epoch, id) is some(later) {
      same_area_adds_up(earlier, later, standings)
    }
  }
}
