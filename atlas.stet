// Every area, with its newest version in a numbered slot and older ones in a side array. A version
// is a whole Area, so its list and its sums can't disagree.

import sorted { SortedMap }
import ./areas { Area, AreaSummary }
import ./definitions { AreaId }
import ./history { Epoch, History, Version, unwritten }
import ./reports { Count, PrecinctId }

type SlotNumber = u32

// The epoch before the first area. It stays pinned and its readers aren't counted, so that a table
// without areas opens and closes snapshots as fast as it can.
pub const blank_epoch: Epoch = 0

// A slot holds none while its area is removed. A History never forgets a key, so a slot that has no
// versions left is given to the next new area.
pub type Atlas {
  slots: List<Version<Area?>> = [],
  pub readonly history: History<Area?> = History.new(),
  numbers: SortedMap<AreaId, SlotNumber> = SortedMap.new(),
  holders: List<AreaId?> = [],  // By slot.
  free: List<SlotNumber> = [],
  // Which of the newest areas each precinct is in. One sorted map stays quick however many that is.
  members: SortedMap<(PrecinctId, SlotNumber), ()> = SortedMap.new(),
}

pub fn Atlas.new() -> Atlas {
  var atlas = Atlas {}
  _ = atlas.history.pin()
  atlas
}

// Says whether there are no areas now, though a pin may see some.
pub inline fn Atlas.is_empty(self) -> Bool { @members.is_empty() }

// Replaces an area, or removes it if given none.
pub fn Atlas.set(edit self, id: AreaId, take area: Area?) {
  if area is none and not @numbers.has(id) { return }

  number = @numbers.get(id) else @acquire_slot(id)
  edit slot = @slots[number]
  if slot.value is some(replaced) {
    for precinct in replaced.precincts { _ = @members.remove((precinct, number)) }
  }

  if area is some(added) {
    for precinct in added.precincts { _ = @members.put((precinct, number), ()) }
  }

  _ = @history.prepare_write(edit slot)
  slot.value = area
  @history.finish_write(slot)
  @release_if_unused(number)
}

fn Atlas.acquire_slot(edit self, id: AreaId) -> SlotNumber {
  number = @free.pop() else SlotNumber(@slots.size)
  if number == @slots.size {
    @slots.push(@history.first_version(number, none))
    @holders.push(none)
  }

  @holders[number] = id
  _ = @numbers.put(id, number)
  number
}

fn Atlas.release_if_unused(edit self, number: SlotNumber) {
  if @slots[number].value is not none or @slots[number].older < unwritten { return }

  id = @holders[number].take() else return
  _ = @numbers.remove(id)
  @free.push(number)
}

// Brings each of a precinct's areas from its earlier counts to its new ones.
pub fn Atlas.recount(edit self, precinct: PrecinctId, before: [Count], after: [Count]) {
  for member in @members.iter().at_least((precinct, 0)) {
    if member.key.0 != precinct { break }

    edit slot = @slots[member.key.1]
    _ = @history.prepare_write(edit slot)
    edit area = slot.value else panic("an area with a precinct hasn't been removed")
    area.recount(before, after)
    @history.finish_write(slot)
  }
}

pub inline fn Atlas.pin(edit self) -> Epoch {
  if @slots.is_empty() { blank_epoch } else { @history.pin() }
}

pub inline fn Atlas.unpin(edit self, epoch: Epoch) {
  if epoch != blank_epoch { @reclaim(epoch) }
}

fn Atlas.reclaim(edit self, epoch: Epoch) {
  for kept in @history.unpin(epoch) {
    @history.discard(edit @slots[kept.key], kept)
    @history.clear(kept.link, none)
    @release_if_unused(kept.key)
  }
}

pub fn Atlas.now(self) -> Epoch { @history.now }

pub fn Atlas.renumbered(self, epoch: Epoch) -> Epoch { @history.renumbered(epoch) }

pub fn Atlas.renumber(edit self) { @history.renumber(edit @slots) }

// Returns the area that a pinned epoch sees.
pub fn Atlas.area(self, id: AreaId, epoch: Epoch) -> read Area? {
  @seen(try @numbers.get(id), epoch)
}

fn Atlas.seen(self, number: SlotNumber, epoch: Epoch) -> read Area? {
  version = try @history.seen(@slots[number], epoch)
  if version.value is some(area) { area } else { none }
}

// Returns the summary of each area that a pinned epoch sees, in order of id.
pub fn Atlas.summaries(self, epoch: Epoch) -> List<AreaSummary> {
  var summaries = List<AreaSummary>()
  for entry in @numbers.iter() {
    if @seen(entry.value, epoch) is some(area) { summaries.push(area.summary) }
  }

  summaries
}

// Returns the areas whose sums differ between two pinned epochs, or that only one of them has, in
// order of id. It visits only the slots that were written in between.
pub fn Atlas.changed(self, earlier: Epoch, later: Epoch) -> List<AreaId> {
  proved require earlier <= later

  var ids = List<AreaId>()
  for kept in @history.replaced_between(earlier, later) {
    if @has_changed(kept.key, earlier, later) {
      ids.push(@holders[kept.key] else panic("a slot that a pin sees an area in has a holder"))
    }
  }

  ids.sort_by_int(id => Int(id))
  ids
}

fn Atlas.has_changed(self, number: SlotNumber, earlier: Epoch, later: Epoch) -> Bool {
  before = @seen(number, earlier) else return @seen(number, later) is not none
  after = @seen(number, later) else return true
  before.differs_from(after)
}
