// Every area, with its newest version in a numbered slot and older ones in a side array. A version
// is a whole Area, so its list and its sums can't disagree. Like versions are merged by
// repeats.stet.

part proofs/atlas

import sorted { SortedMap }
import ./areas { Area, AreaSummary, area_follows_report, figures_and_lists_match, figures_match }
import ./areas { list_of, same_area_adds_up }
import ./definitions { AreaDefinition, AreaId }
import ./history { Epoch, History, Kept, Link, Version, held_value_is_seen, pins_see_only_head }
import ./history { no_link, unwritten, unwritten_key_is_unseen }
import ./repeats { discard_and_merge, has_no_repeats_but, have_like_pins }
import ./repeats { merge_if_repeated, start_write }
import ./reports { Count, PrecinctId }
import ./standings { Borders, Standings }

type SlotNumber = u32

// The epoch before the first area. It's pinned once for good, and not by each moment that sees it,
// so that a table without areas opens and closes snapshots as fast as it can.
pub const blank_epoch: Epoch = 0

// A slot holds none while its area is removed. A History never forgets a key, so a slot that has no
// versions left is given to the next new area.
pub type Atlas {
  slots: List<Version<Area?>> = [],
  pub readonly history: History<Area?>,
  numbers: SortedMap<AreaId, SlotNumber> = SortedMap.new(),
  holders: List<AreaId?> = [],  // By slot.
  free: List<SlotNumber> = [],
  // Which of the newest areas each precinct is in. One sorted map stays quick however many that is.
  members: Members = SortedMap.new(),
}
  claim every number, slot in @slots { slot.owner == number and @history.is_head(slot) }
  claim every number: SlotNumber { number < @slots.size or @history.newest(number) is none }
  claim @history.is_pinned(blank_epoch)
  claim every number: SlotNumber { @history.value_in(blank_epoch, number) is none }
  // Areas and the slots that are in use match one to one, and the other slots are free.
  claim @numbers.is_valid() and @holders.size == @slots.size
  claim every id: AreaId {
    if @numbers.get(id) is some(number) { @holder_of(number) == id }
  }
  claim every number: SlotNumber {
    if @holder_of(number) is some(id) { @numbers.get(id) == number }
  }
  claim every number: SlotNumber {
    @free.count_of(number) == Int(number < @slots.size and @holder_of(number) is none)
  }
  // An area keeps its slot for as long as anyone can see it.
  claim every number: SlotNumber {
    if @newest_at(number) is some(area) { @holder_of(number) == area.summary.area }
  }
  claim every epoch: Epoch {
    every number: SlotNumber {
      if @seen_at(epoch, number) is some(area) { @holder_of(number) == area.summary.area }
    }
  }
  claim @members.is_valid() and every precinct: PrecinctId {
    every number: SlotNumber {
      @members.has((precinct, number)) == has_precinct(@newest_at(number), precinct)
    }
  }
  // A discarded version's list and totals have been freed.
  claim every link: Link {
    @history.stored_at(link) is not none or unwrapped(@history.value_at(link)) is none
  }
  // However many moments are open, an old version is followed by another only if they differ.
  claim has_no_repeats_but(@history, no_link)
  claim every method except [unpin, reclaim, discard] { @history.unseen == old @history.unseen }

type Members = SortedMap<(PrecinctId, SlotNumber), ()>

pub spec fn Atlas.newest(self, id: AreaId) -> Area? { @newest_at(try @numbers.get(id)) }

// The area as it was when an epoch was pinned.
pub spec fn Atlas.area_in(self, epoch: Epoch, id: AreaId) -> Area? {
  @seen_at(epoch, try @numbers.get(id))
}

// Each of the newest areas has the sums of these reports.
pub spec fn Atlas.adds_up(self, standings: Standings) -> Bool {
  every id: AreaId {
    if @newest(id) is some(area) { area.adds_up(standings) }
  }
}

// The newest areas are just these.
pub spec fn Atlas.has_borders(self, borders: Borders) -> Bool {
  every id: AreaId { list_of(@newest(id)) == borders.lists.get(id) }
}

// The epoch is pinned, and sees just these areas, with the sums of these reports.
pub spec fn Atlas.shows(self, epoch: Epoch, borders: Borders, standings: Standings) -> Bool {
  @history.is_pinned(epoch)
    and (every id: AreaId { list_of(@area_in(epoch, id)) == borders.lists.get(id) })
    and every id: AreaId {
      if @area_in(epoch, id) is some(area) { area.adds_up(standings) }
    }
}

pub spec fn Atlas.has_newest_of(self, other: Atlas) -> Bool {
  every id: AreaId { identical(@newest(id), other.newest(id)) }
}

// Each epoch that's pinned in both sees areas that no read can tell apart.
pub spec fn Atlas.shows_like_areas(self, other: Atlas) -> Bool {
  every epoch: Epoch {
    every id: AreaId {
      if @history.is_pinned(epoch) and other.history.is_pinned(epoch) {
        figures_and_lists_match(@area_in(epoch, id), other.area_in(epoch, id))
      }
    }
  }
}

pub spec fn Atlas.has_like_pins(self, other: Atlas) -> Bool {
  @history.has_same_moment_counts(other.history) and @shows_like_areas(other)
}

// Only the newest areas' sums may have changed.
pub spec fn Atlas.is_only_recounted(self, before: Atlas) -> Bool {
  @has_like_pins(before)
    and @history.unseen == before.history.unseen
    and every id: AreaId { list_of(@newest(id)) == list_of(before.newest(id)) }
}

pub fn Atlas.new() -> Atlas {
  claim result.history.unseen.is_empty() and every id: AreaId { result.newest(id) is none }
  claim every epoch: Epoch {
    result.history.moment_count(epoch) == Int(epoch == blank_epoch)
  }

  var history = History<Area?>.new()
  _ = history.pin()
  Atlas { history }
}

// Says whether there are no areas now, though a pin may see some.
pub inline fn Atlas.is_empty(self) -> Bool {
  claim every id: AreaId { not result or @newest(id) is none } by {
    if @newest(id) is some(area) and @numbers.get(id) is some(number) {
      prove @members.has((area.precincts[0], number))
    }
  }

  @members.is_empty()
}

// Says whether a definition would change nothing, in the time that it takes to read its list.
pub fn Atlas.already_has(self, definition: AreaDefinition) -> Bool {
  claim result
    == if @newest(definition.area) is some(area) {
      area.precincts.value == definition.precincts
    } else {
      definition.precincts.is_empty()
    }

  if @numbers.get(definition.area) is some(number) and @slots[number].value is some(area) {
    area.precincts.value == definition.precincts
  } else {
    definition.precincts.is_empty()
  }
}

// Replaces an area, or removes it if given none.
pub fn Atlas.set(edit self, id: AreaId, take area: Area?) {
  proved require @history.unseen.is_empty()
  proved require if area is some(added) { added.summary.area == id }
  claim identical(@newest(id), old area) and @has_like_pins(old self)
  claim every other: AreaId {
    other == id or identical(@newest(other), (old self).newest(other))
  }

  number = @numbers.get(id) else @acquire_slot(id)
  @overwrite(number, area)
  @release_if_unused(number)
}

fn Atlas.overwrite(edit self, number: SlotNumber, take area: Area?) {
  proved require number < @slots.size and @history.unseen.is_empty()
  proved require if area is some(added) { @holder_of(number) == added.summary.area }
  claim identical(@newest_at(number), old area) and @has_only_written(old self, number)

  edit slot = @slots[number]
  if slot.value is some(replaced) {
    remove_members(edit @members, replaced.precincts.value, number)
  }

  if area is some(added) { add_members(edit @members, added.precincts.value, number) }
  start_write(edit @history, edit slot)
  if edit area is some(added)
      and @history.versions.get(slot.older) is some(older)
      and older.value is some(earlier) {
    added.share_list_with(earlier)
  }

  slot.value = area
  @history.finish_write(slot)

  // A definition is merged at once, and not at the next write, so that an area that came and went
  // unseen can give up its slot.
  merge_if_repeated(edit @history, edit slot, slot.older)
}

fn add_members(edit members: Members, precincts: [PrecinctId], number: SlotNumber) {
  proved require members.is_valid()
  claim have_moved(old members, members, precincts, number, true)

  for i, precinct in precincts {
    invariant have_moved(old members, members, precincts[..i], number, true)

    _ = members.put((precinct, number), ())
  }
}

fn remove_members(edit members: Members, precincts: [PrecinctId], number: SlotNumber) {
  proved require members.is_valid()
  claim have_moved(old members, members, precincts, number, false)

  for i, precinct in precincts {
    invariant have_moved(old members, members, precincts[..i], number, false)

    _ = members.remove((precinct, number))
  }
}

fn Atlas.acquire_slot(edit self, id: AreaId) -> SlotNumber {
  proved require @numbers.get(id) is none
  claim @numbers.get(id) == result and @has_newest_of(old self) and @has_like_pins(old self)

  number = @free.pop() else SlotNumber(@slots.size)
  if number == @slots.size {
    proof unwritten_key_is_unseen(@history, number)
    @slots.push(@history.first_version(number, none))
    @holders.push(none)
  }

  @holders[number] = id
  _ = @numbers.put(id, number)
  number
}

fn Atlas.release_if_unused(edit self, number: SlotNumber) {
  claim @has_newest_of(old self) and @has_like_pins(old self)

  if @slots[number].value is not none or @slots[number].older < unwritten { return }

  proof pins_see_only_head(@history, @slots[number])
  id = @holders[number].take() else return
  _ = @numbers.remove(id)
  @free.push(number)
}

// Brings each of a precinct's areas from its earlier counts to its new ones.
pub fn Atlas.recount(edit self, precinct: PrecinctId, before: [Count], after: [Count]) {
  proved require @history.unseen.is_empty()
  claim @is_recount_of(old self, precinct, before, after) and @has_like_pins(old self)

  numbers = slots_with(@members, precinct)
  for i, number in numbers {
    invariant identical(@numbers, old @numbers) and have_like_pins(@history, old @history)
    invariant every other: SlotNumber {
      if numbers[..i].has(other) {
        is_recounted((old self).newest_at(other), @newest_at(other), before, after)
      } else {
        identical(@newest_at(other), (old self).newest_at(other))
      }
    }

    prove numbers.count_of(number) == 1 and not numbers[..i].has(number)
    @recount_slot(number, before, after)
  }
}

fn slots_with(members: Members, precinct: PrecinctId) -> List<SlotNumber> {
  proved require members.is_valid()
  claim every number: SlotNumber { result.has(number) == members.has((precinct, number)) }
  claim every i in 1..result.size { result[i - 1] < result[i] }

  own = members.iter().at_least((precinct, 0)).at_most((precinct, SlotNumber.max_value()))
  own.map((member, _) => member.1)
}

fn Atlas.recount_slot(edit self, number: SlotNumber, before: [Count], after: [Count]) {
  proved require @history.unseen.is_empty()
  claim is_recounted((old self).newest_at(number), @newest_at(number), before, after)
  claim @has_only_written(old self, number)

  edit slot = @slots[number]
  start_write(edit @history, edit slot)
  edit area = slot.value else panic("an area with a precinct hasn't been removed")
  area.recount(before, after)
  @history.finish_write(slot)
}

pub inline fn Atlas.pin(edit self) -> Epoch {
  claim @history.is_pinned(result) and @has_newest_of(old self)
  claim every id: AreaId { identical(@area_in(result, id), @newest(id)) }
  claim every epoch: Epoch {
    every id: AreaId {
      if (old @history).is_pinned(epoch) {
        identical(@area_in(epoch, id), (old self).area_in(epoch, id))
      }
    }
  }

  claim every epoch: Epoch {
    @history.moment_count(epoch)
      == (old @history).moment_count(epoch) + Int(epoch == result and epoch != blank_epoch)
  }

  if @slots.is_empty() { blank_epoch } else { @history.pin() }
}

pub inline fn Atlas.unpin(edit self, epoch: Epoch) {
  proved require @history.unseen.is_empty()
  claim @history.unseen.is_empty() and @has_newest_of(old self) and @shows_like_areas(old self)
  claim every other: Epoch {
    @history.moment_count(other)
      == (old @history).moment_count(other) - Int(other == epoch and epoch != blank_epoch)
  }

  if epoch != blank_epoch { @reclaim(epoch) }
}

fn Atlas.reclaim(edit self, epoch: Epoch) {
  proved require @history.unseen.is_empty() and epoch != blank_epoch
  claim @history.unseen.is_empty() and @has_newest_of(old self) and @shows_like_areas(old self)
  claim every other: Epoch {
    @history.moment_count(other) == (old @history).moment_count(other) - Int(other == epoch)
  }

  unseen = @history.unpin(epoch)
  for i, kept in unseen {
    // These are discarded in order, so none is left at the end.
    invariant @history.unseen == unseen[i..]

    @discard(kept)
    @release_if_unused(kept.key)
  }
}

fn Atlas.discard(edit self, kept: Kept) {
  proved require @history.unseen.first() == kept
  proved require every other in @history.unseen[1..] { other.key != kept.key }
  claim @history.unseen == (old @history.unseen)[1..]
  claim @has_newest_of(old self) and @has_like_pins(old self)

  discard_and_merge(edit @history, edit @slots[kept.key], kept)
}

pub fn Atlas.now(self) -> Epoch { @history.now }

pub fn Atlas.renumbered(self, epoch: Epoch) -> Epoch {
  claim result == @history.rank_of(epoch)

  @history.renumbered(epoch)
}

pub fn Atlas.renumber(edit self) {
  spec before = old self

  proved require @history.unseen.is_empty()
  claim @history.is_renumbering_of(before.history) and @has_newest_of(before)
  claim every epoch: Epoch {
    every id: AreaId {
      if before.history.is_pinned(epoch) {
        identical(@area_in(before.history.rank_of(epoch), id), before.area_in(epoch, id))
      }
    }
  }

  @history.renumber(edit @slots)
}

// Returns the area that a pinned epoch sees.
pub fn Atlas.area(self, id: AreaId, epoch: Epoch) -> read Area? {
  proved require @history.is_pinned(epoch)
  claim identical(result, @area_in(epoch, id))
  claim if result is some(area) { area.summary.area == id }

  @seen(try @numbers.get(id), epoch)
}

fn Atlas.seen(self, number: SlotNumber, epoch: Epoch) -> read Area? {
  proved require @history.is_pinned(epoch)
  claim identical(result, @seen_at(epoch, number))

  version = try @history.seen(@slots[number], epoch)
  if version.value is some(area) { area } else { none }
}

// Returns the summary of each area that a pinned epoch sees, in order of id.
pub fn Atlas.summaries(self, epoch: Epoch) -> List<AreaSummary> {
  proved require @history.is_pinned(epoch)
  claim every i in 1..result.size { result[i - 1].area < result[i].area }
  claim every summary: AreaSummary {
    result.has(summary) == (@area_in(epoch, summary.area)?.summary == summary)
  }

  var summaries = List<AreaSummary>()
  spec entries = @numbers.entries()
  prove every j in 0..entries.size {
    every i in 0..j { entries[i].key < entries[j].key }
  }

  spec var at = 0
  for entry in @numbers.iter() {
    invariant 0 <= at <= entries.size and _rest.entries() == entries[at..]
    invariant every summary: AreaSummary {
      summaries.has(summary)
        == (@area_in(epoch, summary.area)?.summary == summary
          and (at == entries.size or summary.area < entries[at].key))
    }

    prove entry == entries[at] and @numbers.get(entry.key) == entry.value
    spec at += 1
    if @seen(entry.value, epoch) is some(area) { summaries.push(area.summary) }
  }

  summaries
}

// Returns the areas whose sums differ between two pinned epochs, or that only one of them has, in
// order of id. It visits only the slots that were written in between.
pub fn Atlas.changed(self, earlier: Epoch, later: Epoch) -> List<AreaId> {
  proved require @history.is_pinned(earlier) and @history.is_pinned(later) and earlier <= later
  claim result.is_sorted()
  claim every id: AreaId {
    result.count_of(id) == Int(not figures_match(@area_in(earlier, id), @area_in(later, id)))
  }

  written = @history.replaced_between(earlier, later)
  var ids = List<AreaId>()
  for i, kept in written {
    invariant every id: AreaId {
      ids.count_of(id)
        == if @numbers.get(id) is some(number)
            and not figures_match(@seen_at(earlier, number), @seen_at(later, number)) {
              written[..i].count(done => done.key == number)
            } else {
              0
            }
    }

    if @has_changed(kept.key, earlier, later) {
      ids.push(@holders[kept.key] else panic("a slot that a pin sees an area in has a holder"))
    }
  }

  ids.sort_by_int(id => Int(id))
  ids
}

fn Atlas.has_changed(self, number: SlotNumber, earlier: Epoch, later: Epoch) -> Bool {
  proved require @history.is_pinned(earlier) and @history.is_pinned(later)
  claim result == not figures_match(@seen_at(earlier, number), @seen_at(later, number))

  before = @seen(number, earlier) else return @seen(number, later) is not none
  after = @seen(number, later) else return true
  not before.has_same_figures(after)
}
