// Each candidate's total. A batch changes a good part of them, so they're versioned a page at a
// time. A candidate has a numbered place in the pages, so that adding to a total needs no search.
// Like versions of a page are merged by repeats.stet.

import ./history { Epoch, History, Kept, Link, Version, no_link, unwritten }
import ./ordered_ids { OrderedIds, high_half, low_half, pair, pairs_sort_by_halves }
import ./repeats { Mergeable, discard_and_merge, has_no_repeats_but, start_write }
import ./reports { CandidateId }

pub type Place = u32

// `precincts` is how many precincts' reports list the candidate.
pub data CandidateTotal { candidate: CandidateId, votes: Int, precincts: Int }

pub data Tally { votes: Int = 0, precincts: Int = 0 }

const page_size = 32

pub type Page { all_votes: Int = 0, tallies: [Tally; page_size] = [Tally {}; page_size] }
  claim @all_votes == @tallies.sum(tally => tally.votes)

pub Page is Mergeable {
  is_exact = true

  spec fn is_like(self, other: Page) -> Bool { @tallies == other.tallies }

  // The sum is beside a version's links, so most pages are told apart without another cache miss.
  inline fn repeats(self, other: Page) -> Bool {
    claim result == (self == other)

    @all_votes == other.all_votes and @tallies == other.tallies
  }
}

data Holder { candidate: CandidateId, users: Int }

pub type Tallies {
  pages: List<Version<Page>> = [],
  pub readonly history: History<Page> = History.new(),
  places: Map<CandidateId, Place> = Map(),
  holders: List<Holder> = [],  // By place.
  free_places: List<Place> = [],
  order: OrderedIds = OrderedIds.new(),
}
  claim every number, page in @pages { page.owner == number and @history.is_head(page) }
  claim every number: u32 { number < @pages.size or @history.newest(number) is none }
  // No old page is left that no pin needs.
  claim @history.unseen.is_empty()
  // However many moments are open, an old page is followed by another only if some total differs.
  claim has_no_repeats_but(@history, no_link)
  claim every method except [pin, unpin, renumber] { @history.has_identical_pins(old @history) }
  claim every method except [add] { @has_totals_of(old self) }
  claim every method except [acquire, retain, release, release_all] { @has_places_of(old self) }

spec fn tally_on(page: Page?, place: Place) -> Tally {
  if page is some(found) { found.tallies[place % page_size] } else { Tally {} }
}

pub spec fn Tallies.newest(self, place: Place) -> Tally {
  tally_on(@history.newest(place / page_size), place)
}

// The total that was at a place when an epoch was pinned.
pub spec fn Tallies.tally_in(self, epoch: Epoch, place: Place) -> Tally {
  tally_on(@history.value_in(epoch, place / page_size), place)
}

pub spec fn Tallies.has_totals_of(self, other: Tallies) -> Bool {
  every place: Place { @newest(place) == other.newest(place) }
}

// No total has changed, now or in any pinned epoch.
pub spec fn Tallies.shows_same_as(self, other: Tallies) -> Bool {
  @has_totals_of(other) and @history.has_identical_pins(other.history)
}

pub spec fn Tallies.users_of(self, place: Place) -> Int { @holders.get(place)?.users else 0 }

pub spec fn Tallies.are_in_use(self, places: [Place]) -> Bool {
  every place in places { @users_of(place) > 0 }
}

// The last candidate who was given this place.
pub spec fn Tallies.holder_of(self, place: Place) -> CandidateId? { @holders.get(place)?.candidate }

pub spec fn Tallies.place_of(self, candidate: CandidateId) -> Place? { @places.get(candidate) }

pub spec fn Tallies.has_places_of(self, other: Tallies) -> Bool {
  identical(@places, other.places)
    and @holders == other.holders
    and @free_places == other.free_places
    and (is_order_of(@order, @places) or not is_order_of(other.order, other.places))
}

pub spec fn Tallies.has_holders_of(self, other: Tallies) -> Bool {
  every place: Place { @holder_of(place) == other.holder_of(place) }
}

spec fn is_order_of(order: OrderedIds, places: Map<CandidateId, Place>) -> Bool {
  opaque

  order.is_valid() and every entry: u64 {
    order.has(entry) == (places.get(CandidateId(high_half(entry))) == low_half(entry))
  }
}

// Candidates and the places that are in use match one to one, and the other places are free.
pub spec fn Tallies.is_valid(self) -> Bool {
  is_order_of(@order, @places)
    and (every candidate: CandidateId {
      if @place_of(candidate) is some(place) {
        @users_of(place) > 0 and @holder_of(place) == candidate
      }
    })
    and (every place: Place {
      if @users_of(place) != 0 {
        @holder_of(place) is some(candidate) and @place_of(candidate) == place
      }
    })
    and every place: Place {
      @free_places.count_of(place) == Int(place < @holders.size and @users_of(place) == 0)
    }
}

pub spec fn Tallies.is_new(self) -> Bool {
  @is_valid() and every place: Place { @users_of(place) == 0 and @newest(place) == Tally {} }
}

pub fn Tallies.new() -> Tallies {
  claim result.is_new() and every epoch: Epoch { not result.history.is_pinned(epoch) }

  Tallies {}
}

// Returns a candidate's place, which is theirs until each use of it has been released. It has to
// be held for as long as any open snapshot can see a count of theirs.
pub fn Tallies.acquire(edit self, candidate: CandidateId) -> Place {
  spec before = old self

  claim if before.is_valid() { @is_valid() and @holder_of(result) == candidate }
  claim every other: Place {
    if before.is_valid() {
      @users_of(other) == before.users_of(other) + Int(other == result)
    }
  }

  claim every other: Place {
    if before.is_valid() and before.users_of(other) > 0 {
      @holder_of(other) == before.holder_of(other)
    }
  }

  if @places.get(candidate) is some(place) {
    @retain(place)
    return place
  }

  place = @free_places.pop() else Place(@holders.size)
  holder = Holder { candidate, users: 1 }
  if place == @holders.size { @holders.push(holder) } else { @holders[place] = holder }
  if place == @pages.size * page_size {
    @pages.push(@history.first_version(u32(@pages.size), Page {}))
  }

  @places[candidate] = place
  @order.toggle(order_entry(candidate, place))
  place
}

fn Tallies.retain(edit self, place: Place) {
  claim if (old self).is_valid() and (old self).users_of(place) > 0 { @is_valid() }
  claim every other: Place {
    @users_of(other) == (old self).users_of(other) + Int(other == place)
  }

  claim @has_holders_of(old self)

  @holders[place].users += 1
}

pub fn Tallies.release(edit self, place: Place) {
  claim if (old self).is_valid() and (old self).users_of(place) > 0 { @is_valid() }
  claim every other: Place {
    @users_of(other) == (old self).users_of(other) - Int(other == place)
  }

  claim @has_holders_of(old self)

  edit holder = @holders[place]
  holder.users -= 1
  if holder.users == 0 {
    _ = @places.swap_remove(holder.candidate)
    @order.toggle(order_entry(holder.candidate, place))
    @free_places.push(place)
  }
}

pub fn Tallies.release_all(edit self, places: [Place]) {
  spec before = old self
  spec was_sound = before.is_valid()
    and every place: Place { places.count_of(place) <= before.users_of(place) }

  claim if was_sound { @is_valid() }
  claim every place: Place {
    @users_of(place) == before.users_of(place) - places.count_of(place)
  }

  claim @has_holders_of(before)

  for i, released in places {
    invariant every place: Place {
      @users_of(place) == before.users_of(place) - places[..i].count_of(place)
    }

    @release(released)
  }
}

fn order_entry(candidate: CandidateId, place: Place) -> u64 { pair(u32(candidate), place) }

pub fn Tallies.tidy(edit self, work: Int) { @order.tidy(work) }

pub inline fn Tallies.add(edit self, place: Place, votes: Int, precincts: Int) {
  claim @newest(place).votes == (old self).newest(place).votes + votes
  claim @newest(place).precincts == (old self).newest(place).precincts + precincts
  claim every other: Place { other == place or @newest(other) == (old self).newest(other) }

  edit page = @pages[place / page_size]
  start_write(edit @history, edit page)
  page.value.all_votes += votes
  edit tally = page.value.tallies[place % page_size]
  tally.votes += votes
  tally.precincts += precincts
  @history.finish_write(page)
}

pub fn Tallies.pin(edit self) -> Epoch {
  claim @history.adds_moment_to(old @history, result)

  @history.pin()
}

pub fn Tallies.unpin(edit self, epoch: Epoch) {
  claim @history.removes_moment_from(old @history, epoch)

  unseen = @history.unpin(epoch)

  // These loads don't depend on each other, so their cache misses overlap.
  for kept in unseen { prefetch_links(@history, kept.link) }
  for kept in unseen {
    if @history.versions.get(kept.link) is some(version) {
      prefetch_links(@history, version.owner)
      prefetch_links(@history, version.older)
    }
  }

  for i, kept in unseen {
    invariant @history.unseen == unseen[i..]

    discard_and_merge(edit @history, edit @pages[kept.key], kept)
  }

  // Closing a snapshot may have released the last use of many candidates.
  @order.tidy(0)
}

// Starts loading just the top of a page, which is where its links are.
inline fn prefetch_links(history: History<Page>, link: Link) {
  if history.versions.get(link) is some(version) { version.value.tallies.prefetch(0) }
}

pub fn Tallies.now(self) -> Epoch { @history.now }

pub fn Tallies.renumbered(self, epoch: Epoch) -> Epoch {
  claim result == @history.rank_of(epoch)

  @history.renumbered(epoch)
}

pub fn Tallies.renumber(edit self) {
  claim @history.is_renumbering_of(old @history)

  @history.renumber(edit @pages)
}

pub fn Tallies.total(self, candidate: CandidateId, epoch: Epoch) -> Int {
  claim if @history.is_pinned(epoch) {
    result == if @place_of(candidate) is some(own) { @tally_in(epoch, own).votes } else { 0 }
  }

  place = @places.get(candidate) else return 0
  page = @history.seen(@pages[place / page_size], epoch) else return 0
  page.value.tallies[place % page_size].votes
}

const blank_page = Page {}

// Returns a total for each candidate that some report lists, in order of id.
pub fn Tallies.totals(self, epoch: Epoch) -> List<CandidateTotal> {
  proved require @is_valid() and @history.is_pinned(epoch)
  claim @are_totals_in(result, epoch)

  @order.with_sorted(entries => @list_totals(entries, epoch))
}

pub spec fn Tallies.are_totals_in(self, totals: [CandidateTotal], epoch: Epoch) -> Bool {
  (every i in 1..totals.size { totals[i - 1].candidate < totals[i].candidate })
    and every total: CandidateTotal { totals.has(total) == @is_total_in(total, epoch) }
}

pub spec fn Tallies.is_total_in(self, total: CandidateTotal, epoch: Epoch) -> Bool {
  total.precincts > 0
    and @place_of(total.candidate) is some(place)
    and @tally_in(epoch, place) == Tally { votes: total.votes, precincts: total.precincts }
}

inline fn Tallies.pages_seen(self, epoch: Epoch) -> List<[Tally]> {
  proved require @history.is_pinned(epoch)
  claim result.size == @pages.size
    and every number, seen in result { @is_page_in(seen, number, epoch) }

  var seen = List<[Tally]>()
  for number, page in @pages {
    invariant seen.size == number
      and every done in 0..number { @is_page_in(seen[done], done, epoch) }

    if @history.seen(page, epoch) is some(version) {
      seen.push(version.value.tallies[..])
    } else {
      seen.push(blank_page.tallies[..])
    }
  }

  seen
}

spec fn Tallies.is_page_in(self, tallies: [Tally], number: Int, epoch: Epoch) -> Bool {
  key = u32.of(number) else return false
  if @history.value_in(epoch, key) is some(page) {
    tallies == page.tallies
  } else {
    every tally in tallies { tally == Tally {} }
  }
}

inline fn Tallies.list_totals(self, entries: [u64], epoch: Epoch) -> List<CandidateTotal> {
  proved require is_order_of(@order, @places)
    and @order.is_listed_by(entries)
    and @history.is_pinned(epoch)
  claim @are_totals_in(result, epoch)

  prove every entry: u64 {
    entries.has(entry) == (@place_of(CandidateId(high_half(entry))) == low_half(entry))
  }

  seen = @pages_seen(epoch)
  var totals = List<CandidateTotal>()
  totals.reserve_exact(entries.size)
  for at, entry in entries {
    invariant every i in 1..totals.size { totals[i - 1].candidate < totals[i].candidate }

    invariant every total: CandidateTotal {
      totals.has(total)
        == (@is_total_in(total, epoch)
          and entries[..at].has(order_entry(total.candidate, @place_of(total.candidate) else 0)))
    }

    (candidate, place) = (CandidateId(high_half(entry)), low_half(entry))
    Tally { votes, precincts } = seen[place / page_size][place % page_size]
    if precincts > 0 { totals.push(CandidateTotal { candidate, votes, precincts }) }
  }

  // Most of the candidates may be another snapshot's, and the caller may keep this list.
  if totals.size < entries.size / 2 { totals.shrink_to_fit() }
  totals
}
