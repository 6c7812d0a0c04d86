// Each candidate's total. A batch changes a good part of them, so they're versioned a page at a
// time. A candidate has a numbered place in the pages, so that adding to a total needs no search.

import ./history { Epoch, History, Link, Version, no_link }
import ./ordered_ids { OrderedIds }
import ./reports { CandidateId }

pub type Place = u32

// `precincts` is how many precincts' reports list the candidate.
pub data CandidateTotal { candidate: CandidateId, votes: Int, precincts: Int }

data Tally { votes: Int = 0, precincts: Int = 0 }

const page_size = 32

// Its version's `written` has a bit for each tally that has changed since the next older one.
data Page { tallies: [Tally; page_size] = [Tally {}; page_size] }

data Holder { candidate: CandidateId, users: Int }

pub type Tallies {
  pages: List<Version<Page>> = [],
  history: History<Page> = History.new(),
  places: Map<CandidateId, Place> = Map(),
  holders: List<Holder> = [],  // By place.
  free_places: List<Place> = [],
  order: OrderedIds = OrderedIds.new(),
  pub readonly old_version_count: Int = 0,
}
  claim every number, page in @pages { page.owner == number and @history.is_head(page) }
  claim every number: u32 { number < @pages.size or @history.newest(number) is none }
  // No old page is left that no pin needs.
  claim @history.unseen.is_empty()

pub fn Tallies.new() -> Tallies { Tallies {} }

// Returns a candidate's place, which is theirs until each use of it has been released. It has to
// be held for as long as any open snapshot can see a count of theirs.
pub fn Tallies.acquire(edit self, candidate: CandidateId) -> Place {
  if @places.get(candidate) is some(place) {
    @retain(place)
    return place
  }

  place = @free_places.pop() else Place(@holders.size)
  holder = Holder { candidate, users: 1 }
  if place == @holders.size { @holders.push(holder) } else { @holders[place] = holder }
  if place == @pages.size * page_size {
    @pages.push(@history.first_version(u32(@pages.size), Page {}))
  }

  @places[candidate] = place
  @order.toggle(order_entry(candidate, place))
  place
}

pub fn Tallies.retain(edit self, place: Place) { @holders[place].users += 1 }

pub fn Tallies.release(edit self, place: Place) {
  edit holder = @holders[place]
  holder.users -= 1
  if holder.users == 0 {
    _ = @places.swap_remove(holder.candidate)
    @order.toggle(order_entry(holder.candidate, place))
    @free_places.push(place)
  }
}

fn order_entry(candidate: CandidateId, place: Place) -> u64 { (u64(candidate) << 32) | u64(place) }

pub fn Tallies.tidy(edit self, work: Int) { @order.tidy(work) }

// At least one of `votes` and `precincts` isn't 0.
pub inline fn Tallies.add(edit self, place: Place, votes: Int, precincts: Int) {
  if @pages[place / page_size].born != @history.now { @start_version(place / page_size) }

  edit page = @pages[place / page_size]
  edit tally = page.value.tallies[place % page_size]
  tally.votes += votes
  tally.precincts += precincts

  bit = u32(page.older != no_link) << (place % page_size)
  @old_version_count += Int(bit & ~page.written != 0)
  page.written |= bit
  @history.finish_write(page)
}

fn Tallies.start_version(edit self, number: Int) {
  if @history.prepare_write(edit @pages[number]) { @pages[number].written = 0 }
}

pub fn Tallies.pin(edit self) -> Epoch { @history.pin() }

pub fn Tallies.unpin(edit self, epoch: Epoch) {
  unseen = @history.unpin(epoch)

  // These loads don't depend on each other, so their cache misses overlap.
  for kept in unseen { prefetch_links(@history, kept.link) }
  for kept in unseen {
    if @history.versions.get(kept.link) is some(version) {
      prefetch_links(@history, version.owner)
      prefetch_links(@history, version.older)
    }
  }

  for i, kept in unseen {
    invariant @history.unseen == unseen[i..]
    invariant every number, page in @pages { page.owner == number and @history.is_head(page) }
    invariant every number: u32 { number < @pages.size or @history.newest(number) is none }

    written = @history.versions.get(kept.link)?.written else 0
    newer = @history.discard(edit @pages[kept.key], kept)
    heir = if newer == no_link { @pages[kept.key] } else { @history.versions[newer] }
    merged = if heir.older == no_link { 0 } else { heir.written | written }
    @old_version_count -= written.count_ones() + heir.written.count_ones() - merged.count_ones()
    if newer == no_link {
      @pages[kept.key].written = merged
    } else {
      @history.set_written(newer, merged)
    }
  }

  // Closing a snapshot may have released the last use of many candidates.
  @order.tidy(0)
}

// Starts loading just the top of a page, which is where its links are.
inline fn prefetch_links(history: History<Page>, link: Link) {
  if history.versions.get(link) is some(version) { version.value.tallies.prefetch(0) }
}

pub fn Tallies.now(self) -> Epoch { @history.now }

pub fn Tallies.renumbered(self, epoch: Epoch) -> Epoch { @history.renumbered(epoch) }

pub fn Tallies.renumber(edit self) { @history.renumber(edit @pages) }

pub fn Tallies.total(self, candidate: CandidateId, epoch: Epoch) -> Int {
  place = @places.get(candidate) else return 0
  page = @history.seen(@pages[place / page_size], epoch) else return 0
  page.value.tallies[place % page_size].votes
}

const blank_page = Page {}

// Returns a total for each candidate that some report lists, in order of id.
pub fn Tallies.totals(self, epoch: Epoch) -> List<CandidateTotal> {
  var seen = List<[Tally]>()
  for page in @pages {
    if @history.seen(page, epoch) is some(version) {
      seen.push(version.value.tallies[..])
    } else {
      seen.push(blank_page.tallies[..])
    }
  }

  @order.with_sorted(entries => {
    var totals = List<CandidateTotal>()
    totals.reserve_exact(entries.size)
    for entry in entries {
      place = Place.wrap(entry)
      Tally { votes, precincts } = seen[place / page_size][place % page_size]
      if precincts > 0 {
        totals.push(CandidateTotal { candidate: CandidateId(entry >> 32), votes, precincts })
      }
    }

    totals
  })
}
