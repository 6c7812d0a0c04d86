// A row is kept whole, though only some of its counts may have been replaced. Its marks say which
// have been written since its next older version, and so how many old values that one stands for.
//
// Marks also hold on to their candidates' places, so that a total which came and went between two
// snapshots isn't confused with a later candidate's.

import masks { clear_first_set_bit, first_set_bit }
import ./tallies { Place, Tallies }

// This is a bit for each position in the row's ballot. From `first_list` on, it stands for a list
// of places instead, which can cover a long report or a candidate who was dropped.
pub type Marks = u32

const first_list: Marks = 1 << 31

// Each Marks has one owner, who gives it up by `release` or `join`.
pub type MarkStore {
  lists: List<List<Place>> = [],
  free: List<Marks> = [],
  pub readonly size: Int = 0,  // The number of counts in all Marks.
}

pub spec fn MarkStore.uses_of(self, place: Place) -> Int {
  opaque

  claim result >= 0 and every places in @lists { places.count_of(place) <= result }

  @lists.sum(places => places.count_of(place))
}

pub spec fn MarkStore.is_backed_by(self, tallies: Tallies) -> Bool {
  tallies.is_valid() and every place: Place { @uses_of(place) <= tallies.users_of(place) }
}

// The marks haven't released anyone else's use of a place, or changed whose place it is.
pub spec fn MarkStore.leaves_others(
  self,
  tallies: Tallies,
  before: MarkStore,
  tallies_before: Tallies,
) -> Bool {
  tallies.is_valid()
    and tallies.has_holders_of(tallies_before)
    and tallies.shows_same_as(tallies_before)
    and every place: Place {
      tallies.users_of(place) - @uses_of(place)
        >= tallies_before.users_of(place) - before.uses_of(place)
    }
}

pub fn MarkStore.new() -> MarkStore {
  claim every place: Place { result.uses_of(place) == 0 }

  MarkStore {}
}

pub inline fn MarkStore.of_positions(edit self, bits: u32) -> Marks {
  require bits < first_list
  claim every place: Place { @uses_of(place) == (old self).uses_of(place) }

  @size += bits.count_ones()
  bits
}

// No place may be repeated.
pub fn MarkStore.of_places(edit self, take places: List<Place>, edit tallies: Tallies) -> Marks {
  claim if (old self).is_backed_by(old tallies) and (old tallies).are_in_use(places) {
    @leaves_others(tallies, old self, old tallies)
  }

  if places.is_empty() { return 0 }

  tallies.retain_all(places)
  @size += places.size
  if @free.pop() is some(marks) {
    @lists[marks - first_list] = places
    return marks
  }

  @lists.push(places)
  first_list + Marks(@lists.size - 1)
}

pub inline fn MarkStore.release(edit self, marks: Marks, edit tallies: Tallies) {
  claim if (old self).is_backed_by(old tallies) { @leaves_others(tallies, old self, old tallies) }

  if marks < first_list { @size -= marks.count_ones() } else { @release_list(marks, edit tallies) }
}

fn MarkStore.release_list(edit self, marks: Marks, edit tallies: Tallies) {
  claim if (old self).is_backed_by(old tallies) { @leaves_others(tallies, old self, old tallies) }

  places = @lists[marks - first_list].take()
  tallies.release_all(places)
  @size -= places.size
  @free.push(marks)
}

// A row's marks, with its ballot's id and places.
pub data Marked { marks: Marks, ballot: u32, places: [Place] }

// Returns what a row's marks become when its next older version is discarded.
pub inline fn MarkStore.join(
  edit self,
  newer: Marked,
  older: Marked,
  edit tallies: Tallies,
) -> Marks {
  claim if (old self).is_backed_by(old tallies)
      and (old tallies).are_in_use(newer.places)
      and (old tallies).are_in_use(older.places) {
    @leaves_others(tallies, old self, old tallies)
  }

  if newer.ballot != older.ballot or (newer.marks | older.marks) >= first_list {
    return @join_as_lists(newer, older, edit tallies)
  }

  @size -= (newer.marks & older.marks).count_ones()
  newer.marks | older.marks
}

fn MarkStore.join_as_lists(
  edit self,
  newer: Marked,
  older: Marked,
  edit tallies: Tallies,
) -> Marks {
  claim if (old self).is_backed_by(old tallies)
      and (old tallies).are_in_use(newer.places)
      and (old tallies).are_in_use(older.places) {
    @leaves_others(tallies, old self, old tallies)
  }

  var places = @places(newer) + @places(older)
  places.sort()
  places.dedup()
  joined = @of_places(places, edit tallies)
  @release(newer.marks, edit tallies)
  @release(older.marks, edit tallies)
  joined
}

fn MarkStore.places(self, row: Marked) -> List<Place> {
  claim every place in result { row.places.has(place) or @uses_of(place) > 0 }

  if row.marks >= first_list { return @lists[row.marks - first_list] }

  var places = List<Place>(), next: ProofOnly<Int> = proof_only(0)
  each_bit(row.marks, edit next, position => places.push(row.places[position]))
  places
}

// Visits the bits that are set, in order. To the caller's invariant, those below `next` are done.
pub inline fn each_bit(bits: u32, edit next: ProofOnly<Int>, visit: fn(Int)) {
  proved require next == 0
  claim every bit in 0..32 { bit < next or not has_bit32(bits, bit) }

  var rest = u64(bits)
  while rest != 0 {
    invariant every bit in 0..64 {
      has_bit(rest, bit) == (next <= bit < 32 and has_bit32(bits, bit))
    }

    visit(first_set_bit(rest))
    next = proof_only(first_set_bit(rest) + 1)
    rest = clear_first_set_bit(rest)
  }
}
