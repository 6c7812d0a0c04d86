// A pin stands for the open moments that see one epoch, and lists the versions that it's the newest
// to see.

part of history

// What a pin knows about a version that it keeps, so that it can be passed on without being loaded.
pub data Kept { key: u32, born: Epoch, link: Link }

// A pin that stays for long collects a great many versions. One list of them would have up to half
// of its room unused, and leave a hole in the heap each time that it grew.
const chunk_size = 1024

// A merge takes a version out of the middle of a pin, and a search for it would be slow. So
// `positions` says where each link is in its pin. To spare a table that never merges, only `forget`
// fills it in, and it's only right for the first `noted` versions of each pin.
type Pins {
  list: List<Pin> = [],       // Oldest first.
  positions: List<u32> = [],  // By link.
}

type Pin {
  epoch: Epoch,
  noted: u32 = 0,  // How many of its versions are in `positions`.
  moment_count: Int = 1,
  full_chunks: List<List<Kept>> = [],
  latest: List<Kept> = [],
  kept: ProofOnly<List<Kept>> = proof_only([]),
}
  claim @kept == @full_chunks.flat_map(chunk => chunk) + @latest
  claim @kept.is_empty() == @latest.is_empty()
  claim every chunk in @full_chunks { chunk.size == chunk_size }

// A version's keeper is the last pin before the epoch in which it was replaced.
fn Pins.position_of_keeper(self, replaced: Epoch) -> Int { Int(count_older(@list, replaced)) - 1 }

// Has a version's keeper list it with another birth.
inline fn Pins.redate(edit self, version: Kept, replaced: Epoch, born: Epoch) {
  edit pin = @list[@position_of_keeper(replaced)]
  pin.forget(version, edit @positions)
  pin.keep(Kept { ..version, born })
}

inline fn Pins.forget(edit self, version: Kept, replaced: Epoch) {
  @list[@position_of_keeper(replaced)].forget(version, edit @positions)
}

inline fn Pin.keep(edit self, version: Kept) {
  claim @kept == old @kept + [version]
    and @epoch == old @epoch
    and @moment_count == old @moment_count

  if @latest.size == chunk_size {
    @full_chunks.push(@latest.take())
    @latest.reserve_exact(chunk_size)
  }

  @latest.push(version)
  @kept = proof_only(@kept + [version])
}

// Takes out a version, and fills its gap with the last one. It first notes the positions of those
// that have been added since the last call.
fn Pin.forget(edit self, version: Kept, edit positions: List<u32>) {
  claim @epoch == old @epoch and @moment_count == old @moment_count
  claim every kept: Kept {
    @kept.count_of(kept) == (old @kept).count_of(kept) - Int(kept == version)
  }

  last = @pop()
  size = u32(@full_chunks.size * chunk_size + @latest.size)
  for at in @noted..size { note_position(edit positions, @kept_at_position(at), at) }
  @noted = size
  if last == version { return }

  at = positions[version.link]
  if @replace_at_position(at, last) != version {
    panic("the pin keeps the version at its noted position")
  }

  note_position(edit positions, last, at)
}

fn note_position(edit positions: List<u32>, version: Kept, at: u32) {
  if version.link == unwritten { return }

  positions.grow_to(Int(version.link) + 1, 0)
  positions[version.link] = at
}

fn Pin.kept_at_position(self, at: Int) -> Kept {
  if @full_chunks.get(at / chunk_size) is some(chunk) { return chunk[at % chunk_size] }
  @latest[at % chunk_size]
}

// Returns the version that was there.
fn Pin.replace_at_position(edit self, at: u32, version: Kept) -> Kept {
  claim @epoch == old @epoch and @moment_count == old @moment_count
  claim every kept: Kept {
    @kept.count_of(kept) + Int(kept == result) == (old @kept).count_of(kept) + Int(kept == version)
  }

  number = at / chunk_size
  edit chunk = if number < @full_chunks.size { @full_chunks[number] } else { @latest }
  replaced = replace(edit chunk[at % chunk_size], version)
  @kept = proof_only(@full_chunks.flat_map(full => full) + @latest)
  proof if number < @full_chunks.size { one_chunk_changes(old @full_chunks, @full_chunks, number) }
  replaced
}

fn Pin.pop(edit self) -> Kept {
  claim @kept + [result] == old @kept
    and @epoch == old @epoch
    and @moment_count == old @moment_count

  last = pop_and_shrink(edit @latest) else panic("the pin keeps a version")
  if @latest.is_empty() { @latest = pop_and_shrink(edit @full_chunks) else [] }
  @kept = proof_only(@kept[..@kept.size - 1])
  last
}

// Room that each pin's lists no longer need would add up, over many open moments.
fn pop_and_shrink<T: Owned>(edit items: List<T>) -> T? {
  last = items.pop()
  if items.is_empty() or items.size.is_power_of_two() { items.shrink_to_fit() }
  last
}

// `visited` is how the caller's invariant says which versions are done.
inline fn Pin.each_kept(self, edit visited: ProofOnly<List<Kept>>, visit: fn(Kept)) {
  proved require visited.is_empty()
  claim visited == @kept

  for number, chunk in @full_chunks {
    invariant visited == @full_chunks[..number].flat_map(full => full)

    for i, version in chunk {
      invariant visited == @full_chunks[..number].flat_map(full => full) + chunk[..i]

      visit(version)
      visited = proof_only(visited + [version])
    }
  }

  for i, version in @latest {
    invariant visited == @full_chunks.flat_map(full => full) + @latest[..i]

    visit(version)
    visited = proof_only(visited + [version])
  }
}

// Gives the pin before this one the versions that it sees too, and returns the rest.
inline fn Pin.pass_on(self, edit heir: Pin) -> List<Kept> {
  claim heir.epoch == old heir.epoch and heir.moment_count == old heir.moment_count
  claim heir.kept.size >= old heir.kept.size
  claim every kept: Kept {
    heir.kept.count_of(kept)
      == (old heir.kept).count_of(kept)
        + if kept.born <= heir.epoch { @kept.count_of(kept) } else { 0 }
  }

  claim every kept: Kept {
    result.count_of(kept) == if kept.born <= heir.epoch { 0 } else { @kept.count_of(kept) }
  }

  spec before = heir
  var unseen = List<Kept>(), visited: ProofOnly<List<Kept>> = proof_only([])
  @each_kept(edit visited, version => {
    invariant heir.epoch == before.epoch and heir.moment_count == before.moment_count
    invariant heir.kept == before.kept + visited.filter(kept => kept.born <= before.epoch)
    invariant unseen == visited.filter(kept => kept.born > before.epoch)

    if version.born <= heir.epoch { heir.keep(version) } else { unseen.push(version) }
  })

  unseen
}

// Adds the versions that were already there in an epoch.
inline fn Pin.list_born_by(self, epoch: Epoch, edit found: List<Kept>) {
  claim every kept: Kept {
    found.count_of(kept)
      == (old found).count_of(kept) + if kept.born <= epoch { @kept.count_of(kept) } else { 0 }
  }

  spec before = found
  var visited: ProofOnly<List<Kept>> = proof_only([])
  @each_kept(edit visited, version => {
    invariant found == before + visited.filter(kept => kept.born <= epoch)

    if version.born <= epoch { found.push(version) }
  })
}

// Returns those of the removed pin's versions that the pin before it doesn't see.
inline fn remove_and_pass_on(edit pins: List<Pin>, at: Int) -> List<Kept> {
  spec before = old pins

  proved require 0 <= at < pins.size
  claim pins.size == before.size - 1
  claim every i, pin in pins {
    i == at - 1 or identical(pin, before[if i < at { i } else { i + 1 }])
  }

  claim every i, was in before {
    i == at or pins[if i < at { i } else { i - 1 }].epoch == was.epoch
  }

  claim if at > 0 {
    pins[at - 1].moment_count == before[at - 1].moment_count
      and pins[at - 1].kept.size >= before[at - 1].kept.size
  }

  claim every kept: Kept {
    is_passed_on = at > 0 and kept.born <= before[at - 1].epoch
    count = before[at].kept.count_of(kept)
    result.count_of(kept) == (if is_passed_on { 0 } else { count })
      and (at == 0
        or pins[at - 1].kept.count_of(kept)
          == before[at - 1].kept.count_of(kept) + (if is_passed_on { count } else { 0 }))
  }

  // A snapshot that closes before the next write leaves nothing to pass on.
  if at == pins.size - 1 and pins[at].latest.is_empty() {
    pins.truncate(at)
    return []
  }

  gone = pins.remove(at)
  if at > 0 { return gone.pass_on(edit pins[at - 1]) }

  var unseen = List<Kept>()
  gone.list_born_by(Epoch.max_value(), edit unseen)
  unseen
}

spec fn are_in_order(pins: [Pin]) -> Bool {
  pins.size <= Epoch.max_value() and every j in 0..pins.size {
    every i in 0..j { pins[i].epoch < pins[j].epoch }
  }
}

// The number of pins that are older than an epoch.
spec fn rank(pins: [Pin], epoch: Epoch) -> Epoch {
  opaque

  claim result <= pins.size
  claim if are_in_order(pins) {
    every i in 0..pins.size { (pins[i].epoch < epoch) == (i < result) }
  }

  Epoch(min(pins.find_where(pin => pin.epoch >= epoch) else pins.size, Epoch.max_value()))
}

fn count_older(pins: [Pin], epoch: Epoch) -> Epoch {
  claim if are_in_order(pins) { result == rank(pins, epoch) }

  Epoch(pins.partition_point(pin => pin.epoch < epoch))
}

// Returns the pin as it is once each epoch is replaced by its rank.
fn Pin.renumbered(self, pins: [Pin]) -> Pin {
  claim result.moment_count == @moment_count
  claim if are_in_order(pins) {
    result.epoch == rank(pins, @epoch)
      and result.kept == @kept.map(kept => Kept { ..kept, born: rank(pins, kept.born) })
  }

  epoch = count_older(pins, @epoch)
  var pin = Pin { epoch, moment_count: @moment_count }
  var visited: ProofOnly<List<Kept>> = proof_only([])
  @each_kept(edit visited, version => {
    invariant if are_in_order(pins) {
      pin.kept == visited.map(kept => Kept { ..kept, born: rank(pins, kept.born) })
    }

    pin.keep(Kept { ..version, born: count_older(pins, version.born) })
  })

  pin
}
