// The side array, which holds a table's replaced values for as long as a pinned epoch sees them.
//
// A key's newest version is in the table's own slot, and heads a chain that runs from newer to
// older. A write moves the old version here only if a pin sees it, and the newest such pin then
// keeps it. When that pin goes, the version passes to the pin before if that one sees it too, and
// is discarded otherwise. No later pin can need it, since a new pin sees only the newest values.

part pins

// Both are u32s so that a precinct's version fits in one cache line. See `renumber`.
pub type Epoch = u32
pub type Link = u32

// A chain ends in one of these two. `unwritten` stands for the time before the key had a value,
// and is kept and discarded like any other version, though it takes no room.
pub const no_link: Link = 0xffff_ffff
pub const unwritten: Link = 0xffff_fffe

pub data Version<V: Plain> {
  // In a slot this is the key. In the side array it's the link to the next newer version, or
  // `no_link` if that one is in the slot.
  owner: u32,
  born: Epoch,  // The first epoch that had this value.
  older: Link,
  written: u32 = 0,  // The table's own note of what has changed since the next older version.
  value: V,
}

pub type History<V: Plain> {
  pub readonly versions: List<Version<V>> = [],
  free: List<Link> = [],
  pins: List<Pin> = [],         // Oldest first.
  pub readonly now: Epoch = 0,  // The epoch that writes belong to, which is later than every pin.
}

pub fn History.new() -> History<V> { History {} }

pub fn History.has_pins(self) -> Bool { not @pins.is_empty() }

// Returns the version that a pinned epoch sees, or none if the key had no value yet.
pub inline fn History.seen(self, slot: Version<V>, epoch: Epoch) -> read Version<V>? {
  if slot.born <= epoch { return slot }

  var link = slot.older
  while link != unwritten {
    if @versions[link].born <= epoch { return @versions[link] }
    link = @versions[link].older
  }

  none
}

// Returns what goes in the slot of a key that's new.
pub inline fn History.first_version(edit self, key: u32, value: V, written: u32 = 0) -> Version<V> {
  if edit @pins.last() is some(pin) { pin.keep(Kept { key, born: 0, link: unwritten }) }
  older = if @has_pins() { unwritten } else { no_link }
  Version { owner: key, born: @now, older, written, value }
}

// Call this before changing a slot's value. It returns whether a copy was kept for a pin.
pub inline fn History.prepare_write(edit self, edit slot: Version<V>) -> Bool {
  is_seen = @pins.last() is some(pin) and pin.epoch >= slot.born
  if is_seen {
    link = @store(slot)
    @pins[@pins.size - 1].keep(Kept { key: slot.owner, born: slot.born, link })
    slot.older = link
  }

  slot.born = @now
  is_seen
}

inline fn History.store(edit self, slot: Version<V>) -> Link {
  link = if @free.pop() is some(reused) {
    @versions[reused] = slot
    reused
  } else {
    if @versions.size >= unwritten { panic("the side array already has 2^32 - 2 versions") }
    @versions.push(slot)
    Link(@versions.size - 1)
  }

  // A store that misses the cache holds up all those after it, so a later call's room loads now.
  @versions.prefetch(
    if @free.get(@free.size - 4) is some(next) { next } else { @versions.size + 3 }
  )
  @versions[link].owner = no_link
  if slot.older < unwritten { @versions[slot.older].owner = link }
  link
}

// Returns an epoch that has the present values, and keeps them until `unpin` is called with it.
pub fn History.pin(edit self) -> Epoch {
  // Any write since the newest pin would have given it a version to keep.
  if edit @pins.last() is some(pin) and pin.latest.is_empty() {
    pin.readers += 1
    return pin.epoch
  }

  epoch = @now
  @now += 1
  @pins.push(Pin { epoch })
  epoch
}

// Ends one call of `pin`. Returns the versions that nobody can see any more, which the caller has
// to `discard`.
pub fn History.unpin(edit self, epoch: Epoch) -> List<Kept> {
  at = @position_of_pin(epoch)
  @pins[at].readers -= 1
  if @pins[at].readers > 0 { return [] }

  pin = @pins.remove(at)
  if at > 0 { return pin.pass_on(edit @pins[at - 1]) }

  var unseen = List<Kept>()
  pin.list_born_by(epoch, edit unseen)
  unseen
}

// Takes a version out of its chain, and returns the link to the next newer one, or `no_link` if
// that's the slot. The discarded version can still be read until the next write.
pub inline fn History.discard(edit self, edit slot: Version<V>, link: Link) -> Link {
  var newer = no_link, older = no_link
  if link == unwritten {
    // This walk happens at most once for each key.
    var next = slot.older
    while next != unwritten { (newer, next) = (next, @versions[next].older) }
  } else {
    (newer, older) = (@versions[link].owner, @versions[link].older)
    if older < unwritten { @versions[older].owner = newer }
    @free.push(link)
  }

  if newer == no_link { slot.older = older } else { @versions[newer].older = older }
  newer
}

// Starts loading the versions that `discard` will change, once `link`'s own has arrived.
pub inline fn History.prefetch_neighbors(self, link: Link) {
  version = @versions.get(link) else return
  @prefetch(version.owner)
  @prefetch(version.older)
}

// Starts loading the version that's some steps down a chain, once those before it have arrived.
pub inline fn History.prefetch_down(self, head: Link, steps: Int) {
  var link = head
  for _ in 0..steps { link = @versions.get(link)?.older else return }
  @prefetch(link)
}

pub inline fn History.prefetch(self, link: Link) {
  // The end of a chain stands in for the first version, so that this needs no branch.
  @versions.prefetch(if link < unwritten { link } else { 0 })
}

// This is all that a table can change about a version in the side array.
pub inline fn History.set_written(edit self, link: Link, written: u32) {
  @versions[link].written = written
}

// Returns what the earlier of two pinned epochs sees of each key that was written between them.
// Each such version is kept by exactly one pin from that epoch up to the later one.
pub fn History.replaced_between(self, earlier: Epoch, later: Epoch) -> List<Kept> {
  var replaced = List<Kept>()
  for pin in @pins[@position_of_pin(earlier)..@position_of_pin(later)] {
    pin.list_born_by(earlier, edit replaced)
  }

  replaced
}

// Returns what an epoch becomes in `renumber`.
pub fn History.renumbered(self, epoch: Epoch) -> Epoch { count_older(@pins, epoch) }

// Numbers the pins from 0 again, which has to be done before `now` outgrows an Epoch.
pub fn History.renumber(edit self, edit slots: [Version<V>]) {
  renumber_versions(edit slots, @pins)
  renumber_versions(edit @versions, @pins)
  @pins = @pins.map(pin => pin.renumbered(@pins))
  @now = Epoch(@pins.size)
}

fn renumber_versions<V: Plain>(edit versions: [Version<V>], pins: [Pin]) {
  claim if are_in_order(pins) {
    every i, before in old versions {
      identical(versions[i], Version { ..before, born: rank(pins, before.born) })
    }
  }

  for edit version in versions { version.born = count_older(pins, version.born) }
}

fn History.position_of_pin(self, epoch: Epoch) -> Int {
  at = count_older(@pins, epoch)
  if @pins.get(at)?.epoch != epoch { panic("the epoch isn't pinned") }
  at
}
