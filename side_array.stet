// Holds values that have been replaced, as a chain for each key that runs from newer to older.

// A position in the array, or `no_link`. It's a u32 so that a count's hash slot fits in 32 bytes.
pub type Link = u32
pub const no_link: Link = 0xffff_ffff

pub data Version<V: Plain> {
  key: u64,
  born: Int,  // The first epoch that had this value.
  value: V?,  // This is none if the key had no value.
  older: Link,
  newer: Link = no_link,  // At the head of a chain, the newer value is in the hash slot.
}

pub type SideArray<V: Plain> { pub readonly versions: List<Version<V>> = [], free: List<Link> = [] }

pub fn SideArray.new() -> SideArray<V> { SideArray {} }

pub fn SideArray.size(self) -> Int { @versions.size - @free.size }

// Makes a version the new head of the chain that starts at its `older`, and returns its position.
pub inline fn SideArray.add(edit self, version: Version<V>) -> Link {
  link = if @free.pop() is some(reused) {
    @versions[reused] = version
    reused
  } else {
    if @versions.size >= no_link { panic("the side array already has 2^32 - 1 versions") }
    @versions.push(version)
    Link(@versions.size - 1)
  }

  if version.older != no_link { @versions[version.older].newer = link }
  link
}

// Takes a version out of its chain. If it was the head, the caller has to update the hash slot.
pub inline fn SideArray.remove(edit self, link: Link) {
  Version { older, newer, .. } = @versions[link]
  if older != no_link { @versions[older].newer = newer }
  if newer != no_link { @versions[newer].older = older }
  @free.push(link)

  // Starting afresh lets the next versions be written in order. The memory is kept for them.
  if @free.size == @versions.size {
    @free.clear()
    @versions.clear()
  }
}

// Returns what a chain held in an epoch. It has to have a version that's old enough.
pub fn SideArray.value_in(self, head: Link, epoch: Int) -> V? {
  var link = head
  while @versions[link].born > epoch { link = @versions[link].older }
  @versions[link].value
}
