// Hints that start loading a version before it's needed. None of them changes an answer.

part of history

pub inline fn History.prefetch(self, link: Link) {
  // The end of a chain stands in for the first version, so that this needs no branch.
  @versions.prefetch(if link < unwritten { link } else { 0 })
}

// Starts loading the versions that `discard` will change, once `link`'s own has arrived.
pub inline fn History.prefetch_neighbors(self, link: Link) {
  version = @versions.get(link) else return
  @prefetch(version.owner)
  @prefetch(version.older)
}

// Starts loading the version that's some steps down a chain, once those before it have arrived.
pub inline fn History.prefetch_down(self, head: Link, steps: Int) {
  var link = head
  for _ in 0..steps { link = @versions.get(link)?.older else return }
  @prefetch(link)
}
