// Counts the open snapshots of each epoch, for the claims that tie them to the pins.

part of returns

spec fn precinct_readers(views: [View], epoch: Epoch) -> Int {
  views.count(view => view.precincts == epoch)
}

spec fn tally_readers(views: [View], epoch: Epoch) -> Int {
  views.count(view => view.tallies == epoch)
}

proof fn one_reader_leaves(was: [View], now: [View], gone: View) {
  require is_permutation(now + [gone], was)
  claim every epoch: Epoch {
    precinct_readers(now, epoch) == precinct_readers(was, epoch) - Int(gone.precincts == epoch)
  }

  claim every epoch: Epoch {
    tally_readers(now, epoch) == tally_readers(was, epoch) - Int(gone.tallies == epoch)
  }

  claim every view in now {
    precinct_readers(now, view.precincts) > 0 and tally_readers(now, view.tallies) > 0
  }
}
