// Pinning and renumbering epochs, and reclaiming the rows that nobody sees.

part of precincts

pub fn Precincts.pin(edit self) -> Epoch {
  claim every tallies: Tallies {
    if (old self).agrees_with(tallies) { @agrees_with(tallies) }
  }

  claim identical(@standings, old @standings) and @history.adds_moment_to(old @history, result)

  @history.pin()
}

pub simd fn Precincts.unpin(edit self, epoch: Epoch, edit tallies: Tallies) {
  proved require @agrees_with(tallies)
  claim @agrees_with(tallies) and tallies.shows_same_as(old tallies)
  claim identical(@standings, old @standings) and @history.removes_moment_from(old @history, epoch)

  unseen = @history.unpin(epoch)
  for i, kept in unseen {
    // These are discarded in order, so none is left at the end.
    invariant @history.unseen == unseen[i..]

    if unseen.get(i + 24) is some(upcoming) {
      @prefetch(upcoming.key)
      @history.prefetch(upcoming.link)
    }

    if unseen.get(i + 16) is some(upcoming) { @prefetch_for_discard(upcoming, 0) }
    if unseen.get(i + 10) is some(upcoming) and upcoming.link == unwritten {
      @prefetch_for_discard(upcoming, 1)
    }

    if unseen.get(i + 5) is some(upcoming) and upcoming.link == unwritten {
      @prefetch_for_discard(upcoming, 2)
    }

    @discard(kept, edit tallies)
  }

  @old_version_count -= unseen.size
}

inline fn Precincts.prefetch_for_discard(self, kept: Kept, steps: Int) {
  if kept.link == unwritten {
    @history.prefetch_down(@newest.slots[@newest.guess(kept.key)].older, steps)
  } else {
    @history.prefetch_neighbors(kept.link)
  }
}

inline fn Precincts.discard(edit self, kept: Kept, edit tallies: Tallies) {
  proved require @history.unseen.first() == kept and @is_backed_by(tallies) and @has_no_lost_rows()
  claim @history.unseen == (old @history.unseen)[1..]
  claim @is_backed_by(tallies) and @has_no_lost_rows() and tallies.shows_same_as(old tallies)
  claim identical(@standings, old @standings) and @summary == old @summary

  @unlink(@newest.position_of(kept.key), kept)
  if @history.versions.get(kept.link) is some(version) { @drop_row(version.value, edit tallies) }
}

inline fn Precincts.unlink(edit self, at: Int, kept: Kept) {
  proved require @history.unseen.first() == kept and @newest.positions.get(kept.key) == at
  claim @history.unseen == (old @history.unseen)[1..]
  claim identical(@standings, old @standings) and @has_rows_of(old self)
  claim if @history.versions.get(kept.link) is some(version) { @owns(version.value) }
  claim every id: ReportId {
    is_held(@history, id)
      == (is_held(old @history, id) and @history.versions.get(kept.link)?.value.report.id() != id)
  }

  @history.discard(edit @newest.slots[at], kept)
}

// Releases a row that nobody can see.
inline fn Precincts.drop_row(edit self, row: Row, edit tallies: Tallies) {
  proved require @is_backed_by(tallies) and @owns(row) and not is_held(@history, row.report.id())
  claim @is_backed_by(tallies) and tallies.shows_same_as(old tallies)
  claim identical(@rows, (old @rows).without(row.report.id()))
  claim @has_versions_of(old self) and @summary == old @summary

  spec before = self
  prove is_whole(row, @ballots, @spill) and @ballots.is_backed_by(tallies)
  @spill.release(row)
  @ballots.release(row.ballot, row.report, edit tallies)
  prove every id: ReportId {
    if @rows.get(id) is some(other) and id != row.report.id() {
      other.report.id() == id
        and is_whole(other, before.ballots, before.spill)
        and is_whole(other, @ballots, @spill)
    }
  }

  @rows = proof_only(@rows.without(row.report.id()))
}

pub fn Precincts.now(self) -> Epoch { @history.now }

pub fn Precincts.renumbered(self, epoch: Epoch) -> Epoch {
  claim result == @history.rank_of(epoch)

  @history.renumbered(epoch)
}

pub fn Precincts.renumber(edit self) {
  proved require @is_tidy()
  claim every tallies: Tallies {
    if (old self).agrees_with(tallies) { @agrees_with(tallies) }
  }

  claim identical(@standings, old @standings) and @history.is_renumbering_of(old @history)

  @history.renumber(edit @newest.slots)
}
