// Pinning and renumbering epochs, and reclaiming the rows that nobody sees.

part of precincts

pub fn Precincts.pin(edit self) -> Epoch {
  claim every tallies: Tallies {
    if (old self).agrees_with(tallies) { @agrees_with(tallies) }
  }

  claim identical(@standings, old @standings) and @history.adds_moment_to(old @history, result)

  @history.pin()
}

pub simd fn Precincts.unpin(edit self, epoch: Epoch, edit tallies: Tallies) {
  proved require @agrees_with(tallies)
  claim @agrees_with(tallies) and tallies.shows_same_as(old tallies)
  claim identical(@standings, old @standings) and @history.removes_moment_from(old @history, epoch)

  unseen = @history.unpin(epoch)
  for i, kept in unseen {
    // These are discarded in order, so none is left at the end.
    invariant @history.unseen == unseen[i..]

    @prefetch_for_discards(unseen, i)
    @discard(kept, edit tallies)
  }

  @old_version_count -= unseen.size
}

// A discard follows links, and each can only be read once the load before it has arrived. So the
// loads start in stages, this many discards ahead. The exact numbers only affect speed. What
// matters is that the five or more discards between two stages give a cache miss time to finish.
const slot_lookahead = 24
const first_link_lookahead = 16
const second_link_lookahead = 10
const third_link_lookahead = 5

// Starts loading what the discards after this one will need. Most need a slot, a version and its
// two neighbors. But "no report yet" is at the end of its chain, so discarding it walks down from
// the slot.
inline fn Precincts.prefetch_for_discards(self, unseen: [Kept], at: Int) {
  if unseen.get(at + slot_lookahead) is some(kept) {
    @prefetch(kept.key)
    @history.prefetch(kept.link)
  }

  if unseen.get(at + first_link_lookahead) is some(kept) {
    if kept.link == unwritten {
      @prefetch_down(kept.key, 0)
    } else {
      @history.prefetch_neighbors(kept.link)
    }
  }

  if unseen.get(at + second_link_lookahead) is some(kept) and kept.link == unwritten {
    @prefetch_down(kept.key, 1)
  }

  if unseen.get(at + third_link_lookahead) is some(kept) and kept.link == unwritten {
    @prefetch_down(kept.key, 2)
  }
}

inline fn Precincts.prefetch_down(self, key: u32, steps: Int) {
  @history.prefetch_down(@newest.slots[@newest.guess(key)].older, steps)
}

inline fn Precincts.discard(edit self, kept: Kept, edit tallies: Tallies) {
  proved require @history.unseen.first() == kept and @is_backed_by(tallies) and @has_no_lost_rows()
  claim @history.unseen == (old @history.unseen)[1..]
  claim @is_backed_by(tallies) and @has_no_lost_rows() and tallies.shows_same_as(old tallies)
  claim identical(@standings, old @standings) and @summary == old @summary

  @unlink(@newest.position_of(kept.key), kept)
  if @history.versions.get(kept.link) is some(version) { @drop_row(version.value, edit tallies) }
}

inline fn Precincts.unlink(edit self, at: Int, kept: Kept) {
  proved require @history.unseen.first() == kept and @newest.positions.get(kept.key) == at
  claim @history.unseen == (old @history.unseen)[1..]
  claim identical(@standings, old @standings) and @has_rows_of(old self)
  claim if @history.versions.get(kept.link) is some(version) { @owns(version.value) }
  claim every id: ReportId {
    is_held(@history, id)
      == (is_held(old @history, id) and @history.versions.get(kept.link)?.value.report.id() != id)
  }

  @history.discard(edit @newest.slots[at], kept)
}

// Releases a row that nobody can see.
inline fn Precincts.drop_row(edit self, row: Row, edit tallies: Tallies) {
  proved require @is_backed_by(tallies) and @owns(row) and not is_held(@history, row.report.id())
  claim @is_backed_by(tallies) and tallies.shows_same_as(old tallies)
  claim identical(@rows, (old @rows).without(row.report.id()))
  claim @has_versions_of(old self) and @summary == old @summary

  spec before = self
  prove is_whole(row, @ballots, @spill) and @ballots.is_backed_by(tallies)
  @spill.release(row)
  @ballots.release(row.ballot, row.report, edit tallies)
  prove every id: ReportId {
    if @rows.get(id) is some(other) and id != row.report.id() {
      other.report.id() == id
        and is_whole(other, before.ballots, before.spill)
        and is_whole(other, @ballots, @spill)
    }
  }

  @rows = proof_only(@rows.without(row.report.id()))
}

pub fn Precincts.now(self) -> Epoch { @history.now }

pub fn Precincts.renumbered(self, epoch: Epoch) -> Epoch {
  claim result == @history.rank_of(epoch)

  @history.renumbered(epoch)
}

pub fn Precincts.renumber(edit self) {
  proved require @is_tidy()
  claim every tallies: Tallies {
    if (old self).agrees_with(tallies) { @agrees_with(tallies) }
  }

  claim identical(@standings, old @standings) and @history.is_renumbering_of(old @history)

  @history.renumber(edit @newest.slots)
}
