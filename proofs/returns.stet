// Ties the open snapshots to the pins of their epochs, and to the areas that those see.

part of returns

// Each open moment has one view, so these count the moments that see an epoch of each history.
spec fn precinct_moments(views: [View], epoch: Epoch) -> Int {
  views.count(view => view.precincts == epoch)
}

spec fn tally_moments(views: [View], epoch: Epoch) -> Int {
  views.count(view => view.tallies == epoch)
}

spec fn atlas_moments(views: [View], epoch: Epoch) -> Int {
  views.count(view => view.atlas == epoch)
}

proof fn one_moment_closes(was: [View], now: [View], gone: View) {
  require is_permutation(now + [gone], was)
  claim every epoch: Epoch {
    precinct_moments(now, epoch) == precinct_moments(was, epoch) - Int(gone.precincts == epoch)
  }

  claim every epoch: Epoch {
    tally_moments(now, epoch) == tally_moments(was, epoch) - Int(gone.tallies == epoch)
  }

  claim every epoch: Epoch {
    atlas_moments(now, epoch) == atlas_moments(was, epoch) - Int(gone.atlas == epoch)
  }

  claim every view in now { atlas_moments(now, view.atlas) > 0 }
  claim every view in now {
    precinct_moments(now, view.precincts) > 0 and tally_moments(now, view.tallies) > 0
  }
}

proof fn renumbering_keeps_atlas_moments(before: Atlas, after: Atlas, was: [View], now: [View]) {
  require after.history.is_renumbering_of(before.history)
  require every epoch: Epoch {
    epoch == blank_epoch or before.history.moment_count(epoch) == atlas_moments(was, epoch)
  }

  require now.size == was.size,
    every i, view in was {
      before.history.is_pinned(view.atlas) and now[i].atlas == before.history.rank_of(view.atlas)
    }

  claim every at: Epoch {
    at == blank_epoch or after.history.moment_count(at) == atlas_moments(now, at)
  } by {
    prove every i, view in was {
      (now[i].atlas == at) == (before.history.epoch_of_rank(at) == view.atlas)
    }
  }
}

proof fn views_keep_their_areas(was: Atlas, now: Atlas, views: [View]) {
  require now.shows_like_areas(was)
  require every view in views {
    was.shows(view.atlas, view.borders, view.standings) and now.history.is_pinned(view.atlas)
  }

  claim every view in views { now.shows(view.atlas, view.borders, view.standings) } by {
    same_areas_show_the_same(was, now, view.atlas, view.borders, view.standings)
  }
}

proof fn view_has_its_areas(results: Results, snapshot: Snapshot) {
  claim every id: AreaId {
    if results.readers.get(snapshot) is some(view) {
      seen = results.atlas.area_in(view.atlas, id)
      list_of(seen) == view.borders.lists.get(id)
        and if seen is some(area) { area.summary.area == id and area.is_sum_of(view.standings) }
    }
  } by {
    if results.readers.get(snapshot) is some(view)
        and results.atlas.area_in(view.atlas, id) is some(area) {
      area_has_the_totals(area, view.standings)
    }
  }
}

proof fn changed_areas_have_other_figures(
  results: Results,
  id: AreaId,
  from: Snapshot,
  to: Snapshot,
) {
  claim if results.readers.get(from) is some(a) and results.readers.get(to) is some(b) {
    (before, after) = (results.atlas.area_in(a.atlas, id), results.atlas.area_in(b.atlas, id))
    figures_match(before, after) != results.has_area_changed(id, from, to)
      and figures_match(after, before) == figures_match(before, after)
  }

  if results.readers.get(from) is some(a)
      and results.readers.get(to) is some(b)
      and results.atlas.area_in(a.atlas, id) is some(before)
      and results.atlas.area_in(b.atlas, id) is some(after) {
    sums_decide_figures(before, after, a.standings, b.standings)
  }
}
