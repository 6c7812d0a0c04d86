// Making a report's row, and putting that in its precinct's slot.

part of precincts

inline fn Precincts.make_row(edit self, report: Report, edit tallies: Tallies) -> Row {
  proved require @is_backed_by(tallies) and @rows.get(report.id()) is none
  claim @has_made(result, report, old self)
  claim @is_backed_by(tallies) and tallies.shows_same_as(old tallies)

  var row = @spill.pack(report, @ballots.acquire(report, edit tallies))
  row.places = proof_only(@ballots.places_of(row.ballot))
  @rows = proof_only(@rows.with_entry(report.id(), row))
  row
}

// The two have the same candidates, so this needn't look for a ballot.
inline fn Precincts.make_row_like(edit self, model: Row, report: Report) -> Row {
  proved require @owns(model) and model.report.candidates() == report.candidates()
  proved require @rows.get(report.id()) is none
  claim @has_made(result, report, old self)
  claim every tallies: Tallies {
    if (old self).is_backed_by(tallies) { @is_backed_by(tallies) }
  }

  prove @ballots.is_valid() and @ballots.holds(model.ballot, model.report)
  prove not @ballots.is_used_by(report.id())
  proof ballot_is_in_use(@ballots, model.ballot, model.report)
  @ballots.retain(model.ballot, proof_only(report))
  var row = @spill.pack(report, model.ballot)
  row.places = proof_only(@ballots.places_of(row.ballot))
  @rows = proof_only(@rows.with_entry(report.id(), row))
  row
}

inline fn Precincts.insert(edit self, key: u32, row: Row) {
  proved require @standings.report(row.report.precinct) is none and @owns(row)
  proved require key == u32(row.report.precinct)
  claim identical(@standings, (old @standings).with_row(row)) and @has_rows_of(old self)
  claim every id: ReportId {
    is_held(@history, id) == (id == row.report.id() or is_held(old @history, id))
  }

  if @newest.is_full() { @grow() }
  prove @newest.slot_of(key) is none
  prove every other: u32 {
    times_listed(@order.entries(), other) == Int(@newest.positions.get(other) is not none)
  }

  at = @newest.insert(@history.first_version(key, row))
  @order.toggle(order_entry(key, at))
  @standings = proof_only(@standings.with_row(row))
}

// Returns whether the row that was in the slot has been kept for a pin.
inline fn Precincts.overwrite(edit self, at: Int, row: Row) -> Bool {
  spec replaced = (old @standings).report(row.report.precinct) else row.report

  proved require @newest.positions.get(u32(row.report.precinct)) == at and @owns(row)
  proved require replaced.revision < row.report.revision
  claim identical(@standings, (old @standings).with_row(row)) and @has_rows_of(old self)
  claim every id: ReportId {
    is_held(@history, id)
      == if id == replaced.id() {
        result
      } else {
        id == row.report.id() or is_held(old @history, id)
      }
  }

  prove @newest.slot_of(u32(row.report.precinct)) is not none
  edit slot = @newest.slots[at]
  is_kept = @history.prepare_write(edit slot)
  slot.value = row
  @history.finish_write(slot)
  prove if is_kept {
    @history.stored_at(slot.older) is some((_, kept)) and kept.report.id() == replaced.id()
  }

  @standings = proof_only(@standings.with_row(row))
  is_kept
}

simd fn Precincts.grow(edit self) {
  proved require @newest.is_full()
  claim not @newest.is_full()
  claim identical(self, Precincts { ..old self, newest: @newest, order: @order })
  claim every key: u32 { identical(@newest.slot_of(key), (old @newest).slot_of(key)) }

  @newest.grow()
  update_positions(edit @order, @newest)
}

inline fn update_positions(edit order: OrderedIds, table: FlatTable<Row>) {
  spec before = (old order).entries()

  proved require table.is_valid() and order.is_valid() and has_no_key_twice(before)
  claim order.is_valid() and every key: u32 {
    times_listed(order.entries(), key) == times_listed(before, key)
  }

  claim every entry in order.entries() {
    table.positions.get(high_half(entry)) == Int(low_half(entry))
  }

  for at in 0..order.entry_count() {
    invariant every i, entry in order.entries() {
      i >= at or table.positions.get(high_half(entry)) == Int(low_half(entry))
    }

    spec was = order.entries()
    key = high_half(order.entry_at(at))
    order.replace_entry(at, order_entry(key, table.position_of(key)))
    proof keys_decide_order(was, order.entries())
  }
}

fn order_entry(key: u32, position: Int) -> u64 {
  claim high_half(result) == key and low_half(result) == position

  pair(key, u32(position))
}
