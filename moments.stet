// The moments that have open snapshots, by number, and the value that each one's snapshots share.

data OpenMoment<T: Plain> { snapshots: Int, value: T }

// Most snapshots are of the moment that was added last. It's kept out of the map, since hashing
// would make opening and closing one a third slower.
pub type Moments<T: Plain> {
  newest_number: Int = 0,
  newest: OpenMoment<T>? = none,
  older: Map<Int, OpenMoment<T>> = Map(),
}

pub fn Moments.new() -> Moments<T> { Moments {} }

// Adds a moment that has one snapshot. No later moment may have been added.
pub inline fn Moments.add(edit self, number: Int, value: T) {
  if @newest is some(moment) { @older[@newest_number] = moment }
  @newest_number = number
  @newest = OpenMoment { snapshots: 1, value }
}

// Counts one more snapshot of a moment and returns its value, or returns none if it isn't open.
pub inline fn Moments.retain(edit self, number: Int) -> T? {
  edit moment = @find(number) else return none
  moment.snapshots += 1
  moment.value
}

// Counts one snapshot fewer. Returns whether it was the last, which removes the moment.
pub inline fn Moments.release(edit self, number: Int) -> Bool {
  edit moment = @find(number) else panic("a snapshot's moment is open")
  if moment.snapshots > 1 {
    moment.snapshots -= 1
    return false
  }

  if number == @newest_number { @newest = none } else { _ = @older.swap_remove(number) }
  true
}

pub fn Moments.edit_each(edit self, edited: pure fn(T) -> T) {
  if edit @newest is some(moment) { moment.value = edited(moment.value) }
  for _, edit moment in @older { moment.value = edited(moment.value) }
}

inline fn Moments.find(self, number: Int) -> edit OpenMoment<T>? {
  if number < @newest_number { return @older.get(number) }
  if number == @newest_number and edit @newest is some(moment) { moment } else { none }
}

// Each open moment's value, in no particular order.
pub spec fn Moments.values(self) -> [T] {
  older = @older.entry_list().map(entry => entry.value.value)
  if @newest is some(moment) { older + [moment.value] } else { older }
}
