// The moments that have open snapshots, by number, and the value that each one's snapshots share.

data OpenMoment<T: Plain> { snapshots: Int, value: T }

// Most snapshots are of the moment with the highest number. It's kept out of the map, since hashing
// would make opening and closing one a third slower.
pub type Moments<T: Plain> {
  pub readonly highest_number: Int = 0,
  highest: OpenMoment<T>? = none,
  older: Map<Int, OpenMoment<T>> = Map(),
}
  claim every number, moment in @older { number < @highest_number and moment.snapshots > 0 }
  claim if @highest is some(moment) { moment.snapshots > 0 }
  claim every method except [add, find] { @highest_number == old @highest_number }

pub spec fn Moments.get(self, number: Int) -> T? { @find(number)?.value }

pub spec fn Moments.snapshots_of(self, number: Int) -> Int { @find(number)?.snapshots else 0 }

// Each open moment's value, in no particular order.
pub spec fn Moments.values(self) -> [T] {
  older = @older.entry_list().map(entry => entry.value.value)
  if @highest is some(moment) { older + [moment.value] } else { older }
}

pub fn Moments.new() -> Moments<T> {
  claim result.highest_number == 0 and result.values().is_empty()
  claim every number: Int { result.get(number) is none }

  Moments {}
}

// Adds a moment that has one snapshot.
pub inline fn Moments.add(edit self, number: Int, value: T) {
  proved require number >= @highest_number and @get(number) is none
  claim @highest_number == number and identical(@values(), (old self).values() + [value])
  claim every other: Int {
    identical(@get(other), if other == number { some(value) } else { (old self).get(other) })
      and @snapshots_of(other) == (old self).snapshots_of(other) + Int(other == number)
  }

  if @highest is some(moment) { @older[@highest_number] = moment }
  @highest_number = number
  @highest = OpenMoment { snapshots: 1, value }
}

// Counts one more snapshot of a moment and returns its value, or returns none if it isn't open.
pub inline fn Moments.retain(edit self, number: Int) -> T? {
  claim identical(result, @get(number)) and identical(@values(), (old self).values())
  claim if result is none { identical(self, old self) }
  claim every other: Int {
    identical(@get(other), (old self).get(other))
      and @snapshots_of(other)
        == (old self).snapshots_of(other) + Int(other == number and result is not none)
  }

  edit moment = @find(number) else return none
  moment.snapshots += 1
  moment.value
}

// Counts one snapshot fewer. Returns whether it was the last, which removes the moment.
pub inline fn Moments.release(edit self, number: Int) -> Bool {
  claim result == (@get(number) is none)
  claim every other: Int {
    identical(@get(other), if result and other == number { none } else { (old self).get(other) })
      and @snapshots_of(other) == (old self).snapshots_of(other) - Int(other == number)
  }

  claim if result and (old self).get(number) is some(value) {
    is_permutation(@values() + [value], (old self).values())
  } else {
    identical(@values(), (old self).values())
  }

  edit moment = @find(number) else panic("a snapshot's moment is open")
  if moment.snapshots > 1 {
    moment.snapshots -= 1
    return false
  }

  if number == @highest_number { @highest = none } else { _ = @older.swap_remove(number) }
  true
}

pub fn Moments.edit_each(edit self, edited: pure fn(T) -> T) {
  claim every number: Int {
    @snapshots_of(number) == (old self).snapshots_of(number)
      and if (old self).get(number) is some(value) { identical(@get(number), some(edited(value))) }
  }

  claim @values().size == (old self).values().size
  claim every i, value in (old self).values() { identical(@values()[i], edited(value)) }

  if edit @highest is some(moment) { moment.value = edited(moment.value) }
  for _, edit moment in @older { moment.value = edited(moment.value) }
}

inline fn Moments.find(self, number: Int) -> edit OpenMoment<T>? {
  if number < @highest_number { return @older.get(number) }
  if number == @highest_number and edit @highest is some(moment) { moment } else { none }
}

pub proof fn each_value_has_a_number<T: Plain>(moments: Moments<T>) {
  claim every value in moments.values() {
    any number: Int { identical(moments.get(number), some(value)) }
  }

  prove every i, value in moments.values() {
    number = moments.older.entry_list().get(i)?.key else moments.highest_number
    identical(moments.get(number), some(value))
  }
}
