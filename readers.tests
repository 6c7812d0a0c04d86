test "closing a snapshot again doesn't close the one that took its place" {
  var readers = Readers<Int>.new(1)
  first = readers.open(0, 10)
  expect readers.close(first) == 10
  second = readers.open(1, 20)
  expect readers.close(first) fails NotOpen {}
  expect readers.get(first) is none and readers.get(second) == 20 and readers.size() == 1
}

test "another table's snapshot is refused" {
  var mine = Readers<Int>.new(1), theirs = Readers<Int>.new(2)
  own = mine.open(0, 10)
  foreign = theirs.open(0, 20)
  expect mine.close(foreign) fails NotOpen {}
  expect mine.get(foreign) is none and mine.get(own) == 10
}

test "a moment can be joined until its last snapshot closes, which returns their value" {
  var readers = Readers<Int>.new(1)
  first = readers.open(3, 10)
  if each(false, true) { _ = readers.open(5, 20) }
  readers.edit_each(value => value + 1)
  second = readers.join(3) else panic("the moment is open")
  expect readers.join(each(2, 4, 6)) is none

  expect readers.close(first) is none
  expect readers.get(second) == 11 and readers.moment_of(second) == 3
  expect readers.close(second) == 11
  expect readers.join(3) is none
}
