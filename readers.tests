test "closing a snapshot again doesn't close the one that took its place" {
  var readers = Readers<Int>.new(1)
  first = readers.open(10)
  expect readers.close(first) == 10
  second = readers.open(20)
  expect readers.close(first) fails NotOpen {}
  expect readers.get(first) is none and readers.get(second) == 20 and readers.size() == 1
}

test "another table's snapshot is refused" {
  var mine = Readers<Int>.new(1), theirs = Readers<Int>.new(2)
  own = mine.open(10)
  foreign = theirs.open(20)
  expect mine.close(foreign) fails NotOpen {}
  expect mine.get(foreign) is none and mine.get(own) == 10
}
