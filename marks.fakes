// Checks that each list is either one of these Marks or free. Returns the uses that they make of
// places.
pub fn audit_marks(store: MarkStore, owned: [Marks]) -> List<Place> {
  (bits, lists) =
    (owned.filter(marks => marks < first_list), owned.filter(marks => marks >= first_list))
  expect (lists + store.free).sorted()
    == List.filled_by(store.lists.size, at => first_list + Marks(at))

  places = store.lists.flat_map(list => list)
  expect store.size == bits.sum(marks => marks.count_ones()) + places.size
  places
}
