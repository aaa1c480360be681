import ./places { Place }

type Offset = Int where -46 <= it < 46

test "a table gives back what was last set, whether or not it fits in four bytes" (
  offsets: List<Offset>,
) {
  var table = PlacesTable<2>(3)
  for offset in offsets {
    places = Places.of(Place.slot(offset)).union(Places.of(:register(14)))
    table.set(1, 1, places)
    expect table.get(1, 1) == places and table.gathered([1], 1).get(0) == places
  }

  expect table.get(0, 1).is_empty() and table.get(1, 0).is_empty() and table.get(2).is_empty()
}
