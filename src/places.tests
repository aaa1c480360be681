type Offset = Int where -3 <= it <= 1 or 44 <= it <= 48
type Change = add(Offset) | remove(Offset) | remove_below(Offset)

test "a set of places agrees with the built-in Set" (changes: List<Change>) {
  var set = PlaceSet(), model = Set<Int>()
  set.add(:register(3))
  for change in changes {
    match change {
      :add(offset) => expect set.add(:slot(offset)) == model.add(offset)
      :remove(offset) => expect set.remove(:slot(offset)) == model.swap_remove(offset)
      :remove_below(top) => {
        set.remove_slots_below(top)
        model.retain(offset => offset >= top)
      }
    }
  }

  var merged = PlaceSet()
  expect merged.add_all(set) and not merged.add_all(set)
  expect merged.has(:register(3)) and not merged.has(:register(4))
  for offset in -4..50 { expect merged.has(:slot(offset)) == model.has(offset) }
}
