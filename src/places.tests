type Offset = Int where -26 <= it <= -22 or -1 <= it <= 1 or 22 <= it <= 26
type Change = add(Offset) | remove(Offset) | remove_below(Offset) | add_inputs(u8, Offset)

test "a set of places agrees with the built-in Set" (changes: List<Change>) {
  var set = PlaceSet(), model = Set<Int>()
  set.add_inputs(Place.register(3).bit(), none)
  for change in changes {
    match change {
      :add(offset) => {
        set.add_slot(offset)
        model.add(offset)
      }
      :remove(offset) => expect set.remove_slot(offset) == model.swap_remove(offset)
      :remove_below(top) => {
        set.remove_slots_below(top)
        model.retain(offset => offset >= top)
      }
      :add_inputs(slots, top) => {
        set.add_inputs(u64(slots) << 16, top)
        each_bit(slots, offset => _ = model.add(top + offset))
      }
    }
  }

  var merged = PlaceSet()
  expect merged.add_all(set) and not merged.add_all(set)
  expect merged.remove_register(3) and not merged.remove_register(4)
  for offset in -30..50 { expect merged.has_slot(offset) == model.has(offset) }
}
