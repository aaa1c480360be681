import ./places { Place }
import ./value { original, stack_address }

const r4 = original(:register(4))

fn frame_with(writes: [(Place, Value)]) -> Frame<1> {
  var made = Frame<1> {}
  for (place, value) in writes {
    match place {
      :register(number) => made.state.registers[number] = value
      :slot(offset) => made.put(Slot { offset: i32(offset), value })
    }
  }

  made
}

fn Frame.get(self, place: Place) -> Value {
  if place is :slot(offset) { @slot(offset) } else { @state.get(place) }
}

test "on entry, the registers and the caller's slots hold their own values" {
  place: Place = each(:register(0), :register(14), :register(15), :slot(0), :slot(45))
  expect frame_with([]).get(place).is_original(place)
  expect frame_with([]).slot(each(-1, 46)) == computed
}

test "where paths meet, a word may be what either one left" {
  var joined = frame_with([(:register(0), r4), (:slot(-1), r4)])
  other = frame_with([(:slot(-1), r4), (:slot(1), r4)])
  expect joined.join(other)
  expect not joined.join(other)
  expect joined.get(:register(0)).origins() == 0b1_0001
  expect joined.slot(-1) == r4
  expect joined.slot(1).origins() == r4.origins() | Place.slot(1).bit()
}

test "a stack address is exposed when paths disagree about it" {
  (first, second): (Place, Place) =
    each((:register(0), :register(1)), (:slot(-1), :slot(-2)), (:slot(-90), :slot(-91)))
  var joined = frame_with([(first, stack_address(-4)), (second, stack_address(-1))])
  expect joined.join(frame_with([(first, stack_address(-3)), (second, stack_address(-1))]))
  expect joined.get(first) == computed and joined.get(second) == stack_address(-1)
  expect joined.state.exposed == -3
}

test "a store through a pointer puts only exposed frames in doubt" {
  var stored = frame_with([(:slot(-1), r4), (:slot(0), r4)])
  offsets = [-1, 0, 1]
  expect stored.store_through_pointer() == 0

  stored.state.expose(-3)
  expect stored.store_through_pointer() & r4.origins() != 0
  expect offsets.filter(offset => stored.slot(offset).is_doubtful()) == [-1]

  stored.state.expose(0)
  _ = stored.store_through_pointer()
  expect offsets.all(offset => stored.slot(offset).is_doubtful())
}

test "what's below sp is discarded, even the caller's slots" {
  var popped = frame_with([(:slot(-90), r4), (:slot(-1), r4), (:slot(1), r4)])
  popped.discard_below(1, 7)
  expect popped.slot(-1) == computed and popped.slot(-90) == computed
  expect popped.slot(0) == computed and popped.cell_set_at[-lowest_near] == 7
  expect popped.slot(1) == r4
}

type Near = Int where -3 <= it <= 3
type Source = u8 where it < 3

test "slots are joined one by one" (first: List<(Near, Source)>, second: List<(Near, Source)>) {
  // The slots are among the cells, and on each side of where those end.
  middle = each(0, lowest_near, cells_end)
  frames = [first, second].map(writes => frame_with(writes.map(((offset, source)) => {
    (Place.slot(middle + offset), original(:register(source)))
  })))

  var joined = copy frames[0]
  _ = joined.join(frames[1])
  for offset in middle - 4..=middle + 4 {
    expect joined.slot(offset).origins()
      == frames[0].slot(offset).origins() | frames[1].slot(offset).origins()
  }
}
