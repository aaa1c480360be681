import ./places { sp_bit }

const r4 = original(:register(4))

fn address(offset: i32) -> Value { Value { origins: sp_bit, offset } }

fn state_with(writes: [(Place, Value)]) -> State {
  var state = copy entry_state
  for (place, value) in writes { state.put(place, value) }
  state
}

test "on entry, the registers and the caller's slots hold their own values" {
  place: Place = each(:register(0), :register(14), :register(sp), :slot(0), :slot(45))
  expect entry_state.get(place).is_original(place)
  expect entry_state.get(:slot(each(-1, 46))) == computed
}

test "where paths meet, a word may be what either one left" {
  var state = state_with([(:register(0), r4), (:slot(-1), r4)])
  other = state_with([(:slot(-1), r4), (:slot(1), r4)])
  expect state.join(other)
  expect not state.join(other)
  expect state.get(:register(0)).origins == 0b1_0001
  expect state.get(:slot(-1)) == r4
  expect state.get(:slot(1)).origins == r4.origins | Place.slot(1).bit()
}

test "a stack address is exposed when paths disagree about it" {
  var state = state_with([(:register(0), address(-4)), (:register(1), address(-1))])
  expect state.join(state_with([(:register(0), address(-3)), (:register(1), address(-1))]))
  expect state.get(:register(0)) == computed and state.get(:register(1)) == address(-1)
  expect state.exposed == -3
}

test "a store through a pointer puts only exposed frames in doubt" {
  var state = state_with([(:slot(-1), r4), (:slot(0), r4)])
  offsets = [-1, 0, 1]
  expect state.store_through_pointer() == 0

  state.expose(-3)
  expect state.store_through_pointer() & r4.origins != 0
  expect offsets.filter(offset => state.get(:slot(offset)).is_doubtful()) == [-1]

  state.expose(0)
  _ = state.store_through_pointer()
  expect offsets.all(offset => state.get(:slot(offset)).is_doubtful())
}

test "what's below sp is discarded, even the caller's slots" {
  var state = state_with([(:slot(-1), r4), (:slot(1), r4)])
  state.discard_below(1, 7)
  expect state.get(:slot(-1)) == computed
  expect state.get(:slot(0)) == Value { ..computed, set_at: 7 }
  expect state.get(:slot(1)) == r4
}

type Near = Int where -3 <= it <= 3
type Source = u8 where it < 3

test "slots are joined one by one" (first: List<(Near, Source)>, second: List<(Near, Source)>) {
  states = [first, second].map(writes => state_with(writes.map(((offset, source)) => {
    (Place.slot(offset), original(:register(source)))
  })))

  var joined = copy states[0]
  _ = joined.join(states[1])
  for offset in -4..=4 {
    expect joined.get(:slot(offset)).origins
      == states[0].get(:slot(offset)).origins | states[1].get(:slot(offset)).origins
  }
}
