// What's known about one word, at one point in a routine, over all the paths that lead there.
import ./places { Mask, Place, place_bits, sp_bit }

// On some path the word is a constant, the result of arithmetic, or unknown.
pub const computed_bit: Mask = 1 << 62

// Something that can't be followed may have changed the word, such as a store through a pointer.
pub const doubt_bit: Mask = 1 << 63

// A stack address that's further than this from the entry is no longer followed. Calls can double
// an offset at each level, and the processor's addresses wrap around.
const max_offset = 1 << 28

const never_set = u32.max_value()

pub data Value {
  // The places whose value on entry this may be a copy of. If sp's bit is set, the word is instead
  // exactly `offset` past the entry's sp, and no other place's bit is set.
  origins: Mask,
  offset: i32 = 0,

  // The lowest address that put something other than the original value here.
  set_at: u32 = never_set,
}

pub const computed = Value { origins: computed_bit }

pub fn original(place: Place) -> Value {
  if place.bit() == 0 { computed } else { Value { origins: place.bit() } }
}

// The places that the word may have been copied from.
pub fn Value.sources(self) -> Mask { @origins & place_bits }

pub fn Value.stack_offset(self) -> Int? {
  if @origins & sp_bit != 0 { Int(@offset) } else { none }
}

pub fn Value.is_doubtful(self) -> Bool { @origins & doubt_bit != 0 }

// Whether every path leaves the place's own value, if nothing doubtful has happened.
pub fn Value.seems_original(self, place: Place) -> Bool {
  @origins & ~doubt_bit == place.bit() and place.bit() != 0 and @offset == 0
}

pub fn Value.is_original(self, place: Place) -> Bool {
  @seems_original(place) and not @is_doubtful()
}

// Returns none unless the word is a stack address, and the sum can be followed.
pub fn Value.plus(self, amount: Int) -> Value? {
  offset = (try @stack_offset()) + amount
  if offset.abs() > max_offset { return none }
  Value { ..self, offset: i32(offset) }
}

pub fn Value.with_doubt_of(self, other: Value) -> Value {
  Value { ..self, origins: @origins | (other.origins & doubt_bit) }
}

pub fn Value.written(self, place: Place, at: u32) -> Value {
  Value { ..self, set_at: if @seems_original(place) { never_set } else { at } }
}

// The word where two paths meet. A stack address survives only if both paths agree on it.
pub fn Value.join(self, other: Value) -> Value {
  origins = @origins | other.origins
  set_at = min(@set_at, other.set_at)
  if @stack_offset() == other.stack_offset() { return Value { origins, offset: @offset, set_at } }
  Value { origins: (origins & ~sp_bit) | computed_bit, set_at }
}
