// What's known about one word, at one point in a routine, over all the paths that lead there.
import ./places { Mask, Place, place_bits, sp_bit }

// On some path the word is a constant, the result of arithmetic, or unknown.
pub const computed_bit: Mask = 1 << 62

// Something that can't be followed may have changed the word, such as a store through a pointer.
pub const doubt_bit: Mask = 1 << 63

// A stack address that's further than this from the entry is no longer followed. Calls can double
// an offset at each level, and the processor's addresses wrap around.
const max_offset = 1 << 28

// A mask of the places whose value on entry this may be a copy of. If sp's bit is set, the word
// is instead a stack address, and bits 16 to 47 say exactly how far past the entry's sp it is.
pub type Value = distinct u64

pub inline fn Value.origins(self) -> Mask { u64(self) }

pub const computed = Value(computed_bit)

pub inline fn original(place: Place) -> Value {
  if place.bit() == 0 { computed } else { Value(place.bit()) }
}

pub inline fn stack_address(offset: i32) -> Value { Value(sp_bit | (u64(u32.wrap(offset)) << 16)) }

pub inline fn Value.is_address(self) -> Bool { @origins() & sp_bit != 0 }

// The places that the word may have been copied from.
pub inline fn Value.sources(self) -> Mask {
  if @is_address() { 0 } else { @origins() & place_bits }
}

// This means nothing unless the word is a stack address.
pub inline fn Value.offset(self) -> i32 { i32.wrap(@origins() >> 16) }

pub inline fn Value.stack_offset(self) -> i32? {
  if @is_address() { @offset() } else { none }
}

pub inline fn Value.is_doubtful(self) -> Bool { @origins() & doubt_bit != 0 }

// Whether every path leaves the place's own value, if nothing doubtful has happened.
pub inline fn Value.seems_original(self, place: Place) -> Bool {
  @origins() & ~doubt_bit == place.bit() and place.bit() != 0
}

pub inline fn Value.is_original(self, place: Place) -> Bool {
  @seems_original(place) and not @is_doubtful()
}

// Returns none unless the word is a stack address, and the sum can be followed.
pub inline fn Value.offset_plus(self, amount: i32) -> i32? {
  sum = Int(try @stack_offset()) + amount
  if -max_offset <= sum <= max_offset { i32(sum) } else { none }
}

pub inline fn Value.plus(self, amount: i32) -> Value? {
  stack_address(try @offset_plus(amount)).with_doubt_of(self)
}

pub inline fn Value.with_doubt_of(self, other: Value) -> Value {
  Value(@origins() | (other.origins() & doubt_bit))
}

// Whether this allows for every source and doubt that `other` does. A stack address may be put down
// as computed.
pub spec fn Value.covers(self, other: Value) -> Bool {
  other.sources() & ~@sources() == 0
    and other.origins() & (computed_bit | doubt_bit) & ~@origins() == 0
    and (not other.is_address() or @origins() & (sp_bit | computed_bit) != 0)
}

// Whether one is a stack address that the other isn't.
pub inline fn Value.clashes_with(self, other: Value) -> Bool {
  (@origins() | other.origins()) & sp_bit != 0 and (@origins() ^ other.origins()) & ~doubt_bit != 0
}

// The word where two paths meet. A stack address survives only if both paths agree on it.
pub inline fn Value.join(self, other: Value) -> Value {
  // No source is made up, and nothing is forgotten about either path.
  claim result.sources() == @sources() | other.sources()
  claim result.covers(self) and result.covers(other)

  origins = @origins() | other.origins()
  if not @clashes_with(other) { return Value(origins) }
  Value(@sources() | other.sources() | computed_bit | (origins & doubt_bit))
}
