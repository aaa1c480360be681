// What's known about one word, at one point in a routine, over all the paths that lead there.
import ./places { Mask, Place, place_bits, sp_bit }
import ./processor

// On some path the word is a constant, the result of arithmetic, or unknown.
pub const computed_bit: Mask = 1 << 62

// Something that can't be followed may have changed the word, such as a store through a pointer.
// That's all that "doubt" means in the code. A signature calls a kept value that has one "unsure".
pub const doubt_bit: Mask = 1 << 63

// A stack address that's further than this from the entry is no longer followed. Calls can double
// an offset at each level, and the processor's addresses wrap around.
const max_offset = 1 << 28

// A mask of the places whose value on entry this may be a copy of. If sp's bit is set, the word
// is instead a stack address, and bits 16 to 47 say exactly how far past the entry's sp it is.
pub type Value = distinct u64

pub inline fn Value.origins(self) -> Mask { u64(self) }

pub const computed = Value(computed_bit)

pub inline fn original(place: Place) -> Value {
  claim place.bit() != 0 or result.is_unknown()

  if place.bit() == 0 { computed } else { Value(place.bit()) }
}

pub inline fn stack_address(offset: i32) -> Value { Value(sp_bit | (u64(u32.wrap(offset)) << 16)) }

pub inline fn Value.is_address(self) -> Bool { @origins() & sp_bit != 0 }

// The places that the word may have been copied from.
pub inline fn Value.sources(self) -> Mask {
  if @is_address() { 0 } else { @origins() & place_bits }
}

// This means nothing unless the word is a stack address.
pub inline fn Value.offset(self) -> i32 { i32.wrap(@origins() >> 16) }

pub inline fn Value.stack_offset(self) -> i32? {
  if @is_address() { @offset() } else { none }
}

pub inline fn Value.is_doubtful(self) -> Bool { @origins() & doubt_bit != 0 }

// Whether every path leaves the place's own value, if nothing doubtful has happened.
pub inline fn Value.seems_original(self, place: Place) -> Bool {
  @origins() & ~doubt_bit == place.bit() and place.bit() != 0
}

pub inline fn Value.is_original(self, place: Place) -> Bool {
  claim result == (place.bit() != 0 and self == original(place))

  @seems_original(place) and not @is_doubtful()
}

// Returns none unless the word is a stack address, and the sum can be followed.
pub inline fn Value.offset_plus(self, amount: i32) -> i32? {
  sum = Int(try @stack_offset()) + amount
  if -max_offset <= sum <= max_offset { i32(sum) } else { none }
}

pub inline fn Value.plus(self, amount: i32) -> Value? {
  // A stack address moves by just that much, and keeps its doubt.
  claim (result is none) == (@offset_plus(amount) is none)
  claim if result is some(moved) {
    moved.is_address()
      and moved.offset() == @offset() + amount
      and moved.is_unknown() == @is_unknown()
  }

  stack_address(try @offset_plus(amount)).with_doubt_of(self)
}

pub inline fn Value.with_doubt_of(self, other: Value) -> Value {
  claim result == if other.is_doubtful() { @doubted() } else { self }

  Value(@origins() | (other.origins() & doubt_bit))
}

// Whether this allows for every source and doubt that `other` does. A stack address covers only
// itself, and may be put down as computed.
pub spec fn Value.covers(self, other: Value) -> Bool {
  opaque

  other.sources() & ~@sources() == 0
    and other.origins() & (computed_bit | doubt_bit) & ~@origins() == 0
    and if @is_address() {
      other.is_address() and other.offset() == @offset()
    } else {
      not other.is_address() or @origins() & computed_bit != 0
    }
}

// Whether the word could be anything, so that nothing is called preserved on the strength of it.
pub spec fn Value.is_unknown(self) -> Bool {
  opaque

  @is_doubtful() or (not @is_address() and @origins() & computed_bit != 0)
}

// Whether this promises nothing about the word that `other` doesn't.
pub spec fn Value.allows_for(self, other: Value) -> Bool { @is_unknown() or @covers(other) }

// Whether this is `rule` itself, perhaps with a doubt added.
pub spec fn Value.stands_for(self, rule: Value) -> Bool {
  opaque

  claim if self == rule or self == rule.doubted() { result }
  claim if result {
    @covers(rule) and @stack_offset() == rule.stack_offset() and @sources() == rule.sources()
  }

  self == rule or self == rule.doubted()
}

pub spec fn Value.doubted(self) -> Value {
  claim result.covers(self) and result.is_unknown()
  claim result.stack_offset() == @stack_offset() and result.sources() == @sources()

  self | Value(doubt_bit)
}

// Whether one is a stack address that the other isn't.
pub inline fn Value.clashes_with(self, other: Value) -> Bool {
  (@origins() | other.origins()) & sp_bit != 0 and (@origins() ^ other.origins()) & ~doubt_bit != 0
}

// The word where two paths meet. A stack address survives only if both paths agree on it.
pub inline fn Value.join(self, other: Value) -> Value {
  // No source is made up, and nothing is forgotten about either path.
  claim result.sources() == @sources() | other.sources()
  claim result.covers(self) and result.covers(other)

  origins = @origins() | other.origins()
  if not @clashes_with(other) { return Value(origins) }
  Value(@sources() | other.sources() | computed_bit | (origins & doubt_bit))
}

pub proof fn covering_is_reflexive(value: Value, other: Value) {
  about value.covers(other)
  claim value != other or value.covers(other)
}

pub proof fn covering_is_transitive(first: Value, second: Value, third: Value) {
  about first.covers(second), second.covers(third)
  claim if first.covers(second) and second.covers(third) { first.covers(third) }
}

pub proof fn standing_for_is_transitive(first: Value, second: Value, third: Value) {
  about first.stands_for(second), second.stands_for(third)
  claim if first.stands_for(second) and second.stands_for(third) { first.stands_for(third) }
}

pub proof fn only_the_unknown_covers_the_unknown(value: Value, other: Value) {
  about value.covers(other)
  claim if value.covers(other) and other.is_unknown() { value.is_unknown() }
}

// If a word is said to hold a place's own value, so does any word that it allows for. A mask with
// no bits stands for no word at all.
pub proof fn only_originals_are_allowed_for(said: Value, real: Value, place: Place) {
  require place != :register(processor.sp)
  claim if said.is_original(place) and said.allows_for(real) {
    not real.is_unknown() and not real.is_address() and real.sources() & ~place.bit() == 0
  }
}
