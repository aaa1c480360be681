// Names the registers and stack words that a routine can see, and packs sets of them into a mask.
import ./processor { Register, register_name, sp }

// A slot's offset is from where sp pointed on entry. Those from 0 up are the caller's, and those
// below are the routine's own frame.
pub type Place = register(Register) | slot(Int)

// Bits 0 to 15 stand for the registers, and the next `named_slots` for the caller's nearest slots.
pub type Mask = u64

pub const named_slots = 46
pub const register_bits: Mask = 0x7fff  // sp is left out, since it's never an argument or a result.
pub const sp_bit: Mask = 1 << sp
pub const slot_bits: Mask = ((1 << named_slots) - 1) << 16
pub const place_bits: Mask = register_bits | slot_bits

// Returns 0 for a slot that has no bit.
pub inline fn Place.bit(self) -> Mask {
  claim result & ~(if self is :slot(_) { slot_bits } else { register_bits | sp_bit }) == 0
  claim (result & sp_bit != 0) == (self == :register(sp))

  match self {
    :register(number) => u64(1) << Int(number)
    :slot(offset) => if 0 <= offset < named_slots { u64(1) << (16 + offset) } else { 0 }
  }
}

pub type BitIndex = Int where 0 <= it < 64

pub spec fn has_bit(bits: u64, index: Int) -> Bool {
  0 <= index < 64 and bits & (u64(1) << index) != 0
}

// The bits of a mask, from the lowest up. A loop over these can say in its invariant which are
// left.
pub data Bits { left: u64 }

pub inline fn bits_of(mask: u64) -> Bits { Bits { left: mask } }

pub Bits is Iterator {
  inline fn next(edit self) -> BitIndex? {
    claim (result is none) == (old @left == 0)
    claim if result is some(index) { has_bit(old @left, index) }
    claim every index in 0..64 {
      has_bit(@left, index) == (has_bit(old @left, index) and result != index)
    }

    if @left == 0 { return none }
    index = @left.trailing_zeros()
    @left &= @left - 1
    index
  }
}

pub inline fn each_bit(bits: u64, visit: fn(BitIndex)) {
  var remaining = bits
  while remaining != 0 {
    visit(remaining.trailing_zeros())
    remaining &= remaining - 1
  }
}

// Visits the places in a mask in order, apart from sp.
pub inline fn each_place(mask: Mask, visit: fn(Place)) {
  each_bit(mask & place_bits, index => visit(Place.at_bit(index)))
}

pub inline fn Place.at_bit(index: BitIndex) -> Place {
  if index < 16 { :register(u8(index)) } else { :slot(index - 16) }
}

// What a caller calls one of its callee's places. `top` is the caller's sp at the call, if known.
pub inline fn Place.in_caller(self, top: Int?) -> Place? {
  match self {
    :register(_) => self
    :slot(offset) => :slot((try top) + offset)
  }
}

// The other way around: what the callee calls one of its caller's places.
pub inline fn Place.in_callee(self, top: Int?) -> Place? {
  match self {
    :register(_) => self
    :slot(offset) => :slot(offset - (try top))
  }
}

pub fn Place.name(self) -> Text {
  match self {
    :register(number) => register_name(number)
    :slot(offset) => if offset < 0 { "[sp{offset}]" } else { "[sp+{offset}]" }
  }
}

// A set of the places that are followed between routines. `pushed` has a bit for each of the
// `named_slots` below the entry's sp, from the lowest up.
pub data Places { mask: Mask = 0, pushed: u64 = 0 }

// Returns an empty set for a slot that's too far from sp.
pub inline fn Places.of(place: Place) -> Places {
  if place is :slot(offset) and -named_slots <= offset < 0 {
    return Places { pushed: u64(1) << (offset + named_slots) }
  }

  Places { mask: place.bit() }
}

pub inline fn Places.is_empty(self) -> Bool { @mask | @pushed == 0 }

pub inline fn Places.has(self, place: Place) -> Bool {
  not @intersection(Places.of(place)).is_empty()
}

pub inline fn Places.union(self, other: Places) -> Places {
  Places { mask: @mask | other.mask, pushed: @pushed | other.pushed }
}

pub inline fn Places.intersection(self, other: Places) -> Places {
  Places { mask: @mask & other.mask, pushed: @pushed & other.pushed }
}

pub inline fn Places.without(self, other: Places) -> Places {
  Places { mask: @mask & ~other.mask, pushed: @pushed & ~other.pushed }
}

// Visits the slots' offsets, from the lowest up.
pub inline fn Places.each_slot(self, visit: fn(Int)) {
  each_bit(@pushed, index => visit(index - named_slots))
  each_bit(@mask & slot_bits, index => visit(index - 16))
}

// Orders sets by their first places. Registers come first, and then slots from the lowest up.
pub inline fn Places.first_position(self) -> Int {
  if @mask & register_bits != 0 { return @mask.trailing_zeros() }
  if @pushed != 0 { 16 + @pushed.trailing_zeros() } else { 64 + @mask.trailing_zeros() }
}

pub inline fn Places.at_position(position: Int) -> Places {
  if 16 <= position < 64 { return Places { pushed: u64(1) << (position - 16) } }
  Places { mask: u64(1) << (position % 64) }
}

// The slots that a PlaceSet has bits for. Most frames lie among them.
pub const lowest_near = -24
pub const near_end = 24

pub inline fn near_bit(offset: Int) -> u8? {
  if lowest_near <= offset < near_end { u8(16 + offset - lowest_near) } else { none }
}

pub inline fn near_slots_below(top: Int) -> u64 {
  ((u64(1) << (top.clamp(lowest_near, near_end) - lowest_near)) - 1) << 16
}

// A set of any of a routine's places. The mask has the registers and then the near slots, and the
// other slots are listed in order.
pub type PlaceSet { pub mask: u64 = 0, pub readonly far_slots: List<Int> = [] }

pub fn PlaceSet.new() -> PlaceSet { PlaceSet {} }

pub inline fn PlaceSet.clear(edit self) {
  @mask = 0
  @far_slots.clear()
}

pub fn PlaceSet.has_slot(self, offset: Int) -> Bool {
  bit = near_bit(offset) else return @far_slots.get(@position_of(offset)) == offset
  (@mask >> Int(bit)) & 1 != 0
}

// Returns whether the slot is new.
pub fn PlaceSet.add_slot(edit self, offset: Int) -> ignorable Bool {
  if @has_slot(offset) { return false }
  match near_bit(offset) {
    some(bit) => @mask |= u64(1) << Int(bit)
    none => @far_slots.insert(@position_of(offset), offset)
  }

  true
}

// Returns whether the slot was there.
pub fn PlaceSet.remove_slot(edit self, offset: Int) -> Bool {
  if not @has_slot(offset) { return false }
  match near_bit(offset) {
    some(bit) => @mask &= ~(u64(1) << Int(bit))
    none => _ = @far_slots.remove(@position_of(offset))
  }

  true
}

// Returns whether the register was there.
pub fn PlaceSet.remove_register(edit self, register: Register) -> Bool {
  bit = @mask & Place.register(register).bit()
  @mask &= ~bit
  bit != 0
}

// Adds a callee's places. `top` is sp at the call, and the slots are left out if it's unknown.
pub inline fn PlaceSet.add_inputs(edit self, inputs: Mask, top: Int?) {
  @mask |= inputs & register_bits
  base = top else return
  slots = (inputs & slot_bits) >> 16
  if near_bit(base) is some(bit) and slots >> (near_end - base) == 0 {
    @mask |= slots << Int(bit)
  } else {
    each_bit(slots, offset => @add_slot(base + offset))
  }
}

// Returns whether any of them is new.
pub inline fn PlaceSet.add_all(edit self, other: PlaceSet) -> ignorable Bool {
  var has_grown = other.mask & ~@mask & ~sp_bit != 0
  @mask |= other.mask
  for offset in other.far_slots { has_grown |= @add_slot(offset) }
  has_grown
}

pub fn PlaceSet.remove_slots_below(edit self, top: Int) {
  @far_slots.remove_range(0, @position_of(top))
  @mask &= ~near_slots_below(top)
}

fn PlaceSet.position_of(self, offset: Int) -> Int {
  @far_slots.partition_point(other => other < offset)
}

// No two places share a bit, so nothing that's learned about one is put down to another.
pub proof fn bits_are_distinct(first: Place, second: Place) {
  claim if first != second { first.bit() & second.bit() == 0 }

  single_bits_differ(index_of(first), index_of(second))
}

spec fn index_of(place: Place) -> Int {
  match place {
    :register(number) => Int(number)
    :slot(offset) => if 0 <= offset < named_slots { 16 + offset } else { 63 }
  }
}

proof fn single_bits_differ(i: Int, j: Int) {
  require 0 <= i < 64, 0 <= j < 64

  claim i == j or (u64(1) << i) & (u64(1) << j) == 0 by bits
}
