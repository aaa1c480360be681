// Names the registers and stack words that a routine can see, and packs sets of them into a mask.
import /src/processor { Register, register_name, sp }

// A slot's offset is from where sp pointed on entry. Those from 0 up are the caller's, and those
// below are the routine's own frame.
pub type Place = register(Register) | slot(Int)

// Bits 0 to 15 stand for the registers, and the next `named_slots` for the caller's nearest slots.
pub type Mask = u64

pub const named_slots = 46
pub const register_bits: Mask = 0x7fff  // sp is left out, since it's never an argument or a result.
pub const sp_bit: Mask = 1 << sp
pub const slot_bits: Mask = ((1 << named_slots) - 1) << 16
pub const place_bits: Mask = register_bits | slot_bits

// Returns 0 for a slot that has no bit.
pub fn Place.bit(self) -> Mask {
  match self {
    :register(number) => u64(1) << Int(number)
    :slot(offset) => if 0 <= offset < named_slots { u64(1) << (16 + offset) } else { 0 }
  }
}

// Visits the places in a mask in order, apart from sp.
pub inline fn each_place(mask: Mask, visit: fn(Place)) {
  var remaining = mask & place_bits
  while remaining != 0 {
    index = remaining.trailing_zeros()
    visit(if index < 16 { :register(u8(index)) } else { :slot(index - 16) })
    remaining &= remaining - 1
  }
}

// What a caller calls one of its callee's places. `top` is the caller's sp at the call, if known.
pub fn Place.in_caller(self, top: Int?) -> Place? {
  match self {
    :register(_) => self
    :slot(offset) => :slot((try top) + offset)
  }
}

pub fn Place.name(self) -> Text {
  match self {
    :register(number) => register_name(number)
    :slot(offset) => if offset < 0 { "[sp{offset}]" } else { "[sp+{offset}]" }
  }
}

// A set of any places. The slots that have no bit are listed in order.
pub type PlaceSet { mask: Mask = 0, other_slots: List<Int> = [] }

pub fn PlaceSet.new() -> PlaceSet { PlaceSet {} }

pub fn PlaceSet.has(self, place: Place) -> Bool {
  :slot(offset) = place else return @mask & place.bit() != 0
  @mask & place.bit() != 0 or @other_slots.get(@position_of(offset)) == offset
}

// Returns whether the place is new.
pub fn PlaceSet.add(edit self, place: Place) -> ignorable Bool {
  if @has(place) { return false }
  @mask |= place.bit()
  if place.bit() == 0 and place is :slot(offset) {
    @other_slots.insert(@position_of(offset), offset)
  }

  true
}

// Returns whether the place was there.
pub fn PlaceSet.remove(edit self, place: Place) -> ignorable Bool {
  if not @has(place) { return false }
  @mask &= ~place.bit()
  if place.bit() == 0 and place is :slot(offset) { _ = @other_slots.remove(@position_of(offset)) }
  true
}

// Returns whether any of them is new.
pub fn PlaceSet.add_all(edit self, other: PlaceSet) -> ignorable Bool {
  var has_grown = other.mask & ~@mask != 0
  @mask |= other.mask
  for offset in other.other_slots { has_grown |= @add(:slot(offset)) }
  has_grown
}

pub fn PlaceSet.remove_slots_below(edit self, top: Int) {
  @other_slots.remove_range(0, @position_of(top))
  for offset in 0..min(top, named_slots) { @mask &= ~Place.slot(offset).bit() }
}

fn PlaceSet.position_of(self, offset: Int) -> Int {
  @other_slots.partition_point(other => other < offset)
}
