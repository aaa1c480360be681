// Names the registers and stack words that a routine can see, and packs sets of them into a mask.
import ./processor { Register, register_name, sp }

// A slot's offset is from where sp pointed on entry. Those from 0 up are the caller's, and those
// below are the routine's own frame.
pub type Place = register(Register) | slot(Int)

// Bits 0 to 15 stand for the registers, and the next `named_slots` for the caller's nearest slots.
pub type Mask = u64

pub const named_slots = 46
pub const register_bits: Mask = 0x7fff  // sp is left out, since it's never an argument or a result.
pub const sp_bit: Mask = 1 << sp
pub const slot_bits: Mask = ((1 << named_slots) - 1) << 16
pub const place_bits: Mask = register_bits | slot_bits

// Returns 0 for a slot that has no bit.
pub fn Place.bit(self) -> Mask {
  match self {
    :register(number) => u64(1) << Int(number)
    :slot(offset) => if 0 <= offset < named_slots { u64(1) << (16 + offset) } else { 0 }
  }
}

// Visits the places in a mask in order, apart from sp.
pub inline fn each_place(mask: Mask, visit: fn(Place)) {
  var remaining = mask & place_bits
  while remaining != 0 {
    index = remaining.trailing_zeros()
    visit(if index < 16 { :register(u8(index)) } else { :slot(index - 16) })
    remaining &= remaining - 1
  }
}

// What a caller calls one of its callee's places. `top` is the caller's sp at the call, if known.
pub fn Place.in_caller(self, top: Int?) -> Place? {
  match self {
    :register(_) => self
    :slot(offset) => :slot((try top) + offset)
  }
}

pub fn Place.name(self) -> Text {
  match self {
    :register(number) => register_name(number)
    :slot(offset) => if offset < 0 { "[sp{offset}]" } else { "[sp+{offset}]" }
  }
}

// No two places share a bit, so nothing that's learned about one is put down to another.
pub proof fn bits_are_distinct(first: Place, second: Place) {
  claim if first != second { first.bit() & second.bit() == 0 }
}
