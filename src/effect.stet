// All that a caller needs to know about a routine. It only grows while the routines are settling.
import ./lanes
import ./places { Mask, place_bits, register_bits, sp_bit }
import ./state { State, whole_stack }
import ./value { doubt_bit }

pub data Effect {
  // The places whose values may be used or seen, and not just copied.
  leaked: Mask = 0,

  // The places whose values are copied back into them, on some path.
  restored: Mask = 0,

  // The caller's slots that it or its callees write, even if they're then restored.
  written_slots: Mask = 0,

  has_loaded: Bool = false,  // through a pointer
  is_partial: Bool = false,  // Some of what it does couldn't be followed.

  // These sets of registers follow from the exit, and are only kept up by `join`. None has sp.
  changed: u16 = 0,  // aren't shown to be original
  altered: u16 = 0,  // may hold something else, even if nothing doubtful happens
  kept: u16 = 0,     // may hold their own values
  moved: u16 = 0,    // may hold another place's value, or are stack addresses

  // What all the returning paths leave, or none if no such path has been found.
  exit: State? = none,
}

// Returns whether the effect grew.
pub inline fn Effect.add_exit(edit self, state: State) -> Bool {
  // The exit allows for what this return leaves in each register, and for all the earlier ones.
  tested claim @exit is some(exit)
    and every number in 0..16 { exit.registers[number].covers(state.registers[number]) }
  tested claim if old @exit is some(before) and @exit is some(exit) {
    every number in 0..16 { exit.registers[number].covers(before.registers[number]) }
  }

  var has_grown = true
  if edit @exit is some(exit) { has_grown = exit.join(state) } else { @exit = state }

  // An interrupt overwrites what's below sp, and that could now be anything.
  if edit @exit is some(exit) and exit.top() is none {
    exit.expose(whole_stack)
    _ = exit.store_through_pointer()
  }

  has_grown
}

// Returns whether the effect grew.
pub inline fn Effect.join(edit self, other: Effect) -> Bool {
  added = (other.leaked & ~@leaked)
    | (other.restored & ~@restored)
    | (other.written_slots & ~@written_slots)
  has_grown = (added != 0) | (other.has_loaded > @has_loaded) | (other.is_partial > @is_partial)
  @leaked |= other.leaked
  @restored |= other.restored
  @written_slots |= other.written_slots
  @has_loaded |= other.has_loaded
  @is_partial |= other.is_partial
  if other.exit is not some(state) or not @add_exit(state) { return has_grown }

  if @exit is some(exit) {
    @changed = registers_where(exit, (origins, own) => origins != own)
    @altered = registers_where(exit, (origins, own) => origins & ~doubt_bit != own)
    @kept = registers_where(exit, (origins, own) => origins & own != 0)
    @moved = registers_where(exit, (origins, own) => origins & (place_bits | sp_bit) & ~own != 0)
  }

  true
}

inline fn registers_where(exit: State, test: fn(Mask, Mask) -> Bool) -> u16 {
  u16(lanes.find(exit.registers, test) & register_bits)
}
