// All that a caller needs to know about a routine. It only grows while the routines are settling.
import ./lanes
import ./places { Mask, place_bits, register_bits, sp_bit }
import ./state { State, not_exposed, whole_stack }
import ./value { computed_bit, doubt_bit }

pub data Effect {
  // The places whose values may be used or seen, and not just copied.
  leaked: Mask = 0,

  // The places whose values are copied back into them, on some path.
  restored: Mask = 0,

  // The caller's slots that it or its callees write, even if they're then restored.
  written_slots: Mask = 0,

  has_loaded: Bool = false,  // through a pointer
  is_partial: Bool = false,  // Some of what it does couldn't be followed.

  // What all the returning paths leave, or none if no such path has been found.
  exit: State? = none,
}

// Returns whether the effect grew.
pub inline fn Effect.add_exit(edit self, state: State) -> Bool {
  // The exit allows for what this return leaves in each register, and for all the earlier ones.
  tested claim @exit is some(exit)
    and every number in 0..16 { exit.registers[number].covers(state.registers[number]) }
  tested claim if old @exit is some(before) and @exit is some(exit) {
    every number in 0..16 { exit.registers[number].covers(before.registers[number]) }
  }

  var has_grown = true
  if edit @exit is some(exit) { has_grown = exit.join(state) } else { @exit = state }

  // An interrupt overwrites what's below sp, and that could now be anything.
  if edit @exit is some(exit) and exit.top() is none {
    exit.expose(whole_stack)
    _ = exit.store_through_pointer()
  }

  has_grown
}

// Returns whether the effect grew.
pub inline fn Effect.join(edit self, other: Effect) -> Bool {
  added = (other.leaked & ~@leaked)
    | (other.restored & ~@restored)
    | (other.written_slots & ~@written_slots)
  has_grown = (added != 0) | (other.has_loaded > @has_loaded) | (other.is_partial > @is_partial)
  @leaked |= other.leaked
  @restored |= other.restored
  @written_slots |= other.written_slots
  @has_loaded |= other.has_loaded
  @is_partial |= other.is_partial
  (other.exit is some(state) and @add_exit(state)) or has_grown
}

// What every call needs of its callee's effect, in 32 bytes, so that thousands fit in the cache.
pub data Outline {
  leaked: Mask = 0,
  has_loaded: Bool = false,
  is_partial: Bool = false,
  returns: Bool = false,

  // The rest is about the exit. `top` is sp's offset, unless sp is among `computed`.
  has_stored: Bool = false,
  has_slots: Bool = false,  // Some of the caller's slots are written, or words are left pushed.
  top: i32 = 0,
  exposed: i32 = not_exposed,  // if that may be in the caller's frame

  // These are sets of registers.
  kept: u16 = 0,  // may hold their own values
  computed: u16 = 0,
  doubtful: u16 = 0,
  moved: u16 = 0,  // may hold another place's value, or are stack addresses, and aren't sp
}

pub inline fn Effect.outline(self) -> Outline {
  own = Outline { leaked: @leaked, has_loaded: @has_loaded, is_partial: @is_partial }
  exit = @exit else return own
  top = exit.top() else 0
  Outline {
    ..own,
    returns: true,
    has_stored: exit.has_stored,
    has_slots: @written_slots != 0 or not exit.slots.is_empty(),
    top,
    exposed: if exit.exposed >= min(0, top) { exit.exposed } else { not_exposed },
    kept: registers_where(exit, (origins, bit) => origins & bit != 0),
    computed: registers_where(exit, (origins, _) => origins & computed_bit != 0),
    doubtful: registers_where(exit, (origins, _) => origins & doubt_bit != 0),
    moved: registers_where(exit, (origins, bit) => origins & (place_bits | sp_bit) & ~bit != 0)
      & u16(register_bits),
  }
}

inline fn registers_where(exit: State, test: fn(Mask, Mask) -> Bool) -> u16 {
  u16(lanes.find(exit.registers, test))
}

// The registers that may hold something else, even if nothing doubtful happens.
pub inline fn Outline.altered(self) -> Mask { u64(~@kept | @computed | @moved) & register_bits }

// The registers that aren't shown to be original.
pub inline fn Outline.changed(self) -> Mask { @altered() | (u64(@doubtful) & register_bits) }

// Whether a caller may need more of the effect than this.
pub inline fn Outline.has_details(self) -> Bool { (@moved != 0) | @has_slots }

// Effects by number, each with its outline.
pub data EffectTable { all: List<Effect>, outlines: List<Outline> }
