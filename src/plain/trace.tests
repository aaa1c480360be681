// What a walk through one routine found.
import ./places { Mask, Place, PlaceSet }
import ./routines { RoutineId }
import ./state { State, whole_stack }

// All that a caller needs to know about a routine. It only grows while the routines are settling.
pub data Effect {
  // What all the returning paths leave, or none if no such path has been found.
  exit: State? = none,

  // The registers that the exit doesn't show to be original, which may include sp.
  changed: Mask = 0,

  // The places whose values may be used or seen, and not just copied or compared.
  leaked: Mask = 0,

  // The places whose values a branch may compare.
  compared: Mask = 0,

  // The places whose values are copied back into them, on some path.
  restored: Mask = 0,

  // The registers whose values may go on the stack while sp is unknown.
  mislaid: Mask = 0,

  // The caller's slots that it or its callees write, even if they're then restored.
  written_slots: Mask = 0,

  has_loaded: Bool = false,  // through a pointer
  is_partial: Bool = false,  // Some of what it does couldn't be followed.

  // The highest of the caller's named slots at which such a pointer may have started, on any path.
  exposed_to_loads: Int = -1,
}

// Returns whether the effect grew.
pub fn Effect.add_exit(edit self, state: State) -> Bool {
  var has_grown = @exit is none
  var exit = @exit.take() else state
  if not has_grown { has_grown = exit.join(state) }

  // An interrupt overwrites what's below sp, and that could now be anything.
  if exit.top() is none {
    exit.expose(whole_stack)
    _ = exit.store_through_pointer()
  }

  for number, value in exit.registers {
    place = Place.register(u8(number))
    if not value.is_original(place) { @changed |= place.bit() }
  }

  @exit = exit
  has_grown
}

// Returns whether the effect grew.
pub fn Effect.join(edit self, other: Effect) -> Bool {
  before = Effect { ..self, exit: none }
  @leaked |= other.leaked
  @compared |= other.compared & ~other.leaked
  @restored |= other.restored
  @mislaid |= other.mislaid
  @written_slots |= other.written_slots
  @has_loaded |= other.has_loaded
  @is_partial |= other.is_partial
  @exposed_to_loads = max(@exposed_to_loads, other.exposed_to_loads)
  has_grown = before != Effect { ..self, exit: none }
  (other.exit is some(state) and @add_exit(state)) or has_grown
}

// For each place, the first address at which something was seen to happen to its original value.
pub type Clues { pub readonly places: Mask = 0, pub readonly firsts: List<(Mask, u32)> = [] }

pub fn Clues.new() -> Clues { Clues {} }

pub fn Clues.add(edit self, places: Mask, at: u32) {
  if places & ~@places == 0 { return }
  @firsts.push((places & ~@places, at))
  @places |= places
}

pub fn Clues.address_for(self, place: Place) -> u32? {
  @firsts.first_where(((places, _)) => places & place.bit() != 0)?.1
}

// Something that couldn't be followed.
pub type Gap =
  | unknown_call
  | unknown_jump
  | partial_callee
  | lost_stack
  | far_slot
  | below_sp
  | pointer_read   // of the caller's stack. Only this one doesn't make the effect partial.
  | stray_pointer  // a load that could read any caller's stack, however far up

// At a call, one of the callee's places holds a copy of any of these of the caller's. Or else it
// holds the address of a word that does, and the callee may load through a pointer.
pub data Handoff {
  at: u32,
  step: Int,
  callee: RoutineId,
  input: Mask,
  sources: Mask,
  is_by_address: Bool = false,
}

// A copy of any of these values. If a callee makes it, that's given with its own names for the
// places.
pub data Move {
  to: Place,
  from: Place,
  sources: Mask,
  by_callee: (RoutineId, Place, Place)? = none,
}

// Where sp points before a step, and the slot that a load or a store reaches, if they're known.
pub data Site {
  top: i32? = none,
  slot: i32? = none,
  may_be_save: Bool = false,
  stored_blindly: Mask = 0,
}

pub data Trace {
  effect: Effect = Effect {},
  used: Clues = Clues(),
  worked_on: Mask = 0,  // used, and not just stored through a pointer
  made_from_sp: Mask = 0,

  // Callees, with their places that may point to the stack, or with sp's bit if they reach it
  // anyway.
  shared_frames: List<(RoutineId, Mask)> = [],

  reachable: Clues = Clues(),       // on the stack, where a load through a pointer may read it
  stored_blindly: Clues = Clues(),  // through what may be a frame pointer, while sp is unknown
  stored_by_lost_pointer: Mask = 0,
  copied: Clues = Clues(),
  restored: Clues = Clues(),
  doubted: Clues = Clues(),
  handoffs: List<Handoff> = [],

  sites: List<Site> = [],  // by step

  // By step: the slots that it may read through a pointer.
  pointer_reads: Map<Int, PlaceSet> = Map(),
  exposures: Map<Int, Int> = Map(),    // and where that pointer began
  reads: List<(Int, u32, Mask)> = [],  // in order, each with its step and its address

  moves: Map<Int, List<Move>> = Map(),  // by step

  // The first address for each kind of gap.
  gaps: List<(Gap, u32)> = [],

  returns: List<u32> = [],
  other_exit_tops: List<Int?> = [],  // where sp points at those that aren't jumps through registers
  first_invalid: u32? = none,
}

pub fn Trace.add_gap(edit self, gap: Gap, at: u32) {
  @effect.is_partial = true
  @add_warning(gap, at)
}

pub fn Trace.add_warning(edit self, gap: Gap, at: u32) {
  if not @gaps.any(((kind, _)) => kind == gap) { @gaps.push((gap, at)) }
}
