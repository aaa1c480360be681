// What the last walk through a routine finds, besides its effect.
import ./code { Position }
import ./places { Mask, Place }
import ./state { never_set }

// For each place, the first position at which something was seen to happen to its original value.
pub type Clues { pub readonly places: Mask = 0, pub readonly firsts: List<(Mask, Position)> = [] }
  claim every first in @firsts { first.0 & ~@places == 0 }

pub fn Clues.new() -> Clues { Clues {} }

inline fn Clues.clear(edit self) {
  @places = 0
  @firsts.clear()
}

pub inline fn Clues.add(edit self, places: Mask, at: Position) {
  claim @places == old @places | places

  if places & ~@places == 0 { return }
  @firsts.push((places & ~@places, at))
  @places |= places
}

pub inline fn Clues.position_for(self, place: Place) -> Position? {
  if @places & place.bit() == 0 { return none }
  @firsts.first_where(((places, _)) => places & place.bit() != 0)?.1
}

// Something that couldn't be followed.
pub type Gap =
  | unknown_call
  | unknown_jump
  | partial_callee
  | lost_stack
  | far_slot
  | below_sp
  | pointer_read   // of the caller's stack. Only this one doesn't make the effect partial.
  | stray_pointer  // a load that could read any caller's stack, however far up

// At the call with this number, the callee's place whose bit is `input` holds a copy of any of
// these of the caller's. If `is_by_address`, it holds the address of a word that does. If
// `is_passed_on`, the caller restores them, but this copy is known not to be a save.
pub data Handoff {
  at: Position,
  call: u32,
  input: u8,
  is_by_address: Bool,
  is_passed_on: Bool = false,
  sources: Mask,
}

// Whether it's to one of these places of the callee's, by value or by address.
pub inline fn Handoff.is_among(self, inputs: Mask) -> Bool { inputs & (u64(1) << Int(@input)) != 0 }

// Whether the values themselves are in one of these places of the callee's.
pub inline fn Handoff.is_taken_from(self, inputs: Mask) -> Bool {
  not @is_by_address and @is_among(inputs)
}

// At the call with this number, these places of the callee's may point to the stack. sp's bit says
// that the callee makes such a pointer for itself, which may reach the caller's words.
pub data SharedFrame { call: u32, pointers: Mask }

// An operation, or the routine that it calls, copies what may be any of these values.
pub data Move { op: u32, to: Place, from: Place, sources: Mask }

// An operation may read these values from the stack, through a pointer that began at `exposed`.
pub data PointerRead { op: u32, exposed: i32, sources: Mask }

// How things were the last time that an operation was followed.
pub data Site {
  at: Position = 0,
  top: i32? = none,           // where sp pointed before it
  slot: i32? = none,          // what a load or a store reached
  may_be_save: Bool = false,  // for a store that reached no known slot

  stored_blindly: u16 = 0,  // the registers whose values such a store may save, while sp is unknown

  // The Frame's cells that it may read through a pointer, and whether it may read other slots so.
  cells_read: u32 = 0,
  has_far_reads: Bool = false,
}

pub data Trace {
  used: Clues = Clues(),
  worked_on: Mask = 0,              // used, and not just stored through a pointer
  reachable: Clues = Clues(),       // on the stack, where a load through a pointer may read it
  stored_blindly: Clues = Clues(),  // through what may be a frame pointer, while sp is unknown
  stored_by_lost_pointer: Mask = 0,
  copied: Clues = Clues(),
  restored: Clues = Clues(),
  doubted: Clues = Clues(),
  handoffs: List<Handoff> = [],
  moves: List<Move> = [],
  pointer_reads: List<PointerRead> = [],

  shared_frames: List<SharedFrame> = [],
  made_from_sp: Mask = 0,  // registers, by a move or by adding a constant

  // Both are by operation.
  sites: List<Site> = [],
  far_reads: Map<Int, List<i32>> = Map(),

  // Whether sp, or any slot that's read or written, is ever too far to have a bit in a PlaceSet.
  has_far_stack: Bool = false,

  // The first position for each kind of gap.
  gaps: List<(Gap, Position)> = [],
  gap_kinds: u8 = 0,

  returns: List<Position> = [],
  first_invalid: Position? = none,

  // These are as in a Frame, over all the returning paths.
  exit_set_at: [Position; 16] = [never_set; 16],
  exit_reachable: Mask = 0,
}

pub inline fn Trace.reset(edit self, op_count: Int) {
  @used.clear()
  @reachable.clear()
  @stored_blindly.clear()
  @copied.clear()
  @restored.clear()
  @doubted.clear()
  @handoffs.clear()
  @moves.clear()
  @pointer_reads.clear()
  @shared_frames.clear()
  (@worked_on, @made_from_sp) = (0, 0)
  @sites.clear()
  @sites.grow_by(op_count, Site {})
  if @far_reads.size > 0 { @far_reads = Map() }
  @gaps.clear()
  @returns.clear()
  (@has_far_stack, @gap_kinds, @first_invalid) = (false, 0, none)
  (@stored_by_lost_pointer, @exit_set_at, @exit_reachable) = (0, [never_set; 16], 0)
}

pub inline fn Trace.add_gap(edit self, gap: Gap, at: Position) {
  kind = u8(1) << Int(gap)
  if @gap_kinds & kind == 0 { @gaps.push((gap, at)) }
  @gap_kinds |= kind
}
