// All that a caller needs to know about a routine. It only grows while the routines are settling.
import parallel
import ./lanes
import ./places { Mask, has_bit, place_bits, register_bits, sp_bit }
import ./processor { Register, sp }
import ./state { State, entry_registers, not_exposed, whole_stack }
import ./value { Value, computed_bit, doubt_bit }

pub type Effect {
  // The places whose values may be used or seen, and not just copied or compared.
  pub leaked: Mask = 0,

  // Those, and any that a branch may compare. That's a use too, but makes no pointer of an address.
  pub inputs: Mask = 0,

  // The places whose values are copied back into them, on some path.
  pub restored: Mask = 0,

  // The registers whose values may go on the stack while sp is unknown. Such a register may be
  // restored, though it seems to be destroyed.
  pub mislaid: u16 = 0,

  // The caller's slots that it or its callees write, even if they're then restored.
  pub written_slots: Mask = 0,

  pub has_loaded: Bool = false,  // through a pointer
  pub is_partial: Bool = false,  // Some of what it does couldn't be followed.

  // The highest of the caller's named slots at which such a pointer may have started, or -1. It's
  // for all paths, whereas the exit only has what's exposed on those that return.
  pub exposed_to_loads: i8 = -1,

  // `exit` has what all the returning paths leave, and means nothing until one has been found.
  pub readonly returns: Bool = false,
  pub readonly exit: State = State(),
}
  claim not @returns or @exit.has_sp_or_unknown()
  claim if @returns and @exit.top() is none { @exit.doubts_every_slot() }

pub fn Effect.new() -> Effect { Effect {} }

// Whether this has all that `other` does.
pub spec fn Effect.covers(self, other: Effect) -> Bool {
  (other.leaked & ~@leaked)
        | (other.inputs & ~@inputs)
        | (other.restored & ~@restored)
        | (other.written_slots & ~@written_slots)
      == 0
    and other.mislaid & ~@mislaid == 0
    and @has_loaded >= other.has_loaded
    and @is_partial >= other.is_partial
    and @exposed_to_loads >= other.exposed_to_loads
    and @keeps_exit_of(other)
}

// Whether the exit still has all that it had.
pub spec fn Effect.keeps_exit_of(self, before: Effect) -> Bool {
  not before.returns or (@returns and @exit.covers(before.exit))
}

pub spec fn Effect.has_only_new_exit(self, before: Effect) -> Bool {
  @leaked == before.leaked
    and @inputs == before.inputs
    and @restored == before.restored
    and @mislaid == before.mislaid
    and @written_slots == before.written_slots
    and @has_loaded == before.has_loaded
    and @is_partial == before.is_partial
    and @exposed_to_loads == before.exposed_to_loads
}

spec fn Effect.says_the_same_as(self, other: Effect) -> Bool {
  @has_only_new_exit(other) and @returns == other.returns and @exit.says_the_same_as(other.exit)
}

// Goes back to doing nothing, and never returning.
pub inline fn Effect.reset(edit self) {
  (@leaked, @inputs, @restored, @written_slots) = (0, 0, 0, 0)
  (@has_loaded, @is_partial, @returns) = (false, false, false)
  (@mislaid, @exposed_to_loads) = (0, -1)
}

pub inline fn Effect.copy_from(edit self, other: Effect) {
  claim self == other

  (@leaked, @inputs) = (other.leaked, other.inputs)
  (@restored, @written_slots) = (other.restored, other.written_slots)
  (@has_loaded, @is_partial, @returns) = (other.has_loaded, other.is_partial, other.returns)
  (@mislaid, @exposed_to_loads) = (other.mislaid, other.exposed_to_loads)
  @exit.copy_from(other.exit)
}

// The effect of a routine that's like this one, but gives these registers back.
pub fn Effect.keeping(take self, registers: Mask) -> Effect {
  for number in 0..sp {
    if (registers >> number) & 1 != 0 { @exit.registers[number] = entry_registers[number] }
  }

  self
}

// Returns whether the effect grew.
pub inline fn Effect.add_exit(edit self, state: State) -> Bool {
  proved require state.has_sp_or_unknown()

  // The exit has all that this return leaves, and all that the earlier ones do.
  claim @returns and @exit.covers(state) and @has_only_new_exit(old self)
  claim @keeps_exit_of(old self)
  claim result or @says_the_same_as(old self)

  var has_grown = true
  if @returns { has_grown = @exit.join(state) } else { @exit.copy_from(state) }
  @returns = true

  // An interrupt overwrites what's below sp, and that could now be anything.
  if @exit.top() is none {
    @exit.expose(whole_stack)
    _ = @exit.store_through_pointer()
  }

  has_grown
}

// Returns whether the effect grew.
pub inline fn Effect.join(edit self, other: Effect) -> Bool {
  claim @covers(old self) and @covers(other)
  claim result or (@says_the_same_as(old self) and (old self).covers(other))

  added = (other.leaked & ~@leaked)
    | (other.inputs & ~@inputs)
    | (other.restored & ~@restored)
    | (other.written_slots & ~@written_slots)
  has_grown = (added != 0)
    | (other.mislaid & ~@mislaid != 0)
    | (other.has_loaded > @has_loaded)
    | (other.is_partial > @is_partial)
    | (other.exposed_to_loads > @exposed_to_loads)
  @leaked |= other.leaked
  @inputs |= other.inputs
  @restored |= other.restored
  @mislaid |= other.mislaid
  @written_slots |= other.written_slots
  @has_loaded |= other.has_loaded
  @is_partial |= other.is_partial
  @exposed_to_loads = max(@exposed_to_loads, other.exposed_to_loads)
  (other.returns and @add_exit(other.exit)) or has_grown
}

// What every call needs of its callee's effect, in 40 bytes, so that thousands fit in the cache.
pub data Outline {
  leaked: Mask = 0,
  inputs: Mask = 0,
  mislaid: u16 = 0,
  has_loaded: Bool = false,
  is_partial: Bool = false,
  exposed_to_loads: i8 = -1,
  returns: Bool = false,

  // The rest is about the exit. `top` is sp's offset, unless sp is among `computed`.
  has_stored: Bool = false,
  has_slots: Bool = false,  // Some of the caller's slots are written, or words are left pushed.
  top: i32 = 0,
  exposed: i32 = not_exposed,  // if a pointer may reach words that the caller has afterward

  // These are sets of registers.
  kept: u16 = 0,  // may hold their own values
  computed: u16 = 0,
  doubtful: u16 = 0,  // may be overwritten unseen, which makes a kept one "unsure"
  moved: u16 = 0,     // may hold another place's value, or are stack addresses, and aren't sp
}

// Whether each field says what its comment does of the effect.
pub spec fn Outline.describes(self, effect: Effect) -> Bool {
  exit = effect.exit
  @leaked == effect.leaked
    and @inputs == effect.inputs
    and @mislaid == effect.mislaid
    and @has_loaded == effect.has_loaded
    and @is_partial == effect.is_partial
    and @exposed_to_loads == effect.exposed_to_loads
    and @returns == effect.returns
    and (not @returns
      or (@has_stored == exit.has_stored
        and @has_slots == (effect.written_slots != 0 or exit.slots.size > 0)
        and @top == (exit.top() else 0)
        and @exposed == (if exit.exposed >= 0 or @top < 0 { exit.exposed } else { not_exposed })
        and every number in 0..16 { @describes_register(number, exit.registers[number]) }))
}

pub spec fn Outline.describes_register(self, number: Int, left: Value) -> Bool {
  own = if 0 <= number < 16 { u64(1) << number } else { 0 }
  has_bit(@kept, number) == (left.origins() & own != 0)
    and has_bit(@computed, number) == (left.origins() & computed_bit != 0)
    and has_bit(@doubtful, number) == left.is_doubtful()
    and has_bit(@moved, number)
      == (number != sp and (left.is_address() or left.sources() & ~own != 0))
}

pub inline fn Effect.outline(self) -> Outline {
  claim result.describes(self)

  own = Outline {
    leaked: @leaked,
    inputs: @inputs,
    mislaid: @mislaid,
    has_loaded: @has_loaded,
    is_partial: @is_partial,
    exposed_to_loads: @exposed_to_loads,
  }

  if not @returns { return own }
  exit = @exit
  top = exit.top() else 0
  Outline {
    ..own,
    returns: true,
    has_stored: exit.has_stored,
    has_slots: @written_slots != 0 or not exit.slots.is_empty(),
    top,
    exposed: if exit.exposed >= 0 or top < 0 { exit.exposed } else { not_exposed },
    kept: registers_where(exit, (origins, bit) => origins & bit != 0),
    computed: registers_where(exit, (origins, _) => origins & computed_bit != 0),
    doubtful: registers_where(exit, (origins, _) => origins & doubt_bit != 0),
    moved: registers_where(exit, (origins, bit) => origins & (place_bits | sp_bit) & ~bit != 0)
      & u16(register_bits),
  }
}

inline fn registers_where(exit: State, test: fn(Mask, Mask) -> Bool) -> u16 {
  u16(lanes.find(exit.registers, test))
}

// The registers that may hold something else, even if nothing doubtful happens.
pub inline fn Outline.altered(self) -> Mask { u64(~@kept | @computed | @moved) & register_bits }

// The registers that aren't shown to be original.
pub inline fn Outline.changed(self) -> Mask { @altered() | (u64(@doubtful) & register_bits) }

pub inline fn Outline.doubt_for(self, register: Register) -> Value {
  Value(((u64(@doubtful) >> Int(register)) & 1) << 63)
}

// Whether its pointers all began at words that it has popped. They may still reach those that it
// leaves pushed, but nothing that its caller had before the call.
pub inline fn Outline.exposes_only_pushed(self) -> Bool {
  @exposed != not_exposed and @exposed < min(0, @top)
}

// Whether a caller may need more of the effect than this.
pub inline fn Outline.has_details(self) -> Bool { (@moved != 0) | @has_slots }

// Effects by number, each with its outline.
pub type EffectTable { pub readonly all: List<Effect>, pub readonly outlines: List<Outline> }
  // An outline is never out of date.
  claim @outlines.size == @all.size
  claim every number, outline in @outlines { outline.describes(@all[number]) }

// Each effect does nothing, and never returns.
pub fn EffectTable.new(count: Int = 0) -> EffectTable {
  EffectTable {
    all: parallel.filled_by(count, _ => Effect {}),
    outlines: List.filled(count, Outline {}),
  }
}

// Callers have to be walked again if it's `visible`.
pub type Growth = no_growth | hidden | visible

pub inline fn EffectTable.join(edit self, number: Int, other: Effect) -> Growth {
  claim @all[number].covers((old @all)[number]) and @all[number].covers(other)

  // Unless callers are told, they'd be given just what they were before.
  claim if result != :visible {
    @outlines == old @outlines
      and (not @outlines[number].has_details() or @all[number].says_the_same_as((old @all)[number]))
  }

  if not @all[number].join(other) { return :no_growth }
  outline = @all[number].outline()
  if (replace(edit @outlines[number], outline) != outline) | outline.has_details() {
    :visible
  } else {
    :hidden
  }
}

// Returns the new effect's number.
pub fn EffectTable.add(edit self, take effect: Effect) -> u32 {
  @outlines.push(effect.outline())
  @all.push(effect)
  u32(@all.size - 1)
}

pub inline fn EffectTable.set(edit self, number: Int, other: EffectTable, from: Int) {
  @outlines[number] = other.outlines[from]
  @all[number].copy_from(other.all[from])
}

pub inline fn EffectTable.prefetch(self, number: Int) {
  @outlines.prefetch(number)
  @all.prefetch(number)
  for register in [0, 8, 15] { @all[number].exit.registers.prefetch(register) }
  @all.prefetch(number + 1)
}

// The effects of one routine's callees, by the numbers of its calls. An effect is only filled in if
// its outline has details.
pub type CalleeEffects {
  pub readonly outlines: List<Outline> = [],
  pub readonly details: List<Effect> = [],
  pub readonly effects: ProofOnly<List<Effect>> = proof_only([]),  // all of them, in full
}
  claim @effects.size == @outlines.size
  claim every call, outline in @outlines {
    outline.describes(@effects[call])
      and (not outline.has_details() or @details.get(call) == @effects[call])
  }

pub fn CalleeEffects.new() -> CalleeEffects { CalleeEffects {} }

pub inline fn CalleeEffects.clear(edit self) {
  claim @effects.size == 0

  @outlines.clear()
  @effects = proof_only([])
}

pub inline fn CalleeEffects.add(edit self, table: EffectTable, number: Int) {
  claim @effects == old @effects + [table.all[number]]

  call = @outlines.size
  @outlines.push(table.outlines[number])
  @effects = proof_only(@effects + [table.all[number]])
  if not @outlines[call].has_details() { return }
  if @details.size <= call { @details.grow_to(call + 1, Effect {}) }
  @details[call].copy_from(table.all[number])
}
