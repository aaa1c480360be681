// Follows the values in one routine along all its paths, given the effects of those that it calls.
// This file has the order of the walk, and its parts say what each operation does.
part walker_calls, walker_memory, walker_terms

import cpu/simd512
import ./code { Code, Kind, Op, Position, no_block }
import ./effect { CalleeEffects, Effect, Outline }
import ./entries { Entries }
import ./frame { Frame, cell_of, cells_below }
import ./lanes { all_lanes }
import ./paths {
  growth_keeps_path_whole, have_grown, is_path, is_reached_by, is_settled, is_up_to_date,
  is_whole_path,
}
import ./places {
  BitIndex, Mask, Place, bits_of, each_bit, has_bit, near_bit, named_slots, place_bits,
  register_bits, slot_bits, sp_bit,
}
import ./processor { Register, sp }
import ./rules {
  allows_for_anything, allows_for_call, allows_for_output, allows_for_return, follows_call,
  follows_op, input, is_end, is_step, loaded, restored_by, sum, used_by,
}
import ./schedule { call_bit }
import ./state { Exposure, Slot, State, listed, never_set, not_exposed, whole_stack }
import ./trace { Gap, Handoff, Move, PointerRead, SharedFrame, Trace }
import ./value { Value, computed, computed_bit, doubt_bit, stack_address }
import ./worklist { Worklist }

// One is used for many walks, so that its lists are too. `traced` is as for a Frame, and the trace
// is left empty if it's 0.
pub type Walker<traced> {
  frame: Frame<traced> = Frame {},
  pub readonly effect: Effect = Effect(),
  pub readonly trace: Trace = Trace {},

  // Has the `call_bit` of each call that was reached.
  pub readonly calls_reached: u32 = 0,

  // Where a jump through a register is guessed to leave sp, whether one was reached, and what the
  // other exits that were reached leave in sp.
  top_after_jump: i32 = 0,
  has_jumped: Bool = false,
  sp_at_other_exits: Value? = none,

  entries: Entries<traced> = Entries(),
  due: Worklist<1> = Worklist(),

  // What a callee leaves in the caller's places, until they're written.
  outputs: List<(Place, Value)> = [],

  // For the proof of the walk: the frames along the latest block, and along each block.
  path: ProofOnly<List<Frame<traced>>> = proof_only([]),
  paths: ProofOnly<List<List<Frame<traced>>>> = proof_only([]),

  // For the proof of a call: the frame as it was before, and the callee's whole exit.
  caller: ProofOnly<Frame<traced>> = proof_only(Frame {}),
  callee: ProofOnly<State> = proof_only(State()),

  // If traced, the operation that's being followed, and its position.
  op_index: Int = 0,
  at: Position = 0,
}

pub fn Walker.new<traced>() -> Walker<traced> { Walker {} }

// A jump through a register is guessed to leave sp where the other exits do, or else as it was on
// entry. A path ends at such a jump, so the guess changes nothing about those exits.
pub inline fn Walker.walk(edit self, routine: Code, callees: CalleeEffects) {
  claim @has_settled(routine, callees.effects)

  @top_after_jump = 0
  @follow_paths(routine, callees)
  if @has_jumped and @sp_at_other_exits?.stack_offset() is some(top) and top != 0 {
    @top_after_jump = top
    @follow_paths(routine, callees)
  }
}

// Whether the latest walk, which was of this routine, had to guess about a jump before it could
// reach any of the other exits.
pub inline fn Walker.has_guessed_sp_early(self, routine: Code) -> Bool {
  @has_jumped and @sp_at_other_exits is none and routine.ops.any(op => op.kind == :leave)
}

simd fn Walker.follow_paths(edit self, routine: Code, callees: CalleeEffects) {
  // The walk doesn't stop until every path has been followed.
  claim @has_settled(routine, callees.effects)

  simd512.enable()
  @begin(routine, callees)

  // The frame is already that of this block's entry.
  var current = routine.entry_block
  while @due.next() is some(number) {
    invariant @is_settling(routine, callees.effects, none) and @is_at(current)

    if number != current { @entries.load(number, edit @frame) }
    current = @visit(routine, number, callees)
  }

  spec found = @effect
  @effect.leaked &= place_bits
  @effect.inputs |= @effect.leaked
  prove every number, entry in @entries.frames {
    entry is none
      or is_whole_path(@paths[number], routine, number, @entries.frames, callees.effects, @effect)
  } by {
    growth_keeps_path_whole(
      @paths[number],
      routine,
      number,
      callees.effects,
      @entries.frames,
      @entries.frames,
      found,
      @effect,
    )
  }

  if traced == 1 {
    @trace.returns.sort()
    @trace.returns.dedup()
  }
}

inline fn Walker.begin(edit self, routine: Code, callees: CalleeEffects) {
  claim @is_settling(routine, callees.effects, none) and @is_at(routine.entry_block)

  @effect.reset()
  (@calls_reached, @has_jumped, @sp_at_other_exits) = (0, false, none)
  if traced == 1 { @trace.reset(routine.ops.size) }
  @frame.reset()
  @entries.reset(routine.blocks.size)
  _ = @entries.arrive(routine.entry_block, @frame)
  @due.reset(routine.blocks.size)
  @due.add(routine.entry_block)
  @paths = proof_only(range_list(0, routine.blocks.size).map(_ => []))
}

// Follows a block from its entry. Returns a block whose entry is just the frame that's left, or -1.
inline fn Walker.visit(edit self, routine: Code, number: Int, callees: CalleeEffects) -> Int {
  proved require @is_settling(routine, callees.effects, number) and number != -1 and @is_at(number)
  claim @is_settling(routine, callees.effects, none) and @is_at(result)

  block = routine.blocks[number]
  var current = -1
  if @run_block(routine.ops[block.first..block.end], block.first, callees) {
    if block.successors[0] != no_block {
      current = @go_on_to(block.successors[0], current)
      if block.successors[1] != no_block { current = @go_on_to(block.successors[1], current) }
    }
  }

  prove @has_only_grown(old self)
  prove every other, path in @paths {
    path.size == 0 or is_whole_path(path, routine, other, @entries.frames, callees.effects, @effect)
  } by {
    growth_keeps_path_whole(
      path,
      routine,
      other,
      callees.effects,
      old @entries.frames,
      @entries.frames,
      old @effect,
      @effect,
    )
  }

  @paths = proof_only(@paths.with_item_at(number, @path))
  current
}

// Takes the frame to the next block. `current` and the result are as for `visit`.
inline fn Walker.go_on_to(edit self, next: Int, current: Int) -> Int {
  proved require @frame.lists_no_cells() and @frame.allows_for_interrupts()
  proved require @has_usable_entries() and @is_at(current)
  claim is_reached_by(@entries.frames, next, @frame) and @has_only_grown(old self)
  claim @has_usable_entries() and @is_at(result)

  arrival = @entries.arrive(next, @frame)
  @due.add_if(arrival != :nothing_new, next)
  if arrival == :first {
    next
  } else if arrival == :something_new and next == current {
    -1
  } else {
    current
  }
}

// Returns false if the block ends in a return, or is cut short by a call that isn't known to
// return. `first` is the index of its first operation.
inline fn Walker.run_block(edit self, ops: [Op], first: Int, callees: CalleeEffects) -> Bool {
  proved require @frame.lists_no_cells() and @frame.allows_for_interrupts()
  claim is_path(@path, ops, callees.effects) and @path[0].covers(old @frame)
  claim @effect.keeps_exit_of(old @effect)
  claim if result {
    @path.size >= ops.size
      and @path[@path.size - 1] == @frame
      and @frame.lists_no_cells()
      and @frame.allows_for_interrupts()
  } else {
    @path.size < ops.size
      and is_end(@path[@path.size - 1], ops[@path.size], callees.effects, @effect)
  }

  @path = proof_only([@frame])
  if ops.is_empty() { return true }
  if traced == 1 { @at = ops[0].number() }
  @check_stack()
  @path = proof_only([@frame])
  for index in 1..ops.size {
    // `path` has the frame before each operation so far, and each follows from the one before it.
    invariant is_path(@path, ops, callees.effects) and @path[0].covers(old @frame)
    invariant @path.size == index and @path[index - 1] == @frame

    if traced == 1 { @begin_op(first + index) }
    if not @run_op(ops[index], callees) { return false }
    if traced == 1 { @at += 1 }
    @path = proof_only(@path + [@frame])
  }

  true
}

// Returns false if the path ends here.
inline fn Walker.run_op(edit self, op: Op, callees: CalleeEffects) -> Bool {
  proved require @frame.is_sound()

  // Each instruction, call and return does to the masks all that it may do to the values.
  claim if result {
    is_step(old @frame, op, callees.effects, @frame)
  } else {
    is_end(old @frame, op, callees.effects, @effect)
  }

  claim not result or @frame.is_sound()
  claim @effect.keeps_exit_of(old @effect)

  // A save or a restore isn't counted as a use, and no restore is missed.
  claim @has_noted(old self, used_by(old @frame, op), restored_by(old @frame, op))

  if op.kind.is_plain() and @try_plain_op(op) { return true }
  match op.kind {
    :push => @push(op)
    :pop => @pop(op)
    :load => @load(op.a(), op.b(), op.n)
    :store => @store(op.a(), op.b(), op.n)
    :move_stack => @move_stack(op.b(), op.n)
    :call => {
      @calls_reached |= call_bit(op.number())
      return @call(op.number(), callees)
    }
    :leave => {
      top = @frame.state.registers[sp]
      @sp_at_other_exits = top.join(@sp_at_other_exits else top)
      @leave()
      return false
    }
    :jump_to_unknown => {
      @jump_to_unknown()
      return false
    }
    :locate => if traced == 1 { @at = op.number() - 1 }
    else => @run_rare_op(op)
  }

  true
}

inline fn Walker.begin_op(edit self, index: Int) {
  @op_index = index
  top = @frame.state.top()
  (@trace.sites[index].at, @trace.sites[index].top) = (@at, top)
  @trace.has_far_stack |= top is some(offset) and near_bit(offset) is none
}

// What an operation on registers does with the values in b and c, as masks of their origins.
type Rule {
  uses_b: Mask = 0,
  uses_c: Mask = 0,
  compares: Mask = 0,  // those that it uses only for a branch
  copies_b: Mask = 0,
  keeps_b: Mask = 0,
  adds: Mask = 0,
}

const reading = Rule { uses_b: place_bits, uses_c: place_bits | sp_bit, keeps_b: all_lanes }

table rule_of(kind: Kind) -> Rule {
  :use          => reading
  :compare      => Rule { ..reading, compares: place_bits }
  :set          => Rule { adds: computed_bit }
  :compute      => Rule { uses_b: place_bits, uses_c: place_bits | sp_bit, adds: computed_bit }
  :move         => Rule { copies_b: place_bits, keeps_b: all_lanes }
  :add_constant => Rule { uses_b: place_bits, adds: computed_bit }
  else          => Rule { keeps_b: all_lanes }
}

// By a kind's position. The plain kinds come first, so the first few rules have all of theirs.
const plain_rules: [Rule; 8] = first_rules()

fn first_rules() -> [Rule; 8] {
  var found = [Rule {}; 8]
  for index in 0..8 { found[index] = rule_of(Kind.all[index]) }
  found
}

// Follows an operation on registers, with no branch on its kind, which a processor couldn't
// predict. Returns false, and does nothing, if it reads a stack address.
inline fn Walker.try_plain_op(edit self, op: Op) -> Bool {
  proved require @frame.is_sound() and op.kind.is_plain()
  claim if result {
    @has_followed(op, old self)
  } else {
    @frame == old @frame and @has_noted(old self, 0, 0)
  }

  claim result or op.kind != :move or @frame.state.registers[op.b()].is_address()

  rule = plain_rules[Int(op.kind)]
  b = @frame.state.registers[op.b()].origins()
  c = @frame.state.registers[op.c()].origins() & rule.uses_c
  if (b | c) & sp_bit != 0 { return false }

  used = (b & rule.uses_b) | c
  @effect.leaked |= used & ~rule.compares
  @effect.inputs |= used
  @note_restore(b & rule.copies_b, :register(op.a()))
  value = Value((b & rule.keeps_b) | rule.adds)
  @frame.state.registers[op.a()] = value
  if traced == 1 {
    @note_use(used)
    is_from_sp = op.b() == sp and op.kind is :move | :add_constant
    @trace.made_from_sp |= u64(is_from_sp) << Int(op.a())
    @trace.copied.add(b & rule.copies_b & Place.register(op.b()).bit(), @at)
    @note_move(b & rule.copies_b, :register(op.b()), :register(op.a()))
    if @frame.lost.registers != 0 {
      @frame.lost.put(op.a(), op.kind is not :set | :compute and @frame.lost.has(op.b()))
    }

    edit set_at = @frame.register_set_at[op.a()]
    new = if value.seems_original(:register(op.a())) { never_set } else { @at }
    set_at = if rule.copies_b | rule.adds != 0 { new } else { set_at }
  }

  true
}

simd fn Walker.run_rare_op(edit self, op: Op) {
  proved require @frame.is_sound()
  proved require op.kind is not :push | :pop | :load | :store | :move_stack | :call | :leave
    | :jump_to_unknown
  proved require op.kind != :move or @frame.state.registers[op.b()].is_address()
  claim @has_followed(op, old self)

  simd512.enable()
  match op.kind {
    :use | :compute => {
      @use(op.b())
      @use(op.c())
      if op.kind == :compute { @write_register(op.a(), computed) }
    }
    :compare => {
      sources = @frame.state.registers[op.b()].sources() | @frame.state.registers[op.c()].sources()
      @note_use(sources)
      @effect.inputs |= sources
    }
    :index => if @frame.state.registers[op.b()].offset_plus(op.n) is some(start) and start >= 0 {
      @frame.state.expose(start)
    } else {
      @use(op.b())
    }
    :set => @write_register(op.a(), computed)
    :move | :add_constant => @add_constant(op.a(), op.b(), op.n)
    :set_stack => @write_stack(computed)
    :call_unknown => {
      @add_gap(:unknown_call)
      @run_unknown_code()
    }
    :invalid => if traced == 1 { @trace.first_invalid = @trace.first_invalid else @at }
    else => {}
  }
}

inline fn Walker.add_gap(edit self, gap: Gap) {
  @effect.is_partial = true
  if traced == 1 { @trace.add_gap(gap, @at) }
}

inline fn Walker.use(edit self, register: Register) {
  value = @frame.state.registers[register]
  @note_use(value.sources())
  @leak(value)
}

inline fn Walker.note_use(edit self, sources: Mask) {
  if traced == 0 { return }
  @trace.used.add(sources, @at)
  @trace.worked_on |= sources
}

// The value goes where it can't be followed.
inline fn Walker.leak(edit self, value: Value) {
  if value.is_address() {
    @frame.state.expose(value.offset())
  } else {
    @effect.leaked |= value.origins()
  }
}

inline fn Walker.read(edit self, place: Place) -> Value {
  match place {
    :register(number) => @frame.state.registers[number]
    :slot(offset) => {
      if offset >= named_slots { @add_gap(:far_slot) }
      @frame.slot(offset)
    }
  }
}

inline fn Walker.read_to_copy(edit self, place: Place) -> Value {
  value = @read(place)
  if traced == 1 { @trace.copied.add(value.sources() & place.bit(), @at) }
  value
}

inline fn Walker.note_move(edit self, sources: Mask, from: Place, to: Place) {
  if traced == 1 and sources != 0 {
    @trace.moves.push(Move { op: u32(@op_index), to, from, sources })
  }
}

// A value with these sources is being copied to the place.
inline fn Walker.note_restore(edit self, sources: Mask, place: Place) {
  @effect.restored |= sources & place.bit()
  if traced == 1 { @trace.restored.add(sources & place.bit(), @at) }
}

// Returns the value with any doubt that there is about `cause`.
inline fn Walker.inherit_doubt(edit self, value: Value, cause: Value) -> Value {
  if traced == 1 {
    @trace.doubted.add(if cause.is_doubtful() { value.sources() } else { 0 }, @at)
  }

  value.with_doubt_of(cause)
}

inline fn Walker.set_at_for(self, value: Value, place: Place) -> Position {
  if traced == 0 or value.seems_original(place) { never_set } else { @at }
}

// The register isn't sp.
inline fn Walker.write_register(edit self, register: Register, value: Value) {
  @frame.state.registers[register] = value
  if traced == 1 {
    @frame.register_set_at[register] = @set_at_for(value, :register(register))
    @frame.lost.put(register, false)
  }
}

// `to` isn't sp.
inline fn Walker.add_constant(edit self, to: Register, from: Register, amount: i16) {
  if @frame.state.registers[from].plus(amount) is some(address) {
    @write_register(to, address)
  } else {
    @use(from)
    @write_register(to, computed)
  }
}

// Unknown code is guessed to change nothing, and everything is then in doubt.
inline fn Walker.run_unknown_code(edit self) {
  claim @frame.keeps_slots_of(old @frame) and @frame.knows_no_slot() and @has_noted(old self, 0, 0)
  claim @frame.state.exposed == whole_stack and @frame.state.has_stored
  claim @frame.state.doubts_caller
  claim every number in 0..16 {
    @frame.state.registers[number] == (old @frame.state.registers)[number].doubted()
  }

  @store_anywhere()
  @load_through_pointer()
  lanes.doubt(edit @frame.state.registers, rows: 2)
  if traced == 1 {
    @trace.doubted.add(lanes.sources(@frame.state.registers, all_lanes), @at)
  }
}

// The code that isn't seen is guessed to pop the frame, and return.
simd fn Walker.jump_to_unknown(edit self) {
  proved require @frame.lists_no_cells()
  claim allows_for_anything(@effect) and @effect.keeps_exit_of(old @effect)
  claim @has_noted(old self, 0, 0)

  simd512.enable()
  @add_gap(:unknown_jump)
  @has_jumped = true
  @write_stack(stack_address(@top_after_jump))
  @run_unknown_code()
  @leave()
}

// The frame is of no use afterward.
simd fn Walker.leave(edit self) {
  proved require @frame.lists_no_cells() and @frame.state.has_sp_or_unknown()
  claim allows_for_return(@effect, old @frame) and @effect.keeps_exit_of(old @effect)
  claim @has_noted(old self, 0, 0)

  // A doubt about the caller's stack goes for the slots that are popped too.
  claim if old @frame.state.doubts_caller {
    every offset: i32 {
      offset >= ((old @frame.state).top() else 0) or @effect.exit.value_at(offset).is_unknown()
    }
  }

  simd512.enable()
  @frame.list_changed_slots(@frame.state.top() else 0)

  // An effect has to stop growing, even if a recursive routine writes further at each level.
  if @frame.state.slots.any(slot => not -named_slots <= slot.offset < named_slots) {
    @add_gap(:far_slot)
    if @frame.state.slots[0].offset >= named_slots { @store_anywhere() }
    @frame.state.keep_named_slots()
  }

  _ = @effect.add_exit(@frame.state)
  if @effect.exit.top() is none { @add_gap(:lost_stack) }
  if traced == 1 {
    @trace.returns.push(@at)
    @trace.exit_reachable |= @frame.reachable
    for k in 0..16 {
      @trace.exit_set_at[k] = min(@trace.exit_set_at[k], @frame.register_set_at[k])
    }
  }
}
