// A plan goes backward through a routine, turning the places whose values are still to be used
// after each instruction into those before it. It's made once, and followed many times.
import ./code { Block, Code, Op, Position, no_block }
import ./places { Mask, each_bit, lowest_near, near_bit, near_slots_below }
import ./processor { Register, sp }
import ./effect { CalleeEffects, Effect }
import ./state { Slot }
import ./trace { Site, Trace }

// A routine's steps begin with `blocks`, and then come each block's, from the last block to the
// first. A block's number here is its position in that order.
pub type Step =
  | blocks(count: u32)
  | transfer(Transfer)
  | perhaps_use(places: u64)  // where a pointer may read them, or by a store that may be a save
  | call(Call)
  | leave

  // These come just before a call, and say what the callee does that its Call doesn't.
  | register_output(register: Register, sources: Mask)
  | slot_output(SlotOutput)
  // One that it restores may be a result of its own callees.
  | written_slots(slots: Mask, top: i32)
  | no_return

  // Hands what's live to a block that leads to this one.
  | flow(block: u32, is_last: Bool)
  | stop

  // These are for the slots that have no bit in a PlaceSet.
  | load_far(to: Register, offset: i32)
  | store_far(from: Register, offset: i32)
  | read_far(offset: i32)  // through a pointer, perhaps
  | drop_below(top: i32)

// What a run of instructions does to a PlaceSet's mask. A copy is a use only if it's live, so the
// bit `from` becomes live if the bit `to` was. Nothing asks whether sp is live, so its bit stands
// for no copy.
pub data Transfer { kept: u64 = u64.max_value(), used: u64 = 0, to: u8 = sp, from: u8 = sp }

pub inline fn Transfer.apply(self, live: u64) -> u64 {
  (live & @kept) | @used | (((live >> Int(@to)) & 1) << Int(@from))
}

// `kept` and `altered` are as in the callee's Outline.
pub data Call { index: u32, at: Position, top: i32?, kept: u16, altered: u16 }

// One of the slots in the callee's exit. `top` is sp at the call.
pub data SlotOutput { sources: Mask, top: i32, offset: i8, is_altered: Bool }

const no_floor = Int.min_value()
const no_edge = u32.max_value()

// Writes plans, one after another. It's told of each block's instructions from the last to the
// first.
pub type Planner {
  steps: List<Step> = [],  // the list that `add_plan` is adding to
  pending: Transfer = Transfer {},
  perhaps_used: u64 = 0,  // by the same instructions

  // Whether a slot that has no bit can be both live and below sp.
  has_far_stack: Bool = false,

  // No slot below this can be live, as far as the steps of this block show.
  floor: Int = no_floor,

  // The edges into each block, as linked lists. An edge's number is twice its source's, plus 0
  // or 1.
  first_edge: List<u32> = [],
  next_edge: List<u32> = [],
}

pub fn Planner.new() -> Planner { Planner {} }

inline fn Planner.add(edit self, step: Step) {
  @flush()
  @steps.push(step)
}

inline fn Planner.flush(edit self) {
  if @pending.kept != u64.max_value() or @pending.used != 0 { @steps.push(:transfer(@pending)) }
  if @perhaps_used != 0 { @steps.push(:perhaps_use(@perhaps_used)) }
  (@pending, @perhaps_used) = (Transfer {}, 0)
}

// Ends a block that no other leads to. What's live before its first call is of no interest.
fn Planner.stop(edit self) {
  (@pending, @perhaps_used) = (Transfer {}, 0)
  while @steps.last() is some(:transfer(_) | :perhaps_use(_)) { @steps.pop() }
  @steps.push(:stop)
}

inline fn Planner.use(edit self, register: Register) { @pending.used |= u64(1) << Int(register) }

inline fn Planner.set(edit self, register: Register) { @overwrite(u64(1) << Int(register)) }

inline fn Planner.overwrite(edit self, bits: u64) {
  @pending.kept &= ~bits
  @pending.used &= ~bits
  @perhaps_used &= ~bits
  @pending.from = if (bits >> Int(@pending.from)) & 1 != 0 { sp } else { @pending.from }
}

// `to` and `from` are bits of a PlaceSet.
inline fn Planner.copy_bit(edit self, to: u8, from: u8) {
  to_bit = u64(1) << Int(to)
  if @pending.used & to_bit != 0 or to == sp {
    @overwrite(to_bit)
    @pending.used |= u64(1) << Int(from)
  } else if @pending.kept & to_bit != 0 {
    if @pending.from != sp { @flush() }
    (@pending.kept, @pending.to, @pending.from) = (@pending.kept & ~to_bit, to, from)
  } else if @pending.from == to {
    @pending.from = from
  }

  if @perhaps_used & to_bit != 0 {
    @perhaps_used = (@perhaps_used & ~to_bit) | (u64(1) << Int(from))
  }
}

inline fn Planner.load(edit self, to: Register, base: Register, slot: i32?) {
  if slot is some(offset) { @floor = min(@floor, offset) }
  match slot {
    none => @set(to)
    some(offset) => if near_bit(offset) is some(bit) {
      @copy_bit(to, bit)
    } else {
      @add(:load_far(to, offset))
    }
  }

  @use(base)
}

inline fn Planner.store(edit self, from: Register, base: Register, site: Site) {
  match site.slot {
    none if site.may_be_save => @perhaps_used |= u64(1) << Int(from)
    none => @use(from)
    some(offset) => if near_bit(offset) is some(bit) {
      @copy_bit(bit, from)
    } else {
      @add(:store_far(from, offset))
    }
  }

  @use(base)
}

inline fn Planner.call(edit self, index: u32, at: Position, top: i32?, callees: CalleeEffects) {
  if top is some(offset) { @floor = min(@floor, offset) }
  callee = callees.outlines[index]
  @flush()
  if not callee.returns { @steps.push(:no_return) }
  if callee.has_details() { @add_outputs(callees.details[index], callee.moved, top) }
  @steps.push(:call(Call { index, at, top, kept: callee.kept, altered: u16(callee.altered()) }))
}

inline fn Planner.add_outputs(edit self, callee: Effect, moved: Mask, top: i32?) {
  each_bit(moved, register => {
    sources = callee.exit.registers[register].sources()
    if sources != 0 { @steps.push(:register_output(u8(register), sources)) }
  })

  base = top else return
  if callee.written_slots != 0 { @steps.push(:written_slots(callee.written_slots, base)) }
  for Slot { offset, value, .. } in callee.exit.slots {
    is_altered = not value.seems_original(:slot(offset))
    @steps.push(:slot_output(SlotOutput {
      sources: value.sources(),
      top: base,
      offset: i8(offset),
      is_altered,
    }))
  }
}

// No value outlasts being below sp.
inline fn Planner.note_top(edit self, top: i32?) {
  offset = top else return
  if offset <= @floor { return }
  @floor = offset
  @overwrite(near_slots_below(offset))
  if @has_far_stack { @add(:drop_below(offset)) }
}

// `own` is the routine's effect.
pub simd fn Planner.add_plan(
  edit self,
  edit steps: List<Step>,
  routine: Code,
  trace: Trace,
  own: Effect,
  callees: CalleeEffects,
) {
  // The planner holds the list until the plan is done, so that each method needn't be passed it.
  swap(edit @steps, edit steps)
  count = routine.blocks.size
  @steps.push(:blocks(u32(count)))
  @has_far_stack = trace.has_far_stack or own.exit.slots.any(slot => slot.offset < lowest_near)
  @find_predecessors(routine.blocks)
  for number, block in reverse routine.blocks {
    @floor = no_floor
    for index in reverse block.first..block.end {
      @add_op(routine.ops[index], index, trace, callees)
    }

    var edge = @first_edge[number]
    if edge == no_edge { @stop() }
    while edge != no_edge {
      earlier = edge / 2
      edge = @next_edge[edge]
      @add(:flow(u32(count - 1 - earlier), edge == no_edge))
    }
  }

  swap(edit @steps, edit steps)
}

inline fn Planner.find_predecessors(edit self, blocks: [Block]) {
  @first_edge.clear()
  @first_edge.grow_by(blocks.size, no_edge)
  @next_edge.grow_to(2 * blocks.size, no_edge)
  for number, block in blocks {
    for side, next in block.successors {
      if next == no_block { continue }
      @next_edge[2 * number + side] = replace(edit @first_edge[next], u32(2 * number + side))
    }
  }
}

inline fn Planner.add_op(edit self, op: Op, index: Int, trace: Trace, callees: CalleeEffects) {
  site = trace.sites[index]
  match op.kind {
    :locate => return
    :nothing | :set_stack | :call_unknown | :invalid => {}
    :set => @set(op.a())
    :use | :compare | :compute => {
      if op.kind == :compute { @set(op.a()) }
      @use(op.b())
      @use(op.c())
    }
    :index => @use(op.b())
    :move => @copy_bit(op.a(), op.b())
    :add_constant | :move_stack => {
      @set(op.a())
      @use(op.b())
    }
    :load | :pop => @load(op.a(), op.b(), site.slot)
    :store | :push => @store(op.a(), op.b(), site)
    :call => @call(op.number(), site.at, site.top, callees)
    :spliced_call => {
      // The callee is told what's used of its results, but its inputs are for its copy to ask for.
      @call(op.number(), site.at, site.top, callees)
      @add(:no_return)
    }
    :leave | :jump_to_unknown => {
      @add(:leave)
      @floor = no_floor
    }
  }

  if site.cells_read != 0 or site.has_far_reads { @floor = no_floor }
  @perhaps_used |= u64(site.cells_read) << 16
  if site.has_far_reads {
    for offset in trace.far_reads[index] { @add(:read_far(offset)) }
  }

  @note_top(site.top)
}
