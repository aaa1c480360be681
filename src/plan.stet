// A plan goes backward through a routine, turning the places whose values are still to be used
// after each instruction into those before it. It's made once, and followed many times.
import graph { Graph }
import ./code { address_at }
import ./places { PlaceSet, lowest_near, near_bit, near_end, near_slots_below }
import ./processor { Register, sp }
import ./routines { Routines }
import ./trace { Effect, Trace }

// A routine's steps begin with `blocks`, and then come each block's, from the last block to the
// first. A block's number here is its position in that order.
pub type Step =
  | blocks(count: u32)
  | transfer(Transfer)
  | call(Call)
  | leave

  // Hands what's live to a block that leads to this one.
  | flow(block: u32, is_last: Bool)
  | stop

  // These are for the slots that have no bit in a PlaceSet.
  | load_far(to: Register, offset: i32)
  | store_far(from: Register, offset: i32)
  | read_far(offset: i32)
  | drop_below(top: i32)

// What a run of instructions does to a PlaceSet's mask. A copy is a use only if it's live, so the
// bit `from` becomes live if the bit `to` was. Nothing asks whether sp is live, so its bit stands
// for no copy.
pub data Transfer { kept: u64 = u64.max_value(), used: u64 = 0, to: u8 = sp, from: u8 = sp }

pub inline fn Transfer.apply(self, live: u64) -> u64 {
  (live & @kept) | @used | (((live >> Int(@to)) & 1) << Int(@from))
}

// The masks of registers are the callee's effect's, which is only needed if `is_simple` is false.
pub data Call {
  index: u32,  // among the routine's calls
  at: u32,
  top: i32?,
  kept: u16,
  altered: u16,
  is_simple: Bool,
}

const no_floor = Int.min_value()

// Writes plans, one after another. It's told of each block's instructions from the last to the
// first.
pub type Planner {
  pub steps: List<Step> = [],
  pending: Transfer = Transfer {},

  // Whether a slot that has no bit can be both live and below sp.
  has_far_stack: Bool = false,

  // No slot below this can be live, as far as the steps of this block show.
  floor: Int = no_floor,
}

pub fn Planner.new() -> Planner { Planner {} }

pub fn Planner.begin(edit self, block_count: Int, has_far_stack: Bool) {
  @steps.push(:blocks(u32(block_count)))
  @has_far_stack = has_far_stack
}

pub inline fn Planner.begin_block(edit self) { @floor = no_floor }

pub inline fn Planner.leave(edit self) {
  @add(:leave)
  @floor = no_floor
}

pub inline fn Planner.add(edit self, step: Step) {
  @flush()
  @steps.push(step)
}

inline fn Planner.flush(edit self) {
  if @pending.kept != u64.max_value() or @pending.used != 0 { @steps.push(:transfer(@pending)) }
  @pending = Transfer {}
}

// Ends a block that no other leads to. What's live before its first call is of no interest.
pub fn Planner.stop(edit self) {
  @pending = Transfer {}
  while @steps.last() is some(:transfer(_)) { @steps.pop() }
  @steps.push(:stop)
}

pub inline fn Planner.use(edit self, register: Register) {
  @pending.used |= u64(1) << Int(register)
}

pub inline fn Planner.set(edit self, register: Register) { @overwrite(u64(1) << Int(register)) }

inline fn Planner.overwrite(edit self, bits: u64) {
  @pending.kept &= ~bits
  @pending.used &= ~bits
  @pending.from = if (bits >> Int(@pending.from)) & 1 != 0 { sp } else { @pending.from }
}

// `to` and `from` are bits of a PlaceSet.
inline fn Planner.copy_bit(edit self, to: u8, from: u8) {
  to_bit = u64(1) << Int(to)
  if @pending.used & to_bit != 0 or to == sp {
    @overwrite(to_bit)
    @pending.used |= u64(1) << Int(from)
  } else if @pending.kept & to_bit != 0 {
    if @pending.from != sp { @flush() }
    (@pending.kept, @pending.to, @pending.from) = (@pending.kept & ~to_bit, to, from)
  } else if @pending.from == to {
    @pending.from = from
  }
}

pub inline fn Planner.move(edit self, to: Register, from: Register) { @copy_bit(to, from) }

pub inline fn Planner.load(edit self, to: Register, base: Register, slot: i32?) {
  if slot is some(offset) { @floor = min(@floor, offset) }
  match slot {
    none => @set(to)
    some(offset) => if near_bit(offset) is some(bit) {
      @copy_bit(to, bit)
    } else {
      @add(:load_far(to, offset))
    }
  }

  @use(base)
}

pub inline fn Planner.store(edit self, from: Register, base: Register, slot: i32?) {
  match slot {
    none => @use(from)
    some(offset) => if near_bit(offset) is some(bit) {
      @copy_bit(bit, from)
    } else {
      @add(:store_far(from, offset))
    }
  }

  @use(base)
}

pub inline fn Planner.call(edit self, index: Int, at: u32, top: i32?, callee: Effect) {
  if top is some(offset) { @floor = min(@floor, offset) }
  is_simple = callee.exit is some(exit)
    and exit.slots.is_empty()
    and callee.written_slots == 0
    and callee.moved == 0
  @add(:call(Call {
    index: u32(index),
    at,
    top,
    kept: callee.kept,
    altered: callee.altered,
    is_simple,
  }))
}

pub inline fn Planner.read_through_pointer(edit self, slots: PlaceSet) {
  @floor = no_floor
  @pending.used |= slots.mask
  for offset in slots.far_slots { @add(:read_far(i32(offset))) }
}

// No value outlasts being below sp.
pub inline fn Planner.note_top(edit self, top: i32?) {
  offset = top else return
  if offset <= @floor { return }
  @floor = offset
  @overwrite(near_slots_below(offset))
  if @has_far_stack { @add(:drop_below(offset)) }
}

pub fn plan_of(routines: Routines, id: Int, trace: Trace, effects: [Effect]) -> List<Step> {
  var planner = Planner()
  routine = routines.code(id)
  has_far_stack = trace.sites.any(site => is_far(site.top) or is_far(site.slot))
    or (effects[id].exit is some(exit) and exit.slots.any(slot => slot.offset < lowest_near))
  planner.begin(routine.blocks.size, has_far_stack)
  predecessors = Graph
    .of(routine.blocks, (edit edges, block) => block.each_successor(next => edges.add(next)))
    .reversed()
  var at: u32 = 0
  addresses = routine.ops.map(op => {
    if op.kind == :locate { at = address_at(op.number(), routines.addresses[id]) } else { at += 1 }
    at -% 1
  })

  for number, block in reverse routine.blocks {
    planner.begin_block()
    for index in reverse block.first..block.end {
      (op, site) = (routine.ops[index], trace.sites[index])
      match op.kind {
        :locate => continue
        :nothing | :set_stack | :call_unknown | :invalid => {}
        :set => planner.set(op.a())
        :use | :compute => {
          if op.kind == :compute { planner.set(op.a()) }
          planner.use(op.b())
          planner.use(op.c())
        }
        :move => planner.move(op.a(), op.b())
        :add_constant | :move_stack => {
          planner.set(op.a())
          planner.use(op.b())
        }
        :push => planner.store(op.a(), sp, site.slot)
        :load | :pop => planner.load(op.a(), op.b(), site.slot)
        :store => planner.store(op.a(), op.b(), site.slot)
        :call => {
          callee = routines.calls.successors(id)[op.number()]
          planner.call(op.number(), addresses[index], site.top, effects[callee])
        }
        :leave | :jump_to_unknown => planner.leave()
      }

      if trace.pointer_reads.get(index) is some(slots) { planner.read_through_pointer(slots) }
      planner.note_top(site.top)
    }

    earlier = predecessors.successors(number)
    if earlier.is_empty() { planner.stop() }
    for index, other in earlier {
      planner.add(:flow(u32(routine.blocks.size - 1 - other), index == earlier.size - 1))
    }
  }

  take planner.steps
}

fn is_far(offset: i32?) -> Bool {
  offset is some(known) and not lowest_near <= known < near_end
}
