// What each operation does to the values in a frame, going by PROCESSOR.md. None of this is built.
// The walker is proved to follow it, shortcuts and all.
//
// The proofs start from a routine's operations. Finding its code and which calls never return,
// translating it and splicing helpers into it all come before them, so those rely on tests.
import ./code { Op }
import ./effect { Effect }
import ./frame { Frame }
import ./places { Mask, Place, has_bit }
import ./processor { Register, sp }
import ./state { State, listed, not_exposed, whole_stack }
import ./value { Value, computed, computed_bit }

// What's known of value + amount. Only a stack address survives arithmetic.
pub spec fn sum(value: Value, amount: i32) -> Value { value.plus(amount) else computed }

// What a load from base + amount gets.
pub spec fn loaded<traced>(frame: Frame<traced>, base: Value, amount: i16) -> Value {
  slot = base.offset_plus(amount) else return computed
  if base.is_doubtful() { frame.value_at(slot).doubted() } else { frame.value_at(slot) }
}

// What a register holds after an operation that isn't a call or a return.
pub spec fn register_after<traced>(frame: Frame<traced>, op: Op, number: Int) -> Value {
  require 0 <= number < 16

  registers = frame.state.registers
  (b, top) = (registers[op.b()], registers[sp])
  match op.kind {
    :set | :compute if number == op.a() => computed
    :move if number == op.a() => if b.is_address() { sum(b, 0) } else { b }
    :add_constant if number == op.a() => sum(b, op.n)
    :pop if number == op.a() => loaded(frame, top, 0)
    :load if number == op.a() => {
      value = loaded(frame, b, op.n)
      if number == sp and not value.is_address() { computed } else { value }
    }
    :push if number == sp => sum(top, -1)
    :pop if number == sp => sum(top, 1)
    :move_stack if number == sp => sum(b, op.n)
    :set_stack if number == sp => computed
    else => registers[number]
  }
}

// The same for a slot, unless it's below sp afterward.
pub spec fn slot_after<traced>(frame: Frame<traced>, op: Op, offset: i32) -> Value {
  registers = frame.state.registers
  match op.kind {
    :store if registers[op.b()].offset_plus(op.n) == offset => registers[op.a()]
    :push if sum(registers[sp], -1).offset_plus(0) == offset => register_after(frame, op, op.a())
    else => frame.value_at(offset)
  }
}

// Whether a store to base + amount could hit a slot, other than by naming it.
pub spec fn could_hit<traced>(frame: Frame<traced>, base: Value, amount: i16, offset: i32) -> Bool {
  if base.offset_plus(amount) is none { frame.state.is_exposed(offset) } else { base.is_doubtful() }
}

// Each place holds just what the rules say, though it may be in doubt too. What may have been
// overwritten unseen is unknown.
pub spec fn follows_op<traced>(before: Frame<traced>, op: Op, after: Frame<traced>) -> Bool {
  (every number in 0..16 {
    after.state.registers[number].stands_for(register_after(before, op, number))
      and (op.kind != :call_unknown or after.state.registers[number].is_unknown())
  })
    and (every offset: i32 {
      after.is_below_sp(offset) or after.value_at(offset).stands_for(slot_after(before, op, offset))
    })
    and (op.kind != :store or every offset: i32 {
      if could_hit(before, before.state.registers[op.b()], op.n, offset) {
        after.value_at(offset).is_unknown()
      }
    })
}

// The places whose values on entry an operation uses. A copy to a register or to the stack isn't a
// use, and nor is a load of one, so no save or restore is.
pub spec fn used_by<traced>(frame: Frame<traced>, op: Op) -> Mask {
  registers = frame.state.registers
  (a, b, top) = (registers[op.a()], registers[op.b()], registers[sp])
  match op.kind {
    :use | :compare | :compute => b.sources() | registers[op.c()].sources()
    :add_constant | :index | :move_stack => b.sources()
    :push | :pop => top.sources()
    :load => b.sources() | if op.a() == sp { loaded(frame, b, op.n).sources() } else { 0 }
    :store => {
      // Whatever is made from an unknown sp counts as computed.
      may_be_save = op.b() == sp
        or b.offset_plus(op.n) is not none
        or (not top.is_address() and b.origins() & computed_bit != 0)
        or has_bit(frame.lost.registers, op.b())
      b.sources() | if may_be_save { 0 } else { a.sources() }
    }
    else => 0
  }
}

// The register that an operation may give its own value back to, as a mask.
pub spec fn restored_by<traced>(frame: Frame<traced>, op: Op) -> Mask {
  if op.kind is not :move | :load | :pop { return 0 }
  register_after(frame, op, op.a()).sources() & Place.register(op.a()).bit()
}

// What's in the place that a callee knows by this bit. A slot can't be found if sp is unknown.
pub spec fn input<traced>(caller: Frame<traced>, bit: Int) -> Value {
  if 0 <= bit < 16 { return caller.state.registers[bit] }
  top = caller.state.top() else return computed
  if i32.of(top + bit - 16) is some(offset) { caller.value_at(offset) } else { computed }
}

// Whether `value` allows for whatever a callee means by `left`, given what its caller had.
pub spec fn allows_for_output<traced>(value: Value, caller: Frame<traced>, left: Value) -> Bool {
  if value.is_unknown() { return true }
  if left.is_unknown() { return false }
  if left.is_address() {
    return value.covers(sum(caller.state.registers[sp], left.offset()))
  }

  every bit in 0..64 {
    not has_bit(left.sources(), bit) or value.covers(input(caller, bit))
  }
}

// Whether `value` allows for what's in one of the caller's places after a call that returns.
pub spec fn allows_for_call<traced>(
  value: Value,
  place: Place,
  caller: Frame<traced>,
  exit: State,
) -> Bool {
  opaque

  claim result or not value.is_unknown()

  match place {
    :register(number) => allows_for_output(value, caller, exit.registers[number])
    :slot(offset) => if caller.state.top() is some(top) and i32.of(offset) is some(own) {
      match listed(exit.slots, offset - top) {
        some(left) => allows_for_output(value, caller, left)
        none => value.allows_for(caller.value_at(own))
      }
    } else {
      value.is_unknown() or i32.of(offset) is none
    }
  }
}

pub proof fn covering_allows_for_call<traced>(
  value: Value,
  covered: Value,
  place: Place,
  caller: Frame<traced>,
  exit: State,
) {
  about value.covers(covered), allows_for_call(covered, place, caller, exit)
  claim if value.covers(covered) and allows_for_call(covered, place, caller, exit) {
    allows_for_call(value, place, caller, exit)
  }
}

// This is in terms of the callee's whole effect, though the walker mostly reads only its outline.
pub spec fn follows_call<traced>(
  before: Frame<traced>,
  callee: Effect,
  after: Frame<traced>,
) -> Bool {
  exit = callee.exit
  (every number: Register {
    allows_for_call(after.state.registers[number], :register(number), before, exit)
  })
    and (every offset: i32 {
      allows_for_call(after.value_at(offset), :slot(offset), before, exit)
    })
    and after.state.exposed >= exposed_by_call(before, exit)
    and (not hands_back_pointer(exit) or after.state.exposed >= min(after.state.top() else 0, 0))
    and (not exit.has_stored or every offset: i32 {
      // A pointer that's handed back reaches the caller's own words only after the callee's stores.
      at_stores = if hands_back_pointer(exit) { before.state } else { after.state }
      not at_stores.is_exposed(offset) or after.value_at(offset).is_unknown()
    })
}

// Whether a callee leaves words pushed, and may leave a pointer to them that began further down.
spec fn hands_back_pointer(exit: State) -> Bool {
  exit.top() is some(top) and top < 0 and not_exposed < exit.exposed < top
}

// A pointer that may reach a callee's caller's slots is exposed in the caller too.
spec fn exposed_by_call<traced>(caller: Frame<traced>, exit: State) -> Int {
  top = caller.state.top() else return caller.state.exposed
  if exit.exposed < 0 { return caller.state.exposed }
  if exit.exposed == whole_stack { return whole_stack }
  max(Int(caller.state.exposed), min(top + exit.exposed, whole_stack))
}

// Whether an effect allows for returning with this frame. A caller can't rely on what's below sp.
pub spec fn allows_for_return<traced>(effect: Effect, frame: Frame<traced>) -> Bool {
  exit = effect.exit
  effect.returns
    and (every number in 0..16 { exit.registers[number].covers(frame.state.registers[number]) })
    and (every offset: i32 {
      offset < (frame.state.top() else 0)
        or exit.value_at(offset).allows_for(frame.value_at(offset))
    })
    and exit.exposed >= frame.state.exposed
    and exit.has_stored >= frame.state.has_stored
}

// Whether an effect allows for returning from code that could do anything.
pub spec fn allows_for_anything(effect: Effect) -> Bool {
  effect.returns
    and (every number in 0..16 { effect.exit.registers[number].is_unknown() })
    and (every offset: i32 { offset < 0 or effect.exit.value_at(offset).is_unknown() })
    and effect.exit.exposed == whole_stack
    and effect.exit.has_stored
}

// Whether a path goes on from one frame to another, by an operation. `callees` is by call.
pub spec fn is_step<traced>(
  before: Frame<traced>,
  op: Op,
  callees: [Effect],
  after: Frame<traced>,
) -> Bool {
  opaque

  after.is_sound() and match op.kind {
    :leave | :jump_to_unknown => false
    :call => callees.get(op.number()) is some(callee) and follows_call(before, callee, after)
    else => follows_op(before, op, after)
  }
}

// Whether a path can end at an operation, since it returns as `effect` allows, or never does.
pub spec fn is_end<traced>(
  frame: Frame<traced>,
  op: Op,
  callees: [Effect],
  effect: Effect,
) -> Bool {
  opaque

  match op.kind {
    :leave => allows_for_return(effect, frame)
    :jump_to_unknown => allows_for_anything(effect)
    :call => callees.get(op.number()) is some(callee) and not callee.returns
    else => false
  }
}

pub proof fn growth_keeps_end<traced>(
  frame: Frame<traced>,
  op: Op,
  callees: [Effect],
  effect: Effect,
  later: Effect,
) {
  require later.keeps_exit_of(effect)

  claim if is_end(frame, op, callees, effect) { is_end(frame, op, callees, later) }
}
