// Follows the values in one routine along all its paths, given the effects of those that it calls.
import ./places { Mask, Place, PlaceSet, each_place, named_slots, register_bits, slot_bits, sp_bit }
import /src/processor { Register, sp }
import ./routines { Action, Routine, RoutineId }
import ./state { State, entry_state, whole_stack }
import ./trace { Effect, Handoff, Move, Site, Trace }
import ./value { Value, computed, computed_bit, doubt_bit }
import ./worklist { Worklist }

// A jump through a register is guessed to leave sp where all the other exits do, or else unchanged.
pub fn walk(routine: Routine, effects: [Effect]) -> Trace {
  trace = walk_with_guess(routine, effects, 0)
  tops = trace.other_exit_tops
  if tops.first() is some(some(top)) and top != 0 and tops.all(other => other == top) {
    return walk_with_guess(routine, effects, top)
  }

  trace
}

fn walk_with_guess(routine: Routine, effects: [Effect], top_after_jump: Int) -> Trace {
  var walker = Walker {
    top_after_jump,
    state: entry_state,
    trace: Trace { sites: List.filled(routine.steps.size, Site {}) },
    at: u32(routine.address),
  }

  var entries = List<State?>.filled(routine.blocks.size, none)
  entries[routine.entry_block] = entry_state
  var work = Worklist.starting_at(routine.entry_block, routine.blocks.size)
  while work.next() is some(block) {
    walker.state = entries[block] else panic("a block is due only once it's been reached")
    if not walker.run_block(routine, block, effects) { continue }

    for next in routine.successors.successors(block) {
      if edit entries[next] is some(entry) {
        if not entry.join(walker.state) { continue }
      } else {
        entries[next] = walker.state
      }

      work.add(next)
    }
  }

  walker.trace.returns.sort()
  walker.trace.returns.dedup()
  take walker.trace
}

type Walker {
  state: State,
  trace: Trace,
  top_after_jump: Int,

  // The step that's being followed, and its instruction's address.
  step: Int = 0,
  at: u32,
}

// Returns false if the block is cut short, by a call that isn't known to return.
fn Walker.run_block(edit self, routine: Routine, block: Int, effects: [Effect]) -> Bool {
  for index, step in routine.steps_of(block) {
    @step = routine.blocks[block].first + index
    @at = step.at
    @trace.sites[@step].top = @state.top().map(top => i32(top))
    @check_stack()
    before = copy @state
    match step.action {
      :use(register) => @use(register)
      :compare(register) => @compare(register)
      :index(register, offset) => @index(register, offset)
      :set(register) => @write(:register(register), computed)
      :add_constant(to, from, amount) => @add_constant(to, from, amount)
      :load(to, base, offset) => @load(to, base, offset)
      :store(from, base, offset) => @store(from, base, offset)
      :call(callee) => if not @call(callee, effects[callee]) { return false }
      :spliced_call(_) => return false
      :call_unknown => {
        @trace.add_gap(:unknown_call, @at)
        @run_unknown_code()
      }
      :jump_to_unknown => @jump_to_unknown()
      :leave => {
        @trace.other_exit_tops.push(@state.top())
        @leave()
      }
      :invalid => @trace.first_invalid = @trace.first_invalid else @at
      :meet => {}
    }

    @follow_lost_pointers(step.action, before, effects)
    @check_stack()
  }

  true
}

// Updates where a frame pointer may be, if it was pushed and popped while sp was unknown.
fn Walker.follow_lost_pointers(edit self, action: Action, before: State, effects: [Effect]) {
  match action {
    :set(to) => @mark_lost(to, false)
    :add_constant(to, from, _) => @mark_lost(to, is_lost(before, from))
    :load(to, base, _) => {
      is_from_stack = @trace.sites[@step].slot is not none or may_be_save(before, base)
      is_computed = @state.registers[to].origins & computed_bit != 0
      @mark_lost(to, before.has_lost_pointer_on_stack and is_from_stack and is_computed)
    }
    :store(from, base, _) => if @trace.sites[@step].slot is not none {
      @state.has_lost_pointer_on_stack |= is_lost(before, from)
    } else if may_be_save(before, base) {
      @state.has_lost_pointer_on_stack |= may_be_address(before, from)
    }
    :call(id) => if effects[id].exit is some(exit) {
      for number in u8(0)..sp {
        (left, bit) = (exit.registers[number], Place.register(number).bit())
        is_mislaid = effects[id].mislaid & bit != 0 and left.origins & computed_bit != 0
        is_copy = left.sources() & before.lost_pointers != 0
        @mark_lost(number, is_copy or (is_mislaid and may_be_address(before, number)))
      }
    }
    else => {}
  }
}

fn Walker.mark_lost(edit self, register: Register, is_now_lost: Bool) {
  bit = Place.register(register).bit() & register_bits
  @state.lost_pointers = if is_now_lost {
    @state.lost_pointers | bit
  } else {
    @state.lost_pointers & ~bit
  }
}

fn is_lost(state: State, register: Register) -> Bool {
  state.lost_pointers & Place.register(register).bit() != 0
}

fn may_be_address(state: State, register: Register) -> Bool {
  is_lost(state, register) or state.registers[register].stack_offset() is not none
}

// Whether a store through this base, to no known slot, may be to the stack.
fn may_be_save(state: State, base: Register) -> Bool {
  base == sp
    or is_lost(state, base)
    or (state.top() is none and state.registers[base].origins & computed_bit != 0)
}

// While sp is unknown, in doubt or past the named slots, an interrupt could overwrite any frame.
fn Walker.check_stack(edit self) {
  match @state.top() {
    none => @trace.add_gap(:lost_stack, @at)
    some(top) if top > named_slots => @trace.add_gap(:far_slot, @at)
    some(_) => if not @state.registers[sp].is_doubtful() { return }
  }

  @store_anywhere()
}

fn Walker.use(edit self, register: Register) {
  value = @state.registers[register]
  @trace.used.add(value.sources(), @at)
  @trace.worked_on |= value.sources()
  @leak(value)
}

// The offset counts toward where the pointer begins, if that's then in the caller's stack.
fn Walker.index(edit self, register: Register, offset: Int) {
  start = @state.registers[register].plus(offset)?.stack_offset() else -1
  if start >= 0 { @state.expose(start) } else { @use(register) }
}

// No pointer comes of this, even if it's a stack address.
fn Walker.compare(edit self, register: Register) {
  sources = @state.registers[register].sources()
  @trace.used.add(sources, @at)
  @trace.worked_on |= sources
  @trace.effect.compared |= sources
}

// The value goes where it can't be followed.
fn Walker.leak(edit self, value: Value) {
  @trace.effect.leaked |= value.sources()
  if value.stack_offset() is some(offset) { @state.expose(offset) }
}

fn Walker.read(edit self, place: Place) -> Value {
  if place is :slot(offset) and offset >= named_slots { @trace.add_gap(:far_slot, @at) }
  @state.get(place)
}

fn Walker.read_to_copy(edit self, place: Place) -> Value {
  value = @read(place)
  @trace.copied.add(value.sources() & place.bit(), @at)
  value
}

fn Walker.write(edit self, place: Place, value: Value) {
  // A pointer could read the address back, unseen.
  if place is :slot(_) and value.stack_offset() is some(offset) { @state.expose(offset) }
  @trace.effect.written_slots |= place.bit() & slot_bits
  @state.put(place, value.written(place, @at))
  if place is :register(processor.sp) | :slot(_) and @state.top() is some(top) {
    @state.discard_below(top, @at)
  }
}

// Writes a value that came from some other place.
fn Walker.write_copy(edit self, place: Place, from: Place, value: Value) {
  @note_move(Move { to: place, from, sources: value.sources() })
  @note_restore(place, value)
  @write(place, value)
}

fn Walker.note_move(edit self, move: Move) {
  @trace.moves.get_or_insert(@step, []).push_unique(move)
}

fn Walker.note_restore(edit self, place: Place, value: Value) {
  @trace.restored.add(value.sources() & place.bit(), @at)
  @trace.effect.restored |= value.sources() & place.bit()
}

// Returns the value with any doubt that there is about `cause`.
fn Walker.inherit_doubt(edit self, value: Value, cause: Value) -> Value {
  if cause.is_doubtful() { @trace.doubted.add(value.origins, @at) }
  value.with_doubt_of(cause)
}

fn Walker.add_constant(edit self, to: Register, from: Register, amount: Int) {
  if to == from and amount == 0 { return }

  if from == sp and to != sp and @state.top() is none {
    @trace.made_from_sp |= Place.register(to).bit()
  }

  if @state.registers[from].plus(amount) is some(address) {
    @write(:register(to), address)
  } else if amount == 0 and to != sp {
    @write_copy(:register(to), :register(from), @read_to_copy(:register(from)))
  } else {
    @use(from)
    @write(:register(to), computed)
  }
}

// Finds and records the slot that this step reaches, if its base holds a known stack address.
fn Walker.locate(edit self, base: Register, offset: Int) -> Int? {
  address = @state.registers[base].plus(offset)
  @trace.sites[@step].slot = address?.offset
  address?.stack_offset()
}

fn Walker.load(edit self, to: Register, base: Register, offset: Int) {
  slot = @locate(base, offset) else {
    @use(base)
    @load_through_pointer()
    @write(:register(to), computed)
    return
  }

  if @state.top() is some(top) and slot < top {
    @trace.add_gap(:below_sp, @at)
    @state.expose(whole_stack)  // What's there may be a pointer to any of it.
  }

  value = @inherit_doubt(@read_to_copy(:slot(slot)), @state.registers[base])
  @write_copy(:register(to), :slot(slot), value)

  // A value that becomes sp is used, and the stack is then unknown.
  if to == sp and value.stack_offset() is none {
    @use(sp)
    @write(:register(sp), computed)
  }
}

fn Walker.store(edit self, from: Register, base: Register, offset: Int) {
  slot = @locate(base, offset) else {
    @use(base)

    stored = @state.registers[from]
    @trace.sites[@step].may_be_save = may_be_save(@state, base)
    if not may_be_save(@state, base) {
      @trace.used.add(stored.sources(), @at)
    } else if @state.top() is none {
      @trace.effect.mislaid |= stored.sources() & register_bits
      if base != sp {
        @trace.stored_blindly.add(stored.sources(), @at)
        @trace.sites[@step].stored_blindly |= stored.sources()
      }
    } else {
      @trace.stored_by_lost_pointer |= stored.sources()
    }

    if base != sp { @leak(stored) }

    @store_through_pointer()
    return
  }

  if @state.top() is some(top) and slot < top { @trace.add_gap(:below_sp, @at) }
  if slot >= named_slots { @trace.add_gap(:far_slot, @at) }
  @write_copy(:slot(slot), :register(from), @read_to_copy(:register(from)))
  if @state.registers[base].is_doubtful() { @store_anywhere() }
}

fn Walker.load_through_pointer(edit self) {
  @trace.effect.has_loaded = true
  if @state.exposed is some(exposed) { @load_from_stack(exposed) }
}

fn Walker.load_from_stack(edit self, exposed: Int) {
  var reachable: Mask = 0, slots = PlaceSet()
  for slot in reverse @state.slots {
    sources = slot.value.sources()
    @trace.effect.leaked |= sources
    if slot.offset < 0 or exposed >= 0 {
      reachable |= sources
      slots.add(:slot(slot.offset))
    }
  }

  if exposed < whole_stack {
    for offset in 0..=exposed { reachable |= @state.get(:slot(offset)).sources() }
  } else if not @trace.effect.is_partial {
    @trace.add_gap(:stray_pointer, @at)
  }

  if 0 <= exposed < whole_stack {
    @trace.effect.exposed_to_loads = max(@trace.effect.exposed_to_loads, exposed)
    @trace.add_warning(:pointer_read, @at)
  }

  @trace.effect.leaked |= reachable
  @state.reachable |= reachable
  @trace.reachable.add(reachable, @at)
  @trace.pointer_reads[@step] = slots
  @trace.exposures[@step] = exposed
  @trace.reads.push((@step, @at, reachable))
}

fn Walker.store_through_pointer(edit self) {
  @trace.doubted.add(@state.store_through_pointer(), @at)
}

fn Walker.store_anywhere(edit self) {
  @state.expose(whole_stack)
  @store_through_pointer()
}

// Unknown code is guessed to change nothing, and everything is then in doubt.
fn Walker.run_unknown_code(edit self) {
  @store_anywhere()
  @load_through_pointer()
  for edit value in @state.registers {
    value.origins |= doubt_bit
    @trace.doubted.add(value.origins, @at)
  }
}

// The code that isn't seen is guessed to pop the frame, and return.
fn Walker.jump_to_unknown(edit self) {
  @trace.add_gap(:unknown_jump, @at)
  @write(:register(sp), Value { ..entry_state.registers[sp], offset: i32(@top_after_jump) })
  @run_unknown_code()
  @leave()
}

fn Walker.leave(edit self) {
  @trace.returns.push(@at)
  top = @state.top() else 0
  @state.slots.retain(slot => slot.offset >= top and not slot.value.is_original(:slot(slot.offset)))

  // An effect has to stop growing, even if a recursive routine writes further at each level.
  if @state.slots.any(slot => not -named_slots <= slot.offset < named_slots) {
    @trace.add_gap(:far_slot, @at)
    if @state.slots[0].offset >= named_slots { @store_anywhere() }
    @state.slots.retain(slot => -named_slots <= slot.offset < named_slots)
  }

  _ = @trace.effect.add_exit(@state)
  if @trace.effect.exit?.top() is none { @trace.add_gap(:lost_stack, @at) }
}

// Returns false if the callee isn't known to return.
fn Walker.call(edit self, id: RoutineId, callee: Effect) -> Bool {
  top = @state.top()
  if callee.is_partial { @trace.add_gap(:partial_callee, @at) }
  each_place(callee.leaked | callee.compared, input => {
    value = @read(input.in_caller(top) else return)
    if callee.leaked & input.bit() != 0 { @leak(value) }
    @trace.effect.compared |= value.sources()
    if value.stack_offset() is not none
        or (top is none and @trace.made_from_sp & input.bit() != 0) {
      @trace.shared_frames.push((id, input.bit()))
    }

    handoff = Handoff {
      at: @at,
      step: @step,
      callee: id,
      input: input.bit(),
      sources: value.sources(),
    }

    if handoff.sources != 0 { @trace.handoffs.push(handoff) }
    if callee.has_loaded and value.stack_offset() is some(offset) {
      sources = @state.get(:slot(offset)).sources()
      @trace.effect.compared |= sources
      @trace.handoffs.push(Handoff { ..handoff, sources, is_by_address: true })
    }
  })

  reaches_in = callee.exit is some(exit)
    and exit.exposed is some(exposed)
    and (exposed < whole_stack or (top else 0) < -named_slots)
    and (exposed >= 0 or (exit.top() else 0) < 0)
  if reaches_in or callee.exposed_to_loads >= 0 { @trace.shared_frames.push((id, sp_bit)) }

  if callee.exit is some(exit) and top is some(offset) { @inherit_exposure(exit, offset) }
  if callee.exposed_to_loads >= 0 and top is some(offset) {
    @trace.effect.has_loaded = true
    start = min(offset + callee.exposed_to_loads, whole_stack)
    @load_from_stack(max(start, @state.exposed else start))
  } else if callee.has_loaded {
    @load_through_pointer()
  }

  exit = callee.exit else return false
  each_place(callee.mislaid, place => {
    @trace.effect.mislaid |= @state.get(place).sources() & register_bits
  })

  // The callee's stores may come before it reads a slot, or after it writes one.
  if exit.has_stored { @store_through_pointer() }
  @take_outputs(id, exit, callee)
  if exit.has_stored { @store_through_pointer() }

  // A pointer into the callee's frame may reach the words that it has left pushed.
  if exit.exposed is not none and (exit.top() else 0) < 0 and @state.top() is some(now) {
    @state.expose(now)
  }

  true
}

fn Walker.inherit_exposure(edit self, exit: State, top: Int) {
  exposed = exit.exposed else return
  if exposed == whole_stack {
    @state.expose(whole_stack)
  } else if exposed >= min(0, exit.top() else 0) {
    @state.expose(top + exposed)
  }
}

fn Walker.take_outputs(edit self, id: RoutineId, exit: State, callee: Effect) {
  top = @state.top()

  // They're all worked out before any is written, since the callee may swap two places.
  var outputs = List<(Place, Value)>()
  each_place(callee.changed, place => {
    outputs.push((place, @output(id, place, exit.get(place), callee.restored)))
  })

  for slot in exit.slots {
    place = Place.slot(slot.offset)
    if place.in_caller(top) is some(own) {
      outputs.push((own, @output(id, place, slot.value, callee.restored)))
    }
  }

  each_place(callee.written_slots, slot => {
    @trace.effect.written_slots |= (slot.in_caller(top) else return).bit()
  })

  @write(:register(sp), @output(id, :register(sp), exit.registers[sp], 0))
  for (place, value) in outputs { @write(place, value) }
}

// Translates what a callee leaves in one of its places into the caller's terms.
fn Walker.output(
  edit self,
  id: RoutineId,
  place: Place,
  left: Value,
  restored_by_callee: Mask,
) -> Value {
  if left.stack_offset() is some(offset) {
    address = @state.registers[sp].plus(offset) else {
      @use(sp)
      return computed
    }

    return @inherit_doubt(address, left)
  }

  top = @state.top()
  var joined: Value? = if left.origins & computed_bit != 0 { computed } else { none }
  each_place(left.origins, source => {
    var value = computed
    if source.in_caller(top) is some(own) {
      value = if source == place { @read(own) } else { @read_to_copy(own) }
      if source != place {
        if place.in_caller(top) is some(to) {
          @note_restore(to, value)
          @note_move(Move {
            to,
            from: own,
            sources: value.sources(),
            by_callee: (id, source, place),
          })
        }

        // A copy that's left over from the callee's own save is no more than that here.
        if restored_by_callee & source.bit() != 0 {
          @trace.effect.restored |= value.sources() & own.bit()
        }
      }
    }

    joined = if joined is some(others) { @state.merge(others, value) } else { value }
  })

  @inherit_doubt(joined else panic("a word is a stack address, a copy or computed"), left)
}
