// What a call does, given its callee's effect.
part of walker

// Returns false if the callee isn't known to return.
inline fn Walker.call(edit self, number: u32, callees: CalleeEffects) -> Bool {
  proved require @frame.is_sound()
  claim callees.effects.get(number) is some(callee)
    and result == callee.returns
    and (not result or (follows_call(old @frame, callee, @frame) and @frame.is_sound()))
  claim @has_noted(old self, 0, 0)

  outline = callees.outlines[number]
  (@caller, @callee) = (proof_only(@frame), proof_only(callees.effects[number].exit))
  @effect.is_partial |= outline.is_partial
  if traced == 1 and outline.is_partial { @add_gap(:partial_callee) }
  addresses = find_addresses(@frame.state.registers)
  if traced == 1 { @note_shared_frame(number, outline) }
  @pass_inputs(number, outline, addresses)
  if not outline.exposes_only_pushed() { @inherit_exposure(outline.exposed) }
  if outline.has_loaded { @load_through_pointer(@exposure_to_loads(outline)) }
  if not outline.returns { return false }

  if outline.mislaid != 0 {
    @effect.mislaid |= u16(lanes.sources(@frame.state.registers, outline.mislaid) & register_bits)
  }

  lost = if traced == 1 { @lost_after_call(number, callees, addresses) } else { 0 }

  // The callee's stores may come before it reads a slot, or after it writes one.
  if outline.has_stored { @store_through_pointer() }
  @take_outputs(number, callees, addresses)
  spec taken = @frame
  if traced == 1 { @frame.lost.registers = lost }
  if outline.has_stored { @store_through_pointer() }
  if outline.exposes_only_pushed() { @frame.state.expose(@frame.state.top() else whole_stack) }
  @check_stack()
  prove @frame.only_adds_doubt_to(taken)
  true
}

// Notes the pointers to the frame that a callee may have, besides the addresses that it's passed.
inline fn Walker.note_shared_frame(edit self, call: u32, callee: Outline) {
  top = @frame.state.top()
  var pointers = if top is none { @trace.made_from_sp & callee.inputs } else { 0 }

  // One that begins past the named slots can only be to a frame that's deeper than those.
  is_near = callee.exposed < whole_stack or (top else 0) < -named_slots
  if callee.exposed_to_loads >= 0 or (callee.exposed != not_exposed and is_near) {
    pointers |= sp_bit
  }

  @share_frame(call, pointers)
}

inline fn Walker.share_frame(edit self, call: u32, pointers: Mask) {
  if traced == 0 or pointers == 0 { return }
  @trace.shared_frames.push(SharedFrame { call, pointers })
}

// The registers that a callee may leave with a lost frame pointer, whether or not it loses that
// itself.
inline fn Walker.lost_after_call(
  self,
  number: u32,
  callees: CalleeEffects,
  addresses: Mask,
) -> u16 {
  (callee, before) = (callees.outlines[number], @frame.lost.registers)
  var lost = (before & callee.kept) | ((before | u16(addresses)) & callee.mislaid & callee.computed)
  if before == 0 { return lost }
  each_bit(callee.moved, register => {
    sources = callees.details[number].exit.registers[register].sources()
    lost |= u16(sources & u64(before) != 0) << register
  })

  lost
}

inline fn find_addresses(registers: [Value; 16]) -> Mask {
  claim every number in 0..64 {
    has_bit(result, number) == (number < sp and registers[number].is_address())
  }

  lanes.find(registers, (origins, _) => origins & sp_bit != 0) & register_bits
}

// The outputs are all worked out before any is written, since the callee may swap two places.
inline fn Walker.take_outputs(edit self, number: u32, callees: CalleeEffects, addresses: Mask) {
  proved require callees.effects.get(number) is some(callee)
    and callee.returns
    and callee.exit == @callee
  proved require @frame.only_adds_doubt_to(@caller) and @caller.is_sound()
  proved require every bit in 0..64 {
    has_bit(addresses, bit) == (bit < sp and @caller.state.registers[bit].is_address())
  }

  claim @is_left_by_call() and @frame.lists_no_cells() and @frame.allows_for_interrupts()
  claim @frame.state.exposed >= old @frame.state.exposed and @has_noted(old self, 0, 0)

  outline = callees.outlines[number]
  prove outline.describes(callees.effects[number])
  singly = find_singly(outline, addresses)
  @outputs.clear()
  if outline.has_details() { @find_outputs(callees.details[number], outline.moved) }
  @find_address_outputs(singly, outline)

  prove every offset: i32 {
    if @caller.state.top() is some(top) and listed(@callee.slots, offset - top) is not none {
      has_output(@outputs, :slot(offset), 0)
    }
  }

  top = @output_stack(outline)
  lanes.pass_through(edit @frame.state.registers, outline.kept, outline.computed, outline.doubtful)
  prove every bit: Register {
    if bit != sp and not has_bit(singly, bit) {
      @is_output(:register(bit), @frame.state.registers[bit])
    }
  } by {
    passing_through_is_right(outline, bit, @caller, @callee)
  }

  if traced == 1 { @note_outputs(outline.changed() & ~singly, outline.doubtful) }
  @put_stack(top)
  prove every offset: i32 { @frame.value_at(offset).allows_for(@caller.value_at(offset)) }
  prove every offset: i32 {
    @is_output(:slot(offset), @frame.value_at(offset)) or has_output(@outputs, :slot(offset), 0)
  }

  prove @awaits_outputs(0)
  if not @outputs.is_empty() { @write_outputs() }
}

// The registers that `pass_through` can't be trusted with.
inline fn find_singly(callee: Outline, addresses: Mask) -> Mask {
  claim every bit in 0..64 {
    has_bit(result, bit)
      == (has_bit(callee.moved, bit)
        or (bit < sp
          and has_bit(addresses, bit)
          and has_bit(callee.kept, bit)
          and (has_bit(callee.computed, bit) or has_bit(callee.doubtful, bit))))
  }

  u64(callee.moved) | (callee.changed() & u64(callee.kept) & addresses)
}

// `addresses` has the registers that hold stack addresses.
inline fn Walker.pass_inputs(edit self, call: u32, callee: Outline, addresses: Mask) {
  claim @has_only_read(old self)

  var singly = callee.inputs & register_bits
  if traced == 0 {
    @effect.leaked |= lanes.sources(@frame.state.registers, singly & callee.leaked)
    @effect.inputs |= lanes.sources(@frame.state.registers, singly)
    singly &= addresses
  } else {
    // What's already worked on here is an argument whatever the callee does with it.
    unused = (place_bits & ~@trace.worked_on) | sp_bit
    singly &= lanes.find(@frame.state.registers, (origins, _) => origins & unused != 0)
  }

  each_bit(singly, input => @pass_input(call, callee, input, @frame.state.registers[input]))
  top = @frame.state.top() else return
  each_bit(
    callee.inputs & slot_bits,
    input => @pass_input(call, callee, input, @read(:slot(top + input - 16))),
  )
}

inline fn Walker.pass_input(edit self, call: u32, callee: Outline, input: Int, value: Value) {
  claim @has_only_read(old self)

  if (callee.leaked >> input) & 1 != 0 { @leak(value) } else { @effect.inputs |= value.sources() }
  var sources = value.sources()
  if value.is_address() and callee.has_loaded {
    sources = @frame.slot(value.offset()).sources()
    @effect.inputs |= sources
  }

  @share_frame(call, u64(value.is_address()) << input)
  if traced == 1 and sources & ~@trace.worked_on != 0 {
    @trace.handoffs.push(Handoff {
      at: @at,
      call,
      input: u8(input),
      is_by_address: value.is_address(),
      sources,
    })
  }
}

inline fn Walker.inherit_exposure(edit self, exposed: i32) {
  top = @frame.state.top() else return
  if exposed == not_exposed { return }
  @frame.state.expose(if exposed == whole_stack { whole_stack } else { top + exposed })
}

// What a callee exposes to its own loads, in the caller's terms.
inline fn Walker.exposure_to_loads(self, callee: Outline) -> Exposure {
  if callee.exposed_to_loads < 0 { return not_exposed }
  top = @frame.state.top() else return not_exposed
  min(top + callee.exposed_to_loads, whole_stack)
}

// Where the callee leaves sp.
inline fn Walker.output_stack(edit self, callee: Outline) -> Value {
  proved require @frame.only_adds_doubt_to(@caller) and @callee.has_sp_or_unknown()
  proved require callee.describes_register(sp, @callee.registers[sp])
    and callee.top == (@callee.top() else 0)
  claim @is_output(:register(sp), result) and (result.is_address() or result.is_unknown())
  claim @has_only_read(old self)

  doubt = callee.doubt_for(sp)
  if callee.computed >> sp != 0 {
    computed | doubt
  } else {
    @output_address(stack_address(callee.top) | doubt)
  }
}

simd fn Walker.write_outputs(edit self) {
  proved require @has_right_outputs() and @awaits_outputs(0)
  proved require @frame.lists_no_cells() and @frame.allows_for_interrupts()
  claim @is_left_by_call() and @frame.lists_no_cells() and @frame.allows_for_interrupts()
  claim @frame.state.exposed >= old @frame.state.exposed and @has_noted(old self, 0, 0)

  for index in 0..@outputs.size {
    invariant @awaits_outputs(index) and @frame.lists_no_cells() and @frame.allows_for_interrupts()

    (place, value) = copy @outputs[index]
    match place {
      :register(number) => @write_register(number, value)
      :slot(offset) => @write_slot(i32(offset), value)
    }
  }
}

// Adds to the trace what `pass_through` did to these registers.
inline fn Walker.note_outputs(edit self, registers: Mask, doubtful: Mask) {
  claim @has_only_read(old self)

  @trace.doubted.add(lanes.sources(@frame.state.registers, registers & doubtful), @at)
  originals = lanes.find(@frame.state.registers, (origins, own) => origins & ~doubt_bit == own)
  (changed, unchanged) = (u32(registers), u32(originals))
  for k in 0..16 {
    at = if unchanged & (u32(1) << k) != 0 { never_set } else { @at }
    @frame.register_set_at[k] = if changed & (u32(1) << k) != 0 {
      at
    } else {
      @frame.register_set_at[k]
    }
  }
}

// Finds what's left in these registers, and in the slots.
simd fn Walker.find_outputs(edit self, callee: Effect, registers: Mask) {
  proved require @frame.only_adds_doubt_to(@caller) and callee.exit == @callee
  proved require @outputs.is_empty() and every bit in sp..64 { not has_bit(registers, bit) }
  claim @has_right_outputs() and @has_only_read(old self)
  claim every number: Register {
    not has_bit(registers, number) or has_output(@outputs, :register(number), 0)
  }

  claim if @caller.state.top() is some(top) {
    every slot in callee.exit.slots { has_output(@outputs, :slot(top + slot.offset), 0) }
  }

  exit = callee.exit
  for number in bits_of(registers) {
    invariant every bit in sp..64 { not has_bit(_rest.left, bit) }
    invariant every bit: Register {
      not has_bit(registers, bit)
        or has_bit(_rest.left, bit)
        or has_output(@outputs, :register(bit), 0)
    }

    place = Place.register(u8(number))
    @add_output(place, @output(place, exit.registers[number], callee.restored))
  }

  top = @frame.state.top() else return
  for slot in exit.slots {
    @add_output(:slot(top + slot.offset), @output(:slot(slot.offset), slot.value, callee.restored))
  }

  each_bit(
    callee.written_slots >> 16,
    offset => @effect.written_slots |= Place.slot(top + offset).bit(),
  )
}

inline fn Walker.add_output(edit self, place: Place, value: Value) {
  proved require @has_right_outputs() and place != :register(sp) and @is_output(place, value)
  claim @has_right_outputs() and has_output(@outputs, place, 0)
  claim every other: Place {
    has_output(@outputs, other, 0) or not has_output(old @outputs, other, 0)
  }

  @outputs.push((place, value))
}

// Those of these registers that aren't moved hold stack addresses, which the callee may leave so.
inline fn Walker.find_address_outputs(edit self, registers: Mask, callee: Outline) {
  proved require @frame.only_adds_doubt_to(@caller) and @has_right_outputs()
  proved require every number in 0..16 {
    callee.describes_register(number, @callee.registers[number])
  }

  proved require every bit in 0..64 {
    if has_bit(registers, bit) and not has_bit(callee.moved, bit) {
      bit < sp and (has_bit(callee.computed, bit) or has_bit(callee.doubtful, bit))
    }
  }

  claim @has_right_outputs() and @has_only_read(old self)
  claim every other: Place {
    has_output(@outputs, other, 0) or not has_output(old @outputs, other, 0)
  }

  claim every bit: Register {
    not has_bit(registers, bit)
      or has_bit(callee.moved, bit)
      or has_output(@outputs, :register(bit), 0)
  }

  for number in bits_of(registers & ~u64(callee.moved)) {
    invariant every bit in 0..64 {
      not has_bit(_rest.left, bit) or (has_bit(registers, bit) and not has_bit(callee.moved, bit))
    }

    invariant every bit: Register {
      not has_bit(registers, bit)
        or has_bit(callee.moved, bit)
        or has_bit(_rest.left, bit)
        or has_output(@outputs, :register(bit), 0)
    }

    register = u8(number)
    @add_output(:register(register), @address_output(register, callee))
  }
}

inline fn Walker.address_output(edit self, register: Register, callee: Outline) -> Value {
  claim result.is_unknown()
    or not (has_bit(callee.computed, register) or has_bit(callee.doubtful, register))
  claim @has_only_read(old self)

  var value = @frame.state.registers[register]
  if (callee.computed >> Int(register)) & 1 != 0 { value = @frame.state.merge(computed, value) }
  value | callee.doubt_for(register)
}

// Translates a stack address that a callee leaves into the caller's terms.
inline fn Walker.output_address(edit self, left: Value) -> Value {
  claim result.stands_for(sum((old @frame.state.registers)[sp], left.offset()))
  claim (result.is_unknown() or not left.is_doubtful())
    and (result.is_address() or result.is_unknown())
  claim @has_only_read(old self)

  address = @frame.state.registers[sp].plus(left.offset()) else {
    @leak(@frame.state.registers[sp])
    return computed
  }

  address.with_doubt_of(left)
}

// Translates what a callee leaves in one of its places into the caller's terms.
inline fn Walker.output(edit self, place: Place, left: Value, restored_by_callee: Mask) -> Value {
  proved require @frame.only_adds_doubt_to(@caller)
  claim allows_for_output(result, @caller, left) and @has_only_read(old self)

  if left.is_address() { return @output_address(left) }

  var joined: Value? = if left.origins() & computed_bit != 0 { computed } else { none }
  for bit in bits_of(left.sources()) {
    invariant left.origins() & computed_bit == 0 or (joined is some(value) and value.is_unknown())
    invariant every done in 0..64 {
      if has_bit(left.sources(), done) and not has_bit(_rest.left, done) {
        joined is some(value) and value.covers(input(@caller, done))
      }
    }

    value = @read_source(bit, place, restored_by_callee)
    joined = if joined is some(others) { @frame.state.merge(others, value) } else { value }
  }

  @inherit_doubt(joined else panic("a word is a stack address, a copy or computed"), left)
}

// Reads the place that the callee knows by this bit, and may copy to `place`.
inline fn Walker.read_source(
  edit self,
  bit: BitIndex,
  place: Place,
  restored_by_callee: Mask,
) -> Value {
  proved require @frame.only_adds_doubt_to(@caller)
  claim result.covers(input(@caller, bit)) and @has_only_read(old self)

  (source, top) = (Place.at_bit(bit), @frame.state.top().map(offset => Int(offset)))
  own = source.in_caller(top) else return computed
  if source == place { return @read(own) }

  value = @read_to_copy(own)
  if place.in_caller(top) is some(target) {
    @note_restore(value.sources(), target)
    @note_move(value.sources(), own, target)
  }

  // A copy that's left over from the callee's own save is no more than that here.
  if restored_by_callee & source.bit() != 0 { @effect.restored |= value.sources() & own.bit() }
  value
}
