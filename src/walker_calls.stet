// What a call does, given its callee's effect.
part of walker

// Returns false if the callee isn't known to return.
inline fn Walker.call(edit self, number: u32, callees: CalleeEffects) -> Bool {
  outline = callees.outlines[number]
  @effect.is_partial |= outline.is_partial
  if traced == 1 and outline.is_partial { @add_gap(:partial_callee) }
  addresses =
    lanes.find(@frame.state.registers, (origins, _) => origins & sp_bit != 0) & register_bits
  @pass_inputs(number, outline.leaked, addresses)
  @inherit_exposure(outline.exposed)
  if outline.has_loaded { @load_through_pointer() }
  if not outline.returns { return false }

  // The callee's stores may come before it reads a slot, or after it writes one.
  if outline.has_stored { @store_through_pointer() }

  // The outputs are all worked out before any is written, since the callee may swap two places.
  singly = u64(outline.moved) | (outline.changed() & u64(outline.kept) & addresses)
  @outputs.clear()
  if outline.has_details() { @find_outputs(callees.details[number], outline.moved) }
  each_bit(singly & ~u64(outline.moved), register => @find_address_output(u8(register), outline))
  top = @output_stack(outline)
  lanes.pass_through(edit @frame.state.registers, outline.kept, outline.computed, outline.doubtful)
  if traced == 1 { @note_outputs(outline.changed() & ~singly, outline.doubtful) }
  @put_stack(top)
  if not @outputs.is_empty() { @write_outputs() }

  if outline.has_stored { @store_through_pointer() }
  @check_stack()
  true
}

// `addresses` has the registers that hold stack addresses.
inline fn Walker.pass_inputs(edit self, call: u32, inputs: Mask, addresses: Mask) {
  var singly = inputs & register_bits
  if traced == 0 {
    @effect.leaked |= lanes.sources(@frame.state.registers, singly)
    singly &= addresses
  } else {
    // What's already used here is an argument whatever the callee does with it.
    unused = (place_bits & ~@trace.used.places) | sp_bit
    singly &= lanes.find(@frame.state.registers, (origins, _) => origins & unused != 0)
  }

  each_bit(singly, input => @pass_input(call, input, @frame.state.registers[input]))
  top = @frame.state.top() else return
  each_bit(inputs & slot_bits, input => @pass_input(call, input, @read(:slot(top + input - 16))))
}

inline fn Walker.pass_input(edit self, call: u32, input: Int, value: Value) {
  @leak(value)
  if traced == 1 and value.sources() & ~@trace.used.places != 0 {
    @trace.handoffs.push(Handoff { at: @at, call, input: u8(input), sources: value.sources() })
  }
}

inline fn Walker.inherit_exposure(edit self, exposed: i32) {
  top = @frame.state.top() else return
  if exposed == not_exposed { return }
  @frame.state.expose(if exposed == whole_stack { whole_stack } else { top + exposed })
}

// Where the callee leaves sp.
inline fn Walker.output_stack(edit self, callee: Outline) -> Value {
  doubt = callee.doubt_for(sp)
  if callee.computed >> sp != 0 {
    computed | doubt
  } else {
    @output_address(stack_address(callee.top) | doubt)
  }
}

simd fn Walker.write_outputs(edit self) {
  for index in 0..@outputs.size {
    (place, value) = copy @outputs[index]
    match place {
      :register(number) => @write_register(number, value)
      :slot(offset) => @write_slot(i32(offset), value)
    }
  }
}

// Adds to the trace what `pass_through` did to these registers.
inline fn Walker.note_outputs(edit self, registers: Mask, doubtful: Mask) {
  @trace.doubted.add(lanes.sources(@frame.state.registers, registers & doubtful), @at)
  originals = lanes.find(@frame.state.registers, (origins, own) => origins & ~doubt_bit == own)
  (changed, unchanged) = (u32(registers), u32(originals))
  for k in 0..16 {
    at = if unchanged & (u32(1) << k) != 0 { never_set } else { @at }
    @frame.register_set_at[k] = if changed & (u32(1) << k) != 0 {
      at
    } else {
      @frame.register_set_at[k]
    }
  }
}

// Finds what's left in these registers, and in the slots.
simd fn Walker.find_outputs(edit self, callee: Effect, registers: Mask) {
  exit = callee.exit
  each_bit(registers, number => {
    place = Place.register(u8(number))
    @outputs.push((place, @output(place, exit.registers[number], callee.restored)))
  })

  top = @frame.state.top() else return
  for slot in exit.slots {
    @outputs.push(
      (:slot(top + slot.offset), @output(:slot(slot.offset), slot.value, callee.restored))
    )
  }

  each_bit(
    callee.written_slots >> 16,
    offset => @effect.written_slots |= Place.slot(top + offset).bit(),
  )
}

// The register holds a stack address, and the callee may leave it so.
inline fn Walker.find_address_output(edit self, register: Register, callee: Outline) {
  var value = @frame.state.registers[register]
  if (callee.computed >> Int(register)) & 1 != 0 { value = @frame.state.merge(computed, value) }
  @outputs.push((:register(register), value | callee.doubt_for(register)))
}

// Translates a stack address that a callee leaves into the caller's terms.
inline fn Walker.output_address(edit self, left: Value) -> Value {
  address = @frame.state.registers[sp].plus(left.offset()) else {
    @use(sp)
    return computed
  }

  address.with_doubt_of(left)
}

// Translates what a callee leaves in one of its places into the caller's terms.
inline fn Walker.output(edit self, place: Place, left: Value, restored_by_callee: Mask) -> Value {
  if left.is_address() { return @output_address(left) }

  top = @frame.state.top().map(offset => Int(offset))
  var joined: Value? = if left.origins() & computed_bit != 0 { computed } else { none }
  each_place(left.origins(), source => {
    var value = computed
    if source.in_caller(top) is some(own) {
      value = if source == place { @read(own) } else { @read_to_copy(own) }
      if source != place {
        if place.in_caller(top) is some(target) { @note_restore(value.sources(), target) }

        // A copy that's left over from the callee's own save is no more than that here.
        if restored_by_callee & source.bit() != 0 {
          @effect.restored |= value.sources() & own.bit()
        }
      }
    }

    joined = if joined is some(others) { @frame.state.merge(others, value) } else { value }
  })

  @inherit_doubt(joined else panic("a word is a stack address, a copy or computed"), left)
}
