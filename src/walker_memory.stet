// What loads, stores and moves of sp do.
part of walker

// While sp is unknown, in doubt or past the named slots, an interrupt could overwrite any frame.
// This is called where a block starts, and after whatever changes sp or a slot. So between
// operations, either sp is sound or every slot is already in doubt.
inline fn Walker.check_stack(edit self) {
  claim @frame.only_adds_doubt_to(old @frame) and @has_noted(old self, 0, 0)
  claim not @frame.state.registers[sp].is_unknown() or @frame.knows_no_slot()
  claim @frame.state.exposed == old @frame.state.exposed or @frame.knows_no_slot()

  top = @frame.state.registers[sp]
  if top.origins() & (sp_bit | doubt_bit) == sp_bit and top.offset() <= named_slots { return }
  if not top.is_address() {
    @add_gap(:lost_stack)
  } else if top.offset() > named_slots {
    @add_gap(:far_slot)
  }

  @store_anywhere()
}

// sp = from + amount
inline fn Walker.move_stack(edit self, from: Register, amount: i16) {
  proved require @frame.is_sound()
  claim @has_moved_stack(old self, sum((old @frame.state.registers)[from], amount))
    and @frame.is_sound()
  claim @has_noted(old self, (old @frame.state.registers)[from].sources(), 0)

  if from == sp and @frame.state.registers[sp].plus(amount) is some(top) and top.offset() <= 0 {
    // No slot is written, and sp's doubt is as it was, so there's nothing to check.
    @frame.state.registers[sp] = top
    @frame.discard_below(top.offset(), @at)
  } else {
    @move_stack_anyhow(from, amount)
  }
}

simd fn Walker.move_stack_anyhow(edit self, from: Register, amount: i16) {
  proved require @frame.lists_no_cells()
  claim @has_moved_stack(old self, sum((old @frame.state.registers)[from], amount))
    and @frame.is_sound()
  claim @has_noted(old self, (old @frame.state.registers)[from].sources(), 0)

  simd512.enable()
  @write_stack(@frame.state.registers[from].plus(amount) else {
    @use(from)
    return @write_stack(computed)
  })
}

inline fn Walker.write_stack(edit self, top: Value) {
  proved require @frame.lists_no_cells() and (top.is_address() or top.is_unknown())
  claim @has_moved_stack(old self, top) and @frame.is_sound() and @has_noted(old self, 0, 0)

  @put_stack(top)
  @check_stack()
}

inline fn Walker.put_stack(edit self, top: Value) {
  claim @has_moved_stack(old self, top) and @has_noted(old self, 0, 0)

  @frame.state.registers[sp] = top
  if top.is_address() { @frame.discard_below(top.offset(), @at) }
}

// Finds and records the slot that this operation reaches, if its base holds a known stack address.
inline fn Walker.locate(edit self, base: Register, offset: i16) -> i32? {
  slot = @frame.state.registers[base].offset_plus(offset)
  if slot is some(known) and @frame.is_below_sp(known) { @add_gap(:below_sp) }
  if traced == 1 {
    @trace.sites[@op_index].slot = slot
    @trace.has_far_stack |= slot is some(known) and near_bit(known) is none
  }

  slot
}

inline fn Walker.load(edit self, to: Register, base: Register, offset: i16) {
  proved require @frame.is_sound()
  claim @has_followed(Op.of(:load, to, base, offset), old self)
  claim to == sp or @frame.state.registers[sp] == (old @frame.state.registers)[sp]
  claim to == sp or @frame.keeps_slots_of(old @frame)

  var value = computed, is_from_stack = @frame.may_point_to_stack(base)
  if @locate(base, offset) is some(slot) {
    is_from_stack = true
    value = @inherit_doubt(@read_to_copy(:slot(slot)), @frame.state.registers[base])
    @note_restore(value.sources(), :register(to))
    @note_move(value.sources(), :slot(slot), :register(to))

    // The word may have survived, and any routine may have left a stack address in it.
    if @frame.is_below_sp(slot) { @frame.state.expose(whole_stack) }
  } else {
    @use(base)
    @load_through_pointer()
  }

  prove value == loaded(old @frame, (old @frame.state.registers)[base], offset)
  prove @frame.only_adds_doubt_to(old @frame) and @frame.is_sound()
  prove @has_noted(
    old self,
    (old @frame.state.registers)[base].sources(),
    value.sources() & Place.register(to).bit(),
  )
  prove restored_by(old @frame, Op.of(:load, to, base, offset))
    == value.sources() & Place.register(to).bit()
  if to == sp { return @load_stack(value) }
  @write_register(to, value)
  if traced == 1 and @frame.lost.is_on_stack {
    @frame.lost.put(to, is_from_stack and value.origins() & computed_bit != 0)
  }
}

// A value that becomes sp is used, and the stack is then unknown.
simd fn Walker.load_stack(edit self, value: Value) {
  proved require @frame.lists_no_cells()
  claim @has_moved_stack(old self, if value.is_address() { value } else { computed })
    and @frame.is_sound()
  claim @has_noted(old self, value.sources(), 0)

  @put_stack(value)
  if not value.is_address() {
    @use(sp)
    @put_stack(computed)
  }

  @check_stack()
}

inline fn Walker.push(edit self, op: Op) {
  proved require @frame.is_sound() and op.kind == :push
  claim @has_followed(op, old self)

  @move_stack(sp, -1)
  @store(op.a(), sp, 0)
}

inline fn Walker.pop(edit self, op: Op) {
  proved require @frame.is_sound() and op.kind == :pop
  claim @has_followed(op, old self)

  @load(op.a(), sp, 0)
  @move_stack(sp, 1)
}

inline fn Walker.store(edit self, from: Register, base: Register, offset: i16) {
  proved require @frame.is_sound()
  claim @has_followed(Op.of(:store, from, base, offset), old self)
  claim @frame.state.registers == old @frame.state.registers

  slot = @locate(base, offset) else {
    @use(base)

    // A store through an unknown sp or frame pointer may well be a save, so it isn't a use.
    may_be_save = @frame.may_point_to_stack(base)
    if traced == 1 { @trace.sites[@op_index].may_be_save = may_be_save }
    if may_be_save { @store_blindly(from, base) } else { @store_outside(from) }
    @store_through_pointer()
    prove @frame.only_adds_doubt_to(old @frame)
    spec registers = old @frame.state.registers
    spec used = registers[base].sources() | if may_be_save { 0 } else { registers[from].sources() }
    prove @has_noted(old self, used, 0)
    return
  }

  value = @read_to_copy(:register(from))
  @note_move(value.sources(), :register(from), :slot(slot))
  if traced == 1 { @frame.lost.is_on_stack |= @frame.lost.has(from) }
  top = @frame.state.registers[sp]
  if base == sp
      and offset >= 0
      and top.offset() <= 0
      and not value.is_address()
      and cell_of(slot) is some(cell) {
    // Nothing is discarded, and this is the only slot that may yet have to be put in doubt.
    @note_restore(value.origins(), :slot(slot))
    @effect.written_slots |= Place.slot(slot).bit()
    @frame.put_cell(cell, @inherit_doubt(value, top), @set_at_for(value, :slot(slot)))
  } else {
    @store_anyhow(value, slot, base)
  }

  prove @has_written_slot(old self, slot, value)
  prove @frame.is_sound()
  prove not (old @frame.state.registers)[base].is_doubtful() or @frame.knows_no_slot()
  prove @has_noted(old self, 0, 0)
}

// This is a use, unless a caller turns out to have pointed the base at its own frame.
inline fn Walker.store_outside(edit self, from: Register) {
  claim @has_noted(old self, @frame.state.registers[from].sources(), 0)

  value = @frame.state.registers[from]
  if traced == 1 { @trace.used.add(value.sources(), @at) }
  @leak(value)
}

// The value goes to a stack word that can't be followed or, unless the base is sp, anywhere else.
inline fn Walker.store_blindly(edit self, from: Register, base: Register) {
  value = @frame.state.registers[from]
  if traced == 1 {
    @frame.lost.is_on_stack |= value.is_address() or @frame.lost.has(from)
  }

  if base != sp { @leak(value) }

  // A pointer is lost only where there's a warning, so that needs no "may take" line as well.
  if @frame.state.top() is not none {
    if traced == 1 { @trace.stored_by_lost_pointer |= value.sources() }
    return
  }

  @effect.mislaid |= u16(value.sources() & register_bits)
  if traced == 1 and base != sp {
    @trace.stored_blindly.add(value.sources(), @at)
    @trace.sites[@op_index].stored_blindly |= u16(value.sources() & register_bits)
  }
}

simd fn Walker.store_anyhow(edit self, value: Value, slot: i32, base: Register) {
  proved require @frame.is_sound()
  claim @has_written_slot(old self, slot, value)
    and @frame.is_sound()
    and @has_noted(old self, 0, 0)
  claim not @frame.state.registers[base].is_doubtful() or @frame.knows_no_slot()

  simd512.enable()
  if slot >= named_slots { @add_gap(:far_slot) }
  @note_restore(value.sources(), :slot(slot))
  @write_slot(slot, value)
  if @frame.state.registers[base].is_doubtful() { @store_anywhere() }
  @check_stack()
}

inline fn Walker.write_slot(edit self, offset: i32, value: Value) {
  claim @has_written_slot(old self, offset, value) and @has_noted(old self, 0, 0)

  // A pointer could read the address back, unseen.
  if value.is_address() { @frame.state.expose(value.offset()) }
  @effect.written_slots |= Place.slot(offset).bit()
  @frame.put(Slot { offset, set_at: @set_at_for(value, :slot(offset)), value })
  if @frame.state.top() is some(top) { @frame.discard_below(top, @at) }
}

// `by_callee` is what a callee exposes to its own loads, perhaps on a path that never returns.
inline fn Walker.load_through_pointer(edit self, by_callee: Exposure = not_exposed) {
  @effect.has_loaded = true
  exposed = max(@frame.state.exposed, by_callee)
  if exposed != not_exposed { @load_from_exposed_stack(exposed) }
}

simd fn Walker.load_from_exposed_stack(edit self, exposed: Exposure) {
  claim @frame.state == old @frame.state
    and @frame.written == old @frame.written
    and @frame.cells == old @frame.cells
  claim @has_noted(old self, 0, 0)

  simd512.enable()
  on_stack = lanes.sources(@frame.cells, @frame.written)
  @effect.leaked |= on_stack
  for slot in @frame.state.slots { @effect.leaked |= slot.value.sources() }

  var reachable: Mask = 0
  if exposed == whole_stack {
    if not @effect.is_partial { @add_gap(:stray_pointer) }
  } else if exposed >= 0 {
    for offset in 0..=exposed { reachable |= @frame.slot(offset).sources() }
    @effect.leaked |= reachable

    // It may read further up too. Each caller sees to that for itself, so the effect isn't partial.
    @effect.exposed_to_loads = max(@effect.exposed_to_loads, i8(exposed))
    if traced == 1 { @trace.add_gap(:pointer_read, @at) }
  }

  if traced == 0 { return }
  end = if exposed < 0 { 0 } else { Int.max_value() }
  cells = @frame.written & cells_below(end)
  reachable |= if cells == @frame.written { on_stack } else { lanes.sources(@frame.cells, cells) }
  @trace.sites[@op_index].cells_read = cells
  @trace.sites[@op_index].has_far_reads = not @frame.state.slots.is_empty()
  if not @frame.state.slots.is_empty() {
    far = @frame.state.slots.filter(slot => slot.offset < end)
    for slot in far { reachable |= slot.value.sources() }
    @trace.has_far_stack = true
    @trace.far_reads[@op_index] = far.map(slot => slot.offset)
  }

  @frame.reachable |= reachable
  @trace.reachable.add(reachable, @at)
  @trace.pointer_reads.push(PointerRead { op: u32(@op_index), exposed, sources: reachable })
}

inline fn Walker.store_through_pointer(edit self) {
  claim @frame.only_adds_doubt_to(old @frame) and @has_noted(old self, 0, 0)
  claim every offset: i32 {
    @frame.state.value_at(offset).stands_for((old @frame.state).value_at(offset))
  }

  claim @frame.state.has_stored and @frame.state.exposed == old @frame.state.exposed
  claim every offset: i32 {
    not @frame.state.is_exposed(offset) or @frame.value_at(offset).is_unknown()
  }

  doubted = @frame.store_through_pointer()
  if traced == 1 { @trace.doubted.add(doubted, @at) }
}

inline fn Walker.store_anywhere(edit self) {
  @frame.state.exposed = whole_stack
  @store_through_pointer()
}
