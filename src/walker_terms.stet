// The terms that the walker's claims use. None of this is built.
part of walker

pub spec fn Walker.has_settled(self, routine: Code, callees: [Effect]) -> Bool {
  is_settled(routine, callees, @effect, @entries.frames, @paths)
}

// Whether all would be settled but for the blocks that are due, and the one that's being visited.
spec fn Walker.is_settling(self, routine: Code, callees: [Effect], visiting: Int?) -> Bool {
  entries = @entries.frames
  entries.size == routine.blocks.size
    and @paths.size == entries.size
    and @due.first == 0
    and @due.end == entries.size
    and is_reached_by(entries, routine.entry_block, Frame<traced> {})
    and @has_usable_entries()
    and (every number, entry in entries {
      visiting == number or @due.is_due(number) or is_up_to_date(@paths[number], entry)
    })
    and every number, path in @paths {
      path.size == 0 or is_whole_path(path, routine, number, entries, callees, @effect)
    }
}

spec fn Walker.has_usable_entries(self) -> Bool {
  (every entry in @entries.frames {
    entry is not some(reached) or reached.allows_for_interrupts()
  })
    and every number: Int {
      not @due.is_due(number) or @entries.frames.get(number) is some(some(_))
    }
}

// Whether the frame will do for this block's entry. Any will do for -1.
spec fn Walker.is_at(self, block: Int) -> Bool {
  block == -1
    or (@entries.frames.get(block) is some(some(entry))
      and @frame.covers(entry)
      and @frame.lists_no_cells())
}

// Whether entries have only grown since `before`, and each one that has is due.
spec fn Walker.has_only_grown(self, before: Walker<traced>) -> Bool {
  have_grown(before.entries.frames, @entries.frames)
    and @due.first == before.due.first
    and @due.end == before.due.end
    and every number, entry in @entries.frames {
      @due.is_due(number)
        or (not before.due.is_due(number)
          and (entry is not some(now) or is_reached_by(before.entries.frames, number, now)))
    }
}

// Whether an operation that isn't a call or a return has been followed as rules.stet says.
spec fn Walker.has_followed(self, op: Op, before: Walker<traced>) -> Bool {
  follows_op(before.frame, op, @frame)
    and @frame.is_sound()
    and @has_noted(before, used_by(before.frame, op), restored_by(before.frame, op))
}

// Whether just these places have been found to be used since `before`, and at least these restored.
spec fn Walker.has_noted(self, before: Walker<traced>, used: Mask, restored: Mask) -> Bool {
  (traced == 0 or @trace.used.places == before.trace.used.places | used)
    and (before.effect.restored | restored) & ~@effect.restored == 0
}

// Whether sp is now `top`, what's below it is forgotten, and nothing else has been written.
spec fn Walker.has_moved_stack(self, before: Walker<traced>, top: Value) -> Bool {
  (every number in 0..16 {
    @frame.state.registers[number]
      == if number == sp { top } else { before.frame.state.registers[number] }
  })
    and @frame.state.exposed >= before.frame.state.exposed
    and @frame.state.has_stored >= before.frame.state.has_stored
    and (@frame.lists_no_cells() or not before.frame.lists_no_cells())
    and every offset: i32 {
      if @frame.is_below_sp(offset) {
        @frame.value_at(offset).is_unknown()
      } else {
        @frame.value_at(offset).stands_for(before.frame.value_at(offset))
      }
    }
}

// Whether one slot now holds `value`, unless it's below sp, and nothing else has been written.
spec fn Walker.has_written_slot(self, before: Walker<traced>, slot: i32, value: Value) -> Bool {
  @frame.state.registers == before.frame.state.registers
    and @frame.state.exposed >= before.frame.state.exposed
    and (@frame.lists_no_cells() or not before.frame.lists_no_cells())
    and every offset: i32 {
      if @frame.is_below_sp(offset) {
        @frame.value_at(offset).is_unknown()
      } else {
        @frame.value_at(offset)
          .stands_for(if offset == slot { value } else { before.frame.value_at(offset) })
      }
    }
}

// Whether no place has been written since `before`, and no value has been found to be used.
spec fn Walker.has_only_read(self, before: Walker<traced>) -> Bool {
  @frame.has_only_new_cells(before.frame)
    and @frame.written == before.frame.written
    and @frame.cells == before.frame.cells
    and @has_noted(before, 0, 0)
}

// Whether the value may be put in the place as the call's output.
spec fn Walker.is_output(self, place: Place, value: Value) -> Bool {
  allows_for_call(value, place, @caller, @callee)
}

spec fn Walker.has_right_outputs(self) -> Bool {
  every output in @outputs { output.0 != :register(sp) and @is_output(output.0, output.1) }
}

spec fn has_output(outputs: [(Place, Value)], place: Place, first: Int) -> Bool {
  any index in max(first, 0)..outputs.size { outputs[index].0 == place }
}

// Whether each place is as the call leaves it.
spec fn Walker.is_left_by_call(self) -> Bool {
  (every number: Register {
    @is_output(:register(number), @frame.state.registers[number])
  }) and every offset: i32 { @is_output(:slot(offset), @frame.value_at(offset)) }
}

// The same, except for places that the outputs from `first` on have yet to be written to.
spec fn Walker.awaits_outputs(self, first: Int) -> Bool {
  (every number: Register {
    @is_output(:register(number), @frame.state.registers[number])
      or has_output(@outputs, :register(number), first)
  })
    and every offset: i32 {
      @is_output(:slot(offset), @frame.value_at(offset))
        or has_output(@outputs, :slot(offset), first)
    }
}

proof fn passing_through_is_right<traced>(
  callee: Outline,
  number: Register,
  caller: Frame<traced>,
  exit: State,
) {
  require number != sp and callee.describes_register(number, exit.registers[number])
  require not has_bit(callee.moved, number)
  require not (caller.state.registers[number].is_address()
    and has_bit(callee.kept, number)
    and (has_bit(callee.computed, number) or has_bit(callee.doubtful, number)))

  claim allows_for_call(
    lanes.passed_through(
      caller.state.registers[number],
      number,
      callee.kept,
      callee.computed,
      callee.doubtful,
    ),
    :register(number),
    caller,
    exit,
  )

  prove every bit in 0..64 {
    if has_bit(exit.registers[number].sources(), bit) {
      bit == number and has_bit(callee.kept, number)
    }
  }
}
