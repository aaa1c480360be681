# Notes

## Rules that must always hold
Where I give targets, what these say of the firmware holds only if my targets are complete.

1. A register that is only saved and restored is never in a heading's arguments, whichever routine
   does the saving or restoring. If a helper does it through a frame pointer, this is about the routine
   whose frame it is. It holds within the limits that README.md gives under
   [An argument may be listed that isn't needed](README.md#an-argument-may-be-listed-that-isnt-needed).
2. A register is called preserved only if every returning path, through every target, gives back its
   original value, whether or not an interrupt comes, within the limit that README.md gives under
   ["Preserves" may be wrong](README.md#preserves-may-be-wrong).
3. No output depends on the order of the list's lines or targets.
4. If a routine needs a value from me, its signature lists it or warns me, within the limits that
   README.md gives.
5. A changed value is called a result exactly when some caller goes on to use it, in code that can
   be followed, within the limits that README.md gives. A read that may happen, such as one through a
   pointer, counts as a use.
6. A damaged image still gets a signature for every function that I listed. But a dump that ends
   inside a word, or before a listed address, is refused. So is a line of targets whose address
   doesn't hold a `jr` or `callr`.
7. An instruction with targets gives the same arguments, results and preserved places as using its
   register and then choosing among direct jumps or calls to them, from the lowest up.
8. A signature has a "rests on" note only if it reaches targets that I gave.

## Other rules

### The list and the report
- A list is refused if it has a CR inside a line, since that may be a line ending.
- `->` gives targets only straight after the address, with or without blanks, and is otherwise part of
  a name. A range has no blanks inside it, and either end may have `0x`. A line with no targets after
  its `->` changes no answer, but its address is still checked.
- Signatures are in order of address. An address that's listed twice gets one, with all its names. A
  routine that's called but isn't listed gets one too.
- A line has its registers first, and then its slots from the lowest up. Lines of one kind are in order
  of their first places.
- `--unresolved` lines are in order of address. Each names the lowest routine that has the instruction.

### Following the code
- Every branch is taken to go both ways, unless it compares a register with itself.
- Jumping or falling into another routine's first instruction is a tail call. A `jr` with targets is
  among the exits, once, only if it makes a tail call that returns. Its other targets are more of the
  same routine, while each target of a `callr` that's reached is a routine.
- What follows a call isn't read as code unless the call can return, through any of its targets. A
  routine that never returns has no lines for what it preserves or destroys.
- Any address outside the image is unknown code too. Nothing is called preserved on a path through
  unknown code, in that routine or any caller.

### Targets and loaded constants
- A `jr` or `callr` that can be reached without its `li`, even as a target, stays unknown in every
  routine that has it. Code at a loaded constant counts as reached once its `li` is, followed or not.
  But a `jr` whose constant is its own address is just an endless loop.
- In a full ROM, an `li` at fffff comes just before address 0.
- The order in rule 7 matters in a cycle of calls that loses sp, where direct jumps or calls can give
  other answers in another order.
- Supporting addresses cite the `jr` or `callr` itself. "Passed to" names the lowest target that takes
  the place, and not one that only copies it.

### Arguments and results
- `xor` or `sub` of a register with itself doesn't read it, and `or` or `and` is a move. Any other
  arithmetic uses its operands even if nothing uses its answer, and is never taken to undo itself,
  except on stack addresses.
- A value that's left in another place, or is on the stack where a pointer may read it, is an argument
  even if no caller uses the copy. That's not so if the copy counts as a save, or the routine has a
  "may take more" warning.
- A result that's set on only some paths doesn't make its register an argument. Its line says so.

### Saves
- A save is a copy to another register, or to the stack through sp or a frame pointer, and lasts until
  the value comes back on any path. A register that's parked in a global variable is used, since other
  code can read the variable.
- If a caller reads the copy that a save left behind, the copy is a result and the register is an
  argument. If it only stores the copy as it might a save, or where a pointer may read it, the copy is
  still a result, but the register gets a "may take" line.†
- A routine that restores a value doesn't take it just because a callee saves it where a pointer may
  read it. It gets no line if the callee leaves the value pushed, and a "may take" line if that's left
  in a slot or another register.†
- Where a save's address is passed to a callee that may read it, the "may take" line cites the call.
  A callee that only copies the address doesn't count, but a helper that passes it does.† For results,
  such a read is a use, however far up.
- If a helper saves or restores a register through a pointer to its caller's frame, and nothing uses
  the value, the caller may cite addresses in the helper. The helper takes the pointer.
- While sp is unknown, a store through sp isn't a use. Nor is one through a computed address, which
  may be a frame pointer, but that gets a "may take" line. So does a helper's store through a register
  that was made from sp, if the routine or its helpers load the stored register anywhere. A store
  through a frame pointer that the routine or a callee pushed while sp was unknown is no use either,
  and gets no line.

† The "may take" line for this case is left out if there's a "may take more" warning.

### Pointers to the stack
- Any use of a stack address that can't be followed makes a pointer. A branch that compares one makes
  none, even in a callee that it's passed to. But if that callee loads through any pointer, as to fetch
  its limit, a save at that address still gets its "may take" line.
- If a callee makes a pointer into its frame and leaves words pushed, its caller has that pointer from
  then on, even if the word where it began has been popped.
- A pointer that may read the caller's stack makes arguments of the slots up to where it starts, and
  gives a "may take more" warning for the rest. That warning doesn't count in the rules above. A caller
  that pushes those words lists them all, and has no warning.
- An offset that comes after an added or subtracted index counts only if the pointer then begins in the
  caller's stack. Of several offsets the highest counts. Any other use of the sum counts as an offset
  of 0, and so does still being in a register at a branch, a jump or a call.

### sp and the slots
- A `jr` without targets is guessed to leave sp where the routine's other exits do, and the signature
  says "probably". If none can be reached, or they disagree, sp is guessed to be as on entry. That's
  also the guess in a cycle of calls where no other exit can be reached until it's made.
- If a `callr`'s targets leave sp differently, it becomes unknown at the next instruction. There's no
  warning of that where only a `halt` or endless jumps follow.
- What's loaded from below sp may be a pointer to any of the stack.
- A routine's own frame can be any size. Between routines, the 46 stack words on each side of the
  entry's sp are followed, as that's what fits in a mask, and reaching further gives a warning.
- A slot that isn't shown is left alone, unless it's popped, sp is unknown or a warning says that the
  caller's stack may be overwritten.
