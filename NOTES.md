# Notes

## Open questions
- **Where does a jump through a register leave sp, if it's the routine's only exit?** Here it's
  guessed to be as on entry. In the README's varied image, four routines that pop their arguments
  guard the jump with a `blt` of a register with itself, so their `ret` is never reached. They alone
  leave 13,227 of the 23,000 with sp unknown, and if those branches can be taken, none is. The
  alternatives are to go by a `ret` that can't be reached, or by what the callers expect.
- **Should a caller repeat a callee's "may take" line?** Here it doesn't. So a wrapper that only calls
  `show: push r1; mov r0, sp; call print; pop r1; ret` says nothing of r1, though `show` does. The
  alternative puts the line in every routine above, up to one that sets r1.
- **Should there be a warning when sp comes back down over a word?** Here there's none, since every
  new frame does that. So `push r1; addi sp, sp, 1; addi sp, sp, -1; pop r2` loses r1 silently, as
  does passing a callee the address of a word that's been popped. README.md gives this as a limit.

## Rules that must always hold
1. A register that is only saved and restored is never in a heading's arguments.
2. A register is called preserved only if every returning path gives back its original value,
   whether or not an interrupt comes.
3. The signatures don't depend on the order in which functions are listed.
4. If a routine needs a value from me, its signature lists it or warns me, within the limits that
   README.md gives.
5. A changed value is called a result exactly when some caller goes on to use it, in code that can
   be followed. A read that may happen, such as one through a pointer, counts as a use.
6. A damaged image still gets a signature for every function that I listed. But a dump that ends
   inside a word, or before a listed address, is refused.

## Other rules
- Signatures are printed in order of address. An address that's listed twice gets one, with all its
  names. A routine that's called but isn't listed gets one too.
- A list is refused if it has a CR inside a line, since that may be a line ending.
- Places on a line are in order: registers, and then slots from the lowest up. Lines of one kind are
  in order of their first places, and that goes for "may take" lines too.
- A save is a copy to another register, or to the stack through sp or a frame pointer. A register
  that's parked in a global variable is used, since other code can read the variable.
- If a caller really reads the copy that a save left behind, the register is an argument, and the
  copy is a result. If the caller only stores the copy as it might a save, or where a pointer may read
  it, the copy is still a result, but the register gets a "may take" line. That line is left out if
  there's a "may take more" warning.
- Every branch is taken to go both ways, unless it compares a register with itself.
- A pointer that a routine is given, or loads from memory, is assumed not to point at stack words that
  it or its callees reach through sp.
- A pointer that's made from sp is assumed to stay in its maker's frame, or in the caller's where it
  began. So if a routine pushes one word for a callee that reads on past it, as a wrapper of printf
  may, its own caller's words are missed.
- Jumping or falling into another routine's first instruction is a tail call.
- What follows a call that never returns isn't read as code. A routine that never returns has no
  lines for what it preserves or destroys.
- Unknown code is a call or a jump through a register, or to an address outside the image. Nothing is
  called preserved on a path through it, in that routine or any caller. Jump tables aren't followed.
- A jump through a register is guessed to leave sp where the routine's other exits do, and the
  signature says "probably". If there are none, or they disagree, sp is guessed to be as on entry.
  That's also the guess in a cycle of calls where no other exit can be reached until it's made.
- `xor` or `sub` of a register with itself doesn't read it, and `or` or `and` is a move. Any other
  arithmetic uses its operands even if nothing uses its answer, and is never taken to undo itself,
  except on stack addresses.
- A result that's set on only some paths doesn't make its register an argument. Its line says so.
- A value that's left in another place is an argument even if no caller uses the copy, unless the
  routine also restores it or has a "may take more" warning.
- A value on the stack that a pointer may read is an argument, with the same two exceptions.
  If it's left pushed, a caller that restores it doesn't take it either. Nor does it if the value is
  left in its slot or another register, but it then gets a "may take" line, unless there's a "may take
  more" warning.
- A restored value gets a "may take" line, citing the call, if its word's exact address is passed in a
  place that the callee takes, and the callee may load through a pointer. It isn't enough that the
  callee only copies that place. If it's a helper that passes the address, the line is left out where
  there's a "may take more" warning. For results, all of this counts as a use, however far up.
- A pointer that may read the caller's stack makes arguments of the slots up to where it starts, and
  gives a "may take more" warning for the rest. That warning isn't one of the exceptions above. A
  caller that pushes those words lists them all, and has no warning.
- Any use of a stack address that can't be followed is taken to make a pointer. A branch that compares
  one makes none, even in a callee that it's passed to. But if that callee loads through any pointer,
  as to fetch its limit, a save at that address still gets its "may take" line.
- A word below sp may survive or not, so nothing is known of it. A load or a store at a known address
  there gets a "may take more" warning, and what's loaded may be a pointer to any of the stack.
- While sp is unknown, a store through sp isn't a use. Nor is one through a computed address, which
  may be a frame pointer, but that gets a "may take" line.
- Nor is a store through a frame pointer that seems destroyed, since the routine or a callee pushed it
  while sp was unknown. That gets no line, as there's already a "may take more" warning.
- A routine's own frame can be any size. Between routines, the 46 stack words on each side of the
  entry's sp are followed, as that's what fits in a mask, and reaching further gives a warning.
- A slot that isn't shown is left alone, unless it's popped, sp is unknown or a warning says that the
  caller's stack may be overwritten.
- A contrived image may be slow.
