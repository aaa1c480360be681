# Notes

## Open questions
- **Should a helper's own heading leave out a register that it only saves through its caller's frame
  pointer?** Here it's listed, as in `save(r4, r11)`, and rule 1 is taken to be about the routine whose
  frame it is. By itself the helper is the same code as the ticket's `put(r4, r7)`, which has to keep r4.

## Rules that must always hold
Where I give targets, what these say of the firmware holds only if my targets are complete.

1. A register that is only saved and restored is never in a heading's arguments, whichever routine
   does the saving or restoring.
2. A register is called preserved only if every returning path, through every target, gives back its
   original value, whether or not an interrupt comes.
3. No output depends on the order of the list's lines or targets.
4. If a routine needs a value from me, its signature lists it or warns me, within the limits that
   README.md gives.
5. A changed value is called a result exactly when some caller goes on to use it, in code that can
   be followed, within the limits that README.md gives. A read that may happen, such as one through a
   pointer, counts as a use.
6. A damaged image still gets a signature for every function that I listed. But a dump that ends
   inside a word, or before a listed address, is refused. So is a line of targets whose address
   doesn't hold a `jr` or `callr`.
7. An instruction with targets gives the same arguments, results and preserved places as using its
   register and then choosing among direct jumps or calls to them.
8. A signature has a "rests on" note only if it reaches targets that I gave.

## Other rules
- Signatures are printed in order of address. An address that's listed twice gets one, with all its
  names. A routine that's called but isn't listed gets one too.
- A list is refused if it has a CR inside a line, since that may be a line ending.
- Places on a line are in order: registers, and then slots from the lowest up. Lines of one kind are
  in order of their first places, and that goes for "may take" lines too.
- A line gives targets if `->` comes straight after its address, with or without blanks. Later in a
  name, it's part of the name. A range has no blanks inside it, and either end may have `0x`.
- A line with `->` and no targets changes no answer, but its address is still checked.
- A save is a copy to another register, or to the stack through sp or a frame pointer. A register
  that's parked in a global variable is used, since other code can read the variable.
- If a helper saves or restores a register through a pointer to its caller's frame, and nothing uses
  the value, the caller is studied with that helper's code as its own, and may cite addresses in it.
  The register gets a "may take" line unless it's then preserved. The helper's own signature still
  takes the pointer and any register that it stores, since by itself it can't know where that points.
- Where sp is unknown, a helper's store through a register that was made from sp counts as such a save
  if the routine or its helpers load the register anywhere.
- If a caller really reads the copy that a save left behind, the register is an argument, and the
  copy is a result. If the caller only stores the copy as it might a save, or where a pointer may read
  it, the copy is still a result, but the register gets a "may take" line. That line is left out if
  there's a "may take more" warning.
- Every branch is taken to go both ways, unless it compares a register with itself.
- A pointer that a routine is given, or loads from memory, is assumed not to point at stack words that
  it or its callees reach through sp.
- A pointer that's made from sp is assumed to stay in its maker's frame, or in the caller's where it
  began. So if a routine pushes one word for a callee that reads on past it, as a wrapper of printf
  may, its own caller's words are missed.
- If a callee makes a pointer into its frame and leaves words pushed, its caller is taken to have that
  pointer from then on, even if the word where it began has been popped.
- Jumping or falling into another routine's first instruction is a tail call.
- What follows a call that never returns isn't read as code. A routine that never returns has no
  lines for what it preserves or destroys.
- A `jr` or `callr` that I give no targets has one if it comes just after an `li` of its register. That's
  the constant, wrapped as a code address, unless it's outside the image. The rules for targets apply
  to it, but it earns no note. In a full ROM, the word before address 0 is fffff.
- A `jr` or `callr` that can also be reached without its `li` stays unknown, in every routine that has
  it, even in a loop. That's so if it's listed as a function, or if a jump, a branch, a call or a target
  leads straight to it from code that's reached. Code at a loaded constant counts as reached once its
  `li` is, followed or not. A `jr` whose constant is its own address is just an endless loop.
- Unknown code is a `jr` or `callr` without targets, or any address outside the image. Nothing is
  called preserved on a path through it, in that routine or any caller.
- A `jr` without targets is guessed to leave sp where the routine's other exits do, and the signature
  says "probably". If none can be reached, or they disagree, sp is guessed to be as on entry. That's
  also the guess in a cycle of calls where no other exit can be reached until it's made.
- Each target of a `callr` that's reached is a routine. If none returns, what follows isn't code. If
  they leave sp differently, it becomes unknown at the next instruction. There's no warning of that
  where only a `halt` or endless jumps follow.
- A target of a `jr` is more of the same routine, or else a tail call. The `jr` is among the exits,
  once, only if such a call returns.
- Targets are tried from the lowest up, and rule 7 is about direct jumps or calls in that order. In a
  cycle of calls that loses sp, direct ones can give other answers in another order.
- Supporting addresses cite the `jr` or `callr` itself. Where several of its targets take a place,
  "passed to" names the lowest. It doesn't name a target that only copies the place.
- A routine that reaches an instruction whose targets I gave, itself or through any chain of calls or
  tail calls, ends with a note that cites the lowest such instruction. Being a target earns no note.
- `--unresolved` prints a line for each `jr` or `callr` that's reached and has no targets, in order of
  address. It names the lowest routine that has the instruction, as that routine's heading does.
- `xor` or `sub` of a register with itself doesn't read it, and `or` or `and` is a move. Any other
  arithmetic uses its operands even if nothing uses its answer, and is never taken to undo itself,
  except on stack addresses.
- A result that's set on only some paths doesn't make its register an argument. Its line says so.
- A save lasts from the copy that's made of a place until that comes back to it, on any path. Each copy
  that's made meanwhile is put down to the save, and a copy that's made at any other time isn't.
- A value that's left in another place is an argument even if no caller uses the copy, unless that's
  put down to a save, or the routine restores the value afterward on every path, or has a "may take
  more" warning.
- A value on the stack that a pointer may read is an argument, unless that copy is put down to a save
  or the routine has a "may take more" warning. If it's left pushed, a caller that restores it doesn't
  take it either. Nor does it if the value is left in its slot or another register, but it then gets a
  "may take" line, unless there's a "may take more" warning.
- A restored value gets a "may take" line, citing the call, if its word's exact address is passed in a
  place that the callee takes, and the callee may load through a pointer. It isn't enough that the
  callee only copies that place. If it's a helper that passes the address, the line is left out where
  there's a "may take more" warning. For results, all of this counts as a use, however far up.
- A caller doesn't repeat its callee's "may take" lines.
- A pointer that may read the caller's stack makes arguments of the slots up to where it starts, and
  gives a "may take more" warning for the rest. That warning isn't one of the exceptions above. A
  caller that pushes those words lists them all, and has no warning.
- If an index is added to a known stack address or subtracted from it, a load's or a store's offset
  from the sum counts toward where the pointer begins, provided that's then in the caller's stack. Of
  several offsets the highest counts. Any other use of the sum counts as an offset of 0, and so does
  still being in a register at a branch, a jump or a call.
- Any use of a stack address that can't be followed is taken to make a pointer. A branch that compares
  one makes none, even in a callee that it's passed to. But if that callee loads through any pointer,
  as to fetch its limit, a save at that address still gets its "may take" line.
- A word below sp may survive or not, so nothing is known of it. A load or a store at a known address
  there gets a "may take more" warning, and what's loaded may be a pointer to any of the stack.
  There's no warning when sp comes back down over such a word, or a callee is passed its address.
- While sp is unknown, a store through sp isn't a use. Nor is one through a computed address, which
  may be a frame pointer, but that gets a "may take" line.
- Nor is a store through a frame pointer that seems destroyed, since the routine or a callee pushed it
  while sp was unknown. That gets no line, as there's already a "may take more" warning.
- A routine's own frame can be any size. Between routines, the 46 stack words on each side of the
  entry's sp are followed, as that's what fits in a mask, and reaching further gives a warning.
- A slot that isn't shown is left alone, unless it's popped, sp is unknown or a warning says that the
  caller's stack may be overwritten.
- An image with no `li` just before a `jr` or `callr` pays no noticeable time for following them. A
  full ROM with a thousand such pairs takes about as long as with direct calls.
- A contrived image may be slow.
