# Reviews
Bugs 1, 2, 4, 5 and 8 have since been mended, and so has the gap about stack arguments that are indexed
from a frame pointer. README.md gives the rest as limits.

## 2027-01-08, of 6de7b50
I read the code, and tried these without finding a fault:
- 130,000 small random images, with targets and loaded constants, against a separate emulator. None
  panicked, and no run lost a preserved value or used an unlisted one. Runs that load or index through
  a pointer to the stack weren't judged. I tried those by hand, and most of the bugs are there.
- 2,000 images made of repeated copies of small ones. Each copy kept the report that it has alone.
- Odd, doubled and shuffled lists, files that are cut short, linked or piped, and a full disk.
- Full ROMs of calls, pushes, listed functions or `li` pairs, and a pair that wraps from fffff to 0.
  Each took under a second. A contrived million backward branches took 12 s.

### Bugs, worst first
Assemble each as README.md shows. The examples that call `send` need this line at the end:

    send: ld r3, [r0+1]; out r3, 1; ret

**1. An argument that's spilled and reloaded before it's passed in a record is missed, with no warning.**

    main: call get; call show; halt
    get:  in r1, 1; ret
    show: push r1; li r1, 1; out r1, 2; pop r1
          push r1; li r1, 7; push r1; mov r0, sp; call send; addi sp, sp, 2; ret

`show` sends its r1 to device 1 on every run, and doesn't give it back. By rules 4 and 5 it should take
r1, or at least warn, and `get` should return r1. The program prints `show()` and `get()`. Both "destroy"
r1, and there's no "may take" line, warning or note in the whole report. Without `show`'s first four
instructions it prints `show(r1)` and `get() -> r1`. An argument that's pushed for a printf is lost too,
as this gives `log()`, with no warning:

    log:    push r1; li r1, 1; out r1, 2; pop r1
            push r1; li r1, 7; push r1; call printf; addi sp, sp, 2; ret
    printf: mov r0, sp; call send; ret

README.md excuses a save that's read through a pointer, and NOTES.md a value that the routine "also
restores". But the word that's read here is no save, and the signature itself says that r1 is destroyed.

**2. So is one that's spilled, reloaded and then left in another register.**

    f: push r1; li r1, 1; out r1, 2; pop r1; mov r0, r1; li r1, 0; ret

This should be `f(r1)`, as `f: mov r0, r1; li r1, 0; ret` is, since the value is "left in another place"
and isn't given back. The program prints `f()`, which destroys r0 and r1, with no "may take" line or
warning. It lists r1 only if some caller in the image uses r0.

**3. A result is called destroyed if it's read through a pointer, in a routine that never returns or
that calls unknown code.**

    main: call get; call die
    get:  in r1, 1; ret
    die:  push r1; li r1, 7; push r1; mov r0, sp; call send; halt

`get`'s r1 goes to device 1 on every run, and rule 5 counts a read through a pointer as a use, so this
should be `get() -> r1`. The program says that `die` "may take" r1, yet prints `get()` and "destroys r1",
with no note. It does the same to `get` if `main` ends in `halt` and `die` in
`addi sp, sp, 2; callr r5; ret`, though the read comes before the unknown call.

**4. A register is called an argument if a helper saves it through its caller's frame pointer.**

    f:    addi sp, sp, -1; mov r11, sp; call save; li r4, 0; out r4, 1; pop r4; ret
    save: st r4, [r11+0]; ret

r4 is only saved and restored, so by SPEC.md and rule 1 this should be `f()`. NOTES.md counts a copy
through a frame pointer as a save. The program prints `f(r4)` and "destroys r4". If `save` has `[sp+0]`,
which is the same word, it prints `f()` and "preserves r4".

### Gaps for the owner to decide
README.md or NOTES.md allows for each of these. I saw each, and each could hurt.
- **The assumptions about pointers can make "preserves" false,** and not just hide an argument. Here `f`
  "preserves r4", with no warning, though r4 always comes back as 1. SPEC.md makes no such exception.

      f: push r4; call g; pop r4; ret
      g: push r0; li r1, 1; add r0, sp, r1; st r1, [r0+0]; pop r0; ret

- **These need a value, and their own signatures don't say so:**
  - `f: push r2; push r1; mov r0, sp; call send; pop r1; pop r2; ret` needs r2, but "may take" only r1.
  - `f: call die` needs r1, with `die` as in bug 3.
  - `f: li r1, 7; push r1; call printf; addi sp, sp, 1; ret` needs [sp+0], with `printf` as in bug 1.
  - `f: push r1; addi sp, sp, 1; addi sp, sp, -1; pop r2; out r2, 1; ret` needs r1.
- **A loop back to a `callr` stays unknown code,** though the ticket says to follow it, as in
  `f: li r5, g; .l: callr r5; in r0, 1; bne r0, r1, .l; ret` with `g: ret`. It's NOTES.md's open question.
- **Appending `--unresolved` to a list that has no last newline** joins its first line to a name. Once
  it's filled in, `0 f0x00000 -> 1` is accepted as a function's name, and the target isn't followed.

## 2027-01-08, of 7a306a1
The code is as it was, so bugs 1 to 4 stand. I looked where that review didn't: at results, pointers to
the stack, supporting addresses, the shapes of call graphs and the assembler. I tried these too:
- 450,000 random programs against an emulator that follows results and pointers. I shrank and read a
  few of each kind of mismatch. Those had pointers that stray or dangle, the limits in README.md, causes
  like those of bugs 1 to 3 and 7, or a fault of my emulator's.
- 7,500 connected images of up to 20,000 words, with targets. None panicked. The routines, exits, "rests
  on" notes and `--unresolved` lines matched a separate model, and renaming registers changed nothing else.
- Odd command lines and names, folders and devices as files, UTF-16, and closed streams. I found no fault.

### Bugs, worst first
The numbers go on from the last review's, and `send` is as it was there.

**5. An overwritten register is called preserved, if a helper pushes it and hands back a pointer to it.**

    f: call g; li r1, 9; st r1, [r0+0]; pop r4; ret
    g: push r4; push r5; li r1, 1; add r0, sp, r1; pop r5; ret

r4 always comes back as 9, so by SPEC.md and rule 2 it should be "unsure" or destroyed. The program says
that `f` "preserves r4", with no warning. Unlike the gap above, this pointer stays in its maker's frame,
as README.md assumes. r4 is "unsure" if `g`'s code is put in place of the call, or if `g` makes the same
pointer by `push r4; li r1, 0; add r0, sp, r1; ret`. A read is missed too: with the same `g`,
`f: call g; ld r1, [r0+0]; out r1, 1; addi sp, sp, 1; ret` sends r4, yet is `f()`, with no warning.

**6. A result on the stack is called destroyed if its caller has set sp,** as a reset routine would.

    main: lui sp, 1; call get; pop r0; out r0, 1; halt
    get:  in r1, 1; push r1; ret

The word goes to device 1 on every run, so by rule 5 this should be `get() -> [sp-1]`, as it is without the
`lui`. The program prints `get()` and "destroys [sp-1]", with no note there. A result in [sp+0] is lost in
the same way, and so is one whose caller aligns sp. Rule 5's "code that can be followed" could be read
to excuse this. But results in registers are found in such a caller, even if it only pushes them, and
its only warning is about what it may take.

**7. A result is called destroyed if it's pushed as an argument, and then popped into the same register.**

    main: call get; call show; halt
    get:  in r1, 1; ret
    show: push r1; call log; pop r1; ret
    log:  ld r2, [sp+0]; push r2; li r2, 7; push r2; mov r0, sp; call send; addi sp, sp, 2; ret

`get`'s r1 goes to device 1 on every run, so by rule 5 this should be `get() -> r1`. The program prints
`log([sp+0])`, yet `show()`, `get()` and "destroys r1", with no "may take" line or warning in the report.
With `addi sp, sp, 1` for the `pop`, it finds both. README.md's limit on saves excuses `show()`, but rule
5 has no such limit. Unlike in bugs 1 and 3, r1 is given back, and `show` returns and is fully followed.

**8. A saved register becomes an argument if the code that restores it is listed as a function.**

    f:    push r11; mov r11, sp; push r4; li r4, 0; out r4, 1
    done: ld r4, [r11-1]; addi sp, sp, 1; pop r11; ret

r4 is only saved and restored, so by SPEC.md and rule 1 this should be `f()`, as it is with `.done`. The
program prints `f(r4)` and "destroys r4". It does the same if `f` calls a helper that restores r4 through
the frame pointer. Bug 4 is about the save, and this is about the restore.

**9. The assembler takes a branch's number for an address, where PROCESSOR.md says that it's a count.**

    f: beq r1, r2, 1; ret; li r4, 1; out r5, 1; ret

PROCESSOR.md says that this skips one instruction, so it should be the word 40120001, and `f` should take
r5 and destroy r4. The assembler, which README.md offers for "firmware of your own", writes 40120000 with
no complaint. The report then says `f(r1, r2)` and "preserves r0-r14". Nothing documents another meaning.

**10. Supporting addresses can cite an instruction that doesn't do what's said.**
- `f: beq r0, r1, .ok; mov r2, r4; halt; .ok: push r4; li r4, 1; pop r4; ret` has r4 "saved at 0x00001,
  restored at 0x00005". No run does both, and the save is at 3.
- `f: beq r0, r1, .ok; callr r5; halt; .ok: callr r6; ret` has "kept, unless 0x00001 overwrites it". Only
  a `halt` follows that call, and the one that matters is at 3.
- `f: li r1, 1; call g; ret` with `g: callr r5; ret` has r1 "set at 0x00001", though `g` is said to keep
  it. It's set at 0, which is what's cited if the `callr` is in `f` itself.

### Gaps for the owner to decide
- **Stack arguments that are indexed from a frame pointer are missed,** with no warning, since the pointer
  begins in the routine's own frame. That's a usual way to read a list of arguments. This gives `f()`:
  `f: push r11; mov r11, sp; in r1, 1; add r0, r11, r1; ld r0, [r0+1]; out r0, 1; pop r11; ret`.
- **A frame pointer can make up an argument.** This gives `f([sp+0])`, though nothing reads that word:

      f: mov r11, sp; call g; ret
      g: push r11; addi sp, sp, -2; li r1, 1; st r1, [sp+1]; mov r0, sp; call send; addi sp, sp, 2; pop r11; ret

- **Jumps back to an unlisted main loop cost the square of the routines.** If the loop calls 8,000
  routines, and each jumps back to it on an error, those 40,000 words take 6 s and 2.5 GB. With the loop
  listed, they take 0.01 s and 21 MB. README.md says that shared code is studied once for each routine,
  but not that listing it helps.
- **So does a long chain of calls in a cycle.** If one routine calls 23,000 in order, each of those calls
  the one before it, and each may call a handler that restarts the firmware, it takes 8.6 s. If the
  handler halts, it takes 0.02 s. I count that as contrived.
- **Routines that only call each other get no "no caller was found" note,** so their results are called
  destroyed with no hint, as r0 is in `a: beq r1, r2, .x; call b; .x: li r0, 1; ret` with `b: call a; ret`.
