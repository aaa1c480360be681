# Reviews

## 2027-01-08, of 6de7b50
I read the code, and tried these without finding a fault:
- 130,000 small random images, with targets and loaded constants, against a separate emulator. None
  panicked, and no run lost a preserved value or used an unlisted one. Runs that load or index through
  a pointer to the stack weren't judged. I tried those by hand, and most of the bugs are there.
- 2,000 images made of repeated copies of small ones. Each copy kept the report that it has alone.
- Odd, doubled and shuffled lists, files that are cut short, linked or piped, and a full disk.
- Full ROMs of calls, pushes, listed functions or `li` pairs, and a pair that wraps from fffff to 0.
  Each took under a second. A contrived million backward branches took 12 s.

### Bugs, worst first
Assemble each as README.md shows. The examples that call `send` need this line at the end:

    send: ld r3, [r0+1]; out r3, 1; ret

**1. An argument that's spilled and reloaded before it's passed in a record is missed, with no warning.**

    main: call get; call show; halt
    get:  in r1, 1; ret
    show: push r1; li r1, 1; out r1, 2; pop r1
          push r1; li r1, 7; push r1; mov r0, sp; call send; addi sp, sp, 2; ret

`show` sends its r1 to device 1 on every run, and doesn't give it back. By rules 4 and 5 it should take
r1, or at least warn, and `get` should return r1. The program prints `show()` and `get()`. Both "destroy"
r1, and there's no "may take" line, warning or note in the whole report. Without `show`'s first four
instructions it prints `show(r1)` and `get() -> r1`. An argument that's pushed for a printf is lost too,
as this gives `log()`, with no warning:

    log:    push r1; li r1, 1; out r1, 2; pop r1
            push r1; li r1, 7; push r1; call printf; addi sp, sp, 2; ret
    printf: mov r0, sp; call send; ret

README.md excuses a save that's read through a pointer, and NOTES.md a value that the routine "also
restores". But the word that's read here is no save, and the signature itself says that r1 is destroyed.

**2. So is one that's spilled, reloaded and then left in another register.**

    f: push r1; li r1, 1; out r1, 2; pop r1; mov r0, r1; li r1, 0; ret

This should be `f(r1)`, as `f: mov r0, r1; li r1, 0; ret` is, since the value is "left in another place"
and isn't given back. The program prints `f()`, which destroys r0 and r1, with no "may take" line or
warning. It lists r1 only if some caller in the image uses r0.

**3. A result is called destroyed if it's read through a pointer, in a routine that never returns or
that calls unknown code.**

    main: call get; call die
    get:  in r1, 1; ret
    die:  push r1; li r1, 7; push r1; mov r0, sp; call send; halt

`get`'s r1 goes to device 1 on every run, and rule 5 counts a read through a pointer as a use, so this
should be `get() -> r1`. The program says that `die` "may take" r1, yet prints `get()` and "destroys r1",
with no note. It does the same to `get` if `main` ends in `halt` and `die` in
`addi sp, sp, 2; callr r5; ret`, though the read comes before the unknown call.

**4. A register is called an argument if a helper saves it through its caller's frame pointer.**

    f:    addi sp, sp, -1; mov r11, sp; call save; li r4, 0; out r4, 1; pop r4; ret
    save: st r4, [r11+0]; ret

r4 is only saved and restored, so by SPEC.md and rule 1 this should be `f()`. NOTES.md counts a copy
through a frame pointer as a save. The program prints `f(r4)` and "destroys r4". If `save` has `[sp+0]`,
which is the same word, it prints `f()` and "preserves r4".

### Gaps for the owner to decide
README.md or NOTES.md allows for each of these. I saw each, and each could hurt.
- **The assumptions about pointers can make "preserves" false,** and not just hide an argument. Here `f`
  "preserves r4", with no warning, though r4 always comes back as 1. SPEC.md makes no such exception.

      f: push r4; call g; pop r4; ret
      g: push r0; li r1, 1; add r0, sp, r1; st r1, [r0+0]; pop r0; ret

- **These need a value, and their own signatures don't say so:**
  - `f: push r2; push r1; mov r0, sp; call send; pop r1; pop r2; ret` needs r2, but "may take" only r1.
  - `f: call die` needs r1, with `die` as in bug 3.
  - `f: li r1, 7; push r1; call printf; addi sp, sp, 1; ret` needs [sp+0], with `printf` as in bug 1.
  - `f: push r1; addi sp, sp, 1; addi sp, sp, -1; pop r2; out r2, 1; ret` needs r1.
- **A loop back to a `callr` stays unknown code,** though the ticket says to follow it, as in
  `f: li r5, g; .l: callr r5; in r0, 1; bne r0, r1, .l; ret` with `g: ret`. It's NOTES.md's open question.
- **Appending `--unresolved` to a list that has no last newline** joins its first line to a name. Once
  it's filled in, `0 f0x00000 -> 1` is accepted as a function's name, and the target isn't followed.
