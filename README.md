# signatures

`signatures` is for anyone who has to call routines in firmware that has no documentation, such as a
volunteer who keeps discontinued scanners alive. It tells you which registers and stack slots each
routine takes, returns, preserves and destroys, and cites the addresses that show it. It assumes no
calling convention, but studies each routine together with its callers. The firmware has to be for
Platen, an invented processor that [PROCESSOR.md](PROCESSOR.md) describes.

## Running it
Build the program, and then give it a dump of the ROM and a list of functions:

    stet build
    tmp/main example/scanner.rom example/scanner.txt

The list has one function to a line, with its address in hex and perhaps a name, as in
`0x00006 scan_page`. Addresses count words, `#` starts a comment, and `-` in place of the file reads
standard input. The exit code is 1 for a bad image or list, 2 for a wrong command line or a file that
can't be read, and 3 if the output couldn't be written.

That command prints a signature for each of the five routines in
[example/scanner.asm](example/scanner.asm). This is the second:

    0x00006 scan_page(r7, [sp+0]) -> r1
      takes      r7            passed to 0x00016 at 0x0000a
      takes      [sp+0]        used at 0x0000e
      returns    r1            set at 0x00011, used after the call at 0x00003
      preserves  r3 r8 r10-r14  unchanged at every exit
      preserves  r4            saved at 0x00006, restored at 0x00013
      preserves  r5            saved at 0x00007, restored at 0x00012
      destroys   r0            set at 0x0000f
      destroys   r2 r7         set at 0x0000a
      destroys   r6            set at 0x0000d
      destroys   r9            set at 0x0000c
      exits      at 0x00015, with sp 1 word higher

| Line | Meaning |
|-|-|
| takes | The value on entry is used, passed to a routine that uses it, or left in another place |
| may take | It could be a save or an argument, as when its word's address is passed to a callee, it's stored while sp is unknown, or a helper seems to save it but it isn't shown to be preserved |
| returns | It may be changed, and some caller uses it afterward |
| preserves | Every returning path gives back its original value |
| unsure | It would be preserved, but a pointer into the frame or unknown code could overwrite it |
| destroys | It may be changed, and no caller uses it |
| exits | Where the routine returns, and how far it has moved sp |
| warning | Something couldn't be followed, such as a `callr` with no targets or a word below sp |

Slots are counted in words from where sp pointed on entry, so `[sp+0]` is the last word that the
caller pushed, and `[sp-1]` is one that the routine pushes. [NOTES.md](NOTES.md) has the finer rules.

To try firmware of your own, assemble it into an image and a list:

    stet build tools/assemble/main.stet -o tmp/assemble
    tmp/assemble example/scanner.asm tmp/mine.rom tmp/mine.txt

## What's followed without your help
Direct jumps, branches and calls are followed. So is a `jr` or `callr` just after an `li` of its
register:

    li r5, 0x40
    callr r5

The constant is its one target, as if you'd given it, but it earns no "rests on" note. A negative one
wraps around, so -1 is fffff. The instruction stays unknown code in these cases:

- The address is made in any other way, such as by `lui` or arithmetic, or another instruction comes
  between the two.
- The constant is outside the image.
- **It can also be reached without the `li`,** since the register may then hold anything. That's so if
  you list it as a function, or if code that's reached jumps or branches to it or calls it, even in a
  loop.

## Giving targets
Any other `jr` or `callr` goes to unknown code, unless you say where it goes. A line of the list with
`->` after its address gives that instruction's targets, in hex, and lists no function:

    1a -> 40 0x48 50-53   # a range includes both ends

Lines for one address add up. A line is refused if its address doesn't hold a `jr` or `callr`, a
target isn't hex or is above fffff, or a range runs backward. In the assembler, `jr r0 -> a .b` writes
such a line. Your targets alone count, even if a constant that was just loaded isn't among them.

The instruction then uses its register, and acts as a direct jump or call to any one of its targets.
**The rules on this page hold only if your targets are complete.** So each routine that reaches such
an instruction, itself or through its calls, ends by citing the lowest:

      note       rests on the targets given for 0x0001a

With `--unresolved`, the program prints no signatures, but a line for each `jr` or `callr` that's
reached and has no targets, given or loaded. Append those to your list, and fill them in:

    0x0001a ->  # callr r5 in scan_page

## Limits
If a routine needs a value from you, its signature lists it or warns you, and a changed value is called
a result exactly when some caller uses it. Those promises, and the ones about saved and preserved
registers, hold only within these limits.

### A value that's needed may be missed
- **A target that you leave out** isn't followed. The note is the only sign that there may be one.
- **A save that's read through a pointer** gets a "may take" line only if its word's exact address is
  passed in a place that a callee takes, and that callee may load through a pointer. A frame pointer
  that no callee takes causes no line, and the saves above the word that's passed get none. A value
  that's pushed as an argument and popped into the same register counts as a save. So does any copy
  that's made between a save and its restore.
- **A copy that's left in another place** makes no argument if the register is saved and restored
  afterward, unless some caller in the image uses the copy.
- **A callee's "may take" line** isn't repeated in its callers, so read the callees' signatures too.
- **Pointers are assumed to keep their distance.** One that a routine is given, or loads from memory,
  doesn't point at stack words that it or its callees reach through sp. One that's made from sp stays
  in its maker's frame, or in the caller's where it began. So if a wrapper of printf pushes one word
  for a callee that reads on past it, the words that the wrapper's caller pushed are missed. So are
  stack arguments that only a callee reads, through the routine's frame pointer.
- **An offset that comes after an index** counts toward where a pointer begins, so
  `add r0, sp, r1; ld r0, [r0+1]` is seen to read the caller's stack from a frame of one word. But it
  counts only if no branch, jump, call or change to the sum comes between the two instructions, and the
  sum stays in registers. Otherwise such stack arguments are missed, and a store there isn't seen.
- **A word that falls below sp is forgotten.** A load or a store at a known address there gets a
  warning. There's none if sp first comes back down over the word, or if only a callee's pointer
  reaches it. An interrupt could break such code.

### "Preserves" may be wrong
- **A store through a pointer that doesn't keep its distance** isn't seen, and there's no warning. If a
  callee indexes from its own frame up to its caller's save, that register is still called preserved.

### A result may be called destroyed
- **If it's only read through a pointer,** from the stack of a routine that never returns or that has
  a "may take more" warning, as after unknown code. The same goes for the saves above that get no line.
- **If it's on the stack, and its caller has set or aligned sp,** as a reset routine would.
- **If no caller uses it in code that's followed.** A note says so where no caller was found, but
  routines that only call each other get no such note.

### An argument may be listed that isn't needed
- **A frame pointer can make up a stack argument.** If a callee saves it, and then loads through a
  pointer of its own, the word that the frame pointer points at seems to be read.
- **A helper that saves through its caller's frame pointer** takes that register in its own signature.
  Its caller doesn't, so long as the helper reaches the word at a fixed offset from an address that it's
  passed or makes from sp. That's followed through 64 calls by helpers in all, but not through recursion
  or a helper with a `jr` that has no targets.

### Other things that can mislead
- **A supporting address may be on the wrong path.** "Saved at" and "kept, unless" cite the first such
  instruction that's found, even if only a `halt` follows it. "Set at" may cite a call that only puts
  the register in doubt, though it was set before that.
- **A `jr` or `callr` in a loop stays unknown code** if the loop goes back to it and not to its `li`.
- **Appending `--unresolved` lines to a list that has no last newline** joins the first to a name. That's
  accepted, and the targets that you fill in there aren't followed.
- **The assembler takes a number in a branch for an address,** and not for the count that PROCESSOR.md
  describes. Use labels.
- **Some shapes of call graph take quadratic time,** as Speed says.

## Speed
tools/generate makes two kinds of image that nearly fill the ROM:

    stet build tools/generate/main.stet -o tmp/generate
    tmp/generate varied --seed 1 tmp/big.rom tmp/big.txt

| Kind | Routines | Time on 4 cores | Memory |
|-|-|-|-|
| varied | 23,000, each with its own convention | 0.17 s | 55 MB |
| web | 80,000 short ones that all call each other | 0.13 s | 32 MB |

The web's routines are alike. If each uses registers at random, it takes about 1 s and 260 MB.

A target costs about what a direct jump or call does. A thousand lines of up to three neighboring
targets add 5 to 20% to the varied image's time. With up to twelve that are drawn from the whole ROM,
they add 10 to 80% to either image's, since more has to settle. A `callr` with every address as a
target takes about 1 s and 1.2 GB.

Looking for loaded constants takes about 1 ms. A thousand of them add 1 to 3% to the time with direct
calls, or 6 to 13% if some word jumps past one's `li`.

If any helper saves through its caller's frame pointer, the time about doubles. A full ROM in which
every routine has such helpers takes about 0.7 s and 170 MB.

Code that several routines jump into is studied once for each, and a routine costs its length times
the stack words that it writes. So a contrived image, such as one routine with 100,000 pushes and
branches or with millions of targets, can take more time or memory than you have. So can one in which
each `li` that's bypassed hides the next, behind a call that seemed not to return. A thousand of those
take 7 s.

Two shapes cost the square of the routines. If 8,000 of them jump back to a main loop that calls them
all, that takes 6 s and 2.5 GB, unless you list the loop as a function. And a chain of 23,000 calls
within one cycle, as through a handler that restarts the firmware, can take 9 s.

## What's proved, and what's only tested
The tests run random programs and nonsense on an emulator, and check that no run contradicts a
signature. They also compare the answers with those of two slower, separate versions of the analysis.

**The order of the list doesn't matter.** It's proved that two accepted lists with the same lines give
the same functions and targets. It's also proved that every order of the functions gives the same
report and `--unresolved` lines, in runs that finish, and that the report is written whole and in order.
Reading the files and each line, the order of the targets within a line, joining these steps together
and that nothing else is printed are only tested.

**A register that's only saved and restored isn't an argument.** This is proved in part. Copying a
value to a register other than sp, or to a known word of the stack, is proved not to count as using it.
A restored value that the routine doesn't use is proved to be an argument only if a callee or a caller
is found to use it, or a copy is found not to be a save. Those findings are only tested. So are saves
that helpers make, and those that are never seen to be restored.

**A register or slot is called preserved only if every returning path gives back its value.** This is
proved in part. It's proved that every path through a routine is followed, allowing for all that its
callees were found to do, and that a place is called preserved only if it's found to have its own value
at every exit. That the findings about callees are complete is checked on every run, and the program
panics if they aren't. Which stack addresses become pointers, where a `jr` with no targets leaves sp,
and code that reaches more than 46 words into its caller's stack are only tested. The proof assumes
that pointers keep their distance, so a save that a stray pointer overwrites is still called preserved.

Those two proofs are of separate steps, against a model of the processor. It's only tested that the
model is right and that the steps add up, from finding a routine's code to printing its signature. Both
would also hold of a program that found no arguments and preserved nothing.

**Arguments and results are found, or you're warned.** This is only tested, within the limits above,
and so are the supporting addresses.

**Your targets and loaded constants are followed.** It's proved that adding up your ranges neither
loses nor adds a target in the image. It's also proved that the loaded constants that are found are
exactly those in the image whose `li` comes just before a `jr` or `callr` of its register. Reading and
following targets, which constants are dropped, and the "rests on" notes are only tested.

**A damaged image still gets a report.** It's proved that decoding never panics, and that an image is
accepted exactly if it's whole words that fit in the ROM. The rest is only tested.

## Changing the program
Start with [AGENTS.md](AGENTS.md), and then [src/README.md](src/README.md), which says how it works.
