# signatures

Works out which registers and stack slots each routine in a firmware image takes, returns, preserves
and destroys, by studying it together with its callers. The image is for Platen, an invented
processor that [PROCESSOR.md](PROCESSOR.md) describes. No calling convention is assumed.

    stet build
    tmp/main example/scanner.rom example/scanner.txt

The second file lists the functions, one to a line: an address in hex, and perhaps a name. Addresses
count words, `#` starts a comment, and `-` in place of the file reads standard input. The exit code
is 1 for a bad image or list, 2 for a wrong command line or a file that can't be read, and 3 if the
output couldn't be written.

Here is one of the signatures for [example/scanner.asm](example/scanner.asm):

    0x00006 scan_page(r7, [sp+0]) -> r1
      takes      r7            passed to 0x00016 at 0x0000a
      takes      [sp+0]        used at 0x0000e
      returns    r1            set at 0x00011, used after the call at 0x00003
      preserves  r3 r8 r10-r14  unchanged at every exit
      preserves  r4            saved at 0x00006, restored at 0x00013
      preserves  r5            saved at 0x00007, restored at 0x00012
      destroys   r0            set at 0x0000f
      destroys   r2 r7         set at 0x0000a
      destroys   r6            set at 0x0000d
      destroys   r9            set at 0x0000c
      exits      at 0x00015, with sp 1 word higher

| Line | Meaning |
|-|-|
| takes | The value on entry is used, passed to a routine that uses it, or left in another place |
| may take | It could be a save or an argument, as when its word's address is passed to a callee, it's stored while sp is unknown, or a helper seems to save it but it isn't shown to be preserved |
| returns | It may be changed, and some caller uses it afterward |
| preserves | Every returning path gives back its original value |
| unsure | It would be preserved, but a pointer into the frame or unknown code could overwrite it |
| destroys | It may be changed, and no caller uses it |
| exits | Where the routine returns, and how far it has moved sp |
| warning | Something couldn't be followed, such as a `callr` with no targets or a word below sp |

Slots are counted in words from where sp pointed on entry, so `[sp+0]` is the last word that the
caller pushed, and `[sp-1]` is one that the routine pushes. [NOTES.md](NOTES.md) has the finer rules.

To try firmware of your own, assemble it into an image and a list:

    stet build tools/assemble/main.stet -o tmp/assemble
    tmp/assemble example/scanner.asm tmp/mine.rom tmp/mine.txt

## What's followed without your help
Direct jumps, branches and calls are followed. So is a `jr` or `callr` just after an `li` of its
register:

    li r5, 0x40
    callr r5

The constant is its one target, as if you'd given it, but it earns no "rests on" note. A negative one
wraps around, so -1 is fffff. The instruction stays unknown code in these cases:

- The address is made in any other way, such as by `lui` or arithmetic, or another instruction comes
  between the two.
- The constant is outside the image.
- **It can also be reached without the `li`,** since the register may then hold anything. That's so if
  you list it as a function, or if code that's reached jumps or branches to it or calls it, even in a
  loop.

## Giving targets
Any other `jr` or `callr` goes to unknown code, unless you say where it goes. A line of the list with
`->` after its address gives that instruction's targets, in hex, and lists no function:

    1a -> 40 0x48 50-53   # a range includes both ends

Lines for one address add up. A line is refused if its address doesn't hold a `jr` or `callr`, a
target isn't hex or is above fffff, or a range runs backward. In the assembler, `jr r0 -> a .b` writes
such a line. Your targets alone count, even if a constant that was just loaded isn't among them.

The instruction then uses its register, and acts as a direct jump or call to any one of its targets.
**The rules on this page hold only if your targets are complete.** So each routine that reaches such
an instruction, itself or through its calls, ends by citing the lowest:

      note       rests on the targets given for 0x0001a

With `--unresolved`, the program prints no signatures, but a line for each `jr` or `callr` that's
reached and has no targets, given or loaded. Append those to your list, and fill them in:

    0x0001a ->  # callr r5 in scan_page

## Limits
If a routine needs a value from you, its signature lists it or warns you, and a changed value is called
a result exactly when some caller uses it. Both hold only within these limits.

### A value that's needed may be missed
- **A target that you leave out** isn't followed. The note is the only sign that there may be one.
- **A save that's read through a pointer** gets a "may take" line only if its word's exact address is
  passed in a place that a callee takes, and that callee may load through a pointer. A frame pointer
  that no callee takes causes no line, and the saves above the word that's passed get none. A value
  that's pushed as an argument and popped into the same register counts as a save. So does any copy
  that's made between a save and its restore.
- **A copy that's left in another place** makes no argument if the register is saved and restored
  afterward, unless some caller in the image uses the copy.
- **A callee's "may take" line** isn't repeated in its callers, so read the callees' signatures too.
- **Pointers are assumed to keep their distance.** One that a routine is given, or loads from memory,
  doesn't point at stack words that it or its callees reach through sp. One that's made from sp stays
  in its maker's frame, or in the caller's where it began. So if a wrapper of printf pushes one word
  for a callee that reads on past it, the words that the wrapper's caller pushed are missed. So are
  stack arguments that only a callee reads, through the routine's frame pointer.
- **An offset that comes after an index** counts toward where a pointer begins, so
  `add r0, sp, r1; ld r0, [r0+1]` is seen to read the caller's stack from a frame of one word. But it
  counts only if no branch, jump, call or change to the sum comes between the two instructions, and the
  sum stays in registers. Otherwise such stack arguments are missed, and a store there isn't seen.
- **A word that falls below sp is forgotten.** A load or a store at a known address there gets a
  warning. There's none if sp first comes back down over the word, or if only a callee's pointer
  reaches it. An interrupt could break such code.

### "Preserves" may be wrong
- **A store through a pointer that doesn't keep its distance** isn't seen, and there's no warning. If a
  callee indexes from its own frame up to its caller's save, that register is still called preserved.

### A result may be called destroyed
- **If it's only read through a pointer,** from the stack of a routine that never returns or that has
  a "may take more" warning, as after unknown code. The same goes for the saves above that get no line.
- **If it's on the stack, and its caller has set or aligned sp,** as a reset routine would.
- **If no caller uses it in code that's followed.** A note says so where no caller was found, but
  routines that only call each other get no such note.

### An argument may be listed that isn't needed
- **A frame pointer can make up a stack argument.** If a callee saves it, and then loads through a
  pointer of its own, the word that the frame pointer points at seems to be read.
- **A helper that saves through its caller's frame pointer** takes that register in its own signature.
  Its caller doesn't, so long as the helper reaches the word at a fixed offset from an address that it's
  passed or makes from sp. That's followed through 64 calls by helpers in all, but not through recursion
  or a helper with a `jr` that has no targets.

### Other things that can mislead
- **A supporting address may be on the wrong path.** "Saved at" and "kept, unless" cite the first such
  instruction that's found, even if only a `halt` follows it. "Set at" may cite a call that only puts
  the register in doubt, though it was set before that.
- **A `jr` or `callr` in a loop stays unknown code** if the loop goes back to it and not to its `li`.
- **Appending `--unresolved` lines to a list that has no last newline** joins the first to a name. That's
  accepted, and the targets that you fill in there aren't followed.
- **The assembler takes a number in a branch for an address,** and not for the count that PROCESSOR.md
  describes. Use labels.
- **Some shapes of call graph take quadratic time,** as Speed says.

## How it works
For each register and slot, a 64-bit mask says which entry values it may be a copy of. Paths meet by
a bitwise or. Three passes over the call graph each run until nothing changes:

| Pass | Direction | Finds |
|-|-|-|
| src/effects.stet, with src/walker.stet | callees first | what each routine leaves in each place |
| src/arguments.stet | callees first | which entry values are really used, and not just saved |
| src/results.stet | callers first | which of the values left behind are used |

The last runs twice, side by side. A doubtful read is enough to make a result, but only a certain one
makes an argument of the register that a save's copy came from.

Before them, src/routines.stet translates each routine into four-byte operations, and routines that
differ only in their addresses share one copy. The supporting addresses depend on the order in which
effects settle, so that order is fixed. Other cores walk routines ahead of their turn, and a result is
used only if what it was made from still holds (src/guesses.stet). The later passes read a short
summary of each routine (src/summary.stet), and the report is written a piece at a time.

Two things get a closer look, in the few routines that call for it. If a routine restores a place and
copies it more than once, src/saves.stet tells the saves from the copies that are passed on. If it
shares its frame with helpers, src/frame_helpers.stet tries it with their code spliced into its own. If
that shows a save, the routine keeps that code and the first two passes run again.

An instruction with targets is translated into blocks that choose among direct jumps or calls, so the
passes know nothing of targets. src/constants.stet finds the targets that are loaded, and drops those
whose `li` some path goes around.

## Speed
tools/generate makes two kinds of image that nearly fill the ROM:

    stet build tools/generate/main.stet -o tmp/generate
    tmp/generate varied --seed 1 tmp/big.rom tmp/big.txt

| Kind | Routines | Time on 4 cores | Memory |
|-|-|-|-|
| varied | 23,000, each with its own convention | 0.17 s | 55 MB |
| web | 80,000 short ones that all call each other | 0.13 s | 32 MB |

The web's routines are alike. If each uses registers at random, it takes about 1 s and 260 MB.

A target costs about what a direct jump or call does. A thousand lines of up to three neighboring
targets add 5 to 20% to the varied image's time. With up to twelve that are drawn from the whole ROM,
they add 10 to 80% to either image's, since more has to settle. A `callr` with every address as a
target takes about 1 s and 1.2 GB.

Looking for loaded constants takes about 1 ms. A thousand of them add 1 to 3% to the time with direct
calls, or 6 to 13% if some word jumps past one's `li`.

If any helper saves through its caller's frame pointer, the time about doubles. A full ROM in which
every routine has such helpers takes about 0.7 s and 170 MB.

Code that several routines jump into is studied once for each, and a routine costs its length times
the stack words that it writes. So a contrived image, such as one routine with 100,000 pushes and
branches or with millions of targets, can take more time or memory than you have. So can one in which
each `li` that's bypassed hides the next, behind a call that seemed not to return. A thousand of those
take 7 s.

Two shapes cost the square of the routines. If 8,000 of them jump back to a main loop that calls them
all, that takes 6 s and 2.5 GB, unless you list the loop as a function. And a chain of 23,000 calls
within one cycle, as through a handler that restarts the firmware, can take 9 s.

## What's proved
**The order of the list doesn't matter.** If two lists have the same lines, and both are accepted, they
give the same functions and the same table of targets. Every order of the functions gives the same
report, byte for byte, and the same `--unresolved` lines. The report's pieces are written once each,
and in order. This covers runs that finish. Reading the files, what each line means, the order of the
targets within a line, passing the parsed list on, and that nothing else is written are only tested.

**Adding up the ranges loses no target.** For each instruction, the table has just the addresses in
the image that its ranges do, and has one outside if they do. Reading a line's ranges, looking them up
in the table and following them are only tested.

**Every `li` just before a `jr` or `callr` of its register is found,** with its wrapped constant, if
that's in the image, and nothing else is taken for such a pair. Dropping those that can be reached
without the `li` adds no target, and leaves yours alone. Which ones are dropped, following the rest,
that your targets come first and which signatures get the "rests on" note are only tested.

**Smaller things.** No two places share a bit of a mask. A worklist isn't finished while anything in
its group is due. Decoding never panics, and an image is accepted exactly if it's whole words that
fit in the ROM.

## What's proved in part
Neither of the next two rules is proved from end to end. The steps that are listed are proved, against
a model of the processor in src/rules.stet and src/paths.stet.

**A register that's only saved and restored isn't an argument.**
- A move, push or pop doesn't use the value that it copies, unless that goes into sp. Nor does a load
  or a store at a known stack address, or a store through what may be a frame pointer after sp is lost.
- A move, load or pop that gives a register its own value back always counts as a restore.
- A restored place that the routine doesn't use is an argument only if a caller certainly uses a copy
  of it, if the value itself, and not its address, is passed to a callee that certainly needs it, or if
  a copy of it was found not to be a save.
- Unless such a copy was found, it gets a "may take" line only if a caller may use a copy, the pass over
  arguments is in doubt, or a helper was found to save it.
- Only tested: which copies aren't saves, saves and restores that a helper makes, saves that are never
  seen to be restored, which registers may be frame pointers, what each call is handed, which needs and
  uses are certain, and how the pass over arguments starts and is read out.

**A place is called preserved only if every returning path gives back its value.** This goes for
registers and stack slots alike. The model assumes that pointers keep their distance, as Limits says.
**If a store through a pointer strays further and hits a save, that's still called preserved.**
- Each instruction leaves in each place just what the model says, perhaps with a doubt added. A slot
  is unknown if it's below sp, while sp is unknown, or once a store could have hit it.
- A call allows for all that its callee was found to leave behind.
- Where paths meet, nothing that either did is forgotten. A routine is followed until every path in it
  has been taken into account.
- A place is labeled "preserves" only if it's found to have its own value at every exit, with no doubt.
- Routines share work only if they have the same code and effects. Work that's done ahead of its turn
  is used only if each callee that it reached is marked as having the effect that was assumed.
- Only tested: which stack addresses get out as pointers and where those begin, where a `jr` with no
  targets leaves sp, and code that reaches more than 46 words into its caller's stack.

For both rules, it's only tested that the model is true of the processor, and that the steps add up to
a fact about whole runs. So are finding a routine's code and which calls never return, translating it
for the model, splicing helpers into it, looking up each routine's own findings, and
putting them into words.

Both rules would also hold of a program that found no arguments and preserved nothing. **Nothing proves
that an argument or a result is found,** or that you're warned if one may be missing.

## What's checked on every run
It isn't proved that the first pass goes on until each routine's effect, which is what it leaves in each
place, is complete. Instead, each routine is followed once more at the end, unless an alike one just was,
and the program panics if that finds anything new. It's proved that if a routine passes this check, the
effect that its callers are given has all that was found.

## What's only tested
- An emulator runs random programs, with recursion, pointers and damaged stacks, as well as nonsense
  and each instruction by itself. No run may lose a value that's called preserved, or use an unlisted
  one in a routine that has no "may take more" warning. Half the runs overwrite what's below sp after
  every instruction, and in the others it survives. What a pointer reads from the stack is checked
  only in programs that save nothing, and in those that pass a save's address to a callee.
- In random programs, and in examples with deep frames or an unknown sp, registers that are only saved
  and restored are never arguments, even if helpers do the saving or the restoring, through sp or a
  pointer to the frame. If the value is also used, it's an argument or there's a warning, within
  the limits above.
- A spill and reload before a value is passed on changes no heading. An offset gives the same report
  before an index as after it. A pointer that a helper hands back reaches the words that it left pushed.
- In random programs with targets, the emulator takes any of them. Arguments, results, preserved
  places and sp agree with those of the same program with direct jumps and calls, from the lowest
  target up. Shuffling, splitting or repeating the lines of targets changes no output, and nor does
  appending the `--unresolved` lines.
- In random programs that load their targets, and sometimes go around an `li`, the emulator goes
  wherever the register says. A constant that's followed gives the same report as a line of targets,
  less the notes.
- A check for stack overflow acts as any other comparison does. In random cycles of routines that jump
  through registers, sp stays known.
- Arguments, results and preserved places agree with a plain version that follows every path, on
  programs with no recursion or pointers to the stack, apart from the doubts that come of a word below
  sp. Only tests show that the passes over arguments and results run until nothing changes.
- Whole reports agree, byte for byte, with those of the untuned program in src/plain, on random
  programs, damaged firmware and nonsense, and on both sides of the sizes at which the tuned code
  changes how it works (src/thresholds.tests). Walking ahead on other cores changes no effect.
- The supporting addresses are checked by examples. Images of nonsense must get a report, and a script
  runs images that nearly fill the ROM, on all cores and on one.
