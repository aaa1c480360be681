// Routines with about as many blocks as get whole Frames, so that some entries are parked.
import ./comparison { compare_source }
import ./random_programs { Style, padding, random_routines }
import ./whole { report_of }

// Between them, these put the limit before, after and at each block of a short loop.
fn padding_sizes() -> List<Int> {
  List.filled_by(7, index => framed_blocks - 5 + index) + [framed_blocks + 76]
}

test "a loop is followed until nothing changes, whether or not its blocks are parked" {
  blocks = padding("pad", each(padding_sizes()))
  text = report_of("f: {blocks} .top: blt r6, r7, .x; li r4, 0; jmp .top; .x: ret")
  expect text.contains("  preserves  r0-r3 r5-r14  ") and text.contains("  destroys   r4  ")
}

test "a value is followed from slot to slot around a loop, whether or not its blocks are parked" {
  blocks = padding("pad", each(padding_sizes()))
  depth = each(0, 23, 40)  // The slots have cells, or only one has, or neither has.
  text = report_of("""
    f: addi sp, sp, -{depth}; push r5; push r4; push r4; {blocks}
    .top: blt r6, r7, .x; ld r0, [sp+0]; st r0, [sp+1]; li r0, 0; st r0, [sp+0]; jmp .top
    .x: pop r0; li r0, 0; pop r4; pop r5; addi sp, sp, {depth}; ret
    """)
  expect text.contains("  destroys   r4  ") and text.contains("  preserves  r5            saved at")
}

test "the plain version agrees on random programs that are long enough to park blocks" (seed: u64) {
  set_time_limit(120s)
  routines = random_routines(seed, Style.all[Int(seed % 3)])
  var source = ""
  for number, routine in routines {
    blocks = padding("pad{number}_", framed_blocks - Int(seed % 5))
    source.add(routine.replace("f{number}:;", "f{number}:; {blocks}"))
  }

  compare_source(source)
}
