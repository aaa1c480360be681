// Pointers that a helper hands back, to words that it leaves pushed.
import random
import ./comparison { compare_source }
import ./whole { report_of, signatures_of }

test "a returned pointer may overwrite a save, though it was made from a word that's popped" {
  source = """
    f: call g; li r1, 9; st r1, [r0+0]; pop r4; ret
    g: push r4; push r5; li r1, 1; add r0, sp, r1; pop r5; ret
    """
  expect report_of(source) == """
    0x00000 f()
      preserves  r2 r3 r5-r14  unchanged at every exit
      unsure     r4            kept, unless 0x00002 overwrites it
      destroys   r0            set at 0x00000
      destroys   r1            set at 0x00001
      exits      at 0x00004, with sp unchanged
      note       no caller was found, so what it destroys may be a result

    0x00005 g(r4) -> r0
      takes      r4            copied to [sp-1], which is set at 0x00005
      returns    r0            set at 0x00008, used after the call at 0x00000
      preserves  r2-r4 r6-r14  unchanged at every exit
      preserves  r5            saved at 0x00006, restored at 0x00009
      destroys   r1            set at 0x00007
      destroys   [sp-1]        set at 0x00005
      exits      at 0x0000a, with sp 1 word lower

    """
}

test "a load through a returned pointer may read an argument" {
  source = """
    f: call g; ld r1, [r0+0]; out r1, 1; pop r1; li r1, 0; ret
    g: push r4; push r5; li r1, 1; add r0, sp, r1; pop r5; ret
    """
  expect report_of(source) == """
    0x00000 f(r4)
      takes      r4            on the stack, where a pointer may read it at 0x00001
      preserves  r2-r14        unchanged at every exit
      destroys   r0            set at 0x00000
      destroys   r1            set at 0x00004
      exits      at 0x00005, with sp unchanged
      note       no caller was found, so what it destroys may be a result

    0x00006 g(r4) -> r0, [sp-1]
      takes      r4            copied to [sp-1], which is set at 0x00006
      returns    r0            set at 0x00009, used after the call at 0x00000
      returns    [sp-1]        set at 0x00006, used after the call at 0x00000
      preserves  r2-r4 r6-r14  unchanged at every exit
      preserves  r5            saved at 0x00007, restored at 0x0000a
      destroys   r1            set at 0x00008
      exits      at 0x0000b, with sp 1 word lower

    """
}

// `g` leaves r4 and r5 pushed, and a pointer to one of them in r0. It makes that in any way, from
// any depth. Returns the source of `g` and its helpers, and the register that's pointed at.
fn handing_back(edit rng: random.Rng) -> (Text, u8) {
  (depth, word) = ([0, 1, 2, 30, 60][rng.below(5)], rng.below(2))
  making = [
    "li r1, {depth + word}; add r0, sp, r1",
    "mov r0, sp; li r1, {depth + word}; call advance",
    "mov r0, sp; blt r2, r3, .made; addi r0, sp, {depth + word}; .made:",
    "push sp; pop r0; li r1, {depth + word + 1}; add r0, r0, r1",
  ][rng.below(4)]
  way = ["", "call h; ret; h:", "jmp h; h:", "call h; push r0; li r0, 0; pop r0; ret; h:"]
  source = """
    g: {way[rng.below(4)]} push r4; push r5; addi sp, sp, {-depth}; {making}
    addi sp, sp, {depth}; ret
    advance: add r0, r0, r1; ret
    """
  (source, u8(5 - word))
}

test "however a returned pointer is made, a store loses its word and a load takes it" (seed: u64) {
  var rng = random.new(seed)
  (helpers, register) = handing_back(edit rng)
  storing = "f: call g; st r6, [r0+0]; pop r5; pop r4; ret; {helpers}"
  for row in signatures_of(storing, listed: [0])[0].fates.list {
    expect not (row.places.has(:register(register)) and row.evidence.is_preserved())
  }

  loading = "f: call g; ld r0, [r0+0]; out r0, 1; addi sp, sp, 2; ret; {helpers}"
  expect signatures_of(loading, listed: [0])[0].arguments.places.has(:register(register))
  compare_source(storing)
  compare_source(loading)
}

test "a helper's own use of its buffer leaves its caller's words alone" {
  expect report_of("""
    f: push r5; push r6; call g; pop r4; addi sp, sp, 1; pop r5; ret
    g: push r4; addi sp, sp, -1; add r0, sp, r1; st r0, [r0+0]; ld r0, [r0+0]; addi sp, sp, 1; ret
    """)
    .starts_with("""
      0x00000 f(r1)
        takes      r1            passed to 0x00007 at 0x00002
        preserves  r1-r3 r6-r14  unchanged at every exit
        preserves  r5            saved at 0x00000, restored at 0x00005
      """)
}
