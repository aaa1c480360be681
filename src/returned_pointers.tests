// Pointers that a helper hands back, to words that it leaves pushed.
import ./whole { report_of }

test "a store through one may overwrite a save, though it was made from a word that's popped" {
  source = """
    f: call g; li r1, 9; st r1, [r0+0]; pop r4; ret
    g: push r4; push r5; li r1, 1; add r0, sp, r1; pop r5; ret
    """
  expect report_of(source) == """
    0x00000 f()
      preserves  r2 r3 r5-r14  unchanged at every exit
      unsure     r4            kept, unless 0x00002 overwrites it
      destroys   r0            set at 0x00000
      destroys   r1            set at 0x00001
      exits      at 0x00004, with sp unchanged
      note       no caller was found, so what it destroys may be a result

    0x00005 g(r4) -> r0
      takes      r4            copied to [sp-1], which is set at 0x00005
      returns    r0            set at 0x00008, used after the call at 0x00000
      preserves  r2-r4 r6-r14  unchanged at every exit
      preserves  r5            saved at 0x00006, restored at 0x00009
      destroys   r1            set at 0x00007
      destroys   [sp-1]        set at 0x00005
      exits      at 0x0000a, with sp 1 word lower

    """
}

test "a load through one may read an argument" {
  source = """
    f: call g; ld r1, [r0+0]; out r1, 1; pop r1; li r1, 0; ret
    g: push r4; push r5; li r1, 1; add r0, sp, r1; pop r5; ret
    """
  expect report_of(source) == """
    0x00000 f(r4)
      takes      r4            on the stack, where a pointer may read it at 0x00001
      preserves  r2-r14        unchanged at every exit
      destroys   r0            set at 0x00000
      destroys   r1            set at 0x00004
      exits      at 0x00005, with sp unchanged
      note       no caller was found, so what it destroys may be a result

    0x00006 g(r4) -> r0, [sp-1]
      takes      r4            copied to [sp-1], which is set at 0x00006
      returns    r0            set at 0x00009, used after the call at 0x00000
      returns    [sp-1]        set at 0x00006, used after the call at 0x00000
      preserves  r2-r4 r6-r14  unchanged at every exit
      preserves  r5            saved at 0x00007, restored at 0x0000a
      destroys   r1            set at 0x00008
      exits      at 0x0000b, with sp 1 word lower

    """
}
