import ./whole { report_of }

test "a list of arguments that's indexed from a frame pointer is found, with what's pushed for it" {
  source = """
    main: call get; call show; halt
    get: in r2, 1; in r3, 1; ret
    show: push r3; push r2; li r1, 1; call pick; out r0, 1; pop r1; pop r1
    li r1, 0; li r2, 0; li r3, 0; ret
    pick: push r7; mov r7, sp; add r0, r7, r1; ld r0, [r0+1]; pop r7; ret
    """
  expect report_of(source) == """
    0x00000 main()
      exits      never

    0x00003 get() -> r2, r3
      returns    r2            set at 0x00003, used after the call at 0x00000
      returns    r3            set at 0x00004, used after the call at 0x00000
      preserves  r0 r1 r4-r14  unchanged at every exit
      exits      at 0x00005, with sp unchanged

    0x00006 show(r2, r3)
      takes      r2 r3         on the stack, where a pointer may read it at 0x00009
      preserves  r4-r14        unchanged at every exit
      destroys   r0            set at 0x00009
      destroys   r1            set at 0x0000d
      destroys   r2            set at 0x0000e
      destroys   r3            set at 0x0000f
      exits      at 0x00010, with sp unchanged

    0x00011 pick(r1, [sp+0]) -> r0
      takes      r1            used at 0x00013
      takes      [sp+0]        on the stack, where a pointer may read it at 0x00014
      returns    r0            set at 0x00014, used after the call at 0x00009
      preserves  r1-r6 r8-r14 [sp+0]  unchanged at every exit
      preserves  r7            saved at 0x00011, restored at 0x00015
      exits      at 0x00016, with sp unchanged
      warning    may take more: 0x00014 may read its caller's stack through a pointer

    """
}

test "a store that's indexed so may overwrite a caller's save" {
  source = """
    run: push r4; call poke; pop r4; ret
    poke: push r7; mov r7, sp; add r0, r7, r1; st r2, [r0+1]; pop r7; ret
    """
  expect report_of(source) == """
    0x00000 run(r1, r2)
      takes      r1 r2         passed to 0x00004 at 0x00001
      preserves  r1-r3 r5 r6 r8-r14  unchanged at every exit
      unsure     r4 r7         kept, unless 0x00001 overwrites it
      destroys   r0            set at 0x00001
      exits      at 0x00003, with sp unchanged
      note       no caller was found, so what it destroys may be a result

    0x00004 poke(r1, r2)
      takes      r1            used at 0x00006
      takes      r2            used at 0x00007
      preserves  r1-r6 r8-r14  unchanged at every exit
      unsure     r7            kept, unless 0x00007 overwrites it
      destroys   r0            set at 0x00006
      exits      at 0x00009, with sp unchanged
      warning    may overwrite its caller's stack

    """
}

test "an offset that stays in the frame is that of a local array" {
  source = """
    local: in r0, 1; push r0; push r0; add r0, sp, r1; ld r0, [r0+1]; out r0, 1; pop r2; pop r2; ret
    """
  expect report_of(source) == """
    0x00000 local(r1)
      takes      r1            used at 0x00003
      preserves  r1 r3-r14     unchanged at every exit
      destroys   r0            set at 0x00004
      destroys   r2            set at 0x00007
      exits      at 0x00008, with sp unchanged
      note       no caller was found, so what it destroys may be a result

    """
}
