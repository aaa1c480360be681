import ./whole { report_of }

test "a value that's spilled, reloaded and then passed in a record is an argument" {
  source = """
    main: call get; call show; halt
    get: in r1, 1; ret
    show: push r1; li r1, 1; out r1, 2; pop r1
    push r1; li r1, 7; push r1; mov r0, sp; call send; pop r2; pop r2; li r2, 0; ret
    send: ld r3, [r0+1]; out r3, 1; ret
    """
  expect report_of(source) == """
    0x00000 main()
      exits      never

    0x00003 get() -> r1
      returns    r1            set at 0x00003, used after the call at 0x00000
      preserves  r0 r2-r14     unchanged at every exit
      exits      at 0x00004, with sp unchanged

    0x00005 show(r1)
      takes      r1            on the stack, where a pointer may read it at 0x0000d
      preserves  r4-r14        unchanged at every exit
      destroys   r0            set at 0x0000c
      destroys   r1            set at 0x0000a
      destroys   r2            set at 0x00010
      destroys   r3            set at 0x0000d
      exits      at 0x00011, with sp unchanged

    0x00012 send(r0)
      takes      r0            used at 0x00012
      preserves  r0-r2 r4-r14  unchanged at every exit
      destroys   r3            set at 0x00012
      exits      at 0x00014, with sp unchanged

    """
}

test "so is one that's then pushed for a printf" {
  source = """
    log: push r1; li r1, 1; out r1, 2; pop r1
    push r1; li r1, 7; push r1; call printf; pop r2; pop r2; li r2, 0; ret
    printf: mov r0, sp; call send; ret
    send: ld r3, [r0+1]; out r3, 1; ret
    """
  expect report_of(source) == """
    0x00000 log(r1)
      takes      r1            on the stack, where a pointer may read it at 0x00007
      preserves  r4-r14        unchanged at every exit
      destroys   r0 r3         set at 0x00007
      destroys   r1            set at 0x00005
      destroys   r2            set at 0x0000a
      exits      at 0x0000b, with sp unchanged
      note       no caller was found, so what it destroys may be a result

    0x0000c printf([sp+0])
      takes      [sp+0]        on the stack, where a pointer may read it at 0x0000d
      preserves  r1 r2 r4-r14 [sp+0]  unchanged at every exit
      destroys   r0            set at 0x0000c
      destroys   r3            set at 0x0000d
      exits      at 0x0000e, with sp unchanged
      warning    may take more: 0x0000d may read its caller's stack through a pointer

    0x0000f send(r0)
      takes      r0            used at 0x0000f
      preserves  r0-r2 r4-r14  unchanged at every exit
      destroys   r3            set at 0x0000f
      exits      at 0x00011, with sp unchanged

    """
}

test "so is one that's then left in another register" {
  expect report_of("f: push r1; li r1, 1; out r1, 2; pop r1; mov r0, r1; li r1, 0; ret")
    .starts_with(
      "0x00000 f(r1)\n  takes      r1            copied to r0, which is set at 0x00004\n"
    )
}
