import random
import ./comparison { checked_report, compare_source }
import ./whole { bare_headings_in, report_of }

test "a value that's spilled, reloaded and then passed in a record is an argument" {
  source = """
    main: call get; call show; halt
    get: in r1, 1; ret
    show: push r1; li r1, 1; out r1, 2; pop r1
    push r1; li r1, 7; push r1; mov r0, sp; call send; pop r2; pop r2; li r2, 0; ret
    send: ld r3, [r0+1]; out r3, 1; ret
    """
  expect report_of(source) == """
    0x00000 main()
      exits      never

    0x00003 get() -> r1
      returns    r1            set at 0x00003, used after the call at 0x00000
      preserves  r0 r2-r14     unchanged at every exit
      exits      at 0x00004, with sp unchanged

    0x00005 show(r1)
      takes      r1            on the stack, where a pointer may read it at 0x0000d
      preserves  r4-r14        unchanged at every exit
      destroys   r0            set at 0x0000c
      destroys   r1            set at 0x0000a
      destroys   r2            set at 0x00010
      destroys   r3            set at 0x0000d
      exits      at 0x00011, with sp unchanged

    0x00012 send(r0)
      takes      r0            used at 0x00012
      preserves  r0-r2 r4-r14  unchanged at every exit
      destroys   r3            set at 0x00012
      exits      at 0x00014, with sp unchanged

    """
}

test "a value that's spilled, reloaded and then pushed for a printf is an argument" {
  source = """
    log: push r1; li r1, 1; out r1, 2; pop r1
    push r1; li r1, 7; push r1; call printf; pop r2; pop r2; li r2, 0; ret
    printf: mov r0, sp; call send; ret
    send: ld r3, [r0+1]; out r3, 1; ret
    """
  expect report_of(source) == """
    0x00000 log(r1)
      takes      r1            on the stack, where a pointer may read it at 0x00007
      preserves  r4-r14        unchanged at every exit
      destroys   r0 r3         set at 0x00007
      destroys   r1            set at 0x00005
      destroys   r2            set at 0x0000a
      exits      at 0x0000b, with sp unchanged
      note       no caller was found, so what it destroys may be a result

    0x0000c printf([sp+0])
      takes      [sp+0]        on the stack, where a pointer may read it at 0x0000d
      preserves  r1 r2 r4-r14 [sp+0]  unchanged at every exit
      destroys   r0            set at 0x0000c
      destroys   r3            set at 0x0000d
      exits      at 0x0000e, with sp unchanged
      warning    may take more: 0x0000d may read its caller's stack through a pointer

    0x0000f send(r0)
      takes      r0            used at 0x0000f
      preserves  r0-r2 r4-r14  unchanged at every exit
      destroys   r3            set at 0x0000f
      exits      at 0x00011, with sp unchanged

    """
}

test "a value that's spilled, reloaded and then left in another register is an argument" {
  expect report_of("f: push r1; li r1, 1; out r1, 2; pop r1; mov r0, r1; li r1, 0; ret") == """
    0x00000 f(r1)
      takes      r1            copied to r0, which is set at 0x00004
      preserves  r2-r14        unchanged at every exit
      destroys   r0            set at 0x00004
      destroys   r1            set at 0x00005
      exits      at 0x00006, with sp unchanged
      note       no caller was found, so what it destroys may be a result

    """
}

// Each gives r1 back. `f` has a word to spare at sp, and r12 is free.
const spills: List<Text> = [
  "push r1; li r1, 1; pop r1",
  "push r1; li r1, 1; pop r12; mov r1, r12",
  "mov r12, r1; li r1, 1; mov r1, r12",
  "st r1, [sp+0]; li r1, 1; ld r1, [sp+0]",
  "addi sp, sp, -60; push r1; li r1, 1; pop r1; addi sp, sp, 60",
  "push r1; push r1; li r1, 1; pop r1; pop r1",
  "blt r5, r6, .kept; push r1; li r1, 1; pop r1; .kept:",
  "push r1; .count: in r1, 1; blt r1, r6, .count; pop r1",
  "push r1; mov r0, sp; call send; li r1, 1; pop r1",
  "call save; li r1, 1; call restore",
  "call borrow",
]

// What `f` may go on to do with r1. The last few only save it again.
const sequels: List<Text> = [
  "push r1; li r1, 7; push r1; mov r0, sp; call send; addi sp, sp, 2",
  "push r1; mov r0, sp; call send; addi sp, sp, 1",
  "push r1; li r1, 7; push r1; call printf; addi sp, sp, 2",
  "blt r5, r6, .sent; push r1; call printf; addi sp, sp, 1; .sent:",
  "blt r5, r6, .sent; push r1; call printf; halt; .sent:",
  "mov r2, r1; push r2; li r2, 0; call printf; addi sp, sp, 1",
  "call push_and_print; addi sp, sp, 1",
  "mov r2, r1",
  "mov r2, r1; li r1, 0",
  "blt r5, r6, .left; mov r2, r1; .left:",
  "st r1, [sp+1]",
  "call hand_over",
  "push r1; mov r0, sp; call send; li r1, 0; pop r1",
  "push r1; push r1; mov r0, sp; call send; addi sp, sp, 1; pop r1",
  "mov r2, r1; blt r5, r6, .same; li r1, 0; mov r1, r2; .same:",
  "push r1; blt r5, r6, .fine; call printf; halt; .fine: pop r1",
  "call push_and_print; li r1, 0; pop r1",
]

// The headings of `f`, of its callers and of the routine that makes r1.
fn headings(caller: Str, body: Str) -> List<Text> {
  source = """
    main: call get; push r5; call top; halt
    get: in r1, 1; ret
    top: {caller}; ret
    f: addi sp, sp, -1; out r5, 1; out r6, 1; {body}; addi sp, sp, 1; ret
    printf: mov r0, sp
    send: ld r3, [r0+1]; out r3, 1; ret
    push_and_print: push r1; jmp printf
    hand_over: mov r2, r1; ret
    save: push r1; ret
    restore: pop r1; ret
    borrow: mov r12, r1; li r1, 1; mov r1, r12; ret
    """
  bare_headings_in(checked_report(source))[..4]
}

const callers: List<Text> = [
  "call f",
  "push r1; call f; pop r1",
  "call f; li r2, 0",
  "call f; push r2; li r2, 0; call printf; addi sp, sp, 1",
]

test "a spill and reload that's over before the value is passed on changes no heading" (seed: u64) {
  var rng = random.new(seed)
  for _ in 0..4 {
    (spill, sequel) = (spills[rng.below(spills.size)], sequels[rng.below(sequels.size)])
    (opening, closing) = [("", ""), (".again:", "blt r5, r6, .again")][rng.below(2)]
    caller = callers[rng.below(callers.size)]
    spilled = headings(caller, "{opening} {spill}; {sequel}; {closing}")
    var expected = headings(caller, "{opening} {sequel}; {closing}")

    // A pointer may read this spill itself, which is enough to make a result.
    if spill.contains("send") { expected[1] = "get() -> r1" }
    expect spilled == expected
  }
}

test "a save that comes later doesn't hide what a pointer has read" {
  reading = "push r1; mov r0, sp; call send; addi sp, sp, 1"
  expect headings("call f", "{reading}; {each(spills)}")[3] == "f(r1, r5, r6)"
}

test "a register that's saved any number of times, one after another, is never an argument" {
  expect headings(each(callers[..3]), "{each(spills)}; {each(spills).replace(".", ".next_")}")[2..]
    == ["top(r5, r6)", "f(r5, r6)"]
}

test "a register isn't an argument if it's copied, and then saved and restored on every path" {
  spill = each(spills)
  is_restored = not spill.contains(".kept") and spill != "call borrow"  // by `f`, on every path
  taken = if is_restored { "r5, r6" } else { "r1, r5, r6" }
  expect headings("call f", "mov r2, r1; {spill}")[2..] == ["top({taken})", "f({taken})"]
}

test "a copy that's left after a spill is followed up through any number of callers" {
  source = List.filled_by(600, n => "f{n}: call f{n + 1}; ret\n").join("")
    + "f600: push r1; li r1, 1; pop r1; mov r0, r1; ret"
  expect checked_report(source).count("(r1)\n") == 601
}

test "a save doesn't last through a target that never returns" {
  compare_source("""
    f: mov r11, sp; ld r2, [sp+1]; addi r5, sp, 1; add r5, r5, r6; callr r6 -> die live
    st r2, [sp+1]; ret
    die: ld r0, [r5+0]; halt
    live: ret
    """)
}
