import random
import /tools/assemble/assembler { assemble, image_of }
import ./function_list { Listing }
import ./processor { address_text }
import ./random_programs { Style, random_routines, random_word }
import ./whole { bare_headings_in, report_of, report_text, report_with_list }

test "a signature gives the addresses that support it" {
  expect report_of("f: push r4; li r4, 1; li r2, 1; st r2, [sp+2]; pop r4; addi sp, sp, 1; ret")
    == """
      0x00000 f()
        preserves  r0 r1 r3 r5-r14  unchanged at every exit
        preserves  r4            saved at 0x00000, restored at 0x00004
        destroys   r2            set at 0x00002
        destroys   [sp+1]        set at 0x00003
        exits      at 0x00006, with sp 1 word higher
        note       no caller was found, so what it destroys may be a result

      """
}

test "an unlisted routine is named by its address, and a listed one by all its names" {
  expect report_of("start:\nreset: call .spin; .spin: word 0") == """
    0x00000 reset / start()
      exits      never

    0x00001 sub_00001()
      exits      never
      warning    0x00001 isn't an instruction
      note       it's called, but isn't in the list

    """
}

test "a name that's listed twice for one address is printed once" {
  expect report_with_list("call 2; ret; word 0", "0 start\n0x0 reset\n0 start\n") == """
    0x00000 reset / start()
      exits      never

    0x00002 sub_00002()
      exits      never
      warning    0x00002 isn't an instruction
      note       it's called, but isn't in the list

    """
}

test "nothing is called preserved across unknown code" {
  expect report_of("f: call 0x999; ret") == """
    0x00000 f()
      unsure     r0-r14        kept, unless 0x00000 overwrites it
      exits      at 0x00001, with sp probably unchanged
      warning    may overwrite its caller's stack
      warning    may take more: 0x00000 calls unknown code

    """
}

test "returns that disagree about sp are reported" {
  text = report_of("f: beq r0, r1, .out; push r0; ret; .out: ret")
  expect text.contains("exits      at 0x00002 0x00003, with sp unknown\n")
  expect text.contains("may take more: 0x00003 is where sp becomes unknown\n")
}

test "each argument has its reason" {
  text = report_of("f: add r0, r1, r2; mov r5, r3; call g; ret; g: ld r0, [sp+1]; out r0, 1; ret")
  expect text.starts_with("""
    0x00000 f(r1, r2, r3, [sp+1])
      takes      r1 r2         used at 0x00000
      takes      r3            copied to r5, which is set at 0x00001
      takes      [sp+1]        passed to 0x00004 at 0x00002
    """)
}

test "a routine that never returns says which stores can't be told from saves" {
  expect report_of("f: push r4; push r0; mov r0, sp; call g; halt; g: ld r0, [r0+0]; ret")
    .starts_with("""
      0x00000 f()
        may take   r0 r4         on the stack, where a pointer may read it at 0x00003
        exits      never
      """)
}

test "a routine whose sp is unknown may take what it stores, unless it was given the pointer" {
  expect report_of("f: sub sp, sp, r0; addi r1, sp, 1; st r4, [r1+0]; st r5, [r2+0]; halt")
    .starts_with("""
      0x00000 f(r0, r2, r5)
        takes      r0            used at 0x00000
        takes      r2 r5         used at 0x00003
        may take   r4            stored, perhaps on the stack, at 0x00002
      """)
}

test "a result names the call after which it's used" {
  text =
    report_of("f: call g; add r0, r0, r1; halt; g: li r0, 0; beq r2, r0, .out; li r1, 1; .out: ret")
  expect text.contains("""
    0x00003 g(r2) -> r0, r1
      takes      r2            used at 0x00004
      returns    r0            set at 0x00003, used after the call at 0x00000
      returns    r1            set at 0x00005 on some paths, used after the call at 0x00000
    """)
}

test "results in a register and on the stack each get a line" {
  source = """
    main: li r1, 0; push r1; call get; pop r3; out r3, 1; out r1, 1; halt
    get: in r0, 1; st r0, [sp+0]; beq r0, r2, .out; li r1, 1; .out: ret
    """
  expect report_of(source) == """
    0x00000 main(r2)
      takes      r2            passed to 0x00007 at 0x00002
      exits      never

    0x00007 get(r2) -> r1, [sp+0]
      takes      r2            used at 0x00009
      returns    r1            set at 0x0000a on some paths, used after the call at 0x00002
      returns    [sp+0]        set at 0x00008, used after the call at 0x00002
      preserves  r2-r14        unchanged at every exit
      destroys   r0            set at 0x00007
      exits      at 0x0000b, with sp unchanged

    """
}

test "the report is the same however the functions are listed" (seed: u64) {
  firmware = assemble(random_routines(seed, each(Style.all)).join(""))
  entries = function_list.parse(firmware.function_list + "0 alias\n0", firmware.image()).entries
  var shuffled = entries + entries[..1], rng = random.new(seed)
  rng.shuffle(edit shuffled)
  expect report_text(firmware.image(), Listing { entries: shuffled })
    == report_text(firmware.image(), Listing { entries })
}

fn sorted_headings(routines: [Text]) -> List<Text> {
  bare_headings_in(report_of(routines.join(""))).sorted()
}

// The layout decides the order in which a cycle of calls is settled.
test "arguments and results are the same wherever the routines lie in the image" (seed: u64) {
  routines = random_routines(seed, :disciplined)
  var shuffled = copy routines, rng = random.new(seed)
  rng.shuffle(edit shuffled)
  expect sorted_headings(shuffled) == sorted_headings(routines)
}

test "every listed address in an image of nonsense gets a signature" (seed: u64) {
  var rng = random.new(seed)
  size = rng.between(1, 80)
  image = List.filled_by(size, _ => random_word(edit rng, size))
  entries = List.filled_by(1 + size / 8, _ => Entry { address: rng.below(size), name: "f" })
  text = report_text(image_of(image), Listing { entries })
  for entry in entries { expect text.contains("{address_text(entry.address)} f(") }
}

test "sp is given up on when each level of calls doubles how far it moves" {
  levels = List.filled_by(40, level => "f{level}: call f{level + 1}; call f{level + 1}; ret\n")
  text = report_of(levels.join("") + "f40: {each("addi sp, sp, 32767", "push r0")}; ret")
  expect text.cut_text("\n\n").0.contains("with sp unknown")
}

test "[sp+45] is the last slot that's named as an argument" {
  source = """
    near: ld r0, [sp+45]; out r0, 1; ret
    far: ld r0, [sp+46]; out r0, 1; ret
    """
  expect report_of(source) == """
    0x00000 near([sp+45])
      takes      [sp+45]       used at 0x00001
      preserves  r1-r14 [sp+45]  unchanged at every exit
      destroys   r0            set at 0x00000
      exits      at 0x00002, with sp unchanged
      note       no caller was found, so what it destroys may be a result

    0x00003 far()
      preserves  r1-r14        unchanged at every exit
      destroys   r0            set at 0x00003
      exits      at 0x00005, with sp unchanged
      warning    may take more: 0x00003 reaches past the 46 stack words that are followed between routines
      note       no caller was found, so what it destroys may be a result

    """
}

test "a stack argument that's too far up to be named gets a warning, in the callers too" {
  text = report_of("f: call g; ret; g: ld r0, [sp+46]; out r0, 1; ret")
  expect text.contains("may take more: 0x00000 calls a routine that may take more\n")
  expect text.contains("may take more: 0x00002 reaches past the 46 stack words")
}

test "a routine that walks up its caller's stack warns that it may take more" {
  text = report_of("""
    sum: mov r1, sp; li r0, 0; li r5, 0
    .next: ld r2, [r1+0]; add r0, r0, r2; addi r1, r1, 1; addi r3, r3, -1; bne r3, r5, .next; ret
    """)
  expect text.contains("may take more: 0x00003 may read its caller's stack through a pointer\n")
}

test "a pointer that could be anywhere on the stack isn't said to reach past the named slots" {
  text = report_of("""
    f: push r14; mov r14, sp; call g; mov sp, r14; pop r14; ld r0, [r7+0]; ret
    g: push r14; addi sp, sp, -1; mov r0, sp; call fill; addi sp, sp, 1; pop r14; ret
    fill: in r1, 1; st r1, [r0+0]; ret
    """)
  expect text.lines().filter(line => line.contains("may take more"))
    == ["  warning    may take more: 0x00005 may read any of the stack through a pointer"]
}

test "a check for stack overflow makes no pointer" {
  expect report_of("""
    f: blt r0, sp, .ok; halt; .ok: push r4; ld r4, [r2+0]; st r4, [r2+1]; pop r4; ret
    """)
    == """
      0x00000 f(r0, r2)
        takes      r0            used at 0x00000
        takes      r2            used at 0x00003
        preserves  r0-r3 r5-r14  unchanged at every exit
        preserves  r4            saved at 0x00002, restored at 0x00005
        exits      at 0x00006, with sp unchanged

      """
}

// Each routine calls the next, and somewhere compares `subject` with a limit, itself or by way of
// helpers. r7 holds a number at that point.
fn routines_with_checks(seed: u64, subject: Str) -> Text {
  var rng = random.new(seed), source = ""
  for routine in 0..3 {
    branch = ["beq", "bne", "blt"][rng.below(3)]
    check = [
      "{branch} r0, {subject}, .ok{routine}; halt; .ok{routine}:",
      "{branch} {subject}, r0, .ok{routine}; halt; .ok{routine}:",
      "mov r1, {subject}; {branch} r0, r1, .ok{routine}; halt; .ok{routine}: li r1, 0",
      "mov r1, {subject}; call {["check", "pass_on"][rng.below(2)]}; li r1, 0",
    ][rng.below(4)]
    var steps: List<Text> = ["push r4", "ld r4, [r2+0]", "call f{routine + 1}", "st r4, [r2+1]"]
    steps.insert(rng.below(4), "li r7, 0; {check}")
    source.add("f{routine}: {steps.join("; ")}; pop r4; ret\n")
  }

  source + """
    f3: ret
    pass_on: jmp check
    check: ld r0, [r3+0]; blt r0, r1, .fits; halt; .fits: ret
    """
}

test "comparing a stack address changes no more than comparing a number does" (seed: u64) {
  // A helper that's passed the address of r4's word loads its limit, so r4 gets a "may take" line.
  source = routines_with_checks(seed, "sp")
  lines = report_of(source).lines()
  others = lines.filter(line => not line.starts_with("  may take   r4  "))
  expect others == report_of(routines_with_checks(seed, "r7")).lines()
  expect lines.size - others.size == source.lines().count(line => {
    after_push = line.cut_text("push r4").1 else ""
    after_push.contains("call check") or after_push.contains("call pass_on")
  })
}

test "a save is unsure if a callee stores through a pointer that it kept below sp" {
  expect report_of("""
    f: push r4; call g; pop r4; ret
    g: push sp; pop r1; ld r1, [sp-1]; st r2, [r1+1]; ret
    """)
    .contains("  unsure     r4            kept, unless 0x00001 overwrites it\n")
}

test "a load or a store below sp gets a warning, in the callers too" {
  text = report_of("f: call g; ret; g: st r1, [sp-1]; ld r2, [sp-1]; out r2, 1; ret")
  expect text.contains("may take more: 0x00000 calls a routine that may take more\n")
  expect text.contains("may take more: 0x00002 uses a word below sp\n")
  expect report_of("f: push r1; mov r0, sp; pop r1; ld r2, [r0+0]; out r2, 1; ret") == """
    0x00000 f()
      preserves  r1            saved at 0x00000, restored at 0x00002
      preserves  r3-r14        unchanged at every exit
      destroys   r0            set at 0x00001
      destroys   r2            set at 0x00003
      exits      at 0x00005, with sp unchanged
      warning    may take more: 0x00003 uses a word below sp
      note       no caller was found, so what it destroys may be a result

    """
}

test "a routine only may take a save, if it isn't certain that a caller reads its copy" {
  expect report_of(
    "f: mov r6, r4; li r4, 0; mov r4, r6; ret; g: call f; and sp, sp, r0; push r6; halt"
  )
    .starts_with("""
      0x00000 f() -> r6
        may take   r4            copied to r6, which is set at 0x00000
        returns    r6            set at 0x00000, used after the call at 0x00004
      """)
}

const print = "; print: ld r2, [r0+0]; out r2, 1; ret"

test "a routine may take a value that it restores, if it passes the address of its word" {
  expect report_of("""
    main: call get; call show; halt
    get: in r1, 1; ret
    show: push r1; mov r0, sp; call print; pop r1; ret{print}
    """)
    == """
      0x00000 main()
        exits      never

      0x00003 get() -> r1
        returns    r1            set at 0x00003, used after the call at 0x00000
        preserves  r0 r2-r14     unchanged at every exit
        exits      at 0x00004, with sp unchanged

      0x00005 show()
        may take   r1            on the stack, where a pointer may read it at 0x00007
        preserves  r1            saved at 0x00005, restored at 0x00008
        preserves  r3-r14        unchanged at every exit
        destroys   r0            set at 0x00006
        destroys   r2            set at 0x00007
        exits      at 0x00009, with sp unchanged

      0x0000a print(r0)
        takes      r0            used at 0x0000a
        preserves  r0 r1 r3-r14  unchanged at every exit
        destroys   r2            set at 0x0000a
        exits      at 0x0000c, with sp unchanged

      """
}

test "a routine may take a save whose address it passes on the stack" {
  expect report_of("""
    show: push r1; mov r0, sp; push r0; call print; pop r0; pop r1; ret
    print: ld r0, [sp+0]; ld r2, [r0+0]; out r2, 1; ret
    """)
    .starts_with("""
      0x00000 show()
        may take   r1            on the stack, where a pointer may read it at 0x00003
        preserves  r1            saved at 0x00000, restored at 0x00005
      """)
}

test "a save gets no may take line unless a callee that loads takes that very word's address" {
  source = each(
    "f: push r7; mov r7, sp; call g; pop r7; ret; g: push r7; mov r7, sp; ld r2, [r0+0]; out r2, 1; pop r7; ret",
    "f: push r7; mov r7, sp; call g; pop r7; ret; g: push r7; out sp, 1; ld r2, [r0+0]; pop r7; ret",
    "show: push r4; in r4, 1; push r4; mov r0, sp; call print; pop r4; pop r4; ret" + print,
    "show: push r1; mov r0, sp; call fill; pop r1; ret; fill: st r2, [r0+0]; ret",
  )
  expect not report_of(source).contains("  may take   ")
}

test "a routine only may take a save that a helper stores for it, where a pointer may read it" {
  expect report_of("""
    f: addi sp, sp, -1; call g; li r4, 0; pop r4; ret
    g: st r4, [sp+0]; out sp, 1; ld r1, [r2+0]; ret
    """)
    .starts_with("""
      0x00000 f(r2)
        takes      r2            passed to 0x00005 at 0x00001
        may take   r4            passed to 0x00005 at 0x00001
      """)
}

test "a jump through a register is guessed to leave sp where the other exits do" {
  expect report_of("main: push r1; call f; ret; f: beq r1, r2, .out; jr r1; .out: pop r3; ret")
    == """
      0x00000 main(r1, r2)
        takes      r1 r2         passed to 0x00003 at 0x00001
        unsure     r0-r2 r4-r14  kept, unless 0x00001 overwrites it
        destroys   r3            set at 0x00001
        exits      at 0x00002, with sp probably unchanged
        warning    may overwrite its caller's stack
        warning    may take more: 0x00001 calls a routine that may take more
        note       no caller was found, so what it destroys may be a result

      0x00003 f(r1, r2)
        takes      r1 r2         used at 0x00003
        unsure     r0-r2 r4-r14  kept, unless 0x00004 overwrites it
        destroys   r3            set at 0x00005
        exits      at 0x00004 0x00006, with sp probably 1 word higher
        warning    may overwrite its caller's stack
        warning    may take more: 0x00004 jumps to unknown code

      """
}

test "a jr is guessed to leave sp as it was on entry, if the other exits settle nothing" {
  (others, movement) = each(
    ("halt", "probably unchanged"),
    ("pop r3; jr r2", "probably unchanged"),
    ("pop r3; jmp stop", "probably unchanged"),
    ("call f; ret", "probably unchanged"),
    ("call f; pop r3; ret", "unknown"),
    ("pop r3; beq r1, r3, .end; pop r3; .end: ret", "unknown"),
  )
  text = report_of("f: beq r1, r2, .out; push r1; jr r1; .out: {others}; stop: halt")
  expect text.contains("with sp {movement}\n")
}
