import ./comparison { checked_signatures, compare_source }
import ./whole { list_of, signatures_of }

// The arguments of the routine at address 0.
fn takes(source: Str) -> Text {
  found = signatures_of(source, listed: [0])[0]
  list_of(found.arguments.places).map(place => place.name()).join(" ")
}

test "a value that's read before it's written is an argument" {
  expect takes("li r0, 1; add r0, r0, r1; out r0, 1; ret") == "r1"
  expect takes("beq r0, r1, .skip; li r2, 1; .skip: out r2, 1; ret") == "r0 r1 r2"
  expect takes("st r1, [r2+0]; ld r0, [r3+0]; ret") == "r1 r2 r3"
  expect takes("xor r0, r0, r0; out r0, 1; halt") == ""
}

test "a word that's left below sp is lost, so it isn't an argument" {
  expect takes("push r3; addi sp, sp, 1; ld r0, [sp-1]; out r0, 1; ret") == ""
}

test "a slot is named by where it was on entry" {
  expect takes("push r4; ld r4, [sp+2]; out r4, 1; pop r4; ret") == "[sp+1]"
  expect takes(
    "push r14; mov r14, sp; push r0; ld r0, [r14+1]; out r0, 1; mov sp, r14; pop r14; ret"
  ) == "[sp+0]"
  expect takes("ld r0, [sp+45]; out r0, 1; ret") == "[sp+45]"
}

test "a register that's only saved and restored isn't an argument" {
  source = each(
    "push r4; li r4, 1; out r4, 1; pop r4; ret",
    "mov r7, r4; li r4, 1; mov r4, r7; ret",
    "mov r7, r4; push r7; li r4, 1; pop r7; mov r4, r7; ret",
    "st r4, [sp+0]; li r4, 1; ld r4, [sp+0]; ret",
    "call g; ret; g: mov r7, r4; li r4, 1; mov r4, r7; ret",
    "call save; li r4, 1; jmp restore; save: push r4; ret; restore: pop r4; ret",
    "f: push r4; in r4, 1; in r0, 1; beq r0, r4, .out; call f; .out: pop r4; ret",
    "push r4; addi sp, sp, -2; mov r0, sp; call g; addi sp, sp, 2; pop r4; ret; g: ld r0, [r0+0]; ret",
    "push r4; call g; pop r4; ret; g: mov r0, sp; call h; ret; h: ld r0, [r0-1]; ret",
    "in r0, 1; push r0; mov r0, sp; push r4; call g; pop r4; ret; g: ld r0, [r0+0]; halt",
    "in r0, 1; sub sp, sp, r0; push r4; li r4, 1; pop r4; ret",
    "push r4; in r0, 1; callr r0; pop r4; ret",
    "mov r7, r4; in r0, 1; jr r0",
  )
  expect takes(source) == ""
}

test "a save isn't an argument however deep it is, or whatever happens meanwhile" {
  depth = each(0, 22, 23, 24, 44, 45, 46, 900)
  meanwhile = each(
    "",
    "call clobber",
    "mov r0, sp; call read",
    "mov r0, sp; st r0, [r0+0]",
    "in r0, 1; callr r0",
    "in r0, 1; .top: call clobber; blt r0, r4, .top",
    "in r0, 1; blt r0, r4, .on; halt; .on:",
  )
  expect takes("""
    addi sp, sp, -{depth}; push r4; li r4, 1; push r4; {meanwhile}
    addi sp, sp, 1; pop r4; addi sp, sp, {depth}; ret
    clobber: li r4, 0; ret
    read: ld r0, [r0+0]; out r0, 1; ret
    """)
    == ""
}

test "a save that a helper pushes isn't an argument, even if the helper reads through a pointer" {
  expect takes("""
    call enter; li r4, 1; pop r4; ret
    enter: push r4; li r0, 64; blt sp, r0, .overflow; ld r0, [r0+0]; ret; .overflow: halt
    """)
    == ""
}

test "a save through a frame pointer isn't an argument, even once sp is unknown" {
  expect takes("""
    mov r13, sp; li r0, -8; and sp, sp, r0; mov r14, sp; addi sp, sp, -1
    st r4, [r14-1]; li r4, 1; ld r4, [r14-1]; mov sp, r13; ret
    """)
    == ""
}

test "a save isn't an argument, however sp comes to be unknown" {
  losing = each(
    "",
    "and sp, sp, r0",
    "lui sp, 1",
    "ld sp, [r0+0]",
    "blt r0, r1, .joined; push r0; .joined:",
    "call grow",
  )
  (pointing, slot) = each(
    ("", "sp+0"),
    ("mov r14, sp", "r14+0"),
    ("addi r14, sp, 2", "r14-2"),
    ("mov r0, sp; mov r14, r0", "r14+0"),
    ("push sp; pop r14", "r14+1"),
    ("call point", "r14+0"),
  )
  routine = """
    mov r13, sp; li r0, -8; li r1, 0; {losing}; addi sp, sp, -2; {pointing}
    st r4, [{slot}]; li r4, 1; ld r4, [{slot}]; mov sp, r13; ret
    grow: sub sp, sp, r1; ret
    point: mov r14, sp; ret
    """
  expect takes(each("", "call f; ret; f:") + routine) == ""
}

test "a save isn't an argument if a callee pushed its frame pointer while sp was unknown" {
  expect takes("""
    f: mov r14, sp; addi sp, sp, -1; call g; st r4, [r14-1]; pop r4; ret
    g: mov r13, sp; and sp, sp, r0; push r14; pop r14; mov sp, r13; ret
    """)
    == "r0"
}

// Each of these gives r14 back, having kept it on the stack while sp was unknown.
const mislaying: List<Text> = [
  "mov r13, sp; and sp, sp, r0; push r14; pop r14; mov sp, r13",
  "mov r13, sp; and sp, sp, r0; push r14; pop r5; mov r14, r5; mov sp, r13",
  "mov r13, sp; and sp, sp, r0; push r0; mov r5, sp; st r14, [r5+0]; ld r14, [r5+0]; mov sp, r13",
]

// `f` makes r14 its frame pointer, and `storing` comes after it has been mislaid.
fn after_mislaying(storing: Str) -> Text {
  mislay = each(mislaying)
  way = each(mislay, "call g", "call pass_on", "call move_first", "blt r0, r1, .on; call g; .on:")
  """
    f: li r0, -8; li r1, 0; mov r14, sp; addi sp, sp, -1; {way}; {storing}; pop r4; ret
    g: {mislay}; ret
    pass_on: jmp g
    move_first: mov r8, r14; call h; mov r14, r8; ret
    h: {mislay.replace("r14", "r8")}; ret
    keep: push r14; li r14, 0; pop r14; ret
    hand_over: mov r7, r14; ret
    forget: li r14, 64; ret
    lose_and_forget: mov r13, sp; and sp, sp, r0; li r14, 64; mov sp, r13; ret
    """
}

test "a save through a mislaid frame pointer isn't an argument, wherever that goes next" {
  saving = each(
    "st r4, [r14-1]",
    "addi r7, r14, -1; st r4, [r7+0]",
    "call keep; st r4, [r14-1]",
    "call hand_over; st r4, [r7-1]",
    "push r14; pop r7; st r4, [r7-1]",
  )
  source = after_mislaying(saving)
  expect takes(source) == ""
  compare_source(source)
}

test "a register that's parked in a global is used, even once a frame pointer is mislaid" {
  parking = each(
    "li r7, 64; st r4, [r7+0]",
    "li r14, 64; st r4, [r14+0]",
    "in r7, 1; ld r14, [r7+0]; st r4, [r14+0]",
    "call forget; st r4, [r14+0]",
    "mov r14, sp; call lose_and_forget; st r4, [r14+0]",
  )
  expect takes(after_mislaying(parking)) == "r4"
}

test "a register that's saved and also used is an argument" {
  expect takes("push r4; out r4, 1; pop r4; ret") == "r4"
  expect takes("push r4; li r4, 0; pop r4; out r4, 1; ret") == "r4"
  expect takes("push r4; call g; pop r4; ret; g: ld r0, [sp+0]; out r0, 1; ret") == "r4"
}

test "a value that's left in another place is an argument, unless it's overwritten" {
  expect takes("mov r0, r1; ret") == "r1"
  expect takes("push r2; ret") == "r2"
  expect takes("call g; ret; g: ld r0, [sp+0]; ret") == "[sp+0]"
  expect takes("call g; li r0, 0; ret; g: mov r0, r1; ret") == ""
  expect takes("call g; mov r0, r4; ret; g: push r4; li r4, 1; pop r4; ret") == "r4"
}

test "a value that a pointer can read from the stack is an argument" {
  show = "; show: ld r0, [r0+0]; out r0, 1; ret"
  expect takes(
    "push r4; push r1; push r2; mov r0, sp; call show; addi sp, sp, 2; pop r4; ret" + show
  ) == "r1 r2"
  expect takes("addi r0, sp, 1; call show; ret" + show) == "[sp+0] [sp+1]"
  expect takes(
    "push r1; call g; pop r1; ret; g: push r1; mov r0, sp; call show; addi sp, sp, 1; ret" + show
  ) == "r1"
}

test "a pointer can read what's pushed for a callee, even on a path that never returns" {
  expect takes("""
    push r7; push r8; push r9; call check; addi sp, sp, 3; ret
    check: beq r1, r2, .ok; mov r0, sp; call show_third; halt; .ok: ret
    show_third: ld r0, [r0+2]; out r0, 1; ret
    """)
    == "r1 r2 r7 r8 r9"
}

test "arguments pass around a cycle of calls" {
  expect takes("f: mov r1, r2; mov r2, r3; call g; ret; g: out r1, 1; jmp f") == "r2 r3"
  expect takes("f: in r0, 1; in r1, 1; beq r0, r1, .out; call f; .out: ret") == ""
}

test "a saved register is an argument if a caller uses a copy of it" {
  callee = "f: push r4; mov r0, r4; li r4, 1; pop r4; ret; "
  for (caller, count) in [("call f; out r0, 1; halt", 1), ("call f; out r4, 1; halt", 0)] {
    found = signatures_of(callee + caller, listed: [5])[0]
    expect list_of(found.arguments.places).size == count
  }
}

// What's said of r4 by `f`, which saves it in r6, when a caller then does this.
fn r4_after_copy(meanwhile: Str, reading: Str) -> Str {
  source = """
    f: mov r6, r4; li r4, 0; {meanwhile}; mov r4, r6; ret
    g: addi sp, sp, -{each(0, 30)}; call {each("f", "wrapper")}; {reading}; halt
    wrapper: call f; ret
    print: ld r0, [r0+0]; out r0, 1; ret
    print_top: mov r0, sp; jmp print
    send: out r6, 1; ret
    mislay: mov r13, sp; and sp, sp, r0; push r14; pop r14; mov sp, r13; ret
    """
  found = checked_signatures(source)[0]
  expect found.results().has(:register(6))
  match (found.arguments.places.has(:register(4)), found.may_take.places.has(:register(4))) {
    (true, true) => "both"
    (true, false) => "takes"
    (false, true) => "may take"
    (false, false) => "nothing"
  }
}

const uncertain_reads: List<Text> = [
  "and sp, sp, r0; push r6",
  "and sp, sp, r0; mov r14, sp; st r6, [r14+0]",
  "mov r14, sp; call mislay; st r6, [r14+0]",
  "mov r7, r6; and sp, sp, r0; push r7",
  "push r6; out sp, 1; ld r0, [r2+0]; pop r6",
  "push r6; mov r0, sp; call print",
  "push r6; call print_top",
  "push r6; callr r0",
]

test "a register stays out of the heading if a caller only may read its save's copy" {
  reading = each(uncertain_reads)
  expect r4_after_copy("", reading) == "may take"
}

test "a save's copy that a caller may read gets no line beside a may take more warning" {
  warned = each("st r0, [sp-1]", "out sp, 1; ld r0, [r2+0]")
  expect r4_after_copy(warned, each(uncertain_reads)) == "nothing"
}

test "a real read of a save's copy makes an argument, whatever else may read it" {
  reading = each("out r6, 1", "call send", "li r0, 64; st r6, [r0+0]", "push r6; pop r7; out r7, 1")
  expect r4_after_copy("", "{reading}; {each(uncertain_reads)}") == "takes"
}
