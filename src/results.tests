import ./whole { list_of, signatures_of }

// The results of the routine at address 0.
fn returns(source: Str) -> Text {
  list_of(signatures_of(source)[0].results()).map(place => place.name()).join(" ")
}

const sets_three = "f: li r0, 0; li r1, 1; li r2, 2; ret; "

test "a changed register is a result only if some caller uses it" {
  expect returns(sets_three) == ""
  expect returns(sets_three + "a: call f; out r1, 1; out r5, 1; ret") == "r1"
  expect returns(sets_three + "a: call f; out r1, 1; ret; b: call f; out r2, 1; ret") == "r1 r2"
  expect returns(sets_three + "a: call f; li r1, 1; out r1, 1; ret") == ""
  expect returns(sets_three + "a: out r2, 1; call f; jmp a") == "r2"
}

test "a copy or a save is a use only if it's used in turn" {
  expect returns(sets_three + "a: call f; mov r5, r0; push r1; pop r1; ret") == ""
  expect returns(sets_three + "a: call f; push r1; call f; pop r5; out r5, 1; ret") == "r1"
  expect returns(sets_three + "a: call f; call g; ret; g: push r1; li r1, 0; pop r1; ret") == ""
}

test "a result may be passed to another routine, or handed up to the caller's caller" {
  expect returns(sets_three + "a: call f; call g; ret; g: out r2, 1; ret") == "r2"
  expect returns(sets_three + "a: call f; call g; out r7, 1; ret; g: mov r7, r0; ret") == "r0"
  expect returns(sets_three + "wrapper: jmp f; a: call wrapper; out r0, 1; ret") == "r0"
  expect returns(sets_three + "a: call f; push r2; mov r0, sp; call g; halt; g: ld r0, [r0+0]; ret")
    == "r2"
}

test "a result may be read through a pointer that starts below it" {
  caller = each(
    "a: call f; push r1; push r5; call die; die: mov r0, sp; call show_second; halt",
    "a: call f; st r1, [sp+1]; mov r0, sp; call show_second; halt",
  )
  expect returns(sets_three + caller + "; show_second: ld r0, [r0+1]; out r0, 1; ret") == "r1"
}

test "a result may be on the stack" {
  expect returns("f: st r0, [sp+0]; st r0, [sp+1]; ret; a: call f; ld r1, [sp+1]; out r1, 1; ret")
    == "[sp+1]"
  expect returns("f: push r0; push r0; ret; a: call f; pop r1; pop r2; out r1, 1; ret") == "[sp-2]"
}

test "a slot is a result even if it only restores what a caller had there" {
  expect returns("""
    f: st r0, [sp+0]; ret
    restorer: ld r0, [sp+0]; st r1, [sp+0]; call f; li r0, 0; ret
    a: push r2; call restorer; pop r2; out r2, 1; halt
    """)
    == "[sp+0]"
}

test "results pass around a cycle of calls" {
  expect returns(
    "f: li r0, 0; li r1, 0; li r2, 0; beq r5, r6, .out; call g; mov r0, r1; .out: ret; g: jmp f; a: call g; out r0, 1; halt"
  ) == "r0 r1"
}
