import /tools/assemble/assembler { assemble }

fn starts_from_zero(source: Str) -> List<Address> {
  FlowMap(assemble(source).words).routine_starts([0])
}

fn returns_from_zero(source: Str) -> Bool { FlowMap(assemble(source).words).returning[0] }

test "a routine that's called is found, even if it isn't listed" {
  expect starts_from_zero("call a; ret; a: beq r0, r1, .skip; call b; .skip: ret; b: ret")
    == [0, 2, 5]
}

test "what follows a call that never returns isn't code" {
  expect starts_from_zero(
    "call fatal; call other; fatal: call spin; ret; spin: jmp spin; other: ret"
  ) == [0, 2, 4]
}

test "recursion returns only if it has a way out" {
  expect not returns_from_zero("a: call b; ret; b: call a; ret")
  expect returns_from_zero("a: call b; ret; b: blt r0, r1, .out; call a; .out: ret")
}

test "comparing a register with itself decides the branch" {
  expect not returns_from_zero("a: beq r0, r0, a; ret")
  expect not returns_from_zero("bne r0, r0, .out; blt r0, r0, .out; halt; .out: ret")
}

test "unknown code is taken to return, and an invalid word isn't" {
  expect returns_from_zero(each("jr r0", "jmp 0x999", "call 0x999; ret", "li r0, 1"))
  expect not returns_from_zero("word 0; ret")
  expect starts_from_zero("call 0x999; ret") == [0]
}
