import /tools/assemble/assembler { assemble }

fn routines_of(source: Str, listed: [Address] = [0]) -> List<Routine> {
  find_routines(assemble(source).image(), listed)
}

fn Routine.actions_of(self, block: Int) -> List<Action> {
  @steps_of(block).map(step => step.action)
}

test "blocks start where paths split and meet" {
  routine = routines_of("li r0, 1; .top: beq r0, r1, .out; in r1, 0; jmp .top; .out: ret")[0]
  expect routine.successors.to_lists() == [[1], [3, 2], [1], []]
  expect routine.actions_of(1) == [:use(0), :use(1)]
  expect routine.steps_of(3) == [Step { at: 4, action: :leave }]
}

test "a routine may have code below its entry, and may loop to its entry" {
  routine = routines_of(".out: ret; f: beq r0, r1, .out; jmp f", listed: [1])[0]
  expect routine.entry_block == 1
  expect routine.successors.to_lists() == [[], [0, 2], [1]]
}

test "going into another routine is a tail call" {
  routines = routines_of("f: beq r0, r1, h; g: jmp 0x999; h: ret", listed: [0, 1, 2])
  expect routines[0].actions_of(1) == [:call(2), :leave]
  expect routines[0].actions_of(2) == [:call(1), :leave]
  expect routines[1].actions_of(1) == [:call_unknown, :leave]
  expect call_graph(routines).to_lists() == [[2, 1], [], []]
}

test "two routines can share an ending" {
  routines = routines_of("f: jmp .end; g: li r0, 1; .end: pop r4; ret", listed: [0, 1])
  ending: List<Action> = [:load(4, sp, 0), :add_constant(sp, sp, 1), :leave]
  expect routines[0].actions_of(0) == ending
  expect routines[1].actions_of(0) == [Action.set(0)] + ending
}

test "clearing or copying a register doesn't use it" {
  routine = routines_of("xor r0, r1, r1; sub r2, r2, r2; or r3, r4, r4; bne r5, r5, 0; word 0")[0]
  expect routine.actions_of(0) == [:set(0), :set(2), :add_constant(3, 4, 0), :invalid]
}
