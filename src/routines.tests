import ./code { entry_position }
import ./whole { routines_of }

fn Routines.ops_of(self, id: Int, block: Int) -> List<Op> {
  found = @code(id)
  found.ops[found.blocks[block].first..found.blocks[block].end].filter(op => op.kind != :locate)
}

fn successors_of(found: Code) -> List<List<u32>> {
  found.blocks.map(block => block.successors.filter(next => next != no_block))
}

const leave = Op { kind: :leave }

test "blocks start where paths split and meet" {
  routines =
    routines_of("li r0, 1; .top: beq r0, r1, .out; in r1, 0; jmp .top; .out: ret", listed: [0])
  expect successors_of(routines.code(0)) == [[1], [3, 2], [1], []]
  expect routines.ops_of(0, 1) == [Op.of(:compare, 0, 0, 1)]
  expect routines.code(0).ops[routines.code(0).blocks[3].first..]
    == [Op.numbered(:locate, entry_position + 4), leave]
}

test "a routine may have code below its entry, and may loop to its entry" {
  routines = routines_of(".out: ret; f: beq r0, r1, .out; jmp f", listed: [1])
  expect routines.code(0).entry_block == 1
  expect successors_of(routines.code(0)) == [[], [0, 2], [1]]
}

test "going into another routine is a tail call" {
  routines = routines_of("f: beq r0, r1, h; g: jmp 0x999; h: ret", listed: [0, 1, 2])
  expect routines.ops_of(0, 1) == [Op.numbered(:call, 0), leave]
  expect routines.ops_of(0, 2) == [Op.numbered(:call, 1), leave]
  expect routines.ops_of(1, 1) == [Op { kind: :call_unknown }, leave]
  expect routines.calls.to_lists() == [[2, 1], [], []]
}

test "two routines can share an ending" {
  routines = routines_of("f: jmp .end; g: li r0, 1; .end: pop r4; ret", listed: [0, 1])
  ending: List<Op> = [Op.of(:pop, 4, sp), leave]
  expect routines.ops_of(0, 0) == ending
  expect routines.ops_of(1, 0) == [setting(0)] + ending
}

test "clearing or copying a register doesn't use it" {
  routines =
    routines_of("xor r0, r1, r1; sub r2, r2, r2; or r3, r4, r4; bne r5, r5, 0; word 0", listed: [0])
  expect routines.ops_of(0, 0)
    == [Op.of(:set, 0, 0), Op.of(:set, 2, 2), Op.of(:move, 3, 4), Op { kind: :invalid }]
}

test "routines that differ only in where they lie and whom they call share a body, across batches" {
  source = List
    .filled_by(600, id => "f{id}: beq r0, r1, .l{id}; call f{id / 2}; .l{id}: out r4, 1; ret\n")
    .join("")
  routines = routines_of(
    source + "beq r0, r1, .l; call f0; .l: out r5, 1; ret",
    List.filled_by(601, id => 4 * id),
  )
  expect routines.body_of(0) == routines.body_of(599) and routines.is_common(routines.body_of(0))
  expect routines.body_of(0) != routines.body_of(600)
    and not routines.is_common(routines.body_of(600))
}
