import random
import /tools/assemble/assembler { assemble, image_of }
import ./plain/flow as plain
import ./random_programs { random_targets, random_word }
import ./returning { find_returning }
import ./targets { Targets, no_targets }
import ./whole { flows_of }

fn starts_from_zero(source: Str) -> List<u32> {
  flows_of(assemble(source).image()).routine_starts([0]).list()
}

fn returns_from_zero(source: Str) -> Bool { flows_of(assemble(source).image()).returning.has(0) }

test "a routine that's called is found, even if it isn't listed" {
  expect starts_from_zero("call a; ret; a: beq r0, r1, .skip; call b; .skip: ret; b: ret")
    == [0, 2, 5]
}

test "what follows a call that never returns isn't code" {
  expect starts_from_zero(
    "call fatal; call other; fatal: call spin; ret; spin: jmp spin; other: ret"
  ) == [0, 2, 4]
}

test "recursion returns only if it has a way out" {
  expect not returns_from_zero("a: call b; ret; b: call a; ret")
  expect returns_from_zero("a: call b; ret; b: blt r0, r1, .out; call a; .out: ret")
}

test "comparing a register with itself decides the branch" {
  expect not returns_from_zero("a: beq r0, r0, a; ret")
  expect not returns_from_zero("bne r0, r0, .out; blt r0, r0, .out; halt; .out: ret")
}

test "unknown code is taken to return, and an invalid word isn't" {
  expect returns_from_zero(each("jr r0", "jmp 0x999", "call 0x999; ret", "li r0, 1"))
  expect not returns_from_zero("word 0; ret")
  expect starts_from_zero("call 0x999; ret") == [0]
}

test "a word is straight only if it's an instruction that goes on to the next" (word: u32) {
  opcode = each(Opcode.all)
  for candidate in [word, (u32(opcode.code) << 24) | (word & opcode.format.operand_bits)] {
    if is_straight(candidate) {
      expect flow_at(image_of([candidate]), no_targets, 0) == :goes(1)
    }
  }
}

test "the routines are the same however the image is divided among cores" (seed: u64) {
  var rng = random.new(seed)
  size = rng.between(1, 200)
  words = List.filled_by(size, _ => random_word(edit rng, size))
  image = image_of(words)
  (map, expected) = (
    FlowMap {
      returning: find_returning(image, no_targets, stretch: 64 * rng.between(1, 2)),
      image,
      targets: no_targets,
    },
    plain.FlowMap(words, []),
  )
  for at in 0..size {
    expect map.routine_starts([at]).list() == expected.routine_starts([at]).map(start => u32(start))
  }
}

test "with targets, the same addresses return as in the plain version" (seed: u64) {
  var rng = random.new(seed)
  size = rng.between(1, 200)
  words = List.filled_by(size, _ => random_word(edit rng, size))
  ranges = random_targets(edit rng, words)
  returning =
    find_returning(image_of(words), Targets(ranges, size), stretch: 64 * rng.between(1, 2))
  expected = plain.FlowMap(words, ranges)
  for at in 0..size { expect returning.has(at) == expected.returns_from(at) }
}
