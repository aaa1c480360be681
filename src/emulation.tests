// Runs programs on the emulator, and checks that no run contradicts a signature. Half the runs
// overwrite what's below sp after every instruction. What a pointer reads from the stack is checked
// only in programs that save nothing, and in those that pass a save's address to a callee.
import random
import /tools/assemble/assembler { assemble }
import ./comparison { compare_source }
import ./emulator
import ./processor { Opcode }
import ./random_programs {
  Style, nonsense_with_constants, random_routines, random_word, routines_near_edges,
  routines_that_share_frames, routines_with_constants, routines_with_targets,
}
import ./signature { Signature }
import ./targets { TargetRange }
import ./whole { fates_of, signatures_of, targets_of }

type Program { image: List<u32>, ranges: List<TargetRange>, signatures: List<Signature> }

fn analyzed(source: Str) -> Program {
  firmware = assemble(source)
  Program { image: firmware.words, ranges: targets_of(firmware), signatures: signatures_of(source) }
}

// Returns what a run shows to be wrong with a signature.
fn Signature.fault_in(self, run: emulator.Run) -> Text? {
  for place in run.used {
    if @gaps.is_empty() and not @arguments.places.has(place) { return "it uses {place.name()}" }
  }

  if not run.has_returned { return none }
  exit = @exit else return "it returns"
  if exit.stack_change is :exactly(words) and words != run.sp_change() { return "sp differs" }
  for (place, fate) in fates_of(self) {
    if fate.is_preserved() and not run.holds_first_value(place) { return "it loses {place.name()}" }
  }

  none
}

pub fn expect_no_faults(source: Str) {
  program = analyzed(source)
  starts = program.signatures.map(found => Int(found.address))
  for found in program.signatures {
    for run_seed in u64(0)..16 {
      run = emulator.run(
        program.image,
        starts,
        found.address,
        run_seed,
        has_interrupts: run_seed < 8,
        ranges: program.ranges,
      )
      fault = found.fault_in(run)
      expect fault.map(text => "{text} at {found.address} in {source}") == none
    }
  }
}

test "no run loses a preserved value, or uses one that isn't an argument" (seed: u64) {
  expect_no_faults(random_routines(seed, each(Style.all)).join(""))
}

test "no run contradicts a signature, whichever of the given targets it goes to" (seed: u64) {
  expect_no_faults(routines_with_targets(seed, each(Style.all)))
}

// The emulator knows nothing of constants, and goes wherever the register says.
test "no run through loaded targets contradicts a signature, even if it goes around an li" (
  seed: u64,
) {
  expect_no_faults(routines_with_constants(seed, each(Style.all)))
}

test "no run of nonsense that loads its targets contradicts a signature" (seed: u64) {
  var rng = random.new(seed), source = "f:"
  for at, word in nonsense_with_constants(edit rng) {
    source.add("word {word}; {if rng.below(10) == 0 { "f{at}:" } else { "" }}")
  }

  expect_no_faults(source + "ret")
}

test "no run with slots on both sides of each edge contradicts a signature" (seed: u64) {
  var rng = random.new(seed)
  expect_no_faults(routines_near_edges(edit rng))
}

// A value or a pointer is left in the word below sp, and is then fetched and used. The pointer may
// be to the save of `f` or of `top`.
fn routines_that_go_below_sp(edit rng: random.Rng) -> Text {
  (kept, reach) = (["r3", "r0"][rng.below(2)], rng.below(2))
  leaving = ["st {kept}, [sp-1]", "push {kept}; pop r1", "call leave"][rng.below(3)]
  fetching = ["ld r1, [sp-1]", "call fetch"][rng.below(2)]
  using = if kept == "r3" { "out r1, 1" } else { "st r2, [r1+{2 + reach}]" }
  """
    top: push r5; call f; pop r5; ret
    f: push r4; call g; pop r4; ret
    g: addi sp, sp, -2; mov r0, sp; {leaving}; li r0, 0; {fetching}; {using}; addi sp, sp, 2; ret
    leave: push {kept}; pop r1; ret
    fetch: ld r1, [sp-1]; ret
    """
}

test "no run that keeps values and pointers below sp contradicts a signature" (seed: u64) {
  var rng = random.new(seed)
  expect_no_faults(routines_that_go_below_sp(edit rng))
}

test "no run of routines that share their frames at random contradicts a signature" (seed: u64) {
  var rng = random.new(seed)
  expect_no_faults(routines_that_share_frames(edit rng))
}

test "no run of nonsense contradicts a signature" (seed: u64) {
  var rng = random.new(seed), source = ""
  size = rng.between(1, 40)
  for at in 0..size {
    label = if at == 0 or rng.below(8) == 0 { "f{at}:" } else { "" }
    source.add(
      if rng.below(6) == 0 { "{label} ret;" } else { "{label} word {random_word(edit rng, size)};" }
    )
  }

  expect_no_faults(source)
}

// The proofs start from operations, so this is what checks each instruction's translation.
test "no run of one instruction contradicts a signature, with any of its operands alike or sp" {
  opcode = each(Opcode.all)
  registers = [u32(0), 4, 15]
  for a in registers {
    for b in registers {
      for last in [u32(0), 1, 4, 15, 0xffff] {
        operands = ((a << 20) | (b << 16) | last) & opcode.format.operand_bits
        word = "word {(u32(opcode.code) << 24) | operands}"
        expect_no_faults("f: {word}; ret; ret")
        expect_no_faults("f: push r5; {word}; pop r5; ret")
      }
    }
  }
}

// `caller` pushes r8 to r12, and perhaps by way of `wrapper`, `taker` reads some of those words
// through a pointer that starts at one of them. Nothing is saved.
fn routines_with_a_list(edit rng: random.Rng) -> Text {
  (outer, inner) = ([0, 0, 3][rng.below(3)], [0, 2, 30][rng.below(3)])
  wrapper = if outer == 0 and rng.below(2) == 0 {
    "jmp taker"
  } else {
    "addi sp, sp, {-outer}; call taker; addi sp, sp, {outer}; ret"
  }

  is_wrapped = outer > 0 or rng.below(2) == 0
  (first, wanted) = (rng.below(3), rng.below(5))
  reading = [
    "call show",
    "add r0, r0, r6; ld r1, [r0+{wanted - first}]; out r1, 1",
    ".next: ld r1, [r0+0]; out r1, 1; addi r0, r0, 1; blt r1, r7, .next",
  ][rng.below(3)]
  (before, after) = [("", ""), ("", "halt"), ("blt r5, r7, .out", "halt")][rng.below(3)]
  """
    caller: push r8; push r9; push r10; push r11; push r12; li r6, 0
    call {if is_wrapped { "wrapper" } else { "taker" }}; addi sp, sp, 5; ret
    wrapper: {wrapper}
    taker: addi sp, sp, {-inner}; {before}; addi r0, sp, {outer + inner + first}; {reading}; {after}
    .out: addi sp, sp, {inner}; ret
    show: ld r1, [r0+{wanted - first}]; out r1, 1; ret
    """
}

test "what a pointer reads from a list of arguments is listed, or else there's a warning" (
  seed: u64,
) {
  var rng = random.new(seed)
  program = analyzed(routines_with_a_list(edit rng))
  starts = program.signatures.map(found => Int(found.address))
  for found in program.signatures {
    for run_seed in u64(0)..8 {
      for place in emulator.run(program.image, starts, found.address, run_seed).read_by_pointer {
        // The routine that pushes the list knows all that's in it, so a warning won't do there.
        is_warned = place is :slot(_) and not found.gaps.is_empty()
        expect found.arguments.places.has(place) or found.may_take.places.has(place) or is_warned
      }
    }
  }

  expect program.signatures[0].gaps.is_empty()
}

// `show` pushes r8 to r10, has a callee read one of them by its address, and restores them all.
// Before that, `main` gets all three from `get`. Returns the source, and the register that's read.
fn routines_that_pass_a_save(edit rng: random.Rng) -> (Text, u8) {
  (word, depth) = (rng.below(3), [0, 2, 30][rng.below(3)])
  passing = [
    "addi r0, sp, {depth + word}; call print",
    "addi r1, sp, {depth + word}; call pass_on",
    "addi r0, sp, {depth + word}; push r0; call print_pushed; addi sp, sp, 1",
    "call point; call print",
    "call point_and_print",
  ][rng.below(5)]
  (before, after) = [("", ""), ("blt r5, r6, .on", "halt"), ("st r5, [sp-1]", "")][rng.below(3)]
  source = """
    show: push r10; push r9; push r8; addi sp, sp, {-depth}; {before}; {passing}; {after}
    .on: addi sp, sp, {depth}; pop r8; pop r9; pop r10; ret
    get: in r8, 1; in r9, 1; in r10, 1; ret
    main: call get; call {["show", "wrapper", "saving_wrapper"][rng.below(3)]}; halt
    wrapper: jmp show
    saving_wrapper: push r9; call show; pop r9; ret
    point: addi r0, sp, {depth + word}; ret
    point_and_print: addi r0, sp, {depth + word}; jmp print
    pass_on: mov r0, r1; jmp print
    print_pushed: ld r0, [sp+0]
    print: ld r2, [r0+0]; out r2, 1; ret
    """
  (source, u8(8 + word))
}

test "a save that a callee reads by its address is one that the routine may take" (seed: u64) {
  var rng = random.new(seed)
  (source, register) = routines_that_pass_a_save(edit rng)
  program = analyzed(source)
  (show, get) = (program.signatures[0], program.signatures[1])
  starts = program.signatures.map(found => Int(found.address))
  for run_seed in u64(0)..8 {
    for place in emulator.run(program.image, starts, 0, run_seed).read_by_pointer {
      expect place == :register(register)
      expect show.may_take.places.has(place) or not show.gaps.is_empty()
      expect get.results().has(place)
    }
  }

  for saved in u8(8)..=10 { expect not show.arguments.places.has(:register(saved)) }
  compare_source(source)
}
