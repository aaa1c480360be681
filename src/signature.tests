import random
import /tools/assemble/assembler { assemble }
import ./comparison { compare_source }
import ./emulator
import ./places { Place }
import ./model { Model }
import ./processor { Opcode }
import ./random_programs {
  Style, nonsense_with_constants, routines_with_constants, random_routines, random_word,
  routines_near_edges, routines_that_go_below_sp, routines_that_pass_a_save,
  routines_that_put_a_save_away, routines_that_share_a_save, routines_that_share_frames,
  routines_with_a_list, routines_with_frame_helpers, routines_with_jumps,
  routines_with_small_frames, routines_with_targets,
}
import ./targets { TargetRange }
import ./whole { list_of, signatures_of, targets_of }

type Program {
  source: Text,
  image: List<u32>,
  ranges: List<TargetRange>,
  signatures: List<Signature>,
}

fn analyzed(source: Str) -> Program {
  firmware = assemble(source)
  Program {
    source,
    image: firmware.words,
    ranges: targets_of(firmware),
    signatures: signatures_of(source),
  }
}

fn random_program(seed: u64, style: Style) -> Program {
  analyzed(random_routines(seed, style).join(""))
}

fn Signature.takes(self, place: Place) -> Bool { @arguments.places.has(place) }

fn Signature.fate_list(self) -> List<(Place, Fate)> {
  @fates.list.flat_map(row => list_of(row.places).map(place => (place, row.evidence)))
}

// Returns what a run shows to be wrong with a signature.
fn Signature.fault_in(self, run: emulator.Run) -> Text? {
  for place in run.used {
    if @gaps.is_empty() and not @takes(place) { return "it uses {place.name()}" }
  }

  if not run.has_returned { return none }
  exit = @exit else return "it returns"
  if exit.stack_change is :exactly(words) and words != run.sp_change() { return "sp differs" }
  for (place, fate) in @fate_list() {
    if fate.is_preserved() and not run.holds_first_value(place) { return "it loses {place.name()}" }
  }

  none
}

fn Program.expect_no_faults(self) {
  starts = @signatures.map(found => Int(found.address))
  for found in @signatures {
    for run_seed in u64(0)..16 {
      run = emulator.run(
        @image,
        starts,
        found.address,
        run_seed,
        has_interrupts: run_seed < 8,
        ranges: @ranges,
      )
      fault = found.fault_in(run)
      expect fault.map(text => "{text} at {found.address} in {@source}") == none
    }
  }
}

test "no run loses a preserved value, or uses one that isn't an argument" (seed: u64) {
  random_program(seed, each(Style.all)).expect_no_faults()
}

test "nor does one that goes through any of the given targets" (seed: u64) {
  analyzed(routines_with_targets(seed, each(Style.all))).expect_no_faults()
}

// The emulator knows nothing of constants, and goes wherever the register says.
test "nor does one that loads its targets, whether or not it goes around an li" (seed: u64) {
  analyzed(routines_with_constants(seed, each(Style.all))).expect_no_faults()
}

test "nor does one of nonsense that loads its targets" (seed: u64) {
  var rng = random.new(seed), source = "f:"
  for at, word in nonsense_with_constants(edit rng) {
    source.add("word {word}; {if rng.below(10) == 0 { "f{at}:" } else { "" }}")
  }

  analyzed(source + "ret").expect_no_faults()
}

test "nor does one with slots on both sides of each edge" (seed: u64) {
  var rng = random.new(seed)
  analyzed(routines_near_edges(edit rng)).expect_no_faults()
}

test "nor does one that keeps values and pointers below sp" (seed: u64) {
  var rng = random.new(seed)
  analyzed(routines_that_go_below_sp(edit rng)).expect_no_faults()
}

test "nor does one whose helpers reach into its frame" (seed: u64) {
  var rng = random.new(seed)
  analyzed(routines_with_frame_helpers(edit rng, each("", "out r4, 1"))).expect_no_faults()
}

test "nor does one of routines that share their frames at random" (seed: u64) {
  var rng = random.new(seed)
  analyzed(routines_that_share_frames(edit rng)).expect_no_faults()
}

test "nor does one of nonsense" (seed: u64) {
  var rng = random.new(seed), source = ""
  size = rng.between(1, 40)
  for at in 0..size {
    label = if at == 0 or rng.below(8) == 0 { "f{at}:" } else { "" }
    source.add(
      if rng.below(6) == 0 { "{label} ret;" } else { "{label} word {random_word(edit rng, size)};" }
    )
  }

  analyzed(source).expect_no_faults()
}

// The proofs start from operations, so this is what checks each instruction's translation.
test "nor does any one instruction, with any of its operands alike or sp" {
  opcode = each(Opcode.all)
  registers = [u32(0), 4, 15]
  for a in registers {
    for b in registers {
      for last in [u32(0), 1, 4, 15, 0xffff] {
        operands = ((a << 20) | (b << 16) | last) & opcode.format.operand_bits
        word = "word {(u32(opcode.code) << 24) | operands}"
        analyzed("f: {word}; ret; ret").expect_no_faults()
        analyzed("f: push r5; {word}; pop r5; ret").expect_no_faults()
      }
    }
  }
}

test "what a pointer reads from a list of arguments is listed, or else there's a warning" (
  seed: u64,
) {
  var rng = random.new(seed)
  program = analyzed(routines_with_a_list(edit rng))
  starts = program.signatures.map(found => Int(found.address))
  for found in program.signatures {
    for run_seed in u64(0)..8 {
      for place in emulator.run(program.image, starts, found.address, run_seed).read_by_pointer {
        // The routine that pushes the list knows all that's in it, so a warning won't do there.
        is_warned = place is :slot(_) and not found.gaps.is_empty()
        expect found.takes(place) or found.may_take.places.has(place) or is_warned
      }
    }
  }

  expect program.signatures[0].gaps.is_empty()
}

test "a save that a callee reads by its address is one that the routine may take" (seed: u64) {
  var rng = random.new(seed)
  (source, register) = routines_that_pass_a_save(edit rng)
  program = analyzed(source)
  (show, get) = (program.signatures[0], program.signatures[1])
  starts = program.signatures.map(found => Int(found.address))
  for run_seed in u64(0)..8 {
    for place in emulator.run(program.image, starts, 0, run_seed).read_by_pointer {
      expect place == :register(register)
      expect show.may_take.places.has(place) or not show.gaps.is_empty()
      expect get.results().has(place)
    }
  }

  for saved in u8(8)..=10 { expect not show.takes(:register(saved)) }
  compare_source(source)
}

test "registers that are only saved and restored are never arguments" (seed: u64) {
  for found in random_program(seed, :disciplined).signatures {
    for saved in [Place.register(8), Place.register(9)] {
      expect not found.takes(saved)
      if found.exit is none { continue }
      expect found.fate_list()
        .any(((place, fate)) => place == saved and (fate.is_preserved() or fate is :unsure(_)))
    }
  }
}

test "nor is one whose saving and restoring are left to helpers" (seed: u64) {
  var rng = random.new(seed)
  program = analyzed(routines_that_share_a_save(edit rng))
  (top, saver) = (program.signatures[0], program.signatures[1])
  expect not top.takes(:register(4)) and top.may_take.places.is_empty()
  expect not saver.takes(:register(4))

  // Only this helper passes the address of the save.
  is_passed = program.source.contains("call push_and_pass")
  expect saver.may_take.places == if is_passed { Places.of(:register(4)) } else { Places {} }
}

test "nor is one that helpers put away where a pointer may read it, unless it's never restored" (
  seed: u64,
) {
  var rng = random.new(seed)
  is_restored = each(true, false)
  program = analyzed(routines_that_put_a_save_away(edit rng, is_restored))
  (top, saver, r4) = (program.signatures[0], program.signatures[1], Place.register(4))
  expect top.takes(r4) != is_restored and saver.takes(r4) != is_restored
  expect saver.may_take.places.has(r4) == (is_restored and saver.gaps.is_empty())
  compare_source(program.source)
}

test "no warning blames far slots, a lost sp or unknown code in a program that has none" (
  seed: u64,
) {
  var rng = random.new(seed)
  for found in analyzed(routines_with_small_frames(edit rng)).signatures {
    for (gap, _) in found.gaps {
      expect gap is not :far_slot | :lost_stack | :unknown_call | :unknown_jump
    }
  }
}

test "no jump through a register loses sp, whatever the order in which exits are found" (
  seed: u64,
) {
  var rng = random.new(seed)
  pops = List.filled_by(rng.between(1, 6), _ => [0, 0, 1, 3, -1, 47][rng.below(6)])
  copies = each(1, 8)  // Eight are enough to share their walks.
  program = analyzed(routines_with_jumps(seed, pops, copies))
  for id in 0..copies * pops.size {
    pop = i32(pops[id % pops.size])
    change = program.signatures[id].exit?.stack_change
    expect change == :exactly(pop) or change == :probably(pop)
  }

  compare_source(program.source)
}

// All that the sloppy programs change, and more.
const sloppy_places: List<Place> = [
  :register(0),
  :register(1),
  :register(2),
  :register(3),
  :register(5),
  :register(6),
  :slot(-1),
  :slot(0),
  :slot(1),
  :slot(2),
  :slot(3),
]

test "the signatures agree with a plain version that follows every path" (seed: u64) {
  program = random_program(seed, :sloppy)
  plain = Model(program.image, program.signatures.map(found => Int(found.address)))
  used_after = plain.used_after_return(sloppy_places)

  // What's loaded from below sp may be a pointer, with which a routine may read any result.
  has_stray_reads =
    program.signatures.any(found => plain.follow(found.address, :register(0)).loads_below_sp)
  for found in program.signatures {
    exit = found.exit else panic("a sloppy routine always returns")
    paths = plain.follow(found.address, :register(0))
    (top, is_warned) = (paths.sp_changes.keys()[0], paths.loads_below_sp or paths.stores_below_sp)
    expect exit.stack_change == :exactly(i32(top)) and found.gaps.is_empty() != is_warned

    for place in sloppy_places {
      findings = plain.follow(found.address, place)
      is_pushed = place == :slot(-1)
      fate = found.fate_list().first_where(((other, _)) => other == place)?.1 else Fate.untouched
      if place is not :slot(offset) or offset >= top {
        is_changed = is_pushed or findings.is_lost
        expect (fate.is_preserved() or (paths.loads_below_sp and fate is :unsure(_)))
          == not is_changed
        is_result = is_changed and used_after.has((found.address, place))
        if is_result or not has_stray_reads { expect (fate is :returned(_, _, _)) == is_result }
      }

      if is_pushed { continue }
      copies = findings.left_in.keys().filter(other => other != place)
      if findings.is_used or copies.any(other => used_after.has((found.address, other))) {
        expect found.takes(place)
      } else if copies.is_empty() {
        expect not found.takes(place)
      } else if not findings.is_restored and not is_warned {
        expect found.takes(place)
      }
    }
  }
}
