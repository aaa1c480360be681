import /tools/assemble/assembler { assemble }
import ./emulator
import ./function_list
import ./random_programs { Style, random_routines }

type Program { source: Text, image: List<u32>, signatures: List<Signature> }

fn analyzed(source: Str) -> Program {
  firmware = assemble(source)
  entries = function_list.parse(firmware.function_list, firmware.words.size)
  signatures = find_signatures(firmware.words, entries.map(entry => entry.address))
  Program { source, image: firmware.words, signatures }
}

fn random_program(seed: u64, style: Style) -> Program {
  analyzed(random_routines(seed, style).join(""))
}

fn Signature.takes(self, place: Place) -> Bool { @arguments.any(((taken, _)) => taken == place) }

// Returns what a run shows to be wrong with a signature.
fn Signature.fault_in(self, run: emulator.Run) -> Text? {
  for place in run.used {
    if @gaps.is_empty() and not @takes(place) { return "it uses {place.name()}" }
  }

  if not run.has_returned { return none }
  exit = @exit else return "it returns"
  if exit.stack_change is :exactly(words) and words != run.sp_change() { return "sp differs" }
  for (place, fate) in exit.fates {
    if fate.is_preserved() and not run.holds_first_value(place) { return "it loses {place.name()}" }
  }

  none
}

test "no run loses a preserved value, or uses one that isn't an argument" (seed: u64) {
  program = random_program(seed, each(Style.all))
  starts = program.signatures.map(found => Int(found.address))
  for found in program.signatures {
    for run_seed in u64(0)..8 {
      fault = found.fault_in(emulator.run(program.image, starts, found.address, run_seed))
      expect fault.map(text => "{text} at {found.address} in {program.source}") == none
    }
  }
}

test "registers that are only saved and restored are never arguments" (seed: u64) {
  for found in random_program(seed, :disciplined).signatures {
    for saved in [Place.register(8), Place.register(9)] {
      expect not found.takes(saved)
      exit = found.exit else continue
      expect exit.fates.any(
        ((place, fate)) => place == saved and (fate.is_preserved() or fate is :unsure(_))
      )
    }
  }
}
