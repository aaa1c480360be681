// Compares arguments, results and preserved places with those of the path model, in model.tests.
import /tools/assemble/assembler { assemble }
import ./fate { Fate }
import ./model { Model }
import ./places { Place }
import ./random_programs { random_routines }
import ./whole { fates_of, signatures_of }

// All that the sloppy programs change, and more.
const sloppy_places: List<Place> = [
  :register(0),
  :register(1),
  :register(2),
  :register(3),
  :register(5),
  :register(6),
  :slot(-1),
  :slot(0),
  :slot(1),
  :slot(2),
  :slot(3),
]

test "the signatures agree with the path model, which follows every path" (seed: u64) {
  source = random_routines(seed, :sloppy).join("")
  signatures = signatures_of(source)
  path_model = Model(assemble(source).words, signatures.map(found => Int(found.address)))
  used_after = path_model.used_after_return(sloppy_places)

  // What's loaded from below sp may be a pointer, with which a routine may read any result.
  has_stray_reads =
    signatures.any(found => path_model.follow(found.address, :register(0)).loads_below_sp)
  for found in signatures {
    exit = found.exit else panic("a sloppy routine always returns")
    paths = path_model.follow(found.address, :register(0))
    (top, is_warned) = (paths.sp_changes.keys()[0], paths.loads_below_sp or paths.stores_below_sp)
    expect exit.stack_change == :exactly(i32(top)) and found.gaps.is_empty() != is_warned

    for place in sloppy_places {
      findings = path_model.follow(found.address, place)
      is_pushed = place == :slot(-1)
      fate = fates_of(found).first_where(((other, _)) => other == place)?.1 else Fate.untouched
      if place is not :slot(offset) or offset >= top {
        is_changed = is_pushed or findings.is_lost
        expect (fate.is_preserved() or (paths.loads_below_sp and fate is :unsure(_)))
          == not is_changed
        is_result = is_changed and used_after.has((found.address, place))
        if is_result or not has_stray_reads { expect (fate is :returned(_, _, _)) == is_result }
      }

      if is_pushed { continue }
      copies = findings.left_in.keys().filter(other => other != place)
      if findings.is_used or copies.any(other => used_after.has((found.address, other))) {
        expect found.arguments.places.has(place)
      } else if copies.is_empty() {
        expect not found.arguments.places.has(place)
      } else if not findings.is_restored and not is_warned {
        expect found.arguments.places.has(place)
      }
    }
  }
}
