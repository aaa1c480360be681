import random
import /tools/assemble/assembler { assemble }
import ./comparison { checked_signatures }
import ./model { Model }
import ./places { Place }
import ./random_programs {
  random_routines, routines_that_put_a_save_away, routines_that_share_a_save, routines_with_jumps,
  routines_with_small_frames,
}
import ./whole { fates_of, signatures_of }

test "registers that are only saved and restored are never arguments" (seed: u64) {
  for found in signatures_of(random_routines(seed, :disciplined).join("")) {
    for saved in [Place.register(8), Place.register(9)] {
      expect not found.arguments.places.has(saved)
      if found.exit is none { continue }
      expect fates_of(found)
        .any(((place, fate)) => place == saved and (fate.is_preserved() or fate is :unsure(_)))
    }
  }
}

test "nor is one whose saving and restoring are left to helpers" (seed: u64) {
  var rng = random.new(seed)
  source = routines_that_share_a_save(edit rng)
  signatures = signatures_of(source)
  (top, saver) = (signatures[0], signatures[1])
  expect not top.arguments.places.has(:register(4)) and top.may_take.places.is_empty()
  expect not saver.arguments.places.has(:register(4))

  // Only this helper passes the address of the save.
  is_passed = source.contains("call push_and_pass")
  expect saver.may_take.places == if is_passed { Places.of(:register(4)) } else { Places {} }
}

test "nor is one that helpers put away where a pointer may read it, unless it's never restored" (
  seed: u64,
) {
  var rng = random.new(seed)
  is_restored = each(true, false)
  signatures = checked_signatures(routines_that_put_a_save_away(edit rng, is_restored))
  (top, saver, r4) = (signatures[0], signatures[1], Place.register(4))
  expect top.arguments.places.has(r4) != is_restored
    and saver.arguments.places.has(r4) != is_restored
  expect saver.may_take.places.has(r4) == (is_restored and saver.gaps.is_empty())
}

test "no warning blames far slots, a lost sp or unknown code in a program that has none" (
  seed: u64,
) {
  var rng = random.new(seed)
  for found in signatures_of(routines_with_small_frames(edit rng)) {
    for (gap, _) in found.gaps {
      expect gap is not :far_slot | :lost_stack | :unknown_call | :unknown_jump
    }
  }
}

test "no jump through a register loses sp, whatever the order in which exits are found" (
  seed: u64,
) {
  var rng = random.new(seed)
  pops = List.filled_by(rng.between(1, 6), _ => [0, 0, 1, 3, -1, 47][rng.below(6)])
  copies = each(1, 8)  // Eight are enough to share their walks.
  signatures = checked_signatures(routines_with_jumps(seed, pops, copies))
  for id in 0..copies * pops.size {
    pop = i32(pops[id % pops.size])
    change = signatures[id].exit?.stack_change
    expect change == :exactly(pop) or change == :probably(pop)
  }
}

// All that the sloppy programs change, and more.
const sloppy_places: List<Place> = [
  :register(0),
  :register(1),
  :register(2),
  :register(3),
  :register(5),
  :register(6),
  :slot(-1),
  :slot(0),
  :slot(1),
  :slot(2),
  :slot(3),
]

test "the signatures agree with a plain version that follows every path" (seed: u64) {
  source = random_routines(seed, :sloppy).join("")
  signatures = signatures_of(source)
  plain = Model(assemble(source).words, signatures.map(found => Int(found.address)))
  used_after = plain.used_after_return(sloppy_places)

  // What's loaded from below sp may be a pointer, with which a routine may read any result.
  has_stray_reads =
    signatures.any(found => plain.follow(found.address, :register(0)).loads_below_sp)
  for found in signatures {
    exit = found.exit else panic("a sloppy routine always returns")
    paths = plain.follow(found.address, :register(0))
    (top, is_warned) = (paths.sp_changes.keys()[0], paths.loads_below_sp or paths.stores_below_sp)
    expect exit.stack_change == :exactly(i32(top)) and found.gaps.is_empty() != is_warned

    for place in sloppy_places {
      findings = plain.follow(found.address, place)
      is_pushed = place == :slot(-1)
      fate = fates_of(found).first_where(((other, _)) => other == place)?.1 else Fate.untouched
      if place is not :slot(offset) or offset >= top {
        is_changed = is_pushed or findings.is_lost
        expect (fate.is_preserved() or (paths.loads_below_sp and fate is :unsure(_)))
          == not is_changed
        is_result = is_changed and used_after.has((found.address, place))
        if is_result or not has_stray_reads { expect (fate is :returned(_, _, _)) == is_result }
      }

      if is_pushed { continue }
      copies = findings.left_in.keys().filter(other => other != place)
      if findings.is_used or copies.any(other => used_after.has((found.address, other))) {
        expect found.arguments.places.has(place)
      } else if copies.is_empty() {
        expect not found.arguments.places.has(place)
      } else if not findings.is_restored and not is_warned {
        expect found.arguments.places.has(place)
      }
    }
  }
}
