import random
import ./comparison { checked_signatures }
import ./places { Place }
import ./random_programs { random_routines, random_work, routines_with_jumps }
import ./whole { fates_of, signatures_of }

test "registers that are only saved and restored are never arguments" (seed: u64) {
  for found in signatures_of(random_routines(seed, :disciplined).join("")) {
    for saved in [Place.register(8), Place.register(9)] {
      expect not found.arguments.places.has(saved)
      if found.exit is none { continue }
      expect fates_of(found)
        .any(((place, fate)) => place == saved and (fate.is_preserved() or fate is :unsure(_)))
    }
  }
}

// `f` saves r4 and restores it, and `top` calls `f`. The saving and the restoring may each be done
// by helpers, and any of them may do other work while r4 is on the stack.
fn routines_that_share_a_save(edit rng: random.Rng) -> Text {
  work = List.filled_by(4, _ => random_work(edit rng))
  saving = ["push r4", "call save", "call enter", "call push_and_pass"][rng.below(4)]
  restoring = ["pop r4; ret", "call restore; ret", "jmp restore"][rng.below(3)]
  """
    top: call f; ret
    f: {saving}; li r4, 1; {work[0]}; {restoring}
    enter: call save; {work[1]}; ret
    save: push r4; {work[2]}; ret
    push_and_pass: push r4; jmp show_top
    restore: {work[3]}; pop r4; ret
    show_top: mov r0, sp
    show: ld r0, [r0+0]; out r0, 1; ret
    """
}

test "a register isn't an argument if its saving and restoring are left to helpers" (seed: u64) {
  var rng = random.new(seed)
  source = routines_that_share_a_save(edit rng)
  signatures = signatures_of(source)
  (top, saver) = (signatures[0], signatures[1])
  expect not top.arguments.places.has(:register(4)) and top.may_take.places.is_empty()
  expect not saver.arguments.places.has(:register(4))

  // Only this helper passes the address of the save.
  is_passed = source.contains("call push_and_pass")
  expect saver.may_take.places == if is_passed { Places.of(:register(4)) } else { Places {} }
}

// Helpers put r4 away for `f`, in its slot or in r6, while a pointer may read it from the stack.
// `f` restores it if `is_restored`.
fn routines_that_put_a_save_away(edit rng: random.Rng, is_restored: Bool) -> Text {
  reading = ["out sp, 1; ld r0, [r2+0]", "mov r0, sp; call show", "call show_top"][rng.below(3)]
  (saving, restoring) = [
    ("st r4, [sp+0]; {reading}", "ld r4, [sp+0]"),
    ("push r4; {reading}; pop r0; st r0, [sp+0]; li r0, 0", "ld r4, [sp+0]"),
    ("call push_it; pop r0; st r0, [sp+0]; li r0, 0", "ld r4, [sp+0]"),
    ("mov r6, r4; push r6; {reading}; pop r6", "mov r4, r6"),
  ][rng.below(4)]
  """
    top: call f; ret
    f: addi sp, sp, -1; call {["save", "enter"][rng.below(2)]}; li r4, 1
    {if is_restored { restoring } else { "" }}; li r6, 0; addi sp, sp, 1; ret
    enter: jmp save
    save: {saving}; ret
    push_it: push r4; {reading}; ret
    show_top: mov r0, sp
    show: ld r0, [r0+0]; out r0, 1; ret
    """
}

test "what helpers put away where a pointer may read it is an argument unless it's restored" (
  seed: u64,
) {
  var rng = random.new(seed)
  is_restored = each(true, false)
  signatures = checked_signatures(routines_that_put_a_save_away(edit rng, is_restored))
  (top, saver, r4) = (signatures[0], signatures[1], Place.register(4))
  expect top.arguments.places.has(r4) != is_restored
    and saver.arguments.places.has(r4) != is_restored
  expect saver.may_take.places.has(r4) == (is_restored and saver.gaps.is_empty())
}

// Each routine calls the next, and may have a frame pointer. Their frames are a few words at most.
fn routines_with_small_frames(edit rng: random.Rng) -> Text {
  var source = ""
  for routine in 0..4 {
    (opening, closing) = [
      ("", ""),
      ("push r14", "pop r14"),
      ("push r14; mov r14, sp", "mov sp, r14; pop r14"),
    ][rng.below(3)]
    work = List.filled_by(2, _ => random_work(edit rng))
    source.add("f{routine}: {opening}; {work[0]}; call f{routine + 1}; {work[1]}; {closing}; ret\n")
  }

  source + "f4: ret; show_top: mov r0, sp; show: ld r0, [r0+0]; out r0, 1; ret"
}

test "no warning blames far slots, a lost sp or unknown code in a program that has none" (
  seed: u64,
) {
  var rng = random.new(seed)
  for found in signatures_of(routines_with_small_frames(edit rng)) {
    for (gap, _) in found.gaps {
      expect gap is not :far_slot | :lost_stack | :unknown_call | :unknown_jump
    }
  }
}

test "no jump through a register loses sp, whatever the order in which exits are found" (
  seed: u64,
) {
  var rng = random.new(seed)
  pops = List.filled_by(rng.between(1, 6), _ => [0, 0, 1, 3, -1, 47][rng.below(6)])
  copies = each(1, 8)  // Eight are enough to share their walks.
  signatures = checked_signatures(routines_with_jumps(seed, pops, copies))
  for id in 0..copies * pops.size {
    pop = i32(pops[id % pops.size])
    change = signatures[id].exit?.stack_change
    expect change == :exactly(pop) or change == :probably(pop)
  }
}
