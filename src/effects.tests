import random
import /tools/assemble/assembler { assemble, image_of }
import /tools/generate/firmware { varied_routines, web_of_calls }
import ./effect { Effect }
import ./places { Place }
import ./random_programs { busy_callers, padding, random_word, routines_with_jumps }
import ./routines { find_routines }
import ./state { State }
import ./whole { effects_of, flows_of, routines_of }

// The effect of the routine at address 0.
fn effect_of(source: Str) -> Effect {
  settled = effects_of(routines_of(source, listed: [0]))
  settled.table.all[settled.number_of(0)]
}

fn exit_of(source: Str) -> State {
  found = effect_of(source)
  expect found.returns
  found.exit
}

fn fate_of_r4(source: Str) -> Str {
  value = exit_of(source).get(:register(4))
  if not value.seems_original(:register(4)) { return "changed" }
  if value.is_doubtful() { "in doubt" } else { "kept" }
}

test "a register is kept however it's saved" {
  source = each(
    "ret",
    "push r4; li r4, 1; pop r4; ret",
    "mov r7, r4; li r4, 1; mov r4, r7; ret",
    "st r4, [sp+0]; li r4, 1; ld r4, [sp+0]; ret",
    "addi sp, sp, -900; push r4; call g; pop r4; addi sp, sp, 900; ret; g: li r4, 1; ret",
    "push r14; mov r14, sp; push r4; addi sp, sp, -9; li r4, 1; ld r4, [r14-1]; mov sp, r14; pop r14; ret",
    "call save; li r4, 1; call restore; ret; save: push r4; ret; restore: pop r4; ret",
    "call swap; call swap; ret; swap: mov r0, r4; mov r4, r5; mov r5, r0; ret",
    "f: beq r0, r1, .out; push r4; li r4, 1; call f; pop r4; .out: ret",
    "beq r0, r1, .out; li r4, 1; halt; .out: ret",
    "push r4; li r4, 1; st r4, [r0+0]; pop r4; ret",
  )
  expect fate_of_r4(source) == "kept"
}

test "one path that changes a register is enough" {
  source = each(
    "push r4; li r4, 1; beq r0, r1, .early; pop r4; ret; .early: addi sp, sp, 1; ret",
    "push r4; push r5; pop r4; pop r5; ret",
    "push r4; st r0, [sp+0]; pop r4; ret",
    "push r4; call g; pop r4; ret; g: st r0, [sp+0]; ret",
    "push r4; call g; addi sp, sp, -1; pop r4; ret; g: addi sp, sp, 1; ret",
    "st r4, [sp-1]; ld r4, [sp-1]; ret",
    "f: beq r0, r1, .out; call g; .out: ret; g: call f; li r4, 1; ret",
    "push r4; .more: push r0; bne r0, r1, .more; pop r4; ret",
  )
  expect fate_of_r4(source) == "changed"
}

test "a save is in doubt if a pointer or unknown code could reach it" {
  source = each(
    "push r4; add r0, sp, r1; st r2, [r0+0]; pop r4; ret",
    "push r4; mov r0, sp; call g; pop r4; ret; g: st r1, [r0+0]; ret",
    "push r4; call g; pop r4; ret; g: mov r0, sp; call h; ret; h: st r1, [r0+0]; ret",
    "push r4; call g; pop r4; ret; g: st r0, [sp+50]; ret",
    "push r4; addi sp, sp, -50; call g; addi sp, sp, 50; pop r4; ret; g: addi sp, sp, 51; addi sp, sp, -51; ret",
    "push r4; callr r0; pop r4; ret",
    "call g; ret; g: jr r0",
  )
  expect fate_of_r4(source) == "in doubt"
}

test "a callee's buffer doesn't put its caller's saves in doubt" {
  expect fate_of_r4(
    "push r4; call g; pop r4; ret; g: push r0; add r0, sp, r1; st r2, [r0+0]; pop r0; ret"
  ) == "kept"
}

test "sp is followed through callees that pop and push" {
  expect exit_of("call g; call g; ret; g: addi sp, sp, 2; ret").top() == 4
  exit = exit_of("call g; ret; g: push r3; ret")
  expect exit.top() == -1 and exit.get(:slot(-1)).origins() == Place.register(3).bit()
}

test "recursion that moves further along the stack at each level still settles" {
  expect effect_of(
    "f: st r0, [sp+0]; beq r0, r1, .out; addi sp, sp, 1; call f; addi sp, sp, -1; .out: ret"
  ).is_partial
  expect exit_of("f: beq r0, r1, .out; push r0; call f; .out: ret").top() is none
}

fn effects_at(routines: Routines, pace: Pace) -> List<Effect> {
  settled = effects_of(routines, pace)
  List.filled_by(routines.addresses.size, id => settled.table.all[settled.number_of(id)])
}

test "the effects are the same whether or not walks are forecast ahead of their turn" (seed: u64) {
  var rng = random.new(seed)
  var image =
    copy assemble(varied_routines(seed, 30) + web_of_calls(seed, 9, true).replace("f", "w")).words
  for _ in 0..rng.below(4) {
    image[rng.below(image.size)] = random_word(edit rng, image.size)
  }

  routines =
    find_routines(flows_of(image_of(image)), List.filled_by(20, _ => rng.below(image.size)))
  short_rounds = Pace { most: rng.between(1, 6), fewest: 1, width: rng.between(1, 8) }
  expect effects_at(routines, short_rounds) == effects_at(routines, Pace { fewest: 1_000_000 })
}

fn expect_forecasts_change_nothing(source: Str, pace: Pace) {
  routines = routines_of(source)
  expect effects_at(routines, pace) == effects_at(routines, Pace { fewest: 1_000_000 })
}

test "forecasts change nothing in routines that make about as many calls as there are bits for" (
  seed: u64,
) {
  (fewest, most) = each((31, 32), (33, 33), (34, 70))
  expect_forecasts_change_nothing(busy_callers(seed, 90, fewest, most), Pace { most: 8, fewest: 1 })
}

test "forecasts change nothing where jumps through registers wait for other exits" (seed: u64) {
  var rng = random.new(seed)
  source = routines_with_jumps(seed, List.filled_by(30, _ => rng.below(3)), 1)
  expect_forecasts_change_nothing(source, Pace { most: rng.between(1, 6), fewest: 1 })
}

// Calls 0 and 32 have the same bit. In `f`, the first is of a routine in its own stretch, and the
// last is of one in an earlier stretch, whose forecast effect it can't have been given.
test "a forecast isn't trusted about one call on the strength of another with the same bit" {
  between = "call late;".repeat(each(30, 31, 32, 63))
  fillers = List.filled_by(each(0..4), n => "filler{n}: addi r0, r0, {n + 1}; ret;").join("")
  expect_forecasts_change_nothing(
    """
      first: halt; early: li r4, 0; ret; {fillers} late: li r5, 0; ret
      f: call late; blt r0, r1, .skip; {between} call early; .skip: ret
      """,
    Pace { most: 2, fewest: 1 },
  )
}

test "forecasts change nothing where a routine has too many blocks to be forecast" {
  blocks = padding("pad", each(997..=1001))
  expect_forecasts_change_nothing(
    "a: li r1, 0; ret; b: {blocks} call a; ret; c: call b; ret; d: li r2, 0; call c; ret",
    Pace { most: each(1, 4), fewest: 1 },
  )
}
