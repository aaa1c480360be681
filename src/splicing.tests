import ./effect { CalleeEffects, Effect }
import ./walker { Walker }
import ./whole { effects_of, routines_of }

// The routine at address 0 with all the others spliced in, and its effect then.
fn spliced_effect(source: Str) -> (Spliced, Effect) {
  routines = routines_of(source, listed: [0])
  settled = effects_of(routines)
  spliced = splice(routines, 0, Set.of(List.filled_by(routines.addresses.size, id => u32(id))))
  var callees = CalleeEffects(), walker = Walker<0>()
  for callee in spliced.callees { callees.add(settled.table, settled.number_of(callee)) }
  walker.walk(spliced.code(), callees)
  (spliced, copy walker.effect)
}

fn keeps_r4(source: Str) -> Bool {
  spliced_effect("f: push r4; mov r11, sp; li r4, 0; {source}").1.exit.registers[4]
    .is_original(:register(4))
}

test "a helper's code is followed with its caller's frame, to each of its returns" {
  calling = "call g; addi sp, sp, 1; ret"
  expect keeps_r4("{calling}; g: ld r4, [r11+0]; ret")
  expect keeps_r4("{calling}; g: call h; ret; h: ld r4, [r11+0]; ret")
  expect keeps_r4("{calling}; .early: ret; g: ld r4, [r11+0]; blt r0, r1, .early; ret")
  expect not keeps_r4("{calling}; .early: ret; g: blt r0, r1, .early; ld r4, [r11+0]; ret")
}

test "recursive calls stay calls" {
  (spliced, _) = spliced_effect("f: call g; ret; g: blt r0, r1, .out; call g; call f; .out: ret")
  expect spliced.ops.count(op => op.kind == :spliced_call) == 1
  expect spliced.callees == [1, 1, 0]
}

test "code that would double at each level stops growing, but all the routine's own calls go" {
  levels = List.filled_by(40, n => "g{n}: call g{n + 1}; call g{n + 1}; ret;").join("")
  (spliced, _) = spliced_effect("f: {"call g0;".repeat(100)} ret; {levels} g40: ret")
  expect spliced.ops.count(op => op.kind == :spliced_call) == 100 + max_nested_calls
}
