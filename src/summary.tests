import sim
import tasks
import ./whole { effects_of, routines_of }

test "effects that are short of what a routine does are refused" {
  other = routines_of("f: call g; ret; g: li r5, 0; ret")
  settled = effects_of(other)
  expect summarize(other, settled).of(0).exit is not none

  body = each("li r4, 0", "st r0, [sp+0]", "out r4, 1", "addi sp, sp, 1", "callr r0")
  unsettled = routines_of("f: call g; ret; g: {body}; ret")
  sim.allow_panics(1)
  expect tasks.isolated(() => summarize(unsettled, settled).of(0).kept) fails tasks.StopReport {
    ..,
  }
}
