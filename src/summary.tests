import sim
import tasks
import /tools/assemble/assembler { assemble }
import ./effects
import ./routines { find_routines }
import ./schedule { Callers, Schedule }
import ./whole { flows_of }

fn routines_of(source: Str) -> Routines { find_routines(flows_of(assemble(source).image()), [0]) }

test "effects that are short of what a routine does are refused" {
  other = routines_of("f: call g; ret; g: li r5, 0; ret")
  order = Schedule(other.calls)
  settled = effects.settle(other, order, Callers(order))
  expect summarize(other, settled).of(0).exit is not none

  body = each("li r4, 0", "st r0, [sp+0]", "out r4, 1", "addi sp, sp, 1", "callr r0")
  unsettled = routines_of("f: call g; ret; g: {body}; ret")
  sim.allow_panics(1)
  expect tasks.isolated(() => summarize(unsettled, settled).of(0).kept) fails tasks.StopReport {
    ..,
  }
}
