// Settles the effects of all the routines, which may call each other in cycles.
import graph { Graph }
import ./routines { Routine }
import ./trace { Effect, Trace }
import ./walker { walk }
import ./worklist { Worklist }

// Each trace is from a walk that was given the final effects.
pub data Settled { effects: List<Effect>, traces: List<Trace> }

// Every routine starts as one that does nothing and never returns. Whenever a walk adds to an
// effect, the routine's callers are walked again. A walk that reaches a jump through a register,
// but none of the routine's other exits, doesn't count until its group has once had nothing else to
// do.
pub fn settle(routines: [Routine], calls: Graph) -> Settled {
  callers = calls.reversed()
  var effects = List.filled(routines.size, Effect {}), traces = List.filled(routines.size, Trace {})
  var work = Worklist.leaves_first(calls)
  var waiting = List<Int>(), released = Set<Int>()
  while work.next() is some(id) {
    traces[id] = walk(routines[id], effects)
    has_only_jumped = traces[id].effect.exit is not none and traces[id].other_exit_tops.is_empty()
    if has_only_jumped
        and routines[id].steps.any(step => step.action == :leave)
        and not released.has(id) {
      waiting.push(id)
    } else if effects[id].join(traces[id].effect) {
      for caller in callers.successors(id) { work.add(caller) }
    }

    if not waiting.is_empty() and work.is_group_finished() {
      released.extend(waiting)
      for other in replace(edit waiting, []) { work.add(other) }
      work.restart_sweep()
    }
  }

  Settled { effects, traces }
}
