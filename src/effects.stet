// Settles the effects of all the routines, which may call each other in cycles.
import ./routines { Routines }
import ./trace { Effect, Trace }
import ./walker { walk }
import ./worklist { Ranking }

// Each trace is from a walk that was given the final effects.
pub data Settled { effects: List<Effect>, traces: List<Trace> }

// Every routine starts as one that does nothing and never returns. Whenever a walk adds to an
// effect, the routine's callers are walked again.
pub fn settle(routines: Routines) -> Settled {
  calls = routines.calls
  callers = calls.reversed()
  var effects = List.filled(calls.node_count, Effect {})
  var traces = List.filled(calls.node_count, Trace {})
  ranking = Ranking.leaves_first(calls)
  ranking.settle((position, edit work) => {
    id = ranking.order[position]
    traces[id] = walk(routines, id, effects)
    if effects[id].join(traces[id].effect) {
      for caller in callers.successors(id) { work.add(ranking.rank[caller]) }
    }
  })

  Settled { effects, traces }
}
