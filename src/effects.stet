// Settles the effects of all the routines, which may call each other in cycles.
import ./routines { Routines }
import ./schedule { Callers, Schedule }
import ./effect { Effect }
import ./walker { Walker }

// `numbers` has each routine's place in `all`, by id.
pub type Effects { pub readonly all: List<Effect>, numbers: List<u32> }

pub inline fn Effects.number_of(self, id: Int) -> u32 { @numbers[id] }

// Every routine starts as one that does nothing and never returns. Whenever a walk adds to an
// effect, the routine's callers are walked again. `schedule` has callees first.
pub fn settle(routines: Routines, schedule: Schedule, callers: Callers) -> Effects {
  var all = List.filled(schedule.order.size, Effect {}), walker = Walker<0>()
  schedule.settle((rank, edit work) => {
    walker.walk(routines.code(schedule.order[rank]), schedule.callees_of(rank), all)
    if all[rank].join(walker.effect) { callers.each_call_of(rank, (caller, _) => work.add(caller)) }
  })

  Effects { all, numbers: schedule.rank }
}
