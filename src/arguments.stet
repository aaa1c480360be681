// Settles which values each routine needs from its caller.
import parallel
import ./code { Position }
import ./places { Mask, register_bits, slot_bits }
import ./schedule { Callers, Schedule }
import ./summary { Summaries }

// The places that a routine needs whatever its caller does afterward. A value that it only copies
// isn't among them, since each caller follows the copy for itself.
type Needs {
  certain: Mask,

  // These include slots that only a pointer may read. A caller may have a save there, and not an
  // argument.
  places: Mask,
}

// Some places were found to be needed, since they're passed to the routine of this rank.
type Passing { places: Mask, at: Position, callee: u32, previous: u32 }

const no_passing = u32.max_value()

// The first two lists are by rank.
pub type Arguments { needs: List<Needs>, last_passing: List<u32>, passings: List<Passing> = [] }

pub inline fn Arguments.needed_by(self, rank: Int) -> Mask { @needs[rank].places }

// Visits the places that a routine needs only because it passes them on, with the call's position
// and the callee's rank.
pub inline fn Arguments.each_passed(self, rank: Int, visit: fn(Mask, Position, u32)) {
  var index = @last_passing[rank]
  while index != no_passing {
    Passing { places, at, callee, previous } = @passings[index]
    visit(places, at, callee)
    index = previous
  }
}

// `schedule` has callees first.
pub simd fn settle(schedule: Schedule, callers: Callers, summaries: Summaries) -> Arguments {
  needs = parallel.map(schedule.order, id => {
    own = summaries.of(id)
    Needs { certain: own.certain, places: own.certain | own.possible }
  })

  var found = Arguments { needs, last_passing: List.filled(schedule.order.size, no_passing) }
  schedule.settle((rank, edit work) => {
    if found.visit(rank, schedule, summaries) {
      callers.each_call_of(rank, (caller, _) => work.add(caller))
    }
  })

  found
}

// Returns whether the routine's needs grew.
inline fn Arguments.visit(edit self, rank: Int, schedule: Schedule, summaries: Summaries) -> Bool {
  id = schedule.order[rank]
  own = summaries.of(id)
  before = copy @needs[rank]
  if own.handed_off & ~before.certain == 0 { return false }

  callees = schedule.callees_of(rank)
  for handoff in summaries.handoffs_of(id) {
    callee = callees[handoff.call]
    theirs = copy @needs[callee]
    input = u64(1) << Int(handoff.input)
    if (theirs.places & input == 0) | (handoff.sources & ~@needs[rank].certain == 0) { continue }

    // A register isn't stored without a purpose, so one that isn't a save is certainly an argument.
    is_certain = theirs.certain & input != 0
    places = if is_certain { handoff.sources } else { handoff.sources & own.not_saves }
    new = places & ~@needs[rank].places
    @needs[rank].places |= places
    @needs[rank].certain |= if is_certain { places } else { places & register_bits }
    if new == 0 { continue }
    @passings.push(Passing { places: new, at: handoff.at, callee, previous: @last_passing[rank] })
    @last_passing[rank] = u32(@passings.size - 1)
  }

  @needs[rank] != before
}
