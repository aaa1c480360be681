// Settles which values each routine needs from its caller.
import graph { Graph }
import ./places { Mask, Place, each_place, register_bits, slot_bits }
import /src/processor { Address }
import ./results { Demand }
import ./routines { Routine }
import ./saves { PassedOn }
import ./trace { Clues, Handoff, Trace }
import ./worklist { Worklist }

// Why a place is an argument, or may be one. `at` is the address of an instruction.
pub type Reason =
  | used(at: u32)
  | passed(at: u32, callee: Address)
  | reachable(at: u32)
  | stored_blindly(at: u32)
  | copied(to: Place, at: u32)

// The places that a routine needs whatever its caller does afterward. A value that it only copies
// isn't among them, since each caller follows the copy for itself.
pub type Needs {
  certain: Mask = 0,

  // Slots that only a pointer may read, and such registers if they're left elsewhere. Either may be
  // a caller's save, and not an argument.
  possible: Mask = 0,

  // What a callee may read by its address, what's stored through a lost frame pointer, and the
  // possible registers that aren't left pushed.
  may_take: Mask = 0,

  reasons: List<(Mask, Reason)> = [],
}

pub fn Needs.places(self) -> Mask { @certain | @possible }

// The places in which a caller's value counts as used.
pub fn Needs.inputs(self, counts_uncertain: Bool) -> Mask {
  if counts_uncertain { @places() | @may_take } else { @certain }
}

pub fn settle(
  routines: [Routine],
  traces: [Trace],
  passed: [PassedOn],
  calls: Graph,
) -> List<Needs> {
  callers = calls.reversed()
  var needs = List.filled_by(traces.size, id => own_needs(traces[id], passed[id]))
  var work = Worklist.leaves_first(calls)
  while work.next() is some(id) {
    before = copy needs[id]
    for handoff in traces[id].handoffs {
      theirs = if handoff.is_by_address {
        needs[handoff.callee].places()
      } else {
        needs[handoff.callee].may_take
      }

      if theirs & handoff.input != 0 { needs[id].may_take |= handoff.sources }
      if handoff.is_by_address { continue }

      reason = Reason.passed(handoff.at, routines[handoff.callee].address)
      if needs[handoff.callee].certain & handoff.input != 0 {
        needs[id].add_certain(handoff.sources, reason)
      } else if needs[handoff.callee].possible & handoff.input != 0 {
        real = not_saves(traces[id]) | (passed[id].handed.get((handoff.step, handoff.input)) else 0)
        needs[id].add_possible(handoff.sources & real, traces[id], passed[id], reason)
      }
    }

    if before != needs[id] {
      for caller in callers.successors(id) { work.add(caller) }
    }
  }

  needs
}

fn own_needs(trace: Trace, passed: PassedOn) -> Needs {
  var needs = Needs { may_take: trace.stored_by_lost_pointer }
  for (places, at) in trace.used.firsts { needs.add_certain(places, :used(at)) }
  for (places, at) in real_reads(trace, passed).firsts {
    needs.add_possible(places & ~may_take_by_reads(trace, passed), trace, passed, :reachable(at))
  }

  needs
}

// Where a pointer may read copies that can't be saves.
fn real_reads(trace: Trace, passed: PassedOn) -> Clues {
  var found = Clues()
  for (step, at, places) in trace.reads {
    found.add(places & (not_saves(trace) | (passed.read_by_step.get(step) else 0)), at)
  }

  found
}

// The registers that a pointer may read from the stack only on paths that never return. Nothing is
// restored on those, so a save looks like any other store.
fn may_take_by_reads(trace: Trace, passed: PassedOn) -> Mask {
  register_bits & ~((trace.effect.exit?.reachable else 0) & not_saves(trace)) & ~passed.read_by_exit
}

// The places that may be either saves or arguments. `taken` has those that are arguments.
pub fn may_take_lines(
  needs: Needs,
  all_needs: [Needs],
  routines: [Routine],
  trace: Trace,
  passed: PassedOn,
  demand: Demand,
  taken: [Place],
) -> List<(Place, Reason)> {
  var found = List<(Place, Reason)>()
  for (places, at) in real_reads(trace, passed).firsts {
    each_place(
      places & may_take_by_reads(trace, passed) & ~needs.places(),
      place => found.push((place, :reachable(at))),
    )
  }

  for (places, at) in trace.stored_blindly.firsts {
    each_place(
      places & ~trace.effect.restored & ~needs.places(),
      place => found.push((place, :stored_blindly(at))),
    )
  }

  var doubts = List<(Mask, Reason)>()
  for Handoff { at, callee, input, sources, is_by_address, .. } in trace.handoffs {
    if all_needs[callee].places() & input == 0 { continue }
    if is_by_address {
      doubts.push((sources & trace.effect.restored, :reachable(at)))
    } else if all_needs[callee].may_take & input != 0 and trace.gaps.is_empty() {
      doubts.push((sources, :passed(at, routines[callee].address)))
    }
  }

  if trace.gaps.is_empty() and trace.effect.exit is some(exit) {
    exit.each_written((place, value) => {
      if demand.call_that_uses(place) is none { return }
      doubts.push((value.sources() & ~place.bit(), :copied(place, value.set_at)))
    })
  }

  for (places, reason) in doubts {
    each_place(places, place => {
      if taken.has(place) or found.any(((other, _)) => other == place) { return }
      found.push((place, reason))
    })
  }

  found.sorted_by(((place, _)) => place.bit())
}

// The places whose copies can't be saves. If a routine wasn't fully followed, any copy may be one.
fn not_saves(trace: Trace) -> Mask {
  if trace.effect.is_partial { 0 } else { ~trace.effect.restored }
}

fn Needs.add_certain(edit self, places: Mask, reason: Reason) {
  if places & ~@places() != 0 { @reasons.push((places & ~@places(), reason)) }
  @certain |= places
}

// A register isn't stored without a purpose, so one that isn't a save is certainly an argument.
fn Needs.add_possible(edit self, places: Mask, trace: Trace, passed: PassedOn, reason: Reason) {
  if places & ~@places() != 0 { @reasons.push((places & ~@places(), reason)) }
  var pushed: Mask = 0, left: Mask = 0
  if trace.effect.exit is some(exit) {
    exit.each_written((place, value) => {
      real = value.sources() & (not_saves(trace) | (passed.at_exit.get(place) else 0))
      left |= real & ~place.bit()
      if place is :slot(offset) and offset < 0 { pushed |= real }
    })
  }

  for_caller = slot_bits | left
  @may_take |= places & register_bits & left & ~pushed
  @certain |= places & ~for_caller
  @possible |= places & for_caller
}

// Returns all of a routine's arguments in order: what it needs, and what it leaves in some other
// place. A copy that may be left over from a save counts only if a caller certainly uses it.
pub fn arguments_of(
  needs: Needs,
  trace: Trace,
  passed: PassedOn,
  demand: Demand,
) -> List<(Place, Reason)> {
  var all = copy needs
  if trace.effect.exit is some(exit) {
    exit.each_written((place, value) => {
      var sources = value.sources() & ~place.bit()
      if demand.call_that_uses(place) is none {
        sources &= not_saves(trace) | passed.left_in(place)
      }

      all.add_certain(sources, :copied(place, value.set_at))
    })
  }

  var arguments = List<(Place, Reason)>()
  each_place(all.places(), place => {
    (_, reason) = all.reasons.first_where(((places, _)) => places & place.bit() != 0)
      else panic("a place is added with its reason")
    arguments.push((place, reason))
  })

  arguments
}

// Where several of an instruction's targets take a place, "passed to" names the lowest, whose step
// comes first.
pub fn naming_lowest_targets(
  reasons: [(Place, Reason)],
  id: Int,
  routines: [Routine],
  trace: Trace,
  needs: [Needs],
) -> List<(Place, Reason)> {
  reasons.map(((place, reason)) => {
    :passed(at, _) = reason else return (place, reason)
    if not routines[id].with_targets.has(at) { return (place, reason) }
    takers = trace.handoffs.filter(handoff => {
      handoff.at == at
        and not handoff.is_by_address
        and handoff.sources & place.bit() != 0
        and needs[handoff.callee].places() & handoff.input != 0
    })

    lowest = takers.min_by(handoff => handoff.step) else panic("some callee takes it")
    (place, Reason.passed(at, routines[lowest.callee].address))
  })
}
