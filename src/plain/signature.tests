// Puts together what's been found about each routine.
import graph { Graph }
import ./arguments { Needs, Reason, arguments_of, naming_lowest_targets }
import ./effects { Settled }
import ./frame_helpers { reason_for, with_helpers }
import ./places { Mask, Place, each_place, register_bits, slot_bits }
import /src/processor { Address, sp }
import ./results { Demand }
import ./routines { Routine, call_graph, find_routines }
import ./saves { PassedOn }
import ./state { State }
import /src/targets { TargetRange }
import ./trace { Gap, Trace }
import ./value { Value }

// What the returning paths do to a place. Each number is the address of an instruction.
pub type Fate =
  | untouched
  | restored(saved_at: u32, restored_at: u32)
  | unsure(doubted_at: u32?)
  | returned(set_at: u32, call_at: u32, is_sometimes_unchanged: Bool)
  | destroyed(set_at: u32)

pub fn Fate.is_preserved(self) -> Bool { self is :untouched | :restored(_, _) }

// How far sp has moved when the routine returns, in words.
pub type StackChange = exactly(Int) | probably(Int) | unknown

pub data Exit {
  addresses: List<u32>,
  stack_change: StackChange,

  // Every register but sp, and then each slot above sp that the routine has something to do with.
  fates: List<(Place, Fate)>,
  may_overwrite_caller: Bool,
}

pub data Signature {
  address: Address,
  has_caller: Bool,  // other than itself
  arguments: List<(Place, Reason)>,
  may_take: List<(Place, Reason)>,
  exit: Exit?,  // none if it never returns
  gaps: List<(Gap, u32)>,
  first_invalid: u32?,
  lowest_given: Address?,
}

type Findings { calls: Graph, settled: Settled, passed: List<PassedOn>, needs: List<Needs> }

fn find_needs(routines: [Routine]) -> Findings {
  calls = call_graph(routines)
  settled = effects.settle(routines, calls)
  passed = saves.settle(routines, settled, calls)
  Findings {
    needs: arguments.settle(routines, settled.traces, passed, calls),
    calls,
    settled,
    passed,
  }
}

// Returns the signatures of the listed routines and all that they call, in order of address.
pub fn find_signatures(image: [u32], listed: [Address], ranges: [TargetRange]) -> List<Signature> {
  unspliced = find_routines(image, listed, ranges)
  var findings = find_needs(unspliced)
  helped = with_helpers(unspliced, findings.settled, findings.needs)
  found = helped.map(one => one.0)
  if helped.any(one => not one.1.is_empty()) { findings = find_needs(found) }
  Findings { calls, settled, passed, needs } = findings
  demands = results.settle(found, settled, needs, calls, counts_uncertain: true)
  certain_demands = results.settle(found, settled, needs, calls, counts_uncertain: false)
  callers = calls.reversed()
  var given = List.filled(found.size, List<Address>())
  for id, routine in found {
    own = routine.with_targets.filter(at => ranges.any(range => range.at == at))
    if own.is_empty() { continue }
    for caller in callers.reachable([id]) { given[caller].extend(own) }
  }

  List.filled_by(found.size, id => {
    trace = settled.traces[id]
    taken = arguments_of(needs[id], trace, passed[id], certain_demands[id])
    var may_take = arguments.may_take_lines(
      needs[id],
      needs,
      found,
      trace,
      passed[id],
      demands[id],
      taken.map(((place, _)) => place),
    )
    exit = trace.effect.exit.map(state => exit_of(state, trace, needs[id], demands[id]))
    for save in helped[id].1 {
      each_place(save.2, place => {
        is_preserved = exit is some(known)
          and known.fates.any(((other, fate)) => other == place and fate.is_preserved())
        if not is_preserved and (taken + may_take).all(((other, _)) => other != place) {
          may_take.push((place, reason_for(save)))
        }
      })
    }

    may_take.sort_by(((place, _)) => place.bit())
    Signature {
      address: found[id].address,
      has_caller: callers.successors(id).any(caller => caller != id),
      arguments: naming_lowest_targets(taken, id, found, trace, needs),
      may_take: naming_lowest_targets(may_take, id, found, trace, needs),
      exit,
      gaps: trace.gaps,
      first_invalid: trace.first_invalid,
      lowest_given: given[id].min(),
    }
  })
}

fn exit_of(state: State, trace: Trace, needs: Needs, demand: Demand) -> Exit {
  var places = List<Place>()
  each_place(register_bits, place => places.push(place))
  var stack_change = StackChange.unknown
  if state.top() is some(top) {
    stack_change = if state.registers[sp].is_doubtful() { :probably(top) } else { :exactly(top) }
    for offset in slots_of_interest(state, needs.places() | trace.copied.places) {
      if offset >= top { places.push(:slot(offset)) }
    }
  }

  Exit {
    addresses: trace.returns,
    stack_change,
    fates: places.map(place => (place, fate_of(place, state.get(place), trace, demand))),
    may_overwrite_caller: state.doubts_caller,
  }
}

// The slots that are written, and those among the places that are read.
fn slots_of_interest(state: State, read: Mask) -> List<Int> {
  var offsets = state.slots.map(slot => slot.offset)
  each_place(read & slot_bits, place => {
    if place is :slot(offset) { offsets.push_unique(offset) }
  })

  offsets.sorted()
}

fn fate_of(place: Place, value: Value, trace: Trace, demand: Demand) -> Fate {
  if not value.seems_original(place) {
    call_at = demand.call_that_uses(place) else return :destroyed(value.set_at)
    return :returned(value.set_at, call_at, value.sources() & place.bit() != 0)
  }

  if value.is_doubtful() { return :unsure(trace.doubted.address_for(place)) }

  match (trace.copied.address_for(place), trace.restored.address_for(place)) {
    (some(saved_at), some(restored_at)) => :restored(saved_at, restored_at)
    else => :untouched
  }
}

pub fn Signature.results(self) -> List<Place> {
  exit = @exit else return []
  exit.fates.filter_map(((place, fate)) => if fate is :returned(_, _, _) { place } else { none })
}
