// Puts together what's been found about each routine.
import graph { Graph }
import parallel
import ./arguments { Needs, Reason, arguments_of }
import ./effects
import ./places { Mask, Place, Places, each_place, register_bits, slot_bits }
import ./plan { plan_of }
import ./processor { Address, Image, sp }
import ./results { Results }
import ./routines { find_routines }
import ./rows { Rows }
import ./state { State }
import ./trace { Gap, Trace }
import ./value { Value }
import ./worklist { Ranking }

// What the returning paths do to a place. Each number is the address of an instruction.
pub type Fate =
  | untouched
  | restored(saved_at: u32, restored_at: u32)
  | unsure(doubted_at: u32?)
  | returned(set_at: u32, call_at: u32, is_sometimes_unchanged: Bool)
  | destroyed(set_at: u32)

pub fn Fate.is_preserved(self) -> Bool { self is :untouched | :restored(_, _) }

// How far sp has moved when the routine returns, in words.
pub type StackChange = exactly(Int) | probably(Int) | unknown

pub data Exit { stack_change: StackChange, may_overwrite_caller: Bool }

pub data Signature {
  address: u32 = 0,
  has_caller: Bool = false,  // other than itself
  arguments: Rows<Reason> = Rows(),
  undecided_arguments: Rows<u32> = Rows(),
  exit: Exit? = none,  // none if it never returns
  exit_addresses: List<u32> = [],

  // If it returns: every register but sp, and each slot above sp that it has something to do with.
  fates: Rows<Fate> = Rows(),

  gaps: List<(Gap, u32)> = [],
  first_invalid: u32? = none,
}

pub fn Signature.new() -> Signature { Signature {} }

// What's been settled about the listed routines and all that they call, in order of address.
pub type Analysis {
  addresses: List<u32>,
  traces: List<Trace>,
  needs: List<Needs>,
  results: Results,
  callers: Graph,
}

pub fn Analysis.new(image: Image, listed: [Address]) -> Analysis {
  found = find_routines(image, listed)
  calls = found.calls
  settled = effects.settle(found)
  needs = arguments.settle(found, settled.traces)
  callers = calls.reversed()
  plans = parallel.filled_by(
    calls.node_count,
    id => plan_of(found, id, settled.traces[id], settled.effects),
  )
  inputs = needs.map(own => own.places())
  used = results.settle(calls, Ranking.leaves_first(callers), inputs, plans, settled.effects)
  addresses = found.addresses
  Analysis { addresses, traces: take settled.traces, needs, results: used, callers }
}

pub fn Analysis.routine_count(self) -> Int { @addresses.size }

pub fn Analysis.address_of(self, id: Int) -> Address { @addresses[id] }

// Replaces all that's in `found`, whose lists are used again.
pub fn Analysis.describe(self, id: Int, edit found: Signature) {
  (trace, needs) = (@traces[id], @needs[id])
  var demand = Rows<u32>()
  @results.each_use(id, (places, at) => demand.add(places, at))
  found.address = @addresses[id]
  found.has_caller = @callers.successors(id).any(caller => caller != id)
  found.arguments.clear()
  for (place, reason) in arguments_of(needs, trace, demand.places) {
    found.arguments.add(Places.of(place), reason)
  }

  found.undecided_arguments.clear()
  for (place, at) in arguments.undecided_arguments(needs, trace) {
    found.undecided_arguments.add(Places.of(place), at)
  }

  found.fates.clear()
  found.exit =
    trace.effect.exit.map(state => exit_of(state, trace, needs, demand, edit found.fates))
  found.exit_addresses = trace.returns
  found.gaps = trace.gaps
  found.first_invalid = trace.first_invalid
}

fn exit_of(
  state: State,
  trace: Trace,
  needs: Needs,
  demand: Rows<u32>,
  edit fates: Rows<Fate>,
) -> Exit {
  var places = List<Place>()
  each_place(register_bits, place => places.push(place))
  var stack_change = StackChange.unknown
  if state.top() is some(top) {
    stack_change = if state.registers[sp].is_doubtful() { :probably(top) } else { :exactly(top) }
    for offset in slots_of_interest(state, needs.places() | trace.copied.places) {
      if offset >= top { places.push(:slot(offset)) }
    }
  }

  for place in places {
    fates.add(Places.of(place), fate_of(place, state.get(place), trace, demand))
  }

  Exit { stack_change, may_overwrite_caller: state.doubts_caller }
}

// The slots that are written, and those among the places that are read.
fn slots_of_interest(state: State, read: Mask) -> List<Int> {
  var offsets = state.slots.map(slot => slot.offset)
  each_place(read & slot_bits, place => {
    if place is :slot(offset) { offsets.push_unique(offset) }
  })

  offsets.sorted()
}

fn fate_of(place: Place, value: Value, trace: Trace, demand: Rows<u32>) -> Fate {
  // A register is called preserved exactly if it can hold nothing but its own value, with no doubt.
  claim if place is :register(number) {
    result.is_preserved() == (value.origins == u64(1) << Int(number) and value.offset == 0)
  }

  if not value.seems_original(place) {
    call_at = demand.list.first_where(row => row.places.has(place))?.evidence
      else return :destroyed(value.set_at)
    return :returned(value.set_at, call_at, value.sources() & place.bit() != 0)
  }

  if value.is_doubtful() { return :unsure(trace.doubted.address_for(place)) }

  match (trace.copied.address_for(place), trace.restored.address_for(place)) {
    (some(saved_at), some(restored_at)) => :restored(saved_at, restored_at)
    else => :untouched
  }
}

pub inline fn Signature.results(self) -> Places {
  var places = Places {}
  for row in @fates.list {
    if row.evidence is :returned(_, _, _) { places = places.union(row.places) }
  }

  places
}
