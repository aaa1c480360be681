// Settles which of the values that a routine leaves are used by its callers. It works backward
// through each caller, keeping the set of places whose values are still to be used.
import graph { Graph }
import ./arguments { Needs }
import ./effects { Settled }
import ./places { Place, PlaceSet, each_place }
import /src/processor { Register, sp }
import ./routines { Routine, RoutineId }
import ./state { State }
import ./trace { Effect }
import ./worklist { Worklist }

// The places that callers use after a routine returns, whether or not it changes them.
pub type Demand {
  places: PlaceSet = PlaceSet(),
  calls: List<(Place, u32)> = [],  // only for those that it changes
}

// The address of a call after which the value that the routine puts in this place is used.
pub fn Demand.call_that_uses(self, place: Place) -> u32? {
  @calls.first_where(((used, _)) => used == place)?.1
}

// Unless it `counts_uncertain`, what's only read through a pointer, or perhaps saved, isn't used.
pub fn settle(
  routines: [Routine],
  settled: Settled,
  needs: [Needs],
  calls: Graph,
  counts_uncertain: Bool,
) -> List<Demand> {
  var search = Search {
    routines,
    settled,
    needs,
    counts_uncertain,
    demands: List.filled(routines.size, Demand {}),
    work: Worklist.leaves_first(calls.reversed()),
  }

  while search.work.next() is some(id) {
    if not calls.successors(id).is_empty() { search.visit(id) }
  }

  take search.demands
}

type Search {
  routines: [Routine],
  settled: read Settled,
  needs: [Needs],
  counts_uncertain: Bool,
  demands: List<Demand>,
  work: Worklist,
}

fn Search.visit(edit self, id: Int) {
  routine = @routines[id]
  predecessors = routine.successors.reversed()
  var live_on_entry = List.filled(routine.blocks.size, PlaceSet())
  var blocks = Worklist.backward(routine.blocks.size)
  while blocks.next() is some(block) {
    var live = PlaceSet()
    for next in routine.successors.successors(block) { live.add_all(live_on_entry[next]) }
    for index in reverse routine.blocks[block].first..routine.blocks[block].end {
      @step_back(id, index, edit live)
    }

    if live_on_entry[block].add_all(live) {
      for earlier in predecessors.successors(block) { blocks.add(earlier) }
    }
  }
}

// Turns what's live after a step into what's live before it. A copy is a use only if it's live.
fn Search.step_back(edit self, id: Int, index: Int, edit live: PlaceSet) {
  step = @routines[id].steps[index]
  trace = @settled.traces[id]
  top = trace.sites[index].top.map(offset => Int(offset))
  slot = trace.sites[index].slot.map(offset => Int(offset))
  match step.action {
    :use(register) | :compare(register) | :index(register, _) => live.add(:register(register))
    :set(register) => live.remove(:register(register))
    :add_constant(to, from, amount) => if overwrite(edit live, to) or amount != 0 {
      live.add(:register(from))
    }
    :load(to, base, _) => {
      if overwrite(edit live, to) and slot is some(offset) { live.add(:slot(offset)) }
      live.add(:register(base))
    }
    :store(from, base, _) => {
      is_used = match slot {
        some(offset) => live.remove(:slot(offset))
        none => @counts_uncertain or not trace.sites[index].may_be_save
      }

      if is_used { live.add(:register(from)) }
      live.add(:register(base))
    }
    :call(callee) => @call_back(callee, step.at, top, edit live)
    :spliced_call(callee) => {
      @call_back(callee, step.at, top, edit live)
      live = PlaceSet()
    }
    :call_unknown | :invalid => {}
    :meet => return
    :leave | :jump_to_unknown => live.add_all(@demands[id].places)
  }

  if @counts_uncertain and trace.pointer_reads.get(index) is some(places) { live.add_all(places) }
  if top is some(offset) { live.remove_slots_below(offset) }
}

// Returns whether the value that's written is used. sp's always is.
fn overwrite(edit live: PlaceSet, register: Register) -> Bool {
  live.remove(:register(register)) or register == sp
}

fn Search.call_back(edit self, callee: RoutineId, at: u32, top: Int?, edit live: PlaceSet) {
  effect = @settled.effects[callee]
  var inputs = @needs[callee].inputs(@counts_uncertain)
  if effect.exit is some(exit) {
    if @demands[callee].add_uses(live, effect, exit, at, top) { @work.add(callee) }
    exit.each_written((output, value) => {
      if output.in_caller(top) is some(place) and live.remove(place) { inputs |= value.sources() }
    })
  } else {
    live = PlaceSet()
  }

  each_place(inputs, input => live.add(input.in_caller(top) else return))
}

// Adds what one caller uses, and returns whether any of it is new.
fn Demand.add_uses(
  edit self,
  live: PlaceSet,
  effect: Effect,
  exit: State,
  at: u32,
  top: Int?,
) -> Bool {
  var has_grown = false
  exit.each_written((output, value) => {
    if not live.has(output.in_caller(top) else return) or not @places.add(output) { return }
    has_grown = true
    if not value.seems_original(output) { @calls.push((output, at)) }
  })

  // A slot that the routine restores may be a result of one of its own callees.
  each_place(effect.written_slots, output => {
    if live.has(output.in_caller(top) else return) { has_grown |= @places.add(output) }
  })

  has_grown
}
