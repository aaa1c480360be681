// Finds the routines whose helpers save or restore registers through a pointer to their frame, and
// puts the helpers' steps in place of the calls.
import graph { Graph }
import ./arguments { Needs, Reason }
import ./effects { Settled }
import ./places { Mask, Place, each_place, register_bits, sp_bit }
import /src/processor { sp }
import ./routines { Action, Block, Routine, RoutineId, Step }
import ./saves { Walk }
import ./trace { Trace }
import ./value { computed_bit, original }
import ./walker { walk }

// The address of a helper's load or store, whether it's a store, and the registers that it saves.
pub type HelperSave = (u32, Bool, Mask)

pub fn reason_for(save: HelperSave) -> Reason {
  if save.1 { :stored_blindly(save.0) } else { :reachable(save.0) }
}

// Returns each routine, spliced if need be, with its helpers' saves.
pub fn with_helpers(
  routines: [Routine],
  settled: Settled,
  needs: [Needs],
) -> List<(Routine, List<HelperSave>)> {
  worked_on = find_worked_on(settled.traces)
  perhaps_saved =
    List.filled_by(routines.size, id => settled.effects[id].leaked & register_bits & ~worked_on[id])
  suspects = List.filled_by(routines.size, id => {
    effect = settled.traces[id].effect
    var loaded: Mask = 0
    for step in routines[id].steps {
      (:call(callee), some(exit)) = (step.action, effect.exit) else continue
      for theirs in routines[callee].steps {
        loaded |= match theirs.action {
          :add_constant(to, from, _) if to == sp and from != sp => register_bits
          :load(to, base, _) if base != sp and exit.top() is not none => Place.register(to).bit()
          else => 0
        }
      }
    }

    perhaps_saved[id] & (needs[id].places() | (loaded & ~effect.restored))
  })

  var assumed = copy settled
  for id, edit effect in assumed.effects {
    if edit effect.exit is some(exit) {
      each_place(perhaps_saved[id], place => {
        if exit.get(place).origins & computed_bit != 0 { exit.put(place, original(place)) }
      })
    }
  }

  search = Search { routines, settled: assumed, worked_on, perhaps_saved, suspects, needs }
  List.filled_by(routines.size, id => search.try_routine(id) else (copy routines[id], []))
}

fn find_worked_on(traces: [Trace]) -> List<Mask> {
  var found = traces.map(trace => trace.worked_on), before = List<Mask>()
  while replace(edit before, found) != found {
    for id, trace in traces { found[id] = worked_on_in(trace, found) | found[id] }
  }

  found
}

// What a routine's callees work on, of what it hands them.
fn worked_on_in(trace: Trace, worked_on: [Mask]) -> Mask {
  var found: Mask = 0
  for handoff in trace.handoffs {
    if not handoff.is_by_address and worked_on[handoff.callee] & handoff.input != 0 {
      found |= handoff.sources
    }
  }

  found
}

type Search {
  routines: [Routine],
  settled: Settled,
  worked_on: [Mask],
  perhaps_saved: [Mask],
  suspects: [Mask],
  needs: [Needs],
}

fn Search.try_routine(self, id: Int) -> (Routine, List<HelperSave>)? {
  if @suspects[id] == 0 or @settled.traces[id].shared_frames.is_empty() { return none }

  var helpers = Set<RoutineId>(), count = -1
  while replace(edit count, helpers.size) != helpers.size {
    spliced = @spliced(id, helpers)
    if spliced.nested_calls == 64 { break }
    trace = walk(spliced.routine(), @settled.effects)
    for (callee, pointers) in trace.shared_frames {
      if pointers & (@worked_on[callee] | sp_bit) != 0
          and @routines[callee].steps.all(step => step.action != :jump_to_unknown) {
        helpers.add(callee)
      }
    }

    is_worth_more =
      @suspects[id] & @needs[id].places() != 0 or not @find_saves(id, helpers).0.is_empty()
    if count == 0 and not is_worth_more { return none }
  }

  (saves, unused) = @find_saves(id, helpers)
  if saves.all(save => save.2 & @suspects[id] == 0) { return none }
  for helper in helpers.keys().sorted() {
    others = helpers.difference(Set.of([helper]))
    if @find_saves(id, others) == (saves, unused) { helpers = others }
  }

  (@spliced(id, helpers).routine(), saves)
}

fn Search.find_saves(self, id: Int, helpers: Set<RoutineId>) -> (List<HelperSave>, Mask) {
  spliced = @spliced(id, helpers)
  routine = spliced.routine()
  trace = walk(routine, @settled.effects)
  var by_step = List.filled(routine.steps.size, u64(0))
  unused = @perhaps_saved[id] & ~trace.used.places & ~worked_on_in(trace, @worked_on)
  each_place(unused, home => {
    awaited = Walk { routine, trace, effects: @settled.effects }.awaited(home)
    is_reloaded =
      routine.steps.any(step => step.action is :load(to, _, _) and Place.register(to) == home)
    for step, (_, after) in awaited {
      is_carried = (trace.moves.get(step) else []).any(move => {
        move.sources & home.bit() != 0 and (move.to == home or after.has(move.to))
      })

      if is_carried or (is_reloaded and trace.sites[step].stored_blindly & home.bit() != 0) {
        by_step[step] |= home.bit()
      }
    }
  })

  var found = List<HelperSave>()
  for index, (helper, own_step) in spliced.origins {
    step = routine.steps[index]
    if by_step[index] != 0
        and step.action is :load(_, _, _) | :store(_, _, _)
        and helper != id
        and @settled.traces[helper].sites[own_step].slot is none {
      found.push_unique((step.at, step.action is :store(_, _, _), by_step[index]))
    }
  }

  (found.sorted(), unused)
}

// A routine that's being put together. Each block has its steps and its successors.
type Splice {
  own: Routine,
  blocks: List<(List<Step>, List<Int>)> = [],
  entry_block: Int = 0,
  origins: List<(Int, Int)> = [],  // by step: its routine, and its number there
  nested_calls: Int = 0,
}

fn Splice.routine(self) -> Routine {
  var steps = List<Step>(), blocks = List<Block>()
  for (own_steps, _) in @blocks {
    blocks.push(Block { first: u32(steps.size), end: u32(steps.size + own_steps.size) })
    steps.extend(own_steps)
  }

  successors = Graph.of_lists(@blocks.map(block => block.1))
  Routine { ..@own, steps, blocks, successors, entry_block: @entry_block }
}

// Adds a step to the last block.
fn Splice.add(edit self, at: u32, action: Action, origin: (Int, Int)) {
  @blocks[@blocks.size - 1].0.push(Step { at, action })
  @origins.push(origin)
}

fn Splice.begin_block(edit self) -> Int {
  @blocks.push(([], []))
  @blocks.size - 1
}

fn Search.spliced(self, id: Int, helpers: Set<RoutineId>) -> Splice {
  var made = Splice { own: @routines[id] }
  made.entry_block = @add_copy(id, [], helpers, edit made).0
  made
}

const nothing = Action.add_constant(0, 0, 0)

// Returns the copy's entry block, and those at which it returns.
fn Search.add_copy(
  self,
  id: Int,
  callers: List<Int>,
  helpers: Set<RoutineId>,
  edit made: Splice,
) -> (Int, List<Int>) {
  routine = @routines[id]
  var ends = List<(Int, Int)>(), returns = List<Int>()
  for block in routine.blocks {
    first = made.begin_block()
    for index in block.first..block.end {
      Step { at, action } = routine.steps[index]
      origin = (id, Int(index))
      if action == :leave and not callers.is_empty() {
        made.add(at, nothing, origin)
        returns.push(made.blocks.size - 1)
      } else if action is :call(callee)
          and helpers.has(callee)
          and not (callers + [id]).has(callee)
          and (callers.is_empty() or made.nested_calls < 64) {
        made.nested_calls += Int(not callers.is_empty())
        made.add(at, nothing, origin)
        marker = made.begin_block()
        made.add(at, :spliced_call(callee), origin)
        (entry, exits) = @add_copy(callee, callers + [id], helpers, edit made)
        after = made.begin_block()
        made.add(at, nothing, origin)
        made.blocks[marker - 1].1 = [marker, entry]
        for other in exits + [marker] { made.blocks[other].1 = [after] }
      } else {
        made.add(at, action, origin)
      }
    }

    ends.push((first, made.blocks.size - 1))
  }

  for number, (_, last) in ends {
    made.blocks[last].1 = routine.successors.successors(number).map(next => ends[next].0)
  }

  made.own.with_targets.extend(if callers.is_empty() { [] } else { routine.with_targets })
  (ends[routine.entry_block].0, returns)
}
