// Finds the copies of restored places that aren't saves. It follows one value at a time.
import graph { Graph }
import ./effects { Settled }
import ./places { Mask, Place, each_place }
import ./routines { Routine }
import ./state { whole_stack }
import ./trace { Effect, Trace }
import ./worklist { Worklist }

// A routine's code, and what its last walk found.
pub data Walk { routine: read Routine, trace: read Trace, effects: [Effect] }

fn Walk.overwrites(self, step: Int, place: Place) -> Bool {
  site = @trace.sites[step]
  match @routine.steps[step].action {
    :add_constant(to, from, 0) if to == from => false
    :set(to) | :add_constant(to, _, _) | :load(to, _, _) => place == :register(to)
    :store(_, _, _) => site.slot is some(offset) and place == :slot(offset)
    :call(callee) => {
      exit = @effects[callee].exit else return true
      theirs = place.in_caller(site.top.map(top => -Int(top))) else return true
      if theirs is :slot(offset) and exit.slots.all(slot => slot.offset != offset) { return false }
      exit.get(theirs).sources() & theirs.bit() == 0
    }
    :spliced_call(_) => true
    else => false
  }
}

fn Walk.is_below_sp(self, step: Int, place: Place) -> Bool {
  place is :slot(offset) and @trace.sites[step].top is some(top) and offset < top
}

// For each step: the places whose words are yet to be restored to `home`, before it and after it.
pub fn Walk.awaited(self, home: Place) -> List<(Set<Place>, Set<Place>)> {
  var found = List.filled(@routine.steps.size, (Set<Place>(), Set<Place>()))
  var on_entry = List.filled(@routine.blocks.size, Set<Place>()), has_grown = true
  while replace(edit has_grown, false) {
    for number, block in reverse @routine.blocks {
      var places = Set<Place>()
      for next in @routine.successors.successors(number) { places.add_all(on_entry[next]) }
      for step in reverse block.first..block.end {
        if @routine.steps[step].action is :call(callee) and @effects[callee].exit is none {
          places = Set()
        }

        after = copy places
        places.retain(place => not @overwrites(step, place))
        for move in @trace.moves.get(step) else [] {
          is_awaited = move.to == home or after.has(move.to)
          if move.sources & home.bit() != 0 and is_awaited and move.from != home {
            places.add(move.from)
          }
        }

        found[step] = (places, after)
        places.retain(place => not @is_below_sp(step, place))
      }

      has_grown |= replace(edit on_entry[number], places) != places
    }
  }

  found
}

// Each mask is of restored places, and says what becomes of their copies that aren't saves.
pub data PassedOn {
  read_by_step: Map<Int, Mask> = Map(),
  read_by_exit: Mask = 0,
  handed: Map<(Int, Mask), Mask> = Map(),  // by step and the callee's input
  at_exit: Map<Place, Mask> = Map(),
  left: Mask = 0,
}

pub fn PassedOn.left_in(self, place: Place) -> Mask { (@at_exit.get(place) else 0) & @left }

// By id.
pub fn settle(routines: [Routine], settled: Settled, calls: Graph) -> List<PassedOn> {
  callers = calls.reversed()
  var all = List.filled(routines.size, PassedOn {}), work = Worklist.leaves_first(calls)
  while work.next() is some(id) {
    trace = settled.traces[id]
    if trace.effect.is_partial { continue }
    walk = Walk { routine: routines[id], trace, effects: settled.effects }
    var found = PassedOn {}
    each_place(trace.effect.restored & ~trace.used.places, home => {
      walk.follow(home, all, edit found)
    })

    if replace(edit all[id], found) != found {
      for caller in callers.successors(id) { work.add(caller) }
    }
  }

  all
}

type Copies { places: Set<Place> = Set(), is_read: Bool = false, is_unrestored: Bool = false }

fn Walk.follow(self, home: Place, all: [PassedOn], edit found: PassedOn) {
  is_saving = @awaited(home).map(((before, after)) => before.size + after.size > 0)
  var entries = List.filled(@routine.blocks.size, Copies {}), has_grown = true
  while replace(edit has_grown, false) {
    for number, block in @routine.blocks {
      var copies = copy entries[number]
      for step in block.first..block.end {
        copies = @step_on(step, home, is_saving[step], copies, all, edit found)
      }

      for next in @routine.successors.successors(number) {
        joined = Copies {
          places: entries[next].places.union(copies.places),
          is_read: entries[next].is_read or copies.is_read,
          is_unrestored: entries[next].is_unrestored or copies.is_unrestored,
        }

        has_grown |= replace(edit entries[next], joined) != joined
      }
    }
  }
}

fn Walk.step_on(
  self,
  step: Int,
  home: Place,
  is_saving: Bool,
  take before: Copies,
  all: [PassedOn],
  edit found: PassedOn,
) -> Copies {
  before.places.retain(place => not @is_below_sp(step, place))
  var after = copy before, is_made = false
  after.places.retain(place => not @overwrites(step, place))
  for move in @trace.moves.get(step) else [] {
    if move.sources & home.bit() == 0 { continue }
    is_leftover = move.by_callee is some((callee, from, to))
      and @effects[callee].restored & ~all[callee].left_in(to) & from.bit() != 0
    is_new = move.from == home and not is_saving and not is_leftover
    if is_new or before.places.has(move.from) { after.places.add(move.to) }
    if move.to == home { after.is_unrestored = false }
    is_made |= is_new
  }

  after.is_unrestored |= is_made
  is_real_slot = home is :slot(_) and not is_saving
  if @trace.exposures.get(step) is some(exposed) {
    if before.places.any(place => place is :slot(offset) and (offset < 0 or exposed >= 0))
        or (is_real_slot and home is :slot(offset) and offset <= exposed < whole_stack) {
      found.read_by_step.get_or_insert(step, 0) |= home.bit()
      after.is_read = true
    }
  }

  match @routine.steps[step].action {
    :call(callee) => {
      each_place(@effects[callee].leaked | @effects[callee].compared, input => {
        place = input.in_caller(@trace.sites[step].top.map(top => Int(top))) else return
        if before.places.has(place) or (place == home and (is_made or is_real_slot)) {
          found.handed.get_or_insert((step, input.bit()), 0) |= home.bit()
        }
      })

      if @effects[callee].exit is none { return Copies {} }
    }
    :spliced_call(_) => return Copies {}
    :leave => {
      for place in after.places { found.at_exit.get_or_insert(place, 0) |= home.bit() }
      if after.is_read { found.read_by_exit |= home.bit() }
      if after.places.size > 0 and (after.is_read or after.is_unrestored) {
        found.left |= home.bit()
      }
    }
    else => {}
  }

  after
}
