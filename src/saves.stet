// Tells a restored place's saves from the copies of it that are passed on.
//
// A save lasts from the copy that's made of a place until that comes back to it. Any copy that's
// made meanwhile is put down to the save, and any other is a real one. Any copy may be "left" at an
// exit, but only a real one is "passed on".
import graph { Graph }
import ./code { Code, no_block }
import ./effect { CalleeEffects }
import ./places { Mask, Place, Places, named_slots, slot_bits }
import ./state { whole_stack }
import ./trace { Clues, Move, Trace }
import ./worklist { Worklist }

// For some places, a set of the values that were in other places on entry.
pub type Holders { masks: Map<Place, Mask> = Map() }

pub fn Holders.get(self, place: Place) -> Mask { @masks.get(place) else 0 }

// Returns whether any of them is new.
fn Holders.add(edit self, place: Place, values: Mask) -> ignorable Bool {
  if values & ~@get(place) == 0 { return false }
  @masks.get_or_insert(place, 0) |= values
  true
}

fn Holders.add_all(edit self, other: Holders) -> ignorable Bool {
  var has_grown = false
  for place, values in other.masks { has_grown |= @add(place, values) }
  has_grown
}

fn Holders.among(self, test: fn(Place) -> Bool) -> Mask {
  var all: Mask = 0
  for place, values in @masks {
    all |= if test(place) { values } else { 0 }
  }

  all
}

fn Holders.drop_below(edit self, top: i32?) {
  lowest = top else return
  @masks.retain((place, _) => place is not :slot(offset) or offset >= lowest)
}

// What becomes of the real copies. The masks are of the places that they were made from.
pub data PassedOn {
  read: Clues = Clues(),   // on the stack, where a load through a pointer may read them
  read_by_exit: Mask = 0,  // the same, on paths that return
  at_exit: Holders = Holders {},
  certain_at_exit: Mask = 0,  // those at the exit that can't be the first of two saves
  handed: List<Mask> = [],    // by handoff, or else empty
}

// The real copies that callees leave of what they restore, by the call's number and the position
// among Places of the callee's place that has them.
pub type PassedByCallees = Map<(u32, Int), Mask>

// The routine's latest walk, and its moves of the values that are of interest.
pub type Saves {
  routine: Code,
  trace: read Trace,
  callees: read CalleeEffects,
  edges: Graph,
  values: Mask,
  moves: List<Move>,  // in order of operation

  // By operation: the values whose saves last up to it or beyond it.
  saving: List<Mask>,

  // By operation: those that it copies on their way to being restored.
  pub readonly carried: List<Mask>,
}

pub fn Saves.new(routine: Code, trace: Trace, callees: CalleeEffects, values: Mask) -> Saves {
  var saves = Saves {
    routine,
    trace,
    callees,
    edges: Graph.of(routine.blocks, (edit edges, block) => {
      for next in block.successors {
        if next == no_block { break }
        edges.add(next)
      }
    }),
    values,
    moves: trace.moves.filter(move => move.sources & values != 0).sorted_by(move => move.op),
    saving: List.filled(routine.ops.size, u64(0)),
    carried: List.filled(routine.ops.size, u64(0)),
  }

  saves.go_back_from_restores()
  saves
}

// `restored` has the places that the routine restores, and doesn't use.
pub fn find_passed_on(
  routine: Code,
  trace: Trace,
  callees: CalleeEffects,
  restored: Mask,
  passed_by_callees: PassedByCallees,
) -> PassedOn {
  values = restored & if passed_by_callees.is_empty() { with_other_copies(trace) } else { restored }
  if values == 0 { return PassedOn {} }
  saves = Saves(routine, trace, callees, values)
  if values & slot_bits == 0
      and saves.moves.all(move => saves.made_by(move, passed_by_callees) == 0) {
    return PassedOn {}
  }

  saves.follow_real_copies(passed_by_callees)
}

// Leaves out each register that only one operation copies, since that has to be its save.
fn with_other_copies(trace: Trace) -> Mask {
  var found = slot_bits, copied_by: [u32?; 16] = [none; 16]
  for move in trace.moves {
    :register(number) = move.from else continue
    if move.sources & move.from.bit() == 0 { continue }
    if (copied_by[number] else move.op) != move.op { found |= move.from.bit() }
    copied_by[number] = move.op
  }

  found
}

fn Saves.moves_by(self, op: Int) -> [Move] {
  @moves[
    @moves.partition_point(move => move.op < op)..@moves.partition_point(move => move.op <= op)
  ]
}

fn Saves.never_returns(self, index: Int) -> Bool {
  op = @routine.ops[index]
  op.kind == :call and not @callees.outlines[op.number()].returns
}

// Whether nothing that's in the place before an operation is there after it.
fn Saves.overwrites(self, index: Int, place: Place) -> Bool {
  (op, site) = (@routine.ops[index], @trace.sites[index])
  match op.kind {
    :set | :compute | :move | :add_constant | :load | :pop => place == :register(op.a())
    :store | :push => site.slot is some(offset) and place == :slot(offset)
    :call => {
      callee = @callees.outlines[op.number()]
      :slot(offset) = place else return place.bit() & u64(callee.kept) == 0
      top = site.top else return true
      callee.has_slots and @callees.details[op.number()].exit.slots.any(slot => {
        top + slot.offset == offset and slot.value.sources() & Place.slot(slot.offset).bit() == 0
      })
    }
    else => false
  }
}

// Fills in `saving`, by finding the places that hold what's yet to be restored.
fn Saves.go_back_from_restores(edit self) {
  (count, predecessors) = (@routine.blocks.size, @edges.reversed())
  var awaited_after = List.filled(count, Holders {}), due = Worklist<1>()
  due.reset_to_all(count)
  while due.next() is some(from_end) {
    number = count - 1 - from_end
    var awaited = copy awaited_after[number]
    for index in reverse @routine.blocks[number].first..@routine.blocks[number].end {
      moves = copy @moves_by(index)
      if @never_returns(index) { awaited = Holders {} }
      if moves.is_empty() and awaited.masks.is_empty() { continue }

      var earlier = Holders {}
      for Move { to, from, sources, .. } in moves {
        carried = sources & @values & (awaited.get(to) | to.bit())
        @carried[index] |= carried
        earlier.add(from, carried & ~from.bit())
      }

      @saving[index] |= awaited.among(_ => true) | earlier.among(_ => true)
      awaited.masks.retain((place, _) => not @overwrites(index, place))
      awaited.add_all(earlier)
      awaited.drop_below(@trace.sites[index].top)
    }

    for other in predecessors.successors(number) {
      due.add_if(awaited_after[other].add_all(awaited), count - 1 - other)
    }
  }
}

// The real copies at one point, and the values that have been read, or copied since any restore.
type Copies { holders: Holders = Holders {}, read: Mask = 0, unrestored: Mask = 0 }

fn Copies.join(edit self, other: Copies) -> Bool {
  has_grown = (other.read & ~@read) | (other.unrestored & ~@unrestored) != 0
  @read |= other.read
  @unrestored |= other.unrestored
  @holders.add_all(other.holders) or has_grown
}

fn Saves.follow_real_copies(self, passed_by_callees: PassedByCallees) -> PassedOn {
  var found = PassedOn { handed: List.filled(@trace.handoffs.size, u64(0)) }
  var read_by_op = List.filled(@routine.ops.size, u64(0)), exposures = Map<Int, i32>()
  for read in @trace.pointer_reads { exposures[Int(read.op)] = read.exposed }
  handoffs =
    List.filled_by(@trace.handoffs.size, at => at).group_by(index => @trace.handoffs[index].call)

  var entries = List.filled(@routine.blocks.size, Copies {}), due = Worklist<1>()
  due.reset_to_all(entries.size)
  while due.next() is some(number) {
    var copies = copy entries[number]
    for index in @routine.blocks[number].first..@routine.blocks[number].end {
      (op, top) = (@routine.ops[index], @trace.sites[index].top)
      copies.holders.drop_below(top)

      // A slot needs no copy to be passed on.
      slots = @values & slot_bits & ~@saving[index]
      if exposures.get(index) is some(exposed) {
        read_by_op[index] |= copies.holders.among(place => {
          place is :slot(offset) and (offset < 0 or exposed >= 0)
        })

        if 0 <= exposed < whole_stack { read_by_op[index] |= slots & ((2 << (16 + exposed)) - 1) }
        copies.read |= read_by_op[index]
      }

      var later = Holders {}, made: Mask = 0
      for move in @moves_by(index) {
        new = @made_by(move, passed_by_callees)
        later.add(move.to, new | (move.sources & copies.holders.get(move.from)))
        made |= new
        copies.unrestored &= ~(move.sources & move.to.bit())
      }

      if op.kind == :call and handoffs.get(op.number()) is some(indexes) {
        for at in indexes {
          handoff = @trace.handoffs[at]
          place =
            Place.at_bit(handoff.input).in_caller(top.map(offset => Int(offset))) else continue
          real = copies.holders.get(place) | (place.bit() & (made | slots))
          if not handoff.is_by_address { found.handed[at] |= handoff.sources & real }
        }
      } else if op.kind == :leave {
        found.at_exit.add_all(copies.holders)
        found.read_by_exit |= copies.read
        found.certain_at_exit |= copies.holders.among(_ => true) & (copies.unrestored | copies.read)
      }

      if @never_returns(index) { copies = Copies {} }
      copies.holders.masks.retain((place, _) => not @overwrites(index, place))
      copies.holders.add_all(later)
      copies.unrestored |= made
    }

    for next in @edges.successors(number) { due.add_if(entries[next].join(copies), next) }
  }

  for read in @trace.pointer_reads {
    found.read.add(read.sources & read_by_op[read.op], @trace.sites[read.op].at)
  }

  found
}

// The value that a move takes from its own place, if that makes a real copy.
fn Saves.made_by(self, move: Move, passed_by_callees: PassedByCallees) -> Mask {
  value = move.sources & move.from.bit() & @values & ~@saving[move.op]
  if value == 0 or @is_leftover(move, passed_by_callees) { 0 } else { value }
}

// Whether it's a copy that a callee's own save leaves behind.
fn Saves.is_leftover(self, move: Move, passed_by_callees: PassedByCallees) -> Bool {
  op = @routine.ops[move.op]
  if op.kind != :call { return false }
  top = @trace.sites[move.op].top.map(offset => -Int(offset))
  (some(from), some(to)) = (move.from.in_caller(top), move.to.in_caller(top)) else return true
  real = passed_by_callees.get((op.number(), Places.of(to).first_position())) else 0
  @callees.details[op.number()].restored & ~real & from.bit() != 0
}
