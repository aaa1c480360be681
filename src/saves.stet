// Tells a restored place's saves from the copies of it that are passed on.
//
// A save lasts from the copy that's made of a place until that comes back to it. Any copy that's
// made meanwhile is put down to the save, and any other is a real one. Any copy may be "left" at an
// exit, but only a real one is "passed on".
import graph { Graph }
import ./code { Code, no_block }
import ./effect { CalleeEffects }
import ./places { Mask, Place, Places, register_bits, slot_bits }
import ./state { whole_stack }
import ./trace { Clues, Move, Trace }
import ./worklist { Worklist }

// For some places, a set of the values that were in other places on entry.
pub type Holders { masks: Map<Place, Mask> = Map() }

pub fn Holders.get(self, place: Place) -> Mask { @masks.get(place) else 0 }

// Returns whether any of them is new.
fn Holders.add(edit self, place: Place, values: Mask) -> ignorable Bool {
  if values & ~@get(place) == 0 { return false }
  @masks.get_or_insert(place, 0) |= values
  true
}

fn Holders.add_all(edit self, other: Holders) -> ignorable Bool {
  var has_grown = false
  for place, values in other.masks { has_grown |= @add(place, values) }
  has_grown
}

fn Holders.among(self, test: fn(Place) -> Bool) -> Mask {
  var all: Mask = 0
  for place, values in @masks {
    all |= if test(place) { values } else { 0 }
  }

  all
}

fn Holders.drop_below(edit self, top: i32?) {
  lowest = top else return
  @masks.retain((place, _) => place is not :slot(offset) or offset >= lowest)
}

// The values that a load through a pointer may read from the stack, and those of them that it may
// read on paths that return.
pub data StackReads { clues: Clues = Clues(), by_exit: Mask = 0 }

// The registers that are read only on paths that never return. Nothing is restored on those, so a
// save looks like any other store.
pub inline fn StackReads.may_take(self) -> Mask { @clues.places & register_bits & ~@by_exit }

pub inline fn StackReads.taken(self) -> Mask { @clues.places & ~@may_take() }

// What becomes of the real copies. The masks are of the places that they were made from.
pub data PassedOn {
  read: StackReads = StackReads {},
  at_exit: Holders = Holders {},
  certain_at_exit: Mask = 0,  // those at the exit that can't be the first of two saves
  handed: List<Mask> = [],    // by handoff, or else empty
}

// The real copies that callees leave of what they restore, by the call's number and the position
// among Places of the callee's place that has them.
pub type PassedByCallees = Map<(u32, Int), Mask>

// The routine's latest walk, and its moves of the values that are of interest.
pub type Saves {
  routine: Code,
  trace: read Trace,
  callees: read CalleeEffects,
  edges: Graph,
  values: Mask,
  moves: List<Move>,  // in order of operation

  // By operation: the values whose saves last up to it or beyond it.
  saving: List<Mask>,

  // By operation: those that it copies on their way to being restored.
  pub readonly carried: List<Mask>,
}

pub fn Saves.new(routine: Code, trace: Trace, callees: CalleeEffects, values: Mask) -> Saves {
  var saves = Saves {
    routine,
    trace,
    callees,
    edges: Graph.of(routine.blocks, (edit edges, block) => {
      for next in block.successors {
        if next == no_block { break }
        edges.add(next)
      }
    }),
    values,
    moves: trace.moves.filter(move => move.sources & values != 0).sorted_by(move => move.op),
    saving: List.filled(routine.ops.size, u64(0)),
    carried: List.filled(routine.ops.size, u64(0)),
  }

  saves.go_back_from_restores()
  saves
}

// `restored` has the places that the routine restores, and doesn't use.
pub fn find_passed_on(
  routine: Code,
  trace: Trace,
  callees: CalleeEffects,
  restored: Mask,
  passed_by_callees: PassedByCallees,
) -> PassedOn {
  values = restored & if passed_by_callees.is_empty() { with_other_copies(trace) } else { restored }
  if values == 0 { return PassedOn {} }
  saves = Saves(routine, trace, callees, values)
  if values & slot_bits == 0
      and saves.moves.all(move => saves.made_by(move, passed_by_callees) == 0) {
    return PassedOn {}
  }

  Follower(saves, passed_by_callees).follow_real_copies()
}

// Leaves out each register that only one operation copies, since that has to be its save.
fn with_other_copies(trace: Trace) -> Mask {
  var found = slot_bits, copied_by: [u32?; 16] = [none; 16]
  for move in trace.moves {
    :register(number) = move.from else continue
    if move.sources & move.from.bit() == 0 { continue }
    if (copied_by[number] else move.op) != move.op { found |= move.from.bit() }
    copied_by[number] = move.op
  }

  found
}

fn Saves.moves_by(self, op: Int) -> [Move] {
  @moves[
    @moves.partition_point(move => move.op < op)..@moves.partition_point(move => move.op <= op)
  ]
}

fn Saves.never_returns(self, index: Int) -> Bool {
  op = @routine.ops[index]
  op.kind == :call and not @callees.outlines[op.number()].returns
}

// Whether nothing that's in the place before an operation is there after it.
fn Saves.overwrites(self, index: Int, place: Place) -> Bool {
  (op, site) = (@routine.ops[index], @trace.sites[index])
  match op.kind {
    :set | :compute | :move | :add_constant | :load | :pop => place == :register(op.a())
    :store | :push => site.slot is some(offset) and place == :slot(offset)
    :call => {
      callee = @callees.outlines[op.number()]
      :slot(offset) = place else return place.bit() & u64(callee.kept) == 0
      top = site.top else return true
      callee.has_slots and @callees.details[op.number()].exit.slots.any(slot => {
        top + slot.offset == offset and slot.value.sources() & Place.slot(slot.offset).bit() == 0
      })
    }
    else => false
  }
}

// Fills in `saving`, by finding the places that hold what's yet to be restored.
fn Saves.go_back_from_restores(edit self) {
  (count, predecessors) = (@routine.blocks.size, @edges.reversed())
  var awaited_after = List.filled(count, Holders {}), due = Worklist<1>()
  due.reset_to_all(count)
  while due.next() is some(from_end) {
    number = count - 1 - from_end
    var awaited = copy awaited_after[number]
    for index in reverse @routine.blocks[number].first..@routine.blocks[number].end {
      moves = copy @moves_by(index)
      if @never_returns(index) { awaited = Holders {} }
      if moves.is_empty() and awaited.masks.is_empty() { continue }

      var earlier = Holders {}
      for Move { to, from, sources, .. } in moves {
        carried = sources & @values & (awaited.get(to) | to.bit())
        @carried[index] |= carried
        earlier.add(from, carried & ~from.bit())
      }

      @saving[index] |= awaited.among(_ => true) | earlier.among(_ => true)
      awaited.masks.retain((place, _) => not @overwrites(index, place))
      awaited.add_all(earlier)
      awaited.drop_below(@trace.sites[index].top)
    }

    for other in predecessors.successors(number) {
      due.add_if(awaited_after[other].add_all(awaited), count - 1 - other)
    }
  }
}

// The slots that aren't being saved at an operation. Such a slot needs no copy to be passed on.
fn Saves.unsaved_slots(self, index: Int) -> Mask { @values & slot_bits & ~@saving[index] }

// The value that a move takes from its own place, if that makes a real copy.
fn Saves.made_by(self, move: Move, passed_by_callees: PassedByCallees) -> Mask {
  value = move.sources & move.from.bit() & @values & ~@saving[move.op]
  if value == 0 or @is_leftover(move, passed_by_callees) { 0 } else { value }
}

// Whether it's a copy that a callee's own save leaves behind.
fn Saves.is_leftover(self, move: Move, passed_by_callees: PassedByCallees) -> Bool {
  op = @routine.ops[move.op]
  if op.kind != :call { return false }
  top = @trace.sites[move.op].top.map(offset => Int(offset))
  (some(from), some(to)) = (move.from.in_callee(top), move.to.in_callee(top)) else return true
  real = passed_by_callees.get((op.number(), Places.of(to).first_position())) else 0
  @callees.details[op.number()].restored & ~real & from.bit() != 0
}

// The real copies at one point, and the values that have been read, or copied since any restore.
type Copies { holders: Holders = Holders {}, read: Mask = 0, unrestored: Mask = 0 }

fn Copies.join(edit self, other: Copies) -> Bool {
  has_grown = (other.read & ~@read) | (other.unrestored & ~@unrestored) != 0
  @read |= other.read
  @unrestored |= other.unrestored
  @holders.add_all(other.holders) or has_grown
}

// Goes forward through a routine, to find what becomes of its real copies.
type Follower {
  saves: read Saves,
  passed_by_callees: read PassedByCallees,
  exposures: Map<Int, i32>,       // by operation: where a pointer that it loads through began
  handoffs: Map<u32, List<Int>>,  // their indexes in the trace, by call
  read_by_op: List<Mask>,         // the values whose real copies each may read through a pointer
  found: PassedOn,
}

inline fn Follower.new(saves: Saves, passed_by_callees: PassedByCallees) -> Follower {
  trace = saves.trace
  var exposures = Map<Int, i32>()
  for read in trace.pointer_reads { exposures[Int(read.op)] = read.exposed }
  indexes = List.filled_by(trace.handoffs.size, index => index)
  Follower {
    saves,
    passed_by_callees,
    exposures,
    handoffs: indexes.group_by(index => trace.handoffs[index].call),
    read_by_op: List.filled(saves.routine.ops.size, u64(0)),
    found: PassedOn { handed: List.filled(trace.handoffs.size, u64(0)) },
  }
}

inline fn Follower.follow_real_copies(take self) -> PassedOn {
  saves = @saves
  (blocks, trace) = (saves.routine.blocks, saves.trace)
  var entries = List.filled(blocks.size, Copies {}), due = Worklist<1>()
  due.reset_to_all(entries.size)
  while due.next() is some(number) {
    var copies = copy entries[number]
    for index in blocks[number].first..blocks[number].end { @follow_op(index, edit copies) }
    for next in saves.edges.successors(number) { due.add_if(entries[next].join(copies), next) }
  }

  for read in trace.pointer_reads {
    @found.read.clues.add(read.sources & @read_by_op[read.op], trace.sites[read.op].at)
  }

  take @found
}

inline fn Follower.follow_op(edit self, index: Int, edit copies: Copies) {
  saves = @saves
  copies.holders.drop_below(saves.trace.sites[index].top)
  @follow_read(index, edit copies)

  // A call is handed what was there before it, so its own copies are only put in place afterward.
  (later, made) = @follow_moves(index, edit copies)
  match saves.routine.ops[index].kind {
    :call => @note_call(index, copies, made)
    :leave => @note_exit(copies)
    else => {}
  }

  if saves.never_returns(index) { copies = Copies {} }
  copies.holders.masks.retain((place, _) => not saves.overwrites(index, place))
  copies.holders.add_all(later)
  copies.unrestored |= made
}

inline fn Follower.follow_read(edit self, index: Int, edit copies: Copies) {
  exposed = @exposures.get(index) else return
  edit values = @read_by_op[index]
  values |= copies.holders.among(place => place is :slot(offset) and (offset < 0 or exposed >= 0))
  if 0 <= exposed < whole_stack {
    up_to_pointer: Mask = (2 << (16 + exposed)) - 1
    values |= @saves.unsaved_slots(index) & up_to_pointer
  }

  copies.read |= values
}

// Returns where an operation puts real copies, and the values that it makes new ones of.
inline fn Follower.follow_moves(self, index: Int, edit copies: Copies) -> (Holders, Mask) {
  var later = Holders {}, made: Mask = 0
  for move in @saves.moves_by(index) {
    new = @saves.made_by(move, @passed_by_callees)
    later.add(move.to, new | (move.sources & copies.holders.get(move.from)))
    made |= new
    copies.unrestored &= ~(move.sources & move.to.bit())
  }

  (later, made)
}

// `made` has the values that the callee itself makes real copies of.
inline fn Follower.note_call(edit self, index: Int, copies: Copies, made: Mask) {
  saves = @saves
  indexes = @handoffs.get(saves.routine.ops[index].number()) else return
  top = saves.trace.sites[index].top.map(offset => Int(offset))
  for at in indexes {
    handoff = saves.trace.handoffs[at]
    place = Place.at_bit(handoff.input).in_caller(top) else continue
    real = copies.holders.get(place) | (place.bit() & (made | saves.unsaved_slots(index)))
    if not handoff.is_by_address { @found.handed[at] |= handoff.sources & real }
  }
}

inline fn Follower.note_exit(edit self, copies: Copies) {
  @found.at_exit.add_all(copies.holders)
  @found.read.by_exit |= copies.read
  @found.certain_at_exit |= copies.holders.among(_ => true) & (copies.unrestored | copies.read)
}
