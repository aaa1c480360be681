// Splits an image into routines, and each routine into blocks of simple actions.
import graph { Graph }
import ./flow { FlowMap, with_constants }
import /src/processor { Address, Instruction, Register, address_after, decode, sp }
import /src/targets { TargetRange }

// A routine's position among all of them, which are in order of address.
pub type RoutineId = u32

// What an instruction does with values. A move is an addition of 0.
pub type Action =
  | use(Register)
  | compare(Register)
  | index(Register, offset: Int)  // a use, in a sum that a load or a store adds the offset to
  | set(Register)
  | add_constant(to: Register, from: Register, amount: i16)
  | load(to: Register, base: Register, offset: i16)
  | store(from: Register, base: Register, offset: i16)
  | call(RoutineId)
  | spliced_call(RoutineId)  // The path ends, since a copy of the callee's steps does its work.
  | call_unknown
  | jump_to_unknown
  | leave
  | invalid
  | meet  // The calls of one instruction have returned.

// `at` is the address of the instruction that the action came from.
pub data Step { at: u32, action: Action }

// The range of a routine's steps that a block holds.
pub data Block { first: u32, end: u32 }

pub data Routine {
  address: Address,
  steps: List<Step>,
  blocks: List<Block>,
  entry_block: Int,
  successors: Graph,            // of each block
  with_targets: List<Address>,  // its instructions that have them
}

pub fn Routine.steps_of(self, block: Int) -> [Step] {
  @steps[@blocks[block].first..@blocks[block].end]
}

// Returns the listed routines and all that they call.
pub fn find_routines(image: [u32], listed: [Address], ranges: [TargetRange]) -> List<Routine> {
  flows = FlowMap(image, with_constants(image, listed, ranges))
  starts = flows.routine_starts(listed)
  var routine_at = List<RoutineId?>.filled(image.size, none)
  for id, start in starts { routine_at[start] = u32(id) }

  code = Code { image, flows, routine_at }
  var marks = List.filled(image.size, Mark.unseen)
  starts.map(start => code.routine(start, edit marks))
}

// Has an edge from each routine to each one that it calls.
pub fn call_graph(routines: [Routine]) -> Graph {
  Graph.of(routines, (edit edges, routine) => {
    for step in routine.steps {
      if step.action is :call(callee) | :spliced_call(callee) { edges.add(callee) }
    }
  })
}

type Code { image: [u32], flows: FlowMap, routine_at: List<RoutineId?> }

// Routines may share code, so a mark is about the routine that's being built, and is then cleared.
type Mark = unseen | seen | starts_block

// A way out of a routine, into another one or out of the image. It's a tail call.
type Departure { from: Address, to: Address }

// Where a block starts. Stage 0 is the instruction itself, and stage 1 chooses among its targets.
// If they're called, each then has a stage, and they meet in the last.
type Leader { at: Address, stage: Int = 0 }

Leader is Ordered

fn Code.routine(self, start: Address, edit marks: [Mark]) -> Routine {
  addresses = @mark_body(start, edit marks)
  var leaders = List<Leader>()
  for at in addresses {
    if marks[at] == :starts_block { leaders.push(Leader { at }) }
    if @flows.is_choice(at) { leaders.push(Leader { at, stage: 1 }) }
    calls = @flows.callees_of(at).size
    if calls > 1 {
      for stage in 2..=calls + 2 { leaders.push(Leader { at, stage }) }
    }
  }

  var steps = List<Step>(), blocks = List<Block>(), departures = List<Departure>()
  var successors = Graph.new()
  for leader in leaders {
    first = u32(steps.size)
    var next: Address? = leader.at
    callees = @flows.callees_of(leader.at)
    if leader.stage == 1 and not callees.is_empty() {
      for index in 0..callees.size { successors.add(blocks.size + 1 + index) }
      next = none
    } else if callees.get(leader.stage - 2) is some(callee) {
      steps.push(Step { at: u32(leader.at), action: @call_of(callee) })
      successors.add(block_at(leaders, Leader { ..leader, stage: callees.size + 2 }))
      next = none
    } else if leader.stage > 1
        and callees.any(callee => @flows.returns_from(callee))
        and @has_action_from(address_after(leader.at), start) {
      steps.push(Step { at: u32(address_after(leader.at)), action: :meet })
    }

    while next.take() is some(at) {
      if leader.stage == 0 { @add_steps(at, edit steps) }
      if leader.stage == 0 and @flows.is_choice(at) {
        successors.add(block_at(leaders, Leader { at, stage: 1 }))
        break
      }

      @flows.each_successor(at, to => {
        if not @is_inside(to, start) {
          successors.add(leaders.size + departures.size)
          departures.push(Departure { from: at, to })
        } else if marks[to] == :starts_block {
          successors.add(block_at(leaders, Leader { at: to }))
        } else {
          next = to
        }
      })
    }

    blocks.push(Block { first, end: u32(steps.size) })
    successors.end_node()
  }

  for departure in departures {
    first = u32(steps.size)
    steps.push(Step { at: u32(departure.from), action: @call_of(departure.to) })
    if @flows.returns_from(departure.to) {
      steps.push(Step { at: u32(departure.from), action: :leave })
    }

    blocks.push(Block { first, end: u32(steps.size) })
    successors.end_node()
  }

  for at in addresses { marks[at] = :unseen }
  entry_block = block_at(leaders, Leader { at: start })
  with_targets = addresses.filter(at => not @flows.targets_of(at).is_empty())
  Routine { address: start, steps, blocks, entry_block, successors, with_targets }
}

fn Code.has_action_from(self, from: Address, start: Address) -> Bool {
  var seen = List<Address>(), next: Address? = from, steps = List<Step>()
  while steps.is_empty() and next.take() is some(at) and not seen.has(at) {
    if not @is_inside(at, start) { return true }
    seen.push(at)
    @add_steps(at, edit steps)
    @flows.each_successor(at, to => next = to)
  }

  not steps.is_empty()
}

fn block_at(leaders: [Leader], leader: Leader) -> Int {
  leaders.partition_point(other => other < leader)
}

// Marks the routine's instructions, and returns their addresses in order. A block starts wherever
// paths meet, and on each side of a branch.
fn Code.mark_body(self, start: Address, edit marks: [Mark]) -> List<Address> {
  var addresses: List<Address> = [start], visited = 0
  marks[start] = :starts_block
  while visited < addresses.size {
    at = addresses[visited]
    visited += 1
    @flows.each_successor(at, to => {
      if not @is_inside(to, start) { return }
      is_new = marks[to] == :unseen
      if is_new { addresses.push(to) }
      marks[to] = if is_new and not @flows.is_branch(at) { :seen } else { :starts_block }
    })
  }

  addresses.sort()
  addresses
}

// Whether the routine that begins at `start` can go to an address without leaving itself.
fn Code.is_inside(self, to: Address, start: Address) -> Bool {
  to < @image.size and (to == start or @routine_at[to] is none)
}

fn Code.call_of(self, target: Address) -> Action {
  if target >= @image.size { return :call_unknown }
  :call(@routine_at[target] else panic("every call's target starts a routine"))
}

fn Code.add_steps(self, at: Address, edit steps: List<Step>) {
  if decode(@image[at]) is some(instruction) {
    @each_action(instruction, at, action => steps.push(Step { at: u32(at), action }))
  } else {
    steps.push(Step { at: u32(at), action: :invalid })
  }
}

// The offsets that are added to the sum that's made at an address, with 0 for any other use.
fn Code.offsets_of_sum(self, made_at: Address, register: Register) -> List<Int> {
  var holders = Set.of([register]), offsets = List<Int>(), at = address_after(made_at)
  while holders.size > 0 {
    if at >= @image.size or at == made_at { return offsets + [0] }
    Instruction { opcode, a, b, c, n, .. } = decode(@image[at]) else break
    is_held = holders.has(b)
    var is_used = false, is_copied = false
    match opcode {
      :ret | :halt => break
      :if_equal | :if_not_equal | :if_less | :jump | :call | :jump_register | :call_register =>
        return offsets + [0]
      :load | :store => if is_held { offsets.push(Int(n)) }
      :move => is_copied = is_held
      :add_constant => if n == 0 { is_copied = is_held } else { is_used = is_held }
      :bit_and | :bit_or if b == c => is_copied = is_held
      :subtract | :bit_xor if b == c => {}
      else => is_used = opcode.format == :a_b_c and (is_held or holders.has(c))
    }

    if opcode is :store | :push | :output {
      is_used = holders.has(a)
    } else if is_copied and a != sp {
      holders.add(a)
    } else {
      holders.swap_remove(a)
    }

    if is_used or (is_copied and a == sp) { offsets.push(0) }
    at = address_after(at)
  }

  offsets
}

fn Code.each_action(self, instruction: Instruction, at: Address, add: fn(Action)) {
  Instruction { opcode, a, b, c, n, address } = instruction
  targets = @flows.targets_of(at)
  match opcode {
    :halt | :jump => {}
    :ret => add(:leave)
    :move => add(:add_constant(a, b, 0))
    :add_constant => add(:add_constant(a, b, n))
    :load_constant | :load_upper | :input => add(:set(a))
    :output => add(:use(a))

    // These idioms clear or copy a register, and don't use its value.
    :subtract | :bit_xor if b == c => add(:set(a))
    :bit_and | :bit_or if b == c => add(:add_constant(a, b, 0))
    :add | :subtract if a != sp => {
      offset = @offsets_of_sum(at, a).max() else 0
      add(:index(b, offset))
      add(if opcode == :add { :index(c, offset) } else { :use(c) })
      add(:set(a))
    }
    :add | :subtract | :multiply | :bit_and | :bit_or | :bit_xor | :shift_left | :shift_right => {
      add(:use(b))
      add(:use(c))
      add(:set(a))
    }

    :load => add(:load(a, b, n))
    :store => add(:store(a, b, n))
    :push => {
      add(:add_constant(sp, sp, -1))
      add(:store(a, sp, 0))
    }
    :pop => {
      add(:load(a, sp, 0))
      add(:add_constant(sp, sp, 1))
    }
    :if_equal | :if_not_equal | :if_less => if a != b {
      add(:compare(a))
      add(:compare(b))
    }
    :call => add(@call_of(address))
    :call_register => {
      add(:use(a))
      if targets.is_empty() { add(:call_unknown) }
      if targets is [only] { add(@call_of(only)) }
    }
    :jump_register => {
      add(:use(a))
      if targets.is_empty() { add(:jump_to_unknown) }
    }
  }
}
