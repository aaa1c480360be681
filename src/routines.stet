// Splits an image into routines, and translates each one into its Code.
import graph { Graph }
import parallel
import ./address_set { AddressSet, Numbering }
import ./code { Block, Code, Kind, Op, Position, no_block, position_of }
import ./constants { drop_bypassed }
import ./flow { FlowMap, is_straight }
import ./idioms { is_clear, is_copy, is_idle }
import ./indexes { offset_after_index }
import ./memo
import ./processor { Address, Image, Instruction, Register, address_after, decode, rom_words, sp }
import ./targets { TargetRange, address_count, any_address, each_address }

// The routines that one core takes at a time.
pub const batch_size = 512

// A body is common if this many routines in one batch have it.
const common_count = 8

// A routine's id is its place among all of them, which are in order of address. Its body is a
// number for its code, which routines with equal code usually share.
pub type Routines {
  pub readonly addresses: List<u32>,
  // has an edge for each call, in the order of their numbers
  pub readonly calls: Graph = Graph.new(),
  pub readonly body_numbers: List<u32> = [],    // by id
  pub readonly indirects: List<Indirect> = [],  // in order of address, and then of routine
  bodies: List<Body> = [],
  batches: List<Batch> = [],
}

// A jump or a call through a register, and a routine that reaches it.
pub data Indirect { at: Address, id: Int, has_targets: Bool, is_given: Bool }

Indirect is Ordered

// Where a routine's code is kept.
type Body {
  batch: u16,
  users: u16 = 1,  // in its batch
  first_op: u32,
  op_end: u32,
  first_block: u32,
  block_end: u32,
  entry_block: u32,
}

type Batch { ops: List<Op> = [], blocks: List<Block> = [] }

// Frees the code.
pub fn Routines.into_addresses_and_calls(take self) -> (List<u32>, Graph) {
  (take @addresses, take @calls)
}

// Gives some routines other code. `callees` has the target of each of its calls.
pub fn Routines.replace_code(
  edit self,
  ids: [Int],
  code: fn(Int) -> Code,
  callees: fn(Int) -> [u32],
) {
  var batch = Batch {}, indexes = Map<Int, Int>()
  for index, id in ids {
    (first_op, first_block, new) = (u32(batch.ops.size), u32(batch.blocks.size), code(index))
    batch.ops.extend(new.ops)
    batch.blocks.extend(new.blocks)
    (@body_numbers[id], indexes[id]) = (u32(@bodies.size), index)
    @bodies.push(Body {
      batch: u16(@batches.size),
      first_op,
      op_end: u32(batch.ops.size),
      first_block,
      block_end: u32(batch.blocks.size),
      entry_block: u32(new.entry_block),
    })
  }

  @batches.push(batch)
  @calls = Graph.filled_by(@addresses.size, (edit edges, id) => {
    for callee in if indexes.get(id) is some(index) {
      callees(index)
    } else {
      @calls.successors(id)
    } {
      edges.add(callee)
    }
  })
}

pub inline fn Routines.body_of(self, id: Int) -> u32 { @body_numbers[id] }

// Whether it's worth remembering the walks of this body. If so, a memo's key has room for its
// calls.
pub inline fn Routines.is_common(self, body: u32) -> Bool { @bodies[body].users >= common_count }

pub inline fn Routines.code(self, id: Int) -> Code { @code_of(@body_of(id)) }

pub inline fn Routines.code_of(self, number: u32) -> Code {
  body = @bodies[number]
  @batches[body.batch].code(body)
}

pub inline fn Routines.prefetch_body(self, number: u32) { @bodies.prefetch(number) }

// Brings the first few cache lines of the code into the cache.
pub inline fn Routines.prefetch_code(self, number: u32) {
  body = @bodies[number]
  batch = @batches[body.batch]
  for line in 0..6 {
    batch.ops.prefetch(min(body.first_op + 16 * line, Int(body.op_end) - 1))
  }

  for line in 0..4 {
    batch.blocks.prefetch(min(body.first_block + 4 * line, Int(body.block_end) - 1))
  }
}

inline fn Batch.code(self, body: Body) -> Code {
  Code {
    ops: @ops[body.first_op..body.op_end],
    blocks: @blocks[body.first_block..body.block_end],
    entry_block: body.entry_block,
  }
}

// Returns the listed routines and all that they call. The image isn't needed afterward.
pub fn find_routines(take flows: FlowMap, listed: [Address]) -> Routines {
  drop_bypassed(edit flows, listed)
  image = flows.image
  starts = Numbering(flows.routine_starts(listed))
  addresses = starts.set.list()
  parts = parallel.filled_by(addresses.size.ceil_div(batch_size), batch => {
    var translator = Translator {
      image,
      flows,
      starts,
      seen: AddressSet(image.size()),
      is_leader: AddressSet(image.size()),
    }

    translator.translate(batch, addresses.chunk_up_to(batch, batch_size))
    take translator.part
  })

  var routines = Routines { addresses }, common = Map<u32, u32>()
  routines.body_numbers.reserve_exact(routines.addresses.size)
  routines.bodies.reserve_exact(parts.sum(part => part.bodies.size))
  for part in take parts { routines.append(part, edit common) }
  routines.indirects.sort()
  routines
}

// The instructions that are reached and have targets, whether given or loaded.
pub fn Routines.with_targets(self) -> AddressSet {
  var found = AddressSet(rom_words)
  for indirect in @indirects {
    if indirect.has_targets { found.add(indirect.at) }
  }

  found
}

// By id: the lowest instruction with given targets that each routine reaches, itself or through its
// calls.
pub fn Routines.lowest_given(self) -> List<u32?> {
  given = @indirects.filter(indirect => indirect.is_given)
  if given.is_empty() { return List.filled(@addresses.size, none) }
  @calls.first_goal(given.map(indirect => indirect.id))
    .map(goal => goal.map(index => u32(given[index].at)))
}

// `common` has the number of each common body so far, by its hash, so that batches can share those.
fn Routines.append(edit self, take part: Part, edit common: Map<u32, u32>) {
  @calls.append(part.calls)
  @indirects.extend(part.indirects)
  @batches.push(take part.batch)
  numbers = part.bodies.map(body => @number_body(body, edit common))
  for index in part.body_indexes { @body_numbers.push(numbers[index]) }
}

inline fn Routines.number_body(edit self, body: Body, edit common: Map<u32, u32>) -> u32 {
  // An earlier batch's body is used only if all of its code is the same.
  claim @bodies == old @bodies + [body]
  claim result == @bodies.size - 1 or @code_of(result) == @code_of(u32(@bodies.size - 1))

  number = u32(@bodies.size)
  @bodies.push(body)
  if not @is_common(number) { return number }
  earlier = common.get_or_insert(@code_of(number).hash(), number)
  if @code_of(earlier) == @code_of(number) { earlier } else { number }
}

// A batch of routines, each with the index of its body.
type Part {
  batch: Batch = Batch {},
  bodies: List<Body> = [],
  body_indexes: List<u16> = [],
  calls: Graph = Graph.new(),
  indirects: List<Indirect> = [],
}

spec fn Part.has_bodies_before(self, op: Int, block: Int) -> Bool {
  every body in @bodies { body.op_end <= op and body.block_end <= block }
}

// A way out of a routine, into another one or out of the image. It's a tail call.
type Departure { from: Address, to: Address }

// A block's key puts it in order. The blocks that choose among an instruction's targets share one,
// so that they lie, and are walked, just where branches to direct jumps or calls would.
inline fn leader_key(leader: Address) -> u32 { u32(2 * leader) }
inline fn choice_key(at: Address) -> u32 { u32(2 * at + 1) }

type Translator {
  image: read Image,
  flows: read FlowMap,
  starts: read Numbering,
  part: Part = Part {},
  recent_bodies: [u16; 256] = [0; 256],  // by hash

  // Routines may share code, so the rest is about the one that's being translated.
  entry: Address = 0,
  seen: AddressSet,
  is_leader: AddressSet,
  keys: List<u32> = [],  // of its blocks, apart from those for tail calls
  pending: List<u32> = [],
  departures: List<Departure> = [],
  first_op: Int = 0,
  call_count: u32 = 0,
  position: Position = 0,  // of an operation that follows the last with no `locate`
}

simd fn Translator.translate(edit self, batch: Int, entries: [u32]) {
  proved require @part.bodies.is_empty()

  // Routines usually lie one after another, with an operation or so for each word.
  words = min(Int(entries[entries.size - 1] - entries[0]), 64 * entries.size)
  @part.batch.ops.reserve(words + words / 2)
  @part.batch.blocks.reserve(words / 4)
  for entry in entries {
    first_block = @part.batch.blocks.size
    (@entry, @first_op, @call_count) = (entry, @part.batch.ops.size, 0)
    @find_leaders()
    @add_blocks()
    @part.calls.end_node()
    @add_body(Body {
      batch: u16(batch),
      first_op: u32(@first_op),
      op_end: u32(@part.batch.ops.size),
      first_block: u32(first_block),
      block_end: u32(@part.batch.blocks.size),
      entry_block: @block_with(leader_key(entry), hint: 0),
    })
  }
}

// If an earlier routine in the batch is found to have the same code, its body is used instead.
inline fn Translator.add_body(edit self, body: Body) {
  proved require @part.has_bodies_before(body.first_op, body.first_block)
  proved require body.op_end == @part.batch.ops.size and body.block_end == @part.batch.blocks.size

  // The routine gets just the code that was made for it, and no earlier routine's is cut off.
  claim @part.body_indexes.last() is some(index)
    and @part.batch.code(@part.bodies[index]) == (old @part.batch).code(body)
  claim @part.has_bodies_before(@part.batch.ops.size, @part.batch.blocks.size)

  hash = Int(@part.batch.code(body).hash() >> 24)
  index = @recent_bodies[hash]
  if @call_count <= memo.max_calls
      and @part.bodies.get(index) is some(earlier)
      and @part.batch.code(earlier) == @part.batch.code(body) {
    @part.bodies[index].users += 1
    @part.batch.ops.truncate(body.first_op)
    @part.batch.blocks.truncate(body.first_block)
  } else {
    @recent_bodies[hash] = u16(@part.bodies.size)
    @part.bodies.push(body)
  }

  @part.body_indexes.push(@recent_bodies[hash])
}

// Marks the routine's instructions as seen. A block starts wherever paths meet, and on each side of
// a branch or a choice of targets.
inline fn Translator.find_leaders(edit self) {
  @keys.clear()
  @reach(@entry, starts_block: true)
  while @pending.pop() is some(first) {
    var at: Address = first
    while is_straight(@image.word(at)) and @is_fresh(at + 1) {
      at += 1
      @seen.add(at)
    }

    flow = @flows.flow(at)
    if flow is :calls_among(targets, _) { @keys.grow_by(call_block_count(targets), choice_key(at)) }
    match @flows.local_flow(flow) {
      :goes(to) => @reach(to, starts_block: flow is :calls_among(_, _))
      :branches(taken, next) => {
        @reach(taken, starts_block: true)
        @reach(next, starts_block: true)
      }
      :jumps_among(targets) => each_address(targets, to => {
        @keys.push(choice_key(at))
        @reach(to, starts_block: true)
      })
      else => {}
    }
  }

  @keys.sort()
}

inline fn Translator.is_fresh(self, at: Int) -> Bool {
  at < @image.size() and not (@seen.has(at) | @starts.set.has(at))
}

inline fn Translator.reach(edit self, to: Address, starts_block: Bool) {
  if not @is_inside(to) { return }
  is_new = not @seen.has(to)
  if is_new {
    @seen.add(to)
    @pending.push(u32(to))
  }

  if (starts_block or not is_new) and not @is_leader.has(to) {
    @is_leader.add(to)
    @keys.push(leader_key(to))
  }
}

// Whether the routine can go to an address without leaving itself.
inline fn Translator.is_inside(self, to: Address) -> Bool {
  to < @image.size() and (to == @entry or not @starts.set.has(to))
}

inline fn Translator.address_of(self, block: Int) -> Address { @keys[block] / 2 }

inline fn Translator.block_with(self, key: u32, hint: Int) -> u32 {
  if @keys.get(hint) == key { return u32(hint) }
  u32(@keys.partition_point(other => other < key))
}

// Adds the routine's blocks, and clears its marks.
inline fn Translator.add_blocks(edit self) {
  @departures.clear()
  for number in 0..@keys.size {
    at = @address_of(number)
    if @keys[number] == leader_key(at) {
      first = @begin_block()
      successors = @add_block_ops(number, at)
      @end_block(first, successors)
    } else if @keys.get(number - 1) != choice_key(at) {
      @add_choice(number, at)
    }
  }

  for index in 0..@departures.size {
    Departure { from, to } = copy @departures[index]
    first = @begin_block()
    @add_call(from, to)
    if @flows.returns_from(to) { @add(from, Op { kind: :leave }) }
    @end_block(first, [no_block, no_block])
  }

  for index in 0..@keys.size { @is_leader.remove(@address_of(index)) }
}

// Adds all the blocks that choose among an instruction's targets, from block `first` on.
fn Translator.add_choice(edit self, first: Int, at: Address) {
  match @flows.flow(at) {
    :jumps_among(targets) => @add_jumps(first, at, targets)
    :calls_among(targets, next) => @add_calls(first, at, targets, next)
    else => panic("only an instruction with several targets has such blocks")
  }
}

// Each target has an empty block, which goes to it or else to the next target's.
fn Translator.add_jumps(edit self, first: Int, at: Address, targets: [TargetRange]) {
  end = first + address_count(targets)
  var block = first
  each_address(targets, to => {
    taken = @successor(block, at, to)
    block += 1
    @add_fork(taken, if block < end { u32(block) } else { no_block })
  })
}

fn call_block_count(targets: [TargetRange]) -> Int { 2 * address_count(targets) + 1 }

// Each target has such an empty block, and then one that calls it. The calls meet in a last block.
fn Translator.add_calls(edit self, first: Int, at: Address, targets: [TargetRange], next: Address) {
  last = first + call_block_count(targets) - 1
  var block = first
  each_address(targets, to => {
    block += 2
    @add_fork(u32(block - 1), if block < last { u32(block) } else { no_block })
    call = @begin_block()
    @add_call(at, to)
    @end_block(call, [if @flows.returns_from(to) { u32(last) } else { no_block }, no_block])
  })

  meeting = @begin_block()
  if not any_address(targets, to => @flows.returns_from(to)) {
    return @end_block(meeting, [no_block, no_block])
  }

  // If sp becomes unknown here, that's put down to the next instruction, even if it's only a jump.
  if not @is_dead_end(next) {
    @part.batch.ops.push(Op.numbered(:locate, position_of(next, @entry)))
  }

  @end_block(meeting, [@successor(last, at, next), no_block])
}

// Whether all that's left for the routine to do is to halt, or to jump forever.
fn Translator.is_dead_end(self, from: Address) -> Bool {
  var at = from, passed = Set<Int>()
  while @is_inside(at) and decode(@image.word(at)) is some(instruction) and is_idle(instruction) {
    :goes(to) = @flows.flow(at) else return true
    if not passed.add(at) { return true }
    at = to
  }

  false
}

fn Translator.add_fork(edit self, one: u32, other: u32) {
  first = @begin_block()
  @end_block(first, [one, other])
}

inline fn Translator.begin_block(edit self) -> u32 {
  @position = 0
  u32(@part.batch.ops.size - @first_op)
}

inline fn Translator.end_block(edit self, first: u32, successors: [u32; 2]) {
  @part.batch.blocks.push(Block { first, end: u32(@part.batch.ops.size - @first_op), successors })
}

// Returns the block's successors.
inline fn Translator.add_block_ops(edit self, block: Int, leader: Address) -> [u32; 2] {
  var at = leader
  loop {
    @seen.remove(at)
    word = @image.word(at)
    if decode(word) is some(instruction) {
      @add_instruction(at, instruction)
    } else {
      @add(at, Op { kind: :invalid })
    }

    var to = address_after(at)
    if not is_straight(word) {
      flow = @flows.flow(at)
      if flow is :jumps_among(_) | :calls_among(_, _) {
        return [@block_with(choice_key(at), hint: block + 1), no_block]
      }

      match @flows.local_flow(flow) {
        :goes(target) => to = target
        :branches(taken, next) => return [@successor(block, at, taken), @successor(block, at, next)]
        else => return [no_block, no_block]
      }
    }

    if not @is_inside(to) or @is_leader.has(to) { return [@successor(block, at, to), no_block] }
    at = to
  }
}

inline fn Translator.successor(edit self, block: Int, from: Address, to: Address) -> u32 {
  if @is_inside(to) { return @block_with(leader_key(to), hint: block + 1) }
  @departures.push(Departure { from, to })
  u32(@keys.size + @departures.size - 1)
}

inline fn Translator.add(edit self, at: Address, op: Op) {
  position = position_of(at, @entry)
  if position != @position { @part.batch.ops.push(Op.numbered(:locate, position)) }
  @part.batch.ops.push(op)
  @position = position + 1
}

inline fn Translator.add_call(edit self, at: Address, target: Address) {
  if target >= @image.size() { return @add(at, Op { kind: :call_unknown }) }
  @part.calls.add(@starts.number_of(target))
  @add(at, Op.numbered(:call, @call_count))
  @call_count += 1
}

inline fn Translator.add_instruction(edit self, at: Address, instruction: Instruction) {
  Instruction { opcode, a, b, c, n, address } = instruction

  // Idioms are looked for within the arms, since asking of every instruction first is slower.
  op = match opcode {
    :ret => Op { kind: :leave }
    :move => addition(a, b, 0)
    :add_constant => addition(a, b, n)
    :load_constant | :load_upper | :input => setting(a)
    :output => use(a, a)
    :add | :subtract | :multiply | :bit_and | :bit_or | :bit_xor | :shift_left | :shift_right =>
      // Neither idiom uses its operand's value.
      if is_clear(instruction) {
        setting(a)
      } else if is_copy(instruction) {
        addition(a, b, 0)
      } else if a == sp {
        @add(at, use(b, c))
        setting(sp)
      } else {
        offset = if opcode is :add | :subtract { offset_after_index(@image, at, a) } else { 0 }
        if offset == 0 { return @add(at, Op.of(:compute, a, b, c)) }
        @add(at, Op.of(:index, b, b, offset))
        @add(at, if opcode == :add { Op.of(:index, c, c, offset) } else { use(c, c) })
        setting(a)
      }

    :load => Op.of(:load, a, b, n)
    :store => Op.of(:store, a, b, n)
    :push => Op.of(:push, a, sp)
    :pop if a != sp => Op.of(:pop, a, sp)
    :pop => {
      @add(at, Op.of(:load, sp, sp))
      addition(sp, sp, 1)
    }
    :halt | :jump | :if_equal | :if_not_equal | :if_less => {
      if is_idle(instruction) { return }
      Op.of(:compare, a, a, b)
    }
    :call => return @add_call(at, address)
    :call_register | :jump_register => {
      has_targets = not @flows.targets.of(at).is_empty()
      is_given = @flows.targets.are_given_for(at)
      @part.indirects.push(Indirect { at, id: @starts.number_of(@entry), has_targets, is_given })
      @add(at, use(a, a))
      if @flows.flow(at) is :calls(only, _) { return @add_call(at, only) }
      if has_targets { return }
      Op { kind: if opcode == :call_register { :call_unknown } else { :jump_to_unknown } }
    }
  }

  @add(at, op)
}

inline fn use(first: Register, second: Register) -> Op { Op.of(:use, first, first, second) }

inline fn setting(to: Register) -> Op {
  Op.of(if to == sp { :set_stack } else { :set }, to, to)
}

inline fn addition(to: Register, from: Register, amount: i16) -> Op {
  if to == from and amount == 0 { return Op { kind: :nothing } }
  kind: Kind = if to == sp { :move_stack } else if amount == 0 { :move } else { :add_constant }
  Op.of(kind, to, from, amount)
}
