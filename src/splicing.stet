// Puts copies of some helpers' code in place of a routine's calls of them, so that one walk follows
// them all with the routine's own frame.
import ./code { Block, Code, Op, no_block }
import ./routines { Routines }

// How many of the helpers' own calls are replaced, in all. Without a limit, the code could double
// at each level.
pub const max_nested_calls = 64

// One of the operations in a helper's own code.
pub data Origin { helper: u32, op: u32 }

pub type Spliced {
  ops: List<Op> = [],
  blocks: List<Block> = [],
  entry_block: u32 = 0,
  nested_calls: Int = 0,
  pub readonly callees: List<u32> = [],      // by call, including the calls that are replaced
  pub readonly origins: List<Origin?> = [],  // by operation
}

pub fn Spliced.code(self) -> Code {
  Code { ops: @ops, blocks: @blocks, entry_block: @entry_block }
}

pub fn Spliced.is_full(self) -> Bool { @nested_calls == max_nested_calls }

// Code that jumps to an unknown address has no return at which its caller could go on.
pub fn can_splice(helper: Code) -> Bool { helper.ops.all(op => op.kind != :jump_to_unknown) }

// No routine is spliced into itself, or into its own helpers.
pub fn splice(routines: Routines, id: Int, helpers: Set<u32>) -> Spliced {
  var splicer = Splicer { routines, helpers, open: [u32(id)] }
  splicer.made.entry_block = splicer.add_routine().0
  take splicer.made
}

type Splicer {
  routines: read Routines,
  helpers: read Set<u32>,
  open: List<u32>,  // the routine, and then the helpers that are being copied
  made: Spliced = Spliced {},
}

// Copies the last of the open routines. Returns its entry block, and the blocks at which it
// returns.
fn Splicer.add_routine(edit self) -> (u32, List<u32>) {
  id = copy @open[@open.size - 1]
  (routines, is_helper) = (@routines, @open.size > 1)
  routine = routines.code(id)
  shift = Int(routines.addresses[id]) - routines.addresses[@open[0]]
  var firsts = List<u32>(), lasts = List<u32>(), returns = List<u32>(), position: u32 = 0
  for block in routine.blocks {
    firsts.push(u32(@made.blocks.size))
    for index in block.first..block.end {
      op = routine.ops[index]
      origin: Origin? = if is_helper { Origin { helper: id, op: index } } else { none }
      match op.kind {
        :locate => {
          position = u32(op.number() + shift)
          @add(Op.numbered(:locate, position))
          continue
        }
        :call => @add_call(routines.calls.successors(id)[op.number()], position)
        :leave if is_helper => {
          @add(Op { kind: :nothing })
          returns.push(u32(@made.blocks.size))
        }
        else => @add(op, origin)
      }

      position += 1
    }

    lasts.push(@end_block())
  }

  for number, block in routine.blocks {
    for side, next in block.successors {
      if next != no_block { @made.blocks[lasts[number]].successors[side] = firsts[next] }
    }
  }

  (firsts[routine.entry_block], returns)
}

fn Splicer.add_call(edit self, callee: u32, position: u32) {
  number = u32(@made.callees.size)
  @made.callees.push(callee)
  is_nested = @open.size > 1
  if not @helpers.has(callee) or @open.has(callee) or (is_nested and @made.is_full()) {
    return @add(Op.numbered(:call, number))
  }

  @made.nested_calls += Int(is_nested)
  @add(Op { kind: :nothing })
  before = @end_block()
  @add(Op.numbered(:locate, position))
  @add(Op.numbered(:spliced_call, number))
  marker = @end_block()

  @open.push(callee)
  (entry, returns) = @add_routine()
  @open.pop()

  after = u32(@made.blocks.size)
  @made.blocks[before].successors = [marker, entry]
  @made.blocks[marker].successors = [no_block, after]
  for block in returns { @made.blocks[block].successors = [after, no_block] }
  @add(Op.numbered(:locate, position))
  @add(Op { kind: :nothing })
}

fn Splicer.add(edit self, op: Op, origin: Origin? = none) {
  @made.ops.push(op)
  @made.origins.push(origin)
}

// Makes a block of the operations since the last one, and returns its number.
fn Splicer.end_block(edit self) -> u32 {
  first = @made.blocks.last()?.end else 0
  @made.blocks.push(Block { first, end: u32(@made.ops.size), successors: [no_block, no_block] })
  u32(@made.blocks.size - 1)
}
