// A routine's code, as blocks of four-byte operations. It doesn't say where the routine lies or
// whom it calls, so routines that differ only in those have equal code.
import ./processor { Address, Register, rom_words, sp }

// An instruction's distance from its routine's entry, plus `entry_position`. So positions are in
// the order of their addresses.
pub type Position = u32

pub const entry_position = rom_words

pub inline fn position_of(at: Address, entry: Address) -> Position {
  u32(entry_position + at - entry)
}

pub inline fn address_at(position: Position, entry: u32) -> u32 {
  entry + position - entry_position
}

// What an operation does with values, in terms of its fields a, b, c and n. Each is one position
// after the one before it, unless a `locate` comes between them.
pub type Kind =
  // These are plain: they work on registers alone, and don't change sp. They have to come first,
  // and end with `add_constant`, since `is_plain` and the walker's `plain_rules` go by position.
  | nothing
  | use           // uses b and c. a is b.
  | compare       // the same, but all that comes of it is a branch
  | set           // puts something new in a. b is a.
  | compute       // uses b and c, and sets a
  | move          // a = b
  | add_constant  // a = b + n

  | index  // uses b, in a sum that a load or a store goes on to add n to
  | push
  | pop         // never into sp
  | load        // a = [b+n]
  | store       // [b+n] = a
  | move_stack  // sp = b + n
  | set_stack
  | call          // Its number is its place among the routine's calls.
  | spliced_call  // The same, but it does nothing, since a copy of the callee's code does it all.
  | call_unknown
  | jump_to_unknown
  | leave
  | invalid
  | locate  // Its number is the next operation's position.

// It takes just one comparison, as the walker asks it of every operation.
pub inline fn Kind.is_plain(self) -> Bool {
  claim result == (self is :nothing | :use | :compare | :set | :compute | :move | :add_constant)

  Int(self) <= Int(Kind.add_constant)
}

pub data Op { kind: Kind, registers: u8 = 0, n: i16 = 0 }
  where is_well_formed(kind, registers >> 4, registers & 15, n)

// The walker's shortcuts rely on this.
inline fn is_well_formed(kind: Kind, a: u8, b: u8, n: i16) -> Bool {
  match kind {
    :nothing | :use | :compare => a == b
    :move => a != sp and n == 0
    :set | :compute | :add_constant | :pop => a != sp
    else => true
  }
}

pub inline fn Op.of(kind: Kind, a: Register, b: Register, n: i16 = 0) -> Op {
  claim result.kind == kind and result.a() == a and result.b() == b and result.n == n

  Op { kind, registers: (a << 4) | b, n }
}

pub inline fn Op.numbered(kind: Kind, number: u32) -> Op {
  claim result.kind == kind and result.number() == number

  Op { kind, registers: u8(number >> 16), n: i16.wrap(number) }
}

pub inline fn Op.a(self) -> Register { @registers >> 4 }
pub inline fn Op.b(self) -> Register { @registers & 15 }
pub inline fn Op.c(self) -> Register { u8.wrap(@n) & 15 }
pub inline fn Op.number(self) -> u32 { (u32(@registers) << 16) | u32(u16.wrap(@n)) }

pub const no_block = u32.max_value()

// A range of the routine's operations, which begins with a `locate` unless it's empty. It has up to
// two successors, and then `no_block`. One with a `spliced_call` leads nowhere, but has in second
// place the block where its callee's results go.
pub data Block { first: u32, end: u32, successors: [u32; 2] }

// The blocks are in order of address, followed by one for each tail call. An instruction with
// several targets becomes a chain of blocks, each of which goes to one of them or on to the next.
pub data Code { ops: [Op], blocks: [Block], entry_block: Int }

// It only looks at the first few operations, since equal hashes are checked anyway.
pub inline fn Code.hash(self) -> u32 {
  var hash = u32(@ops.size)
  for op in @ops.first_items(16) {
    hash = (hash +% op.number() +% u32(Int(op.kind) << 24)) *% 0x9e37_79b1
  }

  hash
}
