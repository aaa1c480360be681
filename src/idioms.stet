// Picks out the instructions that do less than their opcodes suggest.
import ./processor { Instruction }

// Whether all that it does is to copy b to a, which doesn't use b's value.
pub inline fn is_copy(instruction: Instruction) -> Bool {
  match instruction.opcode {
    :move => true
    :add_constant => instruction.n == 0
    :bit_and | :bit_or => instruction.b == instruction.c
    else => false
  }
}

// Whether it's arithmetic that sets a to 0, whatever its operands hold.
pub inline fn is_clear(instruction: Instruction) -> Bool {
  instruction.opcode is :subtract | :bit_xor and instruction.b == instruction.c
}

// Whether it neither uses nor changes any value, and neither calls nor returns.
pub inline fn is_idle(instruction: Instruction) -> Bool {
  match instruction.opcode {
    :halt | :jump => true
    :if_equal | :if_not_equal | :if_less => instruction.a == instruction.b
    else => false
  }
}
