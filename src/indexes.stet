// Finds the offsets that loads and stores add to a sum, which may be a stack address and an index.
import ./flow { is_straight }
import ./idioms { is_clear, is_copy }
import ./processor { Address, Image, Instruction, Register, address_after, decode, rom_words, sp }

// The highest offset that's added to what the instruction at `from` puts in `sum`, up to the next
// branch, jump or call. Any other use of it counts as an offset of 0, and so does outlasting those.
pub inline fn offset_after_index(image: Image, from: Address, sum: Register) -> i16 {
  var holders = bit(sum), highest: i16? = none, at = from
  for _ in 1..rom_words {
    at = address_after(at)
    if holders == 0 or at >= image.size() { break }
    word = image.word(at)
    instruction = decode(word) else return highest else 0
    if instruction.opcode is :ret | :halt { return highest else 0 }
    if not is_straight(word) { break }

    Instruction { opcode, a, b, n, .. } = instruction
    copies_sum = is_copy(instruction) and a != sp and holders & bit(b) != 0
    if opcode is :load | :store and holders & bit(b) != 0 { highest = max(n, highest else n) }
    if not copies_sum and holders & operands_of(instruction) != 0 {
      highest = max(0, highest else 0)
    }

    if opcode is not :store | :push | :output {
      holders = if copies_sum { holders | bit(a) } else { holders & ~bit(a) }
    }
  }

  if holders == 0 { highest else 0 } else { max(0, highest else 0) }
}

inline fn bit(register: Register) -> u16 { u16(1) << Int(register) }

// The registers that a straight instruction reads, other than as a base.
inline fn operands_of(instruction: Instruction) -> u16 {
  Instruction { opcode, a, b, c, .. } = instruction
  match opcode {
    :store | :push | :output => bit(a)
    :move | :add_constant => bit(b)
    _ if is_clear(instruction) => 0
    else => if opcode.format == :a_b_c { bit(b) | bit(c) } else { 0 }
  }
}
