// Decodes the images and instructions of the Platen processor, which PROCESSOR.md describes.
must not panic

pub const rom_words = 1 << 20
pub const sp = 15

pub type Address = Int where 0 <= it < rom_words
pub type Register = u8 where it <= sp

// An instruction's operands, and the bits of the word that they take up.
pub table Format | operand_bits: u32 {
  no_operands    | 0x00_0000
  a              | 0xf0_0000
  a_b            | 0xff_0000
  a_b_c          | 0xff_000f
  a_n            | 0xf0_ffff
  a_b_n          | 0xff_ffff
  a_b_distance   | 0xff_ffff
  address        | 0x0f_ffff
}

pub table Opcode | code: u8 | mnemonic: Str | format: Format {
  halt           | 0x01     | "halt"        | :no_operands
  ret            | 0x02     | "ret"         | :no_operands
  move           | 0x10     | "mov"         | :a_b
  load_constant  | 0x11     | "li"          | :a_n
  load_upper     | 0x12     | "lui"         | :a_n
  add_constant   | 0x13     | "addi"        | :a_b_n
  add            | 0x20     | "add"         | :a_b_c
  subtract       | 0x21     | "sub"         | :a_b_c
  multiply       | 0x22     | "mul"         | :a_b_c
  bit_and        | 0x23     | "and"         | :a_b_c
  bit_or         | 0x24     | "or"          | :a_b_c
  bit_xor        | 0x25     | "xor"         | :a_b_c
  shift_left     | 0x26     | "shl"         | :a_b_c
  shift_right    | 0x27     | "shr"         | :a_b_c
  load           | 0x30     | "ld"          | :a_b_n
  store          | 0x31     | "st"          | :a_b_n
  push           | 0x32     | "push"        | :a
  pop            | 0x33     | "pop"         | :a
  input          | 0x34     | "in"          | :a_n
  output         | 0x35     | "out"         | :a_n
  if_equal       | 0x40     | "beq"         | :a_b_distance
  if_not_equal   | 0x41     | "bne"         | :a_b_distance
  if_less        | 0x42     | "blt"         | :a_b_distance
  jump           | 0x50     | "jmp"         | :address
  call           | 0x51     | "call"        | :address
  jump_register  | 0x52     | "jr"          | :a
  call_register  | 0x53     | "callr"       | :a
}

const opcodes: List<Opcode?> = List.filled_by(256, code => opcode_with(code))

fn opcode_with(code: Int) -> Opcode? { copy Opcode.all.first_where(opcode => opcode.code == code) }

// Only the fields that the opcode's format names mean anything.
pub data Instruction {
  opcode: Opcode,
  a: Register,
  b: Register,
  c: Register,
  n: i16,
  address: Address,
}

// Returns none for a word that isn't an instruction.
pub fn decode(word: u32) -> Instruction? {
  opcode = try opcodes[Int(word >> 24)]
  if word & 0xff_ffff & ~opcode.format.operand_bits != 0 { return none }

  Instruction {
    opcode,
    a: u8((word >> 20) & 15),
    b: u8((word >> 16) & 15),
    c: u8(word & 15),
    n: i16.wrap(word),
    address: Int(word & 0xf_ffff),
  }
}

// The address that's reached by skipping some instructions after the one at `at`.
pub fn address_after(at: Address, skipped: i16 = 0) -> Address {
  (at + 1 + Int(skipped)).floor_mod(rom_words)
}

pub fn register_name(register: Register) -> Text {
  if register == sp { "sp" } else { "r{register}" }
}

pub fn address_text(address: Address) -> Text { "0x{address.hex(5)}" }

// The file's bytes are kept as they are, since a copy would take time and memory.
pub type Image { bytes: List<u8> } where bytes.size <= 4 * rom_words

// In words.
pub fn Image.size(self) -> Int { @bytes.size / 4 }

pub fn Image.word(self, at: Int) -> u32 {
  require 0 <= at < @size()

  @bytes.load_le32(4 * at)
}

pub table BadImage | message: Str {
  partial_word     | "the image doesn't hold a whole number of 4-byte words"
  too_large        | "the image is larger than the processor's ROM, which holds 4 MiB"
}

pub fn read_image(take bytes: List<u8>) -> Image {
  claim succeeds == (bytes.size % 4 == 0 and bytes.size <= 4 << 20)

  if bytes.size > 4 * rom_words { fail BadImage.too_large }
  if bytes.size % 4 != 0 { fail BadImage.partial_word }
  Image { bytes }
}
