// Adds addresses and the names of places to the report's bytes, eight bytes at a time.
import ./places { Places, named_slots, register_bits }
import ./processor { register_name }

// The width of a signature's column of places.
const places_width = 12

const spaces: u64 = 0x2020_2020_2020_2020

// Adds the byte `before`, and then the address, as in 0x0001f.
pub inline fn add_address(edit out: List<u8>, address: u32, before: u8 = ' ') {
  add_word(edit out, u64(before) | 0x78_3000 | ((hex_digits(address) >> 24) << 24))
}

// This is inlined, which `put_le64` isn't.
inline fn add_word(edit out: List<u8>, word: u64) { out.extend(word.le_bytes()) }

// The eight digits of a number, with the first in the lowest byte.
inline fn hex_digits(number: u32) -> u64 {
  var nibbles = u64(number)
  nibbles = (nibbles | (nibbles << 16)) & 0x0000_ffff_0000_ffff
  nibbles = (nibbles | (nibbles << 8)) & 0x00ff_00ff_00ff_00ff
  nibbles = (nibbles | (nibbles << 4)) & 0x0f0f_0f0f_0f0f_0f0f
  letters = ((nibbles + 0x0606_0606_0606_0606) >> 4) & 0x0101_0101_0101_0101
  (nibbles + 0x3030_3030_3030_3030 + letters * 39).swap_bytes()
}

// Adds the places with a comma between each two.
pub inline fn add_list(edit out: List<u8>, places: Places) {
  if places.is_empty() { return }
  var registers = places.mask & register_bits
  while registers != 0 {
    add_short(edit out, listed_registers[registers.trailing_zeros()])
    registers &= registers - 1
  }

  places.each_slot(offset => {
    add_short(edit out, slot_names[offset + named_slots])
    out.extend(", ")
  })

  out.truncate(out.size - 2)
}

// Adds the places as a column, with the gap that follows it.
pub inline fn add_column(edit out: List<u8>, places: Places) {
  start = out.size
  var registers = places.mask & register_bits
  while registers != 0 {
    first = registers.trailing_zeros()
    carried = registers + (u64(1) << first)
    add_short(edit out, register_runs[16 * first + carried.trailing_zeros() - 1])
    registers &= carried
  }

  places.each_slot(offset => {
    add_short(edit out, slot_names[offset + named_slots])
    out.push(' ')
  })

  end = max(out.size + 1, start + places_width + 2)
  add_word(edit out, spaces)
  add_word(edit out, spaces)
  out.truncate(end)
}

// A text of up to eight bytes.
type Short { bytes: u64, size: u8 }

fn short(text: Str) -> Short {
  require text.size <= 8

  Short { bytes: text.bytes.load_le64_padded(), size: u8(text.size) }
}

inline fn add_short(edit out: List<u8>, text: Short) {
  end = out.size + text.size
  add_word(edit out, text.bytes)
  out.truncate(end)
}

const listed_registers: List<Short> =
  List.filled_by(16, number => short("{register_name(u8(number))}, "))

const slot_names: List<Short> =
  List.filled_by(2 * named_slots, index => short(places.Place.slot(index - named_slots).name()))

// By 16 times the first register, plus the last.
const register_runs: List<Short> = List.filled_by(256, index => run_text(index / 16, index % 16))

// Three or more registers in a row are written as a range, such as r4-r7.
fn run_text(first: Int, last: Int) -> Short {
  if last <= first { return short("r{first} ") }
  short("r{first}{if last == first + 1 { " " } else { "-" }}r{last} ")
}
