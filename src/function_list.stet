// Reads the list of functions. Each line has an address in hex, and perhaps a name.
import ./processor { Address }

// The name is empty if the line has none.
pub data Entry { address: Address, name: Str }

Entry is Ordered

pub table Problem | message: Str {
  bad_address     | "expected an address in hex"
  outside_image   | "the address is outside the image (addresses count words, not bytes)"
  bad_name        | "the name isn't printable UTF-8"
}

pub data BadLine { number: Int, problem: Problem }

const blank = ascii_set(" \t")
const printable = ascii_set_where(byte => byte is ' '..='~')

pub fn parse(text: [u8], image_size: Int) -> List<Entry> {
  var entries = List<Entry>(), number = 0
  for line in (text.strip_prefix([0xef, 0xbb, 0xbf]) else text).split('\n') {
    number += 1
    content = line.cut('#').0.trim()
    if content.is_empty() { continue }
    entries.push(parse_entry(content, image_size) catch problem {
      fail BadLine { number, problem }
    })
  }

  entries
}

fn parse_entry(line: [u8], image_size: Int) -> Entry {
  claim if succeeds { result.address < image_size }

  (word, rest) = line.cut_in(blank)
  digits = word.strip_prefix("0x") else word.strip_prefix("0X") else word
  address = digits.parse_digits(16) else fail Problem.bad_address
  if address >= image_size { fail Problem.outside_image }

  bytes = (rest else []).trim()
  plain = bytes.span(printable)
  if plain.size == bytes.size { return Entry { address, name: plain.as_str() } }

  name = bytes.utf8() else fail Problem.bad_name
  if name.char_list().any(char => char.is_unsafe_to_print()) { fail Problem.bad_name }
  Entry { address, name }
}

// Puts the entries in order of address and then name, with no repeats. Nothing after this can tell
// how they were listed.
pub fn in_order(take entries: List<Entry>) -> List<Entry> {
  claim every entry in entries { result.has(entry) }

  entries.sort()
  entries.dedup()
  entries
}

pub proof fn order_is_forgotten(first: List<Entry>, second: List<Entry>) {
  require is_permutation(first, second)

  claim identical(in_order(first), in_order(second))
}
