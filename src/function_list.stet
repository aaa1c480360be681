// Reads the list of functions. Each line has an address in hex, and perhaps a name.
import ./processor { Address }

// The name is empty if the line has none.
pub data Entry { address: Address, name: Text }

Entry is Ordered

pub table Problem | message: Str {
  bad_address     | "expected an address in hex"
  outside_image   | "the address is outside the image (addresses count words, not bytes)"
  bad_name        | "the name isn't printable UTF-8"
}

pub data BadLine { number: Int, problem: Problem }

const blank = ascii_set(" \t")

pub fn parse(text: [u8], image_size: Int) -> List<Entry> {
  var entries = List<Entry>()
  for index, line in (text.strip_prefix([0xef, 0xbb, 0xbf]) else text).lines() {
    content = line.cut('#').0.trim()
    if content.is_empty() { continue }
    entries.push(parse_entry(content, image_size) catch problem {
      fail BadLine { number: index + 1, problem }
    })
  }

  entries
}

fn parse_entry(line: [u8], image_size: Int) -> Entry {
  claim if succeeds { result.address < image_size }

  (word, rest) = line.cut_in(blank)
  digits = word.strip_prefix("0x") else word.strip_prefix("0X") else word
  address = digits.parse_digits(16) else fail Problem.bad_address
  if address >= image_size { fail Problem.outside_image }

  name = (rest else []).trim().utf8() else fail Problem.bad_name
  if name.char_list().any(char => char.is_unsafe_to_print()) { fail Problem.bad_name }
  Entry { address, name }
}

// Puts the entries in order of address and then name, with no repeats. Nothing after this can tell
// how they were listed.
pub fn in_order(entries: [Entry]) -> List<Entry> {
  claim every entry in entries { result.has(entry) }

  var sorted = entries.sorted()
  sorted.dedup()
  sorted
}

pub proof fn order_is_forgotten(first: [Entry], second: [Entry]) {
  require is_permutation(first, second)

  claim identical(in_order(first), in_order(second))
}
