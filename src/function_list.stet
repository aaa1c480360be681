// Reads the list of functions. Each line has an address in hex, and perhaps a name.
import ./processor { Address }

// The name is empty if the line has none.
pub data Entry { address: Address, name: Str }

Entry is Ordered

pub table Problem | message: Str {
  bad_address     | "expected an address in hex"
  outside_image   | "the address is outside the image (addresses count words, not bytes)"
  bad_name        | "the name isn't printable UTF-8"
  bare_return     | "lines have to end in LF or CR LF, and not in CR alone"
}

pub data BadLine { number: Int, problem: Problem }

const blank = ascii_set(" \t")
const printable = ascii_set_where(byte => byte is ' '..='~')

pub fn parse(text: [u8], image_size: Int) -> List<Entry> {
  // What a line gives doesn't depend on the lines around it.
  claim if succeeds { result == entries_in(lines_of(text), image_size) }

  var entries = List<Entry>(), number = 0
  for line in without_mark(text).split('\n') {
    invariant entries + entries_in(_rest.remaining(), image_size)
      == entries_in(lines_of(text), image_size)

    number += 1
    if line.trim().has('\r') { fail BadLine { number, problem: :bare_return } }
    content = content_of(line)
    if content.is_empty() { continue }
    entries.push(parse_entry(content, image_size) catch problem {
      fail BadLine { number, problem }
    })
  }

  entries
}

// Leaves out a byte-order mark.
inline fn without_mark(text: [u8]) -> [u8] { text.strip_prefix([0xef, 0xbb, 0xbf]) else text }

inline fn content_of(line: [u8]) -> [u8] { line.cut('#').0.trim() }

fn entry_on(line: [u8], image_size: Int) -> Entry? {
  content = content_of(line)
  if content.is_empty() {
    none
  } else {
    parse_entry(content, image_size) catch _ { return none }
  }
}

spec fn lines_of(text: [u8]) -> [[u8]] { without_mark(text).parts('\n') }

spec fn entries_in(lines: [[u8]], image_size: Int) -> [Entry] {
  lines.filter_map(line => entry_on(line, image_size))
}

fn parse_entry(line: [u8], image_size: Int) -> Entry {
  claim if succeeds { result.address < image_size }

  (word, rest) = line.cut_in(blank)
  digits = word.strip_prefix("0x") else word.strip_prefix("0X") else word
  address = digits.parse_digits(16) else fail Problem.bad_address
  if address >= image_size { fail Problem.outside_image }

  bytes = (rest else []).trim()
  plain = bytes.span(printable)
  if plain.size == bytes.size { return Entry { address, name: plain.as_str() } }

  name = bytes.utf8() else fail Problem.bad_name
  if name.char_list().any(char => char.is_unsafe_to_print()) { fail Problem.bad_name }
  Entry { address, name }
}

// Puts the entries in order of address and then name, with no repeats. Nothing after this can tell
// how they were listed.
pub fn in_order(take entries: List<Entry>) -> List<Entry> {
  claim every entry in entries { result.has(entry) }

  entries.sort()
  entries.dedup()
  entries
}

pub proof fn order_is_forgotten(first: List<Entry>, second: List<Entry>) {
  require is_permutation(first, second)

  claim identical(in_order(first), in_order(second))
}

// Reordering a list's lines only reorders its entries.
pub proof fn line_order_only_reorders(first: [u8], second: [u8], image_size: Int) {
  require is_permutation(lines_of(first), lines_of(second))

  claim if parse(first, image_size) returns one and parse(second, image_size) returns other {
    is_permutation(one, other)
  }

  reordered_lines(lines_of(first), lines_of(second), image_size)
}

proof fn reordered_lines(first: [[u8]], second: [[u8]], image_size: Int) {
  require is_permutation(first, second)

  claim is_permutation(entries_in(first, image_size), entries_in(second, image_size))

  prove every entry: Entry {
    entries_in(first, image_size).count_of(entry) == entries_in(second, image_size).count_of(entry)
  } by {
    entries_are_counted(first, image_size, entry)
  }
}

proof fn entries_are_counted(lines: [[u8]], image_size: Int, entry: Entry) {
  claim entries_in(lines, image_size).count_of(entry)
    == lines.count(line => entry_on(line, image_size) == entry)
}
