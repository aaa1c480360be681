// Reads the list of functions. Each line has an address in hex, and perhaps a name. Or else `->`
// follows the address, and then come the targets of the instruction there.
import ./processor { Address, Image, decode }
import ./targets { TargetRange }

// The name is empty if the line has none.
pub data Entry { address: Address, name: Str }

Entry is Ordered

pub data Listing { entries: List<Entry> = [], ranges: List<TargetRange> = [] }

pub table Problem | message: Str {
  bad_address     | "expected an address in hex"
  outside_image   | "the address is outside the image (addresses count words, not bytes)"
  bad_name        | "the name isn't printable UTF-8"
  bare_return     | "lines have to end in LF or CR LF, and not in CR alone"
  not_indirect    | "only a jr or a callr can have targets, and the address holds neither"
  bad_target      | "expected each target to be an address in hex up to fffff, or a range such as 50-53"
  backward_range  | "a range of targets runs backward"
}

pub data BadLine { number: Int, problem: Problem }

const address_end = ascii_set(" \t-")
const printable = ascii_set_where(byte => byte is ' '..='~')

pub fn parse(text: [u8], image: Image) -> Listing {
  // What a line gives doesn't depend on the lines around it.
  claim if succeeds { result.entries == entries_in(lines_of(text), image) }
  claim if succeeds { result.ranges == ranges_in(lines_of(text), image) }

  var entries = List<Entry>(), ranges = List<TargetRange>(), number = 0
  for line in without_mark(text).split('\n') {
    invariant entries + entries_in(_rest.remaining(), image) == entries_in(lines_of(text), image)
    invariant ranges + ranges_in(_rest.remaining(), image) == ranges_in(lines_of(text), image)

    number += 1
    if line.trim().has('\r') { fail BadLine { number, problem: :bare_return } }
    content = content_of(line)
    if content.is_empty() { continue }
    parsed = parse_line(content, image) catch problem { fail BadLine { number, problem } }
    match parsed {
      :function(entry) => entries.push(entry)
      :targets(given) => ranges.extend(given)
    }
  }

  Listing { entries, ranges }
}

type Line = function(Entry) | targets(List<TargetRange>)

// Leaves out a byte-order mark.
inline fn without_mark(text: [u8]) -> [u8] { text.strip_prefix([0xef, 0xbb, 0xbf]) else text }

inline fn content_of(line: [u8]) -> [u8] { line.cut('#').0.trim() }

fn entry_on(line: [u8], image: Image) -> Entry? {
  content = content_of(line)
  if content.is_empty() { return none }
  parsed = parse_line(content, image) catch _ { return none }
  if parsed is :function(entry) { entry } else { none }
}

fn ranges_on(line: [u8], image: Image) -> List<TargetRange> {
  content = content_of(line)
  if content.is_empty() { return [] }
  parsed = parse_line(content, image) catch _ { return [] }
  if parsed is :targets(ranges) { ranges } else { [] }
}

spec fn lines_of(text: [u8]) -> [[u8]] { without_mark(text).parts('\n') }

spec fn entries_in(lines: [[u8]], image: Image) -> [Entry] {
  lines.filter_map(line => entry_on(line, image))
}

spec fn ranges_in(lines: [[u8]], image: Image) -> [TargetRange] {
  lines.flat_map(line => ranges_on(line, image))
}

fn parse_line(line: [u8], image: Image) -> Line {
  claim if succeeds and result is :function(entry) { entry.address < image.size() }

  word = line.cut_in(address_end).0
  address = parse_hex(word) else fail Problem.bad_address
  rest = line[word.size..].trim()
  given = rest.strip_prefix("->")
  if given is none and line.get(word.size) == '-' { fail Problem.bad_address }
  if address >= image.size() { fail Problem.outside_image }

  words = given else return :function(Entry { address, name: parse_name(rest) })
  if decode(image.word(address))?.opcode is not some(:jump_register | :call_register) {
    fail Problem.not_indirect
  }

  :targets(words.words().map(range => parse_range(address, range)))
}

inline fn parse_hex(word: [u8]) -> Int? {
  (word.strip_prefix("0x") else word.strip_prefix("0X") else word).parse_digits(16)
}

fn parse_range(at: Address, word: [u8]) -> TargetRange {
  (start, end) = word.cut('-')
  (first, last) = (parse_target(start), parse_target(end else start))
  if first > last { fail Problem.backward_range }
  TargetRange { at, first, last }
}

fn parse_target(word: [u8]) -> Address {
  number = parse_hex(word) else fail Problem.bad_target
  Address.of(number) else fail Problem.bad_target
}

inline fn parse_name(bytes: [u8]) -> Str {
  plain = bytes.span(printable)
  if plain.size == bytes.size { return plain.as_str() }

  name = bytes.utf8() else fail Problem.bad_name
  if name.char_list().any(char => char.is_unsafe_to_print()) { fail Problem.bad_name }
  name
}

// Puts the entries in order of address and then name, with no repeats. Nothing after this can tell
// how they were listed.
pub fn in_order(take entries: List<Entry>) -> List<Entry> {
  claim every entry in entries { result.has(entry) }

  entries.sort()
  entries.dedup()
  entries
}

pub proof fn order_is_forgotten(first: List<Entry>, second: List<Entry>) {
  require is_permutation(first, second)

  claim identical(in_order(first), in_order(second))
}

// Reordering a list's lines only reorders its entries and its ranges of targets.
pub proof fn line_order_only_reorders(first: [u8], second: [u8], image: Image) {
  require is_permutation(lines_of(first), lines_of(second))

  claim if parse(first, image) returns one and parse(second, image) returns other {
    is_permutation(one.entries, other.entries) and is_permutation(one.ranges, other.ranges)
  }

  reordered_lines(lines_of(first), lines_of(second), image)
  reordered_ranges(lines_of(first), lines_of(second), image)
}

proof fn reordered_lines(first: [[u8]], second: [[u8]], image: Image) {
  require is_permutation(first, second)

  claim is_permutation(entries_in(first, image), entries_in(second, image))

  prove every entry: Entry {
    entries_in(first, image).count_of(entry) == entries_in(second, image).count_of(entry)
  } by {
    entries_are_counted(first, image, entry)
  }
}

proof fn entries_are_counted(lines: [[u8]], image: Image, entry: Entry) {
  claim entries_in(lines, image).count_of(entry)
    == lines.count(line => entry_on(line, image) == entry)
}

proof fn reordered_ranges(first: [[u8]], second: [[u8]], image: Image) {
  require is_permutation(first, second)

  claim is_permutation(ranges_in(first, image), ranges_in(second, image))

  prove every range: TargetRange {
    ranges_in(first, image).count_of(range) == ranges_in(second, image).count_of(range)
  } by {
    ranges_are_counted(first, image, range)
  }
}

proof fn ranges_are_counted(lines: [[u8]], image: Image, range: TargetRange) {
  claim ranges_in(lines, image).count_of(range)
    == lines.sum(line => ranges_on(line, image).count_of(range))
}
