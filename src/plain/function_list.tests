// Reads the list a line at a time, and looks at every character of each name.
import /src/function_list { BadLine, Entry, Listing, Problem }
import /src/targets { TargetRange }

const blank = ascii_set(" \t")

pub fn parse(text: [u8], image: [u32]) -> Listing {
  var listing = Listing {}
  for index, line in (text.strip_prefix([0xef, 0xbb, 0xbf]) else text).lines() {
    if line.trim().has('\r') { fail BadLine { number: index + 1, problem: :bare_return } }
    content = line.cut('#').0.trim()
    if content.is_empty() { continue }
    (before, after) = content.cut_bytes("->")
    (word, name) = before.cut_in(blank)
    {
      if after is some(targets) and (name else []).trim().is_empty() {
        listing.ranges.append(parse_targets(parse_address(word, image), targets, image))
      } else {
        listing.entries.push(parse_entry(content, image))
      }
    } catch problem {
      fail BadLine { number: index + 1, problem }
    }
  }

  listing
}

fn parse_hex(word: [u8]) -> Int? {
  (word.strip_prefix("0x") else word.strip_prefix("0X") else word).parse_digits(16)
}

fn parse_address(word: [u8], image: [u32]) -> Int {
  address = parse_hex(word) else fail Problem.bad_address
  if address >= image.size { fail Problem.outside_image }
  address
}

fn parse_entry(line: [u8], image: [u32]) -> Entry {
  (word, rest) = line.cut_in(blank)
  address = parse_address(word, image)
  name = (rest else []).trim().utf8() else fail Problem.bad_name
  if name.char_list().any(char => char.is_unsafe_to_print()) { fail Problem.bad_name }
  Entry { address, name }
}

fn parse_targets(at: Int, text: [u8], image: [u32]) -> List<TargetRange> {
  if image[at] & 0xff0f_ffff is not 0x5200_0000 | 0x5300_0000 { fail Problem.not_indirect }
  text.words().map(word => {
    ends = word.split('-').map(end => parse_hex(end) else fail Problem.bad_target)
    if ends.size > 2 or ends.any(end => end > 0xf_ffff) { fail Problem.bad_target }
    if not ends.is_sorted() { fail Problem.backward_range }
    TargetRange { at, first: ends[0], last: ends[ends.size - 1] }
  })
}
