// Reads the list a line at a time, and looks at every character of each name.
import /src/function_list { BadLine, Entry, Problem }

const blank = ascii_set(" \t")

pub fn parse(text: [u8], image_size: Int) -> List<Entry> {
  var entries = List<Entry>()
  for index, line in (text.strip_prefix([0xef, 0xbb, 0xbf]) else text).lines() {
    if line.trim().has('\r') { fail BadLine { number: index + 1, problem: :bare_return } }
    content = line.cut('#').0.trim()
    if content.is_empty() { continue }
    entries.push(parse_entry(content, image_size) catch problem {
      fail BadLine { number: index + 1, problem }
    })
  }

  entries
}

fn parse_entry(line: [u8], image_size: Int) -> Entry {
  (word, rest) = line.cut_in(blank)
  digits = word.strip_prefix("0x") else word.strip_prefix("0X") else word
  address = digits.parse_digits(16) else fail Problem.bad_address
  if address >= image_size { fail Problem.outside_image }

  name = (rest else []).trim().utf8() else fail Problem.bad_name
  if name.char_list().any(char => char.is_unsafe_to_print()) { fail Problem.bad_name }
  Entry { address, name }
}
