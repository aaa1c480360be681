// A small assembler, for making the images that the tests and the example use.
//
// Statements are separated by new lines or semicolons, and # starts a comment. `name:` is a label,
// which goes in the list of functions unless it starts with a period. `word 0x12` is a raw word.
// `jr r0 -> a .b 0x12` puts those targets in the list too. `li r0, a` loads a label's address.
import /src/processor { Format, Image, Opcode, address_text, read_image, register_name }

pub data Assembled { words: List<u32>, function_list: Text }
pub data BadStatement { text: Text }

const punctuation = ascii_set(" ,[]+")

pub fn assemble(source: Str) -> Assembled {
  var labels = Map<Text, Int>(), statements = List<Str>(), function_list = ""
  for line in source.lines() {
    for part in line.cut('#').0.split(';') {
      (label, statement) = part.trim().cut(':')
      if statement is not none {
        if labels.has(label) { fail BadStatement { text: part } }
        labels[label] = statements.size
        if not label.starts_with(".") {
          function_list.add("{address_text(statements.size)} {label}\n")
        }
      }

      text = (statement else label).trim()
      if not text.is_empty() { statements.push(text) }
    }
  }

  var words = List<u32>()
  for at, text in statements {
    (instruction, targets) = text.cut_text("->")
    words.push(encode(instruction, at, labels) else fail BadStatement { text })
    if targets is some(names) {
      function_list.add(line_of_targets(at, names, labels) else fail BadStatement { text })
    }
  }

  Assembled { words, function_list }
}

pub fn Assembled.image_bytes(self) -> List<u8> { bytes_of(@words) }

pub fn Assembled.image(self) -> Image { image_of(@words) }

pub fn image_of(words: [u32]) -> Image { read_image(bytes_of(words)) }

fn bytes_of(words: [u32]) -> List<u8> {
  var bytes = List<u8>()
  for word in words { bytes.put_le32(word) }
  bytes
}

fn line_of_targets(at: Int, names: Str, labels: Map<Text, Int>) -> Text? {
  var line = "{address_text(at)} ->"
  for name in names.words() {
    line.add(" {address_text(try processor.Address.of(try target(name, labels)))}")
  }

  line + "\n"
}

fn encode(statement: Str, at: Int, labels: Map<Text, Int>) -> u32? {
  spaced = statement.replace("-", " -")
  tokens = spaced.split_in(punctuation).filter(token => not token.is_empty())
  mnemonic = try tokens.first()
  if mnemonic == "word" { return u32.of(try number(try tokens.get(1))) }

  opcode = try Opcode.all.first_where(opcode => opcode.mnemonic == mnemonic)
  operands = try encode_operands(opcode.format, tokens[1..], at, labels)
  (u32(opcode.code) << 24) | operands
}

fn encode_operands(format: Format, operands: [Str], at: Int, labels: Map<Text, Int>) -> u32? {
  match (format, operands) {
    (:no_operands, []) => 0
    (:a, [a]) => try register(a) << 20
    (:a_b, [a, b]) => pair(a, b)
    (:a_b_c, [a, b, c]) => (try pair(a, b)) | (try register(c))
    (:a_n, [a, n]) => (try register(a) << 20) | (try constant(try target(n, labels)))
    (:a_b_n, [a, b, n]) => (try pair(a, b)) | (try constant(try number(n)))
    (:a_b_distance, [a, b, to]) =>
      (try pair(a, b)) | (try constant(try (try target(to, labels)).checked_sub(at + 1)))
    (:address, [to]) => u32(try processor.Address.of(try target(to, labels)))
    else => none
  }
}

fn pair(a: Str, b: Str) -> u32? { (try register(a) << 20) | (try register(b) << 16) }

const register_names: List<Text> = List.filled_by(16, number => register_name(u8(number)))

fn register(name: Str) -> u32? { u32(try register_names.find_where(known => known == name)) }

fn constant(value: Int) -> u32? { u32(u16.wrap(try i16.of(value))) }

fn target(text: Str, labels: Map<Text, Int>) -> Int? { labels.get(text) else number(text) }

fn number(text: Str) -> Int? {
  if text.strip_prefix("0x") is some(digits) { digits.parse_digits(16) } else { text.to_int() }
}
