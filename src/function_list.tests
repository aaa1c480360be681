import random

test "a line has an address in hex, and perhaps a name" {
  expect parse("# lamp code\r\n0x1F  lamp on # checked\r\n\r\n10\r\n0Xa\tfeed", 32) == [
    Entry { address: 31, name: "lamp on" },
    Entry { address: 16, name: "" },
    Entry { address: 10, name: "feed" },
  ]
  expect parse([0xef, 0xbb, 0xbf, '1'], 2) == [Entry { address: 1, name: "" }]
  expect parse("", 0).is_empty()
}

test "a bad line is refused, with its number" {
  expect parse("0\n\nlamp 10", 32) fails BadLine { number: 3, problem: :bad_address }
  expect parse(each("-1", "0x", "+1", "1ffffffffffffffff"), 32) fails BadLine {
    problem: :bad_address,
    ..,
  }

  expect parse("20", 32) fails BadLine { problem: :outside_image, .. }
  expect parse(['0', ' ', 'a', each(u8(27), u8(255))], 32) fails BadLine { problem: :bad_name, .. }
}

test "a list whose lines end in CR alone is refused, and isn't taken for one long comment" {
  expect parse("# scanner\r0 reset\r6 scan_page\r", 32) fails BadLine {
    number: 1,
    problem: :bare_return,
  }
}

test "no function is lost without a word, however the lines end" (seed: u64) {
  var rng = random.new(seed), text = "", expected = List<Entry>(), has_bare_return = false
  for address in 0..rng.between(1, 5) {
    if rng.below(4) > 0 {
      name = ["", "lamp"][rng.below(2)]
      text.add("{address} {name}")
      expected.push(Entry { address, name })
    }

    ending = ["\n", "\r\n", "\n\r", "\r"][rng.below(4)]
    has_bare_return |= ending == "\r"
    text.add(["", "# checked"][rng.below(2)] + ending)
  }

  entries = parse(text, 32) catch _ {
    expect has_bare_return
    return
  }

  expect entries == expected
}

test "entries are sorted, and repeats are dropped" {
  expect in_order(parse("2 b\n1 z\n2 a\n2 b", 3)) == parse("1 z\n2 a\n2 b", 3)
}
