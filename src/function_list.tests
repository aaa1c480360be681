import random
import /tools/assemble/assembler { assemble, image_of }

fn blank_image(size: Int) -> Image { image_of(List.filled(size, u32(0))) }

test "a line has an address in hex, and perhaps a name" {
  expect parse(
    "# lamp code\r\n0x1F  lamp on # checked\r\n\r\n10\r\n0Xa\tfeed",
    blank_image(32),
  ).entries
    == [
      Entry { address: 31, name: "lamp on" },
      Entry { address: 16, name: "" },
      Entry { address: 10, name: "feed" },
    ]
  expect parse([0xef, 0xbb, 0xbf, '1'], blank_image(2)).entries == [Entry { address: 1, name: "" }]
  expect parse("", blank_image(0)).entries.is_empty()
}

test "a bad line is refused, with its number" {
  expect parse("0\n\nlamp 10", blank_image(32)) fails BadLine { number: 3, problem: :bad_address }
  expect parse(each("-1", "0x", "+1", "1ffffffffffffffff"), blank_image(32)) fails BadLine {
    problem: :bad_address,
    ..,
  }

  expect parse("20", blank_image(32)) fails BadLine { problem: :outside_image, .. }
  expect parse(['0', ' ', 'a', each(u8(27), u8(255))], blank_image(32)) fails BadLine {
    problem: :bad_name,
    ..,
  }
}

test "a list whose lines end in CR alone is refused, and isn't taken for one long comment" {
  expect parse("# scanner\r0 reset\r6 scan_page\r", blank_image(32)) fails BadLine {
    number: 1,
    problem: :bare_return,
  }
}

test "no function is lost without a word, however the lines end" (seed: u64) {
  var rng = random.new(seed), text = "", expected = List<Entry>(), has_bare_return = false
  for address in 0..rng.between(1, 5) {
    if rng.below(4) > 0 {
      name = ["", "lamp"][rng.below(2)]
      text.add("{address} {name}")
      expected.push(Entry { address, name })
    }

    ending = ["\n", "\r\n", "\n\r", "\r"][rng.below(4)]
    has_bare_return |= ending == "\r"
    text.add(["", "# checked"][rng.below(2)] + ending)
  }

  listing = parse(text, blank_image(32)) catch _ {
    expect has_bare_return
    return
  }

  expect listing.entries == expected
}

test "entries are sorted, and repeats are dropped" {
  expect in_order(parse("2 b\n1 z\n2 a\n2 b", blank_image(3)).entries)
    == parse("1 z\n2 a\n2 b", blank_image(3)).entries
}

// The last two words have the opcodes of jr and callr, but aren't instructions.
fn indirect_image() -> Image {
  assemble("jr r1; callr r2; jmp 0; word 0x52000001; word 0x53010000").image()
}

test "a line with an arrow after its address gives targets, and lists no function" {
  expect parse("1 -> 40 0x48\t50-0X53 # modes\n0->fffff\n0 ->  # jr r1", indirect_image())
    == Listing {
      ranges: [
        TargetRange { at: 1, first: 0x40, last: 0x40 },
        TargetRange { at: 1, first: 0x48, last: 0x48 },
        TargetRange { at: 1, first: 0x50, last: 0x53 },
        TargetRange { at: 0, first: 0xf_ffff, last: 0xf_ffff },
      ],
    }
}

test "an arrow later in a name is part of it" {
  expect parse("0 rgb -> 4", indirect_image())
    == Listing { entries: [Entry { address: 0, name: "rgb -> 4" }] }
}

fn problem_with(line: Str) -> Problem? {
  _ = parse("0 f\n{line}\nbad", indirect_image()) catch BadLine(bad) {
    return if bad.number == 2 { bad.problem } else { none }
  }

  none
}

test "a bad line of targets is refused, with its number" {
  expect problem_with("{each(2, 3, 4)} -> {each("", "0")}") == :not_indirect
  expect problem_with("5 -> 0") == :outside_image
  expect problem_with("0-1 -> 0") == :bad_address
  expect problem_with("0 -> 1 3-2") == :backward_range
  for target in ["g", "1,2", "-1", "1-", "1 - 2", "1-2-3", "0x", "100000", "0-100000", "-> 1"] {
    expect problem_with("0 -> {target}") == :bad_target
  }

  expect problem_with("0 -> 10000000000000001") == :bad_target
}
