// Compares whole reports with those of the plain version, in src/plain. The supporting addresses
// depend on the order in which facts settle, so this checks that order too.
import random
import /tools/assemble/assembler { assemble, image_of }
import /tools/generate/firmware { varied_routines, web_of_calls }
import ./function_list { BadLine, Entry, Listing }
import ./plain/function_list as plain_list
import ./plain/report as plain
import ./processor { Opcode, decode }
import ./random_programs {
  Style, busy_callers, nonsense_with_constants, padding, routines_with_constants, random_routines,
  random_targets, random_word, routines_that_share_frames, routines_with_targets,
}
import ./signature { Signature }
import ./targets { TargetRange }
import ./whole { report_of, report_text, signatures_of }

pub fn compare(image: [u32], entries: [Entry], ranges: [TargetRange] = []) {
  listing = Listing { entries, ranges }
  expect report_text(image_of(image), listing) == plain.report(image, listing)
}

pub fn compare_source(source: Str) {
  assembled = assemble(source)
  listing = function_list.parse(assembled.function_list, assembled.image())
  compare(assembled.words, listing.entries, listing.ranges)
}

// These three also check that the plain version agrees about the whole report.
pub fn checked_report(source: Str) -> Text {
  compare_source(source)
  report_of(source)
}

pub fn checked_signatures(source: Str) -> List<Signature> {
  compare_source(source)
  signatures_of(source)
}

pub fn first_signature(source: Str) -> Text { checked_report(source).cut_text("\n0x").0 }

const example_source: [u8] = embed "../example/scanner.asm"

test "the plain version agrees on the example" { compare_source(example_source.utf8_lossy()) }

test "the plain version agrees on random programs" (seed: u64) {
  compare_source(random_routines(seed, each(Style.all)).join(""))
}

test "the plain version agrees on random programs that share their frames" (seed: u64) {
  var rng = random.new(seed)
  for _ in 0..8 { compare_source(routines_that_share_frames(edit rng)) }
}

test "registers that a routine may take are in order, though they're found out of order" {
  compare_source(random_routines(8802070522259899225, :wild).join(""))
  source = """
    f: push r1; add r2, sp, r6; ld r3, [r2+0]; push r0; ld r3, [r2+0]; halt
    g: push r1; add r2, sp, r6; .top: ld r3, [r2+0]; st r0, [sp+0]; jmp .top
    """
  compare_source(source)
  lines = report_of(source).lines().filter(line => line.starts_with("  may take"))
  expect lines.map(line => "{line[13..18].trim()}") == ["r0", "r1", "r0 r1"]
}

test "the plain version agrees on nonsense" (seed: u64) {
  var rng = random.new(seed)
  size = rng.between(1, 120)
  image = List.filled_by(size, _ => random_word(edit rng, size))
  compare(image, List.filled_by(1 + size / 8, _ => Entry { address: rng.below(size), name: "f" }))
}

test "the plain version agrees on random programs with targets" (seed: u64) {
  compare_source(routines_with_targets(seed, each(Style.all)))
}

test "the plain version agrees on nonsense with targets" (seed: u64) {
  var rng = random.new(seed)
  size = rng.between(1, 120)
  common = assemble("jr r1; callr r2; ret").words
  image = List.filled_by(size, _ => common.get(rng.below(16)) else random_word(edit rng, size))
  entries = List.filled_by(1 + size / 8, _ => Entry { address: rng.below(size), name: "f" })
  compare(image, entries, random_targets(edit rng, image))
}

test "the plain version agrees on random programs with loaded constants" (seed: u64) {
  compare_source(routines_with_constants(seed, each(Style.all)))
}

test "the plain version agrees on nonsense with loaded constants, and a few targets" (seed: u64) {
  var rng = random.new(seed)
  for _ in 0..8 {
    image = nonsense_with_constants(edit rng)
    entries = List.filled_by(3, _ => Entry { address: rng.below(image.size), name: "f" })
    compare(image, entries, random_targets(edit rng, image).filter(_ => rng.below(8) == 0))
  }
}

test "the plain version agrees on firmware with a few words damaged, and some routines unlisted" (
  seed: u64,
) {
  var rng = random.new(seed)
  count = rng.between(1, 60)
  assembled = assemble(
    if rng.below(2) == 0 {
      varied_routines(seed, count / 4 + 1)
    } else {
      web_of_calls(seed, count, true)
    }
  )

  var image = copy assembled.words
  for _ in 0..rng.below(6) {
    image[rng.below(image.size)] = random_word(edit rng, image.size)
  }

  entries = function_list.parse(assembled.function_list, assembled.image()).entries
  compare(image, entries.filter(_ => rng.below(10) > 0))
}

test "the plain version agrees on many copies of a few routines that call each other" (seed: u64) {
  var rng = random.new(seed), image = List<u32>(), entries = List<Entry>()
  originals =
    List.filled_by(3, _ => List.filled_by(rng.between(1, 8), _ => random_word(edit rng, 8)))
  for _ in 0..40 {
    entries.push(Entry { address: image.size, name: "" })
    image.extend(originals[min(rng.below(4), rng.below(3))])
    image.push(u32(Opcode.ret.code) << 24)
  }

  for edit word in image {
    if decode(word)?.opcode.format == :address {
      word = (word & 0xff00_0000) | u32(entries[rng.below(entries.size)].address)
    }
  }

  compare(image, entries)
}

test "the plain version agrees on more routines than fit in one batch" {
  set_time_limit(120s)
  compare_source(web_of_calls(1, 530, true))
}

test "the plain version agrees on full rounds of forecasts, even with more calls than bits" {
  set_time_limit(120s)
  compare_source(busy_callers(1, 3000, 30, 70))
}

test "the plain version agrees on routines with more blocks than get whole frames" (seed: u64) {
  set_time_limit(120s)
  var rng = random.new(seed)
  blocks = padding("pad", rng.between(1010, 1024))
  compare_source(random_routines(seed, :wild).join("").replace("f0:;", "f0:; {blocks}"))
}

test "the plain version agrees on lists of functions, good and bad" (seed: u64) {
  pieces: List<Text> = [
    "\n1",
    "\r\n0x2",
    "\n",
    "\r",
    " ",
    " ",
    "\t",
    "#",
    "a",
    "~",
    "é",
    "\u{7f}",
    "\u{202e}",
    "\u{feff}",
  ]
  var rng = random.new(seed), text = copy "0 ".bytes
  for _ in 0..rng.below(12) { text.extend(pieces[rng.below(pieces.size)]) }
  if rng.below(4) == 0 { text[rng.below(text.size)] = u8(rng.below(256)) }

  compare_list(text)
}

test "the plain version agrees on lines of targets, good and bad" (seed: u64) {
  var rng = random.new(seed)
  starts: List<Text> = ["0", "1", "2", "3", "20", "1 ", "0x2\t", "2 a"]
  pieces: List<Text> = [" 5", " 0Xa", "\t1f", " ", "-", "-7", "-0xfffff", "0", "g", ">", "#"]
  for _ in 0..20 {
    var text = ""
    for _ in 0..rng.between(1, 2) {
      text.add(starts[rng.below(starts.size)] + if rng.below(5) > 0 { "->" } else { "" })
      for _ in 0..rng.below(5) { text.add(pieces[rng.below(pieces.size)]) }
      text.push('\n')
    }

    compare_list(text)
  }
}

fn compare_list(text: [u8]) {
  firmware = assemble("ret; jr r1; callr sp; word 0x52000001;" + "ret;".repeat(28))
  image = firmware.image()
  expected = plain_list.parse(text, firmware.words) catch bad {
    expect function_list.parse(text, image) fails BadLine { number, problem }
      and (number, problem) == (bad.number, bad.problem)
    return
  }

  expect function_list.parse(text, image) == expected
}
