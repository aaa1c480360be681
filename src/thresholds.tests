// The program changes how it works at certain sizes, which small random programs seldom reach.
// These tests go to both sides of each, and compare whole reports with the plain version's. The
// limits on blocks are in entries.tests, and those on forecasts in effects.tests.
import random
import /tools/assemble/assembler { assemble }
import ./comparison { compare, compare_source }
import ./flow { stretch_words }
import ./function_list { Entry }
import ./processor { rom_words }
import ./random_programs { routines_near_edges, slot_edges }
import ./whole { report_of }

test "the plain version agrees on slots on both sides of each edge" (seed: u64) {
  var rng = random.new(seed)
  for _ in 0..8 { compare_source(routines_near_edges(edit rng)) }
}

test "the plain version agrees on a save, an argument and a result in each slot near an edge" {
  slot = each(slot_edges) + each(-2..=1)
  top = each(-50, -25, -24, 0)
  compare_source("""
    saver: addi sp, sp, -50; st r4, [sp+{50 + slot}]; call leaf; ld r4, [sp+{50 + slot}]
    addi sp, sp, 50; ret
    caller: addi sp, sp, {top}; call leaf; st r4, [sp+{slot}]; call callee; addi sp, sp, 50
    ld r0, [sp+{slot}]; out r0, 1; halt
    callee: ld r0, [sp+{slot}]; out r0, 1; addi sp, sp, -50; st r1, [sp+{50 + slot}]; ret
    leaf: li r4, 0; ret
    """)
}

test "the plain version agrees on a pointer near the last named slot, in a callee that halts" {
  (top, start) = (each(-2, 0, 1, 2), each(0, 1, 44, 45, 46))
  compare_source("""
    f: addi sp, sp, {top}; st r4, [sp+{start + 1}]; call check; ret
    check: blt r6, r7, .ok; addi r0, sp, {start}; add r0, r0, r6; ld r0, [r0+0]; halt; .ok: ret
    """)
}

test "a result is lost below sp, in a slot that only callees touch" {
  depth = each(23, 24, 25, 60)
  compare_source("""
    f: addi sp, sp, -{depth}; call write; addi sp, sp, 1; addi sp, sp, -1; call read; halt
    write: st r0, [sp+0]; ret
    read: ld r0, [sp+0]; out r0, 1; ret
    """)
}

test "the plain version agrees on sp as far from the entry as is followed, and one word further" {
  (step, extra) = each((16384, 0), (16384, 1), (-16384, 0), (-16384, -1))
  levels = List.filled_by(14, level => "f{level}: call f{level + 1}; call f{level + 1}; ret\n")
  source = """
    f: call f0; addi r0, sp, {extra}; addi sp, sp, {extra}; ret
    {levels.join("")}f14: addi sp, sp, {step}; ret
    """
  compare_source(source)
  expect report_of(source).cut_text("\n\n").0.contains("with sp unknown") == (extra != 0)
}

// Each copy's last call is of one of two leaves, so only the last number of a memo's key differs.
test "the plain version agrees on alike routines, near the limits on copies and on calls" {
  (copies, calls) = (each(7, 8, 9), each(1, 5, 6, 7))
  var source = ""
  for number in 0..copies {
    source.add("a{number}: li r4, 0; ret; b{number}: out r5, 1; ret\n")
    last = if number % 2 == 0 { "a" } else { "b" }
    source.add("f{number}: {"call a0;".repeat(calls - 1)} call {last}{number}; ret\n")
  }

  compare_source(source)
}

test "the plain version agrees on routines with equal hashes, in one batch or in two" {
  start = "out r0, 1;".repeat(each(13, 14, 15, 16))
  first_unlike = each(8, 512)
  var source = ""
  for number in 0..first_unlike + 8 {
    source.add("f{number}: {start} li r{if number < first_unlike { 4 } else { 5 }}, 0; ret\n")
  }

  compare_source(source)
}

test "the plain version agrees on about as many routines as fill a piece or a batch" {
  count = each(256, 512) + each(-1, 0, 1)
  var source = "f0: ret\n"
  for number in 1..count {
    source.add("f{number}:\nalias{number}: li r{number % 13}, 0; call f{number - 1}; ret\n")
  }

  compare_source(source)
}

// Only the last call is in the cycle, and it has the bit of an earlier one once there are 33.
test "the plain version agrees on a cycle through a call that may share a bit" {
  calls = "call leaf;".repeat(each(0, 30, 31, 32, 33, 64))
  f = "f: blt r0, r1, .out; {calls} call g; .out: ret\n"
  g = "g: call f; mov r4, r5; out r6, 1; ret\n"
  compare_source(each(f + g, g + f) + "leaf: ret")
}

test "the plain version agrees near each limit on targets: a key, a bit each or whole frames" {
  (opcode, count) = (each("jr", "callr"), each(6, 7, 32, 33, 510, 512, 1024))
  names = List.filled_by(count, number => "t{number}")
  var source = ""
  for number in 0..if count < 100 { 9 } else { 1 } {
    source.add("f{number}: blt r0, r1, .out{number}; {opcode} r0 -> {names.join(" ")}\n")
    source.add(".out{number}: ret\n")
  }

  for name in names[..count - 1] { source.add("{name}: li r2, 0; ret\n") }
  compare_source(source + "{names[count - 1]}: call f0; mov r4, r5; out r6, 1; ret")
}

test "the plain version agrees on a routine that's only called from a stretch's edge" {
  at = stretch_words + each(-1, 0)
  image = List.filled(at, u32(0)) + assemble("call {at + 2}; ret; li r4, 0; ret").words
  compare(image, [Entry { address: at, name: "f" }])
}

test "the plain version agrees on an li that's only bypassed from a stretch's edge" {
  at = stretch_words + each(-1, 0)
  start = assemble("li r5, 2; callr r5; ret").words
  image = start + List.filled(at - 3, u32(0)) + assemble("jmp 1").words
  compare(image, [Entry { address: 0, name: "f" }, Entry { address: at, name: "g" }])
}

test "the plain version agrees on code that runs off the end of the ROM or the image" {
  set_time_limit(120s)
  is_full = each(true, false)
  var image = List.filled(rom_words - Int(not is_full), u32(0))

  // Address 0 returns only by way of a jump backward, so that's found late.
  words = assemble("jmp 2; ret; jmp 1; call {image.size - 1}; out r5, 1; ret; li r5, 0").words
  for at in 0..6 { image[at] = words[at] }
  image[image.size - 1] = words[6]
  compare(image, [Entry { address: 3, name: "f" }])
}

test "the plain version agrees on a routine with more calls and words than fit in 16 bits" {
  set_time_limit(120s)
  compare_source("f: {"call a;".repeat(1 << 16)} call b; out r5, 1; ret; a: ret; b: li r5, 0; ret")
}
