import random
import ./comparison { compare_source }
import ./whole { report_of, report_with_list }

test "each target comes once and in order, and one stands for all outside the image" (seed: u64) {
  var rng = random.new(seed)
  given = List.filled_by(rng.below(12), _ => {
    first = rng.below(24)
    TargetRange { at: rng.below(3), first, last: first + rng.below(3) * rng.below(5) }
  })

  targets = Targets(given, 20)
  for at in 0..4 {
    var expected = Set<Int>(), found = List<Int>()
    for range in given.filter(other => other.at == at) {
      for address in range.first..=range.last { expected.add(min(address, 20)) }
    }

    each_address(targets.of(at), address => found.push(address))
    expect found == expected.keys().sorted()
  }
}

// The plain version has to agree about the whole report.
fn first_signature(source: Str) -> Text {
  compare_source(source)
  report_of(source).cut_text("\n0x").0
}

test "a target of a jr is more of the same routine, even if it's that routine's entry" {
  text = first_signature("f: jr r0 -> f .a .b; .a: out r1, 1; ret; .b: li r2, 0; ret")
  expect text.starts_with("0x00000 f(r0, r1)\n") and not text.contains("warning")
  expect text.contains("destroys   r2            set at 0x00003\n  exits      at 0x00002 0x00004, ")
}

test "a jr is among the exits, once, only if a tail call returns" {
  others = ".own: ret; a: ret; b: ret; stop: halt"
  expect first_signature("f: jr r0 -> a b stop; {others}").contains("exits      at 0x00000, ")
  expect first_signature("f: jr r0 -> .own stop; {others}").contains("exits      at 0x00001, ")
  expect first_signature("f: jr r0 -> stop {each("", "f")}; {others}").contains("exits      never")
}

test "what follows a call isn't code if the callee's jr can't lead to a return" {
  expect first_signature("f: call g; out r1, 1; ret; g: jr r0 -> g .stop; .stop: halt")
    .starts_with("0x00000 f(r0)\n")
}

test "a jr's target outside the image is unknown code, and the others still count" {
  text = first_signature("f: jr r0 -> .own 0x999 0xfffff; .own: out r1, 1; ret")
  expect text.starts_with("0x00000 f(r0, r1)\n") and not text.contains("preserves")
  expect text.contains("at 0x00000 0x00002, ") and text.contains("0x00000 calls unknown code")
}

test "a callr takes what any target takes, and keeps what all the returning ones keep" {
  text = first_signature("""
    f: callr r0 -> .a .b .stop; ret
    .a: out r1, 1; li r4, 0; ret; .b: li r5, 0; ret; .stop: out r2, 1; li r6, 0; halt
    """)
  expect text.starts_with("0x00000 f(r0, r1, r2)\n") and text.contains("preserves  r0-r3 r6-r14 ")
}

test "each target of a callr is a routine, but only if the callr is reached" {
  text = report_of("f: callr r0 -> .a .b; callr r0 -> .c; .a: halt; .b: li r0, 0; .c: halt")
  expect text.lines().filter(line => line.starts_with("0x"))
    == ["0x00000 f(r0)", "0x00002 sub_00002()", "0x00003 sub_00003()"]
}

const uneven_targets = "keeps: ret; pops: addi sp, sp, 1; ret"

test "targets that leave sp differently make it unknown at the next instruction, whatever that is" {
  next = each("ret", "jmp .out; .out: ret", "bne r1, r1, f; ret", "jmp f", "jmp keeps", "g: ret")
  expect first_signature("f: callr r0 -> keeps pops; {next}; {uneven_targets}")
    .contains("may take more: 0x00001 is where sp becomes unknown\n")
}

test "that costs no argument if the routine then only halts or spins, as with direct calls" {
  next = each("halt", ".spin: jmp .spin", "jmp .stop; .stop: halt")
  text = first_signature(
    "f: mov r5, r3; blt r0, r1, .out; callr r0 -> keeps pops; {next}; .out: ret; {uneven_targets}"
  )
  expect text.starts_with("0x00000 f(r0, r1, r3)\n") and not text.contains("warning")
}
