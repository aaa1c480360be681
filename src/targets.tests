import random
import /tools/assemble/assembler { assemble }
import ./comparison { checked_report, compare_source, first_signature }
import ./function_list { Listing }
import ./random_programs { Style, routines_with_constants, routines_with_targets }
import ./unresolved { unresolved_lines }
import ./whole { flows_of, headings_in, list_of, report_of, report_with_list, signatures_of }

test "each target comes once and in order, and one stands for all outside the image" (seed: u64) {
  var rng = random.new(seed)
  given = List.filled_by(rng.below(12), _ => {
    first = rng.below(24)
    TargetRange { at: rng.below(3), first, last: first + rng.below(3) * rng.below(5) }
  })

  targets = Targets(given, 20)
  for at in 0..4 {
    var expected = Set<Int>(), found = List<Int>()
    for range in given.filter(other => other.at == at) {
      for address in range.first..=range.last { expected.add(min(address, 20)) }
    }

    each_address(targets.of(at), address => found.push(address))
    expect found == expected.keys().sorted()
  }
}

test "a target of a jr is more of the same routine, even if it's that routine's entry" {
  text = first_signature("f: jr r0 -> f .a .b; .a: out r1, 1; ret; .b: li r2, 0; ret")
  expect text.starts_with("0x00000 f(r0, r1)\n") and not text.contains("warning")
  expect text.contains("destroys   r2            set at 0x00003\n  exits      at 0x00002 0x00004, ")
}

test "a jr is among the exits, once, only if a tail call returns" {
  others = ".own: ret; a: ret; b: ret; stop: halt"
  expect first_signature("f: jr r0 -> a b stop; {others}").contains("exits      at 0x00000, ")
  expect first_signature("f: jr r0 -> .own stop; {others}").contains("exits      at 0x00001, ")
  expect first_signature("f: jr r0 -> stop {each("", "f")}; {others}").contains("exits      never")
}

test "what follows a call isn't code if the callee's jr can't lead to a return" {
  expect first_signature("f: call g; out r1, 1; ret; g: jr r0 -> g .stop; .stop: halt")
    .starts_with("0x00000 f(r0)\n")
}

test "a jr's target outside the image is unknown code, and the others still count" {
  text = first_signature("f: jr r0 -> .own 0x999 0xfffff; .own: out r1, 1; ret")
  expect text.starts_with("0x00000 f(r0, r1)\n") and not text.contains("preserves")
  expect text.contains("at 0x00000 0x00002, ") and text.contains("0x00000 calls unknown code")
}

// If each had a block of its own, the blocks would be walked in another order.
test "several targets outside the image count as one, even for the supporting addresses" {
  compare_source("""
    f: beq r0, r2, .late; jmp .far; .late: lui sp, 0; call g; halt
    .far: callr r1 -> 0x997 0x998 0x999; jr r2
    g: jr r0
    """)
}

test "a callr takes what any target takes, and keeps what all the returning ones keep" {
  text = first_signature("""
    f: callr r0 -> .a .b .stop; ret
    .a: out r1, 1; li r4, 0; ret; .b: li r5, 0; ret; .stop: out r2, 1; li r6, 0; halt
    """)
  expect text.starts_with("0x00000 f(r0, r1, r2)\n") and text.contains("preserves  r0-r3 r6-r14 ")
}

test "each target of a callr is a routine, but only if the callr is reached" {
  text = report_of("f: callr r0 -> .a .b; callr r0 -> .c; .a: halt; .b: li r0, 0; .c: halt")
  expect headings_in(text) == ["0x00000 f(r0)", "0x00002 sub_00002()", "0x00003 sub_00003()"]
}

test "a call that follows a callr isn't code if none of the targets returns" {
  expect first_signature("f: callr r0 -> a b; call .data; .data: ret; a: halt; b: halt")
    .contains("exits      never")
}

const uneven_targets = "keeps: ret; pops: addi sp, sp, 1; ret"

test "targets that leave sp differently make it unknown at the next instruction, whatever that is" {
  next = each("ret", "jmp .out; .out: ret", "bne r1, r1, f; ret", "jmp f", "jmp keeps", "g: ret")
  expect first_signature("f: callr r0 -> keeps pops; {next}; {uneven_targets}")
    .contains("may take more: 0x00001 is where sp becomes unknown\n")
}

test "targets that leave sp differently cost no argument if only a halt or a spin follows" {
  next = each("halt", ".spin: jmp .spin", "jmp .stop; .stop: halt")
  text = first_signature(
    "f: mov r5, r3; blt r0, r1, .out; callr r0 -> keeps pops; {next}; .out: ret; {uneven_targets}"
  )
  expect text.starts_with("0x00000 f(r0, r1, r3)\n") and not text.contains("warning")
}

test "the note cites the lowest instruction with targets, through calls, tail calls and cycles" {
  source = """
    unused: jr r0 -> leaf
    a: blt r0, r1, leaf; callr r0 -> b; ret
    b: callr r0 -> leaf; jmp a
    c: call b; ret
    leaf: ret
    cut_short: call stop; call a
    stop: halt
    """
  cited = checked_report(source)
    .split_text("\n0x")
    .map(text => "{text.cut_text("rests on the targets given for ").1 else ""}")
  expect cited == ["0x00000\n", "0x00002\n", "0x00002\n", "0x00002\n", "", "", ""]
}

test "targets for an instruction that no routine reaches change nothing" {
  source = "li r0, 0; ret; {each("jr", "callr")} r0; ret"
  expect report_with_list(source, "0\n2 -> 0-fffff") == report_with_list(source, "0")
}

test "a whole report: a callr of two modes, of which one isn't listed" {
  source = """
    li r1, 1; li r2, 2; in r5, 0; call 6; out r3, 1; halt
    push r4; callr r5; pop r4; ret
    addi r3, r1, 1; li r4, 0; ret
    add r3, r1, r2; li r6, 0; ret
    """
  expect report_with_list(source, "0 main\n6 run\na gray\n7 -> d 0xa  # the two modes\n") == """
    0x00000 main()
      exits      never
      note       rests on the targets given for 0x00007

    0x00006 run(r1, r2, r5) -> r3
      takes      r1            passed to 0x0000a at 0x00007
      takes      r2            passed to 0x0000d at 0x00007
      takes      r5            used at 0x00007
      returns    r3            set at 0x00007, used after the call at 0x00003
      preserves  r0-r2 r5 r7-r14  unchanged at every exit
      preserves  r4            saved at 0x00006, restored at 0x00008
      destroys   r6            set at 0x00007
      exits      at 0x00009, with sp unchanged
      note       rests on the targets given for 0x00007

    0x0000a gray(r1) -> r3
      takes      r1            used at 0x0000a
      returns    r3            set at 0x0000a, used after the call at 0x00007
      preserves  r0-r2 r5-r14  unchanged at every exit
      destroys   r4            set at 0x0000b
      exits      at 0x0000c, with sp unchanged

    0x0000d sub_0000d(r1, r2) -> r3
      takes      r1 r2         used at 0x0000d
      returns    r3            set at 0x0000d, used after the call at 0x00007
      preserves  r0-r2 r4 r5 r7-r14  unchanged at every exit
      destroys   r6            set at 0x0000e
      exits      at 0x0000f, with sp unchanged
      note       it's called, but isn't in the list

    """
}

test "a whole report: a jump table, given in two lines that overlap" {
  source = """
    push r4; li r4, 4; add r4, r4, r0; jr r4
    jmp 7; jmp 9; jmp 11; out r1, 1; jmp 11; ld r2, [sp+1]; out r2, 2; pop r4; ret
    """
  expect report_with_list(source, "3 -> 5-6\n0 command\n3 -> 4-5\n") == """
    0x00000 command(r0, r1, [sp+0])
      takes      r0            used at 0x00002
      takes      r1            used at 0x00007
      takes      [sp+0]        used at 0x0000a
      preserves  r0 r1 r3 r5-r14 [sp+0]  unchanged at every exit
      preserves  r4            saved at 0x00000, restored at 0x0000b
      destroys   r2            set at 0x00009
      exits      at 0x0000c, with sp unchanged
      note       no caller was found, so what it destroys may be a result
      note       rests on the targets given for 0x00003

    """
}

test "a whole report: a jr that makes tail calls" {
  source = """
    in r0, 0; in r1, 1; in r3, 1; call 6; out r2, 1; halt
    jr r0
    addi r2, r1, 1; ret
    in r4, 0; callr r4; ret
    add r2, r1, r3; ret
    """
  expect report_with_list(source, "0 main\n6 pick\n7 lamp\n9 motor\nc step\na -> c\n6 -> 7 9\n")
    == """
      0x00000 main()
        exits      never
        note       rests on the targets given for 0x00006

      0x00006 pick(r0, r1, r3) -> r2
        takes      r0            used at 0x00006
        takes      r1            passed to 0x00007 at 0x00006
        takes      r3            passed to 0x00009 at 0x00006
        returns    r2            set at 0x00006, used after the call at 0x00003
        preserves  r0 r1 r3 r5-r14  unchanged at every exit
        destroys   r4            set at 0x00006
        exits      at 0x00006, with sp unchanged
        note       rests on the targets given for 0x00006

      0x00007 lamp(r1) -> r2
        takes      r1            used at 0x00007
        returns    r2            set at 0x00007, used after the call at 0x00006
        preserves  r0 r1 r3-r14  unchanged at every exit
        exits      at 0x00008, with sp unchanged

      0x00009 motor(r1, r3) -> r2
        takes      r1 r3         passed to 0x0000c at 0x0000a
        returns    r2            set at 0x0000a, used after the call at 0x00006
        preserves  r0 r1 r3 r5-r14  unchanged at every exit
        destroys   r4            set at 0x00009
        exits      at 0x0000b, with sp unchanged
        note       rests on the targets given for 0x0000a

      0x0000c step(r1, r3) -> r2
        takes      r1 r3         used at 0x0000c
        returns    r2            set at 0x0000c, used after the call at 0x0000a
        preserves  r0 r1 r3-r14  unchanged at every exit
        exits      at 0x0000d, with sp unchanged

      """
}

test "a whole report: targets that never return" {
  source = "callr r0; ret; callr r0; out r7, 1; ret; ret; li r4, 0; out r1, 1; halt"
  expect report_with_list(source, "0 check\n2 fail\n5 ok\n6 stop\n0 -> 5 6\n2 -> 6\n") == """
    0x00000 check(r0, r1)
      takes      r0            used at 0x00000
      takes      r1            passed to 0x00006 at 0x00000
      preserves  r0-r14        unchanged at every exit
      exits      at 0x00001, with sp unchanged
      note       rests on the targets given for 0x00000

    0x00002 fail(r0, r1)
      takes      r0            used at 0x00002
      takes      r1            passed to 0x00006 at 0x00002
      exits      never
      note       rests on the targets given for 0x00002

    0x00005 ok()
      preserves  r0-r14        unchanged at every exit
      exits      at 0x00005, with sp unchanged

    0x00006 stop(r1)
      takes      r1            used at 0x00007
      exits      never

    """
}

test "a whole report: targets that leave sp differently" {
  source = "li r2, 0; push r2; callr r0; ret; ret; pop r1; li r1, 0; ret"
  expect report_with_list(source, "0 uneven\n4 keeps\n5 pops\n2 -> 4 5\n") == """
    0x00000 uneven(r0)
      takes      r0            used at 0x00002
      preserves  r0 r3-r14     unchanged at every exit
      destroys   r1            set at 0x00002
      destroys   r2            set at 0x00000
      exits      at 0x00003, with sp unknown
      warning    may overwrite its caller's stack
      warning    may take more: 0x00003 is where sp becomes unknown
      note       no caller was found, so what it destroys may be a result
      note       rests on the targets given for 0x00002

    0x00004 keeps()
      preserves  r0-r14        unchanged at every exit
      exits      at 0x00004, with sp unchanged

    0x00005 pops()
      preserves  r0 r2-r14     unchanged at every exit
      destroys   r1            set at 0x00006
      exits      at 0x00007, with sp 1 word higher

    """
}

test "a whole report: a target outside the image" {
  source = "callr r0; ret; out r1, 1; li r2, 0; ret"
  expect report_with_list(source, "0 hook\n2 lamp\n0 -> 2 8000\n") == """
    0x00000 hook(r0, r1)
      takes      r0            used at 0x00000
      takes      r1            passed to 0x00002 at 0x00000
      unsure     r0 r1 r3-r14  kept, unless 0x00000 overwrites it
      destroys   r2            set at 0x00000
      exits      at 0x00001, with sp probably unchanged
      warning    may overwrite its caller's stack
      warning    may take more: 0x00000 calls unknown code
      note       no caller was found, so what it destroys may be a result
      note       rests on the targets given for 0x00000

    0x00002 lamp(r1)
      takes      r1            used at 0x00002
      preserves  r0 r1 r3-r14  unchanged at every exit
      destroys   r2            set at 0x00003
      exits      at 0x00004, with sp unchanged

    """
}

// `low` is in a cycle with `f`, so `high` is found to take r1 first.
test "the lowest target that takes a place is named, though that's found last" {
  text = first_signature("""
    f: {each("jr", "callr")} r0 -> idle low high; ret
    idle: ret
    low: li r0, 0; call f; ret
    high: out r1, 1; ret
    """)
  expect text.contains("takes      r1            passed to 0x00003 at 0x00000\n")
}

test "the lowest target is named, though it's only handed a place on a loop's second pass" {
  text = first_signature("""
    f: callr r0 -> low high; mov r2, r1; jmp f
    low: out r2, 1; ret
    high: out r1, 1; ret
    """)
  expect text.contains("takes      r1 r2         passed to 0x00003 at 0x00000\n")
}

test "the lowest target that may take a save is named" {
  text = first_signature("""
    f: push r4; li r5, 0; .top: callr r1 -> low high; mov r5, r4; blt r1, r2, .top; pop r4; ret
    low: mov r6, r5; push r6; out sp, 1; ld r0, [r2+0]; pop r6; ret
    high: mov r6, r4; push r6; out sp, 1; ld r0, [r2+0]; pop r6; ret
    """)
  expect text.contains("may take   r4            passed to 0x00007 at 0x00002\n")
}

test "a routine that the callr falls into isn't one of its targets" {
  expect first_signature("f: callr r0 -> a b; next: out r1, 1; ret; a: ret; b: out r1, 1; ret")
    .contains("takes      r1            passed to 0x00004 at 0x00000\n")
}

// Replaces each instruction that has targets by a use of r6, and branches to direct jumps or calls.
// They go from the lowest target up, since even direct calls can give other answers in another
// order, if they're in a cycle that loses sp.
fn made_direct(source: Str) -> Text {
  list = assemble(source).function_list
  var direct = "", lines = list.lines().filter(line => line.contains("->")).reversed()
  for number, part in source.split(';').list() {
    (instruction, given) = part.cut_text("->")
    line = if given is none { "" } else { lines.pop() else panic("each arrow has a line") }
    addresses = (line.cut('>').1 else "").words().list()
    if addresses.is_empty() {
      direct.add("{part};")
      continue
    }

    labels = (given else "").words().list()
    var targets = List.filled_by(labels.size, index => (addresses[index], labels[index])).sorted()
    targets.dedup_by(((address, _)) => address)
    names = targets.map(((_, label)) => label)
    direct.add("out r6, 1;")
    for index, name in names {
      other = ".other{number}_{index}"
      if index + 1 < names.size { direct.add("blt r6, sp, {other};") }
      direct.add(
        if instruction.contains("jr") { "jmp {name}" } else { "call {name}; jmp .met{number}" }
      )
      direct.add("; {other}:;")
    }

    direct.add(".met{number}: bne r6, r6, .met{number};")
  }

  direct
}

// What the signatures say of each place and of sp, without their addresses.
fn findings(source: Str) -> List<Text> {
  var lines = List<Text>()
  for id, found in signatures_of(source) {
    for place in list_of(found.arguments.places) { lines.push("{id} takes {place.name()}") }
    for place in list_of(found.results()) { lines.push("{id} returns {place.name()}") }
    for row in found.fates.list.filter(other => other.evidence.is_preserved()) {
      for place in list_of(row.places) { lines.push("{id} preserves {place.name()}") }
    }

    if found.exit is some(exit) { lines.push("{id} moves sp {exit.stack_change}") }
  }

  lines.sorted()
}

test "targets give what a choice among direct jumps or calls does" (seed: u64) {
  source = routines_with_targets(seed, each(Style.all))
  expect findings(source) == findings(made_direct(source))
}

// The report, and what --unresolved prints.
fn outputs(source: Str, list: Str) -> (Text, Text) {
  image = assemble(source).image()
  Listing { entries, ranges } = function_list.parse(list, image)
  (report_with_list(source, list), unresolved_lines(flows_of(image, ranges), entries).utf8_lossy())
}

test "no output depends on how lines and targets are ordered, split or repeated" (seed: u64) {
  style = each(Style.all)
  source = each(routines_with_targets(seed, style), routines_with_constants(seed, style))
  list = assemble(source).function_list
  var rng = random.new(seed), lines = List<Text>()
  for line in list.lines() {
    (at, some(given)) = line.cut_text("->") else {
      lines.push(line)
      continue
    }

    var words = given.words().list()
    rng.shuffle(edit words)
    split = rng.between(0, words.size)
    lines.push("{at} -> {words[..split].join(" ")}")
    lines.push("{at} -> {words[rng.between(0, split)..].join(" ")}")
  }

  rng.shuffle(edit lines)
  expect outputs(source, lines.join("\n")) == outputs(source, list)
}

test "the unresolved lines have each instruction that's warned of, and can be appended" (
  seed: u64,
) {
  source = each(
    routines_with_targets(seed, each(Style.all)).replace(" 0x9999", ""),
    routines_with_constants(seed, each(Style.disciplined, Style.sloppy)),
  ) + "halt"
  var rng = random.new(seed), list = ""
  for line in assemble(source).function_list.lines() {
    if rng.below(4) > 0 { list.add("{line}\n") }
  }

  (report, left) = outputs(source, list)
  expect outputs(source, list + left) == (report, left)
  expect left.lines().is_sorted() and left.is_empty() != report.contains("unknown code")
  for line in report.lines().filter(other => other.ends_with("unknown code")) {
    expect left.contains("{line.words().list()[4]} ->  # ")
  }
}
