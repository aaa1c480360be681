import random
import ./comparison { checked_report, compare_source }
import ./whole { bare_headings_in, report_of }

test "a list of arguments that's indexed from a frame pointer is found, with what's pushed for it" {
  source = """
    main: call get; call show; halt
    get: in r2, 1; in r3, 1; ret
    show: push r3; push r2; li r1, 1; call pick; out r0, 1; pop r1; pop r1
    li r1, 0; li r2, 0; li r3, 0; ret
    pick: push r7; mov r7, sp; add r0, r7, r1; ld r0, [r0+1]; pop r7; ret
    """
  expect report_of(source) == """
    0x00000 main()
      exits      never

    0x00003 get() -> r2, r3
      returns    r2            set at 0x00003, used after the call at 0x00000
      returns    r3            set at 0x00004, used after the call at 0x00000
      preserves  r0 r1 r4-r14  unchanged at every exit
      exits      at 0x00005, with sp unchanged

    0x00006 show(r2, r3)
      takes      r2 r3         on the stack, where a pointer may read it at 0x00009
      preserves  r4-r14        unchanged at every exit
      destroys   r0            set at 0x00009
      destroys   r1            set at 0x0000d
      destroys   r2            set at 0x0000e
      destroys   r3            set at 0x0000f
      exits      at 0x00010, with sp unchanged

    0x00011 pick(r1, [sp+0]) -> r0
      takes      r1            used at 0x00013
      takes      [sp+0]        on the stack, where a pointer may read it at 0x00014
      returns    r0            set at 0x00014, used after the call at 0x00009
      preserves  r1-r6 r8-r14 [sp+0]  unchanged at every exit
      preserves  r7            saved at 0x00011, restored at 0x00015
      exits      at 0x00016, with sp unchanged
      warning    may take more: 0x00014 may read its caller's stack through a pointer

    """
}

test "a store that's indexed from a frame pointer may overwrite a caller's save" {
  source = """
    run: push r4; call poke; pop r4; ret
    poke: push r7; mov r7, sp; add r0, r7, r1; st r2, [r0+1]; pop r7; ret
    """
  expect report_of(source) == """
    0x00000 run(r1, r2)
      takes      r1 r2         passed to 0x00004 at 0x00001
      preserves  r1-r3 r5 r6 r8-r14  unchanged at every exit
      unsure     r4 r7         kept, unless 0x00001 overwrites it
      destroys   r0            set at 0x00001
      exits      at 0x00003, with sp unchanged
      note       no caller was found, so what it destroys may be a result

    0x00004 poke(r1, r2)
      takes      r1            used at 0x00006
      takes      r2            used at 0x00007
      preserves  r1-r6 r8-r14  unchanged at every exit
      unsure     r7            kept, unless 0x00007 overwrites it
      destroys   r0            set at 0x00006
      exits      at 0x00009, with sp unchanged
      warning    may overwrite its caller's stack

    """
}

test "an offset that stays in the frame is that of a local array" {
  source = """
    local: in r0, 1; push r0; push r0; add r0, sp, r1; ld r0, [r0+1]; out r0, 1; pop r2; pop r2; ret
    """
  expect report_of(source) == """
    0x00000 local(r1)
      takes      r1            used at 0x00003
      preserves  r1 r3-r14     unchanged at every exit
      destroys   r0            set at 0x00004
      destroys   r2            set at 0x00007
      exits      at 0x00008, with sp unchanged
      note       no caller was found, so what it destroys may be a result

    """
}

// `g` has `depth` words of its own, and reaches the stack at its sp + early + an index + late.
fn indexing(seed: u64, depth: Int, early: Int, late: Int) -> Text {
  var rng = random.new(seed)
  adding = ["add r0, r7, r1", "add r0, r1, r7", "sub r0, r7, r1"][rng.below(3)]
  (between, base) = [
    ("", "r0"),
    ("li r1, 0; out r3, 1", "r0"),
    ("ld r3, [r6+9]; st r3, [r6+9]", "r0"),
    ("push r3; pop r3", "r0"),
    (".again:", "r0"),
    ("listed:", "r0"),
    ("{["mov r3, r0", "addi r3, r0, 0", "or r3, r0, r0"][rng.below(3)]}; li r0, 0", "r3"),
  ][rng.below(7)]
  access = ["ld r2, [{base}+{late}]; out r2, 1", "st r2, [{base}+{late}]"][rng.below(2)]
  after = if between == ".again:" { "li r0, 0; blt r2, r6, .again" } else { "" }
  """
    top: push r5; call get; call f; pop r5; ret
    get: in r8, 1; in r9, 1; ret
    f: push r4; push r8; push r9; call g; addi sp, sp, 2; pop r4; ret
    g: addi sp, sp, {-depth}; addi r7, sp, {early}; {adding}; {between}; {access}; {after}
    addi sp, sp, {depth}; ret
    """
}

test "an offset that comes after the index counts as if it came first, in the caller's stack" (
  seed: u64,
) {
  var rng = random.new(~seed)
  for _ in 0..10 {
    depth = [0, 1, 3, 60][rng.below(4)]
    early = [0, depth, depth + 4][rng.below(3)]
    start = [-3, -1, 0, 1, 2, 3, 45, 46][rng.below(8)]
    late = depth + start - early
    source = indexing(seed, depth, early, late)
    expect report_of(source)
      == report_of(indexing(seed, depth, if start >= 0 { early + late } else { early }, 0))
    compare_source(source)
  }
}

fn heading_with(reading: Str) -> Text {
  source = "f: addi r0, sp, 1; add r0, r0, r1; {reading}; li r0, 0; ret; .g: ret"
  bare_headings_in(checked_report(source))[0]
}

test "the highest offset counts, and any other use of the sum counts as an offset of 0" {
  expect heading_with("ld r2, [r0-1]") == "f(r1, [sp+0])"
  expect heading_with("ld r2, [r0+1]; ld r2, [r0-1]") == "f(r1, [sp+0], [sp+1], [sp+2])"
  other = each("out r0, 1", "st r0, [r1+0]", "add r2, r1, r0", "addi r2, r0, 1", "call .g")
  expect heading_with("ld r2, [r0-1]; {other}") == "f(r1, [sp+0], [sp+1])"
}

test "an offset doesn't count once the sum has been overwritten" {
  overwriting = each("li r0, 64", "ld r0, [r0+0]", "mov r0, r1", "in r0, 1", "xor r0, r0, r0")
  expect heading_with("{overwriting}; ld r2, [r0+5]") == "f(r1, [sp+0], [sp+1])"
}
