import /tools/assemble/assembler { assemble, image_of }
import ./comparison { first_signature }
import ./random_programs { Style, routines_with_constants }
import ./whole { report_of, report_with_list }

fn pairs_in(words: [u32]) -> List<(Int, Int)> {
  find_loaded(image_of(words)).map(range => (range.at, range.first))
}

test "an li just before a jr or a callr of its register gives the target" {
  (opcode, register) = (each("jr", "callr"), each("r0", "r5", "sp"))
  source = "li {register}, 3; {opcode} {register}; li {register}, 0; {opcode} {register}"
  expect pairs_in(assemble(source).words) == [(1, 3), (3, 0)]
}

test "an address gives no target if it's outside the image, or isn't from an li just before" {
  making = each(
    "li r4, 0",
    "lui r5, 0",
    "addi r5, r5, 0",
    "in r5, 0",
    "li r5, 0; out r1, 1",
    "word 0x11510000",  // an li with a stray bit
    "li r5, 3",
    "li r5, -1",
    "",
  )
  expect pairs_in(assemble("{making}; {each("jr", "callr")} r5; ret").words).is_empty()
}

test "an li gives no target to a word that only has the opcode of a jr or a callr" {
  expect pairs_in(assemble("li r5, 0; word {each("0x52500001", "0x53510000")}").words).is_empty()
}

test "in a full ROM, negative constants wrap around, and so does the word before address 0" {
  start = assemble("jr r1; li r2, -1; callr r2; li r3, -32768; jr r3").words
  image = start + List.filled(rom_words - 6, u32(0)) + assemble("li r1, 32767").words
  expect pairs_in(image) == [(0, 0x7fff), (2, 0xf_ffff), (4, 0xf_8000)]
  expect pairs_in(image[..rom_words - 1]) == [(4, 0xf_8000)]
}

test "a loaded constant is followed, with no warning and no note" {
  text = first_signature("f: li r5, 3; {each("jr", "callr")} r5; ret; g: out r1, 1; ret")
  expect text.starts_with("0x00000 f(r1)\n") and text.contains("preserves  r0-r4 r6-r14 ")
  expect not text.contains("warning") and not text.contains("rests on")
}

test "given targets alone count, even if the constant isn't among them" {
  text = first_signature("f: li r5, 3; callr r5 -> h; ret; g: out r1, 1; ret; h: out r2, 1; ret")
  expect text.starts_with("0x00000 f(r2)\n") and text.ends_with("given for 0x00001\n")
}

// `f` loads the address of `.clean`, but the other way in has that of `.dirty`.
fn with_way_in(opcode: Str, way_in: Str) -> Text {
  """
    f: li r5, 3; .use: {opcode} r5; ret
    .clean: ret
    .dirty: out r1, 1; li r4, 0; ret
    {way_in}
    """
}

test "an instruction that can be reached without its li stays unknown" {
  way_in = each(
    "g: li r5, 4; jmp .use",
    "g: li r5, 4; blt r0, r2, .use; ret",
    "g: li r5, 4; call .use; ret",
    "g: li r5, 4; jr r6 -> .use",
    "g: li r5, 4; callr r6 -> .clean .use; ret",
    "g: li r5, 4; li r6, 1; jr r6",
    "g: li r6, 9; jr r6; li r5, 4; jmp .use",
  )
  (opcode, verb) = each(("jr", "jumps to"), ("callr", "calls"))
  source = with_way_in(opcode, way_in)
  text = first_signature(source)
  expect text.contains("may take more") and not text.contains("preserves")
  expect report_of(source).contains("0x00001 {verb} unknown code")
}

test "a jr or a callr stays unknown if it's listed, or its own target goes back to it" {
  source = each(
    "f: li r5, 3; g: callr r5; ret; ret",
    "f: li r5, 2; .use: jr r5; in r5, 0; blt r0, r1, .use; ret",
    "f: li r5, 1; callr r5; ret",
  )
  expect not first_signature(source).contains("preserves")
  expect report_of(source).contains("unknown code")
}

test "a way around an li doesn't count if nothing reaches it" {
  way_in = each(
    "jmp .use",
    "jr r6 -> .use",
    "li r6, 1; jr r6",
    "g: li r6, 10; callr r6; jmp .use; halt",
    "g: jmp .late; li r6, 10; .late: jr r6; jmp .use",
    "g: li r6, 1; jr r6 -> .clean",
  )
  text = first_signature(with_way_in(each("jr", "callr"), way_in))
  expect text.contains("preserves  r0-r4 r6-r14 ") and not text.contains("warning")
}

test "a way around an li counts after a call that may return since its own li is bypassed" {
  text = first_signature(
    with_way_in(
      "callr",
      """
        g: call .check; jmp .use
        .check: blt r0, r1, .late; li r6, 13; .late: callr r6; ret; halt
        """,
    )
  )
  expect text.contains("0x00001 calls unknown code")
}

test "a constant that's found late is a way around an li, though its own jr is bypassed" {
  source = with_way_in(
    "callr",
    """
      g: call .check; li r6, .use; h: jr r6
      .check: blt r0, r1, .late; li r6, .stop; .late: callr r6; ret; .stop: halt
      """,
  )
  expect first_signature(source).contains("0x00001 calls unknown code")
}

test "a jr to its own address is an endless loop" {
  expect first_signature("f: li r5, 1; jr r5") == "0x00000 f()\n  exits      never\n"
}

// `g` is in a cycle with `f`, so `next` is found to take r1 first.
test "a constant is named before a routine that its callr falls into, as a given target is" {
  text = first_signature("""
    f: li r5, 4; callr r5
    next: out r1, 1; ret
    g: blt r0, r2, .out; call f; .out: ret
    """)
  expect text.contains("takes      r0-r2         passed to 0x00004 at 0x00001\n")
}

// A wild program may jump to any address, and so go around an `li` that was meant to be followed.
test "a constant gives just the report that a line of targets does, less the notes" (seed: u64) {
  style = each(Style.disciplined, Style.sloppy)
  given = report_of(routines_with_constants(seed, style, are_given: true))
  expect report_of(routines_with_constants(seed, style)).lines()
    == given.lines().filter(line => not line.contains("rests on"))
}

test "a whole report: a call by way of a constant" {
  source = """
    li r1, 1; call 4; out r3, 1; halt; push r4; li r5, 9
    callr r5; pop r4; ret; addi r3, r1, 1; li r4, 0; ret
    """
  expect report_with_list(source, "0 main\n4 run\n9 gray\n") == """
    0x00000 main()
      exits      never

    0x00004 run(r1) -> r3
      takes      r1            passed to 0x00009 at 0x00006
      returns    r3            set at 0x00006, used after the call at 0x00001
      preserves  r0-r2 r6-r14  unchanged at every exit
      preserves  r4            saved at 0x00004, restored at 0x00007
      destroys   r5            set at 0x00005
      exits      at 0x00008, with sp unchanged

    0x00009 gray(r1) -> r3
      takes      r1            used at 0x00009
      returns    r3            set at 0x00009, used after the call at 0x00006
      preserves  r0-r2 r5-r14  unchanged at every exit
      destroys   r4            set at 0x0000a
      exits      at 0x0000b, with sp unchanged

    """
}

test "a whole report: a jump within the routine, and a line with no targets" {
  source = "push r4; li r4, 4; jr r4; out r7, 1; out r1, 1; pop r4; ret"
  expect report_with_list(source, "0 feed\n0x00002 ->  # jr r4 in feed\n") == """
    0x00000 feed(r1)
      takes      r1            used at 0x00004
      preserves  r0-r3 r5-r14  unchanged at every exit
      preserves  r4            saved at 0x00000, restored at 0x00005
      exits      at 0x00006, with sp unchanged

    """
}

test "a whole report: a tail call, and a call of an unlisted routine that never returns" {
  source = "li r6, 2; jr r6; out r2, 1; ret; li r0, 8; callr r0; out r7, 1; ret; out r1, 1; halt"
  expect report_with_list(source, "0 wrap\n2 lamp\n4 fail\n") == """
    0x00000 wrap(r2)
      takes      r2            passed to 0x00002 at 0x00001
      preserves  r0-r5 r7-r14  unchanged at every exit
      destroys   r6            set at 0x00000
      exits      at 0x00001, with sp unchanged
      note       no caller was found, so what it destroys may be a result

    0x00002 lamp(r2)
      takes      r2            used at 0x00002
      preserves  r0-r14        unchanged at every exit
      exits      at 0x00003, with sp unchanged

    0x00004 fail(r1)
      takes      r1            passed to 0x00008 at 0x00005
      exits      never

    0x00008 sub_00008(r1)
      takes      r1            used at 0x00008
      exits      never
      note       it's called, but isn't in the list

    """
}

test "a whole report: the note comes of given targets that are reached by way of a constant" {
  source = "li r5, 3; callr r5; ret; li r6, 6; callr r6; ret; out r1, 1; ret; out r2, 1; ret"
  expect report_with_list(source, "0 top\n3 hook\n8 patch\n4 -> 8\n") == """
    0x00000 top(r2)
      takes      r2            passed to 0x00003 at 0x00001
      preserves  r0-r4 r7-r14  unchanged at every exit
      destroys   r5            set at 0x00000
      destroys   r6            set at 0x00001
      exits      at 0x00002, with sp unchanged
      note       no caller was found, so what it destroys may be a result
      note       rests on the targets given for 0x00004

    0x00003 hook(r2)
      takes      r2            passed to 0x00008 at 0x00004
      preserves  r0-r5 r7-r14  unchanged at every exit
      destroys   r6            set at 0x00003
      exits      at 0x00005, with sp unchanged
      note       rests on the targets given for 0x00004

    0x00008 patch(r2)
      takes      r2            used at 0x00008
      preserves  r0-r14        unchanged at every exit
      exits      at 0x00009, with sp unchanged

    """
}

test "a whole report: a constant outside the image" {
  source = "li r5, 3; callr r5; ret"
  expect report_with_list(source, "0 far\n") == """
    0x00000 far()
      unsure     r0-r4 r6-r14  kept, unless 0x00001 overwrites it
      destroys   r5            set at 0x00000
      exits      at 0x00002, with sp probably unchanged
      warning    may overwrite its caller's stack
      warning    may take more: 0x00001 calls unknown code
      note       no caller was found, so what it destroys may be a result

    """
}
