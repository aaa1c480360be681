import random
import ./comparison { checked_report, checked_signatures, first_signature }
import ./emulation { expect_no_faults }
import ./places { Place, Places }
import ./random_programs { random_work }
import ./signature { Signature }
import ./splicing { max_nested_calls }
import ./whole { headings_in, report_of }

test "a register that listed code restores through the frame pointer isn't an argument" {
  expect report_of("""
    f: push r11; mov r11, sp; push r4; li r4, 0; out r4, 1
    done: ld r4, [r11-1]; addi sp, sp, 1; pop r11; ret
    """)
    .starts_with("""
      0x00000 f()
        preserves  r0-r3 r5-r10 r12-r14  unchanged at every exit
        preserves  r4            saved at 0x00002, restored at 0x00005
        preserves  r11           saved at 0x00000, restored at 0x00007
        exits      at 0x00004, with sp unchanged

      0x00005 done(r11, [sp+1])
      """)
}

test "a register that a helper saves through the frame pointer isn't an argument" {
  expect report_of("""
    f: addi sp, sp, -1; mov r11, sp; call save; li r4, 0; out r4, 1; pop r4; ret
    save: st r4, [r11+0]; ret
    """)
    .starts_with("""
      0x00000 f()
        preserves  r0-r3 r5-r10 r12-r14  unchanged at every exit
        preserves  r4            saved at 0x00007, restored at 0x00005
      """)
}

test "a helper's own heading lists the register that it saves in its caller's frame" {
  source = """
    f: li r0, 0; push r0; mov r7, sp; call save; li r4, 0; out r4, 1; pop r4; ret
    save: st r4, [r7+0]; ret
    """
  expect report_of(source) == """
    0x00000 f()
      preserves  r1-r3 r5 r6 r8-r14  unchanged at every exit
      preserves  r4            saved at 0x00008, restored at 0x00006
      destroys   r0            set at 0x00000
      destroys   r7            set at 0x00002
      exits      at 0x00007, with sp unchanged
      note       no caller was found, so what it destroys may be a result

    0x00008 save(r4, r7)
      takes      r4 r7         used at 0x00008
      preserves  r0-r14        unchanged at every exit
      exits      at 0x00009, with sp unchanged

    """
}

test "a routine may take a register if a pointer could overwrite a helper's save of it" {
  source = """
    f: li r0, 0; push r0; mov r7, sp; call save; add r0, sp, r1; st r1, [r0+0]; pop r4; ret
    save: st r4, [r7+0]; ret
    """
  expect report_of(source) == """
    0x00000 f(r1)
      takes      r1            used at 0x00004
      may take   r4            stored, perhaps on the stack, at 0x00008
      preserves  r1-r3 r5 r6 r8-r14  unchanged at every exit
      unsure     r4            kept, unless 0x00005 overwrites it
      destroys   r0            set at 0x00004
      destroys   r7            set at 0x00002
      exits      at 0x00007, with sp unchanged
      note       no caller was found, so what it destroys may be a result

    0x00008 save(r4, r7)
      takes      r4 r7         used at 0x00008
      preserves  r0-r14        unchanged at every exit
      exits      at 0x00009, with sp unchanged

    """
}

test "a value that a helper stores or loads for real use is an argument" {
  source = """
    stores: li r1, 0; push r1; mov r7, sp; call put; pop r1; out r1, 1; ret
    put: st r4, [r7+0]; ret
    loads: push r4; mov r7, sp; li r4, 0; call fetch; pop r1; li r1, 0; ret
    fetch: ld r2, [r7+0]; out r2, 1; ret
    """
  expect report_of(source) == """
    0x00000 stores(r4)
      takes      r4            passed to 0x00007 at 0x00003
      preserves  r0 r2-r6 r8-r14  unchanged at every exit
      destroys   r1            set at 0x00004
      destroys   r7            set at 0x00002
      exits      at 0x00006, with sp unchanged
      note       no caller was found, so what it destroys may be a result

    0x00007 put(r4, r7)
      takes      r4 r7         used at 0x00007
      preserves  r0-r14        unchanged at every exit
      exits      at 0x00008, with sp unchanged

    0x00009 loads(r4)
      takes      r4            on the stack, where a pointer may read it at 0x0000c
      preserves  r0 r3 r5 r6 r8-r14  unchanged at every exit
      destroys   r1            set at 0x0000e
      destroys   r2            set at 0x0000c
      destroys   r4            set at 0x0000b
      destroys   r7            set at 0x0000a
      exits      at 0x0000f, with sp unchanged
      note       no caller was found, so what it destroys may be a result

    0x00010 fetch(r7)
      takes      r7            used at 0x00010
      preserves  r0 r1 r3-r14  unchanged at every exit
      destroys   r2            set at 0x00010
      exits      at 0x00012, with sp unchanged

    """
}

fn is_preserved(found: Signature, place: Place) -> Bool {
  found.fates.list.any(row => row.places.has(place) and row.evidence.is_preserved())
}

// `has_helper` is false if `f` both saves r4 and restores it by itself.
type Drawn { source: Text, has_helper: Bool }

// `top` calls `f`, which saves r4 and r11 and restores them. Helpers may do any of that, through
// a pointer to its frame. `use` comes just after r4 is restored, and may name `send` and
// `send_saved`, which both send its value.
fn routines_with_frame_helpers(edit rng: random.Rng, use: Str = "") -> Drawn {
  depth = [1, 2, 30, 100][rng.below(4)]
  save = saving_ways[rng.below(saving_ways.size)]
  restore = restoring_ways[rng.below(restoring_ways.size)]
  work = [
    random_work(edit rng),
    "blt r5, r6, .base; call f; .base:",
    "blt r5, r6, .kept; call save_again; .kept:",
  ][rng.below(3)]
  (before, after) = if rng.below(2) == 0 { (work, "") } else { ("", work) }
  leaving = [
    "addi sp, sp, {depth}; pop r11; ret",
    "call unlink; addi sp, sp, {depth + 1}; ret",
    "jmp leave",
  ][rng.below(3)]
  source = """
    top: call f; ret
    f: push r11; mov r11, sp; addi sp, sp, {-depth}; {save}; {before}; li r4, 1; {after}
    {restore.replace("USE", use)}; {leaving}
    leave: ld r11, [r11+0]; addi sp, sp, {depth + 1}; ret
    unlink: ld r11, [r11+0]; ret
    enter: call save; ret
    save: st r4, [r11-1]; ret
    save_at: st r4, [r0+0]; ret
    save_at_pushed: ld r0, [sp+0]; jmp save_at
    save_from_sp: addi r0, sp, {depth - 1}; jmp save_at
    save_copy: push r7; mov r7, r4; addi r0, r11, -1; st r7, [r0+0]; pop r7; ret
    save_again: push r4; li r4, 2; pop r4; ret
    restore: ld r4, [r11-1]; ret
    restore_at: ld r4, [r0+0]; ret
    restore_from_sp: addi r0, sp, {depth - 1}; call restore_at; ret
    fetch: ld r0, [r11-1]; ret
    send_saved: ld r0, [r11-1]; out r0, 1; ret
    send: out r4, 1; ret
    show_top: mov r0, sp
    show: ld r0, [r0+0]; out r0, 1; ret
    """
  Drawn { source, has_helper: save != own_save or restore != own_restore }
}

const own_save = "st r4, [r11-1]"
const own_restore = "ld r4, [r11-1]; USE"

const saving_ways: List<Text> = [
  own_save,
  "call save",
  "call enter",
  "call save_copy",
  "call save_from_sp",
  "addi r0, r11, -1; call save_at",
  "addi r0, r11, -1; push r0; call save_at_pushed; addi sp, sp, 1",
  "li r0, save; callr r0",
]

const restoring_ways: List<Text> = [
  own_restore,
  "call restore; USE",
  "call restore_from_sp; USE",
  "addi r0, r11, -1; call restore_at; USE",
  "call fetch; mov r4, r0; USE",
  "done: ld r4, [r11-1]; USE",
  "blt r5, r6, done; out r5, 1; done: call restore; USE",
]

test "a register that's only saved and restored isn't an argument, whoever does either, and how" (
  seed: u64,
) {
  var rng = random.new(seed)
  Drawn { source, has_helper } = routines_with_frame_helpers(edit rng)
  [top, saver, ..] = checked_signatures(source) else panic("two or more")
  for place in [Place.register(4), Place.register(11)] {
    expect not top.arguments.places.has(place) and not saver.arguments.places.has(place)
  }

  expect top.may_take.places == Places {}

  // A save that `f` makes and restores by itself may just be "unsure".
  expect is_preserved(saver, :register(4))
    or not has_helper
    or saver.may_take.places.has(:register(4))
    or not saver.gaps.is_empty()
}

test "a value that helpers may save is an argument if it's also used, or there's a warning" (
  seed: u64,
) {
  var rng = random.new(seed)
  use = each("out r4, 1", "call send", "li r0, 64; st r4, [r0+0]", "call send_saved")
  Drawn { source, has_helper } = routines_with_frame_helpers(edit rng, use)
  [top, saver, ..] = checked_signatures(source) else panic("two or more")

  // README.md gives it as a limit that a routine's own save may be read through a pointer unseen.
  is_beyond_limits = not has_helper and use == "call send_saved"
  for found in [top, saver] {
    expect found.arguments.places.has(:register(4)) or not found.gaps.is_empty() or is_beyond_limits
  }
}

test "no run in which helpers reach into a frame contradicts a signature" (seed: u64) {
  var rng = random.new(seed)
  expect_no_faults(routines_with_frame_helpers(edit rng, each("", "out r4, 1")).source)
}

// The lines of the first signature that name r4 by itself.
fn said_of_r4(source: Str) -> List<Text> {
  first_signature(source)
    .lines()
    .filter(line => line.contains("r4)") or line.contains("r4,") or line.contains(" r4  "))
    .map(line => line.words().list().join(" "))
}

const saving = "addi sp, sp, -1; mov r11, sp; call save"
const helpers = "save: st r4, [r11+0]; ret; restore: ld r4, [r11+0]; ret"

test "a helper's save gets a may take line if it can't be shown to be preserved" {
  expect said_of_r4("f: {saving}; add r0, sp, r1; st r1, [r0+0]; pop r4; ret; {helpers}") == [
    "may take r4 stored, perhaps on the stack, at 0x00007",
    "unsure r4 kept, unless 0x00004 overwrites it",
  ]
  expect said_of_r4("f: push r4; mov r11, sp; callr r0; call restore; pop r0; ret; {helpers}")
    .has("may take r4 on the stack, where a pointer may read it at 0x00008")
}

test "a helper's save gets a may take line if the frame pointer is made while sp is unknown" {
  aligned = "f: mov r13, sp; and sp, sp, r0; {saving}; li r4, 0"
  expect said_of_r4("{aligned}; {each("pop r4", "call restore")}; mov sp, r13; ret; {helpers}")[0]
    == "may take r4 stored, perhaps on the stack, at 0x00009"
  expect said_of_r4("{aligned}; mov sp, r13; ret; {helpers}")[0] == "0x00000 f(r0, r4)"
}

test "a helper's save gets a may take line if its address goes to a callee that may read it" {
  expect said_of_r4("""
    f: {saving}; mov r0, sp; call print; pop r4; ret; {helpers}
    print: add r0, r0, r2; ld r1, [r0+0]; out r1, 1; ret
    """)[0]
    == "may take r4 on the stack, where a pointer may read it at 0x00004"
}

test "a store for real use isn't excused by a save of the same register, whoever makes that" {
  (opening, closing) = each(("", ""), ("push r4", "pop r4"))
  printing = "mov r0, sp; call print; addi sp, sp, 1"
  expect said_of_r4("""
    f: {opening}; {saving}; {printing}; {closing}; ret; {helpers}
    print: push r11; mov r11, sp; push r4; add r0, r0, r1; ld r4, [r0+0]; out r4, 1
    ld r4, [r11-1]; addi sp, sp, 1; pop r11; ret
    """)[0]
    == "0x00000 f(r1, r4)"
}

test "a load into the same register is for real use if the helper passes the value on" {
  expect said_of_r4("""
    f: push r4; mov r0, sp; call show; addi sp, sp, 1; ret
    show: ld r4, [r0+0]; call send; ret
    send: out r4, 1; ret
    """)[..2]
    == ["0x00000 f(r4)", "takes r4 on the stack, where a pointer may read it at 0x00002"]
}

test "callers see the register kept, and a helper still returns what its caller uses" {
  source = """
    top: mov r4, r1; call f; out r4, 1; out r2, 1; halt
    f: {saving}; li r4, 0; call finish; addi sp, sp, 1; ret; {helpers}
    finish: ld r4, [r11+0]; in r2, 1; in r3, 1; ret
    """
  expect headings_in(checked_report(source)) == [
    "0x00000 top(r1)",
    "0x00005 f() -> r2",
    "0x0000c save(r4, r11)",
    "0x0000e restore(r11)",
    "0x00010 finish(r11) -> r2, r4",
  ]
}

test "helpers are followed as deep as the limit on nested calls, and no deeper" {
  depth = max_nested_calls + each(0, 1)
  chain = List.filled_by(depth, n => "g{n}: jmp g{n + 1};").join("")
  source =
    "f: {saving.replace("save", "g0")}; li r4, 0; pop r4; ret; {chain} g{depth}: {helpers[6..]}"
  expect said_of_r4(source).has("0x00000 f(r4)") == (depth > max_nested_calls)
}

test "an ending that sets sp from the frame pointer is followed too" {
  expect said_of_r4("""
    f: push r11; mov r11, sp; push r4; li r4, 0
    done: ld r4, [r11-1]; mov sp, r11; pop r11; ret
    """)
    == ["preserves r4 saved at 0x00002, restored at 0x00004"]
}
