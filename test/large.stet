// Runs the built program on images that nearly fill the ROM, and whose signatures are known.
import error
import exec
import io
import /tools/assemble/assembler { assemble }
import /tools/generate/firmware { varied_routines, web_of_calls }

const routine_count = 80_000

// One routine with a branch around every other instruction, in a loop.
fn one_long_routine() -> Text {
  var source = "f: push r4; in r4, 1; .top:\n"
  for i in 0..500_000 {
    source.add("blt r4, r6, .l{i}; mov r{i % 3}, r{i % 3 + 1}; .l{i}:\n")
  }

  source + "blt r0, r6, .out; jmp .top; .out: pop r4; ret"
}

// A jump table's bounds check may compare a register with itself, and then the jump is the only
// exit. Here no `blt` does so.
fn varied_routines_that_reach_their_returns() -> Text {
  var source = varied_routines(1, 23_000)
  for n in 0..15 {
    source = source.replace("blt r{n}, r{n},", "blt r{n}, r{(n + 1) % 15},")
  }

  source
}

// A thousand of the web's routines make their first call through r4, to any of eight routines.
fn web_with_targets() -> Text {
  var source = ""
  for index, line in web_of_calls(1, routine_count, true).lines() {
    if index % 240 == 2 {
      others = List.filled_by(7, number => "f{(index * 37 + number) % routine_count}")
      source.add("callr r4 -> {others.join(" ")}{line.trim_prefix("call")}\n")
    } else {
      source.add("{line}\n")
    }
  }

  source
}

// A thousand of the web's routines make their first call through r4, which they've just loaded.
fn web_with_constants() -> Text {
  var source = ""
  for index, line in web_of_calls(1, routine_count, true).lines() {
    if index % 240 == 2 {
      later_calls = line.cut(';').1 else panic("the line has three calls")
      source.add("li r4, f{index / 100}; .loaded{index}: callr r4;{later_calls}\n")
    } else {
      source.add("{line}\n")
    }
  }

  source
}

// Every routine has helpers save r4 and restore both that and its frame pointer. It spills r1
// before it passes it in a record, and calls its neighbors in between.
fn routines_with_frame_helpers(count: Int) -> Text {
  var source = ""
  for i in 0..count {
    source.add("f{i}: push r11; mov r11, sp; addi sp, sp, -1; call save; in r4, 1\n")
    source.add("push r1; in r1, 1; blt r1, r4, .sent{i}; call f{max(i - 1, 0)}\n")
    source.add("in r1, 1; call f{min(i + 1, count - 1)}; .sent{i}: pop r1\n")
    source.add("push r1; li r1, 7; push r1; call printf; addi sp, sp, 2; jmp leave\n")
  }

  source + """
    save: st r4, [r11-1]; ret
    leave: ld r4, [r11-1]; ld r11, [r11+0]; addi sp, sp, 2; ret
    printf: in r0, 1; add r0, sp, r0; ld r0, [r0+1]; out r0, 1; ret
    """
}

// Only the last routine of the chain spills r1, and then it leaves a copy in r0.
fn chain_that_leaves_a_copy(count: Int) -> Text {
  List.filled_by(count - 1, i => "f{i}: call f{i + 1}; ret\n").join("")
    + "f{count - 1}: push r1; li r1, 1; pop r1; mov r0, r1; ret"
}

// One routine that spills r1 over and over, in a loop, before it leaves a copy in r0.
fn one_routine_of_spills() -> Text {
  spills = List.filled_by(250_000, i => "blt r2, r3, .l{i}; push r1; li r1, 1; pop r1; .l{i}:\n")
  "f: {spills.join("")} blt r2, r3, .out; jmp f; .out: mov r0, r1; ret"
}

fn check(name: Str, source: Str, count: Int, lines: [Str]) {
  assembled = assemble(source)
  io.save("rom", assembled.image_bytes())
  io.save("list", assembled.function_list)
  program = Env.get("PROGRAM") else fail error.other("PROGRAM isn't set")
  start = Clock.monotonic()
  text = exec.output("{program} rom list", timeout: 60s, max_output_bytes: 1 << 30)
  Console.print("{name}: {assembled.words.size} words in {Clock.monotonic() - start}")
  one_core = exec.Start { settings: [exec.EnvVar { name: "STET_CORES", value: "1" }] }
  alone = exec.output("{program} rom list", one_core, timeout: 60s, max_output_bytes: 1 << 30)
  if alone != text {
    fail error.other("{name}: the report is different on one core")
  }

  for line in lines {
    if text.count(line) != count { fail error.other("{name}: {text.count(line)} times: {line}") }
  }
}

fn main() {
  web = [
    "(r0, r7, [sp+0]) -> r2\n",
    "preserves  r4            saved at",
    "destroys   r8  ",
    "with sp unchanged",
  ]

  check("a chain of calls", web_of_calls(1, routine_count, false), routine_count, web)
  check("a web of calls", web_of_calls(1, routine_count, true), routine_count, web)
  check("a web with targets", web_with_targets(), routine_count, web)
  check("a web with constants", web_with_constants(), routine_count, web)
  check("a way in that isn't reached", web_with_constants() + "jmp .loaded2", routine_count, web)
  check("varied routines", varied_routines(1, 23_000), 23_000, ["  exits      at "])
  check("avoidable jumps", varied_routines_that_reach_their_returns(), 0, ["sp unknown"])
  helped = ["(r1)\n", "preserves  r4            saved at", "preserves  r11           saved at"]
  check("frame helpers", routines_with_frame_helpers(55_000), 55_000, helped)
  check("a copy that's left", chain_that_leaves_a_copy(500_000), 500_000, ["(r1)\n"])
  check("one routine of spills", one_routine_of_spills(), 1, ["f(r1, r2, r3)\n"])
  check("one long routine", one_long_routine(), 1, ["f(r0, r1, r2, r3, r6)\n", "preserves  r4  "])
}
