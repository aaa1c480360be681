// Runs the built program on images that nearly fill the ROM, and whose signatures are known.
import error
import exec
import io
import /tools/assemble/assembler { assemble }
import /tools/generate/firmware { varied_routines, web_of_calls }

const routine_count = 80_000

// One routine with a branch around every other instruction, in a loop.
fn one_long_routine() -> Text {
  var source = "f: push r4; in r4, 1; .top:\n"
  for i in 0..500_000 {
    source.add("blt r4, r6, .l{i}; mov r{i % 3}, r{i % 3 + 1}; .l{i}:\n")
  }

  source + "blt r0, r6, .out; jmp .top; .out: pop r4; ret"
}

// A jump table's bounds check may compare a register with itself, and then the jump is the only
// exit. Here no `blt` does so.
fn varied_routines_that_reach_their_returns() -> Text {
  var source = varied_routines(1, 23_000)
  for n in 0..15 {
    source = source.replace("blt r{n}, r{n},", "blt r{n}, r{(n + 1) % 15},")
  }

  source
}

// A thousand of the web's routines make their first call through r4, to any of eight routines.
fn web_with_targets() -> Text {
  var source = ""
  for index, line in web_of_calls(1, routine_count, true).lines() {
    if index % 240 == 2 {
      others = List.filled_by(7, number => "f{(index * 37 + number) % routine_count}")
      source.add("callr r4 -> {others.join(" ")}{line.trim_prefix("call")}\n")
    } else {
      source.add("{line}\n")
    }
  }

  source
}

// A thousand of the web's routines make their first call through r4, which they've just loaded.
fn web_with_constants() -> Text {
  var source = ""
  for index, line in web_of_calls(1, routine_count, true).lines() {
    if index % 240 == 2 {
      later_calls = line.cut(';').1 else panic("the line has three calls")
      source.add("li r4, f{index / 100}; .loaded{index}: callr r4;{later_calls}\n")
    } else {
      source.add("{line}\n")
    }
  }

  source
}

fn check(name: Str, source: Str, count: Int, lines: [Str]) {
  assembled = assemble(source)
  io.save("rom", assembled.image_bytes())
  io.save("list", assembled.function_list)
  program = Env.get("PROGRAM") else fail error.other("PROGRAM isn't set")
  start = Clock.monotonic()
  text = exec.output("{program} rom list", timeout: 60s, max_output_bytes: 1 << 30)
  Console.print("{name}: {assembled.words.size} words in {Clock.monotonic() - start}")
  one_core = exec.Start { settings: [exec.EnvVar { name: "STET_CORES", value: "1" }] }
  alone = exec.output("{program} rom list", one_core, timeout: 60s, max_output_bytes: 1 << 30)
  if alone != text {
    fail error.other("{name}: the report is different on one core")
  }

  for line in lines {
    if text.count(line) != count { fail error.other("{name}: {text.count(line)} times: {line}") }
  }
}

fn main() {
  web = [
    "(r0, r7, [sp+0]) -> r2\n",
    "preserves  r4            saved at",
    "destroys   r8  ",
    "with sp unchanged",
  ]

  check("a chain of calls", web_of_calls(1, routine_count, false), routine_count, web)
  check("a web of calls", web_of_calls(1, routine_count, true), routine_count, web)
  check("a web with targets", web_with_targets(), routine_count, web)
  check("a web with constants", web_with_constants(), routine_count, web)
  check("a way in that isn't reached", web_with_constants() + "jmp .loaded2", routine_count, web)
  check("varied routines", varied_routines(1, 23_000), 23_000, ["  exits      at "])
  check("avoidable jumps", varied_routines_that_reach_their_returns(), 0, ["sp unknown"])
  check("one long routine", one_long_routine(), 1, ["f(r0, r1, r2, r3, r6)\n", "preserves  r4  "])
}
