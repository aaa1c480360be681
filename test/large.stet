// Runs the built program on images that nearly fill the ROM, and whose signatures are known.
import error
import exec
import io
import random
import /tools/assemble/assembler { assemble }

const routine_count = 80_000

// Every routine calls its neighbors, so that a fact may have to cross them all. Only the first uses
// r7, and only the last sets r8. Only main uses r2.
fn web_of_calls(has_far_calls: Bool) -> Text {
  var rng = random.new(1), source = "main: call f0; out r2, 1; halt\n"
  for i in 0..routine_count {
    previous = max(i - 1, 0)
    next = min(i + 1, routine_count - 1)
    third = if has_far_calls { rng.below(routine_count) } else { i }
    special = if i == 0 { "out r7, 1" } else if next == i { "li r8, 0" } else { "" }
    source.add("f{i}: push r4; in r4, 1; ld r2, [sp+1]; blt r2, r4, .out{i}; push r0; {special}\n")
    source.add("call f{third}; call f{previous}; call f{next}; addi sp, sp, 1\n")
    source.add(".out{i}: pop r4; ret\n")
  }

  source
}

// One routine with a branch around every other instruction, in a loop.
fn one_long_routine() -> Text {
  var source = "f: push r4; in r4, 1; .top:\n"
  for i in 0..500_000 {
    source.add("blt r4, r6, .l{i}; mov r{i % 3}, r{i % 3 + 1}; .l{i}:\n")
  }

  source + "blt r0, r6, .out; jmp .top; .out: pop r4; ret"
}

fn check(name: Str, source: Str, count: Int, lines: [Str]) {
  firmware = assemble(source)
  io.save("rom", firmware.image_bytes())
  io.save("list", firmware.function_list)
  program = Env.get("PROGRAM") else fail error.other("PROGRAM isn't set")
  start = Clock.monotonic()
  text = exec.output("{program} rom list", timeout: 60s, max_output_bytes: 1 << 30)
  Console.print("{name}: {firmware.words.size} words in {Clock.monotonic() - start}")
  for line in lines {
    if text.count(line) != count { fail error.other("{name}: {text.count(line)} times: {line}") }
  }
}

fn main() {
  web = [
    "(r0, r7, [sp+0]) -> r2\n",
    "preserves  r4            saved at",
    "destroys   r8  ",
    "with sp unchanged",
  ]

  check("a chain of calls", web_of_calls(false), routine_count, web)
  check("a web of calls", web_of_calls(true), routine_count, web)
  check("one long routine", one_long_routine(), 1, ["f(r0, r1, r2, r3, r6)\n", "preserves  r4  "])
}
