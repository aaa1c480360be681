// Writes the source of made-up firmware of any size, for timing the program and for tests.
import random

// Each routine has its own convention, saves and frame. Most call their neighbors, and a few call
// routines anywhere, so that thousands end up in one cycle. 23,000 of them nearly fill the ROM.
pub fn varied_routines(seed: u64, count: Int) -> Text {
  // A routine that pops its arguments and can't avoid its jump table leaves sp unknown, in all its
  // callers too. That's quite another load, so only odd seeds have it.
  var rng = random.new(seed)
  conventions = List.filled_by(count, _ => random_convention(edit rng, may_pop: seed % 2 == 1))

  // The fewer calls can be skipped, the longer it takes to find that a routine returns.
  var writer = Writer { rng, conventions, skipped_thirds: Int(seed % 3) }
  for routine in 0..count { writer.add_routine(routine) }
  take writer.source
}

// Every routine calls its neighbors, so that a fact may have to cross them all. Only the first uses
// r7, and only the last sets r8. Only main uses r2. 80,000 of them nearly fill the ROM.
pub fn web_of_calls(seed: u64, count: Int, has_far_calls: Bool) -> Text {
  var rng = random.new(seed), source = "main: call f0; out r2, 1; halt\n"
  for i in 0..count {
    previous = max(i - 1, 0)
    next = min(i + 1, count - 1)
    third = if has_far_calls { rng.below(count) } else { i }
    special = if i == 0 { "out r7, 1" } else if next == i { "li r8, 0" } else { "" }
    source.add("f{i}: push r4; in r4, 1; ld r2, [sp+1]; blt r2, r4, .out{i}; push r0; {special}\n")
    source.add("call f{third}; call f{previous}; call f{next}; addi sp, sp, 1\n")
    source.add(".out{i}: pop r4; ret\n")
  }

  source
}

type Convention {
  arguments: List<Int>,
  stack_arguments: Int,
  pops_arguments: Bool,
  result: Int,
  saved: List<Int>,
  scratch: List<Int>,
  frame: Int,
}

fn random_convention(edit rng: random.Rng, may_pop: Bool) -> Convention {
  var registers = List.filled_by(15, number => number)
  rng.shuffle(edit registers)
  Convention {
    arguments: registers[..rng.below(4)],
    stack_arguments: rng.below(4),
    pops_arguments: may_pop and rng.below(4) == 0,
    result: registers[rng.below(5)],
    saved: registers[5..5 + rng.between(2, 5)],
    scratch: registers[3..5],
    frame: rng.between(1, 6),
  }
}

type Writer {
  rng: random.Rng,
  conventions: List<Convention>,
  skipped_thirds: Int,  // how many of three calls to later routines can be skipped
  source: Text = "",
  instructions: Int = 0,
  labels: Int = 0,
  current: Int = 0,
  working: List<Int> = [],  // the registers that the current routine computes with
}

fn Writer.add(edit self, instruction: Str) {
  @source.add("{instruction}\n")
  @instructions += 1
}

fn Writer.new_label(edit self) -> Text {
  @labels += 1
  ".l{@labels}"
}

fn Writer.register(edit self) -> Text { "r{@working[@rng.below(@working.size)]}" }

fn Writer.add_routine(edit self, routine: Int) {
  own = copy @conventions[routine]
  @current = routine
  @working = own.arguments + own.saved + own.scratch
  length = min(15 + (-20.0 * (1.0 - @rng.float()).ln()).to_int_clamped(0, 1000), 150)
  body_end = @instructions + length - own.saved.size - 3

  @source.add("f{routine}:\n")
  for number in own.saved { @add("push r{number}") }
  @add("addi sp, sp, {-own.frame}")
  for number in own.saved + own.scratch {
    if @rng.below(3) > 0 { @add("li r{number}, 1") }
  }

  for slot in 0..own.stack_arguments {
    @add("ld {@register()}, [sp+{own.frame + own.saved.size + slot}]")
  }

  if @rng.below(50) == 0 { @add_indirect_jump() }
  var calls = if @rng.below(10) < 7 { 1 + min(@rng.below(8), @rng.below(8)) } else { 0 }
  var passes_address = @rng.below(10) == 0
  while calls > 0 or @instructions < body_end {
    if calls > 0 and (@instructions >= body_end or @rng.below(3) == 0) {
      @add_call(passes_address)
      (calls, passes_address) = (calls - 1, false)
    } else {
      @add_statement(0)
    }
  }

  @add("add r{own.result}, {@register()}, {@register()}")
  @add("addi sp, sp, {own.frame}")
  for number in reverse own.saved { @add("pop r{number}") }
  if own.pops_arguments and own.stack_arguments > 0 { @add("addi sp, sp, {own.stack_arguments}") }
  @add("ret")
}

fn Writer.add_indirect_jump(edit self) {
  target = @register()
  @add("ld {target}, [{@register()}+0]")
  if @rng.below(2) == 0 { return @add("callr {target}") }

  default = @new_label()
  @add("blt {target}, {@register()}, {default}")
  @add("jr {target}")
  @source.add("{default}:\n")
}

// A call that could be part of a cycle can be skipped, so that every routine returns.
fn Writer.add_call(edit self, passes_address: Bool) {
  last = @conventions.size - 1
  callee = if @rng.below(10) == 0 {
    @rng.between(0, last)
  } else {
    (@current + @rng.between(-10, 30)).clamp(0, last)
  }

  theirs = copy @conventions[callee]
  skip = @new_label()
  if callee <= @current or @rng.below(3) < @skipped_thirds {
    @add("beq r{@working[0]}, r{@working[1]}, {skip}")
  }

  for _ in 0..theirs.stack_arguments { @add("push {@register()}") }
  for index, number in theirs.arguments {
    if passes_address and index == 0 {
      @add("addi r{number}, sp, {theirs.stack_arguments}")
    } else if @rng.below(3) > 0 {
      @add("mov r{number}, {@register()}")
    }
  }

  @add("call f{callee}")
  if theirs.stack_arguments > 0 and not theirs.pops_arguments {
    @add("addi sp, sp, {theirs.stack_arguments}")
  }

  if @rng.below(2) == 0 { @add("mov {@register()}, r{theirs.result}") }
  @source.add("{skip}:\n")
}

fn Writer.add_statement(edit self, nesting: Int) {
  (a, b, c) = (@register(), @register(), @register())
  local = @rng.below(@conventions[@current].frame)
  match @rng.below(if nesting < 2 { 20 } else { 17 }) {
    0..=4 => @add("{["add", "sub", "and", "xor", "shl"][@rng.below(5)]} {a}, {b}, {c}")
    5 | 6 => @add("addi {a}, {b}, 4")
    7 | 8 => @add("mov {a}, {b}")
    9 => @add("li {a}, 0")
    10 | 11 => @add("st {a}, [sp+{local}]")
    12 | 13 => @add("ld {a}, [sp+{local}]")
    14 => @add("ld {a}, [{b}+1]")
    15 => @add("st {a}, [{b}+1]")
    16 => @add("out {a}, 1")
    17 | 18 => {
      skip = @new_label()
      @add("bne {a}, {b}, {skip}")
      for _ in 0..@rng.between(1, 3) { @add_statement(nesting + 1) }
      @source.add("{skip}:\n")
    }
    else => {
      top = @new_label()
      @source.add("{top}:\n")
      for _ in 0..@rng.between(1, 4) { @add_statement(nesting + 1) }
      @add("blt {a}, {b}, {top}")
    }
  }
}
