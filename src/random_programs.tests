// Writes random programs that are dense in saves, calls and branches. A template that serves one
// test is kept beside that test.
import random
import /tools/assemble/assembler { assemble }
import ./processor { Opcode, decode }
import ./targets { TargetRange }

pub type Style =
  // Routines may be recursive and have buffers. r8 and r9 are only ever saved and restored.
  | disciplined
  // There's no recursion or pointer to the stack, and sp is always known, but saves get damaged.
  | sloppy
  // Anything goes.
  | wild

// Returns each routine's source. They can be put in any order, and are named f0, f1 and so on.
pub fn random_routines(seed: u64, style: Style) -> List<Text> {
  var rng = random.new(seed)
  count = rng.between(1, if style == :sloppy { 4 } else { 6 })
  pops = List.filled_by(count, _ => [0, 0, 0, 1, -1][rng.below(5)])
  var writer = Writer { rng, style, pops }
  List.filled_by(count, routine => writer.routine(routine))
}

type Writer {
  rng: random.Rng,
  style: Style,
  pops: List<Int>,  // how far each routine moves sp
  current: Int = 0,
  labels: Int = 0,
}

fn Writer.routine(edit self, routine: Int) -> Text {
  @current = routine
  "f{routine}:; {@block(0, 0)} {@ending()}\n"
}

fn Writer.ending(edit self) -> Text {
  pop = @pops[@current]
  if @callee() is some(callee) and @pops[callee] == pop and @rng.below(4) == 0 {
    return "jmp f{callee};"
  }

  if pop < 0 { "push {@register()}; ret;" } else { "addi sp, sp, {pop}; ret;" }
}

fn Writer.register(edit self) -> Text { "r{@rng.below(4)}" }

// A disciplined program never copies a pointer, so that none dangles and reads a later save.
fn Writer.pointer(edit self) -> Text {
  if @style == :disciplined { "r7" } else { @register() }
}

fn Writer.callee(edit self) -> Int? {
  first = if @style == :sloppy { @current + 1 } else { 0 }
  if first < @pops.size { @rng.between(first, @pops.size - 1) } else { none }
}

fn Writer.label(edit self) -> Text {
  @labels += 1
  ".l{@labels}"
}

// `depth` is how many words the routine has pushed.
fn Writer.block(edit self, nesting: Int, depth: Int) -> Text {
  List.filled_by(@rng.between(1, 3), _ => @statement(nesting, depth)).join(" ")
}

fn Writer.statement(edit self, nesting: Int, depth: Int) -> Text {
  if nesting >= 3 or @rng.below(5) < 2 { return @instruction(depth) }

  (a, b, label) = (@register(), @register(), @label())
  saved = if @style == :disciplined { "r{8 + @rng.below(2)}" } else { a }
  match @rng.below(9) {
    0 | 1 => "push {saved}; in {saved}, 1; {@block(nesting + 1, depth + 1)} pop {saved};"
    2 => "mov r5, {saved}; in {saved}, 1; out {saved}, 1; mov {saved}, r5;"
    3 => "blt {a}, r6, {label}; {@block(nesting + 1, depth)} {label}:;"
    4 => "{label}:; {@block(nesting + 1, depth)} blt {a}, r6, {label};"
    5 if depth == 0 or @style != :disciplined =>
      "blt {a}, r6, {label}; addi sp, sp, {depth}; {@ending()} {label}:;"
    6 if @style != :sloppy => {
      pointer = @pointer()
      cleanup = if @style == :disciplined { "li {pointer}, 0;" } else { "" }
      "push {b}; mov {pointer}, sp; {@block(nesting + 1, depth + 1)} pop {b}; {cleanup}"
    }
    else => @call()
  }
}

fn Writer.call(edit self) -> Text {
  callee = @callee() else return "in {@register()}, 1;"
  pushed = if @style == :disciplined { 2 } else { @rng.between(max(@pops[callee], 0), 2) }
  pushes = List.filled_by(pushed, _ => "push {@register()};").join(" ")
  left = pushed - @pops[callee]
  cleanup = if left > 0 { "pop {@register()}; addi sp, sp, {left - 1};" } else { "" }
  "{pushes} call f{callee}; {cleanup}"
}

fn Writer.instruction(edit self, depth: Int) -> Text {
  if @style == :wild and @rng.below(3) == 0 { return @wild_instruction() }

  (a, b) = (@register(), @register())
  slot = @rng.between(if @style == :disciplined { depth } else { -1 }, depth + 1)
  match @rng.below(10) {
    0 | 1 | 2 => "mov {a}, {b};"
    3 => "li {a}, 1;"
    4 => "add {a}, {b}, r6;"
    5 => "out {a}, 1;"
    6 | 7 => "ld {a}, [sp+{slot}];"
    8 => "st {a}, [sp+{slot}];"
    else => "{["ld", "st"][@rng.below(2)]} {a}, [{@pointer()}+0];"
  }
}

fn Writer.wild_instruction(edit self) -> Text {
  (a, b, small) = (@register(), @register(), @rng.between(-2, 2))
  target = @rng.below(30)
  match @rng.below(16) {
    0 => "push {a};"
    1 => "pop {a};"
    2 => "addi sp, sp, {small};"
    3 => ["mov sp, {a};", "push sp;", "pop sp;", "halt;"][@rng.below(4)]
    4 | 5 | 6 => "addi {a}, sp, {small};"
    7 => "addi {a}, {b}, {small};"
    8 => "li {b}, {small}; add {a}, sp, {b};"
    9 | 10 | 11 => "st {a}, [{b}+{small}];"
    12 => "ld {a}, [{b}+{small}];"
    13 => "{["ld", "st"][@rng.below(2)]} {a}, [sp+{44 + small + @rng.below(4)}];"
    14 => {
      between = if small < 0 { "" } else { "mov r7, r7;" }  // This makes it unknown code.
      "li r7, {target}; {between} {["callr", "jr"][@rng.below(2)]} r7;"
    }
    else => "{["call", "jmp"][@rng.below(2)]} {target};"
  }
}

// Most words are valid, and their targets and offsets are near, so that the paths are long.
pub fn random_word(edit rng: random.Rng, image_size: Int) -> u32 {
  if rng.below(40) == 0 { return u32.wrap(rng.next()) }
  opcode = Opcode.all[rng.below(Opcode.all.size)]
  var operands = if rng.below(10) == 0 {
    u32(rng.below(1 << 16))
  } else {
    u32(u16.wrap(rng.between(-4, 4)))
  }

  for shift in [16, 20] { operands |= [u32(0), 1, 2, 15][rng.below(4)] << shift }
  if opcode.format == :address { operands = u32(rng.below(image_size + 1)) }
  (u32(opcode.code) << 24) | (operands & opcode.format.operand_bits)
}

// Adds this many blocks to a routine, which only use r6 and r7.
pub fn padding(label: Str, block_count: Int) -> Text {
  List.filled_by(block_count, n => "blt r6, r7, .{label}{n}; .{label}{n}:;").join("")
}

// A third of these routines make from `fewest` to `most` calls, mostly of those just before them.
// A call that's wrongly taken not to return cuts off the calls after it.
pub fn busy_callers(seed: u64, count: Int, fewest: Int, most: Int) -> Text {
  var rng = random.new(seed), source = "f0: ret\n"
  for routine in 1..count {
    // The constant keeps routines from sharing a body.
    source.add("f{routine}: addi r{rng.below(15)}, r{rng.below(15)}, {routine}\n")
    calls = if rng.below(3) == 0 { rng.between(fewest, most) } else { rng.below(2) }
    for call in 0..calls {
      if rng.below(4 * most) == 0 {
        skip = ".l{routine}_{call}"
        source.add("blt r0, r1, {skip}; call f{rng.between(routine, count - 1)}; {skip}:\n")
      } else {
        source.add("call f{max(routine - rng.between(1, 40), 0)}\n")
      }
    }

    source.add("ret\n")
  }

  source
}

// Where the named slots, a PlaceSet's bits, a Frame's cells and a PlacesTable's four bytes end.
pub const slot_edges: List<Int> = [-46, -24, 0, 8, 16, 24, 46]

fn near_an_edge(edit rng: random.Rng) -> Int {
  slot_edges[rng.below(slot_edges.size)] + rng.between(-2, 1)
}

pub fn routines_near_edges(edit rng: random.Rng) -> Text {
  exits = List.filled_by(4, _ => if rng.below(3) == 0 { near_an_edge(edit rng) } else { 0 })
  List.filled_by(4, number => routine_near_edges(edit rng, number, exits)).join("")
}

// It keeps sp known, and moves it, loads and stores only near the edges. `exits` has where each
// routine leaves sp.
fn routine_near_edges(edit rng: random.Rng, routine: Int, exits: [Int]) -> Text {
  var source = "f{routine}:;", top = 0
  slots = List.filled_by(3, _ => near_an_edge(edit rng))
  for step in 0..rng.between(2, 14) {
    (register, slot) = ("r{rng.below(3)}", slots[rng.below(3)])
    callee = rng.between(routine + 1, exits.size)
    statement = match rng.below(12) {
      0 | 1 => {
        lowest = slot - rng.below(2)
        source.add("addi sp, sp, {lowest - replace(edit top, lowest)};")
        continue
      }
      2 | 3 | 4 if callee < exits.size => "call f{callee}; addi sp, sp, {-exits[callee]};"
      5 | 6 => "st {register}, [sp+{slot - top}];"
      7 | 8 => "ld {register}, [sp+{slot - top}];"
      9 => "ld r3, [sp+{near_an_edge(edit rng)}]; out r3, 1;"
      10 => "addi r5, sp, {slot - top}; add r5, r5, r6; {["ld", "st"][rng.below(2)]} r3, [r5+0];"
      else => "{["li", "out"][rng.below(2)]} {register}, 1;"
    }

    skip = ".l{routine}_{step}"
    source.add(
      if rng.below(4) == 0 { "blt r6, r7, {skip}; {statement} {skip}:;" } else { statement }
    )
  }

  source + "addi sp, sp, {exits[routine] - top}; ret\n"
}

// None of it moves sp, or names r4 or its slot. It may call `show` and `show_top`.
pub fn random_work(edit rng: random.Rng) -> Text { other_work[rng.below(other_work.size)] }

const other_work: List<Text> = [
  "",
  "in r0, 1; ld r0, [r0+0]",
  "li r0, 64; sub r1, sp, r0; ld r0, [r0+0]",
  "in r0, 1; push r0; mov r0, sp; call show; addi sp, sp, 1",
  "in r0, 1; push r0; call show_top; addi sp, sp, 1",
  "in r0, 1; push r0; mov r0, sp; li r1, 0; add r0, r0, r1; st r0, [r0+0]; addi sp, sp, 1",
]

// Each routine moves sp by its number in `pops`, and most may jump through a register first. They
// call each other in cycles, but only calls of later ones can't be skipped. One that doesn't move
// sp may have no other exit. There are `copies` of them all, which are alike.
pub fn routines_with_jumps(seed: u64, pops: [Int], copies: Int) -> Text {
  var source = ""
  for set in 0..copies {
    var rng = random.new(seed)
    for routine, pop in pops {
      name = "f{set}_{routine}"
      var steps = List<Text>()
      for step in 0..rng.between(1, 3) {
        (callee, skip) = (rng.below(pops.size), ".{name}_{step}")
        call = "addi sp, sp, {-pops[callee]}; call f{set}_{callee}"
        steps.push(if callee > routine { call } else { "blt r0, r1, {skip}; {call}; {skip}:" })
      }

      if rng.below(4) > 0 {
        steps.insert(rng.between(0, steps.size), "blt r0, r1, .{name}; jr r2; .{name}:")
      }

      has_return = pop != 0 or rng.below(2) == 0
      ending = if has_return {
        "addi sp, sp, {pop}; ret"
      } else {
        ["jr r2", "blt r0, r1, stop; jr r2"][rng.below(2)]
      }

      source.add("{name}: {steps.join("; ")}; {ending}\n")
    }
  }

  source + "stop: halt"
}

// Random routines, in which many calls, jumps and branches go through r6 and have targets.
// In a disciplined program, what was a branch stays in its routine.
pub fn routines_with_targets(seed: u64, style: Style) -> Text {
  var rng = random.new(~seed), source = ""
  routines = random_routines(seed, style)
  for number, part in routines.join("").split(';').list() {
    var others = ""
    for _ in 0..rng.below(3) {
      others.add(if rng.below(12) == 0 { " 0x9999" } else { " f{rng.below(routines.size)}" })
    }

    elsewhere = if style == :disciplined { "" } else { others }
    indirect: Text = match part.words().list() {
      ["call" | "callr", to] if not to.starts_with("f") => "callr r6 ->{others}"
      ["jmp" | "jr", to] if not to.starts_with("f") => "jr r6 ->{others}"
      _ if rng.below(3) == 0 => part
      ["call", to] => "callr r6 -> {to}{others}"
      ["jmp", to] => "jr r6 -> {to}{others}"
      ["blt", _, _, to] => "jr r6 -> {to} .on{number}{elsewhere}; .on{number}:"
      else => part
    }

    source.add("{indirect};")
  }

  source
}

// Gives most of the jumps and calls through registers some targets, which may be anywhere.
pub fn random_targets(edit rng: random.Rng, image: [u32]) -> List<TargetRange> {
  var ranges = List<TargetRange>()
  for at, word in image {
    if decode(word)?.opcode is not some(:jump_register | :call_register) { continue }
    for _ in 0..rng.below(4) {
      first = rng.below(image.size + 2)
      ranges.push(TargetRange { at, first, last: first + rng.below(2) * rng.below(5) })
    }
  }

  ranges
}

// Random routines, in which most calls and jumps go through r6, just after it's loaded. Some can
// also be reached with another routine's address there. If `are_given`, the rest have lines of
// targets.
pub fn routines_with_constants(seed: u64, style: Style, are_given: Bool = false) -> Text {
  var rng = random.new(~seed), source = ""
  routines = random_routines(seed, style)
  for number, part in routines.join("").split(';').list() {
    [("call" | "jmp"), to] = part.words().list() else {
      source.add("{part};")
      continue
    }

    indirect = if part.contains("call") { "callr r6" } else { "jr r6" }
    (other, late) = ("f{rng.below(routines.size)}", ".late{number}")
    source.add(match rng.below(8) {
      0 => "{part};"
      1 => "li r6, {other}; blt r0, r1, {late}; li r6, {to}; {late}: {indirect};"
      else => "li r6, {to}; {indirect} {if are_given { "-> {to}" } else { "" }};"
    })
  }

  source
}

// Nonsense in which many jumps and calls go to loaded constants, and much else leads to them.
pub fn nonsense_with_constants(edit rng: random.Rng) -> List<u32> {
  size = rng.between(2, 60)
  var image = List<u32>()
  while image.size < size {
    (to, opcode) = (rng.between(-1, size), ["jr", "callr", "callr"][rng.below(3)])
    image.extend(match rng.below(8) {
      0 | 1 => assemble("li r1, {to}; {opcode} r1").words
      2 => assemble("ret").words
      else => [random_word(edit rng, size)]
    })
  }

  image
}

// Routines that copy a few registers around, through sp and through each other's frame pointers.
pub fn routines_that_share_frames(edit rng: random.Rng) -> Text {
  var source = "", count = rng.between(2, 5)
  for routine in 0..count {
    frame = rng.below(3)
    source.add("f{routine}: addi sp, sp, {-frame};")
    if rng.below(routine + 1) == 0 { source.add("mov r11, sp;") }
    for step in 0..rng.between(1, 7) {
      (a, b, slot, label) =
        ("r{rng.below(3)}", "r{rng.below(3)}", rng.below(2), ".l{routine}_{step}")
      callee = if rng.below(8) == 0 { rng.below(count) } else { rng.between(routine + 1, count) }
      statement = match rng.below(16) {
        0 | 1 | 2 => "st {a}, [r11+{slot}]"
        3 | 4 | 5 => "ld {a}, [r11+{slot}]"
        6 => "{["ld", "st"][rng.below(2)]} {a}, [sp+{slot}]"
        7 => "mov {a}, {b}"
        8 => "{["li", "li", "out"][rng.below(3)]} {a}, 1"
        9 => "push {a}; {["", "li {a}, 1", "call f{callee}"][rng.below(3)]}; pop {a}"
        10 => "push {a}; call f{callee}; addi sp, sp, 1"
        11 => "add r5, {["sp", "r11"][rng.below(2)]}, r6; ld r5, [r5+{slot}]"
        12 if rng.below(4) == 0 =>
          ["callr r6", "and sp, sp, r6", "mov sp, r11", "halt"][rng.below(4)]
        13 if rng.below(2) == 0 => "callr r6 -> f{callee} f{count}"
        else => "call f{callee}"
      }

      source.add(match rng.below(8) {
        0 => "blt r6, r7, {label}; {statement}; {label}:;"
        1 => "{label}: {statement}; blt r6, r7, {label};"
        else => "{statement};"
      })
    }

    source.add("addi sp, sp, {frame}; {if rng.below(5) > 0 { "ret" } else { "" }}\n")
  }

  source + "f{count}: ret"
}
