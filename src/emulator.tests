// Runs a routine as PROCESSOR.md says, sharing no code with the analysis. Branches and targets are
// taken at random, since a signature speaks of every path.
import random
import ./places { Place }
import ./targets { TargetRange }

// Where the run started, and where the pointers that it's given point.
const first_sp: u32 = 0x4000_0000
const heap: u32 = 0x1000_0000

// A pointer that was made from sp, by the call that has this number, when it had this value.
type Lineage { call: Int, first_value: u32? }

// `origin` is the place that the word is an exact copy of. Nothing is assumed of where a word
// points if it was loaded from below sp.
type Word { value: u32, origin: Place? = none, lineage: Lineage? = none, is_stray: Bool = false }

// A tail call has nowhere to return to.
type Call { number: Int, start: Int, return_to: Int?, entry_sp: u32 }

pub type Run {
  rng: random.Rng,
  ranges: List<TargetRange>,
  registers: List<Word>,
  memory: Map<u32, Word>,
  writers: Map<u32, Int> = Map(),  // the call that last stored to each word through sp
  calls: List<Call>,
  call_count: Int = 0,
  pub readonly used: Set<Place> = Set(),
  pub readonly read_by_pointer: Set<Place> = Set(),
  pub readonly has_returned: Bool = false,
}

fn first_word(place: Place) -> Word {
  index = match place {
    :register(number) => Int(number)
    :slot(offset) => 16 + offset
  }

  Word { value: heap + u32(index) * 0x1000, origin: place }
}

// Stops early if the run is long, leaves the image or breaks an assumption about pointers.
pub fn run(
  image: [u32],
  routine_starts: [Int],
  start: Int,
  seed: u64,
  has_interrupts: Bool = true,
  ranges: [TargetRange] = [],
) -> Run {
  var machine = Run {
    rng: random.new(seed),
    ranges,
    registers: List.filled_by(15, number => first_word(:register(u8(number))))
      + [Word { value: first_sp }],
    memory: Map.of_pairs(
      List.filled_by(56, offset => (first_sp + u32(offset), first_word(:slot(offset))))
    ),
    calls: [Call { number: 0, start, return_to: none, entry_sp: first_sp }],
  }

  var at = start
  for _ in 0..300 {
    (top, word) = (machine.sp(), image.get(at) else break)
    at = machine.execute(word, at) else break
    if routine_starts.has(at) and at != machine.current().start { _ = machine.enter(at, none) }
    if has_interrupts { machine.interrupt() } else if word >> 24 != 0x32 { machine.reclaim(top) }
  }

  machine
}

pub fn Run.sp_change(self) -> Int { Int(@sp()) - Int(first_sp) }

pub fn Run.holds_first_value(self, place: Place) -> Bool {
  word = match place {
    :register(number) => @registers[number]
    :slot(offset) => @word_at(first_sp + u32(offset))
  }

  word.value == first_word(place).value
}

fn Run.sp(self) -> u32 { @registers[15].value }

fn Run.word_at(self, address: u32) -> Word { @memory.get(address) else Word { value: 0x7777_0000 } }

fn Run.current(self) -> Call { @calls[@calls.size - 1] }

fn Run.get(self, register: Int) -> Word {
  if register < 15 { return @registers[register] }
  Word { value: @sp(), lineage: Lineage { call: @current().number, first_value: @sp() } }
}

fn Run.use(edit self, register: Int) -> Word {
  word = @get(register)
  if word.origin is some(place) { @used.add(place) }
  Word { ..word, origin: none }
}

// Returns the address of the next instruction, or none if the run is over.
fn Run.execute(edit self, word: u32, at: Int) -> Int? {
  (a, b, c) = (Int((word >> 20) & 15), Int((word >> 16) & 15), Int(word & 15))
  n = u32.wrap(Int(i16.wrap(word)))
  if word & unused_bits(word >> 24) != 0 { return none }
  match word >> 24 {
    0x02 => return @leave()
    0x10 => @registers[a] = @get(b)
    0x11 => @registers[a] = Word { value: n }
    0x12 => @registers[a] = Word { value: n <<% 16 }
    0x13 => @registers[a] = if n == 0 { @get(b) } else { @sum(b, n, is_exact: b == 15) }
    0x20 => @registers[a] = @sum(b, @use(c).value, is_exact: false)
    0x21 | 0x25 if b == c => @registers[a] = Word { value: 0 }
    0x23 | 0x24 if b == c => @registers[a] = @get(b)
    0x21..=0x27 => @registers[a] = Word {
      value: arithmetic(word >> 24, @use(b).value, @use(c).value),
    }
    0x30 => @registers[a] = @load(b, n)
    0x31 => if not @store(@get(a), b, n) { return none }
    0x32 => {
      @registers[15].value -%= 1
      _ = @store(@get(a), 15, 0)
    }
    0x33 => {
      @registers[a] = @load(15, 0)
      @registers[15].value +%= 1
    }
    0x34 => @registers[a] = Word { value: 0x2000_0000 + u32(@rng.below(1 << 20)) }
    0x35 => _ = @use(a)
    0x40 if a == b => return at + 1 + Int(i16.wrap(word))
    0x41 | 0x42 if a == b => {}
    0x40..=0x42 => {
      _ = (@use(a), @use(b))
      if @rng.below(2) == 0 { return at + 1 + Int(i16.wrap(word)) }
    }
    0x50 => return Int(word & 0xf_ffff)
    0x51 => return @enter(Int(word & 0xf_ffff), at + 1)
    0x52 => return @destination(a, at)
    0x53 => return @enter(@destination(a, at), at + 1)
    else => return none
  }

  at + 1
}

fn Run.destination(edit self, register: Int, at: Int) -> Int {
  held = Int(@use(register).value & 0xf_ffff)
  given = @ranges.filter(other => other.at == at)
  range = @rng.choice(given) else return held
  @rng.between(range.first, range.last)
}

table unused_bits(opcode: u32) -> u32 {
  0x01 or 0x02                 => 0xff_ffff
  0x10                         => 0x00_ffff
  0x11 or 0x12 or 0x34 or 0x35 => 0x0f_0000
  0x20..=0x27                  => 0x00_fff0
  0x32 or 0x33 or 0x52 or 0x53 => 0x0f_ffff
  0x50 or 0x51                 => 0xf0_0000
  else                         => 0
}

fn arithmetic(opcode: u32, b: u32, c: u32) -> u32 {
  match opcode {
    0x21 => b -% c
    0x22 => b *% c
    0x23 => b & c
    0x24 => b | c
    0x25 => b ^ c
    0x26 => b <<% Int(c & 31)
    else => b >> Int(c & 31)
  }
}

fn Run.sum(edit self, register: Int, amount: u32, is_exact: Bool) -> Word {
  word = @use(register)
  value = word.value +% amount
  lineage =
    word.lineage.map(made => Lineage { ..made, first_value: if is_exact { value } else { none } })
  Word { value, lineage }
}

fn Run.load(edit self, base: Int, offset: u32) -> Word {
  address = @use(base).value +% offset
  var word = @word_at(address)
  word.is_stray |= address < @sp()
  if base == 15 { return word }

  // A pointer can read a save, which doesn't make that an argument.
  if word.origin is some(place) { @read_by_pointer.add(place) }
  Word { ..word, origin: none }
}

// Returns false if the store breaks an assumption.
fn Run.store(edit self, word: Word, base: Int, offset: u32) -> Bool {
  pointer = @use(base)
  address = pointer.value +% offset
  if base == 15 {
    @writers[address] = @current().number
    @memory[address] = word
    return true
  }

  if pointer.lineage is some(made) {
    if not pointer.is_stray and not @is_in_reach(made, address) { return false }
  } else {
    if [first_sp, @sp()].any(stack => (Int(address) - Int(stack)).abs() < 1000) { return false }
    if word.origin is some(place) { @used.add(place) }
  }

  @memory[address] = Word { ..word, origin: none }
  true
}

// A pointer that's made from sp may reach its maker's frame, or the word that it first pointed at,
// but not a word that one of its maker's callees is using.
fn Run.is_in_reach(self, made: Lineage, address: u32) -> Bool {
  level = @calls.find_where(call => call.number == made.call) else return false
  callees = @calls[level + 1..]
  if address < @sp() or callees.any(callee => address < callee.entry_sp) { return false }
  if not callees.is_empty() and (@writers.get(address) else 0) >= callees[0].number { return false }
  address < @calls[level].entry_sp or made.first_value == address
}

fn Run.enter(edit self, start: Int, return_to: Int?) -> Int {
  @call_count += 1
  @calls.push(Call { number: @call_count, start, return_to, entry_sp: @sp() })
  start
}

fn Run.leave(edit self) -> Int? {
  while @calls.pop() is some(call) {
    if call.return_to is some(next) { return next }
  }

  @has_returned = true
  none
}

fn Run.interrupt(edit self) {
  top = @sp()
  @memory.retain((address, _) => not Int(top) - 1000 < address < top)
}

// Other than by a push, sp may have come down from `top` over words that survived.
// README.md gives it as a limit that they aren't followed, so they lose their origins.
fn Run.reclaim(edit self, top: u32) {
  if not Int(top) - 1000 < @sp() < top { return }
  for address in @sp()..top {
    if edit @memory.get(address) is some(word) { word.origin = none }
  }
}
