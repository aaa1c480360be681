// What's known about the registers and the stack, at one point in a routine. The slots are listed,
// which keeps a routine's exit small. During a walk, a Frame holds those near sp in an array.
import ./code { Position }
import ./lanes { all_lanes }
import ./places { Mask, Place, named_slots, slot_bits }
import ./processor { sp }
import ./value { Value, computed, doubt_bit, original }

// An exposure that may reach the frame of any caller, however far up.
pub const whole_stack = named_slots
pub const not_exposed = i32.min_value()

pub const never_set = u32.max_value()

// `set_at` is the lowest position that put something other than the original value here.
pub data Slot { offset: i32, set_at: Position = never_set, value: Value }

pub data State {
  registers: [Value; 16],

  // The slots that have been written, from the highest down, so that a push adds to the end.
  slots: List<Slot> = [],

  // The highest stack address that has gone where it can't be followed. From then on, a pointer may
  // reach any of the frame, and the caller's too if this isn't negative.
  exposed: i32 = not_exposed,

  // Whether anything has been stored through a pointer.
  has_stored: Bool = false,

  // Whether such a store may have hit the caller's slots.
  doubts_caller: Bool = false,
}

pub const entry_registers: [Value; 16] = original_registers()

fn original_registers() -> [Value; 16] {
  var registers = [computed; 16]
  for number in 0..16 { registers[number] = original(:register(u8(number))) }
  registers
}

pub fn State.new() -> State { State { registers: entry_registers } }

pub inline fn State.copy_from(edit self, other: State) {
  @registers = other.registers
  (@exposed, @has_stored, @doubts_caller) = (other.exposed, other.has_stored, other.doubts_caller)
  @slots.clear()
  if not other.slots.is_empty() { @slots.extend(other.slots) }
}

// Where sp points, if that's known.
pub inline fn State.top(self) -> i32? { @registers[sp].stack_offset() }

pub inline fn State.get(self, place: Place) -> Value {
  match place {
    :register(number) => @registers[number]
    :slot(offset) => @slot(offset).value
  }
}

pub fn State.slot(self, offset: Int) -> Slot {
  if @slots.get(@position_of(offset)) is some(slot) and slot.offset == offset { return slot }
  Slot { offset: i32(offset), value: @unwritten(offset) }
}

pub fn State.put(edit self, slot: Slot) {
  at = @position_of(slot.offset)
  if at < @slots.size and @slots[at].offset == slot.offset {
    @slots[at] = slot
  } else {
    @slots.insert(at, slot)
  }
}

fn State.position_of(self, offset: Int) -> Int {
  @slots.partition_point(slot => slot.offset > offset)
}

pub inline fn State.unwritten(self, offset: Int) -> Value {
  Value(original(:slot(offset)).origins() | (u64(@doubts_caller) << 63))
}

pub inline fn State.remove_slots_below(edit self, top: Int) {
  if not @slots.is_empty() { @slots.truncate(@position_of(top - 1)) }
}

pub inline fn State.expose(edit self, offset: i32) {
  @exposed = min(max(offset, @exposed), whole_stack)
}

// Puts in doubt each slot that a pointer can reach. Returns the sources of what they hold.
pub inline fn State.store_through_pointer(edit self) -> Mask {
  @has_stored = true
  exposed = @exposed
  if exposed == not_exposed { return 0 }
  @doubts_caller |= exposed >= 0

  var doubted: Mask = if exposed >= 0 { slot_bits } else { 0 }
  for edit slot in @slots {
    if slot.offset >= 0 and exposed < 0 { continue }
    slot.value |= Value(doubt_bit)
    doubted |= slot.value.sources()
  }

  doubted
}

// Joins two values, and exposes any stack address that's lost by it.
pub inline fn State.merge(edit self, first: Value, second: Value) -> Value {
  claim result.covers(first) and result.covers(second)
  claim @registers == old @registers

  if first.clashes_with(second) {
    if first.is_address() { @expose(first.offset()) }
    if second.is_address() { @expose(second.offset()) }
  }

  first.join(second)
}

// Takes in another path to the same point. Returns whether that adds to what may be true there.
pub inline fn State.join(edit self, other: State) -> Bool {
  // What either path does to a register is never forgotten.
  claim every number in 0..16 {
    @registers[number].covers((old @registers)[number])
      and @registers[number].covers(other.registers[number])
  }

  var has_grown = false
  if @slots.size + other.slots.size > 0 { has_grown = @join_slots(other) }
  if lanes.have_clash(@registers, other.registers, all_lanes) {
    has_grown |= @merge_registers(other)
  } else {
    has_grown |= lanes.absorb(edit @registers, other.registers, all_lanes)
  }

  has_grown |= (other.exposed > @exposed)
    | (other.has_stored > @has_stored)
    | (other.doubts_caller > @doubts_caller)
  @exposed = max(@exposed, other.exposed)
  @has_stored |= other.has_stored
  @doubts_caller |= other.doubts_caller
  has_grown
}

fn State.merge_registers(edit self, other: State) -> Bool {
  claim every number in 0..16 {
    @registers[number].covers((old @registers)[number])
      and @registers[number].covers(other.registers[number])
  }

  before = @exposed
  var has_grown = false
  for number in 0..16 {
    mine = @registers[number]
    joined = @merge(mine, other.registers[number])
    has_grown |= joined != mine
    @registers[number] = joined
  }

  has_grown or @exposed != before
}

fn State.join_slots(edit self, other: State) -> Bool {
  claim @registers == old @registers

  before = (@exposed, @slots.size)
  var has_grown = false, next = 0, at = 0
  while at < @slots.size or next < other.slots.size {
    if next < other.slots.size
        and (at == @slots.size or @slots[at].offset < other.slots[next].offset) {
      offset = other.slots[next].offset
      @slots.insert(at, Slot { offset, value: @unwritten(offset) })
    }

    Slot { offset, set_at, value: mine } = @slots[at]
    is_shared = next < other.slots.size and other.slots[next].offset == offset
    theirs = if is_shared {
      other.slots[next]
    } else {
      Slot { offset, value: other.unwritten(offset) }
    }

    joined = @merge(mine, theirs.value)
    has_grown |= joined != mine
    @slots[at] = Slot { offset, set_at: min(set_at, theirs.set_at), value: joined }
    at += 1
    next += Int(is_shared)
  }

  has_grown or before != (@exposed, @slots.size)
}
