// What's known about all the registers and the stack, at one point in a routine.
import ./places { Mask, Place, named_slots, slot_bits }
import /src/processor { sp }
import ./value { Value, computed, doubt_bit, original }

// An exposure that may reach the frame of any caller, however far up.
pub const whole_stack = named_slots

pub data Slot { offset: Int, value: Value }

pub data State {
  registers: [Value; 16],

  // The slots that have been written, from the highest down, so that a push adds to the end.
  slots: List<Slot> = [],

  // The highest stack address that has gone where it can't be followed. From then on, a pointer may
  // reach any of the frame, and the caller's too if this isn't negative.
  exposed: Int? = none,

  // The places whose values were on the stack when a load through a pointer could have read them.
  reachable: Mask = 0,

  // The registers that may hold a frame pointer that was pushed and popped while sp was unknown,
  // and whether the stack may hold one.
  lost_pointers: Mask = 0,
  has_lost_pointer_on_stack: Bool = false,

  // Whether anything has been stored through a pointer.
  has_stored: Bool = false,

  // Whether such a store may have hit the caller's slots.
  doubts_caller: Bool = false,
}

pub const entry_state = State { registers: entry_registers() }

fn entry_registers() -> [Value; 16] {
  var registers = [computed; 16]
  for number in 0..16 { registers[number] = original(:register(u8(number))) }
  registers
}

// Where sp points, if that's known.
pub fn State.top(self) -> Int? { @registers[sp].stack_offset() }

pub fn State.get(self, place: Place) -> Value {
  match place {
    :register(number) => @registers[number]
    :slot(offset) => if @slots.get(@position_of(offset)) is some(slot) and slot.offset == offset {
      slot.value
    } else {
      @unwritten(offset)
    }
  }
}

pub fn State.put(edit self, place: Place, value: Value) {
  match place {
    :register(number) => @registers[number] = value
    :slot(offset) => {
      at = @position_of(offset)
      if at < @slots.size and @slots[at].offset == offset {
        @slots[at].value = value
      } else {
        @slots.insert(at, Slot { offset, value })
      }
    }
  }
}

// Visits each register but sp, and each slot that has been written.
pub fn State.each_written(self, visit: fn(Place, Value)) {
  for number in 0..sp { visit(:register(u8(number)), @registers[number]) }
  for slot in @slots { visit(:slot(slot.offset), slot.value) }
}

fn State.position_of(self, offset: Int) -> Int {
  @slots.partition_point(slot => slot.offset > offset)
}

fn State.unwritten(self, offset: Int) -> Value {
  value = original(:slot(offset))
  if @doubts_caller { Value { origins: value.origins | doubt_bit } } else { value }
}

// Forgets what's below `top`, which an interrupt may overwrite once the instruction at `at` has
// run.
pub fn State.discard_below(edit self, top: Int, at: u32) {
  @slots.truncate(@position_of(top - 1))
  for offset in reverse 0..min(top, named_slots) {
    @slots.push(Slot { offset, value: Value { ..computed, set_at: at } })
  }
}

pub fn State.expose(edit self, offset: Int) {
  @exposed = min(max(offset, @exposed else offset), whole_stack)
}

// Puts in doubt each slot that a pointer can reach. Returns the origins of what they hold.
pub fn State.store_through_pointer(edit self) -> Mask {
  @has_stored = true
  exposed = @exposed else return 0
  if exposed >= 0 { @doubts_caller = true }

  var doubted: Mask = if exposed >= 0 { slot_bits } else { 0 }
  for edit slot in @slots {
    if slot.offset >= 0 and exposed < 0 { continue }
    slot.value.origins |= doubt_bit
    doubted |= slot.value.origins
  }

  doubted
}

// Joins two values, and exposes any stack address that's lost by it.
pub fn State.merge(edit self, first: Value, second: Value) -> Value {
  if first.stack_offset() != second.stack_offset() {
    if first.stack_offset() is some(offset) { @expose(offset) }
    if second.stack_offset() is some(offset) { @expose(offset) }
  }

  first.join(second)
}

// Takes in another path to the same point. Returns whether that adds to what may be true there.
pub fn State.join(edit self, other: State) -> Bool {
  before = (@exposed, @reachable, @has_stored, @doubts_caller, @slots.size)
  var has_grown = @join_slots(other)
  for number in 0..16 {
    mine = @registers[number]
    joined = @merge(mine, other.registers[number])
    has_grown |= joined.origins != mine.origins
    @registers[number] = joined
  }

  if other.exposed is some(offset) { @expose(offset) }
  has_grown |= other.lost_pointers & ~@lost_pointers != 0
  has_grown |= other.has_lost_pointer_on_stack and not @has_lost_pointer_on_stack
  @lost_pointers |= other.lost_pointers
  @has_lost_pointer_on_stack |= other.has_lost_pointer_on_stack
  @reachable |= other.reachable
  @has_stored |= other.has_stored
  @doubts_caller |= other.doubts_caller
  has_grown or before != (@exposed, @reachable, @has_stored, @doubts_caller, @slots.size)
}

fn State.join_slots(edit self, other: State) -> Bool {
  var has_grown = false, next = 0, at = 0
  while at < @slots.size or next < other.slots.size {
    if next < other.slots.size
        and (at == @slots.size or @slots[at].offset < other.slots[next].offset) {
      offset = other.slots[next].offset
      @slots.insert(at, Slot { offset, value: @unwritten(offset) })
    }

    Slot { offset, value: mine } = @slots[at]
    is_shared = next < other.slots.size and other.slots[next].offset == offset
    joined = @merge(mine, if is_shared { other.slots[next].value } else { other.unwritten(offset) })
    has_grown |= joined.origins != mine.origins
    @slots[at].value = joined
    at += 1
    next += Int(is_shared)
  }

  has_grown
}
