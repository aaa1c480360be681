// What's known about the registers and the stack, at one point in a routine. The slots are listed,
// which keeps a routine's exit small. During a walk, a Frame holds those near sp in an array.
import ./code { Position }
import ./lanes { all_lanes }
import ./places { BitIndex, Mask, Place, has_bit, named_slots, slot_bits }
import ./processor { Register, sp }
import ./value { Value, computed, computed_bit, doubt_bit, original }

// An exposure that may reach the frame of any caller, however far up.
pub const whole_stack = named_slots
pub const not_exposed = i32.min_value()

pub type Exposure = i32 where it <= whole_stack

pub const never_set = u32.max_value()

// `set_at` is the lowest position that put something other than the original value here.
pub data Slot { offset: i32, set_at: Position = never_set, value: Value }

pub type State {
  pub registers: [Value; 16],

  // The slots that have been written, from the highest down, so that a push adds to the end.
  pub readonly slots: List<Slot> = [],

  // The highest stack address that has gone where it can't be followed. From then on, a pointer may
  // reach any of the frame, and the caller's too if this isn't negative.
  pub exposed: Exposure = not_exposed,

  // Whether anything has been stored through a pointer.
  pub has_stored: Bool = false,

  // Whether such a store may have hit the caller's slots.
  pub doubts_caller: Bool = false,
}
  claim is_descending(@slots)

spec fn is_descending(slots: [Slot]) -> Bool {
  every j in 0..slots.size {
    every i in 0..j { slots[i].offset > slots[j].offset }
  }
}

// What a list has for a slot, found without relying on its order.
pub spec fn listed(slots: [Slot], offset: Int) -> Value? {
  opaque

  claim if result is some(value) {
    any slot in slots { slot.offset == offset and slot.value == value }
  } else {
    every slot in slots { slot.offset != offset }
  }

  claim if is_descending(slots) {
    every slot in slots { slot.offset != offset or result == slot.value }
  }

  slots[try slots.find_where(slot => slot.offset == offset)].value
}

pub spec fn State.value_at(self, offset: i32) -> Value {
  listed(@slots, offset) else @unwritten(offset)
}

// Whether this has all that `other` does about the registers and the slots, and as much exposed.
pub spec fn State.covers(self, other: State) -> Bool {
  (every number in 0..16 { @registers[number].covers(other.registers[number]) })
    and (every offset: i32 { @value_at(offset).covers(other.value_at(offset)) })
    and @exposed >= other.exposed
    and @has_stored >= other.has_stored
}

pub const entry_registers: [Value; 16] = original_registers()

fn original_registers() -> [Value; 16] {
  var registers = [computed; 16]
  for number in 0..16 { registers[number] = original(:register(u8(number))) }
  registers
}

pub fn State.new() -> State { State { registers: entry_registers } }

pub inline fn State.copy_from(edit self, other: State) {
  claim self == other

  @registers = other.registers
  (@exposed, @has_stored, @doubts_caller) = (other.exposed, other.has_stored, other.doubts_caller)
  @slots.clear()
  if not other.slots.is_empty() { @slots.extend(other.slots) }
}

// Where sp points, if that's known.
pub inline fn State.top(self) -> i32? { @registers[sp].stack_offset() }

// Whether the register may have been made from sp, while that's unknown.
pub inline fn State.may_be_frame_pointer(self, register: Register) -> Bool {
  @top() is none and @registers[register].origins() & computed_bit != 0
}

pub inline fn State.get(self, place: Place) -> Value {
  match place {
    :register(number) => @registers[number]
    :slot(offset) => @slot(offset).value
  }
}

pub fn State.slot(self, offset: Int) -> Slot {
  claim every near: i32 { near != offset or result.value == @value_at(near) }

  if @slots.get(@position_of(offset)) is some(slot) and slot.offset == offset { return slot }
  Slot { offset: i32(offset), value: @unwritten(offset) }
}

pub fn State.put(edit self, slot: Slot) {
  claim @has_only_new_slots(old self)
  claim every offset: i32 {
    listed(@slots, offset)
      == if offset == slot.offset { slot.value } else { listed(old @slots, offset) }
  }

  at = @position_of(slot.offset)
  if at < @slots.size and @slots[at].offset == slot.offset {
    @slots[at] = slot
  } else {
    @slots.insert(at, slot)
  }
}

fn State.position_of(self, offset: Int) -> Int {
  claim 0 <= result <= @slots.size
  claim every index in 0..@slots.size { (@slots[index].offset > offset) == (index < result) }

  @slots.partition_point(slot => slot.offset > offset)
}

pub inline fn State.unwritten(self, offset: Int) -> Value {
  claim result
    == if @doubts_caller { original(:slot(offset)).doubted() } else { original(:slot(offset)) }

  Value(original(:slot(offset)).origins() | (u64(@doubts_caller) << 63))
}

pub inline fn State.remove_slots_below(edit self, top: Int) {
  claim @has_only_new_slots(old self)
  claim every offset: i32 {
    listed(@slots, offset) == if offset < top { none } else { listed(old @slots, offset) }
  }

  if not @slots.is_empty() { @slots.truncate(@position_of(top - 1)) }
}

pub inline fn State.clear_slots(edit self) { @slots.clear() }

pub inline fn State.reserve_slots(edit self, count: Int) { @slots.reserve_exact(count) }

// Leaves only the slots from `top` up that aren't original.
pub inline fn State.keep_changed_slots(edit self, top: i32) {
  claim @has_only_new_slots(old self)
  claim every offset: i32 {
    offset < top or @value_at(offset).covers((old self).value_at(offset))
  }

  claim every offset: i32 { offset >= top or listed(@slots, offset) is none }

  if @slots.is_empty() { return }
  @slots.retain(slot => slot.offset >= top and not slot.value.is_original(:slot(slot.offset)))
}

// Leaves only the slots that are followed between routines.
pub inline fn State.keep_named_slots(edit self) {
  claim @has_only_new_slots(old self)
  claim every offset: i32 { @value_at(offset).allows_for((old self).value_at(offset)) }

  @slots.retain(slot => -named_slots <= slot.offset < named_slots)
}

// Whether they differ only in where slots were set.
pub spec fn State.says_the_same_as(self, other: State) -> Bool {
  @has_only_new_slots(other)
    and @slots.size == other.slots.size
    and every offset: i32 { listed(@slots, offset) == listed(other.slots, offset) }
}

// Whether all but the slots is the same.
pub spec fn State.has_only_new_slots(self, before: State) -> Bool {
  @registers == before.registers
    and @exposed == before.exposed
    and @has_stored == before.has_stored
    and @doubts_caller == before.doubts_caller
}

// Whether sp is a stack address or else unknown, and not a copy of some other place.
pub spec fn State.has_sp_or_unknown(self) -> Bool {
  @registers[sp].is_address() or @registers[sp].is_unknown()
}

pub spec fn State.doubts_every_slot(self) -> Bool {
  @exposed == whole_stack and @has_stored and @doubts_caller and every offset: i32 {
    listed(@slots, offset) is not some(value) or value == value.doubted()
  }
}

// Whether each of these places holds its own value, with no doubt.
pub spec fn State.has_originals(self, places: Mask) -> Bool {
  every bit in 0..64 { not has_bit(places, bit) or @is_original_at(bit) }
}

pub spec fn State.is_original_at(self, bit: BitIndex) -> Bool {
  opaque

  value = if bit < 16 { @registers[bit] } else { @value_at(i32(bit - 16)) }
  value.is_original(Place.at_bit(bit))
}

// Whether a pointer may reach the slot, going by what's assumed of pointers.
pub spec fn State.is_exposed(self, offset: i32) -> Bool {
  @exposed != not_exposed and (offset < 0 or @exposed >= 0)
}

pub inline fn State.expose(edit self, offset: i32) {
  @exposed = min(max(offset, @exposed), whole_stack)
}

// Puts in doubt each slot that a pointer can reach. Returns the sources of what they hold.
pub inline fn State.store_through_pointer(edit self) -> Mask {
  claim @registers == old @registers and @exposed == old @exposed and @has_stored
  claim @doubts_caller == (old @doubts_caller or @exposed >= 0)
  claim every offset: i32 {
    listed(@slots, offset)
      == if listed(old @slots, offset) is some(value) and @is_exposed(offset) {
        value.doubted()
      } else {
        listed(old @slots, offset)
      }
  }

  @has_stored = true
  exposed = @exposed
  if exposed == not_exposed { return 0 }
  @doubts_caller |= exposed >= 0

  var doubted: Mask = if exposed >= 0 { slot_bits } else { 0 }
  for edit slot in @slots {
    if slot.offset >= 0 and exposed < 0 { continue }
    slot.value |= Value(doubt_bit)
    doubted |= slot.value.sources()
  }

  doubted
}

// Joins two values, and exposes any stack address that's lost by it.
pub inline fn State.merge(edit self, first: Value, second: Value) -> Value {
  claim result.covers(first) and result.covers(second)
  claim result == first.join(second)
  claim @registers == old @registers and @slots == old @slots
  claim @has_stored == old @has_stored and @doubts_caller == old @doubts_caller
  claim @exposed >= old @exposed

  if first.clashes_with(second) {
    if first.is_address() { @expose(first.offset()) }
    if second.is_address() { @expose(second.offset()) }
  }

  first.join(second)
}

// Takes in another path to the same point. Returns whether that adds to what may be true there.
pub inline fn State.join(edit self, other: State) -> Bool {
  // Nothing that either path does to a register or a slot is forgotten.
  claim @covers(old self) and @covers(other)
  claim @doubts_caller == (old @doubts_caller or other.doubts_caller)

  // It never hides a change.
  claim result or @says_the_same_as(old self)
  claim every offset: i32 {
    (listed(@slots, offset) is none)
      == (listed(old @slots, offset) is none and listed(other.slots, offset) is none)
  }

  var has_grown = false
  if @slots.size + other.slots.size > 0 { has_grown = @join_slots(other) }
  if lanes.have_clash(@registers, other.registers, all_lanes) {
    has_grown |= @merge_registers(other)
  } else {
    has_grown |= lanes.absorb(edit @registers, other.registers, all_lanes)
  }

  prove every number in 0..16 {
    @registers[number] == (old @registers)[number].join(other.registers[number])
  }

  has_grown |= (other.exposed > @exposed)
    | (other.has_stored > @has_stored)
    | (other.doubts_caller > @doubts_caller)
  @exposed = max(@exposed, other.exposed)
  @has_stored |= other.has_stored
  @doubts_caller |= other.doubts_caller
  has_grown
}

fn State.merge_registers(edit self, other: State) -> Bool {
  claim every number in 0..16 {
    @registers[number] == (old @registers)[number].join(other.registers[number])
  }

  claim @slots == old @slots and @exposed >= old @exposed
  claim @has_stored == old @has_stored and @doubts_caller == old @doubts_caller
  claim result or (@registers == old @registers and @exposed == old @exposed)

  before = @exposed
  var has_grown = false
  for number in 0..16 {
    mine = @registers[number]
    joined = @merge(mine, other.registers[number])
    has_grown |= joined != mine
    @registers[number] = joined
  }

  has_grown or @exposed != before
}

spec fn joined_at(first: State, second: State, offset: i32) -> Value? {
  if listed(first.slots, offset) is none and listed(second.slots, offset) is none { return none }
  first.value_at(offset).join(second.value_at(offset))
}

fn State.join_slots(edit self, other: State) -> Bool {
  claim @registers == old @registers and @exposed >= old @exposed
  claim @has_stored == old @has_stored and @doubts_caller == old @doubts_caller
  claim every offset: i32 { listed(@slots, offset) == joined_at(old self, other, offset) }
  claim result or @says_the_same_as(old self)

  before = (@exposed, @slots.size)
  var has_grown = false, next = 0, at = 0
  while at < @slots.size or next < other.slots.size {
    invariant 0 <= at <= @slots.size and 0 <= next <= other.slots.size and is_descending(@slots)
    invariant at == 0
      or next == other.slots.size
      or other.slots[next].offset < @slots[at - 1].offset
    invariant every index in 0..next {
      at > 0 and other.slots[index].offset >= @slots[at - 1].offset
    }

    invariant every offset: i32 {
      listed(@slots, offset)
        == if at > 0 and offset >= @slots[at - 1].offset {
          joined_at(old self, other, offset)
        } else {
          listed(old @slots, offset)
        }
    }

    invariant @slots.size >= (old @slots).size

    // A change shows either in `has_grown` or in the size of the list.
    invariant has_grown
      or @slots.size > (old @slots).size
      or every offset: i32 { listed(@slots, offset) == listed(old @slots, offset) }

    if next < other.slots.size
        and (at == @slots.size or @slots[at].offset < other.slots[next].offset) {
      offset = other.slots[next].offset
      @slots.insert(at, Slot { offset, value: @unwritten(offset) })
    }

    Slot { offset, set_at, value: mine } = @slots[at]
    is_shared = next < other.slots.size and other.slots[next].offset == offset
    theirs = if is_shared {
      other.slots[next]
    } else {
      Slot { offset, value: other.unwritten(offset) }
    }

    joined = @merge(mine, theirs.value)
    has_grown |= joined != mine
    @slots[at] = Slot { offset, set_at: min(set_at, theirs.set_at), value: joined }
    at += 1
    next += Int(is_shared)
  }

  has_grown or before != (@exposed, @slots.size)
}
