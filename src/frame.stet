// A State as a walk keeps it, with the slots that are near the entry's sp in an array of cells.
//
// `traced` is 1 in the last walk of a routine, which finds the supporting addresses. It's 0 while
// effects are settling, and `set_at`, `reachable` and `lost` are then left alone.
import ./code { Position }
import ./lanes
import ./places { Mask, bits_of, has_bit, lowest_near, named_slots }
import ./processor { Register, sp }
import ./state { Slot, State, entry_registers, listed, never_set, not_exposed }
import ./value { Value, computed, original }

const cell_count = 32
const cells_end = lowest_near + cell_count

pub type Cell = Int where 0 <= it < cell_count

pub inline fn cell_of(offset: Int) -> Cell? { Cell.of(offset - lowest_near) }

// A bit for each cell whose slot is below `top`.
pub inline fn cells_below(top: Int) -> u32 {
  claim every cell in 0..cell_count { has_bit(result, cell) == (lowest_near + cell < top) }

  u32((u64(1) << (top.clamp(lowest_near, cells_end) - lowest_near)) - 1)
}

// Where there may be a frame pointer that only seems to be computed, since it was pushed and popped
// while sp was unknown. Any stack word may hold one if `is_on_stack`.
pub data LostPointers { registers: u16 = 0, is_on_stack: Bool = false }

pub inline fn LostPointers.has(self, register: Register) -> Bool {
  (@registers >> Int(register)) & 1 != 0
}

pub inline fn LostPointers.put(edit self, register: Register, is_lost: Bool) {
  @registers = (@registers & ~(u16(1) << Int(register))) | (u16(is_lost) << Int(register))
}

// Returns whether that adds any.
inline fn LostPointers.join(edit self, other: LostPointers) -> Bool {
  before = self
  @registers |= other.registers
  @is_on_stack |= other.is_on_stack
  self != before
}

pub data Frame<traced> {
  // It lists only the slots that have no cell.
  state: State = State(),

  // A cell means nothing unless its bit in `written` is set.
  written: u32 = 0,
  cells: [Value; cell_count] = [computed; cell_count],

  // The places whose values were on the stack when a load through a pointer could have read them.
  reachable: Mask = 0,

  lost: LostPointers = LostPointers {},

  // The lowest position that put something other than the original value in each place.
  register_set_at: [Position; 16] = [never_set; 16],
  cell_set_at: [Position; cell_count] = [never_set; cell_count],
}

pub spec fn Frame.value_at(self, offset: i32) -> Value {
  value_among(@written, @cells, @state.slots, @state.doubts_caller, offset)
}

// It takes the fields one by one, so that a proof sees that the others don't matter.
pub spec fn value_among(
  written: u32,
  cells: [Value; cell_count],
  slots: [Slot],
  doubts_caller: Bool,
  offset: i32,
) -> Value {
  opaque

  unwritten = if doubts_caller {
    original(:slot(offset)).doubted()
  } else {
    original(:slot(offset))
  }

  cell = cell_of(offset) else return listed(slots, offset) else unwritten
  if has_bit(written, cell) { cells[cell] } else { unwritten }
}

pub spec fn Frame.lists_no_cells(self) -> Bool { has_no_cells(@state.slots) }

pub spec fn has_no_cells(slots: [Slot]) -> Bool {
  opaque

  every offset: i32 { cell_of(offset) is none or listed(slots, offset) is none }
}

// Whether this has all that `other` does about the registers and the slots, and as much exposed.
pub spec fn Frame.covers(self, other: Frame<traced>) -> Bool {
  opaque

  (every number in 0..16 {
    @state.registers[number].covers(other.state.registers[number])
  })
    and (every offset: i32 { @value_at(offset).covers(other.value_at(offset)) })
    and @state.exposed >= other.state.exposed
    and @state.has_stored >= other.state.has_stored
}

pub spec fn Frame.says_the_same_as(self, other: Frame<traced>) -> Bool {
  @state.has_only_new_slots(other.state)
    and every offset: i32 { @value_at(offset) == other.value_at(offset) }
}

// Whether all but the slots is the same, and no cell has come to be listed.
pub spec fn Frame.has_only_new_slots(self, before: Frame<traced>) -> Bool {
  @state.has_only_new_slots(before.state) and (@lists_no_cells() or not before.lists_no_cells())
}

pub inline fn Frame.is_below_sp(self, offset: i32) -> Bool {
  @state.top() is some(top) and offset < top
}

// Whether a load or a store through the register may be to the stack, though its slot isn't known.
pub inline fn Frame.may_point_to_stack(self, register: Register) -> Bool {
  register == sp or @state.may_be_frame_pointer(register) or @lost.has(register)
}

// An interrupt may overwrite what's below sp, so nothing is known of that.
pub spec fn Frame.allows_for_interrupts(self) -> Bool {
  @state.has_sp_or_unknown()
    and every offset: i32 { not @is_below_sp(offset) or @value_at(offset).is_unknown() }
}

pub spec fn Frame.knows_no_slot(self) -> Bool {
  every offset: i32 { @value_at(offset).is_unknown() }
}

// This holds between operations. While sp is unknown, any slot could be below it.
pub spec fn Frame.is_sound(self) -> Bool {
  @lists_no_cells()
    and @allows_for_interrupts()
    and (not @state.registers[sp].is_unknown() or @knows_no_slot())
}

// Whether no slot has been written since `before`, though more may be exposed or in doubt.
pub spec fn Frame.keeps_slots_of(self, before: Frame<traced>) -> Bool {
  @state.exposed >= before.state.exposed
    and @state.has_stored >= before.state.has_stored
    and (@lists_no_cells() or not before.lists_no_cells())
    and every offset: i32 { @value_at(offset).stands_for(before.value_at(offset)) }
}

// The same, and no register has changed.
pub spec fn Frame.only_adds_doubt_to(self, before: Frame<traced>) -> Bool {
  @state.registers == before.state.registers and @keeps_slots_of(before)
}

// Goes back to how things are on entry.
pub inline fn Frame.reset(edit self) {
  claim @lists_no_cells() and @allows_for_interrupts() and @covers(Frame<traced> {})
  claim @state.registers == entry_registers
  claim every offset: i32 { @value_at(offset) == original(:slot(offset)) }

  @state.registers = entry_registers
  @state.clear_slots()
  (@state.exposed, @state.has_stored, @state.doubts_caller) = (not_exposed, false, false)
  @written = 0
  if traced == 1 {
    (@reachable, @lost, @register_set_at) = (0, LostPointers {}, [never_set; 16])
  }
}

pub inline fn Frame.copy_from(edit self, other: Frame<traced>) {
  claim @state == other.state and @written == other.written and @cells == other.cells

  @state.copy_from(other.state)
  @written = other.written
  @cells = other.cells
  if traced == 0 { return }
  (@reachable, @lost) = (other.reachable, other.lost)
  @register_set_at = other.register_set_at
  @cell_set_at = other.cell_set_at
}

pub inline fn Frame.slot(self, offset: Int) -> Value {
  claim i32.of(offset) is some(near) and result == @value_at(near)

  cell = cell_of(offset) else return @state.slot(offset).value
  (written, unwritten) = (@cells[cell], @state.unwritten(offset))
  if (@written >> cell) & 1 != 0 { written } else { unwritten }
}

pub inline fn Frame.put_cell(edit self, cell: Cell, value: Value, set_at: Position) {
  claim @state == old @state
  claim every offset: i32 {
    @value_at(offset)
      == if offset == lowest_near + cell { value } else { (old self).value_at(offset) }
  }

  @cells[cell] = value
  @written |= u32(1) << cell
  if traced == 1 { @cell_set_at[cell] = set_at }
}

pub fn Frame.put(edit self, slot: Slot) {
  claim @has_only_new_slots(old self)
  claim every offset: i32 {
    @value_at(offset)
      == if offset == slot.offset { slot.value } else { (old self).value_at(offset) }
  }

  cell = cell_of(slot.offset) else return @state.put(slot)
  @put_cell(cell, slot.value, slot.set_at)
}

// Forgets what's below `top`, which an interrupt may overwrite once the instruction at `at` has
// run.
pub inline fn Frame.discard_below(edit self, top: i32, at: Position) {
  claim @has_only_new_slots(old self)
  claim every offset: i32 {
    if offset < top {
      @value_at(offset).is_unknown()
    } else {
      @value_at(offset) == (old self).value_at(offset)
    }
  }

  @written &= ~cells_below(top)
  @state.remove_slots_below(top)
  for offset in reverse 0..min(top, named_slots) {
    invariant every other: i32 {
      if other >= top {
        @value_at(other) == (old self).value_at(other)
      } else {
        0 <= other < offset or @value_at(other).is_unknown()
      }
    }

    @put(Slot { offset: i32(offset), set_at: at, value: computed })
  }
}

// Puts in doubt each slot that a pointer can reach. If traced, returns the sources of what they
// hold.
pub inline fn Frame.store_through_pointer(edit self) -> Mask {
  claim @state.registers == old @state.registers and @state.exposed == old @state.exposed
  claim every offset: i32 {
    @state.value_at(offset).stands_for((old @state).value_at(offset))
  }

  claim @state.has_stored and (@lists_no_cells() or not (old self).lists_no_cells())
  claim every offset: i32 {
    @value_at(offset).stands_for((old self).value_at(offset))
      and (@value_at(offset).is_unknown() or not @state.is_exposed(offset))
  }

  doubted = @state.store_through_pointer()
  if @state.exposed == not_exposed { return 0 }

  end = if @state.exposed >= 0 { cells_end } else { 0 }
  lanes.doubt(edit @cells, rows: (end - lowest_near) / 8)
  if traced == 1 { doubted | lanes.sources(@cells, @written & cells_below(end)) } else { 0 }
}

// Takes in another path to the same point. Returns whether that adds to what may be true there.
pub inline fn Frame.join(edit self, other: Frame<traced>) -> Bool {
  // Nothing that either path does to a register or a slot is forgotten, and no change is hidden.
  claim @covers(old self) and @covers(other)
  claim result or (old self).covers(self)
  claim if (old self).lists_no_cells() and other.lists_no_cells() { @lists_no_cells() }

  // The cells come first, since an unwritten slot depends on the state's doubts.
  shared = @written & other.written
  var has_grown = @join_cells(other)
  has_grown |= @state.join(other.state)
  if traced == 1 {
    has_grown |= other.reachable & ~@reachable != 0
    @reachable |= other.reachable
    has_grown |= @lost.join(other.lost)
    for k in 0..16 {
      @register_set_at[k] = min(@register_set_at[k], other.register_set_at[k])
    }

    for k in 0..cell_count {
      theirs = if shared & (u32(1) << k) != 0 { other.cell_set_at[k] } else { never_set }
      @cell_set_at[k] = min(@cell_set_at[k], theirs)
    }
  }

  has_grown
}

spec fn Frame.cell(self, cell: Cell) -> Value {
  if has_bit(@written, cell) { @cells[cell] } else { @state.unwritten(lowest_near + cell) }
}

// Whether the state is the same, except that more may be exposed.
pub spec fn Frame.has_only_new_cells(self, before: Frame<traced>) -> Bool {
  @state.registers == before.state.registers
    and @state.slots == before.state.slots
    and @state.has_stored == before.state.has_stored
    and @state.doubts_caller == before.state.doubts_caller
    and @state.exposed >= before.state.exposed
}

inline fn Frame.join_cells(edit self, other: Frame<traced>) -> Bool {
  claim @has_only_new_cells(old self) and @written == old @written | other.written
  claim every cell in 0..cell_count {
    if has_bit(@written, cell) { @cells[cell] == (old self).cell(cell).join(other.cell(cell)) }
  }

  claim result or (@state == old @state and @written == old @written and @cells == old @cells)

  shared = @written & other.written
  if lanes.have_clash(@cells, other.cells, shared) {
    return @merge_cells(other, @written | other.written)
  }

  var has_grown = lanes.absorb(edit @cells, other.cells, shared)
  if @written != other.written { has_grown |= @merge_cells(other, @written ^ other.written) }
  has_grown
}

inline fn Frame.merge_cells(edit self, other: Frame<traced>, among: u32) -> Bool {
  claim @has_only_new_cells(old self) and @written == old @written | among
  claim every cell in 0..cell_count {
    @cells[cell]
      == if has_bit(among, cell) {
        (old self).cell(cell).join(other.cell(cell))
      } else {
        (old @cells)[cell]
      }
  }

  claim result or (@state == old @state and @written == old @written and @cells == old @cells)

  before = (@state.exposed, @written)
  var has_grown = false
  for cell in bits_of(among) {
    invariant every index in 0..64 { has_bit(among, index) or not has_bit(_rest.left, index) }
    invariant every index in 0..cell_count {
      @cells[index]
        == if has_bit(among, index) and not has_bit(_rest.left, index) {
          (old self).cell(index).join(other.cell(index))
        } else {
          (old @cells)[index]
        }
    }

    mine = @slot(lowest_near + cell)
    joined = @state.merge(mine, other.slot(lowest_near + cell))
    has_grown |= joined != mine
    @cells[cell] = joined
    if traced == 1 and (@written >> cell) & 1 == 0 { @cell_set_at[cell] = other.cell_set_at[cell] }
  }

  @written |= among
  has_grown or before != (@state.exposed, @written)
}

// A Frame with all its slots listed, which usually takes much less room.
pub type Parked {
  pub readonly state: State,
  reachable: Mask,
  lost: LostPointers,
  register_set_at: [Position; 16],
}

// Whether the state says just what this does, with all the slots in its list.
pub spec fn Frame.is_listed_in(self, state: State) -> Bool {
  state.has_only_new_slots(@state)
    and every offset: i32 { state.value_at(offset) == @value_at(offset) }
}

pub fn Frame.parked(self) -> Parked {
  claim if @lists_no_cells() { @is_listed_in(result.state) }

  var state = copy @state
  state.reserve_slots(@written.count_ones())
  list_cells<traced>(edit state, @written, @cells, @cell_set_at)
  Parked { state, reachable: @reachable, lost: @lost, register_set_at: @register_set_at }
}

pub fn Frame.unpark(edit self, parked: Parked) {
  claim @lists_no_cells() and @is_listed_in(parked.state)

  @state.copy_from(parked.state)
  (@written, @reachable, @register_set_at) = (0, parked.reachable, parked.register_set_at)
  @lost = parked.lost
  @state.clear_slots()
  for index, slot in parked.state.slots {
    invariant @lists_no_cells() and @state.has_only_new_slots(parked.state)
    invariant every offset: i32 {
      @value_at(offset)
        == if index > 0 and offset >= parked.state.slots[index - 1].offset {
          parked.state.value_at(offset)
        } else {
          parked.state.unwritten(offset)
        }
    }

    @put(slot)
  }
}

inline fn list_cells<traced>(
  edit state: State,
  among: u32,
  cells: [Value; cell_count],
  set_at: [Position; cell_count],
) {
  claim state.has_only_new_slots(old state)
  claim every offset: i32 {
    listed(state.slots, offset)
      == if cell_of(offset) is some(cell) and has_bit(among, cell) {
        cells[cell]
      } else {
        listed(old state.slots, offset)
      }
  }

  for cell in bits_of(among) {
    invariant every index in 0..64 { has_bit(among, index) or not has_bit(_rest.left, index) }
    invariant every offset: i32 {
      listed(state.slots, offset)
        == if cell_of(offset) is some(index)
            and has_bit(among, index)
            and not has_bit(_rest.left, index) {
              cells[index]
            } else {
              listed(old state.slots, offset)
            }
    }

    state.put(Slot {
      offset: i32(lowest_near + cell),
      set_at: if traced == 1 { set_at[cell] } else { never_set },
      value: cells[cell],
    })
  }
}

// Leaves the state listing all the slots from `top` up that aren't original, and no others.
pub inline fn Frame.list_changed_slots(edit self, top: i32) {
  claim @state.has_only_new_slots(old @state)
  claim every offset: i32 { offset >= top or listed(@state.slots, offset) is none }
  claim if (old self).lists_no_cells() {
    every offset: i32 {
      offset < top or @state.value_at(offset).covers((old self).value_at(offset))
    }
  }

  among = replace(edit @written, 0) & ~cells_below(top)
  list_cells<traced>(edit @state, among, @cells, @cell_set_at)
  @state.keep_changed_slots(top)
}

pub proof fn covering_is_reflexive<traced>(frame: Frame<traced>, other: Frame<traced>) {
  about frame.covers(other)
  claim frame != other or frame.covers(other)
}

pub proof fn covering_is_transitive<traced>(
  first: Frame<traced>,
  second: Frame<traced>,
  third: Frame<traced>,
) {
  about first.covers(second), second.covers(third)
  claim if first.covers(second) and second.covers(third) { first.covers(third) }
}

pub proof fn covering_allows_for_interrupts<traced>(frame: Frame<traced>, other: Frame<traced>) {
  about frame.covers(other), other.allows_for_interrupts()
  claim if frame.covers(other) and other.allows_for_interrupts() { frame.allows_for_interrupts() }
}
