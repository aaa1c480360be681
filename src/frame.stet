// A State as a walk keeps it, with the slots that are near the entry's sp in an array of cells.
//
// `traced` is 1 in the last walk of a routine, which finds the supporting addresses. It's 0 while
// effects are settling, and `set_at` and `reachable` are then left alone.
import ./code { Position }
import ./lanes
import ./places { Mask, Place, each_bit, lowest_near, named_slots }
import ./state { Slot, State, entry_registers, never_set, not_exposed }
import ./value { Value, computed }

const cell_count = 32
const cells_end = lowest_near + cell_count

pub type Cell = Int where 0 <= it < cell_count

pub inline fn cell_of(offset: Int) -> Cell? { Cell.of(offset - lowest_near) }

// A bit for each cell whose slot is below `top`.
pub inline fn cells_below(top: Int) -> u32 {
  u32((u64(1) << (top.clamp(lowest_near, cells_end) - lowest_near)) - 1)
}

pub data Frame<traced> {
  // It lists only the slots that have no cell.
  state: State = State(),

  // A cell means nothing unless its bit in `written` is set.
  written: u32 = 0,
  cells: [Value; cell_count] = [computed; cell_count],

  // The places whose values were on the stack when a load through a pointer could have read them.
  reachable: Mask = 0,

  // The lowest position that put something other than the original value in each place.
  register_set_at: [Position; 16] = [never_set; 16],
  cell_set_at: [Position; cell_count] = [never_set; cell_count],
}

// Goes back to how things are on entry.
pub inline fn Frame.reset(edit self) {
  @state.registers = entry_registers
  @state.slots.clear()
  (@state.exposed, @state.has_stored, @state.doubts_caller) = (not_exposed, false, false)
  @written = 0
  if traced == 1 { (@reachable, @register_set_at) = (0, [never_set; 16]) }
}

pub inline fn Frame.copy_from(edit self, other: Frame<traced>) {
  @state.copy_from(other.state)
  @written = other.written
  @cells = other.cells
  if traced == 0 { return }
  @reachable = other.reachable
  @register_set_at = other.register_set_at
  @cell_set_at = other.cell_set_at
}

pub inline fn Frame.slot(self, offset: Int) -> Value {
  cell = cell_of(offset) else return @state.slot(offset).value
  (written, unwritten) = (@cells[cell], @state.unwritten(offset))
  if (@written >> cell) & 1 != 0 { written } else { unwritten }
}

pub inline fn Frame.put_cell(edit self, cell: Cell, value: Value, set_at: Position) {
  @cells[cell] = value
  @written |= u32(1) << cell
  if traced == 1 { @cell_set_at[cell] = set_at }
}

pub fn Frame.put(edit self, slot: Slot) {
  cell = cell_of(slot.offset) else return @state.put(slot)
  @put_cell(cell, slot.value, slot.set_at)
}

// Forgets what's below `top`, which an interrupt may overwrite once the instruction at `at` has
// run.
pub inline fn Frame.discard_below(edit self, top: i32, at: Position) {
  @written &= ~cells_below(top)
  @state.remove_slots_below(top)
  for offset in reverse 0..min(top, named_slots) {
    @put(Slot { offset: i32(offset), set_at: at, value: computed })
  }
}

// Puts in doubt each slot that a pointer can reach. If traced, returns the sources of what they
// hold.
pub inline fn Frame.store_through_pointer(edit self) -> Mask {
  doubted = @state.store_through_pointer()
  if @state.exposed == not_exposed { return 0 }

  end = if @state.exposed >= 0 { cells_end } else { 0 }
  lanes.doubt(edit @cells, rows: (end - lowest_near) / 8)
  if traced == 1 { doubted | lanes.sources(@cells, @written & cells_below(end)) } else { 0 }
}

// Takes in another path to the same point. Returns whether that adds to what may be true there.
pub inline fn Frame.join(edit self, other: Frame<traced>) -> Bool {
  // What either path does to a register is never forgotten.
  claim every number in 0..16 {
    @state.registers[number].covers((old @state.registers)[number])
      and @state.registers[number].covers(other.state.registers[number])
  }

  // The cells come first, since an unwritten slot depends on the state's doubts.
  var has_grown = false
  shared = @written & other.written
  if lanes.have_clash(@cells, other.cells, shared) {
    has_grown = @merge_cells(other, @written | other.written)
  } else {
    has_grown = lanes.absorb(edit @cells, other.cells, shared)
    if @written != other.written { has_grown |= @merge_cells(other, @written ^ other.written) }
  }

  has_grown |= @state.join(other.state)
  if traced == 1 {
    has_grown |= other.reachable & ~@reachable != 0
    @reachable |= other.reachable
    for k in 0..16 {
      @register_set_at[k] = min(@register_set_at[k], other.register_set_at[k])
    }

    for k in 0..cell_count {
      theirs = if shared & (u32(1) << k) != 0 { other.cell_set_at[k] } else { never_set }
      @cell_set_at[k] = min(@cell_set_at[k], theirs)
    }
  }

  has_grown
}

inline fn Frame.merge_cells(edit self, other: Frame<traced>, among: u32) -> Bool {
  before = (@state.exposed, @written)
  var has_grown = false
  each_bit(among, cell => {
    mine = @slot(lowest_near + cell)
    joined = @state.merge(mine, other.slot(lowest_near + cell))
    has_grown |= joined != mine
    @cells[cell] = joined
    if traced == 1 and (@written >> cell) & 1 == 0 { @cell_set_at[cell] = other.cell_set_at[cell] }
  })

  @written |= among
  has_grown or before != (@state.exposed, @written)
}

// A Frame with all its slots listed, which usually takes much less room.
pub type Parked { state: State, reachable: Mask, register_set_at: [Position; 16] }

pub fn Frame.parked(self) -> Parked {
  var state = copy @state
  state.slots.reserve_exact(@written.count_ones())
  each_bit(@written, cell => state.put(@slot_in(cell)))
  Parked { state, reachable: @reachable, register_set_at: @register_set_at }
}

pub fn Frame.unpark(edit self, parked: Parked) {
  @state.copy_from(parked.state)
  (@written, @reachable, @register_set_at) = (0, parked.reachable, parked.register_set_at)
  @state.slots.clear()
  for slot in parked.state.slots { @put(slot) }
}

inline fn Frame.slot_in(self, cell: Cell) -> Slot {
  set_at = if traced == 1 { @cell_set_at[cell] } else { never_set }
  Slot { offset: i32(lowest_near + cell), set_at, value: @cells[cell] }
}

// Leaves the state listing all the slots from `top` up that aren't original, and no others.
pub inline fn Frame.list_changed_slots(edit self, top: i32) {
  each_bit(replace(edit @written, 0) & ~cells_below(top), cell => @state.put(@slot_in(cell)))
  if @state.slots.is_empty() { return }
  @state.slots.retain(
    slot => slot.offset >= top and not slot.value.is_original(Place.slot(slot.offset))
  )
}
