// Sets of Places for each routine, in four bytes where possible. The passes look these up at
// random, and a table that fits in the processor's cache is many times quicker.
import ./places { Places, sp_bit }

// Each routine has `n` sets, side by side. `near` has the low half of each one's mask, and its bit
// for sp says that the whole set is in `wide`.
pub type PlacesTable<n> { near: List<[u32; n]>, wide: Map<(Int, Int), Places> = Map() }

pub fn PlacesTable.new<n>(count: Int) -> PlacesTable<n> {
  PlacesTable { near: List.filled(count, [u32(0); n]) }
}

pub spec fn PlacesTable.at(self, routine: Int, column: Int) -> Places {
  opaque

  sets = @near.get(routine) else return Places {}
  mask = u64(sets.get(column) else 0)
  if mask & sp_bit == 0 { Places { mask } } else { @wide.get((routine, column)) else Places {} }
}

pub inline fn PlacesTable.get(self, routine: Int, column: Int = 0) -> Places {
  claim result == @at(routine, column)

  mask = u64(@near[routine][column])
  if mask & sp_bit == 0 { Places { mask } } else { @get_wide(routine, column) }
}

fn PlacesTable.get_wide(self, routine: Int, column: Int) -> Places { @wide[(routine, column)] }

pub inline fn PlacesTable.set(edit self, routine: Int, column: Int, places: Places) {
  require places.mask & sp_bit == 0
  claim every other: Int {
    every side in 0..n {
      @at(other, side)
        == if other == routine and side == column { places } else { (old self).at(other, side) }
    }
  }

  if (places.mask >> 32) | places.pushed == 0 {
    @near[routine][column] = u32(places.mask)
  } else {
    @set_wide(routine, column, places)
  }
}

fn PlacesTable.set_wide(edit self, routine: Int, column: Int, places: Places) {
  @near[routine][column] = u32(sp_bit)
  @wide[(routine, column)] = places
}

pub inline fn PlacesTable.prefetch(self, routine: Int) { @near.prefetch(routine) }

// One column's sets, in another order.
pub fn PlacesTable.gathered(self, routines: [u32], column: Int) -> PlacesTable<1> {
  var table = PlacesTable<1>(routines.size)
  for to, from in routines { table.set(to, 0, @get(from, column)) }
  table
}
