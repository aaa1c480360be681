// A set of Places for each routine, in four bytes where possible. The passes look these up at
// random, and a table that fits in the processor's cache is many times quicker.
import ./places { Places, sp_bit }

// `near` has the low half of each mask. Its bit for sp says that the whole set is in `wide`.
pub type PlacesTable { near: List<u32>, wide: Map<Int, Places> = Map() }

pub fn PlacesTable.new(count: Int) -> PlacesTable {
  PlacesTable { near: List.filled(count, u32(0)) }
}

pub inline fn PlacesTable.get(self, index: Int) -> Places {
  mask = u64(@near[index])
  if mask & sp_bit == 0 { Places { mask } } else { @get_wide(index) }
}

fn PlacesTable.get_wide(self, index: Int) -> Places { @wide[index] }

// The places don't include sp.
pub inline fn PlacesTable.set(edit self, index: Int, places: Places) {
  if (places.mask >> 32) | places.pushed == 0 {
    @near[index] = u32(places.mask)
  } else {
    @set_wide(index, places)
  }
}

fn PlacesTable.set_wide(edit self, index: Int, places: Places) {
  @near[index] = u32(sp_bit)
  @wide[index] = places
}

// The same sets, in another order.
pub fn PlacesTable.gathered(self, indexes: [u32]) -> PlacesTable {
  var table = PlacesTable(indexes.size)
  for to, from in indexes { table.set(to, @get(from)) }
  table
}
