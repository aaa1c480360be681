// What may be true where each block of a routine starts, during a walk.
import ./frame { Frame, Parked }

// Only this many blocks get whole Frames, or a very long routine would take too much memory.
const framed_blocks = 1024

pub type Entries<traced> {
  walk: Int = 0,  // counts the walks
  framed: List<Entry<traced>> = [],
  parked: List<Parked?> = [],  // for the later blocks
  spare: Frame<traced> = Frame {},
}

// It's left over from another routine unless `walk` is the current one.
type Entry<traced> { walk: Int = 0, frame: Frame<traced> = Frame {} }

pub fn Entries.new<traced>() -> Entries<traced> { Entries {} }

// Starts again, with none of the blocks reached.
pub inline fn Entries.reset(edit self, block_count: Int) {
  @walk += 1
  if @framed.size < min(block_count, framed_blocks) {
    @framed.grow_to(min(block_count, framed_blocks), Entry {})
  }

  if block_count > framed_blocks { @parked = List.filled(block_count - framed_blocks, none) }
}

// The block has to have been reached.
pub inline fn Entries.load(self, block: Int, edit into: Frame<traced>) {
  if block < framed_blocks { return into.copy_from(@framed[block].frame) }
  into.unpark(
    @parked[block - framed_blocks] else panic("a block is due only once it's been reached")
  )
}

// What came of a path's reaching a block. After the `first`, the block's entry is just that path's.
pub type Arrival = first | something_new | nothing_new

pub inline fn Entries.arrive(edit self, block: Int, path: Frame<traced>) -> Arrival {
  if block >= framed_blocks { return @arrive_at_parked(block - framed_blocks, path) }
  edit entry = @framed[block]
  if entry.walk == @walk {
    return if entry.frame.join(path) { :something_new } else { :nothing_new }
  }

  entry.walk = @walk
  entry.frame.copy_from(path)
  :first
}

simd fn Entries.arrive_at_parked(edit self, index: Int, path: Frame<traced>) -> Arrival {
  @spare.unpark(@parked[index] else {
    @parked[index] = path.parked()
    return :first
  })

  has_grown = @spare.join(path)
  @parked[index] = @spare.parked()
  if has_grown { :something_new } else { :nothing_new }
}
