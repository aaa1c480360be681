// What may be true where each block of a routine starts, during a walk.
import ./frame { Frame, Parked }

// Only this many blocks get whole Frames, or a very long routine would take too much memory.
const framed_blocks = 1024

pub type Entries<traced> {
  walk: Size = 0,  // counts the walks
  pub readonly block_count: Size = 0,
  framed: List<Entry<traced>> = [],
  parked: List<Parked?> = [],  // for the later blocks
  spare: Frame<traced> = Frame {},

  // Each block's entry, however it's kept. It's none until the block is reached.
  pub readonly frames: ProofOnly<List<Frame<traced>?>> = proof_only([]),
}
  claim @frames.size == @block_count
  claim every entry in @framed { entry.walk <= @walk }
  claim every block, frame in @frames {
    if block < framed_blocks {
      block < @framed.size and is_framed(frame, @framed[block], @walk)
    } else {
      block - framed_blocks < @parked.size and is_parked(frame, @parked[block - framed_blocks])
    }
  }

spec fn is_framed<traced>(frame: Frame<traced>?, entry: Entry<traced>, walk: Int) -> Bool {
  reached = frame else return entry.walk != walk
  entry.walk == walk and entry.frame == reached and reached.lists_no_cells()
}

spec fn is_parked<traced>(frame: Frame<traced>?, parked: Parked?) -> Bool {
  reached = frame else return parked is none
  parked is some(kept) and reached.is_listed_in(kept.state)
}

// It's left over from another routine unless `walk` is the current one.
type Entry<traced> { walk: Int = 0, frame: Frame<traced> = Frame {} }

pub fn Entries.new<traced>() -> Entries<traced> { Entries {} }

// Starts again, with none of the blocks reached.
pub inline fn Entries.reset(edit self, block_count: Size) {
  claim @frames.size == block_count and every frame in @frames { frame is none }

  (@walk, @block_count) = (@walk + 1, block_count)
  @frames = proof_only(range_list(0, block_count).map(_ => none))
  if @framed.size < min(block_count, framed_blocks) {
    @framed.grow_to(min(block_count, framed_blocks), Entry {})
  }

  if block_count > framed_blocks { @parked = List.filled(block_count - framed_blocks, none) }
}

// The block has to have been reached.
pub inline fn Entries.load(self, block: Int, edit into: Frame<traced>) {
  claim if @frames.get(block) is some(some(entry)) { into.covers(entry) and into.lists_no_cells() }

  if block < framed_blocks { return into.copy_from(@framed[block].frame) }
  into.unpark(
    @parked[block - framed_blocks] else panic("a block is due only once it's been reached")
  )
}

// What came of a path's reaching a block. After the `first`, the block's entry is just that path's.
pub type Arrival = first | something_new | nothing_new

pub inline fn Entries.arrive(edit self, block: Int, path: Frame<traced>) -> Arrival {
  require 0 <= block < @block_count
  proved require path.lists_no_cells()
  claim has_arrived(old @frames, @frames, block, path, result)

  if block >= framed_blocks { return @arrive_at_parked(block, path) }
  edit entry = @framed[block]
  var arrival = Arrival.first
  if entry.walk == @walk {
    arrival = if entry.frame.join(path) { :something_new } else { :nothing_new }
  } else {
    entry.walk = @walk
    entry.frame.copy_from(path)
  }

  @frames = proof_only(@frames.with_item_at(block, @framed[block].frame))
  arrival
}

simd fn Entries.arrive_at_parked(edit self, block: Int, path: Frame<traced>) -> Arrival {
  proved require framed_blocks <= block < @frames.size and path.lists_no_cells()
  claim has_arrived(old @frames, @frames, block, path, result)

  index = block - framed_blocks
  @spare.unpark(@parked[index] else {
    @parked[index] = path.parked()
    @frames = proof_only(@frames.with_item_at(block, path))
    return :first
  })

  has_grown = @spare.join(path)
  @parked[index] = @spare.parked()
  @frames = proof_only(@frames.with_item_at(block, @spare))
  if has_grown { :something_new } else { :nothing_new }
}

// The block's entry has taken in the path, no other has changed, and the answer hides no change.
pub spec fn has_arrived<traced>(
  before: [Frame<traced>?],
  after: [Frame<traced>?],
  block: Int,
  path: Frame<traced>,
  arrival: Arrival,
) -> Bool {
  0 <= block < before.size
    and after.size == before.size
    and (every other in 0..before.size { other == block or after[other] == before[other] })
    and after[block] is some(entry)
    and entry.covers(path)
    and match before[block] {
      none => arrival == :first and path.covers(entry)
      some(earlier) => arrival != :first
        and entry.covers(earlier)
        and (arrival == :something_new or earlier.covers(entry))
    }
}
