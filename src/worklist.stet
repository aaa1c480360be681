// Chooses what to visit next while facts are settling. The supporting addresses depend on this
// order, though a visit that's known to change nothing can be left out.
import ./places { has_bit }

// Positions are swept in order, a group at a time, until none in the group is due. With two
// `levels` of bits, a sweep of a long group that has little due is quick too.
pub type Worklist<levels> {
  due: List<u64> = [],
  busy: List<u64> = [],  // has a bit for each word of `due` that isn't 0
  count: Int = 0,
  pub readonly first: Int = 0,
  pub readonly end: Int = 0,
  cursor: Int = 0,
}
  claim levels == 1 or every index in 0..@due.size { @due[index] == 0 or is_set(@busy, index) }

spec fn is_set(words: [u64], position: Int) -> Bool {
  0 <= position < 64 * words.size and has_bit(words[position / 64], position % 64)
}

pub spec fn Worklist.is_due(self, position: Int) -> Bool { is_set(@due, position) }

pub fn Worklist.new<levels>() -> Worklist<levels> { Worklist {} }

// Starts again with one group of `count` positions, of which none is due.
pub inline fn Worklist.reset(edit self, count: Int) {
  claim @first == 0 and @end == count and every position: Int { not @is_due(position) }

  @fill(count, 0)
}

// The same, but all are due.
pub inline fn Worklist.reset_to_all(edit self, count: Int) { @fill(count, u64.max_value()) }

inline fn Worklist.fill(edit self, count: Int, word: u64) {
  require word == 0 or word == u64.max_value()

  @count = count
  @due.clear()
  for _ in 0..=count >> 6 { @due.push(word) }
  if levels == 2 { @busy = List.filled((count >> 12) + 2, word) }
  @enter_group(0, count)
}

pub inline fn Worklist.enter_group(edit self, first: Int, end: Int) {
  (@first, @end, @cursor) = (first, end, first)
}

pub inline fn Worklist.group_size(self) -> Int { @end - @first }

// The position mustn't be in a group that has been finished.
pub inline fn Worklist.add(edit self, position: Int) { @add_if(true, position) }

// This takes no branch.
pub inline fn Worklist.add_if(edit self, is_due: Bool, position: Int) {
  claim @first == old @first and @end == old @end
  claim every other: Int {
    @is_due(other) == ((old self).is_due(other) or (is_due and other == position))
  }

  @due[position >> 6] |= u64(is_due) << (position & 63)
  if levels == 2 {
    @busy[position >> 12] |= u64(is_due) << ((position >> 6) & 63)
  }
}

// Returns none when the group is finished.
pub inline fn Worklist.next(edit self) -> Int? {
  // A position stays due until it's returned, and the group isn't finished while any is due.
  claim every position: Int {
    result == position or @is_due(position) == (old self).is_due(position)
  }

  claim if result is none {
    every position in @first..@end { not @is_due(position) }
  }

  claim @first == old @first and @end == old @end
  claim if levels == 1 and result is some(position) { (old self).is_due(position) }

  var position = @first_due_from(@cursor, @end)
  if position >= @end {
    position = @first_due_from(@first, @end)
    if position >= @end { return none }
  }

  index = position >> 6
  @due[index] &= ~(u64(1) << (position & 63))
  if levels == 2 {
    @busy[index >> 6] &= ~(u64(@due[index] == 0) << (index & 63))
  }

  @cursor = position + 1
  position
}

// What `next` would return now, unless the sweep is over.
pub inline fn Worklist.peek(self) -> Int? { @peek_after(@cursor - 1) }

pub inline fn Worklist.peek_after(self, position: Int) -> Int? { @first_due(position + 1, @end) }

// The first due position in a range, whatever its group.
pub inline fn Worklist.first_due(self, from: Int, end: Int) -> Int? {
  found = @first_due_from(from, end)
  if found < end { found } else { none }
}

// Returns `end` or more if there's none.
inline fn Worklist.first_due_from(self, from: Int, end: Int) -> Int {
  claim every position in from..min(result, end) { not @is_due(position) }
  claim levels != 1 or result >= end or @is_due(result)

  if levels == 1 { return first_bit_from(@due, from, end) }
  word = @due[from >> 6] >> (from & 63)
  if word != 0 { return from + word.trailing_zeros() }
  index = first_bit_from(@busy, (from >> 6) + 1, end >> 6)
  if index > end >> 6 { end } else { 64 * index + @due[index].trailing_zeros() }
}

// Returns more than `last` if there's none up to that.
inline fn first_bit_from(words: [u64], from: Int, last: Int) -> Int {
  claim every position in from..min(result, last + 1) { not is_set(words, position) }
  claim result > last or is_set(words, result)

  var index = from >> 6
  var word = words[index] & (u64.max_value() <<% (from & 63))
  while word == 0 and index < last >> 6 {
    invariant every position in from..64 * index + 64 {
      is_set(words, position) == (position / 64 == index and has_bit(word, position % 64))
    }

    index += 1
    word = words[index]
  }

  64 * index + word.trailing_zeros()
}

// Looks at the next few due positions, for a pass whose visits are quicker than a read from memory.
// It can then start their reads together.
pub type Lookahead { positions: [u32; 16] = [0; 16], first: Int = 0, last: Int = -1 }

pub fn Lookahead.new() -> Lookahead { Lookahead {} }

// Called as each position's turn comes. `prefetch` isn't called if it has been given that one.
pub inline fn Lookahead.advance(edit self, position: Int, work: Worklist<2>, prefetch: fn([u32])) {
  if @first <= position <= @last { return }

  // The later groups are far off if this one is large.
  end = if work.group_size() > @positions.size { work.end } else { work.count }
  (@first, @last, @positions[0]) = (position, position, u32(position))
  var count = 1
  while count < @positions.size and work.first_due(@last + 1, end) is some(next) {
    (@last, @positions[count]) = (next, u32(next))
    count += 1
  }

  prefetch(@positions[..count])
}
