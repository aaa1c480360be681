// Chooses what to visit next while facts are settling. The supporting addresses depend on this
// order, though a visit that's known to change nothing can be left out.

// Positions are swept in order, a group at a time, until none in the group is due.
pub type Worklist { due: List<u64> = [], first: Int = 0, end: Int = 0, cursor: Int = 0 }

pub fn Worklist.new() -> Worklist { Worklist {} }

// Starts again with one group of `count` positions, of which none is due.
pub inline fn Worklist.reset(edit self, count: Int) {
  @due.clear()
  for _ in 0..=count / 64 { @due.push(0) }
  @enter_group(0, count)
}

// The same, but all are due.
pub inline fn Worklist.reset_to_all(edit self, count: Int) {
  @due.clear()
  for _ in 0..=count / 64 { @due.push(u64.max_value()) }
  @enter_group(0, count)
}

pub inline fn Worklist.enter_group(edit self, first: Int, end: Int) {
  (@first, @end, @cursor) = (first, end, first)
}

// The position mustn't be in a group that has been finished.
pub inline fn Worklist.add(edit self, position: Int) { @add_if(true, position) }

// This takes no branch.
pub inline fn Worklist.add_if(edit self, is_due: Bool, position: Int) {
  @due[position >> 6] |= u64(is_due) << (position & 63)
}

// Returns none when the group is finished.
pub inline fn Worklist.next(edit self) -> Int? {
  var position = @first_due_from(@cursor)
  if position >= @end {
    position = @first_due_from(@first)
    if position >= @end { return none }
  }

  @due[position >> 6] &= ~(u64(1) << (position & 63))
  @cursor = position + 1
  position
}

// Returns the group's end or more if there's none.
inline fn Worklist.first_due_from(self, from: Int) -> Int {
  var index = from >> 6
  var word = @due[index] & (u64.max_value() <<% (from & 63))
  while word == 0 and index < @end >> 6 {
    index += 1
    word = @due[index]
  }

  64 * index + word.trailing_zeros()
}
