// Chooses what to visit next while facts are settling.
import bitset { BitSet }
import graph { Graph }

// Items are numbered from 0, and are all due at first unless it's made by `starting_at`. They're
// swept in order, a group at a time, until none in the group is due.
pub type Worklist {
  order: List<u32>,
  rank: List<u32>,       // each item's position in `order`
  group_end: List<u32>,  // by rank
  due: BitSet,           // by rank
  start: Int = 0,
  cursor: Int = 0,
}

// One group, in which only `first` is due.
pub fn Worklist.starting_at(first: Size, count: Size) -> Worklist {
  order = List.filled_by(count, item => u32(item))
  Worklist {
    rank: order,
    order,
    group_end: List.filled(count, u32(count)),
    due: BitSet.of([first]),
  }
}

// One group, which is swept from the last item to the first.
pub fn Worklist.backward(count: Size) -> Worklist {
  order = List.filled_by(count, position => u32(count - 1 - position))
  var due = BitSet.new()
  _ = due.add_range(0, count)
  Worklist { rank: order, order, group_end: List.filled(count, u32(count)), due }
}

// Each group is a cycle of the graph, or a node that's on none, and comes after all that it leads
// to. So a node that's on no cycle is visited once.
pub fn Worklist.leaves_first(edges: Graph) -> Worklist {
  components = edges.strongly_connected_components()
  var rank = List.filled(edges.node_count, u32(0)), group_end = List<u32>(), due = BitSet.new()
  for position, item in components.order {
    rank[item] = u32(position)
    due.add(position)
  }

  for component in 0..components.count {
    size = components.members(component).size
    group_end.grow_by(size, u32(group_end.size + size))
  }

  Worklist { order: components.order, rank, group_end, due }
}

// The item mustn't be in a group that has been finished.
pub fn Worklist.add(edit self, item: Int) {
  require @rank[item] >= @start

  @due.add(@rank[item])
}

pub fn Worklist.is_group_finished(self) -> Bool {
  @due.first_from(@start) is not some(position) or position >= @group_end[@start]
}

pub fn Worklist.restart_sweep(edit self) { @cursor = @start }

pub fn Worklist.next(edit self) -> Int? {
  position = match @due.first_from(@cursor) {
    some(ahead) if ahead < @group_end[@start] => ahead
    else => try @due.first_from(@start)
  }

  if position >= @group_end[@start] { @start = @group_end[@start] }
  @due.remove(position)
  @cursor = position + 1
  Int(@order[position])
}
