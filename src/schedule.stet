// Puts the routines in the order in which they're visited while facts settle. A routine's rank is
// its place in that order.
import graph { Graph }
import ./worklist { Worklist }

// Each group is a cycle of calls, or a routine that's on none, so that one is visited only once.
pub type Ranking {
  pub readonly order: List<u32>,  // the ids, by rank
  pub readonly rank: List<u32>,   // by id
  group_ends: List<u32>,
}

pub fn Ranking.callers_first(calls: Graph) -> Ranking { leaves_first(calls.reversed()) }

// Each group comes after all that the edges lead to from it.
fn leaves_first(edges: Graph) -> Ranking {
  components = edges.strongly_connected_components()
  var rank = List.filled(edges.node_count, u32(0)), end = 0
  for position, id in components.order { rank[id] = u32(position) }
  group_ends = List.filled_by(components.count, component => {
    end += components.members(component).size
    u32(end)
  })

  Ranking { order: components.order, rank, group_ends }
}

// Visits every rank, and again whenever a visit makes it due.
pub inline fn Ranking.settle(self, visit: fn(Int, edit Worklist<2>)) {
  var work = Worklist<2>(), first = 0
  work.reset_to_all(@order.size)
  for end in @group_ends {
    work.enter_group(first, end)
    while work.next() is some(rank) { visit(rank, edit work) }
    first = end
  }
}

// A ranking with callees first, and the calls renumbered by it so that a sweep reads them in order.
pub type Schedule { pub readonly ranking: Ranking, callees: Edges }

pub fn Schedule.new(calls: Graph) -> Schedule {
  ranking = leaves_first(calls)
  var callees = Edges { starts: [0], targets: [] }
  callees.starts.reserve_exact(calls.node_count)
  callees.targets.reserve_exact(calls.targets.size)
  for id in ranking.order {
    for callee in calls.successors(id) { callees.targets.push(ranking.rank[callee]) }
    callees.starts.push(u32(callees.targets.size))
  }

  Schedule { ranking, callees }
}

// The rank of each call's target, in the order of the calls' numbers.
pub inline fn Schedule.callees_of(self, rank: Int) -> [u32] { @callees.from(rank) }

type Edges { starts: List<u32>, targets: List<u32> }

inline fn Edges.from(self, node: Int) -> [u32] { @targets[@starts[node]..@starts[node + 1]] }

// Each target is a caller's rank, times 32, plus the low five bits of the call's number.
pub type Callers { edges: Edges }

pub fn Callers.new(schedule: Schedule) -> Callers {
  count = schedule.ranking.order.size
  var starts = List.filled(count + 1, u32(0)), total: u32 = 0
  for callee in schedule.callees.targets { starts[callee] += 1 }
  for edit start in starts {
    total += start
    start = total
  }

  // Each start is now where its range ends, and goes down as the range is filled.
  var targets = List.filled(total, u32(0))
  for caller in 0..count {
    for number, callee in schedule.callees_of(caller) {
      starts[callee] -= 1
      targets[starts[callee]] = u32(32 * caller + number % 32)
    }
  }

  Callers { edges: Edges { starts, targets } }
}

// A bit that stands for one of a routine's calls, and for every 32nd call after it.
pub inline fn call_bit(number: u32) -> u32 { u32(1) << Int(number & 31) }

// Visits each call of a routine, with the caller's rank and the call's bit.
pub inline fn Callers.each_call_of(self, rank: Int, visit: fn(u32, u32)) {
  for call in @edges.from(rank) { visit(call >> 5, call_bit(call)) }
}
