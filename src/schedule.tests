test "a cycle is settled before what leads to it" {
  found = Schedule(Graph.of_lists([[1], [2], [1, 3], []]))
  var visited = List<u32>()
  found.ranking.settle((rank, edit work) => {
    visited.push(found.ranking.order[rank])
    if visited.size == 3 {
      for id in [2, 0] { work.add(found.ranking.rank[id]) }
    }
  })

  expect visited == [3, 2, 1, 2, 0]
}

test "an empty graph has no work" {
  var visits = 0
  Schedule(Graph.new()).ranking.settle((_, edit _work) => visits += 1)
  expect visits == 0
}

test "calls are renumbered by rank, in both directions" {
  found = Schedule(Graph.of_lists([[2, 1, 2], [1], []]))
  expect found.ranking.order == [2, 1, 0] and found.callees_of(2) == [0, 1, 0]

  callers = Callers(found)
  var calls = List<(u32, u32)>()
  callers.each_call_of(0, (caller, bit) => calls.push((caller, bit)))
  expect calls.sorted() == [(2, 0b001), (2, 0b100)]
}

test "a caller is told the same bit for a call as its walk sets, past the 32nd too" {
  lists = [List.filled_by(70, call => call + 1)] + List.filled(70, List<Int>())
  found = Schedule(Graph.of_lists(lists))
  callers = Callers(found)
  for call in 0..70 {
    var bits = List<u32>()
    callers.each_call_of(found.ranking.rank[call + 1], (_, bit) => bits.push(bit))
    expect bits == [call_bit(u32(call))]
  }
}
