test "a sweep is finished before an earlier item is visited again" {
  step = each(1, 64, 100)
  var work = Worklist(), items = List<Int>()
  work.reset(3 * step + 1)
  work.add(step)
  expect work.next() == step
  for item in [0, 3, 2, 3] { work.add(item * step) }
  while work.next() is some(item) { items.push(item) }
  expect items == [2 * step, 3 * step, 0]
}

test "a cycle is settled before what leads to it" {
  ranking = Ranking.leaves_first(Graph.of_lists([[1], [2], [1, 3], []]))
  var visited = List<u32>()
  ranking.settle((position, edit work) => {
    visited.push(ranking.order[position])
    if visited.size == 3 {
      for node in [2, 0] { work.add(ranking.rank[node]) }
    }
  })

  expect visited == [3, 2, 1, 2, 0]
}

test "an empty graph has no work" {
  var visits = 0
  Ranking.leaves_first(Graph.new()).settle((_, edit _work) => visits += 1)
  expect visits == 0
}
