fn Worklist.drain(edit self) -> List<Int> {
  var items = List<Int>()
  while @next() is some(item) { items.push(item) }
  items
}

test "a sweep is finished before an earlier item is visited again" {
  var work = Worklist.starting_at(1, 4)
  expect work.next() == 1
  for item in [0, 3, 2, 3] { work.add(item) }
  expect work.drain() == [2, 3, 0]
}

test "a cycle is settled before what leads to it" {
  var work = Worklist.leaves_first(Graph.of_lists([[1], [2], [1, 3], []]))
  expect [work.next(), work.next(), work.next()] == [3, 2, 1]
  work.add(2)
  work.add(0)
  expect work.drain() == [2, 0]
}

test "an empty graph has no work" {
  var work = Worklist.leaves_first(Graph.new())
  expect work.drain().is_empty()
}
