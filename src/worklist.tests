test "a sweep is finished before an earlier item is visited again" {
  step = each(1, 64, 100)
  var work = Worklist(), items = List<Int>()
  work.reset(3 * step + 1)
  work.add(step)
  expect work.next() == step
  for item in [0, 3, 2, 3] { work.add(item * step) }
  while work.next() is some(item) { items.push(item) }
  expect items == [2 * step, 3 * step, 0]
}
