fn sweep<levels>(step: Int) -> List<Int> {
  var work = Worklist<levels>(), items = List<Int>()
  work.reset(3 * step + 1)
  work.add(step)
  items.push(work.next() else -1)
  for item in [0, 3, 2, 3] { work.add(item * step) }
  while work.next() is some(item) { items.push(item) }
  items
}

test "a sweep is finished before an earlier item is visited again" {
  step = each(1, 21, 64, 100, 1365, 4096, 5000)
  expected: List<Int> = [step, 2 * step, 3 * step, 0]
  expect sweep<1>(step) == expected and sweep<2>(step) == expected
}
