expect find([]) is none
expect find([[1, 2], [3], [3, 3], []]) is none
expect find([[0]]) is some([0, 0])

test "the chain leaves out fragments that only lead to the cycle, and dead ends" {
  expect find([[1], [4, 2], [3], [1], []]) is some([1, 2, 3, 1])
}

test "a chain can be longer than the stack is deep" {
  count = 200_000
  ring: List<List<Size>> = List.filled_by(count, n => [(n + 1) % count])
  expect find(ring)?.size == count + 1
}
