import ./helpers { marks }

test "a chain connects an essay, in whatever order its comparisons were made" {
  evidence = marks([5, none, none, none, none, none], [(3, 2), (4, 5), (1, 2), (1, 0)])
  expect connected(evidence) == [true, true, true, true, false, false]
}

expect connected(marks([none, none], [(0, 1)])) == [false, false]
expect connected(marks([], [])).is_empty()
