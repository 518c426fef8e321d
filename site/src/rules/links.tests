import ./helpers { marks, round_of }

test "a chain connects an essay, in whatever order its comparisons were made" {
  evidence = marks([5, none, none, none, none, none], [(3, 2), (4, 5), (1, 2), (1, 0)])
  expect connected(evidence) == [true, true, true, true, false, false]
}

test "an example that's set aside anchors nothing" {
  var round = round_of([3, 7], [])
  round.set_aside(0, true)
  expect connected(Evidence.of(round)) == [false, true]
}

expect connected(marks([none, none], [(0, 1)])) == [false, false]
expect connected(marks([], [])).is_empty()
