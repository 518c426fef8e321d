import ./helpers { FewEssays, Mark, generated, marks }

fn verdicts_on(evidence: Evidence) -> List<Verdict> { verdicts(evidence, Fit.of(evidence)) }

// The doubts about essay 2, where essays 0 and 1 are examples that were graded 4 and 6.
fn doubts_after(wins: [(Size, Size)], times: Size = 1) -> List<Doubt> {
  evidence = marks([4, 6, none, none], wins.flat_map(win => List.filled(times, win)))
  :estimated(estimate) = verdicts_on(evidence)[2] else panic("it's connected")
  estimate.doubts
}

test "essays that have only met each other have no grade" {
  verdicts = verdicts_on(marks([7, none, none], [(1, 2), (1, 2)]))
  expect verdicts == [:example(7), :unconnected, :unconnected]
}

test "each doubt has its own cause" {
  expect doubts_after([(2, 0), (1, 2)], times: 3).is_empty()
  expect doubts_after([(2, 0), (1, 2)], times: 2) == [:few_comparisons]
  expect doubts_after([(2, 0), (1, 2), (2, 0), (1, 2), (2, 0)]).is_empty()
  expect doubts_after([(2, 1)], times: 30) == [:won_all, :above_examples]
  expect doubts_after([(0, 2)], times: 30) == [:lost_all, :below_examples]
  expect doubts_after([(3, 0), (1, 3), (2, 3), (3, 2), (2, 3), (3, 2), (2, 3), (3, 2)])
    == [:wide_range]
}

test "an example that has never been compared doesn't vouch for a grade" {
  expect doubts_after([(3, 0), (2, 3), (3, 2), (2, 3), (3, 2), (3, 2)])
    == [:above_examples, :wide_range]
}

test "a range and its chances come from the normal distribution" {
  estimate =
    estimate_for(1, marks([5, none], [(0, 1)]), Belief { mean: 9.0, deviation: 1.0 }, false)
  expect (estimate.low, estimate.grade, estimate.high) == (8, 9, 10)
  expect estimate.chances(10)[7..].map(chance => chance.round_to(3)) == [0.061, 0.242, 0.383, 0.309]
}

test "a range holds its grade, and four fifths of the chances" (
  examples: [(FewEssays, Mark)],
  wins: [(FewEssays, FewEssays)],
) {
  for verdict in verdicts_on(generated(examples, wins)) {
    :estimated(estimate) = verdict else continue
    expect estimate.low <= estimate.grade <= estimate.high
    expect estimate.chances(10)[estimate.low..=estimate.high].sum() >= 0.8
    expect estimate.chances(10).sum().round_to(9) == 1.0
  }
}
