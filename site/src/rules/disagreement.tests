import ./scale { Grade }

// Each pick is (tutor, winner, loser).
fn picks_of(picks: [(Size, Size, Size)]) -> List<Pick> {
  picks.map(((tutor, winner, loser)) => Pick { tutor, winner, loser })
}

// Each division is (essay, admirer, critic).
fn divided(known_grades: [Grade?], picks: [(Size, Size, Size)]) -> List<(Size, Size, Size)> {
  evidence = Evidence { top: 10, known_grades, picks: picks_of(picks) }
  divisions(evidence, Fit.of(evidence)).map(it => (it.essay, it.admirer.tutor, it.critic.tutor))
}

test "an essay divides the tutors if one always picks it and another never does" {
  picks: List<(Size, Size, Size)> = [
    (1, 0, 1), (0, 1, 0), (1, 0, 2), (0, 2, 0), (1, 0, 3), (0, 3, 0),
  ]
  expect divided([none, 5, 5, 5], picks) == [(0, 1, 0)]
  expect divided([none, 5, 5, 5], picks[..4]).is_empty()
}

test "it doesn't if one saw it against weak rivals and the other against strong ones" {
  picks: List<(Size, Size, Size)> = [
    (0, 0, 1), (0, 0, 2), (0, 0, 3), (1, 4, 0), (1, 5, 0), (1, 6, 0),
  ]
  expect divided([none, 2, 2, 2, 8, 8, 8], picks).is_empty()
}

test "a tutor who is alone divides nobody" {
  picks: List<(Size, Size, Size)> = [(0, 1, 0), (0, 2, 0), (0, 0, 3), (0, 0, 4)]
  expect divided([none, 2, 2, 8, 8], picks).is_empty()
}

test "a pair is split only if tutors called it both ways" {
  cast = votes(picks_of([(0, 2, 1), (0, 0, 1), (1, 1, 2), (2, 2, 1), (1, 0, 1)]))
  expect cast.map(it => (it.count(), it.is_split())) == [(3, true), (2, false)]
  expect cast[0] == Votes { pair: Pair { first: 1, second: 2 }, for_first: [1], for_second: [0, 2] }
}
