import random
import ./classes { is_picked }
import ./scale { Grade }

// Each pick is (tutor, winner, loser).
fn picks_of(picks: [(Size, Size, Size)]) -> List<Pick> {
  picks.map(((tutor, winner, loser)) => Pick { tutor, winner, loser })
}

// Each division is (essay, admirer, critic).
fn divided(known_grades: [Grade?], picks: [(Size, Size, Size)]) -> List<(Size, Size, Size)> {
  evidence = Evidence { top: 10, known_grades, picks: picks_of(picks) }
  divisions(evidence, Fit.of(evidence)).map(it => (it.essay, it.admirer.tutor, it.critic.tutor))
}

test "an essay divides the tutors if one always picks it and another never does" {
  picks: List<(Size, Size, Size)> = [
    (1, 0, 1), (0, 1, 0), (1, 0, 2), (0, 2, 0), (1, 0, 3), (0, 3, 0),
  ]
  expect divided([none, 5, 5, 5], picks) == [(0, 1, 0)]
  expect divided([none, 5, 5, 5], picks[..4]).is_empty()
}

test "it doesn't if one saw it against weak rivals and the other against strong ones" {
  picks: List<(Size, Size, Size)> = [
    (0, 0, 1), (0, 0, 2), (0, 0, 3), (1, 4, 0), (1, 5, 0), (1, 6, 0),
  ]
  expect divided([none, 2, 2, 2, 8, 8, 8], picks).is_empty()
}

test "a tutor who is alone divides nobody" {
  picks: List<(Size, Size, Size)> = [(0, 1, 0), (0, 2, 0), (0, 0, 3), (0, 0, 4)]
  expect divided([none, 2, 2, 8, 8], picks).is_empty()
}

test "a pair is split only if tutors called it both ways" {
  cast = votes(picks_of([(0, 2, 1), (0, 0, 1), (1, 1, 2), (2, 2, 1), (1, 0, 1)]))
  expect cast.map(it => (it.count(), it.is_split())) == [(3, true), (2, false)]
  expect cast[0] == Votes { pair: Pair { first: 1, second: 2 }, for_first: [1], for_second: [0, 2] }
}

// Ten classes of 16 essays, in which each tutor judges about half of the pairs. Tutors share one
// taste, except that half of them put essay 0 `split` grades higher, and the rest as much lower. It
// returns the essays that were said to divide them.
fn simulate_divisions(tutors: Size, split: F64 = 0.0) -> List<Size> {
  var rng = random.new(1), found = List<Size>()
  known_grades: List<Grade?> = List.filled(12, none) + [2, 4, 6, 8]
  for _ in 0..10 {
    truth: List<F64> =
      [5.0] + List.filled_by(11, _ => 3.0 + 4.0 * rng.float()) + [2.0, 4.0, 6.0, 8.0]
    var picks = List<(Size, Size, Size)>()
    for tutor in 0..tutors {
      var opinions = copy truth
      opinions[0] += if tutor % 2 == 0 { split } else { -split }
      for second in 0..16 {
        for first in 0..second {
          if rng.chance(0.5) { continue }
          is_first = is_picked(edit rng, 1.0, opinions[first] - opinions[second])
          picks.push(if is_first { (tutor, first, second) } else { (tutor, second, first) })
        }
      }
    }

    found.extend(divided(known_grades, picks).map(division => division.0))
  }

  found
}

test "eight tutors who share one taste are divided by under 5% of essays" {
  expect simulate_divisions(8).size < 8
}

test "however many tutors there are, flukes are rare and a real division is found" {
  set_time_limit(120s)
  tutors = each(3, 4, 6, 12, 20)
  expect simulate_divisions(tutors).size < 8
  expect simulate_divisions(tutors, split: 2.0).count(essay => essay == 0) >= 8
}

test "two camps divide over an essay, though each tutor has only seen it three times" {
  var picks = List<(Size, Size, Size)>()
  for tutor in 0..each(4, 8, 20) {
    for rival in 1..=3 {
      picks.push(if tutor % 2 == 0 { (tutor, 0, rival) } else { (tutor, rival, 0) })
    }
  }

  expect divided([none, 5, 5, 5], picks) == [(0, 0, 1)]
}
