import random
import ./disagreement
import ./grades
import ./helpers { FewEssays, round_of }
import ./scale { Grade }

// Plays one turn, and returns what was shown.
fn play(edit round: Round, tutor: Size, choose: fn(Pair) -> Answer) -> List<Pair> {
  var shown = List<Pair>()
  begin(edit round, tutor)
  while round.desk is some(desk) {
    shown.push(desk.showing.pair)
    _ = answer(edit round, desk.showing, choose(desk.showing.pair))
  }

  shown
}

test "a turn has five pairs, and the tutors take turns until they've seen every pair" {
  var round = round_of([3, 7, none, none, none], ["Ines", "Tom"]), played = List<(Size, Size)>()
  while next_tutor(round) is some(tutor) {
    played.push((tutor, play(edit round, tutor, _ => :passed).size))
  }

  expect played == [(0, 5), (1, 5), (0, 4), (1, 4)]
}

test "the first pairs connect every essay to the examples" {
  var round = round_of([0, 10, none, none, none, none, none], ["Ines"])
  _ = play(edit round, 0, _ => :first)
  expect links.connected(Evidence.of(round)).all(is_connected => is_connected)
}

test "an essay meets its closest rival, which is a stronger one once it has won" {
  (given, next_rival) = each((Answer.second, 3), (Answer.first, 1))
  var round = round_of([1, 3, 5, 7, 9, none], ["Ines"])
  expect play(edit round, 0, _ => given)[..2].map(pair => Int(pair.first)) == [2, next_rival]
}

test "an answer for a pair that has left the desk is refused" {
  var round = round_of([5, none, none], ["Ines"])
  begin(edit round, 0)
  showing = round.desk?.showing else panic("a pair was dealt")
  expect answer(edit round, showing, :first)
  expect not answer(edit round, showing, :second)
}

test "the earlier essay of a pair is on the left about half of the time" {
  pairs = pairs_on_offer(round_of(List.filled(20, none), []), 0)
  expect 80 <= pairs.count(pair => sides(Showing { tutor: 0, pair }).0 == pair.first) <= 110
}

type Step = begin(Bool) | answer(Answer) | walk_away | set_aside(FewEssays, Bool) | leave_and_return

test "no tutor is dealt a pair twice, whatever happens in between" (steps: [Step]) {
  var round = round_of([5, none, none], ["Ines", "Tom"]), seen = Set<Showing>()
  for step in steps {
    before = round.desk
    match step {
      :begin(is_tom) => begin(edit round, if is_tom { 1 } else { 0 })
      :answer(given) => if before is some(desk) { _ = answer(edit round, desk.showing, given) }
      :walk_away => round.clear_desk()
      :set_aside(essay, is_set_aside) => round.set_aside(essay % 3, is_set_aside)
      :leave_and_return => {
        round.remove_tutor(0)
        round.add_tutor("INES")
      }
    }

    if round.desk is some(desk) and round.desk != before { expect seen.add(desk.showing) }
  }
}

// Simulated tutors pick by the essays' true grades, with more or less noise.
test "the estimates find the true grades, and their ranges are honest" {
  set_time_limit(120s)
  (sharpness, most_error) = each((0.7, 1.1), (1.5, 0.7))
  var rng = random.new(1), errors = List<Int>(), covered = 0, divided = 0
  for _ in 0..8 {
    truth: List<F64> = [2.0, 4.0, 6.0, 8.0] + List.filled_by(15, _ => 1.5 + 7.0 * rng.float())
    examples: List<Grade?> = [2, 4, 6, 8]
    var round = round_of(examples + List.filled(15, none), ["A", "B", "C"])
    for turn in 0..21 {
      _ = play(edit round, turn % 3, pair => {
        odds = (sharpness * (truth[pair.first] - truth[pair.second])).exp()
        if rng.chance(odds / (1.0 + odds)) { :first } else { :second }
      })
    }

    evidence = Evidence.of(round)
    divided += disagreement.divisions(evidence, Fit.of(evidence)).size
    for essay, verdict in grades.verdicts(evidence, Fit.of(evidence)) {
      :estimated(estimate) = verdict else continue
      true_grade = truth[essay].round().to_int_clamped()
      errors.push((estimate.grade - true_grade).abs())
      if estimate.low <= true_grade <= estimate.high { covered += 1 }
    }
  }

  expect divided <= 7  // These tutors share one taste, so under 5% of essays should divide them.
  expect errors.size == 120 and covered >= 96
  expect F64(errors.sum()) / 120.0 < most_error
}
