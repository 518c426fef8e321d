import random
import ./classes { Accuracy, Class, four_examples }
import ./disagreement
import ./helpers { FewEssays, Mark, generated, marks }
import ./scale { Scale }

fn verdicts_on(evidence: Evidence) -> List<Verdict> { verdicts(evidence, Fit.of(evidence)) }

// The doubts about essay 2, where essays 0 and 1 are examples that were graded 4 and 6.
fn doubts_after(wins: [(Size, Size)], times: Size = 1) -> List<Doubt> {
  evidence = marks([4, 6, none, none], wins.flat_map(win => List.filled(times, win)))
  :estimated(estimate) = verdicts_on(evidence)[2] else panic("it's connected")
  estimate.doubts
}

test "essays that have only met each other have no grade" {
  verdicts = verdicts_on(marks([7, none, none], [(1, 2), (1, 2)]))
  expect verdicts == [:example(7), :unconnected, :unconnected]
}

test "each doubt has its own cause" {
  expect doubts_after([(2, 0), (1, 2)], times: 3).is_empty()
  expect doubts_after([(2, 0), (1, 2)], times: 2) == [:few_comparisons]
  expect doubts_after([(2, 0), (1, 2), (2, 0), (1, 2), (2, 0)]).is_empty()
  expect doubts_after([(2, 1)], times: 30) == [:won_all, :above_examples]
  expect doubts_after([(0, 2)], times: 30) == [:lost_all, :below_examples]
  expect doubts_after([(3, 0), (1, 3), (2, 3), (3, 2), (2, 3), (3, 2), (2, 3), (3, 2)])
    == [:unbracketed, :wide_range]
  expect doubts_after([(2, 0), (0, 2), (2, 1), (1, 2), (2, 3)]) == [:wide_range]
}

test "a grade settles only between examples that it has met, and that are close together" {
  (weak, strong, rivals, is_settled) = each(
    (3, 7, [0, 1], true),
    (2, 7, [0, 1], false),
    (3, 7, [0, 3], false),
    (3, 7, [3, 1], false),
    (5, 9, [0, 3], true),
  )
  wins: List<(Size, Size)> =
    rivals.flat_map(rival => List.filled(3, (Size(rival), Size(2)))) + [(2, 3), (3, 0), (1, 3)]
  evidence = marks([Grade(weak), Grade(strong), none, none], wins)
  estimate = estimate_for(2, evidence, Belief { mean: 5.0, deviation: 0.5 }, false)
  expect estimate.doubts == if is_settled { [] } else { [:unbracketed] }
}

test "an example that has never been compared doesn't vouch for a grade" {
  expect doubts_after([(3, 0), (2, 3), (3, 2), (2, 3), (3, 2), (3, 2)])
    == [:above_examples, :wide_range]
}

test "a range and its chances come from the normal distribution" {
  estimate =
    estimate_for(1, marks([5, none], [(0, 1)]), Belief { mean: 9.0, deviation: 1.0 }, false)
  expect (estimate.low, estimate.grade, estimate.high) == (8, 9, 10)
  expect estimate.chances(10)[7..].map(chance => chance.round_to(3)) == [0.061, 0.242, 0.383, 0.309]
}

test "a range holds its grade, and four fifths of the chances" (
  examples: [(FewEssays, Mark)],
  wins: [(FewEssays, FewEssays)],
) {
  for verdict in verdicts_on(generated(examples, wins)) {
    :estimated(estimate) = verdict else continue
    expect estimate.low <= estimate.grade <= estimate.high
    expect estimate.chances(10)[estimate.low..=estimate.high].sum() >= 0.8
    expect estimate.chances(10).sum().round_to(9) == 1.0
  }
}

// Three tutors pick by the essays' true grades, with more or less noise.
test "the estimates find the true grades, and their ranges are honest" {
  set_time_limit(120s)
  (sharpness, most_error) = each((0.7, 1.1), (1.5, 0.7))
  var rng = random.new(1), accuracy = Accuracy {}, divided = 0
  for _ in 0..8 {
    var class = Class([2, 4, 6, 8], :out_of_10, tutors: 3)
    for _ in 0..15 { class.add_essay(1.5 + 7.0 * rng.float()) }
    class.take_turns(edit rng, sharpness, 105)
    accuracy.add(class, 15)
    evidence = Evidence.of(class.round)
    divided += disagreement.divisions(evidence, Fit.of(evidence)).size
  }

  expect divided <= 7  // These tutors share one taste, so under 5% of essays should divide them.
  expect accuracy.graded == 120 and accuracy.in_range >= 96
  expect F64(accuracy.total_error) / 120.0 < most_error
}

// Twelve classes of 24 essays round band 6.0, each judged in 240 picks by three tutors.
fn accuracy_with(examples: [Grade], spread: F64) -> Accuracy {
  var rng = random.new(1), accuracy = Accuracy {}
  for number in 0..12 {
    var class = Class(examples, tutors: 3)
    class.add_group(edit rng, 24, 10.0, spread)
    class.take_turns(edit rng, if number % 2 == 0 { 0.5 } else { 1.2 }, 240)
    accuracy.add(class, 24)
  }

  accuracy
}

test "ranges are honest though the examples are few, and all below or above the class" {
  set_time_limit(240s)
  cases: List<(List<Grade>, F64)> = [([7], 2.0), ([15], 2.0), ([6, 7], 1.0)]
  (examples, spread) = cases[each(0..3)]
  accuracy = accuracy_with(examples, spread)
  expect accuracy.graded == 12 * 24 and 100 * accuracy.in_range / accuracy.graded >= 80
}

// This is the limit that README.md gives.
test "ranges fall short if one example is three bands from a varied class, but are marked" {
  set_time_limit(240s)
  accuracy = accuracy_with([4], 3.0)
  expect 100 * accuracy.in_range / accuracy.graded >= 75
  expect accuracy.graded - accuracy.settled >= accuracy.graded * 95 / 100
}

const careful = 2.0

test "few grades mislead when a class is near one of two distant examples" {
  set_time_limit(240s)
  (weak_example, level) = each((4, 12.0), (6, 8.0))
  var rng = random.new(1), accuracy = Accuracy {}
  for _ in 0..40 {
    var class = Class([weak_example, 14])
    class.add_group(edit rng, 24, level, 1.0)
    class.take_turns(edit rng, careful, 240)
    accuracy.add(class, 24)
  }

  expect accuracy.misleading <= 960 / 5
}

test "few grades mislead in a weaker or stronger group that joins late, and it comes to settle" {
  set_time_limit(480s)
  (level, late_level) = each((12.0, 7.0), (8.0, 13.0))
  var rng = random.new(1), accuracies = List.filled(3, Accuracy {})
  for _ in 0..40 {
    var class = Class(four_examples)
    class.add_group(edit rng, 24, level, 1.0)
    class.take_turns(edit rng, careful, 240)
    class.add_group(edit rng, 12, late_level, 1.0)
    for stage, picks in [60, 60, 120] {
      class.take_turns(edit rng, careful, picks)
      accuracies[stage].add(class, 12)
    }
  }

  for accuracy in accuracies { expect accuracy.misleading <= 480 / 5 }
  expect accuracies[2].settled >= 480 * 3 / 4
}

test "an ordinary class settles, nearly always within half a band" {
  set_time_limit(240s)
  var rng = random.new(1), accuracy = Accuracy {}
  for _ in 0..40 {
    var class = Class.ordinary(edit rng)
    class.take_turns(edit rng, 1.0, 240)
    accuracy.add(class, 24)
  }

  expect accuracy.settled >= 960 * 85 / 100 and accuracy.within_a_grade >= 960 * 90 / 100
}

// This draws the scale, two to four examples, and a level for the class and for a late group, each
// near one of the examples. The tutors take turns or mark packs.
test "few grades mislead, wherever the examples and the class are and whenever an essay joins" {
  set_time_limit(480s)
  is_in_packs = each(false, true)
  var rng = random.new(1), accuracies = List.filled(2, Accuracy {})
  for _ in 0..30 {
    scale = Scale.all[rng.below(Scale.all.size)]
    half_band = F64(scale.top) / 16.0
    levels = [2.0 + 4.0 * rng.float(), 11.0 + 4.0 * rng.float()]
      + List.filled_by(rng.below(3), _ => 2.0 + 13.0 * rng.float())
    var class = Class(levels.map(level => nearest_grade(level * half_band, scale.top)), scale)
    var groups = [levels[0] + 2.0 * rng.float(), levels[1] - 2.0 * rng.float()]
    rng.shuffle(edit groups)
    for group, (essays, sittings) in [(24, 4), (12, 1)] {
      class.add_group(edit rng, essays, groups[group] * half_band, half_band)
      for _ in 0..sittings {
        if is_in_packs {
          class.mark_packs(edit rng, careful / half_band, 15)
        } else {
          class.take_turns(edit rng, careful / half_band, 60)
        }
      }

      accuracies[group].add(class, essays)
    }
  }

  for accuracy in accuracies {
    expect accuracy.misleading <= accuracy.essays / 5 and accuracy.settled > 0
  }
}

// One pack for each tutor is the hardest way to settle, since no pair can follow from a pick.
test "an ordinary class settles by packs too" {
  set_time_limit(240s)
  var rng = random.new(1), accuracy = Accuracy {}
  for _ in 0..20 {
    var class = Class.ordinary(edit rng)
    class.mark_packs(edit rng, 1.0, 60)
    accuracy.add(class, 24)
  }

  expect accuracy.settled >= accuracy.essays * 85 / 100
    and accuracy.misleading <= accuracy.essays / 5
}
