import random
import ./classes { Accuracy, Class }
import ./findings { Findings }
import ./helpers { deal_to, ines, round_of, texts_in, tom, with_picks }
import ./packs { PackSize, Reply, bring_in }
import ./pairs { Choice }

// Forty ordinary classes, whose tutors pick an essay that's half a band better 73% of the time.
fn percent_within_half_a_band(sittings: Int, size: PackSize) -> Int {
  var rng = random.new(1), accuracy = Accuracy {}
  for _ in 0..40 {
    var class = Class.ordinary(edit rng)
    for _ in 0..sittings {
      class.mark_packs(edit rng, 1.0, size)
      expect links.connected(Evidence.of(class.round)).all(is_connected => is_connected)
    }

    accuracy.add(class, 24)
  }

  100 * accuracy.within_a_grade / (40 * 24)
}

test "packs that are out together grade the whole class, and nearly always within half a band" {
  set_time_limit(240s)
  expect percent_within_half_a_band(sittings: 3, size: 20) >= 90
  expect percent_within_half_a_band(sittings: 1, size: 60) >= 82
}

fn class_of_24() -> Round {
  examples: List<Grade?> = [3, 7]
  round_of(examples + List.filled(24, none), ["Ines", "Tom", "Priya", "Owen"])
}

test "four packs of six share out a class of 24, and grade all of it" {
  var round = class_of_24()
  for pack in List.filled_by(4, tutor => deal_to(edit round, tutor, 6)) {
    _ = bring_in(edit round, Reply { pack: pack.id, choices: List.filled(6, Choice.left) })
  }

  expect Findings.of(round).estimates().size == 24
}

test "a pack connects essays by itself, in case the others are lost, but by other pairs" {
  var round = class_of_24()
  lost = texts_in(deal_to(edit round, ines, 24))
  pack = deal_to(edit round, tom, 24)
  _ = bring_in(edit round, Reply { pack: pack.id, choices: List.filled(24, Choice.left) })
  expect Findings.of(round).estimates().size == 24
  expect texts_in(pack).all(texts => not lost.has(texts))
}

test "once essays are connected, a pack has close rivals" {
  var round = round_of([1, 9, none, none, none, none], ["Ines", "B", "C", "D", "E", "F", "G"])

  // Essays 2 and 3 are about as weak as example 0, and 4 and 5 are about as strong as example 1.
  for tutor in 1..7 {
    round = with_picks(round, [(tutor, 4, 2), (tutor, 4, 3), (tutor, 5, 2), (tutor, 5, 3)])
    for (essay, example) in [(2, 0), (3, 0), (4, 1), (5, 1)] {
      (winner, loser) = if tutor % 2 == 0 { (example, essay) } else { (essay, example) }
      round = with_picks(round, [(tutor, winner, loser)])
    }
  }

  _ = deal_to(edit round, ines, 6)
  is_strong = [false, true, false, false, true, true]
  expect round.packs.values()[0].pairs
      .count(pair => is_strong[pair.first] == is_strong[pair.second])
    == 6
}
