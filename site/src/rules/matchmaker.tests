import random
import ./classes { judged_class }
import ./hash
import ./helpers { play_turn, round_of }
import ./pairs { Answer }

test "the first pairs connect every essay to the examples" {
  var round = round_of([0, 10, none, none, none, none, none], ["Ines"])
  _ = play_turn(edit round, 0, _ => :first)
  expect links.connected(Evidence.of(round)).all(is_connected => is_connected)
}

test "an essay meets its closest rival, which is a stronger one once it has won" {
  (given, next_rival) = each((Answer.second, 3), (Answer.first, 1))
  var round = round_of([1, 3, 5, 7, 9, none], ["Ines"])
  expect play_turn(edit round, 0, _ => given)[..2].map(pair => Int(pair.first)) == [2, next_rival]
}

test "a late essay meets the examples on both sides of it before the rest of its class" {
  var rng = random.new(1), round = judged_class(edit rng, 1.0)
  late = round.add_essay("I am late.", "Mei")

  // It's stronger than the first two examples, and weaker than the others.
  shown = play_turn(edit round, 0, pair => if pair.first < 2 { :second } else { :first })
  expect shown[..2] == [Pair { first: 2, second: late }, Pair { first: 1, second: late }]
}

// This notices any change to how turns are dealt, such as one that was only meant for packs.
test "a round without packs or passes is dealt the pairs that were recorded for it" {
  var rng = random.new(1)
  dealt = judged_class(edit rng, 1.0).answers.keys()
  order = dealt.map(it => "{it.tutor} {it.pair.first} {it.pair.second}").join(",")
  expect hash.of(order) == 3_378_686_505
}
