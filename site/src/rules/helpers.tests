import random { Rng }
import ./evidence { Evidence }
import ./packs { Answers, Pack, PackSize }
import ./pairs { Answer, Choice, PackId, Pair, Pick, Showing }
import ./round { Round }
import ./scale { Grade, Scale }
import ./turns

// With only a few essays, generated picks often share one.
pub type FewEssays = Size where it < 6
pub type Mark = Grade where it <= 10

// Marks out of 10, with one tutor's picks given as (winner, loser).
pub fn marks(known_grades: [Grade?], wins: [(Size, Size)]) -> Evidence {
  picks = wins.map(((winner, loser)) => Pick { tutor: 0, winner, loser })
  Evidence { top: 10, known_grades, picks }
}

pub fn generated(examples: [(FewEssays, Mark)], wins: [(FewEssays, FewEssays)]) -> Evidence {
  var known_grades: List<Grade?> = List.filled(6, none)
  for (essay, mark) in examples { known_grades[essay] = mark }
  marks(known_grades, wins.filter(win => win.0 != win.1).map(win => (Size(win.0), Size(win.1))))
}

// A round with an essay for each of `known_grades`.
pub fn round_of(known_grades: [Grade?], tutors: [Str], scale: Scale = :out_of_10) -> Round {
  var round = Round(scale, 0)
  for essay, known_grade in known_grades {
    _ = round.add_essay("This is {round.code_name(essay)}.", "Zofia", known_grade)
  }

  for tutor in tutors { round.add_tutor(tutor) }
  round
}

// Enters picks that are given as (tutor, winner, loser).
pub fn with_picks(take round: Round, picks: [(Size, Size, Size)]) -> Round {
  var judged = round
  for (tutor, winner, loser) in picks {
    showing = Showing { tutor, pair: Pick { tutor, winner, loser }.pair() }
    is_known = tutor < judged.tutors.size and showing.pair.second < judged.essays.size
    if not is_known or judged.answers.has(showing) { panic("that pair can't be shown") }
    judged.show(showing, 1)
    judged.answer(showing, if winner < loser { :first } else { :second })
  }

  judged.clear_desk()
  judged
}

// Amber Heron and Slate Otter are examples, graded 4 and 8. All three tutors put Coral Lynx between
// them, Ivory Finch has beaten the 8 once, and Olive Badger has only met Ruby Moth.
pub fn small_class() -> Round {
  with_picks(round_of([4, 8, none, none, none, none], ["Ines", "Tom", "Priya"]), [
    (0, 2, 0), (1, 2, 0), (2, 2, 0), (0, 1, 2), (1, 1, 2), (2, 1, 2), (0, 3, 1), (0, 4, 5),
  ])
}

pub const ines = 0
pub const tom = 1

// The places of some of the transport class's essays.
pub const cars = 0
pub const buses = 3
pub const bikes = 4

// Cars (A2) and Trains (B2) are examples. Ines and Tom each have nine pairs unseen.
pub fn transport_class() -> Round {
  var round = Round(:cefr, 0)
  _ = round.add_essay("Cars are bad.", "Maria Lopez", known_grade: 2)
  _ = round.add_essay("Trains are good.", "Omar Haddad", known_grade: 6)
  _ = round.add_essay("Hi I am Katya.", "Ekaterina Orlova")
  _ = round.add_essay("Buses are slow.", "Pablo Diaz")
  _ = round.add_essay("Bikes are cheap.", "Ana Ruiz")
  round.add_tutor("Ines")
  round.add_tutor("Tom")
  round
}

pub fn deal_to(edit round: Round, tutor: Size, size: PackSize) -> Pack {
  packs.deal(edit round, tutor, size, PackId(round.packs.size)) else panic("no pair is left")
}

// The tutors of the transport class agree on this order, which has the strongest first.
pub fn stronger_of(left: Str, right: Str) -> Choice {
  order = ["Bikes", "Trains", "Buses", "Cars", "Hi"]
  best = order.first_where(word => left.starts_with(word) or right.starts_with(word))
  if left.starts_with(best else panic("it's one of the class")) { :left } else { :right }
}

pub fn marked_in_order(pack: Pack) -> Answers {
  choices =
    pack.pairs.map(((left, right)) => stronger_of(pack.essays[left].text, pack.essays[right].text))
  Answers { pack: pack.id, choices }
}

// Each tutor of the transport class picks all nine pairs, in two turns.
pub fn marked(take round: Round) -> Round {
  var judged = round
  for tutor in [ines, ines, tom, tom] {
    turns.begin(edit judged, tutor)
    while judged.desk?.showing is some(showing) {
      (left, right) = turns.sides(showing)
      choice = stronger_of(judged.essays[left].body.text, judged.essays[right].body.text)
      _ = turns.answer(edit judged, showing, turns.answer_for(showing, choice))
    }
  }

  judged
}

// A simulated class with four tutors. `truth` has each essay's true strength, in grades. On the
// scale of bands those are half bands, so 6 is band 4.0 and 10 is band 6.0. The tutors pass on any
// pair that has an essay which is off topic.
pub data Class { round: Round, truth: List<F64>, off_topic: List<Size> = [] }

// These are bands 4.0, 5.0, 6.5 and 8.0.
pub const four_examples: List<Grade> = [6, 8, 11, 14]

pub fn Class.new(examples: [Grade], scale: Scale = :bands) -> Class {
  Class {
    round: round_of(examples.map(grade => some(grade)), ["Ines", "Tom", "Priya", "Owen"], scale),
    truth: examples.map(grade => F64(grade)),
  }
}

// It's spread round band 6.0, with a standard deviation of a band.
pub fn Class.ordinary(edit rng: Rng) -> Class {
  var class = Class(four_examples)
  class.add_group(edit rng, 24, 10.0, 2.0)
  class
}

pub fn Class.add_group(edit self, edit rng: Rng, essays: Size, level: F64, spread: F64) {
  for _ in 0..essays {
    _ = @round.add_essay("This is {@round.code_name(@truth.size)}.", "Zofia")
    @truth.push(level + spread * rng.normal())
  }
}

// `sharpness` is the log odds that a tutor picks an essay that's one grade better. So 0 is a coin,
// 1 is right 73% of the time, and 2 is right 88% of the time.
pub fn Class.judge(self, edit rng: Rng, sharpness: F64, pair: Pair) -> Answer {
  if @off_topic.any(essay => pair.has(essay)) { return :passed }
  odds = (sharpness * (@truth[pair.first] - @truth[pair.second])).exp()
  if rng.chance(odds / (1.0 + odds)) { :first } else { :second }
}

pub fn Class.take_turns(edit self, edit rng: Rng, sharpness: F64, picks: Int) {
  for _ in 0..picks / turns.pairs_in_a_turn {
    turns.begin(edit @round, turns.next_tutor(@round) else panic("no pair is left"))
    while @round.desk?.showing is some(showing) {
      given = @judge(edit rng, sharpness, showing.pair)
      _ = turns.answer(edit @round, showing, given)
    }
  }
}

// Each tutor is dealt a pack before any of them is brought in.
pub fn Class.mark_packs(edit self, edit rng: Rng, sharpness: F64, size: PackSize) {
  for pack in List.filled_by(4, tutor => deal_to(edit @round, tutor, size)) {
    dealt = @round.packs.get(pack.id) else panic("it was dealt")
    choices = dealt.pairs.map(pair => {
      showing = Showing { tutor: dealt.tutor, pair }
      pick = showing.pick(@judge(edit rng, sharpness, pair)) else return Choice.pass
      if pick.winner == turns.sides(showing).0 { Choice.left } else { Choice.right }
    })

    _ = packs.bring_in(edit @round, Answers { pack: pack.id, choices })
  }
}

pub fn judged_class(
  edit rng: Rng,
  sharpness: F64,
  picks: Int = 240,
  essays: Size = 24,
  spread: F64 = 2.0,
) -> Round {
  var class = Class(four_examples)
  class.add_group(edit rng, essays, 10.0, spread)
  class.take_turns(edit rng, sharpness, picks)
  class.round
}
