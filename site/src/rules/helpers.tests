import ./evidence { Evidence }
import ./packs { Pack, PackSize, Reply }
import ./pairs { Answer, Choice, PackId, Pair, Pick, Showing }
import ./round { Round }
import ./scale { Grade, Scale }
import ./sides
import ./turns

// With only a few essays, generated picks often share one.
pub type FewEssays = Size where it < 6
pub type Mark = Grade where it <= 10

// Marks out of 10, with one tutor's picks given as (winner, loser).
pub fn marks(known_grades: [Grade?], wins: [(Size, Size)]) -> Evidence {
  picks = wins.map(((winner, loser)) => Pick { tutor: 0, winner, loser })
  Evidence { top: 10, known_grades, picks }
}

pub fn generated(examples: [(FewEssays, Mark)], wins: [(FewEssays, FewEssays)]) -> Evidence {
  var known_grades: List<Grade?> = List.filled(6, none)
  for (essay, mark) in examples { known_grades[essay] = mark }
  marks(known_grades, wins.filter(win => win.0 != win.1).map(win => (Size(win.0), Size(win.1))))
}

// A round with an essay for each of `known_grades`.
pub fn round_of(known_grades: [Grade?], tutors: [Str], scale: Scale = :out_of_10) -> Round {
  var round = Round(scale, 0)
  for essay, known_grade in known_grades {
    _ = round.add_essay("This is {round.code_name(essay)}.", "Zofia", known_grade)
  }

  for tutor in tutors { round.add_tutor(tutor) }
  round
}

// Enters picks that are given as (tutor, winner, loser).
pub fn with_picks(take round: Round, picks: [(Size, Size, Size)]) -> Round {
  var judged = round
  for (tutor, winner, loser) in picks {
    showing = Showing { tutor, pair: Pick { tutor, winner, loser }.pair() }
    is_known = tutor < judged.tutors.size and showing.pair.second < judged.essays.size
    if not is_known or judged.answers.has(showing) { panic("that pair can't be shown") }
    judged.show(showing, 1)
    judged.answer(showing, if winner < loser { :first } else { :second })
  }

  judged.clear_desk()
  judged
}

// Returns the pairs that were shown.
pub fn play_turn(edit round: Round, tutor: Size, judge: fn(Pair) -> Answer) -> List<Pair> {
  var shown = List<Pair>()
  turns.begin(edit round, tutor)
  while round.desk?.showing is some(showing) {
    shown.push(showing.pair)
    _ = turns.answer(edit round, showing, judge(showing.pair))
  }

  shown
}

// Amber Heron and Slate Otter are examples, graded 4 and 8. All three tutors put Coral Lynx between
// them, Ivory Finch has beaten the 8 once, and Olive Badger has only met Ruby Moth.
pub fn small_class() -> Round {
  with_picks(round_of([4, 8, none, none, none, none], ["Ines", "Tom", "Priya"]), [
    (0, 2, 0), (1, 2, 0), (2, 2, 0), (0, 1, 2), (1, 1, 2), (2, 1, 2), (0, 3, 1), (0, 4, 5),
  ])
}

pub const ines = 0
pub const tom = 1

// The places of some of the transport class's essays.
pub const cars = 0
pub const buses = 3
pub const bikes = 4

// Cars (A2) and Trains (B2) are examples. Ines and Tom each have nine pairs unseen.
pub fn transport_class() -> Round {
  var round = Round(:cefr, 0)
  _ = round.add_essay("Cars are bad.", "Maria Lopez", known_grade: 2)
  _ = round.add_essay("Trains are good.", "Omar Haddad", known_grade: 6)
  _ = round.add_essay("Hi I am Katya.", "Ekaterina Orlova")
  _ = round.add_essay("Buses are slow.", "Pablo Diaz")
  _ = round.add_essay("Bikes are cheap.", "Ana Ruiz")
  round.add_tutor("Ines")
  round.add_tutor("Tom")
  round
}

pub fn deal_to(edit round: Round, tutor: Size, size: PackSize) -> Pack {
  packs.deal(edit round, tutor, size, PackId(round.packs.size)) else panic("no pair is left")
}

// The texts of each pair, whichever way round it's shown.
pub fn texts_in(pack: Pack) -> List<List<Text>> {
  pack.pairs.map(((left, right)) => [pack.essays[left].text, pack.essays[right].text].sorted())
}

// The tutors of the transport class agree on this order, which has the strongest first.
pub fn stronger_of(left: Str, right: Str) -> Choice {
  order = ["Bikes", "Trains", "Buses", "Cars", "Hi"]
  best = order.first_where(word => left.starts_with(word) or right.starts_with(word))
  if left.starts_with(best else panic("it's one of the class")) { :left } else { :right }
}

pub fn marked_in_order(pack: Pack) -> Reply {
  choices =
    pack.pairs.map(((left, right)) => stronger_of(pack.essays[left].text, pack.essays[right].text))
  Reply { pack: pack.id, choices }
}

// Each tutor of the transport class picks all nine pairs, in two turns.
pub fn marked(take round: Round) -> Round {
  texts = round.bodies().map(body => body.text)
  var judged = round
  for tutor in [ines, ines, tom, tom] {
    _ = play_turn(edit judged, tutor, pair => {
      showing = Showing { tutor, pair }
      (left, right) = sides.of(showing)
      sides.answer_for(showing, stronger_of(texts[left], texts[right]))
    })
  }

  judged
}
