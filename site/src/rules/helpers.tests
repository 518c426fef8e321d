import ./evidence { Evidence }
import ./pairs { Pick, Showing }
import ./round { Round }
import ./scale { Grade, Scale }

// With only a few essays, generated picks often share one.
pub type FewEssays = Size where it < 6
pub type Mark = Grade where it <= 10

// Marks out of 10, with one tutor's picks given as (winner, loser).
pub fn marks(known_grades: [Grade?], wins: [(Size, Size)]) -> Evidence {
  picks = wins.map(((winner, loser)) => Pick { tutor: 0, winner, loser })
  Evidence { top: 10, known_grades, picks }
}

pub fn generated(examples: [(FewEssays, Mark)], wins: [(FewEssays, FewEssays)]) -> Evidence {
  var known_grades: List<Grade?> = List.filled(6, none)
  for (essay, mark) in examples { known_grades[essay] = mark }
  marks(known_grades, wins.filter(win => win.0 != win.1).map(win => (Size(win.0), Size(win.1))))
}

// A round with an essay for each of `known_grades`.
pub fn round_of(known_grades: [Grade?], tutors: [Str], scale: Scale = :out_of_10) -> Round {
  var round = Round(scale, 0)
  for essay, known_grade in known_grades {
    _ = round.add_essay("This is {round.code_name(essay)}.", "Zofia", known_grade)
  }

  for tutor in tutors { round.add_tutor(tutor) }
  round
}

// Enters picks that are given as (tutor, winner, loser).
pub fn with_picks(take round: Round, picks: [(Size, Size, Size)]) -> Round {
  var judged = round
  for (tutor, winner, loser) in picks {
    showing = Showing { tutor, pair: Pick { tutor, winner, loser }.pair() }
    is_known = tutor < judged.tutors.size and showing.pair.second < judged.essays.size
    if not is_known or judged.answers.has(showing) { panic("that pair can't be shown") }
    judged.show(showing, 1)
    judged.answer(showing, if winner < loser { :first } else { :second })
  }

  judged.clear_desk()
  judged
}

// Amber Heron and Slate Otter are examples, graded 4 and 8. All three tutors put Coral Lynx between
// them, Ivory Finch has beaten the 8 once, and Olive Badger has only met Ruby Moth.
pub fn small_class() -> Round {
  with_picks(round_of([4, 8, none, none, none, none], ["Ines", "Tom", "Priya"]), [
    (0, 2, 0), (1, 2, 0), (2, 2, 0), (0, 1, 2), (1, 1, 2), (2, 1, 2), (0, 3, 1), (0, 4, 5),
  ])
}
