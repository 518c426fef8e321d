// All that grades are worked out from. It has no essay's text and nobody's name.
import ./pairs { Pick }
import ./round { Round }
import ./scale { Grade }

pub data Evidence {
  top: Grade,
  known_grades: List<Grade?>,  // There's one for each essay, and the graded examples have a grade.
  picks: List<Pick>,
} where picks.all(pick => pick.winner < known_grades.size and pick.loser < known_grades.size)

// It has all of the round's picks that count and its examples that are in play, and no others.
pub spec fn Evidence.is_from(self, round: Round) -> Bool {
  @top == round.scale.top
    and @known_grades.size == round.essays.size
    and (every place, essay in round.essays {
      if essay.is_set_aside {
        @known_grades[place] is none
      } else {
        @known_grades[place] == essay.known_grade
      }
    })
    and every pick: Pick { @picks.has(pick) == round.counts(pick) }
}

pub fn Evidence.of(round: Round) -> Evidence {
  claim result.is_from(round)
  claim result.picks == round.picks()

  known_grades =
    round.essays.map(essay => if essay.is_set_aside { none } else { essay.known_grade })
  Evidence { top: round.scale.top, known_grades, picks: round.picks() }
}

pub fn Evidence.wins(self, essay: Size) -> Int { @picks.count(pick => pick.winner == essay) }

pub fn Evidence.losses(self, essay: Size) -> Int { @picks.count(pick => pick.loser == essay) }
