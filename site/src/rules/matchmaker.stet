// Chooses the next pair of a turn, by the picks so far. packer.stet chooses a pack's.
import ./brackets
import ./evidence { Evidence }
import ./grades
import ./links
import ./model { Fit }
import ./offers { is_on_offer, pairs_on_offer }
import ./pairs { Pair }
import ./readings { Readings, billionths }
import ./rests { Rests }
import ./round { Round }
import ./scale { Grade }

// With just one pick against each, a late group is still graded too near the rest of its class.
const meetings_with_an_example = 2

// The pair with the highest rank is dealt. Each field only breaks a tie in those above it.
data Rank {
  is_rested: Bool,      // So an essay that's resting comes up only if no other pair is left.
  connects: Bool,       // A pick would give an essay its first grade.
  helps_bracket: Bool,  // It has an essay and a close example that it still has to meet.
  interest: Int,
}

Rank is Ordered

pub fn next_pair(round: Round, tutor: Size) -> Pair? {
  claim match result {
    some(pair) => is_on_offer(round, tutor, pair)
    none => every pair: Pair { not is_on_offer(round, tutor, pair) }
  }

  // However essays are told apart, the tutor has never been dealt these two texts together.
  claim if result is some(pair) {
    every seen, _ in round.answers {
      (first, second) = texts(round, seen.pair)
      seen.tutor != tutor
        or (texts(round, pair) != (first, second) and texts(round, pair) != (second, first))
    }
  }

  matchmaker = Matchmaker.of(round, tutor)
  pairs_on_offer(round, tutor).max_by(pair => matchmaker.rank(pair))
}

spec fn texts(round: Round, pair: Pair) -> (Text, Text) {
  require pair.second < round.essays.size

  (round.essays[pair.first].body.text, round.essays[pair.second].body.text)
}

type Matchmaker {
  fit: Fit,
  known_grades: List<Grade?>,
  is_connected: List<Bool>,
  examples_to_meet: List<List<Grade>>,  // Those round each essay's grade, by their own grades.
  readings: Readings,
  rests: Rests,
}

fn Matchmaker.of(round: Round, tutor: Size) -> Matchmaker {
  evidence = Evidence.of(round)
  fit = Fit.of(evidence)
  examples_to_meet = List.filled_by(round.essays.size, essay => {
    grade = grades.nearest_grade(fit.beliefs[essay].mean, evidence.top)
    brackets.examples_to_meet(evidence, essay, grade, grade, meetings_with_an_example)
  })

  Matchmaker {
    fit,
    known_grades: evidence.known_grades,
    is_connected: links.connected(evidence),
    examples_to_meet,
    readings: Readings.of(round, tutor),
    rests: Rests.of(round),
  }
}

fn Matchmaker.rank(self, pair: Pair) -> Rank {
  Rank {
    is_rested: @rests.allow(pair),
    connects: links.would_connect(pair, @is_connected),
    helps_bracket: brackets.is_helped_by(pair, @known_grades, @examples_to_meet),
    interest: @interest(pair),
  }
}

// Close rivals are the most interesting, above all if little is known about one of them.
fn Matchmaker.interest(self, pair: Pair) -> Int {
  Pair { first, second } = pair
  chance = @fit.chance_of_win(first, second)
  closeness = 4.0 * chance * (1.0 - chance)
  ignorance = max(@fit.beliefs[first].variance(), @fit.beliefs[second].variance())
  @readings.discount(pair, billionths * closeness * ignorance)
}
