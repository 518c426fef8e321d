// Turns the model's beliefs into grades, and says which of them to doubt.
import ./brackets
import ./evidence { Evidence }
import ./links
import ./model { Belief, Fit }
import ./scale { Grade }

const enough_comparisons = 5

// Four fifths of a normal distribution is within this many deviations of its mean.
const range_in_deviations = 1.2816

// The main reason for a doubt comes first.
pub table Doubt   | label: Str                | reason: Str {
  guesses         | "Picks look like guesses" | "Picks look like guesses in this round, so its grade and range may be far out."
  won_all         | "Never lost"              | "It won every comparison, so it may be much stronger than this."
  lost_all        | "Never won"               | "It lost every comparison, so it may be much weaker than this."
  few_comparisons | "Few comparisons"         | "It has been compared fewer than five times."
  above_examples  | "Above the examples"      | "No example that tutors have compared is graded this high."
  below_examples  | "Below the examples"      | "No example that tutors have compared is graded this low."
  unbracketed     | "Needs close examples"    | "It hasn’t been compared with a close example on each side of its grade. Add examples where their grades leave a wide gap, and take more turns."
  wide_range      | "Wide range"              | "Its range covers more than three tenths of the scale."
}

// The model gives at least four chances in five that the true grade is from `low` to `high`.
pub data Estimate { grade: Grade, low: Grade, high: Grade, belief: Belief, doubts: List<Doubt> }

pub type Verdict = example(Grade) | unconnected | estimated(Estimate)

pub fn Verdict.estimate(self) -> Estimate? {
  if self is :estimated(estimate) { estimate } else { none }
}

pub fn Estimate.is_uncertain(self) -> Bool { not @doubts.is_empty() }

pub spec fn Estimate.rests_on_guesses(self) -> Bool { @doubts.first() == :guesses }

pub fn verdicts(evidence: Evidence, fit: Fit) -> List<Verdict> {
  require fit.beliefs.size == evidence.known_grades.size
  claim result.size == evidence.known_grades.size

  // An example keeps its grade, and any other essay has one exactly when it's connected to them.
  claim every essay, verdict in result {
    match evidence.known_grades[essay] {
      some(grade) => verdict is :example(kept) and kept == grade
      none => (verdict is :estimated(_)) == links.is_connected(evidence, essay)
    }
  }

  // Nobody gets a grade that's off the scale, or one for an essay that no tutor has judged.
  claim every essay, verdict in result {
    if verdict is :estimated(estimate) {
      estimate.grade <= evidence.top and any pick in evidence.picks { pick.has(essay) }
    }
  }

  claim every essay, verdict in result {
    if verdict is :estimated(estimate) and is_one_sided(evidence, essay) { estimate.is_uncertain() }
  }

  // A grade is settled only if its essay has been compared with close examples on both sides of it.
  claim every essay, verdict in result {
    if verdict is :estimated(estimate) and not estimate.is_uncertain() {
      brackets.has_bracket(evidence, essay, estimate.grade)
    }
  }

  // While the picks look like guesses, that's the main doubt about every estimate.
  claim every verdict in result {
    if verdict is :estimated(estimate) { estimate.rests_on_guesses() == fit.looks_like_guesses }
  }

  connected = links.connected(evidence)
  List.filled_by(connected.size, essay => match evidence.known_grades[essay] {
    some(grade) => Verdict.example(grade)
    none if connected[essay] =>
      :estimated(estimate_for(essay, evidence, fit.beliefs[essay], fit.looks_like_guesses))
    none => :unconnected
  })
}

spec fn is_one_sided(evidence: Evidence, essay: Int) -> Bool {
  (every pick in evidence.picks { pick.loser != essay })
    or (every pick in evidence.picks { pick.winner != essay })
}

fn estimate_for(
  essay: Size,
  evidence: Evidence,
  belief: Belief,
  looks_like_guesses: Bool,
) -> Estimate {
  claim result.rests_on_guesses() == looks_like_guesses
  claim result.grade <= evidence.top
  claim if is_one_sided(evidence, essay) { result.is_uncertain() }
  claim result.is_uncertain() or brackets.has_bracket(evidence, essay, result.grade)

  grade = nearest_grade(belief.mean, evidence.top)
  (low, high) = likely_range(belief, evidence.top)
  (wins, losses) = (evidence.wins(essay), evidence.losses(essay))
  anchors = compared_example_grades(evidence)
  is_above = anchors.all(anchor => anchor < grade)
  is_below = anchors.all(anchor => anchor > grade)
  doubts = Doubt.all.filter(doubt => match doubt {
    :guesses => looks_like_guesses
    :won_all => losses == 0
    :lost_all => wins == 0
    :few_comparisons => wins + losses < enough_comparisons
    :above_examples => is_above
    :below_examples => is_below
    :unbracketed =>
      not is_above and not is_below and not brackets.is_bracketed(evidence, essay, grade)
    :wide_range => (high - low) * 10 > evidence.top * 3
  })

  Estimate { grade, low, high, belief, doubts }
}

pub fn likely_range(belief: Belief, top: Grade) -> (Grade, Grade) {
  reach = range_in_deviations * belief.deviation
  (nearest_grade(belief.mean - reach, top), nearest_grade(belief.mean + reach, top))
}

pub fn nearest_grade(strength: F64, top: Grade) -> Grade { strength.round().to_int_clamped(0, top) }

// An example that has never been compared anchors nothing.
fn compared_example_grades(evidence: Evidence) -> List<Grade> {
  var grades = List<Grade>()
  for essay, known in evidence.known_grades {
    if known is some(grade) and evidence.picks.any(pick => pick.has(essay)) { grades.push(grade) }
  }

  grades
}

// The chance of each grade. The two ends of the scale also take whatever lies beyond them.
pub fn Estimate.chances(self, top: Grade) -> List<F64> {
  List.filled_by(top + 1, grade => {
    under = if grade == 0 { 0.0 } else { @belief.chance_below(F64(grade) - 0.5) }
    up_to = if grade == top { 1.0 } else { @belief.chance_below(F64(grade) + 0.5) }
    up_to - under
  })
}
