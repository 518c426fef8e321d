// A pick says which essay is stronger, but not by how many grades. That only shows between two
// examples that are close together. Elsewhere the model goes by its prior, which can put a whole
// group a band out with narrow ranges. An essay is *bracketed* once it has met two such examples,
// one on each side of its grade. One that has its very grade is on both sides.
import ./evidence { Evidence }
import ./pairs { Pair }
import ./scale { Grade }

// It's a quarter of the scale, rounded up to an even number of grades.
pub fn widest_gap(top: Grade) -> Int { 2 * top.ceil_div(8) }

expect [10, 16, 20, 30].map(top => widest_gap(Grade(top))) == [4, 4, 6, 8]

pub fn is_bracketed(evidence: Evidence, essay: Size, grade: Grade) -> Bool {
  claim result == has_bracket(evidence, essay, grade)

  closest_round(grade, examples_met(evidence, essay), evidence.top) is not none
}

pub spec fn has_bracket(evidence: Evidence, essay: Size, grade: Grade) -> Bool {
  any below: Grade {
    any above: Grade {
      below <= grade <= above
        and above - below <= widest_gap(evidence.top)
        and has_met(evidence, essay, below)
        and has_met(evidence, essay, above)
    }
  }
}

// A tutor has picked between the essay and an example that has this grade.
spec fn has_met(evidence: Evidence, essay: Size, grade: Grade) -> Bool {
  any pick in evidence.picks {
    (pick.winner == essay and evidence.known_grades[pick.loser] == grade)
      or (pick.loser == essay and evidence.known_grades[pick.winner] == grade)
  }
}

// The grades of the examples that would bracket the essay anywhere from `low` to `high`, and that
// it has met fewer than `times` times.
pub fn examples_to_meet(
  evidence: Evidence,
  essay: Size,
  low: Grade,
  high: Grade,
  times: Int,
) -> List<Grade> {
  (examples, met) =
    (evidence.known_grades.filter_map(known => known), examples_met(evidence, essay))
  var wanted = List<Grade>()
  for grade in low..=high {
    (below, above) = closest_round(grade, examples, evidence.top) else continue
    for side in [below, above] {
      if met.count(it => it == side) < times and not wanted.has(side) { wanted.push(side) }
    }
  }

  wanted
}

// Whether the pair has an essay and one of the examples that it has to meet. Unless such pairs come
// first, essays that are new together mostly meet each other, which says nothing of where they all
// stand.
pub fn is_helped_by(pair: Pair, known_grades: [Grade?], to_meet: [List<Grade>]) -> Bool {
  match (known_grades[pair.first], known_grades[pair.second]) {
    (some(grade), none) => to_meet[pair.second].has(grade)
    (none, some(grade)) => to_meet[pair.first].has(grade)
    else => false
  }
}

// There's a grade for each pick.
fn examples_met(evidence: Evidence, essay: Size) -> List<Grade> {
  claim every grade: Grade { result.has(grade) == has_met(evidence, essay, grade) }

  evidence.picks.filter_map(pick => if pick.has(essay) {
    evidence.known_grades[pick.rival_of(essay)]
  } else {
    none
  })
}

// The nearest of the examples on each side of the grade, unless they're too far apart.
fn closest_round(grade: Grade, examples: [Grade], top: Grade) -> (Grade, Grade)? {
  below = try examples.filter(example => example <= grade).max()
  above = try examples.filter(example => example >= grade).min()
  if above - below <= widest_gap(top) { (below, above) } else { none }
}
