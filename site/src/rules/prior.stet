// What's believed of the essays' strengths before any picks. A graded example is very near its
// grade, which anchors the scale. A practice essay is somewhere round the level of its class, and
// that level is somewhere round the examples' average.
//
// If the level were fixed, each essay would hold its class to the examples' average. A large class
// that's well above them would then be graded too low, and with narrow ranges.
import ./cholesky { Triangle }
import ./evidence { Evidence }
import ./scale { Grade }

// An example may be anywhere in the step that its grade covers, and this is that step's variance.
const example_variance = 0.29 * 0.29

pub data Normal { mean: F64, variance: F64 }

// This leaves out a constant, which cancels wherever it's used.
pub fn Normal.log_density(self, strength: F64) -> F64 {
  -0.5 * (strength - @mean).powi(2) / @variance
}

pub type Prior {
  known_grades: List<Grade?>,
  middle: F64,      // The examples' average.
  variance: F64,    // That of a practice essay round the level, and of the level round the middle.
  class_size: F64,  // The number of practice essays.
}
  claim 0.0 <= @middle <= 31.0

pub fn Prior.of(evidence: Evidence) -> Prior {
  claim result.size() == evidence.known_grades.size
  claim never panics

  var total = 0, examples = 0
  for at, known in evidence.known_grades {
    invariant 0 <= examples <= at and 0 <= total <= 30 * examples

    total += known else continue
    examples += 1
  }

  middle = if examples == 0 { F64(evidence.top) / 2.0 } else { F64(total) / F64(examples) }
  Prior {
    known_grades: evidence.known_grades,
    middle,
    variance: (F64(max(evidence.top, 1)) / 6.0).powi(2),
    class_size: F64(evidence.known_grades.size - examples),
  }
}

pub fn Prior.size(self) -> Size { @known_grades.size }

pub fn Prior.likeliest(self) -> List<F64> {
  @known_grades.map(known => known.map(grade => F64(grade)) else @middle)
}

// The likeliest level, for these strengths. The middle counts as much as one more essay.
fn Prior.level(self, strengths: [F64]) -> F64 {
  var total = @middle
  for essay, known in @known_grades {
    if known is none { total += strengths[essay] }
  }

  total / (@class_size + 1.0)
}

pub fn Prior.log_density(self, strengths: [F64]) -> F64 {
  round_level = Normal { mean: @level(strengths), variance: @variance }
  var total = round_level.log_density(@middle)
  for essay, known in @known_grades {
    total += (known.map(near_grade) else round_level).log_density(strengths[essay])
  }

  total
}

// What's believed of each essay, if all the others have these strengths.
pub fn Prior.given_others(self, strengths: [F64]) -> List<Normal> {
  level = @level(strengths)
  List.filled_by(@known_grades.size, essay => match @known_grades[essay] {
    some(grade) => near_grade(grade)
    none => Normal {
      mean: level + (level - strengths[essay]) / @class_size,
      variance: @variance * (1.0 + 1.0 / @class_size),
    }
  })
}

pub fn Prior.curvature(self) -> Triangle {
  claim cholesky.is_triangle(result) and result.size == @size()

  shared = -1.0 / (@variance * (@class_size + 1.0))
  List.filled_by(@known_grades.size, row => List.filled_by(row + 1, column => {
    match (@known_grades[row], @known_grades[column]) {
      (none, none) => if row == column { shared + 1.0 / @variance } else { shared }
      else => if row == column { 1.0 / example_variance } else { 0.0 }
    }
  }))
}

// That of the curvature.
pub fn Prior.log_determinant(self) -> F64 {
  examples = F64(@size()) - @class_size
  -(examples * example_variance.ln() + @class_size * @variance.ln() + (@class_size + 1.0).ln())
}

fn near_grade(grade: Grade) -> Normal { Normal { mean: F64(grade), variance: example_variance } }
