// The scales that a school can grade on. A grade is a position on its scale, counted from 0 for the
// lowest, and neighboring grades are taken to be equally far apart.
import json { Json }

pub type Grade = Int where 0 <= it <= 30

pub table Scale | title: Str                | top: Grade {
  cefr          | "CEFR levels, A1 to C2"   | 10
  bands         | "Bands 1 to 9, in halves" | 16
  out_of_10     | "Marks out of 10"         | 10
  out_of_20     | "Marks out of 20"         | 20
  out_of_30     | "Marks out of 30"         | 30
}

pub Scale is Json

const levels: List<Text> = ["A1", "A1+", "A2", "A2+", "B1", "B1+", "B2", "B2+", "C1", "C1+", "C2"]

pub fn Scale.label(self, grade: Grade) -> Text {
  require grade <= @top

  match self {
    :cefr => levels[grade]
    :bands => (1.0 + F64(grade) / 2.0).to_fixed(1)
    :out_of_10 | :out_of_20 | :out_of_30 => "{grade}"
  }
}

pub fn Scale.range_label(self, low: Grade, high: Grade) -> Text {
  if low == high { @label(low) } else { "{@label(low)} to {@label(high)}" }
}
