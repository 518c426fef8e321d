import random
import ./classes { judged_class }
import ./helpers { round_of, with_picks }
import ./standings

// The warning has to be on every estimate in the spreadsheet, or else on none.
fn has_warning(round: Round) -> Bool {
  findings = Findings.of(round)
  rows = standings.spreadsheet(round, findings).lines()
  marked = rows.count(row => row.contains("Uncertain: picks look like guesses"))
  expect marked == if findings.looks_like_guesses { findings.estimates().size } else { 0 }
  findings.looks_like_guesses
}

fn warnings_in(
  rounds: Int,
  sharpness: F64,
  picks: Int = 240,
  essays: Size = 24,
  spread: F64 = 2.0,
) -> Int {
  var rng = random.new(1), warnings = 0
  for _ in 0..rounds {
    if has_warning(judged_class(edit rng, sharpness, picks, essays, spread)) { warnings += 1 }
  }

  warnings
}

test "most rounds of coin tosses have the warning" {
  set_time_limit(240s)
  expect warnings_in(40, 0.0) >= 28
}

test "few rounds of careful picks have the warning" {
  set_time_limit(240s)
  expect warnings_in(40, 1.0) <= 5
}

test "careful tutors aren't suspected because they split on a class of close rivals" {
  set_time_limit(240s)
  expect warnings_in(16, 1.0, spread: 0.5) <= 2
}

test "careful tutors aren't suspected because a class is short of picks" {
  set_time_limit(240s)
  (picks, essays) = each((20, 24), (60, 24), (60, 8), (80, 80))
  expect warnings_in(16, 1.0, picks: picks, essays: essays) <= 1
}

test "five picks raise no warning, however perverse they are" {
  round = round_of([0, 10, none], ["Ines", "Tom", "Priya"])
  expect not has_warning(with_picks(round, [(0, 0, 2), (0, 2, 1), (1, 0, 2), (1, 2, 1), (2, 0, 2)]))
}
