import ./helpers { FewEssays, Mark, generated, marks }
import ./scale { Grade }

fn belief_in_last(evidence: Evidence) -> Belief {
  Fit.of(evidence).beliefs[evidence.known_grades.size - 1]
}

// The same model for one essay that has met one example, graded 5, with no approximation: it sums
// the posterior over a grid of both essays' strengths.
fn summed_belief(wins: Int, losses: Int) -> Belief {
  essay_deviation = 2.0.sqrt() * 10.0 / 6.0  // That of the level, and its own round the level.
  var mass = 0.0, total = 0.0, squares = 0.0
  for sharpness in [0.4, 0.65, 1.0, 1.6, 2.5] {
    for tenths in -100..=100 {
      for example_tenths in -12..=12 {
        (essay, example) = (F64(tenths) / 10.0, F64(example_tenths) / 10.0)
        chance = 1.0 / (1.0 + (sharpness * (example - essay)).exp())
        prior = (-(essay / essay_deviation).powi(2) / 2.0 - (example / 0.29).powi(2) / 2.0).exp()
        weight = prior * chance.powi(wins) * (1.0 - chance).powi(losses)
        mass += weight
        total += weight * essay
        squares += weight * essay * essay
      }
    }
  }

  Belief { mean: 5.0 + total / mass, deviation: (squares / mass - (total / mass).powi(2)).sqrt() }
}

test "the fit is near the exact posterior" {
  (wins, losses) = each((3, 3), (8, 4), (5, 15), (1, 0), (0, 4))
  fitted = belief_in_last(marks([5, none], List.filled(wins, (1, 0)) + List.filled(losses, (0, 1))))
  exact = summed_belief(wins, losses)
  expect (fitted.mean - exact.mean).abs() < 0.06
  expect (fitted.deviation - exact.deviation).abs() < 0.06
}

// By symmetry, either of two new essays is as likely to win. Whatever one pick was, it's a toss-up.
test "the chance that the fit gives the picks is a true chance" {
  evidence = marks([5, none, none], [(1, 2)])
  prior = Prior.of(evidence)
  model = Model { prior, picks: evidence.picks, sharpness: 1.0 }
  trial = model.trial_at(model.likeliest(prior.likeliest()))
  expect log_chance_of_picks([trial, trial], prior).exp().is_near(0.5, 0.03)
}

test "an essay that beats a 4 and loses to an 8 is a 6" {
  expect belief_in_last(marks([4, 8, none], [(2, 0), (1, 2)])).mean.round_to(3) == 6.0
}

// Summing the exact posterior over a grid gives 6.27 ± 1.10 and 8.30 ± 1.61.
test "an essay between two distant examples is near its exact posterior, as is one above them" {
  between: List<(Size, Size)> = List.filled(3, (2, 0)) + List.filled(3, (1, 2))
  beliefs = Fit.of(marks([4, 8, none, none], between + [(3, 1)])).beliefs
  expect (beliefs[2].mean - 6.27).abs() < 0.1 and (beliefs[2].deviation - 1.10).abs() < 0.1
  expect (beliefs[3].mean - 8.30).abs() < 0.1 and (beliefs[3].deviation - 1.61).abs() < 0.1
}

test "a thousand wins or losses in a row still give a modest estimate" {
  expect 7.0 < belief_in_last(marks([5, none], List.filled(1000, (1, 0)))).mean < 11.0
  expect -1.0 < belief_in_last(marks([5, none], List.filled(1000, (0, 1)))).mean < 3.0
}

test "comparing two essays again and again says little about where they both stand" {
  between: List<(Size, Size)> = List.filled(50, (1, 2)) + List.filled(50, (2, 1))
  expect belief_in_last(marks([5, none, none], between + [(0, 1)])).deviation > 1.0
  expect belief_in_last(marks([5, 5, none], between)).deviation < 0.5
}

test "the search reaches the peak" (examples: [(FewEssays, Mark)], wins: [(FewEssays, FewEssays)]) {
  evidence = generated(examples, wins)
  prior = Prior.of(evidence)
  model = Model { prior, picks: evidence.picks, sharpness: 2.5 }
  peak = model.likeliest(prior.likeliest())
  for essay in 0..peak.size {
    for nudge in [-0.01, 0.01] {
      var beside = copy peak
      beside[essay] += nudge
      expect model.log_posterior(beside) < model.log_posterior(peak)
    }
  }
}

test "every estimate is finite, and doesn't depend on the order of the picks" (
  examples: [(FewEssays, Mark)],
  wins: [(FewEssays, FewEssays)],
) {
  backward = Fit.of(generated(examples, wins.reversed()))
  for essay, belief in Fit.of(generated(examples, wins)).beliefs {
    expect -10.0 < belief.mean < 20.0
    expect 0.01 < belief.deviation < 5.0
    expect (belief.mean - backward.beliefs[essay].mean).abs() < 0.001
  }
}

type Extreme = ladder | whitewash | upset | stalemate

fn extreme_evidence(extreme: Extreme, top: Grade) -> Evidence {
  wins: List<(Size, Size)> = List.filled_by(2000, at => match extreme {
    :ladder => (at % 38 + 2, at % 38 + 1)
    :whitewash => (at % 38 + 2, 1)
    :upset => (0, 1)
    :stalemate => (at % 2, 1 - at % 2)
  })

  examples: List<Grade?> = [0, top]
  Evidence { ..marks(examples + List.filled(38, none), wins), top }
}

test "the limits that keep a fit finite are nowhere near, even for extreme picks" {
  evidence = extreme_evidence(each(:ladder, :whitewash, :upset, :stalemate), each(10, 30))
  prior = Prior.of(evidence)
  for log_odds in sharpnesses {
    model = Model { prior, picks: evidence.picks, sharpness: log_odds / fifth_of_scale(evidence) }
    peak = model.likeliest(prior.likeliest())
    expect model.slope(peak).all(slope => slope.abs() < 0.1)
    expect peak.all(strength => strength.abs() < 200.0)
    expect Cholesky.of(model.curvature(peak))
      .inverse_diagonal()
      .all(variance => 1e-6 < variance < 100.0)
    expect model.trial_at(peak).log_weight.is_finite()
  }

  expect Fit.of(evidence).beliefs.all(belief => 1e-3 < belief.deviation < 10.0)
}

expect deviation_for(F64.nan()) > 30.0
