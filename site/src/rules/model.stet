// A Bayesian Bradley-Terry model, in which strength is measured in grades. The chance that a tutor
// picks one essay over another is logistic(sharpness × the gap between their strengths).
//
// The prior is what keeps an essay's strength finite when it wins or loses every time.
import ./cholesky { Cholesky, Triangle }
import ./evidence { Evidence }
import ./guessing
import ./pairs { Pick }
import ./prior { Normal, Prior }

// Nobody knows how finely these tutors tell essays apart, so each of these is tried, and weighed by
// how well it explains their picks. They're the log odds of a win by a fifth of the scale.
const sharpnesses = [0.8, 1.3, 2.0, 3.2, 5.0]

// From this one up, they count as careful tutors. The first two are hard to tell from coins.
const first_careful = 2

const most_steps = 50
const most_halvings = 30
const settled_within = 1e-4

// The prover can't follow `exp`, `ln` or the rounding in a large matrix. These limits keep a fit
// finite whatever those give, and tests show that real ones stay far inside the first three.
const farthest_strength = 1000.0
const least_variance = 1e-12
const most_variance = 1000.0
const least_weight = 1e-30

// Nothing is averaged over more points than an essay's grid has.
const most_weights = 17

type Weight = F64 where 0.0 <= it <= 1.01

// A normal distribution over an essay's strength.
pub data Belief { mean: F64, deviation: F64 }
  where mean.is_finite() and deviation.is_finite() and deviation > 0.0

pub data Fit { beliefs: List<Belief>, sharpness: F64, looks_like_guesses: Bool }

pub fn Belief.variance(self) -> F64 { @deviation * @deviation }

pub fn Belief.chance_below(self, strength: F64) -> F64 {
  0.5 * ((@mean - strength) / (@deviation * 2.0.sqrt())).erfc()
}

pub fn Fit.chance_of_win(self, essay: Size, rival: Size) -> F64 {
  logistic(@sharpness * (@beliefs[essay].mean - @beliefs[rival].mean))
}

pub fn Fit.of(evidence: Evidence) -> Fit {
  claim result.beliefs.size == evidence.known_grades.size

  // A Belief that wasn't finite would be a panic. So whatever the picks, there's a finite answer.
  claim never panics
  claim terminates

  prior = Prior.of(evidence)
  var strengths = prior.likeliest(), trials = List<Trial>()
  for log_odds in sharpnesses {
    model = Model { prior, picks: evidence.picks, sharpness: log_odds / fifth_of_scale(evidence) }
    strengths = model.likeliest(strengths)
    trials.push(model.trial_at(strengths))
  }

  looks_like_guesses =
    guessing.is_suspected(evidence, log_chance_of_picks(trials[first_careful..], prior))
  blend(trials, evidence.known_grades.size, looks_like_guesses)
}

// The log of the picks' chance, averaged over the trials. A trial's weight leaves out the prior's
// constant, which doesn't cancel here.
fn log_chance_of_picks(trials: [Trial], prior: Prior) -> F64 {
  largest = trials.map(trial => trial.log_weight).max() else 0.0
  average = trials.sum(trial => (trial.log_weight - largest).exp()) / F64(trials.size)
  largest + average.ln() + prior.log_determinant() / 2.0
}

fn fifth_of_scale(evidence: Evidence) -> F64 { F64(max(evidence.top, 1)) / 5.0 }

// The fit for one sharpness, with the log of how likely that makes the picks.
type Trial { beliefs: List<Belief>, sharpness: F64, log_weight: F64 }
  claim every belief in @beliefs { belief.mean.abs() <= 1e5 }

// Where the trials disagree about an essay, that adds to its deviation.
fn blend(trials: [Trial], essay_count: Size, looks_like_guesses: Bool) -> Fit {
  require trials.size <= most_weights
  require trials.all(trial => trial.beliefs.size == essay_count)
  claim result.beliefs.size == essay_count
  claim never panics

  weights = weights_from_logs(trials.map(trial => trial.log_weight))
  beliefs = List.filled_by(essay_count, essay => {
    tried = trials.map(trial => trial.beliefs[essay])
    mean = average(weights, tried.map(belief => belief.mean))
    variance =
      average(weights, tried.map(belief => belief.variance() + (belief.mean - mean).powi(2)))
    Belief { mean, deviation: deviation_for(variance) }
  })

  Fit {
    beliefs,
    sharpness: average(weights, trials.map(trial => trial.sharpness)),
    looks_like_guesses,
  }
}

// A variance that isn't a number counts as the widest, which would mark its grade as uncertain.
fn deviation_for(variance: F64) -> F64 {
  claim 0.0 < result <= 40.0
  claim if least_variance <= variance <= most_variance { result == variance.sqrt() }

  variance.min_ignoring_nan(most_variance).max_ignoring_nan(least_variance).sqrt()
}

// They add up to 1. Each is taken relative to the largest, since by itself it could round to zero.
fn weights_from_logs(logs: [F64]) -> List<Weight> {
  require logs.size <= most_weights
  claim result.size == logs.size
  claim never panics

  largest = logs.max() else return []
  weights =
    logs.map(log => (log - largest).exp().max_ignoring_nan(least_weight).min_ignoring_nan(1.0))
  var total = 0.0
  for at, weight in weights {
    invariant 0.0 <= total <= 2.0 * F64(at) and every added in weights[..at] { added <= total }

    total += weight
  }

  weights.map(weight => weight / total)
}

fn average(weights: [Weight], values: [F64]) -> F64 {
  require values.size == weights.size <= most_weights
  claim if values.all(value => value.abs() <= 2e3) { result.abs() <= 1e5 }
  claim if values.all(value => value.abs() <= 1e5) { result.is_finite() }

  var total = 0.0
  for at, weight in weights {
    invariant if values.all(value => value.abs() <= 2e3) { total.abs() <= 4e3 * F64(at) }
    invariant if values.all(value => value.abs() <= 1e5) { total.abs() <= 2e5 * F64(at) }

    total += weight * values[at]
  }

  total
}

type Model { prior: read Prior, picks: [Pick], sharpness: F64 }
  claim every pick in @picks { pick.winner < @prior.size() and pick.loser < @prior.size() }

fn Model.allows(self, strengths: [F64]) -> Bool {
  strengths.size == @prior.size() and strengths.all(strength => strength.abs() <= farthest_strength)
}

// Newton's method. The posterior has just one peak, so any steps that climb will reach it.
fn Model.likeliest(self, start: [F64]) -> List<F64> {
  proved require @allows(start)
  claim @allows(result)
  claim never panics

  var strengths: List<F64> = start
  for _ in 0..most_steps {
    step = Cholesky.of(@curvature(strengths)).solve(@slope(strengths))
    if step.all(change => change.abs() < settled_within) { break }
    strengths = @climb(strengths, step)
  }

  strengths
}

// A whole step can overshoot the peak, so it's halved until it leads upward.
fn Model.climb(self, strengths: [F64], step: [F64]) -> List<F64> {
  proved require @allows(strengths) and step.size == strengths.size
  claim @allows(result)
  claim never panics

  height = @log_posterior(strengths)
  for halvings in 0..most_halvings {
    moved = List.filled_by(strengths.size, at => strengths[at] + step[at] * 0.5.powi(halvings))
    if @allows(moved) and @log_posterior(moved) >= height { return moved }
  }

  strengths
}

// Laplace's approximation treats the posterior as a normal distribution round its peak. That gives
// the trial's weight, and the part of each essay's variance that comes from doubt about its rivals.
fn Model.trial_at(self, peak: [F64]) -> Trial {
  proved require @allows(peak)
  claim result.beliefs.size == peak.size
  claim never panics

  curvature = @curvature(peak)
  factor = Cholesky.of(curvature)
  priors = @prior.given_others(peak)
  var beliefs = List<Belief>()
  for essay, variance in factor.inverse_diagonal() {
    from_rivals = variance - 1.0 / curvature[essay][essay]
    own = @belief_given_rivals(essay, peak, priors[essay], curvature[essay][essay])
    beliefs.push(Belief { mean: own.mean, deviation: deviation_for(own.variance + from_rivals) })
  }

  Trial {
    beliefs,
    sharpness: @sharpness,
    log_weight: @log_posterior(peak) - factor.log_determinant() / 2.0,
  }
}

// An essay's own posterior is lopsided if it never lost, and flat on top if it met no close rival.
// So it's summed over a grid, with every other essay held at the peak.
fn Model.belief_given_rivals(
  self,
  essay: Size,
  peak: [F64],
  prior: Normal,
  curvature: F64,
) -> Normal {
  proved require @allows(peak) and essay < peak.size
  claim result.mean.abs() <= 1e5
  claim never panics

  spacing = 0.6 * deviation_for(1.0 / curvature)
  picks = @picks.filter(pick => pick.has(essay))
  var strengths: List<F64> = copy peak, grid = List<F64>(), heights = List<F64>()
  for step in -8..=8 {
    strengths[essay] = peak[essay] + spacing * F64(step)
    grid.push(strengths[essay])
    heights.push(@log_likelihood(picks, strengths) + prior.log_density(strengths[essay]))
  }

  weights = weights_from_logs(heights)
  mean = average(weights, grid)
  Normal { mean, variance: average(weights, grid.map(point => (point - mean).powi(2))) }
}

fn Model.log_posterior(self, strengths: [F64]) -> F64 {
  @log_likelihood(@picks, strengths) + @prior.log_density(strengths)
}

fn Model.log_likelihood(self, picks: [Pick], strengths: [F64]) -> F64 {
  picks.sum(pick => @chance_of(pick, strengths).ln())
}

fn Model.slope(self, strengths: [F64]) -> List<F64> {
  var slope = List<F64>()
  for at, prior in @prior.given_others(strengths) {
    slope.push((prior.mean - strengths[at]) / prior.variance)
  }

  for pick in @picks {
    pull = @sharpness * (1.0 - @chance_of(pick, strengths))
    slope[pick.winner] += pull
    slope[pick.loser] -= pull
  }

  slope
}

fn Model.curvature(self, strengths: [F64]) -> Triangle {
  proved require strengths.size == @prior.size()
  claim cholesky.is_triangle(result) and result.size == strengths.size
  claim never panics

  var rows = @prior.curvature()
  for pick in @picks {
    chance = @chance_of(pick, strengths)
    information = @sharpness * @sharpness * chance * (1.0 - chance)
    rows[pick.winner][pick.winner] += information
    rows[pick.loser][pick.loser] += information
    rows[max(pick.winner, pick.loser)][min(pick.winner, pick.loser)] -= information
  }

  rows
}

fn Model.chance_of(self, pick: Pick, strengths: [F64]) -> F64 {
  logistic(@sharpness * (strengths[pick.winner] - strengths[pick.loser]))
}

fn logistic(log_odds: F64) -> F64 { 1.0 / (1.0 + (-log_odds).exp()) }
