// Tells whether a round's picks look like guesses. It asks which explains them better: coins, or
// the model with careful tutors. Both expect close rivals to split, so that counts for neither.
import ./evidence { Evidence }

// With fewer, a few slips of the finger would be enough.
const fewest_picks = 20

// Coins have to make the picks this many times as likely.
const telling_odds = 3.0

// With few picks, careful tutors often look like coins. So the odds that it takes double for each
// fifty picks that a round is short of, where a small class needs as many as a usual one.
const picks_per_essay = 10
const usual_class = 24
const picks_per_doubling = 50.0

pub fn is_suspected(evidence: Evidence, log_chance_if_careful: F64) -> Bool {
  picks = F64(evidence.picks.size)
  wanted = F64(max(compared_practice_essays(evidence), usual_class)) * F64(picks_per_essay)
  doublings = (wanted - picks).max_ignoring_nan(0.0) / picks_per_doubling
  log_odds = picks * 0.5.ln() - log_chance_if_careful
  evidence.picks.size >= fewest_picks and log_odds > telling_odds.ln() + doublings * 2.0.ln()
}

fn compared_practice_essays(evidence: Evidence) -> Int {
  var is_compared = List.filled(evidence.known_grades.size, false)
  for pick in evidence.picks {
    is_compared[pick.winner] = evidence.known_grades[pick.winner] is none
    is_compared[pick.loser] = evidence.known_grades[pick.loser] is none
  }

  is_compared.count(it => it)
}
