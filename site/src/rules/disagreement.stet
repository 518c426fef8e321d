// Finds where the tutors differ. Close rivals split them by chance, so one split pair says little.
// An essay divides them when one tutor keeps rating it above what another does.
import ./evidence { Evidence }
import ./model { Fit }
import ./pairs { Pair, Pick }

// Two tutors differ when they're this many standard errors apart. Against even rivals, three wins
// with one tutor and three losses with the other is just enough.
const telling_gap = 2.4

// How an essay fared with one tutor.
pub data Tally {
  key tutor: Size,
  wins: Int = 0,
  losses: Int = 0,
  expected_wins: F64 = 0.0,
  variance: F64 = 0.0,
}

// An essay that divides the tutors, with the two who are furthest apart.
pub data Division { key essay: Size, tallies: List<Tally>, admirer: Tally, critic: Tally }

// The tutors who picked each essay of a pair.
pub data Votes { key pair: Pair, for_first: List<Size> = [], for_second: List<Size> = [] }

// The deepest division comes first.
pub fn divisions(evidence: Evidence, fit: Fit) -> List<Division> {
  var found = List<Division>()
  for essay in 0..evidence.known_grades.size {
    if division_over(essay, tallies(essay, evidence.picks, fit)) is some(division) {
      found.push(division)
    }
  }

  found.sort_with((a, b) => gap(a.admirer, a.critic) > gap(b.admirer, b.critic))
  found
}

fn tallies(essay: Size, picks: [Pick], fit: Fit) -> List<Tally> {
  var by_tutor = Map<Size, Tally>()
  for pick in picks {
    if not pick.has(essay) { continue }
    edit tally = by_tutor.get_or_insert(pick.tutor, Tally { tutor: pick.tutor })
    chance = fit.chance_of_win(essay, pick.rival_of(essay))
    if pick.winner == essay { tally.wins += 1 } else { tally.losses += 1 }
    tally.expected_wins += chance
    tally.variance += chance * (1.0 - chance)
  }

  by_tutor.values().sorted_by(tally => tally.tutor)
}

// It takes two picks on each side, so that one slip of the finger can't make a division.
fn division_over(essay: Size, tallies: [Tally]) -> Division? {
  if tallies.size > 3 and not are_scattered(tallies) { return none }
  var widest = telling_gap, found: Division? = none
  for admirer in tallies.filter(tally => tally.wins >= 2) {
    for critic in tallies.filter(tally => tally.losses >= 2) {
      if admirer.share() > critic.share() and gap(admirer, critic) > widest {
        widest = gap(admirer, critic)
        found = Division { essay, tallies, admirer, critic }
      }
    }
  }

  found
}

// Among many tutors, some two will be far apart by chance. So they must also differ as a group, by
// two deviations in a chi-squared test. The limit is Wilson and Hilferty's approximation.
fn are_scattered(tallies: [Tally]) -> Bool {
  average =
    tallies.sum(tally => tally.leaning() * tally.variance) / tallies.sum(tally => tally.variance)
  scatter = tallies.sum(tally => (tally.leaning() - average).powi(2) * tally.variance)
  freedom = F64(tallies.size - 1)
  spread = 2.0 / (9.0 * freedom)
  scatter > freedom * (1.0 - spread + 2.0 * spread.sqrt()).powi(3)
}

// In standard errors. It allows for the two tutors having seen the essay against different rivals.
fn gap(admirer: Tally, critic: Tally) -> F64 {
  (admirer.leaning() - critic.leaning()) / (1.0 / admirer.variance + 1.0 / critic.variance).sqrt()
}

// How far above the model this tutor puts the essay, in log odds.
fn Tally.leaning(self) -> F64 { (F64(@wins) - @expected_wins) / @variance }

fn Tally.share(self) -> F64 { F64(@wins) / F64(@wins + @losses) }

// Every pair that has been picked, and by whom.
pub fn votes(picks: [Pick]) -> List<Votes> {
  var by_pair = Map<Pair, Votes>()
  for pick in picks {
    edit cast = by_pair.get_or_insert(pick.pair(), Votes { pair: pick.pair() })
    edit side = if pick.winner < pick.loser { cast.for_first } else { cast.for_second }
    side.push(pick.tutor)
  }

  by_pair.values()
}

pub fn Votes.count(self) -> Int { @for_first.size + @for_second.size }

pub fn Votes.is_split(self) -> Bool { not @for_first.is_empty() and not @for_second.is_empty() }
