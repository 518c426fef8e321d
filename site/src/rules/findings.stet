// Everything that the page works out from a round.
import ./disagreement { Division, Votes }
import ./evidence { Evidence }
import ./grades { Estimate, Verdict }
import ./links
import ./model { Fit }
import ./pairs { Pick }
import ./round { Round }

pub data Findings {
  evidence: Evidence,
  verdicts: List<Verdict>,
  divisions: List<Division>,
  votes: List<Votes>,
  looks_like_guesses: Bool,
}

// Of the picks that count, the essay lost none, or won none.
pub spec fn is_one_sided(round: Round, essay: Int) -> Bool {
  (every pick: Pick { not (round.counts(pick) and pick.loser == essay) })
    or (every pick: Pick { not (round.counts(pick) and pick.winner == essay) })
}

// The rules about grades, for each of the round's essays that's in play.
pub spec fn Findings.is_about(self, round: Round) -> Bool {
  @evidence.is_from(round)
    and @verdicts.size == round.essays.size
    and every place, essay in round.essays {
      essay.is_set_aside or match @verdicts[place] {
        :example(grade) => essay.known_grade == grade
        :unconnected => essay.known_grade is none and not links.is_connected_in(round, place)
        :estimated(estimate) => essay.known_grade is none
          and links.is_connected_in(round, place)
          and estimate.grade <= round.scale.top
          and (not is_one_sided(round, place) or estimate.doubts.size > 0)
          and estimate.rests_on_guesses() == @looks_like_guesses
      }
    }
}

pub fn Findings.of(round: Round) -> Findings {
  claim result.is_about(round)
  claim result.evidence.picks == round.picks()

  evidence = Evidence.of(round)
  proof links.evidence_connects_as_its_round_does(evidence, round)
  fit = Fit.of(evidence)
  Findings {
    verdicts: grades.verdicts(evidence, fit),
    divisions: disagreement.divisions(evidence, fit),
    votes: disagreement.votes(evidence.picks),
    looks_like_guesses: fit.looks_like_guesses,
    evidence,
  }
}

pub fn Findings.estimates(self) -> List<Estimate> {
  @verdicts.filter_map(verdict => verdict.estimate())
}

pub fn Findings.is_divisive(self, essay: Size) -> Bool {
  @divisions.any(division => division.essay == essay)
}
