// Everything that the page works out from a round.
import ./disagreement { Division, Votes }
import ./evidence { Evidence }
import ./grades { Estimate, Verdict }
import ./model { Fit }
import ./round { Round }

pub data Report {
  evidence: Evidence,
  verdicts: List<Verdict>,
  divisions: List<Division>,
  votes: List<Votes>,
}

pub fn Report.of(round: Round) -> Report {
  evidence = Evidence.of(round)
  fit = Fit.of(evidence)
  Report {
    verdicts: grades.verdicts(evidence, fit),
    divisions: disagreement.divisions(evidence, fit),
    votes: disagreement.votes(evidence.picks),
    evidence,
  }
}

pub fn Report.estimates(self) -> List<Estimate> {
  @verdicts.filter_map(verdict => verdict.estimate())
}

pub fn Report.is_divisive(self, essay: Size) -> Bool {
  @divisions.any(division => division.essay == essay)
}
