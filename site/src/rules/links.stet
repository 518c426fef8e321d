// Finds which essays are connected to a graded example by comparisons, whoever won them.
import ./evidence { Evidence }
import ./pairs { Pair, Pick }
import ./round { Round }

// A chain of at most this many comparisons leads from the essay to a graded example.
spec fn has_chain(evidence: Evidence, essay: Int, length: Int) -> Bool {
  decreases length

  if evidence.known_grades.get(essay) is some(some(_)) { return true }
  length > 0 and any pick in evidence.picks {
    (pick.winner == essay and has_chain(evidence, pick.loser, length - 1))
      or (pick.loser == essay and has_chain(evidence, pick.winner, length - 1))
  }
}

pub spec fn is_connected(evidence: Evidence, essay: Int) -> Bool {
  any length: Int { has_chain(evidence, essay, length) }
}

// The same rule, in terms of what the tutors did in a round.
spec fn has_chain_in(round: Round, essay: Int, length: Int) -> Bool {
  decreases length

  if round.essays.get(essay) is some(found)
      and found.known_grade is not none
      and not found.is_set_aside {
    return true
  }

  length > 0 and any pick: Pick {
    round.counts(pick)
      and ((pick.winner == essay and has_chain_in(round, pick.loser, length - 1))
        or (pick.loser == essay and has_chain_in(round, pick.winner, length - 1)))
  }
}

pub spec fn is_connected_in(round: Round, essay: Int) -> Bool {
  any length: Int { has_chain_in(round, essay, length) }
}

pub proof fn evidence_connects_as_its_round_does(evidence: Evidence, round: Round) {
  require evidence.is_from(round)
  claim every essay in 0..round.essays.size {
    is_connected(evidence, essay) == is_connected_in(round, essay)
  }

  prove every length: Int {
    every essay: Size {
      has_chain(evidence, essay, length) == has_chain_in(round, essay, length)
    }
  } by {
    has_the_same_chains(evidence, round, length)
  }
}

proof fn has_the_same_chains(evidence: Evidence, round: Round, length: Int) {
  require evidence.is_from(round)
  claim every essay: Size {
    has_chain(evidence, essay, length) == has_chain_in(round, essay, length)
  }

  if length > 0 { has_the_same_chains(evidence, round, length - 1) }
}

// For each essay, whether it's connected.
pub fn connected(evidence: Evidence) -> List<Bool> {
  claim result.size == evidence.known_grades.size
  claim every essay in 0..result.size { result[essay] == is_connected(evidence, essay) }

  lengths = chain_lengths(evidence)
  prove every essay in 0..lengths.size {
    every length: Int {
      lengths[essay] is not none or not has_chain(evidence, essay, length)
    }
  } by {
    misses_no_chain(evidence, lengths, length)
  }

  lengths.map(length => length is not none)
}

// Spreads out from the examples until no comparison leads anywhere new.
fn chain_lengths(evidence: Evidence) -> List<Int?> {
  claim are_real_chains(evidence, result)
    and leads_nowhere_new(evidence, result, evidence.picks.size)

  var lengths: List<Int?> = evidence.known_grades.map(grade => grade.map(_ => 0))
  loop {
    var has_spread = false
    for at, pick in evidence.picks {
      invariant has_spread or leads_nowhere_new(evidence, lengths, at)

      match (lengths[pick.winner], lengths[pick.loser]) {
        (some(length), none) => lengths[pick.loser] = length + 1
        (none, some(length)) => lengths[pick.winner] = length + 1
        else => continue
      }

      has_spread = true
    }

    if not has_spread { return lengths }
  }
}

spec fn are_real_chains(evidence: Evidence, lengths: [Int?]) -> Bool {
  lengths.size == evidence.known_grades.size and every essay in 0..lengths.size {
    match lengths[essay] {
      some(length) => length >= 0 and has_chain(evidence, essay, length)
      none => evidence.known_grades[essay] is none
    }
  }
}

// Each of the first `count` picks has a chain for both of its essays, or for neither.
spec fn leads_nowhere_new(evidence: Evidence, lengths: [Int?], count: Int) -> Bool {
  require lengths.size == evidence.known_grades.size and 0 <= count <= evidence.picks.size

  every pick in evidence.picks[..count] {
    (lengths[pick.winner] is none) == (lengths[pick.loser] is none)
  }
}

proof fn misses_no_chain(evidence: Evidence, lengths: [Int?], length: Int) {
  require are_real_chains(evidence, lengths)
  require leads_nowhere_new(evidence, lengths, evidence.picks.size)
  claim every essay in 0..lengths.size {
    lengths[essay] is not none or not has_chain(evidence, essay, length)
  }

  if length > 0 { misses_no_chain(evidence, lengths, length - 1) }
}

// Whether a pick between the two would connect one of them. `is_connected` is from `connected`.
pub fn would_connect(pair: Pair, is_connected: [Bool]) -> Bool {
  is_connected[pair.first] != is_connected[pair.second]
}
