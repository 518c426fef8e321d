// Finds which essays are connected to a graded example by comparisons, whoever won them.
import ./evidence { Evidence }

// A chain of at most this many comparisons leads from the essay to a graded example.
spec fn has_chain(evidence: Evidence, essay: Int, length: Int) -> Bool {
  decreases length

  if evidence.known_grades.get(essay) is some(some(_)) { return true }
  length > 0 and any pick in evidence.picks {
    (pick.winner == essay and has_chain(evidence, pick.loser, length - 1))
      or (pick.loser == essay and has_chain(evidence, pick.winner, length - 1))
  }
}

pub spec fn is_connected(evidence: Evidence, essay: Int) -> Bool {
  any length: Int { has_chain(evidence, essay, length) }
}

// For each essay, whether it's connected.
pub fn connected(evidence: Evidence) -> List<Bool> {
  claim result.size == evidence.known_grades.size
  claim every essay in 0..result.size { result[essay] == is_connected(evidence, essay) }

  lengths = chain_lengths(evidence)
  prove every essay in 0..lengths.size {
    every length: Int {
      lengths[essay] is not none or not has_chain(evidence, essay, length)
    }
  } by {
    misses_no_chain(evidence, lengths, length)
  }

  lengths.map(length => length is not none)
}

// Spreads out from the examples until no comparison leads anywhere new.
fn chain_lengths(evidence: Evidence) -> List<Int?> {
  claim are_real_chains(evidence, result)
    and leads_nowhere_new(evidence, result, evidence.picks.size)

  var lengths: List<Int?> = evidence.known_grades.map(grade => grade.map(_ => 0))
  loop {
    var has_spread = false
    for at, pick in evidence.picks {
      invariant has_spread or leads_nowhere_new(evidence, lengths, at)

      match (lengths[pick.winner], lengths[pick.loser]) {
        (some(length), none) => lengths[pick.loser] = length + 1
        (none, some(length)) => lengths[pick.winner] = length + 1
        else => continue
      }

      has_spread = true
    }

    if not has_spread { return lengths }
  }
}

spec fn are_real_chains(evidence: Evidence, lengths: [Int?]) -> Bool {
  lengths.size == evidence.known_grades.size and every essay in 0..lengths.size {
    match lengths[essay] {
      some(length) => length >= 0 and has_chain(evidence, essay, length)
      none => evidence.known_grades[essay] is none
    }
  }
}

// Each of the first `count` picks has a chain for both of its essays, or for neither.
spec fn leads_nowhere_new(evidence: Evidence, lengths: [Int?], count: Int) -> Bool {
  require lengths.size == evidence.known_grades.size and 0 <= count <= evidence.picks.size

  every pick in evidence.picks[..count] {
    (lengths[pick.winner] is none) == (lengths[pick.loser] is none)
  }
}

proof fn misses_no_chain(evidence: Evidence, lengths: [Int?], length: Int) {
  require are_real_chains(evidence, lengths)
  require leads_nowhere_new(evidence, lengths, evidence.picks.size)
  claim every essay in 0..lengths.size {
    lengths[essay] is not none or not has_chain(evidence, essay, length)
  }

  if length > 0 { misses_no_chain(evidence, lengths, length - 1) }
}
