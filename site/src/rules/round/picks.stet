// The answers that count toward the grades.
part of round

// The tutor's answer for the two essays prefers the winner, and neither of them is set aside.
pub spec fn Round.counts(self, pick: Pick) -> Bool {
  if pick.winner == pick.loser { return false }
  answer = if pick.winner < pick.loser { Answer.first } else { Answer.second }
  @answers.get(Showing { tutor: pick.tutor, pair: pick.pair() }) == answer
    and not @essays[pick.winner].is_set_aside
    and not @essays[pick.loser].is_set_aside
}

// Every pick that counts, once each.
pub fn Round.picks(self) -> List<Pick> {
  claim every pick: Pick { result.has(pick) == @counts(pick) }
  claim every later in 0..result.size {
    every earlier in 0..later { result[earlier] != result[later] }
  }

  var picks = List<Pick>()
  for showing, answer in @answers {
    invariant every found: Pick {
      picks.has(found)
        == (@counts(found) and not _rest.has(Showing { tutor: found.tutor, pair: found.pair() }))
    }

    if @is_in_play(showing.pair) and showing.pick(answer) is some(pick) { picks.push(pick) }
  }

  picks
}

pub fn Round.is_in_play(self, pair: Pair) -> Bool {
  not @essays[pair.first].is_set_aside and not @essays[pair.second].is_set_aside
}
