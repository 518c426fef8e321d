// Opening a round from a file, and refusing an older copy of the one that's open.
part of round

// Puts a round from a file in this one's place. It returns false if that's an older copy of it.
pub fn open_over(edit round: Round, opened: Round) -> Bool {
  claim identical(round, if result { opened } else { old round })
  claim if identical(opened, old round) or not (old round).is_same_round(opened) { result }

  // A copy of the same round forgets no pair, and doesn't put one back on the desk.
  claim if (old round).is_same_round(opened) {
    every showing, _ in (old round).answers {
      round.answers.has(showing)
        and (round.desk?.showing != showing or (old round).desk?.showing == showing)
    }
  }

  // Each pair is still the same tutor's. The prover can't tell that comparing names always ends.
  claim if (old round).is_same_round(opened) {
    every showing, _ in (old round).answers {
      (was, now) = ((old round).tutors[showing.tutor], round.tutors[showing.tutor])
      if now.is_called(was.name) returns is_same { is_same }
    }
  }

  // It has each essay under the same code name, and brings back no name that's been cut.
  claim if (old round).is_same_round(opened) {
    (every place, essay in (old round).essays {
      round.essays.get(place) is some(now)
        and now.fingerprint == essay.fingerprint
        and anonymous.adds_no_word(essay.body.text, now.body.text)
    })
      and every folded: Text {
        round.students.has(folded) or not (old round).students.has(folded)
      }
  }

  // A pack that's out can still be brought in, and one that's in can't be again.
  claim if (old round).is_same_round(opened) { keeps_packs((old round).packs, round.packs) }

  if round.is_ahead_of(opened) { return false }
  round = opened
  true
}

// Whether the other is a copy of this round that would bring back a pair which has been seen here,
// or a name which has been cut, or that would lose track of a pack.
pub fn Round.is_ahead_of(self, other: Round) -> Bool {
  lacks_a_pair = @answers.any(
    (showing, _) => not other.answers.has(showing)
      or not other.tutors[showing.tutor].is_called(@tutors[showing.tutor].name)
  )
  reopens_a_pair =
    other.desk is some(desk) and @answers.has(desk.showing) and @desk?.showing != desk.showing
  lacks_a_name = not other.students.has_all(@students)
  lacks_a_pack =
    not @packs.all((id, pack) => other.packs.get(id) is some(kept) and kept.follows(pack))
  @is_same_round(other)
    and (lacks_a_pair or reopens_a_pair or lacks_a_name or lacks_a_pack or not other.keeps(@essays))
}

// Each of the essays is in the same place here, with at least as much cut out of it.
fn Round.keeps(self, essays: [Essay]) -> Bool {
  for place, essay in essays {
    kept = @essays.get(place) else return false
    if kept.fingerprint != essay.fingerprint { return false }
    if not kept.body.has_only_words_of(essay.body) { return false }
  }

  true
}

fn Round.is_same_round(self, other: Round) -> Bool {
  @seed == other.seed and @essays.first()?.fingerprint == other.essays.first()?.fingerprint
}

// It's the same pack, and may have been brought in since.
fn Dealt.follows(self, earlier: Dealt) -> Bool {
  self == earlier or self == Dealt { ..earlier, is_in: true }
}
