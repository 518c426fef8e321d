// Runs a tutor's turn at the shared device.
import ./matchmaker
import ./offers { is_on_offer }
import ./pairs { Answer, Pair, Showing }
import ./round { Round }

pub const pairs_in_a_turn = 5

// Ends any turn that's under way. If the tutor has no pair left, no new one begins.
pub fn begin(edit round: Round, tutor: Size) {
  require tutor < round.tutors.size
  claim is_dealt_to(tutor, 1, old round, round)
  claim every earlier, given in (old round).answers { round.answers.get(earlier) == given }
  claim adds_only_the_desk(old round, round)

  deal(edit round, tutor, 1)
}

// Answers the pair on the desk, and deals the next. It returns false, and does nothing, if that
// isn't the pair that the tutor was looking at, as when another tab has answered it.
pub fn answer(edit round: Round, showing: Showing, given: Answer) -> Bool {
  claim result == ((old round).desk?.showing == showing)
  claim if result { round.answers.get(showing) == given } else { identical(round, old round) }
  claim every other, earlier in (old round).answers {
    other == showing or round.answers.get(other) == earlier
  }

  claim if result { adds_only_the_desk(old round, round) }
  claim if result and (old round).desk is some(answered) {
    if answered.number < pairs_in_a_turn {
      is_dealt_to(showing.tutor, answered.number + 1, old round, round)
    } else {
      round.desk is none
    }
  }

  desk = round.desk else return false
  if desk.showing != showing { return false }
  round.answer(showing, given)
  round.clear_desk()
  if desk.number < pairs_in_a_turn { deal(edit round, showing.tutor, desk.number + 1) }
  true
}

// The desk has a pair that's new to the tutor and has no pick yet, unless none was left for them.
spec fn is_dealt_to(tutor: Size, number: Int, before: Round, after: Round) -> Bool {
  match after.desk {
    some(desk) => desk.showing.tutor == tutor
      and desk.number == number
      and is_on_offer(before, tutor, desk.showing.pair)
      and not before.answers.has(desk.showing)
      and after.answers.get(desk.showing) == :passed
    none => every pair: Pair { not is_on_offer(before, tutor, pair) }
  }
}

// No pair is used up without being shown, and the essays and the tutors are as they were.
spec fn adds_only_the_desk(before: Round, after: Round) -> Bool {
  after.answers.size == before.answers.size + (if after.desk is none { 0 } else { 1 })
    and after.essays == before.essays
    and after.tutors == before.tutors
}

fn deal(edit round: Round, tutor: Size, number: Int) {
  require tutor < round.tutors.size

  match matchmaker.next_pair(round, tutor) {
    some(pair) => round.show(Showing { tutor, pair }, number)
    none => round.clear_desk()
  }
}

// The first tutor after the latest to take a turn who still has a pair to see.
pub fn next_tutor(round: Round) -> Size? {
  latest = round.answers.keys().last_where(seen => not round.packs.any((_, pack) => pack.has(seen)))
  start = latest.map(showing => showing.tutor + 1) else 0
  for offset in 0..round.tutors.size {
    tutor = (start + offset) % round.tutors.size
    if not round.tutors[tutor].has_left and not offers.pairs_on_offer(round, tutor).is_empty() {
      return tutor
    }
  }

  none
}
