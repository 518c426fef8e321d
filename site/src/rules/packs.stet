// A pack has pairs for one tutor to mark on their own device.
import json { Json }
import ./anonymous { Anonymous }
import ./names { Sighting }
import ./pairs { Choice, PackId, Pair, Showing }
import ./round { Round }
import ./turns

pub const most_pairs = 100
pub const usual_pairs = 20

pub type PackSize = Size where 1 <= it <= most_pairs

// All that marking needs, and no more. The essays are in the order that they're first shown, since
// their places in the round would give away code names, and often which are examples.
pub data Pack {
  id: PackId,
  tutor: Text,
  task: Text,
  essays: List<Anonymous>,
  pairs: List<(Size, Size)>,  // Each is (left, right), by their places in `essays`.
} where pairs.all(pair => pair.0 < essays.size and pair.1 < essays.size)

// What a tutor hands in. Any pairs after the last choice are passes.
pub data Answers { pack: PackId, choices: List<Choice>, sightings: List<Sighting> = [] }

pub data Receipt { tutor: Text, picks: Int, passes: Int }

pub table Rejection | message: Str {
  already_in        | "Its pack is already in. A round takes one file for each pack."
  not_dealt         | "It’s for a pack that this round didn’t deal."
  damaged           | "It’s damaged, or it isn’t a file of answers."
}

pub Pack is Json
pub Answers is Json

pub fn Answers.count_picks(self) -> Int { @choices.count(choice => choice != :pass) }

pub fn Receipt.summary(self) -> Text {
  "{@tutor}: {@picks.with_noun("pick", "picks")}, {@passes.with_noun("pass", "passes")}"
}

// Returns none if the tutor has no pair left.
pub fn deal(edit round: Round, tutor: Size, size: PackSize, id: PackId) -> Pack? {
  require tutor < round.tutors.size and not round.packs.has(id)
  claim (result is none) == every pair: Pair { not turns.is_on_offer(old round, tutor, pair) }
  claim if result is none { identical(round, old round) }
  claim round.essays == (old round).essays and round.desk == (old round).desk
  claim every earlier, given in (old round).answers { round.answers.get(earlier) == given }

  chosen = turns.next_pairs(round, tutor, size)
  if chosen.is_empty() { return none }
  round.send_out(id, tutor, chosen)
  pack_up(round, id, tutor, chosen.map(pair => turns.sides(Showing { tutor, pair })))
}

fn pack_up(round: Round, id: PackId, tutor: Size, sides: [(Size, Size)]) -> Pack {
  var places = List<Size>(), pairs = List<(Size, Size)>()
  for (left, right) in sides {
    pairs.push((find_or_add(edit places, left), find_or_add(edit places, right)))
  }

  essays = places.map(place => round.essays[place].body)
  Pack { id, tutor: round.tutors[tutor].name, task: round.task, essays, pairs }
}

fn find_or_add(edit places: List<Size>, essay: Size) -> Size {
  if places.find(essay) is some(at) { return at }
  places.push(essay)
  places.size - 1
}

pub fn bring_in(edit round: Round, answers: Answers) -> Receipt {
  claim if fails { identical(round, old round) }
  claim succeeds
    == ((old round).packs.get(answers.pack) is some(out)
      and not out.is_in
      and answers.choices.size <= out.pairs.size)
  claim if succeeds { round.packs.get(answers.pack)?.is_in == true }

  dealt = round.packs.get(answers.pack) else fail Rejection.not_dealt
  if dealt.is_in { fail Rejection.already_in }
  if answers.choices.size > dealt.pairs.size { fail Rejection.damaged }

  given = List.filled_by(dealt.pairs.size, at => {
    showing = Showing { tutor: dealt.tutor, pair: dealt.pairs[at] }
    turns.answer_for(showing, answers.choices.get(at) else :pass)
  })

  picks = answers.count_picks()
  receipt = Receipt { tutor: round.tutors[dealt.tutor].name, picks, passes: given.size - picks }
  round.take_in(answers.pack, given)
  for sighting in answers.sightings { round.hide_sighted(sighting) }
  receipt
}
