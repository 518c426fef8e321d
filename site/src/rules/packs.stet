// A pack has pairs for one tutor to mark on their own device.
import json { Json }
import ./anonymous { Anonymous }
import ./names { NameReport }
import ./offers
import ./packer
import ./pairs { Answer, Choice, PackId, Pair, Showing }
import ./round { Dealt, Round }
import ./sides

pub const most_pairs = 100
pub const usual_pairs = 20

pub type PackSize = Size where 1 <= it <= most_pairs

// All that marking needs, and no more. The essays are in the order that they're first shown, since
// their places in the round would give away code names, and often which are examples.
pub data Pack {
  id: PackId,
  tutor: Text,
  task: Text,
  essays: List<Anonymous>,
  pairs: List<(Size, Size)>,  // Each is (left, right), by their places in `essays`.
} where pairs.all(pair => pair.0 < essays.size and pair.1 < essays.size)

// What a tutor hands in, which the page calls a file of answers. Its choices only become answers in
// the round, which knows the sides. Any pairs after the last choice are passes.
pub data Reply { pack: PackId, choices: List<Choice>, reports: List<NameReport> = [] }

pub data Receipt { tutor: Text, picks: Int, passes: Int }

pub table Rejection | message: Str {
  already_in        | "Its pack is already in. A round takes one file for each pack."
  not_dealt         | "It’s for a pack that this round didn’t deal."
  damaged           | "It’s damaged, or it isn’t a file of answers."
}

pub Pack is Json
pub Reply is Json { reports as "sightings" }

pub fn Reply.count_picks(self) -> Int { @choices.count(choice => choice != :pass) }

pub fn Receipt.summary(self) -> Text {
  "{@tutor}: {@picks.with_noun("pick", "picks")}, {@passes.with_noun("pass", "passes")}"
}

// Returns none if the tutor has no pair left.
pub fn deal(edit round: Round, tutor: Size, size: PackSize, id: PackId) -> Pack? {
  require tutor < round.tutors.size and not round.packs.has(id)
  claim (result is none) == every pair: Pair { not offers.is_on_offer(old round, tutor, pair) }
  claim if result is none { identical(round, old round) }
  claim round.essays == (old round).essays and round.desk == (old round).desk
  claim every earlier, given in (old round).answers { round.answers.get(earlier) == given }

  claim if result is some(pack) {
    round.packs.get(id) is some(dealt)
      and pack.id == id
      and dealt.tutor == tutor
      and not dealt.is_in
      and is_dealt_fairly(dealt, size, old round, round)
      and shows(pack, dealt, round)
  }

  chosen = packer.next_pairs(round, tutor, size)
  if chosen.is_empty() { return none }
  round.send_out(id, tutor, chosen)
  pack_up(round, id, tutor, chosen.map(pair => sides.of(Showing { tutor, pair })))
}

// Its pairs were new to the tutor and are now passes, and no other has been used up. It's short
// only if none is left.
spec fn is_dealt_fairly(dealt: Dealt, size: Size, before: Round, after: Round) -> Bool {
  before.are_new_to(dealt.tutor, dealt.pairs)
    and (every pair in dealt.pairs { offers.is_on_offer(before, dealt.tutor, pair) })
    and (every showing: Showing {
      after.answers.get(showing)
        == if dealt.has(showing) { some(Answer.passed) } else { before.answers.get(showing) }
    })
    and dealt.pairs.size <= size
    and (dealt.pairs.size == size
      or every pair: Pair { not offers.is_on_offer(after, dealt.tutor, pair) })
}

// The pack has the pairs that the round remembers, each essay on its side, and no other essay.
spec fn shows(pack: Pack, dealt: Dealt, round: Round) -> Bool {
  pack.pairs.size == dealt.pairs.size
    and (every at, pair in dealt.pairs {
      (left, right) = sides.of(Showing { tutor: dealt.tutor, pair })
      pack.essays.get(pack.pairs[at].0) == round.essays.get(left)?.body
        and pack.essays.get(pack.pairs[at].1) == round.essays.get(right)?.body
    })
    and every place in 0..pack.essays.size {
      any shown in pack.pairs { shown.0 == place or shown.1 == place }
    }
}

fn pack_up(round: Round, id: PackId, tutor: Size, laid_out: [(Size, Size)]) -> Pack {
  claim result.id == id and result.pairs.size == laid_out.size
  claim every at, side in laid_out {
    result.essays.get(result.pairs[at].0) == round.essays.get(side.0)?.body
      and result.essays.get(result.pairs[at].1) == round.essays.get(side.1)?.body
  }

  claim every place in 0..result.essays.size {
    any shown in result.pairs { shown.0 == place or shown.1 == place }
  }

  var places = List<Size>(), pairs = List<(Size, Size)>()
  for done, (left, right) in laid_out {
    invariant pairs.size == done and every at, shown in pairs {
      places.get(shown.0) == laid_out[at].0 and places.get(shown.1) == laid_out[at].1
    }

    invariant every place in 0..places.size {
      any shown in pairs { shown.0 == place or shown.1 == place }
    }

    pairs.push((find_or_add(edit places, left), find_or_add(edit places, right)))
  }

  essays = places.map(place => round.essays[place].body)
  Pack { id, tutor: round.tutors[tutor].name, task: round.task, essays, pairs }
}

fn find_or_add(edit places: List<Size>, essay: Size) -> Size {
  if places.find(essay) is some(at) { return at }
  places.push(essay)
  places.size - 1
}

pub fn bring_in(edit round: Round, reply: Reply) -> Receipt {
  claim if fails { identical(round, old round) }
  claim succeeds
    == ((old round).packs.get(reply.pack) is some(out)
      and not out.is_in
      and reply.choices.size <= out.pairs.size)
  claim if succeeds { round.packs.get(reply.pack)?.is_in == true }

  // The pack's pairs get the tutor's choices, and every other answer stays as it was.
  claim if succeeds and (old round).packs.get(reply.pack) is some(out) {
    (every at, pair in out.pairs {
      showing = Showing { tutor: out.tutor, pair }
      round.answers.get(showing) is some(given)
        and sides.means(given, showing, reply.choices.get(at) else :pass)
    })
      and every other: Showing {
        out.has(other) or round.answers.get(other) == (old round).answers.get(other)
      }
  }

  // What changed while it was out stands, and so does a turn that's under way.
  claim round.tutors == (old round).tutors and round.desk == (old round).desk
  claim round.essays.size == (old round).essays.size and every place, was in (old round).essays {
    now = round.essays[place]
    now.known_grade == was.known_grade and now.is_set_aside == was.is_set_aside
  }

  claim if reply.reports.is_empty() { round.essays == (old round).essays }
  claim if succeeds {
    every report in reply.reports { round.is_rid_of(report) }
  }

  dealt = round.packs.get(reply.pack) else fail Rejection.not_dealt
  if dealt.is_in { fail Rejection.already_in }
  if reply.choices.size > dealt.pairs.size { fail Rejection.damaged }

  given = List.filled_by(dealt.pairs.size, at => {
    showing = Showing { tutor: dealt.tutor, pair: dealt.pairs[at] }
    sides.answer_for(showing, reply.choices.get(at) else :pass)
  })

  picks = reply.count_picks()
  receipt = Receipt { tutor: round.tutors[dealt.tutor].name, picks, passes: given.size - picks }
  round.take_in(reply.pack, given)
  for done, report in reply.reports {
    invariant every cut in reply.reports[..done] { round.is_rid_of(cut) }

    round.take_report(report)
  }

  receipt
}
