// Tutors take turns or packs, and are each dealt the pairs that there's most to learn from.
import ./brackets
import ./evidence { Evidence }
import ./grades
import ./links
import ./model { Fit }
import ./offers
import ./pairs { Answer, Pair, Pick, Showing }
import ./rests { Rests }
import ./round { Round }
import ./scale { Grade }

pub const pairs_in_a_turn = 5

// With just one pick against each, a late group is still graded too near the rest of its class.
const meetings_with_an_example = 2

// Ends any turn that's under way. If the tutor has no pair left, no new one begins.
pub fn begin(edit round: Round, tutor: Size) {
  require tutor < round.tutors.size
  claim is_dealt_to(tutor, 1, old round, round)
  claim every earlier, given in (old round).answers { round.answers.get(earlier) == given }
  claim adds_only_the_desk(old round, round)

  deal(edit round, tutor, 1)
}

// Answers the pair on the desk, and deals the next. It returns false, and does nothing, if that
// isn't the pair that the tutor was looking at, as when another tab has answered it.
pub fn answer(edit round: Round, showing: Showing, given: Answer) -> Bool {
  claim result == ((old round).desk?.showing == showing)
  claim if result { round.answers.get(showing) == given } else { identical(round, old round) }
  claim every other, earlier in (old round).answers {
    other == showing or round.answers.get(other) == earlier
  }

  claim if result { adds_only_the_desk(old round, round) }
  claim if result and (old round).desk is some(answered) {
    if answered.number < pairs_in_a_turn {
      is_dealt_to(showing.tutor, answered.number + 1, old round, round)
    } else {
      round.desk is none
    }
  }

  desk = round.desk else return false
  if desk.showing != showing { return false }
  round.answer(showing, given)
  round.clear_desk()
  if desk.number < pairs_in_a_turn { deal(edit round, showing.tutor, desk.number + 1) }
  true
}

// The desk has a pair that's new to the tutor and has no pick yet, unless none was left for them.
spec fn is_dealt_to(tutor: Size, number: Int, before: Round, after: Round) -> Bool {
  match after.desk {
    some(desk) => desk.showing.tutor == tutor
      and desk.number == number
      and offers.is_on_offer(before, tutor, desk.showing.pair)
      and not before.answers.has(desk.showing)
      and after.answers.get(desk.showing) == :passed
    none => every pair: Pair { not offers.is_on_offer(before, tutor, pair) }
  }
}

// No pair is used up without being shown, and the essays and the tutors are as they were.
spec fn adds_only_the_desk(before: Round, after: Round) -> Bool {
  after.answers.size == before.answers.size + (if after.desk is none { 0 } else { 1 })
    and after.essays == before.essays
    and after.tutors == before.tutors
}

fn deal(edit round: Round, tutor: Size, number: Int) {
  require tutor < round.tutors.size

  match next_pair(round, tutor) {
    some(pair) => round.show(Showing { tutor, pair }, number)
    none => round.clear_desk()
  }
}

fn next_pair(round: Round, tutor: Size) -> Pair? {
  claim match result {
    some(pair) => offers.is_on_offer(round, tutor, pair)
    none => every pair: Pair { not offers.is_on_offer(round, tutor, pair) }
  }

  // However essays are told apart, the tutor has never been dealt these two texts together.
  claim if result is some(pair) {
    every seen, _ in round.answers {
      (first, second) = texts(round, seen.pair)
      seen.tutor != tutor
        or (texts(round, pair) != (first, second) and texts(round, pair) != (second, first))
    }
  }

  matchmaker = Matchmaker.of(round, tutor)
  offers.pairs_on_offer(round, tutor).max_by(pair => matchmaker.rank(pair))
}

// The pairs for a pack. They're chosen as for a turn, but with no answer to go by in between.
pub fn next_pairs(round: Round, tutor: Size, count: Size) -> List<Pair> {
  claim result.size <= count and round.are_new_to(tutor, result)
  claim every pair in result { offers.is_on_offer(round, tutor, pair) }
  claim result.size == count or every pair: Pair {
    not offers.is_on_offer(round, tutor, pair)
      or any dealt in result { round.pairs_read_alike(dealt, pair) }
  }

  originals = round.originals()
  var packer = Packer.of(round, tutor)
  var on_offer = offers.pairs_on_offer(round, tutor), chosen = List<Pair>()
  while chosen.size < count {
    invariant chosen.size <= count and round.are_new_to(tutor, chosen)
    invariant every pair: Pair {
      on_offer.has(pair)
        == (offers.is_on_offer(round, tutor, pair)
          and every dealt in chosen { not round.pairs_read_alike(dealt, pair) })
    }

    best = on_offer.max_by(pair => packer.rank(pair)) else break
    (first, second) = (originals[best.first], originals[best.second])
    on_offer.retain(pair => {
      read = (originals[pair.first], originals[pair.second])
      read != (first, second) and read != (second, first)
    })

    packer.add(Showing { tutor, pair: best })
    chosen.push(best)
  }

  chosen
}

spec fn texts(round: Round, pair: Pair) -> (Text, Text) {
  require pair.second < round.essays.size

  (round.essays[pair.first].body.text, round.essays[pair.second].body.text)
}

// The first tutor after the latest to take a turn who still has a pair to see.
pub fn next_tutor(round: Round) -> Size? {
  latest = round.answers.keys().last_where(seen => not round.packs.any((_, pack) => pack.has(seen)))
  start = latest.map(showing => showing.tutor + 1) else 0
  for offset in 0..round.tutors.size {
    tutor = (start + offset) % round.tutors.size
    if not round.tutors[tutor].has_left and not offers.pairs_on_offer(round, tutor).is_empty() {
      return tutor
    }
  }

  none
}

type Matchmaker {
  fit: Fit,
  known_grades: List<Grade?>,
  is_connected: List<Bool>,
  examples_to_meet: List<List<Grade>>,  // Each essay's, by their grades.
  times_read: List<Int>,                // How often this tutor has been shown each essay.
  last_read: Pair?,
  rests: Rests,
}

fn Matchmaker.of(round: Round, tutor: Size) -> Matchmaker {
  evidence = Evidence.of(round)
  fit = Fit.of(evidence)
  examples_to_meet = List.filled_by(round.essays.size, essay => {
    grade = grades.nearest_grade(fit.beliefs[essay].mean, evidence.top)
    brackets.examples_to_meet(evidence, essay, grade, grade, meetings_with_an_example)
  })

  var matchmaker = Matchmaker {
    fit,
    known_grades: evidence.known_grades,
    is_connected: links.connected(evidence),
    examples_to_meet,
    times_read: List.filled(round.essays.size, 0),
    last_read: none,
    rests: Rests.of(round),
  }

  for showing, _ in round.answers {
    if showing.tutor == tutor { matchmaker.note_reading(showing.pair) }
  }

  matchmaker
}

fn Matchmaker.note_reading(edit self, pair: Pair) {
  @times_read[pair.first] += 1
  @times_read[pair.second] += 1
  @last_read = pair
}

// The highest is dealt, so an essay that's resting comes up only if no other pair is left.
fn Matchmaker.rank(self, pair: Pair) -> (Bool, Bool, Bool, Int) {
  (@rests.allow(pair), @connects(pair), @helps_bracket(pair), @interest(pair))
}

// Whether a pick would give an essay its first grade.
fn Matchmaker.connects(self, pair: Pair) -> Bool {
  @is_connected[pair.first] != @is_connected[pair.second]
}

// Without this, essays that are new together would mostly meet each other, which says nothing of
// where they all stand.
fn Matchmaker.helps_bracket(self, pair: Pair) -> Bool {
  match (@known_grades[pair.first], @known_grades[pair.second]) {
    (some(grade), none) => @examples_to_meet[pair.second].has(grade)
    (none, some(grade)) => @examples_to_meet[pair.first].has(grade)
    else => false
  }
}

// Close rivals are the most interesting, above all if little is known about one of them. Essays
// that the tutor has read often, or a moment ago, are less so.
fn Matchmaker.interest(self, pair: Pair) -> Int {
  Pair { first, second } = pair
  chance = @fit.chance_of_win(first, second)
  closeness = 4.0 * chance * (1.0 - chance)
  ignorance = max(@fit.beliefs[first].variance(), @fit.beliefs[second].variance())
  @discount_for_reading(pair, 1e9 * closeness * ignorance)
}

fn Matchmaker.discount_for_reading(self, pair: Pair, interest: F64) -> Int {
  Pair { first, second } = pair
  familiarity = F64(2 + @times_read[first] + @times_read[second]).sqrt()
  was_just_read = @last_read is some(last) and (last.has(first) or last.has(second))
  freshness = if was_just_read { 0.3 } else { 1.0 }
  (interest * freshness / familiarity).to_int_clamped()
}

// A matchmaker for a pack, which looks ahead to when the pairs that are out have been picked.
type Packer {
  matchmaker: Matchmaker,
  with_this_pack: Evidence,
  with_all_packs: Evidence,
  is_connected_by_all: List<Bool> = [],
  times_out: Map<Pair, Int> = Map(),
  variances: List<F64>,  // What's likely to be left of each essay's, once those picks are in.
}

fn Packer.of(round: Round, tutor: Size) -> Packer {
  matchmaker = Matchmaker.of(round, tutor)
  evidence = Evidence.of(round)

  // An example's own grade is known, but the class's level rests on picks against the examples. So
  // each gets the share of an average practice essay.
  own = matchmaker.fit.beliefs.map(belief => belief.variance())
  var practice = List<F64>()
  for place, essay in round.essays {
    if not essay.is_example() and not essay.is_set_aside { practice.push(own[place]) }
  }

  average = practice.sum() / F64(practice.size)
  variances =
    List.filled_by(own.size, at => if round.essays[at].is_example() { average } else { own[at] })

  var packer = Packer { matchmaker, with_this_pack: evidence, with_all_packs: evidence, variances }
  for _, pack in round.packs {
    if pack.is_in { continue }
    for pair in pack.pairs {
      if round.is_in_play(pair) { packer.foresee(Showing { tutor: pack.tutor, pair }) }
    }
  }

  packer.is_connected_by_all = links.connected(packer.with_all_packs)
  for essay in 0..round.essays.size { packer.plan_examples(essay) }
  packer
}

// It's as for a turn. But essays that no pack would connect come before those that only another
// would, though that one may be lost. And a pair is less interesting for each pack that's out with
// it.
fn Packer.rank(self, pair: Pair) -> (Bool, Bool, Bool, Bool, Int) {
  ignorance = @variances[pair.first] + @variances[pair.second]
  interest = 1e9 * @information(pair) * ignorance / F64(1 + (@times_out.get(pair) else 0))
  (
    @matchmaker.rests.allow(pair),
    @is_connected_by_all[pair.first] != @is_connected_by_all[pair.second],
    @matchmaker.connects(pair),
    @matchmaker.helps_bracket(pair),
    @matchmaker.discount_for_reading(pair, interest),
  )
}

// How much a pick is likely to tell. Close rivals tell most, but a pack can't wait to find out who
// they are, so a gap counts for less where it's in doubt.
fn Packer.information(self, pair: Pair) -> F64 {
  fit = @matchmaker.fit
  (first, second) = (fit.beliefs[pair.first], fit.beliefs[pair.second])
  doubt = fit.sharpness * fit.sharpness * (first.variance() + second.variance())
  sharpness = fit.sharpness / (1.0 + 0.39 * doubt).sqrt()  // That's π/8, as MacKay has it.
  chance = 1.0 / (1.0 + (sharpness * (second.mean - first.mean)).exp())
  fit.sharpness * sharpness * chance * (1.0 - chance)
}

fn Packer.foresee(edit self, showing: Showing) {
  information = @information(showing.pair)
  for essay in [showing.pair.first, showing.pair.second] {
    @variances[essay] = 1.0 / (1.0 / @variances[essay] + information)
  }

  @with_all_packs.picks.push(as_if_picked(showing))
  @times_out.get_or_insert(showing.pair, 0) += 1
  @matchmaker.rests.note_dealing(showing.pair)
}

fn Packer.add(edit self, showing: Showing) {
  @foresee(showing)
  @is_connected_by_all = links.connected(@with_all_packs)
  @with_this_pack.picks.push(as_if_picked(showing))
  @matchmaker.is_connected = links.connected(@with_this_pack)
  @matchmaker.note_reading(showing.pair)
  for essay in [showing.pair.first, showing.pair.second] { @plan_examples(essay) }
}

// A pack can't follow a grade as it moves, so an essay meets the examples round all of its likely
// range, once each.
fn Packer.plan_examples(edit self, essay: Size) {
  (low, high) = grades.likely_range(@matchmaker.fit.beliefs[essay], @with_all_packs.top)
  @matchmaker.examples_to_meet[essay] =
    brackets.examples_to_meet(@with_all_packs, essay, low, high, 1)
}

// It's only for finding which essays meet, where it doesn't matter who won.
fn as_if_picked(showing: Showing) -> Pick {
  Pick { tutor: showing.tutor, winner: showing.pair.first, loser: showing.pair.second }
}
