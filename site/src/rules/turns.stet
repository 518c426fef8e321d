// Tutors take turns, and are each dealt the pairs that there's most to learn from.
import ./evidence { Evidence }
import ./links
import ./model { Fit }
import ./names
import ./pairs { Answer, Choice, Pair, Showing }
import ./round { Round }

pub const pairs_in_a_turn = 5

// Ends any turn that's under way. If the tutor has no pair left, no new one begins.
pub fn begin(edit round: Round, tutor: Size) {
  require tutor < round.tutors.size
  claim is_dealt_to(tutor, 1, old round, round)
  claim every earlier, given in (old round).answers { round.answers.get(earlier) == given }
  claim adds_only_the_desk(old round, round)

  deal(edit round, tutor, 1)
}

// Answers the pair on the desk, and deals the next. It returns false, and does nothing, if that
// isn't the pair that the tutor was looking at, as when another tab has answered it.
pub fn answer(edit round: Round, showing: Showing, given: Answer) -> Bool {
  claim result == ((old round).desk?.showing == showing)
  claim if result { round.answers.get(showing) == given } else { identical(round, old round) }
  claim every other, earlier in (old round).answers {
    other == showing or round.answers.get(other) == earlier
  }

  claim if result { adds_only_the_desk(old round, round) }
  claim if result and (old round).desk is some(answered) {
    if answered.number < pairs_in_a_turn {
      is_dealt_to(showing.tutor, answered.number + 1, old round, round)
    } else {
      round.desk is none
    }
  }

  desk = round.desk else return false
  if desk.showing != showing { return false }
  round.answer(showing, given)
  round.clear_desk()
  if desk.number < pairs_in_a_turn { deal(edit round, showing.tutor, desk.number + 1) }
  true
}

// The desk has a pair that's new to the tutor and has no pick yet, unless none was left for them.
spec fn is_dealt_to(tutor: Size, number: Int, before: Round, after: Round) -> Bool {
  match after.desk {
    some(desk) => desk.showing.tutor == tutor
      and desk.number == number
      and is_on_offer(before, tutor, desk.showing.pair)
      and not before.answers.has(desk.showing)
      and after.answers.get(desk.showing) == :passed
    none => every pair: Pair { not is_on_offer(before, tutor, pair) }
  }
}

// No pair is used up without being shown, and the essays and the tutors are as they were.
spec fn adds_only_the_desk(before: Round, after: Round) -> Bool {
  after.answers.size == before.answers.size + (if after.desk is none { 0 } else { 1 })
    and after.essays == before.essays
    and after.tutors == before.tutors
}

fn deal(edit round: Round, tutor: Size, number: Int) {
  require tutor < round.tutors.size

  match next_pair(round, tutor) {
    some(pair) => round.show(Showing { tutor, pair }, number)
    none => round.clear_desk()
  }
}

fn next_pair(round: Round, tutor: Size) -> Pair? {
  claim match result {
    some(pair) => is_on_offer(round, tutor, pair)
    none => every pair: Pair { not is_on_offer(round, tutor, pair) }
  }

  // However essays are told apart, the tutor has never been dealt these two texts together.
  claim if result is some(pair) {
    every seen, _ in round.answers {
      (first, second) = texts(round, seen.pair)
      seen.tutor != tutor
        or (texts(round, pair) != (first, second) and texts(round, pair) != (second, first))
    }
  }

  matchmaker = Matchmaker.of(round, tutor)
  pairs_on_offer(round, tutor)
    .max_by(pair => (matchmaker.connects(pair), matchmaker.interest(pair)))
}

// The pairs for a pack. They're chosen as for a turn, but with no answer to go by in between.
pub fn next_pairs(round: Round, tutor: Size, count: Size) -> List<Pair> {
  claim result.size <= count and round.are_new_to(tutor, result)
  claim every pair in result { is_on_offer(round, tutor, pair) }
  claim result.size == count or every pair: Pair {
    not is_on_offer(round, tutor, pair)
      or any dealt in result { round.pairs_read_alike(dealt, pair) }
  }

  originals = round.originals()
  var matchmaker = Matchmaker.of(round, tutor)
  var on_offer = pairs_on_offer(round, tutor), chosen = List<Pair>()
  while chosen.size < count {
    best =
      on_offer.max_by(pair => (matchmaker.connects(pair), matchmaker.interest(pair))) else break
    (first, second) = (originals[best.first], originals[best.second])
    on_offer.retain(pair => {
      read = (originals[pair.first], originals[pair.second])
      read != (first, second) and read != (second, first)
    })

    matchmaker.note_reading(best)
    chosen.push(best)
  }

  chosen
}

spec fn texts(round: Round, pair: Pair) -> (Text, Text) {
  require pair.second < round.essays.size

  (round.essays[pair.first].body.text, round.essays[pair.second].body.text)
}

pub fn pairs_on_offer(round: Round, tutor: Size) -> List<Pair> {
  claim every pair: Pair { result.has(pair) == is_on_offer(round, tutor, pair) }

  originals = round.originals()
  read = pairs_read(round, tutor, originals)
  var pairs = List<Pair>()
  for second in 0..round.essays.size {
    for first in 0..second {
      invariant every found: Pair {
        was_tried = found.second < second or (found.second == second and found.first < first)
        pairs.has(found) == (was_tried and is_on_offer(round, tutor, found))
      }

      pair = Pair { first, second }
      prove read.has((originals[first], originals[second]))
        == round.has_read(Showing { tutor, pair })
      is_new = originals[first] != originals[second]
        and not read.has((originals[first], originals[second]))
      are_examples = round.essays[first].is_example() and round.essays[second].is_example()
      if is_new and round.is_in_play(pair) and not are_examples { pairs.push(pair) }
    }
  }

  pairs
}

// Two examples are never paired, since their grades already say which is the stronger.
pub spec fn is_on_offer(round: Round, tutor: Size, pair: Pair) -> Bool {
  second = round.essays.get(pair.second) else return false
  first = round.essays[pair.first]
  not first.is_set_aside
    and not second.is_set_aside
    and (first.known_grade is none or second.known_grade is none)
    and not round.read_alike(pair.first, pair.second)
    and not round.has_read(Showing { tutor, pair })
}

// The originals of each pair that the tutor has been dealt, both ways round.
fn pairs_read(round: Round, tutor: Size, originals: [Size]) -> Set<(Size, Size)> {
  require originals.size == round.essays.size
  claim every found: (Size, Size) {
    result.has(found) == any seen, _ in round.answers {
      (first, second) = (originals[seen.pair.first], originals[seen.pair.second])
      seen.tutor == tutor and (found == (first, second) or found == (second, first))
    }
  }

  var read = Set<(Size, Size)>()
  for seen, _ in round.answers {
    if seen.tutor != tutor { continue }
    (first, second) = (originals[seen.pair.first], originals[seen.pair.second])
    _ = read.add((first, second))
    _ = read.add((second, first))
  }

  read
}

// The first tutor after the latest to take a turn who still has a pair to see.
pub fn next_tutor(round: Round) -> Size? {
  latest = round.answers.keys().last_where(seen => not round.packs.any((_, pack) => pack.has(seen)))
  start = latest.map(showing => showing.tutor + 1) else 0
  for offset in 0..round.tutors.size {
    tutor = (start + offset) % round.tutors.size
    if not round.tutors[tutor].has_left and not pairs_on_offer(round, tutor).is_empty() {
      return tutor
    }
  }

  none
}

// The pair as (left, right). The sides are mixed, so that a liking for one side favors no essay.
// Packs that are out depend on it, since their answers only say which side won.
pub fn sides(showing: Showing) -> (Size, Size) {
  Pair { first, second } = showing.pair
  is_swapped = names.fingerprint("{showing.tutor} {first} {second}") % 1001 < 500
  if is_swapped { (second, first) } else { (first, second) }
}

pub fn answer_for(showing: Showing, choice: Choice) -> Answer {
  (left, right) = sides(showing)
  winner = match choice {
    :left => left
    :right => right
    :pass => return :passed
  }

  if winner == showing.pair.first { :first } else { :second }
}

type Matchmaker {
  fit: Fit,
  is_connected: List<Bool>,
  times_read: List<Int>,  // How often this tutor has been shown each essay.
  last_read: Pair?,
}

fn Matchmaker.of(round: Round, tutor: Size) -> Matchmaker {
  evidence = Evidence.of(round)
  var matchmaker = Matchmaker {
    fit: Fit.of(evidence),
    is_connected: links.connected(evidence),
    times_read: List.filled(round.essays.size, 0),
    last_read: none,
  }

  for showing, _ in round.answers {
    if showing.tutor == tutor { matchmaker.note_reading(showing.pair) }
  }

  matchmaker
}

fn Matchmaker.note_reading(edit self, pair: Pair) {
  @times_read[pair.first] += 1
  @times_read[pair.second] += 1
  @last_read = pair
}

// Whether a pick would give an essay its first grade. Such pairs come before all others.
fn Matchmaker.connects(self, pair: Pair) -> Bool {
  @is_connected[pair.first] != @is_connected[pair.second]
}

// Close rivals are the most interesting, above all if little is known about one of them. Essays
// that the tutor has read often, or a moment ago, are less so.
fn Matchmaker.interest(self, pair: Pair) -> Int {
  Pair { first, second } = pair
  chance = @fit.chance_of_win(first, second)
  closeness = 4.0 * chance * (1.0 - chance)
  ignorance = max(@fit.beliefs[first].variance(), @fit.beliefs[second].variance())
  familiarity = F64(2 + @times_read[first] + @times_read[second]).sqrt()
  was_just_read = @last_read is some(last) and (last.has(first) or last.has(second))
  freshness = if was_just_read { 0.3 } else { 1.0 }
  (1e9 * closeness * ignorance * freshness / familiarity).to_int_clamped()
}
