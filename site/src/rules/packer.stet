// Chooses a pack's pairs. It has no answer to go by in between, so it looks ahead to when the pairs
// that are out have been picked. matchmaker.stet chooses a turn's.
import ./brackets
import ./evidence { Evidence }
import ./grades
import ./links
import ./model { Fit }
import ./offers { is_on_offer, pairs_on_offer }
import ./pairs { Pair, Pick, Showing }
import ./readings { Readings, billionths }
import ./rests { Rests }
import ./round { Round }
import ./scale { Grade }

// The pair with the highest rank goes in next. Each field only breaks a tie in those above it.
data Rank {
  is_rested: Bool,
  connects_beyond_all_packs: Bool,  // It connects an essay that no pack would.
  connects_beyond_this_pack: Bool,  // Another pack may do that too, but may be lost.
  helps_bracket: Bool,
  interest: Int,
}

Rank is Ordered

pub fn next_pairs(round: Round, tutor: Size, count: Size) -> List<Pair> {
  claim result.size <= count and round.are_new_to(tutor, result)
  claim every pair in result { is_on_offer(round, tutor, pair) }
  claim result.size == count or every pair: Pair {
    not is_on_offer(round, tutor, pair)
      or any dealt in result { round.pairs_read_alike(dealt, pair) }
  }

  originals = round.originals()
  var packer = Packer.of(round, tutor)
  var on_offer = pairs_on_offer(round, tutor), chosen = List<Pair>()
  while chosen.size < count {
    invariant chosen.size <= count and round.are_new_to(tutor, chosen)
    invariant every pair: Pair {
      on_offer.has(pair)
        == (is_on_offer(round, tutor, pair)
          and every dealt in chosen { not round.pairs_read_alike(dealt, pair) })
    }

    best = on_offer.max_by(pair => packer.rank(pair)) else break
    (first, second) = (originals[best.first], originals[best.second])
    on_offer.retain(pair => {
      read = (originals[pair.first], originals[pair.second])
      read != (first, second) and read != (second, first)
    })

    packer.add(Showing { tutor, pair: best })
    chosen.push(best)
  }

  chosen
}

// The evidence as it will be, once some of the pairs that are out have been picked.
type Outlook { evidence: Evidence, is_connected: List<Bool> }

fn Outlook.of(evidence: Evidence) -> Outlook {
  Outlook { evidence, is_connected: links.connected(evidence) }
}

fn Outlook.add(edit self, showing: Showing) {
  @evidence.picks.push(as_if_picked(showing))
  @is_connected = links.connected(@evidence)
}

// It's only for finding which essays meet, where it doesn't matter who won.
fn as_if_picked(showing: Showing) -> Pick {
  Pick { tutor: showing.tutor, winner: showing.pair.first, loser: showing.pair.second }
}

type Packer {
  fit: Fit,
  with_this_pack: Outlook,
  with_all_packs: Outlook,
  examples_round_range: List<List<Grade>>,  // Those that each essay has yet to meet, by grade.
  variances: List<F64>,  // What's likely to be left of each essay's, once all the packs are in.
  times_out: Map<Pair, Int> = Map(),
  readings: Readings,
  rests: Rests,
}

fn Packer.of(round: Round, tutor: Size) -> Packer {
  evidence = Evidence.of(round)
  fit = Fit.of(evidence)
  out = showings_out(round)
  picks_to_come = out.map(showing => as_if_picked(showing))
  foreseen = Evidence { ..evidence, picks: evidence.picks + picks_to_come }
  var packer = Packer {
    with_this_pack: Outlook.of(evidence),
    with_all_packs: Outlook.of(foreseen),
    examples_round_range: List.filled_by(round.essays.size, at => examples_for(at, fit, foreseen)),
    variances: starting_variances(round, fit),
    readings: Readings.of(round, tutor),
    rests: Rests.of(round),
    fit,
  }

  for showing in out { packer.note_out(showing.pair) }
  packer
}

// Those of the packs that are out, apart from any whose pick wouldn't count.
fn showings_out(round: Round) -> List<Showing> {
  var out = List<Showing>()
  for _, pack in round.packs {
    if pack.is_in { continue }
    for pair in pack.pairs {
      if round.is_in_play(pair) { out.push(Showing { tutor: pack.tutor, pair }) }
    }
  }

  out
}

// An example's own grade is known, but the class's level rests on picks against the examples. So
// each gets the share of an average practice essay.
fn starting_variances(round: Round, fit: Fit) -> List<F64> {
  own = fit.beliefs.map(belief => belief.variance())
  var practice = List<F64>()
  for place, essay in round.essays {
    if not essay.is_example() and not essay.is_set_aside { practice.push(own[place]) }
  }

  average = practice.sum() / F64(practice.size)
  List.filled_by(own.size, at => if round.essays[at].is_example() { average } else { own[at] })
}

// A pack can't follow a grade as it moves, so an essay meets the examples round all of its likely
// range, once each.
fn examples_for(essay: Size, fit: Fit, foreseen: Evidence) -> List<Grade> {
  (low, high) = grades.likely_range(fit.beliefs[essay], foreseen.top)
  brackets.examples_to_meet(foreseen, essay, low, high, 1)
}

fn Packer.rank(self, pair: Pair) -> Rank {
  known_grades = @with_all_packs.evidence.known_grades
  Rank {
    is_rested: @rests.allow(pair),
    connects_beyond_all_packs: links.would_connect(pair, @with_all_packs.is_connected),
    connects_beyond_this_pack: links.would_connect(pair, @with_this_pack.is_connected),
    helps_bracket: brackets.is_helped_by(pair, known_grades, @examples_round_range),
    interest: @interest(pair),
  }
}

// A pair is less interesting for each pack that's out with it.
fn Packer.interest(self, pair: Pair) -> Int {
  ignorance = @variances[pair.first] + @variances[pair.second]
  copies = F64(1 + (@times_out.get(pair) else 0))
  @readings.discount(pair, billionths * @information(pair) * ignorance / copies)
}

// How much a pick is likely to tell. Close rivals tell most, but a pack can't wait to find out who
// they are, so a gap counts for less where it's in doubt.
fn Packer.information(self, pair: Pair) -> F64 {
  (first, second) = (@fit.beliefs[pair.first], @fit.beliefs[pair.second])
  doubt = @fit.sharpness * @fit.sharpness * (first.variance() + second.variance())
  sharpness = @fit.sharpness / (1.0 + 0.39 * doubt).sqrt()  // That's π/8, as MacKay has it.
  chance = 1.0 / (1.0 + (sharpness * (second.mean - first.mean)).exp())
  @fit.sharpness * sharpness * chance * (1.0 - chance)
}

// The pair is out in this pack or in another.
fn Packer.note_out(edit self, pair: Pair) {
  information = @information(pair)
  for essay in [pair.first, pair.second] {
    @variances[essay] = 1.0 / (1.0 / @variances[essay] + information)
  }

  @times_out.get_or_insert(pair, 0) += 1
  @rests.note_dealing(pair)
}

fn Packer.add(edit self, showing: Showing) {
  @note_out(showing.pair)
  @with_this_pack.add(showing)
  @with_all_packs.add(showing)
  @readings.add(showing.pair)
  for essay in [showing.pair.first, showing.pair.second] {
    @examples_round_range[essay] = examples_for(essay, @fit, @with_all_packs.evidence)
  }
}
