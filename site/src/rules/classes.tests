// Simulated classes, whose true grades are known. Every test that needs one builds it from here.
import random { Rng }
import ./evidence { Evidence }
import ./grades { Verdict }
import ./helpers { deal_to, play_turn, round_of }
import ./model { Fit }
import ./packs { PackSize, Reply }
import ./pairs { Answer, Choice, Pair, Showing }
import ./round { Round }
import ./scale { Grade, Scale }
import ./sides
import ./turns

// `truth` has each essay's true strength, in grades. On the scale of bands those are half bands, so
// 6 is band 4.0 and 10 is band 6.0. The tutors pass on any pair that has an essay which is off
// topic.
pub data Class { round: Round, truth: List<F64>, off_topic: List<Size> = [] }

// These are bands 4.0, 5.0, 6.5 and 8.0.
pub const four_examples: List<Grade> = [6, 8, 11, 14]

pub fn Class.new(examples: [Grade], scale: Scale = :bands, tutors: Size = 4) -> Class {
  names: List<Str> = ["Ines", "Tom", "Priya", "Owen"]
  Class {
    round: round_of(examples.map(grade => some(grade)), names[..tutors], scale),
    truth: examples.map(grade => F64(grade)),
  }
}

// It's spread round band 6.0, with a standard deviation of a band.
pub fn Class.ordinary(edit rng: Rng) -> Class {
  var class = Class(four_examples)
  class.add_group(edit rng, 24, 10.0, 2.0)
  class
}

pub fn Class.add_essay(edit self, strength: F64) {
  _ = @round.add_essay("This is {@round.code_name(@truth.size)}.", "Zofia")
  @truth.push(strength)
}

pub fn Class.add_group(edit self, edit rng: Rng, essays: Size, level: F64, spread: F64) {
  for _ in 0..essays { @add_essay(level + spread * rng.normal()) }
}

// Whether a tutor picks an essay that seems `lead` grades better than its rival. `sharpness` is the
// log odds of that for one grade. So 0 is a coin, 1 is right 73% of the time, and 2 is right 88% of
// the time.
pub fn is_picked(edit rng: Rng, sharpness: F64, lead: F64) -> Bool {
  odds = (sharpness * lead).exp()
  rng.chance(odds / (1.0 + odds))
}

pub fn Class.judge(self, edit rng: Rng, sharpness: F64, pair: Pair) -> Answer {
  if @off_topic.any(essay => pair.has(essay)) { return :passed }
  lead = @truth[pair.first] - @truth[pair.second]
  if is_picked(edit rng, sharpness, lead) { :first } else { :second }
}

pub fn Class.take_turns(edit self, edit rng: Rng, sharpness: F64, picks: Int) {
  var round = copy @round
  for _ in 0..picks / turns.pairs_in_a_turn {
    tutor = turns.next_tutor(round) else panic("no pair is left")
    _ = play_turn(edit round, tutor, pair => @judge(edit rng, sharpness, pair))
  }

  @round = round
}

// Each tutor is dealt a pack before any of them is brought in.
pub fn Class.mark_packs(edit self, edit rng: Rng, sharpness: F64, size: PackSize) {
  tutors = @round.tutors.size
  for pack in List.filled_by(tutors, tutor => deal_to(edit @round, tutor, size)) {
    dealt = @round.packs.get(pack.id) else panic("it was dealt")
    choices = dealt.pairs.map(pair => {
      showing = Showing { tutor: dealt.tutor, pair }
      pick = showing.pick(@judge(edit rng, sharpness, pair)) else return Choice.pass
      if pick.winner == sides.of(showing).0 { Choice.left } else { Choice.right }
    })

    _ = packs.bring_in(edit @round, Reply { pack: pack.id, choices })
  }
}

pub fn Class.verdicts(self) -> List<Verdict> {
  evidence = Evidence.of(@round)
  grades.verdicts(evidence, Fit.of(evidence))
}

pub fn judged_class(
  edit rng: Rng,
  sharpness: F64,
  picks: Int = 240,
  essays: Size = 24,
  spread: F64 = 2.0,
) -> Round {
  var class = Class(four_examples)
  class.add_group(edit rng, essays, 10.0, spread)
  class.take_turns(edit rng, sharpness, picks)
  class.round
}

// How the grades of some classes compare with the truth.
pub data Accuracy {
  essays: Int = 0,
  graded: Int = 0,
  settled: Int = 0,
  in_range: Int = 0,
  misleading: Int = 0,  // These are settled, though their ranges miss the true grade.
  within_a_grade: Int = 0,
  total_error: Int = 0,
}

// Counts the essays that were added last.
pub fn Accuracy.add(edit self, class: Class, essays: Size) {
  verdicts = class.verdicts()
  for essay in verdicts.size - essays..verdicts.size {
    @essays += 1
    estimate = verdicts[essay].estimate() else continue
    truth = class.truth[essay].round().to_int_clamped(0, class.round.scale.top)
    (error, is_in_range) = ((estimate.grade - truth).abs(), estimate.low <= truth <= estimate.high)
    @graded += 1
    @total_error += error
    if error <= 1 { @within_a_grade += 1 }
    if is_in_range { @in_range += 1 }
    if estimate.is_uncertain() { continue }
    @settled += 1
    if not is_in_range { @misleading += 1 }
  }
}
