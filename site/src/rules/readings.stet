// What one tutor has read. In a turn or in a pack, an essay that they've read often, or a moment
// ago, makes a pair less interesting.
import ./pairs { Pair }
import ./round { Round }

// A pair's interest is counted in whole billionths. That's fine enough to tell pairs apart, and too
// coarse for the last digits of a float to choose between pairs that are equally good.
pub const billionths = 1e9

pub type Readings { times_read: List<Int>, last_read: Pair? = none }

pub fn Readings.of(round: Round, tutor: Size) -> Readings {
  var readings = Readings { times_read: List.filled(round.essays.size, 0) }
  for showing, _ in round.answers {
    if showing.tutor == tutor { readings.add(showing.pair) }
  }

  readings
}

pub fn Readings.add(edit self, pair: Pair) {
  @times_read[pair.first] += 1
  @times_read[pair.second] += 1
  @last_read = pair
}

// What's left of a pair's interest, in billionths.
pub fn Readings.discount(self, pair: Pair, interest: F64) -> Int {
  Pair { first, second } = pair
  familiarity = F64(2 + @times_read[first] + @times_read[second]).sqrt()
  was_just_read = @last_read is some(last) and (last.has(first) or last.has(second))
  freshness = if was_just_read { 0.3 } else { 1.0 }
  (interest * freshness / familiarity).to_int_clamped()
}
