import ./helpers { round_of }
import ./offers

test "the earlier essay of a pair is on the left about half of the time" {
  on_offer = offers.pairs_on_offer(round_of(List.filled(20, none), []), 0)
  expect 80 <= on_offer.count(pair => of(Showing { tutor: 0, pair }).0 == pair.first) <= 110
}
