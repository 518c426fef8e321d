// Which essay of a pair is A and which is B, and so what a tutor's choice of a side means.
import ./hash
import ./pairs { Answer, Choice, Pair, Pick, Showing }

// A pair is swapped if its hash falls in the lower half of these. The number is odd because the
// hash's last bit only counts the odd digits in its text, so `% 2` would give a checkerboard.
const lots = 1001

// The pair as (left, right). The sides are mixed, so that a liking for one side favors no essay.
// They must never change, since a pack that's out only says which side won.
pub fn of(showing: Showing) -> (Size, Size) {
  Pair { first, second } = showing.pair
  is_swapped = hash.of("{showing.tutor} {first} {second}") % lots < lots / 2
  if is_swapped { (second, first) } else { (first, second) }
}

// The answer gives the win to the essay on the side that was chosen.
pub spec fn means(given: Answer, showing: Showing, choice: Choice) -> Bool {
  (left, right) = of(showing)
  match choice {
    :left => showing.pick(given) == Pick { tutor: showing.tutor, winner: left, loser: right }
    :right => showing.pick(given) == Pick { tutor: showing.tutor, winner: right, loser: left }
    :pass => given == :passed
  }
}

pub fn answer_for(showing: Showing, choice: Choice) -> Answer {
  claim means(result, showing, choice)

  (left, right) = of(showing)
  winner = match choice {
    :left => left
    :right => right
    :pass => return :passed
  }

  if winner == showing.pair.first { :first } else { :second }
}
