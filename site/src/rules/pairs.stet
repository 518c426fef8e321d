// Essays and tutors are known by their places in a round's lists, from which nothing is removed.
import json { Json }

// The essays are in a fixed order, so that a pair is the same whichever way round it's shown.
pub data Pair { first: Size, second: Size } where first < second
pub data Showing { tutor: Size, pair: Pair }
pub type Answer = first | second | passed

// An answer as the tutor gives it, by the side that the essay was on.
pub type Choice = left | right | pass

// A tutor's choice of the stronger essay.
pub data Pick { tutor: Size, winner: Size, loser: Size }

// It's drawn at random, so that two copies of a round don't take each other's packs for their own.
pub type PackId = Int where 0 <= it < pack_ids
pub const pack_ids = 1_000_000_000_000_000

pub Pair is Json
pub Showing is Json
pub Answer is Json
pub Choice is Json

pub fn Pair.has(self, essay: Size) -> Bool { essay == @first or essay == @second }

pub fn Pick.has(self, essay: Size) -> Bool { essay == @winner or essay == @loser }

pub fn Showing.pick(self, answer: Answer) -> Pick? {
  claim (result is none) == (answer == :passed)
  claim if result is some(pick) {
    pick.tutor == @tutor
      and (min(pick.winner, pick.loser), max(pick.winner, pick.loser))
        == (@pair.first, @pair.second)
      and (pick.winner == @pair.first) == (answer == :first)
  }

  match answer {
    :first => Pick { tutor: @tutor, winner: @pair.first, loser: @pair.second }
    :second => Pick { tutor: @tutor, winner: @pair.second, loser: @pair.first }
    :passed => none
  }
}

pub fn Pick.rival_of(self, essay: Size) -> Size {
  if essay == @winner { @loser } else { @winner }
}

pub fn Pick.pair(self) -> Pair {
  claim result.has(@winner) and result.has(@loser)

  Pair { first: min(@winner, @loser), second: max(@winner, @loser) }
}
