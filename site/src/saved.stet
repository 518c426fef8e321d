// The round that this browser keeps, and what follows from it.
import storage
import ./judging
import ./rules/findings { Findings }
import ./rules/round { Round }

// After another tab's change, the latest pick may not be the latest, or even be of this round.
live slot =
  storage.slot("round", Round(:cefr, 0), area: :unsent, on.outside_change: judging.forget_latest())

pub live round = @slot.value
pub live findings = Findings.of(@round)
pub live is_unreadable = @slot.is_unreadable

pub fn change<R: Owned, E>(make_change: pure fn(edit Round) -> R fails E) -> R fails E {
  @slot.change(make_change)
}

pub fn set(next: Round) { @slot.set(next) }
