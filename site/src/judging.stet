// What a tutor can do during a turn, by the buttons or by the keys.
import widgets/shortcuts { Command }
import ./rules/pairs { Choice, Showing }
import ./rules/sides
import ./rules/turns
import ./saved

pub data Decision { showing: Showing, choice: Choice }

pub const commands: List<Command<Choice>> = [
  Command { id: :left, label: "A is stronger", keys: "left" },
  Command { id: :pass, label: "Pass", keys: "p" },
  Command { id: :right, label: "B is stronger", keys: "right" },
]

// The latest decision can be corrected, though its pair isn't shown again.
pub var latest: Decision? = none

// For a moment after the screen changes, presses are ignored. Otherwise a double click would judge
// a pair that nobody has read.
pub action pause() {
  restart if running

  Window.scroll_to("top")
  await sleep(400ms)
}

pub fn begin_turn(tutor: Size) {
  if pause.running { return }
  saved.change(round => turns.begin(edit round, tutor))
  @latest = none
  pause()
}

pub fn end_turn() {
  saved.change(round => round.clear_desk())
  pause()
}

pub fn forget_latest() { @latest = none }

pub fn decide(choice: Choice) {
  if pause.running { return }
  showing = saved.round.desk?.showing else return
  is_taken =
    saved.change(round => turns.answer(edit round, showing, sides.answer_for(showing, choice)))
  @latest = if is_taken { Decision { showing, choice } } else { none }
  pause()
}

pub fn correct(choice: Choice) {
  showing = @latest?.showing else return
  saved.change(round => round.answer(showing, sides.answer_for(showing, choice)))
  @latest = Decision { showing, choice }
}
