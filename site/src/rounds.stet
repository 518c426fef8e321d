// Starting a round, and moving one between browsers as a file.
import browser
import json
import router
import widgets/dialog
import widgets/toasts
import ./judging
import ./navigation { Screen }
import ./rules/round { Round }
import ./sample/sample
import ./saved

pub action start_new() {
  skip if running

  await take_up(Round(saved.round.scale, u16(Random.below(65_536))), :essays)
}

pub action open_sample() {
  skip if running

  await take_up(sample.class(), :grades)
}

pub fn save_to_file() {
  Files.download(File([json.encode(saved.round)], "essay-round.json"))
}

pub fn open_file(file: File) {
  text = await Files.read_text(file)
  match json.try_decode<Round>(text else "") {
    none => toasts.show("That file isn’t a round that this page saved.", kind: :error)
    some(opened) if saved.round.is_ahead_of(opened) =>
      toasts.show("That’s an older copy of this round. Tutors would see pairs again.", kind: :error)
    some(opened) => await take_up(opened, :grades)
  }
}

fn take_up(next: Round, screen: Screen) {
  if not saved.round.essays.is_empty() {
    is_agreed = await dialog.confirm(
      "Replace this round?",
      detail: "Its essays and picks will be erased. To keep them, save the round to a file first.",
      accept: "Replace it",
      is_destructive: true,
    )
    if not is_agreed { return }
  }

  saved.set(next)
  judging.forget_latest()
  router.push("?screen={screen.name}")
}
