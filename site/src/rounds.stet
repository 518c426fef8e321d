// Starting a round, and moving one between browsers as a file.
import browser
import json
import router
import widgets/dialog
import widgets/toasts
import ./judging
import ./navigation { Screen }
import ./rules/page_files
import ./rules/round { Round }
import ./sample/sample
import ./saved

pub action start_new() {
  skip if running

  if not await may_replace() { return }
  saved.set(Round(saved.round.scale, u16(Random.below(65_536))))
  arrive_at(:essays)
}

pub action open_sample() {
  skip if running

  if not await may_replace() { return }
  saved.set(sample.class())
  arrive_at(:grades)
}

pub fn save_to_file() {
  Files.download(File([json.encode(saved.round)], "essay-round.json"))
}

pub fn open_file(file: File) {
  found = page_files.read(await Files.read_text(file) else "")
  some(:round(opened)) = found else {
    toasts.show(
      found?.where_it_belongs() else "That file isn’t a round that this page saved.",
      kind: :error,
    )
    return
  }

  if not saved.round.is_ahead_of(opened) {
    if not await may_replace() { return }

    // This checks again, since another tab may have dealt a pair while the question was open.
    if saved.change(current => round.open_over(edit current, opened)) {
      arrive_at(:grades)
      return
    }
  }

  toasts.show(
    "That’s an older copy of this round. It would bring back pairs or names, or forget a pack.",
    kind: :error,
  )
}

fn may_replace() -> Bool {
  if saved.round.is_blank() { return true }
  await dialog.confirm(
    "Replace this round?",
    detail: "Its essays, tutors and picks will be erased. To keep them, save it to a file first.",
    accept: "Replace it",
    is_destructive: true,
  )
}

fn arrive_at(screen: Screen) {
  judging.forget_latest()
  router.push("?screen={screen.name}")
}
