// The packs that have been opened in this browser, and what a tutor can do with the one on screen.
// They're kept apart from the browser's own round.
import browser
import router
import storage
import widgets/dialog
import widgets/toasts
import ./judging
import ./navigation
import ./rules/marking { Marking }
import ./rules/names { NameReport }
import ./rules/page_files
import ./rules/pairs { Choice, PackId }

live slot = storage.slot("packs", Map<PackId, Marking>(), area: :unsent)

pub live unfinished = @slot.value.values().filter(it => not it.is_handed_in)
pub live on_screen: Marking? = if navigation.pack is some(id) { @slot.value.get(id) } else { none }
pub live pair_on_show = @on_screen?.on_show()
pub live is_unreadable = @slot.is_unreadable

pub action open_file(file: File) {
  queue if running

  found = page_files.read(await Files.read_text(file) else "")
  some(:pack(pack)) = found else {
    toasts.show(
      found?.where_it_belongs() else "That file is damaged, or isn’t a pack.",
      kind: :error,
    )
    return
  }

  @slot.change(all => marking.open(edit all, pack))
  router.push("?pack={pack.id}")
}

fn change(id: PackId, make_change: pure fn(edit Marking)) {
  @slot.change(all => if edit all.get(id) is some(it) { make_change(edit it) })
}

pub fn decide(choice: Choice) {
  if judging.pause.running { return }
  (some(id), some(at)) = (navigation.pack, @pair_on_show) else return
  change(id, it => it.choose(at, choice))
  judging.pause()
}

pub fn correct(id: PackId, at: Size, choice: Choice) { change(id, it => it.correct(at, choice)) }

pub fn report_name(id: PackId, name: Str) { change(id, it => it.take_report(NameReport.of(name))) }

pub action hand_in(id: PackId) {
  skip if running

  if judging.pause.running or not await may_end() { return }
  change(id, it => it.hand_in())
  if @slot.value.get(id) is some(ended) { download_reply(ended) }
}

fn may_end() -> Bool {
  (some(current), some(at)) = (@on_screen, @pair_on_show) else return true
  left = current.pack.pairs.size - at
  await dialog.confirm(
    "Hand in with {left.with_noun("pair", "pairs")} left?",
    detail: "That ends the pack for good, and any pair that you haven’t marked stays a pass.",
    accept: "Hand it in",
    is_destructive: true,
  )
}

pub fn download_reply(ended: Marking) {
  Files.download(File([page_files.of_reply(ended.reply())], "answers-from-{ended.pack.tutor}.json"))
}
