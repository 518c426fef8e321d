// These follow a pack all the way: from the round, to a tutor's browser and back.
import json
import test_tabs { BrowserTab, css, open_tab }
import ../rules/findings { Findings }
import ../rules/helpers { deal_to, ines, marked_in_order, stronger_of, tom, transport_class }
import ../sample/sample
import ../steps {
  choose, deal_pack, give_file, last_download, on_show, open_on, open_pack, paste_essay,
  report_name, saved_round, take_step,
}

with test_tabs

fn outcomes(tab: BrowserTab) -> List<Text> { tab.texts(css(".outcomes div span")) }

// Returns what the dialog said.
fn bring(tab: BrowserTab, file: Str) -> Text {
  tab.click("Bring in picks")
  give_file(tab, "answers.json", file)
  said = outcomes(tab).join("\n")
  tab.click("Done")
  said
}

fn bring_together(tab: BrowserTab, files: [Text]) -> List<Text> {
  tab.click("Bring in picks")
  names: List<Text> = List.filled_by(files.size, at => "{at}.json")
  for at, file in files { tab.add_file(names[at], "application/json", file.bytes) }
  tab.drop_files(css(".drop-zone"), names.map(name => name[..]))
  said = outcomes(tab)
  tab.click("Done")
  said
}

// Opens the pack in that browser, presses those buttons and returns the file of answers.
fn mark(browser: Str, pack: Str, buttons: [Str]) -> Text {
  tab = open_tab("/", browser: browser)
  open_pack(tab, pack)
  for button in buttons { take_step(tab, button) }
  hand_in(tab)
}

fn hand_in(tab: BrowserTab) -> Text {
  are_pairs_left = not on_show(tab).is_empty()
  tab.click("Hand in")
  if are_pairs_left { tab.click("Hand it in") }
  last_download(tab)
}

fn mark_in_order(pack: Str) -> Text {
  tab = open_tab("/", browser: "phone")
  open_pack(tab, pack)
  while on_show(tab) is [left, right] {
    take_step(
      tab,
      if stronger_of(left, right) == :left { "A is stronger" } else { "B is stronger" },
    )
  }

  hand_in(tab)
}

// Saves the round to a file, and opens that on Compare in another browser.
fn move_to(browser: Str, tab: BrowserTab) -> BrowserTab {
  choose(tab, "Save to a file")
  there = open_tab("/", browser: browser)
  choose(there, "Open a saved round")
  give_file(there, "round.json", last_download(tab))
  there.click("Compare")
  there
}

fn picks_so_far(tab: BrowserTab) -> Text {
  tab.visit("/?screen=grades")
  tab.texts(css(".stats dd"))[3]
}

test "the winners are the essays that the tutor picked, and their own round is untouched" {
  desk = open_on(transport_class(), "compare")
  (for_ines, for_tom) = (deal_pack(desk, "Ines", 4), deal_pack(desk, "Tom", 4))
  phone = open_tab("/", browser: "phone")
  phone.click("Explore a sample class")
  open_pack(phone, for_ines)
  var winners = List<Text>()
  for button in ["A is stronger", "B is stronger"] {
    winners.push(on_show(phone)[0])
    take_step(phone, button)
  }

  phone.click("Change it to A")
  phone.reload()
  open_pack(phone, for_tom)
  open_pack(phone, for_ines)
  expect phone.is_visible("Ines’s pack, pair 3 of 4")
  take_step(phone, "Pass")
  winners.push(on_show(phone)[1])
  take_step(phone, "B is stronger")
  expect bring(desk, hand_in(phone)) == "Ines: 3 picks, 1 pass"

  round = saved_round(desk)
  expect round.picks().map(pick => round.essays[pick.winner].body.text) == winners
  expect desk.texts(css(".tutors p"))[0] == "3 picks · 5 pairs unseen"
  expect saved_round(phone) == sample.class()
}

test "a second file for a pack is refused, here and wherever the round is opened" {
  desk = open_on(transport_class(), "compare")
  pack = deal_pack(desk, "Tom", 9)
  file = mark("phone", pack, ["A is stronger", "A is stronger"])
  other_way = mark("tablet", pack, ["B is stronger", "B is stronger"])
  expect bring(desk, file) == "Tom: 2 picks, 7 passes"
  expect desk.texts(css(".tutors p"))[1] == "2 picks · 0 pairs unseen"

  taken = saved_round(desk)
  for tab in [desk, move_to("laptop", desk)] {
    for again in [file, other_way] { expect bring(tab, again) == Rejection.already_in.message }
    expect saved_round(tab) == taken
  }
}

test "two tabs that are given the same file take it once" {
  tab = open_on(transport_class(), "compare")
  file = mark("phone", deal_pack(tab, "Tom", 1), ["A is stronger"])
  other = open_tab("/?screen=compare")
  for it in [tab, other] { it.click("Bring in picks") }
  for it in [tab, other] { give_file(it, "answers.json", file) }
  expect outcomes(tab) + outcomes(other) == ["Tom: 1 pick, 0 passes", Rejection.already_in.message]
}

test "files that come together all count in the grades" {
  set_time_limit(120s)
  var round = transport_class()
  files =
    [ines, tom].map(tutor => page_files.of_reply(marked_in_order(deal_to(edit round, tutor, 9))))
  desk = open_on(round, "compare")
  expect bring_together(desk, files) == ["Ines: 9 picks, 0 passes", "Tom: 9 picks, 0 passes"]
  expect picks_so_far(desk) == "18"
  expect desk.texts(css("td")).filter(cell => cell.contains("–"))
    == ["8–0", "4–2", "4–4", "2–4", "0–8"]
  expect desk.is_visible("Uncertain: never lost") and desk.is_visible("Uncertain: never won")
}

test "what changed while a pack was out stands, and a turn goes on" {
  set_time_limit(120s)
  desk = open_on(transport_class(), "compare")
  file = mark_in_order(deal_pack(desk, "Ines", 9))
  var changed = saved_round(desk)
  changed.set_aside(3, true)
  trams = changed.add_essay("Trams are quiet.", "Li Wei")
  changed.remove_tutor(ines)
  laptop = move_to("laptop", open_on(changed, "compare"))
  take_step(laptop, "Start Tom’s turn")
  waiting = on_show(laptop)

  expect bring(laptop, file) == "Ines: 9 picks, 0 passes"
  expect on_show(laptop) == waiting and laptop.is_visible("Tom’s turn, pair 1 of 5")
  take_step(laptop, "Pass and end turn")
  expect laptop.texts(css(".tutors h2")) == ["Tom"]
  expect picks_so_far(laptop) == "5"
  expect Findings.of(saved_round(laptop)).verdicts[trams] is :unconnected

  var restored = saved_round(laptop)
  restored.set_aside(3, false)
  expect picks_so_far(open_on(restored, "grades")) == "9"
}

test "a name that was reported in a pack is cut from the round, and from later essays" {
  desk = open_on(transport_class(), "compare")
  phone = open_tab("/", browser: "phone")
  open_pack(phone, deal_pack(desk, "Ines", 9))
  desk.click("Essays")
  paste_essay(desk, "Li Wei", "Ask Katya about trams.")
  _ = report_name(phone, "Katya")
  file = hand_in(phone)
  expect not file.lower_ascii().contains("katya")

  desk.click("Compare")
  expect bring(desk, file) == "Ines: 0 picks, 9 passes"
  desk.click("Essays")
  paste_essay(desk, "Jon Berg", "my friend katya walks.")
  texts = saved_round(desk).bodies().map(body => body.text)
  expect [texts[2], texts[5], texts[6]]
    == ["Hi I am █.", "Ask █ about trams.", "my friend █ walks."]
}

test "a damaged file and another copy's are refused, and a good one beside them is taken" {
  set_time_limit(120s)
  first = open_on(transport_class(), "compare")
  second = move_to("laptop", first)
  own = mark("phone", deal_pack(first, "Ines", 4), ["A is stronger"])

  // A pack of 4 has the very same pairs in both copies.
  foreign = mark("phone", deal_pack(second, "Ines", each(6, 4)), ["B is stronger"])
  expect bring_together(first, [foreign, own[..own.size / 2], own])
    == [Rejection.not_dealt.message, Rejection.damaged.message, "Ines: 1 pick, 3 passes"]
}

test "a file in the wrong place is refused with where it belongs" {
  desk = open_on(transport_class(), "compare")
  pack = deal_pack(desk, "Ines", 4)
  before = saved_round(desk)
  expect bring(desk, pack).contains("It belongs in “Open a pack”")
  expect bring(desk, json.encode(before)).contains("It belongs in “Open a saved round”")
  answers = mark("phone", pack, [])
  choose(desk, "Open a saved round")
  give_file(desk, "answers.json", answers)
  expect desk.has_text(css(".toasts"), "It belongs in “Bring in picks”")
  expect saved_round(desk) == before
}
