import json
import test_tabs { BrowserTab, css, open_tab, wait }
import ../rules/helpers { deal_to, ines, small_class, tom, transport_class }
import ../rules/packs { PackSize, Reply }
import ../rules/page_files
import ../rules/pairs { Choice }
import ../steps {
  give_file, last_download, on_show, open_on, open_pack, report_name, saved_round, take_step,
}

with test_tabs

// A pack for Ines and one for Tom.
fn two_packs(size: PackSize) -> (Text, Text) {
  var round = transport_class()
  round.task = "How do you travel?"
  for_ines = page_files.of_pack(deal_to(edit round, ines, size))
  (for_ines, page_files.of_pack(deal_to(edit round, tom, size)))
}

fn in_a_pack(size: PackSize) -> BrowserTab {
  tab = open_tab("/")
  tab.click("Open a pack")
  give_file(tab, "pack.json", two_packs(size).0)
  tab
}

fn handed_in(tab: BrowserTab) -> List<Choice> {
  some(:reply(reply)) = page_files.read(last_download(tab)) else panic("those aren't answers")
  reply.choices
}

test "a pack is marked by the keys, with no break after five, and the last pick can be changed" {
  tab = in_a_pack(7)
  expect tab.is_visible("How do you travel?")
  for at, key in ["left", "right", "p", "left", "left", "right", "left"] {
    expect tab.is_visible("Ines’s pack, pair {at + 1} of 7")
    tab.press(key)
    wait(1s)
    if at == 3 { tab.click("Take it back") }
  }

  expect on_show(tab).is_empty()
  tab.click("Change it to B")
  tab.click("Hand in")
  expect handed_in(tab) == [:left, :right, :pass, :pass, :left, :right, :right]
  expect tab.downloads()[0].name == "answers-from-Ines.json"
}

test "a pack goes on from its place after a reload, a visit elsewhere or another pack" {
  (for_ines, for_tom) = two_packs(4)
  tab = open_on(small_class(), "compare")
  take_step(tab, "Start Tom’s turn")
  own_round = saved_round(tab)
  open_pack(tab, for_ines)
  take_step(tab, "A is stronger")
  tab.press("right")
  third = on_show(tab)
  tab.reload()
  expect tab.is_visible("Ines’s pack, pair 3 of 4")
  open_pack(tab, for_tom)
  expect tab.is_visible("Tom’s pack, pair 1 of 4") and not tab.is_visible("Take it back")
  open_pack(tab, for_ines)
  expect tab.is_visible("Ines’s pack, pair 3 of 4")
  tab.click("Leave for now")
  tab.press("left")
  tab.click("Go on with Ines’s pack (2 of 4 done)")
  expect on_show(tab) == third and saved_round(tab) == own_round
}

test "a double click judges one pair, and doesn't hand the pack in" {
  tab = in_a_pack(2)
  tab.double_click("A is stronger")
  wait(1s)
  expect tab.is_visible("Ines’s pack, pair 2 of 2")
  tab.click("B is stronger")
  tab.click("Hand in")
  expect tab.downloads().is_empty() and tab.is_visible("Take it back")
}

test "two tabs share one pack, and lose none of each other's picks" {
  tab = in_a_pack(3)
  other = open_tab(tab.address())
  tab.click("A is stronger")
  other.click("B is stronger")
  wait(1s)
  tab.click("Hand in")
  other.click("A is stronger")
  tab.click("Hand it in")
  expect handed_in(tab) == [:left, :right, :left] and other.is_visible("Ines’s pack is handed in")
}

test "handing in early asks first, and afterwards the pack only offers the same file" {
  tab = in_a_pack(9)
  take_step(tab, "A is stronger")
  take_step(tab, "B is stronger")
  tab.click("Hand in")
  expect tab.is_visible("Hand in with 7 pairs left?")
  tab.click("Cancel")
  expect tab.downloads().is_empty() and on_show(tab).size == 2
  tab.click("Hand in")
  tab.click("Hand it in")
  file = last_download(tab)

  tab.visit("/")
  expect not tab.screen().contains("Go on with")
  open_pack(tab, two_packs(9).0)
  tab.press("left")
  expect on_show(tab).is_empty() and not tab.is_visible("Take it back")
  tab.click("Download the answers again")
  expect tab.downloads().size == 2 and last_download(tab) == file
}

test "a name that's reported stays cut when the pack's file is opened again" {
  tab = in_a_pack(9)
  expect on_show(tab).has("Hi I am Katya.")
  expect report_name(tab, "Katya") == "It will be cut from 1 essay. That can’t be undone."
  expect on_show(tab).has("Hi I am .")
  open_pack(tab, two_packs(9).0)
  expect on_show(tab).has("Hi I am .")
}

test "only a whole pack is opened as one" {
  pack = two_packs(4).0
  (file, message) = each(
    (json.encode(transport_class()), "It belongs in “Open a saved round”"),
    (page_files.of_reply(Reply { pack: 0, choices: [] }), "It belongs in “Bring in picks”"),
    (pack[..pack.size / 2], "damaged"),
  )
  tab = open_tab("/")
  open_pack(tab, file)
  expect tab.has_text(css(".toast"), message) and tab.stored(:unsent, "packs") is none
}

test "saved packs that can't be read are reported" {
  tab = in_a_pack(4)
  tab.store(:unsent, "packs", "[1, 2]")
  tab.reload()
  expect tab.has_text(css(".alert"), "can’t be read")
}

test "a pack fits a phone" {
  set_time_limit(120s)
  tab = in_a_pack(1)
  tab.resize(360, 740)
  for step in ["A is stronger", "Hand in", "Download the answers again"] {
    expect not tab.overflows_horizontally(css("html"))
    take_step(tab, step)
  }
}

test "nothing that someone presses or types in a pack makes the page panic" {
  set_time_limit(120s)
  in_a_pack(3).run_random_steps(60)
}
