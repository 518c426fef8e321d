import test_tabs { css, open_tab }
import ../rules/helpers { transport_class }
import ../rules/packs { Pack }
import ../steps { deal_pack, last_download, open_file, open_on, saved_round, take_step }

with test_tabs

fn pack_in(file: Str) -> Pack {
  some(:pack(pack)) = page_files.read(file) else panic("that isn't a pack")
  pack
}

test "a pack has a whole number of pairs, from 1 to 100" {
  tab = open_on(transport_class(), "compare")
  tab.click("Deal a pack to Ines")
  tab.type("How many pairs?", each("0", "101", "2.5", "", "-1"))
  tab.click("Deal and download")
  expect tab.is_visible("Type a whole number from 1 to 100.")
  expect saved_round(tab) == transport_class() and tab.downloads().is_empty()
  tab.type("How many pairs?", "100")
  tab.click("Deal and download")
  expect pack_in(last_download(tab)).pairs.size == 9
}

test "a card says how many pairs are out, and a pack has only those that are left" {
  tab = open_on(transport_class(), "compare")
  expect pack_in(deal_pack(tab, "Ines", 4)).pairs.size == 4
  expect tab.downloads()[0].name == "pack-for-Ines.json"
  expect tab.texts(css(".tutors p"))
    == ["0 picks · 5 pairs unseen · 4 pairs out", "0 picks · 9 pairs unseen"]
  take_step(tab, "Start Ines’s turn")
  for _ in 0..5 { take_step(tab, "A is stronger") }
  expect tab.is_disabled("Deal a pack to Ines")

  tab.click("Deal a pack to Tom")
  expect tab.value("How many pairs?") == "20"
  tab.click("Deal and download")
  expect pack_in(last_download(tab)).pairs.size == 9
}

test "a pack of one pair holds two essays" {
  expect pack_in(deal_pack(open_on(transport_class(), "compare"), "Ines", 1)).essays.size == 2
}

test "two tabs that deal to one tutor at once give them different pairs" {
  tab = open_on(transport_class(), "compare")
  other = open_tab("/?screen=compare")
  other.click("Deal a pack to Ines")
  _ = deal_pack(tab, "Ines", 4)
  other.click("Deal and download")
  expect pack_in(last_download(other)).pairs.size == 5
  expect tab.texts(css(".tutors p"))[0] == "0 picks · 0 pairs unseen · 9 pairs out"
}

test "a pack isn't opened as a round" {
  tab = open_on(transport_class(), "compare")
  pack = deal_pack(tab, "Ines", 4)
  before = saved_round(tab)
  open_file(tab, pack)
  expect tab.has_text(css(".toasts"), "It belongs in “Open a pack”") and saved_round(tab) == before
}
