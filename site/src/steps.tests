// Steps that the page tests share.
import json
import test_tabs { BrowserTab, css, open_tab, role, wait }
import ./rules/round { Round }

pub fn open_on(round: Round, screen: Str) -> BrowserTab {
  tab = open_tab("/")
  tab.store(:unsent, "round", json.encode(round))
  tab.visit("/?screen={screen}")
  tab
}

pub fn paste_essay(tab: BrowserTab, student: Str, text: Str) {
  tab.type("Student’s name", student)
  tab.type("Essay", text)
  tab.click("Add essay")
}

// Presses a button of the turn, and then reads for a second.
pub fn take_step(tab: BrowserTab, button: Str) {
  tab.click(button)
  wait(1s)
}

pub const report_field = "The name, as the essay spells it"

pub fn begin_report(tab: BrowserTab) { tab.click("I can see a name") }

// Returns what the dialog said would be cut.
pub fn report_name(tab: BrowserTab, name: Str) -> Text {
  begin_report(tab)
  finish_report(tab, name)
}

pub fn finish_report(tab: BrowserTab, name: Str) -> Text {
  tab.type(report_field, name)
  said = tab.texts(css("dialog form [role=status]")).join("")
  tab.click("Cut it out")
  said
}

pub fn choose(tab: BrowserTab, item: Str) {
  tab.click("Round")
  tab.click(item)
}

pub fn open_file(tab: BrowserTab, text: Str) {
  choose(tab, "Open a saved round")
  tab.add_file("round.json", "application/json", text.bytes)
  tab.drop_files(css(".drop-zone"), ["round.json"])
}

// Gives the file to the dialog that's open.
pub fn give_file(tab: BrowserTab, name: Str, text: Str) {
  tab.add_file(name, "application/json", text.bytes)
  tab.type(css("input[type=file]"), name)
}

pub fn open_pack(tab: BrowserTab, file: Str) {
  tab.click("Round")
  tab.click(role(:menuitem, "Open a pack"))
  give_file(tab, "pack.json", file)
}

pub fn on_show(tab: BrowserTab) -> List<Text> { tab.texts(css("article .writing")) }

pub fn last_download(tab: BrowserTab) -> Text {
  tab.downloads().last()?.text() else panic("nothing was downloaded")
}

// Returns the pack's file.
pub fn deal_pack(tab: BrowserTab, tutor: Str, size: Int) -> Text {
  tab.click("Deal a pack to {tutor}")
  tab.type("How many pairs?", "{size}")
  tab.click("Deal and download")
  last_download(tab)
}

pub fn saved_round(tab: BrowserTab) -> Round {
  json.try_decode<Round>(tab.stored(:unsent, "round") else "") else panic("no round is saved")
}
