// Steps that the page tests share.
import json
import test_tabs { BrowserTab, open_tab, wait }
import ./rules/round { Round }

pub fn open_on(round: Round, screen: Str) -> BrowserTab {
  tab = open_tab("/")
  tab.store(:unsent, "round", json.encode(round))
  tab.visit("/?screen={screen}")
  tab
}

pub fn paste_essay(tab: BrowserTab, student: Str, text: Str) {
  tab.type("Student’s name", student)
  tab.type("Essay", text)
  tab.click("Add essay")
}

// Presses a button of the turn, and then reads for a second.
pub fn take_step(tab: BrowserTab, button: Str) {
  tab.click(button)
  wait(1s)
}

pub fn saved_round(tab: BrowserTab) -> Round {
  json.try_decode<Round>(tab.stored(:unsent, "round") else "") else panic("no round is saved")
}
