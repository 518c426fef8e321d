// These follow a comment from its field to wherever it shows.
import test_tabs { BrowserTab, css, open_tab, role }
import ../rules/helpers { bikes, buses, transport_class }
import ../steps { open_on, saved_round }

with test_tabs

fn open_essay(tab: BrowserTab, essay: Size) { tab.click(transport_class().code_name(essay)) }

fn save_comment(tab: BrowserTab, typed: Str) {
  tab.type("Comment", typed)
  tab.click("Save comment")
}

fn give(tab: BrowserTab, essay: Size, typed: Str) {
  open_essay(tab, essay)
  save_comment(tab, typed)
  tab.click("Close")
}

// What the opened essay shows, which has to be what its field starts with.
fn when_opened(tab: BrowserTab, essay: Size) -> Text {
  open_essay(tab, essay)
  shown = tab.texts(css("dialog .comment")).join("")
  expect tab.value("Comment") == shown
  tab.click("Close")
  shown
}

fn on_card(tab: BrowserTab, essay: Size) -> Text {
  tab.click("Essays")
  tab.texts(css(".pile li:has(a[href$='essay={essay}']) .comment")).join("")
}

test "saving replaces or removes a comment, and closing without saving changes nothing" {
  set_time_limit(120s)
  tab = open_on(transport_class(), "essays")
  give(tab, bikes, "Too short.")
  give(tab, bikes, "Good use of CHEAP! 很好")
  open_essay(tab, bikes)
  tab.type("Comment", "Never mind")
  tab.click("Close")
  expect when_opened(tab, buses) == ""
  expect when_opened(tab, bikes) == "Good use of CHEAP! 很好"
  expect on_card(tab, bikes) == "Good use of CHEAP! 很好" and tab.count(css(".comment")) == 1

  give(tab, bikes, "   ")
  expect when_opened(tab, bikes) == "" and tab.count(css(".comment")) == 0
  expect saved_round(tab) == transport_class()
}

test "the longest comment fits a phone, and a longer one is refused" {
  set_time_limit(120s)
  longest = "é".repeat(300)
  tab = open_on(transport_class(), "essays")
  tab.resize(390, 800)
  open_essay(tab, buses)
  save_comment(tab, longest)
  expect tab.count(css("dialog [role=alert]")) == 0
  expect not tab.overflows_horizontally(css("dialog"))
  save_comment(tab, longest + "é")
  expect tab.texts(css("dialog [role=alert]"))
    == ["That’s too long. A comment can have up to 300 characters."]
  expect tab.texts(css("dialog .comment")) == [longest]
  tab.click("Close")
  expect on_card(tab, buses) == longest and not tab.overflows_horizontally(css("html"))
}

test "a name is gone from the field as soon as it's cut from the comment" {
  tab = open_on(transport_class(), "essays")
  open_essay(tab, buses)
  for name in ["Pablo", "Diaz"] {
    save_comment(tab, "{name} did better than Katya.")
    expect tab.value("Comment") == "█ did better than Katya."
  }

  tab.click("I can see a name")
  tab.type("The name, as the essay spells it", "Katya")
  tab.click("Cut it out")
  expect tab.value("Comment") == "█ did better than █."
  expect tab.texts(css("dialog .comment")) == ["█ did better than █."]
}

test "two tabs that comment at the same time each keep their own essay's" {
  tab = open_on(transport_class(), "essays")
  other = open_tab("/?screen=essays")
  open_essay(tab, buses)
  open_essay(other, bikes)
  tab.type("Comment", "Too short.")
  save_comment(other, "Well argued.")
  tab.click("Save comment")
  tab.click("Close")
  expect [on_card(tab, buses), on_card(tab, bikes)] == ["Too short.", "Well argued."]
}
