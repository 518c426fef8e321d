// These follow a comment from its field to wherever it shows.
import json
import test_tabs { BrowserTab, css, open_tab }
import ../rules/helpers { bikes, buses, cars, marked, marked_in_order, transport_class }
import ../rules/page_files
import ../steps {
  choose, deal_pack, give_file, last_download, on_show, open_file, open_on, report_name,
  saved_round, take_step,
}

with test_tabs

fn open_essay(tab: BrowserTab, essay: Size) { tab.click(transport_class().code_name(essay)) }

fn save_comment(tab: BrowserTab, typed: Str) {
  tab.type("Comment", typed)
  tab.click("Save comment")
}

fn give(tab: BrowserTab, essay: Size, typed: Str) {
  open_essay(tab, essay)
  save_comment(tab, typed)
  tab.click("Close")
}

// What the opened essay shows, which has to be what its field starts with.
fn when_opened(tab: BrowserTab, essay: Size) -> Text {
  open_essay(tab, essay)
  shown = tab.texts(css("dialog .comment")).join("")
  expect tab.value("Comment") == shown
  tab.click("Close")
  shown
}

fn on_card(tab: BrowserTab, essay: Size) -> Text {
  tab.click("Essays")
  tab.texts(css(".pile li:has(a[href$='essay={essay}']) .comment")).join("")
}

fn in_its_row(tab: BrowserTab, essay: Size) -> Text {
  tab.click("Grades")
  tab.texts(css("tr:has(a[href$='essay={essay}']) .comment")).join("")
}

fn spreadsheet(tab: BrowserTab) -> List<Text> {
  tab.click("Download CSV")
  last_download(tab).lines().map(line => "{line}")
}

test "a comment shows in the essay, on its card, in its row and in the spreadsheet" {
  set_time_limit(120s)
  comment = `Clear, but "slow" needs a reason.`
  tab = open_on(marked(transport_class()), "grades")
  give(tab, buses, "  {comment}  ")
  for _ in 0..2 {
    expect when_opened(tab, buses) == comment
    expect on_card(tab, buses) == comment and in_its_row(tab, buses) == comment
    tab.reload()
  }

  lines = spreadsheet(tab)
  expect lines[0] == "Code name,Grade,Likely range,Wins,Losses,Notes,Comment"
  expect lines[2] == "Slate Otter,B2,,4,2,Graded example,"
  expect lines[3] == `Ivory Finch,B1,A2+ to B1+,4,4,,"Clear, but ""slow"" needs a reason."`
}

test "a comment stays with its essay as the order changes, and while it's set aside" {
  set_time_limit(120s)
  (for_cars, for_bikes) = ("From the handbook.", "Ines and Tom agree: well argued.")
  tab = open_on(transport_class(), "grades")
  give(tab, cars, for_cars)
  give(tab, bikes, for_bikes)
  expect tab.texts(css("tbody tr"))[4]
    == "Olive Badger — 0–0 Not connected to an example {for_bikes}"

  tab.store(:unsent, "round", json.encode(marked(saved_round(tab))))
  expect tab.texts(css("tbody tr"))[0].starts_with("Olive Badger B2+ ")
  expect [in_its_row(tab, cars), in_its_row(tab, bikes)] == [for_cars, for_bikes]
  expect spreadsheet(tab)[1..].map(line => "{line.cut_last(',').1 else ""}")
    == [for_bikes, "", "", for_cars, ""]

  open_essay(tab, bikes)
  tab.click("Set it aside")
  tab.click("Close")
  expect not tab.is_visible("Olive Badger") and tab.texts(css(".comment")) == [for_cars]
  expect not spreadsheet(tab).any(line => line.contains("Olive Badger") or line.contains(for_bikes))

  expect on_card(tab, bikes) == for_bikes
  open_essay(tab, bikes)
  save_comment(tab, "Handed in late.")
  tab.click("Bring it back")
  tab.click("Close")
  expect in_its_row(tab, bikes) == "Handed in late."
}

test "saving replaces or removes a comment, and closing without saving changes nothing" {
  set_time_limit(120s)
  tab = open_on(transport_class(), "essays")
  give(tab, bikes, "Too short.")
  give(tab, bikes, "Good use of CHEAP! 很好")
  open_essay(tab, bikes)
  tab.type("Comment", "Never mind")
  tab.click("Close")
  expect when_opened(tab, buses) == ""
  expect when_opened(tab, bikes) == "Good use of CHEAP! 很好"
  expect on_card(tab, bikes) == "Good use of CHEAP! 很好" and tab.count(css(".comment")) == 1

  give(tab, bikes, "   ")
  expect when_opened(tab, bikes) == "" and tab.count(css(".comment")) == 0
  expect in_its_row(tab, bikes) == "" and spreadsheet(tab).all(line => not line.contains("CHEAP"))
  expect saved_round(tab) == transport_class()
}

test "the longest comment fits a phone, and a longer one is refused" {
  set_time_limit(120s)
  longest = "é".repeat(300)
  tab = open_on(transport_class(), "essays")
  tab.resize(390, 800)
  open_essay(tab, buses)
  save_comment(tab, longest)
  expect tab.count(css("dialog [role=alert]")) == 0
  expect not tab.overflows_horizontally(css("dialog"))
  save_comment(tab, longest + "é")
  expect tab.texts(css("dialog [role=alert]"))
    == ["That’s too long. A comment can have up to 300 characters."]
  expect tab.texts(css("dialog .comment")) == [longest]
  tab.click("Close")
  expect on_card(tab, buses) == longest and not tab.overflows_horizontally(css("html"))
  expect in_its_row(tab, buses) == longest
  for width in [390, 768, 1100] {
    tab.resize(width, 800)
    expect ["html", ".standings"].all(part => not tab.overflows_horizontally(css(part)))
  }
}

test "a name is gone from the field as soon as it's cut from the comment" {
  tab = open_on(transport_class(), "essays")
  open_essay(tab, buses)
  for name in ["Pablo", "Diaz"] {
    save_comment(tab, "{name} did better than Katya.")
    expect tab.value("Comment") == "█ did better than Katya."
  }

  _ = report_name(tab, "Katya")
  expect tab.value("Comment") == "█ did better than █."
  expect tab.texts(css("dialog .comment")) == ["█ did better than █."]
}

test "two tabs that comment at the same time each keep their own essay's" {
  tab = open_on(transport_class(), "essays")
  other = open_tab("/?screen=essays")
  open_essay(tab, buses)
  open_essay(other, bikes)
  tab.type("Comment", "Too short.")
  save_comment(other, "Well argued.")
  tab.click("Save comment")
  tab.click("Close")
  expect [on_card(tab, buses), on_card(tab, bikes)] == ["Too short.", "Well argued."]
}

test "a name can be reported though only a comment has it" {
  (name, count, left) = each(
    ("Pablito", "1 comment", "█ did better than Katya."),
    ("Katya", "1 essay and 2 comments", "Pablito did better than █."),
  )
  var round = transport_class()
  round.set_comment(buses, "Pablito did better than Katya.")
  round.set_comment(bikes, "Far above Katya.")
  tab = open_on(round, "essays&essay={buses}")
  expect report_name(tab, name) == "It will be cut from {count}. That can’t be undone."
  expect tab.texts(css("dialog .comment")) == [left]
}

// Ines picks A five times. Returns the pairs that she saw.
fn take_a_turn(tab: BrowserTab) -> List<List<Text>> {
  var pairs = List<List<Text>>()
  take_step(tab, "Start Ines’s turn")
  for _ in 0..5 {
    expect on_show(tab).size == 2 and not tab.screen().contains("tenses")
    pairs.push(on_show(tab))
    take_step(tab, "A is stronger")
  }

  pairs
}

test "comments stay out of turns and packs, and stand when a pack comes back" {
  set_time_limit(120s)
  tab = open_on(transport_class(), "essays")
  for essay in 0..5 { give(tab, essay, "Check the tenses.") }
  expect tab.screen().contains("tenses")
  plain = open_tab("/", browser: "laptop")
  open_file(plain, json.encode(transport_class()))
  for it in [tab, plain] { it.click("Compare") }
  expect take_a_turn(tab) == take_a_turn(plain)

  file = deal_pack(tab, "Tom", 9)
  expect file.contains("Buses are slow.") and not file.contains("tenses")
  tab.click("Essays")
  give(tab, buses, "Check the articles.")
  some(:pack(pack)) = page_files.read(file) else panic("that isn't a pack")
  tab.click("Compare")
  tab.click("Bring in picks")
  give_file(tab, "answers.json", page_files.of_reply(marked_in_order(pack)))
  expect tab.is_visible("Tom: 9 picks, 0 passes")
  tab.click("Done")
  for essay in 0..5 {
    expect on_card(tab, essay)
      == if essay == buses { "Check the articles." } else { "Check the tenses." }
  }
}

test "opening a file brings that file's comments, here and in another browser" {
  set_time_limit(120s)
  tab = open_on(transport_class(), "essays")
  give(tab, buses, "First thought.")
  choose(tab, "Save to a file")
  file = last_download(tab)
  give(tab, buses, "Second thought.")
  give(tab, bikes, "An afterthought.")
  open_file(tab, file)
  tab.click("Replace it")
  laptop = open_tab("/", browser: "laptop")
  open_file(laptop, file)
  for it in [tab, laptop] {
    expect it.texts(css(".comment")) == ["First thought."]
    expect when_opened(it, buses) == "First thought."
  }
}
