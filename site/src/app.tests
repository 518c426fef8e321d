import json
import test_tabs { css, open_tab }
import ./rules/helpers { round_of, small_class, with_picks }
import ./steps { choose, open_file, open_on, saved_round, take_step }

with test_tabs

test "a newcomer can look at the sample, or start with nothing" {
  tab = open_tab("/")
  tab.click("Start with your own essays")
  expect tab.is_visible("Practice essays (0)")
  tab.back()
  tab.click("Explore a sample class")
  expect tab.texts(css(".stats dd")) == ["9 of 10", "2", "1", "100"]
}

test "a round is erased only after a yes" {
  tab = open_on(small_class(), "grades")
  choose(tab, "Start a new round")
  tab.click("Cancel")
  expect saved_round(tab) == small_class()
  choose(tab, "Start a new round")
  tab.click("Replace it")
  expect saved_round(tab).essays.is_empty() and tab.is_visible("Practice essays (0)")
}

test "a round's tutors aren't erased without a yes, though it has no essays yet" {
  tab = open_on(round_of([], ["Ines", "Tom"]), "")
  tab.click("Explore a sample class")
  expect tab.is_visible("Replace this round?") and saved_round(tab).tutors.size == 2
}

test "a round moves to another browser as a file" {
  tab = open_on(small_class(), "grades")
  choose(tab, "Save to a file")
  laptop = open_tab("/", browser: "laptop")
  open_file(laptop, tab.downloads()[0].text())
  expect saved_round(laptop) == small_class()
}

test "a later copy from the file chooser replaces the round, after a yes" {
  tab = open_on(small_class(), "grades")
  later = with_picks(small_class(), [(1, 2, 4)])
  choose(tab, "Open a saved round")
  tab.add_file("later.json", "application/json", json.encode(later).bytes)
  tab.type(css("input[type=file]"), "later.json")
  tab.click("Replace it")
  expect saved_round(tab) == later and tab.count(css("dialog")) == 0
}

test "a pick from a round that has been replaced can't be corrected in the new one" {
  tab = open_on(small_class(), "compare")
  take_step(tab, "Start Tom’s turn")
  take_step(tab, "A is stronger")
  expect tab.is_visible("Take it back")
  open_file(tab, json.encode(saved_round(tab)))
  tab.click("Replace it")
  tab.click("Compare")
  expect not tab.is_visible("Take it back")
}

test "a file is refused if it isn't a round, or would bring back pairs that were seen" {
  (text, message) = each(("[1, 2]", "isn’t a round"), (json.encode(small_class()), "older copy"))
  current = with_picks(small_class(), [(1, 2, 4)])
  tab = open_on(current, "grades")
  open_file(tab, text)
  expect tab.has_text(css(".toast"), message) and saved_round(tab) == current
}

test "a file that was saved mid-turn is refused once its pair has left the desk" {
  tab = open_on(small_class(), "compare")
  take_step(tab, "Start Tom’s turn")
  mid_turn = json.encode(saved_round(tab))
  take_step(tab, "Pass and end turn")
  open_file(tab, mid_turn)
  expect tab.has_text(css(".toast"), "older copy") and saved_round(tab).desk is none
}

test "a file that was saved before a name was cut is refused" {
  var current = small_class()
  current.report_name("Otter")
  tab = open_on(current, "grades")
  open_file(tab, json.encode(small_class()))
  expect tab.has_text(css(".toast"), "older copy") and saved_round(tab) == current
}

test "a file is refused if another tab deals a pair while the question is open" {
  tab = open_on(small_class(), "grades")
  open_file(tab, json.encode(small_class()))
  take_step(open_tab("/?screen=compare"), "Start Tom’s turn")
  tab.click("Replace it")
  expect saved_round(tab).answers.size == 9 and tab.has_text(css(".toast"), "older copy")
}

test "a saved round that can't be read is reported" {
  tab = open_tab("/")
  tab.store(:unsent, "round", "[1, 2]")
  tab.reload()
  expect tab.has_text(css(".alert"), "can’t be read")
}

test "every screen fits a phone" {
  set_time_limit(120s)
  tab = open_tab("/")
  tab.resize(360, 740)
  for step in [
    "Explore a sample class",
    "Disputes",
    "Essays",
    "Compare",
    "Start Tom’s turn",
    "Pass",
  ] {
    expect not tab.overflows_horizontally(css("html"))
    tab.click(step)
  }
}

test "nothing that someone presses or types makes the page panic" {
  set_time_limit(120s)
  open_on(small_class(), each("essays", "compare", "grades")).run_random_steps(60)
}
