import test_tabs { css }
import ../rules/helpers { small_class }
import ../steps { open_on }

with test_tabs

test "an essay's details give its text, its chances and who picked it" {
  tab = open_on(small_class(), "grades")
  tab.click("Coral Lynx")
  expect tab.texts(css(".outcome")) == ["6 Likely range: 5 to 8"]
  expect tab.texts(css("dialog .writing")) == ["This is Coral Lynx."]

  // These are the chances for a normal distribution of 6.26 ± 1.11, which model.tests checks.
  expect tab.texts(css(".chances .likely")) == ["5 19%", "6 34%", "7 28%", "8 11%"]
  expect tab.texts(css(".meetings td")).filter(text => text != "")
    == ["Slate Otter", "Ines, Tom, Priya", "Amber Heron", "Ines, Tom, Priya"]
  expect tab.texts(css(".meetings td:nth-child(2)")) == ["", "Ines, Tom, Priya"]
  expect tab.count(css(".doubts")) == 0
  tab.back()
  tab.click("Ivory Finch")
  expect tab.has_text(css(".doubts"), "It won every comparison")
}

test "setting an essay aside takes away the grades that hung on it, until it's back" {
  tab = open_on(small_class(), "grades")
  tab.click("Slate Otter")
  tab.click("Set it aside")
  tab.click("Close")
  expect tab.texts(css(".stats dd")) == ["1 of 4", "1", "0", "4"]
  tab.click("Essays")
  tab.click("Slate Otter")
  tab.click("Bring it back")
  tab.press("escape")
  tab.click("Grades")
  expect tab.texts(css(".stats dd")) == ["2 of 4", "1", "0", "8"]
}

test "an essay that's given a known grade anchors those it has met" {
  tab = open_on(small_class(), "grades")
  tab.click("Ruby Moth")
  expect tab.has_text(css("dialog .alert"), "It has no grade")
  tab.type("Change its known grade", "Example graded 3")
  expect tab.texts(css(".outcome")) == ["3 is this example’s known grade."]
  tab.click("Close")
  expect tab.texts(css(".stats dd"))[0] == "3 of 3"
}

test "an address that names no essay opens nothing" {
  tab = open_on(small_class(), "grades&essay={each("6", "-1", "x")}")
  expect tab.count(css("dialog")) == 0 and tab.is_visible("Essays with a grade")
}
