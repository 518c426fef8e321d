import test_tabs { css }
import ../rules/helpers { round_of, small_class, with_picks }
import ../steps { open_on }

with test_tabs

test "an essay that divides the tutors is pointed out, with each one's record" {
  class = with_picks(round_of([none, 5, 5, 5, 5], ["Ines", "Tom", "Priya"]), [
    (1, 0, 1), (1, 0, 2), (1, 0, 3), (1, 0, 4), (0, 1, 0), (0, 2, 0), (0, 3, 0), (2, 1, 0),
  ])
  tab = open_on(class, "disputes")
  expect tab.texts(css("article h2")) == ["Amber Heron"]
  expect tab.texts(css(".summary"))
    == ["Tom picked it in 4 of 4 pairs, but Ines picked it in 0 of 3 pairs."]
  expect tab.texts(css(".tally")) == ["Ines lost 3 won 0", "Tom lost 0 won 4", "Priya lost 1 won 0"]
  expect tab.texts(css("tbody tr")) == [
    "Amber Heron Tom Slate Otter Ines, Priya",
    "Amber Heron Tom Coral Lynx Ines",
    "Amber Heron Tom Ivory Finch Ines",
  ]
  expect tab.attribute(css(".tally:nth-child(1) .lost i"), "style") == "width: 45%;"
  expect tab.attribute(css(".tally:nth-child(2) .won i"), "style") == "width: 60%;"
  expect tab.count(css(".arcs path")) == 4 and tab.count(css(".arcs .is-split")) == 3
  tab.click("Grades")
  expect tab.texts(css("tr:has(.badge.danger) a")) == ["Amber Heron"]
  tab.click("Amber Heron")
  expect tab.texts(css("dialog .badge")) == ["Divides tutors"]
}

test "the arcs join the essays that met, and tutors who agree have no disputes" {
  tab = open_on(with_picks(small_class(), [(1, 4, 5)]), "disputes")
  expect tab.has_text(css("p.empty"), "None so far.")
  expect tab.is_visible("The tutors haven’t split on any pair.")
  expect tab.texts(css(".arcs .name"))
    == ["Ruby Moth", "Olive Badger", "Amber Heron", "Coral Lynx", "Slate Otter", "Ivory Finch"]
  expect tab.texts(css(".arcs .example .grade")) == ["4", "8"]

  // The only pair with two picks is the first two dots, which are 196 apart.
  expect tab.attribute(css(`.arcs path[stroke-width="2"]`), "d") == "M70 190 A98 96 0 0 1 266 190"
}

test "a round with no picks has nothing to draw" {
  tab = open_on(round_of([], []), "disputes")
  expect tab.has_text(css("p.empty"), "None so far.") and tab.count(css(".arcs")) == 0
}
