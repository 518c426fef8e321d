import random
import test_tabs { css }
import ../rules/classes { judged_class }
import ../rules/helpers { round_of, small_class, with_picks }
import ../rules/scale { Grade, Scale }
import ../steps { open_on }

with test_tabs

test "the table gives each essay's grade, range, record and notes, from the strongest down" {
  tab = open_on(small_class(), "grades")
  expect tab.texts(css("tbody tr")) == [
    "Ivory Finch 8 6 to 10 1–0 Uncertain: never lost",
    "Slate Otter 8 3–1 Graded example",
    "Coral Lynx 6 5 to 8 3–3",
    "Amber Heron 4 0–3 Graded example",
    "Olive Badger — 1–0 Not connected to an example",
    "Ruby Moth — 0–1 Not connected to an example",
  ]
  expect tab.texts(css(".stats dd")) == ["2 of 4", "1", "0", "8"]
  expect tab.count(css(".alert")) == 0
}

test "the drawing shows the same range and the same examples as the table" {
  tab = open_on(small_class(), "grades")
  expect tab.texts(css(".axis span")) == List.filled_by(11, mark => "{mark}")
  bar = css(".plot:not(.uncertain) rect")
  expect tab.attribute(bar, "x") == "4.5" and tab.attribute(bar, "width") == "4"
  expect tab.attribute(css("tr:nth-child(4) .pin"), "style")?.contains("left: 40.9") == true
}

test "one pick that reaches the examples gives a whole group its grades" {
  tab = open_on(with_picks(small_class(), [(1, 2, 4)]), "grades")
  expect tab.texts(css(".stats dd")) == ["4 of 4", "3", "0", "9"]
  expect tab.count(css(".badge", text: "Uncertain: never won")) == 1
}

test "the spreadsheet has the same results" {
  tab = open_on(small_class(), "grades")
  tab.click("Download CSV")
  expect tab.downloads()[0].text().replace("\"", "").lines() == [
    "Code name,Grade,Likely range,Wins,Losses,Notes,Comment",
    "Ivory Finch,8,6 to 10,1,0,Uncertain: never lost, few comparisons, wide range,",
    "Slate Otter,8,,3,1,Graded example,",
    "Coral Lynx,6,5 to 8,3,3,,",
    "Amber Heron,4,,0,3,Graded example,",
    "Olive Badger,,,1,0,Not connected to a graded example,",
    "Ruby Moth,,,0,1,Not connected to a graded example,",
  ]
}

test "tutors who toss coins get a warning, and every estimate is marked but none is changed" {
  set_time_limit(120s)
  var rng = random.new(1)
  tab = open_on(judged_class(edit rng, 0.0), "grades")
  tab.click("Download CSV")
  rows = tab.downloads()[0].text().replace("\"", "").lines()[1..]
  estimates = rows.filter(row => not row.contains("Graded example"))
  expect estimates[..3].map(row => row.split(',').list()[..3].join(" "))
    == ["Navy Crane 7.5 6.5 to 8.5", "Plum Tapir 7.0 6.0 to 8.0", "Bronze Walrus 7.0 6.0 to 8.0"]
  expect estimates.size == 24
  expect estimates.all(row => row.contains(",Uncertain: picks look like guesses"))

  expect tab.texts(css("main > header + .alert strong")) == ["Picks look like guesses."]
  expect tab.texts(css(".stats dd"))[..2] == ["24 of 24", "24"]
  expect tab.texts(css("tbody .badge:not(.example)"))
    == List.filled(22, "Uncertain: picks look like guesses")
  tab.click("Bronze Walrus")
  expect tab.texts(css(".doubts li"))[0].starts_with("Picks look like guesses")
}

test "a grade between distant examples is uncertain, and its essay says what would help" {
  var round = small_class()
  round.set_known_grade(0, 3)
  tab = open_on(round, "grades")
  expect tab.texts(css("tbody tr"))[2].ends_with("3–3 Uncertain: needs close examples")
  tab.click("Coral Lynx")
  expect tab.texts(css(".doubts li"))[0]
    .ends_with("Add examples where their grades leave a wide gap, and take more turns.")
}

test "examples may be 6 marks apart out of 20, and 8 out of 30, but no more" {
  (scale, weak, strong, is_settled) = each(
    (Scale.out_of_20, 7, 13, true),
    (Scale.out_of_20, 7, 14, false),
    (Scale.out_of_30, 11, 19, true),
    (Scale.out_of_30, 11, 20, false),
  )
  var round = round_of([], ["Ines", "Tom", "Priya", "Owen"], scale)
  cars = round.add_essay("Cars are bad.", "Maria Lopez", Grade(weak))
  trains = round.add_essay("Trains are good.", "Omar Haddad", Grade(strong))
  buses = round.add_essay("Buses are slow.", "Pablo Diaz")
  for tutor in 0..4 {
    round = with_picks(round, [(tutor, buses, cars), (tutor, trains, buses)])
  }

  row = open_on(round, "grades").texts(css("tbody tr"))[1]
  expect row.ends_with(if is_settled { " 4–4" } else { " 4–4 Uncertain: needs close examples" })
  if strong == 13 { expect row == "Coral Lynx 10 8 to 12 4–4" }
}

test "a round with no essays says so" {
  expect open_on(round_of([], []), "grades").is_visible("There are no essays to grade yet.")
}

test "the notes aren't cut off on a tablet" {
  tab = open_on(small_class(), "grades")
  tab.resize(each(768, 1100), 900)
  expect not tab.overflows_horizontally(css(".standings"))
}
