import ./helpers { round_of }

const first_pair = Showing { tutor: 0, pair: Pair { first: 0, second: 1 } }

fn round_on_show() -> Round {
  var round = Round(:cefr, 0)
  _ = round.add_essay("Bruno and Kasia walk to school.", "Katarzyna Nowak")
  _ = round.add_essay("I am Bruno. Katarzyna is my friend.", "Bruno Costa", known_grade: 4)
  round.add_tutor("Ines")
  if round.essays.size > 1 and round.tutors.size > 0 and not round.answers.has(first_pair) {
    round.show(first_pair, 1)
  }

  round
}

test "a name is cut from the essays that came before it and after it, and is never saved" {
  var round = round_on_show()
  expect round.essays[0].body.text == "█ and Kasia walk to school."
  expect round.essays[1].body.text == "I am █. █ is my friend."
  round.report_name("kasia")
  saved = json.encode(round).lower_ascii()
  expect ["bruno", "costa", "katarzyna", "nowak", "kasia"].all(name => not saved.contains(name))
}

test "an essay is refused if it's blank, nameless, off the scale or already there" {
  var round = round_on_show()
  expect round.add_essay(" … ", "Mei") fails Refusal.no_text
  expect round.add_essay("Hello", "M.") fails Refusal.no_student
  expect round.add_essay("Mei", "Hello there. ".repeat(9)) fails Refusal.long_name
  expect round.add_essay("Hello", "", names_no_student: true) fails Refusal.no_student
  expect round.add_essay("Hello", each("", "M."), known_grade: 10) fails Refusal.no_writer
  expect round.add_essay("Hello", "Mei", known_grade: 11) fails Refusal.off_the_scale
  expect round.add_essay("bruno and Kasia\nwalk to school", "Mei") fails Refusal.same_essay
  expect round.add_essay("Hello", "", known_grade: 10, names_no_student: true) == 2
}

test "an essay is refused if only a name tells it from one that's there" {
  var round = round_on_show()
  text = each(
    "I am Mei. Katarzyna is my friend.",
    "I am Bruno. Katarzyna is my friend.\n\nMei Lin, mei@mail.example",
    "Name: May\nI am Bruno — Katarzyna IS my friend",
  )
  expect round.add_essay(text, "Mei Lin") fails Refusal.same_essay
  expect round.add_essay("I am Mei. Katarzyna was my friend.", "Mei Lin") == 2
}

test "a pair counts only once it's picked, and only while both essays are in play" {
  var round = round_on_show()
  expect round.picks().is_empty()
  round.answer(first_pair, :second)
  expect round.picks() == [Pick { tutor: 0, winner: 1, loser: 0 }]
  round.set_aside(0, true)
  expect round.picks().is_empty() and round.desk is none
  round.set_aside(0, false)
  expect round.picks().size == 1 and round.desk is none
}

test "a tutor who comes back has still seen their pairs" {
  var round = round_on_show()
  expect round.add_tutor(" INES ") fails Refusal.same_tutor
  expect round.add_tutor(" ") fails Refusal.no_tutor
  round.remove_tutor(0)
  round.add_tutor("ines")
  expect round.tutors == [Tutor { name: "ines" }]
  expect round.answers.has(first_pair) and round.desk is none
}

test "the scale is fixed by the first graded example" {
  var round = Round(:cefr, 0)
  round.set_scale(:bands)
  _ = round.add_essay("Hello", "Mei", known_grade: 16)
  expect round.set_scale(:cefr) fails Refusal.scale_in_use
}

test "a saved round reads back, unless it names an essay that it doesn't have" {
  saved = json.encode(round_on_show())
  expect json.try_decode<Round>(saved) == round_on_show()
  expect json.try_decode<Round>(saved.replace(`"second":1`, `"second":2`)) is none
}

test "a report that's sent without its spelling still goes by its case and its length" {
  (typed, left) = each(
    ("Will", "█ will see 王小明 and 小猫."),
    ("will", "█ see 王小明 and 小猫."),
    ("王小明", "Will will see █ and 小猫."),
    ("小", "Will will see 王█明 and █猫."),
  )
  var round = round_of([], [])
  _ = round.add_essay("Will will see 王小明 and 小猫.", "Zofia")
  sent = json.encode(NameReport.of(typed))
  expect not sent.lower_ascii().contains(typed.lower_ascii())
  round.take_report(json.decode<NameReport>(sent))
  expect round.essays[0].body.text == left
}
