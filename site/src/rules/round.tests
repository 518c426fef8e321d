import ./helpers { bikes, buses, round_of, transport_class, with_picks }

const first_pair = Showing { tutor: 0, pair: Pair { first: 0, second: 1 } }

fn round_on_show() -> Round {
  var round = Round(:cefr, 0)
  _ = round.add_essay("Bruno and Kasia walk to school.", "Katarzyna Nowak")
  _ = round.add_essay("I am Bruno. Katarzyna is my friend.", "Bruno Costa", known_grade: 4)
  round.add_tutor("Ines")
  if round.essays.size > 1 and round.tutors.size > 0 and not round.answers.has(first_pair) {
    round.show(first_pair, 1)
  }

  round
}

test "a name is cut from the essays that came before it and after it, and is never saved" {
  var round = round_on_show()
  expect round.essays[0].body.text == "█ and Kasia walk to school."
  expect round.essays[1].body.text == "I am █. █ is my friend."
  round.hide_name("kasia")
  saved = json.encode(round).lower_ascii()
  expect ["bruno", "costa", "katarzyna", "nowak", "kasia"].all(name => not saved.contains(name))
}

test "an essay is refused if it's blank, nameless, off the scale or already there" {
  var round = round_on_show()
  expect round.add_essay(" … ", "Mei") fails Refusal.no_text
  expect round.add_essay("Hello", "M.") fails Refusal.no_student
  expect round.add_essay("Mei", "Hello there. ".repeat(9)) fails Refusal.long_name
  expect round.add_essay("Hello", "", names_no_student: true) fails Refusal.no_student
  expect round.add_essay("Hello", each("", "M."), known_grade: 10) fails Refusal.no_writer
  expect round.add_essay("Hello", "Mei", known_grade: 11) fails Refusal.off_the_scale
  expect round.add_essay("bruno and Kasia\nwalk to school", "Mei") fails Refusal.same_essay
  expect round.add_essay("Hello", "", known_grade: 10, names_no_student: true) == 2
}

test "an essay is refused if only a name tells it from one that's there" {
  var round = round_on_show()
  text = each(
    "I am Mei. Katarzyna is my friend.",
    "I am Bruno. Katarzyna is my friend.\n\nMei Lin, mei@mail.example",
    "Name: May\nI am Bruno — Katarzyna IS my friend",
  )
  expect round.add_essay(text, "Mei Lin") fails Refusal.same_essay
  expect round.add_essay("I am Mei. Katarzyna was my friend.", "Mei Lin") == 2
}

test "a copy is refused if its essay has other numbers" {
  var here = round_of([5], []), there = round_of([5], [])
  _ = here.add_essay("I am 12.", "Mei")
  _ = there.add_essay("I am 15.", "Mei")
  expect not open_over(edit here, there)
}

test "a pair counts only once it's picked, and only while both essays are in play" {
  var round = round_on_show()
  expect round.picks().is_empty()
  round.answer(first_pair, :second)
  expect round.picks() == [Pick { tutor: 0, winner: 1, loser: 0 }]
  round.set_aside(0, true)
  expect round.picks().is_empty() and round.desk is none
  round.set_aside(0, false)
  expect round.picks().size == 1 and round.desk is none
}

test "a tutor who comes back has still seen their pairs" {
  var round = round_on_show()
  expect round.add_tutor(" INES ") fails Refusal.same_tutor
  expect round.add_tutor(" ") fails Refusal.no_tutor
  round.remove_tutor(0)
  round.add_tutor("ines")
  expect round.tutors == [Tutor { name: "ines" }]
  expect round.answers.has(first_pair) and round.desk is none
}

test "the scale is fixed by the first graded example" {
  var round = Round(:cefr, 0)
  round.set_scale(:bands)
  _ = round.add_essay("Hello", "Mei", known_grade: 16)
  expect round.set_scale(:cefr) fails Refusal.scale_in_use
}

test "a saved round reads back, unless it names an essay that it doesn't have" {
  saved = json.encode(round_on_show())
  expect json.try_decode<Round>(saved) == round_on_show()
  expect json.try_decode<Round>(saved.replace(`"second":1`, `"second":2`)) is none
}

test "a copy is refused if its pairs were dealt to other tutors" {
  var here = with_picks(round_of([5, none, none], ["Ines", "Tom"]), [(0, 0, 1)])
  there = with_picks(round_of([5, none, none], ["Tom", "Ines"]), [(0, 0, 1)])
  expect not open_over(edit here, there)
}

test "a copy is refused if late essays went into it in another order" {
  var here = round_of([5], ["Ines"]), there = round_of([5], ["Ines"])
  _ = here.add_essay("I walk.", "Mei")
  _ = there.add_essay("I cycle.", "Omar")
  _ = there.add_essay("I walk.", "Mei")
  here = with_picks(here, [(0, 0, 1)])
  expect not open_over(edit here, with_picks(there, [(0, 0, 1)]))
}

test "a copy is refused if it lacks a cut, even of a name that it knows" {
  var here = round_on_show()
  _ = here.add_essay("I will sit.", "Will Tan")
  there = copy here
  here.hide_name("will")
  expect not open_over(edit here, there)
}

type Change = paste(Text) | cut_out(Bool) | add_tutor(Text) | leave_and_return | set_aside

test "a later copy is taken, whatever has been done to it" (changes: [Change]) {
  var here = round_on_show(), there = round_on_show()
  for change in changes {
    match change {
      :paste(text) => _ = there.add_essay(text, "Kasia") catch _ { continue }
      :cut_out(is_school) => there.hide_name(if is_school { "school" } else { "friend" })
      :add_tutor(name) => there.add_tutor(name) catch _ { continue }
      :leave_and_return => {
        there.remove_tutor(0)
        there.add_tutor("INES")
      }
      :set_aside => there.set_aside(0, true)
    }
  }

  expect open_over(edit here, there) and here == there
}

test "a report that's sent without its spelling still goes by its case and its length" {
  (typed, left) = each(
    ("Will", "█ will see 王小明 and 小猫."),
    ("will", "█ see 王小明 and 小猫."),
    ("王小明", "Will will see █ and 小猫."),
    ("小", "Will will see 王█明 and █猫."),
  )
  var round = round_of([], [])
  _ = round.add_essay("Will will see 王小明 and 小猫.", "Zofia")
  sent = json.encode(Sighting.of(typed))
  expect not sent.lower_ascii().contains(typed.lower_ascii())
  round.hide_sighted(json.decode<Sighting>(sent))
  expect round.essays[0].body.text == left
}

fn comments_in(round: Round) -> List<Text> { round.essays.map(essay => essay.comment_text()) }

test "a comment replaces the earlier one, and a blank one removes it" {
  var round = transport_class()
  round.set_comment(bikes, "Too short.")
  round.set_comment(bikes, "\u{3000} Good use of CHEAP!  很好\u{a0}")
  expect comments_in(round) == ["", "", "", "", "Good use of CHEAP!  很好"]
  round.set_comment(bikes, each("", "   ", "\u{3000}\t\n"))
  expect round == transport_class()
}

test "a comment has up to 300 characters, however they're encoded" {
  character = each("e", "é", "e\u{301}", "好", "ที่", "👍🏽")
  var round = transport_class()
  round.set_comment(buses, "  {character.repeat(300)}  ")
  expect round.set_comment(buses, character.repeat(301)) fails Refusal.long_comment
  expect round.essays[buses].comment_text() == character.repeat(300)
}

test "a comment is one line" {
  var round = transport_class()
  round.set_comment(buses, "Clear,{each("\n", "\r", "\u{b}", "\u{2028}")}but short.")
  expect round.essays[buses].comment_text() == "Clear, but short."
}

test "a comment that names no student is kept as it was typed" (parts: [(Char, Bool)]) {
  characters = parts[..min(parts.size, 100)].filter(part => not part.0.is_space())
  typed = "[{characters.map(((c, is_spaced)) => if is_spaced { "{c} " } else { "{c}" }).join("")}]"
  var round = transport_class()
  round.set_comment(buses, typed)
  expect round.essays[buses].comment_text() == typed
}

test "a comment loses the class's names and any address, and nothing that only looks like one" {
  (typed, kept) = each(
    ("Pablo Diaz argues well.", "█ argues well."),
    ("Better than ANA’s, says maría.", "Better than █’s, says █."),
    ("█ argues well.", "█ argues well."),
    ("Ines and Tom agree: well argued.", "Ines and Tom agree: well argued."),
    ("Candidate: weak", "Candidate: weak"),
    ("@Ines, please look.", "@Ines, please look."),
    ("@Ines see me @ 3", "@Ines see me @ 3"),
    ("Send it to pdiaz99@school.example please.", "Send it to █ please."),
  )
  var round = transport_class()
  round.set_comment(buses, typed)
  expect round.essays[buses].comment_text() == kept
}

test "a name that's typed or reported later is cut from the comments, and never saved" {
  var round = transport_class()
  round.set_comment(buses, "Like Katya’s, but Wei did better.")
  round.set_aside(buses, true)
  _ = round.add_essay("Trams are quiet.", "Li Wei")
  expect comments_in(round) == ["", "", "", "Like Katya’s, but █ did better.", "", ""]
  before = copy round
  round.hide_name("Katya")
  expect comments_in(round) == ["", "", "", "Like █’s, but █ did better.", "", ""]
  expect not json.encode(round).contains("Katya") and not open_over(edit round, before)
}

test "a comment that was saved with an address isn't cut again" {
  var round = transport_class()
  round.set_comment(buses, "ADDRESS")
  var opened = json.decode<Round>(json.encode(round).replace("ADDRESS", "pd99@school.example"))
  _ = opened.add_essay("Trams are quiet.", "Li Wei")
  expect opened.essays[buses].comment_text() == "pd99@school.example"
}
