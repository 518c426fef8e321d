import ../helpers { bikes, buses, transport_class }

fn comments_in(round: Round) -> List<Text> { round.essays.map(essay => essay.comment_text()) }

test "a comment replaces the earlier one, and a blank one removes it" {
  var round = transport_class()
  round.set_comment(bikes, "Too short.")
  round.set_comment(bikes, "\u{3000} Good use of CHEAP!  很好\u{a0}")
  expect comments_in(round) == ["", "", "", "", "Good use of CHEAP!  很好"]
  round.set_comment(bikes, each("", "   ", "\u{3000}\t\n"))
  expect round == transport_class()
}

test "a comment has up to 300 characters, however they're encoded" {
  character = each("e", "é", "e\u{301}", "好", "ที่", "👍🏽")
  var round = transport_class()
  round.set_comment(buses, "  {character.repeat(300)}  ")
  expect round.set_comment(buses, character.repeat(301)) fails Refusal.long_comment
  expect round.essays[buses].comment_text() == character.repeat(300)
}

test "a comment is one line" {
  var round = transport_class()
  round.set_comment(buses, "Clear,{each("\n", "\r", "\u{b}", "\u{2028}")}but short.")
  expect round.essays[buses].comment_text() == "Clear, but short."
}

test "a comment that names no student is kept as it was typed" (parts: [(Char, Bool)]) {
  characters = parts[..min(parts.size, 100)].filter(part => not part.0.is_space())
  typed = "[{characters.map(((c, is_spaced)) => if is_spaced { "{c} " } else { "{c}" }).join("")}]"
  var round = transport_class()
  round.set_comment(buses, typed)
  expect round.essays[buses].comment_text() == typed
}

test "a comment loses the class's names and any address, and nothing that only looks like one" {
  (typed, kept) = each(
    ("Pablo Diaz argues well.", "█ argues well."),
    ("Better than ANA’s, says maría.", "Better than █’s, says █."),
    ("█ argues well.", "█ argues well."),
    ("Ines and Tom agree: well argued.", "Ines and Tom agree: well argued."),
    ("Candidate: weak", "Candidate: weak"),
    ("@Ines, please look.", "@Ines, please look."),
    ("@Ines see me @ 3", "@Ines see me @ 3"),
    ("Send it to pdiaz99@school.example please.", "Send it to █ please."),
  )
  var round = transport_class()
  round.set_comment(buses, typed)
  expect round.essays[buses].comment_text() == kept
}

test "a name that's typed or reported later is cut from the comments, and never saved" {
  var round = transport_class()
  round.set_comment(buses, "Like Katya’s, but Wei did better.")
  round.set_aside(buses, true)
  _ = round.add_essay("Trams are quiet.", "Li Wei")
  expect comments_in(round) == ["", "", "", "Like Katya’s, but █ did better.", "", ""]
  before = copy round
  round.report_name("Katya")
  expect comments_in(round) == ["", "", "", "Like █’s, but █ did better.", "", ""]
  expect not json.encode(round).contains("Katya") and not open_over(edit round, before)
}

test "a comment that was saved with an address isn't cut again" {
  var round = transport_class()
  round.set_comment(buses, "ADDRESS")
  var opened = json.decode<Round>(json.encode(round).replace("ADDRESS", "pd99@school.example"))
  _ = opened.add_essay("Trams are quiet.", "Li Wei")
  expect opened.essays[buses].comment_text() == "pd99@school.example"
}
