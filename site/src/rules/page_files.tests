import ./helpers { deal_to, ines, marked_in_order, transport_class }

fn a_pack() -> Pack {
  var round = transport_class()
  deal_to(edit round, ines, 4)
}

fn some_answers() -> Answers {
  Answers { ..marked_in_order(a_pack()), sightings: [names.Sighting.of("katya")] }
}

test "each kind of file reads back as what it is" {
  expect read(json.encode(transport_class())) == :round(transport_class())
  expect read(of_pack(a_pack())) == :pack(a_pack())
  expect read(json.pretty(of_answers(some_answers()))) == :answers(some_answers())
}

test "a file that's cut short, or has a character changed, is never read as something else" {
  text = each(of_pack(a_pack()), of_answers(some_answers()))
  for at in 0..text.size {
    expect read(text[..at]) is none
    for other in ["0", "7", "x", " ", ""] {
      found = read(text[..at] + other + text[at + 1..])
      expect found is none or found == read(text)
    }
  }
}

test "answers with a pick turned round are damaged" {
  text = of_answers(Answers { pack: 1, choices: [:left] })
  expect read(text.replace("left", "right")) is none
}
