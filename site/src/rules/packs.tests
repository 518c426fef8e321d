import ./helpers { deal_to, ines, round_of, tom, transport_class, with_picks }

fn unseen(round: Round, tutor: Size) -> Size { turns.pairs_on_offer(round, tutor).size }

// The texts of each pair, whichever way round it's shown.
fn texts_in(pack: Pack) -> List<List<Text>> {
  pack.pairs.map(((left, right)) => [pack.essays[left].text, pack.essays[right].text].sorted())
}

test "a pack's pairs count as seen and passed, and the next turn has the others" {
  var round = transport_class()
  var seen = Set.of(texts_in(deal_to(edit round, ines, 4)))
  expect (round.count_pairs_out(ines), unseen(round, ines)) == (4, 5)
  expect (round.count_pairs_out(tom), unseen(round, tom)) == (0, 9)
  expect round.picks().is_empty()
  turns.begin(edit round, ines)
  while round.desk?.showing is some(showing) {
    (first, second) = (round.essays[showing.pair.first], round.essays[showing.pair.second])
    expect seen.add([first.body.text, second.body.text].sorted())
    _ = turns.answer(edit round, showing, :first)
  }

  expect seen.size == 9 and deal(edit round, ines, 1, 99) is none
  expect deal_to(edit round, tom, 20).pairs.size == 9
}

test "a pack holds its own essays, and nothing else about the round" {
  var round = with_picks(transport_class(), [(tom, 4, 0)])
  round.task = "How do you travel?"
  expect json.encode(deal_to(edit round, ines, 1))
    == `{"id":0,"tutor":"Ines","task":"How do you travel?",`
      + `"essays":[{"text":"Hi I am Katya."},{"text":"Bikes are cheap."}],"pairs":[[0,1]]}`
}

test "essays that read alike count as one within a pack" {
  var round = round_of([], ["Ines"])
  _ = round.add_essay("I walk. Pip", "Philippa")
  _ = round.add_essay("I cycle.", "Omar", known_grade: 5)
  _ = round.add_essay("I walk.", "Philippa")
  round.hide_name("Pip")
  expect deal_to(edit round, ines, 20).pairs.size == 1 and unseen(round, ines) == 0
}

test "a pack doesn't change whose turn is next" {
  var round = with_picks(transport_class(), [(ines, 4, 0)])
  _ = deal_to(edit round, tom, 2)
  expect turns.next_tutor(round) == tom
}
