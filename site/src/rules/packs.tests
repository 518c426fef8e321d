import ./findings { Findings }
import ./helpers {
  FewEssays, deal_to, ines, marked, marked_in_order, play_turn, round_of, small_class, texts_in,
  tom, transport_class, with_picks,
}
import ./offers
import ./round { open_over }
import ./sides
import ./standings
import ./turns

fn unseen(round: Round, tutor: Size) -> Size { offers.pairs_on_offer(round, tutor).size }

test "a pack's pairs count as seen and passed, and the next turn has the others" {
  var round = transport_class()
  var seen = Set.of(texts_in(deal_to(edit round, ines, 4)))
  expect (round.count_pairs_out(ines), unseen(round, ines)) == (4, 5)
  expect (round.count_pairs_out(tom), unseen(round, tom)) == (0, 9)
  expect round.picks().is_empty()
  for pair in play_turn(edit round, ines, _ => :first) {
    (first, second) = (round.essays[pair.first], round.essays[pair.second])
    expect seen.add([first.body.text, second.body.text].sorted())
  }

  expect seen.size == 9 and deal(edit round, ines, 1, 99) is none
  expect deal_to(edit round, tom, 20).pairs.size == 9
}

test "a pack holds its own essays, and nothing else about the round" {
  var round = with_picks(transport_class(), [(tom, 4, 2)])
  round.task = "How do you travel?"
  for essay in [0, 1, 3] { round.set_aside(essay, true) }
  expect json.encode(deal_to(edit round, ines, 1))
    == `{"id":0,"tutor":"Ines","task":"How do you travel?",`
      + `"essays":[{"text":"Hi I am Katya."},{"text":"Bikes are cheap."}],"pairs":[[0,1]]}`
}

test "essays that read alike count as one within a pack" {
  var round = round_of([], ["Ines"])
  _ = round.add_essay("I walk. Pip", "Philippa")
  _ = round.add_essay("I cycle.", "Omar", known_grade: 5)
  _ = round.add_essay("I walk.", "Philippa")
  round.report_name("Pip")
  expect deal_to(edit round, ines, 20).pairs.size == 1 and unseen(round, ines) == 0
}

test "a pack doesn't change whose turn is next" {
  var round = with_picks(transport_class(), [(ines, 4, 0)])
  _ = deal_to(edit round, tom, 2)
  expect turns.next_tutor(round) == tom
}

fn spreadsheet(round: Round) -> Text { standings.spreadsheet(round, Findings.of(round)) }

test "packs give the grades that turns would have, whichever comes in first" {
  var round = transport_class()
  files = [ines, tom].map(tutor => marked_in_order(deal_to(edit round, tutor, 9)))
  expect Findings.of(round).estimates().is_empty()
  for at in each([0, 1], [1, 0]) { _ = bring_in(edit round, files[at]) }

  rows = standings.standings(round, Findings.of(round))
  expect rows.map(row => (row.essay, row.wins, row.losses))
    == [(4, 8, 0), (1, 4, 2), (3, 4, 4), (0, 2, 4), (2, 0, 8)]
  expect round.picks().size == 18 and (rows[0].doubt, rows[4].doubt) == ("never lost", "never won")
  expect spreadsheet(round) == spreadsheet(marked(transport_class()))
}

test "a round takes one file for each of its packs, and no other" {
  var round = transport_class()
  id = deal_to(edit round, tom, 9).id
  expect bring_in(edit round, Reply { pack: id + 1, choices: [] }) fails Rejection.not_dealt
  expect bring_in(edit round, Reply {
    pack: id,
    choices: List.filled(10, Choice.left),
  }) fails Rejection.damaged

  receipt = bring_in(edit round, Reply { pack: id, choices: [:left, :pass, :right] })
  expect receipt.summary() == "Tom: 2 picks, 7 passes"
  expect (round.count_pairs_out(tom), unseen(round, tom)) == (0, 0)
  expect bring_in(edit round, Reply { pack: id, choices: [:right] }) fails Rejection.already_in
}

test "a copy of the round is refused if it lacks a pack, or has one out that's in" {
  var here = transport_class(), twin = transport_class()
  file = marked_in_order(deal_to(edit here, ines, 4))
  _ = deal(edit twin, ines, 4, 99)
  expect twin.answers == here.answers and not open_over(edit here, twin)

  var while_out = copy here
  _ = bring_in(edit here, file)
  expect not open_over(edit here, while_out)
  expect open_over(edit while_out, here) and while_out == here
}

type Step = deal(Bool, PackSize) | turn(Bool, Choice) | hand_in(u8, List<Choice>) | set_aside(Bool)

// The model goes only by the texts that were on each side, as a tutor does.
test "in any mix of turns and packs, no pair comes twice and the picks are the tutors'" (
  steps: [Step],
) {
  var round = transport_class(), dealt = List<Pack>(), are_in = Set<PackId>()
  var seen = Set<(Text, List<Text>)>(), made = List<(Text, Text, Text)>()
  for step in steps {
    match step {
      :deal(is_tom, size) => {
        pack =
          deal(edit round, if is_tom { tom } else { ines }, 1 + size % 4, dealt.size) else continue
        for texts in texts_in(pack) { expect seen.add((pack.tutor, texts)) }
        dealt.push(pack)
      }
      :turn(is_tom, choice) => {
        turns.begin(edit round, if is_tom { tom } else { ines })
        showing = round.desk?.showing else continue
        (left, right) = sides.of(showing)
        (a, b) = (round.essays[left].body.text, round.essays[right].body.text)
        tutor = round.tutors[showing.tutor].name
        expect seen.add((tutor, [a, b].sorted()))
        note_pick(edit made, tutor, a, b, choice)
        round.answer(showing, sides.answer_for(showing, choice))
      }
      :hand_in(which, all_choices) => {
        pack = dealt.get(which % 4) else continue
        choices = all_choices[..min(all_choices.size, pack.pairs.size)]
        _ = bring_in(edit round, Reply { pack: pack.id, choices }) catch e {
          expect e == :already_in and are_in.has(pack.id)
          continue
        }

        expect are_in.add(pack.id)
        for at, choice in choices {
          (left, right) = pack.pairs[at]
          note_pick(edit made, pack.tutor, pack.essays[left].text, pack.essays[right].text, choice)
        }
      }
      :set_aside(is_set_aside) => round.set_aside(3, is_set_aside)
    }
  }

  round.set_aside(3, false)
  counted = round.picks().map(
    pick => (
      round.tutors[pick.tutor].name,
      round.essays[pick.winner].body.text,
      round.essays[pick.loser].body.text,
    )
  )
  expect counted.sorted() == made.sorted()
}

fn note_pick(edit made: List<(Text, Text, Text)>, tutor: Str, a: Str, b: Str, choice: Choice) {
  match choice {
    :left => made.push((tutor, a, b))
    :right => made.push((tutor, b, a))
    :pass => {}
  }
}

test "comments change no grade, no turn and no pack" (comments: [(FewEssays, Text)], is_tom: Bool) {
  var plain = small_class(), commented = small_class()
  for (essay, typed) in comments {
    commented.set_comment(essay, typed) catch :long_comment { continue }
  }

  expect Findings.of(commented) == Findings.of(plain)

  tutor = if is_tom { tom } else { ines }
  turns.begin(edit plain, tutor)
  turns.begin(edit commented, tutor)
  expect commented.desk == plain.desk
  expect deal_to(edit commented, tutor, 6) == deal_to(edit plain, tutor, 6)
}
