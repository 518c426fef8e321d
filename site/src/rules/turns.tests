import ./helpers { FewEssays, play_turn, round_of }

test "a turn has five pairs, and the tutors take turns until they've seen every pair" {
  var round = round_of([3, 7, none, none, none], ["Ines", "Tom"]), played = List<(Size, Size)>()
  while next_tutor(round) is some(tutor) {
    played.push((tutor, play_turn(edit round, tutor, _ => :passed).size))
  }

  expect played == [(0, 5), (1, 5), (0, 4), (1, 4)]
}

test "an answer for a pair that has left the desk is refused" {
  var round = round_of([5, none, none], ["Ines"])
  begin(edit round, 0)
  showing = round.desk?.showing else panic("a pair was dealt")
  expect answer(edit round, showing, :first)
  expect not answer(edit round, showing, :second)
}

test "essays that read alike once a nickname is cut out count as one for each tutor" {
  var round = round_of([], ["Ines", "Tom"])
  _ = round.add_essay("I walk. Pip", "Philippa")
  _ = round.add_essay("I cycle.", "", known_grade: 5, names_no_student: true)
  expect play_turn(edit round, 0, _ => :first).size == 1
  _ = round.add_essay("I walk.", "Philippa")
  round.report_name("Pip")
  expect play_turn(edit round, 0, _ => :first).is_empty()
  expect play_turn(edit round, 1, _ => :first) == [Pair { first: 1, second: 2 }]
}

type Step = begin(Bool) | answer(Answer) | walk_away | set_aside(FewEssays, Bool) | leave_and_return

test "no tutor is dealt a pair twice, whatever happens in between" (steps: [Step]) {
  var round = round_of([5, none, none], ["Ines", "Tom"]), seen = Set<Showing>()
  for step in steps {
    before = round.desk
    match step {
      :begin(is_tom) => begin(edit round, if is_tom { 1 } else { 0 })
      :answer(given) => if before is some(desk) { _ = answer(edit round, desk.showing, given) }
      :walk_away => round.clear_desk()
      :set_aside(essay, is_set_aside) => round.set_aside(essay % 3, is_set_aside)
      :leave_and_return => {
        round.remove_tutor(0)
        round.add_tutor("INES")
      }
    }

    if round.desk is some(desk) and round.desk != before { expect seen.add(desk.showing) }
  }
}

type Verb = walk | cycle | drive
type Nickname = pip | kit | bo
type Event = paste(Verb, Nickname) | cut_out(Nickname) | deal

test "no tutor reads two texts together twice, however they're pasted and signed" (
  events: [Event],
) {
  var round = round_of([], ["Ines"]), seen = Set<List<Text>>()
  for event in events + List.filled(4, Event.deal) {
    match event {
      :paste(verb, nickname) => _ = round.add_essay(
        "I {verb.name}. {nickname.name}",
        "Kit",
      ) catch _ {
        continue
      }
      :cut_out(nickname) => {
        round.report_name(nickname.name)
        seen =
          Set.of(seen.keys().map(texts => texts.map(it => it.replace(nickname.name, "█")).sorted()))
      }
      :deal => {
        begin(edit round, 0)
        Pair { first, second } = round.desk?.showing.pair else continue
        shown: List<Text> = [round.essays[first].body.text, round.essays[second].body.text]
        expect shown[0] != shown[1] and seen.add(shown.sorted())
      }
    }
  }
}
