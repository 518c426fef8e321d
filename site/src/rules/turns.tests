import random
import ./classes { Class, four_examples, judged_class }
import ./helpers { FewEssays, deal_to, play_turn, round_of }
import ./names
import ./packs

test "a turn has five pairs, and the tutors take turns until they've seen every pair" {
  var round = round_of([3, 7, none, none, none], ["Ines", "Tom"]), played = List<(Size, Size)>()
  while next_tutor(round) is some(tutor) {
    played.push((tutor, play_turn(edit round, tutor, _ => :passed).size))
  }

  expect played == [(0, 5), (1, 5), (0, 4), (1, 4)]
}

test "the first pairs connect every essay to the examples" {
  var round = round_of([0, 10, none, none, none, none, none], ["Ines"])
  _ = play_turn(edit round, 0, _ => :first)
  expect links.connected(Evidence.of(round)).all(is_connected => is_connected)
}

test "an essay meets its closest rival, which is a stronger one once it has won" {
  (given, next_rival) = each((Answer.second, 3), (Answer.first, 1))
  var round = round_of([1, 3, 5, 7, 9, none], ["Ines"])
  expect play_turn(edit round, 0, _ => given)[..2].map(pair => Int(pair.first)) == [2, next_rival]
}

test "a late essay meets the examples on both sides of it before the rest of its class" {
  var rng = random.new(1), round = judged_class(edit rng, 1.0)
  late = round.add_essay("I am late.", "Mei")

  // It's stronger than the first two examples, and weaker than the others.
  shown = play_turn(edit round, 0, pair => if pair.first < 2 { :second } else { :first })
  expect shown[..2] == [Pair { first: 2, second: late }, Pair { first: 1, second: late }]
}

test "an answer for a pair that has left the desk is refused" {
  var round = round_of([5, none, none], ["Ines"])
  begin(edit round, 0)
  showing = round.desk?.showing else panic("a pair was dealt")
  expect answer(edit round, showing, :first)
  expect not answer(edit round, showing, :second)
}

test "essays that read alike once a nickname is cut out count as one for each tutor" {
  var round = round_of([], ["Ines", "Tom"])
  _ = round.add_essay("I walk. Pip", "Philippa")
  _ = round.add_essay("I cycle.", "", known_grade: 5, names_no_student: true)
  expect play_turn(edit round, 0, _ => :first).size == 1
  _ = round.add_essay("I walk.", "Philippa")
  round.hide_name("Pip")
  expect play_turn(edit round, 0, _ => :first).is_empty()
  expect play_turn(edit round, 1, _ => :first) == [Pair { first: 1, second: 2 }]
}

// This notices any change to how turns are dealt, such as one that was only meant for packs.
test "a round without packs or passes is dealt the pairs that were recorded for it" {
  var rng = random.new(1)
  dealt = judged_class(edit rng, 1.0).answers.keys()
  order = dealt.map(it => "{it.tutor} {it.pair.first} {it.pair.second}").join(",")
  expect names.fingerprint(order) == 3_378_686_505
}

// For each pair that's been dealt, whether it has the essay.
fn appearances(round: Round, essay: Size) -> List<Bool> {
  round.answers.keys().map(showing => showing.pair.has(essay))
}

fn longest_run(appearances: [Bool]) -> Int {
  var run = 0, longest = 0
  for appears in appearances {
    run = if appears { run + 1 } else { 0 }
    longest = max(longest, run)
  }

  longest
}

fn have_grades(class: Class) -> List<Bool> {
  class.verdicts().map(verdict => verdict != :unconnected)
}

test "an essay that tutors always pass on gets about its share of the pairs, and no grade" {
  set_time_limit(240s)
  var rng = random.new(1)
  for round in 0..40 {
    off_topic = 4 + round % 24
    var class = Class.ordinary(edit rng)
    class.off_topic = [off_topic]
    class.take_turns(edit rng, 1.0, 240)
    dealt = appearances(class.round, off_topic)
    expect dealt.count(it => it) <= 24 and longest_run(dealt) <= 3
    expect dealt[210..].has(true)
    expect have_grades(class) == List.filled_by(28, essay => essay != off_topic)
  }
}

test "one pass doesn't cost an essay its grade" {
  set_time_limit(120s)
  var rng = random.new(1)
  for round in 0..40 {
    essay = 4 + round % 24
    var class = Class.ordinary(edit rng), times_dealt = 0
    var judged = copy class.round
    for turn in 0..12 {
      _ = play_turn(edit judged, turn % 4, pair => {
        if pair.has(essay) { times_dealt += 1 }
        if pair.has(essay) and times_dealt == 1 {
          :passed
        } else {
          class.judge(edit rng, 1.0, pair)
        }
      })
    }

    class.round = judged
    expect times_dealt > 1 and have_grades(class)[essay]
  }
}

// Any essays may be the ones, even examples or late ones, and tutors may start passing at any time.
// They have twenty pairs in which to show it, since a pack is dealt before they've read it.
test "no essay that tutors keep passing on gets much over its share, in turns or in packs" {
  set_time_limit(240s)
  is_in_packs = each(false, true)
  var rng = random.new(1)
  for _ in 0..30 {
    var class = Class(four_examples)
    class.add_group(edit rng, 12 + rng.below(12), 10.0, 2.0)
    class.take_turns(edit rng, 1.0, 20 * rng.below(4))
    class.add_group(edit rng, 1 + rng.below(3), 10.0, 2.0)
    essays = class.truth.size
    class.off_topic = [
      4 + rng.below(essays - 4),
      if rng.chance(0.5) { rng.below(4) } else { essays - 1 },
    ]
    start = class.round.answers.size + 20
    for _ in 0..5 {
      if is_in_packs {
        class.mark_packs(edit rng, 1.0, 5)
      } else {
        class.take_turns(edit rng, 1.0, 20)
      }
    }

    for essay in class.off_topic {
      dealt = appearances(class.round, essay)[start..]
      share = 2 * dealt.size / essays
      expect 1 <= dealt.count(it => it) <= share + 3 and longest_run(dealt) <= 3
    }

    for essay, has_grade in have_grades(class) { expect has_grade or class.off_topic.has(essay) }
  }
}

test "a pair that's out in a pack, or was left unread in one, holds no essay back" {
  is_handed_in = each(false, true)
  var rng = random.new(1), round = judged_class(edit rng, 1.0, picks: 60, essays: 12)
  late = round.add_essay("I am late.", "Mei")
  pack = deal_to(edit round, 0, 4)
  expect appearances(round, late)[60..].count(it => it) >= 2
  if is_handed_in {
    _ = packs.bring_in(edit round, packs.Answers { pack: pack.id, choices: [] })
  }

  expect deal_to(edit round, 1, 1).essays.has(round.essays[late].body)
  begin(edit round, 2)
  expect round.desk?.showing.pair.has(late) == true
}

type Step = begin(Bool) | answer(Answer) | walk_away | set_aside(FewEssays, Bool) | leave_and_return

test "no tutor is dealt a pair twice, whatever happens in between" (steps: [Step]) {
  var round = round_of([5, none, none], ["Ines", "Tom"]), seen = Set<Showing>()
  for step in steps {
    before = round.desk
    match step {
      :begin(is_tom) => begin(edit round, if is_tom { 1 } else { 0 })
      :answer(given) => if before is some(desk) { _ = answer(edit round, desk.showing, given) }
      :walk_away => round.clear_desk()
      :set_aside(essay, is_set_aside) => round.set_aside(essay % 3, is_set_aside)
      :leave_and_return => {
        round.remove_tutor(0)
        round.add_tutor("INES")
      }
    }

    if round.desk is some(desk) and round.desk != before { expect seen.add(desk.showing) }
  }
}

type Verb = walk | cycle | drive
type Nickname = pip | kit | bo
type Event = paste(Verb, Nickname) | cut_out(Nickname) | deal

test "no tutor reads two texts together twice, however they're pasted and signed" (
  events: [Event],
) {
  var round = round_of([], ["Ines"]), seen = Set<List<Text>>()
  for event in events + List.filled(4, Event.deal) {
    match event {
      :paste(verb, nickname) => _ = round.add_essay(
        "I {verb.name}. {nickname.name}",
        "Kit",
      ) catch _ {
        continue
      }
      :cut_out(nickname) => {
        round.hide_name(nickname.name)
        seen =
          Set.of(seen.keys().map(texts => texts.map(it => it.replace(nickname.name, "█")).sorted()))
      }
      :deal => {
        begin(edit round, 0)
        Pair { first, second } = round.desk?.showing.pair else continue
        shown: List<Text> = [round.essays[first].body.text, round.essays[second].body.text]
        expect shown[0] != shown[1] and seen.add(shown.sorted())
      }
    }
  }
}
