import random
import ./classes { Class, four_examples, judged_class }
import ./helpers { deal_to, play_turn }
import ./packs
import ./turns

// For each pair that's been dealt, whether it has the essay.
fn appearances(round: Round, essay: Size) -> List<Bool> {
  round.answers.keys().map(showing => showing.pair.has(essay))
}

fn longest_run(appearances: [Bool]) -> Int {
  var run = 0, longest = 0
  for appears in appearances {
    run = if appears { run + 1 } else { 0 }
    longest = max(longest, run)
  }

  longest
}

fn have_grades(class: Class) -> List<Bool> {
  class.verdicts().map(verdict => verdict != :unconnected)
}

test "an essay that tutors always pass on gets about its share of the pairs, and no grade" {
  set_time_limit(240s)
  var rng = random.new(1)
  for round in 0..40 {
    off_topic = 4 + round % 24
    var class = Class.ordinary(edit rng)
    class.off_topic = [off_topic]
    class.take_turns(edit rng, 1.0, 240)
    dealt = appearances(class.round, off_topic)
    expect dealt.count(it => it) <= 24 and longest_run(dealt) <= 3
    expect dealt[210..].has(true)
    expect have_grades(class) == List.filled_by(28, essay => essay != off_topic)
  }
}

test "one pass doesn't cost an essay its grade" {
  set_time_limit(120s)
  var rng = random.new(1)
  for round in 0..40 {
    essay = 4 + round % 24
    var class = Class.ordinary(edit rng), times_dealt = 0
    var judged = copy class.round
    for turn in 0..12 {
      _ = play_turn(edit judged, turn % 4, pair => {
        if pair.has(essay) { times_dealt += 1 }
        if pair.has(essay) and times_dealt == 1 {
          :passed
        } else {
          class.judge(edit rng, 1.0, pair)
        }
      })
    }

    class.round = judged
    expect times_dealt > 1 and have_grades(class)[essay]
  }
}

// Any essays may be the ones, even examples or late ones, and tutors may start passing at any time.
// They have twenty pairs in which to show it, since a pack is dealt before they've read it.
test "no essay that tutors keep passing on gets much over its share, in turns or in packs" {
  set_time_limit(240s)
  is_in_packs = each(false, true)
  var rng = random.new(1)
  for _ in 0..30 {
    var class = Class(four_examples)
    class.add_group(edit rng, 12 + rng.below(12), 10.0, 2.0)
    class.take_turns(edit rng, 1.0, 20 * rng.below(4))
    class.add_group(edit rng, 1 + rng.below(3), 10.0, 2.0)
    essays = class.truth.size
    class.off_topic = [
      4 + rng.below(essays - 4),
      if rng.chance(0.5) { rng.below(4) } else { essays - 1 },
    ]
    start = class.round.answers.size + 20
    for _ in 0..5 {
      if is_in_packs {
        class.mark_packs(edit rng, 1.0, 5)
      } else {
        class.take_turns(edit rng, 1.0, 20)
      }
    }

    for essay in class.off_topic {
      dealt = appearances(class.round, essay)[start..]
      share = 2 * dealt.size / essays
      expect 1 <= dealt.count(it => it) <= share + 3 and longest_run(dealt) <= 3
    }

    for essay, has_grade in have_grades(class) { expect has_grade or class.off_topic.has(essay) }
  }
}

test "a pair that's out in a pack, or was left unread in one, holds no essay back" {
  is_handed_in = each(false, true)
  var rng = random.new(1), round = judged_class(edit rng, 1.0, picks: 60, essays: 12)
  late = round.add_essay("I am late.", "Mei")
  pack = deal_to(edit round, 0, 4)
  expect appearances(round, late)[60..].count(it => it) >= 2
  if is_handed_in {
    _ = packs.bring_in(edit round, packs.Reply { pack: pack.id, choices: [] })
  }

  expect deal_to(edit round, 1, 1).essays.has(round.essays[late].body)
  turns.begin(edit round, 2)
  expect round.desk?.showing.pair.has(late) == true
}
