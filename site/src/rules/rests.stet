// A pass teaches nothing, so an essay that tutors keep passing on would always seem the one that
// there's most to learn about. Instead it rests between its pairs, and gets just its share of them.
import ./pairs { Pair, Showing }
import ./round { Round }

// One pass may be down to its rival, or to the end of a turn.
const passes_before_a_rest = 2

pub type Rests {
  length: Int,                // In pairs. Each has two essays, so it's half of those in play.
  passes_running: List<Int>,  // Each essay's passes since its last pick.
  pairs_dealt: Int = 0,
  last_dealt: List<Int>,  // What that count was after each essay's latest pair.
}

pub fn Rests.of(round: Round) -> Rests {
  var rests = Rests {
    length: round.essays.count(essay => not essay.is_set_aside) / 2,
    passes_running: List.filled(round.essays.size, 0),
    last_dealt: List.filled(round.essays.size, 0),
  }

  unread = unread_in_packs(round)
  for showing, answer in round.answers {
    if unread.has(showing) { continue }
    rests.note_dealing(showing.pair)
    for essay in [showing.pair.first, showing.pair.second] {
      rests.passes_running[essay] = if answer == :passed {
        rests.passes_running[essay] + 1
      } else {
        0
      }
    }
  }

  rests
}

// The round has these as passes, but no tutor chose that. They're all of a pack that's out, and
// what's left of one that was handed in early. It's taken to have got one pair past its last pick.
fn unread_in_packs(round: Round) -> Set<Showing> {
  var unread = Set<Showing>()
  for _, pack in round.packs {
    showings = pack.pairs.map(pair => Showing { tutor: pack.tutor, pair })
    last_pick = showings.find_last_where(showing => round.answers.get(showing) != :passed) else -1
    for at, showing in showings {
      if not pack.is_in or at > last_pick + 1 { _ = unread.add(showing) }
    }
  }

  unread
}

pub fn Rests.note_dealing(edit self, pair: Pair) {
  @pairs_dealt += 1
  @last_dealt[pair.first] = @pairs_dealt
  @last_dealt[pair.second] = @pairs_dealt
}

pub fn Rests.allow(self, pair: Pair) -> Bool {
  not @is_resting(pair.first) and not @is_resting(pair.second)
}

fn Rests.is_resting(self, essay: Size) -> Bool {
  @passes_running[essay] >= passes_before_a_rest and @pairs_dealt - @last_dealt[essay] < @length
}
