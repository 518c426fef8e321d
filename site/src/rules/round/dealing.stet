// Putting a pair on the desk and answering it, and which pairs a tutor has already read.
part of round

// The pair that's on show, and its number in the tutor's turn.
pub data Desk { showing: Showing, number: Int }

pub Desk is Json

// This is the only way for a pair to reach the desk.
pub fn Round.show(edit self, showing: Showing, number: Int) {
  proved require showing.tutor < @tutors.size and showing.pair.second < @essays.size
  proved require not @answers.has(showing) and not @has_read(showing)
  claim @desk == Desk { showing, number } and @answers.get(showing) == :passed
  claim @answers.size == old @answers.size + 1
  claim identical(self, Round { ..old self, answers: @answers, desk: @desk })
  claim every earlier, answer in old @answers { @answers.get(earlier) == answer }

  @answers[showing] = :passed
  @desk = Desk { showing, number }
}

// Gives or corrects the answer for a pair that has been shown.
pub fn Round.answer(edit self, showing: Showing, answer: Answer) {
  claim identical(self, Round { ..old self, answers: @answers })
  claim @answers.size == old @answers.size
  claim every other, given in old @answers {
    @answers.get(other) == if other == showing { answer } else { given }
  }

  if @answers.has(showing) { @answers[showing] = answer }
}

pub fn Round.clear_desk(edit self) { @desk = none }

pub spec fn Round.read_alike(self, essay: Size, other: Size) -> Bool {
  require essay < @essays.size and other < @essays.size

  as_read(@essays[essay].body) == as_read(@essays[other].body)
}

// The two pairs read alike, either way round.
pub spec fn Round.pairs_read_alike(self, pair: Pair, other: Pair) -> Bool {
  require pair.second < @essays.size and other.second < @essays.size

  (@read_alike(pair.first, other.first) and @read_alike(pair.second, other.second))
    or (@read_alike(pair.first, other.second) and @read_alike(pair.second, other.first))
}

// The tutor has been dealt two essays that read like these.
pub spec fn Round.has_read(self, showing: Showing) -> Bool {
  require showing.pair.second < @essays.size

  any seen, _ in @answers {
    seen.tutor == showing.tutor and @pairs_read_alike(seen.pair, showing.pair)
  }
}

// The tutor has read none of the pairs, and no two of them read alike.
pub spec fn Round.are_new_to(self, tutor: Size, pairs: [Pair]) -> Bool {
  (every pair in pairs {
    pair.second < @essays.size and not @has_read(Showing { tutor, pair })
  })
    and every later in 0..pairs.size {
      every earlier in 0..later { not @pairs_read_alike(pairs[earlier], pairs[later]) }
    }
}

// For each essay, the place of the first one that reads like it. That's nearly always its own, but
// cutting out a name can take away all that told two essays apart.
pub fn Round.originals(self) -> List<Size> {
  claim result.size == @essays.size
  claim every essay in 0..result.size {
    every other in 0..result.size {
      (result[essay] == result[other]) == @read_alike(essay, other)
    }
  }

  wordings = @essays.map(essay => wording(essay.body))
  wordings.map(own => wordings.find(own) else panic("it's in the list"))
}
