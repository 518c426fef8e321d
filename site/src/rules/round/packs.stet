// Sending a pack's pairs out, and taking their answers in.
part of round

// What a round remembers of a pack. The pairs are in the order that the tutor gets them.
pub data Dealt { tutor: Size, pairs: List<Pair>, is_in: Bool = false }
  where every later in 0..pairs.size {
    every earlier in 0..later { pairs[earlier] != pairs[later] }
  }

pub Dealt is Json

pub fn Dealt.has(self, showing: Showing) -> Bool {
  showing.tutor == @tutor and @pairs.has(showing.pair)
}

// This is the only way for a pair to get into a pack.
pub fn Round.send_out(edit self, id: PackId, tutor: Size, pairs: [Pair]) {
  require not @packs.has(id)
  proved require tutor < @tutors.size and @are_new_to(tutor, pairs)
  claim @packs.get(id) == Dealt { tutor, pairs }
  claim identical(self, Round { ..old self, answers: @answers, packs: @packs })
  claim every showing: Showing {
    is_sent = showing.tutor == tutor and pairs.has(showing.pair)
    @answers.get(showing) == if is_sent { some(Answer.passed) } else { old @answers.get(showing) }
  }

  for pair in pairs { @answers[Showing { tutor, pair }] = :passed }
  @packs[id] = Dealt { tutor, pairs }
}

// Answers a pack's pairs, in their order.
pub fn Round.take_in(edit self, id: PackId, given: [Answer]) {
  proved require @packs.get(id) is some(out) and not out.is_in and given.size == out.pairs.size
  claim @packs.get(id)?.is_in == true
  claim identical(self, Round { ..old self, answers: @answers, packs: @packs })

  claim if old @packs.get(id) is some(out) {
    (every at, pair in out.pairs {
      @answers.get(Showing { tutor: out.tutor, pair }) == given[at]
    })
      and every other: Showing {
        out.has(other) or @answers.get(other) == old @answers.get(other)
      }
  }

  edit pack = @packs.get(id) else panic("it's out")
  for at, pair in pack.pairs { @answers[Showing { tutor: pack.tutor, pair }] = given[at] }

  pack.is_in = true
}

pub fn Round.count_pairs_out(self, tutor: Size) -> Int {
  @packs.values()
    .sum(pack => if pack.tutor == tutor and not pack.is_in { pack.pairs.size } else { 0 })
}

spec fn keeps_packs(before: Map<PackId, Dealt>, after: Map<PackId, Dealt>) -> Bool {
  every id, was in before {
    after.get(id) is some(now)
      and now.tutor == was.tutor
      and now.pairs == was.pairs
      and (now.is_in or not was.is_in)
  }
}
