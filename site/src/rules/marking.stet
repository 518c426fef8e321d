// A pack as far as its tutor has marked it. Their browser keeps one of these for each pack.
import json { Json }
import ./anonymous
import ./names { NameReport, Suspicion }
import ./packs { Pack, Reply }
import ./pairs { Choice, PackId }
import ./same_essay { as_read, wording }

pub type Marking {
  pub readonly pack: Pack,
  pub readonly choices: List<Choice> = [],
  pub readonly reports: List<NameReport> = [],
  pub readonly is_handed_in: Bool = false,
}
  claim if @is_handed_in { @pack.essays.is_empty() and @pack.pairs.is_empty() }
  claim @is_handed_in or @choices.size <= @pack.pairs.size

  // Handing in is for good, and until then a pack never goes back or regains a name.
  claim every method {
    if old @is_handed_in { self == old self }
  }
  claim every method {
    @pack.id == old @pack.id and @choices.size >= old @choices.size
  }
  claim every method except [hand_in] {
    @pack.pairs == old @pack.pairs and every place, essay in old @pack.essays {
      @pack.essays.get(place) is some(now) and anonymous.adds_no_word(essay.text, now.text)
    }
  }

pub Marking is Json { reports as "sightings" }

// A pack that's been opened before stays as it is, since its file has none of the cuts or picks.
pub fn open(edit opened: Map<PackId, Marking>, pack: Pack) {
  claim opened.get(pack.id)?.pack == pack or (old opened).has(pack.id)
  claim every id, marking in old opened { opened.get(id) == marking }

  if not opened.has(pack.id) { opened[pack.id] = Marking { pack } }
}

// The place of the pair to show. As in turns, one is left out if cutting a name has made its essays
// read like each other, or like an earlier pair.
pub fn Marking.on_show(self) -> Size? {
  claim match result {
    some(at) => @choices.size <= at < @pack.pairs.size
      and not is_repeat(@pack, at)
      and every skipped in @choices.size..at { is_repeat(@pack, skipped) }
    none => every skipped in @choices.size..@pack.pairs.size { is_repeat(@pack, skipped) }
  }

  wordings = @pack.essays.map(essay => wording(essay))
  for at in @choices.size..@pack.pairs.size {
    (left, right) = (wordings[@pack.pairs[at].0], wordings[@pack.pairs[at].1])
    was_read = @pack.pairs[..at].any(((a, b)) => {
      (wordings[a] == left and wordings[b] == right)
        or (wordings[a] == right and wordings[b] == left)
    })

    if left != right and not was_read { return at }
  }

  none
}

spec fn is_repeat(pack: Pack, at: Int) -> Bool {
  require 0 <= at < pack.pairs.size

  (left, right) = (as_read(pack.essays[pack.pairs[at].0]), as_read(pack.essays[pack.pairs[at].1]))
  left == right or any earlier in pack.pairs[..at] {
    (a, b) = (as_read(pack.essays[earlier.0]), as_read(pack.essays[earlier.1]))
    (a == left and b == right) or (a == right and b == left)
  }
}

// It does nothing if that isn't the pair on show, as when another tab has answered it.
pub fn Marking.choose(edit self, at: Size, choice: Choice) {
  claim identical(self, Marking { ..old self, choices: @choices })
  claim if old @on_show() == at {
    @choices.size == at + 1
      and @choices[at] == choice
      and @choices[..old @choices.size] == old @choices
      and every skipped in old @choices.size..at { @choices[skipped] == :pass }
  } else {
    @choices == old @choices
  }

  if @on_show() != at { return }
  @choices.grow_by(at - @choices.size, :pass)
  @choices.push(choice)
}

// Only the latest choice can be corrected.
pub fn Marking.correct(edit self, at: Size, choice: Choice) {
  claim identical(self, Marking { ..old self, choices: @choices })
  claim @choices.size == old @choices.size
  claim every place, was in old @choices {
    is_corrected = place == at and at + 1 == @choices.size and not @is_handed_in
    @choices[place] == if is_corrected { choice } else { was }
  }

  if not @is_handed_in and at + 1 == @choices.size { @choices[at] = choice }
}

pub fn Marking.take_report(edit self, report: NameReport) {
  claim @choices == old @choices
  claim @is_handed_in or @reports == old @reports + [report]
  claim every essay in @pack.essays { essay.is_free_of(report.name, :reported(report)) }

  if @is_handed_in { return }
  suspicion = Suspicion.reported(report)
  for edit essay in @pack.essays { essay.hide(report.name, suspicion) }
  @reports.push(report)
}

pub fn Marking.hand_in(edit self) {
  claim @is_handed_in and @reply() == old @reply()

  @pack = Pack { ..@pack, essays: [], pairs: [] }
  @is_handed_in = true
}

pub fn Marking.reply(self) -> Reply {
  Reply { pack: @pack.id, choices: @choices, reports: @reports }
}
