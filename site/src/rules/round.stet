// A round of marking: the essays on one task, the tutors, and every pair that each has been shown.
// Apart from packs that are being marked, this is all that the page saves.
import json { Json }
import unicode
import ./anonymous { Anonymous }
import ./code_names
import ./everyday
import ./names { Names, Sighting, Suspicion, longest_name }
import ./pairs { Answer, PackId, Pair, Pick, Showing }
import ./same_essay { Pasted, as_read, wording }
import ./scale { Grade, Scale }
import ./words

pub const longest_comment = 300

pub data Essay {
  body: Anonymous,

  // A hash of the text as it was pasted. In a saved round it may be of the old kind, which leaves
  // out digits and accents, so a new essay is compared with it by `Pasted.is_pasted_again`.
  fingerprint: u32,
  known_grade: Grade? = none,  // A graded example has one.
  is_set_aside: Bool = false,
  comment: Anonymous? = none,
}

pub data Tutor { name: Text, has_left: Bool = false }

// The pair that's on show, and its number in the tutor's turn.
pub data Desk { showing: Showing, number: Int }

// What a round remembers of a pack. The pairs are in the order that the tutor gets them.
pub data Dealt { tutor: Size, pairs: List<Pair>, is_in: Bool = false }
  where every later in 0..pairs.size {
    every earlier in 0..later { pairs[earlier] != pairs[later] }
  }

pub table Refusal | message: Str {
  no_text         | "Paste the essay’s text first."
  no_student      | "Type the student’s name, so that it can be cut out of the essay."
  no_writer       | "Type the name of the example’s writer, or tick “This example names no student”."
  long_name       | "That’s too long for a name."
  same_essay      | "This essay is already in the round."
  no_tutor        | "Type the tutor’s name first."
  same_tutor      | "There’s already a tutor with that name."
  off_the_scale   | "That grade isn’t on this round’s scale."
  scale_in_use    | "The scale can’t change once an example has a grade on it."
  long_comment    | "That’s too long. A comment can have up to {longest_comment} characters."
}

pub type Round {
  pub task: Text = "",
  pub is_sample: Bool = false,
  pub readonly scale: Scale,
  pub readonly seed: u16,
  pub readonly essays: List<Essay> = [],
  pub readonly tutors: List<Tutor> = [],
  // A pair is entered here as passed at the moment it's shown, so it counts as seen however it
  // ends.
  pub readonly answers: Map<Showing, Answer> = Map(),
  pub readonly desk: Desk? = none,
  pub readonly packs: Map<PackId, Dealt> = Map(),
  students: Names = Names(),
}
  claim every showing, _ in @answers {
    showing.tutor < @tutors.size and showing.pair.second < @essays.size
  }
  claim if @desk is some(desk) { @answers.has(desk.showing) }
  claim every essay in @essays { (essay.known_grade else 0) <= @scale.top }
  claim every _, pack in @packs {
    pack.tutor < @tutors.size
      and every pair in pack.pairs { @answers.has(Showing { tutor: pack.tutor, pair }) }
  }

  // No change forgets a pair, only an answer alters one, and only `show` puts one on the desk.
  claim every method {
    every showing, _ in old @answers { @answers.has(showing) }
  }
  claim every method except [show, answer, send_out, take_in] { identical(@answers, old @answers) }
  claim every method except [show] { @desk is none or @desk == old @desk }

  // No change forgets a pack, or puts one out again once it's in.
  claim every method { keeps_packs(old @packs, @packs) }

  // An essay keeps its place and never gains a word, so a name that's been cut can't come back.
  claim every method {
    every place, essay in old @essays {
      @essays.get(place) is some(now) and anonymous.adds_no_word(essay.body.text, now.body.text)
    }
  }
  claim every method except [add_essay, hide_name, hide_sighted] {
    identical(@students, old @students)
      and @essays.size == old @essays.size
      and every place, essay in old @essays { @essays[place].body == essay.body }
  }

  // Whichever came first, the name or the essay. It isn't claimed outright, since a saved round's
  // essays aren't cut again.
  claim every method {
    if show_no_name(old @essays, old @students) { show_no_name(@essays, @students) }
  }
  claim every method {
    if comments_show_no_name(old @essays, old @students) {
      comments_show_no_name(@essays, @students)
    }
  }

  // A comment stays with its essay until another is saved. The methods that cut names claim that it
  // loses nothing else.
  claim every method except [set_comment, add_essay, hide_name, hide_sighted] {
    every place, essay in old @essays {
      @essays.get(place) is some(now) and now.comment == essay.comment
    }
  }

pub Essay is Json
pub Tutor is Json
pub Desk is Json
pub Dealt is Json
pub Round is Json

pub fn Essay.is_example(self) -> Bool { @known_grade is not none }

pub fn Essay.comment_text(self) -> Text { @comment?.text else "" }

fn Essay.hide(edit self, name: Names, suspicion: Suspicion) {
  @body.hide(name, suspicion)
  if edit @comment is some(comment) { comment.hide(name, suspicion) }
}

fn Tutor.is_called(self, name: Str) -> Bool { unicode.name_key(@name) == unicode.name_key(name) }

pub fn Dealt.has(self, showing: Showing) -> Bool {
  showing.tutor == @tutor and @pairs.has(showing.pair)
}

// It's the same pack, and may have been brought in since.
fn Dealt.follows(self, earlier: Dealt) -> Bool {
  self == earlier or self == Dealt { ..earlier, is_in: true }
}

pub fn Round.new(scale: Scale, seed: u16) -> Round { Round { scale, seed } }

// No essay has a word of a name that's been typed or reported, unless it's an everyday word or a
// Chinese character. A name's initials aren't among its words.
spec fn show_no_name(essays: [Essay], students: Names) -> Bool {
  every essay in essays { shows_no_name(essay.body, students) }
}

spec fn comments_show_no_name(essays: [Essay], students: Names) -> Bool {
  every essay in essays {
    if essay.comment is some(comment) { shows_no_name(comment, students) }
  }
}

spec fn shows_no_name(writing: Anonymous, students: Names) -> Bool {
  every spelling: Text {
    if words.has_word(writing.text, spelling) and students.has(words.fold(spelling)) {
      everyday.has(spelling) or words.is_chinese(spelling)
    }
  }
}

spec fn keeps_packs(before: Map<PackId, Dealt>, after: Map<PackId, Dealt>) -> Bool {
  every id, was in before {
    after.get(id) is some(now)
      and now.tutor == was.tutor
      and now.pairs == was.pairs
      and (now.is_in or not was.is_in)
  }
}

// Nobody has put anything in it, so nothing is lost if it's replaced.
pub fn Round.is_blank(self) -> Bool { self == Round(@scale, @seed) }

pub spec fn Round.read_alike(self, essay: Size, other: Size) -> Bool {
  require essay < @essays.size and other < @essays.size

  as_read(@essays[essay].body) == as_read(@essays[other].body)
}

// The two pairs read alike, either way round.
pub spec fn Round.pairs_read_alike(self, pair: Pair, other: Pair) -> Bool {
  require pair.second < @essays.size and other.second < @essays.size

  (@read_alike(pair.first, other.first) and @read_alike(pair.second, other.second))
    or (@read_alike(pair.first, other.second) and @read_alike(pair.second, other.first))
}

// The tutor has been dealt two essays that read like these.
pub spec fn Round.has_read(self, showing: Showing) -> Bool {
  require showing.pair.second < @essays.size

  any seen, _ in @answers {
    seen.tutor == showing.tutor and @pairs_read_alike(seen.pair, showing.pair)
  }
}

// The tutor has read none of the pairs, and no two of them read alike.
pub spec fn Round.are_new_to(self, tutor: Size, pairs: [Pair]) -> Bool {
  (every pair in pairs {
    pair.second < @essays.size and not @has_read(Showing { tutor, pair })
  })
    and every later in 0..pairs.size {
      every earlier in 0..later { not @pairs_read_alike(pairs[earlier], pairs[later]) }
    }
}

// For each essay, the place of the first one that reads like it. That's nearly always its own, but
// cutting out a name can take away all that told two essays apart.
pub fn Round.originals(self) -> List<Size> {
  claim result.size == @essays.size
  claim every essay in 0..result.size {
    every other in 0..result.size {
      (result[essay] == result[other]) == @read_alike(essay, other)
    }
  }

  wordings = @essays.map(essay => wording(essay.body))
  wordings.map(own => wordings.find(own) else panic("it's in the list"))
}

// This is the only way for a pair to reach the desk.
pub fn Round.show(edit self, showing: Showing, number: Int) {
  proved require showing.tutor < @tutors.size and showing.pair.second < @essays.size
  proved require not @answers.has(showing) and not @has_read(showing)
  claim @desk == Desk { showing, number } and @answers.get(showing) == :passed
  claim @answers.size == old @answers.size + 1
  claim identical(self, Round { ..old self, answers: @answers, desk: @desk })
  claim every earlier, answer in old @answers { @answers.get(earlier) == answer }

  @answers[showing] = :passed
  @desk = Desk { showing, number }
}

// Gives or corrects the answer for a pair that has been shown.
pub fn Round.answer(edit self, showing: Showing, answer: Answer) {
  claim identical(self, Round { ..old self, answers: @answers })
  claim @answers.size == old @answers.size
  claim every other, given in old @answers {
    @answers.get(other) == if other == showing { answer } else { given }
  }

  if @answers.has(showing) { @answers[showing] = answer }
}

pub fn Round.clear_desk(edit self) { @desk = none }

// This is the only way for a pair to get into a pack.
pub fn Round.send_out(edit self, id: PackId, tutor: Size, pairs: [Pair]) {
  require not @packs.has(id)
  proved require tutor < @tutors.size and @are_new_to(tutor, pairs)
  claim @packs.get(id) == Dealt { tutor, pairs }
  claim identical(self, Round { ..old self, answers: @answers, packs: @packs })
  claim every showing: Showing {
    is_sent = showing.tutor == tutor and pairs.has(showing.pair)
    @answers.get(showing) == if is_sent { some(Answer.passed) } else { old @answers.get(showing) }
  }

  for pair in pairs { @answers[Showing { tutor, pair }] = :passed }
  @packs[id] = Dealt { tutor, pairs }
}

// Answers a pack's pairs, in their order.
pub fn Round.take_in(edit self, id: PackId, given: [Answer]) {
  proved require @packs.get(id) is some(out) and not out.is_in and given.size == out.pairs.size
  claim @packs.get(id)?.is_in == true
  claim identical(self, Round { ..old self, answers: @answers, packs: @packs })

  claim if old @packs.get(id) is some(out) {
    (every at, pair in out.pairs {
      @answers.get(Showing { tutor: out.tutor, pair }) == given[at]
    })
      and every other: Showing {
        out.has(other) or @answers.get(other) == old @answers.get(other)
      }
  }

  edit pack = @packs.get(id) else panic("it's out")
  for at, pair in pack.pairs { @answers[Showing { tutor: pack.tutor, pair }] = given[at] }

  pack.is_in = true
}

pub fn Round.count_pairs_out(self, tutor: Size) -> Int {
  @packs.values()
    .sum(pack => if pack.tutor == tutor and not pack.is_in { pack.pairs.size } else { 0 })
}

// The tutor's answer for the two essays prefers the winner, and neither of them is set aside.
pub spec fn Round.counts(self, pick: Pick) -> Bool {
  if pick.winner == pick.loser { return false }
  answer = if pick.winner < pick.loser { Answer.first } else { Answer.second }
  @answers.get(Showing { tutor: pick.tutor, pair: pick.pair() }) == answer
    and not @essays[pick.winner].is_set_aside
    and not @essays[pick.loser].is_set_aside
}

// Every pick that counts, once each.
pub fn Round.picks(self) -> List<Pick> {
  claim every pick: Pick { result.has(pick) == @counts(pick) }
  claim every later in 0..result.size {
    every earlier in 0..later { result[earlier] != result[later] }
  }

  var picks = List<Pick>()
  for showing, answer in @answers {
    invariant every found: Pick {
      picks.has(found)
        == (@counts(found) and not _rest.has(Showing { tutor: found.tutor, pair: found.pair() }))
    }

    if @is_in_play(showing.pair) and showing.pick(answer) is some(pick) { picks.push(pick) }
  }

  picks
}

pub fn Round.is_in_play(self, pair: Pair) -> Bool {
  not @essays[pair.first].is_set_aside and not @essays[pair.second].is_set_aside
}

// Whether the other is a copy of this round that would bring back a pair which has been seen here,
// or a name which has been cut, or that would lose track of a pack.
pub fn Round.is_ahead_of(self, other: Round) -> Bool {
  lacks_a_pair = @answers.any(
    (showing, _) => not other.answers.has(showing)
      or not other.tutors[showing.tutor].is_called(@tutors[showing.tutor].name)
  )
  reopens_a_pair =
    other.desk is some(desk) and @answers.has(desk.showing) and @desk?.showing != desk.showing
  lacks_a_name = not other.students.has_all(@students)
  lacks_a_pack =
    not @packs.all((id, pack) => other.packs.get(id) is some(kept) and kept.follows(pack))
  @is_same_round(other)
    and (lacks_a_pair or reopens_a_pair or lacks_a_name or lacks_a_pack or not other.keeps(@essays))
}

// Each of the essays is in the same place here, with at least as much cut out of it.
fn Round.keeps(self, essays: [Essay]) -> Bool {
  for place, essay in essays {
    kept = @essays.get(place) else return false
    if kept.fingerprint != essay.fingerprint { return false }
    if not kept.body.has_only_words_of(essay.body) { return false }
  }

  true
}

fn Round.is_same_round(self, other: Round) -> Bool {
  @seed == other.seed and @essays.first()?.fingerprint == other.essays.first()?.fingerprint
}

// Puts a round from a file in this one's place. It returns false if that's an older copy of it.
pub fn open_over(edit round: Round, opened: Round) -> Bool {
  claim identical(round, if result { opened } else { old round })
  claim if identical(opened, old round) or not (old round).is_same_round(opened) { result }

  // A copy of the same round forgets no pair, and doesn't put one back on the desk.
  claim if (old round).is_same_round(opened) {
    every showing, _ in (old round).answers {
      round.answers.has(showing)
        and (round.desk?.showing != showing or (old round).desk?.showing == showing)
    }
  }

  // Each pair is still the same tutor's. The prover can't tell that comparing names always ends.
  claim if (old round).is_same_round(opened) {
    every showing, _ in (old round).answers {
      (was, now) = ((old round).tutors[showing.tutor], round.tutors[showing.tutor])
      if now.is_called(was.name) returns is_same { is_same }
    }
  }

  // It has each essay under the same code name, and brings back no name that's been cut.
  claim if (old round).is_same_round(opened) {
    (every place, essay in (old round).essays {
      round.essays.get(place) is some(now)
        and now.fingerprint == essay.fingerprint
        and anonymous.adds_no_word(essay.body.text, now.body.text)
    })
      and every folded: Text {
        round.students.has(folded) or not (old round).students.has(folded)
      }
  }

  // A pack that's out can still be brought in, and one that's in can't be again.
  claim if (old round).is_same_round(opened) { keeps_packs((old round).packs, round.packs) }

  if round.is_ahead_of(opened) { return false }
  round = opened
  true
}

pub fn Round.code_name(self, essay: Size) -> Text { code_names.code_name(@seed, essay) }

// The essay as it would be kept, and as tutors would see it.
pub fn Round.anonymize(self, text: Str, student: Str) -> Anonymous {
  if student.char_count() > longest_name { fail Refusal.long_name }
  Anonymous.of(text, Names.of(student), @students)
}

// The name, and no other word, has gone from the essays and comments so far, and will be looked for
// in later ones.
spec fn has_cut_out(name: Names, suspicion: Suspicion, before: Round, after: Round) -> Bool {
  (every folded: Text {
    after.students.has(folded) == (before.students.has(folded) or name.has(folded))
  })
    and every place, essay in before.essays {
      after.essays.get(place) is some(now)
        and now.body.is_free_of(name, suspicion)
        and anonymous.loses_only_names(essay.body.text, now.body.text, name, suspicion, Names())
        and match essay.comment {
          some(was) => now.comment is some(comment)
            and comment.is_free_of(name, suspicion)
            and anonymous.loses_only_names(was.text, comment.text, name, suspicion, Names())
          none => now.comment is none
        }
    }
}

// Returns the new essay's place. A graded example that names no student, such as one from a
// handbook, needs no name, but whoever pastes it has to say so.
pub fn Round.add_essay(
  edit self,
  text: Str,
  student: Str,
  known_grade: Grade? = none,
  names_no_student: Bool = false,
) -> Size {
  claim if fails { identical(self, old self) }
  claim if succeeds { result == old @essays.size and @essays.size == result + 1 }

  // What's kept is what was pasted, less the writer's name and those of the class so far.
  claim if succeeds {
    added = @essays[result]
    uncut = anonymous.without_headings_or_addresses(text)
    added.body.is_free_of(Names.of(student), :writer)
      and added.body.is_free_of(old @students, :classmate)
      and anonymous.loses_only_names(
        uncut,
        added.body.text,
        Names.of(student),
        :writer,
        old @students,
      )
      and added.known_grade == known_grade
      and not added.is_set_aside
      and added.comment is none
  }

  claim if succeeds { has_cut_out(Names.of(student), :classmate, old self, self) }

  // It's taken unless it's blank, has no usable name or grade, or is already there.
  claim succeeds
    == (student.char_count() <= longest_name
      and words.has_letters(text)
      and (known_grade else 0) <= @scale.top
      and (not Names.of(student).is_empty() or (known_grade is not none and names_no_student))
      and every essay in old @essays {
        kept = Anonymous.of(text, Names.of(student), old @students)
        not Pasted.of(text, kept).is_pasted_again(essay) and as_read(essay.body) != as_read(kept)
      })

  body = @anonymize(text, student)
  paste = Pasted.of(text, body)
  writer = Names.of(student)
  if not words.has_letters(text) { fail Refusal.no_text }
  if writer.is_empty() and known_grade is none { fail Refusal.no_student }
  if writer.is_empty() and not names_no_student { fail Refusal.no_writer }
  if (known_grade else 0) > @scale.top { fail Refusal.off_the_scale }
  if paste.is_among(@essays) { fail Refusal.same_essay }

  for edit essay in @essays { essay.hide(writer, :classmate) }
  @students.add(writer)
  @essays.push(Essay { body, fingerprint: paste.fingerprint, known_grade })
  @essays.size - 1
}

// Cuts a name that got through, such as a nickname, out of every essay and comment.
pub fn Round.hide_name(edit self, name: Str) {
  claim succeeds == (name.char_count() <= longest_name)
  claim if succeeds {
    has_cut_out(Names.of(name), :reported(Sighting.of(name)), old self, self)
  }

  if name.char_count() > longest_name { fail Refusal.long_name }
  @hide_sighted(Sighting.of(name))
}

// The name has gone from the essays and comments so far, and will be looked for in later ones.
pub spec fn Round.is_rid_of(self, sighting: Sighting) -> Bool {
  (every essay in @essays { essay.body.is_free_of(sighting.name, :reported(sighting)) })
    and (every essay in @essays {
      if essay.comment is some(comment) { comment.is_free_of(sighting.name, :reported(sighting)) }
    })
    and every folded: Text { @students.has(folded) or not sighting.name.has(folded) }
}

pub fn Round.hide_sighted(edit self, sighting: Sighting) {
  claim has_cut_out(sighting.name, :reported(sighting), old self, self)

  suspicion = Suspicion.reported(sighting)
  for edit essay in @essays { essay.hide(sighting.name, suspicion) }
  @students.add(sighting.name)
}

pub fn Round.bodies(self) -> List<Anonymous> { @essays.map(essay => essay.body) }

pub fn Round.comments(self) -> List<Anonymous> { @essays.filter_map(essay => essay.comment) }

pub fn Round.set_known_grade(edit self, essay: Size, grade: Grade?) {
  if (grade else 0) > @scale.top { fail Refusal.off_the_scale }
  @essays[essay].known_grade = grade
}

// Replaces the essay's comment, or removes it if this one is blank. Tutors read comments, so the
// students' names and any e-mail address are cut out.
pub fn Round.set_comment(edit self, essay: Size, typed: Str) {
  require essay < @essays.size
  claim succeeds == (unicode.grapheme_count(as_one_line(typed)) <= longest_comment)
  claim if fails { identical(self, old self) }

  // Nothing changes but this essay's comment.
  claim identical(self, Round { ..old self, essays: @essays })
  claim every place, was in old @essays {
    @essays[place]
      == if place == essay { Essay { ..was, comment: @essays[place].comment } } else { was }
  }

  // What's kept is what was typed, less any e-mail address and the names of the class.
  claim if succeeds {
    match @essays[essay].comment {
      some(kept) => not as_one_line(typed).is_empty()
        and kept.is_free_of(@students, :classmate)
        and anonymous.loses_only_names(
          anonymous.without_mail_addresses(as_one_line(typed)),
          kept.text,
          @students,
          :classmate,
          Names(),
        )
      none => as_one_line(typed).is_empty()
    }
  }

  line = as_one_line(typed)
  if unicode.grapheme_count(line) > longest_comment { fail Refusal.long_comment }
  @essays[essay].comment = if line.is_empty() {
    none
  } else {
    Anonymous.of_comment(line, @students)
  }
}

// Pasted text may still have a line break that the field didn't take out.
fn as_one_line(typed: Str) -> Text {
  unicode
    .split_where(unicode.trim(typed), c => c is '\n'..='\r' | '\u{85}' | '\u{2028}' | '\u{2029}')
    .join(" ")
}

// An essay is never deleted, or pasting it again would bring back pairs that tutors have seen.
pub fn Round.set_aside(edit self, essay: Size, is_set_aside: Bool) {
  @essays[essay].is_set_aside = is_set_aside
  if @desk is some(desk) and not @is_in_play(desk.showing.pair) { @desk = none }
}

pub fn Round.has_examples(self) -> Bool { @essays.any(essay => essay.is_example()) }

pub fn Round.set_scale(edit self, scale: Scale) {
  if @has_examples() { fail Refusal.scale_in_use }
  @scale = scale
}

// A tutor who left and comes back is the same tutor, and has still seen what they saw.
pub fn Round.add_tutor(edit self, typed: Str) {
  name = unicode.words(typed).join(" ")
  if name.is_empty() { fail Refusal.no_tutor }
  if name.char_count() > longest_name { fail Refusal.long_name }
  match @tutors.find_where(tutor => tutor.is_called(name)) {
    some(place) if @tutors[place].has_left => @tutors[place] = Tutor { name }
    some(_) => fail Refusal.same_tutor
    none => @tutors.push(Tutor { name })
  }
}

// Their picks still count.
pub fn Round.remove_tutor(edit self, tutor: Size) {
  @tutors[tutor].has_left = true
  if @desk is some(desk) and desk.showing.tutor == tutor { @desk = none }
}

pub fn Round.tutor_names(self, tutors: [Size]) -> Text {
  tutors.sorted().map(tutor => @tutors[tutor].name).join(", ")
}
