// A round of marking: the essays on one task, the tutors, and every pair that each has been shown.
// Apart from packs that are being marked, this is all that the page saves.
//
// This file has the type and its claims, and each subject has a part in round/. The claims about
// `every method` cover those parts too.
import json { Json }
import unicode
import ./addresses
import ./anonymous { Anonymous }
import ./clean
import ./code_names
import ./everyday
import ./names { NameReport, Names, Suspicion, longest_name }
import ./pairs { Answer, PackId, Pair, Pick, Showing }
import ./same_essay { Pasted, as_read, wording }
import ./scale { Grade, Scale }
import ./words

part round/essays, round/cutting, round/comments, round/tutors
part round/dealing, round/picks, round/packs, round/copies

pub table Refusal | message: Str {
  no_text         | "Paste the essay’s text first."
  no_student      | "Type the student’s name, so that it can be cut out of the essay."
  no_writer       | "Type the name of the example’s writer, or tick “This example names no student”."
  long_name       | "That’s too long for a name."
  same_essay      | "This essay is already in the round."
  no_tutor        | "Type the tutor’s name first."
  same_tutor      | "There’s already a tutor with that name."
  off_the_scale   | "That grade isn’t on this round’s scale."
  scale_in_use    | "The scale can’t change once an example has a grade on it."
  long_comment    | "That’s too long. A comment can have up to {longest_comment} characters."
}

pub type Round {
  pub task: Text = "",
  pub is_sample: Bool = false,
  pub readonly scale: Scale,
  pub readonly seed: u16,
  pub readonly essays: List<Essay> = [],
  pub readonly tutors: List<Tutor> = [],
  // A pair is entered here as passed at the moment it's shown, so it counts as seen however it
  // ends.
  pub readonly answers: Map<Showing, Answer> = Map(),
  pub readonly desk: Desk? = none,
  pub readonly packs: Map<PackId, Dealt> = Map(),
  students: Names = Names(),
}
  claim every showing, _ in @answers {
    showing.tutor < @tutors.size and showing.pair.second < @essays.size
  }
  claim if @desk is some(desk) { @answers.has(desk.showing) }
  claim every essay in @essays { (essay.known_grade else 0) <= @scale.top }
  claim every _, pack in @packs {
    pack.tutor < @tutors.size
      and every pair in pack.pairs { @answers.has(Showing { tutor: pack.tutor, pair }) }
  }

  // No change forgets a pair, only an answer alters one, and only `show` puts one on the desk.
  claim every method {
    every showing, _ in old @answers { @answers.has(showing) }
  }
  claim every method except [show, answer, send_out, take_in] { identical(@answers, old @answers) }
  claim every method except [show] { @desk is none or @desk == old @desk }

  // No change forgets a pack, or puts one out again once it's in.
  claim every method { keeps_packs(old @packs, @packs) }

  // An essay keeps its place and never gains a word, so a name that's been cut can't come back.
  claim every method {
    every place, essay in old @essays {
      @essays.get(place) is some(now) and anonymous.adds_no_word(essay.body.text, now.body.text)
    }
  }
  claim every method except [add_essay, report_name, take_report] {
    identical(@students, old @students)
      and @essays.size == old @essays.size
      and every place, essay in old @essays { @essays[place].body == essay.body }
  }

  // Whichever came first, the name or the essay. It isn't claimed outright, since a saved round's
  // essays aren't cut again.
  claim every method {
    if no_essay_has_a_name(old @essays, old @students) { no_essay_has_a_name(@essays, @students) }
  }
  claim every method {
    if no_comment_has_a_name(old @essays, old @students) {
      no_comment_has_a_name(@essays, @students)
    }
  }

  // A comment stays with its essay until another is saved. The methods that cut names claim that it
  // loses nothing else.
  claim every method except [set_comment, add_essay, report_name, take_report] {
    every place, essay in old @essays {
      @essays.get(place) is some(now) and now.comment == essay.comment
    }
  }

pub Round is Json

pub fn Round.new(scale: Scale, seed: u16) -> Round { Round { scale, seed } }

// Nobody has put anything in it, so nothing is lost if it's replaced.
pub fn Round.is_blank(self) -> Bool { self == Round(@scale, @seed) }
