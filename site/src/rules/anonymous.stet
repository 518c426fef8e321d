// The text of an essay or a comment, with its names cut out. It's the only form in which one is
// kept.
import json { Json }
import ./addresses
import ./clean
import ./headings
import ./names { NameReport, Names, Suspicion, longest_name }
import ./words { Word, bar }

pub type Anonymous { pub readonly text: Text }
pub Anonymous is Json

pub fn Anonymous.of(pasted: Str, writer: Names, classmates: Names) -> Anonymous {
  claim result.is_free_of(writer, :writer) and result.is_free_of(classmates, :classmate)
  claim loses_only_names(
    without_headings_or_addresses(pasted),
    result.text,
    writer,
    :writer,
    classmates,
  )

  var essay = Anonymous { text: without_headings_or_addresses(pasted) }
  essay.hide(writer, :writer, classmates)
  essay
}

// A tutor's words about an essay. They have no heading to look for, and no student wrote them.
pub fn Anonymous.of_comment(line: Str, students: Names) -> Anonymous {
  claim result.is_free_of(students, :classmate)
  claim loses_only_names(addresses.without_mail(line), result.text, students, :classmate, Names())

  var comment = Anonymous { text: addresses.without_mail(line) }
  comment.hide(students, :classmate)
  comment
}

// Any `classmates` are hidden too, with less suspicion.
pub fn Anonymous.hide(edit self, hidden: Names, suspicion: Suspicion, classmates: Names = Names()) {
  claim @is_free_of(hidden, suspicion) and @is_free_of(classmates, :classmate)
  claim loses_only_names(old @text, @text, hidden, suspicion, classmates)

  text = words.split(@text)
  shown = share_bars(
    black_out(text, hidden, suspicion, classmates),
    at => hidden.goes_on_at(text, at) or classmates.goes_on_at(text, at),
  )
  proof words.bar_is_no_part_of_a_word()
  proof words.are_the_words_of(@text, text)
  proof words.are_the_words_of(words.join(shown), shown)
  @text = words.join(shown)
}

pub spec fn Anonymous.is_free_of(self, hidden: Names, suspicion: Suspicion) -> Bool {
  every spelling: Text {
    if words.has_word(@text, spelling) {
      hidden.may_leave(spelling, clean.without_case_or_accents(spelling), suspicion)
    }
  }
}

pub spec fn adds_no_word(before: Str, after: Str) -> Bool {
  every spelling: Text {
    words.has_word(before, spelling) or not words.has_word(after, spelling)
  }
}

// The text has no new word, and still has each one that wasn't part of a name.
pub spec fn loses_only_names(
  before: Str,
  after: Str,
  hidden: Names,
  suspicion: Suspicion,
  classmates: Names,
) -> Bool {
  text = words.split(before)
  adds_no_word(before, after) and every at, word in text {
    word.spelling.is_empty()
      or words.has_word(after, word.spelling)
      or hidden.may_cut(text, at, suspicion)
      or classmates.may_cut(text, at, :classmate)
  }
}

pub fn Anonymous.has_only_words_of(self, other: Anonymous) -> Bool {
  claim result == adds_no_word(other.text, @text)

  (own, others) = (words.split(@text), words.split(other.text))
  proof words.are_the_words_of(@text, own)
  proof words.are_the_words_of(other.text, others)
  spellings = Set.of(others.map(word => word.spelling))
  own.all(word => word.spelling.is_empty() or spellings.has(word.spelling))
}

pub fn Anonymous.has_any(self, sought: Names, suspicion: Suspicion) -> Bool {
  text = words.split(@text)
  black_out(text, sought, suspicion, Names()) != text
}

// How many of the texts would change if the name were reported.
pub fn count_naming(texts: [Anonymous], name: Str) -> Int {
  if name.char_count() > longest_name { return 0 }
  (sought, suspicion) = (Names.of(name), Suspicion.reported(NameReport.of(name)))
  texts.count(text => text.has_any(sought, suspicion))
}

fn black_out(text: [Word], hidden: Names, suspicion: Suspicion, classmates: Names) -> List<Word> {
  claim result.size == text.size

  // No word of a name is left, but for those that may be meant as ordinary words.
  claim every at, word in text {
    result[at].spelling == bar
      or (hidden.may_leave(word.spelling, word.folded, suspicion)
        and classmates.may_leave(word.spelling, word.folded, :classmate))
  }

  // A student's writing is never reworded, and only a name is blacked out.
  claim every at, word in text {
    result[at] == word
      or (result[at].spelling == bar
        and result[at].before == word.before
        and (hidden.may_cut(text, at, suspicion) or classmates.may_cut(text, at, :classmate)))
  }

  claim if words.is_cut_between_words(text) { words.is_cut_between_words(result) }

  proof words.bar_is_no_part_of_a_word()
  List.filled_by(text.size, at => {
    is_name = hidden.is_name_at(text, at, suspicion) or classmates.is_name_at(text, at, :classmate)
    if not is_name { return text[at] }
    Word { before: text[at].before, spelling: bar, folded: bar }
  })
}

// The words of one name share a bar, so that it doesn't show how many there were. A line break
// between two people's names is kept, since it's part of the essay's layout.
fn share_bars(text: [Word], is_one_name_at: pure fn(Size) -> Bool) -> List<Word> {
  claim result.size == text.size
  claim every at, word in text {
    result[at] == word or (word.spelling == bar and result[at].spelling == "")
  }

  claim if words.is_cut_between_words(text) { words.is_cut_between_words(result) }

  proof words.bar_is_no_part_of_a_word()
  List.filled_by(text.size, at => {
    follows_bar = at > 0 and text[at - 1].spelling == bar
    is_same_name = follows_bar
      and text[at].spelling == bar
      and (text[at].is_attached() or text[at].gap().in_any_name)
      and (not text[at].before.has('\n') or is_one_name_at(at))
    if is_same_name { Word { before: "", spelling: "", folded: "" } } else { text[at] }
  })
}

pub fn without_headings_or_addresses(pasted: Str) -> Text {
  pasted.trim().lines().map(line => addresses.without_any(headings.without_name(line))).join("\n")
}
