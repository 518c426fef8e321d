// Recognizes students' names without keeping them. Only a number is kept for each word of a name,
// and nothing says which essay it came with.
import json { Json }
import ./everyday
import ./hash
import ./words { Word }

pub const longest_name = 80

// The most characters in a name that's written without spaces.
const longest_run = 12

// How much reason there is to think that a word is meant as a name.
pub type Suspicion = classmate | writer | reported(NameReport)

pub type Names { fingerprints: List<u32> = [] }
pub Names is Json

// A name that a tutor has reported. It has all that cutting the name depends on, but not the
// spelling, so it can be sent in a file.
pub type NameReport { pub readonly name: Names, in_lower_case: Names, is_one_word: Bool }
pub NameReport is Json

pub fn NameReport.of(typed: Str) -> NameReport {
  claim result.name == Names.of(typed)

  parts = words.split(typed).filter(word => not word.spelling.is_empty())
  lower_case = parts.filter(part => words.is_lower_case(part.spelling))
  NameReport {
    name: Names.of(typed),
    in_lower_case: Names { fingerprints: lower_case.map(part => hash.of(part.folded)) },
    is_one_word: parts.size <= 1,
  }
}

pub fn Names.new() -> Names { Names {} }

// Each word of the name counts, and so does each run of its words, spaced or run together.
pub fn Names.of(name: Str) -> Names {
  claim if words.split(name).all(part => part.spelling.is_empty()) { result.is_empty() }
  claim every part in words.split(name) {
    part.spelling.is_empty() or part.is_initial() or result.has(part.folded)
  }

  parts = words.split(name).filter(word => not word.spelling.is_empty())
  var names = Names()
  for start, part in parts {
    invariant every done in parts[..start] { done.is_initial() or names.has(done.folded) }

    if not part.is_initial() { names.fingerprints.push(hash.of(part.folded)) }
    for end in start + 2..=parts.size {
      if is_scrap(parts, start, end) { continue }
      run = parts[start..end]
      names.fingerprints.push(hash.of(phrase(run)))
      names.fingerprints.push(hash.of(run_together(run)))
    }
  }

  names
}

// In kana or Thai, a few letters from a name are in many ordinary words too. Three or more from
// either end still count, since the name may have been typed without its space.
fn is_scrap(parts: [Word], start: Size, end: Size) -> Bool {
  (is_cut_at_start, is_cut_at_end) = (is_mid_word(parts, start), is_mid_word(parts, end))
  if end - start < 3 { is_cut_at_start or is_cut_at_end } else { is_cut_at_start and is_cut_at_end }
}

fn is_mid_word(parts: [Word], at: Size) -> Bool {
  0 < at < parts.size
    and parts[at - 1].is_sound()
    and parts[at].is_sound()
    and parts[at].is_attached()
}

// They're sorted, since the order in which they came would match names to essays.
pub fn Names.add(edit self, others: Names) {
  claim every folded: Text {
    @has(folded) == ((old self).has(folded) or others.has(folded))
  }

  claim every at in 1..@fingerprints.size { @fingerprints[at - 1] <= @fingerprints[at] }

  for other in others.fingerprints {
    if not @fingerprints.has(other) { @fingerprints.push(other) }
  }

  @fingerprints.sort()
}

pub fn Names.is_empty(self) -> Bool { @fingerprints.is_empty() }

pub fn Names.has(self, folded: Str) -> Bool { @fingerprints.has(hash.of(folded)) }

pub fn Names.has_all(self, others: Names) -> Bool {
  others.fingerprints.all(other => @fingerprints.has(other))
}

// Whether the word at this place in a text is one of the names, or part of one.
pub fn Names.is_name_at(self, text: [Word], at: Size, suspicion: Suspicion) -> Bool {
  require at < text.size

  claim result or @may_leave(text[at].spelling, text[at].folded, suspicion)
  claim if result { @may_cut(text, at, suspicion) }

  if @is_empty() { return false }
  word = text[at]
  if @has(word.folded)
      and not is_ordinary(text, at, suspicion)
      and not needs_a_run(word.spelling, suspicion) {
    return true
  }

  @is_in_phrase(text, at, suspicion)
    or @is_split_at(text, at, suspicion)
    or (at > 0 and @is_split_at(text, at - 1, suspicion))
}

// The word isn't one of the names, or else it may be meant as an ordinary word.
pub spec fn Names.may_leave(self, spelling: Str, folded: Str, suspicion: Suspicion) -> Bool {
  not @has(folded)
    or is_surely_ordinary(spelling, folded, suspicion)
    or needs_a_run(spelling, suspicion)
    or (suspicion == :classmate and everyday.has(spelling))
}

// The word is one of the names, by itself or together with its neighbors, and may not be ordinary.
pub spec fn Names.may_cut(self, text: [Word], at: Int, suspicion: Suspicion) -> Bool {
  require 0 <= at < text.size

  Word { spelling, folded, .. } = text[at]
  (@has(folded)
      and not is_surely_ordinary(spelling, folded, suspicion)
      and not needs_a_run(spelling, suspicion))
    or @may_cut_in_a_run(text, at, suspicion)
}

spec fn Names.may_cut_in_a_run(self, text: [Word], at: Int, suspicion: Suspicion) -> Bool {
  require 0 <= at < text.size

  any start in 0..=at {
    any end in at + 1..=text.size { @may_cut_run(text, start, end, suspicion) }
  }
}

spec fn Names.may_cut_run(self, text: [Word], start: Int, end: Int, suspicion: Suspicion) -> Bool {
  require 0 <= start <= end <= text.size

  2 <= end - start <= longest_run
    and (@has(phrase(text[start..end])) or @has(run_together(text[start..end])))
    and (suspicion == :writer or any part in start..end {
      not is_surely_ordinary(text[part].spelling, text[part].folded, suspicion)
    })
}

// It's an everyday word in lower case, and hasn't just been reported in lower case.
spec fn is_surely_ordinary(spelling: Str, folded: Str, suspicion: Suspicion) -> Bool {
  everyday.has(spelling)
    and words.is_lower_case(spelling)
    and not (suspicion is :reported(report) and report.in_lower_case.has(folded))
}

// Whether it's an everyday word, in a place where it's taken for one.
fn is_ordinary(text: [Word], at: Size, suspicion: Suspicion) -> Bool {
  is_lower_case = words.is_lower_case(text[at].spelling)
  everyday.has(text[at].spelling) and match suspicion {
    :classmate => is_lower_case or words.opens_sentence(text, at)
    :writer => is_lower_case
    :reported(report) => is_lower_case and not report.in_lower_case.has(text[at].folded)
  }
}

// One Chinese character of a name is in many ordinary words too.
fn needs_a_run(spelling: Str, suspicion: Suspicion) -> Bool {
  // Other claims make an exception of this, so it mustn't widen or narrow unnoticed.
  claim if result { words.is_chinese(spelling) and suspicion != :writer }
  claim if words.is_chinese(spelling) and suspicion == :classmate { result }

  words.is_chinese(spelling) and match suspicion {
    :classmate => true
    :writer => false
    :reported(report) => not report.is_one_word
  }
}

// In a student's own essay, even "so young" is more likely to be her name.
fn is_ordinary_run(text: [Word], start: Size, end: Size, suspicion: Suspicion) -> Bool {
  if suspicion == :writer { return false }
  for at in start..end {
    if text[at].spelling == "I" { continue }
    if not is_ordinary(text, at, suspicion) { return false }

    // Within a name, a line break is only a space, and is no reason for a capital.
    if at > start and text[at].gap().in_any_name and not words.is_lower_case(text[at].spelling) {
      return false
    }
  }

  true
}

// Finds words that are a name together, such as "may chen", and names that have no spaces.
fn Names.is_in_phrase(self, text: [Word], at: Size, suspicion: Suspicion) -> Bool {
  require at < text.size
  claim if result { @may_cut_in_a_run(text, at, suspicion) }

  // Trying every long run would be slow, so one with spaces only takes in the names' own words.
  is_known = @has(text[at].folded)
  reach = if is_known or text[at].is_attached() { longest_run } else { 2 }
  for start in max(0, at + 1 - reach)..=at {
    for end in start + 2..=min(text.size, start + longest_run) {
      last = text[end - 1]
      if end > start + 2 and not last.is_attached() and not (is_known and @has(last.folded)) {
        break
      }

      if end <= at or not @has(phrase(text[start..end])) { continue }
      if is_unbroken(text[start..end]) and not is_ordinary_run(text, start, end, suspicion) {
        return true
      }
    }
  }

  false
}

// Tom Green isn't named in "I met Tom. Green buses are best", but initials have stops between them.
fn is_unbroken(run: [Word]) -> Bool {
  for at in 1..run.size {
    if run[at].gap().in_known_name { continue }
    if not run[at - 1].is_initial() and not run[at].is_initial() { return false }
  }

  true
}

// Whether this word and the next are one name, as Xiao Ming is Xiaoming.
fn Names.is_split_at(self, text: [Word], at: Size, suspicion: Suspicion) -> Bool {
  claim if result {
    at + 1 < text.size and @may_cut_run(text, at, at + 2, suspicion)
  }

  next = text.get(at + 1) else return false
  next.gap().in_any_name
    and @has(run_together(text[at..at + 2]))
    and look_like_halves(text[at], next)
    and not is_ordinary_run(text, at, at + 2, suspicion)
}

// Whether this word and the one before it are from one name, and not from two people's.
pub fn Names.goes_on_at(self, text: [Word], at: Size) -> Bool {
  at > 0 and @has(run_together(text[at - 1..=at]))
}

// Without capitals to go by, Asa mustn't be found in "As a rule", or Amin in "I am in".
fn look_like_halves(first: Word, second: Word) -> Bool {
  has_capitals = words.has_capital(first.spelling)
    and (second.gap() == :hyphen or words.has_capital(second.spelling))
  are_everyday = everyday.has(first.spelling) and everyday.has(second.spelling)
  has_capitals or not (are_everyday or first.is_initial() or second.is_initial())
}

fn phrase(run: [Word]) -> Text { run.map(word => word.folded).join(" ") }

fn run_together(run: [Word]) -> Text {
  var text = ""
  for word in run { text.add(word.folded) }
  text
}
