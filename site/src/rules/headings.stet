// A heading such as "Name: Katya" may spell the name in a way that nobody typed in.
import unicode
import ./clean
import ./names { longest_name }
import ./words { Word, bar }

const name_labels: List<Text> = ["name", "full name", "student name"]

// These may also say who's speaking in a dialogue.
const speaker_labels: List<Text> = ["student", "candidate"]

pub fn without_name(line: Str) -> Text {
  (label, rest) = cut_label(line) else return line
  if is_sentence(rest) and is_one_of(speaker_labels, label) { return line }
  if not is_sentence(rest) and clean.with_plain_gaps(rest).char_count() <= longest_name {
    return "{label}: {bar}"
  }

  // The essay goes on from its heading, as when it was pasted without its line breaks.
  text = words.split(rest)
  var end = 1
  while end < text.size and continues_name(text, end) { end += 1 }
  "{label}: {bar}{words.join(text[end..])}"
}

pub fn without_label(line: Str) -> Str {
  (_, rest) = cut_label(line) else return line
  rest
}

fn cut_label(line: Str) -> (Str, Str)? {
  (label, some(rest)) = line.cut(':') else return none
  if is_one_of(name_labels, label) or is_one_of(speaker_labels, label) {
    (label, rest)
  } else {
    none
  }
}

fn is_one_of(labels: [Text], label: Str) -> Bool {
  labels.has(clean.with_plain_gaps(label).trim().lower_ascii())
}

// A name may end in a full stop too, as "Katya P." does, but each of its words has a capital.
fn is_sentence(text: Str) -> Bool {
  plain = clean.with_plain_gaps(text)
  unquoted = unicode.trim_where(plain, c => c is ' ' | '"' | '”' | '’' | '»' | ')')
  [".", "!", "?", "…", "。", "！", "？", "؟"].any(stop => unquoted.ends_with(stop))
    and words.split(text)
      .any(word => not word.spelling.is_empty() and not words.has_capital(word.spelling))
}

fn continues_name(text: [Word], at: Size) -> Bool {
  match text[at].gap().in_heading {
    :goes_on => true
    :may_go_on => words.has_capital(text[at].spelling) and not opens_essay(text, at)
    :ends => false
  }
}

// A word is taken to open the essay if the next one is in lower case, as in "Cars are" or "It’s".
fn opens_essay(text: [Word], at: Size) -> Bool {
  text.get(at + 1) is some(next)
    and next.gap() is :space | :apostrophe
    and words.is_lower_case(next.spelling)
}
