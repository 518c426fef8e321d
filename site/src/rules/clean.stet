// Ways to clean a text before it's compared. What's kept of an essay is never cleaned.
//
// - To match a word with a name, use `without_case_or_accents`.
// - To look a word up where its accents count, use `without_invisibles`.
// - To look for a space or a hyphen, use `with_plain_gaps`.
// - To compare whole essays, use same_essay.stet, which keeps their accents and digits.
import text_search
import unicode

// Saved rounds have hashes of what this returns, so a change would make them forget names.
pub fn without_case_or_accents(spelling: Str) -> Text {
  if spelling.bytes.all(byte => byte < 128) { return spelling.lower_ascii() }
  text_search.fold(without_invisibles(spelling))
}

pub fn without_invisibles(spelling: Str) -> Text {
  var kept = ""
  for c in spelling.chars {
    if not unicode.is_default_ignorable(c) { kept.push_char(c) }
  }

  kept
}

// Pasted text has many kinds of spacing and of hyphen. This has a plain space for each run of
// spacing, a plain hyphen for each hyphen, and nothing invisible.
pub fn with_plain_gaps(text: Str) -> Text {
  var read = "", follows_space = false
  for c in text.chars {
    if unicode.is_default_ignorable(c) or (follows_space and is_spacing(c)) { continue }
    follows_space = is_spacing(c)
    read.push_char(if follows_space { ' ' } else if is_hyphen(c) { '-' } else { c })
  }

  read
}

fn is_spacing(c: Char) -> Bool {
  c is ' ' | '\u{2028}' | '\u{2029}' | '\u{85}' | '\t'..='\r'
    or unicode.category(c) == :space_separator
}

// The short dashes and the minus sign count, since they look like one. A long dash parts two
// clauses.
pub fn is_hyphen(c: Char) -> Bool {
  c is '-' | '\u{2010}'..='\u{2013}' | '\u{2043}' | '\u{2212}' | '\u{fe63}' | '\u{ff0d}'
    or c is '\u{58a}' | '\u{5be}' | '\u{1400}' | '\u{1806}' | '\u{2e17}' | '\u{2e40}' | '\u{2e5d}'
      | '\u{30a0}'
}
