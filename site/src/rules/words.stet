// Splits a text into words, in a way that lets it be put back together exactly.
import text_search
import unicode

pub data Word {
  before: Text,  // The spaces and punctuation that lead up to it.
  spelling: Text,
  folded: Text,  // The spelling without its case or its accents.
}

// In a script that has no spaces round a name, each character counts as a word. If the text ends in
// spaces or punctuation, those lead up to a last word that is empty.
pub fn split(text: Str) -> List<Word> {
  var words = List<Word>(), rest = text
  while not rest.is_empty() {
    (before, from_word) = unicode.split_prefix_where(rest, c => not unicode.is_letter(c))
    (spelling, after) = cut_word(from_word)
    words.push(Word { before, spelling, folded: fold(spelling) })
    rest = after
  }

  words
}

fn cut_word(text: Str) -> (Str, Str) {
  var count = 0, is_alone = false
  unicode.split_prefix_where(text, c => {
    count += 1
    is_alone = is_alone or is_unspaced(c)
    count == 1 or (not is_alone and is_inside_word(c))
  })
}

// A word processor may leave a soft hyphen, or something else invisible, in the middle of a word.
fn is_inside_word(c: Char) -> Bool {
  unicode.is_letter(c) or unicode.mark_category(c) is not none or unicode.is_default_ignorable(c)
}

// Korean has spaces, but joins its particles to the end of a name.
fn is_unspaced(c: Char) -> Bool {
  unicode.script(c) is :han | :hiragana | :katakana | :hangul | :thai | :lao | :khmer | :myanmar
}

fn fold(spelling: Str) -> Text {
  if spelling.bytes.all(byte => byte < 128) { return spelling.lower_ascii() }
  var visible = ""
  for c in spelling.chars {
    if not unicode.is_default_ignorable(c) { visible.push_char(c) }
  }

  text_search.fold(visible)
}

pub fn Word.is_lower_case(self) -> Bool {
  for c in @spelling.chars { return unicode.is_lower(c) }
  false
}

// Whether it's a lone letter, such as the J of "J. Okafor". One Chinese character can be a name.
pub fn Word.is_initial(self) -> Bool {
  for c in @spelling.chars {
    if is_unspaced(c) { return unicode.script(c) != :han }
  }

  @folded.char_count() <= 1
}
