// Splits a text into words, in a way that lets it be put back together exactly.
import unicode
import ./clean
import ./gaps { Gap }

part proofs/words

// This stands where a name was, however long the name.
pub const bar = "█"

pub data Word {
  before: Text,  // The spaces and punctuation that lead up to it.
  spelling: Text,
  folded: Text,  // The spelling without its case or its accents.
}

// In a script that has no spaces round a name, each character counts as a word. If the text ends in
// spaces or punctuation, those lead up to a last word that is empty.
pub fn split(text: Str) -> List<Word> {
  claim written(result) == text and is_cut_between_words(result)
  claim every word in result { word.folded == clean.without_case_or_accents(word.spelling) }
  claim every word in result { word.is_real() == not word.spelling.is_empty() }

  var words = List<Word>(), before = "", spelling = "", is_alone = false
  for c in text.chars {
    invariant written(words) + before + spelling + _rest == text
    invariant is_cut_between_words(words)
    invariant every word in words {
      word.folded == clean.without_case_or_accents(word.spelling) and word.is_real()
    }

    invariant is_gap(utf8_chars(before))
    invariant spelling.is_empty()
      or (is_word(utf8_chars(spelling)) and is_alone == stands_alone(utf8_chars(spelling)[0]))
    invariant if words.last() is some(last) {
      ends_before(utf8_chars(last.spelling), utf8_chars(before) + utf8_chars(spelling))
    }

    if not spelling.is_empty() and (is_alone or not continues_word(c)) {
      words.push(Word { before, spelling, folded: clean.without_case_or_accents(spelling) })
      (before, spelling) = ("", "")
    }

    proof utf8_push(before, Int(c))
    proof utf8_push(spelling, Int(c))
    if spelling.is_empty() and not unicode.is_letter(c) {
      before.push_char(c)
    } else {
      if spelling.is_empty() { is_alone = is_unspaced(c) }
      spelling.push_char(c)
    }
  }

  if not before.is_empty() or not spelling.is_empty() {
    words.push(Word { before, spelling, folded: clean.without_case_or_accents(spelling) })
  }

  words
}

// Digits and punctuation alone don't make an essay.
pub fn has_letters(text: Str) -> Bool { split(text).any(word => not word.folded.is_empty()) }

pub fn join(words: [Word]) -> Text {
  claim result == written(words)

  var text = ""
  for word in words { text.add(word.before + word.spelling) }
  text
}

// A word processor may leave a soft hyphen, or something else invisible, in the middle of a word.
pub fn continues_word(c: Char) -> Bool {
  not is_unspaced(c)
    and (unicode.is_letter(c)
      or unicode.mark_category(c) is not none
      or unicode.is_default_ignorable(c))
}

// Korean has spaces, but joins its particles to the end of a name. Unicode's modifier letters, such
// as ʼ and ー, are used as punctuation is.
fn is_unspaced(c: Char) -> Bool {
  unicode.script(c) is :han | :hiragana | :katakana | :hangul | :thai | :lao | :khmer | :myanmar
    or unicode.category(c) == :modifier_letter
}

pub fn Word.gap(self) -> Gap { Gap.of(@before) }

// Georgian letters count as lower case in Unicode, though no name there begins with a capital.
pub fn is_lower_case(spelling: Str) -> Bool {
  for c in spelling.chars { return unicode.is_lower(c) and unicode.title_char(c) != c }
  false
}

pub fn has_capital(spelling: Str) -> Bool {
  for c in spelling.chars { return unicode.is_upper(c) }
  false
}

// Whether it's a lone letter, such as the J of "J. Okafor". One Chinese character can be a name.
pub fn Word.is_initial(self) -> Bool {
  for c in @spelling.chars {
    if is_unspaced(c) { return unicode.script(c) != :han }
  }

  @folded.char_count() <= 1
}

pub fn is_chinese(spelling: Str) -> Bool {
  for c in spelling.chars { return unicode.script(c) == :han }
  false
}

// Nothing but the last letter's marks, such as a Thai vowel, comes between it and the word before.
pub fn Word.is_attached(self) -> Bool {
  if @before == " " { return false }  // This is the usual case, and saves a lookup.
  unicode.trim_where(@before, c => unicode.mark_category(c) is not none).is_empty()
}

// Whether the word at this place in a text begins a sentence or a line.
pub fn opens_sentence(text: [Word], at: Size) -> Bool {
  before = text[at].before
  if text[at].gap() == :full_stop and at > 0 and text[at - 1].is_short_for_a_word() { return false }

  // A bar stands for a word, and if that opened the sentence then this one doesn't.
  lead = before.split_text(bar).list().last() else before
  (at == 0 and lead == before) or lead.bytes.any(byte => byte is '.' | '!' | '?' | '\n')
}

// The stop after it doesn't end a sentence, as in "Mr. Green" and "T. Green".
fn Word.is_short_for_a_word(self) -> Bool {
  @folded is "mr" | "mrs" | "ms" | "mx" | "dr" | "prof"
    or (@is_initial() and has_capital(@spelling) and @spelling != "I")
}

// Whether it's a letter that's only a sound, where a Chinese or Korean one can be a family name.
pub fn Word.is_sound(self) -> Bool {
  for c in @spelling.chars {
    return c == 'ー'
      or unicode.script(c) is :hiragana | :katakana | :thai | :lao | :khmer | :myanmar
  }

  false
}

// Whether it's one of the text's whole words. This and what follows are only for claims.
pub spec fn has_word(text: Str, spelling: Str) -> Bool {
  opaque
  read_on([], utf8_chars(text)).has(utf8_chars(spelling))
}

// The words of a text, when `word` has been read and `rest` hasn't.
spec fn read_on(word: [Int], rest: [Int]) -> List<List<Int>> {
  decreases rest.size

  finished: List<List<Int>> = if word.size == 0 { [] } else { [word] }
  next = rest.first() else return finished
  if word.size > 0 and goes_on(word[0], next) { return read_on(word + [next], rest[1..]) }
  finished + read_on(if is_letter(next) { [next] } else { [] }, rest[1..])
}

pub spec fn written(words: [Word]) -> [u8] {
  words.flat_map(word => word.before.bytes + word.spelling.bytes)
}

// It's a word, and not the empty one at the end or a bar that has taken a word's place.
pub spec fn Word.is_real(self) -> Bool { is_word(utf8_chars(@spelling)) }

// No letter is outside a word, and no word would run on into what follows it.
pub spec fn is_cut_between_words(words: [Word]) -> Bool {
  (every word in words {
    is_gap(utf8_chars(word.before)) and (word.is_real() or is_gap(utf8_chars(word.spelling)))
  })
    and every at in 1..words.size {
      not words[at - 1].is_real()
        or ends_before(
          utf8_chars(words[at - 1].spelling),
          utf8_chars(words[at].before) + utf8_chars(words[at].spelling),
        )
    }
}

spec fn is_gap(codes: [Int]) -> Bool {
  every code in codes { not is_letter(code) }
}

spec fn is_word(codes: [Int]) -> Bool {
  codes.size > 0
    and is_letter(codes[0])
    and every at in 1..codes.size { goes_on(codes[0], codes[at]) }
}

spec fn ends_before(word: [Int], next: [Int]) -> Bool {
  word.size > 0 and next.size > 0 and not goes_on(word[0], next[0])
}

spec fn goes_on(first: Int, next: Int) -> Bool { not stands_alone(first) and is_continuation(next) }

spec fn is_letter(code: Int) -> Bool {
  opaque
  Char.of(code) is some(c) and unicode.is_letter(c)
}

spec fn stands_alone(code: Int) -> Bool {
  opaque
  Char.of(code) is some(c) and is_unspaced(c)
}

spec fn is_continuation(code: Int) -> Bool {
  opaque
  Char.of(code) is some(c) and continues_word(c)
}
