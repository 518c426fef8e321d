// When two essays count as the same one. There are two ways:
//
// - They *read alike*: what's kept of them has the same wording. A tutor is never dealt such essays
//   together, or each of them against one rival.
// - One was *pasted again*: the texts were the same before names were cut, as when an essay comes
//   again under another student's name. That text isn't kept, so this goes by a fingerprint of it.
//
// A new essay is refused if it's the same as one in the round, in either way.
import unicode
import ./anonymous { Anonymous }
import ./hash
import ./headings
import ./round { Essay }
import ./words

// What a tutor would know an essay by. That's its letters, accents and digits, whatever their case
// and layout, and wherever a name has been cut.
pub spec fn as_read(body: Anonymous) -> [Char] {
  opaque
  body.text.lines().flat_map(
    line => utf8_chars(without_case_or_encoding(headings.without_label(line)))
      .flat_map(code => as_noticed(code))
  )
}

spec fn as_noticed(code: Int) -> [Char] {
  c = Char.of(code) else return []
  if unicode.is_letter(c) or unicode.is_digit(c) or is_mark(c) {
    [unicode.fold_char(c)]
  } else {
    []
  }
}

pub fn wording(body: Anonymous) -> List<Char> {
  claim result == as_read(body)

  var found = List<Char>()
  found.reserve(body.text.size)
  for line in body.text.lines() {
    add_wording(without_case_or_encoding(headings.without_label(line)), edit found)
  }

  found
}

fn add_wording(line: Str, edit found: List<Char>) {
  claim found == old found + utf8_chars(line).flat_map(code => as_noticed(code))

  for c in line.chars {
    invariant found + utf8_chars(_rest).flat_map(code => as_noticed(code))
      == old found + utf8_chars(line).flat_map(code => as_noticed(code))

    if unicode.is_letter(c) or unicode.is_digit(c) or is_mark(c) {
      found.push(unicode.fold_char(c))
    }
  }
}

// The same writing comes out the same, whatever its case or encoding, and keeps its accents. A mark
// that's on no letter is dropped, such as one that's left when a Thai name is cut.
fn without_case_or_encoding(text: Str) -> Text {
  // Whatever is proved about essays that read alike assumes that this returns.
  claim never panics
  claim terminates

  // ASCII has one encoding, and its case is dropped as the wording is read.
  if text.bytes.all(byte => byte < 128) { return text }

  // Turkish pairs i with İ and ı with I, so case can't be ignored unless all four are one letter.
  folded = unicode.nfkc(unicode.fold_full(text)).replace("ı", "i").replace("i\u{307}", "i")

  // Every essay is read like this for each pair that's dealt, and most have no mark to look at.
  if not folded.chars.any(c => is_mark(c)) { return folded }

  var kept = "", is_on_letter = false
  for c in folded.chars {
    if not is_mark(c) { is_on_letter = unicode.is_letter(c) }
    if not is_mark(c) or (is_on_letter and not unicode.is_default_ignorable(c)) {
      kept.push_char(c)
    }
  }

  kept
}

fn is_mark(c: Char) -> Bool { unicode.mark_category(c) is not none }

// An essay that's being added.
pub type Pasted {
  kept_wording: List<Char>,
  uncut_wording: List<Char>,

  // The round keeps this with the essay.
  pub readonly fingerprint: u32,

  // An essay that was added by an earlier version of the page has this kind instead.
  old_fingerprint: u32,
}

// `body` is what would be kept of the text.
pub fn Pasted.of(text: Str, body: Anonymous) -> Pasted {
  var uncut_wording = List<Char>()
  add_wording(without_case_or_encoding(text), edit uncut_wording)
  Pasted {
    kept_wording: wording(body),
    fingerprint: hash.of(uncut_wording.map(c => "{c}").join("")),
    old_fingerprint: old_fingerprint_of(text),
    uncut_wording,
  }
}

// It leaves out digits and accents. Saved rounds have these, so the recipe must never change.
fn old_fingerprint_of(text: Str) -> u32 {
  hash.of(words.split(text).map(word => word.folded).join(""))
}

// Fingerprints are tried first, since they're quicker than reading every essay.
pub fn Pasted.is_among(self, essays: [Essay]) -> Bool {
  essays.any(essay => @is_pasted_again(essay))
    or essays.any(essay => wording(essay.body) == @kept_wording)
}

// Nothing says which kind an essay's fingerprint is. So neither essay may keep a digit or an accent
// that the other was pasted without.
pub fn Pasted.is_pasted_again(self, earlier: Essay) -> Bool {
  if earlier.fingerprint != @fingerprint and earlier.fingerprint != @old_fingerprint {
    return false
  }

  earlier_wording = wording(earlier.body)
  is_within(earlier_wording, @uncut_wording)
    and (earlier.fingerprint == @fingerprint or is_within(@kept_in_any_copy(), earlier_wording))
}

// Only plain letters and Chinese characters can be cut from a writer's own copy of an essay, and
// stay in a classmate's.
fn Pasted.kept_in_any_copy(self) -> List<Char> {
  @kept_wording.filter(c => c is not 'a'..='z' and unicode.script(c) != :han)
}

// Whether leaving out some of `whole` gives `part`.
fn is_within(part: [Char], whole: [Char]) -> Bool {
  var found = 0
  for c in whole {
    if part.get(found) == c { found += 1 }
  }

  found == part.size
}
