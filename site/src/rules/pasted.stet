// Notices an essay that's pasted again, even if it's cut differently, as under another's name.
import unicode
import ./anonymous { Anonymous }
import ./hash
import ./words

pub data Pasted {
  wording: List<Char>,
  fingerprint: u32,

  // Saved rounds may have fingerprints of this kind, which leaves out digits and accents.
  loose_fingerprint: u32,

  // What's kept of it, less the plain letters and Chinese characters. Only those can be cut from
  // its writer's copy and stay in a classmate's.
  telling_parts: List<Char>,
}

// `body` is what would be kept of the text.
pub fn Pasted.of(text: Str, body: Anonymous) -> Pasted {
  wording = anonymous.wording_of(text)
  Pasted {
    fingerprint: hash.of(wording.map(c => "{c}").join("")),
    loose_fingerprint: hash.of(letters_of(text)),
    telling_parts: body.wording().filter(c => c is not 'a'..='z' and unicode.script(c) != :han),
    wording,
  }
}

pub fn letters_of(text: Str) -> Text { words.split(text).map(word => word.folded).join("") }

// Nothing says which kind an essay's fingerprint is. So neither essay may keep a digit or an accent
// that the other was pasted without.
pub fn Pasted.repeats(self, kept: Anonymous, fingerprint: u32) -> Bool {
  if fingerprint != @fingerprint and fingerprint != @loose_fingerprint { return false }
  wording = kept.wording()
  is_within(wording, @wording)
    and (fingerprint == @fingerprint or is_within(@telling_parts, wording))
}

// Whether leaving out some of `whole` gives `part`.
fn is_within(part: [Char], whole: [Char]) -> Bool {
  var found = 0
  for c in whole {
    if part.get(found) == c { found += 1 }
  }

  found == part.size
}
