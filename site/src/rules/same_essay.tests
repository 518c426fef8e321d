import json
import ./helpers { round_of }
import ./names { Names }
import ./offers
import ./pairs { Pair, Showing }
import ./round { Refusal, Round }
import ./turns

const first_pair = Showing { tutor: 0, pair: Pair { first: 0, second: 1 } }

test "an essay's wording is its letters, accents and digits, in lower case" {
  essay = Anonymous.of("Name: Kat\nIt’s ÉTÉ, Zofia:\n\n2 夏!", Names.of("Zofia"), Names())
  expect wording(essay) == ['i', 't', 's', 'é', 't', 'é', '2', '夏']
}

test "essays that differ only in their digits are both taken, and can be dealt as a pair" {
  var round = round_of([], ["Ines"])
  _ = round.add_essay("I am 12 years old. I have 2 brothers.", "Ana Ruiz")
  _ = round.add_essay("I am 15 years old. I have 3 brothers.", "Pablo Diaz")
  turns.begin(edit round, 0)
  expect round.desk?.showing == first_pair
  expect round.add_essay(
    "i am 12 years old, I have 2 brothers\nAna",
    "Ana Ruiz",
  ) fails Refusal.same_essay
}

test "essays that differ only in their accents are both taken, however those are encoded" {
  (composed, decomposed) = ("Où est le café?", "Ou\u{300} est le cafe\u{301}?")
  (first, again) = each((composed, decomposed), (decomposed, composed))
  var round = round_of([], ["Ines"])
  _ = round.add_essay(first, "Ana Ruiz")
  _ = round.add_essay("Ou est le cafe?", "Pablo Diaz")
  turns.begin(edit round, 0)
  expect round.desk?.showing == first_pair
  expect round.add_essay(again, "Mei") fails Refusal.same_essay
}

// Each row has two ways to write something that tells it from every other row.
table Token  | text: Str   | again: Str {
  twelve     | "12 cats"   | "12, CATS"
  fifteen    | "15 cats"   | "１５ cats"
  longer     | "123 cats"  | "123\u{a0}cats"
  moved      | "cats 12"   | "Cats - 12"
  no_number  | "cats"      | "ca\u{ad}ts"
  arabic     | "٣ cats"    | "٣. Cats"
  bare       | "a mange"   | "A MANGE"
  grave      | "à mange"   | "A\u{300} mange"
  acute      | "a mangé"   | "a MANGE\u{301}"
  stacked    | "việt"      | "VIE\u{302}\u{323}T"
  one_accent | "viêt"      | "Vie\u{302}t"
  stroke     | "łaska"     | "ŁASKA"
  no_stroke  | "laska"     | "Laska ❤\u{fe0f}"
  tone       | "ไม่"        | "ไม่!"
  other_tone | "ไม้"        | "“ไม้”"
  german     | "Straße ﬁn" | "STRASSE FIN"
  turkish    | "ışık için" | "IŞIK İÇİN"
}

// The page used to take an essay's fingerprint from its letters alone, without their accents.
fn as_saved_earlier(round: Round, pasted: Str) -> Round {
  earlier = hash.of(words.split(pasted).map(word => word.folded).join(""))
  saved = json.encode(round).replace("{round.essays[0].fingerprint}", "{earlier}")
  json.try_decode<Round>(saved) else panic("it's a round")
}

// Will's own essay loses the first word, and anyone else's keeps it, so two copies may read
// differently once they're cut.
test "an essay is refused just if it has another's letters, accents and digits" {
  (start, end, other_end) =
    each(("", "", ""), ("", " Will", "\nสมศักดิ์"), ("Will wrote: ", " José", " José"))
  is_from_earlier_page = each(false, true)
  for first in Token.all {
    var round = round_of([], [])
    pasted = "{start}{first.text}.{end}"
    _ = round.add_essay(pasted, "Will")
    if is_from_earlier_page { round = as_saved_earlier(round, pasted) }
    for second in Token.all {
      var later = copy round
      is_taken = (later.add_essay("{start}{second.again}{other_end}", "José สมศักดิ์")
          == 1) catch :same_essay {
        false
      }

      expect (first, second, is_taken) == (first, second, first != second)
      if is_taken { expect offers.pairs_on_offer(later, 0).size == 1 }
    }
  }
}
