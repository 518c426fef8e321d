import unicode
import ./same_essay { wording }

fn by_writer(name: Str, text: Str) -> Text { Anonymous.of(text, Names.of(name), Names()).text }

fn by_classmate_of(name: Str, text: Str) -> Text {
  Anonymous.of(text, Names(), Names.of(name)).text
}

test "the writer's name is hidden whatever its case, accents or order" {
  expect by_writer("José García", "I am JOSE. garcia, José's son") == "I am █. █, █'s son"
  expect by_writer("Jose Garcia", "Yours, García José") == "Yours, █"
  expect by_writer("Ana Ruiz", "AnaRuiz2004 and ana_ruiz") == "█2004 and █_█"
  expect by_writer("Seán O'Brien-Lee", "By Sean O’Brien-Lee.") == "By █."
}

test "a longer word that has the name in it is left, and so is a lone letter" {
  expect by_writer("Ana I. Ruiz", "I like a banana analysis.") == "I like a banana analysis."
}

test "a name that's an everyday word is hidden where it's used as a name" {
  expect by_writer("Will Chen", "I will go. Will is my name.") == "I will go. █ is my name."
  expect by_writer("May Chen", "it may be by may chen") == "it may be by █"
}

test "a classmate's name that's an everyday word is hidden where it's used as a name" {
  expect by_classmate_of("Tom Green", "Tom likes green tea.") == "█ likes green tea."
  expect by_classmate_of("Wei He", "He met Mr He and wei he.") == "He met Mr █ and █."
}

test "a name is found in writing that has no spaces" {
  expect by_writer("王小明", "我叫小明。") == "我叫█。"
  expect by_writer("さくら", "わたしはさくらです。さかな") == "わたしは█です。さかな"
  expect by_writer("김민수", "민수는 학생입니다") == "█는 학생입니다"
}

test "addresses and name headings are hidden though nobody typed them in" {
  expect by_writer("Ekaterina", "Name: Katya P\r\nNote: hi") == "Name: █\nNote: hi"
  expect by_writer("Ekaterina", "Écris à kat.p9@mail.example. Or @katp, @ 5")
    == "Écris à █. Or █, @ 5"
}

test "a word that's reported in lower case is hidden even if it's an everyday one" {
  var essay = Anonymous.of("my friend will", Names(), Names())
  essay.hide(Names.of("will"), :reported(names.NameReport.of("will")))
  expect essay.text == "my friend █"
}

test "the writer's name is gone from any text round it" (before: Text, after: Text) {
  text = by_writer("Zofia Nowak", "{before} zofia NOWAK {after} Nowak")
  expect words.split(text).all(word => word.folded != "zofia" and word.folded != "nowak")
}

test "a classmate's full name is hidden though it shares a word with the writer's" {
  essay = Anonymous.of("I met ana maria there.", Names.of("Maria Costa"), Names.of("Ana Maria"))
  expect essay.text == "I met █ there."
}

table Token | typed: Str         | kept: Str {
  ordinary  | "it’s 2 cafés"     | "it’s 2 cafés"
  new_line  | "end.\nNote: so"   | "end.\nNote: so"
  writer    | "ZOFÍA"            | "█"
  everyday  | "will"             | "will"
  classmate | "Tom Green"        | "█"
  color     | "green"            | "green"
  address   | "z.w@mail.example" | "█"
}

test "all but the names is kept, in order and with its punctuation" (tokens: [Token]) {
  pasted = tokens.map(token => token.typed).join(", or ")
  essay = Anonymous.of(pasted, Names.of("Zofia Will"), Names.of("Tom Green"))
  expect essay.text == tokens.map(token => token.kept).join(", or ")
}

test "an essay that's pasted on the same line as its heading is kept" {
  expect by_writer("Ekaterina", "Name: Katya P. Cars are loud. We should ban them.")
    == "Name: █. Cars are loud. We should ban them."
}

test "a student's part in a dialogue is kept" {
  dialogue = "Teacher: Why are you late?\nStudent: The bus did not come."
  expect by_writer("Ekaterina", dialogue) == dialogue
}

table Heading | typed: Str                | kept: Str {
  no_heading  | ""                        | ""
  speaker     | "Student: "               | "Student: "
  candidate   | "CANDIDATE:"              | "CANDIDATE:"
  one_word    | "Name: katya "            | "Name: █ "
  full_stop   | "Full name: Katya P. "    | "Full name: █. "
  comma       | "Name:O’Neil, Mary-Kate " | "Name: █ "
  own_line    | "Student: katya p\n"      | "Student: █\n"
  with_class  | "Name: Kat, class 3B\n"   | "Name: █\n"
}

table Sentence | text: Str {
  statement    | "Cars are loud."
  question     | "I wonder: why?"
  quotation    | "“We walk!”"
  chinese      | "我喜欢车。"
}

test "a heading loses its name, and every sentence after it is kept and read" (
  heading: Heading,
  first: Sentence,
  others: [Sentence],
) {
  writing = first.text + others.map(sentence => " {sentence.text}").join("")
  essay = Anonymous.of(heading.typed + writing, Names(), Names())
  expect essay.text == heading.kept + writing
  expect wording(essay) == wording(Anonymous.of(writing, Names(), Names()))
}

test "a heading that has no sentence in it is hidden whole" {
  name = each("Katya P.", "maria de souza", "Kat (evening class), 4.5.2026", "สมศักดิ์ ชายดี")
  expect by_writer("Ekaterina", "Student: {name}") == "Student: █"
}

test "a long essay is kept after its heading, though it has no full stop" {
  writing = " I like car my father have car".repeat(3)
  expect by_writer("Ekaterina", "Name: Katya{writing}") == "Name: █{writing}"
}

test "anything may follow a label" (rest: Text) {
  expect by_writer("Ekaterina", "Name: {rest}").starts_with("Name: █")
}

test "an address with accents is hidden whole" {
  expect by_writer("José García", "Write to josé.garcía@mail.example or @josé_g")
    == "Write to █ or █"
}

table Stretch | text: Str {
  plain       | "kat"
  accented    | "müller"
  decomposed  | "jose\u{301}"
  cyrillic    | "катя"
  dotted      | "p.n"
  numbered    | "_9"
}

test "an address is hidden whole, and nothing round it is" (
  mailbox: [Stretch],
  host: Stretch,
  is_in_chinese: Bool,
) {
  address = "{mailbox.map(stretch => stretch.text).join("")}@{host.text}"
  (before, after) = if is_in_chinese { ("请写给", "谢谢") } else { ("Écris à ", ". À bientôt") }
  expect by_writer("Ekaterina", before + address + after) == before + "█" + after
}

test "a name is hidden though the essay spaces it differently" {
  expect by_writer("Xiaoming Wang", "I am Xiao Ming, or Xiao-ming.") == "I am █, or █."
  expect by_writer("Sean OBrien", "By O’Brien") == "By █"
}

test "a name is hidden next to a mark that Unicode counts as a letter" {
  expect by_writer("Tom", "Tom\u{2bc}s car") == "█\u{2bc}s car"
  expect by_writer("Maria", "コーヒーMaria") == "コーヒー█"
}

test "a classmate's name is hidden in an alphabet that has no capitals" {
  expect by_classmate_of("ნინო", "მე და ნინო") == "მე და █"
}

type Joiner = closed | hyphen | space | apostrophe

fn joined(joiner: Joiner) -> Str {
  match joiner {
    :closed => "Xiaoming"
    :hyphen => "Xiao-ming"
    :space => "Xiao Ming"
    :apostrophe => "Xiao’Ming"
  }
}

test "a name is hidden however its halves were joined, as typed and as written" (
  typed: Joiner,
  written: Joiner,
) {
  text = "I met {joined(written)} there."
  expect by_writer(joined(typed), text) == "I met █ there."
  expect by_classmate_of(joined(typed), text) == "I met █ there."
}

test "a name in any alphabet is hidden, whatever mark touches it" {
  name =
    each("Zofia", "Катя", "Νίκος", "ნინო", "Անի", "محمد", "שרה", "प्रिया", "민수", "小明", "マリー")
  for mark in [" ", "'", "’", "`", "´", "\u{2bc}", "\u{2bb}", "ー", "\u{2014}", "\u{a0}", "7"] {
    expect by_writer(name, "x{mark}{name}{mark}s") == "x{mark}█{mark}s"
    expect by_classmate_of(name, "x{mark}{name}{mark}s") == "x{mark}█{mark}s"
  }
}

test "ordinary words are left though they'd spell a name if they were joined" {
  expect by_writer("Asa Im", "As a rule, I’m late.") == "As a rule, I’m late."
}

test "two letters from a name in kana or Thai aren't taken for the name" {
  expect by_classmate_of("ますだ こうすけ", "がっこうへいきます。ますだです。")
    == "がっこうへいきます。█です。"
  expect by_classmate_of("สมชาย", "สมชายขายชาและสมุด") == "█ขายชาและสมุด"
}

test "where letters spell sounds, each word of a name is hidden and no scrap of one is" {
  (given, family, filler) = each(
    ("ゆき", "たかはし", "を"),
    ("マリー", "ジョンソン", "は"),
    ("สมศักดิ์", "รัตนโกสินทรวิบูลย์", "ผ"),
    ("ສຸກ", "ວົງໄຊ", "ຜ"),
  )
  for word in [given, family] {
    hidden = by_classmate_of("{given} {family}", filler + word + filler)
    expect letters_in(hidden) == [filler, filler] and hidden.split_text(bar).list().size == 2

    letters = words.split(word).filter(letter => not letter.spelling.is_empty())
    if letters.size == 2 { continue }
    for at in 1..letters.size {
      scrap = filler + words.join(letters[at - 1..=at]) + filler
      expect by_classmate_of("{given} {family}", scrap) == scrap
    }
  }
}

fn letters_in(text: Str) -> List<Text> {
  words.split(text).map(word => word.spelling).filter(spelling => not spelling.is_empty())
}

test "a name in kana is found though it was typed without its space" {
  expect by_writer("やまださくら", "わたしはさくらです") == "わたしは█です"
  expect by_writer("山田ゆき", "わたしはゆきです") == "わたしは█です"
}

// The _ stands for a space, and the ~ for a hyphen. There's one for each rule that reads them.
const spaced_texts: List<(Text, Text)> = [
  ("Xiaoming Wang", "I am Xiao_Ming, or xiao~ming, or Xiaoming_Wang."),
  ("Xiaoming Wang", "I like Xiao._Ming is a dynasty."),
  ("Kim Soyoung", "So_Young is here. Ask So~young, who is so_young."),
  ("Kim So-young", "Ask kim_so~young. So~young is so_young."),
  ("Rose White", "Rose_White is here. I like a rose_white as snow."),
  ("Tom Green", "Ask Mr._Green or T._Green."),
  ("Asa Amin", "As_a rule I am_in."),
  ("Ekaterina", "Write to kat~p@mail~box.example now."),
]

// A heading ends with its line, so these aren't tried with a line break.
const spaced_headings: List<Text> = [
  "Full_name:_Katya_Petrova~Orlova_Cars_are loud.",
  "Student_name_: Petrova,_Katya_We_walk.",
  "Student: The bus did not come._\nOh.",
]

table Space    | text: Str {
  plain        | " "
  tab          | "\t"
  no_break     | "\u{a0}"
  thin         | "\u{2009}"
  narrow       | "\u{202f}"
  ideographic  | "\u{3000}"
  with_nothing | " \u{200b}"
  new_line     | "\n"
  line_break   | "\u{2028}"
}

table Hyphen | text: Str {
  plain      | "-"
  true_one   | "\u{2010}"
  no_break   | "\u{2011}"
  en_dash    | "\u{2013}"
  small      | "\u{fe63}"
  full_width | "\u{ff0d}"
}

// Just what would be cut with plain spaces and hyphens is cut.
fn expect_cut_as_if_plain(name: Str, template: Str, spacing: Str, hyphen: Hyphen) {
  plain = template.replace("_", " ").replace("~", "-")
  odd = template.replace("_", spacing).replace("~", hyphen.text)
  for is_own in [true, false] {
    kept = [odd, plain].map(text => if is_own {
      by_writer(name, text)
    } else {
      by_classmate_of(name, text)
    })

    expect as_typed(kept[0], hyphen) == as_typed(kept[1], hyphen)
  }
}

fn as_typed(text: Str, hyphen: Hyphen) -> Text {
  unicode.words(text.replace("\u{200b}", "")).join(" ").replace(hyphen.text, "-")
}

test "any spacing counts as a plain space, and any hyphen as a plain one" (
  first: Space,
  others: [Space],
  hyphen: Hyphen,
) {
  spacing = first.text + others[..min(others.size, 3)].map(space => space.text).join("")
  for (name, template) in spaced_texts { expect_cut_as_if_plain(name, template, spacing, hyphen) }
  if spacing.has('\n') { return }
  for template in spaced_headings {
    expect_cut_as_if_plain("Ekaterina", template, spacing, hyphen)
  }
}

test "a line break between two people's names is kept" {
  essay = Anonymous.of("Dear Pablo\n\nAna is well.", Names.of("Ana Ruiz"), Names.of("Pablo Diaz"))
  expect essay.text == "Dear █\n\n█ is well."
}

test "a comment loses an address whole, as an essay does, and keeps what only has an @" (
  first: Stretch,
  others: [Stretch],
  host: Stretch,
  is_in_chinese: Bool,
) {
  mailbox = first.text + others.map(stretch => stretch.text).join("")
  (before, after) = if is_in_chinese { ("请写给", "谢谢") } else { ("Écris à ", ". À bientôt") }
  comment = "{before}{mailbox}@{host.text}.example{after}"
  expect Anonymous.of_comment(comment, Names()).text == before + "█" + after

  for kept in [
    "{before}@{mailbox}{after}",
    "{mailbox} @ 3.30",
    "{mailbox}@3.30pm",
    "So...@Ines...ok",
  ] {
    expect Anonymous.of_comment(kept, Names()).text == kept
  }
}
