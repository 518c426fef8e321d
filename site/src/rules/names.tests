import unicode
import ./anonymous
import ./round { Round }

// Each essay is given as (student, text), and they're added in that order.
fn class_of(essays: [(Str, Str)]) -> Round {
  var round = Round(:cefr, 0)
  for (student, text) in essays { _ = round.add_essay(text, student) }
  round
}

fn texts(round: Round) -> List<Text> { round.essays.map(essay => essay.body.text) }

// Ana Ruiz's essay, which has to read the same whether her classmates' come before it or after it.
fn beside(classmates: [Str], text: Str) -> Text {
  var first = class_of([("Ana Ruiz", text)]), last = class_of([])
  for at, classmate in classmates {
    _ = first.add_essay("Essay {"x".repeat(at + 1)}", classmate)
    _ = last.add_essay("Essay {"x".repeat(at + 1)}", classmate)
  }

  place = last.add_essay(text, "Ana Ruiz")
  expect first.essays[0].body == last.essays[place].body
  last.essays[place].body.text
}

test "a name doesn't take an everyday word from its own student" {
  expect texts(class_of([("Tom Green", "The city needs green spaces. Yours, Tom Green")]))
    == ["The city needs green spaces. Yours, █"]
  expect texts(class_of([("A. T. Kumar", "I am good at maths.")])) == ["I am good at maths."]
}

test "a name doesn't take an everyday word that opens a classmate's sentence" {
  expect beside(["Tom Green"], "Green buses are best. Thanks to Mr Green.")
    == "Green buses are best. Thanks to Mr █."
}

test "a name doesn't take a run of everyday words from a classmate" {
  expect beside(
    ["Kim So-young", "Li Ke"],
    "Cars are cheap, so young people like them. Ask So-young.",
  ) == "Cars are cheap, so young people like them. Ask █."
}

// These were chosen without looking at the list of everyday words.
const common_words: List<Text> = """
  long best day king rich young white brown song won hill price park said were went people little
  money summer field wood rose love winter page bill black strong moon sang ran fields cars van de
  """.words()
  .list()
  .map(word => Text(word))

// The * stands for the word in lower case, and the ^ for it with a capital.
table Place      | text: Str            | stays_for_writer: Bool | stays_for_classmate: Bool {
  lower_case     | "It is * now."       | true                   | true
  lower_first    | "* now."             | true                   | true
  first          | "^ now."             | false                  | true
  after_stop     | "So do I. ^ now."    | false                  | true
  after_question | "Is it? “^ now.”"    | false                  | true
  on_new_line    | "Yes\n^ now."        | false                  | true
  after_signing  | "By Zofia. ^ now."   | false                  | true
  after_comma    | "Dear Zofia, * now." | true                   | true
  mid_sentence   | "Ask ^ now."         | false                  | false
  after_title    | "Ask Mrs. ^ now."    | false                  | false
  after_initial  | "Ask J. ^ now."      | false                  | false
}

test "an everyday word of a name stays just where it reads as that word" {
  place = Place.all[each(0..Place.all.size)]
  for word in common_words {
    capital = word[..1].upper_ascii() + word[1..]
    text = place.text.replace("*", word).replace("^", capital)
    kept = text.replace("Zofia", "█")
    cut = place.text.replace("^", "█").replace("Zofia", "█")
    expect texts(class_of([("Zofia {capital}", text)]))
      == [if place.stays_for_writer { kept } else { cut }]
    expect beside(["Zofia {capital}"], text) == if place.stays_for_classmate { kept } else { cut }
  }
}

test "a run of everyday words stays in a classmate's essay, unless one of them wouldn't" {
  name = each("So-young", "So Young")
  for run in ["It is so young.", "So young!", "So-young!", "Is it so? Young ones go."] {
    expect beside(["Kim {name}"], run) == run
  }

  for run in ["So Young", "so Young", "So-young", "kim so-young"] {
    expect beside(["Kim {name}"], "Ask {run}.") == "Ask █."
  }

  expect texts(class_of([("Kim {name}", "I am so young.")])) == ["I am █."]
}

test "an initial in a name doesn't take a classmate's words, but initials are still cut" {
  text = "A young man is here, so I think it’s a car. I’m sure."
  expect beside(["Kim A-young", "Han So-i", "S. A. Costa", "I. M. Pei"], text) == text
  expect beside(["A. T. Kumar"], "A. T. is here. Ask A. T. Kumar.") == "█. █. is here. Ask █. █. █."
}

test "a word doesn't come to open a sentence because a name was cut before it" {
  class =
    class_of([("Ana", "Tom Green is here. Tom Green won."), ("Tom Baker", "A"), ("Green", "B")])
  expect texts(class)[0] == "█ █ is here. █ █ won."
}

test "a name in lower case is cut from a classmate's essay, and from its own student's" {
  expect beside(["Katarzyna Nowak"], "my friend katarzyna has a car.") == "my friend █ has a car."
  expect texts(class_of([("Lee Jun", "hello, my name is lee and i like cars.")]))
    == ["hello, my name is █ and i like cars."]
}

table Person | spelling: Str {
  katarzyna  | "Katarzyna"
  lee        | "Lee"
  son        | "Sơn"
  katya      | "Катя"
}

type Case = lower | capital | upper
type Event = paste(writer: Person, named: Person, Case) | report(Person, Case)

fn in_case(name: Str, case: Case) -> Text {
  match case {
    :lower => unicode.lower(name)
    :capital => name
    :upper => unicode.upper(name)
  }
}

test "no essay shows a name that's been typed or reported, in any case or order" (events: [Event]) {
  var round = class_of([]), known = Set<Person>(), pasted = List<(Person, Text)>()
  for at, event in events {
    match event {
      :paste(writer, named, case) => {
        name = in_case(named.spelling, case)
        _ = round.add_essay("{name} is {"x".repeat(at + 1)}, says {name}.", writer.spelling)
        pasted.push((named, name))
        _ = known.add(writer)
      }
      :report(person, case) => {
        round.report_name(in_case(person.spelling, case))
        _ = known.add(person)
      }
    }

    for place, (named, name) in pasted {
      expect texts(round)[place].contains(name) == not known.has(named)
    }
  }
}

test "a name that's split in two is cut whatever its case" {
  written = each("xiao ming", "Xiao ming", "xiao-ming", "XIAO MING")
  expect beside(["Xiaoming Wang"], "I met {written} there.") == "I met █ there."
}

test "a name that's split in two is cut though the gap isn't a plain space or hyphen" {
  gap = each("\u{a0}", "  ", "\t", "\n", "\u{2011}")
  expect texts(class_of([("Xiaoming Wang", "My name is Xiao{gap}Ming.")])) == ["My name is █."]
  expect beside(["Xiaoming Wang"], "Ask Xiao{gap}Ming.") == "Ask █."
}

test "a sentence's end isn't a gap in a name" {
  text = "I like Xiao. Ming is a dynasty."
  expect texts(class_of([("Xiaoming Wang", text)])) == [text]
  expect beside(["Xiaoming Wang"], text) == text
}

test "ordinary writing isn't taken for a name that's split in two" {
  text = "I am in town, as a rule, by a dam."
  expect beside(["Amin Asa", "Adam"], text) == text
}

test "a reported everyday word is cut where it has a capital, or anywhere if it's typed without" {
  (is_typed_with_capital, is_full_name) = (each(true, false), each(true, false))
  for word in common_words {
    capital = word[..1].upper_ascii() + word[1..]
    typed = if is_typed_with_capital { capital } else { word }
    reported = if is_full_name { "Zofia {typed}" } else { typed }
    var round =
      class_of([("Ana", "It is {word}."), ("Ana", "{capital} is."), ("Ana", "Ask {capital} now.")])
    expect anonymous.count_naming(round.bodies(), reported)
      == if is_typed_with_capital { 2 } else { 3 }
    round.report_name(reported)
    _ = round.add_essay("{capital} is {word}, says {capital}.", "Ana")
    expect texts(round) == [
      if is_typed_with_capital { "It is {word}." } else { "It is █." },
      "█ is.",
      "Ask █ now.",
      "{capital} is {word}, says █.",
    ]
  }
}

test "a reported run of everyday words follows the capitals that it's typed with" {
  (typed, kept) = each(("So Young", "█ is so young."), ("so young", "█ is █."))
  var round = class_of([("Ana", "So Young is so young.")])
  round.report_name(typed)
  expect texts(round) == [kept]
}

test "a Chinese name doesn't take its characters from a classmate's words" {
  expect beside(["王小明"], "明天我和小明去小学。") == "明天我和█去小学。"
}

table Character | text: Str {
  wang          | "王"
  xiao          | "小"
  ming          | "明"
  other         | "天"
  stop          | "。"
}

test "a lone character of a name goes only from its student's essay, or if it's reported alone" (
  written: [Character],
) {
  is_in_run = List.filled_by(written.size, at => {
    nearby = written[max(at - 1, 0)..min(at + 2, written.size)].map(it => it.text).join("")
    nearby.contains("王小") or nearby.contains("小明")
  })

  text = with_bars(written, _ => false)
  expect beside(["王小明"], text) == with_bars(written, at => is_in_run[at])
  expect texts(class_of([("王小明", text)]))
    == [with_bars(written, at => written[at] is :wang | :xiao | :ming)]

  var whole = class_of([("Ana", text)]), alone = class_of([("Ana", text)])
  whole.report_name("王小明")
  alone.report_name(" 明 ")
  _ = alone.add_essay("明天", "Ana")
  expect texts(whole) == [with_bars(written, at => is_in_run[at])]
  expect texts(alone) == [with_bars(written, at => written[at] == :ming), "明天"]
}

fn with_bars(written: [Character], is_cut: fn(Size) -> Bool) -> Text {
  var text = "我"
  for at, character in written {
    if not is_cut(at) { text.add(character.text) } else if not text.ends_with("█") { text.add("█") }
  }

  text
}
