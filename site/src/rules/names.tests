import ./round { Round }

// Each essay is given as (student, text), and they're added in that order.
fn class_of(essays: [(Str, Str)]) -> Round {
  var round = Round(:cefr, 0)
  for (student, text) in essays { _ = round.add_essay(text, student) }
  round
}

fn texts(round: Round) -> List<Text> { round.essays.map(essay => essay.body.text) }

// Ana Ruiz's essay, which has to read the same whether her classmates' come before it or after it.
fn beside(classmates: [Str], text: Str) -> Text {
  var first = class_of([("Ana Ruiz", text)]), last = class_of([])
  for at, classmate in classmates {
    _ = first.add_essay("Essay {"x".repeat(at + 1)}", classmate)
    _ = last.add_essay("Essay {"x".repeat(at + 1)}", classmate)
  }

  place = last.add_essay(text, "Ana Ruiz")
  expect first.essays[0].body == last.essays[place].body
  last.essays[place].body.text
}

test "a name doesn't take an everyday word from its own student" {
  expect texts(class_of([("Tom Green", "The city needs green spaces. Yours, Tom Green")]))
    == ["The city needs green spaces. Yours, █"]
  expect texts(class_of([("A. T. Kumar", "I am good at maths.")])) == ["I am good at maths."]
}

test "a name doesn't take an everyday word that opens a classmate's sentence" {
  expect beside(["Tom Green"], "Green buses are best. Thanks to Mr Green.")
    == "Green buses are best. Thanks to Mr █."
}

test "a name doesn't take a run of everyday words from a classmate" {
  expect beside(
    ["Kim So-young", "Li Ke"],
    "Cars are cheap, so young people like them. Ask So-young.",
  ) == "Cars are cheap, so young people like them. Ask █."
}
