import ./helpers { deal_to, ines, round_of, transport_class }
import ./page_files
import ./round { Round }

fn texts(round: Round) -> List<Text> { round.essays.map(essay => essay.body.text) }

test "a choice or a correction for a pair that has gone by is ignored" {
  var round = transport_class()
  var marking = Marking { pack: deal_to(edit round, ines, 4) }
  marking.choose(0, :left)
  marking.choose(0, :right)
  marking.choose(1, :right)
  marking.correct(0, :pass)
  marking.correct(1, :left)
  expect marking.choices == [:left, :left] and marking.on_show() == 2
}

test "a pack that's handed in has no essays, and nothing changes its answers" {
  var round = transport_class(), opened = Map<PackId, Marking>()
  pack = deal_to(edit round, ines, 4)
  open(edit opened, pack)
  edit marking = opened.get(pack.id) else panic("it's open")
  marking.choose(0, :left)
  marking.hand_in()
  marking.correct(0, :right)
  marking.choose(1, :right)
  marking.take_report(NameReport.of("Katya"))
  open(edit opened, pack)
  expect opened.values().map(it => it.reply()) == [Reply { pack: pack.id, choices: [:left] }]
  expect not json.encode(opened).contains(" are ")
}

test "a name that's reported in a pack is cut there at once, and from the round once it's in" {
  var round = transport_class()
  var marking = Marking { pack: deal_to(edit round, ines, 9) }
  _ = round.add_essay("Ask Katya about trams.", "Li Wei")
  marking.take_report(NameReport.of("Katya"))
  expect marking.pack.essays.any(essay => essay.text == "Hi I am █.")
  expect not json.encode(marking).lower_ascii().contains("katya")
  expect not page_files.of_reply(marking.reply()).lower_ascii().contains("katya")

  var reported_now = copy round
  reported_now.report_name("Katya")
  _ = packs.bring_in(edit round, marking.reply())
  expect round.essays == reported_now.essays
  _ = round.add_essay("my friend katya walks.", "Jon Berg")
  expect texts(round)[2] == "Hi I am █."
  expect texts(round)[5..] == ["Ask █ about trams.", "my friend █ walks."]
}

test "if a cut leaves two essays alike, the tutor meets only one of them against each rival" {
  var round = round_of([], ["Ines"])
  _ = round.add_essay("I walk. Pip", "Philippa")
  _ = round.add_essay("I cycle.", "Omar", known_grade: 5)
  _ = round.add_essay("I walk.", "Philippa")
  _ = round.add_essay("I drive.", "Mei")
  var marking = Marking { pack: deal_to(edit round, ines, 6) }, seen = Set<List<List<Char>>>()
  marking.take_report(NameReport.of("Pip"))
  while marking.on_show() is some(at) {
    (left, right) = marking.pack.pairs[at]
    expect seen.add([left, right].map(essay => wording(marking.pack.essays[essay])).sorted())
    marking.choose(at, :left)
  }

  expect packs.bring_in(edit round, marking.reply()).summary() == "Ines: 3 picks, 3 passes"
}

// The page saved this when its reports were called sightings.
const saved_earlier =
  `[[0,{"pack":{"id":0,"tutor":"Ines","task":"","essays":[{"text":"Hi I am █."},`
    + `{"text":"Cars are bad."},{"text":"Buses are slow."},{"text":"Trains are good."}],`
    + `"pairs":[[0,1],[2,3]]},"choices":["left"],"sightings":[{"name":{"fingerprints":[1409856041]},`
    + `"in_lower_case":{"fingerprints":[1409856041]},"is_one_word":true}],"is_handed_in":false}]]`

test "a pack that a browser saved partway through keeps its choices and its reports" {
  opened = json.decode<Map<PackId, Marking>>(saved_earlier)
  expect opened.values().map(it => (it.choices, it.reports))
    == [([:left], [NameReport.of("katya")])]
  expect json.encode(opened) == saved_earlier
}
