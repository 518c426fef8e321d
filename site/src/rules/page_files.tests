import ./findings { Findings }
import ./helpers { deal_to, ines, marked, marked_in_order, transport_class }
import ./names
import ./standings

fn a_pack() -> Pack {
  var round = transport_class()
  deal_to(edit round, ines, 4)
}

fn a_reply() -> Reply {
  Reply { ..marked_in_order(a_pack()), reports: [names.NameReport.of("katya")] }
}

test "each kind of file reads back as what it is" {
  expect read(json.encode(transport_class())) == :round(transport_class())
  expect read(of_pack(a_pack())) == :pack(a_pack())
  expect read(json.pretty(of_reply(a_reply()))) == :reply(a_reply())
}

test "a file that's cut short, or has a character changed, is never read as something else" {
  text = each(of_pack(a_pack()), of_reply(a_reply()))
  for at in 0..text.size {
    expect read(text[..at]) is none
    for other in ["0", "7", "x", " ", ""] {
      found = read(text[..at] + other + text[at + 1..])
      expect found is none or found == read(text)
    }
  }
}

test "answers with a pick turned round are damaged" {
  text = of_reply(Reply { pack: 1, choices: [:left] })
  expect read(text.replace("left", "right")) is none
}

// The page wrote this before it had packs.
const earlier_round = `{"task":"","is_sample":false,"scale":"cefr","seed":7,"essays":[`
  + `{"body":{"text":"Cars are bad."},"fingerprint":3927930451,"known_grade":2,"is_set_aside":false},`
  + `{"body":{"text":"Buses are slow."},"fingerprint":3002902336,"is_set_aside":false}],`
  + `"tutors":[{"name":"Ines","has_left":false}],`
  + `"answers":[[{"tutor":0,"pair":{"first":0,"second":1}},"second"]],"students":{"fingerprints":`
  + `[69211847,288184921,334815195,1446889765,2515261819,2664680361,3064897313,3548031973]}}`

test "a round that was saved before there were packs opens with the same grades" {
  some(:round(round)) = read(earlier_round) else panic("it wasn't read as a round")
  expect standings.spreadsheet(round, Findings.of(round))
    .lines()[1]
    .starts_with("Indigo Gecko,A2+,A1+ to B2,1,0,")
}

// A pack may be out while the page is updated, so its check and its sides mustn't change.
test "files that are already out keep their meaning" {
  some(:round(saved)) = read(earlier_round) else panic("it wasn't read as a round")
  var round = saved
  round.add_tutor("Tom")
  pack = `{"sent":{"pack":{"id":0,"tutor":"Tom","task":"","essays":[{"text":"Cars are bad."},`
    + `{"text":"Buses are slow."}],"pairs":[[0,1]]}},"check":3572145991}`
  expect read(pack) == :pack(deal_to(edit round, 1, 1))

  file = `{"sent":{"answers":{"pack":0,"choices":["left"],"sightings":[{"name":{"fingerprints":`
    + `[1622628984]},"in_lower_case":{"fingerprints":[1622628984]},"is_one_word":true}]}},`
    + `"check":392312055}`
  some(:reply(reply)) = read(file) else panic("they weren't read as answers")
  _ = packs.bring_in(edit round, reply)
  expect round.essays[round.picks()[1].winner].body.text == "Cars are █."
}

// The page wrote this before it had comments. It's the transport class, marked in turns.
const before_comments = `{"task":"","is_sample":false,"scale":"cefr","seed":0,`
  + `"essays":[{"body":{"text":"Cars are bad."},"fingerprint":3927930451,"known_grade":2,`
  + `"is_set_aside":false},{"body":{"text":"Trains are good."},"fingerprint":992603725,`
  + `"known_grade":6,"is_set_aside":false},{"body":{"text":"Hi I am Katya."},`
  + `"fingerprint":4294693555,"is_set_aside":false},{"body":{"text":"Buses are slow."},`
  + `"fingerprint":3002902336,"is_set_aside":false},{"body":{"text":"Bikes are cheap."},`
  + `"fingerprint":1531219252,"is_set_aside":false}],"tutors":[{"name":"Ines","has_left":false},`
  + `{"name":"Tom","has_left":false}],"answers":[[{"tutor":0,"pair":{"first":0,"second":2}},`
  + `"first"],[{"tutor":0,"pair":{"first":0,"second":3}},"second"],[{"tutor":0,"pair":{"first":2,`
  + `"second":4}},"second"],[{"tutor":0,"pair":{"first":1,"second":3}},"first"],[{"tutor":0,`
  + `"pair":{"first":0,"second":4}},"second"],[{"tutor":0,"pair":{"first":3,"second":4}},`
  + `"second"],[{"tutor":0,"pair":{"first":1,"second":4}},"second"],[{"tutor":0,`
  + `"pair":{"first":2,"second":3}},"second"],[{"tutor":0,"pair":{"first":1,"second":2}},`
  + `"first"],[{"tutor":1,"pair":{"first":0,"second":2}},"first"],[{"tutor":1,"pair":{"first":1,`
  + `"second":4}},"second"],[{"tutor":1,"pair":{"first":0,"second":3}},"second"],[{"tutor":1,`
  + `"pair":{"first":1,"second":3}},"first"],[{"tutor":1,"pair":{"first":2,"second":3}},`
  + `"second"],[{"tutor":1,"pair":{"first":3,"second":4}},"second"],[{"tutor":1,`
  + `"pair":{"first":1,"second":2}},"first"],[{"tutor":1,"pair":{"first":0,"second":4}},`
  + `"second"],[{"tutor":1,"pair":{"first":2,"second":4}},"second"]],"packs":[],`
  + `"students":{"fingerprints":[69211847,288184921,321263171,334815195,338283141,1446889765,`
  + `1728170507,1760722631,1934449348,2323399816,2515261819,2664680361,3064897313,3089768613,`
  + `3099572836,3277455606,3548031973,3866124158,3885156099,4016301592]}}`

test "a round that was saved before there were comments opens with the same grades, and none" {
  some(:round(round)) = read(before_comments) else panic("it wasn't read as a round")
  expect round == marked(transport_class())
  expect standings.spreadsheet(round, Findings.of(round)).lines()[1..] == [
    `Olive Badger,B2+,B1+ to C1,8,0,"Uncertain: never lost, above the examples",`,
    "Slate Otter,B2,,4,2,Graded example,",
    "Ivory Finch,B1,A2+ to B1+,4,4,,",
    "Amber Heron,A2,,2,4,Graded example,",
    `Coral Lynx,A1+,A1 to A2+,0,8,"Uncertain: never won, below the examples",`,
  ]
}
