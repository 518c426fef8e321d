import ./helpers { FewEssays, cars, round_of, transport_class, with_picks }

type Win { is_toms: Bool, winner: FewEssays, loser: FewEssays }

// Essays 0 and 1 are the examples.
fn reaches_an_example(essay: Size, wins: [Win], steps: Int) -> Bool {
  essay < 2
    or (steps > 0
      and wins.any(
        win => (win.winner == essay and reaches_an_example(win.loser, wins, steps - 1))
          or (win.loser == essay and reaches_an_example(win.winner, wins, steps - 1))
      ))
}

test "the spreadsheet keeps the rules about grades" (offered: [Win], set_aside: FewEssays?) {
  var round = round_of([4, 8, none, none, none, none], ["Ines", "Tom"])
  var seen = Set<(Bool, Size, Size)>(), counted = List<Win>()
  for win in offered {
    Win { is_toms, winner, loser } = win
    if winner == loser or not seen.add((is_toms, min(winner, loser), max(winner, loser))) {
      continue
    }

    round = with_picks(round, [(if is_toms { 1 } else { 0 }, winner, loser)])
    if set_aside != winner and set_aside != loser { counted.push(win) }
  }

  if set_aside is some(essay) { round.set_aside(essay, true) }
  lines = spreadsheet(round, Findings.of(round)).replace("\"", "").lines()
  for essay in 0..6 {
    found = lines.filter(line => line.starts_with(round.code_name(essay)))
    expect found.size == if set_aside == essay { 0 } else { 1 }
    line = found.first() else continue
    cells = line.split(',').list()
    wins = counted.count(win => win.winner == essay)
    losses = counted.count(win => win.loser == essay)
    has_grade = not cells[1].is_empty()
    expect has_grade == reaches_an_example(essay, counted, 4)
    expect cells[3] == "{wins}" and cells[4] == "{losses}"
    if has_grade and essay >= 2 and min(wins, losses) == 0 {
      expect cells[5].starts_with("Uncertain")
    }
  }
}

test "a spreadsheet shows a comment as text, in any language" {
  (comment, start, cell) = each(
    ("Good, but short.", "Code name", "Good, but short."),
    ("很好", "\u{feff}Code name", "很好"),
    ("=B2", "Code name", "'=B2"),
    ("3-4", "Code name", "'3-4"),
  )
  var round = transport_class()
  round.set_comment(cars, comment)
  sheet = spreadsheet(round, Findings.of(round))
  expect sheet.starts_with(start)
  expect csv.rows(sheet, ',')[2] == ["Amber Heron", "A2", "", "0", "0", "Graded example", cell]
}
