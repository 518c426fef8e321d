// The findings as a list, for the table of grades and for a spreadsheet.
import csv
import fields
import ./findings { Findings, is_one_sided }
import ./links
import ./pairs { Pick }
import ./round { Round }

pub data Standing {
  essay: Size,
  code_name: Text,
  wins: Int,
  losses: Int,
  strength: F64? = none,
  grade: Text = "",
  range: Text = "",
  doubt: Text? = none,  // If the grade is uncertain, this is the main reason.
  comment: Text,
}

pub Standing is fields.Fields

// What a row has to say about its essay, given what the tutors did.
spec fn is_fair(row: Standing, round: Round) -> Bool {
  essay = round.essays.get(row.essay) else return false
  match essay.known_grade {
    some(known) => row.grade == round.scale.label(known) and row.doubt is none
    none if links.is_connected_in(round, row.essay) => (any grade in 0..=round.scale.top {
      row.grade == round.scale.label(grade)
    })
      and row.strength is some(strength)
      and strength.is_finite()
      and (not is_one_sided(round, row.essay) or row.doubt is not none)
    none => row.grade == "" and row.range == "" and row.strength is none
  }
}

// If the picks look like guesses, a practice essay has either no grade or an uncertain one.
spec fn heeds_guessing(row: Standing, round: Round, findings: Findings) -> Bool {
  essay = round.essays.get(row.essay) else return false
  not findings.looks_like_guesses or essay.is_example() or row.grade == "" or row.doubt is not none
}

// The essays that are in play, with the strongest first and those that have no grade last.
pub fn standings(round: Round, findings: Findings) -> List<Standing> {
  claim every place, essay in round.essays {
    result.count(row => row.essay == place) == if essay.is_set_aside { 0 } else { 1 }
  }

  claim every row in result {
    row.code_name == round.code_name(row.essay)
      and round.essays.get(row.essay) is some(own)
      and row.comment == (own.comment?.text else "")
      and row.wins == findings.evidence.picks.count(pick => pick.winner == row.essay)
      and row.losses == findings.evidence.picks.count(pick => pick.loser == row.essay)
  }

  claim if findings.is_about(round) {
    every row in result { is_fair(row, round) and heeds_guessing(row, round, findings) }
  }

  var list = List<Standing>()
  for place, essay in round.essays {
    invariant every at, listed in round.essays {
      list.count(row => row.essay == at) == if at >= place or listed.is_set_aside { 0 } else { 1 }
    }

    if not essay.is_set_aside { list.push(standing_of(place, round, findings)) }
  }

  list.sort_with((a, b) => (a.strength else F64.min_value()) > (b.strength else F64.min_value()))
  list
}

fn standing_of(essay: Size, round: Round, findings: Findings) -> Standing {
  claim result.essay == essay and result.code_name == round.code_name(essay)
  claim round.essays.get(essay) is some(own) and result.comment == (own.comment?.text else "")
  claim if findings.is_about(round) and round.essays.get(essay)?.is_set_aside == false {
    is_fair(result, round) and heeds_guessing(result, round, findings)
  }

  claim result.wins == findings.evidence.picks.count(pick => pick.winner == essay)
  claim result.losses == findings.evidence.picks.count(pick => pick.loser == essay)

  (wins, losses) = (findings.evidence.wins(essay), findings.evidence.losses(essay))
  comment = round.essays[essay].comment_text()
  ungraded = Standing { essay, code_name: round.code_name(essay), wins, losses, comment }
  match findings.verdicts[essay] {
    :unconnected => ungraded
    :example(grade) => Standing {
      ..ungraded,
      strength: F64(grade),
      grade: round.scale.label(grade),
    }
    :estimated(estimate) => Standing {
      ..ungraded,
      strength: estimate.belief.mean,
      grade: round.scale.label(estimate.grade),
      range: round.scale.range_label(estimate.low, estimate.high),
      doubt: estimate.doubts.first().map(doubt => doubt.label.lower_ascii()),
    }
  }
}

pub fn spreadsheet(round: Round, findings: Findings) -> Text {
  var writer = csv.Writer.for_people(',', List.filled(6, csv.ColumnFormat.general) + [:words])
  writer.write_row(["Code name", "Grade", "Likely range", "Wins", "Losses", "Notes", "Comment"])
  for row in standings(round, findings) {
    notes = notes_on(row.essay, findings).join(". ")
    writer.write_row([
      row.code_name,
      row.grade,
      row.range,
      "{row.wins}",
      "{row.losses}",
      notes,
      row.comment,
    ])
  }

  // Excel garbles anything but ASCII, unless the file begins with a byte-order mark.
  text = writer.take_text()
  if text.bytes.all(byte => byte < 128) { text } else { "\u{feff}{text}" }
}

fn notes_on(essay: Size, findings: Findings) -> List<Text> {
  claim if findings.verdicts[essay] is :estimated(estimate) and estimate.doubts.size > 0 {
    result.size > 0 and result[0].starts_with("Uncertain: ")
  }

  var notes: List<Text> = match findings.verdicts[essay] {
    :unconnected => ["Not connected to a graded example"]
    :example(_) => ["Graded example"]
    :estimated(estimate) if estimate.is_uncertain() => [
      "Uncertain: {estimate.doubts.map(doubt => doubt.label.lower_ascii()).join(", ")}",
    ]
    :estimated(_) => []
  }

  if findings.is_divisive(essay) { notes.push("Divides tutors") }
  notes
}

// How an essay fared against one rival, by the names of the tutors who picked each.
pub data Meeting { rival: Text, for_essay: Text, for_rival: Text }
pub Meeting is fields.Fields

// The strongest rival comes first.
pub fn meetings(essay: Size, round: Round, findings: Findings) -> List<Meeting> {
  picks = findings.evidence.picks.filter(pick => pick.has(essay))
  standings(round, findings).filter_map(rival => {
    between = picks.filter(pick => pick.rival_of(essay) == rival.essay)
    if between.is_empty() { return none }
    Meeting {
      rival: rival.code_name,
      for_essay: round.tutor_names(backers(essay, between)),
      for_rival: round.tutor_names(backers(rival.essay, between)),
    }
  })
}

fn backers(essay: Size, picks: [Pick]) -> List<Size> {
  picks.filter(pick => pick.winner == essay).map(pick => pick.tutor)
}
