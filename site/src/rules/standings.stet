// The results as a list, for the table of grades and for a spreadsheet.
import csv
import fields
import ./pairs { Pick }
import ./report { Report }
import ./round { Round }

pub data Standing {
  essay: Size,
  code_name: Text,
  wins: Int,
  losses: Int,
  strength: F64? = none,
  grade: Text = "",
  range: Text = "",
}

pub Standing is fields.Fields

// The essays that are in play, with the strongest first and those that have no grade last.
pub fn standings(round: Round, report: Report) -> List<Standing> {
  var list = List<Standing>()
  for place, essay in round.essays {
    if not essay.is_set_aside { list.push(standing_of(place, round, report)) }
  }

  list.sort_with((a, b) => (a.strength else F64.min_value()) > (b.strength else F64.min_value()))
  list
}

fn standing_of(essay: Size, round: Round, report: Report) -> Standing {
  (wins, losses) = (report.evidence.wins(essay), report.evidence.losses(essay))
  ungraded = Standing { essay, code_name: round.code_name(essay), wins, losses }
  match report.verdicts[essay] {
    :unconnected => ungraded
    :example(grade) => Standing {
      ..ungraded,
      strength: F64(grade),
      grade: round.scale.label(grade),
    }
    :estimated(estimate) => Standing {
      ..ungraded,
      strength: estimate.belief.mean,
      grade: round.scale.label(estimate.grade),
      range: round.scale.range_label(estimate.low, estimate.high),
    }
  }
}

pub fn spreadsheet(round: Round, report: Report) -> Text {
  var writer = csv.Writer.for_people(',')
  writer.write_row(["Code name", "Grade", "Likely range", "Wins", "Losses", "Notes"])
  for row in standings(round, report) {
    notes = notes_on(row.essay, report).join(". ")
    writer.write_row([row.code_name, row.grade, row.range, "{row.wins}", "{row.losses}", notes])
  }

  writer.take_text()
}

fn notes_on(essay: Size, report: Report) -> List<Text> {
  var notes: List<Text> = match report.verdicts[essay] {
    :unconnected => ["Not connected to a graded example"]
    :example(_) => ["Graded example"]
    :estimated(estimate) if estimate.is_uncertain() => [
      "Uncertain: {estimate.doubts.map(doubt => doubt.label.lower_ascii()).join(", ")}",
    ]
    :estimated(_) => []
  }

  if report.is_divisive(essay) { notes.push("Divides tutors") }
  notes
}

// How an essay fared against one rival, by the names of the tutors who picked each.
pub data Meeting { rival: Text, for_essay: Text, for_rival: Text }
pub Meeting is fields.Fields

// The strongest rival comes first.
pub fn meetings(essay: Size, round: Round, report: Report) -> List<Meeting> {
  picks = report.evidence.picks.filter(pick => pick.has(essay))
  standings(round, report).filter_map(rival => {
    between = picks.filter(pick => pick.rival_of(essay) == rival.essay)
    if between.is_empty() { return none }
    Meeting {
      rival: rival.code_name,
      for_essay: round.tutor_names(backers(essay, between)),
      for_rival: round.tutor_names(backers(rival.essay, between)),
    }
  })
}

fn backers(essay: Size, picks: [Pick]) -> List<Size> {
  picks.filter(pick => pick.winner == essay).map(pick => pick.tutor)
}
