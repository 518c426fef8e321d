import json
import ../rules/report { Report }

test "the sample has an essay that never lost, one that never won, a divisive one and a late one" {
  report = Report.of(class())
  expect report.verdicts[2].estimate()?.doubts.has(:won_all) == true
  expect report.verdicts[8].estimate()?.doubts.has(:lost_all) == true
  expect report.divisions.map(division => Int(division.essay)) == [3]
  expect report.verdicts[13] == :unconnected
  expect not report.looks_like_guesses
}

test "none of its students' names is kept" {
  saved = json.encode(class())
  for script in scripts.all {
    for name in script.student.words() { expect not saved.contains(name) }
  }
}
