import json
import ../rules/findings { Findings }

test "the sample has an essay that never lost, one that never won, a divisive one and a late one" {
  findings = Findings.of(class())
  expect findings.verdicts[2].estimate()?.doubts.has(:won_all) == true
  expect findings.verdicts[8].estimate()?.doubts.has(:lost_all) == true
  expect findings.divisions.map(division => Int(division.essay)) == [3]
  expect findings.verdicts[13] == :unconnected
  expect not findings.looks_like_guesses
}

test "none of its students' names is kept" {
  saved = json.encode(class())
  for script in scripts.all {
    for name in script.student.words() { expect not saved.contains(name) }
  }
}
