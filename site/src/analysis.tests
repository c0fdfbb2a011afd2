import ./reading/spelling
import ./samples/samples

fn wordings(finding: Finding) -> List<Text> {
  finding.pieces.map(piece => spelling.sentence(samples.first, piece.words))
}

test "one sentence of the sample hides five obligations" {
  finding =
    analyze(samples.first, Map()).first_where(it => it.clause == "2.1") else panic("it has a 2.1")
  start = "When a task misses its deadline, the scheduler shall"
  expect finding.section == "Scheduling"
  expect wordings(finding) == [
    "{start} suspend the task.",
    "{start} record the task name in the fault log.",
    "{start} record the deadline in the fault log.",
    "{start} record the overrun in the fault log.",
    "{start} notify the health monitor promptly.",
  ]
}

test "each stage's work on the sample is counted" {
  findings = analyze(samples.first, Map())
  expect Stage.all.map(stage => findings.sum(it => it.count(stage))) == [11, 2, 4, 3]
  expect findings.sum(it => it.pieces.size) == 18
}

expect analyze("", Map()).is_empty()
expect analyze("#\n\n# #\n-\n", Map()).all(it => it.pieces.is_empty())
