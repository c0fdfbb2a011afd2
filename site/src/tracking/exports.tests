import ./helpers { attach, drafted, mark }

test "each export has the context, joined by bars, where there is any" {
  var kept = drafted("1 In *safe* mode\nIt is idle. It shall halt promptly.\n2 Fan\nIt shall run.")
  for context in [1, 0] { attach(edit kept, context, 0) }
  kept.issue()
  mark(edit kept, 0, :failed)
  edition = kept.issued[0]
  expect csv.rows(spreadsheet(edition, kept.log), ',').map(row => row[10..].join("/"))
    == ["Context", "In *safe* mode | It is idle.", ""]
  expect markdown(edition, kept.log).lines() == [
    `- [ ] **REQ-001** It shall halt promptly. (Context: In \*safe\* mode | It is idle.) (Failed)`,
    "- [ ] **REQ-002** It shall run.",
  ]
  expect questions(edition).lines()[0]
    == "REQ-001 (your 1): It shall halt promptly. (Context: In *safe* mode | It is idle.)"
}
