import csv
import test_tabs
import ../helpers { issued }

with test_tabs

const text = "2 Fan\n2.1 If hot, it should log the *heat* promptly and halt."

test "the spreadsheet has each requirement's result and source" {
  tab = issued(text)
  tab.click("Fail REQ-002")
  tab.type("Note on REQ-002", "TC-7")
  tab.click("Export")
  tab.click("Download a spreadsheet")
  file = tab.downloads()[0]
  expect file.name == "2 Fan, edition 1.csv"
  expect csv.rows(file.body.utf8_lossy(), ',').map(row => row.join("|")) == [
    "Identifier|Requirement|Clause|Section|Force|Vague timing|Result|Note|Source line|Source words|Context",
    "REQ-001|If hot, it should log the *heat* promptly.|'2.1|Fan|Recommended|promptly|Untested||2|If hot, it should log the *heat* promptly|",
    "REQ-002|If hot, it should halt.|'2.1|Fan|Recommended||Failed|TC-7|2|If hot, it should […] halt|",
  ]
}

test "the Markdown ticks what passed, and the questions quote what's vague" {
  tab = issued(text)
  tab.click("Pass REQ-001")
  tab.click("Fail REQ-002")
  tab.click("Export")
  tab.click("Copy as Markdown")
  expect (tab.copied() else "").lines() == [
    `- [x] **REQ-001** If hot, it should log the \*heat\* promptly.`,
    "- [ ] **REQ-002** If hot, it should halt. (Failed)",
  ]
  tab.click("Export")
  tab.click("Copy questions for the customer")
  expect (tab.copied() else "").lines() == [
    "REQ-001 (your 2.1): If hot, it should log the *heat* promptly.",
    "  “promptly”: How soon, and measured from which event?",
  ]
}
