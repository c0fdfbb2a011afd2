import csv
import test_tabs
import ../helpers { exported, issued, revise, three_forces }

with test_tabs

const text = "2 Fan\n2.1 If hot, it should log the *heat* promptly and halt."

test "the spreadsheet has each requirement's result and source" {
  tab = issued(text)
  tab.click("Fail REQ-002")
  tab.type("Note on REQ-002", "TC-7")
  tab.click("Export")
  tab.click("Download a spreadsheet")
  file = tab.downloads()[0]
  expect file.name == "2 Fan, edition 1.csv"
  expect csv.rows(file.body.utf8_lossy(), ',').map(row => row.join("|")) == [
    "Identifier|Requirement|Clause|Section|Force|Vague timing|Result|Note|Source line|Source words|Context",
    "REQ-001|If hot, it should log the *heat* promptly.|'2.1|Fan|Recommended|promptly|Untested||2|If hot, it should log the *heat* promptly|",
    "REQ-002|If hot, it should halt.|'2.1|Fan|Recommended||Failed|TC-7|2|If hot, it should […] halt|",
  ]
}

test "the Markdown ticks what passed, and the questions quote what's vague" {
  tab = issued(text)
  tab.click("Pass REQ-001")
  tab.click("Fail REQ-002")
  expect exported(tab, "Copy as Markdown") == [
    `- [x] **REQ-001** If hot, it should log the \*heat\* promptly.`,
    "- [ ] **REQ-002** If hot, it should halt. (Failed)",
  ]
  expect exported(tab, "Copy questions for the customer") == [
    "REQ-001 (your 2.1): If hot, it should log the *heat* promptly.",
    "  “promptly”: How soon, and measured from which event?",
  ]
}

test "a revision that answers the last question leaves none, and a note is never a formula" {
  tab = issued(three_forces)
  tab.click("Pass REQ-001")
  tab.type("Note on REQ-002", "=1+1")
  revise(tab, three_forces.replace("promptly", "within 5 ms"))
  tab.click("Issue edition 2")
  tab.click("Export")
  expect tab.is_visible("Copy as Markdown")
  expect not tab.is_visible("Copy questions for the customer")
  tab.click("Download a spreadsheet")
  expect csv.rows(tab.downloads()[0].body.utf8_lossy(), ',')[2][7] == "'=1+1"
  expect exported(tab, "Copy as Markdown")[0]
    == "- [ ] **REQ-001** The fan shall start within 5 ms. (To retest)"
}
