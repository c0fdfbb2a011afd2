// Whole sessions in which an edition is taken back.
import csv
import test_tabs { BrowserTab, becomes_true, css, open_tab }
import ./helpers { attach, contexts, drop, edit_text, issued, listed, pasted, revise, use_menu }

with test_tabs

const lamp = "The lamp shall glow."

fn fan(ms: Int) -> Text { "The fan shall start within {ms} ms." }

fn take_back(tab: BrowserTab, number: Int) {
  tab.click("Take back edition {number}")
  tab.click("Take back")
}

fn spreadsheet(tab: BrowserTab) -> Text {
  tab.click("Checklist")
  tab.click("Export")
  tab.click("Download a spreadsheet")
  (tab.downloads().last() else panic("nothing was downloaded")).body.utf8_lossy()
}

// Each row's identifier, wording, result and note.
fn results(tab: BrowserTab) -> List<Text> {
  csv.rows(spreadsheet(tab), ',')[1..].map(row => "{row[0]} {row[1]} {row[6]} {row[7]}".trim())
}

test "a mistaken edition is taken back, corrected, tested and taken back again" {
  set_time_limit(240s)
  tab = issued("{fan(5)} {lamp}")
  for n in 1..=2 { tab.click("Pass REQ-00{n}") }
  revise(tab, "{fan(8)} {lamp}")
  tab.click("Issue edition 2")
  tab.click("Take back edition 2")
  tab.click("Cancel")
  expect tab.is_visible("Edition 2, issued")
  expect results(tab) == ["REQ-001 {fan(8)} To retest", "REQ-002 {lamp} Passed"]
  take_back(tab, 2)
  use_menu(tab, "Download a backup")
  other = open_tab("/", browser: "colleague")
  drop(other, "backup.json", tab.downloads()[1].body)
  for n, it in [tab, tab, other] {
    if n == 1 { it.reload() }
    expect it.is_visible("Edition 2, draft") and not it.has_text(css("main"), "Take back")
    it.click("Breakdown")
    expect listed(it) == ["REQ-001 {fan(8)}", "REQ-002 {lamp}"]
    expect results(it) == ["REQ-001 {fan(5)} Passed", "REQ-002 {lamp} Passed"]
    expect it.texts(css("td .wording")) == [fan(5), lamp]
    expect it.texts(css(".progress b")) == ["2", "0", "0", "0"]
  }

  edit_text(tab, "{fan(6)} {lamp}")
  tab.click("Issue edition 2")
  expect tab.is_visible("Edition 2, issued")
  tab.click("Changes")
  expect tab.texts(css(".compared option")) == ["From edition 1 to 2"]
  expect tab.texts(css(".fate-reworded :is(.id, del, ins)")) == ["REQ-001", "5", "6"]
  expect results(tab) == ["REQ-001 {fan(6)} To retest", "REQ-002 {lamp} Passed"]

  tab.click("Fail REQ-001")
  tab.type("Note on REQ-001", "took 7 ms")
  take_back(tab, 2)
  expect results(tab) == ["REQ-001 {fan(5)} To retest took 7 ms", "REQ-002 {lamp} Passed"]
  expect tab.value("Note on REQ-001") == "took 7 ms"
  tab.click("Issue edition 2")
  expect results(tab) == ["REQ-001 {fan(6)} Failed took 7 ms", "REQ-002 {lamp} Passed"]
}

test "a first edition is taken back with its switch and its attachment" {
  set_time_limit(120s)
  scope = "These requirements apply only in maintenance mode."
  unit = "The unit shall accept the firmware and disable the watchdog."
  tab = pasted("3 Maintenance\n{scope}\n{unit}\nThe fan shall run.")
  tab.click(css("[role=switch]"))
  attach(tab, scope, "3 Maintenance")
  tab.click("Issue edition 1")
  tab.click("Pass REQ-002")
  before = spreadsheet(tab)
  take_back(tab, 1)
  expect tab.is_visible("No checklist yet") and not tab.is_visible("Discard draft")
  tab.click("Breakdown")
  expect not tab.is_checked(css("[role=switch]"))
  expect listed(tab) == ["REQ-001 {unit}", "REQ-002 The fan shall run."]
  expect contexts(tab) == [scope, scope]
  tab.click("Issue edition 1")
  expect spreadsheet(tab) == before and tab.downloads().size == 2
}

test "once the draft is discarded, the edition before is whole and can be taken back" {
  set_time_limit(120s)
  tab = issued("The fan shall run. {lamp}")
  for n in 1..=2 { tab.click("Pass REQ-00{n}") }
  revise(tab, "The fan shall run.")
  tab.click("Issue edition 2")
  tab.click("Retire and issue")
  take_back(tab, 2)
  tab.click("Discard draft")
  tab.click("Discard")
  expect tab.is_visible("Edition 1, issued") and tab.is_visible("Take back edition 1")
  expect results(tab) == ["REQ-001 The fan shall run. Passed", "REQ-002 {lamp} Passed"]
}

test "an overruled match is taken back with its edition" {
  set_time_limit(120s)
  tab = issued("The fan shall run. {lamp}")
  revise(tab, "The fan shall run. The indicator shall be lit.")
  tab.click("REQ-003 is a rewording of")
  tab.click("REQ-002 {lamp}")
  tab.click("Issue edition 2")
  take_back(tab, 2)
  tab.click("Changes")
  expect tab.texts(css(".tally")) == ["1 reworded · 1 unchanged"]
  expect tab.texts(css(".fate-reworded .id")) == ["REQ-002"]
  tab.click("Issue edition 2")
  expect results(tab)[1] == "REQ-002 The indicator shall be lit. Untested"
}

test "a requirement that replaces a mistaken one doesn't get its identifier or its note" {
  set_time_limit(120s)
  tab = issued(lamp)
  tab.type("Note on REQ-001", "too dim")
  take_back(tab, 1)
  edit_text(tab, "The door shall lock.")
  tab.click("Issue edition 1")
  tab.click("Retire and issue")
  expect results(tab) == ["REQ-002 The door shall lock. Untested"]
}

fn changes(tab: BrowserTab) -> List<Text> {
  tab.click("Changes")
  tab.texts(css(".change :is(.id, .badge, del, ins)"))
}

// Its first edition has been taken back, and the fan's sentence replaced.
fn corrected(sentence: Str) -> BrowserTab {
  tab = issued("{fan(8)} {lamp}")
  tab.click("Fail REQ-001")
  tab.type("Note on REQ-001", "took 9 ms")
  take_back(tab, 1)
  edit_text(tab, "{sentence} {lamp}")
  tab.reload()
  tab
}

test "a first edition's correction is shown as a rewording, and keeps its identifier and note" {
  set_time_limit(120s)
  tab = corrected(fan(6))
  expect changes(tab) == ["REQ-001", "Reworded", "8", "6"]
  expect tab.texts(css(".tally")) == ["1 reworded · 1 unchanged"]
  tab.click("Issue edition 1")
  expect tab.is_visible("Edition 1, issued")
  expect results(tab) == ["REQ-001 {fan(6)} To retest took 9 ms", "REQ-002 {lamp} Untested"]
  tab.click("Changes")
  expect tab.is_visible("Nothing to compare yet")
}

test "a correction that's overruled, or is unlike what it replaces, gets a new identifier" {
  set_time_limit(120s)
  sentence = each(fan(6), "Every frame shall have a CRC.")
  tab = corrected(sentence)
  tab.click("Changes")
  if sentence == fan(6) { tab.click("Not the same requirement as REQ-001") }
  expect changes(tab) == ["REQ-003", "New", "REQ-001", "Retired"]
  expect tab.is_visible("REQ-003 is a rewording of")
  tab.click("Issue edition 1")
  tab.click("Retire and issue")
  expect results(tab) == ["REQ-003 {sentence} Untested", "REQ-002 {lamp} Untested"]
}

test "what a later edition added is still new, unless the correction changes it" {
  set_time_limit(120s)
  tab = issued(lamp)
  revise(tab, "{lamp} {fan(8)} The door shall lock.")
  tab.click("Issue edition 2")
  take_back(tab, 2)
  expect changes(tab) == ["REQ-002", "New", "REQ-003", "New"]
  edit_text(tab, "{lamp} {fan(6)} The door shall lock.")
  expect changes(tab) == ["REQ-002", "Reworded", "8", "6", "REQ-003", "New"]
  expect tab.is_visible("It was new in the edition that was taken back.")
}

test "context that was forgotten is attached with no change of identifier" {
  set_time_limit(120s)
  scope = "These requirements apply only in maintenance mode."
  unit = "The unit shall accept the firmware and disable the watchdog."
  tab = issued("3 Maintenance\n{scope}\n{unit}\nThe fan shall run.")
  for n in 1..=3 { tab.click("Pass REQ-00{n}") }
  take_back(tab, 1)
  tab.click("Breakdown")
  attach(tab, scope, "3 Maintenance")
  tab.click("Issue edition 1")
  expect csv.rows(spreadsheet(tab), ',')[1..].map(row => "{row[0]} {row[6]} {row[10]}")
    == [1, 2, 3].map(n => "REQ-00{n} To retest {scope}")
}

test "an edition that another tab has issued meanwhile isn't taken back unseen" {
  set_time_limit(120s)
  tab = issued(fan(5))
  tab.click("Take back edition 1")
  other = open_tab("/")
  revise(other, fan(8))
  other.click("Issue edition 2")
  expect becomes_true(5s, () => tab.has_text(css("main"), "Edition 2, issued"))
  tab.click("Take back")
  expect tab.has_text(css(".toasts"), "Another tab changed this specification")
  expect tab.texts(css(".edition")) == ["Edition 2, issued"]
}

test "two tabs that agree to take an edition back only take back one" {
  set_time_limit(120s)
  tab = issued(fan(5))
  revise(tab, fan(8))
  tab.click("Issue edition 2")
  tabs = [tab, open_tab("/")]
  for it in tabs { it.click("Take back edition 2") }
  for it in tabs { it.click("Take back") }
  tab.reload()
  expect tab.is_visible("Edition 2, draft") and listed(tab) == ["REQ-001 {fan(8)}"]
}

// This was saved before editions could be taken back, with a match that had been overruled.
const before_taking_back: Str = embed "tracking/golden/before_taking_back.json"

test "an edition of an older backup is taken back with its overruled match" {
  set_time_limit(120s)
  tab = open_tab("/")
  drop(tab, "backup.json", before_taking_back)
  take_back(tab, 2)
  edit_text(tab, "The door shall lock. It shall burn.")
  tab.click("Issue edition 2")
  expect results(tab)
    == ["REQ-002 The door shall lock. Untested", "REQ-001 It shall burn. Untested seen"]
}

test "the page says so if a damaged backup's edition can't be taken back" {
  tab = open_tab("/")
  item = `{"id":0,"requirement":{"wording":"It shall hum.","own_words":"hum"}},`
  glow = `{"id":0,"requirement":{"wording":"It shall glow."`
  drop(tab, "backup.json", before_taking_back.replace(glow, item + glow))
  take_back(tab, 2)
  expect tab.has_text(css(".toasts"), "Edition 2 can’t be taken back")
  expect tab.is_visible("Edition 2, issued")
}
