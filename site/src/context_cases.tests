// Whole sessions with context, from attaching it to the editions after.
import csv
import test_tabs { BrowserTab, css, open_tab, wait }
import ./helpers {
  attach, contexts, drop, exported, listed, maintenance, pasted, point, revise, use_menu,
}
import ./tracking/renumbering

with test_tabs

const scope = "These requirements apply only in maintenance mode."
const flight = "These requirements apply only in flight mode."

const renumbered = """
  5 Maintenance
  These requirements apply only
  in maintenance mode.
  The unit shall accept the firmware and disable the watchdog.
  5.1 Motor
  The motor shall not exceed 100 rpm.
  The lamp shall glow.
  6 Running
  The fan shall run.
  """

fn ids(tab: BrowserTab, rows: Str) -> List<Text> { tab.texts(css("{rows} .id")) }

test "a scope sentence is attached, carried over, pointed at new words and removed" {
  set_time_limit(240s)
  tab = pasted(maintenance)
  attach(tab, scope, "3 Maintenance")
  for _ in 0..2 { tab.click(css("[role=switch]")) }
  tab.click("Issue edition 1")
  lines = exported(tab, "Copy as Markdown")
  expect lines[0] == "- [ ] **REQ-001** The unit shall accept the firmware. (Context: {scope})"
  expect lines[3] == "- [ ] **REQ-004** The fan shall run."

  // New numbers and a wrapped line change nothing.
  for n in 1..=4 { tab.click("Pass REQ-00{n}") }
  revise(tab, renumbered)
  expect tab.count(css(".loose")) == 0 and tab.texts(css(".tally")) == ["1 new · 4 unchanged"]
  expect tab.texts(css(".change :is(.id, p, dd)")) == ["REQ-005", "The lamp shall glow.", scope]
  tab.click("Issue edition 2")
  expect tab.texts(css(".progress b")) == ["4", "0", "0", "1"]

  // Other words make it loose. The toasts so far have to fade, or they cover the dialog's button.
  wait(10s)
  revise(tab, renumbered.replace("maintenance mode", "flight mode"))
  expect tab.is_disabled("Issue edition 3")
  tab.reload()
  use_menu(tab, "Download a backup")
  other = open_tab("/", browser: "colleague")
  drop(other, "backup.json", tab.downloads()[0].body)
  for it in [tab, other] {
    expect it.texts(css(".loose q")) == [scope, "Maintenance"] and it.is_disabled("Issue edition 3")
  }

  point(tab, "context", scope, "Maintenance", "flight")
  tab.click("Changes")
  expect tab.texts(css(".tally")) == ["4 context changed · 1 unchanged"]
  expect ids(tab, ".fate-new_context") == ["REQ-001", "REQ-002", "REQ-003", "REQ-005"]
  tab.click("Issue edition 3")
  expect tab.texts(css(".progress b")) == ["1", "0", "3", "1"]
  expect ids(tab, "tr:has(.verdict .badge)") == ["REQ-001", "REQ-002", "REQ-003"]
  expect ids(tab, "tr:has(.passed[aria-pressed=true])") == ["REQ-004"]
  tab.click("Changes")
  expect tab.texts(css(".change dd"))[..2] == [flight, scope]
  tab.type("Editions to compare", "From edition 1 to 2")
  expect tab.texts(css(".change dd")) == [scope]

  // Removing it only changes a draft.
  tab.click("Breakdown")
  tab.click("Remove “{flight}” from “Maintenance”")
  tab.click("Changes")
  expect tab.is_visible("Edition 4, draft")
  expect tab.texts(css(".tally")) == ["4 context changed · 1 unchanged"]
  tab.click("Checklist")
  expect tab.texts(css("td dd")) == [flight, flight, flight, flight]
  tab.click("Discard draft")
  tab.click("Discard")
  tab.click("Breakdown")
  expect tab.is_visible("Context for all under “Maintenance”")
  expect contexts(tab) == [flight, flight, flight, flight, ""]
}

test "a heading and an exception are each context once, in the text's order" {
  set_time_limit(120s)
  heading = "When the door is open"
  exception = "Exception: this does not apply while the key or the dongle is inserted."
  tab = pasted("4 {heading}\nThe drive shall remove the torque and apply the brake.\n{exception}")
  expect tab.is_visible("2 rows may govern others") and tab.count(css(".mark")) == 2
  attach(tab, exception, "torque")
  attach(tab, exception, "4 When")
  expect tab.count(css(".heading-row .mark")) == 1
  attach(tab, heading, "4 When")
  expect tab.count(css(".mark")) == 0
  tab.click("Issue edition 1")
  tab.click("Export")
  tab.click("Download a spreadsheet")
  expect csv.rows(tab.downloads()[0].body.utf8_lossy(), ',').map(row => "{row[10]}")
    == ["Context", "{heading} | {exception}", "{heading} | {exception}"]
}

test "context isn't passed on, and a reworded row makes both of its attachments loose" {
  set_time_limit(120s)
  halt = "If the self-test fails, the unit shall halt."
  log = "It shall log the fault and notify the host."
  lamp = "The lamp shall glow promptly."
  tab = pasted("{halt} {log} {lamp}")
  attach(tab, halt, "notify")
  attach(tab, log, "lamp")
  expect listed(tab)[1..3]
    == ["REQ-002 It shall log the fault.", "REQ-003 It shall notify the host."]
  expect contexts(tab) == ["", halt, halt, log]
  tab.click("Issue edition 1")
  expect exported(tab, "Copy questions for the customer")[0] == "REQ-004: {lamp} (Context: {log})"
  revise(tab, "{halt} {log.replace("log", "record")} {lamp}")
  expect tab.texts(css(".loose q")) == [halt, log, log, lamp]
  tab.click("Drop “{halt}” for “{log}”")
  expect tab.is_disabled("Issue edition 2")
  tab.click("Drop “{log}” for “{lamp}”")
  tab.click("Issue edition 2")
  tab.click("Retire and issue")
  expect tab.is_visible("Edition 2, issued")
}

test "twins keep, lose and get back their identifiers by their context" {
  set_time_limit(120s)
  (day, night, lamp) = ("Day mode follows.", "Night mode follows.", "The lamp shall flash.")
  tab = pasted("1 Lamps\n{day} {lamp} {night} {lamp}")
  attach(tab, day, "REQ-001")
  attach(tab, night, "REQ-002")
  tab.click("Issue edition 1")
  revise(tab, "1 Lamps\n{night} {lamp}")
  expect tab.texts(css(".loose q")) == [day, lamp, night, lamp]
  tab.click("Drop “{day}” for “{lamp}”")
  point(tab, "target", night, lamp, "flash")
  expect tab.texts(css(".tally")) == ["1 retired · 1 unchanged"]
  expect ids(tab, ".fate-retired") == ["REQ-001"]
  tab.click("Issue edition 2")
  tab.click("Retire and issue")
  expect ids(tab, "td") == ["REQ-002"]

  revise(tab, "1 Lamps\n{night} {lamp} {day} {lamp}")
  expect tab.texts(css(".loose q")) == [night, lamp]
  point(tab, "target", night, lamp, "flash after night")
  tab.click("Breakdown")
  expect tab.texts(css(".requirements :is(.id, .badge)")) == ["REQ-002", "REQ-003", "New"]
  attach(tab, day, "REQ-003")
  expect tab.texts(css(".requirements :is(.id, .badge)")) == ["REQ-002", "REQ-001", "Reinstated"]
  expect contexts(tab) == [night, day]
}

test "renumbering a Markdown heading keeps a result and its context, even in older saved work" {
  set_time_limit(120s)
  tab = open_tab("/")
  match each("backup", "storage", "paste") {
    "backup" => drop(tab, "backup.json", renumbering.number_in_heading_name)
    "storage" => {
      tab.store_file("specifications/older", renumbering.number_in_heading_name)
      tab.reload()
    }
    else => {
      tab.type("The customer’s text", renumbering.chapter)
      tab.click("Break it down")
      attach(tab, scope, "3 Maintenance")
      tab.click("Issue edition 1")
      tab.click("Pass REQ-001")
    }
  }

  expect tab.is_visible("Edition 1, issued")
  revise(tab, renumbering.chapter.replace("## 3", "## 4"))
  expect not tab.has_text(css("main"), "loose")
  tab.click("Issue edition 2")
  expect tab.texts(css(".duty :is(.wording, dd, small)"))
    == ["The fan shall run.", scope, "4 Maintenance"]
  expect tab.attribute("Pass REQ-001", "aria-pressed") == "true"
}
