import test_tabs { becomes_true, css, open_tab }
import ../helpers { attach, contexts, edit_text, listed, maintenance, pasted }

with test_tabs

const scope = "These requirements apply only in maintenance mode."

test "a marked sentence is attached to a heading, and is context however the switches are set" {
  tab = pasted(maintenance)
  wordings = listed(tab)
  expect contexts(tab) == ["", "", "", ""]
  expect tab.is_visible("1 row may govern others")
  expect tab.texts(css(".passage:has(.mark) blockquote")) == [scope]
  attach(tab, scope, "3 Maintenance")
  expect tab.is_visible("0 rows may govern others") and tab.count(css(".mark")) == 0
  expect tab.is_visible("Context for all under “Maintenance”")
  tab.reload()
  expect listed(tab) == wordings and contexts(tab) == [scope, scope, scope, ""]
  expect tab.texts(css(".context dt")) == ["Context", "Context", "Context"]
  tab.click(css("[role=switch]"))
  expect contexts(tab) == [scope, scope, ""]
}

test "an attachment is made and removed by keyboard" {
  tab = pasted("It is day. It shall hum. It shall glow.")
  tab.focus("Attach “It is day.” to…")
  for key in ["enter", "down", "enter"] { tab.press(key) }
  expect contexts(tab) == ["", "It is day."]
  expect tab.is_visible("Context for “It shall glow.” (REQ-002)")
  tab.press("tab")
  expect tab.is_focused("Remove “It is day.” from “It shall glow.”")
  tab.press("enter")
  expect contexts(tab) == ["", ""]
}

test "headings and other rows that bind are offered, and twins are told apart" {
  tab = pasted("1 Lamps\nIt is day. It shall flash. It is night. It shall flash. It shall hum.")
  tab.click("Attach “It shall hum.” to…")
  expect tab.texts(css("[role=option] span")) == ["1 Lamps", "It shall flash.", "It shall flash."]
  expect tab.texts(css("[role=option] small")) == [
    "Heading over 3 requirements",
    "REQ-001 · Lamps · after “It is day.”",
    "REQ-002 · Lamps · after “It is night.”",
  ]
  tab.click(
    css("[role=option]:has(small)", text: "It shall flash.REQ-002 · Lamps · after “It is night.”")
  )
  expect contexts(tab) == ["", "It shall hum.", ""]
}

test "the dialog closes if another tab changes the text" {
  tab = pasted("It is day. It shall hum.")
  tab.click("Attach “It is day.” to…")
  expect tab.is_visible("Find a row")
  other = open_tab("/")
  edit_text(other, "It is night. It shall glow.")
  expect becomes_true(5s, () => not tab.is_visible("Find a row"))
  expect contexts(tab) == [""]
}

test "nothing breaks if another tab cuts away the rows that are attached, pinned and asked about" {
  tab = pasted("It shall spin. It is day. It is dry. It shall hum.")
  attach(tab, "It is day.", "hum")
  tab.click("Trace REQ-002")
  tab.click("Attach “It is dry.” to…")
  other = open_tab("/")
  edit_text(other, "It shall spin.")
  expect becomes_true(5s, () => tab.is_visible("1 loose attachment"))
  expect listed(tab) == ["REQ-001 It shall spin."] and tab.count(css("dialog, .governing")) == 0
}

test "two tabs can attach rows of the same text" {
  tab = pasted("It is day. It is dry. It shall hum.")
  other = open_tab("/")
  other.click("Attach “It is day.” to…")
  attach(tab, "It is dry.", "hum")
  expect becomes_true(5s, () => other.count(css(".attachment")) == 1)
  other.press("enter")
  for it in [tab, other] {
    expect becomes_true(5s, () => contexts(it) == ["It is day. | It is dry."])
  }
}
