import test_tabs { css, open_tab }
import ../helpers { drop, issued, listed, pasted, revise, use_menu }

with test_tabs

test "each specification has its own identifiers, and can be deleted alone" {
  tab = issued("Fan\nIt shall spin.")
  use_menu(tab, "Start another")
  drop(tab, "lamp.txt", "Lamp\nIt shall glow.")
  tab.click("Break it down")
  expect listed(tab) == ["REQ-001 It shall glow."]
  use_menu(tab, "Fan")
  tab.reload()
  expect listed(tab) == ["REQ-001 It shall spin."]
  use_menu(tab, "Delete this one")
  tab.click("Delete")
  expect listed(tab) == ["REQ-001 It shall glow."]
}

test "a backup takes the retired identifiers to another browser" {
  tab = issued("It shall spin. It shall hum.")
  revise(tab, "It shall spin.")
  tab.click("Issue edition 2")
  tab.click("Retire and issue")
  use_menu(tab, "Download a backup")
  other = open_tab("/", browser: "colleague")
  drop(other, "backup.json", tab.downloads()[0].body)
  revise(other, "It shall spin. It shall glow.")
  expect other.texts(css(".fate-added .id")) == ["REQ-003"]
}

test "a file that isn't text, or a damaged backup, is refused" {
  tab = open_tab("/")
  drop(tab, "spec.docx", [0x50, 0x4b, 0xff])
  expect tab.has_text(css(".toasts"), "That isn’t plain text")
  drop(tab, "backup.json", `{"title":"Fan","iss`)
  expect tab.has_text(css(".toasts"), "That backup can’t be read")
  expect tab.value("The customer’s text") == ""
}

// This is a backup from a version of the page that copied the amount onto both duties.
const amount_on_both_duties: Str = embed "../tracking/golden/amount_on_both_duties.json"

test "an edition that was split by earlier rules stays as issued, and the new reading is a draft" {
  tab = open_tab("/")
  drop(tab, "backup.json", amount_on_both_duties)
  expect tab.is_visible("Edition 2, draft")
  tab.click("Split 2 actions: hum / use no more than 5 W")
  expect listed(tab) == ["REQ-001 It shall hum.", "REQ-002 It shall use no more than 5 W."]
  tab.click("Checklist")
  expect tab.has_text(css(".alert"), "This is edition 1’s checklist")
  expect tab.has_text(css(".checklist"), "It shall hum no more than 5 W.")
  expect tab.has_text(css(".checklist"), "It shall use no more than 5 W.")
}

test "a match can be overruled in a draft that only comes of a new reading" {
  tab = open_tab("/")
  drop(tab, "backup.json", amount_on_both_duties)
  tab.click("Changes")
  expect tab.count(css(".fate-reworded")) == 1
  tab.click(css(".fate-reworded button"))
  expect tab.texts(css(".tally")) == ["1 new · 2 retired"]
}
