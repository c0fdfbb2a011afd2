import test_tabs { becomes_true, css, open_tab }
import ../helpers { edit_text, issued, listed, pasted, revise }

with test_tabs

test "survivors keep their identifiers, and a retired one isn't given out again" {
  tab = issued("It shall spin. It shall hum.")
  revise(tab, "It shall spin.")
  tab.click("Issue edition 2")
  expect tab.is_visible("Retire 1 identifier?")
  tab.click("Retire and issue")
  tab.reload()
  revise(tab, "It shall glow. It shall spin.")
  tab.click("Breakdown")
  expect listed(tab) == ["REQ-003 It shall glow.", "REQ-001 It shall spin."]
  expect tab.texts(css(".tags .badge")) == ["New"]
  expect tab.texts(css(".edition")) == ["Edition 3, draft"]
}

test "the wrong text can be discarded" {
  tab = issued("It shall spin.")
  revise(tab, "Eggs, milk, bread.")
  expect tab.is_disabled("Issue edition 2")
  tab.click("Discard draft")
  tab.click("Discard")
  tab.click("Breakdown")
  expect listed(tab) == ["REQ-001 It shall spin."]
  expect tab.texts(css(".edition")) == ["Edition 1, issued"]
}

test "changing a split of an issued edition starts a draft, and changing it back ends that" {
  tab = issued("It shall log the task and halt.")
  tab.click("Breakdown")
  tab.click(css("[role=switch]"))
  expect tab.texts(css(".edition")) == ["Edition 2, draft"]
  tab.click(css("[role=switch]"))
  expect tab.texts(css(".edition")) == ["Edition 1, issued"]
}

test "the same text under a new title makes no new edition" {
  tab = issued("It shall spin.")
  tab.click("Paste a revision")
  tab.type("Title", "Fan")
  tab.click("Start from the current text")
  tab.click("Break it down")
  expect tab.texts(css("h1, .edition")) == ["Fan", "Edition 1, issued"]
  expect tab.is_visible("The text is the same as edition 1.")
}

test "Escape asks before it throws typing away" {
  tab = pasted("It shall spin.")
  tab.click("Edit text")
  tab.type("The customer’s text", "It shall hum.")
  tab.press("escape")
  tab.click("Keep editing")
  expect tab.value("The customer’s text") == "It shall hum."
  tab.click("Cancel")
  tab.click("Throw away")
  expect listed(tab) == ["REQ-001 It shall spin."]
}

test "a draft that another tab has changed isn't issued unseen" {
  tab = issued("It shall spin. It shall hum.")
  revise(tab, "It shall spin.")
  tab.click("Issue edition 2")
  other = open_tab("/")
  edit_text(other, "It shall glow.")
  expect becomes_true(5s, () => tab.has_text(css("main"), "glow"))
  tab.click("Retire and issue")
  expect tab.texts(css(".edition")) == ["Edition 2, draft"]
}

test "text that another tab has saved isn't replaced unasked" {
  tab = pasted("It shall spin.")
  tab.click("Edit text")
  tab.type("The customer’s text", "It shall hum.")
  other = open_tab("/")
  edit_text(other, "It shall glow.")
  expect becomes_true(5s, () => tab.has_text(css("main"), "glow"))
  tab.click("Break it down")
  expect listed(tab) == ["REQ-001 It shall glow."]
  tab.click("Keep editing")
  expect tab.value("The customer’s text") == "It shall hum."
  tab.click("Break it down")
  tab.click("Replace")
  expect listed(tab) == ["REQ-001 It shall hum."]
}
