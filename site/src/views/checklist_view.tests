import test_tabs { becomes_true, css, open_tab, role }
import ../helpers { attach, exported, issued, pasted, revise, three_forces }

with test_tabs

test "there's no checklist until an edition is issued" {
  tab = pasted("It shall spin.")
  tab.click("Checklist")
  expect tab.is_visible("No checklist yet")
  tab.click("Issue edition 1")
  expect tab.texts(css("td .id, td .wording")) == ["REQ-001", "It shall spin."]
}

test "results and notes are counted and kept, and a second press clears a result" {
  tab = issued("It shall spin. It shall hum. It shall glow. It shall stop.")
  for button in [
    "Pass REQ-001", "Fail REQ-002", "Pass REQ-002", "Fail REQ-003", "Pass REQ-004", "Pass REQ-004",
  ] {
    tab.click(button)
  }

  tab.type("Note on REQ-003", "TC-7")
  tab.reload()
  tab.click("Checklist")
  expect tab.texts(css(".progress li")) == ["2 passed", "1 failed", "0 to retest", "1 untested"]
  expect tab.value("Note on REQ-003") == "TC-7"
  expect (tab.attribute(css(".meter .passed"), "style") else "").contains("flex-grow: 2")
  expect (tab.attribute(css(".meter .retest"), "style") else "").contains("flex-grow: 0")
  tab.type("Search", "glow")
  expect becomes_true(2s, () => tab.texts(css("td .id")) == ["REQ-003"])
}

test "a pass survives a revision only if the requirement is unchanged" {
  tab = issued("It shall spin. It shall boot within 5 s. It shall hum.")
  for n in 1..=3 { tab.click("Pass REQ-00{n}") }
  revise(tab, "It shall boot within 4 s. It shall spin.")
  tab.click("Checklist")
  expect tab.has_text(css(".alert"), "edition 1’s checklist")
  expect tab.texts(css(".progress b")) == ["3", "0", "0", "0"]
  tab.click("Issue edition 2")
  tab.click("Retire and issue")
  expect tab.texts(css(".progress b")) == ["1", "0", "1", "0"]
  expect tab.texts(css("td .id, td .badge")) == ["REQ-002", "Changed since tested", "REQ-001"]
}

test "an identifier opens its words in the issued text, even while there's a draft" {
  tab = issued("Café\n\nIf hot, it shall:\n- spin\n- hum")
  revise(tab, "It shall glow.")
  tab.click("Checklist")
  tab.click("Source of REQ-002")
  expect tab.texts(css(".excerpt mark")) == ["If hot, it shall", "hum"]
  expect tab.is_visible("Edition 1, line 3")
}

test "two tabs can tick off the same checklist" {
  tab = issued("It shall spin. It shall hum.")
  other = open_tab("/")
  other.click("Checklist")
  tab.click("Pass REQ-001")
  other.click("Fail REQ-002")
  for it in [tab, other] {
    expect becomes_true(5s, () => it.texts(css(".progress b")) == ["1", "1", "0", "0"])
  }
}

test "the checklist has the issued context, and can be searched by it" {
  tab = pasted("It is day. It is dry. It shall spin. It shall hum.")
  for words in ["It is dry.", "It is day."] { attach(tab, words, "hum") }
  tab.click("Issue edition 1")
  expect tab.texts(css("td .wording, td dt, td dd"))
    == ["It shall spin.", "It shall hum.", "Context", "It is day.", "It is dry."]
  tab.type("Search", "dry")
  expect becomes_true(2s, () => tab.texts(css("td .id")) == ["REQ-002"])
}

test "an identifier opens its context's words too, without a page's lines" {
  tab = pasted("It shall spin. Exception: the key\nPage 2\nis in.")
  attach(tab, "Exception: the key is in.", "spin")
  tab.click("Issue edition 1")
  tab.click("Source of REQ-001")
  expect tab.texts(css(".excerpt mark")) == ["It shall spin", "Exception: the key", "is in."]
}

test "the checklist is filtered by timing or by force, and is still exported whole" {
  tab = issued(three_forces)
  (column, option, shown) =
    each(("Timing", "Vague", "REQ-001"), ("Force", "Recommended", "REQ-002"))
  tab.click("Filter by {column}")
  tab.click(role(:checkbox, option))
  tab.press("escape")
  expect tab.texts(css("td .id")) == [shown]
  expect exported(tab, "Copy as Markdown") == [
    "- [ ] **REQ-001** The fan shall start promptly.",
    "- [ ] **REQ-002** The lamp should glow.",
    "- [ ] **REQ-003** The horn may sound.",
  ]
}
