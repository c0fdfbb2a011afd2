import test_tabs { css }
import ../helpers { attach, issued, pasted, revise }
import ../samples/samples

with test_tabs

test "the sample's revision rewords three requirements, adds three and retires one" {
  set_time_limit(120s)
  tab = issued(samples.first)
  tab.click("Changes")
  expect tab.is_visible("Nothing to compare yet")
  tab.click("Paste a revision")
  tab.click("Use the sample’s revision")
  tab.click("Break it down")
  expect tab.texts(css(".tally")) == ["3 reworded · 3 new · 1 retired · 14 unchanged"]
  expect tab.texts(css(".fate-reworded .id")) == ["REQ-005", "REQ-007", "REQ-015"]
  expect tab.texts(css(".fate-added .id")) == ["REQ-019", "REQ-020", "REQ-021"]
  expect tab.texts(css(".fate-retired .wording")) == ["The runtime shall provide a serial console."]
  expect tab.texts(css(".change del")).any(text => text.contains("promptly"))
  tab.click("Compare the whole text")
  expect tab.has_text(css(".whole-text"), "5 Security")
}

test "a match can be overruled and restored, but only until it's issued" {
  tab = issued("It shall boot within 5 s.")
  revise(tab, "It shall boot within 4 s.")
  tab.click("Not the same requirement as REQ-001")
  expect tab.texts(css(".change .id, .change .badge")) == ["REQ-002", "New", "REQ-001", "Retired"]
  tab.click("REQ-002 is a rewording of")
  tab.click("REQ-001 It shall boot within 5 s.")
  tab.click("Issue edition 2")
  tab.click("Changes")
  expect tab.texts(css(".change .id, .change .badge")) == ["REQ-001", "Reworded"]
  expect not tab.is_visible("Not the same requirement as REQ-001")
}

test "an earlier edition's changes can be looked up" {
  tab = issued("It shall spin.")
  revise(tab, "Fan\nIt shall spin.")
  tab.click("Issue edition 2")
  revise(tab, "Fan\nIt shall spin. It is blue.")
  expect tab.is_visible("No requirement has changed.")
  tab.type("Editions to compare", "From edition 1 to 2")
  expect tab.is_visible("It was under no heading, and is now under “Fan”.")
  expect tab.count(css(".ruling button")) == 0
}

test "overruling a match leaves the same wording under another heading alone" {
  tab = issued("Fan\nIt shall stop within 5 s.\nPump\nIt shall stop within 5 s.")
  revise(tab, "Fan\nIt shall stop within 4 s.\nPump\nIt shall stop within 4 s.")
  tab.click("Not the same requirement as REQ-001")
  expect tab.texts(css(".change .id, .change .badge"))
    == ["REQ-002", "Reworded", "REQ-003", "New", "REQ-001", "Retired"]
}

test "a like sentence about another subject is new, until the engineer joins the two" {
  tab = issued("The fan shall start within 5 ms. The fan shall run at 2000 rpm.")
  revise(tab, "The pump shall start within 5 ms. The fan shall run at 2000 rpm.")
  expect tab.texts(css(".change .id, .change .badge")) == ["REQ-003", "New", "REQ-001", "Retired"]
  tab.click("REQ-003 is a rewording of")
  tab.click("REQ-001 The fan shall start within 5 ms.")
  expect tab.texts(css(".change .id, .change .badge")) == ["REQ-001", "Reworded"]
}

test "the old context is shown beside the new, whatever else has changed" {
  set_time_limit(120s)
  tab = pasted(
    "1 Fan\nIt is day. It shall spin. It shall stop in 5 s. It shall hum. It shall rust."
  )
  attach(tab, "It is day.", "1 Fan")
  tab.click("Issue edition 1")
  revise(tab, "1 Fan\nIt is day. It shall spin. It shall stop in 2 s.\n2 Horn\nIt shall hum.")
  tab.click("Breakdown")
  attach(tab, "Fan", "spin")
  tab.click("Changes")
  expect tab.texts(css(".tally")) == ["1 reworded · 1 moved · 1 context changed · 1 retired"]
  expect tab.texts(css(".fate-new_context :is(.id, .badge, dt, dd)"))
    == ["REQ-001", "Context changed", "Context", "Fan", "It is day.", "Old context", "It is day."]
  expect tab.texts(css(".fate-moved :is(dt, dd)"))
    == ["Context", "None", "Old context", "It is day."]
  for fate in ["reworded", "retired"] {
    expect tab.texts(css(".fate-{fate} :is(dt, dd)")) == ["Context", "It is day."]
  }
}
