import test_tabs { css }
import ../helpers { attach, pasted }

with test_tabs

test "a requirement lights up its own words and those that it inherited" {
  tab = pasted("At 90 °C, the fan shall log the heat and raise an alarm unless muted.")
  tab.click("Trace REQ-002")
  tab.hover(css("h1"))
  expect tab.texts(css("blockquote .own")) == ["raise an alarm"]
  expect tab.texts(css("blockquote .inherited")).join(" ") == "At 90 °C, the fan shall unless muted"
  tab.hover("Trace REQ-001")
  expect tab.texts(css("blockquote .own")) == ["log the heat"]
}

test "vague timing is marked in the source, and queried on just the requirement that has it" {
  tab = pasted("It shall log the heat promptly and raise an alarm.")
  expect tab.texts(css("blockquote .ink-vague")) == ["promptly"]
  expect tab.texts(css(".query"))
    == ["“promptly” is vague. How soon, and measured from which event?"]
}

test "each kind of word has the color that the legend gives it" {
  tab = pasted("If hot or wet, it shall not start.")
  inks = ["condition", "alternative", "binding", "negation"]
  expect inks.flat_map(ink => tab.texts(css("blockquote .ink-{ink}")))
    == ["If", "or", "shall", "not"]
}

test "a requirement lights up its context too, for as long as it's pointed at or pinned" {
  tab = pasted("1 When hot\nIt is day. It shall log the heat and halt. It shall hum.")
  for words in ["When hot", "It is day."] { attach(tab, words, "heat") }
  tab.hover("Trace REQ-003")
  expect tab.count(css(".governing")) == 0
  tab.hover("Trace REQ-002")
  expect tab.texts(css(".governing")) == ["When hot", "It is day."]
  tab.hover(css("h1"))
  expect tab.count(css(".governing")) == 0
  tab.click("Trace REQ-001")
  tab.hover(css("h1"))
  expect tab.texts(css(".governing")) == ["When hot", "It is day."]
  tab.click(css("[role=switch]"))
  expect tab.count(css(".governing, .tracing")) == 0
}
