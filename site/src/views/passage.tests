import test_tabs { css }
import ../helpers { pasted }

with test_tabs

test "a requirement lights up its own words and those that it inherited" {
  tab = pasted("At 90 °C, the fan shall log the heat and raise an alarm unless muted.")
  tab.click("Trace REQ-002")
  tab.hover(css("h1"))
  expect tab.texts(css("blockquote .own")) == ["raise an alarm"]
  expect tab.texts(css("blockquote .inherited")).join(" ") == "At 90 °C, the fan shall unless muted"
  tab.hover("Trace REQ-001")
  expect tab.texts(css("blockquote .own")) == ["log the heat"]
}

test "vague timing is marked in the source, and queried on just the requirement that has it" {
  tab = pasted("It shall log the heat promptly and raise an alarm.")
  expect tab.texts(css("blockquote .ink-vague")) == ["promptly"]
  expect tab.texts(css(".query"))
    == ["“promptly” is vague. How soon, and measured from which event?"]
}

test "each kind of word has the color that the legend gives it" {
  tab = pasted("If hot or wet, it shall not start.")
  inks = ["condition", "alternative", "binding", "negation"]
  expect inks.flat_map(ink => tab.texts(css("blockquote .ink-{ink}")))
    == ["If", "or", "shall", "not"]
}
