import test_tabs { BrowserTab, css, open_tab }
import ../helpers { attach, contexts, drop, edit_text, pasted, point, revise, use_menu }

with test_tabs

fn with_loose() -> BrowserTab {
  tab = pasted("1 Lamps\nIt is day. It shall flash.")
  attach(tab, "It is day.", "flash")
  tab.click("Issue edition 1")
  revise(tab, "1 Lamps\nIt is night. It shall glow. It shall hum.")
  tab
}

test "a loose attachment is listed with its old words, and stops an edition from being issued" {
  tab = with_loose()
  tab.reload()
  use_menu(tab, "Download a backup")
  other = open_tab("/", browser: "colleague")
  drop(other, "backup.json", tab.downloads()[0].body)
  for it in [tab, other] {
    for name in ["Changes", "Breakdown"] {
      it.click(name)
      expect it.texts(css(".panel > :first-child q")) == ["It is day.", "It shall flash."]
    }

    expect contexts(it) == ["", ""] and it.is_disabled("Issue edition 2")
    expect it.has_text(css(".refusal"), "can’t be issued while an attachment is loose")
  }
}

test "an attachment that has lost both rows is loose until both are pointed" {
  tab = with_loose()
  point(tab, "context", "It is day.", "It shall flash.", "is night")
  expect tab.texts(css(".loose small"))
    == ["Lamps · Found in the new text", "Lamps · Needs a row of the new text"]
  expect tab.is_disabled("Issue edition 2")
  point(tab, "target", "It is night.", "It shall flash.", "hum")
  expect tab.count(css(".loose, .refusal")) == 0 and not tab.is_disabled("Issue edition 2")
  tab.click("Breakdown")
  expect contexts(tab) == ["", "It is night."]
}

test "discarding a draft brings a dropped attachment back" {
  tab = with_loose()
  tab.click("Drop “It is day.” for “It shall flash.”")
  expect not tab.is_disabled("Issue edition 2")
  tab.click("Discard draft")
  tab.click("Discard")
  tab.click("Breakdown")
  expect contexts(tab) == ["It is day."]
}

test "a first draft's attachments come loose too" {
  tab = pasted("It is day. It shall flash.")
  attach(tab, "It is day.", "flash")
  edit_text(tab, "It is day. It shall glow.")
  tab.click("Changes")
  expect tab.is_visible("1 loose attachment") and tab.is_disabled("Issue edition 1")
}

test "clicking about at random with a loose attachment breaks nothing" {
  set_time_limit(120s)
  expect with_loose().run_random_steps(40) succeeds
}

test "the list and its dialog fit a phone" {
  tab = with_loose()
  tab.resize(390, 800)
  expect not tab.overflows_horizontally(css("html"))
  tab.click("Point the context of “It is day.” for “It shall flash.”")
  expect not tab.overflows_horizontally(css("dialog"))
}
