import test_tabs { css, open_tab }
import ./helpers { exported, issued, listed, pasted, revise }

with test_tabs

test "the first screen's example has the five obligations that it promises" {
  tab = open_tab("/")
  expect listed(tab).size == 5
  tab.type("The customer’s text", " \n")
  expect tab.is_disabled("Break it down")
}

test "pasted text is broken down, named by its first line, and kept" {
  tab = pasted(
    "Fan spec\n\nIt is small. If hot, the fan should start and report its speed.\nIt shall stop the motor and halt."
  )
  tab.reload()
  expect tab.texts(css("h1")) == ["Fan spec"]
  expect listed(tab) == [
    "REQ-001 If hot, the fan should start and report its speed.",
    "REQ-002 It shall stop the motor.",
    "REQ-003 It shall halt.",
  ]
  expect tab.texts(css(".idle blockquote")) == ["It is small."]
  expect tab.texts(css(".tags .badge")) == ["Recommended"]
  expect tab.is_visible("3 requirements")
}

test "every tab fits a phone" {
  tab = issued("It shall log the task and halt within 5 ms.")
  revise(tab, "It shall log the task and halt within 2 ms.")
  tab.resize(390, 800)
  for name in ["Breakdown", "Changes", "Checklist"] {
    tab.click(name)
    expect not tab.overflows_horizontally(css("html"))
  }
}

test "clicking about at random breaks nothing" {
  set_time_limit(120s)
  tab = issued("It shall log the task and halt promptly. It shall:\n- spin\n- hum")
  revise(tab, "It shall log the task and halt within 2 ms. It shall glow.")
  expect tab.run_random_steps(40) succeeds
}

test "a long first line is cut short for the title, and loses its Markdown sign" {
  heading = "# Software Requirements Specification for the Flight Control Computer, Issue 4"
  expect pasted("{heading}\n\nThe fan shall run.").texts(css("h1"))
    == ["Software Requirements Specification for the Flight Control …"]
}

test "a saved record that can't be read is left untouched, and the others still open" {
  tab = issued("It shall spin.")
  tab.store_file("specifications/damaged", "not json")
  tab.reload()
  expect tab.is_visible("A saved specification can’t be read, and has been left untouched.")
  expect tab.is_visible("Edition 1, issued") and listed(tab) == ["REQ-001 It shall spin."]
  expect tab.stored_file("specifications/damaged")?.text() == "not json"
}

const readme: Str = embed "../../README.md"

// The lines of README.md's first fenced block of this kind.
fn shown_in_readme(kind: Str) -> Text {
  block = readme.cut_text("```{kind}\n").1 else panic("README.md has a {kind} block")
  "{block.cut_text("\n```").0}"
}

test "the text in README.md gives the checklist that's shown there" {
  tab = issued(shown_in_readme("text"))
  tab.click("Checklist")
  expect exported(tab, "Copy as Markdown").join("\n") == shown_in_readme("markdown")
  expect exported(tab, "Copy questions for the customer").filter(it => it.starts_with("REQ-"))
    == ["REQ-005 (your 3.3): The controller shall report a stall promptly."]
}
