import ./lines

// How many lines are read of a text in which a line comes once before each of some page numbers.
fn times_read(line: Str, pages: Int) -> Int {
  lines.read(List.filled_by(pages, n => "{line}\nPage {n + 1}\nText {n}").join("\n")).size - pages
}

test "a line is skipped if it stands next to two page numbers" {
  header = each(
    "ACME Specification, May 2026",
    "3 Fault handling",
    "- Confidential -",
    "acme confidential",
    "www.acme.example",
    "Uncontrolled when printed",
    "Do not copy or distribute.",
  )
  expect times_read(header, 1) == 1 and times_read(header, 2) == 0
}

test "a header is skipped on a page that has no number too, whatever its blanks are" {
  expect lines.read("ACME Ltd\nText\nPage 1\n\n ACME  Ltd\r\nMore\nPage 2\nACME Ltd").size == 2
}

test "a line on both sides of one page number, or alone on its page, is no header" {
  expect lines.read("Timing\nPage 1\nTiming").size == 2
  expect lines.read("It shall run unless\nPage 1\nChannel A is idle.\nPage 2").size == 2
}

test "a line that binds, or may hold some of a sentence's conditions, is never skipped" {
  line = each(
    "It shall stop.",
    "It is required to stop.",
    "unless the door is open.",
    "the door is open.",
    "start, but not",
    "When the door is open:",
    "If the door is open, the",
    "The fan, if hot,",
    "- the door is open",
    "(b) Stop if hot",
    "OR",
    "This does not apply during boot.",
  )
  expect times_read(line, 2) == 2
}
