import ../drawing { pick }
import ../samples/samples

fn letters(text: Str) -> List<u8> {
  text.replace("[…]", "").lower_ascii().bytes.filter(c => c is not ' ' | '.')
}

test "a requirement points to its source words, even after letters of several bytes" {
  source = "5 µs is short. If hot, it should log it\nall promptly."
  [requirement] = as_proposed(source) else panic("only one sentence binds")
  expect requirement.source_words(source) == "If hot, it should log it all promptly"
  expect requirement.force == :recommended
  expect requirement.queries == [Query { phrase: "promptly", gap: :deadline }]
}

test "a quotation marks the words that were left out" {
  source = "It shall log the task and halt if hot."
  expect as_proposed(source).map(it => it.source_words(source))
    == ["It shall log the task […] if hot", "It shall […] halt if hot"]
}

test "every wording is the words that it points to" {
  for it in as_proposed(samples.first) {
    expect letters(it.wording) == letters(it.source_words(samples.first))
  }
}

test "a running header is neither a heading nor part of a requirement" {
  source = """
    3.1 Timing
    The fan shall start within 5 ms.
    ACME Controller Specification Rev B
    Page 3 of 10
    The pump shall start within 8 ms unless
    ACME Controller Specification Rev B
    Page 4 of 10
    the door is open.
    """
  found = as_proposed(source)
  expect found.map(it => it.wording) == [
    "The fan shall start within 5 ms.",
    "The pump shall start within 8 ms unless the door is open.",
  ]
  expect found.all(it => it.section == "Timing" and it.clause == "3.1")
  expect found.map(it => it.source_words(source)) == [
    "The fan shall start within 5 ms",
    "The pump shall start within 8 ms unless […] the door is open",
  ]
}

// Its pages can break at the end of any line. Two of the lines come twice.
const paged_lines: List<Text> = [
  "3.1 Timing",
  "The fan shall start within",
  "5 ms of a request",
  "unless the door is open.",
  "The pump shall not",
  "start",
  "unless the door is open.",
  "The lamp shall glow unless",
  "Channel A is",
  "idle.",
  "The horn shall sound for as long as the door is open and the main",
  "CAN bus is down.",
  "3.2 Faults",
  "When the door is open:",
  "- the unit shall log the fault;",
  "- the unit shall halt.",
  "3.3 Alarms",
  "When the door is open:",
  "(a) the horn shall sound.",
]

// The star stands for the page's number.
const page_breaks: List<Text> = [
  "Page *",
  "ACME Rev B\nPage * of 20",
  "Page *\nACME Rev B",
  "Do not copy\nPage *\nACME Rev B",
]

test "where the pages break changes no requirement, nor its heading or its source words" (
  first: u8,
  later: List<u8>,
  layout: u8,
  has_gaps: Bool,
) {
  breaks = ([first].list() + later).map(it => it % (paged_lines.size - 1))
  plain_break = pick(page_breaks, layout)
  page_break = if has_gaps { "\n{plain_break.replace("\n", "\n\n")}\n" } else { plain_break }
  var source = ""
  for at, line in paged_lines {
    source.add("{line}\n")
    is_last = at + 1 == paged_lines.size
    if is_last or breaks.has(at) { source.add(page_break.replace("*", "{at + 1}") + "\n") }
  }

  expect summary(source) == summary(paged_lines.join("\n"))
}

fn summary(source: Str) -> List<Text> {
  as_proposed(source).map(it => {
    "{it.clause} {it.section}: {it.wording} {it.source_words(source).replace(" […]", "")}"
  })
}

test "needs to is mandatory, ought to is recommended, and whilst sets a condition" {
  source = "Whilst docked, the unit needs to charge the battery and log the voltage. "
    + "The lamp ought to glow."
  expect as_proposed(source).map(it => "{it.force.label}: {it.wording}") == [
    "Mandatory: Whilst docked, the unit needs to charge the battery.",
    "Mandatory: Whilst docked, the unit needs to log the voltage.",
    "Recommended: The lamp ought to glow.",
  ]
}
