import ../samples/samples

fn found_in(source: Str) -> List<Requirement> { gather(source, analysis.analyze(source, Map())) }

fn letters(text: Str) -> List<u8> {
  text.replace("[…]", "").lower_ascii().bytes.filter(c => c is not ' ' | '.')
}

test "a requirement points to its source words, even after letters of several bytes" {
  source = "5 µs is short. If hot, it should log it\nall promptly."
  [requirement] = found_in(source) else panic("only one sentence binds")
  expect requirement.quotation(source) == "If hot, it should log it all promptly"
  expect requirement.force == :recommended
  expect requirement.queries == [Query { phrase: "promptly", gap: :deadline }]
}

test "a quotation marks the words that were left out" {
  source = "It shall log the task and halt if hot."
  expect found_in(source).map(it => it.quotation(source))
    == ["It shall log the task […] if hot", "It shall […] halt if hot"]
}

test "every wording is the words that it points to" {
  for it in found_in(samples.first) {
    expect letters(it.wording) == letters(it.quotation(samples.first))
  }
}

test "a running header is neither a heading nor part of a requirement" {
  source = """
    3.1 Timing
    The fan shall start within 5 ms.
    ACME Controller Specification Rev B
    Page 3 of 10
    The pump shall start within 8 ms unless
    ACME Controller Specification Rev B
    Page 4 of 10
    the door is open.
    """
  found = found_in(source)
  expect found.map(it => it.wording) == [
    "The fan shall start within 5 ms.",
    "The pump shall start within 8 ms unless the door is open.",
  ]
  expect found.all(it => it.section == "Timing" and it.clause == "3.1")
  expect found.map(it => it.quotation(source)) == [
    "The fan shall start within 5 ms",
    "The pump shall start within 8 ms unless […] the door is open",
  ]
}
