import ./passages

fn words_without(source: Str, dropped: [Str]) -> List<Word> {
  passages.read(source)[0].words.filter(word => not dropped.has(word.lower))
}

test "words from several places read as one sentence" {
  source = "the unit shall:\n- Log (in\n  full)"
  chosen = words_without(source, [":", "-"])
  expect sentence(source, chosen) == "The unit shall log (in full)."
  expect spans(source, chosen) == [Span { from: 0, to: 14 }, Span { from: 18, to: 33 }]
}

test "a name keeps its case" {
  name = each("RESET", "A")
  source = "errno shall hold:\n- {name}"
  expect sentence(source, words_without(source, [":", "-"])) == "errno shall hold {name}."
}

test "a number that starts with its point stays apart from the word before" {
  source = "It shall take 1 .5 ms step"
  expect plain_text(source, words_without(source, [])) == source
}
