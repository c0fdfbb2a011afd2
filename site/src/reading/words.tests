fn texts(source: Str) -> List<Text> {
  scan(source, Span { from: 0, to: source.size })
    .map(word => "{source[word.span.from..word.span.to]}")
}

expect texts("Stop, then wait.") == ["Stop", ",", "then", "wait", "."]
expect texts("2.5 µs and/or 1,000\u{a0}ticks") == ["2.5", "µs", "and/or", "1,000", "ticks"]
expect texts("a,b (mustn’t)") == ["a", ",", "b", "(", "mustn’t", ")"]
expect texts(" \r\n").is_empty()

test "the words are the whole text, apart from its spaces" (source: Text) {
  expect texts(source).join("").char_list() == source.char_list().filter(char => not is_space(char))
}
