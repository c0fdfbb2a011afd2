fn words_of(source: Str) -> List<Text> { read(source).map(row => row.words) }

fn marked(source: Str) -> List<Text> {
  read(source).filter(row => row.may_govern).map(row => row.words)
}

test "a row is the customer's words on one line, without its clause number or a page's lines" {
  source = "3 Maintenance\n3.1 These apply  only\nPage 2 of 9\nin “test” mode."
  expect words_of(source) == ["Maintenance", "These apply only in “test” mode."]
  expect read(source)[1].spans.map(span => "{source[span.from..span.to]}")
    == ["These apply  only", "in “test” mode."]
}

test "a row has its list, with bullets and letters but no numbers" {
  expect words_of("These apply in:\n- flight;\n- test.") == ["These apply in: - flight; - test."]
  expect words_of("These apply in:\n(a) flight\n(b) test")
    == ["These apply in: (a) flight (b) test"]
  expect words_of("3.1 If hot, the following apply.\n3.1.1 It shall stop.\n3.1.2 It shall hum.")
    == ["If hot, the following apply. It shall stop. It shall hum."]
}

test "a line that's wrapped inside a word is joined up again" {
  sentence = "These apply to the self-test and the pre- and post-flight read/write checks - all."
  (whole, wrapped) = each(
    ("self-", "self-\n"),
    ("read/", "read/\r\n"),
    ("pre- ", "pre-\n"),
    ("checks - ", "checks -\n"),
  )
  expect words_of(sentence.replace(whole, wrapped)) == [sentence]
}

test "a heading or a sentence that doesn't bind is marked by a condition or a word such as apply" {
  expect marked("""
    1 In safe mode
    The key is red. The limits apply. Table 2 applies. One exception is the fan.
    The lamp is off during boot. If hot, the fan shall run. The drive shall apply the brake.
    2 Exceptions
    All times are within 5 ms. Day mode follows. It is not applicable.
    """)
    == [
      "In safe mode",
      "The limits apply.",
      "Table 2 applies.",
      "One exception is the fan.",
      "The lamp is off during boot.",
    ]
}

expect read("").is_empty()
