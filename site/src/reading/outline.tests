fn last_section(source: Str) -> Text { sections(source, passages.read(source)).last() else "" }

test "a heading is under those whose numbers its own starts with" {
  expect last_section("1 Fan\n1.1 Motor\n1.1.1 Timing\nIt shall stop.") == "Fan › Motor › Timing"
  expect last_section("1 Fan\n1.1 Motor\n1.2 Timing\nIt shall stop.") == "Fan › Timing"
  expect last_section("1 Fan\n12.1 Timing\nIt shall stop.") == "Timing"
}

test "a document's title is only the heading of what comes straight after it" {
  expect last_section("Kestrel, edition 2\n\n1 Fan\nIt shall stop.") == "Fan"
  expect last_section("# Kestrel\n## Fan\nIt shall stop.") == "Fan"
  expect last_section("# Kestrel\nIt shall stop.") == "Kestrel"
  expect last_section("# Fan\n## Timing\n# Pump\n## Timing\nIt shall stop.") == "Pump › Timing"
}

expect last_section("It shall stop.") == ""

test "a Markdown title is above all that follows, though it's left out of their names" {
  all = passages.read("# Kestrel\n## Fan\nIt shall stop.\n## Pump\nIt shall run.")
  expect headings(all) == [[0], [0, 1], [0, 1], [0, 3], [0, 3]]
}
