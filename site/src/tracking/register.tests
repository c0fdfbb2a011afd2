fn worded(wording: Str, section: Str = "") -> Requirement {
  Requirement { wording, own_words: wording, section }
}

test "a retired identifier comes back only for the same words under the same heading" {
  var register = Register()
  expect register.issue([worded("a"), worded("b")], [none, none]) == [0, 1]
  expect register.issue([worded("b, reworded")], [1]) == [1]
  expect register.issue([worded("c"), worded("a", section: "Other")], [0, 0]) == [2, 3]
  expect register.issue([worded("a")], [0]) == [0]
  expect register.entries.map(entry => entry.is_out_of_force) == [false, true, true, true]
}

test "an identifier that's proposed twice, or was never given, isn't used" {
  var register = Register()
  _ = register.issue([worded("a")], [none])
  expect register.issue([worded("a"), worded("a"), worded("b")], [0, 0, 7]) == [0, 1, 2]
}

expect label(0) == "REQ-001" and label(1233) == "REQ-1234"

test "a retired identifier comes back only with the same context" {
  var register = Register()
  by_day = Requirement { ..worded("a"), context: ["By day."] }
  _ = register.issue([by_day], [none])
  _ = register.issue([], [])
  expect register.issue([worded("a")], [0]) == [1]
  expect register.issue([by_day], [0]) == [0]
}
