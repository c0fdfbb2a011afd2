test "a subject has no articles, capitals or conditions" {
  start = each(
    "The output of Channel A",
    "An output of a channel A",
    "If the host sends a frame the output of the channel A",
    "Within 5 ms, the output of channel A",
    "If hot then output of channel A",
    "The output of channel A (if fitted)",
    "The output of channel A only when hot",
    "If hot the output of channel A, by default,",
    "The output of channel A, such as stalls, slips and jams,",
  )
  expect subject_of("{start} shall trip.") == "output of channel a"
}

test "a subject runs up to the binding word of its own clause" {
  expect subject_of("Tasks that must wait shall yield.") == "tasks that must wait"
  expect subject_of("The fan must stop or the pump shall start.") == "fan"
  expect subject_of("Recursion is not permitted.") == "recursion"
}

expect subject_of("A shall trip.") == "a"
expect subject_of("If hot channel A shall trip.") == "if hot channel a"
expect subject_of("If hot, at least two fans shall run.") == "at least two fans"
expect subject_of("When the fan stops it shall trip.") is none

test "any text has a subject or none" (wording: Text) { _ = subject_of(wording) }
