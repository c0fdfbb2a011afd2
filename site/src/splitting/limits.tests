import ./helpers { doubts, split, split_fully }

test "a closing amount is left with the last duty, and the split is only offered" {
  source = "The kernel shall support 64 tasks and use no more than 32 kB of RAM."
  expect split(source) == [source] and doubts(source).size == 1
  expect split_fully(source)
    == ["The kernel shall support 64 tasks.", "The kernel shall use no more than 32 kB of RAM."]
}

test "a condition after a closing amount still goes to every piece" {
  start = "The regulator shall"
  limit = "within 2 bar of the setpoint"
  source = "{start} start the pump and keep the pressure {limit} unless the key is held."
  expect split(source) == [source] and doubts(source).size == 1
  expect split_fully(source) == [
    "{start} start the pump unless the key is held.",
    "{start} keep the pressure {limit} unless the key is held.",
  ]
}

test "a closing deadline is shared" {
  expect split("The kernel shall block the sender and raise an event within 2 ms.") == [
    "The kernel shall block the sender within 2 ms.",
    "The kernel shall raise an event within 2 ms.",
  ]
}
