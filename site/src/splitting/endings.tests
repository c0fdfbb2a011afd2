import ./helpers { doubts, is_held, split, split_fully }

test "a closing condition is shared along with the words that modify it" {
  ending = each(", but never when idle", " solely when idle", " just before shutdown")
  expect split("It shall log the fault and stop the motor{ending}.")
    == ["It shall log the fault{ending}.", "It shall stop the motor{ending}."]
}

test "a sentence stays whole if those words may be about just the last duty" {
  ending = each(", other than when idle", ", save when idle", " 5 ms after reset")
  expect is_held("It shall log the fault and stop the motor{ending}.", :condition)
}

test "a word that only looks like one of them doesn't stop a split" {
  expect split_fully("It shall log the fault and save when idle.").size == 2
  expect split(
    "It shall log the fault within 1 ms and stop the motor within 5 ms after reset."
  ).size == 2
}

test "the condition of a closing prohibition isn't given to other duties unasked" {
  source =
    "It shall log the fault and shall not restart {each("unless", "before")} the key is held."
  expect split(source) == [source] and doubts(source) == [:reach]
  expect split("It shall not log and shall not restart unless the key is held.").size == 2
  expect split("It shall log the fault and shall not restart.").size == 2
}
