import ./helpers { doubts, is_held, split, split_fully }

test "a closing condition is shared along with the words that modify it" {
  ending = each(", but never when idle", " solely when idle", " just before shutdown")
  expect split("It shall log the fault and stop the motor{ending}.")
    == ["It shall log the fault{ending}.", "It shall stop the motor{ending}."]
}

test "a sentence stays whole if those words may be about just the last duty" {
  ending = each(", other than when idle", ", save when idle", " 5 ms after reset")
  expect is_held("It shall log the fault and stop the motor{ending}.", :condition)
}

test "a word that only looks like one of them doesn't stop a split" {
  expect split_fully("It shall log the fault and save when idle.").size == 2
  expect split(
    "It shall log the fault within 1 ms and stop the motor within 5 ms after reset."
  ).size == 2
}

test "the condition of a closing prohibition isn't given to other duties unasked" {
  source =
    "It shall log the fault and shall not restart {each("unless", "before")} the key is held."
  expect split(source) == [source] and doubts(source) == [:reach]
  expect split("It shall not log and shall not restart unless the key is held.").size == 2
  expect split("It shall log the fault and shall not restart.").size == 2
}

test "a closing phrase with on or at is left with the last duty, and the split is only offered" {
  phrase = each(" on an emergency stop signal", " at 90 degrees", ", on overspeed", " (on a stall)")
  source = "The drive shall stop the motor and {each("", "shall ")}apply the brake{phrase}."
  expect split(source) == [source]
  expect split_fully(source)
    == ["The drive shall stop the motor.", "The drive shall apply the brake{phrase}."]
}

test "duties that each have such a phrase or a condition are split unasked" {
  (own, link) = each(("on overcurrent", "and"), ("at 90 degrees", "and"), ("if hot", "and shall"))
  expect split("The drive shall stop the motor {own} {link} apply the brake on overspeed.")
    == ["The drive shall stop the motor {own}.", "The drive shall apply the brake on overspeed."]
}

test "a phrase that's known to be a condition, or that every piece gets, needs no asking" {
  expect split("It shall stop the motor and apply the brake on reset.")
    == ["It shall stop the motor on reset.", "It shall apply the brake on reset."]
  expect split("It shall detect and report overruns on the bus.")
    == ["It shall detect overruns on the bus.", "It shall report overruns on the bus."]
}

test "an on that closes no duty doesn't stop a split" {
  source = each(
    "It shall stop the motor on overcurrent and apply the brake.",
    "It shall stop the motor and, on an alarm, apply the brake.",
    "It shall stop the motor and switch the lamp on.",
    "It shall stop the motor and shall switch the lamp on within 5 ms.",
    "The fan shall stop and the lamp on the panel shall glow.",
    "It shall stop the motor and provide:\n- CAN on ARM",
    "It shall:\n- stop the motor\n- apply the brake on overspeed",
  )
  expect split(source).size == 2
}
