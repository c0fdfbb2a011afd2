import ../drawing { pick }
import ./helpers { doubts, is_held, split, split_by, split_fully }

test "each verb inherits the subject and the conditions at both ends" {
  expect split("If late, it shall log the task, reset counters and quiesce the bus only when idle.")
    == [
      "If late, it shall log the task only when idle.",
      "If late, it shall reset counters only when idle.",
      "If late, it shall quiesce the bus only when idle.",
    ]
}

test "a condition between commas is inherited" {
  expect split("It shall, if not idle, log the task and halt.")
    == ["It shall, if not idle, log the task.", "It shall, if not idle, halt."]
}

test "a deadline at the end is shared, unless an earlier verb has its own" {
  expect split("It shall log the task and halt within 2 ms.")
    == ["It shall log the task within 2 ms.", "It shall halt within 2 ms."]
  expect split("It shall log the task within 1 ms and halt within 2 ms.")
    == ["It shall log the task within 1 ms.", "It shall halt within 2 ms."]
}

test "a sentence stays whole if a split would leave a duty without a timing that it may share" {
  source = each(
    "It shall within 5 ms log the fault and stop the motor.",
    "It shall log the fault and within 5 ms, stop the motor and apply the brake.",
    "It shall log the fault, within 5 ms stop the motor and apply the brake.",
    "It shall log the fault and then within 5 ms stop the motor and apply the brake.",
    "It shall log the fault and stop the motor (within 5 ms).",
    "It shall log the fault and hold the load within 2 kg within 5 ms within 3 m.",
    "Within 5 ms of reset the fan shall stop and the pump shall start.",
    "Every 5 ms the fan shall stop and the pump shall start within 1 ms.",
  )
  expect is_held(source, :timing)
}

test "a timing that's plainly one duty's own doesn't stop a split" {
  source = each(
    "It shall log the fault within 5 ms and stop the motor.",
    "It shall log the fault within 5 ms and, for safety, stop the motor.",
    "It shall log the fault, within 5 ms, and stop the motor.",
    "It shall log the fault and within 5 ms, stop the motor.",
    "It shall log the fault and shall stop the motor within 5 ms.",
    "It shall log the fault and notify the host, which replies within 5 ms.",
  )
  found = split(source)
  expect found.size == 2 and found.count(wording => wording.contains("5 ms")) == 1
}

test "clauses that each open with a deadline can be split, and keep their own" {
  source = "Within 5 ms the fan shall stop and within 9 ms the pump shall start."
  expect split(source) == [source]
  expect split_fully(source)
    == ["Within 5 ms the fan shall stop.", "within 9 ms the pump shall start."]
}

test "an exception in the next sentence is shared" {
  expect split("It shall log the task and halt. This does not apply to tests.") == [
    "It shall log the task. This does not apply to tests.",
    "It shall halt. This does not apply to tests.",
  ]
}

test "verbs can share an object, or a list" {
  expect split("It shall detect and report overruns.")
    == ["It shall detect overruns.", "It shall report overruns."]
  expect split("It shall detect and report:\n- x\n- y")
    == ["It shall detect x.", "It shall detect y.", "It shall report x.", "It shall report y."]
}

test "passive verbs are split" {
  expect split("Faults shall be logged and counted.")
    == ["Faults shall be logged.", "Faults shall be counted."]
}

test "a later negation stays with its own verb" {
  expect split("It shall log the task but not restart the bus.")
    == ["It shall log the task.", "It shall not restart the bus."]
}

test "verbs under one negation stay together" {
  source = each(
    "It shall not open the door and start the pump.",
    "It mustn't open the door and start the pump.",
    "No task shall open the door and start the pump.",
  )
  expect is_held(source, :negation)
}

test "an or among the verbs keeps them all together" {
  source = each(
    "It shall log the task and halt or wait.",
    "It shall wait or log the task and halt.",
    "It shall either log the task and halt, or wait.",
    "It shall log the task and halt if hot, or wait.",
  )
  expect is_held(source, :alternatives)
}

test "an and inside a condition is never cut" {
  expect is_held("It shall halt if tasks overrun and miss the tick.", :condition)
  expect split_fully("It shall halt if the read and write flags are set.").size == 1
}

test "an and inside a condition isn't cut for having another condition after it" {
  source = each(
    "It shall halt if tasks overrun and miss the tick during boot.",
    "It shall halt if a task overruns and misses the tick during boot.",
    "It shall halt if tasks overrun and, on reset, block the bus.",
  )
  expect is_held(source, :condition)
  expect split("It shall start the fan if loads rise and stop the fan if loads fall.").size == 2
  expect split("It shall halt if tasks overrun, and log the fault during boot.").size == 2
  expect split("It shall halt if the task overruns and log the fault during boot.").size == 2
}

test "a duty goes without another's condition if its own says when it applies" {
  (first, second) = each(
    ("if hot", "if cold"),
    ("during boot", "on reset"),
    ("unless idle", "except in tests"),
    ("unless idle", "if hot"),
    ("for each task", "without braking"),
  )
  expect split("It shall log the fault {first} and stop the motor {second}.")
    == ["It shall log the fault {first}.", "It shall stop the motor {second}."]
}

test "a duty that's only qualified may still be under another's condition" {
  qualifier = each(
    " without braking",
    " for each axle",
    " until idle",
    " after 5 s",
    " as soon as possible",
    " where necessary",
    ", which restarts on reset",
    " (which shall coast)",
  )
  expect is_held("It shall log the fault if hot and stop the motor{qualifier}.", :condition)
}

test "a condition that opens a duty may govern the next, even with no commas around it" {
  opening = each("if hot", "only if hot", "then if hot")
  source = "It shall log the fault and {opening} stop the motor and notify the host on reset."
  expect is_held(source, :condition)
}

test "a condition of a duty's own doesn't free it from a closing one of another kind" {
  source = each(
    "It shall log the fault for each task and stop the motor if hot.",
    "It shall log the fault if hot and stop the motor if cold (unless idle).",
  )
  expect is_held(source, :condition)
}

test "a shall in brackets doesn't free a duty from an earlier negation" {
  source = "It shall log the fault and not open the door and start the pump (which shall run)."
  expect is_held(source, :negation)
}

test "a cut that may be a misreading is only offered" {
  expect doubts("It shall provide start and stop commands.") == [:ambiguous]
  expect doubts("It shall allow users to start the pump and stop the fan.") == [:ambiguous]
  expect doubts("It shall halt and report the fault.") == [:reach]
  expect doubts("It shall log the fault and halt until reset.") == [:reach]
  expect doubts("It shall open the valve and close it.") == [:pronoun]
  expect doubts("It shall save the log and then halt.") == [:order]
}

test "a condition needn't start with if" {
  expect split("It shall log the event and halt should the door open.").size == 1
  expect split_fully("It shall log the event and halt for pressures above 5 bar.") == [
    "It shall log the event for pressures above 5 bar.",
    "It shall halt for pressures above 5 bar.",
  ]
}

test "any phrase between commas after the binding word is inherited" {
  phrase = each(
    "on a watchdog alarm",
    "at a minimum",
    "by default",
    "with the door open",
    "at the end of each frame",
  )
  expect split("The drive shall, {phrase}, stop the motor and apply the brake.")
    == ["The drive shall, {phrase}, stop the motor.", "The drive shall, {phrase}, apply the brake."]
}

test "a phrase between commas and a closing condition are both inherited" {
  expect split(
    "The kernel shall, at a minimum, log the fault and notify the host if the queue is full."
  )
    == [
      "The kernel shall, at a minimum, log the fault if the queue is full.",
      "The kernel shall, at a minimum, notify the host if the queue is full.",
    ]
}

test "steps in an order are only split on request" {
  source = "The kernel shall, in order, stop the tasks, flush the log and reset."
  expect split(source) == [source] and doubts(source) == [:order]
  expect split_fully(source) == [
    "The kernel shall, in order, stop the tasks.",
    "The kernel shall, in order, flush the log.",
    "The kernel shall, in order, reset.",
  ]
}

test "a closing condition in other words isn't lost to the first duty" {
  condition = each(
    "in the event a stall occurs",
    "in response to a stall",
    "in the presence of a fault",
    "till the key is held",
    "iff the key is held",
  )
  source = "It shall log the fault and stop the motor {condition}."
  expect split(source).all(wording => wording.contains(condition))
  expect split_fully(source)
    == ["It shall log the fault {condition}.", "It shall stop the motor {condition}."]
}

test "a timing in front of a duty is never lost to the next, whatever leads up to it" (
  link: u8,
  timing: u8,
  switches: u8,
) {
  start = "It shall log the fault{pick([",", ";", " and", ", and", ", then", " and then"], link)}"
  limit =
    pick(["within 5 ms", "within 5 ms of a stall", "no later than noon", "every 5 ms"], timing)
  for wording in split_by("{start} {limit} stop the thing0 and apply the thing1.", switches) {
    if wording.contains("thing") { expect wording.contains(limit) }
  }
}
