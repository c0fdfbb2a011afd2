import ./helpers { doubts, is_held, split, split_fully }

test "a sentence stays whole if more duties may fall under a phrase after and" {
  phrase = each("on a watchdog alarm", "for critical tasks", "with the door open", "by default")
  source = each(
    "The kernel shall log the fault and, {phrase}, restart the task and notify the host.",
    "The kernel shall log the fault but, {phrase}, restart the task and notify the host.",
    "The kernel shall log the fault, and {phrase}, stop the motor and apply the brake.",
  )
  expect split(source) == [source] and is_held(source, :condition)
}

test "a phrase that opens the last duty goes with it" {
  source =
    "The kernel shall log the fault, notify the host and, for critical tasks, restart the task."
  expect split(source) == [
    "The kernel shall log the fault.",
    "The kernel shall notify the host.",
    "The kernel shall, for critical tasks, restart the task.",
  ]
}

test "a phrase before a second shall goes with all of its duties" {
  source = "The kernel shall log the fault and, on a watchdog alarm, shall stop the motor and "
    + "apply the brake."
  expect split(source) == [
    "The kernel shall log the fault.",
    "The kernel, on a watchdog alarm, shall stop the motor.",
    "The kernel, on a watchdog alarm, shall apply the brake.",
  ]
}

test "objects stay together if a phrase opens one of them" {
  source = "The kernel shall support mutexes and, on multicore targets, spinlocks and barriers."
  expect split(source) == [source] and split_fully(source) == [source]
}

test "a split at a phrase that speaks of an order is only offered" {
  source = "It shall log the fault and, in turn, restart the task."
  expect split(source) == [source] and doubts(source) == [:order]
  expect split_fully(source) == ["It shall log the fault.", "It shall, in turn, restart the task."]
}
