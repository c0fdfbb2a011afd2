import ../drawing { pick }
import ./helpers { doubts, is_held, split, split_by, split_fully }

test "a closing amount is left with the last duty, and the split is only offered" {
  source = "The kernel shall support 64 tasks and use no more than 32 kB of RAM."
  expect split(source) == [source] and doubts(source) == [:amount]
  expect split_fully(source)
    == ["The kernel shall support 64 tasks.", "The kernel shall use no more than 32 kB of RAM."]
}

test "a condition after a closing amount still goes to every piece" {
  start = "The regulator shall"
  limit = "within 2 bar of the setpoint"
  source = "{start} start the pump and keep the pressure {limit} unless the key is held."
  expect split(source) == [source] and doubts(source) == [:amount]
  expect split_fully(source) == [
    "{start} start the pump unless the key is held.",
    "{start} keep the pressure {limit} unless the key is held.",
  ]
}

test "a closing deadline is shared" {
  expect split("The kernel shall block the sender and raise an event within 2 ms.") == [
    "The kernel shall block the sender within 2 ms.",
    "The kernel shall raise an event within 2 ms.",
  ]
}

test "a deadline is no later than anything, or within a number and a unit of time" {
  deadline = each(
    "no later than the next tick",
    "no later than the last tick within the frame",
    "within 1.5 s of the fault",
    "within 500µs",
    "within twenty-five milliseconds",
    "within ten (10) seconds",
    "within 50 clock cycles",
  )
  expect split("It shall log the task and halt {deadline}.")
    == ["It shall log the task {deadline}.", "It shall halt {deadline}."]
}

test "a period, or not later than, is shared on request" {
  ending = each("every 100 ms", "once per second", "not later than noon")
  source = "It shall log the task and halt {ending}."
  expect doubts(source) == [:reach]
  expect split_fully(source) == ["It shall log the task {ending}.", "It shall halt {ending}."]
}

test "a closing in, with a time, is shared on request" {
  ending = each("in 5 ms", "in less than 5 ms", "in under 5 ms")
  source = "The drive shall stop the motor and apply the brake {ending}."
  expect split(source) == [source] and doubts(source) == [:reach]
  expect split_fully(source)
    == ["The drive shall stop the motor {ending}.", "The drive shall apply the brake {ending}."]
}

test "a closing in is no deadline unless it gives just a length of time" {
  ending = each("in 5 kB", "in less than 5 kB", "in RAM", "in 1 ms steps", "in 24 hour format")
  expect split("It shall stop the motor and log the time {ending}.")
    == ["It shall stop the motor.", "It shall log the time {ending}."]
}

test "a closing limit that's no deadline is an amount" {
  limit = each(
    "within 5 m",
    "within seconds",
    "within the partition",
    "to within 2 %",
    "at not less than 2 bar",
    "for no longer than 5 s",
    "no more than once per second",
  )
  source = "It shall log the task and hold the load {limit}."
  expect doubts(source) == [:amount]
  expect split_fully(source) == ["It shall log the task.", "It shall hold the load {limit}."]
}

test "what's shared on either side of an amount is still shared" {
  expect split_fully("It shall measure and report the load to within 2 kg within 5 s.") == [
    "It shall measure the load within 5 s.",
    "It shall report the load to within 2 kg within 5 s.",
  ]
  expect split_fully("It shall start the pump and keep the load, when hot, within 2 kg.")
    == ["It shall start the pump, when hot.", "It shall keep the load, when hot, within 2 kg."]
  expect split_fully("It shall detect and report these within the partition:\n- x")
    == ["It shall detect these: x.", "It shall report these within the partition: x."]
}

test "an amount isn't part of a condition that a comma has closed" {
  expect split_fully("It shall start the pump and, if hot, keep the load within 2 kg.")
    == ["It shall start the pump.", "It shall, if hot, keep the load within 2 kg."]
  expect is_held("It shall start the pump and keep, when hot, the load within 2 kg.", :condition)
}

test "a closing amount is left with the last object, and the split is only offered" {
  source = "It shall provide a timer and a heap of no more than 32 kB."
  expect doubts(source) == [:amount]
  expect split_fully(source)
    == ["It shall provide a timer.", "It shall provide a heap of no more than 32 kB."]
}

test "a closing amount is in doubt even after another limit, but not after another shall" {
  expect doubts("It shall respond within 2 ms and use no more than 32 kB.") == [:amount]
  expect split("It shall respond and shall use no more than 32 kB.")
    == ["It shall respond.", "It shall use no more than 32 kB."]
}

test "a limit inside a closing condition goes to every piece" {
  condition = each(
    "if the load is within 2 kg",
    "if the load on startup falls within 2 kg",
    "after no more than 3 retries",
    "on a failure within the kernel",
  )
  expect split("It shall log the task and halt {condition}.")
    == ["It shall log the task {condition}.", "It shall halt {condition}."]
}

test "a sentence stays whole if leaving out its amount could lose a condition or an alternative" {
  expect is_held("It shall start the pump and keep the load during boot within 2 kg.", :condition)
  expect is_held("It shall start the pump and keep the load within 2 kg or 5 %.", :alternatives)
  expect is_held("It shall open the valve at no less than 5 bar and close the vent.", :condition)
}

// In each, the last duty is the one with thing1.
const pairs_of_duties: List<Text> = [
  "start the thing0 and keep the thing1",
  "start the thing0, log the time, and keep the thing1",
  "start the thing0 within 1 ms and keep the thing1",
  "start the thing0 and, if idle, keep the thing1",
  "start the thing0 and keep, if idle, the thing1",
  "start the thing0 and shall keep the thing1",
  "keep the thing0 and the thing1",
  "send the thing0 and the thing1 to the host",
  "send the thing0 to the disk and the thing1 to the host",
  "detect and report1 the thing0",
]

const closing_amounts: List<Text> = [
  "within 77 bar of the setpoint",
  "no more than 77 kB",
  "not less than 77 V",
  "within zone 77",
  "at not less than 77 bar",
  "using no fewer than 77 bits",
  "to within 77 m",
  "no longer than 77 ms",
  "no more than once every 77 ms",
]

const before_amounts: List<Text> = ["", " within 2 ms", " every 5 ms", ", when hot,", " on reset"]

const after_amounts: List<Text> = [
  "",
  " within 3 s",
  " unless the key is held",
  ". It shall then hum",
]

test "a duty's amount stays with that duty, and no other gets it" (
  duties: u8,
  before: u8,
  amount: u8,
  after: u8,
  switches: u8,
) {
  limit = pick(closing_amounts, amount)
  ending = "{pick(before_amounts, before)} {limit}{pick(after_amounts, after)}"
  for wording in split_by("It shall {pick(pairs_of_duties, duties)}{ending}.", switches) {
    is_last_duty = wording.contains("thing1") or wording.contains("report1")
    expect if is_last_duty { wording.contains(limit) } else { not wording.contains("77") }
    if ending.contains("unless") { expect wording.contains("unless the key is held") }
  }
}

const deadlines_with_in: List<Text> = [
  "in 5 ms",
  "in less than 5 ms",
  "in under 5 ms",
  "in 500µs",
  "in less than ten (10) clock cycles",
]

const before_deadlines: List<Text> = [",", " on overcurrent", " to within 2 kg", " if hot"]

test "in 5 ms is split just as not later than 5 ms is" (
  duties: u8,
  before: u8,
  deadline: u8,
  after: u8,
  switches: u8,
) {
  start =
    "It shall {pick(pairs_of_duties, duties)}{pick(before_amounts + before_deadlines, before)}"
  (written, known) = (pick(deadlines_with_in, deadline), "not later than 5 ms")
  source = "{start} {written}{pick(after_amounts, after)}."
  model = source.replace(written, known)
  expect split(source).map(it => it.replace(written, known)) == split(model)
  expect split_by(source, switches).map(it => it.replace(written, known))
    == split_by(model, switches)
}
