import ../drawing { pick }
import ./helpers { doubts, is_held, phrase_parts, split, split_by, split_fully }

test "an aside may have its own commas, and its own and, or, only or no" {
  phrase = each(
    "on an alarm, a brownout or a stall",
    "on an alarm, inside the cabinet",
    "with the door open and the key held",
    "with no operator present",
    "only on Mondays",
    "where the host must wait",
    "in order to save power",
  )
  expect split("It shall, {phrase}, stop the motor and halt.")
    == ["It shall, {phrase}, stop the motor.", "It shall, {phrase}, halt."]
}

test "objects and a list's items inherit an aside" {
  expect split("It shall, at a minimum, support CAN, SPI and USB.") == [
    "It shall, at a minimum, support CAN.",
    "It shall, at a minimum, support SPI.",
    "It shall, at a minimum, support USB.",
  ]
  expect split("It shall, by default:\n- log the task and halt\n- hum") == [
    "It shall, by default: log the task.",
    "It shall, by default: halt.",
    "It shall, by default: hum.",
  ]
}

test "an aside goes with just its own binding word" {
  expect split(
    "It shall hum and shall, by default, log faults, clear counters and notify the host."
  )
    == [
      "It shall hum.",
      "It shall, by default, log faults.",
      "It shall, by default, clear counters.",
      "It shall, by default, notify the host.",
    ]
}

test "a sentence stays whole if the end of its aside is unclear" {
  source = each(
    "It shall, on an alarm stop the motor and apply the brake.",
    "It shall, stop the motor, log the fault and halt.",
    "It shall, in a safe, controlled manner, stop the motor and halt.",
    "It shall, in a safe, clear manner, stop the motor and halt.",
    "It shall, on start, reset and shutdown, log the time and halt.",
    "It shall, on start, reset and shutdown, where the host must wait, log the time and halt.",
    "It shall, to save power, dim the lamp and slow the fan, log the time and halt.",
    "The fan shall spin, and the unit will, on an alarm, stop the motor and apply the brake.",
    "It will, where the host must wait, stop the motor and apply the brake.",
  )
  expect is_held(source, :phrase)
}

test "the rules for negations, alternatives and conditions still hold around an aside" {
  expect is_held("It shall, at no time, open the door and start the pump.", :negation)
  expect is_held("It shall, alternatively, stop the motor and halt.", :alternatives)
  expect is_held("It shall, by one of these means, report:\n- CAN\n- SPI", :alternatives)
  expect is_held("It shall log the fault and shall, if hot, open the vent.", :condition)
}

test "any split under an aside that speaks of an order is only offered" {
  phrase = each("in this order", "in turn", "sequentially", "in succession")
  duties = each("stop the motor and halt", "send the header and the body", "send:\n- x\n- y")
  source = "It shall, {phrase}, {duties}."
  expect doubts(source) == [:order] and split(source).size == 1 and split_fully(source).size == 2
}

expect doubts("It shall, one after the other, stop the motor and halt.") == [:order]

const bindings: List<Text> = ["shall", "must also", "will", "is required to", "shall be able to"]

const predicates: List<Text> = [
  "stop the thing0 and apply the thing1",
  "log thing0, quiesce the thing1 and notify the thing2 if idle",
  "record the thing0, the thing1 and the thing2",
  "detect and report the thing0",
  "be logged and counted as thing0",
  "provide the following:\n- the thing0 and the thing1\n- the thing2",
]

test "a phrase after a binding word is in all of that word's requirements, and is never one itself" (
  binding: u8,
  first_part: u8,
  second_part: u8?,
  predicate: u8,
  follows_clause: Bool,
  switches: u8,
) {
  rest = second_part.map(it => ", {pick(phrase_parts, it)}") else ""
  start = "unit {pick(bindings, binding)}, {pick(phrase_parts, first_part)}{rest}, "
  opening = if follows_clause { "The fan shall spin, and the" } else { "The" }
  for wording in split_by("{opening} {start}{pick(predicates, predicate)}.", switches) {
    if wording is "The fan shall spin." | "The fan shall spin if idle." { continue }
    expect wording.contains(start) and wording.contains("thing")
  }
}
