import ../drawing { pick }
import ./helpers { doubts, is_held, split, split_by, split_fully }

test "a phrase that describes an object stays whole with it, and so do later objects" {
  source = each(
    "The kernel shall support common buses, including CAN, SPI and I2C.",
    "The kernel shall provide mutexes, with priority inheritance, and semaphores.",
    "The kernel shall erase all memory, other than the bootloader and the log.",
  )
  expect split(source) == [source] and split_fully(source) == [source]
}

test "a duty before a description is still split off" {
  source = "The kernel shall log the fault and provide common buses, including CAN, SPI and I2C."
  expect split(source) == split_fully(source)
  expect split(source) == [
    "The kernel shall log the fault.",
    "The kernel shall provide common buses, including CAN, SPI and I2C.",
  ]
}

test "objects that each open with a preposition are still split" {
  expect split("The kernel shall run on ARM, on RISC-V and on x86.") == [
    "The kernel shall run on ARM.",
    "The kernel shall run on RISC-V.",
    "The kernel shall run on x86.",
  ]
}

test "objects that each open with a preposition are split in any duty" {
  targets = "on ARM, on RISC-V and on x86"
  expect split("It shall log the fault, run {targets}, and halt.").size == 5
  expect split("It shall, by default, run {targets}.").size == 3
  expect split("It shall run:\n- {targets}").size == 3
  expect split_fully("It shall run on ARM, including Cortex-M and Cortex-R.").size == 1
}

test "a duty after a description is still split off" {
  first = each(
    "provide buses, including CAN, SPI, and I2C",
    "provide commands, namely, start, stop and reset",
    "provide mutexes, with priority inheritance, and semaphores",
    "erase all memory, other than the bootloader and the log",
    "provide a watchdog, which resets the board",
    "provide a watchdog, which shall reset the board",
    "stop the fan, to protect the motor",
  )
  second = each("log the fault", "shall log the fault")
  expect split("It shall {first}, and {second}.")
    == ["It shall {first}.", "It shall log the fault."]
}

test "a series of duties goes on after a description" {
  start = each("It shall log the fault, with its time", "It shall keep a log, which is circular")
  expect split("{start}, notify the host and halt.")
    == ["{start}.", "It shall notify the host.", "It shall halt."]
  expect split("It shall log the fault, with its time, reset counters and notify the host.").size
    == 3
  expect split("It shall log the fault, with its time, shall wait and shall halt.").size == 3
  expect split("Faults shall be logged, with a time, and counted.")
    == ["Faults shall be logged, with a time.", "Faults shall be counted."]
}

test "the verbs in a description aren't duties" {
  source = each(
    "It shall provide commands, namely start, stop and reset.",
    "It shall provide mutexes, with lock, unlock and test calls.",
    "It shall provide a watchdog, which resets the board, and notifies the host.",
    "It shall provide a watchdog, which can reset the board and notify the host.",
    "It shall provide a watchdog, which shall reset the board and shall notify the host.",
    "It shall stop the fan, to protect the motor and limit the current.",
  )
  expect split_fully(source) == [source]
}

test "a description goes with just its own object" {
  expect split_fully("It shall provide semaphores and mutexes, with priority inheritance.")
    == ["It shall provide semaphores.", "It shall provide mutexes, with priority inheritance."]
  expect split("It shall send the time and the faults, including stalls, to the host if idle.") == [
    "It shall send the time to the host if idle.",
    "It shall send the faults, including stalls, to the host if idle.",
  ]
  expect split_fully(
    "It shall provide the timers and the buses, such as CAN, in particular CAN FD."
  )
    == [
      "It shall provide the timers.",
      "It shall provide the buses, such as CAN, in particular CAN FD.",
    ]
}

test "a split is only offered if a description may be about more than its object" {
  expect doubts("It shall send the log and the status, to the host.") == [:reach]
  expect doubts("It shall record the task and the time, with the same clock.") == [:reach]
  expect doubts("It shall record the task and the time, which use the same clock.") == [:together]
  expect doubts("It shall open the valve and close the vent, with its motor.") == [:pronoun]
}

test "a condition, an alternative or an amount in a description still acts as one" {
  expect split("It shall record the task and the time, on reset.")
    == ["It shall record the task, on reset.", "It shall record the time, on reset."]
  expect is_held("It shall log the fault and keep a count, which is cleared on reset.", :condition)
  expect is_held("It shall log the fault and provide buses, including CAN or SPI.", :alternatives)
  expect doubts("It shall log the fault and provide a heap, which holds no more than 32 kB.")
    == [:amount]
  expect split_fully("It shall measure and report the load, to within 2 kg.")
    == ["It shall measure the load.", "It shall report the load, to within 2 kg."]
  expect is_held(
    "It shall measure and report the load, with an error of no more than 2 kg.",
    :phrase,
  )
}

test "a list is expanded under a description, unless it's a list of exemptions" {
  expect split("It shall support buses, including:\n- CAN\n- USB")
    == ["It shall support buses, including: CAN.", "It shall support buses, including: USB."]
  expect split("It shall perform these, by default:\n- log the fault and halt\n- hum").size == 3
  opening = each("other than", "apart from the following")
  expect is_held("It shall erase all memory, {opening}:\n- the bootloader\n- the log", :negation)
}

test "a closing with may be meant for every object" {
  source = "The unit shall encrypt the log and the configuration, with AES-256."
  expect split(source) == [source] and doubts(source) == [:reach]
  expect split_fully(source) == [
    "The unit shall encrypt the log.",
    "The unit shall encrypt the configuration, with AES-256.",
  ]
}

const description_openings: List<Text> = [
  "including", "namely", "like", "especially", "in particular", "other than", "apart from",
  "which hold", "which is", "which shall hold", "with", "for", "inside", "according to",
]

// Every item has "detail" in it.
const description_series: List<Text> = [
  "detail0",
  "the detail0 and the detail1",
  "detail0, detail1 and detail2",
  "the detail0, and the detail1",
  "the detail0, with detail1, and the detail2",
  "the detail0, in particular detail1",
  "the detail0, such as detail1 and detail2",
  "detail0, read detail1 and write detail2",
  "detail0 that log the detail1 and clear the detail2",
]

// A description goes at the star.
const described: List<Text> = [
  "It shall provide the things*.",
  "It shall log the fault and provide the things*.",
  "It shall provide the things*, and log the fault.",
  "It shall provide the time and the things*, unless the key is held.",
  "It shall run on ARM and provide queues, timers and things*.",
  "It shall provide queues, support for things*.",
  "It shall detect and report the things*.",
  "It shall provide the things*, and the host shall log the fault.",
  "It shall hum and shall, by default, provide the things*.",
  "It shall log the fault and, by default, provide the time and the things*.",
  "It shall be told of the things*.",
  "It shall:\n- provide the things*\n- log the fault",
  "It shall provide:\n- things*\n- queues",
]

test "a description stays whole with its object, and is in no other requirement" (
  sentence: u8,
  opening: u8,
  series: u8,
  switches: u8,
) {
  description = ", {pick(description_openings, opening)} {pick(description_series, series)}"
  found = split_by(pick(described, sentence).replace("*", description), switches)
  expect found.any(wording => wording.contains("things{description}"))
  for wording in found {
    if wording.contains("things") or wording.contains("detail") {
      expect wording.contains("things{description}")
    }
  }
}

const prepositions: List<Text> = [
  "with", "to", "in", "into", "on", "at", "by", "for", "from", "via", "over", "through", "using",
  "per", "across", "against",
]

test "unasked, no object goes without a closing phrase, whatever preposition opens it" (
  preposition: u8,
  series: u8,
) {
  start = each("It shall send", "If hot, it shall hum and shall send", "It shall send:\n-")
  objects = each("the thing0 and the thing1", "the thing0, the thing1, and the thing2")
  phrase = ", {pick(prepositions, preposition)} {pick(description_series, series)}"
  for wording in split("{start} {objects}{phrase}.") {
    if wording.contains("thing") { expect wording.contains(phrase) }
  }
}
