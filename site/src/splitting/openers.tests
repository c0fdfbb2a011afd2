import ../drawing { pick }
import ./helpers { doubts, is_held, phrase_parts, split, split_by, split_fully }

test "a sentence stays whole if more duties may fall under a phrase after and" {
  phrase = each("on a watchdog alarm", "for critical tasks", "with the door open", "by default")
  source = each(
    "The kernel shall log the fault and, {phrase}, restart the task and notify the host.",
    "The kernel shall log the fault but, {phrase}, restart the task and notify the host.",
    "The kernel shall log the fault, and {phrase}, stop the motor and apply the brake.",
  )
  expect split(source) == [source] and is_held(source, :condition)
}

test "a phrase stays with a duty that repeats its to" {
  link = each(" and,", ", and")
  source = "It is required to log the fault{link} by default, to stop the motor and to halt."
  expect split_fully(source) == [source]
}

test "a phrase doesn't run on into the next one" {
  start = "It shall log the fault and, by default, stop the motor"
  expect split("{start} and, in general, shall halt.").size == 3
}

test "a phrase that opens the last duty goes with it" {
  source =
    "The kernel shall log the fault, notify the host and, for critical tasks, restart the task."
  expect split(source) == [
    "The kernel shall log the fault.",
    "The kernel shall notify the host.",
    "The kernel shall, for critical tasks, restart the task.",
  ]
}

test "a phrase before a second shall goes with all of its duties" {
  source = "The kernel shall log the fault and, on a watchdog alarm, shall stop the motor and "
    + "apply the brake."
  expect split(source) == [
    "The kernel shall log the fault.",
    "The kernel, on a watchdog alarm, shall stop the motor.",
    "The kernel, on a watchdog alarm, shall apply the brake.",
  ]
}

test "objects stay together if a phrase opens one of them" {
  source = "The kernel shall support mutexes and, on multicore targets, spinlocks and barriers."
  expect split(source) == [source] and split_fully(source) == [source]
}

test "a split at a phrase that speaks of an order is only offered" {
  source = "It shall log the fault and, in turn, restart the task."
  expect split(source) == [source] and doubts(source) == [:order]
  expect split_fully(source) == ["It shall log the fault.", "It shall, in turn, restart the task."]
}

test "a phrase is treated as if hot is, whatever its words are" {
  source = each(
    "It shall log the fault and, *, record the task and the time unless idle.",
    "It shall log the fault but, *, not restart the task.",
    "It shall log the fault, and *, restart the task within 2 ms.",
    "It shall log the fault, and *, shall stop the motor and apply the brake.",
    "It shall log the fault and, *, stop the motor and shall apply the brake.",
    "It shall detect and, *, report overruns.",
    "It shall provide buses such as CAN and SPI and, *, log the fault.",
    "Faults shall be logged and, *, counted.",
  )
  phrase = each(
    "on a watchdog alarm",
    "time permitting",
    "with no operator present and the key held",
    "only on Mondays",
    "for faults such as stalls",
  )
  with_condition = split(source.replace("*", "if hot"))
  expect with_condition.size > 1
  expect split(source.replace("*", phrase))
    == with_condition.map(it => it.replace("if hot", phrase))
}

test "a phrase after and doesn't free its duty from an earlier condition, unless it's one itself" {
  start = "It shall log the fault if the queue is full"
  phrase = each(
    "for safety",
    "if possible",
    "for each task",
    "on a watchdog alarm",
    "time permitting",
    "with no operator present and the key held",
    "only on Mondays",
    "for faults such as stalls",
  )
  expect is_held("{start} and, {phrase}, restart the task.", :condition)
  expect split("{start} and, if hot, restart the task.")
    == ["{start}.", "It shall, if hot, restart the task."]
}

test "a phrase after and doesn't free its clause from a closing condition" {
  source = "It shall log the fault and, for safety, stop the motor, and shall halt if hot."
  expect is_held(source, :condition)
}

test "a phrase goes with the clause that it opens, and with no earlier one" {
  expect split("It shall log, and by default, the host shall stop the motor and apply the brake.")
    == [
      "It shall log.",
      "By default, the host shall stop the motor.",
      "By default, the host shall apply the brake.",
    ]
  expect split("It shall hum and shall log the fault and, if hot, open the vent.")
    == ["It shall hum.", "It shall log the fault.", "It shall, if hot, open the vent."]
  expect split("It shall log the fault and, 5 ms after reset, open the vent.")
    == ["It shall log the fault.", "It shall, 5 ms after reset, open the vent."]
}

test "any split under a phrase that speaks of an order is only offered" {
  expect doubts("It shall log, and in that order, shall stop the motor and halt.") == [:order]
  source = "It shall log the fault and, in turn, record the task and the time."
  expect split_by(source, 0b01)
    == ["It shall log the fault.", "It shall, in turn, record the task and the time."]
}

test "a duty, an object or a subject between commas after and is no phrase" {
  expect split("It shall log the fault, and notify the host, restart the task and halt.").size == 4
  expect split("It shall support CAN, SPI, and USB, log the fault and halt.").size == 5
  expect split("It shall run on ARM, on RISC-V, and on x86, unless idle.").size == 3
  expect split_fully(
    "It shall log, and when idle the host shall stop the motor, log the time and halt."
  ).size == 4
  expect split("It shall log, and the host, on an alarm, shall halt.")
    == ["It shall log.", "The host, on an alarm, shall halt."]
}

test "an and inside a condition isn't cut for having a phrase after it" {
  source = each(
    "It shall halt if a task overruns and, as a result, misses the tick.",
    "It shall halt if tasks overrun and, as a result, block the bus.",
  )
  expect split_fully(source) == [source]
}

test "a sentence stays whole if it's unclear where a phrase ends, or what it opens" {
  expect is_held("It shall log the fault and, on start, reset and shutdown, log the time.", :phrase)
  expect is_held("It shall log, and on an alarm the host, by default, shall halt.", :phrase)
  expect is_held(
    "It shall log the fault and, by default, the fan and the pump shall run.",
    :condition,
  )
}

test "an alternative, a negation or an example still acts as one around a phrase after and" {
  expect is_held("It shall log the fault and, on an alarm or a stall, halt.", :alternatives)
  expect is_held("It shall not log the fault and, by default, halt.", :negation)
  expect split_fully("It shall log the fault, and at no time, open the door and the vent.")
    == ["It shall log the fault.", "It shall at no time, open the door and the vent."]
  expect split_fully("It shall log the fault and, for example, restart the task.").size == 1
}

test "looking for a phrase among objects copes with a piece that has no words of its own" {
  expect not split_fully("It shall for example \n(a) shall be \n\n on log The then then and, The")
    .is_empty()
}

test "one comma comes between a phrase after shall and a phrase after and" {
  start = "The kernel shall, on a watchdog alarm,"
  expect split("{start} log the fault and, if possible, restart the task.")
    == ["{start} log the fault.", "{start} if possible, restart the task."]
}

test "a clause that's all condition may follow a phrase" {
  expect not split_fully("It shall:\n- , and , up to but and , to ; if shall , namely").is_empty()
}

// A phrase goes at the star. Whatever it opens or may govern has "thing" in it.
const continued: List<Text> = [
  "It shall log the fault* restart the thing0.",
  "It shall log the fault* restart the thing0 and notify the thing1.",
  "It shall log the fault, notify the host* record the thing0 and the thing1 if idle.",
  "It shall log the fault if cold* restart the thing0 and notify the thing1 if wet.",
  "It shall log the fault* shall stop the thing0 and apply the thing1.",
  "It shall log the fault* shall stop the thing0 and shall apply the thing1.",
  "It shall log the fault* the thing0 shall stop the motor and apply the brake.",
  "It shall log the fault* the thing0 and the thing1 shall run.",
  "It shall hum and shall log the fault* restart the thing0.",
  "It shall, at a minimum, log the fault* restart the thing0.",
  "It shall support buses such as CAN* stop thing0 and notify the thing1.",
  "It shall:\n- log the fault* stop the thing0 and apply the thing1\n- hum",
  "It shall support mutexes* thing0 and thing1.",
  "It shall support the mutexes and the queues* the thing0.",
  "It shall log the fault and support mutexes* thing0, thing1 and thing2.",
  "Faults shall be logged* sent to thing0 and written to thing1.",
]

const links_to_phrases: List<Text> = [" and,", " but,", ", and,", ", and", ", but", " and also,"]

test "a phrase after and is with all that it opens, and with nothing else" (
  sentence: u8,
  link: u8,
  first_part: u8,
  second_part: u8?,
  switches: u8,
) {
  rest = second_part.map(it => ", {pick(phrase_parts, it)}") else ""
  phrase = "{pick(phrase_parts, first_part)}{rest}, "
  source = pick(continued, sentence).replace("* ", "{pick(links_to_phrases, link)} {phrase}")
  for wording in split_by(source, switches) {
    expect wording.lower_ascii().contains(phrase.lower_ascii()) == wording.contains("thing")
    expect wording.contains("thing") or not wording.contains(pick(phrase_parts, first_part))
  }
}
