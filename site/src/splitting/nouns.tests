import ../drawing { pick }
import ./helpers { doubts, is_held, split, split_by, split_fully }

test "each object inherits the verb, and what follows the last" {
  expect split("It shall send the task, the time and the cause to the host if idle.") == [
    "It shall send the task to the host if idle.",
    "It shall send the time to the host if idle.",
    "It shall send the cause to the host if idle.",
  ]
}

test "objects that each go somewhere keep their own destination" {
  expect split("It shall send the log to the disk and the time to the host.")
    == ["It shall send the log to the disk.", "It shall send the time to the host."]
}

test "the objects in a list's item are split" {
  expect split("It shall support:\n- CAN and SPI\n- USB")
    == ["It shall support CAN.", "It shall support SPI.", "It shall support USB."]
}

test "a range, a bracket and a quotation are never cut" {
  source = each(
    "It shall take between 5 and 10 ms.",
    "It shall log faults (overruns and stalls).",
    "It shall show \"Save and halt\".",
  )
  expect split_fully(source) == [source]
}

test "alternative objects stay together" {
  source = each("It shall use CAN and SPI or USB.", "It shall use one of CAN, SPI and USB.")
  expect is_held(source, :alternatives)
}

test "objects under a negation stay together" {
  expect is_held(each("It shall not use CAN and SPI.", "It shall use only CAN and SPI."), :negation)
}

test "a doubtful series is only split on request" {
  expect doubts("It shall compare the input and the output.") == [:together]
  expect doubts("It shall keep the pump and the fan running.") == [:reach]
  source = "It shall log the name and the size of each file."
  expect split(source) == [source]
  expect split_fully(source)
    == ["It shall log the name of each file.", "It shall log the size of each file."]
}

test "subjects are only split on request" {
  source = "If hot, the fan and the pump shall run."
  expect split(source) == [source]
  expect split_fully(source) == ["If hot, the fan shall run.", "If hot, the pump shall run."]
}

test "a long series needs no articles" {
  expect split("It shall provide semaphores, mutexes and message queues.") == [
    "It shall provide semaphores.",
    "It shall provide mutexes.",
    "It shall provide message queues.",
  ]
}

test "the comma after a verb with no object isn't split off as one" {
  expect is_held("It shall halt, and idle, unless the key is held.", :tangled)
}

test "what an object contains is only split on request, and stays in that object" {
  source = "The monitor shall send a report containing the time and the cause and raise an alarm."
  expect split(source) == [
    "The monitor shall send a report containing the time and the cause.",
    "The monitor shall raise an alarm.",
  ]
  expect split_fully(source) == [
    "The monitor shall send a report containing the time.",
    "The monitor shall send a report containing the cause.",
    "The monitor shall raise an alarm.",
  ]
}

test "objects stay whole by default, whichever of them has the contents" {
  source = each(
    "It shall reject a frame containing a bad checksum and a valid header.",
    "The kernel shall support common buses including CAN, SPI and I2C.",
    "The supplier shall deliver the source code and a manual describing the interface and the "
      + "error codes.",
  )
  expect split(source) == [source]
}

test "each of the contents gets the words before them, and a shared ending" {
  source = "It shall send a report containing the time and the cause to the host."
  expect doubts(source) == [:contents]
  expect split_fully(source) == [
    "It shall send a report containing the time to the host.",
    "It shall send a report containing the cause to the host.",
  ]
  expect split_fully("It shall support buses including CAN, SPI and I2C.")
    == ["CAN", "SPI", "I2C"].map(bus => "It shall support buses including {bus}.")
  expect split_fully("It shall send a list naming the time of day and the cause of the reset.") == [
    "It shall send a list naming the time of day.",
    "It shall send a list naming the cause of the reset.",
  ]
}

test "objects that each have a using of their own keep it" {
  source = "It shall sign the log using the key and the image using the token."
  expect doubts(source) == [:contents]
  expect split_fully(source)
    == ["It shall sign the log using the key.", "It shall sign the image using the token."]
}

test "a word that ends in ing doesn't stop a split unless it opens an object's contents" {
  expect split("The kernel shall encrypt the log and the configuration using the device key.") == [
    "The kernel shall encrypt the log using the device key.",
    "The kernel shall encrypt the configuration using the device key.",
  ]
  source = each(
    "The supplier shall deliver the operating system and the test results.",
    "It shall bring the pump and the fan.",
    "It shall send a log (containing the time) and the status.",
    "After receiving the frame, it shall log the time and the cause.",
  )
  expect split(source).size == 2
}

test "a clause with a milder binding word, or with none, is no object" {
  source = each(
    "It shall log the fault and the host will retry.",
    "It shall log the fault, and the host may retry.",
    "It shall log the fault and the host is notified.",
    "It shall log the fault and can halt.",
    "It shall log the fault and the host will start the pump and open the valve.",
  )
  expect split_fully(source) == [source]
  expect split_fully("It shall check that it is on and the fan is off, and log the time.").size == 3
  expect split_fully("It shall log the faults that may recur and the events that are late.").size
    == 2
}

test "contents that look like verbs aren't duties" {
  source = "It shall support commands including start, halt and resume."
  expect split(source) == [source]
  expect split_fully(source)
    == ["start", "halt", "resume"].map(it => "It shall support commands including {it}.")
  expect split("It shall support commands including start and log the fault.").size == 2
  expect split("It shall send a report containing the time and halt.").size == 2
}

test "an abbreviation's full stop doesn't end the objects" {
  expect split("It shall log the time and the max. Torque.")
    == ["It shall log the time.", "It shall log the max. Torque."]
}

test "duties that are lettered within a sentence are offered one to a letter" {
  source = "It shall (a) send the log to the host, (b) log the time and the cause, and (c) halt."
  expect split(source) == [source]
  expect split_fully(source) == [
    "It shall (a) send the log to the host.",
    "It shall (b) log the time and the cause.",
    "It shall (c) halt.",
  ]
}

test "the ending that objects share never starts inside a bracket or a quotation" {
  expect split("It shall send the log and the status (to the host).")
    == ["It shall send the log (to the host).", "It shall send the status (to the host)."]
  expect split("It shall show the time and the word “Ready to run”.")
    == ["It shall show the time.", "It shall show the word “Ready to run”."]
}

const finite_verbs: List<Text> = [
  "will", "may", "can", "cannot", "won't", "could", "has to", "is required to", "is to", "does not",
]

test "a later clause with a verb other than shall is never given to the first duty as its object" (
  first: u8,
  link: u8,
  verb: u8,
  switches: u8,
) {
  duty =
    pick(["log the fault", "log the fault, the time", "halt and send the log to the disk"], first)
  clause = "the host {pick(finite_verbs, verb)} retry"
  for wording in split_by("It shall {duty}{pick([" and", ", and"], link)} {clause}.", switches) {
    if wording.contains("retry") { expect wording.contains("and {clause}") }
  }
}

const containing_words: List<Text> = [
  "including", "containing", "comprising", "listing", "describing", "using", "summarizing",
]

// Every item has "detail" in it.
const contents_series: List<Text> = [
  "the detail0 and the detail1",
  "a detail0, an extra detail1 and a detail2",
  "its detail0, and its detail1",
  "their detail0 of the day and the detail1",
  "the detail0 from the disk and the detail1 from the bus",
  "an old detail0 and a detail1, such as detail2",
]

// The contents go at the star. In all but the last two, they're in the first object.
const containers: List<Text> = [
  "It shall provide the things*.",
  "It shall send the things* to the host if idle.",
  "It shall send to the host the things*.",
  "It shall log the fault and provide the things*, and raise an alarm.",
  "It shall provide the things* within 2 kg.",
  "It shall hum, and the host shall, by default, provide the things*.",
  "It shall provide:\n- the things*\n- queues",
  "It shall provide the time and the things*.",
  "It shall provide queues, timers and things*.",
]

test "what an object contains is never split unasked, and isn't parted from a first object" (
  sentence: u8,
  word: u8,
  series: u8,
  switches: u8,
) {
  container = "things {pick(containing_words, word)} "
  contents = pick(contents_series, series)
  source = pick(containers, sentence).replace("things*", container + contents)
  expect split(source)
      .filter(it => it.contains("detail"))
      .map(it => it.contains(container + contents))
    == [true]
  if sentence % containers.size >= containers.size - 2 { return }
  for wording in split_by(source, switches) {
    expect wording.contains("detail") == wording.contains(container)
  }
}

test "unasked, contents stay whole even if each could be a verb" (word: u8, items: List<u8>) {
  names = items.first_items(4).map(it => pick(["start", "halt", "reset", "read", "verify"], it))
  if names.size < 2 { return }
  series = "{names[..names.size - 1].join(", ")} and {names[names.size - 1]}"
  source = "It shall provide things {pick(containing_words.first_items(3), word)} {series}."
  expect split(source) == [source]
}
