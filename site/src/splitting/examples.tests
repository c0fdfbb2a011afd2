import ../drawing { pick }
import ./helpers { doubts, is_held, split, split_by, split_fully }

test "examples are never parted, from each other or from what they illustrate" {
  source = each(
    "The kernel shall provide timers, e.g. one-shot and periodic timers.",
    "The kernel shall support common buses, such as CAN, SPI and I2C.",
  )
  expect split(source) == [source] and split_fully(source) == [source]
}

test "a duty before an example is still split off" {
  source = "The kernel shall log the fault and provide common buses, such as CAN, SPI and I2C."
  expect split(source) == split_fully(source)
  expect split(source) == [
    "The kernel shall log the fault.",
    "The kernel shall provide common buses, such as CAN, SPI and I2C.",
  ]
}

test "a duty after an example is still split off" {
  first = each(
    "provide buses, such as CAN, SPI, and I2C",
    "provide timers, e.g. one-shot and periodic timers",
    "detect faults, for instance buffer overflows",
    "be safe, i.e. stop the motor and apply the brake",
    "respond quickly, e.g. within 2 ms",
    "communicate, for example over CAN",
    "support a bus, CAN for example",
  )
  second = each("log the fault", "shall log the fault")
  expect split("It shall {first}, and {second}.")
    == ["It shall {first}.", "It shall log the fault."]
}

test "the next duty needs no comma if it's plainly a duty" {
  start = "It shall support buses such as CAN and SPI"
  expect split("{start} and log the fault.") == ["{start}.", "It shall log the fault."]
  expect split("{start} and the host shall wait.") == ["{start}.", "The host shall wait."]
}

test "examples that look like duties stay together" {
  source = each(
    "It shall be safe, e.g. stop the motor, apply the brake, and notify the host.",
    "It shall be safe, i.e. it shall stop the motor and shall apply the brake.",
    "It shall be safe, i.e. the fan and the pump shall stop.",
    "It shall be safe, i.e. stop the motor, within 2 ms, and apply the brake.",
    "It shall support the buses, such as the CAN, in particular CAN FD, and the SPI.",
    "It shall provide calls such as spawn, join and terminate.",
    "It shall support CAN and, for example, SPI.",
    "It shall, for example, log the fault and halt.",
    "For example, it shall log the fault and halt.",
    "The devices such as the fan, the pump and the valve shall stop.",
  )
  expect split_fully(source) == [source]
}

test "an example goes with just the object that it illustrates" {
  expect split("It shall send the time and the faults, such as stalls, to the host.") == [
    "It shall send the time to the host.",
    "It shall send the faults, such as stalls, to the host.",
  ]
  expect split("It shall provide the buses (such as CAN and SPI) and the timers.")
    == ["It shall provide the buses (such as CAN and SPI).", "It shall provide the timers."]
}

test "an example of something that's shared is shared with it" {
  start = "On a fault, such as a slip and a stall,"
  expect split("{start} it shall log and the host shall halt.")
    == ["{start} it shall log.", "{start} the host shall halt."]
}

test "a condition or a deadline after an example is still shared" {
  ending = each(", unless it is idle", " unless it is idle", ", within 2 ms")
  expect split("It shall log the fault and notify hosts, such as PCs and PLCs{ending}.")
    == ["It shall log the fault{ending}.", "It shall notify hosts, such as PCs and PLCs{ending}."]
}

test "a split is only offered if an example may have taken in words that are shared" {
  expect doubts("It shall send the time and the faults such as stalls to the host.") == [:reach]
  expect doubts("It shall detect and report, for example, stalls.") == [:ambiguous]
}

test "an example's or, its condition or its unclear end keeps the sentence whole" {
  expect is_held("It shall log the fault and provide buses, such as CAN or SPI.", :alternatives)
  expect is_held("It shall log the fault and raise an event, e.g. when it is full.", :condition)
  expect is_held("It shall log, and faults such as slips and stalls shall be counted.", :phrase)
}

test "a list of examples is still expanded, and each item says that it's an example" {
  expect split_fully("It shall support buses such as:\n- CAN and SPI\n- USB")
    == ["It shall support buses such as CAN and SPI.", "It shall support buses such as USB."]
}

const example_openings: List<Text> = [
  " such as", ", such as", ", e.g.", ", e.g.,", " i.e.", ", for example,", ", for instance",
]

// Every item has "sample" in it.
const example_series: List<Text> = [
  "sample0",
  "Sample0 and sample1",
  "sample0, sample1 and sample2",
  "the sample0, the sample1, and the sample2",
  "sample0 and sample1 timers to the sample2",
  "the sample0, in particular sample1, and the sample2",
  "stop the sample0, within 2 ms, and apply the sample1",
  "sample0, read sample1 and write sample2",
  "sample0 that log the sample1 and clear the sample2",
  "stop the sample0, log the sample1, and apply the sample2",
  "when sample0, when sample1 and when sample2",
]

// An example goes at the star.
const illustrated: List<Text> = [
  "It shall provide the things*.",
  "It shall log the fault and provide the things*.",
  "It shall provide the things*, and log the fault.",
  "It shall provide the time and the things*, unless the key is held.",
  "It shall detect and report the things*.",
  "It shall provide the things*, and the host shall log the fault.",
  "It shall log the fault, and the things* shall be counted.",
  "The things* shall be logged and counted.",
  "It shall, for the things*, log the fault and halt.",
  "It shall log the fault and halt if it has the things*.",
  "It shall:\n- provide the things*\n- log the fault",
]

test "an example stays whole with what it illustrates, and is in no other requirement" (
  sentence: u8,
  opening: u8,
  series: u8,
  is_in_brackets: Bool,
  switches: u8,
) {
  bare = "{pick(example_openings, opening)} {pick(example_series, series)}"
  example = if is_in_brackets { " ({bare.cut(' ').1 else bare})" } else { bare }
  found = split_by(pick(illustrated, sentence).replace("*", example), switches)
  expect found.any(wording => wording.contains("things{example}"))
  for wording in found {
    if wording.contains("things") or wording.contains("ample") {
      expect wording.contains("things{example}")
    }
  }
}
