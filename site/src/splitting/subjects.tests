import ../drawing { pick }
import ./helpers { doubts, is_held, split, split_by, split_fully }

test "a clause with only a phrase before its shall waits, and then takes the earlier subject" {
  source = "The bootloader shall verify the signature and if the check fails shall erase the image."
  expect split(source) == [source]
  expect split_fully(source) == [
    "The bootloader shall verify the signature.",
    "The bootloader if the check fails shall erase the image.",
  ]
}

test "each duty of a clause with only a phrase before its shall gets the subject and the phrase" {
  source =
    "The monitor shall sample the current and at start-up shall test the sensor and clear the log."
  expect split_fully(source) == [
    "The monitor shall sample the current.",
    "The monitor at start-up shall test the sensor.",
    "The monitor at start-up shall clear the log.",
  ]
}

test "a clause with a subject after its opening phrase waits, and then keeps that subject" {
  source = "The monitor shall sample the current and on reset the host shall clear the log."
  expect split(source) == [source]
  expect split_fully(source)
    == ["The monitor shall sample the current.", "On reset the host shall clear the log."]
}

test "a phrase is taken to have no subject, whatever it opens with" {
  phrase = each(
    "on overcurrent",
    "within 10 ms of a fault",
    "no later than the next tick",
    "by default",
    "thereafter",
    "therefore",
    "if it fails",
    "if hot and if wet",
    "only if the key is not held",
    "as soon as the link is up",
    "provided that the link is up",
    "each time the link drops",
    "in the event that a task stalls",
    "according to the plan",
    "thus",
  )
  source = "The unit shall log{each(" and", ", and", " but")} {phrase} shall halt."
  expect split(source) == [source] and doubts(source) == [:subject]
  expect split_fully(source) == ["The unit shall log.", "The unit {phrase} shall halt."]
}

test "an article or an it that follows any other word is taken to start a subject" {
  front = each(
    "if hot it",
    "if the check fails a timer",
    "after that the host",
    "thereafter an alarm",
    "within 5 ms after reset the host",
    "on reset the host and the target",
  )
  source = "The unit shall log the fault and the time at start-up and {front} shall start."
  expect split(source) == [source] and doubts(source) == [:subject]
  expect split_fully(source).last()?.lower_ascii() == "{front} shall start."
}

test "a phrase with no commas is kept as one between commas is" {
  source = each(
    "If hot, the unit shall log and* shall stop the motor and halt unless idle.",
    "The fan shall spin and the unit shall log and* shall halt.",
    "The unit shall log and* shall stop the motor and shall halt.",
    "The unit is required to log but* is required to halt.",
    "The unit shall:\n- log and* shall halt\n- hum",
  )
  phrase = each("on overcurrent", "if not idle", "within 2 ms")
  expect split_fully(source.replace("*", " {phrase}"))
    == split_fully(source.replace("*", ", {phrase},"))
      .map(it => it.replace(", {phrase},", " {phrase}"))
}

test "a phrase that goes on from earlier words opens no clause" {
  expect split("It shall run on ARM and on x86 and shall wait.").size == 2
  expect split_fully("It shall run on ARM and on x86 and the host shall wait.")
    == ["It shall run on ARM.", "It shall run on x86.", "The host shall wait."]
  expect split_fully("It shall run on ARM and on x86 and tasks shall wait.").size == 3
  expect split_fully("It shall stop, and the data in RAM and in flash shall be erased.")
    == ["It shall stop.", "The data in RAM and in flash shall be erased."]
  expect is_held("It shall stop and the data in RAM and in flash shall be erased.", :phrase)
}

test "a clause whose subject plainly isn't part of a phrase is split off unasked" {
  rest = each(
    " and further requests",
    " and thus the host",
    " and, on reset, hosts",
    " and in addition, hosts",
  )
  found = split("The unit shall log{rest} shall wait.")
  expect found.size == 2 and not found[1].contains("unit")
}

test "a phrase that lacks one comma, or is short and follows a semicolon, has no subject" {
  expect split_fully("The unit shall log and by default, shall halt.")
    == ["The unit shall log.", "The unit by default, shall halt."]
  expect split_fully("The unit shall log and, if hot, within 5 ms shall halt.")
    == ["The unit shall log.", "The unit, if hot, within 5 ms shall halt."]
  phrase = each("on reset", "if the check fails")
  expect split_fully("The unit shall log; {phrase} shall halt.")
    == ["The unit shall log.", "The unit {phrase} shall halt."]
}

test "a long phrase after a semicolon waits, and has a subject only if it may end in one" {
  phrase = each("if the signature check fails", "on a watchdog alarm", "if both sensors fail")
  source = "The unit shall log; {phrase} shall halt."
  expect split(source) == [source] and doubts(source) == [:subject]
  expect split_fully(source) == ["The unit shall log.", "The unit {phrase} shall halt."]
  front = each("during boot interrupts", "if the check fails tasks")
  expect split_fully("The unit shall log; {front} shall wait.").last()?.lower_ascii()
    == "{front} shall wait."
}

test "a subject with an and in it isn't cut where no object could be" {
  expect split_fully("The unit shall halt and the fan and the pump shall stop.")
    == ["The unit shall halt.", "The fan shall stop.", "The pump shall stop."]
  source = "It shall log and by default, the current during start-up and shutdown shall be low."
  expect split_fully(source) == [source]
}

// In each of these, the clause's number goes at the star.
const after_subjects: List<Text> = [
  "", "", " during phase*", " after phase*", ", when in phase*,", " when the phase* starts",
  " in mode phase*", ", unless the phase* is over and done,", " during phase* and phase*b",
]

const after_duties: List<Text> = ["", "", "", " if hot*", " unless idle*", " within 1* ms"]

const clause_links: List<Text> = [" and", " and", ", and", " but", ";"]

// These go straight after "and" or "but".
const bare_openings: List<Text> = [
  " if the check* fails", " on overcurrent*", " within 2* ms of a fault", " by default*",
  " thereafter", " therefore", " provided that it is hot*", " only after step*", " if hot* and wet",
  " no later than the tick*", " according to plan*",
]

const other_openings: List<Text> = [
  ", by default*,",
  " by default*,",
  ", if hot*, within 2* ms",
  " thus",
]

data Clause { link: u8, opening: u8?, has_subject: Bool, after_subject: u8, after_duty: u8 }

type Clauses = List<Clause> where 2 <= it.size <= 4

// A clause with no subject has that of the nearest before it.
fn subject_of(clauses: [Clause], n: Int) -> Text {
  owner = clauses[..n + 1].find_last_where(clause => clause.has_subject) else 0
  "unit{owner}{pick(after_subjects, clauses[owner].after_subject).replace("*", "{owner}")}"
}

fn opening_of(clause: Clause) -> Text {
  if pick(clause_links, clause.link) == ";" { return "" }
  clause.opening.map(it => pick(bare_openings + other_openings, it)) else ""
}

fn clauses_text(clauses: [Clause]) -> Text {
  var text = "The {subject_of(clauses, 0)}"
  for n, clause in clauses {
    if n > 0 { text.add(pick(clause_links, clause.link)) }
    if n > 0 { text.add(opening_of(clause).replace("*", "{n}")) }
    if n > 0 and clause.has_subject { text.add(" the {subject_of(clauses, n)}") }
    text.add(" shall log the thing{n}{pick(after_duties, clause.after_duty).replace("*", "{n}")}")
  }

  "{text}."
}

test "a clause's shall never comes without its whole subject" (clauses: Clauses, switches: u8) {
  for wording in split_by(clauses_text(clauses), switches) {
    for n in 0..clauses.size {
      if wording.contains("thing{n}") { expect wording.contains(subject_of(clauses, n)) }
      if wording.contains("phase{n}") { expect wording.contains("unit{n}") }
    }
  }
}

test "a clause keeps the phrase that opens it, and isn't split off unasked if that has no comma" (
  clauses: Clauses,
  switches: u8,
) {
  source = clauses_text(clauses)
  for n in 1..clauses.size {
    opening = opening_of(clauses[n])
    phrase = (opening.strip_prefix(",") else opening).trim().replace("*", "{n}")
    for wording in split_by(source, switches) {
      if wording.contains("thing{n}") { expect wording.lower_ascii().contains(phrase) }
    }

    has_comma = clauses[n].has_subject and subject_of(clauses, n).has(',')
    if bare_openings.has(opening) and not has_comma {
      expect split(source).all(it => it.contains("thing{n}") == it.contains("thing{n - 1}"))
    }
  }
}

test "no phrase after a semicolon is taken for a subject" (opening: u8, switches: u8) {
  phrase = pick(bare_openings, opening).replace("*", " of step 1")
  for wording in split_by("The unit shall log the fault;{phrase} shall halt.", switches) {
    expect wording.starts_with("The unit")
  }
}
