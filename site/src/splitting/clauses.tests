import ../drawing { pick }
import ./helpers { doubts, is_held, split, split_by, split_fully }

test "a second shall inherits the subject and the opening condition" {
  expect split("If hot or wet, the unit shall log the fault and shall not restart.") == [
    "If hot or wet, the unit shall log the fault.",
    "If hot or wet, the unit shall not restart.",
  ]
}

test "each shall inherits the nearest subject" {
  expect split("On reset, the unit shall boot, and the host must wait and should log.") == [
    "On reset, the unit shall boot.",
    "On reset, the host must wait.",
    "On reset, the host should log.",
  ]
}

test "a negated subject is inherited" {
  expect split("No task shall block and shall sleep.")
    == ["No task shall block.", "No task shall sleep."]
}

test "a closing exception goes to every clause, and an inner condition to just its own" {
  expect split("The unit shall log if hot and shall halt unless idle.")
    == ["The unit shall log if hot unless idle.", "The unit shall halt unless idle."]
  expect split("The unit shall log and, if hot, shall halt.")
    == ["The unit shall log.", "The unit, if hot, shall halt."]
}

test "alternative clauses stay together" {
  source = each(
    "The unit shall log or shall halt.",
    "The unit shall log and shall wait, or the host shall halt.",
    "The unit shall log; otherwise the host shall halt.",
    "The unit shall log. Alternatively, the host shall halt.",
  )
  expect split_fully(source) == [source]
}

test "a condition whose reach is unclear keeps the sentence whole" {
  source = each(
    "When hot the fan shall run and the unit shall halt.",
    "If hot, the fan shall run; if cold, the heater shall run.",
  )
  expect is_held(source, :condition)
}

test "a clause that leans on the one before is only split on request" {
  expect doubts("The unit shall send a frame and it shall be short.") == [:pronoun]
  expect split_fully("If hot, the unit shall log. It shall then halt.")
    == ["If hot, the unit shall log.", "If hot, it shall then halt."]
}

test "an opening with no word such as if is still carried, or else keeps the sentence whole" {
  expect split("Having lost the link, the node shall stop and the host shall retry.")
    == ["Having lost the link, the node shall stop.", "Having lost the link, the host shall retry."]
  expect is_held("The link being down, the node shall stop and the host shall retry.", :condition)
}

test "a condition between a later clause's subject and its shall is that clause's alone" {
  expect split("The pump shall stop and the current during start-up shall not exceed 5 A.")
    == ["The pump shall stop.", "The current during start-up shall not exceed 5 A."]
  expect split("The unit shall log the fault and the outputs, when disabled, shall float.")
    == ["The unit shall log the fault.", "The outputs, when disabled, shall float."]
  expect split("The unit shall log the fault and the state after reset shall be idle.")
    == ["The unit shall log the fault.", "The state after reset shall be idle."]
}

test "earlier clauses go without a later subject's condition, but share a closing exception" {
  subject = each(
    "the current during start-up",
    "each output when disabled",
    "the current when the motor starts",
    "the outputs, when disabled and idle,",
    "power use after a reset",
  )
  source = "It shall stop and the fan shall run, and {subject} shall be low unless it is held."
  expect split_fully(source).map(it => it.lower_ascii()) == [
    "it shall stop unless it is held.",
    "the fan shall run unless it is held.",
    "{subject} shall be low unless it is held.",
  ]
}

test "a clause in a list's item keeps the condition after its subject" {
  expect split("It shall:\n- stop and the current during start-up shall be low\n- hum")
    == ["It shall stop.", "The current during start-up shall be low.", "It shall hum."]
}

test "a sentence stays whole if it's unclear that a subject comes before the condition" {
  front = each(
    "restart after reset shall",
    "5 ms after reset shall",
    "a few ticks after reset shall",
    "the time when the host must",
    "the time before the host must",
    "halt if the host must",
    "the time, shall",
    "the time on reset, the host shall",
    "the current during start-up and shutdown shall",
    "the current when the motor starts and the brake is on shall",
  )
  expect is_held("It shall log the fault{each("", " if hot")} and {front} wait.", :phrase)
}

test "a description's own shall can be in a shared ending" {
  expect split("It shall stop and the fan shall run during boot, which shall be brief.").size == 2
}

test "a condition before a later shall isn't shared as an ending" {
  source = each(
    "The pump shall stop and the fan shall run if hot and shall hum.",
    "The pump shall stop and the fan shall run and if hot, shall hum.",
  )
  expect is_held(source, :condition)
}

test "a binding word inside an object, a duty or a condition starts no clause" {
  source = each(
    "It shall send the time and the cause that the host shall read.",
    "It shall log the faults and the events the host must read.",
    "It shall log the fault and ensure that the pump shall stop.",
    "It shall log the fault and stop the motor should power fail.",
    "It shall log the fault and the time should power fail.",
    "It shall halt if the fan is off and the pump must run.",
    "It shall reject frames that are late and may be corrupt.",
    "It shall not start the pump, and nor shall the host.",
  )
  expect is_held(source, :phrase)
}

test "a clause that only looks as if it's inside an object or a condition is split off" {
  source = each(
    "It shall log the time and the frames that the host sends shall be kept.",
    "It shall log the time and the tasks that overrun shall be stopped.",
    "It shall log the time and the task holding the lock shall be stopped.",
    "It shall log the time and the tasks inside the partition must stop.",
    "It shall log the time and all the tasks must wait.",
    "It shall log the time and log entries shall be kept.",
    "It shall halt if the fan is off, and the pump must run.",
    "It must halt if the fan is off and the pump must run.",
    "It shall log the time and the host should wait.",
  )
  expect split(source).size == 2
}

test "the rows of a table are still parted" {
  expect split("| R1 | The fan shall run. |\n| R2 | The pump shall stop. |").size == 2
}

// A binding word goes at the star. It's never a clause's own, and "inner" is in the same phrase.
const inner_clauses: List<Text> = [
  " and the inner cause that the host * read",
  ", and the inner cause to which a host * reply",
  " and the inner events the host * read",
  " and ensure that the inner pump * stop",
  ", and tell the inner host that it * wait",
  " but indicate which inner task * wait",
  " if the fan is off and the inner pump * run",
  " when tasks overrun and * miss the inner tick",
  " that is late and * be an inner fault",
]

const inner_bindings: List<Text> = ["must", "should", "may", "will", "has to"]

test "a binding word inside a phrase never comes without the sentence's subject and its shall" (
  start: u8,
  inner: u8,
  binding: u8,
  switches: u8,
) {
  first = pick(["The unit", "If hot, the unit", "The fan shall spin and the unit"], start)
  rest = pick(inner_clauses, inner).replace("*", pick(inner_bindings, binding))
  for wording in split_by("{first} shall log the frame{rest}.", switches) {
    if wording.contains("inner") {
      expect wording.contains("unit shall")
        or wording.starts_with("The fan shall spin {rest.trim()}")
    }
  }
}
