// Where a text's lines wrap makes no difference to its requirements.
import ./helpers { placed, wrapped }

const ban = "No application partition other than the designated Health Monitoring Partition "
  + "shall write to the watchdog register."

const failure = "Upon detection of an unrecoverable communication failure with the Flight "
  + "Control Computer, the actuator shall move to its safe position."

test "a sentence that wraps before a capital keeps its first line" {
  sentence = each(ban, failure)
  for width in 56..=100 { expect placed(wrapped(sentence, width)) == [sentence] }
}

test "a short line, or a chapter's long one, is still a heading" {
  heading =
    each("Timing", "3 Timing requirements for the Health Monitoring Partition and its watchdog")
  expect placed("{heading}\nTasks shall start within 5 ms.")
    == ["[{heading}] Tasks shall start within 5 ms."]
}
