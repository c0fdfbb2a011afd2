// Where a text's lines wrap makes no difference to its requirements.
import ../drawing { pick }
import ./helpers { placed, wrapped }

const ban = "No application partition other than the designated Health Monitoring Partition "
  + "shall write to the watchdog register."

const failure = "Upon detection of an unrecoverable communication failure with the Flight "
  + "Control Computer, the actuator shall move to its safe position."

test "a sentence that wraps before a capital keeps its first line" {
  sentence = each(ban, failure)
  for width in 56..=100 { expect placed(wrapped(sentence, width)) == [sentence] }
}

test "a short line, or a chapter's long one, is still a heading" {
  heading =
    each("Timing", "3 Timing requirements for the Health Monitoring Partition and its watchdog")
  expect placed("{heading}\nTasks shall start within 5 ms.")
    == ["[{heading}] Tasks shall start within 5 ms."]
}

type Width = Int where 56 <= it <= 100

// What comes before a sentence, and how that's numbered.
const places: List<Text> = [
  "", "Timing\n", "3 Timing\n\n", "3.1 ", "3 Timing\n3.1.2 ", "4. ", "a) ", "• ", "[SRS-7] ",
  "The fan shall run.\n", "It is small. ", "The fan shall run.\n\n",
]

// A name goes at each star.
const sentences: List<Text> = [
  "No partition other than the * shall write to the * log.",
  "Upon detection of an unrecoverable failure with the *, the * shall halt.",
  "Unauthenticated maintenance messages from * shall not reach the *.",
  "If communication with * is interrupted, * shall log the fault and halt.",
  "The * shall not start unless * has released the brake.",
  "For frames from the *, * shall halt, * permitting.",
]

const name_parts: List<Text> = [
  "Health", "Monitoring", "Partition", "CAN", "Telecommunications", "redundant", "primary",
  "Émetteur",
]

data Prose { place: u8, sentence: u8, parts: List<u8> }

fn Prose.name(self) -> Text {
  @parts.first_items(8).map(part => "{pick(name_parts, part)} ").join("") + "Unit"
}

fn Prose.text(self) -> Text {
  pick(places, @place) + pick(sentences, @sentence).replace("*", @name())
}

test "wrapping a sentence changes no requirement, clause number or heading" (
  prose: Prose,
  width: Width,
) {
  for wider in 0..8 {
    expect placed(wrapped(prose.text(), width + wider)) == placed(prose.text())
  }
}

test "wrapping a sentence in capitals, or where a page ends, changes no requirement" (
  prose: Prose,
  width: Width,
  at: u8,
) {
  text = if each(true, false) { prose.text().upper_ascii() } else { prose.text() }
  var lines = wrapped(text, width).lines().map(line => "{line}")
  lines.insert(at % lines.size, "Page 3")
  expect placed(lines.join(each("\n", "\r\n"))) == placed(text)
}

test "a long line is a heading before a blank line, a subheading or a sentence's plain opening" {
  title = "Timing requirements for the Health Monitoring Partition"
  heading = each(title, "3.1 {title}")
  duty = each("The CPU shall start.", "If CAN fails, it shall halt.", "In flight, it shall hum.")
  expect placed("{heading}\n{duty}") == ["[{heading}] {duty}"]
  expect placed("{heading}\n\nTasks shall start.") == ["[{heading}] Tasks shall start."]
  expect placed("{title}\nTasks\nTasks shall start.") == ["[Tasks] Tasks shall start."]
}

test "a wrap keeps the end of a list's item, and the start of a chapter's sentence" {
  item = "Stop the pump that feeds the header tank of the Primary Boiler"
  expect placed(wrapped("It shall:\na) {item}\nb) Halt", 60))
    == ["It shall {item.replace("Stop", "stop")}.", "It shall halt."]
  expect placed(wrapped("3 {ban}", 60)) == ["[3] {ban}"]
}

test "blank lines at the end of a page don't make a heading of a sentence's first line" {
  expect placed(wrapped(ban, 72).replace("\n", "\n\nPage 3\n\n")) == [ban]
}

test "a wrap before a binding word takes no sentence out of a list, and puts none into one" (
  prose: Prose,
  width: Width,
) {
  text = each("When idle:\nThe fan shall run.\n", "It shall use:\nCAN\nSPI\n")
    + "No task of the {prose.name()} shall write."
  expect placed(wrapped(text, width)) == placed(text)
}

test "a condition at the margin is the last item's alone if that item's line is long" {
  list = "The unit shall log:\n- the cause\n- {last_item("main")}\nduring a test."
  expect placed(list) == [
    "The unit shall log the cause during a test.",
    "The unit shall log {last_item("main")} during a test.",
  ]
  expect placed(list.replace("main", "service"))
    == ["The unit shall log the cause.", "The unit shall log {last_item("service")} during a test."]
}

fn last_item(door: Str) -> Text { "the time at which the operator opened the rear {door} door" }
