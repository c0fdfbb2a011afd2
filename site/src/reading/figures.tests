// A figure that starts a line stays in its requirement.
import ../drawing { pick }
import ../splitting/helpers as splitting { split }
import ../tracking/helpers as tracking { after, checklist_of, pass_all }
import ./helpers { placed, wrapped }

const speeds = "The port shall support these speeds:"

test "each item of a list keeps its figure" {
  expect placed("{speeds}\n10 Mbps\n100 Mbps") == ["{speeds} 10 Mbps.", "{speeds} 100 Mbps."]
  expect placed("The unit shall provide:\n2 CAN ports\n4 UARTs")
    == ["The unit shall provide 2 CAN ports.", "The unit shall provide 4 UARTs."]
  expect placed("The unit shall accept:\n3.3 V\n5 V\n12 V")
    == ["3.3", "5", "12"].map(volts => "The unit shall accept {volts} V.")
}

test "a pass stays with the speed that was tested" {
  var kept = after(["{speeds}\n10 Mbps\n100 Mbps"])
  pass_all(edit kept)
  kept.paste("{speeds}\n100 Mbps\n1000 Mbps")
  kept.issue()
  rows = checklist_of(kept)
  expect rows.map(row => (row.wording, row.status == :passed))
    == [("{speeds} 100 Mbps.", true), ("{speeds} 1000 Mbps.", false)]
  expect rows[0].label == "REQ-002"
}

test "a sentence that wraps before a figure is whole" {
  source = each(
    "The breaker shall trip if the current exceeds\n2.5 A for more than 10 ms.",
    "The power controller shall carry any continuous load between 1.5 A and\n"
      + "2.5 A unless the override is set.",
  )
  expect placed(source) == [source.replace("\n", " ")]
}

test "a plain clause number is left out of the wording" {
  expect placed("The unit shall log:\n3.1 The time\n3.2 The cause")
    == ["The unit shall log the time.", "The unit shall log the cause."]
  expect placed("The unit shall stop\n3.2 The fan shall run.")
    == ["The unit shall stop.", "[3.2] The fan shall run."]
}

test "a number that opens a duty, or numbers a series or a heading, is a clause number" {
  duty = each("A task shall yield.", "CAN frames shall be sent.", "RAM and ROM shall be tested.")
  expect placed("It shall stop\n3.2 {duty}") == ["It shall stop.", "[3.2] {duty}"]
  expect placed("It shall log:\n3.1 Time\n3.2 A cause")
    == ["It shall log Time.", "It shall log a cause."]
  (bullet, heading) = (each("", "- "), each("Safety", "Diagnostics", "CAN interface"))
  expect placed("3 Buses\nIt shall use:\n{bullet}CAN\n{bullet}SPI\n4 {heading}\n{duty}").last()
    == "[4 {heading}] {duty}"
}

expect placed("# {"Long ".repeat(12)}title\n4 Interfaces\nIt shall hum.")
  == ["[4 Interfaces] It shall hum."]

test "a number that may be a figure or a clause number is kept in the wording" {
  items = each(
    ["2 CAN ports", "1 Ethernet port"],
    ["802.3 Ethernet", "802.11 WLAN"],
    ["3.1 A timestamp", "3.2 The cause"],
  )
  expect placed("It shall have:\n{items.join("\n")}\nIt shall hum.")
    == items.map(item => "It shall have {item}.") + ["It shall hum."]
  expect placed("10 Mbps mode\n\nIt shall hum.") == ["[10 Mbps mode] It shall hum."]
}

const whole_numbers: List<Text> = ["1", "2", "4", "10", "100"]
const fractions: List<Text> = ["1.5", "2.5", "3.2", "3.3"]
const units: List<Text> = ["A", "V", "W", "Mbps", "MB/s", "GHz", "Ω", "Volts", "ms", "Nm"]
const things: List<Text> = ["UARTs", "CAN ports", "GPIO lines", "Timers"]

type Amount = measure(number: u8, unit: u8) | count(number: u8, thing: u8)

fn Amount.text(self) -> Text {
  match self {
    :measure(number, unit) => "{pick(whole_numbers + fractions, number)} {pick(units, unit)}"
    :count(number, thing) => "{pick(whole_numbers, number)} {pick(things, thing)}"
  }
}

// Their numbers are such that a figure may seem to go on from them.
const before: List<Text> = ["", "2.4 ", "3 Limits\n3.1 ", "1 Limits\n\n"]

const behind: List<Text> = [
  "",
  "\nThe fan shall run.",
  "\n\nThe fan shall run.",
  "\n\n7 Safety\n\nThe fan shall run.",
]

test "a list of amounts gives the same requirements with no bullets as with them" (
  first: Amount,
  later: List<Amount>,
  start: u8,
  end: u8,
) {
  items = ([first].list() + later.first_items(3)).map(amount => "\n{amount.text()}").join("")
  (lead_in, rest) = ("{pick(before, start)}It shall provide:", pick(behind, end))
  expect placed(lead_in + items + rest) == placed(lead_in + items.replace("\n", "\n• ") + rest)
}

// The line is broken before the amount that goes at the star.
const measured: List<Text> = [
  "The breaker shall trip if the load exceeds*for more than 10 ms.",
  "The supply shall carry between 1 W and*unless it is hot.",
  "If the load exceeds*, the breaker shall trip.",
  "If the load exceeds*the breaker shall trip.",
  "The supply shall provide*and shall log it.",
  "The supply shall provide*.",
  "Loads above*shall be refused.",
  "It shall:\n- halt if the load exceeds*for a second\n- hum",
]

test "a line can be broken before any amount, and no requirement changes" (
  sentence: u8,
  amount: Amount,
  start: u8,
  end: u8,
) {
  source = pick(before, start) + pick(measured, sentence) + pick(behind, end)
  expect placed(source.replace("*", "\n{amount.text()} "))
    == placed(source.replace("*", " {amount.text()} "))
}

// Each could be taken for a marker if it started a line.
const endings: List<Text> = [
  "10. The fan shall run.",
  "5 V. The fan shall run.",
  "channel B. The fan shall run.",
  "version 3.2.1 of the law.",
  "three (3) times.",
  "[ICD-3] and the law.",
  "5, 8 and 10. It is big.",
]

test "no number or letter is lost where a full line wraps" (ending: u8, start: u8, more: u8) {
  source = "{pick(before, start)}The unit shall keep a{"a".repeat(more % 20)} log of the link for "
    + pick(endings, ending)
  for width in 56..80 { expect placed(wrapped(source, width)) == placed(source) }
}

test "a minus at the start of a wrapped line is no bullet" {
  minus = each("-", "–", "—")
  expect split("The unit shall operate down to\n{minus} 40 C without a heater.")
    == ["The unit shall operate down to {minus} 40 C without a heater."]
}

test "a dash before a number is still a bullet after a colon or a heading, or beside another" {
  source = each(
    "The unit shall support:\n- 40 tasks\n- 8 timers",
    "The unit shall support\n- 40 tasks\n- 8 timers",
    "The unit shall support\n\n- 40 tasks\n\n- 8 timers",
    "The unit shall support\n- 40\n  tasks\n- 8 timers",
  )
  expect split(source) == ["The unit shall support 40 tasks.", "The unit shall support 8 timers."]
  expect split("It shall support:\n- 40 tasks") == ["It shall support 40 tasks."]
  heading = each("Capacity", "3.1 Power On", "# what to plan for")
  expect split("{heading}\n- 40 tasks shall run.") == ["40 tasks shall run."]
}

// A line is wrapped at the star, just before a minus.
const wrapped_before_minus: List<Text> = [
  "It shall operate down to*40 C without a heater.",
  "It shall tolerate*40 C.",
  "It shall run from*40 C to*5 C.",
  "It shall operate between 85 C and*40 C.",
  "Temperatures down to*40 C shall be tolerated.",
  "If it is colder than*40 C, it shall log the fault and halt.",
  "Limits\n3.1 It shall supply\nthe rail at*5 V.\n3.2 It shall hum.",
  "It shall:\n(a) operate at*40 C;\n(b) hum.",
  "It shall:\n(a) Hum\n(b) Tolerate*40 C",
  "Where the limit is*40 C, it shall heat.",
  "It shall:\n- operate\n  down to*40 C.",
  "It shall store*40 C.\n\n• The fan shall run.",
]

test "a line can be wrapped before any minus, and no requirement changes" (
  sentence: u8,
  wrap: u8,
  dash: u8,
) {
  (source, minus) = (pick(wrapped_before_minus, sentence), pick(["- ", "– ", "— ", "-"], dash))
  line_end = pick(["\n", "\r\n", "\n    ", "\nPage 3\n", "\n\nPage 3\n\n"], wrap)
  expect split(source.replace("*", line_end + minus)) == split(source.replace("*", " " + minus))
}
