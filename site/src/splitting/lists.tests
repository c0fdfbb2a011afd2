// Whether a list is expanded, and what each item inherits. How its lines are read is tested in
// reading/items.tests and reading/nesting.tests.
import ../drawing { Few, pick }
import ../reading/helpers as reading { item_starts }
import ./helpers { doubts, is_held, split, split_by, split_fully }

test "each item gets the lead-in, with its condition" {
  expect split("If A or B fails, the unit shall:\n(a) log it; and\n(b) halt.")
    == ["If A or B fails, the unit shall log it.", "If A or B fails, the unit shall halt."]
}

test "each item gets the lead-in's negation" {
  expect split("An ISR shall not:\n- Block\n- allocate memory")
    == ["An ISR shall not block.", "An ISR shall not allocate memory."]
  expect split("It shall not use any of these:\n- x\n- y").size == 2
}

test "an inner list gets both lead-ins" {
  expect split("It shall:\n- during boot:\n  - test RAM\n  - test ROM\n- run")
    == ["It shall during boot: test RAM.", "It shall during boot: test ROM.", "It shall run."]
}

test "each item gets an exception that follows the list" {
  expect split("It shall:\n- log\n- halt\nunless it is idle.")
    == ["It shall log unless it is idle.", "It shall halt unless it is idle."]
}

test "items that bind get a lead-in that doesn't, and other items are left out" {
  expect split("In safe mode:\n- The fan shall run.\n- It is loud.")
    == ["In safe mode: the fan shall run."]
}

test "a condition after the words that point to the list is carried into each item" {
  expect split("It shall log the following when it fails:\n- the time\n- the task") == [
    "It shall log the following when it fails: the time.",
    "It shall log the following when it fails: the task.",
  ]
}

test "a list of alternatives stays whole" {
  source = each(
    "It shall:\n- log;\n- wait; or\n- halt.",
    "It shall:\n- log\n- or halt",
    "It shall:\n- log\n\nOR\n\n- halt",
    "It shall:\n- log and/or\n- halt",
    "It shall:\n- log or, failing that,\n- halt",
    "It shall use:\n- CAN or (if absent)\n- SPI",
    "It shall either:\n- log\n- halt",
    "It shall use at least one of:\n- CAN\n- SPI",
    "One of the following shall be used:\n- CAN\n- SPI",
    "One of these applies:\n- It shall log.\n- It shall halt.",
    "If it is hot, either:\n- the fan shall run\n- the unit shall halt",
    "It shall wait for:\n- a reply\n- a second\nwhichever comes first.",
  )
  expect is_held(source, :alternatives)
}

test "alternatives inside one item don't stop the others from being expanded" {
  expect split("It shall:\n- log\n- use:\n  - CAN; or\n  - SPI")
    == ["It shall log.", "It shall use: - CAN; or - SPI."]
}

test "a list of conditions stays whole" {
  source = each(
    "It shall halt when:\n- it is hot; and\n- it is idle.",
    "It shall halt if, for a second:\n- it is hot\n- it is idle",
    "It shall halt under the following conditions:\n- heat\n- damp",
    "If all of the following hold, it shall halt:\n- it is hot\n- it is idle",
    "If:\n- it is hot; and\n- it is idle,\nthe unit shall halt.",
  )
  expect is_held(source, :condition)
}

test "a list of all that's allowed stays whole" {
  expect is_held("It shall accept only:\n- CAN\n- SPI", :negation)
}

test "steps in an order are only expanded on request" {
  source = "It shall do these in order:\n1. save\n2. halt"
  expect doubts(source) == [:order]
  expect split(source).size == 1 and split_fully(source).size == 2
}

test "an or holds a list together from the margin, or from inside marks" {
  source = each(
    "It shall support:\n- CAN\n- SPI\nor Ethernet.",
    "It shall support:\n- CAN\n- SPI\nOR Ethernet",
    "It shall:\n- log, **or**\n- halt.",
    "It shall:\n- log\n\n**OR**\n\n- halt.",
    "It shall:\n- log\n- _or_ halt.",
    "(a) It shall log;\n(b) It shall wait;\n(c) Or it shall halt.",
    "It shall support at least two buses:\n- CAN\n- SPI\n- USB",
    "It shall support any bus from:\n- CAN\n- SPI",
  )
  expect is_held(source, :alternatives)
}

test "an or that's inside an item, or a bound that's no choice, doesn't hold it" {
  source = each(
    "It shall support:\n- CAN\n- SPI\n  or Ethernet.",
    "It shall support:\n- CAN\n- **SPI** or **Ethernet**",
    "It shall support at least the following:\n- CAN\n- SPI",
    "It shall, for at least 5 s, hold:\n- the brake\n- the door",
  )
  expect split(source).size == 2
}

test "a list whose last item may end a series of alternatives is only expanded on request" {
  source = "The unit shall support:\n- CAN,\n- SPI or USB."
  expect split(source) == ["The unit shall support: - CAN, - SPI or USB."]
  expect split_fully(source)
    == ["The unit shall support CAN.", "The unit shall support SPI or USB."]
  expect split(source.replace("CAN,", each("CAN, and", "CAN;", "CAN")))
    == ["The unit shall support CAN.", "The unit shall support SPI or USB."]
}

test "a sentence after a list that opens with either or any one keeps it whole" {
  gap = each("\n", "\n\n")
  source = "The unit shall support:\n- CAN\n- SPI{gap}{each("Either", "Any one")} is acceptable."
  expect is_held(source, :alternatives)
  expect split(source)[0].ends_with("is acceptable.")
  expect split("{source} The fan shall run.") == split(source) + split("The fan shall run.")
}

test "either and any one only hold a list from the sentence straight after it" {
  source = each(
    "It shall monitor:\n- the bus\n- Any one of the sensors",
    "It shall monitor:\n- the bus\n- the state of any one sensor",
    "It shall support:\n- CAN or SPI\n  Either is acceptable.\n- USB",
    "It shall support:\n- CAN\n- SPI\n\nIt is small. Either is cheap.",
    "It shall support:\n- CAN\n- SPI\n\nAny bus is slow.",
    "It shall support CAN. Either channel shall halt.",
  )
  expect split(source).size == 2
}

test "a choice that's about one item doesn't stop the others from being expanded" {
  item = each("CAN or SPI. Either is acceptable.", "a bus:\n  - CAN\n  - SPI\n  Any one will do.")
  found = split("It shall support:\n- USB\n- {item}\n- I2C")
  expect found.map(it => it.contains("CAN") and it.contains("SPI")) == [false, true, false]
}

// Each goes between the last two items. The star stands for the last one's marker.
const last_links: List<Text> = [
  " OR\n* ", "; OR\n* ", "\nOR\n* ", "\n\nOR\n\n* ", "\n* OR ", ";\n* OR ", "\nOR ", ",\nOR ",
]

const written_ors: List<Text> = ["or", "Or", "OR", "**or**", "_or_", "[or]", "(or)", "and/or"]

test "a list stays whole however the or before its last item is written" (
  link: u8,
  word: u8,
  extra_items: Few,
  has_letters: Bool,
) {
  markers = "abcde".char_list().map(it => if has_letters { "({it})" } else { "-" })
  items = List.filled_by(extra_items + 1, n => "\n{markers[n]} log the thing{n}").join("")
  last = pick(last_links, link)
    .replace("*", markers[extra_items + 1])
    .replace("OR", pick(written_ors, word))
  expect split_fully("It shall:{items}{last}halt.").map(it => it.contains("halt")) == [true]
}

fn list_of(items: [Text], start: u8) -> Text {
  marker = pick(item_starts + ["\n  - ", "\n(*) "], start)
  List.filled_by(items.size, n => marker.replace("*", "{n + 1}") + items[n]).join("")
}

test "unasked, a series that ends in an or stays whole, wherever its bullets fall" (
  start: u8,
  word: u8,
  extra_items: Few,
  are_clauses: Bool,
) {
  (lead_in, subject) = if are_clauses { ("If hot:", "it shall ") } else { ("It shall:", "") }
  items = List.filled_by(extra_items + 1, n => "{subject}log the thing{n},")
  last = "{subject}log the time {pick(written_ors, word)} halt."
  expect split(lead_in + list_of(items + [last], start)).size == 1
}

const choices_after_lists: List<Text> = [
  "Either is acceptable.", "Either is acceptable", "Either CAN or SPI may be used.",
  "**Either** will do.", "Any one is enough.", "Any one of these shall suffice.",
  "Alternatively, it shall halt.",
]

test "no switch parts a list from the choice that follows it, however it's laid out" (
  start: u8,
  end: u8,
  gap: u8,
  choice: u8,
  extra_items: Few,
  switches: u8,
) {
  items = List.filled_by(extra_items + 2, n => "Log the thing{n}{pick(["", ";", "."], end)}")
  after = pick(["\n", "\n\n", "\n  ", ". "], gap) + pick(choices_after_lists, choice)
  source = "3.1 It shall:{list_of(items, start)}{after}{each("", "\n\n- The fan shall run.")}"

  // With no bullet, a line that has a binding word anywhere in it isn't one of these items.
  last_line = source.lines().last_where(line => line.starts_with("Log")) else ""
  if [" shall", " will", " may"].any(word => last_line.contains(word)) { return }
  expect split_by(source, switches).count(it => it.contains("thing")) == 1
}
