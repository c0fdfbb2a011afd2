import ../reading/helpers as reading
import ./helpers { doubts, is_held, split, split_fully }

test "each item gets the lead-in, with its condition" {
  expect split("If A or B fails, the unit shall:\n(a) log it; and\n(b) halt.")
    == ["If A or B fails, the unit shall log it.", "If A or B fails, the unit shall halt."]
}

test "each item gets the lead-in's negation" {
  expect split("An ISR shall not:\n- Block\n- allocate memory")
    == ["An ISR shall not block.", "An ISR shall not allocate memory."]
  expect split("It shall not use any of these:\n- x\n- y").size == 2
}

test "an inner list gets both lead-ins" {
  expect split("It shall:\n- during boot:\n  - test RAM\n  - test ROM\n- run")
    == ["It shall during boot: test RAM.", "It shall during boot: test ROM.", "It shall run."]
}

test "each item gets an exception that follows the list" {
  expect split("It shall:\n- log\n- halt\nunless it is idle.")
    == ["It shall log unless it is idle.", "It shall halt unless it is idle."]
}

test "items that bind get a lead-in that doesn't, and other items are left out" {
  expect split("In safe mode:\n- The fan shall run.\n- It is loud.")
    == ["In safe mode: the fan shall run."]
}

test "a condition after the words that point to the list is carried into each item" {
  expect split("It shall log the following when it fails:\n- the time\n- the task") == [
    "It shall log the following when it fails: the time.",
    "It shall log the following when it fails: the task.",
  ]
}

test "a list of alternatives stays whole" {
  source = each(
    "It shall:\n- log;\n- wait; or\n- halt.",
    "It shall:\n- log\n- or halt",
    "It shall:\n- log\n\nOR\n\n- halt",
    "It shall:\n- log and/or\n- halt",
    "It shall:\n- log or, failing that,\n- halt",
    "It shall use:\n- CAN or (if absent)\n- SPI",
    "It shall either:\n- log\n- halt",
    "It shall use at least one of:\n- CAN\n- SPI",
    "One of the following shall be used:\n- CAN\n- SPI",
    "One of these applies:\n- It shall log.\n- It shall halt.",
    "If it is hot, either:\n- the fan shall run\n- the unit shall halt",
    "It shall wait for:\n- a reply\n- a second\nwhichever comes first.",
  )
  expect is_held(source, :alternatives)
}

test "alternatives inside one item don't stop the others from being expanded" {
  expect split("It shall:\n- log\n- use:\n  - CAN; or\n  - SPI")
    == ["It shall log.", "It shall use: - CAN; or - SPI."]
}

test "a list of conditions stays whole" {
  source = each(
    "It shall halt when:\n- it is hot; and\n- it is idle.",
    "It shall halt if, for a second:\n- it is hot\n- it is idle",
    "It shall halt under the following conditions:\n- heat\n- damp",
    "If all of the following hold, it shall halt:\n- it is hot\n- it is idle",
    "If:\n- it is hot; and\n- it is idle,\nthe unit shall halt.",
  )
  expect is_held(source, :condition)
}

test "a list of all that's allowed stays whole" {
  expect is_held("It shall accept only:\n- CAN\n- SPI", :negation)
}

test "steps in an order are only expanded on request" {
  source = "It shall do these in order:\n1. save\n2. halt"
  expect doubts(source) == [:order]
  expect split(source).size == 1 and split_fully(source).size == 2
}

test "a condition reaches every line under it, even with no bullets" {
  expect split("When idle:\nThe unit shall log.\nThe fan shall stop.\n\nIt shall hum.")
    == ["When idle: the unit shall log.", "When idle: the fan shall stop.", "It shall hum."]
}

test "an or holds a list together from the margin, or from inside marks" {
  source = each(
    "It shall support:\n- CAN\n- SPI\nor Ethernet.",
    "It shall support:\n- CAN\n- SPI\nOR Ethernet",
    "It shall:\n- log, **or**\n- halt.",
    "It shall:\n- log\n\n**OR**\n\n- halt.",
    "It shall:\n- log\n- _or_ halt.",
    "(a) It shall log;\n(b) It shall wait;\n(c) Or it shall halt.",
    "It shall support at least two buses:\n- CAN\n- SPI\n- USB",
    "It shall support any bus from:\n- CAN\n- SPI",
  )
  expect is_held(source, :alternatives)
}

test "an or that's inside an item, or a bound that's no choice, doesn't hold it" {
  source = each(
    "It shall support:\n- CAN\n- SPI\n  or Ethernet.",
    "It shall support:\n- CAN\n- **SPI** or **Ethernet**",
    "It shall support at least the following:\n- CAN\n- SPI",
    "It shall, for at least 5 s, hold:\n- the brake\n- the door",
  )
  expect split(source).size == 2
}

test "items with no bullets can have blank lines between them" {
  items = each("Log it.\n\nHalt the fan.", "log it;\n\nhalt the fan.", "Log it\n\nHalt the fan")

  // With no full stops, there's no telling a heading from one more item.
  var duties: List<Text> = ["log it", "halt the fan"]
  if not items.has('.') { duties.push("test results") }
  expect split("If hot, it shall:\n\n{items}\n\nTest results\n\nIt is small.")
    == duties.map(duty => "If hot, it shall {duty}.")
}

test "each item gets a condition at the margin after the list" {
  ending = each("if the key is held", "when idle", "within 5 ms")
  expect split("It shall:\n- log\n- halt\n{ending}.")
    == ["It shall log {ending}.", "It shall halt {ending}."]
  expect split("It shall:\n- log\nif hot\n- halt\n  if idle")
    == ["It shall log if hot.", "It shall halt if idle."]
  expect split("It shall:\nif hot, log\nif cold, halt")
    == ["It shall if hot, log.", "It shall if cold, halt."]
}

test "numbered clauses get the condition of a clause above that points to them" {
  rest = "\n3.1.1 It shall log.\n3.1.2 It shall halt.\n3.2 It shall hum."
  expect split("3.1 If hot, the following apply.{rest}").map(it => it.contains("If hot"))
    == [true, true, false]
  expect split("3.1 The following clauses are new.{rest}")
    == ["It shall log.", "It shall halt.", "It shall hum."]
}

test "a list whose last item may end a series of alternatives is only expanded on request" {
  source = "The unit shall support:\n- CAN,\n- SPI or USB."
  expect split(source) == ["The unit shall support: - CAN, - SPI or USB."]
  expect split_fully(source)
    == ["The unit shall support CAN.", "The unit shall support SPI or USB."]
  expect split(source.replace("CAN,", each("CAN, and", "CAN;", "CAN")))
    == ["The unit shall support CAN.", "The unit shall support SPI or USB."]
}

test "a sentence after a list that opens with either or any one keeps it whole" {
  gap = each("\n", "\n\n")
  source = "The unit shall support:\n- CAN\n- SPI{gap}{each("Either", "Any one")} is acceptable."
  expect is_held(source, :alternatives)
  expect split(source)[0].ends_with("is acceptable.")
  expect split("{source} The fan shall run.") == split(source) + split("The fan shall run.")
}

test "those words don't hold a list from anywhere else" {
  source = each(
    "It shall monitor:\n- the bus\n- Any one of the sensors",
    "It shall monitor:\n- the bus\n- the state of any one sensor",
    "It shall support:\n- CAN or SPI\n  Either is acceptable.\n- USB",
    "It shall support:\n- CAN\n- SPI\n\nIt is small. Either is cheap.",
    "It shall support:\n- CAN\n- SPI\n\nAny bus is slow.",
    "It shall support CAN. Either channel shall halt.",
  )
  expect split(source).size == 2
}

test "a choice that's about one item doesn't stop the others from being expanded" {
  item = each("CAN or SPI. Either is acceptable.", "a bus:\n  - CAN\n  - SPI\n  Any one will do.")
  found = split("It shall support:\n- USB\n- {item}\n- I2C")
  expect found.map(it => it.contains("CAN") and it.contains("SPI")) == [false, true, false]
}

test "a flat list under a bullet that binds ends before the next bullet that does" {
  source =
    "• The controller shall:\n• log the fault;\n• stop the motor.\n• The fan shall run at 2000 rpm."
  expect split(source) == [
    "The controller shall log the fault.",
    "The controller shall stop the motor.",
    "The fan shall run at 2000 rpm.",
  ]
  expect split("• It shall meet these:\n• the fan shall run.\n• The pump shall stop.")
    == ["It shall meet these.", "The fan shall run.", "The pump shall stop."]
}

test "bullets that bind are still a flat list under a condition or a choice" {
  items = "\n• the fan shall stop;\n• the lamp shall glow."
  lead_in = each("When the door is open:", "When it is open, these shall all hold:")
  expect split("• {lead_in}{items}")
    == ["{lead_in} the fan shall stop.", "{lead_in} the lamp shall glow."]
  expect is_held("• One of the following shall apply:{items}", :alternatives)
}

test "an indented bullet that binds is still an item, and a bare shall keeps its subject" {
  expect split("• It shall ensure that:\n  • the fan shall stop\n  • it is cool")
    == ["It shall ensure that the fan shall stop.", "It shall ensure that it is cool."]
  for wording in split_fully("• The unit shall:\n• log the fault;\n• shall halt.") {
    expect wording.starts_with("The unit")
  }
}

test "a binding word inside an item's duty doesn't end a flat list" {
  item = each("log tasks that must wait", "halt unless the host must wait")
  expect split("• It shall:\n• {item};\n• hum.") == ["It shall {item}.", "It shall hum."]
}

test "a flat list ends before a condition whose own items bind" {
  expect split("• It shall:\n• log;\n• When hot:\n• the fan shall run;\n• the lamp shall glow.")
    == ["It shall log.", "When hot: the fan shall run.", "When hot: the lamp shall glow."]
  expect split("• It shall:\n• when hot:\n• log;\n• The fan shall run.")
    == ["It shall when hot: log.", "The fan shall run."]
}

test "a minus at the start of a wrapped line is no bullet" {
  minus = each("-", "–", "—")
  expect split("The unit shall operate down to\n{minus} 40 C without a heater.")
    == ["The unit shall operate down to {minus} 40 C without a heater."]
}

test "a dash before a number is still a bullet after a colon or a heading, or beside another" {
  source = each(
    "The unit shall support:\n- 40 tasks\n- 8 timers",
    "The unit shall support\n- 40 tasks\n- 8 timers",
    "The unit shall support\n\n- 40 tasks\n\n- 8 timers",
    "The unit shall support\n- 40\n  tasks\n- 8 timers",
  )
  expect split(source) == ["The unit shall support 40 tasks.", "The unit shall support 8 timers."]
  expect split("It shall support:\n- 40 tasks") == ["It shall support 40 tasks."]
  heading = each("Capacity", "3.1 Power On", "# what to plan for")
  expect split("{heading}\n- 40 tasks shall run.") == ["40 tasks shall run."]
}

test "blank lines between items with no bullets leave none out" {
  source = "The unit shall support:\n\nCAN\n\nSPI\n\nUSB\n\n4 Safety\n\nThe fan shall run."
  expect reading.placed(source)
    == ["CAN", "SPI", "USB"].map(bus => "The unit shall support {bus}.")
      + ["[4 Safety] The fan shall run."]
  start = "If the door is open, the unit shall"
  expect split("{start}:\n\nStop the pump.\n\nOpen the valve.\n\nSound the horn.")
    == ["{start} stop the pump.", "{start} open the valve.", "{start} Sound the horn."]
}

test "a lead-in that ends in a full stop still has its lettered items" {
  start = "If the door is open, the unit shall take these actions."
  expect split("{start}\na) Stop the pump.\nb) Open the valve.")
    == ["{start} stop the pump.", "{start} open the valve."]
}

test "a bullet of another style doesn't run into the item before" {
  expect split("The unit shall support:\na) CAN\nb) SPI\n- The fan shall run.")
    == ["The unit shall support CAN.", "The unit shall support SPI.", "The fan shall run."]
}
