// However a list is laid out, each of its items is one requirement.
import ../drawing { Few, pick }
import ../splitting/helpers as splitting { split }
import ./helpers { depths, item_starts, placed, wrapped }

test "a list that has lost its bullets is still a list" {
  expect depths("It shall:\nLog.\nHalt.\n\nThat is all.")
    == ["0 it shall :", "1 log .", "1 halt .", "0 that is all ."]
}

test "a condition reaches every line under it, even with no bullets" {
  expect split("When idle:\nThe unit shall log.\nThe fan shall stop.\n\nIt shall hum.")
    == ["When idle: the unit shall log.", "When idle: the fan shall stop.", "It shall hum."]
}

test "items with no bullets can have blank lines between them" {
  items = each("Log it.\n\nHalt the fan.", "log it;\n\nhalt the fan.", "Log it\n\nHalt the fan")

  // With no full stops, there's no telling a heading from one more item.
  var duties: List<Text> = ["log it", "halt the fan"]
  if not items.has('.') { duties.push("test results") }
  expect split("If hot, it shall:\n\n{items}\n\nTest results\n\nIt is small.")
    == duties.map(duty => "If hot, it shall {duty}.")
}

test "blank lines between items with no bullets leave none out" {
  source = "The unit shall support:\n\nCAN\n\nSPI\n\nUSB\n\n4 Safety\n\nThe fan shall run."
  expect placed(source)
    == ["CAN", "SPI", "USB"].map(bus => "The unit shall support {bus}.")
      + ["[4 Safety] The fan shall run."]
  start = "If the door is open, the unit shall"
  expect split("{start}:\n\nStop the pump.\n\nOpen the valve.\n\nSound the horn.")
    == ["{start} stop the pump.", "{start} open the valve.", "{start} Sound the horn."]
}

test "a lead-in that ends in a full stop still has its lettered items" {
  start = "If the door is open, the unit shall take these actions."
  expect split("{start}\na) Stop the pump.\nb) Open the valve.")
    == ["{start} stop the pump.", "{start} open the valve."]
}

test "a finished sentence doesn't lead in to a heading, a remark or a duty of its own" {
  after =
    each("A. Glossary", "4. Safety", "- Priority: high", "a) The fan is loud.", "a) It shall hum.")
  expect placed("The fan shall run.\n{after}\n\nIt is small.")[0] == "The fan shall run."
  expect placed("It shall log these faults.\n\n4. Safety\n\nThe fan shall run.")
    == ["It shall log these faults.", "[4. Safety] The fan shall run."]
}

test "orders need no bullets after these actions, and can wrap" {
  (start, order) =
    ("It shall take these actions.", "the pump that feeds the header tank of the second boiler")
  expect placed(wrapped("{start}\nStop {order}.\nOpen the valve.", 56))
    == ["{start} stop {order}.", "{start} open the valve."]
}

expect placed("It shall:\n\nHalt.\n\nThe pump takes a second.") == ["It shall halt."]

test "a heading ends a list that had no blank lines" {
  expect placed("It shall use:\nCAN\nSPI\n\nTiming\n\nIt shall hum.")
    == ["It shall use CAN.", "It shall use SPI.", "[Timing] It shall hum."]
}

test "an exception at the margin isn't part of the last item" {
  expect depths("It shall:\n- x\n- y\nunless z") == ["0 it shall :", "1 x", "1 y", "0 unless z"]
}

test "each item gets a condition at the margin after the list" {
  ending = each("if the key is held", "when idle", "within 5 ms")
  expect split("It shall:\n- log\n- halt\n{ending}.")
    == ["It shall log {ending}.", "It shall halt {ending}."]
  expect split("It shall:\n- log\nif hot\n- halt\n  if idle")
    == ["It shall log if hot.", "It shall halt if idle."]
  expect split("It shall:\nif hot, log\nif cold, halt")
    == ["It shall if hot, log.", "It shall if cold, halt."]
}

test "every item is a requirement with its list's conditions, however the list is laid out" (
  start: u8,
  end: u8,
  closing: u8,
  extra_items: Few,
) {
  marker = pick(item_starts, start)
  items = List.filled_by(extra_items + 2, n => "{marker.replace("*", "{n + 1}")}log the thing{n}")
  last = pick(["", "unless idle", "if wet", "during boot", "within 5 ms"], closing)
  source = "3.1 If hot, it shall:{items.join(pick(["", ";", "."], end))}\n{last}"
  found = split(source)
  expect found.size == items.size
  for n, wording in found {
    expect wording.starts_with("If hot, it shall log the thing{n}") and wording.contains(last)
  }
}

const nouns: List<Text> = [
  "CAN", "Ethernet", "The time", "a log", "4 UARTs", "3.3 V", "Power saving",
]

const orders: List<Text> = [
  "Stop the pump", "Sound the horn", "Halt", "purge lines", "Dim all lamps",
]

// What comes after the list.
const sequels: List<Text> = [
  "",
  "The fan shall run.",
  "7 Safety\n\nThe fan shall run.",
  "## Safety\n\nThe fan shall run.",
  "These requirements apply in flight.\n\nThe fan shall run.",
  "3.2 The fan shall run.",
  "If hot:\n\nThe fan shall run.",
  "The fan needs to run.",
  "Upon detection of an unrecoverable communication failure with the Flight Control Computer, "
    + "the actuator shall halt.",
]

pub data Listing { are_orders: Bool, first: u8, later: List<u8>, end: u8, sequel: u8 }

// Each item comes after `start`, in which a star stands for its letter.
pub fn Listing.text(self, start: Str) -> Text {
  var text = if @are_orders { "If hot, it shall take these actions:" } else { "It has to provide:" }
  items = [@first].list() + @later.first_items(4)
  for n, item in items {
    ends: List<Text> = if n + 1 < items.size { ["", ".", ";", ","] } else { ["", ".", ".", "."] }
    text.add(start.replace("*", "abcde"[n..n + 1]))
    text.add(pick(if @are_orders { orders } else { nouns }, item) + pick(ends, @end))
  }

  wrapped("{text}\n\n{pick(sequels, @sequel)}", 72)
}

test "items with blank lines and no bullets give the same requirements as bullets do" (
  listing: Listing,
) {
  spaced = listing.text("\n\n")
  expect placed(spaced) == placed(listing.text("\n• "))
  expect placed(spaced.replace(":\n\n", ":\n")) == placed(spaced)
}

test "a lead-in's full stop gives the same requirements as its colon does" (listing: Listing) {
  (start, ending) = each(
    ("\n*) ", "these actions"),
    ("\n- ", "these actions"),
    ("\n\n(*) ", "the following actions"),
    ("\n(*) ", "some actions"),
  )
  source = Listing { ..listing, are_orders: true }.text(start).replace("these actions", ending)
  expect placed(source.replace("actions:", "actions."))
    == placed(source).map(it => it.replace("actions:", "actions."))
}

expect placed("▪\n1").is_empty()

const scraps: List<Text> = [
  "\n", "\n", "\n\n", "•", "-", "a)", "B.", "1", "2", "2.5", "3.1.1", "10.", "[X-1]", "A", "Mbps",
  "CAN", "The", "shall", "these", "Stop the", ".", ":", ",", "and", "No", "Aux.", "\"", "'",
  "Page 3", "Fan", "long and wordy",
]

test "any jumble of markers, figures and line breaks can be read" (picks: List<u8>) {
  source = picks.map(it => pick(scraps, it)).join(each(" ", "", " ".repeat(12)))
  expect not placed("It shall hum {source}").is_empty()
  _ = placed(source)
}
