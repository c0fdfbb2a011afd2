// However a list is laid out, each of its items is one requirement.
import ../drawing { pick }
import ./helpers { placed, wrapped }

const nouns: List<Text> = [
  "CAN", "Ethernet", "The time", "a log", "4 UARTs", "3.3 V", "Power saving",
]

const orders: List<Text> = [
  "Stop the pump", "Sound the horn", "Halt", "purge lines", "Dim all lamps",
]

test "a finished sentence doesn't lead in to a heading, a remark or a duty of its own" {
  after =
    each("A. Glossary", "4. Safety", "- Priority: high", "a) The fan is loud.", "a) It shall hum.")
  expect placed("The fan shall run.\n{after}\n\nIt is small.")[0] == "The fan shall run."
  expect placed("It shall log these faults.\n\n4. Safety\n\nThe fan shall run.")
    == ["It shall log these faults.", "[4. Safety] The fan shall run."]
}

test "orders need no bullets after these actions, and can wrap" {
  (start, order) =
    ("It shall take these actions.", "the pump that feeds the header tank of the second boiler")
  expect placed(wrapped("{start}\nStop {order}.\nOpen the valve.", 56))
    == ["{start} stop {order}.", "{start} open the valve."]
}

expect placed("It shall:\n\nHalt.\n\nThe pump takes a second.") == ["It shall halt."]

test "a heading ends a list that had no blank lines" {
  expect placed("It shall use:\nCAN\nSPI\n\nTiming\n\nIt shall hum.")
    == ["It shall use CAN.", "It shall use SPI.", "[Timing] It shall hum."]
}

// What comes after the list.
const sequels: List<Text> = [
  "",
  "The fan shall run.",
  "7 Safety\n\nThe fan shall run.",
  "## Safety\n\nThe fan shall run.",
  "These requirements apply in flight.\n\nThe fan shall run.",
  "3.2 The fan shall run.",
  "If hot:\n\nThe fan shall run.",
  "The fan needs to run.",
  "Upon detection of an unrecoverable communication failure with the Flight Control Computer, "
    + "the actuator shall halt.",
]

data Listing { are_orders: Bool, first: u8, later: List<u8>, end: u8, sequel: u8 }

// Each item comes after `start`, in which a star stands for its letter.
fn Listing.text(self, start: Str) -> Text {
  var text = if @are_orders { "If hot, it shall take these actions:" } else { "It has to provide:" }
  items = [@first].list() + @later.first_items(4)
  for n, item in items {
    ends: List<Text> = if n + 1 < items.size { ["", ".", ";", ","] } else { ["", ".", ".", "."] }
    text.add(start.replace("*", "abcde"[n..n + 1]))
    text.add(pick(if @are_orders { orders } else { nouns }, item) + pick(ends, @end))
  }

  wrapped("{text}\n\n{pick(sequels, @sequel)}", 72)
}

test "items with blank lines and no bullets give the same requirements as bullets do" (
  listing: Listing,
) {
  spaced = listing.text("\n\n")
  expect placed(spaced) == placed(listing.text("\n• "))
  expect placed(spaced.replace(":\n\n", ":\n")) == placed(spaced)
}

test "a lead-in's full stop gives the same requirements as its colon does" (listing: Listing) {
  (start, ending) = each(
    ("\n*) ", "these actions"),
    ("\n- ", "these actions"),
    ("\n\n(*) ", "the following actions"),
    ("\n(*) ", "some actions"),
  )
  source = Listing { ..listing, are_orders: true }.text(start).replace("these actions", ending)
  expect placed(source.replace("actions:", "actions."))
    == placed(source).map(it => it.replace("actions:", "actions."))
}

expect placed("▪\n1").is_empty()

const scraps: List<Text> = [
  "\n", "\n", "\n\n", "•", "-", "a)", "B.", "1", "2", "2.5", "3.1.1", "10.", "[X-1]", "A", "Mbps",
  "CAN", "The", "shall", "these", "Stop the", ".", ":", ",", "and", "No", "Aux.", "\"", "'",
  "Page 3", "Fan", "long and wordy",
]

test "any jumble of markers, figures and line breaks can be read" (picks: List<u8>) {
  source = picks.map(it => pick(scraps, it)).join(each(" ", "", " ".repeat(12)))
  expect not placed("It shall hum {source}").is_empty()
  _ = placed(source)
}

// A star stands for the item's letter. The first has no marker at all.
const styles: List<Text> = ["\n", "\n*) ", "\n- ", "\n• ", "\n(*) ", "\n  ◦ "]

const other_styles: List<Text> = ["\n* ", "\n\n– ", "\n(i) ", "\nA) "]

test "a duty in another style after a list is read as it is with no list" (
  listing: Listing,
  style: u8,
  other: u8,
) {
  list = Listing { ..listing, sequel: 0 }.text(pick(styles, style)).trim()
  duty = pick(other_styles, other) + each("The fan shall run.", "if hot, fans shall run")
  expect placed(list + duty) == placed(list) + placed(duty)
}

test "a last item is read the same in another style" (style: u8, other: u8) {
  (lead_in, items) = each(
    ("It shall support:", ["CAN", "SPI", "USB"]),
    ("If hot, it shall:", ["stop the pump;", "log it if idle;", "halt."]),
    ("If hot:", ["the pump shall stop", "the lamp shall glow", "the fan shall run"]),
  )
  starts = ["a", "b", "c"].map(letter => pick(styles, style).replace("*", letter))
  front = "{lead_in}{starts[0]}{items[0]}{starts[1]}{items[1]}"
  expect placed(front + pick(other_styles, other) + items[2])
    == placed(front + starts[2] + items[2])
}

expect placed("a) It shall hum\n- It shall spin\nb) It shall glow").size == 3

test "a duty in another style ends numbered items too, and can have a lead-in of its own" {
  list = "It shall log:{each("\n3.1 The time\n3.2 The cause", "\na) The time\nb) The cause")}"
  duty = each("\n- The fan shall run.", "\n- When hot:\n- the fan shall run.")
  expect placed(list + duty) == placed(list) + placed(duty)
}

test "another style is still an inner list if it's indented, led on to, or between two items" {
  expect placed("It shall:\na) hum\nb) log\n- the time")
    == ["It shall hum.", "It shall log the time."]
  expect placed("It shall use:\na) SPI\n  - mode 0") == ["It shall use SPI mode 0."]
  expect placed("It shall use:\na) SPI\n- mode 0\nb) CAN")
    == ["It shall use SPI mode 0.", "It shall use CAN."]
  expect placed("It shall meet these:\na) when hot\n- the fan shall run")
    == ["It shall meet these: when hot the fan shall run."]
}
