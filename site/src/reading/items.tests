// However a list is laid out, each of its items is one requirement.
import ./helpers { pick, placed, wrapped }

const nouns: List<Text> = [
  "CAN", "Ethernet", "The time", "a log", "4 UARTs", "3.3 V", "Power saving",
]

const orders: List<Text> = [
  "Stop the pump", "Sound the horn", "Halt", "purge lines", "Dim all lamps",
]

// What comes after the list.
const sequels: List<Text> = [
  "",
  "The fan shall run.",
  "7 Safety\n\nThe fan shall run.",
  "## Safety\n\nThe fan shall run.",
  "These requirements apply in flight.\n\nThe fan shall run.",
  "3.2 The fan shall run.",
  "Upon detection of an unrecoverable communication failure with the Flight Control Computer, "
    + "the actuator shall halt.",
]

data Listing { are_orders: Bool, first: u8, later: List<u8>, end: u8, sequel: u8 }

// Each item comes after `start`, in which a star stands for its letter.
fn Listing.text(self, start: Str) -> Text {
  var text = if @are_orders { "If hot, it shall take these actions:" } else { "It shall provide:" }
  items = [@first].list() + @later.first_items(4)
  for n, item in items {
    ends: List<Text> = if n + 1 < items.size { ["", ".", ";", ","] } else { ["", ".", ".", "."] }
    text.add(start.replace("*", "abcde"[n..n + 1]))
    text.add(pick(if @are_orders { orders } else { nouns }, item) + pick(ends, @end))
  }

  wrapped("{text}\n\n{pick(sequels, @sequel)}", 72)
}

test "items with blank lines and no bullets give the same requirements as bullets do" (
  listing: Listing,
) {
  spaced = listing.text("\n\n")
  expect placed(spaced) == placed(listing.text("\n• "))
  expect placed(spaced.replace(":\n\n", ":\n")) == placed(spaced)
}

test "a lead-in's full stop gives the same requirements as its colon does" (listing: Listing) {
  (start, ending) = each(
    ("\n*) ", "these actions"),
    ("\n- ", "these actions"),
    ("\n\n(*) ", "the following actions"),
    ("\n(*) ", "some actions"),
  )
  source = Listing { ..listing, are_orders: true }.text(start).replace("these actions", ending)
  expect placed(source.replace("actions:", "actions."))
    == placed(source).map(it => it.replace("actions:", "actions."))
}
