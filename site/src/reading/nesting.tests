// Which list each item is in, and where a list ends.
import ../drawing { Few, pick }
import ../splitting/helpers as splitting { is_held, split, split_fully }
import ./helpers { depths, placed }
import ./items { Listing }

test "lists nest by their markers, even with no indents" {
  expect depths("1. It shall:\n(a) log:\n(i) x\n(ii) y\n(b) halt\n2. It shall boot.")
    == ["0 it shall :", "1 log :", "2 x", "2 y", "1 halt", "0 it shall boot ."]
}

test "lists nest by their indents" {
  expect depths("It shall\n- log\n\t- x\n- halt") == ["0 it shall", "1 log", "2 x", "1 halt"]
}

test "item (i) follows item (h)" {
  expect depths("It shall:\n(h) x\n(i) y\n(j) z") == ["0 it shall :", "1 x", "1 y", "1 z"]
}

test "bullets under a heading have no lead-in" {
  expect depths("Boot\n• It shall x\n• It shall y") == ["# boot", "0 it shall x", "0 it shall y"]
}

test "numbered clauses get the condition of a clause above that points to them" {
  rest = "\n3.1.1 It shall log.\n3.1.2 It shall halt.\n3.2 It shall hum."
  expect split("3.1 If hot, the following apply.{rest}").map(it => it.contains("If hot"))
    == [true, true, false]
  expect split("3.1 The following clauses are new.{rest}")
    == ["It shall log.", "It shall halt.", "It shall hum."]
}

test "a flat list under a bullet that binds ends before the next bullet that does" {
  source =
    "• The controller shall:\n• log the fault;\n• stop the motor.\n• The fan shall run at 2000 rpm."
  expect split(source) == [
    "The controller shall log the fault.",
    "The controller shall stop the motor.",
    "The fan shall run at 2000 rpm.",
  ]
  expect split("• It shall meet these:\n• the fan shall run.\n• The pump shall stop.")
    == ["It shall meet these.", "The fan shall run.", "The pump shall stop."]
}

test "bullets that bind are still a flat list under a condition or a choice" {
  items = "\n• the fan shall stop;\n• the lamp shall glow."
  lead_in = each("When the door is open:", "When it is open, these shall all hold:")
  expect split("• {lead_in}{items}")
    == ["{lead_in} the fan shall stop.", "{lead_in} the lamp shall glow."]
  expect is_held("• One of the following shall apply:{items}", :alternatives)
}

test "an indented bullet that binds is still an item, and a bare shall keeps its subject" {
  expect split("• It shall ensure that:\n  • the fan shall stop\n  • it is cool")
    == ["It shall ensure that the fan shall stop.", "It shall ensure that it is cool."]
  for wording in split_fully("• The unit shall:\n• log the fault;\n• shall halt.") {
    expect wording.starts_with("The unit")
  }
}

test "a binding word inside an item's duty doesn't end a flat list" {
  item = each("log tasks that must wait", "halt unless the host must wait")
  expect split("• It shall:\n• {item};\n• hum.") == ["It shall {item}.", "It shall hum."]
}

test "a flat list ends before a condition whose own items bind" {
  expect split("• It shall:\n• log;\n• When hot:\n• the fan shall run;\n• the lamp shall glow.")
    == ["It shall log.", "When hot: the fan shall run.", "When hot: the lamp shall glow."]
  expect split("• It shall:\n• when hot:\n• log;\n• The fan shall run.")
    == ["It shall when hot: log.", "The fan shall run."]
}

// A bullet that binds, and leads in to some bullets that don't.
data Bullet { binding: u8, items: Few, is_in_lower_case: Bool }

test "in a run of like bullets, each duty has the subject of the nearest one that binds" (
  run: List<Bullet>,
  marker: u8,
  is_under_condition: Bool,
) {
  start = pick(["\n• ", "\n- ", "\n\n* ", "\n  - "], marker)
  opening = if is_under_condition { "If hot: " } else { "" }
  var source = if is_under_condition { "{start}If hot:" } else { "" }, expected = List<Text>()
  for n, bullet in run.first_items(4) {
    binding = pick(["shall", "must", "should", "will", "has to", "is required to"], bullet.binding)

    // Only a list can be relied on to end the sentence before.
    follows_list = run.get(n - 1)?.items is some(1..=3)
    subject = if bullet.is_in_lower_case and follows_list { "the" } else { "The" }
    duties = List.filled_by(max(bullet.items, 1), it => "log the thing{n}{it}")
    rest = if bullet.items == 0 { " {duties[0]}" } else { ":{start}{duties.join(";{start}")}" }
    source.add("{start}{subject} unit{n} {binding}{rest}.")
    expected.extend(duties.map(duty => "{opening}the unit{n} {binding} {duty}.".lower_ascii()))
  }

  expect split(source).map(it => it.lower_ascii()) == expected
}

test "a bullet of another style doesn't run into the item before" {
  expect split("The unit shall support:\na) CAN\nb) SPI\n- The fan shall run.")
    == ["The unit shall support CAN.", "The unit shall support SPI.", "The fan shall run."]
}

// A star stands for the item's letter. The first has no marker at all.
const styles: List<Text> = ["\n", "\n*) ", "\n- ", "\n• ", "\n(*) ", "\n  ◦ "]

const other_styles: List<Text> = ["\n* ", "\n\n– ", "\n(i) ", "\nA) "]

test "a duty in another style after a list is read as it is with no list" (
  listing: Listing,
  style: u8,
  other: u8,
) {
  list = Listing { ..listing, sequel: 0 }.text(pick(styles, style)).trim()
  duty = pick(other_styles, other) + each("The fan shall run.", "if hot, fans shall run")
  expect placed(list + duty) == placed(list) + placed(duty)
}

test "a last item is read the same in another style" (style: u8, other: u8) {
  (lead_in, items) = each(
    ("It shall support:", ["CAN", "SPI", "USB"]),
    ("If hot, it shall:", ["stop the pump;", "log it if idle;", "halt."]),
    ("If hot:", ["the pump shall stop", "the lamp shall glow", "the fan shall run"]),
  )
  starts = ["a", "b", "c"].map(letter => pick(styles, style).replace("*", letter))
  front = "{lead_in}{starts[0]}{items[0]}{starts[1]}{items[1]}"
  expect placed(front + pick(other_styles, other) + items[2])
    == placed(front + starts[2] + items[2])
}

expect placed("a) It shall hum\n- It shall spin\nb) It shall glow").size == 3

test "a duty in another style ends numbered items too, and can have a lead-in of its own" {
  list = "It shall log:{each("\n3.1 The time\n3.2 The cause", "\na) The time\nb) The cause")}"
  duty = each("\n- The fan shall run.", "\n- When hot:\n- the fan shall run.")
  expect placed(list + duty) == placed(list) + placed(duty)
}

test "another style makes an inner list if it's indented, led on to, or between two items" {
  expect placed("It shall:\na) hum\nb) log\n- the time")
    == ["It shall hum.", "It shall log the time."]
  expect placed("It shall use:\na) SPI\n  - mode 0") == ["It shall use SPI mode 0."]
  expect placed("It shall use:\na) SPI\n- mode 0\nb) CAN")
    == ["It shall use SPI mode 0.", "It shall use CAN."]
  expect placed("It shall meet these:\na) when hot\n- the fan shall run")
    == ["It shall meet these: when hot the fan shall run."]
}
