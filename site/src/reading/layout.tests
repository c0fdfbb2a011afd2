import ../drawing { pick }

// Each block as its depth, or # for a heading, and then its words.
fn outline(source: Str) -> List<Text> {
  read(source).map(block => {
    level = if block.is_heading { "#" } else { "{block.depth}" }
    "{level} {block.words.map(word => word.lower).join(" ")}"
  })
}

test "wrapped lines are joined, and a heading stands apart" {
  expect outline("3.1 Boot\r\nIt shall tell the\r\nHost Monitor.\r\n3.2 Power\r\n")
    == ["# boot", "0 it shall tell the host monitor .", "# power"]
}

test "a number at the start of a wrapped line is no marker" {
  expect outline("It shall take less than\n2.5 ms.") == ["0 it shall take less than 2.5 ms ."]
  expect outline("It shall obey section\n4.2 Timing.") == ["0 it shall obey section 4.2 timing ."]
  expect outline("3.3 V rails shall hold.") == ["0 3.3 v rails shall hold ."]
  expect outline("4 CPUs shall run.") == ["0 4 cpus shall run ."]
}

test "lists nest by their markers, even with no indents" {
  expect outline("1. It shall:\n(a) log:\n(i) x\n(ii) y\n(b) halt\n2. It shall boot.")
    == ["0 it shall :", "1 log :", "2 x", "2 y", "1 halt", "0 it shall boot ."]
}

test "lists nest by their indents" {
  expect outline("It shall\n- log\n\t- x\n- halt") == ["0 it shall", "1 log", "2 x", "1 halt"]
}

test "item (i) follows item (h)" {
  expect outline("It shall:\n(h) x\n(i) y\n(j) z") == ["0 it shall :", "1 x", "1 y", "1 z"]
}

test "a list that has lost its bullets is still a list" {
  expect outline("It shall:\nLog.\nHalt.\n\nThat is all.")
    == ["0 it shall :", "1 log .", "1 halt .", "0 that is all ."]
}

test "an or on its own line doesn't end a list" {
  expect outline("It shall:\n\n- x\n\nOR\n\n- y") == ["0 it shall :", "1 x or", "1 y"]
}

test "an exception at the margin isn't part of the last item" {
  expect outline("It shall:\n- x\n- y\nunless z") == ["0 it shall :", "1 x", "1 y", "0 unless z"]
}

test "bullets under a heading have no lead-in" {
  expect outline("Boot\n• It shall x\n• It shall y") == ["# boot", "0 it shall x", "0 it shall y"]
}

test "lines with no full stops are separate sentences if each binds" {
  expect outline("It shall run\nIf cold, it shall heat\nAll tasks shall stop")
    == ["0 it shall run", "0 if cold , it shall heat", "0 all tasks shall stop"]
  expect outline("It shall run and\nAll tasks shall stop").size == 1
  expect outline("It shall tell the\nHost that tasks must stop").size == 1
}

const unstopped: List<Text> = [
  "The fan shall run", "It must stop within 5 ms", "When idle, the unit should sleep",
  "Each task shall yield if asked", "During boot, it shall hum", "No task may block",
]

test "any lines that each bind are as many blocks, with or without full stops" (picks: List<u8>) {
  chosen = picks.map(it => pick(unstopped, it))
  expect read(chosen.join(each("\n", ".\n", "\r\n"))).size == chosen.size
}
