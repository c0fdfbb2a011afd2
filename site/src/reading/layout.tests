import ../drawing { pick }
import ./helpers { depths }

test "wrapped lines are joined, and a heading stands apart" {
  expect depths("3.1 Boot\r\nIt shall tell the\r\nHost Monitor.\r\n3.2 Power\r\n")
    == ["# boot", "0 it shall tell the host monitor .", "# power"]
}

test "a number at the start of a wrapped line is no marker" {
  expect depths("It shall take less than\n2.5 ms.") == ["0 it shall take less than 2.5 ms ."]
  expect depths("It shall obey section\n4.2 Timing.") == ["0 it shall obey section 4.2 timing ."]
  expect depths("3.3 V rails shall hold.") == ["0 3.3 v rails shall hold ."]
  expect depths("4 CPUs shall run.") == ["0 4 cpus shall run ."]
}

test "an or on its own line doesn't end a list" {
  expect depths("It shall:\n\n- x\n\nOR\n\n- y") == ["0 it shall :", "1 x or", "1 y"]
}

test "lines with no full stops are separate sentences if each binds" {
  expect depths("It shall run\nIf cold, it shall heat\nAll tasks shall stop")
    == ["0 it shall run", "0 if cold , it shall heat", "0 all tasks shall stop"]
  expect depths("It shall run and\nAll tasks shall stop").size == 1
  expect depths("It shall tell the\nHost that tasks must stop").size == 1
}

const unstopped: List<Text> = [
  "The fan shall run", "It must stop within 5 ms", "When idle, the unit should sleep",
  "Each task shall yield if asked", "During boot, it shall hum", "No task may block",
]

test "any lines that each bind are as many blocks, with or without full stops" (picks: List<u8>) {
  chosen = picks.map(it => pick(unstopped, it))
  expect read(chosen.join(each("\n", ".\n", "\r\n"))).size == chosen.size
}
