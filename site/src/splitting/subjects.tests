import ./helpers { split, split_fully }

test "a clause with only a phrase before its shall waits, and then takes the earlier subject" {
  source = "The bootloader shall verify the signature and if the check fails shall erase the image."
  expect split(source) == [source]
  expect split_fully(source) == [
    "The bootloader shall verify the signature.",
    "The bootloader if the check fails shall erase the image.",
  ]
}

test "each of that clause's duties gets the subject and the phrase" {
  source =
    "The monitor shall sample the current and at start-up shall test the sensor and clear the log."
  expect split_fully(source) == [
    "The monitor shall sample the current.",
    "The monitor at start-up shall test the sensor.",
    "The monitor at start-up shall clear the log.",
  ]
}

test "a clause with a subject after its phrase waits too, and keeps that subject" {
  source = "The monitor shall sample the current and on reset the host shall clear the log."
  expect split(source) == [source]
  expect split_fully(source)
    == ["The monitor shall sample the current.", "On reset the host shall clear the log."]
}
