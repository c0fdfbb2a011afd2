import ./helpers { split, split_fully }

test "a phrase that describes an object stays whole with it, and so do later objects" {
  source = each(
    "The kernel shall support common buses, including CAN, SPI and I2C.",
    "The kernel shall provide mutexes, with priority inheritance, and semaphores.",
    "The kernel shall erase all memory, other than the bootloader and the log.",
  )
  expect split(source) == [source] and split_fully(source) == [source]
}

test "a duty before a description is still split off" {
  source = "The kernel shall log the fault and provide common buses, including CAN, SPI and I2C."
  expect split(source) == split_fully(source)
  expect split(source) == [
    "The kernel shall log the fault.",
    "The kernel shall provide common buses, including CAN, SPI and I2C.",
  ]
}

test "objects that each open with a preposition are still split" {
  expect split("The kernel shall run on ARM, on RISC-V and on x86.") == [
    "The kernel shall run on ARM.",
    "The kernel shall run on RISC-V.",
    "The kernel shall run on x86.",
  ]
}
