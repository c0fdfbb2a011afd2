import ./helpers { split, split_fully }

test "examples are never parted, from each other or from what they illustrate" {
  source = each(
    "The kernel shall provide timers, e.g. one-shot and periodic timers.",
    "The kernel shall support common buses, such as CAN, SPI and I2C.",
  )
  expect split(source) == [source] and split_fully(source) == [source]
}

test "a duty before an example is still split off" {
  source = "The kernel shall log the fault and provide common buses, such as CAN, SPI and I2C."
  expect split(source) == split_fully(source)
  expect split(source) == [
    "The kernel shall log the fault.",
    "The kernel shall provide common buses, such as CAN, SPI and I2C.",
  ]
}
