import ./helpers { doubts, is_held, split }

test "what's excluded is never split into duties" {
  source = each(
    "It shall log all faults other than the stall and the slip.",
    "It shall use CAN rather than SPI and USB.",
    "It shall log the fault rather than halt and restart the task.",
    "It shall log all faults but:\n- stalls\n- slips",
    "It shall accept nothing but:\n- CAN\n- SPI",
    "It shall log all faults with the exception of:\n- stalls\n- slips",
  )
  expect is_held(source, :negation)
}

test "other words for only, and for a negation, keep a series whole too" {
  source = each(
    "It shall exclusively use CAN and SPI.",
    "It shall be limited to:\n- CAN\n- SPI",
    "At no time, the unit shall open the door and move the tram.",
  )
  expect is_held(source, :negation)
  expect doubts("It shall not do all of the following:\n- log\n- halt") == [:together]
}

test "an exclusion that's plainly closed doesn't stop a split" {
  source = each(
    "It shall log the time and all faults other than the stall.",
    "It shall log all faults other than the stall, and notify the host.",
    "It shall log all faults other than the stall and shall halt.",
    "Tasks other than the monitor shall log the time and the cause.",
    "For all faults other than stalls, it shall:\n- log\n- halt",
    "It shall log the time and save the log.",
    "If no key is held, it shall log the time and halt.",
  )
  expect split(source).size == 2
}

test "of several reasons to keep a sentence whole, the first to be checked is shown" {
  (source, reason): (Text, Hold) = each(
    ("It shall use only one of:\n- CAN\n- SPI", :alternatives),
    ("It shall not halt if tasks overrun and miss the tick during boot.", :condition),
    ("It shall only halt when:\n- it is hot\n- it is idle", :negation),
  )
  expect is_held(source, reason)
}
