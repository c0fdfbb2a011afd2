import ../drawing { pick }
import ./helpers { doubts, is_held, split, split_by }

test "what's excluded is never split into duties" {
  source = each(
    "It shall log all faults other than the stall and the slip.",
    "It shall use CAN rather than SPI and USB.",
    "It shall log the fault rather than halt and restart the task.",
    "It shall log all faults but:\n- stalls\n- slips",
    "It shall accept nothing but:\n- CAN\n- SPI",
    "It shall log all faults with the exception of:\n- stalls\n- slips",
  )
  expect is_held(source, :negation)
}

test "other words for only, and for a negation, keep a series whole too" {
  source = each(
    "It shall exclusively use CAN and SPI.",
    "It shall be limited to:\n- CAN\n- SPI",
    "At no time, the unit shall open the door and move the tram.",
  )
  expect is_held(source, :negation)
  expect doubts("It shall not do all of the following:\n- log\n- halt") == [:together]
}

test "an exclusion that's plainly closed doesn't stop a split" {
  source = each(
    "It shall log the time and all faults other than the stall.",
    "It shall log all faults other than the stall, and notify the host.",
    "It shall log all faults other than the stall and shall halt.",
    "Tasks other than the monitor shall log the time and the cause.",
    "For all faults other than stalls, it shall:\n- log\n- halt",
    "It shall log the time and save the log.",
    "If no key is held, it shall log the time and halt.",
  )
  expect split(source).size == 2
}

test "of several reasons to keep a sentence whole, the first to be checked is shown" {
  (source, reason): (Text, Hold) = each(
    ("It shall use only one of:\n- CAN\n- SPI", :alternatives),
    ("It shall not halt if tasks overrun and miss the tick during boot.", :condition),
    ("It shall only halt when:\n- it is hot\n- it is idle", :negation),
  )
  expect is_held(source, reason)
}

const exclusion_words: List<Text> = [
  " other than", ", other than", " apart from", " aside from", " rather than", " instead of",
  " with the exception of", " save for", " except", " excluding", " but",
]

// Every item has "exempt" in it.
const exempt_series: List<Text> = [
  " the exempt0 and the exempt1",
  " exempt0, exempt1 and exempt2",
  " the exempt0 of the day and the exempt1 of the night",
  ":\n- the exempt0\n- the exempt1",
  " the following:\n(a) exempt0; and\n(b) exempt1",
]

// What's excluded goes at the star.
const excluding: List<Text> = [
  "It shall log the things*.",
  "It shall log the time and the things*.",
  "If hot, it shall stop the fan and log the things*.",
  "It shall hum, and the host shall, by default, detect and report the things*.",
]

test "whatever is excluded together stays together, and with what it's excluded from" (
  sentence: u8,
  exclusion: u8,
  series: u8,
  switches: u8,
) {
  excluded = pick(exclusion_words, exclusion) + pick(exempt_series, series)
  for wording in split_by(pick(excluding, sentence).replace("*", excluded), switches) {
    if wording.contains("exempt") or wording.contains("things") {
      expect wording.contains(excluded.replace("\n", " "))

      // A closing condition goes to every piece.
      expect wording.contains("things") or excluded.starts_with(" exc")
    }
  }
}
