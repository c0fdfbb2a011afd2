import ../drawing { pick }
import ./helpers { placed, wrapped }

fn texts(source: Str) -> List<Text> {
  read(source).map(passage => spelling.plain_text(source, passage.words))
}

test "a paragraph is cut into sentences" {
  expect texts("It shall obey Fig. A in 2.5 ms. It shall say \"Up.\" (It is small.)")
    == ["It shall obey Fig. A in 2.5 ms.", "It shall say \"Up.\"", "(It is small.)"]
}

test "a list goes with the sentence that leads in to it" {
  expect texts("It boots. It shall:\n- log\n- halt\n\nIt ends.")
    == ["It boots.", "It shall: - log - halt", "It ends."]
}

test "a clause's number is a label, and not one of its words" {
  expect read("4.1.2 It shall boot. It shall log.").map(passage => passage.label) == ["4.1.2", ""]
}

test "a sentence stays with one that it qualifies" {
  second = each(
    "Or it shall halt.",
    "Alternatively, it shall halt.",
    "It may halt instead.",
    "Otherwise it shall halt.",
    "This does not apply during boot.",
    "It shall then halt.",
    "It shall also halt.",
    "In that case it shall halt.",
  )
  gap = each(" ", "\n\n")
  expect texts("If late, it shall log.{gap}{second}") == ["If late, it shall log. {second}"]
}

test "bullets that are joined by or stay together, even with no lead-in" {
  expect texts("- It shall log, or\n- It shall halt.") == ["It shall log, or - It shall halt."]
  expect texts("It boots.\n(a) It shall log;\n(b) It shall wait; or\n(c) It shall halt.")
    == ["It boots.", "It shall log; (b) It shall wait; or (c) It shall halt."]
}

test "a duty stays with a list of conditions that comes before it" {
  expect texts("If:\n- it is hot.\n- it is late.\n\nThe fan shall run.").size == 1
}

test "any text can be read" (source: Text) {
  expect read(source).all(passage => passage.is_heading or not passage.words.is_empty())
}

test "an abbreviation doesn't part a duty from its condition" {
  source = each(
    "If error No. E5 is raised, it shall halt.",
    "If it is sold in the U.S. Market, it shall halt.",
    "If the load exceeds the max. Torque setting, it shall halt.",
    "It shall halt unless error No. E5 is masked.",
  )
  expect texts(source) == [source]
}

test "an abbreviation can still end a sentence" {
  source = each(
    "If hot, it shall halt in 5 sec. Tasks shall wait.",
    "It shall halt in 5 ms max. It is small.",
    "When idle the bound is 5 ms max. Tasks shall wait.",
  )
  expect texts(source).size == 2
}

test "a page number is neither a heading nor the end of a sentence" {
  gap = each("\n", "\n\n")
  source = "It shall open the door{gap}{each("Page 3 of 10", "Page 3")}{gap}unless it is moving."
  expect read(source).map(passage => passage.words.size) == [10]
}

const long_sentences: List<Text> = [
  "If the link is not restored, the gateway shall close the session unless it is idle.",
  "The pump shall not start while the door is open, except during a test.",
]

test "a sentence is one passage wherever a page number or an abbreviation falls in it" {
  all = long_sentences[each(0..long_sentences.size)].split(' ').list().map(word => "{word}")
  at = each(1..all.size)
  inserted = each(
    "\n\nPage 7 of 9\n\n",
    "\nPage 7\n",
    " No. E5 ",
    " U.S. Market ",
    " Sec. B2 ",
    " min. Torque ",
  )

  // With nothing before it that shows the sentence is unfinished, a stop may well end it.
  if all[0] == "The" and at <= 2 and inserted.has('.') { return }
  source = all[..at].join(" ") + inserted + all[at..].join(" ")
  expect read(source).map(passage => passage.is_heading) == [false]
}

test "blank lines around a page number don't end a sentence that's plainly unfinished" {
  (start, rest) = each(
    ("It shall run unless", "Channel A is idle."),
    ("It shall run unless it is idle and", "Channel A is off."),
    ("It shall start within", "5 ms."),
    ("It shall not", "RESET"),
    ("It shall hum for as long as the door is open and the tram's own main", "CAN bus is down."),
  )
  expect texts("{start}\n\nPage 3\n\n{rest}") == ["{start} {rest}"]
}

test "blank lines around a page number end a sentence that has just lost its full stop" {
  start = each("It shall run", "It shall hum for as long as the door is open and the bus is down")
  expect texts("{start}\n\nPage 3\n\n{each("Timing", "3.2 Timing", "Channel A shall trip.")}").size
    == 2
}

test "an abbreviation before a name doesn't cut its sentence" {
  source = each(
    "No Aux. Pump shall run during boot.",
    "The unit shall stop when the Ext. Power signal is low.",
    "If the limit in App. B is exceeded, the unit shall stop.",
  )
  expect placed(source) == [source]
}

test "a quotation isn't cut, but can end its sentence" {
  message = each(`"Fault. Call service."`, `"Fault! Call service."`)
  expect placed("The unit shall display {message} and stop the pump.")
    == ["The unit shall display {message}.", "The unit shall stop the pump."]
  expect placed(`The unit shall display "Fault." The fan shall run.`)
    == [`The unit shall display "Fault.".`, "The fan shall run."]
}

const names_with_stops: List<Text> = [
  "Aux. Pump", "Ext. Power", "aux. CAN", "App. A", "App. B", "24 V Aux. Supply",
  "Int. Temp. Sensor",
  "Emerg. Stop", "Fig. A", "Ch. A", "Max. Torque", "Ref. E5",
  `"Fault. Call service."`, `"Fault! The pump is off."`, "“Stop? Log the fault and halt.”",
  "'Fault. Log the time and halt'", "‘It’s late. Wait.’", `("Limit. 2.5 V. Reset.")`,
]

// A name goes at the star.
const naming: List<Text> = [
  "No * shall appear during boot.",
  "If the * is shown, the unit shall stop the pump and open the valve.",
  "The unit shall show the * and stop the pump.",
  "The unit shall show the * and the time.",
  "The unit shall stop when the * is shown and shall log it.",
  "The unit shall stop and the * shall be shown.",
  "The unit shall, on seeing the * twice, stop the pump and open the valve.",
  "3.1 It is small. The unit shall:\n- show the * twice\n- halt",
]

test "a name or a message with full stops in it is read as one with none, wherever it wraps" (
  sentence: u8,
  name: u8,
  padding: u8,
) {
  written = pick(names_with_stops, name)

  // With or without a full stop before it, an "A" may be an article, which holds some splits back.
  stand_in = if written.ends_with(" A") { "NAME A" } else { "NAME" }
  plain = pick(naming, sentence).replace("*", "{"x".repeat(padding % 50 + 1)} {stand_in}")
  expected = placed(plain).map(it => it.replace(stand_in, written))
  for width in [56, 57, 64, 72, 200] {
    expect placed(wrapped(plain.replace(stand_in, written), width)) == expected
  }
}

test "a word that's also an abbreviation, a stray mark or a quoted paragraph joins no sentences" {
  source = each(
    "It shall close the app. Tasks shall wait.",
    "It shall use the Aux. The fan shall run.",
    "It has CAN, SPI etc. Tasks shall wait.",
    `It shall be 5" wide. It shall be 3" high.`,
    `It shall show "Fault. It shall say "OK".`,
    "It shall log the tasks' names. It shall log the hosts' names.",
    "It shall show \"Fault.\n\nIt shall be 3\" high.",
    `3.1 "It shall hum. It shall spin."`,
    "It shall show 'Fault.' The fan shall run.",
  )
  expect texts(source).size == 2
}

test "a quotation or an abbreviation in a subject doesn't end its sentence" {
  source = each(
    `"Fault. Call service." shall be shown.`,
    `No "Fault." Message shall be shown.`,
    "The max. Torque shall be 5 Nm.",
  )
  expect placed(source) == [source]
}

test "a tag is a clause number, before a quotation in angle marks or a list with Roman numbers" {
  source = """
    [SRS-12] The unit shall show «Panne. Appelez le service.» and stop the pump.
    SRS-13: If hot, the unit shall:
    i. stop the pump
    ii. open the valve
    """
  expect placed(source) == [
    "[[SRS-12]] The unit shall show «Panne. Appelez le service.».",
    "[[SRS-12]] The unit shall stop the pump.",
    "[SRS-13:] If hot, the unit shall stop the pump.",
    "[SRS-13:] If hot, the unit shall open the valve.",
  ]
}
