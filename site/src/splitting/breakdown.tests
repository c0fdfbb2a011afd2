import ./helpers { split, split_by, split_fully }

type Link = comma | and_too | or_else
type Shape = one_shall | a_shall_each | a_subject_each | bullets | letters
type Few = Int where 0 <= it <= 3

data Duty { link: Link, is_negated: Bool }

data Sentence { opening: Few, closing: Few, shape: Shape, duties: List<Duty> }
  where 1 <= duties.size <= 5

const openings: List<Text> = [
  "",
  "If the bus is not idle, ",
  "During boot or reset, ",
  "In safe mode, ",
]

const closings: List<Text> = [
  "",
  "unless the key is held",
  "except in tests",
  "provided that power is good",
]

const verb_names: List<Text> = ["log", "raise", "quiesce", "clear", "notify"]

fn duty_text(n: Int, duty: Duty) -> Text {
  "{if duty.is_negated { "not " } else { "" }}{verb_names[n]} the thing{n}"
}

fn Sentence.text(self) -> Text {
  is_list = @shape is :bullets | :letters
  var text = "{openings[@opening]}Unit X shall{if is_list { ":" } else { "" }}"
  for n, duty in @duties {
    if n > 0 {
      text.add(match duty.link {
        :comma => ","
        :and_too => " and"
        :or_else => " or"
      })
    }

    text.add(match @shape {
      :bullets => "\n- "
      :letters => "\n({"abcde"[n..n + 1]}) "
      :a_shall_each if n > 0 => " shall "
      :a_subject_each if n > 0 => " the host shall "
      else => " "
    })

    text.add(duty_text(n, duty))
  }

  "{text}{if is_list { "\n" } else { " " }}{closings[@closing]}"
}

// This goes by how the sentence was built, and not by the roles that the code gave its words.
test "no split loses a condition, a negation or an alternative" (
  sentence: Sentence,
  takes_every_split: Bool,
) {
  found = if takes_every_split { split_fully(sentence.text()) } else { split(sentence.text()) }
  for wording in found {
    expect wording.starts_with(openings[sentence.opening])
    expect wording.contains(closings[sentence.closing])
  }

  for n, duty in sentence.duties {
    homes = found.filter(wording => wording.contains("thing{n}"))
    expect homes.size == 1 and homes[0].contains(duty_text(n, duty))
    if n > 0 and duty.link == :or_else { expect homes[0].contains("thing{n - 1} or") }
  }
}

test "duties that are all joined by and are all parted" (sentence: Sentence) {
  duties = sentence.duties.map(_ => Duty { link: :and_too, is_negated: false })
  expect split(Sentence { ..sentence, duties }.text()).size == duties.size
}

fn pick(choices: [Text], number: u8) -> Text { choices[number % choices.size] }

const bindings: List<Text> = ["shall", "must also", "will", "is required to", "shall be able to"]

// A phrase is made of one or two of these.
const phrase_parts: List<Text> = [
  "on a watchdog alarm",
  "by default",
  "if hot",
  "however",
  "within 2 bar",
  "time permitting",
  "with the door open and the key held",
  "with no operator present",
  "on an alarm or a stall",
  "only on Mondays",
  "to protect the motor",
  "in a safe, controlled manner",
  "in turn",
  "on start, reset and shutdown",
  "for tasks, timers and queues",
  "where the host must wait",
  "to limit the current, protect the motor and avoid the stall",
  "for faults (slips, stalls)",
]

const predicates: List<Text> = [
  "stop the thing0 and apply the thing1",
  "log thing0, quiesce the thing1 and notify the thing2 if idle",
  "record the thing0, the thing1 and the thing2",
  "detect and report the thing0",
  "be logged and counted as thing0",
  "provide the following:\n- the thing0 and the thing1\n- the thing2",
]

test "a phrase after a binding word is in all of that word's requirements, and is never one itself" (
  binding: u8,
  first_part: u8,
  second_part: u8?,
  predicate: u8,
  follows_clause: Bool,
  switches: u8,
) {
  rest = second_part.map(it => ", {pick(phrase_parts, it)}") else ""
  start = "unit {pick(bindings, binding)}, {pick(phrase_parts, first_part)}{rest}, "
  opening = if follows_clause { "The fan shall spin, and the" } else { "The" }
  for wording in split_by("{opening} {start}{pick(predicates, predicate)}.", switches) {
    if wording is "The fan shall spin." | "The fan shall spin if idle." { continue }
    expect wording.contains(start) and wording.contains("thing")
  }
}

const soup: List<Text> = [
  "shall", "shall", "and", "and", ",", ",", "or", "not", "if", "the", "The", "log", "halt", "be",
  "logged", "x", "to", "of", "only", "within", "is required to", "may", ";", ":", ".", "(", ")",
  "\n-", "\n  -", "\n(a)", "\n", "\n\n", "be able to", "then", "but", "unless",
]

test "any jumble of words can be broken down" (picks: List<u8>) {
  jumble = picks.map(pick => soup[pick % soup.size]).join(" ")
  _ = split_fully(jumble)
  expect not split_fully("It shall {jumble}").is_empty()
}
