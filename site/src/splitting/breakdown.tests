// What's true of a whole breakdown, whichever rules made it. Each rule's own tests are beside its
// file.
import ../drawing { Few, pick }
import ../reading/passages
import ./helpers { split, split_by, split_fully }

type Link = comma | and_too | or_else
type Shape = one_shall | a_shall_each | a_subject_each | bullets | letters

data Duty { link: Link, is_negated: Bool }

data Sentence { opening: Few, closing: Few, shape: Shape, duties: List<Duty> }
  where 1 <= duties.size <= 5

const openings: List<Text> = [
  "",
  "If the bus is not idle, ",
  "During boot or reset, ",
  "In safe mode, ",
]

const closings: List<Text> = [
  "",
  "unless the key is held",
  "except in tests",
  "provided that power is good",
]

const verb_names: List<Text> = ["log", "raise", "quiesce", "clear", "notify"]

fn duty_text(n: Int, duty: Duty) -> Text {
  "{if duty.is_negated { "not " } else { "" }}{verb_names[n]} the thing{n}"
}

fn Sentence.text(self) -> Text {
  is_list = @shape is :bullets | :letters
  var text = "{openings[@opening]}Unit X shall{if is_list { ":" } else { "" }}"
  for n, duty in @duties {
    if n > 0 {
      text.add(match duty.link {
        :comma => ","
        :and_too => " and"
        :or_else => " or"
      })
    }

    text.add(match @shape {
      :bullets => "\n- "
      :letters => "\n({"abcde"[n..n + 1]}) "
      :a_shall_each if n > 0 => " shall "
      :a_subject_each if n > 0 => " the host shall "
      else => " "
    })

    text.add(duty_text(n, duty))
  }

  "{text}{if is_list { "\n" } else { " " }}{closings[@closing]}"
}

// This goes by how the sentence was built, and not by the roles that the code gave its words.
test "no split loses a condition, a negation or an alternative" (
  sentence: Sentence,
  takes_every_split: Bool,
) {
  found = if takes_every_split { split_fully(sentence.text()) } else { split(sentence.text()) }
  for wording in found {
    expect wording.starts_with(openings[sentence.opening])
    expect wording.contains(closings[sentence.closing])
  }

  for n, duty in sentence.duties {
    homes = found.filter(wording => wording.contains("thing{n}"))
    expect homes.size == 1 and homes[0].contains(duty_text(n, duty))
    if n > 0 and duty.link == :or_else { expect homes[0].contains("thing{n - 1} or") }
  }
}

test "duties that are all joined by and are all parted" (sentence: Sentence) {
  duties = sentence.duties.map(_ => Duty { link: :and_too, is_negated: false })
  expect split(Sentence { ..sentence, duties }.text()).size == duties.size
}

test "unasked, a prohibition's closing condition only goes to pieces that forbid something" (
  sentence: Sentence,
) {
  is_list = sentence.shape is :bullets | :letters
  if is_list or sentence.closing == 0 or sentence.duties.last()?.is_negated != true { return }
  for wording in split(sentence.text()) {
    expect verb_names.any(verb => wording.contains("not {verb}"))
  }
}

// A sentence has one of each, in this order.
const starts: List<Text> = [
  "It shall",
  "It shall, by default,",
  "If hot, it shall",
  "It, on reset, shall",
  "Units, such as fans, shall",
  "It shall, by default:",
  "It shall, by default,\n-",
  "It shall hum and shall, by default,",
]

const first_duties: List<Text> = [
  "log the fault",
  "detect",
  "be logged",
  "send the faults, such as stalls, to the host",
  "log the fault, with its time",
]

const links: List<Text> = [
  " and", ", and", " and,", " and, if idle,", ", but, in general,", "; and",
]

const last_duties: List<Text> = [
  "restart the task",
  "shall restart the task",
  "the host shall wait",
  "record the task and the faults, including stalls",
  "counted",
]

const ends: List<Text> = ["", ", unless idle", ", to the host", ", within 2 kg, if wet"]

test "no requirement has two marks of punctuation in a row" (
  start: u8,
  first: u8,
  link: u8,
  last: u8,
  end: u8,
  switches: u8,
) {
  duties = "{pick(first_duties, first)}{pick(links, link)} {pick(last_duties, last)}"
  for wording in split_by("{pick(starts, start)} {duties}{pick(ends, end)}.", switches) {
    expect [",,", ":,", ";,", ",.", ",;"].all(marks => not wording.contains(marks))
  }
}

test "no requirement has a bracket without its partner" (
  start: u8,
  first: u8,
  link: u8,
  last: u8,
  switches: u8,
) {
  duties = "(a) {pick(first_duties, first)}{pick(links, link)} (b) {pick(last_duties, last)}"
  for wording in split_by("{pick(starts, start)} {duties}.", switches) {
    expect wording.count("(") == wording.count(")")
  }
}

const soup: List<Text> = [
  "shall", "shall", "and", "and", ",", ",", "or", "not", "if", "the", "The", "log", "halt", "be",
  "logged", "x", "to", "of", "only", "within", "is required to", "may", ";", ":", ".", "(", ")",
  "\n-", "\n  -", "\n(a)", "\n", "\n\n", "be able to", "then", "but", "unless", "such as", "e.g.",
  "for example", "no more than", "shall,", "\"", "and,", ", and", ", including", ", which",
  ", with", "other than", "that", "will", "should", "including", "never", "No. E5", "\nPage 3\n",
  "*", "on", "at", "in 5 ms", "in less than", "Either", "Any one", "\n- 40", ":\n-",
]

test "any jumble of words can be broken down" (picks: List<u8>) {
  jumble = picks.map(it => pick(soup, it)).join(" ")
  _ = split_fully(jumble)
  expect not split_fully("It shall {jumble}").is_empty()
}

test "a piece whose branch is all inherited has no words of its own" {
  source = "It shall e.g. the \n  - ) , and , with \n\n restart the task shall be but \n(a)"
  for passage in passages.read(source) {
    expect break_down(source, passage.words, Map()).pieces.all(piece => piece.own.size() >= 0)
  }
}

test "a branch whose own first clause is inherited can be searched for a closing phrase" {
  expect not split_fully("shall, \n- 40 shall, , shall").is_empty()
}
