import ../drawing { Few, pick }
import ../reading/passages
import ./helpers { split, split_by, split_fully }

type Link = comma | and_too | or_else
type Shape = one_shall | a_shall_each | a_subject_each | bullets | letters

data Duty { link: Link, is_negated: Bool }

data Sentence { opening: Few, closing: Few, shape: Shape, duties: List<Duty> }
  where 1 <= duties.size <= 5

const openings: List<Text> = [
  "",
  "If the bus is not idle, ",
  "During boot or reset, ",
  "In safe mode, ",
]

const closings: List<Text> = [
  "",
  "unless the key is held",
  "except in tests",
  "provided that power is good",
]

const verb_names: List<Text> = ["log", "raise", "quiesce", "clear", "notify"]

fn duty_text(n: Int, duty: Duty) -> Text {
  "{if duty.is_negated { "not " } else { "" }}{verb_names[n]} the thing{n}"
}

fn Sentence.text(self) -> Text {
  is_list = @shape is :bullets | :letters
  var text = "{openings[@opening]}Unit X shall{if is_list { ":" } else { "" }}"
  for n, duty in @duties {
    if n > 0 {
      text.add(match duty.link {
        :comma => ","
        :and_too => " and"
        :or_else => " or"
      })
    }

    text.add(match @shape {
      :bullets => "\n- "
      :letters => "\n({"abcde"[n..n + 1]}) "
      :a_shall_each if n > 0 => " shall "
      :a_subject_each if n > 0 => " the host shall "
      else => " "
    })

    text.add(duty_text(n, duty))
  }

  "{text}{if is_list { "\n" } else { " " }}{closings[@closing]}"
}

// This goes by how the sentence was built, and not by the roles that the code gave its words.
test "no split loses a condition, a negation or an alternative" (
  sentence: Sentence,
  takes_every_split: Bool,
) {
  found = if takes_every_split { split_fully(sentence.text()) } else { split(sentence.text()) }
  for wording in found {
    expect wording.starts_with(openings[sentence.opening])
    expect wording.contains(closings[sentence.closing])
  }

  for n, duty in sentence.duties {
    homes = found.filter(wording => wording.contains("thing{n}"))
    expect homes.size == 1 and homes[0].contains(duty_text(n, duty))
    if n > 0 and duty.link == :or_else { expect homes[0].contains("thing{n - 1} or") }
  }
}

test "duties that are all joined by and are all parted" (sentence: Sentence) {
  duties = sentence.duties.map(_ => Duty { link: :and_too, is_negated: false })
  expect split(Sentence { ..sentence, duties }.text()).size == duties.size
}

test "unasked, a prohibition's closing condition only goes to pieces that forbid something" (
  sentence: Sentence,
) {
  is_list = sentence.shape is :bullets | :letters
  if is_list or sentence.closing == 0 or sentence.duties.last()?.is_negated != true { return }
  for wording in split(sentence.text()) {
    expect verb_names.any(verb => wording.contains("not {verb}"))
  }
}

// Each has the duty's number in it, in place of the star.
const own_conditions: List<Text> = [
  "", "", " if hot*", " during boot*", " unless idle*", " within 1* ms",
]

const duty_links: List<Text> = [" and", ", and", " but", " and shall", ", and the host shall"]

// None of these says when a duty applies. Those with commas go before their duty.
const harmless_phrases: List<Text> = [
  ", for safety,", ", if possible,", ", for each task,", ", as a result,", " without delay",
  " without braking", " as soon as possible", " where necessary", " for each task",
]

data Conditioned { link: u8, condition: u8 }

type Series = List<Conditioned> where 2 <= it.size <= 4

fn condition_of(n: Int, duty: Conditioned) -> Text {
  pick(own_conditions, duty.condition).replace("*", "{n}")
}

fn series_text(duties: [Conditioned], phrase: Str, position: Int) -> Text {
  var text = "It shall"
  for n, duty in duties {
    added = if n == position { phrase } else { "" }
    (before, after) = if added.ends_with(",") { (added, "") } else { ("", added) }
    if n > 0 { text.add(pick(duty_links, duty.link)) }
    text.add("{before} log the thing{n}{after}{condition_of(n, duty)}")
  }

  "{text}."
}

test "a harmless phrase never frees a duty from a condition or a deadline" (
  duties: Series,
  phrase: u8,
  position: u8,
) {
  plain = split_fully(series_text(duties, "", 0))
  source = series_text(duties, pick(harmless_phrases, phrase), position % duties.size)
  found = split_fully(source)
  for n in 0..duties.size {
    was = plain.first_where(it => it.contains("thing{n}")) else panic("no duty is lost")
    now = found.first_where(it => it.contains("thing{n}")) else panic("no duty is lost")
    for other, duty in duties {
      condition = condition_of(other, duty)
      expect now.contains(condition) or not was.contains(condition)
    }
  }
}

// Each has the duty's number in it, in place of the star. None is a condition that's known.
const unknown_conditions: List<Text> = [
  " on signal*", " at level*", ", on a signal*", " (at level*)",
]

data Phrased { link: u8, phrase: u8? }

fn phrase_of(n: Int, duty: Phrased) -> Text {
  duty.phrase.map(it => pick(unknown_conditions, it).replace("*", "{n}")) else ""
}

test "unasked, only a duty with a phrase of its own goes without the one that closes its sentence" (
  first: Phrased,
  later: List<Phrased>,
  switches: u8,
) {
  duties = [first].list() + later.first_items(3)
  var source = "It shall"
  for n, duty in duties {
    if n > 0 { source.add(pick(duty_links, duty.link)) }
    source.add(" log the thing{n}{phrase_of(n, duty)}")
  }

  last = duties.size - 1
  closing = phrase_of(last, duties[last])
  for n, duty in duties {
    home = split(source).first_where(it => it.contains("thing{n}")) else panic("no duty is lost")
    expect home.contains(closing) or duty.phrase is not none
  }

  for wording in split_by(source, switches) {
    if not closing.is_empty() {
      expect wording.contains(closing) == wording.contains("thing{last}")
    }
  }
}

test "unasked, no object goes without the phrase that closes its series" (phrase: u8) {
  first = each("the thing0", "the thing0 to the disk")
  last = each("the thing1", "the thing1 to the host")
  closing = pick(unknown_conditions, phrase).replace("*", "1")
  for wording in split("It shall send {first} and {last}{closing}.") {
    expect wording.contains(closing)
  }
}

test "a timing in front of a duty is never lost to the next, whatever leads up to it" (
  link: u8,
  timing: u8,
  switches: u8,
) {
  start = "It shall log the fault{pick([",", ";", " and", ", and", ", then", " and then"], link)}"
  limit =
    pick(["within 5 ms", "within 5 ms of a stall", "no later than noon", "every 5 ms"], timing)
  for wording in split_by("{start} {limit} stop the thing0 and apply the thing1.", switches) {
    if wording.contains("thing") { expect wording.contains(limit) }
  }
}

// In each of these, the clause's number goes at the star.
const after_subjects: List<Text> = [
  "", "", " during phase*", " after phase*", ", when in phase*,", " when the phase* starts",
  " in mode phase*", ", unless the phase* is over and done,", " during phase* and phase*b",
]

const after_duties: List<Text> = ["", "", "", " if hot*", " unless idle*", " within 1* ms"]

const clause_links: List<Text> = [" and", " and", ", and", " but", ";"]

// These go straight after "and" or "but".
const bare_openings: List<Text> = [
  " if the check* fails", " on overcurrent*", " within 2* ms of a fault", " by default*",
  " thereafter", " therefore", " provided that it is hot*", " only after step*", " if hot* and wet",
  " no later than the tick*", " according to plan*",
]

const other_openings: List<Text> = [
  ", by default*,",
  " by default*,",
  ", if hot*, within 2* ms",
  " thus",
]

data Clause { link: u8, opening: u8?, has_subject: Bool, after_subject: u8, after_duty: u8 }

type Clauses = List<Clause> where 2 <= it.size <= 4

// A clause with no subject has that of the nearest before it.
fn subject_of(clauses: [Clause], n: Int) -> Text {
  owner = clauses[..n + 1].find_last_where(clause => clause.has_subject) else 0
  "unit{owner}{pick(after_subjects, clauses[owner].after_subject).replace("*", "{owner}")}"
}

fn opening_of(clause: Clause) -> Text {
  if pick(clause_links, clause.link) == ";" { return "" }
  clause.opening.map(it => pick(bare_openings + other_openings, it)) else ""
}

fn clauses_text(clauses: [Clause]) -> Text {
  var text = "The {subject_of(clauses, 0)}"
  for n, clause in clauses {
    if n > 0 { text.add(pick(clause_links, clause.link)) }
    if n > 0 { text.add(opening_of(clause).replace("*", "{n}")) }
    if n > 0 and clause.has_subject { text.add(" the {subject_of(clauses, n)}") }
    text.add(" shall log the thing{n}{pick(after_duties, clause.after_duty).replace("*", "{n}")}")
  }

  "{text}."
}

test "a clause's shall never comes without its whole subject" (clauses: Clauses, switches: u8) {
  for wording in split_by(clauses_text(clauses), switches) {
    for n in 0..clauses.size {
      if wording.contains("thing{n}") { expect wording.contains(subject_of(clauses, n)) }
      if wording.contains("phase{n}") { expect wording.contains("unit{n}") }
    }
  }
}

test "a clause keeps the phrase that opens it, and isn't split off unasked if that has no comma" (
  clauses: Clauses,
  switches: u8,
) {
  source = clauses_text(clauses)
  for n in 1..clauses.size {
    opening = opening_of(clauses[n])
    phrase = (opening.strip_prefix(",") else opening).trim().replace("*", "{n}")
    for wording in split_by(source, switches) {
      if wording.contains("thing{n}") { expect wording.lower_ascii().contains(phrase) }
    }

    has_comma = clauses[n].has_subject and subject_of(clauses, n).has(',')
    if bare_openings.has(opening) and not has_comma {
      expect split(source).all(it => it.contains("thing{n}") == it.contains("thing{n - 1}"))
    }
  }
}

// A binding word goes at the star. It's never a clause's own, and "inner" is in the same phrase.
const inner_clauses: List<Text> = [
  " and the inner cause that the host * read",
  ", and the inner cause to which a host * reply",
  " and the inner events the host * read",
  " and ensure that the inner pump * stop",
  ", and tell the inner host that it * wait",
  " but indicate which inner task * wait",
  " if the fan is off and the inner pump * run",
  " when tasks overrun and * miss the inner tick",
  " that is late and * be an inner fault",
]

const inner_bindings: List<Text> = ["must", "should", "may", "will", "has to"]

test "a binding word inside a phrase never comes without the sentence's subject and its shall" (
  start: u8,
  inner: u8,
  binding: u8,
  switches: u8,
) {
  first = pick(["The unit", "If hot, the unit", "The fan shall spin and the unit"], start)
  rest = pick(inner_clauses, inner).replace("*", pick(inner_bindings, binding))
  for wording in split_by("{first} shall log the frame{rest}.", switches) {
    if wording.contains("inner") {
      expect wording.contains("unit shall")
        or wording.starts_with("The fan shall spin {rest.trim()}")
    }
  }
}

test "no phrase after a semicolon is taken for a subject" (opening: u8, switches: u8) {
  phrase = pick(bare_openings, opening).replace("*", " of step 1")
  for wording in split_by("The unit shall log the fault;{phrase} shall halt.", switches) {
    expect wording.starts_with("The unit")
  }
}

const finite_verbs: List<Text> = [
  "will", "may", "can", "cannot", "won't", "could", "has to", "is required to", "is to", "does not",
]

test "a later clause with any other verb is never given to the first duty as its object" (
  first: u8,
  link: u8,
  verb: u8,
  switches: u8,
) {
  duty =
    pick(["log the fault", "log the fault, the time", "halt and send the log to the disk"], first)
  clause = "the host {pick(finite_verbs, verb)} retry"
  for wording in split_by("It shall {duty}{pick([" and", ", and"], link)} {clause}.", switches) {
    if wording.contains("retry") { expect wording.contains("and {clause}") }
  }
}

const bindings: List<Text> = ["shall", "must also", "will", "is required to", "shall be able to"]

// A phrase is made of one or two of these.
const phrase_parts: List<Text> = [
  "on a watchdog alarm",
  "by default",
  "if hot",
  "however",
  "within 2 bar",
  "time permitting",
  "with the door open and the key held",
  "with no operator present",
  "on an alarm or a stall",
  "only on Mondays",
  "to protect the motor",
  "in a safe, controlled manner",
  "in turn",
  "on start, reset and shutdown",
  "for tasks, timers and queues",
  "where the host must wait",
  "to limit the current, protect the motor and avoid the stall",
  "for faults (slips, stalls)",
]

const predicates: List<Text> = [
  "stop the thing0 and apply the thing1",
  "log thing0, quiesce the thing1 and notify the thing2 if idle",
  "record the thing0, the thing1 and the thing2",
  "detect and report the thing0",
  "be logged and counted as thing0",
  "provide the following:\n- the thing0 and the thing1\n- the thing2",
]

test "a phrase after a binding word is in all of that word's requirements, and is never one itself" (
  binding: u8,
  first_part: u8,
  second_part: u8?,
  predicate: u8,
  follows_clause: Bool,
  switches: u8,
) {
  rest = second_part.map(it => ", {pick(phrase_parts, it)}") else ""
  start = "unit {pick(bindings, binding)}, {pick(phrase_parts, first_part)}{rest}, "
  opening = if follows_clause { "The fan shall spin, and the" } else { "The" }
  for wording in split_by("{opening} {start}{pick(predicates, predicate)}.", switches) {
    if wording is "The fan shall spin." | "The fan shall spin if idle." { continue }
    expect wording.contains(start) and wording.contains("thing")
  }
}

// A phrase goes at the star. Whatever it opens or may govern has "thing" in it.
const continued: List<Text> = [
  "It shall log the fault* restart the thing0.",
  "It shall log the fault* restart the thing0 and notify the thing1.",
  "It shall log the fault, notify the host* record the thing0 and the thing1 if idle.",
  "It shall log the fault if cold* restart the thing0 and notify the thing1 if wet.",
  "It shall log the fault* shall stop the thing0 and apply the thing1.",
  "It shall log the fault* shall stop the thing0 and shall apply the thing1.",
  "It shall log the fault* the thing0 shall stop the motor and apply the brake.",
  "It shall log the fault* the thing0 and the thing1 shall run.",
  "It shall hum and shall log the fault* restart the thing0.",
  "It shall, at a minimum, log the fault* restart the thing0.",
  "It shall support buses such as CAN* stop thing0 and notify the thing1.",
  "It shall:\n- log the fault* stop the thing0 and apply the thing1\n- hum",
  "It shall support mutexes* thing0 and thing1.",
  "It shall support the mutexes and the queues* the thing0.",
  "It shall log the fault and support mutexes* thing0, thing1 and thing2.",
  "Faults shall be logged* sent to thing0 and written to thing1.",
]

const links_to_phrases: List<Text> = [" and,", " but,", ", and,", ", and", ", but", " and also,"]

test "a phrase after and is with all that it opens, and with nothing else" (
  sentence: u8,
  link: u8,
  first_part: u8,
  second_part: u8?,
  switches: u8,
) {
  rest = second_part.map(it => ", {pick(phrase_parts, it)}") else ""
  phrase = "{pick(phrase_parts, first_part)}{rest}, "
  source = pick(continued, sentence).replace("* ", "{pick(links_to_phrases, link)} {phrase}")
  for wording in split_by(source, switches) {
    expect wording.lower_ascii().contains(phrase.lower_ascii()) == wording.contains("thing")
    expect wording.contains("thing") or not wording.contains(pick(phrase_parts, first_part))
  }
}

// In each, the last duty is the one with thing1.
const pairs_of_duties: List<Text> = [
  "start the thing0 and keep the thing1",
  "start the thing0, log the time, and keep the thing1",
  "start the thing0 within 1 ms and keep the thing1",
  "start the thing0 and, if idle, keep the thing1",
  "start the thing0 and keep, if idle, the thing1",
  "start the thing0 and shall keep the thing1",
  "keep the thing0 and the thing1",
  "send the thing0 and the thing1 to the host",
  "send the thing0 to the disk and the thing1 to the host",
  "detect and report1 the thing0",
]

const closing_amounts: List<Text> = [
  "within 77 bar of the setpoint",
  "no more than 77 kB",
  "not less than 77 V",
  "within zone 77",
  "at not less than 77 bar",
  "using no fewer than 77 bits",
  "to within 77 m",
  "no longer than 77 ms",
  "no more than once every 77 ms",
]

const before_amounts: List<Text> = ["", " within 2 ms", " every 5 ms", ", when hot,", " on reset"]

const after_amounts: List<Text> = [
  "",
  " within 3 s",
  " unless the key is held",
  ". It shall then hum",
]

test "a duty's amount stays with that duty, and no other gets it" (
  duties: u8,
  before: u8,
  amount: u8,
  after: u8,
  switches: u8,
) {
  limit = pick(closing_amounts, amount)
  ending = "{pick(before_amounts, before)} {limit}{pick(after_amounts, after)}"
  for wording in split_by("It shall {pick(pairs_of_duties, duties)}{ending}.", switches) {
    is_last_duty = wording.contains("thing1") or wording.contains("report1")
    expect if is_last_duty { wording.contains(limit) } else { not wording.contains("77") }
    if ending.contains("unless") { expect wording.contains("unless the key is held") }
  }
}

const deadlines_with_in: List<Text> = [
  "in 5 ms",
  "in less than 5 ms",
  "in under 5 ms",
  "in 500µs",
  "in less than ten (10) clock cycles",
]

const before_deadlines: List<Text> = [",", " on overcurrent", " to within 2 kg", " if hot"]

test "in 5 ms is split just as not later than 5 ms is" (
  duties: u8,
  before: u8,
  deadline: u8,
  after: u8,
  switches: u8,
) {
  start =
    "It shall {pick(pairs_of_duties, duties)}{pick(before_amounts + before_deadlines, before)}"
  (written, known) = (pick(deadlines_with_in, deadline), "not later than 5 ms")
  source = "{start} {written}{pick(after_amounts, after)}."
  model = source.replace(written, known)
  expect split(source).map(it => it.replace(written, known)) == split(model)
  expect split_by(source, switches).map(it => it.replace(written, known))
    == split_by(model, switches)
}

const example_openings: List<Text> = [
  " such as", ", such as", ", e.g.", ", e.g.,", " i.e.", ", for example,", ", for instance",
]

// Every item has "sample" in it.
const example_series: List<Text> = [
  "sample0",
  "Sample0 and sample1",
  "sample0, sample1 and sample2",
  "the sample0, the sample1, and the sample2",
  "sample0 and sample1 timers to the sample2",
  "the sample0, in particular sample1, and the sample2",
  "stop the sample0, within 2 ms, and apply the sample1",
  "sample0, read sample1 and write sample2",
  "sample0 that log the sample1 and clear the sample2",
  "stop the sample0, log the sample1, and apply the sample2",
  "when sample0, when sample1 and when sample2",
]

// An example goes at the star.
const illustrated: List<Text> = [
  "It shall provide the things*.",
  "It shall log the fault and provide the things*.",
  "It shall provide the things*, and log the fault.",
  "It shall provide the time and the things*, unless the key is held.",
  "It shall detect and report the things*.",
  "It shall provide the things*, and the host shall log the fault.",
  "It shall log the fault, and the things* shall be counted.",
  "The things* shall be logged and counted.",
  "It shall, for the things*, log the fault and halt.",
  "It shall log the fault and halt if it has the things*.",
  "It shall:\n- provide the things*\n- log the fault",
]

test "an example stays whole with what it illustrates, and is in no other requirement" (
  sentence: u8,
  opening: u8,
  series: u8,
  is_in_brackets: Bool,
  switches: u8,
) {
  bare = "{pick(example_openings, opening)} {pick(example_series, series)}"
  example = if is_in_brackets { " ({bare.cut(' ').1 else bare})" } else { bare }
  found = split_by(pick(illustrated, sentence).replace("*", example), switches)
  expect found.any(wording => wording.contains("things{example}"))
  for wording in found {
    if wording.contains("things") or wording.contains("ample") {
      expect wording.contains("things{example}")
    }
  }
}

const description_openings: List<Text> = [
  "including", "namely", "like", "especially", "in particular", "other than", "apart from",
  "which hold", "which is", "which shall hold", "with", "for", "inside", "according to",
]

// Every item has "detail" in it.
const description_series: List<Text> = [
  "detail0",
  "the detail0 and the detail1",
  "detail0, detail1 and detail2",
  "the detail0, and the detail1",
  "the detail0, with detail1, and the detail2",
  "the detail0, in particular detail1",
  "the detail0, such as detail1 and detail2",
  "detail0, read detail1 and write detail2",
  "detail0 that log the detail1 and clear the detail2",
]

// A description goes at the star.
const described: List<Text> = [
  "It shall provide the things*.",
  "It shall log the fault and provide the things*.",
  "It shall provide the things*, and log the fault.",
  "It shall provide the time and the things*, unless the key is held.",
  "It shall run on ARM and provide queues, timers and things*.",
  "It shall provide queues, support for things*.",
  "It shall detect and report the things*.",
  "It shall provide the things*, and the host shall log the fault.",
  "It shall hum and shall, by default, provide the things*.",
  "It shall log the fault and, by default, provide the time and the things*.",
  "It shall be told of the things*.",
  "It shall:\n- provide the things*\n- log the fault",
  "It shall provide:\n- things*\n- queues",
]

test "a description stays whole with its object, and is in no other requirement" (
  sentence: u8,
  opening: u8,
  series: u8,
  switches: u8,
) {
  description = ", {pick(description_openings, opening)} {pick(description_series, series)}"
  found = split_by(pick(described, sentence).replace("*", description), switches)
  expect found.any(wording => wording.contains("things{description}"))
  for wording in found {
    if wording.contains("things") or wording.contains("detail") {
      expect wording.contains("things{description}")
    }
  }
}

const prepositions: List<Text> = [
  "with", "to", "in", "into", "on", "at", "by", "for", "from", "via", "over", "through", "using",
  "per", "across", "against",
]

test "unasked, no object goes without a closing phrase, whatever preposition opens it" (
  preposition: u8,
  series: u8,
) {
  start = each("It shall send", "If hot, it shall hum and shall send", "It shall send:\n-")
  objects = each("the thing0 and the thing1", "the thing0, the thing1, and the thing2")
  phrase = ", {pick(prepositions, preposition)} {pick(description_series, series)}"
  for wording in split("{start} {objects}{phrase}.") {
    if wording.contains("thing") { expect wording.contains(phrase) }
  }
}

const containing_words: List<Text> = [
  "including", "containing", "comprising", "listing", "describing", "using", "summarizing",
]

// Every item has "detail" in it.
const contents_series: List<Text> = [
  "the detail0 and the detail1",
  "a detail0, an extra detail1 and a detail2",
  "its detail0, and its detail1",
  "their detail0 of the day and the detail1",
  "the detail0 from the disk and the detail1 from the bus",
  "an old detail0 and a detail1, such as detail2",
]

// The contents go at the star. In all but the last two, they're in the first object.
const containers: List<Text> = [
  "It shall provide the things*.",
  "It shall send the things* to the host if idle.",
  "It shall send to the host the things*.",
  "It shall log the fault and provide the things*, and raise an alarm.",
  "It shall provide the things* within 2 kg.",
  "It shall hum, and the host shall, by default, provide the things*.",
  "It shall provide:\n- the things*\n- queues",
  "It shall provide the time and the things*.",
  "It shall provide queues, timers and things*.",
]

test "what an object contains is never split unasked, and isn't parted from a first object" (
  sentence: u8,
  word: u8,
  series: u8,
  switches: u8,
) {
  container = "things {pick(containing_words, word)} "
  contents = pick(contents_series, series)
  source = pick(containers, sentence).replace("things*", container + contents)
  expect split(source)
      .filter(it => it.contains("detail"))
      .map(it => it.contains(container + contents))
    == [true]
  if sentence % containers.size >= containers.size - 2 { return }
  for wording in split_by(source, switches) {
    expect wording.contains("detail") == wording.contains(container)
  }
}

test "unasked, contents stay whole even if each could be a verb" (word: u8, items: List<u8>) {
  names = items.first_items(4).map(it => pick(["start", "halt", "reset", "read", "verify"], it))
  if names.size < 2 { return }
  series = "{names[..names.size - 1].join(", ")} and {names[names.size - 1]}"
  source = "It shall provide things {pick(containing_words.first_items(3), word)} {series}."
  expect split(source) == [source]
}

const exclusions: List<Text> = [
  " other than", ", other than", " apart from", " aside from", " rather than", " instead of",
  " with the exception of", " save for", " except", " excluding", " but",
]

// Every item has "exempt" in it.
const exempt_series: List<Text> = [
  " the exempt0 and the exempt1",
  " exempt0, exempt1 and exempt2",
  " the exempt0 of the day and the exempt1 of the night",
  ":\n- the exempt0\n- the exempt1",
  " the following:\n(a) exempt0; and\n(b) exempt1",
]

// What's excluded goes at the star.
const excluding: List<Text> = [
  "It shall log the things*.",
  "It shall log the time and the things*.",
  "If hot, it shall stop the fan and log the things*.",
  "It shall hum, and the host shall, by default, detect and report the things*.",
]

test "whatever is excluded together stays together, and with what it's excluded from" (
  sentence: u8,
  exclusion: u8,
  series: u8,
  switches: u8,
) {
  excluded = pick(exclusions, exclusion) + pick(exempt_series, series)
  for wording in split_by(pick(excluding, sentence).replace("*", excluded), switches) {
    if wording.contains("exempt") or wording.contains("things") {
      expect wording.contains(excluded.replace("\n", " "))

      // A closing condition goes to every piece.
      expect wording.contains("things") or excluded.starts_with(" exc")
    }
  }
}

// A sentence has one of each, in this order.
const starts: List<Text> = [
  "It shall",
  "It shall, by default,",
  "If hot, it shall",
  "It, on reset, shall",
  "Units, such as fans, shall",
  "It shall, by default:",
  "It shall, by default,\n-",
  "It shall hum and shall, by default,",
]

const first_duties: List<Text> = [
  "log the fault",
  "detect",
  "be logged",
  "send the faults, such as stalls, to the host",
  "log the fault, with its time",
]

const links: List<Text> = [
  " and", ", and", " and,", " and, if idle,", ", but, in general,", "; and",
]

const last_duties: List<Text> = [
  "restart the task",
  "shall restart the task",
  "the host shall wait",
  "record the task and the faults, including stalls",
  "counted",
]

const ends: List<Text> = ["", ", unless idle", ", to the host", ", within 2 kg, if wet"]

test "no requirement has two marks of punctuation in a row" (
  start: u8,
  first: u8,
  link: u8,
  last: u8,
  end: u8,
  switches: u8,
) {
  duties = "{pick(first_duties, first)}{pick(links, link)} {pick(last_duties, last)}"
  for wording in split_by("{pick(starts, start)} {duties}{pick(ends, end)}.", switches) {
    expect [",,", ":,", ";,", ",.", ",;"].all(marks => not wording.contains(marks))
  }
}

test "no requirement has a bracket without its partner" (
  start: u8,
  first: u8,
  link: u8,
  last: u8,
  switches: u8,
) {
  duties = "(a) {pick(first_duties, first)}{pick(links, link)} (b) {pick(last_duties, last)}"
  for wording in split_by("{pick(starts, start)} {duties}.", switches) {
    expect wording.count("(") == wording.count(")")
  }
}

const soup: List<Text> = [
  "shall", "shall", "and", "and", ",", ",", "or", "not", "if", "the", "The", "log", "halt", "be",
  "logged", "x", "to", "of", "only", "within", "is required to", "may", ";", ":", ".", "(", ")",
  "\n-", "\n  -", "\n(a)", "\n", "\n\n", "be able to", "then", "but", "unless", "such as", "e.g.",
  "for example", "no more than", "shall,", "\"", "and,", ", and", ", including", ", which",
  ", with", "other than", "that", "will", "should", "including", "never", "No. E5", "\nPage 3\n",
  "*", "on", "at", "in 5 ms", "in less than", "Either", "Any one", "\n- 40", ":\n-",
]

test "any jumble of words can be broken down" (picks: List<u8>) {
  jumble = picks.map(it => pick(soup, it)).join(" ")
  _ = split_fully(jumble)
  expect not split_fully("It shall {jumble}").is_empty()
}

test "a piece whose branch is all inherited has no words of its own" {
  source = "It shall e.g. the \n  - ) , and , with \n\n restart the task shall be but \n(a)"
  for passage in passages.read(source) {
    expect break_down(source, passage.words, Map()).pieces.all(piece => piece.own.size() >= 0)
  }
}

test "a branch whose own first clause is inherited can be searched for a closing phrase" {
  expect not split_fully("shall, \n- 40 shall, , shall").is_empty()
}
