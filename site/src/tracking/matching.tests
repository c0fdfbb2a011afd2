import ../drawing { Few, pick }
import ./register { Register }

fn issue(edit numbered: Register, source: Str, rulings: Rulings = Map()) -> List<Int> {
  edition = requirements.as_proposed(source)
  numbered.issue(edition, propose(numbered.entries, edition, rulings))
}

fn ids_after(first: Str, second: Str, rulings: Rulings = Map()) -> List<Int> {
  var numbered = Register()
  _ = issue(edit numbered, first)
  issue(edit numbered, second, rulings: rulings)
}

test "a requirement keeps its identifier when it's moved, renumbered or made into a list" {
  expect ids_after(
    "1.1 It shall log the task and halt.",
    "Faults\n\n7.4 It shall:\n- halt\n- log the\n  task",
  ) == [1, 0]
}

test "a reworded requirement keeps its identifier, and the closest wording wins" {
  expect ids_after(
    "It shall notify the monitor promptly.",
    "It must notify the monitor within 2 ms.",
  ) == [0]
  expect ids_after(
    "The fan shall start within 5 ms. The pump shall start within 5 ms.",
    "The pump shall start within 2 ms. The fan shall start within 2 ms.",
  ) == [1, 0]
}

test "a lookalike can't take the identifier of a requirement that survives" {
  expect ids_after(
    "It shall boot within 5 s.",
    "It shall boot within 4 s. It shall boot within 5 s.",
  ) == [1, 0]
}

test "a different duty under the same long condition is a new requirement" {
  start = "When any periodic task misses its deadline twice, the scheduler shall"
  expect ids_after("{start} log the task.", "{start} restart the task.") == [1]
}

test "the same words under two headings keep their own identifiers" {
  expect ids_after("Fan\nIt shall run.\nPump\nIt shall run.", "Pump\nIt shall run.") == [1]
}

test "the engineer can overrule a match, or make one" {
  var rulings: Rulings = Map()
  rulings["It shall boot within 4 s."] = none
  rulings["Startup must be quick."] = 0
  expect ids_after("It shall boot within 5 s.", "It shall boot within 4 s.", rulings: rulings)
    == [1]
  expect ids_after("It shall boot within 5 s.", "Startup must be quick.", rulings: rulings) == [0]
}

test "through any run of editions, survivors keep their identifiers and retired ones stay put" (
  editions: List<Set<(Few, Few)>>,
) {
  var numbered = Register(), in_force = Map<Text, Int>(), last_wording = Map<Int, Text>()
  for edition in editions {
    var sentences = List<Text>()
    for (unit, limit) in edition {
      sentences.push("Unit {unit} shall start within 1{limit} ms.")
    }

    ids = issue(edit numbered, sentences.join(" "))
    for n, id in ids {
      if in_force.get(sentences[n]) is some(before) { expect id == before }
      if not in_force.values().has(id) and last_wording.get(id) is some(was) {
        expect was == sentences[n]
      }

      last_wording[id] = sentences[n]
    }

    in_force = Map()
    for n, id in ids { in_force[sentences[n]] = id }
  }
}

test "a reworded requirement doesn't take the identifier of its like under another heading" {
  expect ids_after(
    "Fan\nIt shall stop within 5 ms.\nPump\nIt shall stop within 5 ms.",
    "Pump\nIt shall stop within 2 ms.",
  ) == [1]
}

test "a heading that's in both editions keeps its identifier, however the figures are reworded" (
  before: Map<Few, Few>,
  after: Map<Few, Few>,
) {
  first = before.map((unit, limit) => "Unit{unit}\nIt shall stop in {limit} ms.\n").join("")
  second = after.map((unit, limit) => "Unit{unit}\nIt must stop in {limit} ms.\n").join("")
  ids = ids_after(first, second)
  for n, unit in after.keys() {
    if before.keys().find(unit) is some(id) { expect ids[n] == id }
  }
}

test "an identifier passes to another subject only if that looks like a renaming" {
  first = "The fan shall start within 5 ms. The fan shall run at 2000 rpm."
  expect ids_after(first, first.replace("fan shall start", "pump shall start")) == [2, 1]
  expect ids_after(first, first.replace("fan", "blower")) == [0, 1]
  expect ids_after(
    "The fan shall start within 5 ms. The pump shall hum.",
    "The pump shall start within 5 ms. The pump shall hum.",
  ) == [2, 1]
}

test "two subjects that swap their figures keep their identifiers" {
  expect ids_after(
    "Channel A shall trip at 90 degrees. Channel B shall trip at 80 degrees.",
    "Channel A shall trip at 80 degrees. Channel B shall trip at 90 degrees.",
  ) == [0, 1]
}

test "it and they match any subject, and don't stand in the way of a renaming" {
  named = "The fan shall start within 5 ms. The fan shall hum."
  unnamed = named.replace("The fan shall start", "{each("It", "They", "If hot, it")} shall start")
  expect ids_after(named, unnamed) == [0, 1] and ids_after(unnamed, named) == [0, 1]
  expect ids_after(
    "The fan shall start within 5 ms. It shall hum.",
    "The blower shall start within 5 ms. It shall hum.",
  ) == [0, 1]
}

test "a match across a negation stands" {
  first = "The fan shall start within 5 ms. The fan shall hum."
  negated = each("The fan shall not start", "No fan shall start")
  expect ids_after(first, first.replace("The fan shall start", negated)) == [0, 1]
}

const subjects: List<Text> = ["fan", "pump", "channel A", "channel B"]

// The star stands for a subject. All of these say that it's the one to act.
const phrasings: List<Text> = [
  "The * shall",
  "A * must",
  "* shall",
  "THE * is required to",
  "If hot, the * shall",
  "When the fan stops the * shall",
  "If the pump must wait, * shall",
  "On overcurrent, the * shall",
  "If the door, the lid or the hatch is open, the * shall",
  "The * during boot shall",
  "If hot, the *, when idle, shall",
  "The *, which is new, shall",
  "In safe mode:\n- the * shall",
]

data Drawn { subject: Few, phrasing: u8, figure: Few }

// Any two of these are alike enough to be matched, but for their subjects.
fn drawn_text(edition: [Drawn]) -> Text {
  sentences = edition.map(it => {
    start = pick(phrasings, it.phrasing).replace("*", subjects[it.subject])
    "{start} trip its main output relay at 9{it.figure} degrees within 5 ms, with no manual reset."
  })

  sentences.map(it => "Note.\n\n{it[..1].upper_ascii()}{it[1..]}").join("\n\n")
}

test "an identifier only leaves a subject that's gone, for one that's new, however they're put" (
  before: List<Drawn>,
  after: List<Drawn>,
) {
  (first, second) = (before.first_items(4), after.first_items(4))
  ids = ids_after(drawn_text(first), drawn_text(second))
  expect ids.size == second.size
  for n, now in second {
    was = first.get(ids[n]) else continue
    is_renamed =
      second.all(it => it.subject != was.subject) and first.all(it => it.subject != now.subject)
    expect was.subject == now.subject or is_renamed
  }

  // And no requirement is new while one with its subject is retired.
  for n, now in second {
    for id, was in first {
      expect ids[n] < first.size or ids.has(id) or was.subject != now.subject
    }
  }
}

// Each letter is a row of context.
fn lamps(contexts: [Str], text: Str = "The lamp shall flash.") -> List<Requirement> {
  found = requirements.as_proposed(contexts.map(_ => "{text}").join("\n"))
  List.filled_by(found.size, n => Requirement {
    ..found[n],
    context: contexts[n].char_list().map(letter => "{letter}"),
  })
}

fn last_ids(editions: [List<Requirement>], rulings: Rulings = Map()) -> List<Int> {
  var numbered = Register(), ids = List<Int>()
  for edition in editions {
    ids = numbered.issue(edition, propose(numbered.entries, edition, rulings))
  }

  ids
}

test "twins keep the identifiers that had their context, even if they're moved or reworded" {
  text = each("The lamp shall flash.", "Lamps\nThe lamp shall flash.", "The lamp must flash.")
  expect last_ids([lamps(["d", "n"]), lamps(["n", "d"], text: text)]) == [1, 0]
  expect last_ids([lamps(["d", "n"]), lamps(["n"], text: text)]) == [1]
}

test "twins don't change places when one of them gains or loses context" {
  expect last_ids([lamps(["", ""]), lamps(["d", ""])]) == [0, 1]
  expect last_ids([lamps(["d", ""]), lamps(["", ""])]) == [0, 1]
  expect last_ids([lamps(["d", "n"]), lamps(["n", "d"]), lamps(["a", "b"])]) == [1, 0]
}

test "twins that all gain a row are still told apart by the rest" {
  expect last_ids([lamps(["d", "n"]), lamps(["sn", "sd"])]) == [1, 0]
  expect last_ids([lamps(["d", "n"]), lamps(["sn"])]) == [1]
}

test "a requirement keeps its identifier when it gets the context of a retired twin" {
  (both, night) = (lamps(["d", "n"]), lamps(["n"]))
  expect last_ids([both, night, lamps(["d"])]) == [1]
  expect last_ids([both, night, lamps(["d", "x"])]) == [0, 1]
}

test "a ruling is for just the twin that has its context, and otherwise outlasts a change of it" {
  reworded = lamps(["d", "n"], text: "The beacon must blink.")
  var rulings: Rulings = Map()
  rulings[ruling_key(reworded[1], reworded, Map())] = 1
  expect last_ids([lamps(["d", "n"]), reworded], rulings: rulings) == [2, 1]
  expect rulings.has(ruling_key(reworded[1], reworded[1..], rulings))

  alone = lamps(["a"], text: "The beacon must blink.")
  rulings = Map()
  rulings[ruling_key(alone[0], alone, Map())] = 0
  expect last_ids([lamps(["d"]), reworded[1..].list()], rulings: rulings) == [0]
}

const few_contexts: List<Text> = ["", "d", "n", "dn"]

test "through any run of twins, a context that stays keeps its identifiers" (
  editions: List<List<Few>>,
) {
  var numbered = Register(), before = List<(Int, Few)>()
  for drawn in editions.first_items(6) {
    kinds = drawn.first_items(5)
    edition = lamps(kinds.map(kind => few_contexts[kind][..]))
    ids = numbered.issue(edition, propose(numbered.entries, edition, Map()))
    now = List.filled_by(ids.size, n => (ids[n], kinds[n]))
    for kind in 0..=3 {
      (had, has) = (before.filter(it => it.1 == kind), now.filter(it => it.1 == kind))
      expect has.count(it => had.has(it)) == min(had.size, has.size)
    }

    // And a change of context alone retires none.
    expect before.count(it => ids.has(it.0)) == min(before.size, now.size)
    before = now
  }
}
