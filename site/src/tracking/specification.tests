import ../reading/span { Span }
import ./helpers { after, attach, between, checklist_of, drafted, loose_in, mark }

fn last_changes(kept: Specification) -> List<Text> {
  last = kept.issued.size - 1
  editions.changes(kept.issued[..last], kept.issued[last]).map(it => "{it.id} {it.fate.name}")
}

test "each identifier's fate is reported" {
  kept = after([
    "Fan\nIt shall spin. It shall hum. It shall stop in 5 s. It shall glow. It shall rust.",
    "Fan\nIt shall spin. It shall stop in 5 s. It shall glow. It shall rust.",
    "Fan\nIt shall spin. It shall hum. It shall stop in 2 s.\nLamp\nIt shall glow. It shall dim.",
  ])
  expect last_changes(kept)
    == ["0 unchanged", "1 reinstated", "2 reworded", "3 moved", "5 added", "4 retired"]
}

test "a draft that's discarded uses up no identifiers" {
  var kept = after(["It shall spin."])
  kept.paste("It shall hum. It shall glow.")
  kept.discard_draft()
  kept.issue()
  expect kept == after(["It shall spin."])
}

test "pasting the same text, or undoing a choice, leaves no draft" {
  var kept = after(["It shall spin.", "It shall spin."])
  kept.choose("a split", false)
  expect kept.draft is not none
  kept.choose("a split", none)
  expect kept.draft is none and kept.issued.size == 1
}

test "a specification reads back as it was saved" {
  var kept = after(["It shall spin promptly."])
  kept.paste("It shall hum.")
  kept.rule("It shall hum.", each(none, some(0)))
  expect json.try_decode<Specification>(json.encode(kept)) == kept
}

test "a backup whose editions don't fit its register or its text is refused" {
  backup = json.encode(after(["It shall spin."]))
  expect from_backup(backup) is not none
  expect from_backup(backup.replace(`"id":0`, `"id":1`)) is none
  expect from_backup(backup.replace(`"to":13`, `"to":99`)) is none
  expect from_backup(`{"name":"something else"}`) is none
}

test "a backup whose register disagrees about what's in force is refused" {
  backup = json.encode(after(["It shall spin. It shall hum.", "It shall spin. It shall glow."]))
  expect from_backup(backup) is not none
  (sound, damaged) = each(
    (`"is_retired":false`, `"is_retired":true`),
    (`"is_retired":true`, `"is_retired":false`),
    (`"id":2`, `"id":1`),
    (`"id":2`, `"id":0`),
  )
  expect from_backup(backup.replace(sound, damaged)) is none
}

test "no ruling takes an identifier from a requirement that hasn't changed" {
  var kept = after(["It shall spin. It shall hum."])
  kept.paste("It shall glow. It shall spin.")
  kept.rule("It shall glow.", 0)
  kept.rule("It shall spin.", each(none, some(1)))
  kept.issue()
  expect last_changes(kept) == ["2 added", "0 unchanged", "1 retired"]
}

test "of two twins under one heading, the one that's left has the older identifier" {
  kept = after(["1.1 It shall spin.\n1.2 It shall spin.", "1.2 It shall spin."])
  expect last_changes(kept) == ["0 unchanged", "1 retired"]
}

test "a long specification keeps every identifier when it's turned upside down" {
  sentences = List.filled_by(1000, n => "Unit {n} shall log the fault and halt.")
  kept = after([sentences.join("\n"), sentences.reversed().join("\n")])
  expect kept.in_force()[0].id == 1998
  expect last_changes(kept).count(change => change.ends_with("unchanged")) == 2000
}

test "the same words under the same subheading of another chapter are another requirement" {
  fan = "1 Fan\n1.1 Timing\nIt shall stop within 5 ms.\n"
  pump = "2 Pump\n2.1 Timing\nIt shall stop within 5 ms.\n"
  expect last_changes(after([fan + pump, pump])) == ["1 unchanged", "0 retired"]
  expect last_changes(after([fan, "It shall hum.", pump])) == ["2 added", "1 retired"]
}

type Numbering = numbers | zeros | bare_subheadings | markdown

// Every chapter has the same subheading and the same words. Chapters are numbered as they come.
fn chapters_text(units: [Bool], numbering: Numbering) -> Text {
  var text = if numbering == :markdown { "# Title\n" } else { "Title\n\n" }, number = 0
  for unit, is_present in units {
    if not is_present { continue }
    number += 1
    text.add(match numbering {
      :numbers => "{number}. Unit{unit}\n{number}.1 Timing\n"
      :zeros => "{number}.0 Unit{unit}\n{number}.1 Timing\n"
      :bare_subheadings => "{number} Unit{unit}\n\nTiming\n\n"
      :markdown => "## Unit{unit}\n### Timing\n"
    })

    text.add("It shall stop.\n\n")
  }

  text
}

test "a pass never shows under a chapter that wasn't tested, and a chapter keeps its identifier" (
  chapters: List<(Bool, Bool, Bool)>,
  numbering: Numbering,
) {
  var kept = Specification(), ids = Map<Int, Int>()
  for (first, second, third) in chapters.first_items(5) {
    units = [first, second, third]
    present = [0, 1, 2].filter(unit => units[unit])
    kept.paste(chapters_text(units, numbering))
    kept.issue()
    rows = checklist_of(kept)
    for n, unit in present {
      if unit == 0 { kept.log.mark(rows[n], :passed) } else { expect rows[n].status != :passed }
      if ids.get(unit) is some(id) { expect rows[n].id == id }
    }

    ids = Map.of(List.filled_by(present.size, n => n), n => (present[n], rows[n].id))
  }
}

test "results that were recorded under just the nearest heading stay with their own chapters" {
  (fan, pump) = ("1 Fan\n1.1 Timing\nIt shall stop.\n", "2 Pump\n2.1 Timing\nIt shall stop.\n")
  var tested = after([fan + pump])
  mark(edit tested, 0, :passed)
  mark(edit tested, 1, :failed)
  earlier = json.encode(tested).replace("Fan › ", "").replace("Pump › ", "")
  var kept = from_backup(earlier) else panic("the backup is sound")
  (text, statuses): (Text, List<Text>) =
    each((fan + pump, ["passed", "failed"]), (pump, ["retest"]))
  kept.paste(text)
  kept.issue()
  expect kept.issued.size == 2
  expect statuses_of(kept) == statuses
}

const service = "Service\nThe key is in. It shall log the task and halt."

fn issued_with_context() -> Specification {
  var kept = drafted(service)
  attach(edit kept, 1, 0)
  attach(edit kept, 0, 2)
  kept.issue()
  kept
}

fn contexts(kept: Specification) -> List<Text> {
  found_in(kept.working_draft()).map(it => it.context.join(" | "))
}

test "every piece of a sentence has its context, and so does the whole sentence" {
  var kept = issued_with_context()
  expect contexts(kept) == ["Service | The key is in.", "Service | The key is in."]
  expect kept.in_force()[1].requirement.context_spans
    == [[Span { from: 0, to: 7 }], [Span { from: 8, to: 22 }]]
  kept.choose(analysis.analyze(service, Map())[2].splits[0].key, false)
  expect contexts(kept) == ["Service | The key is in."]
}

test "removing an attachment starts a draft, which ends if it's attached again or discarded" {
  var kept = issued_with_context()
  kept.detach(between(kept, 0, 2))
  expect kept.draft is not none and contexts(kept) == ["The key is in.", "The key is in."]
  if each(true, false) { attach(edit kept, 0, 2) } else { kept.discard_draft() }
  attach(edit kept, 1, 0)
  expect kept == issued_with_context()
}

test "nothing is issued while an attachment is loose, even from a backup" {
  var revised = issued_with_context()
  revised.paste(service.replace("is in", "is out"))
  var kept = from_backup(json.encode(revised)) else panic("the backup is sound")
  expect contexts(kept) == ["Service", "Service"]
  kept.issue()
  expect kept == revised
  kept.detach(loose_in(kept)[0])
  kept.issue()
  expect kept.issued.map(edition => edition.attachments.size) == [2, 1]
}

test "loose attachments that look alike are dropped one at a time" {
  var kept = drafted("It is day. It shall flash. It shall flash.")
  for target in [1, 2] { attach(edit kept, 0, target) }
  kept.paste(kept.working_draft().text)
  expect loose_in(kept).is_empty()
  kept.paste("It is day. It shall flash.")
  kept.detach(loose_in(kept)[0])
  expect loose_in(kept).size == 1
}

test "loose attachments stay in their order, and apart, while they're pointed a side at a time" {
  var kept = drafted("It is day. It is dry. It shall flash. It shall flash.")
  for (context, target) in [(0, 2), (0, 3), (1, 2)] { attach(edit kept, context, target) }
  kept.paste("It is night. It is dry. It shall glow.")
  night = text_rows.read(kept.working_draft().text)[0]
  for it in loose_in(kept)[..2] { kept.point(it, it.pointed_at(:context, night)) }
  expect loose_in(kept).map(it => it.context.words)
    == ["It is night.", "It is night.", "It is dry."]
}

test "a backup whose context isn't in its text is refused" {
  backup = json.encode(issued_with_context())
  expect from_backup(backup) == issued_with_context()
  expect from_backup(backup.replace(`"to":22`, `"to":99`)) is none
}

test "a change of context alone is a fate of its own" {
  var kept = after(["It is day. It shall spin. It shall hum in 5 s. It shall glow."])
  kept.paste("It is day. It shall spin. It shall hum in 2 s. It shall glow.")
  for target in [1, 2] { attach(edit kept, 0, target) }
  kept.issue()
  expect last_changes(kept) == ["0 new_context", "1 reworded", "2 unchanged"]
}

fn statuses_of(kept: Specification) -> List<Text> {
  checklist_of(kept).map(row => "{row.status.name}")
}

test "a result only counts for the context that was tested" {
  var kept = issued_with_context()
  rows = checklist_of(kept)
  kept.log.mark(rows[0], :passed)
  kept.log.mark(rows[1], :failed)
  kept.detach(between(kept, 0, 2))
  expect statuses_of(kept) == ["passed", "failed"]
  kept.issue()
  expect statuses_of(kept) == ["retest", "retest"]

  // Another tab may still be showing the last edition.
  kept.log.mark(rows[1], :passed)
  expect statuses_of(kept) == ["retest", "retest"]
}

const before_context: Str = embed "golden/before_context.json"

test "work that was saved before there was context opens with none, and its results stand" {
  var kept = from_backup(before_context) else panic("the backup is sound")
  expect not kept.has_more_to_issue(found_in(kept.working_draft()))
  expect statuses_of(kept) == ["passed"]
  kept.paste("It shall spin. It shall hum.")
  kept.issue()
  expect statuses_of(kept) == ["passed", "untested"]
}
