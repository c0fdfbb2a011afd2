import json
import ../analysis
import ../drawing { pick }
import ../reading/text_rows
import ./editions { Edition }
import ./helpers { after, attach, checklist_of, drafted, mark, pass_all }
import ./matching
import ./requirements { Requirement }
import ./specification { Specification, from_backup }

fn ids(kept: Specification) -> List<Int> { kept.in_force().map(item => item.id) }

fn results(kept: Specification) -> List<Text> {
  checklist_of(kept).map(row => "{row.id} {row.status.name} {row.note}".trim())
}

test "taking an edition back gives the draft that it was issued from" {
  text = "It is day. It shall log the task and halt. The horn shall sound."
  var kept = after(["The lamp shall glow."])
  kept.paste(text)
  kept.choose(analysis.analyze(text, Map())[1].splits[0].key, false)
  attach(edit kept, 0, 1)
  kept.rule("The horn shall sound.", 0)
  before = copy kept
  kept.issue()
  kept.take_back()
  (was, now) = (before.working_draft(), kept.working_draft())
  expect (now.text, now.choices, now.attachments, now.rulings)
    == (was.text, was.choices, was.attachments, was.rulings)
  expect kept.issued == before.issued
  expect from_backup(json.encode(kept)) == kept
}

test "nothing is taken back while there's a draft, or no edition" {
  var revised = after(["It shall spin."])
  revised.paste("It shall hum.")
  before = each(Specification(), drafted("It shall spin."), revised)
  var kept = copy before
  kept.take_back()
  expect kept == before
}

test "an identifier that was taken back only returns for its own requirement, with its result" {
  var kept = after(["The fan shall run.", "The fan shall run. The lamp shall glow."])
  pass_all(edit kept)
  kept.log.notes[1] = "bright"
  kept.take_back()
  if each(true, false) { kept.discard_draft() }
  kept.paste("The fan shall run. The door shall lock.")
  kept.issue()
  expect results(kept) == ["0 passed", "2 untested"]
  kept.paste("The fan shall run. The door shall lock. The lamp shall glow.")
  kept.issue()
  expect results(kept) == ["0 passed", "2 untested", "1 passed bright"]
}

test "a first edition's identifiers aren't given to the text that replaces it" {
  var kept = after(["The fan shall run. The lamp shall glow."])
  kept.take_back()
  kept.paste("The door shall lock. The lamp shall glow.")
  kept.issue()
  expect ids(kept) == [2, 1] and kept.issued.size == 1
}

test "a corrected requirement keeps the identifier that its taken-back edition gave it" {
  var kept = after(["The fan shall start within 8 ms. The lamp shall glow."])
  mark(edit kept, 0, :failed)
  kept.log.notes[0] = "took 9 ms"
  kept.take_back()
  kept.paste("The fan shall start within 6 ms. The lamp shall glow.")
  kept.issue()
  expect results(kept) == ["0 retest took 9 ms", "1 untested"] and kept.issued.size == 1
}

test "a requirement that's given its forgotten context keeps its taken-back edition's identifier" {
  var kept = after([
    "3 Maintenance\nThese requirements apply only in maintenance mode.\n"
      + "The unit shall accept the firmware and disable the watchdog.\nThe fan shall run.",
  ])
  pass_all(edit kept)
  kept.take_back()
  attach(edit kept, 1, 0)
  kept.issue()
  expect results(kept) == ["0 retest", "1 retest", "2 retest"]
  for item in kept.in_force() {
    expect item.requirement.context == ["These requirements apply only in maintenance mode."]
  }
}

fn fan(ms: Int) -> Text { "The fan shall start within {ms} ms." }

test "an identifier that was added is retired once its draft ends without it" {
  lamp = "The lamp shall glow."
  var kept = after([lamp, "{lamp} {fan(8)}"])
  kept.take_back()
  match each("discard", "undo", "issue") {
    "discard" => kept.discard_draft()
    "undo" => kept.paste(lamp)
    else => {
      kept.paste("{lamp} It is red.")
      kept.issue()
      if each(true, false) { kept.take_back() }
    }
  }

  kept.paste("{lamp} {fan(6)}")
  if each(true, false) { kept.rule(fan(6), 1) }
  kept.issue()
  expect ids(kept) == [0, 2]
}

test "an identifier that an earlier edition had retired isn't reworded by a correction" {
  var kept = after([fan(8), "The lamp shall glow.", fan(8)])
  kept.take_back()
  kept.paste(fan(6))
  kept.issue()
  expect ids(kept) == [2]
}

test "overruling one correction leaves the others, and can be undone" {
  var kept = after(["{fan(8)} The lamp shall glow for 2 s."])
  kept.take_back()
  kept.paste("{fan(6)} The lamp shall glow for 3 s.")
  kept.rule(fan(6), none)
  is_undone = each(true, false)
  if is_undone { kept.rule(fan(6), 0) }
  kept = from_backup(json.encode(kept)) else panic("the backup is sound")
  kept.issue()
  expect ids(kept) == [if is_undone { 0 } else { 2 }, 1]
}

test "a correction follows the edition's own identifier, and not one that it had overruled" {
  var kept = after([fan(5)])
  kept.paste(fan(8))
  kept.rule(fan(8), none)
  kept.issue()
  kept.take_back()
  kept.paste(fan(6))
  kept.issue()
  expect ids(kept) == [1]
}

test "one requirement that a taken-back edition added can be ruled a rewording of another" {
  var kept = after(["The lamp shall glow.", "The lamp shall glow. {fan(8)} The door shall lock."])
  kept.take_back()
  kept.paste("The lamp shall glow. The door shall lock.")
  kept.rule("The door shall lock.", 1)
  kept.issue()
  expect ids(kept) == [0, 1]
}

test "editions are taken back in turn, and what each retired is in force again" {
  (fan, lamp) = ("The fan shall start in 5 ms.", "The lamp shall glow.")
  var kept = after(["{fan} {lamp}", fan.replace("5", "8"), "{lamp} The door shall lock."])
  for expected in [[0][..], [0, 1][..]] {
    kept.take_back()
    kept.discard_draft()
    expect ids(kept) == expected
  }

  expect kept.issued == after(["{fan} {lamp}"]).issued
  kept.paste("{fan} The lamp shall glow red. The horn shall sound.")
  kept.issue()
  expect ids(kept) == [0, 1, 3]
}

test "an edition isn't taken back if the one before doesn't fit the register" {
  backup = json.encode(after(["It shall spin. It shall hum.", "It shall glow."]))
  before = from_backup(backup.replace(`"id":1`, `"id":0`)) else panic("the last edition is sound")
  var kept = copy before
  kept.take_back()
  expect kept == before
}

test "twins are issued again with the identifiers that each had" {
  before = after(["It shall stop in 5 s.", "1.1 It shall stop in 2 s.\n1.2 It shall stop in 2 s."])
  var kept = copy before
  kept.take_back()
  if each(true, false) {
    kept.paste("It shall glow.")
    kept.paste(before.working_draft().text)
  }

  kept.issue()
  expect ids(kept) == [0, 1] and kept == before
}

test "a match can be overruled either way once its edition is taken back" {
  (text, ruling, issued_with, expected): (Text, Int?, Int, Int) =
    each(("It shall stop in 2 s.", none, 0, 1), ("The door shall lock.", some(0), 1, 0))
  var kept = after(["It shall stop in 5 s.", text])
  expect ids(kept) == [issued_with]
  kept.take_back()
  kept.rule(text, ruling)
  kept.issue()
  expect ids(kept) == [expected]
}

test "a draft that was taken back ends if it's edited to be the edition before" {
  var kept = after(["It shall spin.", "It shall hum."])
  kept.take_back()
  kept.paste("It shall spin.")
  expect kept.draft is none and kept.issued.size == 1
}

test "an edited backup can't make an unchanged requirement lose its identifier" {
  var taken = after(["It shall spin. It shall hum.", "It shall spin. It shall hum. It is red."])
  taken.take_back()
  backup = json.encode(taken).replace(`"taken_back":[{"id":0`, `"taken_back":[{"id":ID`)
  var kept = from_backup(backup.replace("ID", each("1", "7", "-1"))) else panic("it's readable")
  expect kept != taken
  kept.issue()
  expect ids(kept) == [0, 1]
}

// The specification as a version of the page that kept no rulings would have saved it.
fn as_older(kept: Specification) -> Specification {
  older = kept.issued.map(edition => Edition { ..edition, rulings: none })
  backup = json.encode(kept).replace(json.encode(kept.issued), json.encode(older))
  restored = from_backup(backup.replace(`"rulings":null,`, "")) else panic("the backup is sound")
  expect restored.issued == older
  restored
}

test "overruled matches outlast edits and new context, even if the edition didn't keep them" {
  text = "It is day. The indicator shall be lit. It shall stop in 2 s. It shall stop in 3 s."
  var kept = after(["The lamp shall glow. It shall stop in 5 s."])
  kept.paste(text)
  kept.rule("The indicator shall be lit.", 0)
  for seconds in [2, 3] { kept.rule("It shall stop in {seconds} s.", none) }
  kept.issue()
  expect ids(kept) == [0, 2, 3]
  if each(true, false) { kept = as_older(kept) }
  kept.take_back()
  kept.paste("{text} The door shall lock.")
  for target in 1..=3 { attach(edit kept, 0, target) }
  kept.issue()
  expect ids(kept) == [0, 2, 3, 4]
}

test "a match that nobody overruled is made afresh when an older edition is edited" {
  pump = "The pump shall start within 5 ms."
  var kept = as_older(after(["The fan shall start within 5 ms.", pump]))
  expect ids(kept) == [0]
  kept.take_back()
  kept.paste("{pump} The fan shall start within 6 ms.")
  kept.issue()
  expect ids(kept) == [1, 0]
}

const chapter = "1 Fan\n1.1 Timing\nIt shall stop.\n"

// It was issued and passed in a version of the page that named just the nearest heading.
fn with_older_headings() -> Specification {
  var kept = after([chapter])
  pass_all(edit kept)
  from_backup(json.encode(kept).replace("Fan › ", "")) else panic("the backup is sound")
}

test "an edition that this version reads differently has a draft, so it isn't taken back" {
  var kept = with_older_headings()
  kept.take_back()
  expect kept == with_older_headings()
}

test "a result counts again for the edition before, if that named its headings differently" {
  var kept = with_older_headings()
  kept.paste(each(chapter, "{chapter}It shall hum.", "The lamp shall glow."))
  kept.issue()
  before = copy kept
  kept.take_back()
  expect results(kept) == ["0 passed"]
  kept.issue()
  expect kept == before
}

test "a result stays as it is where two headings have had the same name" {
  var kept = with_older_headings()
  kept.paste("1 Timing\nIt shall stop.\n")
  kept.issue()
  expect results(kept) == ["0 retest"]
  if each(true, false) { pass_all(edit kept) }
  before = copy kept
  kept.take_back()
  kept.issue()
  expect kept == before
}

// So few lines make twins, rewordings, moves and returns common.
const lines: List<Text> = [
  "The fan shall stop in 5 s.", "The fan shall stop in 2 s.", "The fan shall stop in 3 s.",
  "The lamp shall glow.", "The door shall lock.", "Fan", "Pump",
]

type Then = keep | issue | take_back | take_back_and_discard | take_back_older

// A text, a ruling on one of its requirements, a result for one in force, and what comes next.
data Turn { picks: List<u8>, ruling: (u8, u8?)?, result: (u8, Bool)?, then: Then }

fn edit_draft(edit kept: Specification, turn: Turn) {
  chosen = turn.picks.first_items(4).map(n => "{pick(lines, n)}\n\n")
  text = "Title\n\n{chosen.join("")}It shall hum."
  kept.paste(text)
  (at, id) = turn.ruling else return
  found = requirements.as_proposed(text)
  key = matching.ruling_key(found[at % found.size], found, kept.working_draft().rulings)
  kept.rule(key, id.map(it => Int(it) % 6))
}

test "in any session, taking back can be undone, and no identifier goes to another requirement" (
  turns: List<Turn>,
) {
  var kept = Specification(), editions = List<Edition>(), last_shown = Map<Int, Requirement>()
  var pending = List<Int>()
  for turn in turns.first_items(8) {
    edit_draft(edit kept, turn)
    if kept.working_draft().taken_back.is_empty() { pending.clear() }
    if turn.then == :keep { continue }
    in_force = ids(kept) + pending
    pending.clear()
    kept.issue()
    if kept.issued.size > editions.size { editions.push(kept.issued[editions.size]) }
    for item in kept.in_force() {
      if not in_force.has(item.id) and last_shown.get(item.id) is some(was) {
        expect item.requirement.is_same_as(was)
      }

      last_shown[item.id] = item.requirement
    }

    if turn.result is some((at, has_passed)) {
      rows = checklist_of(kept)
      kept.log.mark(rows[at % rows.size], if has_passed { :passed } else { :failed })
      kept.log.notes[rows[at % rows.size].id] = "note {at}"
    }

    var taken = if turn.then == :take_back_older { as_older(kept) } else { copy kept }
    taken.take_back()
    expect taken.issued.map(it => it.items) == editions[..editions.size - 1].map(it => it.items)
    expect taken.log == kept.log and from_backup(json.encode(taken)) == taken
    var again = copy taken
    again.issue()
    expect again.in_force() == kept.in_force() and again.log == kept.log
    if turn.then == :issue { continue }
    kept = taken
    mistake = editions.pop() else panic("it was just issued")
    if turn.then == :take_back_and_discard {
      kept.discard_draft()
    } else {
      pending = mistake.ids().filter(id => editions.all(it => not it.ids().has(id)))
    }

    for item in kept.in_force() { last_shown[item.id] = item.requirement }
  }
}

// The heading or the title is attached to the last requirement, if it's to have context.
fn correct(edit kept: Specification, turn: Turn, has_context: Bool) {
  edit_draft(edit kept, Turn { ..turn, ruling: none })
  if has_context {
    attach(edit kept, 0, text_rows.read(kept.working_draft().text).size - 1)
  }
}

test "a correction gives what the edition added to the same requirements as a revision would" (
  earlier: List<Turn>,
  mistake: Turn,
  correction: Turn,
  has_context: Bool,
) {
  var revised = Specification()
  for turn in earlier.first_items(2) + [mistake] {
    edit_draft(edit revised, Turn { ..turn, ruling: none })
    revised.issue()
  }

  before = revised.issued[..revised.issued.size - 1].flat_map(it => it.ids())
  added = ids(revised).filter(id => not before.has(id))
  var corrected = copy revised
  corrected.take_back()
  in_force = copy corrected.in_force()
  correct(edit revised, correction, has_context)
  correct(edit corrected, correction, has_context)
  revised.issue()
  corrected.issue()
  for n, item in revised.in_force() {
    // What the edition before has word for word keeps its identifier from there.
    is_older = in_force.any(it => it.requirement.is_twin_of(item.requirement))
    if added.has(item.id) and not is_older { expect ids(corrected)[n] == item.id }
  }
}
