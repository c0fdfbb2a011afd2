// Renumbering a heading changes nothing but its requirements' clause.
import json
import ../drawing { pick }
import ../reading/text_rows
import ./attachments
import ./checklist { Row }
import ./helpers { attach, checklist_of, drafted, loose_in, mark, pass_all }
import ./specification { Specification, from_backup }

const scope = "These requirements apply only in maintenance mode."

pub const chapter = "# Spec\n\n## 3 Maintenance\n\n{scope}\n\nThe fan shall run."

fn rows(kept: Specification) -> List<Text> {
  checklist_of(kept).map(row => {
    "{row.label} {row.status.name} {row.note}|{row.clause}|{row.section}|{row.context.join("+")}"
  })
}

fn issued_and_passed() -> Specification {
  var kept = drafted(chapter)
  attach(edit kept, 2, 1)
  kept.issue()
  mark(edit kept, 0, :passed)
  kept.log.notes[0] = "ran"
  kept
}

// The same, as it was saved while a Markdown heading's number was part of its name.
pub const number_in_heading_name: Str = embed "golden/number_in_heading_name.json"

test "renumbering a Markdown heading lapses no result, and loosens no attachment" {
  var kept = each(issued_and_passed(), from_backup(number_in_heading_name) else panic("it's sound"))
  kept.paste(chapter.replace("## 3", "## 4"))
  expect loose_in(kept).is_empty()
  kept.issue()
  expect rows(kept) == ["REQ-001 passed ran|4|Maintenance|{scope}"]
}

test "a backup with a number in a heading's name opens just as if this version had made it" {
  expect from_backup(number_in_heading_name) == issued_and_passed()
}

// This too was saved while a heading's number was part of its name. It has a heading as context,
// one wording under two headings, a retired identifier, and a draft with an overruled match.
const two_editions: Str = embed "golden/numbered_headings.json"

test "a backup of two editions with numbered headings opens, and all of it outlasts a renumbering" {
  var kept = from_backup(two_editions) else panic("the backup is sound")
  expect from_backup(json.encode(kept)) == kept
  var overruled = copy kept
  overruled.issue()
  expect overruled.in_force().map(item => item.id) == [4, 0, 2]

  kept.discard_draft()
  text = kept.working_draft().text
  kept.issue()
  expect kept.issued.size == 2
  kept.paste(
    text.replace("# 2", "# 6").replace("3  In service\n\n", "7 In service\n\nIt shall rust. ")
  )
  kept.issue()
  expect rows(kept) == [
    "REQ-004 failed slow|6.1|Pump › Timing|",
    "REQ-002 untested |7|In service|In service",
    "REQ-001 passed |7|In service|In service",
    "REQ-003 passed ||5 ms tick|",
  ]
}

test "a changed figure in a heading still lapses the results under it" {
  text = "## 5 {each("ms tick", "V rail", "Mbps mode", "°C operation")}\n\nIt shall hum."
  var kept = helpers.after([text])
  mark(edit kept, 0, :passed)
  kept.paste(text.replace("5", "12"))
  kept.issue()
  expect rows(kept)[0].starts_with("REQ-001 retest")
}

// A star stands for the chapter's number.
const numberings: List<Text> = ["*", "*.", "*.0", "1.*", "2.1.*", "*)"]

const names: List<Text> = ["In service", "Timing", "**Safety**", "CAN ports", "10 Mbps mode"]

data Outline { numbering: u8, chapters: List<(u8, Bool)> }

// The chapters are numbered from `first`, and some have a subheading.
fn Outline.text(self, first: Int) -> Text {
  var text = "# Spec\n\n"
  for n, (name, has_subheading) in @chapters.first_items(4) {
    number = pick(numberings, @numbering).replace("*", "{first + n}")
    text.add("## {number} {pick(names, name)} {n}\n\n")
    if has_subheading { text.add("### {first + n}.1 Limits\n\n") }
    text.add("It is mode {n}. It shall stop.\n\n")
  }

  text + "It shall hum."
}

test "however Markdown headings are renumbered, identifiers, results and context stay" (
  outline: Outline,
  links: List<(u8, u8)>,
  first: u8,
) {
  var kept = drafted(outline.text(1))
  all = text_rows.read(outline.text(1))
  for (context, target) in links.first_items(4) {
    targets = attachments.rows_for(:target, context % all.size, all)
    attach(edit kept, context % all.size, targets[target % targets.size])
  }

  kept.issue()
  pass_all(edit kept)
  before = checklist_of(kept)
  kept.paste(outline.text(Int(first) + 2))
  expect loose_in(kept).is_empty()
  kept.issue()
  expect checklist_of(kept).map(row => Row { ..row, clause: "" })
    == before.map(row => Row { ..row, clause: "" })
}
