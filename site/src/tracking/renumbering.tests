// Renumbering a heading changes nothing but its requirements' clause.
import ./checklist
import ./helpers { attach, drafted, loose_in }
import ./specification { Specification, from_backup }

const scope = "These requirements apply only in maintenance mode."

const chapter = "# Spec\n\n## 3 Maintenance\n\n{scope}\n\nThe fan shall run."

fn rows(kept: Specification) -> List<Text> {
  checklist.rows(kept.in_force(), kept.log).map(row => {
    "{row.label} {row.status.name} {row.note}|{row.clause}|{row.section}|{row.context.join("+")}"
  })
}

fn issued_and_passed() -> Specification {
  var kept = drafted(chapter)
  attach(edit kept, 2, 1)
  kept.issue()
  kept.log.mark(checklist.rows(kept.in_force(), kept.log)[0], :passed)
  kept.log.notes[0] = "ran"
  kept
}

// The same, as it was saved while a Markdown heading's number was part of its name.
pub fn earlier_backup() -> Text {
  fan = `{"wording":"The fan shall run.","own_words":"The fan shall run",HEADING,"clause":"",`
    + `"force":"mandatory","spans":[{"from":78,"to":95}],"queries":[],"context":[SCOPE],`
    + `"context_spans":[[{"from":26,"to":76}]]}`
  template = `{"title":"","log":{"verdicts":[[0,{"has_passed":true,"wording":"The fan shall run.",`
    + `HEADING,"context":[SCOPE]}]],"notes":[[0,"ran"]]},"issued":[{"text":"TEXT","choices":{},`
    + `"rulings":{},"attachments":[{"context":{"at":26,"words":SCOPE,HEADING},`
    + `"target":{"at":11,"words":"3 Maintenance",HEADING}}],"items":[{"id":0,"requirement":FAN}]}],`
    + `"identifiers":{"entries":[{"requirement":FAN,"is_retired":false}]}}`
  template
    .replace("FAN", fan)
    .replace("HEADING", `"section":"3 Maintenance"`)
    .replace("SCOPE", "\"{scope}\"")
    .replace("TEXT", chapter.replace("\n", `\n`))
}

test "renumbering a Markdown heading lapses no result, and loosens no attachment" {
  var kept = each(issued_and_passed(), from_backup(earlier_backup()) else panic("it's sound"))
  kept.paste(chapter.replace("## 3", "## 4"))
  expect loose_in(kept).is_empty()
  kept.issue()
  expect rows(kept) == ["REQ-001 passed ran|4|Maintenance|{scope}"]
}
