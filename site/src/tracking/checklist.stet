// The issued requirements as a list to test against.
import fields
import json { Json }
import ../reading/roles { Force }
import ./editions { Numbered }
import ./register
import ./requirements { Requirement }

// A result only counts for the words that were tested, so those are kept with it.
pub data Verdict is Json {
  has_passed: Bool,
  wording: Text,
  section: Text,
  context: List<Text> = [],
}

// The tester's records, by identifier.
pub data TestLog is Json { verdicts: Map<Int, Verdict> = Map(), notes: Map<Int, Text> = Map() }

pub table Status | label: Str {
  passed         | "Passed"
  failed         | "Failed"
  retest         | "To retest"
  untested       | "Untested"
}

pub data Row {
  id: Int,
  label: Text,
  wording: Text,
  section: Text,
  context: List<Text>,
  clause: Text,
  force: Force,
  is_vague: Bool,
  status: Status,
  note: Text,
}

pub Row is fields.Fields

pub fn rows(items: [Numbered], log: TestLog) -> List<Row> {
  claim result.size == items.size
  claim every n, row in result {
    row.id == items[n].id
      and row.wording == items[n].requirement.wording
      and row.context == items[n].requirement.context
  }

  // Nothing shows as passed unless those very words passed, under the same heading and with the
  // same context.
  claim every n, row in result {
    (row.status == :passed)
      == (log.verdicts.get(row.id) == Verdict {
        has_passed: true,
        wording: items[n].requirement.wording,
        section: items[n].requirement.section,
        context: items[n].requirement.context,
      })
  }

  items.map(item => Row {
    id: item.id,
    label: register.label(item.id),
    wording: item.requirement.wording,
    section: item.requirement.section,
    context: item.requirement.context,
    clause: item.requirement.clause,
    force: item.requirement.force,
    is_vague: not item.requirement.queries.is_empty(),
    status: status_of(item, log),
    note: log.notes.get(item.id) else "",
  })
}

fn status_of(item: Numbered, log: TestLog) -> Status {
  verdict = log.verdicts.get(item.id) else return :untested
  now = item.requirement
  if verdict.wording != now.wording or verdict.section != now.section { return :retest }
  if verdict.context != now.context { return :retest }
  if verdict.has_passed { :passed } else { :failed }
}

// Any status but a pass or a failure clears the row's result.
pub fn TestLog.mark(edit self, row: Row, status: Status) {
  if status is :passed | :failed {
    @verdicts[row.id] = Verdict {
      has_passed: status == :passed,
      wording: row.wording,
      section: row.section,
      context: row.context,
    }
  } else {
    _ = @verdicts.swap_remove(row.id)
  }
}

// A newer version of the page may name an issued requirement's headings differently, which mustn't
// make its result lapse. `reread` is what this version finds in the same text.
pub fn TestLog.follow_headings(edit self, items: [Numbered], reread: [Requirement]) {
  // It never makes up a result, drops one, or moves one to other words or other context.
  claim every id: Int {
    @verdicts.get(id)?.has_passed == (old @verdicts).get(id)?.has_passed
      and @verdicts.get(id)?.wording == (old @verdicts).get(id)?.wording
      and @verdicts.get(id)?.context == (old @verdicts).get(id)?.context
  }

  sections = Map.of(reread, it => ((it.wording, it.spans.first()), it.section))
  for item in items {
    was = item.requirement
    section = sections.get((was.wording, was.spans.first())) else continue
    if status_of(item, self) is :passed | :failed { @verdicts[item.id].section = section }
  }
}
