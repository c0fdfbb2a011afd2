// The issued requirements as a list to test against.
import fields
import json { Json }
import ../reading/roles { Force }
import ./editions { Numbered }
import ./register
import ./requirements { Requirement }

// A result only counts for the words that were tested, so those are kept with it.
pub data Verdict is Json {
  has_passed: Bool,
  wording: Text,
  section: Text,
  context: List<Text> = [],
}

// The tester's records, by identifier.
pub data TestLog is Json { verdicts: Map<Int, Verdict> = Map(), notes: Map<Int, Text> = Map() }

pub table Status | label: Str {
  passed         | "Passed"
  failed         | "Failed"
  retest         | "To retest"
  untested       | "Untested"
}

pub data Row {
  id: Int,
  label: Text,
  wording: Text,
  section: Text,
  context: List<Text>,
  clause: Text,
  force: Force,
  is_vague: Bool,
  status: Status,
  note: Text,
}

pub Row is fields.Fields

pub fn rows(items: [Numbered], log: TestLog) -> List<Row> {
  claim result.size == items.size
  claim every n, row in result {
    row.id == items[n].id
      and row.wording == items[n].requirement.wording
      and row.context == items[n].requirement.context
  }

  // Nothing shows as passed unless those very words passed, under the same heading and with the
  // same context.
  claim every n, row in result {
    (row.status == :passed)
      == (log.verdicts.get(row.id) == Verdict {
        has_passed: true,
        wording: items[n].requirement.wording,
        section: items[n].requirement.section,
        context: items[n].requirement.context,
      })
  }

  items.map(item => Row {
    id: item.id,
    label: register.label(item.id),
    wording: item.requirement.wording,
    section: item.requirement.section,
    context: item.requirement.context,
    clause: item.requirement.clause,
    force: item.requirement.force,
    is_vague: not item.requirement.queries.is_empty(),
    status: status_of(item, log),
    note: log.notes.get(item.id) else "",
  })
}

fn status_of(item: Numbered, log: TestLog) -> Status {
  verdict = log.verdicts.get(item.id) else return :untested
  now = item.requirement
  if verdict.wording != now.wording or verdict.section != now.section { return :retest }
  if verdict.context != now.context { return :retest }
  if verdict.has_passed { :passed } else { :failed }
}

// Any status but a pass or a failure clears the row's result.
pub fn TestLog.mark(edit self, row: Row, status: Status) {
  if status is :passed | :failed {
    @verdicts[row.id] = Verdict {
      has_passed: status == :passed,
      wording: row.wording,
      section: row.section,
      context: row.context,
    }
  } else {
    _ = @verdicts.swap_remove(row.id)
  }
}

// Another name for a requirement's headings.
pub data Renaming { item: Numbered, section: Text }

pub fn Renaming.reversed(self) -> Renaming {
  requirement = Requirement { ..@item.requirement, section: @section }
  Renaming { item: Numbered { id: @item.id, requirement }, section: @item.requirement.section }
}

// A newer version of the page may name an issued requirement's headings differently. `reread` is
// what this version finds in the same text. A name that the taken-back edition uses too is left
// alone, since a result under it may be for either edition.
pub fn renamings(
  items: [Numbered],
  reread: [Requirement],
  taken_back: [Numbered],
) -> List<Renaming> {
  claim every it in result {
    items.has(it.item)
      and it.section != it.item.requirement.section
      and reread.any(
        now => now.wording == it.item.requirement.wording and now.section == it.section
      )
  }

  sections = Map.of(reread, it => ((it.wording, it.spans.first()), it.section))
  later = Map.of(taken_back, item => (item.id, item.requirement.section))
  items.filter_map(item => {
    was = item.requirement
    section = try sections.get((was.wording, was.spans.first()))
    if section == was.section or later.get(item.id) == was.section { return none }
    Renaming { item, section }
  })
}

// Every note and result is as it was, apart from the name of a result's headings.
pub spec fn keeps_results(before: TestLog, after: TestLog) -> Bool {
  identical(after.notes, before.notes) and every id: Int {
    after.verdicts.get(id)?.has_passed == before.verdicts.get(id)?.has_passed
      and after.verdicts.get(id)?.wording == before.verdicts.get(id)?.wording
      and after.verdicts.get(id)?.context == before.verdicts.get(id)?.context
  }
}

// Renaming its headings mustn't make a result lapse.
pub fn TestLog.follow_headings(edit self, renamings: [Renaming]) {
  claim if renamings.is_empty() { identical(self, old self) }

  // It never makes up a result, drops one, or moves one to other words or other context.
  claim keeps_results(old self, self)

  for renaming in renamings {
    if status_of(renaming.item, self) is :passed | :failed {
      @verdicts[renaming.item.id].section = renaming.section
    }
  }
}
