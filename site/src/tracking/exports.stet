// The checklist in the forms that other people and tools take it in.
import csv
import ./checklist { TestLog }
import ./editions { Edition }
import ./register

const between_rows = " | "

pub fn spreadsheet(edition: Edition, log: TestLog) -> Text {
  var writer = csv.Writer.for_people(',', columns: [:words, :words, :words])
  writer.write_row([
    "Identifier", "Requirement", "Clause", "Section", "Force", "Vague timing", "Result", "Note",
    "Source line", "Source words", "Context",
  ])
  for n, row in checklist.rows(edition.items, log) {
    requirement = edition.items[n].requirement
    writer.write_row([
      row.label,
      row.wording,
      row.clause,
      row.section,
      row.force.label,
      requirement.queries.map(query => query.phrase).join("; "),
      row.status.label,
      row.note,
      "{requirement.line(edition.text)}",
      requirement.source_words(edition.text),
      row.context.join(between_rows),
    ])
  }

  // Excel needs this mark to read the file as UTF-8.
  "\u{feff}{writer.take_text()}"
}

pub fn markdown(edition: Edition, log: TestLog) -> Text {
  var text = ""
  for row in checklist.rows(edition.items, log) {
    wording = escape(with_context(row.wording, row.context))
    text.add("- [{if row.status == :passed { "x" } else { " " }}] **{row.label}** {wording}")
    if row.status is :failed | :retest { text.add(" ({row.status.label})") }
    text.add("\n")
  }

  text
}

pub fn with_context(wording: Str, context: [Text]) -> Text {
  if context.is_empty() { wording } else { "{wording} (Context: {context.join(between_rows)})" }
}

// Otherwise "<stdio.h>" or "__init__" would lose characters when it's shown.
fn escape(wording: Str) -> Text {
  var text = ""
  for char in wording.chars {
    if char is '\\' | '*' | '_' | '<' | '[' | '`' | '~' | '&' { text.push('\\') }
    text.push_char(char)
  }

  text
}

// A message that asks the customer about each vague timing.
pub fn questions(edition: Edition) -> Text {
  var paragraphs = List<Text>()
  for item in edition.items {
    asked = item.requirement.queries.map(query => "\n  “{query.phrase}”: {query.gap.question}")
    if asked.is_empty() { continue }
    clause = if item.requirement.clause.is_empty() {
      ""
    } else {
      " (your {item.requirement.clause})"
    }

    wording = with_context(item.requirement.wording, item.requirement.context)
    paragraphs.push("{register.label(item.id)}{clause}: {wording}{asked.join("")}")
  }

  paragraphs.join("\n\n")
}
