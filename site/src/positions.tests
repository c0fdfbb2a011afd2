// Draws untidy texts, and follows each requirement's positions to all the places that show them.
import csv
import json
import ./analysis
import ./drawing { pick }
import ./highlights
import ./reading/passages
import ./tracking/exports
import ./tracking/specification { Specification }

// Every blank here is drawn afresh, and every star is the paragraph's own number.
const templates: List<Text> = [
  "# Überblick *",
  "At 90 °C, unit* shall log the “héat” and raise an alarm within 5 µs.",
  "Nothing binds 𝒙*. Unit* must detect and report overruns, unless muted.",
  "4.* Unit* shall:\n•\tlog the fault;\n•\thalt,\nunless idle.",
  "Unit* shall:\n(a)\tduring boot:\n\t-\ttest the RAM and the ROM\n(b)\trun",
  "When idle:\nUnit* shall log.\nUnit* shall not stop.",
  "Unit* shall use:\n-\tCAN; or\n-\tSPI",
  "Unit* shall log and, if hot, halt, and unit* shall wait 1 .5 ms.",
]

const blanks: List<Text> = [" ", " ", " ", "  ", "\t", "\u{a0}", "\u{202f} "]

data Paragraph { kind: u8, blanks: List<u8> }

data Document { paragraphs: List<Paragraph>, is_from_windows: Bool } where 1 <= paragraphs.size <= 5

fn Document.text(self) -> Text {
  var text = if @is_from_windows { "\u{feff}" } else { "" }
  for number, paragraph in @paragraphs {
    template = pick(templates, paragraph.kind).replace("*", "{number}")
    for n, part in template.split(' ').list() {
      if n > 0 { text.add(pick(blanks, paragraph.blanks.get(n) else 0)) }

      text.add(part)
    }

    text.add("\n\n")
  }

  if @is_from_windows { text.replace("\n", "\r\n") } else { text }
}

fn with_plain_blanks(text: Str) -> Text {
  plain = text.replace("\u{a0}", " ").replace("\u{202f}", " ").replace("\u{feff}", " ")
  plain.words().list().map(word => "{word}").join(" ")
}

fn without_blanks(text: Str) -> Text { with_plain_blanks(text).replace(" ", "") }

// Blanks around punctuation don't matter, but those between words do.
fn tokens(text: Str) -> Text {
  var spaced = text.lower_ascii()
  for mark in [",", ";", ":", "."] { spaced = spaced.replace(mark, " {mark} ") }
  with_plain_blanks(spaced)
}

fn issued(source: Str) -> Specification {
  var kept = Specification()
  kept.paste(source)
  kept.issue()
  kept
}

test "reading a text skips nothing but its blanks, and repeats nothing" (document: Document) {
  source = document.text()
  all = passages.read(source).flat_map(passage => passage.marker + passage.words)
  expect all.map(word => source[word.span.from..word.span.to]).join("")
    == without_blanks(source).replace("#", "")
}

test "what's saved, lit up and exported for a requirement is the words of its wording" (
  document: Document,
) {
  source = document.text()
  kept = issued(source)
  edition = kept.issued[0]
  rows = csv.rows(exports.spreadsheet(edition, kept.log), ',')[1..].list()
  expect rows.size == edition.items.size
  for finding in analysis.analyze(source, Map()) {
    for n, piece in finding.pieces {
      (requirement, row) = (edition.items[finding.offset + n].requirement, rows[finding.offset + n])
      marked = requirement.spans.map(span => source[span.from..span.to])
      expect tokens("{marked.join(" ")}.") == tokens(requirement.wording)

      runs = highlights.source_lines(source, finding, n).flat_map(line => line.runs)
      lit = runs.filter(run => run.share != :apart).map(run => run.text)
      expect without_blanks(lit.join("")) == without_blanks(marked.join(""))
      expect highlights.wording_runs(source, piece).map(run => run.text).join("")
        == requirement.wording

      expect row[1] == requirement.wording
      expect with_plain_blanks(row[9]) == with_plain_blanks(marked.join(" […] "))
      line = row[8].to_int() else panic("a line is a number")
      lines = source.split('\n').list()
      start = lines[..line - 1].sum(earlier => earlier.size + 1)
      expect start <= requirement.spans[0].from < start + lines[line - 1].size
    }
  }
}

test "a backup of any issued text can be opened" (document: Document) {
  kept = issued(document.text())
  expect specification.from_backup(json.encode(kept)) == kept
}
