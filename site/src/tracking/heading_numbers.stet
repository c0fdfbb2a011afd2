// Work that was saved in version 1 has a Markdown heading's number in its name, as in
// "3 Maintenance". This takes it out, so that results and attachments still match their headings.
// It doesn't run the reader, since it mustn't fail on any saved text.
import ../reading/lines
import ../reading/words
import ./attachments { Attachment, End }
import ./checklist { TestLog, Verdict }
import ./drafts { Draft }
import ./editions { Edition, Numbered }
import ./matching { Rulings }
import ./requirements { Requirement }

// The Markdown headings of all of a specification's texts, with no blanks or "#" signs.
pub type Headings { squeezed: Set<List<Char>> }

pub fn found_in(texts: [Text]) -> Headings {
  var squeezed = Set<List<Char>>()
  for text in texts {
    for line in text.split('\n') {
      if line.char_list().first_where(char => not words.is_space(char)) == '#' {
        squeezed.add(squeeze(line))
      }
    }
  }

  Headings { squeezed }
}

fn squeeze(line: Str) -> List<Char> {
  line.char_list().filter(char => char != '#' and not words.is_space(char))
}

pub fn Headings.edition(self, was: Edition) -> Edition {
  Edition {
    ..was,
    rulings: was.rulings.map(it => @rulings(it)),
    attachments: was.attachments.map(it => @attachment(it, was.text)),
    items: was.items.map(it => @item(it, was.text)),
  }
}

pub fn Headings.draft(self, was: Draft) -> Draft {
  Draft {
    ..was,
    rulings: @rulings(was.rulings),
    attachments: was.attachments.map(it => @attachment(it, was.text)),
    taken_back: was.taken_back.map(it => @item(it, was.text)),
  }
}

pub fn Headings.log(self, was: TestLog) -> TestLog {
  var log = copy was
  for id, verdict in was.verdicts {
    context = verdict.context.map(row => @name(row))
    log.verdicts[id] = Verdict { ..verdict, section: @section(verdict.section), context }
  }

  log
}

pub fn Headings.requirement(self, was: Requirement, text: Str) -> Requirement {
  var now = Requirement { ..was, section: @section(was.section) }
  if was.clause.is_empty() {
    for name in was.section.split_text(" › ") { now.clause = @number(name) else "" }
  }

  now.context = was.context.map(row => @name(row))
  for n, edit spans in now.context_spans {
    if was.context.get(n) is some(row) and edit spans.first() is some(span) {
      span.from = @start(row, span.from, text) else continue
    }
  }

  now
}

fn Headings.item(self, was: Numbered, text: Str) -> Numbered {
  Numbered { ..was, requirement: @requirement(was.requirement, text) }
}

fn Headings.attachment(self, was: Attachment, text: Str) -> Attachment {
  Attachment { context: @end(was.context, text), target: @end(was.target, text) }
}

fn Headings.end(self, was: End, text: Str) -> End {
  at: Int? = was.at.map(from => @start(was.words, from, text).map(it => Int(it)) else from)
  End { at, words: @name(was.words), section: @section(was.section) }
}

// A key has the headings, the wording and each row of context on lines of their own.
fn Headings.rulings(self, was: Rulings) -> Rulings {
  var rulings: Rulings = Map()
  for key, id in was {
    rulings[key.split('\n').list().map(line => @section(line)).join("\n")] = id
  }

  rulings
}

fn Headings.section(self, was: Str) -> Text {
  was.split_text(" › ").list().map(name => @name(name)).join(" › ")
}

fn Headings.number(self, row: Str) -> Text? {
  if @squeezed.has(squeeze(row)) { "{try lines.heading_number(row)}" } else { none }
}

fn Headings.name(self, row: Str) -> Text {
  if @number(row) is not none and row.cut(' ').1 is some(name) { "{name}" } else { "{row}" }
}

// Where a heading's name starts, if its number starts at `from`.
fn Headings.start(self, row: Str, from: Int, text: Str) -> Size? {
  number = try @number(row)
  if from < 0 or from > text.size { return none }
  rest = try text.bytes[from..].strip_prefix(number)
  name = @name(row)
  Size.of(text.size - rest.size + try rest.find_bytes(name.cut(' ').0))
}
