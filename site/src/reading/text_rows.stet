// A text's passages as rows that can be attached to each other. No switch has any effect on them.
import ./outline
import ./passages { Passage }
import ./roles
import ./span { Span }
import ./spelling
import ./words { Word, has_role }

pub data TextRow {
  // The customer's words on one line, and where they are in the text.
  words: Text,
  spans: List<Span>,
  section: Text,
  // The positions of the rows that it's under. A heading is under itself.
  headings: List<Int>,
  is_heading: Bool,
  binds: Bool,
  may_govern: Bool,
}

// There's a row for each passage.
pub fn read(source: Str) -> List<TextRow> {
  claim if passages.read(source) returns all {
    result.size == all.size and every n, row in result { is_whole_of(source, all[n], row) }
  }

  all = passages.read(source)
  (sections, headings) = (outline.sections(source, all), outline.headings(all))
  List.filled_by(all.size, n => row_of(source, all[n], sections[n], headings[n]))
}

// Its words and its positions are both those of all of the passage, clause numbers aside.
spec fn is_whole_of(source: Str, passage: Passage, row: TextRow) -> Bool {
  opaque
  chosen = passage.words.filter(word => not is_clause_number(word))
  spelling.copies(source, chosen, row.words) and spelling.marks_exactly(source, chosen, row.spans)
}

fn row_of(source: Str, passage: Passage, section: Str, headings: [Int]) -> TextRow {
  claim is_whole_of(source, passage, result)

  chosen = passage.words.filter(word => not is_clause_number(word))
  binds = has_role(passage.words, :binding)
  TextRow {
    words: spelling.one_line(source, chosen),
    spans: spelling.spans(source, chosen),
    section,
    headings,
    is_heading: passage.is_heading,
    binds,
    may_govern: not binds and speaks_of_scope(passage),
  }
}

// A passage's own number isn't among its words, but those of its list's items are.
pub fn is_clause_number(word: Word) -> Bool {
  word.role == :marker and word.lower.bytes.any(c => c.is_digit())
}

fn speaks_of_scope(passage: Passage) -> Bool {
  // A heading's words have no roles yet.
  all = if passage.is_heading { roles.assigned(passage.words) } else { passage.words }
  all.any(word => word.role == :condition or word.lower is "apply" | "applies" | "exception")
}
