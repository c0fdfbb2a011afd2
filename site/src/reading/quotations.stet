// Finds the quotations that are inside a sentence, so that no later stage cuts one.
import ./lines { Line }
import ./span { Span }
import ./words { Word, lower_at }

// A quotation has to close in the paragraph that it opens in, or a stray mark could join a whole
// text.
pub fn mark(edit all: [Line]) {
  var from = 0
  for to in 1..=all.size {
    if to < all.size and (all[to].follows_page or not all[to].follows_gap) { continue }
    mark_paragraph(edit all[from..to])
    from = to
  }
}

fn mark_paragraph(edit paragraph: [Line]) {
  found = find_in(paragraph)
  var next = 0
  for edit line in paragraph {
    for edit word in line.words {
      if found.get(next) is some(span) and span.to <= word.span.from { next += 1 }
      word.is_in_quotation = found.get(next)?.has(word.span.from) == true
    }
  }
}

// Each runs from just after its opening mark to the end of its closing one.
fn find_in(paragraph: [Line]) -> List<Span> {
  all = paragraph.flat_map(line => line.words)
  marker_ends = Set.of(paragraph.filter_map(line => line.marker?.word.span.to))
  var found = List<Span>(), at = 0
  while at < all.size {
    if closing_mark(all, at) is some(end) {
      // A whole paragraph may be in quotes, and its sentences are still separate.
      opens_sentence = follows_stop(all, at) or marker_ends.has(all[at - 1].span.to)
      if not opens_sentence or all.get(end + 1)?.is_in_lower_case() == true {
        found.push(Span { from: all[at].span.to, to: all[end].span.to })
        at = end
      }
    }

    at += 1
  }

  found
}

fn follows_stop(all: [Word], at: Int) -> Bool {
  all[..at].last_where(word => not is_closing(word.lower))?.lower is none | some("." | "!" | "?")
}

// Where the quotation that opens at a position closes. It doesn't if another opens first.
fn closing_mark(all: [Word], at: Int) -> Int? {
  closing = try partner_of(all[at].lower)
  if not may_open(all, at) { return none }
  end = at
    + 1
    + try all[at + 1..].find_where(word => word.lower == closing or word.lower == all[at].lower)
  is_opening = may_open(all, end) and all.get(end + 1)?.span.from == all[end].span.to
  if all[end].lower == closing and not is_opening { end } else { none }
}

// The marks of `5" wide` and "the tasks' names" come straight after a word.
fn may_open(all: [Word], at: Int) -> Bool {
  all.get(at - 1)?.span.to != all[at].span.from or lower_at(all, at - 1) is "(" | "[" | ":" | "="
}

// A word has "'" in place of "’".
table partner_of(opening: Str) -> Str? {
  "\""       => "\""
  "“"        => "”"
  "'" or "‘" => "'"
  "«"        => "»"
  else       => none
}

// Whether it's a mark that can come after a sentence's full stop.
pub fn is_closing(lower: Str) -> Bool { lower is ")" | "\"" | "”" | "'" | "»" }
