import json { Json }
import ../analysis { Finding }
import ../reading/roles { Force }
import ../reading/span { Span }
import ../reading/spelling
import ../reading/text_rows { TextRow }
import ../reading/timing { Gap }
import ../reading/words { Word }
import ../splitting/pieces { Piece }

// A vague phrase, to take back to the customer.
pub data Query is Json { phrase: Text, gap: Gap }

// One obligation. It's saved whole, so a later version of the page can't change what was issued.
pub data Requirement is Json {
  wording: Text,
  // The words that it doesn't share with the other pieces of its sentence.
  own_words: Text,
  section: Text = "",
  clause: Text = "",
  force: Force = :mandatory,
  // Where its words are in the edition's text, in bytes.
  spans: List<Span> = [],
  queries: List<Query> = [],
  // The words of each row that governs it, and where each row's words are.
  context: List<Text> = [],
  context_spans: List<List<Span>> = [],
}

// "It shall be logged" means something else under another heading, or with other context.
pub fn Requirement.is_same_as(self, other: Requirement) -> Bool {
  @is_twin_of(other) and @context == other.context
}

pub fn Requirement.is_twin_of(self, other: Requirement) -> Bool {
  @wording == other.wording and @section == other.section
}

// The customer's own words, with a gap marked wherever some were left out.
pub fn Requirement.source_words(self, source: Str) -> Text {
  @spans
    .map(span => source[span.from..span.to].words().list().map(word => "{word}").join(" "))
    .join(" […] ")
}

pub fn Requirement.lies_in(self, source: Str) -> Bool {
  lie_in(source, @spans) and @context_spans.all(spans => lie_in(source, spans))
}

fn lie_in(source: Str, spans: [Span]) -> Bool {
  edges = spans.flat_map(span => [span.from, span.to])
  edges.is_sorted() and edges.all(at => source.is_boundary(at))
}

// The line of the source that it starts on, counting from 1.
pub fn Requirement.line(self, source: Str) -> Int {
  claim if @spans.first() is some(first) {
    result == 1 + source.bytes[..first.from].count(c => c == '\n')
  }

  source[..@spans.first()?.from else 0].count("\n") + 1
}

// `governing` has, for each finding, the positions of the `rows` that are its context.
pub fn gather(
  source: Str,
  findings: [Finding],
  rows: [TextRow],
  governing: [List<Int>],
) -> List<Requirement> {
  claim result.size == findings.sum(finding => finding.pieces.size)

  // The page finds a piece's requirement, and so its identifier, by the offset.
  claim if analysis.are_counted(findings) {
    every finding in findings {
      every n, piece in finding.pieces {
        points_to(source, piece.words, result[finding.offset + n])
      }
    }
  }

  // However a row is split, each of its pieces has all of its context.
  claim if analysis.are_counted(findings) {
    every at, finding in findings {
      every n in 0..finding.pieces.size {
        has_context(rows, governing[at], result[finding.offset + n])
      }
    }
  }

  findings.flat_map(finding => {
    context = governing[finding.index].map(n => rows[n])
    finding.pieces.map(piece => requirement_of(source, finding, piece, context))
  })
}

// A text's requirements as they're proposed, with no switch set and nothing attached.
pub fn as_proposed(source: Str) -> List<Requirement> {
  findings = analysis.analyze(source, Map())
  gather(source, findings, [], List.filled(findings.size, List<Int>()))
}

// Its wording and its positions are both those of these words.
pub spec fn points_to(source: Str, chosen: [Word], requirement: Requirement) -> Bool {
  opaque
  spelling.spells(source, chosen, requirement.wording)
    and spelling.marks_exactly(source, chosen, requirement.spans)
}

// Its context has the words and the positions of just the chosen rows, in their order.
spec fn has_context(rows: [TextRow], chosen: [Int], requirement: Requirement) -> Bool {
  requirement.context.size == chosen.size
    and requirement.context_spans.size == chosen.size
    and every i, n in chosen {
      requirement.context[i] == rows[n].words and requirement.context_spans[i] == rows[n].spans
    }
}

fn requirement_of(source: Str, finding: Finding, piece: Piece, context: [TextRow]) -> Requirement {
  claim points_to(source, piece.words, result)

  Requirement {
    wording: spelling.sentence(source, piece.words),
    own_words: spelling.plain_text(source, piece.at(piece.own)),
    section: finding.section,
    clause: finding.clause,
    force: roles.force(piece.words) else panic("every piece has a binding word"),
    spans: spelling.spans(source, piece.words),
    queries: timing.find_vague(piece.words).map(vague => Query {
      phrase: spelling.plain_text(source, piece.at(vague.at)),
      gap: vague.gap,
    }),
    context: context.map(row => row.words),
    context_spans: context.map(row => row.spans),
  }
}
