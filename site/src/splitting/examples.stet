// Finds each example, which is what follows "such as", "e.g." or the like.
import ../reading/phrases { after_example_opening }
import ../reading/span { Span }
import ../reading/words { Word, lower_at }
import ./guarantees
import ./phrase_ends { Unclear }
import ./pieces { Piece }

// The sentence's asides and openers have to be marked already.
pub fn mark(edit sentence: [Word]) {
  claim guarantees.are_same_words(old sentence, sentence)

  has_example = any at in 0..sentence.size { after_example_opening(sentence, at) is not none }
  if not has_example { return }
  piece = Piece { words: sentence, own: Span { from: 0, to: sentence.size } }
  for at in 0..sentence.size {
    if sentence[at].part == :example { continue }
    content = after_example_opening(sentence, at) else continue
    found = find(piece, at, content) catch Unclear(_) {
      sentence[at].part = :unclear
      continue
    }

    example = found else continue
    phrase_ends.attach(edit sentence[example.from..example.to], :example)
  }
}

// An example that ends a lead-in goes on through the list that starts at a position. The list is
// still expanded, but its items are split no further.
pub fn mark_list(edit all: [Word], list: Int) {
  claim guarantees.are_same_words(old all, all)

  last = all[..list].last_where(word => not word.is_glue()) else return
  if last.part != :example or last.lower is ")" | "]" { return }
  depth = all[0].depth
  for edit word in all[list..] {
    if word.depth <= depth { break }
    word.part = :example
  }
}

// An example starts with the comma or the bracket before it. There are none inside quotes.
fn find(piece: Piece, opening: Int, content: Int) -> Span? fails Unclear {
  all = piece.words
  end = pieces.trim(all, opening, all.size).to
  if all[opening].is_set_off() {
    // After "shall, for example," the duties are the example. Any other is safe in its phrase.
    is_last = lower_at(all, content) == "," and all.get(content + 1)?.is_set_off() == false
    return if is_last { Span { from: min(content + 1, end), to: end } } else { none }
  }

  before = piece.exposed(0, opening + 1).last() else opening
  if before < opening {
    after = piece.exposed(opening, all.size).first() else all.size
    return if all[before].lower is "(" | "[" { Span { from: before, to: after } } else { none }
  }

  from = pieces.trim(all, 0, opening).to

  // With no thing before it to illustrate, all the rest of the sentence is the example.
  if from == 0 or all[from - 1].role == :binding { return Span { from, to: end } }
  Span { from, to: phrase_ends.find_end(piece, Span { from, to: min(content, end) }, end) }
}
