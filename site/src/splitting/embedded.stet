// Tells whether a later binding word may be embedded in the clause before it, and so start no
// clause of its own, as in "log the time and the cause that the host shall read".
import ../reading/conditions
import ../reading/lexicon
import ../reading/phrases { after_leading_adverbs, opens_phrase_before_subject, starts_noun }
import ../reading/span { Span }
import ../reading/words { Word, lower_at }
import ./pieces { Piece }
import ./verbs

// `link` is where its clause would start, and `previous` is the binding word before it, if any.
pub fn may_be(piece: Piece, previous: Int, link: Span, binding: Int) -> Bool {
  front = piece.exposed_words(link.to, binding)

  // A capital shows where a sentence starts, as after the label in a table's row.
  has_start = front.any(word => word.lower == "the" and word.is_capitalized)
  is_plain = after_leading_adverbs(front) < front.size
    and not (has_start or opens_phrase_before_subject(front))
  (is_plain and (starts_with_duty(front) or ends_in_relative(front, piece.words[binding])))
    or is_inverted(piece.words, front, binding)
    or continues_open_clause(piece, previous, link, binding)
}

// "And ensure that the pump shall stop"
fn starts_with_duty(front: [Word]) -> Bool {
  at = after_leading_adverbs(front)
  verbs.may_be_verb(front, at) and verbs.is_surely_verb(front, at)
}

// "And the cause that the host shall read", with or without its "that"
fn ends_in_relative(front: [Word], binding: Word) -> Bool {
  is_shall = binding.lower == "shall"
  for at in reverse after_leading_adverbs(front) + 1..front.size {
    if front[at].is_glue() or front[at].role == :condition { break }
    has_no_that = lexicon.is_article(front[at].lower) and may_be_noun(front[at - 1])
    if lexicon.is_relative(front[at].lower) or has_no_that {
      rest = if lexicon.is_relative(front[at].lower) { front[at + 1..] } else { front[at..] }
      return not verbs.has_verb(rest, counts_plurals: is_shall)
        and (starts_noun(rest) or not is_shall)
    }
  }

  false
}

// "The task holding the lock" and "the tasks inside the partition" are whole subjects.
fn may_be_noun(word: Word) -> Bool {
  word.is_full_word()
    and not (word.lower.ends_with("ing") or lexicon.is_rarer_preposition(word.lower))
    and word.lower is not "both" | "only"
}

// The subject comes after the binding word in "should power fail" and "nor shall the host".
fn is_inverted(all: [Word], front: [Word], binding: Int) -> Bool {
  if lower_at(all, binding + 1) is "the" | "a" | "an" | "it" { return true }
  all[binding].lower == "should"
    and not front.is_empty()
    and (lexicon.is_verb(front[0].lower)
      or lower_at(all, binding + 1) == "both"
      or lower_at(all, binding + 2) is "fail" | "occur")
}

// In "shall halt if the fan is off and the pump must run", a change of binding word and the lack of
// a comma suggest that the condition goes on.
fn continues_open_clause(piece: Piece, previous: Int, link: Span, binding: Int) -> Bool {
  all = piece.words
  word = all[binding].lower[..]
  if word == "shall" or word == lower_at(all, previous) or all[link.from].role == :separator {
    return false
  }

  last = piece.exposed_words(previous + 1, link.from).last_where(it => {
    it.role == :separator
      or lexicon.is_relative(it.lower)
      or (it.role == :condition and conditions.opens_clause(it.lower))
  })

  last is some(it) and it.role != :separator
}
