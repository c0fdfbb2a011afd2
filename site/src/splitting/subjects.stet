// Tells whether a later clause has a subject of its own, from its front, which is the words between
// its "and" and its binding word.
import ../reading/conditions
import ../reading/lexicon
import ../reading/limits
import ../reading/phrases {
  after_leading_adverbs, may_follow_phrase, opens_phrase_before_subject, starts_noun,
}
import ../reading/span { Span }
import ../reading/words { Word, lower_at }
import ./clauses
import ./embedded
import ./guarantees
import ./pieces { Piece }
import ./verbs

// A front with no subject is marked as an opener, so that it's kept as it would be between commas.
// The sentence's other parts have to be marked already. `is_bound` says whether it's an item under
// a lead-in's binding word.
pub fn mark(edit sentence: [Word], is_bound: Bool) {
  claim guarantees.are_same_words(old sentence, sentence)

  if sentence.count(word => word.role == :binding) < (if is_bound { 1 } else { 2 }) { return }
  places = List.filled_by(sentence.size, at => at).filter(at => not sentence[at].is_attached())
  piece = Piece { words: places.map(at => sentence[at]), own: Span { from: 0, to: places.size } }
  found = clauses.binding_starts(piece)
  for n, binding in found {
    if n == 0 and not is_bound { continue }
    previous = found.get(n - 1) else -1
    cut = clauses.cut_between(piece, previous, binding) else continue
    (from, to) = (places[cut.joint.to], places[binding])
    if embedded.may_be(piece, previous, cut.joint, binding) {
      sentence[from].part = :unclear
    } else if cut.has_new_subject {
      if is_unclear(piece, previous, cut.joint, binding) { sentence[from].part = :unclear }
    } else if cut.doubt == :subject {
      for edit word in sentence[from..to] { word.is_in_opener = true }
    }
  }
}

// Whether an opener was only taken for one by `mark`.
pub fn lacks_commas(piece: Piece, link: Span, binding: Int) -> Bool {
  (first, last) = (piece.words[link.to], piece.words[binding - 1])
  (first.is_in_opener and piece.at(link).all(word => word.role != :separator))
    or (last.is_in_opener and last.lower != ",")
}

// Whether a front opens with a phrase that no comma closes, or else has nothing but phrases.
pub fn leads_to_phrase(piece: Piece, link: Span, binding: Int) -> Bool {
  front = piece.exposed_words(link.to, binding)
  has_comma = piece.words[link.to - 1].lower == "," or front.any(word => word.lower == ",")
  has_and = words.has_role(piece.at(link), :conjunction)
  has_only_phrases(front) or (has_and and not has_comma and opens_phrase_before_subject(front))
}

pub fn lacks_subject(piece: Piece, link: Span, binding: Int) -> Bool {
  front = piece.exposed_words(link.to, binding)
  has_and = words.has_role(piece.at(link), :conjunction)
  has_only_phrases(front) and (has_and or not ends_in_plural(front))
}

fn has_only_phrases(front: [Word]) -> Bool {
  phrases = between_commas(front)
  last = phrases[phrases.size - 1]
  phrases.all(it => is_phrase(front[it.from..it.to]))
    and not holds_subject(if last.size() > 0 { front[last.from..] } else { front })
}

// After a mere semicolon there's nearly always a subject. So a plural that the phrase can do
// without is taken for one, as in "; during boot interrupts shall".
fn ends_in_plural(front: [Word]) -> Bool {
  if not lower_at(front, front.size - 1).ends_with("s") { return false }
  phrase = front[..front.size - 1]
  if conditions.opens_clause(lower_at(phrase, 0)) and starts_noun(phrase[1..]) {
    verbs.has_verb(phrase, counts_plurals: true)
  } else {
    phrase.any(word => word.is_full_word())
  }
}

// Of the two in "if the check fails the host", only the second "the" starts a subject.
fn holds_subject(phrase: [Word]) -> Bool {
  any at in 1..phrase.size {
    phrase[at].lower is "the" | "a" | "an" | "it" and may_follow_phrase(phrase, at)
  }
}

// Whether the phrase after one of some links is part of what comes before it, and opens no clause.
pub fn goes_on_with_earlier(
  piece: Piece,
  previous: Int,
  links: [Span],
  n: Int,
  binding: Int,
) -> Bool {
  stretches = span.between(previous + 1, links, binding)
  (before, phrase) = (piece.at(stretches[n]), piece.at(stretches[n + 1]))
  repeats = before.any(word => word.lower == lower_at(phrase, 0))

  // "And the data in RAM and in flash shall"
  if repeats and n > 0 and is_plain_subject(before) { return true }

  // Otherwise the clause has to be able to start at the last link.
  last = piece.at(stretches[links.size])
  is_plural = lower_at(last, last.size - 1).ends_with("s")
  if n + 1 == links.size
      or not (starts_noun(last) or opens_phrase_before_subject(last) or is_plural) {
    return false
  }

  // "Run on ARM and on x86 and the host shall"
  if repeats and not holds_subject(phrase) { return true }

  // "And by default stop the fan and the host shall"
  any at in 2..phrase.size - 1 {
    lexicon.is_verb(phrase[at].lower) and lexicon.is_determiner(phrase[at + 1].lower)
  }
}

// Whether a front that's taken to hold a subject may not. A condition in it is only its clause's
// own if one plainly comes first.
fn is_unclear(piece: Piece, previous: Int, link: Span, binding: Int) -> Bool {
  front = piece.exposed_words(link.to, binding)
  is_parted_phrase = leads_to_phrase(piece, link, binding) and lacks_subject(piece, link, binding)
  if is_parted_phrase or may_continue_subject(piece, previous, link, front) { return true }
  start = between_commas(front).first_where(it => not is_phrase(front[it.from..it.to]))?.from
    else return false
  rest = front[start..]

  // In "shall log the fault and the time, shall halt…", a lone comma is what parts the clauses.
  condition = words.find_role(rest, :condition)
  if between_commas(rest) is [first, last] {
    if last.size() == 0 or (condition else rest.size) < first.to { return true }
  }

  condition is some(at)
    and (not is_plain_subject(rest[..at]) or may_be_in_condition(rest, piece.words[binding]))
}

fn between_commas(front: [Word]) -> List<Span> {
  commas = List
    .filled_by(front.size, at => Span { from: at, to: at + 1 })
    .filter(it => front[it.from].lower == ",")
  span.between(0, commas, front.size)
}

fn is_phrase(all: [Word]) -> Bool {
  after_leading_adverbs(all) == all.size or opens_phrase_before_subject(all)
}

// "Restart after reset shall" and "5 ms after reset shall" may have none.
fn is_plain_subject(all: [Word]) -> Bool {
  if is_phrase(all) { return false }
  start = after_leading_adverbs(all)
  is_delay = all[start].lower != "the" and limits.is_time_unit(all[all.size - 1].lower)
  not (is_delay or all[start].is_number() or verbs.may_be_verb(all, start))
}

// In "log the fault and the time when the host must wait", the binding word is the condition's own.
// A "shall" is only taken to be if the condition has a subject and no other verb.
fn may_be_in_condition(front: [Word], binding: Word) -> Bool {
  at = front.find_last_where(word => word.role == :condition or word.lower == ",") else return false
  (opening, rest) = (front[at].lower[..], front[at + 1..])
  is_shall = binding.lower == "shall"
  if verbs.has_verb(rest, counts_plurals: is_shall) { return false }
  if conditions.opens_clause(opening) { return starts_noun(rest) or not is_shall }
  opening is "after" | "before" and starts_noun(rest) and not is_shall
}

// In "and the current during start-up and shutdown shall", the clause may start at the first "and".
fn may_continue_subject(piece: Piece, previous: Int, link: Span, front: [Word]) -> Bool {
  is_plain = if opens_phrase_before_subject(front) {
    holds_subject(front)
  } else {
    starts_noun(front) and not verbs.has_verb(front, counts_plurals: true)
  }

  if is_plain or piece.words[link.from].role == :separator { return false }
  piece.joints(previous + 1, link.from).any(joint => {
    earlier = piece.exposed_words(joint.to, link.from)
    piece.is_link(joint)
      and words.find_role(earlier, :condition) is some(at)
      and between_commas(earlier[..at]).any(it => is_plain_subject(earlier[it.from..it.to]))
  })
}
