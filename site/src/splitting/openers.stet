// Finds each opener, which is a phrase between commas that opens what comes after "and" or "but",
// as in "and, by default, halt". Whatever its words are, it's treated as a condition.
import ../reading/lexicon
import ../reading/phrases {
  after_common_adverbs, after_example_opening, opens_phrase_between_commas,
}
import ../reading/span { Span }
import ../reading/words { Word, has_role, lower_at }
import ./asides
import ./forks { Fork }
import ./guarantees
import ./phrase_ends
import ./pieces { Piece }
import ./verbs

// The sentence's asides have to be marked already.
pub fn mark(edit sentence: [Word]) {
  claim guarantees.are_same_words(old sentence, sentence)

  last_comma = sentence.find_last_where(word => word.lower == ",") else return
  has_link = any link in 0..last_comma { first_word(sentence, link) is not none }
  if not has_link { return }
  var piece = Piece { words: sentence, own: Span { from: 0, to: sentence.size } }
  for link in 0..last_comma {
    start = first_word(sentence, link) else continue
    opener = find(piece, link, start) else continue
    if may_end_later(piece, opener) or may_hold_subject(sentence, opener) {
      sentence[start].part = :unclear
    }

    for at in opener.from..opener.to {
      (sentence[at].is_in_opener, piece.words[at].is_in_opener) = (true, true)
    }
  }
}

// Where an opener would start, after "and," or "and also," or else after ", and".
fn first_word(all: [Word], link: Int) -> Int? {
  if all[link].role != :conjunction { return none }
  comma = if lower_at(all, link + 1) is "then" | "also" { link + 2 } else { link + 1 }
  if lower_at(all, comma) == "," { return comma + 1 }
  if lower_at(all, link - 1) is "," | ";" { link + 1 } else { none }
}

// An opener ends with its closing comma. One that starts "for example" is left to be an example.
fn find(piece: Piece, link: Int, start: Int) -> Span? {
  all = piece.words
  if piece.exposed(link, link + 1).is_empty() { return none }
  commas = closing_commas(piece, start)
  first = try commas.first()
  if all[start].is_glue() or after_example_opening(all, start) is not none { return none }

  // A phrase may follow a phrase, as in "and, on an alarm, if idle, halt".
  last = commas.first_where(comma => not goes_on(all, comma + 1)) else first
  close = try [last, first].first_where(comma => all.get(comma + 1)?.is_glue() == false)
  opener = Span { from: start, to: close + 1 }
  is_phrase = if all[start - 1].lower == "," {
    not asides.follows_stray_comma(all, start)
  } else {
    is_phrase_after_link(piece, link, opener)
  }

  if is_phrase { opener } else { none }
}

// A phrase may have a series in it, as in "and, on start, reset and shutdown, shall halt". Then its
// first comma doesn't close it.
fn may_end_later(piece: Piece, opener: Span) -> Bool {
  all = piece.words
  next = after_common_adverbs(all, opener.to)
  is_verb = is_verb_at(all, next)
  if is_verb and asides.may_be_more_aside(piece, next) { return true }
  is_duty = is_verb and verbs.is_surely_verb(all, next)
  commas = closing_commas(piece, next)
  for comma in commas {
    between = all[next..comma]
    is_linked = all.get(comma + 1)?.is_glue() != false
    starts_opener = all[comma - 1].role == :conjunction
    if starts_opener or has_role(between, :binding) or (is_duty and is_linked) { break }
    if is_linked or (comma == commas.last() and goes_on(all, comma + 1)) { continue }
    follows_and = has_role(between, :conjunction)
    may_close = if is_duty {
      follows_and and has_role(all[comma..], :binding)
    } else {
      follows_and or all[comma + 1].role is :condition | :limit
    }

    if may_close { return true }
  }

  false
}

// "And on an alarm the host, by default, shall halt" looks just like two phrases.
fn may_hold_subject(all: [Word], opener: Span) -> Bool {
  all[opener.from - 1].lower != ","
    and all[opener.from..opener.to].count(word => word.lower == ",") > 1
    and all.get(after_common_adverbs(all, opener.to))?.role == :binding
}

fn closing_commas(piece: Piece, start: Int) -> List<Int> {
  all = piece.words
  marks = piece.exposed(start, all.size).filter(at => all[at].lower is "," | ";" | ":")
  marks[..marks.find_where(at => all[at].lower != ",") else marks.size]
}

fn goes_on(all: [Word], from: Int) -> Bool {
  is_linked = all.get(from)?.role is some(:conjunction | :alternative)
  opens_phrase_between_commas(all, if is_linked { from + 1 } else { from })
}

// With no comma of its own before it, what follows ", and" may be a duty, a subject or an object.
fn is_phrase_after_link(piece: Piece, link: Int, opener: Span) -> Bool {
  all = piece.words
  inside = all[opener.from..opener.to - 1]

  // "And when idle it shall log, halt…" is a clause, but "and where it must wait, halt" has none.
  if words.find_role(inside, :binding) is some(at) {
    if inside[at].lower == "shall" or not has_role(inside[..at], :condition) { return false }
  }

  if opens_phrase_between_commas(all, opener.from) {
    // "Is required to log, and by default, to halt"
    repeats_to = all[opener.to].lower == "to"
      and is_verb_at(all, opener.to + 1)
      and verbs.has_inner_clause(all[..link])
    return repeats_to or not goes_on(all, opener.to)
  }

  // Other words need a duty straight after them. Before a "shall", they're its subject.
  next = after_common_adverbs(all, opener.to)
  is_before_duty =
    is_verb_at(all, next) or (all.get(next)?.role != :binding and starts_clause(piece, next))
  has_own_series = verbs.has_inner_clause(inside) or any at, word in inside {
    word.lower == "," or after_example_opening(inside, at) is not none
  }

  is_before_duty
    and not has_own_series
    and not lexicon.is_verb(all[after_common_adverbs(all, opener.from)].lower)
    and not ends_series(piece, link)
}

// Whether a link brings in the last of some objects, as in "support CAN, SPI, and USB".
fn ends_series(piece: Piece, link: Int) -> Bool {
  all = piece.words
  before = piece.exposed(0, link - 1)
      .last_where(at => all[at].is_glue() or all[at].role == :binding)
    else return false
  item = after_common_adverbs(all, before + 1)
  all[before].lower == ","
    and not opens_phrase_between_commas(all, item)
    and not is_verb_at(all, item)
}

// Whether a binding word comes at a position, or after a plain subject that starts there.
fn starts_clause(piece: Piece, from: Int) -> Bool {
  all = piece.words
  stop = piece.exposed(from, all.size)
      .first_where(at => all[at].is_glue() or all[at].role == :binding)
    else return false
  all[stop].role == :binding
}

fn is_verb_at(all: [Word], at: Int) -> Bool {
  at < all.size and verbs.may_be_verb(all, at) and not opens_phrase_between_commas(all, at)
}

// Whether a cut between clauses may be inside the subject that an opener opens, as in "and, by
// default, the fan and the pump shall run".
pub fn may_cut_subject(piece: Piece, fork: Fork) -> Bool {
  any n in 1..fork.branches.size { runs_into(piece, fork.branches[n - 1], fork.branches[n]) }
}

fn runs_into(piece: Piece, clause: Span, next: Span) -> Bool {
  all = piece.words
  last = piece.at(clause).find_last_where(word => word.is_in_opener) else return false
  opened = after_common_adverbs(all, clause.from + last + 1)
  opened < clause.to
    and not is_verb_at(all, opened)
    and not has_role(all[opened..clause.to], :binding)
    and all.get(verbs.skip_asides(all, next.from))?.role != :binding
    and not phrase_ends.closes(piece, opened, Span { from: clause.to, to: next.from })
}

// The words of any opener that all of a fork's pieces inherit, or that starts one of its branches.
pub fn around(piece: Piece, fork: Fork) -> List<Word> {
  all = piece.words
  starts = fork.branches.flat_map(branch => all[branch.from..verbs.skip_asides(all, branch.from)])
  (all[..fork.head].list() + starts).filter(word => word.is_in_opener)
}
