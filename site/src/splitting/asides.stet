// Finds each aside, which is a phrase between commas straight after a binding word, as in "shall,
// by default, halt". Its words can be anything, so it's known by where the verb after it starts.
import ../reading/lexicon
import ../reading/phrases
import ../reading/roles
import ../reading/span { Span }
import ../reading/words { Word, has_phrase_at, lower_at }
import ./guarantees
import ./pieces { Piece }
import ./verbs

// `leads_in` says whether a list follows the sentence.
pub fn mark(edit sentence: [Word], leads_in: Bool) {
  claim guarantees.are_same_words(old sentence, sentence)

  piece = Piece { words: sentence, own: Span { from: 0, to: sentence.size } }
  for at in piece.exposed(0, sentence.size) {
    // Beside a "shall", a "will" isn't read as binding, so there's no telling what answers to it.
    binds = sentence[at].role == :binding
    may_bind = roles.binds_mildly(sentence, at) and not sentence[at].is_capitalized
    if not (binds or may_bind) or sentence[at].part != :main { continue }
    comma = opening_comma(piece.words, at) else continue
    if binds and find_end(piece, comma, leads_in) is some(end) {
      for edit word in sentence[comma..end] { word.part = :aside }
    } else {
      sentence[comma].part = :unclear
    }
  }
}

fn opening_comma(all: [Word], binding: Int) -> Int? {
  var at = binding + 1
  while lower_at(all, at) == "to" or lexicon.is_adverb(lower_at(all, at)) { at += 1 }
  if has_phrase_at(all, at, "be able to") { at += 3 }
  if lower_at(all, at) == "," { at } else { none }
}

// The position after the aside, or none if the words don't settle it.
fn find_end(piece: Piece, comma: Int, leads_in: Bool) -> Int? {
  all = piece.words
  if follows_stray_comma(all, comma + 1) { return none }
  for at in piece.exposed(comma + 1, all.size) {
    next = at + 1
    match all[at].lower {
      "," => if possible_verb(all, next) is some(verb) {
        return if may_be_more_aside(piece, verb) { none } else { next }
      }
      ":" => return if next == all.size or possible_verb(all, next) is not none { at } else { none }
      ";" => return none
      else => {}
    }
  }

  if leads_in { all.size } else { none }
}

// Whether what would be a phrase is plainly a duty, as in "shall, stop the motor".
pub fn follows_stray_comma(all: [Word], at: Int) -> Bool {
  lexicon.is_verb(lower_at(all, at)) and verbs.is_surely_verb(all, at)
}

// The first word after any adverbs, unless it's one that can't be a verb.
fn possible_verb(all: [Word], from: Int) -> Int? {
  at = phrases.after_common_adverbs(all, from)
  word = try all.get(at)
  is_small_word = lexicon.is_preposition(word.lower)
    or lexicon.is_determiner(word.lower)
    or lexicon.opens_remark(word.lower)
  if word.role == :plain and not is_small_word and not word.is_number() { at } else { none }
}

// Whether a later comma could be the one that closes the aside, as in "shall, on start, reset and
// shutdown, log the time".
pub fn may_be_more_aside(piece: Piece, verb: Int) -> Bool {
  all = piece.words
  rival = last_rival(piece, verb) else return false
  if not verbs.may_be_verb(all, verb) { return true }
  links = piece.exposed(verb, rival).filter(at => all[at].role is :conjunction | :alternative)
  if verbs.is_surely_verb(all, verb) {
    return verbs.may_be_verb(all, rival)
      and links.any(at => at > verb + 1 and verbs.may_be_verb(all, at + 1))
  }

  is_adjective = all[verb].lower is "clear" | "complete" | "correct" | "free" | "open"
  is_adjective or all[verb + 1].lower == "," or not links.is_empty()
}

// The last word of the clause that comes after a comma, and could be its first verb.
fn last_rival(piece: Piece, verb: Int) -> Int? {
  all = piece.words
  var rival: Int? = none, is_linked = false
  for at in piece.exposed(verb, all.size) {
    if (is_linked and all[at].role == :binding) or has_phrase_at(all, at, "and ,") { break }
    if all[at].is_glue() { is_linked = all[at].lower != "," }
    if all[at].lower != "," { continue }
    next = possible_verb(all, at + 1) else continue
    if verbs.may_be_verb(all, next) or all.get(next + 1)?.is_glue() == false { rival = next }
  }

  rival
}

// The words of any aside that's inherited by all that comes from a position on.
pub fn before(piece: Piece, position: Int) -> List<Word> {
  binding = piece.binding() else return []
  piece.words[min(binding, position)..position].filter(word => word.part == :aside)
}

pub fn speaks_of_order(aside: [Word]) -> Bool {
  for at, word in aside {
    is_order = match word.lower {
      "order" => lower_at(aside, at + 1) is not "to" | "that" | "for" | "not"
      "sequence" | "sequentially" | "turn" | "succession" | "successively" | "consecutively" => true
      "one" => has_phrase_at(aside, at, "one after") or has_phrase_at(aside, at, "one by one")
      else => false
    }

    if is_order { return true }
  }

  false
}
