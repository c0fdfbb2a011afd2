// Tells whether a later clause has a subject of its own, from its front, which is the words between
// its "and" and its binding word.
import ../reading/conditions
import ../reading/lexicon
import ../reading/limits
import ../reading/span { Span }
import ../reading/words { Word, lower_at }
import ./clauses
import ./descriptions
import ./guarantees
import ./pieces { Piece }
import ./verbs

// The sentence's other parts have to be marked already. `is_bound` says whether it's an item under
// a lead-in's binding word.
pub fn mark(edit sentence: [Word], is_bound: Bool) {
  claim guarantees.are_same_words(old sentence, sentence)

  if sentence.count(word => word.role == :binding) < (if is_bound { 1 } else { 2 }) { return }
  places = List.filled_by(sentence.size, at => at).filter(at => not sentence[at].is_attached())
  piece = Piece { words: places.map(at => sentence[at]), own: Span { from: 0, to: places.size } }
  found = clauses.binding_starts(piece)
  for n, binding in found {
    if n == 0 and not is_bound { continue }
    previous = found.get(n - 1) else -1
    cut = clauses.cut_between(piece, previous, binding) else continue
    if cut.has_new_subject and is_unclear(piece, previous, cut.joint, binding) {
      sentence[places[cut.joint.to]].part = :unclear
    }
  }
}

// A condition before a binding word is only its clause's own if there's plainly a subject.
fn is_unclear(piece: Piece, previous: Int, link: Span, binding: Int) -> Bool {
  front = exposed_words(piece, link.to, binding)
  if may_continue_subject(piece, previous, link, front) { return true }
  start = between_commas(front).first_where(it => not is_phrase(front[it.from..it.to]))?.from
    else return false
  condition = words.find_role(front[start..], :condition) else return false
  not is_plain_subject(front[start..start + condition])
    or may_be_in_condition(front, piece.words[binding])
}

fn exposed_words(piece: Piece, from: Int, to: Int) -> List<Word> {
  piece.exposed(from, to).map(at => piece.words[at])
}

fn between_commas(front: [Word]) -> List<Span> {
  commas = List
    .filled_by(front.size, at => Span { from: at, to: at + 1 })
    .filter(it => front[it.from].lower == ",")
  pieces.between(0, commas, front.size)
}

// Whether some words are just adverbs, or go on from those as no subject would.
fn is_phrase(all: [Word]) -> Bool {
  start = after_adverbs(all)
  start == all.size or opens_phrase(all, start)
}

fn opens_phrase(all: [Word], at: Int) -> Bool {
  all[at].role is :condition | :limit or descriptions.after_preposition(all, at) is not none
}

fn after_adverbs(all: [Word]) -> Int {
  is_other = all.find_where(word => {
    word.role is :condition | :limit
      or not (lexicon.is_adverb(word.lower) or lexicon.is_rarer_adverb(word.lower))
  })

  is_other else all.size
}

// "Restart after reset shall" and "5 ms after reset shall" may have none.
fn is_plain_subject(all: [Word]) -> Bool {
  if is_phrase(all) { return false }
  start = after_adverbs(all)
  is_delay = all[start].lower != "the" and limits.is_time_unit(all[all.size - 1].lower)
  not (is_delay or all[start].is_number() or verbs.may_be_verb(all, start))
}

// In "log the fault and the time when the host must wait", the binding word is the condition's own.
// A "shall" is only taken to be if the condition has a subject and no other verb.
fn may_be_in_condition(front: [Word], binding: Word) -> Bool {
  at = front.find_last_where(word => word.role == :condition or word.lower == ",") else return false
  (opening, rest) = (front[at].lower[..], front[at + 1..])
  is_shall = binding.lower == "shall"
  if has_verb(rest, counts_plurals: is_shall) { return false }
  if conditions.opens_clause(opening) { return starts_noun(rest) or not is_shall }
  opening is "after" | "before" and starts_noun(rest) and not is_shall
}

// In "and the current during start-up and shutdown shall", the clause may start at the first "and".
fn may_continue_subject(piece: Piece, previous: Int, link: Span, front: [Word]) -> Bool {
  is_plain = starts_noun(front) and not has_verb(front, counts_plurals: true)
  if is_plain or piece.words[link.from].role == :separator { return false }
  piece.joints(previous + 1, link.from).any(joint => {
    earlier = exposed_words(piece, joint.to, link.from)
    piece.is_link(joint)
      and words.find_role(earlier, :condition) is some(at)
      and is_plain_subject(earlier[..at])
  })
}

fn starts_noun(all: [Word]) -> Bool {
  lexicon.is_determiner(lower_at(all, 0)) or lexicon.is_pronoun(lower_at(all, 0))
}

// The "starts" of "the motor starts" looks just like a plural.
fn has_verb(all: [Word], counts_plurals: Bool) -> Bool {
  any at, word in all {
    follows_noun = at > 0 and not lexicon.is_determiner(all[at - 1].lower)
    word.lower is "is" | "are" | "was" | "were" | "has" | "have"
      or (at == all.size - 1 and verbs.is_participle(word.lower))
      or (counts_plurals and follows_noun and word.lower.ends_with("s"))
  }
}
