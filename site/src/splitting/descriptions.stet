// Finds each description, which is a phrase after a comma that describes the object before it, as
// in "buses, including CAN". It ends where an example would, and is kept whole in the same way.
import ../reading/lexicon
import ../reading/limits { limit_at }
import ../reading/phrases { after_description_opening, after_preposition }
import ../reading/span { Span }
import ../reading/words { Word, lower_at }
import ./clauses
import ./guarantees
import ./phrase_ends { Unclear }
import ./pieces { Piece }
import ./verbs

// The sentence's asides, openers and examples have to be marked already.
pub fn mark(edit sentence: [Word]) {
  claim guarantees.are_same_words(old sentence, sentence)

  has_opening = any at in 1..sentence.size { opens_after_comma(sentence, at) }
  if not has_opening or sentence.any(word => word.part == :unclear) { return }
  var piece = Piece { words: sentence, own: Span { from: 0, to: sentence.size } }
  for comma in piece.exposed(1, sentence.size) {
    if piece.words[comma].part != :main or not opens_after_comma(sentence, comma + 1) { continue }
    end = find_end(piece, comma) catch Unclear(_) {
      piece.words[comma].part = :unclear
      continue
    }

    phrase_ends.attach(edit piece.words[comma..end else comma], :description)
  }

  for at, word in piece.words { sentence[at].part = word.part }
}

// A preposition that sets a condition or leads up to a limit is left to the rules for those.
fn opens_after_comma(all: [Word], at: Int) -> Bool {
  if at >= all.size or all[at - 1].lower != "," or all[at].is_in_opener { return false }
  after_description_opening(all, at) is not none
    or (all[at].role == :plain
      and after_preposition(all, at) is some(next)
      and all.get(next)?.role != :limit)
}

// It's none if the comma isn't among objects, or only comes before the next of them.
fn find_end(piece: Piece, comma: Int) -> Int? fails Unclear {
  all = piece.words
  first = try first_object(piece, comma)
  is_parallel =
    after_description_opening(all, comma + 1) is none and after_preposition(all, first) is not none
  if first >= comma or all[comma - 1].is_glue() or is_parallel { return none }
  last = pieces.trim(all, comma, all.size).to
  start = contents_start(all, comma + 1)
  if is_in_subject(piece, comma, phrase_ends.next_binding(piece, start, last)) { return none }
  end = phrase_ends.find_end(piece, Span { from: comma, to: start }, last)

  // In "shall log the fault, with its time, shall halt…", the comma is needed between the clauses.
  to = if all.get(end)?.role == :binding { pieces.trim(all, comma, end).to } else { end }
  is_passive = lower_at(all, first - 1) == "be" and verbs.is_participle(all[first].lower)
  piece.joints(start, to).first_where(joint => leads_to_duty(piece, start, joint, is_passive))?.from
    else to
}

// "Which" and the "to" of "to protect" are kept in, since they show that verbs may follow.
fn contents_start(all: [Word], opening: Int) -> Int {
  has_verb = all[opening].lower == "which"
    or (all[opening].lower == "to"
      and opening + 1 < all.size
      and verbs.may_be_verb(all, opening + 1))
  if has_verb { return opening }
  after_description_opening(all, opening)
    else after_preposition(all, opening)
    else panic("a description has an opening")
}

// Where the objects start, in the duty that a position is in. A list's item may have no verb.
fn first_object(piece: Piece, position: Int) -> Int? {
  all = piece.words
  so_far = Piece { words: all[..position], own: Span { from: 0, to: position } }
  is_bound = so_far.binding() is not none
  if not is_bound and all[0].depth == 0 { return none }
  verb = if is_bound { try verbs.first_verb(so_far) } else { verbs.skip_asides(all, 0) }
  has_verb = is_bound or lexicon.is_verb(lower_at(all, verb))

  // A verb after a mere comma only counts if the series of duties plainly goes on.
  joints = piece.joints(verb + 1, all.size).filter(joint => verb_after(all, joint) is not none)
  goes_on = joints.any(joint => joint.from > position and is_plain_link(piece, position, joint))
  last = joints.last_where(joint => joint.to < position and (goes_on or piece.is_link(joint)))
  if last is some(joint) { return try verb_after(all, joint) + 1 }
  if has_verb { verb + 1 } else { verb }
}

fn verb_after(all: [Word], joint: Span) -> Int? {
  at = verbs.skip_asides(all, joint.to)
  if all.get(at)?.part == :main and verbs.may_be_verb(all, at) { at } else { none }
}

// Whether a joint is an "and" that plainly leads to another duty.
fn is_plain_link(piece: Piece, from: Int, joint: Span) -> Bool {
  all = piece.words
  verb = verb_after(all, joint) else return false
  piece.is_link(joint)
    and not verbs.has_inner_clause(all[from..joint.from])
    and (all[joint.from].role == :separator or verbs.is_surely_verb(all, verb))
}

fn is_in_subject(piece: Piece, comma: Int, later: Int?) -> Bool {
  earlier = piece.exposed(0, comma).last_where(at => piece.words[at].role == :binding)
  (some(previous), some(binding)) = (earlier, later) else return false
  subject = clauses.new_subject(piece, previous, binding) else return false
  subject < comma
}

// Some commas end a description though they wouldn't end an example.
fn leads_to_duty(piece: Piece, start: Int, joint: Span, is_passive: Bool) -> Bool {
  all = piece.words
  is_closed = phrase_ends.closes(piece, start, joint)
  after = all.get(joint.to + 1)
  if all[joint.from].role != :separator { return false }

  // "Shall be logged, with its time, and counted"
  if is_passive and verbs.is_participle(lower_at(all, joint.to)) {
    stands_alone = after?.is_glue() != false or after_preposition(all, joint.to + 1) is not none
    return not verbs.is_participle(all[start].lower) and (is_closed or stands_alone)
  }

  // "Shall stop the fan, to protect the motor, and log the fault"
  if verb_after(all, joint) is none { return false }
  if all[start].lower == "to" { return is_closed }

  // "Shall log the fault, with its time, reset counters and notify the host"
  link = piece.joints(joint.to, all.size).first_where(it => piece.is_link(it)) else return false
  after_preposition(all, start - 1) is not none
    and piece.joints(start, joint.from).is_empty()
    and after?.is_glue() == false
    and is_plain_link(piece, start, link)
}

// Whether an amount is inside a description, or completes one, as in "a heap, with room for no more
// than 32 kB".
pub fn has_amount(all: [Word]) -> Bool {
  any at in 1..all.size {
    all[at - 1].part == :description and limit_at(all, at) == :amount
  }
}
