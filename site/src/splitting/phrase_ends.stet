// Finds where an example or a description ends. When that's in doubt it takes in more, since that
// only splits less.
import ../reading/conditions
import ../reading/lexicon
import ../reading/phrases { after_description_opening, after_example_opening }
import ../reading/span { Span }
import ../reading/words { Part, Word, has_role, lower_at }
import ./endings
import ./pieces { Piece }
import ./verbs

// The words don't settle where a phrase ends.
pub data Unclear {}

// Marks a phrase's words. An opener whose end is unclear may reach beyond the phrase, and so stays
// unclear.
pub fn attach(edit phrase: [Word], part: Part) {
  for edit word in phrase {
    if not (word.is_in_opener and word.part == :unclear) { word.part = part }
  }
}

// `opening` runs from the phrase's start to its contents, and `end` is the end of the sentence.
pub fn find_end(piece: Piece, opening: Span, end: Int) -> Int fails Unclear {
  all = piece.words
  start = pieces.trim(all, opening.to, end).from

  // "A bus, CAN for example, and" has nothing after its opening.
  if has_role(all[opening.to..start], :conjunction) and all[opening.to - 1].lower != "as" {
    return opening.to
  }

  earlier = piece.exposed(0, opening.from).last_where(at => all[at].role == :binding)
  later = next_binding(piece, start, end)
  if earlier is none and later is some(binding) { return end_in_subject(piece, start, binding) }
  if end_in_predicate(piece, start, later else end) is some(found) { return found }
  (some(previous), some(binding)) = (earlier, later) else return end

  // It has run up to another binding word, and may be part of that word's subject.
  may_be_subject = piece.joints(previous, opening.from).any(joint => piece.is_link(joint))
  links = piece.joints(start, binding).filter(joint => piece.is_link(joint))
  if links.last_where(joint => closes(piece, start, joint)) is some(joint) { return joint.from }
  if all[binding - 1].lower == "," { return binding }
  if may_be_subject { fail Unclear {} }

  if takes_only_things(all, opening.to) { links.last()?.from else end } else { end }
}

// The one in "which the host shall read" is the description's own, and doesn't count.
pub fn next_binding(piece: Piece, start: Int, end: Int) -> Int? {
  all = piece.words
  piece.exposed(start, end).first_where(at => {
    all[at].role == :binding
      and (all[start].lower != "which" or not piece.joints(start, at).is_empty())
  })
}

// "Such as" and "including" can't be followed by a clause, as "i.e." can in "i.e. the fan and the
// pump shall stop".
fn takes_only_things(all: [Word], start: Int) -> Bool {
  before = all[start - 1]
  not before.is_glue() and before.lower is not "e.g" | "i.e" | "example" | "instance" | "namely"
}

// "Faults, such as stalls, shall be logged" and "On faults such as stalls, it shall halt"
fn end_in_subject(piece: Piece, start: Int, binding: Int) -> Int {
  verb = if piece.words[binding].lower == "required" { binding - 1 } else { binding }
  last = piece.joints(start, verb).last() else return verb
  if piece.is_link(last) or last.to == verb { verb } else { last.from }
}

// It ends before the next duty, or before words that go on with the duty that it's in.
fn end_in_predicate(piece: Piece, start: Int, end: Int) -> Int? {
  all = piece.words
  joints = piece.joints(start, end)
  for n, joint in joints {
    if starts_duty(piece, start, joint) { return joint.from }
    if piece.is_link(joint) or joint.to == end { continue }
    if may_go_on(piece, start, joint, joints[n + 1..]) { continue }
    next = all[joint.to]
    is_like_start = all[start].role == next.role and next.role != :plain
    if next.role is :condition | :limit
        and (not is_like_start or conditions.is_exception(next.lower)) {
      return joint.from
    }

    is_complement = lexicon.is_preposition(next.lower)
      and after_example_opening(all, joint.to) is none
      and after_description_opening(all, joint.to) is none
    if is_complement and names_things(all[start..joint.from]) { return joint.to }
  }

  // With no comma, a closing condition has to come after the last thing that's named.
  ending = try piece.exposed(joints.last()?.to else start, end)
    .first_where(at => at > start and all[at].role is :condition | :limit)

  if names_things(all[start..ending]) { endings.with_modifiers(all, start, ending) } else { none }
}

// Whether another item may come after a comma, as in "such as CAN, in particular CAN FD, and SPI".
fn may_go_on(piece: Piece, start: Int, comma: Span, later: [Span]) -> Bool {
  all = piece.words
  later.any(joint => {
    next = verbs.skip_asides(all, joint.to)
    is_duty = next < all.size and (all[next].role == :binding or verbs.may_be_verb(all, next))
    is_in_condition = all[comma.to].role == :condition and all[joint.from].role != :separator
    piece.is_link(joint)
      and not is_in_condition
      and (has_verbs(all, start, comma.from) or not is_duty)
  })
}

fn starts_duty(piece: Piece, start: Int, joint: Span) -> Bool {
  all = piece.words
  so_far = all[start..joint.from]
  verb = verbs.skip_asides(all, joint.to)
  if verb >= all.size { return false }
  if all[verb].role == :binding {
    return if has_role(so_far, :binding) {
      closes(piece, start, joint)
    } else {
      piece.is_link(joint)
    }
  }

  // In "which resets the board, and notifies the host", the second verb isn't a duty either.
  is_relative = all[start].lower == "which"
    and not lexicon.is_verb(all[verb].lower)
    and all[verb].lower.ends_with("s")
  if is_relative or not verbs.may_be_verb(all, verb) { return false }

  // In "i.e. stop the motor, and brake", the comma needn't close anything.
  if has_verbs(all, start, joint.from) {
    is_whole_series = has_role(so_far, :conjunction) or not is_surely_duty(all, start)
    return closes(piece, start, joint) and is_whole_series
  }

  if closes(piece, start, joint) { return true }
  has_object = all.get(verb + 1)?.is_glue() == false
  all[start].role != :condition
    and has_object
    and verbs.is_surely_verb(all, verb)
    and not (is_open_series(so_far) and not lexicon.is_determiner(all[verb + 1].lower))
}

// Whether a joint such as ", and" comes after the phrase's last item, and not before it.
pub fn closes(piece: Piece, start: Int, joint: Span) -> Bool {
  piece.is_link(joint)
    and piece.words[joint.from].role == :separator
    and not is_open_series(piece.words[min(start, joint.from)..joint.from])
}

// "CAN, SPI" is still waiting for its "and".
fn is_open_series(items: [Word]) -> Bool {
  last = items.last_where(word => word.lower is "," | ";" | "and" | "or" | "etc")
  last?.lower is some("," | ";")
}

fn names_things(items: [Word]) -> Bool {
  items[0].role == :plain
    and not lexicon.is_preposition(items[0].lower)
    and not verbs.has_inner_clause(items)
}

// Whether a phrase is one of things to do, so that a later verb may belong to it too.
fn has_verbs(all: [Word], start: Int, end: Int) -> Bool {
  first = verbs.skip_asides(all, start)

  // No plain verb can go on from "which holds faults" or "which are small".
  if all[start].lower == "which" {
    is_inflected = lower_at(all, start + 1).ends_with("s") or lower_at(all, start + 1) == "are"
    return not is_inflected or any at in start + 2..end { verbs.may_be_verb(all, at) }
  }

  if verbs.has_inner_clause(all[start..end]) { return true }
  if first >= end or not verbs.may_be_verb(all, first) { return false }

  // "Such as read errors" names things.
  not takes_only_things(all, start) or all[first + 1].is_glue() or verbs.is_surely_verb(all, first)
}

fn is_surely_duty(all: [Word], start: Int) -> Bool {
  first = verbs.skip_asides(all, start)
  first < all.size and verbs.may_be_verb(all, first) and verbs.is_surely_verb(all, first)
}
