// Proposes to cut between the things that a duty is about: "shall record the task and the time".
import ../reading/lexicon
import ../reading/span { Span }
import ../reading/words { Word, has_role, lower_at }
import ./endings
import ./forks { Fork }
import ./pieces { Doubt, Piece, Proposal }
import ./verbs

pub fn propose_objects(piece: Piece) -> Proposal? {
  all = piece.words
  if piece.first_bullet() is not none { return none }
  verb = verbs.first_verb(piece)
  start = if verb is some(at) { at + 1 } else { Int(piece.own.from) }
  if start <= try piece.binding() { return none }
  if verb is some(at) and all[at].lower == "(" { return propose_lettered(piece, at) }
  end = end_of_objects(piece, start)

  // In "mutexes and, by default, spinlocks and barriers", there's no telling what the opener
  // covers.
  has_opener = any at in start..end { all[at].is_in_opener }
  if has_opener { return none }
  cuts = series(piece, start, end)
  first = Span { from: start, to: (try cuts.first()).from }
  last = Span { from: cuts[cuts.size - 1].to, to: end }
  if piece.has(Span { from: start, to: last.from }, "between") { return none }

  // In "the log to the disk and the status to the host", each object is complete as it stands.
  from = contents_start(piece, first, last) else start
  are_complete = has_preposition(all[from..first.to]) and has_preposition(piece.at(last))
  head = if are_complete or from > start { from } else { after_shared_start(all, first) }
  tail = if are_complete { end } else { before_shared_end(piece, last, all[head..first.to]) }
  fork = Fork { kind: :objects, head, branches: span.between(head, cuts, tail), tail }
  Proposal { fork, doubt: doubt_about(piece, fork, Span { from: start - 1, to: end }) }
}

// In "shall (a) log and (b) halt", there's no verb to share, and each letter starts a duty.
fn propose_lettered(piece: Piece, start: Int) -> Proposal? {
  end = end_of_objects(piece, start)
  cuts = piece.joints(start + 1, end - 1).filter(joint => {
    lower_at(piece.words, joint.to) == "(" and lower_at(piece.words, joint.to + 2) == ")"
  })

  if cuts.is_empty() { return none }
  branches = span.between(start, cuts, end)
  Proposal { fork: Fork { kind: :verbs, head: start, branches, tail: end }, doubt: :ambiguous }
}

// "The host and the target shall agree" is one duty, so this is never made unasked.
pub fn propose_subjects(piece: Piece) -> Proposal? {
  binding = try piece.binding()
  if not piece.own.has(binding) { return none }
  head = piece.subject_start(piece.own.from, binding)
  cuts = series(piece, head, binding)
  branches = span.between(head, cuts, binding)
  are_plain = branches.all(branch => {
    lexicon.is_determiner(lower_at(piece.words, branch.from))
      and piece.at(branch).all(word => word.role == :plain and not starts_complement(word))
  })

  if cuts.is_empty() or not are_plain or piece.words[binding].lower == "required" { return none }
  Proposal { fork: Fork { kind: :subjects, head, branches, tail: binding }, doubt: :together }
}

// The joints of "A, B and C".
fn series(piece: Piece, from: Int, to: Int) -> List<Span> {
  var joints = piece.joints(from + 1, to - 1)
  joints.truncate((joints.find_last_where(joint => piece.has(joint, "and")) else -1) + 1)
  if joints.any(joint => piece.has(joint, "but")) { [] } else { joints }
}

fn end_of_objects(piece: Piece, start: Int) -> Int {
  end = piece.sentence_end(start)
  condition =
    piece.exposed(start, end).first_where(at => piece.words[at].role is :condition | :limit)
  condition.map(at => endings.with_modifiers(piece.words, start, at)) else end
}

fn has_preposition(phrase: [Word]) -> Bool {
  phrase.any(word => lexicon.is_preposition(word.lower))
}

fn starts_complement(word: Word) -> Bool {
  lexicon.is_preposition(word.lower) or word.lower is "that" | "which"
}

// "A report containing the time" or "a manual describing the interface"
pub fn opens_contents(all: [Word], at: Int) -> Bool {
  has_article = lower_at(all, at + 1) is "a" | "an" | "the" | "its" | "their"
  lower_at(all, at - 1) != ","
    and (all[at].lower is "including" | "containing" | "comprising"
      or (all[at].lower.ends_with("ing") and has_article))
}

// In "a report containing the time and the cause", the series starts after "containing". It doesn't
// start after a preposition that the last object repeats, as "using" may be.
fn contents_start(piece: Piece, first: Span, last: Span) -> Int? {
  all = piece.words
  at = try piece.exposed(first.from, first.to - 1).last_where(at => opens_contents(all, at))
  is_repeated = lexicon.is_preposition(all[at].lower) and piece.has(last, all[at].lower)
  if is_repeated { none } else { at + 1 }
}

// In "send the log to the host and the disk", the series starts after "to".
fn after_shared_start(all: [Word], first: Span) -> Int {
  first.from + (all[first.from..first.to - 1].find_last_where(starts_complement) else -1) + 1
}

// It ends before "to" in "the log and the status to the host", and before "access" in "read and
// write access".
fn before_shared_end(piece: Piece, last: Span, first: [Word]) -> Int {
  all = piece.words
  for at in piece.exposed(last.from + 1, last.to) {
    word = if all[at].lower == "(" and at + 1 < last.to { all[at + 1] } else { all[at] }
    if starts_complement(word) or word.lower.ends_with("ly") { return at }
  }

  is_modifier = first.size == 1 and not first[0].lower.ends_with("s")
  if is_modifier and not lexicon.is_determiner(all[last.from].lower) {
    last.from + 1
  } else {
    last.to
  }
}

// `predicate` runs from the verb to the end of its objects.
fn doubt_about(piece: Piece, fork: Fork, predicate: Span) -> Doubt? {
  all = piece.words
  if piece.at(predicate).any(word => lexicon.is_collective(word.lower)) { return :together }
  last = fork.branches[fork.branches.size - 1]
  if piece.exposed(predicate.from + 1, last.from).any(at => opens_contents(all, at)) {
    return :contents
  }

  if fork.head > predicate.from + 1 or lower_at(all, fork.tail) is "of" | "that" | "which" {
    return :reach
  }

  if takes_result(all[predicate.from].lower) or describes(all[fork.tail - 1].lower) {
    return :reach
  }

  shares_noun = fork.tail < predicate.to and not starts_complement(all[fork.tail])
  is_bare_series = fork.branches.all(branch => branch.size() == 1)
    or (fork.branches.size > 2 and not lexicon.is_determiner(all[fork.head].lower))
  are_alike = fork.branches.all(branch => lexicon.is_determiner(all[branch.from].lower))
    or (is_bare_series and not shares_noun)
  is_tangled = piece.has(predicate, "of") or piece.has(fork.branches[0], "be")
  if not are_alike or is_tangled { return :ambiguous }
  endings.doubt_about(all[fork.branches[0].to..fork.tail])
}

// In "keep the pump and the fan on", the last word is about both.
table takes_result(verb: Str) -> Bool {
  "keep" or "leave" or "make" or "let" or "turn" or "switch" or "give" or "hold" => true
  else => false
}

fn describes(lower: Str) -> Bool { verbs.is_participle(lower) or lower.ends_with("ing") }
