// Proposes to cut between verbs that share one binding word: "shall log the fault and halt".
import ../reading/conditions
import ../reading/lexicon
import ../reading/limits
import ../reading/span { Span }
import ../reading/words { Word, lower_at }
import ./endings
import ./forks { Fork }
import ./nouns
import ./pieces { Piece, Proposal }

data Cut { joint: Span, verb: Int, is_sure: Bool }

pub fn propose(piece: Piece) -> Proposal? {
  start = try first_verb(piece)
  if propose_from(piece, start, is_passive: false) is some(active) { return active }
  if lower_at(piece.words, start) != "be" or not is_participle(lower_at(piece.words, start + 1)) {
    return none
  }

  propose_from(piece, start + 1, is_passive: true)
}

// The position of the first verb among the piece's own words.
pub fn first_verb(piece: Piece) -> Int? {
  all = piece.words
  var at = skip_asides(all, try piece.binding() + 1)
  if words.has_phrase_at(all, at, "be able to") { at = skip_asides(all, at + 3) }
  if piece.own.has(at) { return at }
  own = skip_asides(all, piece.own.from)
  if piece.own.has(own) and lexicon.is_verb(all[own].lower) and at < own { own } else { none }
}

// Steps over adverbs, over an aside or an opener, and over a condition between commas.
pub fn skip_asides(all: [Word], from: Int) -> Int {
  var at = from
  while all.get(at) is some(word) {
    if word.is_set_off() {
      at += 1
    } else if word.role is :condition | :limit {
      at += (all[at..].find_where(next => next.lower is "," | ":") else break) + 1
    } else if lexicon.is_adverb(word.lower)
        or word.lower is "," | ":"
        or (at == from and word.lower == "to") {
      at += 1
    } else {
      break
    }
  }

  at
}

fn propose_from(piece: Piece, start: Int, is_passive: Bool = false) -> Proposal? {
  cuts = find_cuts(piece, start, is_passive)
  last = try cuts.last()

  // A verb with nothing after it stays with the next one, whose object it shares.
  var joints = List<Span>(), verb = start
  for cut in cuts {
    if cut.joint.from > verb + 1 or piece.words[verb].part == :example { joints.push(cut.joint) }
    verb = cut.verb
  }

  proposal = if not joints.is_empty() {
    endings.propose(piece, :verbs, start, joints)
  } else if has_object(piece, last.verb) {
    share_object(piece, start, cuts)
  } else {
    endings.propose(piece, :verbs, start, cuts.map(cut => cut.joint))
  }

  // In "detect and report e.g. stalls", the example may be the object of both.
  may_share_example = joints.is_empty() and piece.words[last.verb].part == :example
  is_sure = (joints.is_empty() or cuts.any(cut => cut.is_sure))
    and not may_share_example
    and not has_inner_clause(piece.words[start..last.joint.from])
  if is_sure { proposal } else { Proposal { ..proposal, doubt: :ambiguous } }
}

fn find_cuts(piece: Piece, start: Int, is_passive: Bool) -> List<Cut> {
  all = piece.words
  end = piece.sentence_end(start)
  var cuts = List<Cut>()
  for joint in piece.joints(start + 1, end) {
    verb = skip_asides(all, joint.to)
    if verb >= end or verb <= (cuts.last()?.verb else start) { continue }
    if not (if is_passive { is_participle(all[verb].lower) } else { may_be_verb(all, verb) }) {
      continue
    }

    if may_continue_condition(piece, start, joint, verb) { continue }
    if may_continue_contents(piece, cuts.last()?.verb else start, joint, verb) { continue }
    is_sure = is_passive or is_surely_verb(all, verb)

    // In "when the read and write flags are set", "write" is no duty.
    if is_sure or not all[start..joint.from].any(word => word.is_condition()) {
      cuts.push(Cut { joint: piece.without_opening_comma(joint), verb, is_sure })
    }
  }

  if cuts.any(cut => cut.is_sure and piece.is_link(cut.joint)) {
    cuts.retain(cut => cut.is_sure or all[cut.joint.from].role == :separator)
  }

  // Commas only count in a series that ends with "and".
  cuts.truncate((cuts.find_last_where(cut => piece.is_link(cut.joint)) else -1) + 1)
  cuts
}

// In "halt if tasks overrun and, as a result, block the bus", the opener and its verb are part of
// the condition. They can't be if the verb is in its plain form and the condition has no plural.
fn may_continue_condition(piece: Piece, start: Int, joint: Span, verb: Int) -> Bool {
  all = piece.words
  opener = all[joint.to..verb].first_where(word => word.is_in_opener) else return false
  opener.role != :condition and open_condition(piece, start, joint.from, verb) is not none
}

// In "support commands including start and halt", the last word looks just like the one before.
fn may_continue_contents(piece: Piece, duty: Int, joint: Span, verb: Int) -> Bool {
  all = piece.words
  next = lower_at(all, verb + 1)
  not (lexicon.is_determiner(next) or lexicon.is_pronoun(next))
    and piece.exposed(duty + 1, joint.from - 1).any(at => {
      nouns.opens_contents(all, at) and lexicon.is_verb(all[at + 1].lower)
    })
}

// Where a condition starts that runs up to `end`, and that the verb after it could go on with.
fn open_condition(piece: Piece, start: Int, end: Int, verb: Int) -> Int? {
  all = piece.words
  from = try piece.exposed(start, end)
    .last_where(at => all[at].role == :condition or all[at].lower == ",")
  has_plural = any at in from + 1..end - 1 {
    is_plural(all[at].lower) and not lexicon.is_determiner(all[at + 1].lower)
  }

  may_go_on = has_plural or not lexicon.is_verb(all[verb].lower)
  if all[from].role == :condition and may_go_on { from } else { none }
}

// In "halt if tasks overrun and miss the tick during boot", the second verb has a condition of its
// own, but is still inside the first. A comma, or a second "if", shows that it's a duty.
pub fn may_cut_condition(piece: Piece, fork: Fork) -> Bool {
  any n in 1..fork.branches.size { runs_on(piece, fork.branches[n - 1], fork.branches[n]) }
}

fn runs_on(piece: Piece, duty: Span, next: Span) -> Bool {
  all = piece.words
  verb = skip_asides(all, next.from)
  if verb >= next.to or all.get(duty.to)?.role != :conjunction { return false }
  condition = open_condition(piece, duty.from, duty.to, verb) else return false
  conditions.opens_clause(all[condition].lower) and not piece.has(next, all[condition].lower)
}

// In "log the fault, within 5 ms stop the motor and brake", the deadline opens a duty, and so may
// be meant for the next too.
pub fn may_cut_timing(piece: Piece, fork: Fork) -> Bool {
  all = piece.words
  fork.branches[..fork.branches.size - 1].any(duty => any at in duty.from + 1..duty.to {
    follows_comma = all[at - 1].role == :separator or all[at - 1].lower == "then"
    follows_comma and limits.is_timing(all, at) and any verb in at + 1..duty.to {
      lexicon.is_verb(all[verb].lower) and is_surely_verb(all, verb) and not all[verb].is_attached()
    }
  })
}

fn is_plural(lower: Str) -> Bool {
  lower == "they" or (lower.ends_with("s") and lower is not "is" | "was" | "has" | "its" | "bus")
}

pub fn may_be_verb(all: [Word], at: Int) -> Bool {
  word = all[at]
  is_small_word = lexicon.is_preposition(word.lower)
    or lexicon.is_determiner(word.lower)
    or word.lower is "that" | "which" | "both" | "only"
    or word.lower.ends_with("ing")
    or word.is_number()
  lexicon.is_verb(word.lower)
    or (word.role == :plain and not is_small_word and lexicon.is_article(lower_at(all, at + 1)))
}

// Many verbs are nouns too, as in "start and stop commands".
pub fn is_surely_verb(all: [Word], at: Int) -> Bool {
  next = lower_at(all, at + 1)
  lexicon.is_determiner(next) or lexicon.is_pronoun(next) or lexicon.is_only_verb(all[at].lower)
}

pub fn is_participle(lower: Str) -> Bool {
  (lower.ends_with("ed") and not lexicon.is_verb(lower))
    or lower is "sent" | "written" | "kept" | "held" | "shown"
}

// After "allow the user to start the pump and", the next verb may be the user's.
pub fn has_inner_clause(branches: [Word]) -> Bool {
  any at, word in branches {
    word.lower is "that" | "which"
      or (word.lower == "to" and lexicon.is_verb(lower_at(branches, at + 1)))
  }
}

fn has_object(piece: Piece, verb: Int) -> Bool {
  verb + 1 < piece.sentence_end(verb) and piece.words[verb + 1].role is not :condition | :limit
}

// "Shall detect and report overruns"
fn share_object(piece: Piece, start: Int, cuts: [Cut]) -> Proposal {
  tail = cuts[cuts.size - 1].verb + 1
  branches = span.between(start, cuts.map(cut => cut.joint), tail)
  may_not_share = lexicon.is_preposition(piece.words[tail].lower)
    or branches[..cuts.size].any(branch => lexicon.stands_alone(piece.words[branch.to - 1].lower))
  Proposal {
    fork: Fork { kind: :verbs, head: start, branches, tail },
    doubt: if may_not_share { :reach } else { none },
  }
}

// The "starts" of "the motor starts" looks just like a plural.
pub fn has_verb(all: [Word], counts_plurals: Bool) -> Bool {
  any at, word in all {
    follows_noun = at > 0 and not lexicon.is_determiner(all[at - 1].lower)
    word.lower is "is" | "are" | "was" | "were" | "has" | "have"
      or (at == all.size - 1 and is_participle(word.lower))
      or (counts_plurals and follows_noun and word.lower.ends_with("s"))
  }
}
