// Breaks a passage into single obligations, and records each split that was made, offered or
// refused.
import ../reading/abbreviations
import ../reading/spelling
import ../reading/words { Word, has_role }
import ./amounts
import ./asides
import ./audit
import ./bare_proposals
import ./clauses
import ./closing_phrases
import ./descriptions
import ./examples
import ./forks { Hold, Kind }
import ./guarantees { are_same_words, has_place, is_taken_from, keeps_meaning }
import ./holds
import ./lists
import ./nouns
import ./openers
import ./pieces { Doubt, Piece, Proposal }
import ./subjects
import ./verbs

// Whether the engineer wants each split made, by its key. The rest are made unless they're in
// doubt.
pub type Choices = Map<Text, Bool>

pub type Outcome = made | not_made | held(Hold)

pub data Split {
  // It's made of the wording, so a choice carries over to an edition that has the same words.
  key: Text,
  kind: Kind,
  outcome: Outcome,
  doubt: Doubt?,
  // The words that each piece has, or would have, to itself.
  branches: List<Text>,
  // The words after the last branch that every piece gets.
  shared_ending: Text,
}

// `words` is the passage, with its parts marked.
pub data Breakdown { words: List<Word>, pieces: List<Piece> = [], splits: List<Split> = [] }

pub fn break_down(source: Str, passage: [Word], choices: Choices) -> Breakdown {
  claim are_same_words(passage, result.words)
  claim every piece in result.pieces { is_taken_from(result.words, piece) }
  claim every piece in result.pieces { keeps_meaning(result.words, piece.places) }
  claim guarantees.leaves_nothing_out(result.words, result.pieces)

  all = with_parts(passage)
  landmarks = audit.find_landmarks(all)
  var done = List<Piece>(), splits = List<Split>()
  whole = pieces.whole(all)
  proof guarantees.whole_keeps_meaning(all, whole)
  var waiting: List<Piece> = [whole]
  while waiting.pop() is some(piece) {
    invariant every it in waiting { is_taken_from(all, it) and keeps_meaning(all, it.places) }
    invariant every it in done { is_taken_from(all, it) and keeps_meaning(all, it.places) }
    invariant every at in 0..all.size {
      if guarantees.is_asked_for(all, at) { has_place(waiting, at) or has_place(done, at) }
    }

    if not has_role(piece.words, :binding) {
      proof guarantees.asks_for_nothing(all, piece)
      continue
    }

    if split_once(source, all, landmarks, piece, choices, edit splits) is some(parts) {
      waiting.append(parts.reversed())
    } else {
      done.push(piece)
    }
  }

  Breakdown { words: all, pieces: done, splits }
}

// Parts are marked once, before any split has moved the words that tell where they end.
fn with_parts(passage: [Word]) -> List<Word> {
  claim are_same_words(passage, result)

  var all = passage.list(), from = 0
  for to in 1..=all.size {
    if to < all.size and not starts_sentence_or_item(all, to) { continue }
    leads_in = to < all.size and all[to].depth > all[from].depth
    asides.mark(edit all[from..to], leads_in)
    openers.mark(edit all[from..to])
    examples.mark(edit all[from..to])
    descriptions.mark(edit all[from..to])
    is_bound = is_under_binding(all, from)
    subjects.mark(edit all[from..to], is_bound)
    if leads_in { examples.mark_list(edit all[from..], to - from) }
    from = to
  }

  all
}

// Whether a position is in a list whose lead-in has a binding word.
fn is_under_binding(all: [Word], at: Int) -> Bool {
  all[at].depth > 0
    and all[..at].any(
      word => word.role == :binding and word.depth < all[at].depth and word.reaches(all[at])
    )
}

// Whether a sentence, a bullet or a list's item starts at a position.
fn starts_sentence_or_item(all: [Word], at: Int) -> Bool {
  (before, word) = (all[at - 1], all[at])
  follows_stop = before.lower == "."
    and before.role == :separator
    and not (word.is_in_quotation or abbreviations.is_inside_sentence(all, at - 1))
  word.depth != before.depth
    or word.role == :marker
    or before.role == :marker
    or (follows_stop and word.is_capitalized)
}

fn split_once(
  source: Str,
  all: [Word],
  landmarks: [Int],
  piece: Piece,
  choices: Choices,
  edit splits: List<Split>,
) -> List<Piece>? {
  proved require is_taken_from(all, piece) and audit.are_landmarks(all, landmarks)
  claim if result is some(parts) { is_fair_split(all, piece, parts) }

  if bare_proposals.propose_around(piece, propose_within_sentence) is some(proposal) {
    var tidied = Proposal { ..proposal, fork: piece.without_doubled_commas(proposal.fork) }
    if tidied.doubt is none and closing_phrases.may_be_lost(piece, proposal.fork) {
      tidied.doubt = :closing
    }

    if attempt(source, all, landmarks, piece, tidied, choices, edit splits) is some(parts) {
      return parts
    }
  }

  attempt(source, all, landmarks, piece, try lists.propose(piece), choices, edit splits)
}

// Only the widest cut is proposed, since a narrower one would be inside a branch of it.
fn propose_within_sentence(piece: Piece) -> Proposal? {
  duties = clauses.propose(piece) else verbs.propose(piece) else nouns.propose_objects(piece)
  duties.map(proposal => amounts.leave_with_last(piece, proposal))
    else nouns.propose_subjects(piece)
}

fn attempt(
  source: Str,
  all: [Word],
  landmarks: [Int],
  piece: Piece,
  proposal: Proposal,
  choices: Choices,
  edit splits: List<Split>,
) -> List<Piece>? {
  proved require is_taken_from(all, piece) and audit.are_landmarks(all, landmarks)
  claim if result is some(parts) { is_fair_split(all, piece, parts) }

  split = describe(source, piece, proposal)

  // The first of these to refuse the fork gives the reason that's shown.
  parts = {
    holds.check(piece, proposal.fork)
    divided = piece.divide(all, proposal.fork)
    for part in divided { audit.check(all, landmarks, part.places) }
    divided
  } catch hold {
    splits.push(Split { ..split, outcome: :held(hold) })
    return none
  }

  is_wanted = choices.get(split.key) else (split.doubt is none)
  splits.push(Split { ..split, outcome: if is_wanted { :made } else { :not_made } })
  if is_wanted { parts } else { none }
}

spec fn is_fair_split(all: [Word], piece: Piece, parts: [Piece]) -> Bool {
  (every part in parts { is_taken_from(all, part) and keeps_meaning(all, part.places) })
    and every at in piece.places { all.get(at)?.is_glue() == true or has_place(parts, at) }
}

fn describe(source: Str, piece: Piece, proposal: Proposal) -> Split {
  fork = proposal.fork
  ending = piece.words[fork.tail..max(piece.own.to, fork.tail)].filter(
    word => not piece.at(fork.reserved).has(word)
  )
  trimmed = pieces.trim(ending, 0, ending.size)
  is_ordered = asides.speaks_of_order(asides.before(piece, fork.head) + openers.around(piece, fork))
  Split {
    key: "{fork.kind.name}: {spelling.plain_text(source, piece.words)}",
    kind: fork.kind,
    outcome: :not_made,
    doubt: if is_ordered and proposal.doubt != :amount { :order } else { proposal.doubt },
    branches: fork.branches.map(branch => spelling.plain_text(source, piece.at(branch))),
    shared_ending: spelling.plain_text(source, ending[trimmed.from..trimmed.to]),
  }
}
