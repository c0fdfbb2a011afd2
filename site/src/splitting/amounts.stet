// Keeps an amount that closes the last duty, such as "no more than 32 kB", from the other duties.
import ../reading/conditions { opens_clause }
import ../reading/lexicon
import ../reading/limits { limit_at }
import ../reading/span { Span }
import ../reading/words { Word, lower_at }
import ./endings
import ./forks { Fork }
import ./pieces { Piece, Proposal }
import ./verbs

pub fn leave_with_last(piece: Piece, proposal: Proposal) -> Proposal {
  fork = proposal.fork
  last = fork.branches[fork.branches.size - 1]
  duty = Span { from: verbs.skip_asides(piece.words, last.from), to: piece.sentence_end(last.from) }

  amounts = piece.exposed(duty.from + 1, duty.to).filter(at => {
    limit_at(piece.words, at) == :amount and not completes_phrase(piece, duty.from, at)
  })

  shared = amounts.filter(at => at >= fork.tail)
  if not shared.is_empty() {
    return Proposal { fork: reserve(piece, fork, shared, duty.to), doubt: :amount }
  }

  // A limit never reaches back past a binding word, so there's no doubt about a clause's own.
  if amounts.is_empty() or fork.kind == :clauses {
    proposal
  } else {
    Proposal { fork, doubt: :amount }
  }
}

// Whether a limit is part of a condition or a deadline, as in "if the load is within 2 kg".
fn completes_phrase(piece: Piece, duty: Int, limit: Int) -> Bool {
  all = piece.words
  openers = piece.exposed(duty, limit).filter(at => {
    all[at].role == :condition or (all[at].role == :limit and lower_at(all, at + 1) == "later")
  })

  opener =
    openers.first_where(at => opens_clause(all[at].lower)) else openers.last() else return false
  if piece.exposed(opener, limit).first_where(at => all[at].lower == ",") is some(comma) {
    if all[opener - 1].lower == "," or comma == phrase_start(all, opener, limit) { return false }
  }

  is_place =
    all[limit].lower == "within" and not all[limit..].first_items(3).any(word => word.is_number())
  opens_clause(all[opener].lower)
    or is_place
    or limit == opener + 1
    or all[limit - 1].lower is "of" | "is" | "are"
}

// Takes the amounts at some positions out of the fork's shared ending.
fn reserve(piece: Piece, fork: Fork, amounts: [Int], duty_end: Int) -> Fork {
  all = piece.words
  from = phrase_start(all, fork.tail, amounts[0])
  to = phrase_end(piece, amounts[amounts.size - 1], duty_end)
  if from == fork.tail {
    var branches = fork.branches
    branches[branches.size - 1].to = to
    return Fork { ..fork, branches, tail: to }
  }

  // A list after the limit completes the shared words before it.
  list = piece.first_bullet().map(at => pieces.trim(all, from, at).to) else to
  Fork { ..fork, reserved: Span { from, to: min(to, list) } }
}

// Steps back over words such as the "to" of "to within 2 bar".
fn phrase_start(all: [Word], earliest: Int, limit: Int) -> Int {
  before = all[earliest..limit].find_last_where(word => {
    not (word.is_glue() or lexicon.is_preposition(word.lower) or word.lower is "only" | "not")
  })

  earliest + (before else -1) + 1
}

// A later condition, deadline or period is still shared, but "no more than 5 every 10 ms" is a
// rate.
fn phrase_end(piece: Piece, amount: Int, duty_end: Int) -> Int {
  all = piece.words
  may_be_rate = all[amount].lower != "within"
  next = piece.exposed(amount + 1, duty_end).first_where(at => match limit_at(all, at) {
    none => all[at].role == :condition
    some(:period) => not may_be_rate
    else => true
  })

  next.map(at => endings.with_modifiers(all, amount, at)) else duty_end
}
