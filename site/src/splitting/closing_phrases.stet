// Finds a phrase in the last duty that may be a condition on them all, as in "stop the motor and
// apply the brake on an emergency stop signal". It looks just like "on ARM", so the engineer is
// asked.
import ../reading/limits { limit_at }
import ../reading/span { Span }
import ../reading/words { Word }
import ./bare_proposals
import ./clauses
import ./forks { Fork }
import ./pieces { Piece }
import ./verbs

pub fn may_be_lost(piece: Piece, fork: Fork) -> Bool {
  last = fork.branches.size - 1
  closing = duties_in(piece, fork, fork.branches[last]).last() else return false

  // A phrase between commas before a duty only opens it.
  has_phrase(predicate(closing, fork).filter(word => not word.is_set_off()))
    and fork.branches[..last].any(branch => duties_in(piece, fork, branch).any(duty => {
      not has_phrase(predicate(duty, fork)) and not duty.any(word => word.is_condition())
    }))
}

// The words of each duty in a branch, without those that the branches share.
fn duties_in(piece: Piece, fork: Fork, branch: Span) -> List<List<Word>> {
  part = piece.part(Fork { ..fork, tail: piece.words.size }, branch)
  duties(part, fork.head).map(duty => before_list(duty.words[fork.head..]))
}

// An item's phrase is plainly its own.
fn before_list(all: [Word]) -> List<Word> {
  all[..all.find_where(word => word.role == :marker and word.depth > 0) else all.size]
}

// The words before `shared` are in every one of them.
fn duties(piece: Piece, shared: Int) -> List<Piece> {
  proposal = bare_proposals.propose_around(piece, it => clauses.propose(it) else verbs.propose(it))
    else return [piece]
  if proposal.fork.head < shared { return [piece] }
  proposal.fork.branches.flat_map(branch => duties(piece.part(proposal.fork, branch), shared))
}

// The "on" of "the lamp on the panel shall glow" is its subject's.
fn predicate(duty: [Word], fork: Fork) -> [Word] {
  if fork.kind == :clauses { duty[words.find_role(duty, :binding) else 0..] } else { duty }
}

// "Switch the lamp on" and "switch the lamp on within 5 ms" have none.
fn has_phrase(all: [Word]) -> Bool {
  any at in 1..all.size {
    all[at - 1].lower is "on" | "at"
      and all[at - 1].role == :plain
      and not (all[at].is_glue() or all[at].role == :condition or limit_at(all, at) == :deadline)
  }
}
