// Proposes a split as if a piece's examples and descriptions weren't there. Each then goes with the
// word before it.
import ../reading/lexicon
import ../reading/phrases { after_example_opening }
import ../reading/span { Span }
import ../reading/words { Word, has_phrase_at }
import ./descriptions
import ./endings
import ./forks { Fork }
import ./pieces { Piece, Proposal }

pub fn propose_around(piece: Piece, propose: fn(Piece) -> Proposal?) -> Proposal? {
  all = piece.words
  if all.all(word => not word.is_attached()) { return propose(piece) }
  kept = List.filled_by(all.size, at => at).filter(at => not all[at].is_attached())
  own = Span {
    from: kept.count(at => at < piece.own.from),
    to: kept.count(at => at < piece.own.to),
  }

  bare = try propose(Piece { words: kept.map(at => stand_in(all, at)), own })
  places = kept + [Int(all.size)]
  fork = Fork {
    kind: bare.fork.kind,
    head: places[bare.fork.head],
    branches: bare.fork.branches.map(branch => placed(branch, places)),
    tail: places[bare.fork.tail],
    reserved: placed(bare.fork.reserved, places),
  }

  doubt = if may_hide_ending(piece, fork) and bare.doubt is none { :reach } else { bare.doubt }
  with_their_doubts(piece, Proposal { fork, doubt })
}

// A word that has an example after it is marked as standing for both.
fn stand_in(all: [Word], at: Int) -> Word {
  is_illustrated = all[at].part == :main and all.get(at + 1)?.part == :example
  if is_illustrated { Word { ..all[at], part: :example } } else { all[at] }
}

fn placed(span: Span, places: [Int]) -> Span {
  Span { from: places[span.from], to: places[span.to] }
}

// In "send the time and faults such as stalls to the host", the time may go to the host too.
fn may_hide_ending(piece: Piece, fork: Fork) -> Bool {
  last = piece.at(fork.branches[fork.branches.size - 1])
  fork.kind == :objects and any at, word in last {
    word.is_attached()
      and lexicon.is_preposition(word.lower)
      and word.lower is not "as" | "of"
      and after_example_opening(last, at) is none
      and not (word.part == :description and is_plain_opening(last, at))
  }
}

// A proposal is made without the descriptions, but their words are still grounds for doubt.
fn with_their_doubts(piece: Piece, proposal: Proposal) -> Proposal {
  fork = proposal.fork
  last = piece.at(fork.branches[fork.branches.size - 1])
  if fork.kind != :clauses and descriptions.has_amount(last) {
    return Proposal { fork, doubt: :amount }
  }

  later = piece.words[fork.branches[0].to..fork.tail].filter(word => word.part == :description)
  is_collective = fork.kind == :objects and later.any(word => lexicon.is_collective(word.lower))
  if proposal.doubt is not none { return proposal }
  Proposal { fork, doubt: if is_collective { :together } else { endings.doubt_about(later) } }
}

// Whether a word is part of an opening that can only be about the object before it.
fn is_plain_opening(all: [Word], at: Int) -> Bool {
  has_phrase_at(all, at, "in particular") or has_phrase_at(all, at - 1, "apart from")
}
