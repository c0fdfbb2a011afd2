// Finishes a proposal to cut between duties, by working out how much of the last one's ending is
// shared with the rest, as "unless it is idle" is in "shall log and halt unless it is idle".
import ../reading/conditions { is_exception }
import ../reading/lexicon
import ../reading/span { Span }
import ../reading/words { Word, has_role, lower_at }
import ./forks { Fork, Kind }
import ./pieces { Doubt, Piece, Proposal }

pub fn propose(piece: Piece, kind: Kind, head: Int, cuts: [Span]) -> Proposal {
  last = cuts[cuts.size - 1].to

  // What comes before the last binding word isn't an ending, and would take that word with it.
  from = if kind == :clauses { max(last, piece.binding() else last) } else { last }
  end = piece.sentence_end(from)
  shared = first_shared(piece, kind, piece.words[head..last], Span { from, to: end })
  tail = shared.map(at => with_modifiers(piece.words, last, at)) else end
  fork = Fork { kind, head, branches: span.between(head, cuts, tail), tail }
  is_clear = shared.map(at => {
    is_clear_condition(piece.words[at].lower) and not closes_prohibition(piece, fork)
  }) else true

  Proposal {
    fork,
    doubt: if is_clear { doubt_about(piece.words[cuts[0].to..tail]) } else { :reach },
  }
}

// In "shall log and shall not restart unless asked", the exception may be just to the ban.
fn closes_prohibition(piece: Piece, fork: Fork) -> Bool {
  forbids = fork.branches.map(branch => {
    piece.at(branch).any(word => word.negates() and not word.is_set_off())
  })

  forbids.last() == true and forbids.has(false)
}

// If the earlier branches have conditions of their own, the last one's is taken to be its own too.
fn first_shared(piece: Piece, kind: Kind, earlier: [Word], last: Span) -> Int? {
  all = piece.words
  start = pieces.trim(all, last.from, last.to).from
  has_condition = earlier.any(word => word.is_condition())
  has_exception = earlier.any(word => is_exception(word.lower))
  shares_limit = kind == :verbs and not has_condition and not has_role(earlier, :limit)
  piece.exposed(start + 1, last.to).first_where(at => match all[at].role {
    :condition => not has_condition or (is_exception(all[at].lower) and not has_exception)
    :limit => shares_limit
    else => false
  })
}

// Steps back over words such as the "only" of "only if".
pub fn with_modifiers(all: [Word], branch_start: Int, condition: Int) -> Int {
  var start = condition
  while start > branch_start + 1 and is_modifier(all[start - 1].lower) { start -= 1 }
  start
}

table is_modifier(lower: Str) -> Bool {
  "only" or "even" or "solely" or "exclusively" or "just" or "immediately" => true
  "but" or "not" or "never" or "," => true
  else                             => false
}

// Other words can just complete the last verb, as in "wait until" or "run in safe mode".
table is_clear_condition(lower: Str) -> Bool {
  "if" or "when" or "whenever" or "while" or "unless" or "except" or "provided" => true
  "during" or "upon" or "after" or "before" or "within" or "no" or "on" => true
  else => false
}

pub fn doubt_about(later_branches: [Word]) -> Doubt? {
  if later_branches.any(word => word.lower == "then") { return :order }
  if later_branches.any(word => lexicon.is_pronoun(word.lower) or word.lower is "its" | "their") {
    return :pronoun
  }

  none
}
