// Finds a cut in what a sentence rules out, as in "log all faults other than stalls and slips".
// Those are exempt together, and not one at a time.
import ../reading/words { Word, lower_at }
import ./forks { Fork }
import ./pieces { Piece }
import ./verbs

const openings: List<Text> = [
  "other than", "rather than", "apart from", "aside from", "instead of", "save for",
  "the exception of",
]

pub fn may_be_cut(piece: Piece, fork: Fork) -> Bool {
  all = piece.words
  match fork.kind {
    :list => any at in 0..fork.head {
      start_of_excluded(all, at) is some(next)
        and points_to_list(all[min(next, fork.head)..fork.head])
    }
    :objects => {
      from = piece.binding() else 0
      piece.exposed(from, fork.branches[fork.branches.size - 1].from).any(at => {
        not all[at].is_attached() and start_of_excluded(all, at) is not none
      })
    }
    // In "log rather than halt and restart", the last verb may be ruled out too.
    :verbs => fork.branches[..fork.branches.size - 1].any(branch => {
      all[branch.to].role != :separator and any at in branch.from..branch.to {
        start_of_excluded(all, at) is some(next)
          and next < branch.to
          and verbs.may_be_verb(all, next)
      }
    })
    :clauses | :subjects => false
  }
}

// A "but" only excludes when it comes straight before a list.
fn start_of_excluded(all: [Word], at: Int) -> Int? {
  ends_lead_in = lower_at(all, at + 1) == ":" or lower_at(all, at + 2) == "following"
  if all[at].lower == "but" and ends_lead_in { return at + 1 }
  words.after_any_phrase(all, at, openings)
}

fn points_to_list(rest: [Word]) -> Bool {
  rest.all(word => word.is_glue())
    or rest.any(word => word.lower is "following" | "these" | "below")
}
