// What `forks.divide` is proved to do for every piece, whatever fork it's given. A piece is a list
// of positions in `all`, and `branch` is the part of it that the other pieces don't share.
import ../reading/conditions { Sense, sense_at }
import ../reading/limits { figure_end, is_timing, limit_at }
import ../reading/span { Span }
import ../reading/words { Role, Word, follows_link }
import ./forks { Fork }

pub spec fn is_faithful(all: [Word], fork: Fork, branch: Span, piece: [Int]) -> Bool {
  keeps_meaning = if fork.kind == :list {
    keeps_lead_in(all, branch, piece)
  } else {
    keeps_every_or(all, piece)
      and keeps_negations(all, fork, branch, piece)
      and keeps_conditions(all, fork, branch, piece)
      and keeps_timings(all, fork, branch, piece)
      and keeps_phrases_whole(all, piece)
      and keeps_openers(all, fork, branch, piece)
      and keeps_subjects(all, fork, branch)
  }

  keeps_meaning
    and has_just_its_words(all, fork, branch, piece)
    and keeps_alternatives_together(all, piece)
}

// It has its branch and all that the branches share, in the customer's order, and nothing else.
// Only the last piece has the words that are reserved for it.
pub spec fn has_just_its_words(all: [Word], fork: Fork, branch: Span, piece: [Int]) -> Bool {
  (every i in 1..piece.size { piece[i - 1] < piece[i] }) and every at: Int {
    piece.has(at)
      == (0 <= at < all.size
        and (at < fork.head or branch.from <= at < branch.to or is_in_ending(fork, branch, at)))
  }
}

spec fn is_in_ending(fork: Fork, branch: Span, at: Int) -> Bool {
  at >= fork.tail
    and if fork.reserved.from <= at < fork.reserved.to { fork.branches.last() == branch }
}

// An "or" is never parted from the words on either side of it.
pub spec fn keeps_alternatives_together(all: [Word], piece: [Int]) -> Bool {
  every at, word in all {
    if word.role == :alternative and piece.has(at) {
      (at == 0 or piece.has(at - 1)) and (at == all.size - 1 or piece.has(at + 1))
    }
  }
}

// An item gets every word from around its list, and so all of their conditions and negations.
pub spec fn keeps_lead_in(all: [Word], item: Span, piece: [Int]) -> Bool {
  item.from < all.size and every at, word in all {
    if word.depth < all[item.from].depth and not word.is_glue() { piece.has(at) }
  }
}

// If a sentence is split at all, each piece gets every "or" in it.
pub spec fn keeps_every_or(all: [Word], piece: [Int]) -> Bool {
  every at, word in all {
    if word.role == :alternative { piece.has(at) }
  }
}

// It gets the whole of an aside, an example or a description if it gets the word before, and
// otherwise none of it. A sentence with a phrase whose end is unclear has no pieces at all.
pub spec fn keeps_phrases_whole(all: [Word], piece: [Int]) -> Bool {
  every at, word in all {
    word.part != :unclear
      and if word.part != :main and at > 0 { piece.has(at) == piece.has(at - 1) }
  }
}

// It gets the whole of an opener if it gets the word after, or if the opener comes before all the
// branches, and otherwise none of it. It goes without one only if it comes earlier, or is a later
// clause with a "shall" of its own.
pub spec fn keeps_openers(all: [Word], fork: Fork, branch: Span, piece: [Int]) -> Bool {
  every at, word in all {
    if word.is_in_opener {
      opens_all = at + 1 == fork.head and all.get(at + 1)?.is_in_opener == false
      (at == all.size - 1 or opens_all or piece.has(at) == piece.has(at + 1))
        and (piece.has(at) or at >= branch.to or is_clause(all, fork, branch))
    }
  }
}

// A clause is never cut off before its binding word. One with no subject goes without no earlier
// clause's, and a binding word in the shared ending brings its subject if a later clause has one.
// One in a description has the "which" before it.
pub spec fn keeps_subjects(all: [Word], fork: Fork, branch: Span) -> Bool {
  if fork.kind != :clauses { return true }
  is_clause(all, fork, branch) and every other in fork.branches {
    if has_subject(all, other.from, other.to) {
      if other.from < branch.from {
        has_subject(all, branch.from, branch.to)
      } else {
        other.from == branch.from or every at in fork.tail..all.size {
          if all[at].role == :binding and not all[at].is_attached() {
            brings_subject(all, fork.tail, at)
          }
        }
      }
    }
  }
}

spec fn has_subject(all: [Word], from: Int, to: Int) -> Bool {
  any at in from..to {
    all.get(at)?.may_be_subject() == true and not has_between(all, from, at, :binding)
  }
}

// A new clause or a phrase starts before the binding word, and has a subject.
spec fn brings_subject(all: [Word], from: Int, binding: Int) -> Bool {
  any start in from..binding {
    all.get(start)?.may_open_clause() == true and has_subject(all, start + 1, binding)
  }
}

// It gets every earlier negation, unless it's a clause with a "shall" of its own.
pub spec fn keeps_negations(all: [Word], fork: Fork, branch: Span, piece: [Int]) -> Bool {
  is_clause(all, fork, branch) or every at, word in all {
    if at < branch.from and word.negates() { piece.has(at) }
  }
}

// It gets every condition, apart from those that plainly belong to another branch.
pub spec fn keeps_conditions(all: [Word], fork: Fork, branch: Span, piece: [Int]) -> Bool {
  every at, word in all {
    if word.is_condition() { piece.has(at) or belongs_elsewhere(all, fork, branch, at) }
  }
}

// A condition that comes before the first "shall" always belongs to every piece.
pub spec fn belongs_elsewhere(all: [Word], fork: Fork, branch: Span, at: Int) -> Bool {
  // "shall open if hot and close if cold"
  has_its_own = any own in branch.from..branch.to { takes_place_of(all, own, at) }
  has_between(all, 0, at, :binding) and any home in fork.branches {
    opens_home = every i in home.from..at { all.get(i)?.is_glue() == true }
    home.has(at)
      and if at >= branch.to {
        // "shall log and, if hot, open", and "shall log and, only if hot, open"
        has_its_own
          or opens_home
          or all.get(at)?.is_in_opener == true
          or is_before_binding(all, fork, home, at)
      } else {
        // "shall open if hot and shall log", but not "shall hum and, if hot, shall open and shall
        // log"
        is_up_front = opens_home
          or has_between(all, at, home.to, :binding)
          or (fork.kind != :clauses and follows_link(all, at))
        not is_up_front and (has_its_own or is_clause(all, fork, branch))
      }
  }
}

// "The pump shall stop and the current during start-up shall be low"
pub spec fn is_before_binding(all: [Word], fork: Fork, clause: Span, at: Int) -> Bool {
  is_clause(all, fork, clause)
    and not has_between(all, clause.from, at, :binding)
    and all.get(at)?.is_attached() == false
}

// One condition takes the place of another of its kind. A trigger and an exception do for each
// other if the exception comes first, since a later one may be about both duties. Either does for a
// qualifier. A phrase such as "for safety" has no sense, and so does for nothing.
pub spec fn takes_place_of(all: [Word], own: Int, other: Int) -> Bool {
  sense = sense_at(all, own) else return false
  theirs = sense_at(all, other) else Sense.qualifier
  sense_at(all, other) == sense
    or (sense != :qualifier and theirs == :qualifier)
    or (sense == :trigger and theirs == :exception and other < own)
    or (sense == :exception and theirs == :trigger and own < other)
}

// It gets each deadline or period that the branches share, and never one without its figure.
pub spec fn keeps_timings(all: [Word], fork: Fork, branch: Span, piece: [Int]) -> Bool {
  opaque
  every at in 0..all.size {
    if is_timing(all, at) {
      if piece.has(at) {
        every i in at..figure_end(all, at) { piece.has(i) }
      } else {
        not comes_over(all, fork, branch, at) and not closes_all(all, fork, at)
      }
    }
  }
}

// "Shall within 5 ms log and halt", unless the later branch has a timing of that kind itself.
pub spec fn comes_over(all: [Word], fork: Fork, branch: Span, at: Int) -> Bool {
  has_its_own = any own in branch.from..branch.to { limit_at(all, own) == limit_at(all, at) }
  at < branch.from
    and not has_its_own
    and fork.branches.any(home => home.has(at) and is_in_front(all, fork, home, at))
}

// "Shall log and halt within 5 ms", unless an earlier branch has a limit or a condition of its own.
// A deadline is the last branch's alone if that's a clause, or if it's inside a phrase there.
pub spec fn closes_all(all: [Word], fork: Fork, at: Int) -> Bool {
  last = fork.branches.last() else return false
  has_rival = any i in fork.head..last.from {
    all.get(i)?.role == :limit or all.get(i)?.is_condition() == true
  }

  is_in_condition = any i in last.from..min(at, last.to) {
    all.get(i)?.role == :condition and all.get(i)?.is_in_opener == false
  }

  is_in_phrase = all.get(at) is some(word) and (word.is_attached() or word.is_in_opener)
  fork.kind != :clauses
    and at >= last.from
    and limit_at(all, at) == :deadline
    and not (has_rival or is_in_condition or is_in_phrase or is_in_front(all, fork, last, at))
}

spec fn is_in_front(all: [Word], fork: Fork, home: Span, at: Int) -> Bool {
  if fork.kind == :clauses { return not has_between(all, home.from, at, :binding) }
  follows_link(all, at) or every i in home.from..at { all.get(i)?.is_glue() == true }
}

pub spec fn is_clause(all: [Word], fork: Fork, branch: Span) -> Bool {
  fork.kind == :clauses and has_between(all, branch.from, branch.to, :binding)
}

spec fn has_between(all: [Word], from: Int, to: Int, role: Role) -> Bool {
  any at in from..to { all.get(at)?.role == role }
}
