// The one place where a sentence is divided. The other files here only propose a fork, by rules of
// thumb, and `divide` refuses any that would change what the customer asked for.
import ../reading/conditions { sense_at }
import ../reading/limits { limit_at }
import ../reading/span { Span }
import ../reading/words { Word }
import ./promises

pub type Kind = list | clauses | verbs | objects | subjects

// A way to divide some words, by their positions. Each piece is the words before `head`, then one
// of the branches, and then the words from `tail` on. Of those, only the last piece gets the
// ones that are `reserved`.
pub data Fork {
  kind: Kind,
  head: Size,
  branches: List<Span>,
  tail: Size,
  reserved: Span = Span { from: 0, to: 0 },
}

// Why words have to stay together.
pub type Hold = alternatives | negation | condition | timing | subject | phrase | tangled

fn Fork.keeps(self, branch: Span, at: Int) -> Bool {
  at < @head
    or branch.has(at)
    or (at >= @tail and (not @reserved.has(at) or @branches.last() == branch))
}

// Returns the positions of each piece's words.
pub fn divide(all: [Word], fork: Fork) -> List<List<Int>> fails Hold {
  claim if succeeds { result.size == fork.branches.size }
  claim if succeeds {
    every n, branch in fork.branches { promises.is_faithful(all, fork, branch, result[n]) }
  }

  // Only bullets, punctuation, "and" and "but" can go missing.
  claim if succeeds {
    every at, word in all {
      word.is_glue() or any piece in result { piece.has(at) }
    }
  }

  pieces = fork.branches.map(branch => piece_for(all, fork, branch))
  if loses_word(all, fork) { fail Hold.tangled }
  pieces
}

fn piece_for(all: [Word], fork: Fork, branch: Span) -> List<Int> fails Hold {
  claim if succeeds { promises.has_just_its_words(all, fork, branch, result) }
  claim if succeeds { promises.keeps_alternatives_together(all, result) }
  claim if succeeds and fork.kind == :list { promises.keeps_lead_in(all, branch, result) }
  claim if succeeds and fork.kind != :list { promises.keeps_every_or(all, result) }
  claim if succeeds and fork.kind != :list { promises.keeps_negations(all, fork, branch, result) }
  claim if succeeds and fork.kind != :list { promises.keeps_conditions(all, fork, branch, result) }
  claim if succeeds and fork.kind != :list { promises.keeps_timings(all, fork, branch, result) }
  claim if succeeds and fork.kind != :list { promises.keeps_phrases_whole(all, result) }
  claim if succeeds and fork.kind != :list { promises.keeps_openers(all, fork, branch, result) }
  claim if succeeds { promises.keeps_subjects(all, fork, branch) }

  if not (branch.from < branch.to <= all.size) { fail Hold.tangled }
  if parts_alternatives(all, fork, branch) { fail Hold.alternatives }
  if fork.kind == :list {
    if loses_lead_in(all, fork, branch) { fail Hold.tangled }
  } else {
    if parts_phrase(all, fork, branch) { fail Hold.phrase }
    if loses_negation(all, fork, branch) { fail Hold.negation }
    if loses_condition(all, fork, branch) { fail Hold.condition }
    if loses_opener(all, fork, branch) { fail Hold.condition }
  }

  piece = positions(fork, branch, all.size)
  if fork.kind != :list and loses_timing(all, fork, branch, piece) { fail Hold.timing }
  if fork.kind == :clauses and loses_subject(all, fork, branch) { fail Hold.subject }
  piece
}

fn positions(fork: Fork, branch: Span, count: Size) -> List<Int> {
  claim every at: Int {
    result.has(at) == (0 <= at < count and fork.keeps(branch, at))
  }

  claim every i in 1..result.size { result[i - 1] < result[i] }

  var kept = List<Int>()
  for at in 0..count {
    if fork.keeps(branch, at) { kept.push(at) }
  }

  kept
}

fn loses_word(all: [Word], fork: Fork) -> Bool {
  any at, word in all {
    not word.is_glue() and not fork.branches.any(branch => fork.keeps(branch, at))
  }
}

fn loses_lead_in(all: [Word], fork: Fork, item: Span) -> Bool {
  depth = all[item.from].depth
  any at, word in all {
    word.depth < depth and not word.is_glue() and not fork.keeps(item, at)
  }
}

// "A and B or C" can be read two ways, so only a bullet can fence an "or" in.
fn parts_alternatives(all: [Word], fork: Fork, branch: Span) -> Bool {
  any at, word in all {
    word.role == :alternative
      and if fork.keeps(branch, at) {
        not fork.keeps(branch, at - 1) or (at + 1 < all.size and not fork.keeps(branch, at + 1))
      } else {
        fork.kind != :list
      }
  }
}

fn parts_phrase(all: [Word], fork: Fork, branch: Span) -> Bool {
  any at, word in all {
    word.part == :unclear
      or (word.part != :main and fork.keeps(branch, at) != fork.keeps(branch, at - 1))
  }
}

fn loses_negation(all: [Word], fork: Fork, branch: Span) -> Bool {
  require branch.to <= all.size
  claim result or promises.is_clause(all, fork, branch) or every at, word in all {
    if at < branch.from and word.negates() { fork.keeps(branch, at) }
  }

  not is_own_clause(all, fork, branch) and any at, word in all {
    word.negates() and at < branch.from and not fork.keeps(branch, at)
  }
}

fn loses_opener(all: [Word], fork: Fork, branch: Span) -> Bool {
  is_clause = is_own_clause(all, fork, branch)
  any at, word in all {
    word.is_in_opener
      and (parts_opener(all, fork, branch, at)
        or not (fork.keeps(branch, at) or at >= branch.to or is_clause))
  }
}

// One that ends just before the branches opens them all.
fn parts_opener(all: [Word], fork: Fork, branch: Span, at: Int) -> Bool {
  opens_all = at + 1 == fork.head and all.get(at + 1)?.is_in_opener == false
  not opens_all and fork.keeps(branch, at) != fork.keeps(branch, at + 1)
}

fn loses_subject(all: [Word], fork: Fork, branch: Span) -> Bool {
  claim result or promises.keeps_subjects(all, fork, branch)

  if not is_own_clause(all, fork, branch) { return true }
  takes_earlier = not names_subject(all, branch.from, branch.to)
    and fork.branches.any(
      other => other.from < branch.from and names_subject(all, other.from, other.to)
    )
  has_later = fork.branches.any(
    other => other.from > branch.from and names_subject(all, other.from, other.to)
  )
  takes_earlier
    or (has_later and any at in fork.tail..all.size {
      all[at].role == :binding and not all[at].is_attached() and not any start in fork.tail..at {
        all[start].may_open_clause() and names_subject(all, start + 1, at)
      }
    })
}

// Whether a stretch has a subject before any binding word.
fn names_subject(all: [Word], from: Int, to: Int) -> Bool {
  any at in from..min(to, all.size) { all[at].may_be_subject() and not binds(all, from, at) }
}

fn loses_condition(all: [Word], fork: Fork, branch: Span) -> Bool {
  require branch.from < branch.to <= all.size
  claim result or every at, word in all {
    if word.is_condition() {
      fork.keeps(branch, at) or promises.belongs_elsewhere(all, fork, branch, at)
    }
  }

  for at, word in all {
    is_left_out = word.is_condition() and not fork.keeps(branch, at)
    if is_left_out and may_govern(all, fork, at, branch) { return true }
  }

  false
}

// Whether the condition at a position could be read as applying to a branch that it's outside of.
fn may_govern(all: [Word], fork: Fork, at: Int, branch: Span) -> Bool {
  require 0 <= at < all.size and branch.from < branch.to <= all.size and not branch.has(at)
  claim result or promises.belongs_elsewhere(all, fork, branch, at)

  home = fork.branches.first_where(other => other.has(at)) else return true
  if not binds(all, 0, at) { return true }
  has_its_own = any own in branch.from..branch.to { can_replace(all, own, at) }
  opens_home = every i in home.from..at { all[i].is_glue() }
  if at >= branch.from {
    is_later = opens_home or all[at].is_in_opener or precedes_binding(all, fork, home, at)
    return not (has_its_own or is_later)
  }

  is_up_front = opens_home
    or binds(all, at, min(home.to, all.size))
    or (fork.kind != :clauses and words.follows_link(all, at))
  is_up_front or not (has_its_own or is_own_clause(all, fork, branch))
}

fn precedes_binding(all: [Word], fork: Fork, clause: Span, at: Int) -> Bool {
  require 0 <= at < all.size
  claim if result { promises.is_before_binding(all, fork, clause, at) }

  fork.kind == :clauses
    and binds(all, clause.from, min(clause.to, all.size))
    and not (binds(all, clause.from, at) or all[at].is_attached())
}

// Whether a piece's own condition lets it go without another.
pub fn can_replace(all: [Word], own: Int, other: Int) -> Bool {
  claim result == promises.takes_place_of(all, own, other)

  match (sense_at(all, own), sense_at(all, other)) {
    (none, _) => false
    (some(:qualifier), theirs) => theirs == :qualifier
    (some(:trigger), some(:exception)) => other < own
    (some(:exception), some(:trigger)) => own < other
    else => true
  }
}

fn loses_timing(all: [Word], fork: Fork, branch: Span, piece: [Int]) -> Bool {
  require branch.from < branch.to <= all.size
  claim result or promises.keeps_timings(all, fork, branch, piece)

  for at in 0..all.size {
    if not limits.is_timing(all, at) { continue }
    if piece.has(at) {
      if any i in at..limits.figure_end(all, at) { not piece.has(i) } { return true }
    } else if may_time(all, fork, at, branch) or is_closing_deadline(all, fork, at) {
      return true
    }
  }

  false
}

// Whether a timing that's in front of an earlier duty could be read as applying to a branch.
fn may_time(all: [Word], fork: Fork, at: Int, branch: Span) -> Bool {
  require 0 <= at < all.size and branch.from < branch.to <= all.size
  claim result or not promises.comes_over(all, fork, branch, at)

  if at >= branch.from { return false }
  limit = limit_at(all, at)
  if any own in branch.from..branch.to { limit_at(all, own) == limit } { return false }
  fork.branches.any(home => home.has(at) and leads(all, fork, home, at))
}

fn is_closing_deadline(all: [Word], fork: Fork, at: Int) -> Bool {
  require 0 <= at < all.size
  claim result or not promises.closes_all(all, fork, at)

  last = fork.branches.last() else return false
  if fork.kind == :clauses or at < last.from or limit_at(all, at) != :deadline { return false }
  if all[at].is_attached() or all[at].is_in_opener or leads(all, fork, last, at) { return false }
  has_rival = any i in fork.head..last.from { all[i].role == :limit or all[i].is_condition() }
  not has_rival
    and every i in last.from..min(at, last.to) { all[i].role != :condition or all[i].is_in_opener }
}

// Whether a timing comes before what a branch asks for, and not after it.
fn leads(all: [Word], fork: Fork, home: Span, at: Int) -> Bool {
  if fork.kind == :clauses { return not binds(all, home.from, at) }
  words.follows_link(all, at) or every i in home.from..at { all[i].is_glue() }
}

// The "shall" of "notify the host, which shall wait" doesn't make a clause of it.
fn is_own_clause(all: [Word], fork: Fork, branch: Span) -> Bool {
  fork.kind == :clauses and binds(all, branch.from, branch.to)
}

fn binds(all: [Word], from: Int, to: Int) -> Bool {
  any i in from..to { all[i].role == :binding }
}
